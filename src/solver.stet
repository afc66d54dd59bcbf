// Finds a maximum matching by Hopcroft and Karp's algorithm. Each round runs one search, and then
// saves as many buses as it can along the search's shortest paths.
import ./matching { Link, Matching }
import ./network { Network, first_departure }
import ./pool { Pool }
import ./search { search }

pub fn maximum_matching(network: Network) -> Matching {
  var matching = Matching.new(network.arrivals.size)
  loop {
    found = search(network, matching)
    if not found.can_save_bus { return matching }
    saved = save_buses(network, edit matching, found.depths)
    if saved == 0 {
      panic("the search found a way to save a bus, but no path leads there")
    }
  }
}

// Returns how many buses it saved. The buses that come free first get the first choice.
fn save_buses(network: Network, edit matching: Matching, depths: [Size?]) -> Size {
  var pools = network.departures.map(departures => Pool.new(departures.size)), saved: Size = 0
  for trip in matching.last_trips().sorted_by(trip => network.arrivals[trip].end) {
    path = find_path(network, matching, depths, edit pools, trip) else continue
    for link in path { matching.add(link) }
    saved += 1
  }

  saved
}

// A depth-first search for links that save a bus. The first gives `root` a successor, each of the
// others gives a new one to the trip that just lost its own, and the last takes a block's first
// trip.
fn find_path(
  network: Network,
  matching: Matching,
  depths: [Size?],
  edit pools: List<Pool>,
  root: Size,
) -> List<Link>? {
  var path = List<Link>(), earlier = root
  loop {
    if take_successor(network, depths, edit pools, earlier, path.size) is some(later) {
      path.push(Link { earlier, later })
      earlier = matching.previous[later] else return path
    } else {
      dead_end = try path.pop()
      earlier = dead_end.earlier
    }
  }
}

// Uses up a trip at this depth that can follow `earlier`: the soonest one at the nearest place.
fn take_successor(
  network: Network,
  depths: [Size?],
  edit pools: List<Pool>,
  earlier: Size,
  depth: Size,
) -> Size? {
  arrival = network.arrivals[earlier]
  for route in network.routes[arrival.place] {
    departures = network.departures[route.place]
    edit pool = pools[route.place]
    position = pool.first_unused(first_departure(departures, arrival.end + route.gap)) else continue

    // None that's in reach is deeper than `depth`, and later ones are never deeper than earlier
    // ones. So if this one is too shallow, they all are.
    later = departures[position].trip
    if depths[later] == depth {
      pool.mark_used(position)
      return later
    }
  }

  none
}
