// The search without a depot. It finds a maximum matching in three steps, each of which starts from
// the last one's matching and lets the buses move more:
//
// 1. Every bus stays put.
// 2. A bus may also make a drive of 0 minutes.
// 3. A bus may also make a drive that takes time.
//
// A step only changes the matching if that saves a bus. So a day gets no empty run unless its
// smallest fleet needs one, and no empty time unless it needs that.
//
// Steps 2 and 3 use Hopcroft and Karp's algorithm. Each round runs one search, and then saves as
// many buses as it can along the search's shortest paths.
import ./cutoffs { Cutoffs }
import ./matching { Link, Matching }
import ./network { Network, Route, first_departure }
import ./pool { Pool }
import ./search { is_exhausted, search }

// The matching after step 2, and the final one.
pub data Matchings { zero_minute: Matching, maximum: Matching }

pub fn solve(network: Network) -> Matchings {
  claim is_maximum(result.zero_minute, network.with_zero_minute_routes())
  claim is_maximum(result.maximum, network)

  zero_minute_network = network.with_zero_minute_routes()
  var matching = match_staying_put(zero_minute_network)
  save_with_short_drives_first(zero_minute_network, edit matching)
  zero_minute = copy matching
  save_with_short_drives_first(network, edit matching)
  Matchings { zero_minute, maximum: matching }
}

// It keeps to the network, and a search of that finds no way to save another bus.
pub spec fn is_maximum(matching: Matching, network: Network) -> Bool {
  matching.fits(network) and any depths: List<Size?> { is_exhausted(depths, network, matching) }
}

// The best that can be done if no bus makes an empty run: each takes the next free departure from
// where it is.
fn match_staying_put(network: Network) -> Matching {
  claim result.fits(network)

  var matching = Matching.new(network.arrivals.size), pools = new_pools(network)
  for earlier in idle_buses(network, matching) {
    routes = network.routes[network.arrivals[earlier].place]
    route = routes.first_where(route => route.move is :stay) else continue
    position = soonest_unused(network, edit pools, earlier, route) else continue
    pools[route.place].mark_used(position)
    matching.add(Link { earlier, later: network.departures[route.place][position].trip })
  }

  matching
}

// A round's work grows with the number of routes, and a large day takes a hundred rounds or more.
// But short drives save nearly all the buses, so most rounds can do with a few routes from each
// place.
fn save_with_short_drives_first(network: Network, edit matching: Matching) {
  proved require matching.next.size == network.arrivals.size
  claim matching.follows_from(old matching, network)
  claim any depths: List<Size?> { is_exhausted(depths, network, matching) }

  var route_count: Size = 2
  while network.routes.any(routes => routes.size > route_count) {
    save_all_buses(network.with_shortest_routes(route_count), edit matching)
    route_count *= 2
  }

  save_all_buses(network, edit matching)
}

// Runs rounds until this network's routes can't save another bus.
fn save_all_buses(network: Network, edit matching: Matching) {
  proved require matching.next.size == network.arrivals.size
  claim matching.follows_from(old matching, network)
  claim any depths: List<Size?> { is_exhausted(depths, network, matching) }

  loop {
    found = search(network, matching)
    if not found.can_save_bus { return }
    saved = save_buses(network, edit matching, found.depths)
    if saved == 0 {
      panic("the search found a way to save a bus, but no path leads there")
    }
  }
}

// What a round has tried so far.
data Round {
  pools: List<Pool>,
  arriving: Cutoffs,  // by where and when a trip ends
  leaving: Cutoffs,   // by where a route goes, and when the bus is ready to leave there
}

fn Round.new(network: Network) -> Round {
  Round {
    pools: new_pools(network),
    arriving: Cutoffs.new(network.routes.size, network.arrivals.size),
    leaving: Cutoffs.new(network.departures.size, network.arrivals.size),
  }
}

// Returns how many buses it saved.
fn save_buses(network: Network, edit matching: Matching, depths: [Size?]) -> Size {
  claim matching.follows_from(old matching, network)

  var round = Round.new(network), saved: Size = 0
  for trip in idle_buses(network, matching) {
    invariant matching.follows_from(old matching, network)

    path = find_path(network, matching, depths, edit round, trip) else continue
    for link in path { matching.add(link) }
    saved += 1
  }

  saved
}

// A depth-first search for links that save a bus. The first gives `root` a successor, each of the
// others gives a new one to the trip that just lost its own, and the last takes a block's first
// trip.
fn find_path(
  network: Network,
  matching: Matching,
  depths: [Size?],
  edit round: Round,
  root: Size,
) -> List<Link>? {
  claim if result is some(links) {
    every link in links { network.connects(link.earlier, link.later) }
  }

  var path = List<Link>(), earlier = root
  loop {
    if take_successor(network, depths, edit round, earlier, path.size) is some(later) {
      path.push(Link { earlier, later })
      earlier = matching.previous[later] else return path
    } else {
      undone = try path.pop()
      earlier = undone.earlier
    }
  }
}

// Uses up a trip at this depth that can follow `earlier`: the soonest one at the nearest place.
fn take_successor(
  network: Network,
  depths: [Size?],
  edit round: Round,
  earlier: Size,
  depth: Size,
) -> Size? {
  claim if result is some(later) { network.connects(earlier, later) }

  arrival = network.arrivals[earlier]
  if round.arriving.is_too_late(depth, arrival.place, arrival.end) { return none }
  for route in network.routes[arrival.place] {
    ready = arrival.end + route.gap
    if round.leaving.is_too_late(depth, route.place, ready) { continue }

    // None that's in reach is deeper than `depth`, and later ones are never deeper than earlier
    // ones. So if the soonest is too shallow, they all are.
    if soonest_unused(network, edit round.pools, earlier, route) is some(position) {
      later = network.departures[route.place][position].trip
      if depths[later] == depth {
        round.pools[route.place].mark_used(position)
        return later
      }
    }

    round.leaving.mark_too_late(depth, route.place, ready)
  }

  round.arriving.mark_too_late(depth, arrival.place, arrival.end)
  none
}

// The last trip of each block. The buses that come free first get the first choice.
fn idle_buses(network: Network, matching: Matching) -> List<Size> {
  matching.last_trips().sorted_by(trip => network.arrivals[trip].end)
}

// For each place, the departures that haven't been tried in this round.
fn new_pools(network: Network) -> List<Pool> {
  network.departures.map(departures => Pool.new(departures.size))
}

// The position of the first untried departure that a bus can make by this route after `earlier`.
fn soonest_unused(network: Network, edit pools: List<Pool>, earlier: Size, route: Route) -> Size? {
  ready = network.arrivals[earlier].end + route.gap
  pools[route.place].first_unused(first_departure(network.departures[route.place], ready))
}
