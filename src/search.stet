// A breadth-first search for ways to save a bus. It starts from the trips that end a block, and
// reaches each trip that could follow one. Taking that trip would free the bus that runs it now, so
// the search goes on from that bus's previous trip. Reaching a trip that begins a block saves a
// bus.
part proofs/search

import ./matching { Matching }
import ./network { Departure, Network }

pub data Search {
  depths: List<Size?>,  // for each trip that was reached, how many other buses had to give way
  can_save_bus: Bool,
}

pub spec fn is_reached(depths: [Size?], trip: Int) -> Bool {
  0 <= trip < depths.size and depths[trip] is not none
}

// The bus is free after this trip, or would be if another bus took its next one.
pub spec fn is_freed(depths: [Size?], matching: Matching, trip: Int) -> Bool {
  0 <= trip < matching.next.size
    and if matching.next[trip] is some(later) { is_reached(depths, later) } else { true }
}

// Every trip that could follow this one has been reached.
pub spec fn is_explored(depths: [Size?], network: Network, trip: Int) -> Bool {
  every later in 0..depths.size {
    if network.connects(trip, later) { is_reached(depths, later) }
  }
}

// The search has nowhere left to go, and hasn't reached a trip that begins a block.
pub spec fn is_exhausted(depths: [Size?], network: Network, matching: Matching) -> Bool {
  depths.size == matching.next.size
    and (every trip in 0..depths.size {
      if is_freed(depths, matching, trip) { is_explored(depths, network, trip) }
    })
    and every trip in 0..depths.size {
      if is_reached(depths, trip) { matching.previous[trip] is not none }
    }
}

pub fn search(network: Network, matching: Matching) -> Search {
  proved require matching.next.size == network.arrivals.size
  claim result.can_save_bus or is_exhausted(result.depths, network, matching)

  var depths = List<Size?>.filled(network.arrivals.size, none), can_save_bus = false

  // The departures that have been reached are always a place's last ones, so a count of the others
  // is enough, and no departure is visited twice.
  var unreached = network.departures.map(departures => departures.size)

  // A bus reaches nothing new if one has been tried that got to the same place no later.
  var earliest = List.filled(network.routes.size, Int.max_value())
  var level = matching.last_trips(), depth: Size = 0
  while not level.is_empty() {
    invariant every trip in 0..depths.size {
      if is_freed(depths, matching, trip) { level.has(trip) or is_explored(depths, network, trip) }
    }

    invariant can_save_bus or every trip in 0..depths.size {
      if is_reached(depths, trip) { matching.previous[trip] is not none }
    }

    level.sort_by_int(trip => network.arrivals[trip].end)
    reached = reach_from(level, network, edit earliest, edit unreached, edit depths, depth)
    level = reached.filter_map(trip => matching.previous[trip])
    if reached.any(trip => matching.previous[trip] is none) { can_save_bus = true }
    depth += 1
  }

  Search { depths, can_save_bus }
}

// Marks the trips that can follow any in `level`, and returns those that are new.
fn reach_from(
  level: [Size],
  network: Network,
  edit earliest: List<Int>,
  edit unreached: List<Int>,
  edit depths: List<Size?>,
  depth: Size,
) -> List<Size> {
  proved require depths.size == network.arrivals.size and are_counts(unreached, depths, network)
  proved require are_explored_from(earliest, depths, network)
  claim are_counts(unreached, depths, network) and has_added(old depths, depths, result)
  claim are_explored_from(earliest, depths, network)
  claim every trip in level { is_explored(depths, network, trip) }

  var reached = List<Size>()
  for at, trip in level {
    arrival = network.arrivals[trip]
    if arrival.end >= earliest[arrival.place] { continue }
    routes = network.routes[arrival.place]
    for index, route in routes {
      departures = network.departures[route.place]
      while unreached[route.place] > 0
          and departures[unreached[route.place] - 1].start >= arrival.end + route.gap {
        // The counts and the list of new trips keep up with the marks.
        invariant are_counts(unreached, depths, network) and has_added(old depths, depths, reached)
        invariant every done in level[..at] { is_explored(depths, network, done) }
        invariant every i in 0..index {
          is_covered(depths, network.departures[routes[i].place], arrival.end + routes[i].gap)
        }

        unreached[route.place] -= 1
        later = departures[unreached[route.place]].trip
        depths[later] = depth
        reached.push(later)
      }
    }

    earliest[arrival.place] = arrival.end
  }

  reached
}
