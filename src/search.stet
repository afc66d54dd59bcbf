// A breadth-first search for ways to save a bus. It starts from the trips that end a block, and
// reaches each trip that could follow one. Taking that trip would free the bus that runs it now, so
// the search goes on from that bus's previous trip. Reaching a trip that begins a block saves a
// bus.
import ./matching { Matching }
import ./network { Network }

pub data Search {
  depths: List<Size?>,  // for each trip that was reached, how many other buses had to give way
  can_save_bus: Bool,
}

pub fn search(network: Network, matching: Matching) -> Search {
  var depths = List<Size?>.filled(network.arrivals.size, none), can_save_bus = false

  // The departures that have been reached are always a place's last ones, so a count of the others
  // is enough, and no departure is visited twice.
  var unreached = network.departures.map(departures => departures.size)
  var level = matching.last_trips(), depth: Size = 0
  while not level.is_empty() {
    var next_level = List<Size>()
    for trip in level {
      arrival = network.arrivals[trip]
      for route in network.routes[arrival.place] {
        departures = network.departures[route.place]
        edit count = unreached[route.place]
        while count > 0 and departures[count - 1].start >= arrival.end + route.gap {
          count -= 1
          later = departures[count].trip
          depths[later] = depth
          if matching.previous[later] is some(earlier) {
            next_level.push(earlier)
          } else {
            can_save_bus = true
          }
        }
      }
    }

    level = next_level
    depth += 1
  }

  Search { depths, can_save_bus }
}
