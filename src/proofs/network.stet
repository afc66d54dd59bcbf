// What each step of building a Network achieves.
part of network

// Each place has a number of its own, and its departures are exactly its share of the first `count`
// trips.
spec fn are_departures(
  departures: [List<Departure>],
  trips: [Trip],
  count: Int,
  origins: Map<Text, Size>,
) -> Bool {
  0 <= count <= trips.size
    and (every _, place in origins { place < departures.size })
    and (every a, first in origins {
      every b, second in origins {
        if first == second { a == b }
      }
    })
    and (every i in 0..count {
      origins.get(trips[i].from) is some(place)
        and any departure in departures[place] { departure.trip == i }
    })
    and every place, board in departures {
      every departure in board {
        departure.trip < count
          and departure.start == trips[departure.trip].start
          and origins.get(trips[departure.trip].from) is some(p)
          and p == place
      }
    }
}

// The rules allow this route.
spec fn is_route(route: Route, from: Text, travel: Travel, origins: Map<Text, Size>) -> Bool {
  any to, place in origins {
    place == route.place
      and needed_gap(travel, from, to) is some(gap)
      and gap == route.gap
      and (route.move is not :timed) == (needed_drive(travel, from, to) == 0)
  }
}

// If the rules allow a route to this place, it's in the list.
spec fn has_route(
  routes: [Route],
  from: Text,
  to: Text,
  travel: Travel,
  origins: Map<Text, Size>,
) -> Bool {
  if origins.get(to) is some(place) and needed_gap(travel, from, to) is some(gap) {
    any route in routes { route.place == place and route.gap == gap }
  } else {
    true
  }
}

spec fn are_routes(routes: [Route], from: Text, travel: Travel, origins: Map<Text, Size>) -> Bool {
  (every route in routes { is_route(route, from, travel, origins) })
    and every to, _ in origins { has_route(routes, from, to, travel, origins) }
}
