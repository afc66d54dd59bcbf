// Which trips can follow which directly. A large timetable has billions of such pairs, so they
// aren't listed. If a bus can make one departure from a place then it can make all the later ones,
// so it's enough to keep each place's departures in order, and the time that it takes to get there.
part proofs/network

import random
import ./clock { Seconds }
import ./rules { fits_directly, needed_drive, needed_gap }
import ./timetable { Timetable, Travel, Trip }

pub data Departure { trip: Size, start: Seconds }

// A bus stays where it is, makes an empty run of 0 minutes, or makes one that takes time.
pub type Move = stay | zero_minute | timed

// A way to a place that has departures. `gap` is the layover plus the deadhead.
pub data Route { place: Size, gap: Size, move: Move }

// Where and when a trip ends.
pub data Arrival { place: Size, end: Seconds }

// Places are numbered, separately for departures and for arrivals.
pub type Network {
  pub readonly departures: List<List<Departure>>,  // for each place of departure, earliest first
  pub readonly arrivals: List<Arrival>,            // for each trip
  pub readonly routes: List<List<Route>>,          // for each place of arrival, shortest first
}
  claim every board in @departures { is_earliest_first(board) }
  claim every board in @departures {
    every departure in board { departure.trip < @arrivals.size }
  }
  claim every arrival in @arrivals { arrival.place < @routes.size }
  claim every routes in @routes {
    every route in routes { route.place < @departures.size }
  }

pub spec fn is_earliest_first(departures: [Departure]) -> Bool {
  every j in 0..departures.size {
    every i in 0..j { departures[i].start <= departures[j].start }
  }
}

// Whether one of the routes from the end of `earlier` is in time for `later`.
pub spec fn Network.connects(self, earlier: Int, later: Int) -> Bool {
  0 <= earlier < @arrivals.size and any route in @routes[@arrivals[earlier].place] {
    any departure in @departures[route.place] {
      departure.trip == later and @arrivals[earlier].end + route.gap <= departure.start
    }
  }
}

// The same, by a route that adds no empty time.
pub spec fn Network.connects_in_zero_minutes(self, earlier: Int, later: Int) -> Bool {
  0 <= earlier < @arrivals.size and any route in @routes[@arrivals[earlier].place] {
    route.move is not :timed and any departure in @departures[route.place] {
      departure.trip == later and @arrivals[earlier].end + route.gap <= departure.start
    }
  }
}

// It has as many trips as `whole`, and no connection that `whole` lacks.
pub spec fn Network.is_part_of(self, whole: Network) -> Bool {
  @arrivals.size == whole.arrivals.size and every earlier: Int {
    every later: Int {
      if @connects(earlier, later) { whole.connects(earlier, later) }
    }
  }
}

pub fn Network.of(timetable: Timetable, travel: Travel) -> Network {
  claim result.arrivals.size == timetable.trips.size

  // It has every direct connection that the rules allow, and no other.
  claim every a, earlier in timetable.trips {
    every b, later in timetable.trips {
      result.connects(a, b) == fits_directly(travel, earlier, later)
    }
  }

  claim every a, earlier in timetable.trips {
    every b, later in timetable.trips {
      result.connects_in_zero_minutes(a, b)
        == (fits_directly(travel, earlier, later)
          and needed_drive(travel, earlier.to, later.from) == 0)
    }
  }

  (origins, departures) = group_departures(timetable)
  var destinations = Map<Text, Size>(), routes = List<List<Route>>(), arrivals = List<Arrival>()
  for index, trip in timetable.trips {
    invariant arrivals.size == index
    invariant every list in routes {
      every route in list { route.place < departures.size }
    }

    invariant every name, place in destinations {
      place < routes.size and are_routes(routes[place], name, travel, origins)
    }

    invariant every i in 0..index {
      arrivals[i].end == timetable.trips[i].end
        and destinations.get(timetable.trips[i].to) == arrivals[i].place
    }

    place = destinations.get_or_insert(trip.to, routes.size)
    if place == routes.size {
      routes.push(routes_from(trip.to, travel, origins, seed: place))
    }

    arrivals.push(Arrival { place, end: trip.end })
  }

  Network { departures, arrivals, routes }
}

// The same trips, with just the routes that add no empty time.
pub fn Network.with_zero_minute_routes(self) -> Network {
  claim result.is_part_of(self)
  claim every earlier: Int {
    every later: Int {
      result.connects(earlier, later) == @connects_in_zero_minutes(earlier, later)
    }
  }

  Network {
    ..self,
    routes: @routes.map(routes => routes.filter(route => route.move is not :timed)),
  }
}

// The same trips, with at most `count` routes from each place.
pub fn Network.with_shortest_routes(self, count: Size) -> Network {
  claim result.is_part_of(self)

  Network { ..self, routes: @routes.map(routes => copy routes.first_items(count)) }
}

// Numbers the places where trips start, and lists each one's departures.
fn group_departures(timetable: Timetable) -> (Map<Text, Size>, List<List<Departure>>) {
  claim are_departures(result.1, timetable.trips, timetable.trips.size, result.0)
  claim every board in result.1 { is_earliest_first(board) }

  var origins = Map<Text, Size>(), departures = List<List<Departure>>()
  for index, trip in timetable.trips {
    invariant are_departures(departures, timetable.trips, index, origins)

    place = origins.get_or_insert(trip.from, departures.size)
    if place == departures.size { departures.push([]) }
    departures[place].push(Departure { trip: index, start: trip.start })
  }

  (origins, departures)
}

fn routes_from(from: Text, travel: Travel, origins: Map<Text, Size>, seed: Size) -> List<Route> {
  claim are_routes(result, from, travel, origins)

  var routes = List<Route>()
  if route_between(from, from, travel, origins) is some(route) { routes.push(route) }
  if travel.deadheads.get(from) is some(times) {
    for to, _ in times {
      invariant every route in routes { is_route(route, from, travel, origins) }
      invariant every place, _ in origins {
        (place != from and _rest.has(place)) or has_route(routes, from, place, travel, origins)
      }

      if to != from and route_between(from, to, travel, origins) is some(route) {
        routes.push(route)
      }
    }
  }

  sort_routes(edit routes, seed)
  routes
}

// Shuffling the first routes too would add up to 15 percent of driving to a small day with a flat
// table.
const unshuffled_routes = 16

// Puts the shortest routes first, and shuffles those that tie, in another way for each seed.
// Otherwise a flat table would have every place's shortest routes lead to the same few places, and
// the solver would need nearly all of them in most rounds.
fn sort_routes(edit routes: List<Route>, seed: Size) {
  claim every route in routes { (old routes).has(route) }
  claim every route in old routes { routes.has(route) }

  routes.sort_by_int(route => route.gap)
  if routes.size <= unshuffled_routes { return }

  var rest = routes.split_off(unshuffled_routes), rng = random.new(seed)
  rng.shuffle(edit rest)
  rest.sort_by_int(route => route.gap)
  routes.append(rest)
}

fn route_between(from: Text, to: Text, travel: Travel, origins: Map<Text, Size>) -> Route? {
  deadhead = try travel.deadhead(from, to)
  Route {
    place: try origins.get(to),
    gap: travel.layover(from) + deadhead,
    move: if deadhead > 0 { :timed } else if from != to { :zero_minute } else { :stay },
  }
}

// The position of the first departure at or after `time`, or the size if there's none.
pub fn first_departure(departures: [Departure], time: Int) -> Size {
  proved require is_earliest_first(departures)
  claim every i, departure in departures { (i >= result) == (departure.start >= time) }

  departures.partition_point(departure => departure.start < time)
}
