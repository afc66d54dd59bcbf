// Which trips can follow which. A large timetable has billions of such pairs, so they aren't
// listed. If a bus can make one departure from a place then it can make all the later ones, so it's
// enough to keep each place's departures in order, and the time that it takes to get there.
import ./clock { Seconds }
import ./timetable { Timetable, Travel }

pub data Departure { trip: Size, start: Seconds }

// A way to a place that has departures. `gap` is the layover plus the deadhead.
pub data Route { place: Size, gap: Size, is_empty_run: Bool }

// Where and when a trip ends.
pub data Arrival { place: Size, end: Seconds }

// Places are numbered, separately for departures and for arrivals.
pub data Network {
  departures: List<List<Departure>>,  // for each place of departure, earliest first
  arrivals: List<Arrival>,            // for each trip
  routes: List<List<Route>>,          // for each place of arrival, shortest first
}

pub fn Network.of(timetable: Timetable, travel: Travel) -> Network {
  var origins = Map<Text, Size>(), departures = List<List<Departure>>()
  for index, trip in timetable.trips {
    place = origins.get_or_insert(trip.from, departures.size)
    if place == departures.size { departures.push([]) }
    departures[place].push(Departure { trip: index, start: trip.start })
  }

  var destinations = Map<Text, Size>(), routes = List<List<Route>>(), arrivals = List<Arrival>()
  for trip in timetable.trips {
    place = destinations.get_or_insert(trip.to, routes.size)
    if place == routes.size { routes.push(routes_from(trip.to, travel, origins)) }
    arrivals.push(Arrival { place, end: trip.end })
  }

  Network { departures, arrivals, routes }
}

fn routes_from(from: Str, travel: Travel, origins: Map<Text, Size>) -> List<Route> {
  var routes = List<Route>()
  if route_between(from, from, travel, origins) is some(route) { routes.push(route) }
  if travel.deadheads.get(from) is some(times) {
    for to, _ in times {
      if to != from and route_between(from, to, travel, origins) is some(route) {
        routes.push(route)
      }
    }
  }

  routes.sort_by_int(route => route.gap)
  routes
}

fn route_between(from: Str, to: Str, travel: Travel, origins: Map<Text, Size>) -> Route? {
  deadhead = try travel.deadhead(from, to)
  Route {
    place: try origins.get(to),
    gap: travel.layover(from) + deadhead,
    is_empty_run: from != to or deadhead > 0,
  }
}

// The position of the first departure at or after `time`, or the size if there's none.
pub fn first_departure(departures: [Departure], time: Int) -> Size {
  departures.partition_point(departure => departure.start < time)
}
