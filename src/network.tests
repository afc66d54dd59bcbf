import ./model { Day }

test "the routes lead to exactly the trips that may follow" (day: Day) {
  timetable = day.timetable()
  network = Network.of(timetable, day.travel())
  for index, earlier in timetable.trips {
    arrival = network.arrivals[index]
    var found = List<Size>(), expected = List<Size>()
    for route in network.routes[arrival.place] {
      departures = network.departures[route.place]
      for departure in departures[first_departure(departures, arrival.end + route.gap)..] {
        found.push(departure.trip)
      }
    }

    for next, later in timetable.trips {
      if day.may_follow(earlier, later) { expected.push(next) }
    }

    expect found.sorted() == expected
  }
}

test "with a flat table, the shortest routes from other places lead everywhere, and none is lost" {
  count = 100
  var trips = List<Trip>(), travel = Travel {}
  for from in 0..count {
    trips.push(Trip { id: "{from}", from: "{from}", start: 0, to: "{from}", end: 1 })
    for to in 0..count {
      if to != from {
        travel.deadheads.get_or_insert("{from}", Map())["{to}"] = 1200
      }
    }
  }

  network = Network.of(Timetable.of(trips), travel)
  for routes in network.routes {
    expect routes.map(route => route.gap).is_sorted()
    expect routes.map(route => route.place).sorted() == List<Size>.filled_by(count, place => place)
  }

  shortest = network.with_shortest_routes(32).routes.flat_map(routes => routes)
  expect Set.of(shortest.filter(route => route.move is :timed).map(route => route.place)).size
    == count
}
