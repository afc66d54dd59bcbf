import ./model { Day }

test "the routes lead to exactly the trips that may follow" (day: Day) {
  timetable = day.timetable()
  network = Network.of(timetable, day.travel())
  for index, earlier in timetable.trips {
    arrival = network.arrivals[index]
    var found = List<Size>(), expected = List<Size>()
    for route in network.routes[arrival.place] {
      departures = network.departures[route.place]
      for departure in departures[first_departure(departures, arrival.end + route.gap)..] {
        found.push(departure.trip)
      }
    }

    for next, later in timetable.trips {
      if day.may_follow(earlier, later) { expected.push(next) }
    }

    expect found.sorted() == expected
  }
}
