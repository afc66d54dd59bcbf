fn trip_at(id: Str, start: Seconds) -> Trip { Trip { id, from: "A", start, to: "B", end: 100_000 } }

test "trips are put in order, with those after midnight last and ties left alone" {
  trips: List<Trip> = [trip_at("owl", 90_600), trip_at("z", 4200), trip_at("a", 4200)]
  expect Timetable.of(trips).trips.map(trip => trip.id) == ["z", "a", "owl"]
}

test "a place's own layover replaces the default, even if it's shorter" {
  travel = Travel { layovers: Map.of_pairs([("A", 0)]), default_layover: 300 }
  expect travel.layover("A") == 0
  expect travel.layover("B") == 300
}

test "only listed deadheads can be driven, and only in the direction listed" {
  var travel = Travel {}
  travel.deadheads["A"] = Map.of_pairs([("B", 600)])
  travel.deadheads["B"] = Map.of_pairs([("C", 60), ("B", 120)])
  expect travel.deadhead("A", "B") == 600
  expect travel.deadhead("B", "A") is none
  expect travel.deadhead("A", "C") is none
  expect travel.deadhead("A", "A") == 0
  expect travel.deadhead("Z", "Z") == 0
  expect travel.deadhead("B", "B") == 120
}

test "a place that no trip uses is unknown, wherever it's named" {
  var travel = Travel { layovers: Map.of_pairs([("b", 60), ("A", 60)]) }
  travel.deadheads["B"] = Map.of_pairs([("A", 60), ("D", 60), ("b", 60)])
  travel.deadheads["C"] = Map.of_pairs([("A", 60)])
  expect travel.unknown_places(Timetable.of([trip_at("1", 0)])) == ["C", "D", "b"]

  travel.depot = Depot { place: "b" }
  expect travel.unknown_places(Timetable.of([trip_at("1", 0)])) == ["C", "D"]
}

test "places look alike only if no letter, accent or digit tells them apart" {
  places: List<Text> = ["Bay 1", "Bay 2", "Cafe", "Caf\u{e9}", "bay 1", "Bay 1", "BAY 1"]
  trips = List.filled_by(places.size, at => Trip { ..trip_at("{at}", at), to: places[at] })
  expect Timetable.of(trips).lookalike_places() == [
    [
      Spelling { place: "Bay 1", trip: "0" },
      Spelling { place: "bay 1", trip: "4" },
      Spelling { place: "BAY 1", trip: "6" },
    ],
  ]
}
