fn trip_at(id: Str, start: Seconds) -> Trip { Trip { id, from: "A", start, to: "B", end: 100_000 } }

test "trips are put in order, with those after midnight last and ties left alone" {
  trips: List<Trip> = [trip_at("owl", 90_600), trip_at("z", 4200), trip_at("a", 4200)]
  expect Timetable.of(trips).trips.map(trip => trip.id) == ["z", "a", "owl"]
}

test "a place's own layover replaces the default, even if it's shorter" {
  travel = Travel { layovers: Map.of_pairs([("A", 0)]), default_layover: 300 }
  expect travel.layover("A") == 0
  expect travel.layover("B") == 300
}

test "only listed deadheads can be driven, and only in the direction listed" {
  var travel = Travel {}
  travel.deadheads["A"] = Map.of_pairs([("B", 600)])
  travel.deadheads["B"] = Map.of_pairs([("C", 60), ("B", 120)])
  expect travel.deadhead("A", "B") == 600
  expect travel.deadhead("B", "A") is none
  expect travel.deadhead("A", "C") is none
  expect travel.deadhead("A", "A") == 0
  expect travel.deadhead("Z", "Z") == 0
  expect travel.deadhead("B", "B") == 120
}
