import ../samples { trip, zero_minute_deadheads }

fn found_in(trips: List<Trip>, drives: [(Str, Str)] = []) -> List<Text> {
  travel = Travel {
    deadheads: zero_minute_deadheads(drives),
    layovers: Map.of_pairs([("A", 60), ("B", 60)]),
  }

  timetable = Timetable.of(trips)
  dead_ends(timetable, travel).map(found => {
    named = timetable.trips[found.trip]
    match found.side {
      :start => "to {named.from} ({named.id})"
      :end => "from {named.to} ({named.id})"
    }
  })
}

test "any trip leads to its end and from its start, whatever its time" {
  expect found_in([]).is_empty()
  expect found_in([trip("loop", "A", 6, "A")]).is_empty()
  expect found_in([trip("1", "A", 6, "B"), trip("2", "B", 6, "A")]).is_empty()
  expect found_in([trip("1", "A", 6, "B"), trip("2", "b", 7, "A")]) == ["from B (1)", "to b (2)"]
}

test "a deadhead counts in its own direction, if it's between two places" {
  trips: List<Trip> = [trip("1", "A", 6, "B")]
  expect found_in(trips, [("A", "A"), ("A", "B"), ("B", "B")]) == ["to A (1)", "from B (1)"]
  expect found_in(trips, [("B", "A")]).is_empty()
  expect found_in(trips, [("Depot", "A"), ("Depot", "B")]) == ["from B (1)"]
  expect found_in(trips, [("A", "Depot"), ("B", "B"), ("B", "Depot")]) == ["to A (1)"]
}

test "a place is found once, with its earliest trip, or the first listed of those that tie" {
  trips: List<Trip> = [
    trip("owl", "Z", 25, "A"),
    trip("z", "Z", 6, "M"),
    trip("a", "Z", 6, "M"),
    trip("b", "B", 6, "M"),
  ]

  expect found_in(trips) == ["to Z (z)", "from M (z)", "to B (b)", "from A (owl)"]
}
