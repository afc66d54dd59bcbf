import ./depot_model
import ./samples { trip, zero_minute_deadheads }
import ./timetable { Depot }

fn missing_in(trips: List<Trip>, drives: [(Str, Str)] = []) -> Text? {
  travel = Travel { deadheads: zero_minute_deadheads(drives), depot: Depot { place: "G" } }
  timetable = Timetable.of(trips)
  missing = try missing_drive(timetable, travel)
  "{missing.from} to {missing.to} ({timetable.trips[missing.trip].id})"
}

test "a trip needs a drive to its start and then one from its end, and no others" {
  trips: List<Trip> = [trip("1", "A", 6, "B")]
  expect missing_in(trips, [("A", "G"), ("G", "B"), ("B", "A")]) == "G to A (1)"
  expect missing_in(trips, [("G", "A"), ("A", "G"), ("B", "A")]) == "B to G (1)"
  expect missing_in(trips, [("G", "A"), ("B", "G")]) is none
}

test "the missing drive is the earliest trip's, or the first listed of those that tie" {
  trips: List<Trip> = [trip("owl", "A", 25, "G"), trip("z", "G", 6, "Z"), trip("b", "B", 6, "G")]
  expect missing_in(trips) == "Z to G (z)"
  expect missing_in(trips, [("Z", "G")]) == "G to B (b)"
}

test "no drive is needed at the depot itself, without trips, or without a depot" {
  expect missing_in([trip("1", "G", 6, "G")]) is none
  expect missing_in([]) is none
  expect missing_drive(Timetable.of([trip("1", "A", 6, "B")]), Travel {}) is none
}

test choose_way {
  // If only one way fits, to the second, the bus takes it, however long it then waits.
  599, 600, 900, none  => none
  600, 600, 900, none  => :direct
  899, 600, 900, 0     => :direct
  899, none, 900, none => none
  900, none, 900, none => :through_depot
  900, 901, 900, none  => :through_depot

  // If both fit, the depot has to be strictly less driving, or the wait strictly too long.
  9000, 901, 900, none => :through_depot
  9000, 900, 900, none => :direct
  900, 600, 900, 0     => :through_depot
  900, 900, 900, 0     => :direct
  4200, 600, 900, 3600 => :direct
  4201, 600, 900, 3600 => :through_depot
}

test "each connection is made as the model makes it" (seed: u64) {
  (timetable, travel) = depot_model.random_day(seed, 12)
  for earlier in timetable.trips {
    for later in timetable.trips {
      expected = depot_model.connection(travel, earlier, later)
      expect way_between(travel, earlier, later).map(way => way is :through_depot)
        == expected.map(made => made.is_through_depot)
    }
  }
}
