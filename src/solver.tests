import ./model { Day }

test "a bus gives up its first choice if that saves a bus" {
  (timetable, travel) = model.greedy_trap()
  expect maximum_matching(Network.of(timetable, travel)).next == [3, 2, none, none]
}

test "the matching is as large as the textbook algorithm's" (rules: Day, seed: u64) {
  day = rules.with_random_trips(seed, 40)
  matching = maximum_matching(Network.of(day.timetable(), day.travel()))
  expect matching.last_trips().size == day.fleet_by_matching()
}
