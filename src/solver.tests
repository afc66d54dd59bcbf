import random
import ./model { Day }
import ./timetable { Timetable, Travel, Trip }

fn maximum_matching(timetable: Timetable, travel: Travel) -> Matching {
  solve(Network.of(timetable, travel)).maximum
}

test "a bus gives up its first choice if that saves a bus" {
  (timetable, travel) = model.greedy_trap()
  expect maximum_matching(timetable, travel).next == [3, 2, none, none]
}

test "the matching is as large as the textbook algorithm's" (rules: Day, seed: u64) {
  day = rules.with_random_trips(seed, 40)
  matching = maximum_matching(day.timetable(), day.travel())
  expect matching.last_trips().size == day.fleet_by_matching()
}

test "drives that take time change the matching only if they save a bus" (rules: Day, seed: u64) {
  day = rules.with_random_trips(seed, 8)
  Matchings { zero_minute, maximum } = solve(Network.of(day.timetable(), day.travel()))
  expect zero_minute.last_trips().size == day.fleet_with_no_empty_time()
  expect maximum == zero_minute or maximum.last_trips().size < zero_minute.last_trips().size
}

// No proof says that a round always finds its path, and three places only need short ones. Here
// each trip has places of its own, and the drives that a full fleet needs are the slowest. All the
// trips of a wave run at once, so the minimum is the size of a wave.
test "a day of long paths among many places is finished" (seed: u64) {
  (waves, buses) = (3, 40)
  var rng = random.new(seed), trips = List<Trip>(), travel = Travel {}
  for wave in 0..waves {
    var successors = List.filled_by(buses, bus => bus)
    rng.shuffle(edit successors)
    for bus, successor in successors {
      id = "{wave}-{bus}"
      trips.push(Trip {
        id,
        from: "start {id}",
        start: wave * 100,
        to: "end {id}",
        end: wave * 100 + 50,
      })

      edit times = travel.deadheads.get_or_insert("end {id}", Map())
      for _ in 0..2 { times["start {wave + 1}-{rng.below(buses)}"] = rng.below(50) }
      times["start {wave + 1}-{successor}"] = 50
    }
  }

  expect maximum_matching(Timetable.of(trips), travel).last_trips().size == buses
}

test "a bus is saved even if only the longest drive can do that" {
  count = each(1..=20)
  var travel = Travel {}
  var trips: List<Trip> = [Trip { id: "first", from: "Hub", start: 0, to: "Hub", end: 10 }]
  for place in 1..=count {
    travel.deadheads.get_or_insert("Hub", Map())["{place}"] = place
    start = if place == count { 10 + place } else { 10 }
    trips.push(Trip { id: "{place}", from: "{place}", start, to: "Far", end: 99 })
  }

  expect maximum_matching(Timetable.of(trips), travel).next[0] == count
}
