import random
import ./clock
import ./depot_model
import ./model { Day }
import ./timetable { Depot, Trip }

// Builds the day's blocks, checks that they can be run, and returns how many there are.
fn checked_fleet(day: Day) -> Int {
  timetable = day.timetable()
  blocks = build_blocks(timetable, day.travel())
  expect blocks.flat_map(block => block).sorted()
    == List<Size>.filled_by(day.trips.size, trip => trip)
  for block in blocks {
    for at in 1..block.size {
      expect day.may_follow(timetable.trips[block[at - 1]], timetable.trips[block[at]])
    }
  }

  blocks.size
}

test "no way of sharing out the trips takes fewer buses" (rules: Day, seed: u64) {
  day = rules.with_random_trips(seed, 8)
  expect checked_fleet(day) == day.fleet_by_trying_all()
}

test "any day's blocks can be run, and are as few as the textbook algorithm's" (day: Day) {
  expect checked_fleet(day) == day.fleet_by_matching()
}

fn timed_trip(from: Str, start: Str, to: Str, end: Str) -> Trip {
  (some(start_time), some(end_time)) =
    (clock.parse_time(start), clock.parse_time(end)) else panic("not a time")
  Trip { id: start, from, start: start_time, to, end: end_time }
}

fn blocks_of(take trips: List<Trip>, travel: Travel = Travel {}) -> List<List<Size>> {
  build_blocks(Timetable.of(trips), travel)
}

test "no trips need no buses" { expect blocks_of([]).is_empty() }

test "the layover and the deadhead both have to fit, to the second" {
  var travel = Travel { default_layover: 300 }
  travel.deadheads["B"] = Map.of_pairs([("C", 600)])
  first = timed_trip("A", "6:00", "B", "7:00")
  expect blocks_of([first, timed_trip("C", "7:15:00", "A", "8:00")], travel) == [[0, 1]]
  expect blocks_of([first, timed_trip("C", "7:14:59", "A", "8:00")], travel) == [[0], [1]]
}

test "no wait is long enough if the travel time is missing" {
  expect blocks_of([
    timed_trip("A", "6:00", "B", "7:00"),
    timed_trip("C", "900:00", "A", "901:00"),
  ]).size == 2
}

test "a trip after midnight follows the evening, and never leads to the morning" {
  owl = timed_trip("B", "25:10", "C", "25:40")
  expect blocks_of([owl, timed_trip("A", "23:00", "B", "23:50")]) == [[0, 1]]
  expect blocks_of([owl, timed_trip("C", "6:00", "A", "7:00")]) == [[0], [1]]
}

test "no bus drives empty if the fleet is as small without that" (rules: Day, seed: u64) {
  day = rules.with_random_trips(seed, 8)
  var staying = copy day
  for from in 0..3 {
    for to in 0..3 { staying.deadheads[from][to] = none }
  }

  // A turning loop is an empty run that a bus can't avoid, so this day has none.
  var driving = copy day
  for place in 0..3 { driving.deadheads[place][place] = none }

  timetable = day.timetable()
  blocks = build_blocks(timetable, driving.travel())
  has_empty_run = blocks.any(block => any at in 1..block.size {
    timetable.trips[block[at - 1]].to != timetable.trips[block[at]].from
  })

  expect has_empty_run == (blocks.size < staying.fleet_by_trying_all())
}

// Few days give a bus the chance to drive for nothing, so each seed draws many, with half of their
// deadheads at 0 minutes.
test "no time is spent driving empty if the fleet is as small without that" (
  rules: Day,
  seed: u64,
) {
  var rng = random.new(seed)
  for _ in 0..20 {
    var day = rules.with_random_trips(u64(rng.below(1 << 32)), 8)
    for from in 0..3 {
      for to in 0..3 {
        if rng.below(2) == 0 { day.deadheads[from][to] = 0 }
      }
    }

    timetable = day.timetable()
    blocks = build_blocks(timetable, day.travel())
    drives = blocks.any(block => any at in 1..block.size {
      day.drives_between(timetable.trips[block[at - 1]], timetable.trips[block[at]])
    })

    expect drives == (blocks.size < day.fleet_with_no_empty_time())
  }
}

// Builds the day's blocks, checks that they're in order and can be run, and returns their cost.
fn checked_cost(timetable: Timetable, travel: Travel) -> depot_model.Cost {
  trips = timetable.trips
  blocks = build_blocks(timetable, travel)
  expect blocks.flat_map(block => block).sorted() == List<Size>.filled_by(trips.size, trip => trip)
  expect blocks
    .map(block => {
      first = trips[block[0]]
      (first.start - depot_model.pull_out_time(travel, first), first.start, block[0])
    })
    .is_sorted()

  cost = depot_model.cost_of(travel, blocks.map(block => block.map(at => trips[at])))
  cost else panic("a bus can't make a connection")
}

test "with a depot, no way of sharing out the trips takes fewer buses, or as many and less driving" (
  seed: u64,
) {
  (timetable, travel) = depot_model.random_day(seed, each(0, 1, 4, 8))
  expect checked_cost(timetable, travel)
    == depot_model.least_cost_by_trying_all(travel, timetable.trips)
}

test "with a depot, the buses and the driving are as few as the textbook algorithm's" (seed: u64) {
  (timetable, travel) = depot_model.random_day(seed, 60)
  expect checked_cost(timetable, travel)
    == depot_model.least_cost_by_assignment(travel, timetable.trips)
}

test "parking never changes the number of buses" (seed: u64, park_after: clock.Seconds?) {
  (timetable, travel) = depot_model.random_day(seed, 30)
  depot = Depot { ..depot_model.depot_of(travel), park_after }
  expect build_blocks(timetable, Travel { ..travel, depot }).size
    == build_blocks(timetable, travel).size
}

// "east" could go straight on to "late", and then no bus would drive empty at all. But "early"
// would need a third bus.
test "no bus is added to save driving, however much" {
  far = 1_000_000_000
  var travel = Travel { depot: Depot { place: "G" } }
  travel.deadheads["G"] = Map.of_pairs([("East", 2 * far)])
  travel.deadheads["East"] = Map.of_pairs([("G", far)])
  trips: List<Trip> = [
    Trip { id: "east", from: "G", start: 0, to: "East", end: 10 },
    Trip { id: "long", from: "G", start: 0, to: "G", end: far + 20 },
    Trip { id: "early", from: "G", start: far + 10, to: "G", end: 4 * far },
    Trip { id: "late", from: "East", start: 3 * far + 20, to: "G", end: 4 * far },
  ]

  expect blocks_of(trips, travel) == [[0, 2], [1, 3]]
}
