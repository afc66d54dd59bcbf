// Generated days with a depot, and a slow model of its rules that shares no logic with the program.
import graph
import random
import ./timetable { Depot, Timetable, Travel, Trip }

// Times go in coarse steps, so that ties and exact fits are common, and on some days a second more
// or less tips them. The day begins at 0:00, so that some pull-outs leave before it. The depot may
// be a terminal, any place may have a turning loop, and a direct drive may be missing or slow.
pub fn random_day(seed: u64, trip_count: Size) -> (Timetable, Travel) {
  var rng = random.new(seed)
  (place_count, step, jitter) = (1 + rng.below(5), 600, 1 + rng.below(2))
  (longest, slots, gaps) = (1 + rng.below(8), 6 + rng.below(24 + trip_count), rng.below(4))
  depot = rng.below(2) * place_count
  park_after: Int? = if rng.below(4) == 0 { none } else { rng.below(1 + rng.below(12)) * step }
  var travel = Travel {
    default_layover: rng.below(2) * step,
    depot: Depot { place: "p{depot}", park_after },
  }

  for from in 0..=place_count {
    if rng.below(3) == 0 { travel.layovers["p{from}"] = rng.below(3) * step }
    for to in 0..=place_count {
      is_listed = if from == to {
        rng.below(4) == 0
      } else {
        from == depot or to == depot or rng.below(4) >= gaps
      }

      if is_listed {
        travel.deadheads.get_or_insert("p{from}", Map())["p{to}"] = rng.below(longest) * step
      }
    }
  }

  var trips = List<Trip>()
  for id in 0..trip_count {
    (from, to) = (rng.below(place_count), rng.below(place_count))
    slot = rng.below(slots)
    start = slot * step + rng.below(jitter)
    end = (slot + 1 + rng.below(4)) * step + rng.below(jitter)
    trips.push(Trip { id: "t{id}", from: "p{from}", start, to: "p{to}", end })
  }

  (Timetable.of(trips), travel)
}

pub fn depot_of(travel: Travel) -> Depot { travel.depot else panic("these days have a depot") }

pub fn drive(travel: Travel, from: Str, to: Str) -> Int? {
  listed = travel.deadheads.get(from)?.get(to)
  if listed is none and from == to { 0 } else { listed }
}

pub fn pull_out_time(travel: Travel, trip: Trip) -> Int {
  drive(travel, depot_of(travel).place, trip.from) else panic("these days have every pull-out")
}

pub fn pull_in_time(travel: Travel, trip: Trip) -> Int {
  drive(travel, trip.to, depot_of(travel).place) else panic("these days have every pull-in")
}

pub fn end_of_layover(travel: Travel, trip: Trip) -> Int {
  trip.end + (travel.layovers.get(trip.to) else travel.default_layover)
}

pub data Connection { is_through_depot: Bool, driving: Int }

// "If only one way fits, the bus takes it, however long it then waits. If both fit, it goes through
// the depot when that's strictly less driving, or when the direct way's wait would be strictly
// longer than --park-after, if given. Otherwise it goes directly."
pub fn connection(travel: Travel, earlier: Trip, later: Trip) -> Connection? {
  leaves = end_of_layover(travel, earlier)
  var ways = List<Connection>()
  if drive(travel, earlier.to, later.from) is some(driving) {
    ways.push(Connection { is_through_depot: false, driving })
  }

  driving = pull_in_time(travel, earlier) + pull_out_time(travel, later)
  ways.push(Connection { is_through_depot: true, driving })
  ways.retain(way => leaves + way.driving <= later.start)
  [direct, through] = ways else return ways.first()
  wait = later.start - leaves - direct.driving
  if through.driving < direct.driving { return through }
  if depot_of(travel).park_after is some(limit) and wait > limit { through } else { direct }
}

// Fewer buses come first, and then less empty time, so these compare as tuples do.
pub type Cost = (Int, Int)

// What these blocks cost, if they can be run.
pub fn cost_of(travel: Travel, blocks: [List<Trip>]) -> Cost? {
  var empty = 0
  for block in blocks {
    empty += pull_out_time(travel, block[0]) + pull_in_time(travel, block[block.size - 1])
    for at in 1..block.size {
      empty += (try connection(travel, block[at - 1], block[at])).driving
    }
  }

  (blocks.size, empty)
}

// Tries each trip on every bus, and on a new one. This knows nothing about matching.
pub fn least_cost_by_trying_all(
  travel: Travel,
  trips: [Trip],
  blocks: List<List<Trip>> = [],
) -> Cost {
  trip = trips.first() else return cost_of(travel, blocks) else panic("each connection was tried")
  var least = least_cost_by_trying_all(travel, trips[1..], blocks + [[trip]])
  for bus, block in blocks {
    if connection(travel, block[block.size - 1], trip) is none { continue }
    var after = copy blocks
    after[bus].push(trip)
    other = least_cost_by_trying_all(travel, trips[1..], after)
    if other < least { least = other }
  }

  least
}

// The library's assignment algorithm gives each trip a successor. If it can't follow, that stands
// for one bus pulling in for the day and another pulling out.
pub fn least_cost_by_assignment(travel: Travel, trips: [Trip]) -> Cost {
  bus = 100_000_000
  var costs = List<u32>()
  for earlier in trips {
    for later in trips {
      apart = bus + pull_in_time(travel, earlier) + pull_out_time(travel, later)
      costs.push(u32(connection(travel, earlier, later)?.driving else apart))
    }
  }

  var total = 0
  for row, column in graph.min_cost_assignment(trips.size, trips.size, costs) {
    total += costs[row * trips.size + (column else panic("the table is square"))]
  }

  (total / bus, total % bus)
}
