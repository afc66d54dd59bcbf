// Small generated service days, and a slow model of the spec that shares no logic with the program.
import random
import ./timetable { Timetable, Travel, Trip }

// Few places and coarse times, so that ties and exact fits are common.
pub type Place = a | b | c
pub type Slot = Int where 0 <= it <= 11
pub type Steps = Int where 0 <= it <= 2
pub data SampleTrip { from: Place, slot: Slot, to: Place, extra: Steps }

pub data Day {
  trips: List<SampleTrip>,
  deadheads: [[Steps?; 3]; 3],
  layovers: [Steps?; 3],
  default_layover: Steps,
}

// The day begins at 21:00 and goes in half hours, so that it crosses midnight.
const step = 1800
const first_start = 21 * 3600

pub fn Day.timetable(self) -> Timetable {
  var trips = List<Trip>()
  for index, trip in @trips {
    start = first_start + trip.slot * step
    end = start + (1 + trip.extra) * step
    trips.push(Trip { id: "t{index}", from: trip.from.name, start, to: trip.to.name, end })
  }

  Timetable.of(trips)
}

pub fn Day.travel(self) -> Travel {
  var travel = Travel { default_layover: @default_layover * step }
  for from in Place.all {
    if @layovers[Int(from)] is some(steps) { travel.layovers[from.name] = steps * step }
    for to in Place.all {
      if @deadheads[Int(from)][Int(to)] is some(steps) {
        travel.deadheads.get_or_insert(from.name, Map())[to.name] = steps * step
      }
    }
  }

  travel
}

pub fn place_number(name: Str) -> Int {
  Int(Place.from_name(name) else panic("not a sample place"))
}

// "One trip may follow another only if there's time for both the deadhead and the layover, and a
// missing travel time between different places means that the connection can't be made."
pub fn Day.may_follow(self, earlier: Trip, later: Trip) -> Bool {
  deadhead = @deadheads[place_number(earlier.to)][place_number(later.from)]
  if deadhead is none and earlier.to != later.from { return false }
  layover = @layovers[place_number(earlier.to)] else @default_layover
  later.start - earlier.end >= ((deadhead else 0) + layover) * step
}

// The bus from "west" can only run "first", and the one from "east" can run either. So the day
// takes two buses, but three if "east", which arrives sooner, is given "first".
pub fn greedy_trap() -> (Timetable, Travel) {
  var travel = Travel {}
  travel.deadheads["East"] = Map.of_pairs([("North", 1), ("South", 2)])
  travel.deadheads["West"] = Map.of_pairs([("North", 1)])
  timetable = Timetable.of([
    Trip { id: "east", from: "Hub", start: 0, to: "East", end: 10 },
    Trip { id: "west", from: "Hub", start: 1, to: "West", end: 11 },
    Trip { id: "first", from: "North", start: 20, to: "Hub", end: 30 },
    Trip { id: "second", from: "South", start: 21, to: "Hub", end: 31 },
  ])

  (timetable, travel)
}

// The fewest buses, by the textbook matching algorithm on every pair of trips.
pub fn Day.fleet_by_matching(self) -> Int {
  trips = @timetable().trips
  var previous = List<Int?>.filled(trips.size, none)
  for trip in 0..trips.size {
    var seen = Set<Int>()
    _ = @find_successor(trips, trip, edit previous, edit seen)
  }

  previous.count(trip => trip is none)
}

fn Day.find_successor(
  self,
  trips: [Trip],
  trip: Int,
  edit previous: List<Int?>,
  edit seen: Set<Int>,
) -> Bool {
  for next in 0..trips.size {
    if seen.has(next) or not @may_follow(trips[trip], trips[next]) { continue }
    seen.add(next)
    if previous[next] is some(other)
        and not @find_successor(trips, other, edit previous, edit seen) {
      continue
    }

    previous[next] = trip
    return true
  }

  false
}

// The same day with other trips, since generated lists are seldom long enough to need many rounds.
pub fn Day.with_random_trips(self, seed: u64, count: Size) -> Day {
  var rng = random.new(seed), trips = List<SampleTrip>()
  for _ in 0..count {
    (from, to) = (Place.all[rng.below(3)], Place.all[rng.below(3)])
    trips.push(SampleTrip { from, slot: rng.below(12), to, extra: rng.below(3) })
  }

  Day { ..self, trips }
}

// The fewest buses, by trying each trip on every bus. This knows nothing about matching.
pub fn Day.fleet_by_trying_all(self) -> Int {
  @fewest_buses(@timetable().trips, [], may_drive: true)
}

// The fewest buses that can run the day with 0 min empty.
pub fn Day.fleet_with_no_empty_time(self) -> Int {
  @fewest_buses(@timetable().trips, [], may_drive: false)
}

// Whether a bus spends any time driving empty between these trips, even around a turning loop.
pub fn Day.drives_between(self, earlier: Trip, later: Trip) -> Bool {
  @deadheads[place_number(earlier.to)][place_number(later.from)] is some(steps) and steps > 0
}

fn Day.fewest_buses(self, trips: [Trip], last_trips: List<Trip>, may_drive: Bool) -> Int {
  trip = trips.first() else return last_trips.size
  var fewest = @fewest_buses(trips[1..], last_trips + [trip], may_drive)
  for bus, last in last_trips {
    if not @may_follow(last, trip) or (@drives_between(last, trip) and not may_drive) { continue }
    var after = copy last_trips
    after[bus] = trip
    fewest = min(fewest, @fewest_buses(trips[1..], after, may_drive))
  }

  fewest
}

// The warnings of places that nothing leads to or from, for trips in the order they were listed.
pub fn Day.dead_end_warnings(self, listed: [Trip]) -> Text {
  var warnings = List<((Int, Int, Int), Text)>()
  for place in Place.all {
    (here, others) = (Int(place), Place.all.filter(other => other != place))
    is_start = listed.any(trip => trip.from == place.name)
    is_end = listed.any(trip => trip.to == place.name)
    has_drive_in = others.any(other => @deadheads[Int(other)][here] is not none)
    has_drive_out = others.any(other => @deadheads[here][Int(other)] is not none)
    if is_start == is_end or (is_start and has_drive_in) or (is_end and has_drive_out) { continue }

    its_trips = listed.filter(trip => trip.from == place.name or trip.to == place.name)
    start = its_trips.map(trip => trip.start).sorted()[0]
    first = its_trips.filter(trip => trip.start == start)[0]
    position = listed.find(first) else panic("it's one of those listed")
    (direction, rank) = if is_start { ("to", 0) } else { ("from", 1) }
    line = "no trip or deadhead leads {direction} \"{place.name}\" (trip {first.id})"
    warnings.push(((start, position, rank), "blocks: warning: {line}\n"))
  }

  warnings.sorted().map(warning => warning.1).join("")
}
