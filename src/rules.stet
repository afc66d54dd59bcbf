// The spec's rules, as the claims state them. They call none of the program's own logic.
import ./timetable { Travel, Trip }

// The pause that a bus needs after a trip that ends at this place.
pub spec fn needed_layover(travel: Travel, place: Text) -> Int {
  travel.layovers.get(place) else travel.default_layover
}

// How long it takes to drive empty from one place to another, if that can be done.
pub spec fn needed_drive(travel: Travel, from: Text, to: Text) -> Int? {
  if travel.deadheads.get(from) is some(times) and times.get(to) is some(time) { return time }
  if from == to { 0 } else { none }
}

// How long a bus needs between arriving at one place and leaving from another, if it can get there.
pub spec fn needed_gap(travel: Travel, from: Text, to: Text) -> Int? {
  needed_layover(travel, from) + try needed_drive(travel, from, to)
}

// The drive from the depot to a trip's start, if there's a depot and that can be done.
pub spec fn needed_pull_out(travel: Travel, trip: Trip) -> Int? {
  needed_drive(travel, (try travel.depot).place, trip.from)
}

// The drive from a trip's end to the depot.
pub spec fn needed_pull_in(travel: Travel, trip: Trip) -> Int? {
  needed_drive(travel, trip.to, (try travel.depot).place)
}

// If there's a depot, a bus can get from it to each trip, and back.
pub spec fn has_depot_drives(trips: [Trip], travel: Travel) -> Bool {
  travel.depot is none or every trip in trips {
    needed_pull_out(travel, trip) is not none and needed_pull_in(travel, trip) is not none
  }
}

pub spec fn fits_directly(travel: Travel, earlier: Trip, later: Trip) -> Bool {
  needed_gap(travel, earlier.to, later.from) is some(gap) and earlier.end + gap <= later.start
}

pub spec fn driving_through_depot(travel: Travel, earlier: Trip, later: Trip) -> Int? {
  (try needed_pull_in(travel, earlier)) + try needed_pull_out(travel, later)
}

pub spec fn fits_through_depot(travel: Travel, earlier: Trip, later: Trip) -> Bool {
  driving_through_depot(travel, earlier, later) is some(driving)
    and earlier.end + needed_layover(travel, earlier.to) + driving <= later.start
}

pub spec fn can_follow(travel: Travel, earlier: Trip, later: Trip) -> Bool {
  fits_directly(travel, earlier, later) or fits_through_depot(travel, earlier, later)
}

// If both ways fit, the depot has to be less driving, or the direct way's wait too long.
pub spec fn goes_through_depot(travel: Travel, earlier: Trip, later: Trip) -> Bool {
  if not fits_through_depot(travel, earlier, later) { return false }
  if not fits_directly(travel, earlier, later) { return true }
  direct = needed_drive(travel, earlier.to, later.from) else return true
  wait = Int(later.start) - earlier.end - needed_layover(travel, earlier.to) - direct
  (driving_through_depot(travel, earlier, later) is some(driving) and driving < direct)
    or (travel.depot is some(depot) and depot.park_after is some(limit) and wait > limit)
}

// The empty driving between two trips, by the way that the bus takes.
pub spec fn empty_between(travel: Travel, earlier: Trip, later: Trip) -> Int {
  if goes_through_depot(travel, earlier, later) {
    driving_through_depot(travel, earlier, later) else 0
  } else {
    needed_drive(travel, earlier.to, later.from) else 0
  }
}

// A block's empty time, from its pull-out to the end of its last trip.
pub spec fn empty_until_last_trip(block: [Size], trips: [Trip], travel: Travel) -> Int {
  index = block.last() else return 0
  last = trips.get(index) else return 0
  if block.size == 1 { return needed_pull_out(travel, last) else 0 }
  previous = trips.get(block[block.size - 2]) else return 0
  empty_until_last_trip(block[..block.size - 1], trips, travel)
    + empty_between(travel, previous, last)
}

// All of a block's empty runs, pull-outs and pull-ins.
pub spec fn empty_time(block: [Size], trips: [Trip], travel: Travel) -> Int {
  index = block.last() else return 0
  last = trips.get(index) else return 0
  empty_until_last_trip(block, trips, travel) + (needed_pull_in(travel, last) else 0)
}

pub spec fn total_empty_time(blocks: [List<Size>], trips: [Trip], travel: Travel) -> Int {
  blocks.sum(block => empty_time(block, trips, travel))
}

// Every trip is in exactly one block, and a bus can make each connection in its block.
pub spec fn is_schedule(blocks: [List<Size>], trips: [Trip], travel: Travel) -> Bool {
  has_each_trip_once(blocks, trips.size) and every block in blocks { can_run(block, trips, travel) }
}

// No schedule has fewer blocks.
pub spec fn is_fewest(count: Int, trips: [Trip], travel: Travel) -> Bool {
  every other: List<List<Size>> {
    if is_schedule(other, trips, travel) { count <= other.size }
  }
}

// No schedule with as many blocks drives empty for less time.
pub spec fn has_least_empty_time(blocks: [List<Size>], trips: [Trip], travel: Travel) -> Bool {
  every other: List<List<Size>> {
    if is_schedule(other, trips, travel) and other.size == blocks.size {
      total_empty_time(blocks, trips, travel) <= total_empty_time(other, trips, travel)
    }
  }
}

// It has no empty time, unless every schedule that has none takes more buses.
pub spec fn drives_only_if_needed(blocks: [List<Size>], trips: [Trip], travel: Travel) -> Bool {
  opaque
  every other: List<List<Size>> {
    if is_schedule(other, trips, travel) and total_empty_time(other, trips, travel) == 0 {
      total_empty_time(blocks, trips, travel) == 0 or blocks.size < other.size
    }
  }
}

pub spec fn has_each_trip_once(blocks: [List<Size>], trip_count: Int) -> Bool {
  (every block in blocks {
    every trip in block { trip < trip_count }
  }) and every trip in 0..trip_count { times_run(blocks, trip) == 1 }
}

pub spec fn times_run(blocks: [List<Size>], trip: Int) -> Int {
  blocks.sum(block => block.count(each => each == trip))
}

pub spec fn can_run(block: [Size], trips: [Trip], travel: Travel) -> Bool {
  (every trip in block { trip < trips.size })
    and every at in 1..block.size { can_follow(travel, trips[block[at - 1]], trips[block[at]]) }
}

// A trip ends at this place, or a deadhead goes there from another.
pub spec fn leads_to(trips: [Trip], travel: Travel, place: Text) -> Bool {
  (any trip in trips { trip.to == place })
    or any from, times in travel.deadheads { from != place and times.has(place) }
}

// A trip starts at this place, or a deadhead goes from there to another.
pub spec fn leads_from(trips: [Trip], travel: Travel, place: Text) -> Bool {
  (any trip in trips { trip.from == place })
    or (travel.deadheads.get(place) is some(times) and any to, _ in times { to != place })
}
