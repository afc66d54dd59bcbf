// Chains a timetable's trips into the fewest blocks, and with a depot, the least empty driving.
part proofs/blocks, proofs/depot, proofs/driving, proofs/sums

import ./assignment { Assignment, best_assignment }
import ./certificate { is_balanced, is_best }
import ./matching { Matching }
import ./network { Network }
import ./rules {
  can_follow, can_run, drives_only_if_needed, empty_time, empty_until_last_trip, has_depot_drives,
  has_each_trip_once, has_least_empty_time, is_fewest, is_schedule, needed_drive, needed_pull_in,
  needed_pull_out, times_run, total_empty_time,
}
import ./savings { DepotDrives, round_trip, savings }
import ./search { is_exhausted, is_freed, is_reached }
import ./solver
import ./timetable { Timetable, Travel, Trip }

// Each block is one bus's trips in order, as indexes in the timetable. Blocks are in the order that
// they start.
pub fn build_blocks(timetable: Timetable, travel: Travel) -> List<List<Size>> {
  proved require has_depot_drives(timetable.trips, travel)
  claim is_schedule(result, timetable.trips, travel)
  claim is_fewest(result.size, timetable.trips, travel)
  claim travel.depot is none or has_least_empty_time(result, timetable.trips, travel)
  claim travel.depot is not none or drives_only_if_needed(result, timetable.trips, travel)

  // Whatever the rules say, no bus is on two trips at once.
  claim every block in result {
    every j in 0..block.size {
      every i in 0..j {
        timetable.trips[block[i]].end <= timetable.trips[block[j]].start
      }
    }
  }

  // Nor does a bus get to another place without a time for that drive, or for both of the depot's.
  claim every block in result {
    every at in 1..block.size {
      from = timetable.trips[block[at - 1]].to
      to = timetable.trips[block[at]].from
      has_time(travel, from, to)
        or (travel.depot is some(depot)
          and has_time(travel, from, depot.place)
          and has_time(travel, depot.place, to))
    }
  }

  // No block is empty, and they're in the order that they start.
  claim are_in_starting_order(result, timetable.trips, travel)

  blocks = if travel.depot is none {
    fewest_blocks(timetable, travel)
  } else {
    blocks_from_depot(timetable, travel)
  }

  prove every block in blocks { has_no_overlap(block, timetable.trips) } by {
    never_overlaps(block, timetable.trips, travel)
  }

  blocks
}

spec fn has_time(travel: Travel, from: Text, to: Text) -> Bool {
  from == to or (travel.deadheads.get(from) is some(times) and times.has(to))
}

// A block starts with its pull-out, if it has one. Those that tie are in the order of their first
// trips.
spec fn are_in_starting_order(blocks: [List<Size>], trips: [Trip], travel: Travel) -> Bool {
  (every block in blocks { block.size > 0 and block[0] < trips.size })
    and every at in 1..blocks.size {
      (a, b) = (blocks[at - 1][0], blocks[at][0])
      (first, second) = (start_of_day(trips[a], travel), start_of_day(trips[b], travel))
      first < second or (first == second and a < b)
    }
}

spec fn start_of_day(trip: Trip, travel: Travel) -> Int {
  Int(trip.start) - (needed_pull_out(travel, trip) else 0)
}

fn fewest_blocks(timetable: Timetable, travel: Travel) -> List<List<Size>> {
  proved require travel.depot is none
  claim is_schedule(result, timetable.trips, travel)
    and are_in_starting_order(result, timetable.trips, travel)
  claim is_fewest(result.size, timetable.trips, travel)
  claim drives_only_if_needed(result, timetable.trips, travel)

  network = Network.of(timetable, travel)
  matchings = solver.solve(network)
  zero_minute_blocks = chain(matchings.zero_minute)
  prove every block in zero_minute_blocks { can_run(block, timetable.trips, travel) }
  proof is_smallest_with_no_empty_time(
    zero_minute_blocks,
    timetable.trips,
    travel,
    network.with_zero_minute_routes(),
    matchings.zero_minute,
  )

  blocks = chain(matchings.maximum)
  prove every block in blocks { can_run(block, timetable.trips, travel) }
  proof is_smallest(blocks, timetable.trips, travel, network, matchings.maximum)

  // This choice is only here for the proof. If drives that take time save no bus, the solver leaves
  // its matching as it was, and both lists are the same. But nothing proves that of the solver, so
  // `drives_only_if_needed` rests on this comparison.
  if blocks.size < zero_minute_blocks.size { blocks } else { zero_minute_blocks }
}

fn blocks_from_depot(timetable: Timetable, travel: Travel) -> List<List<Size>> {
  proved require travel.depot is not none and has_depot_drives(timetable.trips, travel)
  claim is_schedule(result, timetable.trips, travel)
    and are_in_starting_order(result, timetable.trips, travel)
  claim is_fewest(result.size, timetable.trips, travel)
  claim has_least_empty_time(result, timetable.trips, travel)

  drives = DepotDrives.of(timetable, travel)
  assignment = best_assignment(savings(timetable, travel, drives))
  if not is_best(assignment, timetable, travel, drives) {
    panic("the search ended with a schedule that couldn't be shown to be the best")
  }

  var blocks = chain(assignment.matching)
  blocks.sort_by_int(
    block => Int(timetable.trips[block[0]].start) - drives.pull_out_times[block[0]]
  )
  proof is_cheapest(blocks, timetable.trips, travel, assignment, drives.worth_of_bus)
  blocks
}

// `--park-after` never changes the number of buses.
pub proof fn parking_keeps_the_fleet(timetable: Timetable, one: Travel, other: Travel) {
  require has_depot_drives(timetable.trips, one), has_depot_drives(timetable.trips, other)
  require differ_only_in_parking(one, other)
  claim if build_blocks(timetable, one) returns first
      and build_blocks(timetable, other) returns second {
    first.size == second.size
  }

  same_schedules(timetable.trips, one, other)
}

spec fn differ_only_in_parking(one: Travel, other: Travel) -> Bool {
  identical(one.deadheads, other.deadheads)
    and identical(one.layovers, other.layovers)
    and one.default_layover == other.default_layover
    and one.depot is some(first)
    and other.depot is some(second)
    and first.place == second.place
}

// Trips are in order of time, so each one's predecessor already has a block.
fn chain(matching: Matching) -> List<List<Size>> {
  proved require every trip, previous in matching.previous {
    if previous is some(earlier) { earlier < trip }
  }

  claim has_each_trip_once(result, matching.next.size)
  claim every block in result { is_chain(block, matching, matching.next.size) }
  claim every at in 1..result.size { result[at - 1][0] < result[at][0] }

  var blocks = List<List<Size>>(), block_of = List<Size>()
  for trip, previous in matching.previous {
    invariant block_of.size == trip and has_each_trip_once(blocks, trip)

    // Each block has followed the matching as far as this trip.
    invariant every block in blocks { is_chain(block, matching, trip) }
    invariant every number, block in blocks {
      every member in block { block_of[member] == number }
    }

    invariant every done, number in block_of {
      number < blocks.size
        and if matching.next[done] is some(later) and later >= trip {
          blocks[number].last() is some(last) and last == done
        } else {
          true
        }
    }

    if previous is some(earlier) {
      block = block_of[earlier]
      proof joins_block(blocks, block, trip)
      blocks[block].push(trip)
      block_of.push(block)
    } else {
      block_of.push(blocks.size)
      blocks.push([trip])
    }
  }

  blocks
}

// The block follows the matching from a trip with no predecessor, for as long as that stays among
// the first `count` trips.
spec fn is_chain(block: [Size], matching: Matching, count: Int) -> Bool {
  block.size > 0
    and (every trip in block { trip < matching.next.size })
    and matching.previous[block[0]] is none
    and (every at in 1..block.size { matching.next[block[at - 1]] == block[at] })
    and if matching.next[block[block.size - 1]] is some(later) { later >= count } else { true }
}
