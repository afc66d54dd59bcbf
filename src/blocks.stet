// Chains a timetable's trips into the fewest blocks, and with a depot, the least empty driving.
part proofs/blocks

import ./assignment { best_assignment }
import ./certificate { is_best }
import ./matching { Matching }
import ./network { Network }
import ./rules { can_follow, can_run, has_each_trip_once, is_schedule, times_run }
import ./savings { Drives, savings }
import ./search { is_dead_end, is_freed, is_reached }
import ./solver
import ./timetable { Timetable, Travel, Trip }

// Each block is one bus's trips in order, as indexes in the timetable. Blocks are in the order that
// they start.
pub fn build_blocks(timetable: Timetable, travel: Travel) -> List<List<Size>> {
  claim is_schedule(result, timetable.trips, travel)

  // No schedule has fewer blocks.
  claim every other: List<List<Size>> {
    if is_schedule(other, timetable.trips, travel) { result.size <= other.size }
  }

  // Whatever the rules say, no bus is on two trips at once.
  claim every block in result {
    every j in 0..block.size {
      every i in 0..j {
        timetable.trips[block[i]].end <= timetable.trips[block[j]].start
      }
    }
  }

  // Nor does a bus get to another place without a time for that drive.
  claim every block in result {
    every at in 1..block.size {
      from = timetable.trips[block[at - 1]].to
      to = timetable.trips[block[at]].from
      from == to or (travel.deadheads.get(from) is some(times) and times.has(to))
    }
  }

  // No block is empty, and they're in the order that they start.
  claim every block in result { block.size > 0 }
  claim every at in 1..result.size {
    timetable.trips[result[at - 1][0]].start <= timetable.trips[result[at][0]].start
  }

  blocks = if travel.depot is none {
    fewest_blocks(timetable, travel)
  } else {
    blocks_from_depot(timetable, travel)
  }

  prove every block in blocks { has_no_overlap(block, timetable.trips) } by {
    never_overlaps(block, timetable.trips, travel)
  }

  blocks
}

fn fewest_blocks(timetable: Timetable, travel: Travel) -> List<List<Size>> {
  network = Network.of(timetable, travel)
  matching = solver.maximum_matching(network)
  blocks = chain(matching)
  prove every block in blocks { can_run(block, timetable.trips, travel) }
  proof is_smallest(blocks, timetable.trips, travel, network, matching)
  blocks
}

fn blocks_from_depot(timetable: Timetable, travel: Travel) -> List<List<Size>> {
  drives = Drives.of(timetable, travel)
  assignment = best_assignment(savings(timetable, travel, drives))
  if not is_best(assignment, timetable, travel, drives) {
    panic("the search ended with a schedule that couldn't be shown to be the best")
  }

  var blocks = chain(assignment.matching)
  blocks.sort_by_int(block => Int(timetable.trips[block[0]].start) - drives.pull_outs[block[0]])
  blocks
}

// Trips are in order of time, so each one's predecessor already has a block.
fn chain(matching: Matching) -> List<List<Size>> {
  proved require every trip, previous in matching.previous {
    if previous is some(earlier) { earlier < trip }
  }

  claim has_each_trip_once(result, matching.next.size)
  claim every block in result { is_chain(block, matching, matching.next.size) }
  claim every at in 1..result.size { result[at - 1][0] < result[at][0] }

  var blocks = List<List<Size>>(), block_of = List<Size>()
  for trip, previous in matching.previous {
    invariant block_of.size == trip and has_each_trip_once(blocks, trip)

    // Each block has followed the matching as far as this trip.
    invariant every block in blocks { is_chain(block, matching, trip) }
    invariant every number, block in blocks {
      every member in block { block_of[member] == number }
    }

    invariant every done, number in block_of {
      number < blocks.size
        and if matching.next[done] is some(later) and later >= trip {
          blocks[number].last() is some(last) and last == done
        } else {
          true
        }
    }

    if previous is some(earlier) {
      block = block_of[earlier]
      proof joins_block(blocks, block, trip)
      blocks[block].push(trip)
      block_of.push(block)
    } else {
      block_of.push(blocks.size)
      blocks.push([trip])
    }
  }

  blocks
}

// The block follows the matching from a trip with no predecessor, for as long as that stays among
// the first `count` trips.
spec fn is_chain(block: [Size], matching: Matching, count: Int) -> Bool {
  block.size > 0
    and (every trip in block { trip < matching.next.size })
    and matching.previous[block[0]] is none
    and (every at in 1..block.size { matching.next[block[at - 1]] == block[at] })
    and if matching.next[block[block.size - 1]] is some(later) { later >= count } else { true }
}
