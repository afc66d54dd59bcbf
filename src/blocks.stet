// Chains a timetable's trips into the fewest blocks.
import ./matching { Matching }
import ./network { Network }
import ./solver
import ./timetable { Timetable, Travel }

// Each block is one bus's trips in order, as indexes in the timetable. Blocks are in the order that
// they start.
pub fn build_blocks(timetable: Timetable, travel: Travel) -> List<List<Size>> {
  chain(solver.maximum_matching(Network.of(timetable, travel)))
}

// Trips are in order of time, so each one's predecessor already has a block.
fn chain(matching: Matching) -> List<List<Size>> {
  var blocks = List<List<Size>>(), block_of = List<Size>()
  for trip, previous in matching.previous {
    if previous is some(earlier) {
      block = block_of[earlier]
      blocks[block].push(trip)
      block_of.push(block)
    } else {
      block_of.push(blocks.size)
      blocks.push([trip])
    }
  }

  blocks
}
