// Why no schedule has fewer blocks than one whose search is exhausted (König's theorem).
//
// Score each trip 1 if the search freed its bus, less 1 if the search reached it. Whatever follows
// a freed trip was reached, so no block that a bus can run scores more than 1. Each of our blocks
// scores at least 1. Every schedule has the same trips and so the same total, which is therefore at
// least our number of blocks, and at most anyone else's.
part of blocks

proof fn is_smallest(
  ours: [List<Size>],
  trips: [Trip],
  travel: Travel,
  network: Network,
  matching: Matching,
) {
  require solver.is_maximum(matching, network)
  require matching.next.size == trips.size, has_each_trip_once(ours, trips.size)
  require every block in ours { is_chain(block, matching, trips.size) }
  require every a, earlier in trips {
    every b, later in trips { network.connects(a, b) == can_follow(travel, earlier, later) }
  }

  claim is_fewest(ours.size, trips, travel)

  prove every depths: List<Size?> {
    every other: List<List<Size>> {
      if is_exhausted(depths, network, matching) and is_schedule(other, trips, travel) {
        ours.size <= other.size
      }
    }
  } by {
    none_is_smaller(ours, other, depths, network, matching)
  }
}

proof fn none_is_smaller(
  ours: [List<Size>],
  other: [List<Size>],
  depths: [Size?],
  network: Network,
  matching: Matching,
) {
  require is_exhausted(depths, network, matching)
  require has_each_trip_once(ours, depths.size), has_each_trip_once(other, depths.size)
  require every block in ours { is_chain(block, matching, depths.size) }
  require every block in other { keeps_to(block, network) }
  claim ours.size <= other.size

  prove every block in ours { total(block, depths, matching) >= 1 } by {
    chain_score(block, depths, matching)
  }

  prove every block in other { total(block, depths, matching) <= 1 } by {
    block_scores_at_most(block, depths, network, matching)
  }

  // The total is at least our number of blocks.
  prove ours.sum(block => total(block, depths, matching)) >= ours.size

  // The same total is at most the other schedule's number of blocks.
  prove other.sum(block => total(block, depths, matching)) <= other.size

  sum_by_blocks(ours, depths.size, trip => score(trip, depths, matching))
  sum_by_blocks(other, depths.size, trip => score(trip, depths, matching))
}

spec fn keeps_to(block: [Size], network: Network) -> Bool {
  every at in 1..block.size { network.connects(block[at - 1], block[at]) }
}

spec fn score(trip: Int, depths: [Size?], matching: Matching) -> Int {
  Int(is_freed(depths, matching, trip)) - Int(is_reached(depths, trip))
}

spec fn total(block: [Size], depths: [Size?], matching: Matching) -> Int {
  block.sum(trip => score(trip, depths, matching))
}

proof fn block_scores_at_most(
  block: [Size],
  depths: [Size?],
  network: Network,
  matching: Matching,
) {
  require is_exhausted(depths, network, matching)
  require every trip in block { trip < depths.size }
  require keeps_to(block, network)
  claim total(block, depths, matching)
    <= if block.last() is some(last) { Int(is_freed(depths, matching, last)) } else { 0 }

  if block.size > 0 {
    block_scores_at_most(block[..block.size - 1], depths, network, matching)
  }
}

proof fn chain_score(block: [Size], depths: [Size?], matching: Matching) {
  require block.size > 0, every trip in block { trip < matching.next.size }
  require every at in 1..block.size { matching.next[block[at - 1]] == block[at] }
  claim total(block, depths, matching)
    == Int(is_freed(depths, matching, block[block.size - 1])) - Int(is_reached(depths, block[0]))

  if block.size > 1 { chain_score(block[..block.size - 1], depths, matching) }
}

spec fn has_no_overlap(block: [Size], trips: [Trip]) -> Bool {
  (every trip in block { trip < trips.size }) and every j in 0..block.size {
    every i in 0..j { trips[block[i]].end <= trips[block[j]].start }
  }
}

proof fn never_overlaps(block: [Size], trips: [Trip], travel: Travel) {
  require can_run(block, trips, travel)
  claim has_no_overlap(block, trips)

  if block.size > 1 { never_overlaps(block[..block.size - 1], trips, travel) }
}

// Without this, the proof that `chain` keeps each trip once is at the limit of the search.
proof fn joins_block(blocks: [List<Size>], number: Size, trip: Size) {
  require number < blocks.size, has_each_trip_once(blocks, trip)
  claim has_each_trip_once(blocks.with_item_at(number, blocks[number] + [trip]), trip + 1)
}
