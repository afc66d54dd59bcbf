// Why no schedule without empty time has fewer blocks than the solver's after its second step.
//
// A schedule has no empty time exactly if it keeps to the network of drives of 0 minutes. That
// step's matching is a maximum one of that network, so the argument in proofs/blocks applies to it.
part of blocks

proof fn is_smallest_with_no_empty_time(
  ours: [List<Size>],
  trips: [Trip],
  travel: Travel,
  zero_minute: Network,
  matching: Matching,
) {
  require travel.depot is none, is_schedule(ours, trips, travel)
  require is_zero_minute_network(zero_minute, trips, travel), matching.next.size == trips.size
  require solver.is_maximum(matching, zero_minute)
  require every block in ours { is_chain(block, matching, trips.size) }
  claim total_empty_time(ours, trips, travel) == 0
  claim every other: List<List<Size>> {
    if is_schedule(other, trips, travel) and total_empty_time(other, trips, travel) == 0 {
      ours.size <= other.size
    }
  }

  no_empty_time(ours, zero_minute, trips, travel)
  prove every depths: List<Size?> {
    every other: List<List<Size>> {
      if is_exhausted(depths, zero_minute, matching)
          and is_schedule(other, trips, travel)
          and total_empty_time(other, trips, travel) == 0 {
        ours.size <= other.size
      }
    }
  } by {
    no_empty_time(other, zero_minute, trips, travel)
    none_is_smaller(ours, other, depths, zero_minute, matching)
  }
}

// The network has just the connections whose drives take no time.
spec fn is_zero_minute_network(network: Network, trips: [Trip], travel: Travel) -> Bool {
  every a, earlier in trips {
    every b, later in trips {
      network.connects(a, b)
        == (can_follow(travel, earlier, later)
          and needed_drive(travel, earlier.to, later.from) == 0)
    }
  }
}

proof fn no_empty_time(blocks: [List<Size>], zero_minute: Network, trips: [Trip], travel: Travel) {
  require travel.depot is none, is_zero_minute_network(zero_minute, trips, travel)
  require every block in blocks { can_run(block, trips, travel) }
  claim total_empty_time(blocks, trips, travel) >= 0
  claim (total_empty_time(blocks, trips, travel) == 0)
    == every block in blocks { keeps_to(block, zero_minute) }

  if blocks.last() is some(last) {
    no_empty_time(blocks[..blocks.size - 1], zero_minute, trips, travel)
    no_empty_time_in_block(last, zero_minute, trips, travel)
  }
}

proof fn no_empty_time_in_block(
  block: [Size],
  zero_minute: Network,
  trips: [Trip],
  travel: Travel,
) {
  require travel.depot is none,
    is_zero_minute_network(zero_minute, trips, travel),
    can_run(block, trips, travel)
  claim empty_time(block, trips, travel) >= 0
  claim (empty_time(block, trips, travel) == 0) == keeps_to(block, zero_minute)

  if block.size > 1 {
    no_empty_time_in_block(block[..block.size - 1], zero_minute, trips, travel)
  }
}
