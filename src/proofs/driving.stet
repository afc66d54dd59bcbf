// Why no schedule without empty time has fewer blocks than the first one that's built.
//
// A schedule has no empty time exactly if it keeps to the network of drives that take none. The
// first matching is a maximum one of that network, so the argument in proofs/blocks applies to it.
part of blocks

proof fn is_smallest_without_driving(
  ours: [List<Size>],
  trips: [Trip],
  travel: Travel,
  untimed: Network,
  matching: Matching,
) {
  require travel.depot is none, is_schedule(ours, trips, travel)
  require is_untimed(untimed, trips, travel), matching.next.size == trips.size
  require matching.fits(untimed), any depths: List<Size?> { is_dead_end(depths, untimed, matching) }
  require every block in ours { is_chain(block, matching, trips.size) }
  claim total_empty_time(ours, trips, travel) == 0
  claim every other: List<List<Size>> {
    if is_schedule(other, trips, travel) and total_empty_time(other, trips, travel) == 0 {
      ours.size <= other.size
    }
  }

  no_empty_time(ours, untimed, trips, travel)
  prove every depths: List<Size?> {
    every other: List<List<Size>> {
      if is_dead_end(depths, untimed, matching)
          and is_schedule(other, trips, travel)
          and total_empty_time(other, trips, travel) == 0 {
        ours.size <= other.size
      }
    }
  } by {
    no_empty_time(other, untimed, trips, travel)
    none_is_smaller(ours, other, depths, untimed, matching)
  }
}

// The network has just the connections whose drives take no time.
spec fn is_untimed(network: Network, trips: [Trip], travel: Travel) -> Bool {
  every a, earlier in trips {
    every b, later in trips {
      network.connects(a, b)
        == (can_follow(travel, earlier, later)
          and needed_drive(travel, earlier.to, later.from) == 0)
    }
  }
}

spec fn keeps_to(block: [Size], network: Network) -> Bool {
  every at in 1..block.size { network.connects(block[at - 1], block[at]) }
}

proof fn no_empty_time(blocks: [List<Size>], untimed: Network, trips: [Trip], travel: Travel) {
  require travel.depot is none, is_untimed(untimed, trips, travel)
  require every block in blocks { can_run(block, trips, travel) }
  claim total_empty_time(blocks, trips, travel) >= 0
  claim (total_empty_time(blocks, trips, travel) == 0)
    == every block in blocks { keeps_to(block, untimed) }

  if blocks.last() is some(last) {
    no_empty_time(blocks[..blocks.size - 1], untimed, trips, travel)
    no_empty_time_in_block(last, untimed, trips, travel)
  }
}

proof fn no_empty_time_in_block(block: [Size], untimed: Network, trips: [Trip], travel: Travel) {
  require travel.depot is none, is_untimed(untimed, trips, travel), can_run(block, trips, travel)
  claim empty_time(block, trips, travel) >= 0
  claim (empty_time(block, trips, travel) == 0) == keeps_to(block, untimed)

  if block.size > 1 {
    no_empty_time_in_block(block[..block.size - 1], untimed, trips, travel)
  }
}
