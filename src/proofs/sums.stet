// Why adding up by blocks is adding up by trips, which both of the proofs of a least fleet rely on.
part of blocks

// A schedule has each trip once, so its blocks add up to the same as the trips do.
proof fn sum_by_blocks(blocks: [List<Size>], count: Size, amount: fn(Int) -> Int) {
  require has_each_trip_once(blocks, count)
  claim blocks.sum(block => block.sum(at => amount(at))) == range_list(0, count).sum(amount)

  spec run = blocks.flat_map(block => block)
  spec all = range_list(0, count)
  spec numbers = run.map(at => Int(at))
  prove every trip in 0..count { run.count_of(trip) == 1 } by { count_by_blocks(blocks, trip) }
  prove every trip in 0..count { numbers.count_of(trip) == 1 } by { same_count(run, trip) }
  prove every trip in 0..count { all.count_of(trip) == 1 }
  prove every trip in numbers { 0 <= trip < count }
  prove every trip in numbers + all { numbers.count_of(trip) == all.count_of(trip) }
  prove is_permutation(numbers, all)
  permutation_sum(numbers, all, amount)
  sum_by_pieces(run, blocks, at => amount(at))
}

proof fn same_count(run: [Size], trip: Size) {
  claim run.map(at => Int(at)).count_of(trip) == run.count_of(trip)
}

proof fn count_by_blocks(blocks: [List<Size>], trip: Size) {
  claim blocks.flat_map(block => block).count_of(trip) == times_run(blocks, trip)
}
