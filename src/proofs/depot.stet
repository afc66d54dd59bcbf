// Why no schedule is better than one whose profits and prices passed the check (by duality).
//
// A block costs a bus's worth plus its empty time. Give each trip a share: what it would cost with
// a bus to itself, less its profit and its price. No link is worth more than a profit and a price,
// so no block costs less than its trips' shares, and each of ours costs just that. Every schedule
// has the same trips, so none costs less than ours. A bus is worth more than any schedule's empty
// time, so none has fewer buses, and with as many buses, none has less empty time.
part of blocks

proof fn is_cheapest(
  ours: [List<Size>],
  trips: [Trip],
  travel: Travel,
  found: Assignment,
  worth: Int,
) {
  require travel.depot is not none, has_depot_drives(trips, travel)
  require is_balanced(found, trips, travel, worth)
  require worth > range_list(0, trips.size).sum(at => round_trip(at, trips, travel))
  require has_each_trip_once(ours, trips.size)
  require every block in ours { is_chain(block, found.matching, trips.size) }
  claim is_fewest(ours.size, trips, travel), has_least_empty_time(ours, trips, travel)

  prove every other: List<List<Size>> {
    if is_schedule(other, trips, travel) { is_no_worse(ours, other, trips, travel) }
  } by {
    none_is_better(ours, other, trips, travel, found, worth)
  }
}

spec fn is_no_worse(
  ours: [List<Size>],
  other: [List<Size>],
  trips: [Trip],
  travel: Travel,
) -> Bool {
  ours.size < other.size
    or (ours.size == other.size
      and total_empty_time(ours, trips, travel) <= total_empty_time(other, trips, travel))
}

proof fn none_is_better(
  ours: [List<Size>],
  other: [List<Size>],
  trips: [Trip],
  travel: Travel,
  found: Assignment,
  worth: Int,
) {
  require travel.depot is not none, has_depot_drives(trips, travel)
  require is_balanced(found, trips, travel, worth)
  require worth > range_list(0, trips.size).sum(at => round_trip(at, trips, travel))
  require has_each_trip_once(ours, trips.size), is_schedule(other, trips, travel)
  require every block in ours { is_chain(block, found.matching, trips.size) }
  claim is_no_worse(ours, other, trips, travel)

  driving_is_bounded(other, trips, travel)
  prove every block in ours { empty_time(block, trips, travel) >= 0 } by {
    never_negative(block, trips, travel)
  }

  prove total_empty_time(ours, trips, travel) >= 0

  prove every block in ours {
    shares(block, trips, travel, found, worth) == worth + empty_time(block, trips, travel)
  } by {
    chain_costs_its_shares(block, trips, travel, found, worth)
  }

  prove every block in other {
    shares(block, trips, travel, found, worth) <= worth + empty_time(block, trips, travel)
  } by {
    if block.size > 0 { block_costs_its_shares(block, trips, travel, found, worth) }
  }

  sum_by_blocks(ours, trips.size, at => share(at, trips, travel, found, worth))
  sum_by_blocks(other, trips.size, at => share(at, trips, travel, found, worth))
  prove ours.sum(block => shares(block, trips, travel, found, worth))
    == ours.size * worth + total_empty_time(ours, trips, travel)
  prove other.sum(block => shares(block, trips, travel, found, worth))
    <= other.size * worth + total_empty_time(other, trips, travel)
  prove ours.size * worth + total_empty_time(ours, trips, travel)
    <= other.size * worth + total_empty_time(other, trips, travel)
}

spec fn share(at: Int, trips: [Trip], travel: Travel, found: Assignment, worth: Int) -> Int {
  worth
    + round_trip(at, trips, travel)
    - (found.profits.get(at) else 0)
    - (found.prices.get(at) else 0)
}

spec fn shares(block: [Size], trips: [Trip], travel: Travel, found: Assignment, worth: Int) -> Int {
  block.sum(at => share(at, trips, travel, found, worth))
}

proof fn block_costs_its_shares(
  block: [Size],
  trips: [Trip],
  travel: Travel,
  found: Assignment,
  worth: Int,
) {
  require travel.depot is not none, has_depot_drives(trips, travel)
  require is_balanced(found, trips, travel, worth), block.size > 0, can_run(block, trips, travel)
  claim shares(block, trips, travel, found, worth)
    <= worth
      + empty_time(block, trips, travel)
      - found.prices[block[0]]
      - found.profits[block[block.size - 1]]

  if block.size > 1 {
    block_costs_its_shares(block[..block.size - 1], trips, travel, found, worth)
  }
}

proof fn chain_costs_its_shares(
  block: [Size],
  trips: [Trip],
  travel: Travel,
  found: Assignment,
  worth: Int,
) {
  require travel.depot is not none, has_depot_drives(trips, travel)
  require is_balanced(found, trips, travel, worth), block.size > 0
  require every trip in block { trip < trips.size }
  require every at in 1..block.size { found.matching.next[block[at - 1]] == block[at] }
  claim shares(block, trips, travel, found, worth)
    == worth
      + empty_time(block, trips, travel)
      - found.prices[block[0]]
      - found.profits[block[block.size - 1]]

  if block.size > 1 {
    chain_costs_its_shares(block[..block.size - 1], trips, travel, found, worth)
  }
}

// No connection drives more than the way through the depot would.
proof fn driving_is_bounded(blocks: [List<Size>], trips: [Trip], travel: Travel) {
  require travel.depot is not none,
    has_depot_drives(trips, travel),
    is_schedule(blocks, trips, travel)
  claim 0
    <= total_empty_time(blocks, trips, travel)
    <= range_list(0, trips.size).sum(at => round_trip(at, trips, travel))

  prove every block in blocks {
    0 <= empty_time(block, trips, travel) <= block.sum(at => round_trip(at, trips, travel))
  } by {
    never_negative(block, trips, travel)
    block_is_bounded(block, trips, travel)
  }

  sum_by_blocks(blocks, trips.size, at => round_trip(at, trips, travel))
}

proof fn block_is_bounded(block: [Size], trips: [Trip], travel: Travel) {
  require travel.depot is not none, has_depot_drives(trips, travel), can_run(block, trips, travel)
  claim empty_time(block, trips, travel) <= block.sum(at => round_trip(at, trips, travel))

  if block.size > 1 { block_is_bounded(block[..block.size - 1], trips, travel) }
}

proof fn never_negative(block: [Size], trips: [Trip], travel: Travel) {
  claim empty_until_last_trip(block, trips, travel) >= 0, empty_time(block, trips, travel) >= 0

  if block.size > 1 { never_negative(block[..block.size - 1], trips, travel) }
}

proof fn same_schedules(trips: [Trip], one: Travel, other: Travel) {
  require differ_only_in_parking(one, other)
  claim every blocks: List<List<Size>> {
    is_schedule(blocks, trips, one) == is_schedule(blocks, trips, other)
  }
}
