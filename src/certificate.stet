// Checks that an assignment's profits and prices leave no connection that would be worth making.
// proofs/depot.stet shows that no schedule then has fewer buses, or as many and less driving.
// The check tries every pair of trips, so nothing about the savings or the search has to be
// trusted.
import ./assignment { Assignment }
import ./clock { Seconds }
import ./depot { choose_way }
import ./rules { can_follow, driving_through_depot, empty_between }
import ./savings { DepotDrives }
import ./timetable { Timetable, Travel, Trip }

// What it's worth that one bus runs both trips, if it can, where a bus itself is worth `worth`.
pub spec fn worth_of_link(travel: Travel, earlier: Trip, later: Trip, worth: Int) -> Int {
  worth
    + (driving_through_depot(travel, earlier, later) else 0)
    - empty_between(travel, earlier, later)
}

// No link from this trip is worth more than its profit and the other's price. Its own link is worth
// just that, and without one it has no profit.
pub spec fn is_content(
  assignment: Assignment,
  at: Int,
  trips: [Trip],
  travel: Travel,
  worth: Int,
) -> Bool {
  (profits, prices, matching) = (assignment.profits, assignment.prices, assignment.matching)
  0 <= at < trips.size
    and has_size(assignment, trips.size)
    and profits[at] >= 0
    and (every next, later in trips {
      if can_follow(travel, trips[at], later) {
        worth_of_link(travel, trips[at], later, worth) <= profits[at] + prices[next]
      }
    })
    and if matching.next[at] is some(next) {
      at < next < trips.size
        and can_follow(travel, trips[at], trips[next])
        and worth_of_link(travel, trips[at], trips[next], worth) == profits[at] + prices[next]
    } else {
      profits[at] == 0
    }
}

pub spec fn has_size(assignment: Assignment, count: Int) -> Bool {
  assignment.matching.next.size == count
    and assignment.profits.size == count
    and assignment.prices.size == count
}

pub spec fn is_balanced(assignment: Assignment, trips: [Trip], travel: Travel, worth: Int) -> Bool {
  has_size(assignment, trips.size)
    and (every at in 0..trips.size { is_content(assignment, at, trips, travel, worth) })
    and every at, price in assignment.prices {
      price >= 0 and (price == 0 or assignment.matching.previous[at] is not none)
    }
}

pub fn is_best(
  assignment: Assignment,
  timetable: Timetable,
  travel: Travel,
  drives: DepotDrives,
) -> Bool {
  proved require drives.are_for(timetable, travel)
  claim if result {
    is_balanced(assignment, timetable.trips, travel, drives.worth_of_bus)
  }

  trips = timetable.trips[..]
  sizes = [assignment.matching.next.size, assignment.profits.size, assignment.prices.size]
  if sizes != [trips.size; 3] { return false }
  for at, price in assignment.prices {
    if price < 0 or (price > 0 and assignment.matching.previous[at] is none) { return false }
  }

  // Each drive is looked up once for a place, and not for each trip that starts there.
  places = Set.of(trips.map(trip => trip.from)).keys()
  origins: List<Size> =
    trips.map(trip => places.find(trip.from) else panic("each trip's place is listed"))
  for at, trip in trips {
    directs = places.map(place => travel.deadhead(trip.to, place))
    if not has_best_link(assignment, at, timetable, travel, drives, origins, directs) {
      return false
    }
  }

  true
}

// `directs[origins[next]]` is the drive from this trip to the trip `next`.
fn has_best_link(
  assignment: Assignment,
  at: Size,
  timetable: Timetable,
  travel: Travel,
  drives: DepotDrives,
  origins: [Size],
  directs: [Seconds?],
) -> Bool {
  spec all = timetable.trips
  proved require drives.are_for(timetable, travel) and has_size(assignment, all.size)
  proved require at < all.size and origins.size == all.size and every next, later in all {
    origins[next] < directs.size
      and directs[origins[next]] == rules.needed_drive(travel, all[at].to, later.from)
  }

  claim if result { is_content(assignment, at, all, travel, drives.worth_of_bus) }

  trips = timetable.trips[..]
  (profit, successor) = (assignment.profits[at], assignment.matching.next[at])
  (ready, park_after) =
    (Int(trips[at].end) + travel.layover(trips[at].to), travel.depot?.park_after)
  var is_accounted_for = successor is none and profit == 0
  for next in at + 1..trips.size {
    (direct, through) =
      (directs[origins[next]], Int(drives.pull_in_times[at]) + drives.pull_out_times[next])
    way = choose_way(trips[next].start - ready, direct, through, park_after) else continue
    saved = if way is :direct and direct is some(drive) { through - drive } else { 0 }
    surplus = profit + assignment.prices[next] - drives.worth_of_bus - saved
    if surplus < 0 { return false }
    if surplus == 0 and successor == next { is_accounted_for = true }
  }

  is_accounted_for and profit >= 0
}
