// The spec's rules, as the claims state them. They call none of the program's own logic.
import ./timetable { Travel, Trip }

// How long a bus needs between arriving at one place and leaving from another, if it can get there.
pub spec fn needed_gap(travel: Travel, from: Text, to: Text) -> Int? {
  layover: Int = travel.layovers.get(from) else travel.default_layover
  if travel.deadheads.get(from) is some(times) and times.get(to) is some(deadhead) {
    return layover + deadhead
  }

  if from == to { layover } else { none }
}

pub spec fn can_follow(travel: Travel, earlier: Trip, later: Trip) -> Bool {
  needed_gap(travel, earlier.to, later.from) is some(gap) and earlier.end + gap <= later.start
}
