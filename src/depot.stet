// The drives between the depot and the trips, and when a bus goes back there between two trips.
import ./clock { Seconds }
import ./rules {
  can_follow, goes_through_depot, has_depot_drives, needed_drive, needed_pull_in, needed_pull_out,
}
import ./timetable { Timetable, Travel, Trip }

// The drive from the depot to the trip's start. It's none if it's missing, or there's no depot.
pub fn pull_out_time(travel: Travel, trip: Trip) -> Seconds? {
  claim result == needed_pull_out(travel, trip)

  travel.deadhead((try travel.depot).place, trip.from)
}

// The drive from the trip's end to the depot.
pub fn pull_in_time(travel: Travel, trip: Trip) -> Seconds? {
  claim result == needed_pull_in(travel, trip)

  travel.deadhead(trip.to, (try travel.depot).place)
}

pub data MissingDrive { from: Text, to: Text, trip: Size }

// The first drive from or to the depot that a trip needs and that wasn't given.
pub fn missing_drive(timetable: Timetable, travel: Travel) -> MissingDrive? {
  claim (result is none) == has_depot_drives(timetable.trips, travel)
  claim if result is some(missing) { is_first_missing(missing, timetable.trips, travel) }

  depot = try travel.depot
  for at, trip in timetable.trips {
    if pull_out_time(travel, trip) is none {
      return MissingDrive { from: depot.place, to: trip.from, trip: at }
    }

    if pull_in_time(travel, trip) is none {
      return MissingDrive { from: trip.to, to: depot.place, trip: at }
    }
  }

  none
}

// No earlier trip lacks a drive, and a trip's start comes before its end.
spec fn is_first_missing(missing: MissingDrive, trips: [Trip], travel: Travel) -> Bool {
  (some(depot), some(trip)) = (travel.depot, trips.get(missing.trip)) else return false
  has_depot_drives(trips[..missing.trip], travel)
    and needed_drive(travel, missing.from, missing.to) is none
    and if needed_pull_out(travel, trip) is none {
      missing.from == depot.place and missing.to == trip.from
    } else {
      missing.from == trip.to and missing.to == depot.place
    }
}

pub type Way = direct | through_depot

// How a bus gets from one trip to the next, or none if it can't.
pub fn way_between(travel: Travel, earlier: Trip, later: Trip) -> Way? {
  claim (result is not none) == can_follow(travel, earlier, later)
  claim (result == :through_depot) == goes_through_depot(travel, earlier, later)

  spare = Int(later.start) - earlier.end - travel.layover(earlier.to)
  direct = travel.deadhead(earlier.to, later.from)
  if pull_in_time(travel, earlier) is some(back) and pull_out_time(travel, later) is some(out) {
    return choose_way(spare, direct, back + out, (try travel.depot).park_after)
  }

  if try direct <= spare { :direct } else { none }
}

// `spare` is the time from the end of the layover to the next trip, and `direct` and `through` are
// each way's driving.
pub fn choose_way(spare: Int, direct: Seconds?, through: Int, park_after: Seconds?) -> Way? {
  if direct is some(drive) and drive <= spare {
    is_long_wait = park_after is some(limit) and spare - drive > limit
    if through > spare or (drive <= through and not is_long_wait) { return :direct }
  }

  if through <= spare { :through_depot } else { none }
}
