// What a bus does all day: its trips, the layovers, empty runs and waits between them, and its
// drives from and to the depot.
import ./clock { Time }
import ./depot { way_between }
import ./rules {
  can_follow, can_run, empty_between, empty_time, empty_until_last_trip, has_depot_drives,
  needed_drive, needed_layover,
}
import ./timetable { Timetable, Travel, Trip }

pub type Kind = trip(Text) | layover | empty | wait | pull_in | parked | pull_out
pub data Activity { kind: Kind, from: Text, start: Time, to: Text, end: Time }

// How long the bus drives empty in this activity.
pub fn Activity.empty_time(self) -> Int {
  match @kind {
    :empty | :pull_in | :pull_out => Int(@end) - @start
    :trip(_) | :layover | :wait | :parked => 0
  }
}

// Each activity begins when and where the one before it ended, and none runs backward.
spec fn is_unbroken(activities: [Activity]) -> Bool {
  (every activity in activities { activity.start <= activity.end })
    and every at in 1..activities.size {
      activities[at - 1].end == activities[at].start
        and activities[at - 1].to == activities[at].from
    }
}

// The trips among the activities are the block's, in order, with their own ids, places and times.
spec fn has_trips(activities: [Activity], block: [Size], trips: [Trip]) -> Bool {
  shown = activities.filter(activity => activity.kind is :trip(_))
  shown.size == block.size
    and every at, index in block { index < trips.size and shows(shown[at], trips[index]) }
}

spec fn shows(activity: Activity, trip: Trip) -> Bool {
  activity.kind is :trip(id)
    and id == trip.id
    and activity.from == trip.from
    and activity.start == trip.start
    and activity.to == trip.to
    and activity.end == trip.end
}

spec fn is_depot(place: Text, travel: Travel) -> Bool {
  travel.depot is some(depot) and depot.place == place
}

// A layover or a drive has the length that was given, and a bus that pauses stays where it is.
spec fn is_as_given(activity: Activity, travel: Travel) -> Bool {
  length = Int(activity.end) - activity.start
  is_drive = needed_drive(travel, activity.from, activity.to) == length
  match activity.kind {
    :trip(_) => true
    :layover => activity.from == activity.to and length == needed_layover(travel, activity.from)
    :empty => is_drive
    :wait => activity.from == activity.to
    :pull_in => is_drive and is_depot(activity.to, travel)
    :parked => activity.from == activity.to and is_depot(activity.from, travel)
    :pull_out => is_drive and is_depot(activity.from, travel)
  }
}

// Between two trips come a layover, and then either an empty run and a wait, or a pull-in, parking
// and a pull-out, each at most once and in that order. A layover or a drive is only left out if it
// takes no time.
spec fn may_come_next(previous: Activity, next: Activity, travel: Travel) -> Bool {
  needs_no_drive = needed_drive(travel, previous.to, next.from) == 0
  is_free = previous.kind is :layover
    or (previous.kind is :trip(_) and needed_layover(travel, previous.to) == 0)
  is_in = previous.kind is :pull_in or (is_free and needs_no_drive)
  match next.kind {
    :layover => previous.kind is :trip(_)
    :empty | :pull_in => is_free
    :wait => previous.kind is :empty or (is_free and needs_no_drive)
    :parked => is_in
    :pull_out => is_in or previous.kind is :parked
    :trip(_) => previous.kind is :empty | :wait | :pull_out
      or (needs_no_drive and (is_free or previous.kind is :pull_in | :parked))
  }
}

// The day's last pull-in leaves as its trip ends, with no layover.
spec fn has_allowed_sequence(activities: [Activity], travel: Travel) -> Bool {
  every at in 1..activities.size {
    if at == activities.size - 1 and activities[at].kind is :pull_in {
      activities[at - 1].kind is :trip(_)
    } else {
      may_come_next(activities[at - 1], activities[at], travel)
    }
  }
}

// With a depot, the day begins and ends there, and the drive is only left out if it takes no time.
// Without one, it begins and ends with a trip.
spec fn has_ends(first: Activity, last: Activity, travel: Travel) -> Bool {
  depot = travel.depot else return first.kind is :trip(_) and last.kind is :trip(_)
  needs_no_drive = needed_drive(travel, depot.place, depot.place) == 0
  first.from == depot.place
    and last.to == depot.place
    and (first.kind is :pull_out or (first.kind is :trip(_) and needs_no_drive))
    and (last.kind is :pull_in or (last.kind is :trip(_) and needs_no_drive))
}

// The activities of a block from `build_blocks`, in order.
pub fn workday(timetable: Timetable, travel: Travel, block: [Size]) -> List<Activity> {
  proved require can_run(block, timetable.trips, travel)
  proved require has_depot_drives(timetable.trips, travel)
  claim is_unbroken(result)
  claim has_trips(result, block, timetable.trips)
  claim every activity in result { is_as_given(activity, travel) }
  claim has_allowed_sequence(result, travel)
  claim if result.size > 0 { has_ends(result[0], result[result.size - 1], travel) }

  // Its empty time is the one that `build_blocks` keeps as low as it can.
  claim result.sum(activity => activity.empty_time()) == empty_time(block, timetable.trips, travel)

  var activities = List<Activity>()
  for at, index in block {
    invariant has_trips(activities, block[..at], timetable.trips)
    invariant is_unbroken(activities)
    invariant every activity in activities { is_as_given(activity, travel) }
    invariant activities.sum(activity => activity.empty_time())
      == empty_until_last_trip(block[..at], timetable.trips, travel)
    invariant every i in 1..activities.size {
      may_come_next(activities[i - 1], activities[i], travel)
    }

    invariant if activities.last() is some(last) {
      at > 0
        and last.kind is :trip(_)
        and last.end == timetable.trips[block[at - 1]].end
        and last.to == timetable.trips[block[at - 1]].to
    }

    trip = timetable.trips[index]
    if at > 0 {
      activities.append(between(timetable.trips[block[at - 1]], trip, travel))
    } else if travel.depot is some(depot) {
      add(edit activities, pull_out(depot.place, trip, travel))
    }

    activities.push(Activity {
      kind: :trip(trip.id),
      from: trip.from,
      start: trip.start,
      to: trip.to,
      end: trip.end,
    })
  }

  if travel.depot is some(depot) and block.last() is some(index) {
    last = timetable.trips[index]
    add(edit activities, drive(:pull_in, last.to, last.end, depot.place, travel))
  }

  activities
}

// The bus takes its layover where it arrived. Then it drives empty and waits for the next trip, or
// else it pulls in, and is parked until it has to pull out.
fn between(earlier: Trip, later: Trip, travel: Travel) -> List<Activity> {
  proved require can_follow(travel, earlier, later)
  claim result.filter(activity => activity.kind is :trip(_)).is_empty()
  claim result.sum(activity => activity.empty_time()) == empty_between(travel, earlier, later)
  claim is_unbroken(result)
  claim every activity in result { is_as_given(activity, travel) }
  claim every at in 1..result.size { may_come_next(result[at - 1], result[at], travel) }

  leaves = earlier.end + travel.layover(earlier.to)
  var activities = List<Activity>()
  add(edit activities, pause(:layover, earlier.to, earlier.end, leaves))
  if way_between(travel, earlier, later) == :through_depot and travel.depot is some(depot) {
    back = drive(:pull_in, earlier.to, leaves, depot.place, travel)
    out = pull_out(depot.place, later, travel)
    add(edit activities, back)
    add(edit activities, pause(:parked, depot.place, back.end, out.start))
    add(edit activities, out)
  } else {
    run = drive(:empty, earlier.to, leaves, later.from, travel)
    add(edit activities, run)
    add(edit activities, pause(:wait, later.from, run.end, later.start))
  }

  activities
}

// What takes no time is left out, unless it moves the bus.
fn add(edit activities: List<Activity>, take activity: Activity) {
  if activity.start < activity.end or activity.from != activity.to { activities.push(activity) }
}

fn pause(kind: Kind, place: Str, start: Time, end: Time) -> Activity {
  Activity { kind, from: place, start, to: place, end }
}

fn drive(kind: Kind, from: Str, start: Time, to: Str, travel: Travel) -> Activity {
  Activity { kind, from, start, to, end: start + drive_time(from, to, travel) }
}

// It arrives just as the trip starts.
fn pull_out(depot: Str, trip: Trip, travel: Travel) -> Activity {
  start = Int(trip.start) - drive_time(depot, trip.from, travel)
  Activity { kind: :pull_out, from: depot, start, to: trip.from, end: trip.start }
}

fn drive_time(from: Str, to: Str, travel: Travel) -> Int {
  travel.deadhead(from, to) else panic("a block only has drives that were given")
}
