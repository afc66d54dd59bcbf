// What a bus does all day: its trips, and the layovers, empty runs and waits between them.
import ./clock { Seconds }
import ./rules { can_follow, can_run, needed_drive, needed_layover }
import ./timetable { Timetable, Travel, Trip }

pub type Kind = trip(Text) | layover | empty | wait
pub data Activity { kind: Kind, from: Text, start: Seconds, to: Text, end: Seconds }

// Each activity begins when and where the one before it ended, and none runs backward.
spec fn is_unbroken(activities: [Activity]) -> Bool {
  (every activity in activities { activity.start <= activity.end })
    and every at in 1..activities.size {
      activities[at - 1].end == activities[at].start
        and activities[at - 1].to == activities[at].from
    }
}

// The trips among the activities are the block's, in order, with their own ids, places and times.
spec fn has_trips(activities: [Activity], block: [Size], trips: [Trip]) -> Bool {
  shown = activities.filter(activity => activity.kind is :trip(_))
  shown.size == block.size
    and every at, index in block { index < trips.size and shows(shown[at], trips[index]) }
}

spec fn shows(activity: Activity, trip: Trip) -> Bool {
  activity.kind is :trip(id)
    and id == trip.id
    and activity.from == trip.from
    and activity.start == trip.start
    and activity.to == trip.to
    and activity.end == trip.end
}

// A layover or an empty run has the length that was given, and a bus that pauses stays where it is.
spec fn is_as_given(activity: Activity, travel: Travel) -> Bool {
  length = Int(activity.end) - activity.start
  match activity.kind {
    :trip(_) => true
    :layover => activity.from == activity.to and length == needed_layover(travel, activity.from)
    :empty => needed_drive(travel, activity.from, activity.to) == length
    :wait => activity.from == activity.to
  }
}

// Between two trips come a layover, an empty run and a wait, each at most once and in that order.
// The layover and the empty run are only left out if they take no time.
spec fn may_come_next(previous: Activity, next: Activity, travel: Travel) -> Bool {
  has_rested = previous.kind is not :trip(_) or needed_layover(travel, previous.to) == 0
  has_driven = previous.kind is :empty | :wait or needed_drive(travel, previous.to, next.from) == 0
  match next.kind {
    :layover => previous.kind is :trip(_)
    :empty => previous.kind is :trip(_) | :layover and has_rested
    :wait => previous.kind is not :wait and has_rested and has_driven
    :trip(_) => has_rested and has_driven
  }
}

// The activities of a block from `build_blocks`, in order.
pub fn workday(timetable: Timetable, travel: Travel, block: [Size]) -> List<Activity> {
  proved require can_run(block, timetable.trips, travel)
  claim is_unbroken(result)
  claim has_trips(result, block, timetable.trips)
  claim every activity in result { is_as_given(activity, travel) }
  claim every at in 1..result.size { may_come_next(result[at - 1], result[at], travel) }
  claim if result.size > 0 {
    result[0].kind is :trip(_) and result[result.size - 1].kind is :trip(_)
  }

  var activities = List<Activity>()
  for at, index in block {
    invariant has_trips(activities, block[..at], timetable.trips)
    invariant every i in 1..activities.size {
      may_come_next(activities[i - 1], activities[i], travel)
    }

    invariant if activities.last() is some(last) {
      at > 0
        and last.kind is :trip(_)
        and last.end == timetable.trips[block[at - 1]].end
        and last.to == timetable.trips[block[at - 1]].to
    }

    trip = timetable.trips[index]
    if at > 0 {
      activities.append(between(timetable.trips[block[at - 1]], trip, travel))
    }

    activities.push(Activity {
      kind: :trip(trip.id),
      from: trip.from,
      start: trip.start,
      to: trip.to,
      end: trip.end,
    })
  }

  activities
}

// The bus takes its layover where it arrived, then drives empty, and then waits for the next trip.
// What takes no time is left out, unless it moves the bus.
fn between(earlier: Trip, later: Trip, travel: Travel) -> List<Activity> {
  proved require can_follow(travel, earlier, later)
  claim result.filter(activity => activity.kind is :trip(_)).is_empty()

  (from, to) = (earlier.to, later.from)
  deadhead = travel.deadhead(from, to) else panic("a block only has connections that can be made")
  leaves = earlier.end + travel.layover(from)
  arrives = leaves + deadhead

  var activities = List<Activity>()
  if earlier.end < leaves {
    activities.push(Activity { kind: :layover, from, start: earlier.end, to: from, end: leaves })
  }

  if leaves < arrives or from != to {
    activities.push(Activity { kind: :empty, from, start: leaves, to, end: arrives })
  }

  if arrives < later.start {
    activities.push(Activity { kind: :wait, from: to, start: arrives, to, end: later.start })
  }

  activities
}
