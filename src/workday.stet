// What a bus does all day: its trips, and the layovers, empty runs and waits between them.
import ./clock { Seconds }
import ./rules { can_follow, can_run }
import ./timetable { Timetable, Travel, Trip }

pub type Kind = trip(Text) | layover | empty | wait
pub data Activity { kind: Kind, from: Text, start: Seconds, to: Text, end: Seconds }

// Each activity begins when and where the one before it ended, and none runs backward.
spec fn is_unbroken(activities: [Activity]) -> Bool {
  (every activity in activities { activity.start <= activity.end })
    and every at in 1..activities.size {
      activities[at - 1].end == activities[at].start
        and activities[at - 1].to == activities[at].from
    }
}

// The activities of a block from `build_blocks`, in order.
pub fn workday(timetable: Timetable, travel: Travel, block: [Size]) -> List<Activity> {
  proved require can_run(block, timetable.trips, travel)
  claim is_unbroken(result)

  var activities = List<Activity>()
  for at, index in block {
    invariant if activities.last() is some(last) {
      at > 0
        and last.end == timetable.trips[block[at - 1]].end
        and last.to == timetable.trips[block[at - 1]].to
    }

    trip = timetable.trips[index]
    if at > 0 {
      activities.append(between(timetable.trips[block[at - 1]], trip, travel))
    }

    activities.push(Activity {
      kind: :trip(trip.id),
      from: trip.from,
      start: trip.start,
      to: trip.to,
      end: trip.end,
    })
  }

  activities
}

// The bus takes its layover where it arrived, then drives empty, and then waits for the next trip.
// What takes no time is left out, unless it moves the bus.
fn between(earlier: Trip, later: Trip, travel: Travel) -> List<Activity> {
  proved require can_follow(travel, earlier, later)

  (from, to) = (earlier.to, later.from)
  deadhead = travel.deadhead(from, to) else panic("a block only has connections that can be made")
  leaves = earlier.end + travel.layover(from)
  arrives = leaves + deadhead

  var activities = List<Activity>()
  if earlier.end < leaves {
    activities.push(Activity { kind: :layover, from, start: earlier.end, to: from, end: leaves })
  }

  if leaves < arrives or from != to {
    activities.push(Activity { kind: :empty, from, start: leaves, to, end: arrives })
  }

  if arrives < later.start {
    activities.push(Activity { kind: :wait, from: to, start: arrives, to, end: later.start })
  }

  activities
}
