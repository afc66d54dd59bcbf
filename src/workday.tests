import ./blocks { build_blocks }
import ./clock { Seconds }
import ./model { Day }
import ./timetable { Depot }

test "a workday has no gaps in time or place, and has its block's trips" (day: Day) {
  (timetable, travel) = (day.timetable(), day.travel())
  for block in build_blocks(timetable, travel) {
    activities = workday(timetable, travel, block)
    for at in 1..activities.size {
      expect activities[at - 1].end == activities[at].start
      expect activities[at - 1].to == activities[at].from
    }

    trips = activities.map(activity => activity.kind).filter(kind => kind is :trip(_))
    expect trips == block.map(index => Kind.trip(timetable.trips[index].id))
  }
}

fn after_arrival_at_b(from: Str, start: Seconds, travel: Travel) -> List<Activity> {
  earlier = Trip { id: "1", from: "A", start: 0, to: "B", end: 100 }
  between(earlier, Trip { id: "2", from, start, to: "A", end: 999 }, travel)
}

test "the layover comes first, then the empty run, and then the wait" {
  var travel = Travel { default_layover: 10 }
  travel.deadheads["B"] = Map.of_pairs([("C", 20)])
  expect after_arrival_at_b("C", 200, travel) == [
    Activity { kind: :layover, from: "B", start: 100, to: "B", end: 110 },
    Activity { kind: :empty, from: "B", start: 110, to: "C", end: 130 },
    Activity { kind: :wait, from: "C", start: 130, to: "C", end: 200 },
  ]
}

test "what takes no time is left out, unless it moves the bus" {
  var travel = Travel {}
  travel.deadheads["B"] = Map.of_pairs([("C", 0)])
  expect after_arrival_at_b("B", 100, travel).is_empty()
  expect after_arrival_at_b("C", 100, travel)
    == [Activity { kind: :empty, from: "B", start: 100, to: "C", end: 100 }]
}

test "through the depot, the layover comes first, and the pull-out arrives as the trip starts" {
  var travel = Travel { default_layover: 10, depot: Depot { place: "G" } }
  travel.deadheads["B"] = Map.of_pairs([("G", 20)])
  travel.deadheads["G"] = Map.of_pairs([("C", 30)])
  expect after_arrival_at_b("C", 200, travel) == [
    Activity { kind: :layover, from: "B", start: 100, to: "B", end: 110 },
    Activity { kind: :pull_in, from: "B", start: 110, to: "G", end: 130 },
    Activity { kind: :parked, from: "G", start: 130, to: "G", end: 170 },
    Activity { kind: :pull_out, from: "G", start: 170, to: "C", end: 200 },
  ]
}

test "a day at the depot has no pull-out or pull-in, unless the depot has a turning loop" {
  timetable = Timetable.of([Trip { id: "1", from: "G", start: 0, to: "G", end: 100 }])
  trip = Activity { kind: :trip("1"), from: "G", start: 0, to: "G", end: 100 }
  var travel = Travel { default_layover: 10, depot: Depot { place: "G" } }
  expect workday(timetable, travel, [0]) == [trip]

  travel.deadheads["G"] = Map.of_pairs([("G", 60)])
  expect workday(timetable, travel, [0]) == [
    Activity { kind: :pull_out, from: "G", start: -60, to: "G", end: 0 },
    trip,
    Activity { kind: :pull_in, from: "G", start: 100, to: "G", end: 160 },
  ]
}
