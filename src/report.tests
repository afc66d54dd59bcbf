test "each block lists its activities, and the fleet comes last" {
  evening: List<Activity> = [
    Activity { kind: :trip("7"), from: "Hub", start: 82_800, to: "Mill", end: 85_800 },
    Activity { kind: :layover, from: "Mill", start: 85_800, to: "Mill", end: 86_100 },
    Activity { kind: :empty, from: "Mill", start: 86_100, to: "Pier", end: 87_300 },
    Activity { kind: :wait, from: "Pier", start: 87_300, to: "Pier", end: 88_200 },
    Activity { kind: :trip("8"), from: "Pier", start: 88_200, to: "Hub", end: 90_600 },
  ]
  short: List<Activity> = [Activity { kind: :trip("9"), from: "A", start: 30, to: "B", end: 120 }]
  expect report([evening, short], :service_day) == """
    Block 1: 23:00 to 25:10, 2 trips, 20 min empty
      23:00  23:50  50 min  trip 7     Hub -> Mill
      23:50  23:55   5 min  layover    at Mill
      23:55  24:15  20 min  empty run  Mill -> Pier
      24:15  24:30  15 min  wait       at Pier
      24:30  25:10  40 min  trip 8     Pier -> Hub

    Block 2: 00:00:30 to 00:02, 1 trip, 0 min empty
      00:00:30  00:02  1 min 30 s  trip 9  A -> B

    Minimum fleet: 2 buses for 3 trips, 20 min empty

    """
}

test "pull-outs and pull-ins are in the heading and the empty time, and parking isn't empty time" {
  day: List<Activity> = [
    Activity { kind: :pull_out, from: "Yard", start: -600, to: "Hub", end: 600 },
    Activity { kind: :trip("7"), from: "Hub", start: 600, to: "Mill", end: 3000 },
    Activity { kind: :pull_in, from: "Mill", start: 3000, to: "Yard", end: 3300 },
    Activity { kind: :parked, from: "Yard", start: 3300, to: "Yard", end: 7200 },
    Activity { kind: :trip("8"), from: "Yard", start: 7200, to: "Hub", end: 9000 },
    Activity { kind: :pull_in, from: "Hub", start: 9000, to: "Yard", end: 9900 },
  ]
  expect report([day], :service_day) == """
    Block 1: -00:10 to 02:45, 2 trips, 40 min empty
      -00:10  00:10  20 min  pull-out  Yard -> Hub
       00:10  00:50  40 min  trip 7    Hub -> Mill
       00:50  00:55   5 min  pull-in   Mill -> Yard
       00:55  02:00  65 min  parked    at Yard
       02:00  02:30  30 min  trip 8    Yard -> Hub
       02:30  02:45  15 min  pull-in   Hub -> Yard

    Minimum fleet: 1 bus for 2 trips, 40 min empty

    """
}

expect report([], :service_day) == "Minimum fleet: 0 buses for 0 trips, 0 min empty\n"

test "a name can't break a line or control the terminal" {
  trip = Activity { kind: :trip("1\n2"), from: "\u{1b}[2J", start: 0, to: "B", end: 60 }
  text = report([[trip]], :service_day)
  expect text.lines().size == 4 and not text.contains("\u{1b}")
}
