// The report with --am-pm.
import server/scenarios { CommandResult, run_command }
import /src/depot_model
import /src/model { Day }
import /src/timetable { Trip }
import ./helpers/command { run_day, whole_example, with_command, with_example }
import ./helpers/day_files { Style, in_two_files, write_day, written_time }
import ./helpers/report_lines { lines_of }

test "the example's blocks with am and pm, where 25:10 stays late in the day" with scenarios {
  stdout = """
    Block 1: 6:00 am to 1:10 am (+1 day), 4 trips, 0 min empty
                6:00 am            6:40 am   40 min  trip 101  Central -> Airport
                6:40 am            6:50 am   10 min  layover   at Airport
                6:50 am            7:30 am   40 min  trip 102  Airport -> Central
                7:30 am            7:35 am    5 min  layover   at Central
                7:35 am           11:40 pm  965 min  wait      at Central
               11:40 pm  12:20 am (+1 day)   40 min  trip N1   Central -> Airport
      12:20 am (+1 day)  12:30 am (+1 day)   10 min  layover   at Airport
      12:30 am (+1 day)   1:10 am (+1 day)   40 min  trip N2   Airport -> Central

    Block 2: 6:20 am to 8:10 am, 2 trips, 20 min empty
      6:20 am  7:00 am  40 min  trip 201   Harbor -> College
      7:00 am  7:05 am   5 min  layover    at College
      7:05 am  7:25 am  20 min  empty run  College -> Harbor
      7:25 am  7:30 am   5 min  wait       at Harbor
      7:30 am  8:10 am  40 min  trip 202   Harbor -> College

    Minimum fleet: 2 buses for 6 trips, 20 min empty

    """
  with_example(() => {
    expect run_command("{whole_example} --am-pm") == CommandResult { stdout }
  })
}

test "--am-pm puts the headings and rows on the twelve-hour clock" with scenarios {
  rows = """
    101,Central,6:05,Airport,6:45
    102,Airport,6:55,Central,7:35
    201,Harbor,6:20,College,7:00
    202,Harbor,16:35,College,17:15
    """
  deadheads = "College,Harbor,20"
  stdout = """
    Block 1: 6:05 am to 7:35 am, 2 trips, 0 min empty
      6:05 am  6:45 am  40 min  trip 101  Central -> Airport
      6:45 am  6:50 am   5 min  layover   at Airport
      6:50 am  6:55 am   5 min  wait      at Airport
      6:55 am  7:35 am  40 min  trip 102  Airport -> Central

    Block 2: 6:20 am to 5:15 pm, 2 trips, 20 min empty
      6:20 am  7:00 am   40 min  trip 201   Harbor -> College
      7:00 am  7:05 am    5 min  layover    at College
      7:05 am  7:25 am   20 min  empty run  College -> Harbor
      7:25 am  4:35 pm  550 min  wait       at Harbor
      4:35 pm  5:15 pm   40 min  trip 202   Harbor -> College

    Minimum fleet: 2 buses for 4 trips, 20 min empty

    """
  without = """
    Block 1: 06:05 to 07:35, 2 trips, 0 min empty
      06:05  06:45  40 min  trip 101  Central -> Airport
      06:45  06:50   5 min  layover   at Airport
      06:50  06:55   5 min  wait      at Airport
      06:55  07:35  40 min  trip 102  Airport -> Central

    Block 2: 06:20 to 17:15, 2 trips, 20 min empty
      06:20  07:00   40 min  trip 201   Harbor -> College
      07:00  07:05    5 min  layover    at College
      07:05  07:25   20 min  empty run  College -> Harbor
      07:25  16:35  550 min  wait       at Harbor
      16:35  17:15   40 min  trip 202   Harbor -> College

    Minimum fleet: 2 buses for 4 trips, 20 min empty

    """
  expect run_day(rows, deadheads, options: "--layover 5 --am-pm") == CommandResult { stdout }
  expect run_day(rows, deadheads, options: "--layover 5") == CommandResult { stdout: without }
}

test "with --am-pm, noon is 12:00 pm, and each block lines up its own times" with scenarios {
  rows = "1,A,9:30,B,11:55\n2,B,12:00,A,12:30\n3,A,12:59,A,13:00\n4,C,13:05,C,13:45"
  stdout = """
    Block 1: 9:30 am to 1:00 pm, 3 trips, 0 min empty
       9:30 am  11:55 am  145 min  trip 1   A -> B
      11:55 am  12:00 pm    5 min  layover  at B
      12:00 pm  12:30 pm   30 min  trip 2   B -> A
      12:30 pm  12:35 pm    5 min  layover  at A
      12:35 pm  12:59 pm   24 min  wait     at A
      12:59 pm   1:00 pm    1 min  trip 3   A -> A

    Block 2: 1:05 pm to 1:45 pm, 1 trip, 0 min empty
      1:05 pm  1:45 pm  40 min  trip 4  C -> C

    Minimum fleet: 2 buses for 4 trips, 0 min empty

    """
  expect run_day(rows, deadheads: "", options: "--layover 5 --am-pm") == CommandResult { stdout }
}

test "with --am-pm, the day begins at 12:00 am" with scenarios {
  rows = "first,A,0:00,B,0:10\nsecond,B,0:59,A,1:00"
  stdout = """
    Block 1: 12:00 am to 1:00 am, 2 trips, 0 min empty
      12:00 am  12:10 am  10 min  trip first   A -> B
      12:10 am  12:59 am  49 min  wait         at B
      12:59 am   1:00 am   1 min  trip second  B -> A

    Minimum fleet: 1 bus for 2 trips, 0 min empty

    """
  expect run_day(rows, deadheads: "", options: "--am-pm") == CommandResult { stdout }
}

test "with --am-pm, seconds are shown unless they're 0" with scenarios {
  rows = "1,A,11:59:59,B,12:00:01\n2,B,21:55:01,A,22:30:00"
  stdout = """
    Block 1: 11:59:59 am to 10:30 pm, 2 trips, 0 min empty
      11:59:59 am  12:00:01 pm    0 min 2 s  trip 1  A -> B
      12:00:01 pm   9:55:01 pm      595 min  wait    at B
       9:55:01 pm     10:30 pm  34 min 59 s  trip 2  B -> A

    Minimum fleet: 1 bus for 2 trips, 0 min empty

    """
  expect run_day(rows, deadheads: "", options: "--am-pm") == CommandResult { stdout }
}

test "with --am-pm, a depot's rows are on the twelve-hour clock too" with scenarios {
  rows = "1,A,6:00,B,7:00\n2,B,21:00,A,21:55"
  deadheads = "Garage,A,10\nA,Garage,12\nGarage,B,20\nB,Garage,20"
  stdout = """
    Block 1: 5:50 am to 10:07 pm, 2 trips, 62 min empty
      5:50 am   6:00 am   10 min  pull-out  Garage -> A
      6:00 am   7:00 am   60 min  trip 1    A -> B
      7:00 am   7:05 am    5 min  layover   at B
      7:05 am   7:25 am   20 min  pull-in   B -> Garage
      7:25 am   8:40 pm  795 min  parked    at Garage
      8:40 pm   9:00 pm   20 min  pull-out  Garage -> B
      9:00 pm   9:55 pm   55 min  trip 2    B -> A
      9:55 pm  10:07 pm   12 min  pull-in   A -> Garage

    Minimum fleet: 1 bus for 2 trips, 62 min empty

    """
  expect run_day(rows, deadheads, options: "--layover 5 --depot Garage --park-after 60 --am-pm")
    == CommandResult { stdout }
}

test "with --am-pm, a pull-out before 0:00 can't be taken for one that evening" with scenarios {
  stdout = """
    Block 1: 11:50 pm (-1 day) to 1:10 am, 1 trip, 40 min empty
      11:50 pm (-1 day)  12:10 am  20 min  pull-out  Garage -> A
               12:10 am  12:50 am  40 min  trip owl  A -> A
               12:50 am   1:10 am  20 min  pull-in   A -> Garage

    Minimum fleet: 1 bus for 1 trip, 40 min empty

    """
  expect run_day(
    "owl,A,0:10,A,0:50",
    deadheads: "Garage,A,20\nA,Garage,20",
    options: "--depot Garage --am-pm",
  ) == CommandResult { stdout }
}

test "with --am-pm, one block can run from the day before to two days after" with scenarios {
  rows = "owl,A,0:10,A,0:50\nlate,A,24:00,A,25:10\nlong,A,47:30,A,47:50\n"
  deadheads = "Garage,A,20\nA,Garage,20\n"
  stdout = """
    Block 1: 11:50 pm (-1 day) to 12:10 am (+2 days), 3 trips, 40 min empty
      11:50 pm (-1 day)            12:10 am     20 min  pull-out   Garage -> A
               12:10 am            12:50 am     40 min  trip owl   A -> A
               12:50 am   12:00 am (+1 day)  1,390 min  wait       at A
      12:00 am (+1 day)    1:10 am (+1 day)     70 min  trip late  A -> A
       1:10 am (+1 day)   11:30 pm (+1 day)  1,340 min  wait       at A
      11:30 pm (+1 day)   11:50 pm (+1 day)     20 min  trip long  A -> A
      11:50 pm (+1 day)  12:10 am (+2 days)     20 min  pull-in    A -> Garage

    Minimum fleet: 1 bus for 3 trips, 40 min empty

    """
  expect run_day(rows, deadheads, options: "--depot Garage --am-pm") == CommandResult { stdout }
}

test "4:35 pm in a trip file is the same mistake with or without --am-pm" with scenarios {
  rows = "1,A,6:00,A,7:00\n2,A,4:35 pm,A,17:15"
  outcome = run_day(rows, deadheads: "", options: "--am-pm")
  expect outcome.exit_code == 1 and outcome.stdout == ""
  expect outcome.stderr.starts_with("blocks: trips:3: ")
  expect outcome == run_day(rows, deadheads: "")
}

// What --am-pm should make of a word of the usual report. Only a time has a colon inside it.
fn word_with_am_pm(word: Str) -> Text {
  if not word.trim_suffix(":").has(':') { return word }
  if word.strip_suffix(",") is some(time) { return "{word_with_am_pm(time)}," }

  parts = word.trim_prefix("-").split(':').map(part => part.to_int() else panic("not a time"))
  size = parts[0] * 3600 + parts[1] * 60 + (parts.get(2) else 0)
  var time = if word.starts_with("-") { -size } else { size }, days = 0
  while time < 0 {
    time += 86_400
    days -= 1
  }

  while time >= 86_400 {
    time -= 86_400
    days += 1
  }

  half = if time < 43_200 { "am" } else { "pm" }
  if time < 3600 { time += 43_200 } else if time >= 13 * 3600 { time -= 43_200 }
  day = match days {
    -1 => " (-1 day)"
    0 => ""
    1 => " (+1 day)"
    else => " (+{days} days)"
  }

  "{written_time(time).trim_prefix("0")} {half}{day}"
}

fn expect_only_times_to_change(arguments: Str) {
  (usual, changed) = (run_command(arguments), run_command("{arguments} --am-pm"))
  expect usual.exit_code == 0 and changed.exit_code == 0 and changed.stderr == usual.stderr
  expect lines_of(changed.stdout)
    == usual.stdout.lines().map(line => line.words().map(word_with_am_pm).join(" "))
}

test "on any day, --am-pm changes only how the times are written" (
  rules: Day,
  seed: u64,
  style: Style,
) with scenarios {
  day = rules.with_random_trips(seed, each(2, 8))
  with_command(() => {
    expect_only_times_to_change(write_day(in_two_files(day), day.travel(), style, model.Place.all))
  })
}

// The days are also moved later, so that they cross noon, 24:00 and 48:00 as well as 0:00.
test "on any day with a depot, --am-pm changes only how the times are written" (seed: u64)
    with scenarios {
  (day, travel) = depot_model.random_day(seed, 8)
  shift = each(0, 11, 23, 47) * 3600
  listed = day.trips.map(trip => Trip { ..trip, start: trip.start + shift, end: trip.end + shift })
  with_command(() => { expect_only_times_to_change(write_day([listed], travel)) })
}
