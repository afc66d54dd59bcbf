// The warnings: of places that have no trip, of places that look alike, and then of dead ends.
import server/scenarios { CommandResult, run_command, write_file }
import /src/model { Day }
import ./helpers/command { run_day, whole_example, with_command, with_example, write_trips }
import ./helpers/day_files { Style, in_two_files, write_day }

test "a misspelled place gets a warning, and the blocks are still printed" with scenarios {
  with_example(() => {
    write_file("layovers", "place,minutes\nairport,10\n")
    outcome = run_command(whole_example)
    expect outcome.stderr == "blocks: warning: no trip starts or ends at \"airport\"\n"
    expect outcome.exit_code == 0 and outcome.stdout.contains("Minimum fleet: 2 buses")
  })
}

test "places with no trip share one warning, in order, and the other layovers apply"
    with scenarios {
  rows = "1,A,6:00,B,6:30\n2,B,6:30,A,7:00\n3,A,7:09:59,A,7:40\n"
  stdout = """
    Block 1: 06:00 to 07:00, 2 trips, 0 min empty
      06:00  06:30  30 min  trip 1  A -> B
      06:30  07:00  30 min  trip 2  B -> A

    Block 2: 07:09:59 to 07:40, 1 trip, 0 min empty
      07:09:59  07:40  30 min 1 s  trip 3  A -> A

    Minimum fleet: 2 buses for 3 trips, 0 min empty

    """
  stderr = "blocks: warning: no trip starts or ends at \"Pier\", \"Zoo\"\n"
  expect run_day(rows, layovers: "B,0\nZoo,5\nPier,5\n", options: "--layover 10")
    == CommandResult { stdout, stderr }
}

test "two places that look the same get a warning, and stay apart" with scenarios {
  (composed, decomposed) = ("Caf\u{e9}", "Cafe\u{301}")
  outcome = run_day("1,A,6:00,{composed},7:00\n2,{decomposed},8:00,A,9:00")
  places = "\"{composed}\" (trip 1), \"{decomposed}\" (trip 2)"
  stderr = """
    blocks: warning: these look alike, but count as different places: {places}
    blocks: warning: no trip or deadhead leads from "{composed}" (trip 1)
    blocks: warning: no trip or deadhead leads to "{decomposed}" (trip 2)

    """
  expect outcome.stderr == stderr
  expect outcome.exit_code == 0 and outcome.stdout.contains("Minimum fleet: 2 buses")
}

test "a missing space, a Turkish capital or a control character gets that warning too"
    with scenarios {
  (usual, other) = each(("Bay 1", "Bay1"), ("Kadıköy", "KADIKÖY"), ("Bay", "Bay\u{7f}"))
  (printed, logged) = (other.replace("\u{7f}", "\u{fffd}"), other.replace("\u{7f}", `\x7f`))
  rows = """
    1,{usual},6:00,Zoo,6:30
    2,Zoo,6:30,{usual},7:00
    3,{other},7:10,Zoo,7:40
    4,Zoo,7:40,{other},8:10
    """
  stdout = """
    Block 1: 06:00 to 07:00, 2 trips, 0 min empty
      06:00  06:30  30 min  trip 1  {usual} -> Zoo
      06:30  07:00  30 min  trip 2  Zoo -> {usual}

    Block 2: 07:10 to 08:10, 2 trips, 0 min empty
      07:10  07:40  30 min  trip 3  {printed} -> Zoo
      07:40  08:10  30 min  trip 4  Zoo -> {printed}

    Minimum fleet: 2 buses for 4 trips, 0 min empty

    """
  places = "\"{usual}\" (trip 1), \"{logged}\" (trip 3)"
  stderr = "blocks: warning: these look alike, but count as different places: {places}\n"
  expect run_day(rows, deadheads: "") == CommandResult { stdout, stderr }
}

test "three spellings of a place share one warning" with scenarios {
  (a, b, c) = each(("Main/5th", "Main / 5th", "MAIN/ 5TH"), ("Şişli", "ŞİŞLİ", "ŞIŞLI"))
  rows = "1,{a},6:00,{a},6:30\n2,{b},7:00,{b},7:30\n3,{c},8:00,{c},8:30\n"
  stdout = """
    Block 1: 06:00 to 06:30, 1 trip, 0 min empty
      06:00  06:30  30 min  trip 1  {a} -> {a}

    Block 2: 07:00 to 07:30, 1 trip, 0 min empty
      07:00  07:30  30 min  trip 2  {b} -> {b}

    Block 3: 08:00 to 08:30, 1 trip, 0 min empty
      08:00  08:30  30 min  trip 3  {c} -> {c}

    Minimum fleet: 3 buses for 3 trips, 0 min empty

    """
  places = "\"{a}\" (trip 1), \"{b}\" (trip 2), \"{c}\" (trip 3)"
  stderr = "blocks: warning: these look alike, but count as different places: {places}\n"
  expect run_day(rows, deadheads: "") == CommandResult { stdout, stderr }
}

// Each of these is easily taken for the first.
const spellings: List<Text> = [
  "Caf\u{e9} Row",
  "Cafe\u{301} Row",
  "CAF\u{c9} row",
  "Caf\u{e9}  Row",
  "Caf\u{e9}\u{a0}Row",
  "Caf\u{e9} Row\u{200e}",
  "\u{200b} Caf\u{e9} Row",
  "Ca\u{ad}f\u{e9} Row",
]

test "a place that's spelled another way in any one cell gets a warning" with scenarios {
  (usual, other) = (each(spellings[..2]), each(spellings))
  var names = List<Text>.filled(5, usual)
  cell = each(0..5)
  names[cell] = other

  // In a trip it also makes a dead end, whose warning mustn't pass for the one about the spelling.
  shown = other.replace("\u{200e}", `\xe2\x80\x8e`)
  dead_end = match cell {
    0 if other != usual => "blocks: warning: no trip or deadhead leads from \"{shown}\" (trip 1)\n"
    1 if other != usual => "blocks: warning: no trip or deadhead leads to \"{shown}\" (trip 2)\n"
    else => ""
  }

  outcome = run_day(
    "1,A,6:00,{names[0]},7:00\n2,{names[1]},8:00,A,9:00",
    deadheads: "{names[2]},A,9\nA,{names[3]},9",
    layovers: "{names[4]},9",
    options: "--layover 5",
  )

  expect outcome.exit_code == 0
  expect outcome.stderr.ends_with(dead_end)
  warnings = outcome.stderr.trim_suffix(dead_end)
  expect not warnings.contains("no trip or deadhead leads")
  expect warnings.starts_with("blocks: warning: ") == (other != usual)
}

test "a mistyped start gets a warning that nothing leads to it" with scenarios {
  stdout = """
    Block 1: 05:00 to 06:40, 2 trips, 0 min empty
      05:00  05:40  40 min  trip 100  Airport -> Central
      05:40  05:45   5 min  layover   at Central
      05:45  06:00  15 min  wait      at Central
      06:00  06:40  40 min  trip 101  Central -> Airport

    Block 2: 06:20 to 08:10, 2 trips, 20 min empty
      06:20  07:00  40 min  trip 201   Harbor -> College
      07:00  07:05   5 min  layover    at College
      07:05  07:25  20 min  empty run  College -> Harbor
      07:25  07:30   5 min  wait       at Harbor
      07:30  08:10  40 min  trip 202   Harbor -> College

    Block 3: 06:50 to 07:30, 1 trip, 0 min empty
      06:50  07:30  40 min  trip 102  Airprot -> Central

    Minimum fleet: 3 buses for 5 trips, 20 min empty

    """
  stderr = "blocks: warning: no trip or deadhead leads to \"Airprot\" (trip 102)\n"
  rows = """
    100,Airport,5:00,Central,5:40
    101,Central,6:00,Airport,6:40
    102,Airprot,6:50,Central,7:30
    201,Harbor,6:20,College,7:00
    202,Harbor,7:30,College,8:10

    """
  deadheads = "College,Harbor,20\nCentral,Harbor,15\n"
  expect run_day(rows, deadheads, layovers: "Airport,10\n", options: "--layover 5")
    == CommandResult { stdout, stderr }
}

test "a mistyped end gets a warning, even without --deadheads" with scenarios {
  stdout = """
    Block 1: 06:00 to 07:30, 2 trips, 0 min empty
      06:00  06:40  40 min  trip 101  Central -> Airport
      06:40  06:50  10 min  wait      at Airport
      06:50  07:30  40 min  trip 102  Airport -> Centrl

    Block 2: 07:40 to 08:20, 1 trip, 0 min empty
      07:40  08:20  40 min  trip 103  Central -> Central

    Minimum fleet: 2 buses for 3 trips, 0 min empty

    """
  stderr = "blocks: warning: no trip or deadhead leads from \"Centrl\" (trip 102)\n"
  rows = """
    101,Central,6:00,Airport,6:40
    102,Airport,6:50,Centrl,7:30
    103,Central,7:40,Central,8:20

    """
  expect run_day(rows) == CommandResult { stdout, stderr }
}

test "a blank deadhead, a turning loop and a layover don't lead to a place" with scenarios {
  stdout = """
    Block 1: 07:00 to 09:00, 2 trips, 0 min empty
      07:00  07:30  30 min  trip early  School -> A
      07:30  08:00  30 min  wait        at A
      08:00  09:00  60 min  trip loop   A -> A

    Block 2: 25:10 to 25:40, 1 trip, 0 min empty
      25:10  25:40  30 min  trip late  School -> A

    Minimum fleet: 2 buses for 3 trips, 0 min empty

    """
  stderr = "blocks: warning: no trip or deadhead leads to \"School\" (trip early)\n"
  rows = """
    late,School,25:10,A,25:40
    early,School,7:00,A,7:30
    loop,A,8:00,A,9:00

    """
  deadheads = "A,School,\nSchool,School,2\nSchool,A,10\n"
  expect run_day(rows, deadheads, layovers: "School,5\n") == CommandResult { stdout, stderr }
}

test "a deadhead to a place doesn't lead from it" with scenarios {
  stdout = """
    Block 1: 06:00 to 07:00, 2 trips, 0 min empty
      06:00  06:30  30 min  trip 1  A -> A
      06:30  07:00  30 min  trip 2  A -> B

    Minimum fleet: 1 bus for 2 trips, 0 min empty

    """
  stderr = "blocks: warning: no trip or deadhead leads from \"B\" (trip 2)\n"
  expect run_day("1,A,6:00,A,6:30\n2,A,6:30,B,7:00\n", deadheads: "A,B,10\n")
    == CommandResult { stdout, stderr }
}

test "each dead end gets one line, in the order of their earliest trips" with scenarios {
  stdout = """
    Block 1: 06:00 to 06:40, 1 trip, 0 min empty
      06:00  06:40  40 min  trip 2  Z -> M

    Block 2: 06:00 to 06:30, 1 trip, 0 min empty
      06:00  06:30  30 min  trip 1  Z -> M

    Block 3: 09:00 to 09:30, 1 trip, 0 min empty
      09:00  09:30  30 min  trip 3  B -> M

    Minimum fleet: 3 buses for 3 trips, 0 min empty

    """
  stderr = """
    blocks: warning: no trip or deadhead leads to "Z" (trip 2)
    blocks: warning: no trip or deadhead leads from "M" (trip 2)
    blocks: warning: no trip or deadhead leads to "B" (trip 3)

    """
  expect run_day("3,B,9:00,M,9:30\n2,Z,6:00,M,6:40\n1,Z,6:00,M,6:30\n")
    == CommandResult { stdout, stderr }
}

test "a trip in another file leads to a place, even if it comes too late" with scenarios {
  stdout = """
    Block 1: 06:00 to 07:00, 1 trip, 0 min empty
      06:00  07:00  60 min  trip 1  A -> B

    Block 2: 06:10 to 07:10, 1 trip, 0 min empty
      06:10  07:10  60 min  trip 2  B -> A

    Minimum fleet: 2 buses for 2 trips, 0 min empty

    """
  with_command(() => {
    write_trips("out", "1,A,6:00,B,7:00\n")
    write_trips("back", "2,B,6:10,A,7:10\n")
    expect run_command("out back") == CommandResult { stdout }
  })
}

test "a deadhead of 0 minutes leads from one place and to another" with scenarios {
  stdout = """
    Block 1: 06:00 to 07:30, 2 trips, 0 min empty
      06:00  06:30  30 min  trip 1     A -> B
      06:30  06:30   0 min  empty run  B -> A
      06:30  07:00  30 min  wait       at A
      07:00  07:30  30 min  trip 2     A -> B

    Minimum fleet: 1 bus for 2 trips, 0 min empty

    """
  expect run_day("1,A,6:00,B,6:30\n2,A,7:00,B,7:30\n", deadheads: "B,A,0\n")
    == CommandResult { stdout }
}

test "a dead end comes after the other warnings, and its names are shown as theirs are"
    with scenarios {
  long = "x".repeat(2000)
  (cell, shown) = ("\u{1b}\"\"{long}", "\\x1b\"{long}\" (trip N\\x1b 1)")
  stderr = """
    blocks: warning: no trip starts or ends at "Airport"
    blocks: warning: these look alike, but count as different places: "A{shown}, "a{shown}
    blocks: warning: no trip or deadhead leads to "A{shown}
    blocks: warning: no trip or deadhead leads from "a{shown}

    """
  outcome = run_day("N\u{1b} 1,\"A{cell}\",6:00,\"a{cell}\",7:00\n", layovers: "Airport,10\n")
  expect outcome.exit_code == 0 and outcome.stderr == stderr
}

// These days have few trips, since most places in a busier one both start and end some.
test "any day's files give the dead ends that the model expects" (
  rules: Day,
  seed: u64,
  style: Style,
) with scenarios {
  day = rules.with_random_trips(seed, each(1..=4))
  files = in_two_files(day)
  without_drives = Day { ..day, deadheads: [[none; 3]; 3] }
  with_command(() => {
    arguments = write_day(files, day.travel(), style, model.Place.all)
    expect run_command("trips2 trips1").stderr
      == without_drives.dead_end_warnings(files[1] + files[0])

    unused = model.Place.all.filter(
      place => day.trips.all(trip => trip.from != place and trip.to != place)
    )
    names = unused.map(place => "\"{place.name}\"").join(", ")
    unknown = if unused.is_empty() {
      ""
    } else {
      "blocks: warning: no trip starts or ends at {names}\n"
    }

    write_file("layovers", "place,minutes\na,5\nb,5\nc,5\n")
    expect run_command(arguments).stderr == unknown + day.dead_end_warnings(files[0] + files[1])
  })
}
