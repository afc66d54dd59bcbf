// These tests run the real main on a simulated machine.
import server/scenarios { CommandResult, run_command, start_command, write_file }
import ./depot_model
import ./model { Day }

const example_trips: [u8] = embed "../example/trips.csv"
const example_deadheads: [u8] = embed "../example/deadheads.csv"
const example_depot_deadheads: [u8] = embed "../example/depot_deadheads.csv"
const example_layovers: [u8] = embed "../example/layovers.csv"
const whole_example = "trips --deadheads deadheads --layovers layovers --layover 5"

// Plays the scene on a new machine, which has the command and no files.
fn with_command(scene: fn()) { scenarios.run(main, autostart: false, scene) }

// The same, with the example in the files "trips", "deadheads" and "layovers".
fn with_example(scene: fn()) {
  with_command(() => {
    write_file("trips", example_trips)
    write_file("deadheads", example_deadheads)
    write_file("layovers", example_layovers)
    scene()
  })
}

fn write_trips(name: Str, rows: [u8]) {
  write_file(name, concat(["trip,from,start,to,end\n", rows]))
}

// Runs the command on a new machine, on files that have these rows below their headers. The command
// line only names the deadheads and the layovers if they're given, even with no rows.
fn run_day(
  trips: [u8],
  deadheads: Str? = none,
  layovers: Str? = none,
  options: Str = "",
) -> CommandResult {
  var outcome = CommandResult {}
  with_command(() => {
    write_trips("trips", trips)
    var arguments = "trips"
    if deadheads is some(rows) {
      write_file("deadheads", "from,to,minutes\n{rows}")
      arguments.add(" --deadheads deadheads")
    }

    if layovers is some(rows) {
      write_file("layovers", "place,minutes\n{rows}")
      arguments.add(" --layovers layovers")
    }

    outcome = run_command("{arguments} {options}")
  })

  outcome
}

fn fleet(arguments: Str) -> Text {
  outcome = run_command(arguments)
  expect outcome.exit_code == 0
  outcome.stdout.lines().last() else panic("nothing was printed")
}

test "the example's blocks" with scenarios {
  stdout = """
    Block 1: 06:00 to 25:10, 4 trips, 0 min empty
      06:00  06:40   40 min  trip 101  Central -> Airport
      06:40  06:50   10 min  layover   at Airport
      06:50  07:30   40 min  trip 102  Airport -> Central
      07:30  07:35    5 min  layover   at Central
      07:35  23:40  965 min  wait      at Central
      23:40  24:20   40 min  trip N1   Central -> Airport
      24:20  24:30   10 min  layover   at Airport
      24:30  25:10   40 min  trip N2   Airport -> Central

    Block 2: 06:20 to 08:10, 2 trips, 20 min empty
      06:20  07:00  40 min  trip 201   Harbor -> College
      07:00  07:05   5 min  layover    at College
      07:05  07:25  20 min  empty run  College -> Harbor
      07:25  07:30   5 min  wait       at Harbor
      07:30  08:10  40 min  trip 202   Harbor -> College

    Minimum fleet: 2 buses for 6 trips, 20 min empty

    """
  with_example(() => {
    expect run_command(whole_example) == CommandResult { stdout }
  })
}

test "the example's blocks from a depot" with scenarios {
  stdout = """
    Block 1: 05:50 to 07:45, 2 trips, 25 min empty
      05:50  06:00  10 min  pull-out  Garage -> Central
      06:00  06:40  40 min  trip 101  Central -> Airport
      06:40  06:50  10 min  layover   at Airport
      06:50  07:30  40 min  trip 102  Airport -> Central
      07:30  07:45  15 min  pull-in   Central -> Garage

    Block 2: 05:50 to 25:25, 4 trips, 87 min empty
      05:50  06:20   30 min  pull-out   Garage -> Harbor
      06:20  07:00   40 min  trip 201   Harbor -> College
      07:00  07:05    5 min  layover    at College
      07:05  07:25   20 min  empty run  College -> Harbor
      07:25  07:30    5 min  wait       at Harbor
      07:30  08:10   40 min  trip 202   Harbor -> College
      08:10  08:15    5 min  layover    at College
      08:15  08:27   12 min  pull-in    College -> Garage
      08:27  23:30  903 min  parked     at Garage
      23:30  23:40   10 min  pull-out   Garage -> Central
      23:40  24:20   40 min  trip N1    Central -> Airport
      24:20  24:30   10 min  layover    at Airport
      24:30  25:10   40 min  trip N2    Airport -> Central
      25:10  25:25   15 min  pull-in    Central -> Garage

    Minimum fleet: 2 buses for 6 trips, 112 min empty

    """
  with_example(() => {
    write_file("deadheads", example_depot_deadheads)
    expect run_command("{whole_example} --depot Garage --park-after 60") == CommandResult { stdout }
  })
}

test "each option counts" with scenarios {
  with_example(() => {
    write_trips("more", "X,Zoo,6:00,Zoo,7:00\n")
    expect fleet("trips") == "Minimum fleet: 3 buses for 6 trips, 0 min empty"
    expect fleet("trips more") == "Minimum fleet: 4 buses for 7 trips, 0 min empty"
    expect fleet("trips --layover 11").contains(" 4 buses ")
    expect fleet("trips --layover 11 --layovers layovers").contains(" 3 buses ")
    expect fleet("trips --deadheads deadheads --layover 10").contains(" 2 buses ")
  })
}

test "a misspelled place gets a warning, and the blocks are still printed" with scenarios {
  with_example(() => {
    write_file("layovers", "place,minutes\nairport,10\n")
    outcome = run_command(whole_example)
    expect outcome.stderr == "blocks: warning: no trip starts or ends at \"airport\"\n"
    expect outcome.exit_code == 0 and outcome.stdout.contains("Minimum fleet: 2 buses")
  })
}

test "two places that look the same get a warning, and stay apart" with scenarios {
  (composed, decomposed) = ("Caf\u{e9}", "Cafe\u{301}")
  outcome = run_day("1,A,6:00,{composed},7:00\n2,{decomposed},8:00,A,9:00")
  places = "\"{composed}\" (trip 1), \"{decomposed}\" (trip 2)"
  stderr = """
    blocks: warning: these look alike, but count as different places: {places}
    blocks: warning: no trip or deadhead leads from "{composed}" (trip 1)
    blocks: warning: no trip or deadhead leads to "{decomposed}" (trip 2)

    """
  expect outcome.stderr == stderr
  expect outcome.exit_code == 0 and outcome.stdout.contains("Minimum fleet: 2 buses")
}

test "a missing space, a Turkish capital or a control character gets that warning too"
    with scenarios {
  (usual, other) = each(("Bay 1", "Bay1"), ("Kadıköy", "KADIKÖY"), ("Bay", "Bay\u{7f}"))
  (printed, logged) = (other.replace("\u{7f}", "\u{fffd}"), other.replace("\u{7f}", `\x7f`))
  rows = """
    1,{usual},6:00,Zoo,6:30
    2,Zoo,6:30,{usual},7:00
    3,{other},7:10,Zoo,7:40
    4,Zoo,7:40,{other},8:10
    """
  stdout = """
    Block 1: 06:00 to 07:00, 2 trips, 0 min empty
      06:00  06:30  30 min  trip 1  {usual} -> Zoo
      06:30  07:00  30 min  trip 2  Zoo -> {usual}

    Block 2: 07:10 to 08:10, 2 trips, 0 min empty
      07:10  07:40  30 min  trip 3  {printed} -> Zoo
      07:40  08:10  30 min  trip 4  Zoo -> {printed}

    Minimum fleet: 2 buses for 4 trips, 0 min empty

    """
  places = "\"{usual}\" (trip 1), \"{logged}\" (trip 3)"
  stderr = "blocks: warning: these look alike, but count as different places: {places}\n"
  expect run_day(rows, deadheads: "") == CommandResult { stdout, stderr }
}

test "three spellings of a place share one warning" with scenarios {
  (a, b, c) = each(("Main/5th", "Main / 5th", "MAIN/ 5TH"), ("Şişli", "ŞİŞLİ", "ŞIŞLI"))
  rows = "1,{a},6:00,{a},6:30\n2,{b},7:00,{b},7:30\n3,{c},8:00,{c},8:30\n"
  stdout = """
    Block 1: 06:00 to 06:30, 1 trip, 0 min empty
      06:00  06:30  30 min  trip 1  {a} -> {a}

    Block 2: 07:00 to 07:30, 1 trip, 0 min empty
      07:00  07:30  30 min  trip 2  {b} -> {b}

    Block 3: 08:00 to 08:30, 1 trip, 0 min empty
      08:00  08:30  30 min  trip 3  {c} -> {c}

    Minimum fleet: 3 buses for 3 trips, 0 min empty

    """
  places = "\"{a}\" (trip 1), \"{b}\" (trip 2), \"{c}\" (trip 3)"
  stderr = "blocks: warning: these look alike, but count as different places: {places}\n"
  expect run_day(rows, deadheads: "") == CommandResult { stdout, stderr }
}

// Each of these is easily taken for the first.
const spellings: List<Text> = [
  "Caf\u{e9} Row",
  "Cafe\u{301} Row",
  "CAF\u{c9} row",
  "Caf\u{e9}  Row",
  "Caf\u{e9}\u{a0}Row",
  "Caf\u{e9} Row\u{200e}",
  "\u{200b} Caf\u{e9} Row",
  "Ca\u{ad}f\u{e9} Row",
]

test "a place that's spelled another way in any one cell gets a warning" with scenarios {
  (usual, other) = (each(spellings[..2]), each(spellings))
  var names = List<Text>.filled(5, usual)
  cell = each(0..5)
  names[cell] = other

  // In a trip it also makes a dead end, whose warning mustn't pass for the one about the spelling.
  shown = other.replace("\u{200e}", `\xe2\x80\x8e`)
  dead_end = match cell {
    0 if other != usual => "blocks: warning: no trip or deadhead leads from \"{shown}\" (trip 1)\n"
    1 if other != usual => "blocks: warning: no trip or deadhead leads to \"{shown}\" (trip 2)\n"
    else => ""
  }

  outcome = run_day(
    "1,A,6:00,{names[0]},7:00\n2,{names[1]},8:00,A,9:00",
    deadheads: "{names[2]},A,9\nA,{names[3]},9",
    layovers: "{names[4]},9",
    options: "--layover 5",
  )

  expect outcome.exit_code == 0
  expect outcome.stderr.ends_with(dead_end)
  warnings = outcome.stderr.trim_suffix(dead_end)
  expect not warnings.contains("no trip or deadhead leads")
  expect warnings.starts_with("blocks: warning: ") == (other != usual)
}

test "a mistyped start gets a warning that nothing leads to it" with scenarios {
  stdout = """
    Block 1: 05:00 to 06:40, 2 trips, 0 min empty
      05:00  05:40  40 min  trip 100  Airport -> Central
      05:40  05:45   5 min  layover   at Central
      05:45  06:00  15 min  wait      at Central
      06:00  06:40  40 min  trip 101  Central -> Airport

    Block 2: 06:20 to 08:10, 2 trips, 20 min empty
      06:20  07:00  40 min  trip 201   Harbor -> College
      07:00  07:05   5 min  layover    at College
      07:05  07:25  20 min  empty run  College -> Harbor
      07:25  07:30   5 min  wait       at Harbor
      07:30  08:10  40 min  trip 202   Harbor -> College

    Block 3: 06:50 to 07:30, 1 trip, 0 min empty
      06:50  07:30  40 min  trip 102  Airprot -> Central

    Minimum fleet: 3 buses for 5 trips, 20 min empty

    """
  stderr = "blocks: warning: no trip or deadhead leads to \"Airprot\" (trip 102)\n"
  rows = """
    100,Airport,5:00,Central,5:40
    101,Central,6:00,Airport,6:40
    102,Airprot,6:50,Central,7:30
    201,Harbor,6:20,College,7:00
    202,Harbor,7:30,College,8:10

    """
  deadheads = "College,Harbor,20\nCentral,Harbor,15\n"
  expect run_day(rows, deadheads, layovers: "Airport,10\n", options: "--layover 5")
    == CommandResult { stdout, stderr }
}

test "a mistyped end gets a warning, even without --deadheads" with scenarios {
  stdout = """
    Block 1: 06:00 to 07:30, 2 trips, 0 min empty
      06:00  06:40  40 min  trip 101  Central -> Airport
      06:40  06:50  10 min  wait      at Airport
      06:50  07:30  40 min  trip 102  Airport -> Centrl

    Block 2: 07:40 to 08:20, 1 trip, 0 min empty
      07:40  08:20  40 min  trip 103  Central -> Central

    Minimum fleet: 2 buses for 3 trips, 0 min empty

    """
  stderr = "blocks: warning: no trip or deadhead leads from \"Centrl\" (trip 102)\n"
  rows = """
    101,Central,6:00,Airport,6:40
    102,Airport,6:50,Centrl,7:30
    103,Central,7:40,Central,8:20

    """
  expect run_day(rows) == CommandResult { stdout, stderr }
}

test "a blank deadhead, a turning loop and a layover don't lead to a place" with scenarios {
  stdout = """
    Block 1: 07:00 to 09:00, 2 trips, 0 min empty
      07:00  07:30  30 min  trip early  School -> A
      07:30  08:00  30 min  wait        at A
      08:00  09:00  60 min  trip loop   A -> A

    Block 2: 25:10 to 25:40, 1 trip, 0 min empty
      25:10  25:40  30 min  trip late  School -> A

    Minimum fleet: 2 buses for 3 trips, 0 min empty

    """
  stderr = "blocks: warning: no trip or deadhead leads to \"School\" (trip early)\n"
  rows = """
    late,School,25:10,A,25:40
    early,School,7:00,A,7:30
    loop,A,8:00,A,9:00

    """
  deadheads = "A,School,\nSchool,School,2\nSchool,A,10\n"
  expect run_day(rows, deadheads, layovers: "School,5\n") == CommandResult { stdout, stderr }
}

test "a deadhead to a place doesn't lead from it" with scenarios {
  stdout = """
    Block 1: 06:00 to 07:00, 2 trips, 0 min empty
      06:00  06:30  30 min  trip 1  A -> A
      06:30  07:00  30 min  trip 2  A -> B

    Minimum fleet: 1 bus for 2 trips, 0 min empty

    """
  stderr = "blocks: warning: no trip or deadhead leads from \"B\" (trip 2)\n"
  expect run_day("1,A,6:00,A,6:30\n2,A,6:30,B,7:00\n", deadheads: "A,B,10\n")
    == CommandResult { stdout, stderr }
}

test "each dead end gets one line, in the order of their earliest trips" with scenarios {
  stdout = """
    Block 1: 06:00 to 06:40, 1 trip, 0 min empty
      06:00  06:40  40 min  trip 2  Z -> M

    Block 2: 06:00 to 06:30, 1 trip, 0 min empty
      06:00  06:30  30 min  trip 1  Z -> M

    Block 3: 09:00 to 09:30, 1 trip, 0 min empty
      09:00  09:30  30 min  trip 3  B -> M

    Minimum fleet: 3 buses for 3 trips, 0 min empty

    """
  stderr = """
    blocks: warning: no trip or deadhead leads to "Z" (trip 2)
    blocks: warning: no trip or deadhead leads from "M" (trip 2)
    blocks: warning: no trip or deadhead leads to "B" (trip 3)

    """
  expect run_day("3,B,9:00,M,9:30\n2,Z,6:00,M,6:40\n1,Z,6:00,M,6:30\n")
    == CommandResult { stdout, stderr }
}

test "a trip in another file leads to a place, even if it comes too late" with scenarios {
  stdout = """
    Block 1: 06:00 to 07:00, 1 trip, 0 min empty
      06:00  07:00  60 min  trip 1  A -> B

    Block 2: 06:10 to 07:10, 1 trip, 0 min empty
      06:10  07:10  60 min  trip 2  B -> A

    Minimum fleet: 2 buses for 2 trips, 0 min empty

    """
  with_command(() => {
    write_trips("out", "1,A,6:00,B,7:00\n")
    write_trips("back", "2,B,6:10,A,7:10\n")
    expect run_command("out back") == CommandResult { stdout }
  })
}

test "a deadhead of 0 minutes leads from one place and to another" with scenarios {
  stdout = """
    Block 1: 06:00 to 07:30, 2 trips, 0 min empty
      06:00  06:30  30 min  trip 1     A -> B
      06:30  06:30   0 min  empty run  B -> A
      06:30  07:00  30 min  wait       at A
      07:00  07:30  30 min  trip 2     A -> B

    Minimum fleet: 1 bus for 2 trips, 0 min empty

    """
  expect run_day("1,A,6:00,B,6:30\n2,A,7:00,B,7:30\n", deadheads: "B,A,0\n")
    == CommandResult { stdout }
}

test "a dead end comes after the other warnings, and its names are shown as theirs are"
    with scenarios {
  long = "x".repeat(2000)
  (cell, shown) = ("\u{1b}\"\"{long}", "\\x1b\"{long}\" (trip N\\x1b 1)")
  stderr = """
    blocks: warning: no trip starts or ends at "Airport"
    blocks: warning: these look alike, but count as different places: "A{shown}, "a{shown}
    blocks: warning: no trip or deadhead leads to "A{shown}
    blocks: warning: no trip or deadhead leads from "a{shown}

    """
  outcome = run_day("N\u{1b} 1,\"A{cell}\",6:00,\"a{cell}\",7:00\n", layovers: "Airport,10\n")
  expect outcome.exit_code == 0 and outcome.stderr == stderr
}

test "a mistake in a file names the file and the line, and prints no blocks" with scenarios {
  with_example(() => {
    expect run_command("trips trips")
      == CommandResult { exit_code: 1, stderr: "blocks: trips:2: trip \"101\" is listed twice\n" }
    stderr = "blocks: layovers:1: the header has no column \"from\" (it needs from,to,minutes)\n"
    expect run_command("trips --deadheads layovers") == CommandResult { exit_code: 1, stderr }
  })
}

test "two stray quotes stop the run, and don't make two trips into one" with scenarios {
  message = "the line has a stray quote or carriage return (a cell can't have a line break)"
  expect run_day("1,\"A,6:00,B,7:00\n2,A\",7:00,B,8:00\n")
    == CommandResult { exit_code: 1, stderr: "blocks: trips:2: {message}\n" }
}

test "a letter that isn't UTF-8 is a mistake on its line, and hides no earlier one" with scenarios {
  latin1 = concat(["2,Caf", [u8(0xe9)], ",7:00,A,8:00\n"])
  stderr = "blocks: trips:3: the line isn't UTF-8 (save the file as CSV UTF-8)\n"
  expect run_day(concat(["1,A,6:00,B,7:00\n", latin1])) == CommandResult { exit_code: 1, stderr }
  expect run_day(concat(["1,,6:00,B,7:00\n", latin1]))
    == CommandResult { exit_code: 1, stderr: "blocks: trips:2: \"from\" is blank\n" }
}

test "a wrong command line or a file that can't be read exits with 2" with scenarios {
  with_example(() => {
    expect run_command("x")
      == CommandResult { exit_code: 2, stderr: "blocks: x: no such file or folder\n" }
    write_file("latin1", [u8(0xe9)])
    expect run_command("latin1").exit_code == 1
    for arguments in [
      "",
      "trips --layovers x",
      "trips --layover -1",
      "trips --layover 71582789",
      "trips --deadheads deadheads --deadheads deadheads",
      "trips --depot",
      "trips --depot A --depot A",
      "trips --depot A --park-after -1",
      "trips --depot A --park-after 1.5",
      "trips --depot A --park-after 71582789",
      "trips --am-pm=true",
    ] {
      outcome = run_command(arguments)
      expect outcome.exit_code == 2 and outcome.stdout == ""
    }
  })
}

// The options come from the help, so one that's added later is tried too.
test "no option can be given twice, and the help doesn't say that one can" with scenarios {
  with_example(() => {
    help = run_command("--help").stdout
    lines = help.lines().filter(line => line.starts_with("  --"))
    expect lines.size >= 6 and not help.contains("repeat")
    for line in lines {
      (name, value) = line.trim().cut_text("  ").0.cut(' ')
      (apart, joined) = if value is none { ("", "") } else { (" 5", "=5") }
      stderr = "blocks: {name} was given twice (see --help)\n"
      for arguments in [
        "trips {name}{apart} {name}{apart}",
        "{name}{joined} trips {name}{apart}",
        "{name}{apart} {name}{joined} {name}{joined} -- missing",
      ] {
        expect run_command(arguments) == CommandResult { exit_code: 2, stderr }
      }
    }
  })
}

test "a file or a depot that's named like an option doesn't repeat it" with scenarios {
  with_command(() => {
    write_trips("--am-pm", "1,--am-pm,6:00,--am-pm,6:30\n")
    expect fleet("--am-pm --depot=--am-pm -- --am-pm")
      == "Minimum fleet: 1 bus for 1 trip, 0 min empty"
  })
}

test "a damaged file is either scheduled or refused" (position: u16, byte: u8?) with scenarios {
  var damaged = copy example_trips
  at = Int(position) % damaged.size
  if byte is some(new) { damaged[at] = new } else { damaged.truncate(at) }
  with_example(() => {
    write_file("trips", damaged)
    outcome = run_command(whole_example)
    if damaged.utf8() is none or outcome.exit_code != 0 {
      expect outcome.exit_code == 1
        and outcome.stdout == ""
        and outcome.stderr.starts_with("blocks: trips:")
    } else {
      rows = damaged.split('\n').list().count(line => line.has(':'))
      expect outcome.stdout.contains(" for {rows.with_noun("trip")}, ")
    }
  })
}

// No ASCII text is still UTF-8 with one of these in it.
type StrayByte = u8 where it >= 0x80

test "a stray byte anywhere in any file is reported with its line" (position: u16, stray: StrayByte)
    with scenarios {
  (name, contents) =
    each(("trips", example_trips), ("deadheads", example_deadheads), ("layovers", example_layovers))
  at = Int(position) % (contents.size + 1)
  line = contents[..at].count(byte => byte == '\n') + 1
  with_example(() => {
    write_file(name, concat([contents[..at], [u8(stray)], contents[at..]]))
    outcome = run_command(whole_example)
    expect outcome.exit_code == 1 and outcome.stdout == ""
    expect outcome.stderr.starts_with("blocks: {name}:{line}: ")
  })
}

test "a reader that goes away ends the tool with 141" with scenarios {
  with_example(() => {
    process = start_command("trips")
    process.close_output()
    expect process.wait_for_exit(1m) == 141
  })
}

// The ways in which people and programs write the same table.
data Style {
  is_quoted: Bool = false,
  has_spaces: Bool = false,
  has_notes: Bool = false,
  is_reversed: Bool = false,
  is_from_excel: Bool = false,
}

fn Style.write(self, header: List<Text>, rows: [List<Text>]) -> Text {
  var text = if @is_from_excel { "\u{feff}" } else { "" }
  for row in [header] + rows {
    var cells = copy row
    if @has_notes { cells = ["note"] + cells + ["note"] }
    if @is_reversed { cells.reverse() }
    if @is_quoted { cells = cells.map(cell => "\"{cell}\"") }
    if @has_spaces { cells = cells.map(cell => " {cell} ") }
    text.add(cells.join(",") + if @is_from_excel { "\r\n,,\r\n" } else { "\n" })
  }

  text
}

// A time as a file or the report has it, such as 06:05, 25:10:30 or -00:10.
fn written_time(time: Int) -> Text {
  (sign, size) = (if time < 0 { "-" } else { "" }, time.abs())
  seconds = if size % 60 == 0 { "" } else { ":{(size % 60).zero_pad(2)}" }
  "{sign}{(size / 3600).zero_pad(2)}:{(size / 60 % 60).zero_pad(2)}{seconds}"
}

fn trip_row(trip: Trip) -> List<Text> {
  [trip.id, trip.from, written_time(trip.start), trip.to, written_time(trip.end)]
}

// The day's trips, shared between two files that list the latest first.
fn in_two_files(day: Day) -> List<List<Trip>> {
  var files = List.filled(2, List<Trip>())
  for at, trip in day.timetable().trips.reversed() { files[at % 2].push(trip) }
  files
}

// Writes the files "trips1", "trips2" and so on, "deadheads" and "layovers", and returns the whole
// command line. A pair of `places` that has no deadhead gets a row with blank minutes.
fn write_day(
  trip_files: [List<Trip>],
  travel: Travel,
  style: Style = Style {},
  places: [model.Place] = [],
) -> Text {
  var arguments = ""
  for at, trips in trip_files {
    name = "trips{at + 1}"
    write_file(name, style.write(["Trip", "From", "Start", "To", "End"], trips.map(trip_row)))
    arguments.add("{name} ")
  }

  var minutes = Map<(Text, Text), Text>()
  for from in places {
    for to in places { minutes[(from.name, to.name)] = "" }
  }

  for from, times in travel.deadheads {
    for to, time in times { minutes[(from, to)] = "{time / 60}" }
  }

  var drives = List<List<Text>>(), pauses = List<List<Text>>()
  for (from, to), cell in minutes { drives.push([from, to, cell]) }
  for place, time in travel.layovers { pauses.push([place, "{time / 60}"]) }
  write_file("deadheads", style.write(["from", "to", "minutes"], drives))
  write_file("layovers", style.write(["place", "minutes"], pauses))

  arguments.add("--deadheads deadheads --layovers layovers --layover {travel.default_layover / 60}")
  if travel.depot is some(depot) {
    arguments.add(" --depot {depot.place}")
    if depot.park_after is some(time) { arguments.add(" --park-after {time / 60}") }
  }

  arguments
}

// A report's lines, with one space between words, so that they compare however they're lined up.
fn lines_of(report: Str) -> List<Text> { report.lines().map(line => line.words().list().join(" ")) }

// Reads back which trips share a bus, and expects each of these trips to be there once.
fn blocks_in(report: Str, trips: [Trip]) -> List<List<Trip>> {
  var blocks = List<List<Trip>>()
  for line in lines_of(report) {
    if line.starts_with("Block") { blocks.push([]) }
    for trip in trips {
      if line.contains(" trip {trip.id} ") { blocks[blocks.size - 1].push(trip) }
    }
  }

  expect blocks.flat_map(block => block.map(trip => trip.id)).sorted()
    == trips.map(trip => trip.id).sorted()
  blocks
}

fn written_length(length: Int) -> Text {
  seconds = if length % 60 == 0 { "" } else { " {length % 60} s" }
  "{(length / 60).with_commas()} min{seconds}"
}

fn heading_for(number: Int, start: Int, end: Int, trip_count: Int, empty: Int) -> Text {
  span = "{written_time(start)} to {written_time(end)}"
  "Block {number}: {span}, {trip_count.with_noun("trip")}, {written_length(empty)} empty"
}

// The report's line for this, or none if it takes no time and goes nowhere.
fn line_for(what: Str, from: Str, start: Int, to: Str, end: Int) -> Text? {
  if start == end and from == to { return none }
  place = if what is "layover" | "wait" | "parked" { "at {from}" } else { "{from} -> {to}" }
  "{written_time(start)} {written_time(end)} {written_length(end - start)} {what} {place}"
}

fn fleet_line_for(buses: Int, trip_count: Int, empty: Int) -> Text {
  totals = "{trip_count.with_noun("trip")}, {written_length(empty)} empty"
  "Minimum fleet: {buses.with_noun("bus", "buses")} for {totals}"
}

// What the report should say of a bus that runs these trips, and how long it drives empty.
fn expected_block(day: Day, number: Int, block: [Trip]) -> (List<Text>, Int) {
  var lines = List<Text?>(), empty = 0
  for at, trip in block {
    lines.push(line_for("trip {trip.id}", trip.from, trip.start, trip.to, trip.end))
    next = block.get(at + 1) else break
    expect day.may_follow(trip, next)
    (from, to) = (model.place_number(trip.to), model.place_number(next.from))
    leaves = trip.end + (day.layovers[from] else day.default_layover) * 1800
    arrives = leaves + (day.deadheads[from][to] else 0) * 1800
    lines.push(line_for("layover", trip.to, trip.end, trip.to, leaves))
    lines.push(line_for("empty run", trip.to, leaves, next.from, arrives))
    lines.push(line_for("wait", next.from, arrives, next.from, next.start))
    empty += arrives - leaves
  }

  heading = heading_for(number, block[0].start, block[block.size - 1].end, block.size, empty)
  ([heading] + lines.filter_map(line => line), empty)
}

// Only the choice of which trips share a bus is taken from the output.
test "any day's files give the report that the model expects" (rules: Day, seed: u64, style: Style)
    with scenarios {
  day = rules.with_random_trips(seed, 8)
  with_command(() => {
    outcome = run_command(write_day(in_two_files(day), day.travel(), style, model.Place.all))
    expect outcome.exit_code == 0

    blocks = blocks_in(outcome.stdout, day.timetable().trips)
    expect blocks.map(block => block[0].start).is_sorted()

    var expected = List<Text>(), total_empty = 0
    for index, block in blocks {
      (lines, empty) = expected_block(day, index + 1, block)
      expected += lines + [""]
      total_empty += empty
    }

    expected.push(fleet_line_for(day.fleet_by_trying_all(), 8, total_empty))
    expect lines_of(outcome.stdout) == expected
  })
}

// These days have few trips, since most places in a busier one both start and end some.
test "any day's files give the dead ends that the model expects" (
  rules: Day,
  seed: u64,
  style: Style,
) with scenarios {
  day = rules.with_random_trips(seed, each(1..=4))
  files = in_two_files(day)
  without_drives = Day { ..day, deadheads: [[none; 3]; 3] }
  with_command(() => {
    arguments = write_day(files, day.travel(), style, model.Place.all)
    expect run_command("trips2 trips1").stderr
      == without_drives.dead_end_warnings(files[1] + files[0])

    unused = model.Place.all.filter(
      place => day.trips.all(trip => trip.from != place and trip.to != place)
    )
    names = unused.map(place => "\"{place.name}\"").join(", ")
    unknown = if unused.is_empty() {
      ""
    } else {
      "blocks: warning: no trip starts or ends at {names}\n"
    }

    write_file("layovers", "place,minutes\na,5\nb,5\nc,5\n")
    expect run_command(arguments).stderr == unknown + day.dead_end_warnings(files[0] + files[1])
  })
}

test "a deadhead that takes time isn't driven if those of 0 minutes are enough" with scenarios {
  rows = "1,X,6:00,A,7:00\n2,X,6:00,B,7:01\n3,A,7:30,X,8:00\n4,C,7:30,X,8:00\n"
  stdout = """
    Block 1: 06:00 to 08:00, 2 trips, 0 min empty
      06:00  07:00  60 min  trip 1     X -> A
      07:00  07:00   0 min  empty run  A -> C
      07:00  07:30  30 min  wait       at C
      07:30  08:00  30 min  trip 4     C -> X

    Block 2: 06:00 to 08:00, 2 trips, 0 min empty
      06:00  07:01  61 min  trip 2     X -> B
      07:01  07:01   0 min  empty run  B -> A
      07:01  07:30  29 min  wait       at A
      07:30  08:00  30 min  trip 3     A -> X

    Minimum fleet: 2 buses for 4 trips, 0 min empty

    """
  expect run_day(rows, deadheads: "B,A,0\nA,C,0\nB,C,10\n") == CommandResult { stdout }
}

test "a deadhead of 0 minutes isn't driven if no bus has to move" with scenarios {
  rows = "1,X,6:00,A,7:00\n2,X,6:00,B,7:01\n3,A,7:30,X,8:00\n4,B,7:31,X,8:00\n"
  stdout = """
    Block 1: 06:00 to 08:00, 2 trips, 0 min empty
      06:00  07:00  60 min  trip 1  X -> A
      07:00  07:30  30 min  wait    at A
      07:30  08:00  30 min  trip 3  A -> X

    Block 2: 06:00 to 08:00, 2 trips, 0 min empty
      06:00  07:01  61 min  trip 2  X -> B
      07:01  07:31  30 min  wait    at B
      07:31  08:00  29 min  trip 4  B -> X

    Minimum fleet: 2 buses for 4 trips, 0 min empty

    """
  expect run_day(rows, deadheads: "B,A,0\nA,B,0\n") == CommandResult { stdout }
}

test "each block pulls out and pulls in, and they're numbered by their pull-outs" with scenarios {
  rows = """
    101,Central,6:00,Airport,6:40
    102,Airport,6:50,Central,7:30
    201,Harbor,6:10,College,7:00
    202,Harbor,7:30,College,8:10
    N1,Central,23:40,Central,24:55
    """
  deadheads = """
    College,Harbor,20
    Garage,Central,10
    Central,Garage,15
    Garage,Airport,25
    Airport,Garage,25
    Garage,Harbor,30
    College,Garage,12
    """
  stdout = """
    Block 1: 05:40 to 08:22, 2 trips, 62 min empty
      05:40  06:10  30 min  pull-out   Garage -> Harbor
      06:10  07:00  50 min  trip 201   Harbor -> College
      07:00  07:05   5 min  layover    at College
      07:05  07:25  20 min  empty run  College -> Harbor
      07:25  07:30   5 min  wait       at Harbor
      07:30  08:10  40 min  trip 202   Harbor -> College
      08:10  08:22  12 min  pull-in    College -> Garage

    Block 2: 05:50 to 25:10, 3 trips, 25 min empty
      05:50  06:00   10 min  pull-out  Garage -> Central
      06:00  06:40   40 min  trip 101  Central -> Airport
      06:40  06:50   10 min  layover   at Airport
      06:50  07:30   40 min  trip 102  Airport -> Central
      07:30  07:35    5 min  layover   at Central
      07:35  23:40  965 min  wait      at Central
      23:40  24:55   75 min  trip N1   Central -> Central
      24:55  25:10   15 min  pull-in   Central -> Garage

    Minimum fleet: 2 buses for 5 trips, 87 min empty

    """
  expect run_day(rows, deadheads, layovers: "Airport,10\n", options: "--layover 5 --depot Garage")
    == CommandResult { stdout }
}

test "a bus is parked if its wait is a second too long, and there's time to" with scenarios {
  rows = """
    1,A,6:00,A,7:00
    2,A,8:05,A,9:00
    3,A,10:05:01,Far,11:00
    4,Far,12:30,A,13:30
    """
  deadheads = "Garage,A,10\nA,Garage,12\nGarage,Far,45\nFar,Garage,45"
  stdout = """
    Block 1: 05:50 to 13:42, 4 trips, 44 min empty
         05:50     06:00       10 min  pull-out  Garage -> A
         06:00     07:00       60 min  trip 1    A -> A
         07:00     07:05        5 min  layover   at A
         07:05     08:05       60 min  wait      at A
         08:05     09:00       55 min  trip 2    A -> A
         09:00     09:05        5 min  layover   at A
         09:05     09:17       12 min  pull-in   A -> Garage
         09:17  09:55:01   38 min 1 s  parked    at Garage
      09:55:01  10:05:01       10 min  pull-out  Garage -> A
      10:05:01     11:00  54 min 59 s  trip 3    A -> Far
         11:00     11:05        5 min  layover   at Far
         11:05     12:30       85 min  wait      at Far
         12:30     13:30       60 min  trip 4    Far -> A
         13:30     13:42       12 min  pull-in   A -> Garage

    Minimum fleet: 1 bus for 4 trips, 44 min empty

    """
  expect run_day(
    rows,
    deadheads,
    layovers: "Garage,30\n",
    options: "--layover 5 --depot Garage --park-after 60",
  ) == CommandResult { stdout }
}

test "of the smallest fleets, the one with the least empty driving is chosen" with scenarios {
  rows = """
    1,H,6:00,A,7:00
    2,H,6:05,B,7:05
    3,C,8:00,H,9:00
    4,D,8:10,H,9:10
    """
  deadheads = """
    A,C,5
    A,D,8
    B,C,7
    B,D,25
    Garage,H,10
    H,Garage,10
    A,Garage,20
    B,Garage,20
    Garage,C,20
    Garage,D,20
    """
  stdout = """
    Block 1: 05:50 to 09:20, 2 trips, 28 min empty
      05:50  06:00  10 min  pull-out   Garage -> H
      06:00  07:00  60 min  trip 1     H -> A
      07:00  07:08   8 min  empty run  A -> D
      07:08  08:10  62 min  wait       at D
      08:10  09:10  60 min  trip 4     D -> H
      09:10  09:20  10 min  pull-in    H -> Garage

    Block 2: 05:55 to 09:10, 2 trips, 27 min empty
      05:55  06:05  10 min  pull-out   Garage -> H
      06:05  07:05  60 min  trip 2     H -> B
      07:05  07:12   7 min  empty run  B -> C
      07:12  08:00  48 min  wait       at C
      08:00  09:00  60 min  trip 3     C -> H
      09:00  09:10  10 min  pull-in    H -> Garage

    Minimum fleet: 2 buses for 4 trips, 55 min empty

    """
  expect run_day(rows, deadheads, options: "--depot Garage") == CommandResult { stdout }
}

test "the drives that parking adds count in the choice of blocks" with scenarios {
  rows = """
    1,A,6:00,A,7:00
    2,A,6:30,B,8:30
    3,A,9:00,A,10:00
    """
  deadheads = "B,A,10\nGarage,A,15\nA,Garage,15\nB,Garage,5"
  stdout = """
    Block 1: 05:45 to 07:15, 1 trip, 30 min empty
      05:45  06:00  15 min  pull-out  Garage -> A
      06:00  07:00  60 min  trip 1    A -> A
      07:00  07:15  15 min  pull-in   A -> Garage

    Block 2: 06:15 to 10:15, 2 trips, 40 min empty
      06:15  06:30   15 min  pull-out   Garage -> A
      06:30  08:30  120 min  trip 2     A -> B
      08:30  08:40   10 min  empty run  B -> A
      08:40  09:00   20 min  wait       at A
      09:00  10:00   60 min  trip 3     A -> A
      10:00  10:15   15 min  pull-in    A -> Garage

    Minimum fleet: 2 buses for 3 trips, 70 min empty

    """
  expect run_day(rows, deadheads, options: "--depot Garage --park-after 60")
    == CommandResult { stdout }
}

test "the depot joins places that have no deadhead, and is used when it's less driving"
    with scenarios {
  rows = """
    1,A,6:00,B,7:00
    2,C,7:30,B,8:00
    3,A,9:00,C,9:30
    4,A,10:30,A,11:00
    """
  deadheads = "B,A,21\nC,A,25\nGarage,A,10\nA,Garage,10\nB,Garage,10\nGarage,C,15\nC,Garage,15"
  stdout = """
    Block 1: 05:50 to 11:10, 4 trips, 90 min empty
      05:50  06:00  10 min  pull-out   Garage -> A
      06:00  07:00  60 min  trip 1     A -> B
      07:00  07:05   5 min  layover    at B
      07:05  07:15  10 min  pull-in    B -> Garage
      07:15  07:30  15 min  pull-out   Garage -> C
      07:30  08:00  30 min  trip 2     C -> B
      08:00  08:05   5 min  layover    at B
      08:05  08:15  10 min  pull-in    B -> Garage
      08:15  08:50  35 min  parked     at Garage
      08:50  09:00  10 min  pull-out   Garage -> A
      09:00  09:30  30 min  trip 3     A -> C
      09:30  09:35   5 min  layover    at C
      09:35  10:00  25 min  empty run  C -> A
      10:00  10:30  30 min  wait       at A
      10:30  11:00  30 min  trip 4     A -> A
      11:00  11:10  10 min  pull-in    A -> Garage

    Minimum fleet: 1 bus for 4 trips, 90 min empty

    """
  expect run_day(rows, deadheads, options: "--layover 5 --depot Garage") == CommandResult { stdout }
}

test "the depot may be a terminal, and a pull-out may leave before 0:00" with scenarios {
  rows = """
    owl,A,0:10,Garage,0:50
    day,Garage,6:00,A,6:40
    late,A,24:50,Garage,25:30
    """
  deadheads = "Garage,A,20\nA,Garage,20"
  stdout = """
    Block 1: -00:10 to 25:30, 3 trips, 60 min empty
      -00:10  00:10     20 min  pull-out   Garage -> A
       00:10  00:50     40 min  trip owl   A -> Garage
       00:50  06:00    310 min  parked     at Garage
       06:00  06:40     40 min  trip day   Garage -> A
       06:40  07:00     20 min  pull-in    A -> Garage
       07:00  24:30  1,050 min  parked     at Garage
       24:30  24:50     20 min  pull-out   Garage -> A
       24:50  25:30     40 min  trip late  A -> Garage

    Minimum fleet: 1 bus for 3 trips, 60 min empty

    """
  expect run_day(rows, deadheads, options: "--depot Garage --park-after 120")
    == CommandResult { stdout }
}

test "a missing drive from the depot stops the run, and only the first is named" with scenarios {
  rows = """
    301,Quay,9:00,A,9:30
    201,Harbor,6:20,College,7:00
    101,A,6:00,A,6:40
    """
  deadheads = """
    Garage,A,10
    A,Garage,10
    Harbor,Garage,5
    Garage,Harbor,
    A,Harbor,5
    A,Quay,5
    College,A,5
    """
  stderr = "blocks: no deadhead from \"Garage\" to \"Harbor\" (trip 201)\n"
  expect run_day(rows, deadheads, options: "--depot Garage")
    == CommandResult { exit_code: 1, stderr }
}

test "--park-after without --depot is a wrong command line" with scenarios {
  rows = "1,A,6:00,A,7:00"
  deadheads = "Garage,A,10\nA,Garage,10"
  stderr = "blocks: --park-after needs --depot (see --help)\n"
  expect run_day(rows, deadheads, options: "--park-after 60")
    == CommandResult { exit_code: 2, stderr }
}

test "a missing drive to the depot comes after the warnings, which don't name the depot"
    with scenarios {
  stderr = """
    blocks: warning: no trip starts or ends at "Yard"
    blocks: warning: no trip or deadhead leads from "B" (trip 1)
    blocks: no deadhead from "B" to "Garage" (trip 1)

    """
  expect run_day("1,A,6:00,B,7:00", deadheads: "Garage,A,5\nYard,A,5", options: "--depot Garage")
    == CommandResult { exit_code: 1, stderr }
}

test "with a depot, the latest trips and the longest drives are scheduled" with scenarios {
  rows = "first,A,0:00,A,0:01\nlast,A,1193046:00,A,1193046:28:15"
  deadheads = "G,A,71582788\nA,G,71582788"
  outcome = run_day(rows, deadheads, options: "--depot G --park-after {each(0, 71_582_788)}")
  expect outcome.exit_code == 0
    and outcome.stdout.starts_with(
      "Block 1: -1193046:28 to 2386092:56:15, 2 trips, 143,165,576 min empty\n"
    )
}

fn expected_depot_block(travel: Travel, number: Int, block: [Trip]) -> List<Text> {
  yard = depot_model.depot_of(travel).place
  (first, last) = (block[0], block[block.size - 1])
  start = first.start - depot_model.pull_out(travel, first)
  end = last.end + depot_model.pull_in(travel, last)
  (_, empty) = depot_model.cost_of(travel, [copy block]) else panic("the block can't be run")
  var lines = List<Text?>()
  lines.push(heading_for(number, start, end, block.size, empty))
  lines.push(line_for("pull-out", yard, start, first.from, first.start))
  for at, trip in block {
    lines.push(line_for("trip {trip.id}", trip.from, trip.start, trip.to, trip.end))
    next = block.get(at + 1) else break
    way = depot_model.connection(travel, trip, next) else panic("the block can't be run")
    leaves = depot_model.end_of_layover(travel, trip)
    lines.push(line_for("layover", trip.to, trip.end, trip.to, leaves))
    if way.is_through_depot {
      arrives = leaves + depot_model.pull_in(travel, trip)
      leaves_again = next.start - depot_model.pull_out(travel, next)
      lines.push(line_for("pull-in", trip.to, leaves, yard, arrives))
      lines.push(line_for("parked", yard, arrives, yard, leaves_again))
      lines.push(line_for("pull-out", yard, leaves_again, next.from, next.start))
    } else {
      lines.push(line_for("empty run", trip.to, leaves, next.from, leaves + way.driving))
      lines.push(line_for("wait", next.from, leaves + way.driving, next.from, next.start))
    }
  }

  lines.push(line_for("pull-in", last.to, last.end, yard, end))
  lines.filter_map(line => line)
}

// Here too, only the choice of which trips share a bus is taken from the output.
test "any day with a depot gives the report that the model expects" (seed: u64) with scenarios {
  (day, travel) = depot_model.random_day(seed, 8)
  listed = day.trips.reversed()
  with_command(() => {
    outcome = run_command(write_day([listed], travel))
    expect outcome.exit_code == 0

    blocks = blocks_in(outcome.stdout, listed)
    expect blocks
      .map(block => {
        position = listed.find(block[0]) else panic("it's one of those listed")
        (block[0].start - depot_model.pull_out(travel, block[0]), block[0].start, position)
      })
      .is_sorted()

    var expected = List<Text>()
    for index, block in blocks {
      expected += expected_depot_block(travel, index + 1, block) + [""]
    }

    (buses, empty) = depot_model.least_cost_by_trying_all(travel, day.trips)
    expect lines_of(outcome.stdout) == expected + [fleet_line_for(buses, 8, empty)]
  })
}

test "--am-pm puts the headings and rows on the twelve-hour clock" with scenarios {
  rows = """
    101,Central,6:05,Airport,6:45
    102,Airport,6:55,Central,7:35
    201,Harbor,6:20,College,7:00
    202,Harbor,16:35,College,17:15
    """
  deadheads = "College,Harbor,20"
  stdout = """
    Block 1: 6:05 am to 7:35 am, 2 trips, 0 min empty
      6:05 am  6:45 am  40 min  trip 101  Central -> Airport
      6:45 am  6:50 am   5 min  layover   at Airport
      6:50 am  6:55 am   5 min  wait      at Airport
      6:55 am  7:35 am  40 min  trip 102  Airport -> Central

    Block 2: 6:20 am to 5:15 pm, 2 trips, 20 min empty
      6:20 am  7:00 am   40 min  trip 201   Harbor -> College
      7:00 am  7:05 am    5 min  layover    at College
      7:05 am  7:25 am   20 min  empty run  College -> Harbor
      7:25 am  4:35 pm  550 min  wait       at Harbor
      4:35 pm  5:15 pm   40 min  trip 202   Harbor -> College

    Minimum fleet: 2 buses for 4 trips, 20 min empty

    """
  without = """
    Block 1: 06:05 to 07:35, 2 trips, 0 min empty
      06:05  06:45  40 min  trip 101  Central -> Airport
      06:45  06:50   5 min  layover   at Airport
      06:50  06:55   5 min  wait      at Airport
      06:55  07:35  40 min  trip 102  Airport -> Central

    Block 2: 06:20 to 17:15, 2 trips, 20 min empty
      06:20  07:00   40 min  trip 201   Harbor -> College
      07:00  07:05    5 min  layover    at College
      07:05  07:25   20 min  empty run  College -> Harbor
      07:25  16:35  550 min  wait       at Harbor
      16:35  17:15   40 min  trip 202   Harbor -> College

    Minimum fleet: 2 buses for 4 trips, 20 min empty

    """
  expect run_day(rows, deadheads, options: "--layover 5 --am-pm") == CommandResult { stdout }
  expect run_day(rows, deadheads, options: "--layover 5") == CommandResult { stdout: without }
}

test "with --am-pm, noon is 12:00 pm, and each block lines up its own times" with scenarios {
  rows = "1,A,9:30,B,11:55\n2,B,12:00,A,12:30\n3,A,12:59,A,13:00\n4,C,13:05,C,13:45"
  stdout = """
    Block 1: 9:30 am to 1:00 pm, 3 trips, 0 min empty
       9:30 am  11:55 am  145 min  trip 1   A -> B
      11:55 am  12:00 pm    5 min  layover  at B
      12:00 pm  12:30 pm   30 min  trip 2   B -> A
      12:30 pm  12:35 pm    5 min  layover  at A
      12:35 pm  12:59 pm   24 min  wait     at A
      12:59 pm   1:00 pm    1 min  trip 3   A -> A

    Block 2: 1:05 pm to 1:45 pm, 1 trip, 0 min empty
      1:05 pm  1:45 pm  40 min  trip 4  C -> C

    Minimum fleet: 2 buses for 4 trips, 0 min empty

    """
  expect run_day(rows, deadheads: "", options: "--layover 5 --am-pm") == CommandResult { stdout }
}

test "with --am-pm, the day begins at 12:00 am" with scenarios {
  rows = "first,A,0:00,B,0:10\nsecond,B,0:59,A,1:00"
  stdout = """
    Block 1: 12:00 am to 1:00 am, 2 trips, 0 min empty
      12:00 am  12:10 am  10 min  trip first   A -> B
      12:10 am  12:59 am  49 min  wait         at B
      12:59 am   1:00 am   1 min  trip second  B -> A

    Minimum fleet: 1 bus for 2 trips, 0 min empty

    """
  expect run_day(rows, deadheads: "", options: "--am-pm") == CommandResult { stdout }
}

test "with --am-pm, seconds are shown unless they're 0" with scenarios {
  rows = "1,A,11:59:59,B,12:00:01\n2,B,21:55:01,A,22:30:00"
  stdout = """
    Block 1: 11:59:59 am to 10:30 pm, 2 trips, 0 min empty
      11:59:59 am  12:00:01 pm    0 min 2 s  trip 1  A -> B
      12:00:01 pm   9:55:01 pm      595 min  wait    at B
       9:55:01 pm     10:30 pm  34 min 59 s  trip 2  B -> A

    Minimum fleet: 1 bus for 2 trips, 0 min empty

    """
  expect run_day(rows, deadheads: "", options: "--am-pm") == CommandResult { stdout }
}

test "with --am-pm, a depot's rows are on the twelve-hour clock too" with scenarios {
  rows = "1,A,6:00,B,7:00\n2,B,21:00,A,21:55"
  deadheads = "Garage,A,10\nA,Garage,12\nGarage,B,20\nB,Garage,20"
  stdout = """
    Block 1: 5:50 am to 10:07 pm, 2 trips, 62 min empty
      5:50 am   6:00 am   10 min  pull-out  Garage -> A
      6:00 am   7:00 am   60 min  trip 1    A -> B
      7:00 am   7:05 am    5 min  layover   at B
      7:05 am   7:25 am   20 min  pull-in   B -> Garage
      7:25 am   8:40 pm  795 min  parked    at Garage
      8:40 pm   9:00 pm   20 min  pull-out  Garage -> B
      9:00 pm   9:55 pm   55 min  trip 2    B -> A
      9:55 pm  10:07 pm   12 min  pull-in   A -> Garage

    Minimum fleet: 1 bus for 2 trips, 62 min empty

    """
  expect run_day(rows, deadheads, options: "--layover 5 --depot Garage --park-after 60 --am-pm")
    == CommandResult { stdout }
}

test "4:35 pm in a trip file is the same mistake with or without --am-pm" with scenarios {
  rows = "1,A,6:00,A,7:00\n2,A,4:35 pm,A,17:15"
  outcome = run_day(rows, deadheads: "", options: "--am-pm")
  expect outcome.exit_code == 1 and outcome.stdout == ""
  expect outcome.stderr.starts_with("blocks: trips:3: ")
  expect outcome == run_day(rows, deadheads: "")
}

test "giving --am-pm twice is a wrong command line" with scenarios {
  stderr = "blocks: --am-pm was given twice (see --help)\n"
  expect run_day("1,A,6:00,A,6:30\n", options: "--am-pm --am-pm")
    == CommandResult { exit_code: 2, stderr }
}

test "the example's blocks with am and pm, where 25:10 stays late in the day" with scenarios {
  stdout = """
    Block 1: 6:00 am to 1:10 am (+1 day), 4 trips, 0 min empty
                6:00 am            6:40 am   40 min  trip 101  Central -> Airport
                6:40 am            6:50 am   10 min  layover   at Airport
                6:50 am            7:30 am   40 min  trip 102  Airport -> Central
                7:30 am            7:35 am    5 min  layover   at Central
                7:35 am           11:40 pm  965 min  wait      at Central
               11:40 pm  12:20 am (+1 day)   40 min  trip N1   Central -> Airport
      12:20 am (+1 day)  12:30 am (+1 day)   10 min  layover   at Airport
      12:30 am (+1 day)   1:10 am (+1 day)   40 min  trip N2   Airport -> Central

    Block 2: 6:20 am to 8:10 am, 2 trips, 20 min empty
      6:20 am  7:00 am  40 min  trip 201   Harbor -> College
      7:00 am  7:05 am   5 min  layover    at College
      7:05 am  7:25 am  20 min  empty run  College -> Harbor
      7:25 am  7:30 am   5 min  wait       at Harbor
      7:30 am  8:10 am  40 min  trip 202   Harbor -> College

    Minimum fleet: 2 buses for 6 trips, 20 min empty

    """
  with_example(() => {
    expect run_command("{whole_example} --am-pm") == CommandResult { stdout }
  })
}

test "with --am-pm, a pull-out before 0:00 can't be taken for one that evening" with scenarios {
  stdout = """
    Block 1: 11:50 pm (-1 day) to 1:10 am, 1 trip, 40 min empty
      11:50 pm (-1 day)  12:10 am  20 min  pull-out  Garage -> A
               12:10 am  12:50 am  40 min  trip owl  A -> A
               12:50 am   1:10 am  20 min  pull-in   A -> Garage

    Minimum fleet: 1 bus for 1 trip, 40 min empty

    """
  expect run_day(
    "owl,A,0:10,A,0:50",
    deadheads: "Garage,A,20\nA,Garage,20",
    options: "--depot Garage --am-pm",
  ) == CommandResult { stdout }
}

// What --am-pm should make of a word of the usual report. Only a time has a colon inside it.
fn word_with_am_pm(word: Str) -> Text {
  if not word.trim_suffix(":").has(':') { return word }
  if word.strip_suffix(",") is some(time) { return "{word_with_am_pm(time)}," }

  parts = word.trim_prefix("-").split(':').map(part => part.to_int() else panic("not a time"))
  size = parts[0] * 3600 + parts[1] * 60 + (parts.get(2) else 0)
  var time = if word.starts_with("-") { -size } else { size }, days = 0
  while time < 0 {
    time += 86_400
    days -= 1
  }

  while time >= 86_400 {
    time -= 86_400
    days += 1
  }

  half = if time < 43_200 { "am" } else { "pm" }
  if time < 3600 { time += 43_200 } else if time >= 13 * 3600 { time -= 43_200 }
  day = match days {
    -1 => " (-1 day)"
    0 => ""
    1 => " (+1 day)"
    else => " (+{days} days)"
  }

  "{written_time(time).trim_prefix("0")} {half}{day}"
}

fn expect_only_times_to_change(arguments: Str) {
  (usual, changed) = (run_command(arguments), run_command("{arguments} --am-pm"))
  expect usual.exit_code == 0 and changed.exit_code == 0 and changed.stderr == usual.stderr
  expect lines_of(changed.stdout)
    == usual.stdout.lines().map(line => line.words().map(word_with_am_pm).join(" "))
}

test "on any day, --am-pm changes only how the times are written" (
  rules: Day,
  seed: u64,
  style: Style,
) with scenarios {
  day = rules.with_random_trips(seed, each(2, 8))
  with_command(() => {
    expect_only_times_to_change(write_day(in_two_files(day), day.travel(), style, model.Place.all))
  })
}

// The days are also moved later, so that they cross noon, 24:00 and 48:00 as well as 0:00.
test "on any day with a depot, --am-pm changes only how the times are written" (seed: u64)
    with scenarios {
  (day, travel) = depot_model.random_day(seed, 8)
  shift = each(0, 11, 23, 47) * 3600
  listed = day.trips.map(trip => Trip { ..trip, start: trip.start + shift, end: trip.end + shift })
  with_command(() => { expect_only_times_to_change(write_day([listed], travel)) })
}
