// blocks TRIPS... [--deadheads FILE] [--layovers FILE] [--layover MINUTES]
//   [--depot PLACE [--park-after MINUTES]] [--am-pm]
//
// The command line, the files and the exit codes. No other module reaches the outside.
import cli
import io
import system
import ./blocks { build_blocks }
import ./clock { Notation }
import ./depot { missing_drive }
import ./input { TripList }
import ./layouts { are_deadheads_of, are_layovers_of, are_trips_of }
import ./report { report }
import ./rows { Mistake, Sheet }
import ./rules { has_depot_drives }
import ./timetable { Depot, Timetable, Travel, Trip }
import ./warnings { Warning, warnings }
import ./workday { workday }

// Chains one service day's trips into the fewest vehicle blocks. Each TRIPS file is CSV with the
// columns trip,from,start,to,end. Times may run past midnight, as in 25:10.
data Options {
  trips: TripFiles,
  deadheads: cli.File?,  // times for driving empty: CSV with from,to,minutes
  layovers: cli.File?,   // minimum pauses after a trip: CSV with place,minutes
  layover: Minutes = 0,  // the minimum pause at any other place
  depot: Text?,          // where buses start and end the day, with the least empty driving
  park_after: Minutes?,  // send a bus to the depot if it would wait longer than this
  am_pm: Bool,           // print 16:35 as 4:35 pm, and 25:10 as 1:10 am (+1 day)
} where park_after is none or depot is not none, "--park-after needs --depot"

type TripFiles = List<cli.File> where it.size > 0
type Minutes = Int where 0 <= it <= clock.max_minutes

Options is cli.Cli {
  trips as "TRIPS",
  layover as "--layover MINUTES",
  depot as "--depot PLACE",
  park_after as "--park-after MINUTES"
}

data Failure { exit_code: u8, message: Text } where exit_code != 0

// The trips are those in the files' rows: one for each row, and no others.
spec fn are_trips_from(trips: [Trip], files: [cli.File]) -> Bool {
  any groups: List<List<Trip>> {
    are_groups_from(groups, files) and is_permutation(trips, groups.flat_map(group => group))
  }
}

spec fn are_groups_from(groups: [List<Trip>], files: [cli.File]) -> Bool {
  groups.size == files.size and every at, file in files {
    any read_sheet(named) returned sheet { named == file and are_trips_of(groups[at], sheet) }
  }
}

// The deadheads, the layovers and the depot are those that the options name.
spec fn is_travel_from(travel: Travel, options: Options) -> Bool {
  travel.default_layover == options.layover * 60
    and is_depot_from(travel.depot, options)
    and (if options.deadheads is some(file) {
      any read_sheet(named) returned sheet {
        named == file and are_deadheads_of(travel.deadheads, sheet, sheet.rows)
      }
    } else {
      travel.deadheads.is_empty()
    })
    and if options.layovers is some(file) {
      any read_sheet(named) returned sheet {
        named == file and are_layovers_of(travel.layovers, sheet, sheet.rows)
      }
    } else {
      travel.layovers.is_empty()
    }
}

spec fn is_depot_from(depot: Depot?, options: Options) -> Bool {
  given = depot else return options.depot is none
  options.depot == given.place
    and if options.park_after is some(minutes) {
      given.park_after == minutes * 60
    } else {
      given.park_after is none
    }
}

fn read_sheet(file: cli.File) -> Sheet {
  claim if succeeds {
    any io.read(path, _) returned bytes { path == file.path() and result == Sheet.of(bytes) }
  }

  // Whatever the file holds is left to the readers, which say on which line a mistake is.
  claim if fails { io.read failed _ }

  bytes = io.read(file.path()) catch e { fail Failure { exit_code: 2, message: e.unquoted() } }
  Sheet.of(bytes)
}

fn read_file<T: Owned>(file: cli.File, parse: fn(Sheet) -> T fails Mistake) -> T {
  sheet = read_sheet(file)
  parse(sheet) catch e {
    fail Failure { exit_code: 1, message: "{file.path().display()}:{e.line}: {e.message}" }
  }
}

fn read_timetable(files: [cli.File]) -> Timetable {
  claim if succeeds { are_trips_from(result.trips, files) }

  // No trip is listed twice, even in different files.
  claim if succeeds {
    every trip in result.trips { result.trips.count(other => other.id == trip.id) == 1 }
  }

  var list = TripList.new()
  spec var groups = List<List<Trip>>()
  for at, file in files {
    invariant are_groups_from(groups, files[..at]) and list.trips == groups.flat_map(group => group)

    spec count = list.trips.size
    read_file(file, sheet => list.read(sheet))
    spec groups = groups + [list.trips[count..]]
  }

  Timetable.of(list.trips)
}

fn read_travel(options: Options) -> Travel {
  claim if succeeds { is_travel_from(result, options) }

  var travel = Travel { default_layover: options.layover * 60 }
  if options.deadheads is some(file) { travel.deadheads = read_file(file, input.read_deadheads) }
  if options.layovers is some(file) { travel.layovers = read_file(file, input.read_layovers) }
  if options.depot is some(place) {
    travel.depot = Depot { place, park_after: options.park_after.map(minutes => minutes * 60) }
  }

  travel
}

fn check_depot_drives(timetable: Timetable, travel: Travel) {
  claim succeeds == has_depot_drives(timetable.trips, travel)
  claim if fails Failure { exit_code, .. } { exit_code == 1 }

  missing = missing_drive(timetable, travel) else return
  drive = "from \"{missing.from}\" to \"{missing.to}\" (trip {timetable.trips[missing.trip].id})"
  fail Failure { exit_code: 1, message: "no deadhead {drive}" }
}

fn warn(found: [Warning]) {
  claim Log.line.calls.size == found.size

  for warning in found {
    Log.line("blocks: warning: {warning.concern.wording} {system.unquoted_line(warning.names)}")
  }
}

fn run(options: Options) {
  // The blocks are built from what the files hold.
  claim before build_blocks(timetable, travel) {
    are_trips_from(timetable.trips, options.trips) and is_travel_from(travel, options)
  }

  // What's printed is the report of those blocks' workdays, and nothing else. It's on the
  // twelve-hour clock exactly if --am-pm was given.
  claim if succeeds {
    any build_blocks(timetable, travel) returned blocks {
      any report(workdays, notation) returned text {
        io.printed() == text.bytes
          and (notation is :twelve_hour) == options.am_pm
          and workdays.size == blocks.size
          and every at, block in blocks { workdays[at] == workday(timetable, travel, block) }
      }
    }
  }

  // The warnings are those of the same files, and no others.
  claim warn.calls.size <= 1
  claim before build_blocks(timetable, travel) {
    any warn(found) returned _ { found == warnings(timetable, travel) }
  }

  // Nothing is printed if a file has a mistake or can't be read, or the depot lacks a drive.
  claim never uses Stdout except [io.with_stdout]
  claim before io.with_stdout(_) {
    read_sheet never failed
      and TripList.read never failed
      and input.read_deadheads never failed
      and input.read_layovers never failed
      and check_depot_drives never failed
  }

  // Nothing else stops a run, unless the output can't be written.
  claim if fails {
    read_sheet failed _
      or TripList.read failed _
      or input.read_deadheads failed _
      or input.read_layovers failed _
      or check_depot_drives failed _
      or io.with_stdout failed _
  }

  timetable = read_timetable(options.trips)
  travel = read_travel(options)
  warn(warnings(timetable, travel))
  check_depot_drives(timetable, travel)
  workdays = build_blocks(timetable, travel).map(block => workday(timetable, travel, block))
  notation: Notation = if options.am_pm { :twelve_hour } else { :service_day }
  io.with_stdout(add => add(report(workdays, notation))) catch e {
    fail Failure { exit_code: 3, message: "the output is incomplete: {e.unquoted()}" }
  }
}

// The first option that's there twice, in a command line that cli has accepted. So no value looks
// like an option, and all that follows `--` is a file.
fn repeated_option(arguments: [system.Setting]) -> Text? {
  var seen = Set<Text>()
  for argument in arguments {
    if argument == "--" { break }
    if argument.starts_with("--") and not seen.add(argument) { return "{argument}" }
  }

  none
}

fn read_options() -> Options {
  claim if succeeds {
    any cli.read<Options>(_, _, _, _, _) returned given { identical(result, given) }
  }

  claim fails == (cli.read failed _ or repeated_option returned some(_))

  // A second --deadheads would otherwise replace the first without a word.
  options = cli.read<Options>("blocks", reject_repeats: true)

  // That still lets a flag be repeated. Counting its uses in a List would make the help say that it
  // can be.
  name = repeated_option(Env.args()) else return options
  fail cli.invalid("blocks", "{system.unquoted_line(name)} was given twice")
}

fn main() -> u8 {
  // A valid command line is run as it was given, and exits with 0 unless the run stopped.
  claim read_options called and cli.read called
  claim after read_options() returned _ { run called }
  claim before run(used) {
    any cli.read<Options>(_, _, _, _, _) returned given { identical(used, given) }
  }

  claim if run failed _ { result != 0 }
  claim if run returned _ { result == 0 }

  // Apart from the help, only the run prints.
  claim never uses Stdout except [run, cli.read, cli.report]

  options = read_options() catch e { return cli.report(e) }
  run(options) catch e {
    return io.report(e.exit_code, "blocks: {system.unquoted_line(e.message)}")
  }

  0
}
