// blocks TRIPS... [--deadheads FILE] [--layovers FILE] [--layover MINUTES]
//
// The command line, the files and the exit codes. No other module reaches the outside.
import cli
import io
import system
import ./blocks { build_blocks }
import ./clock
import ./input { TripList }
import ./report { report }
import ./rows { Mistake, Sheet }
import ./timetable { Timetable, Travel }
import ./workday { workday }

// Chains one service day's trips into the fewest vehicle blocks. Each TRIPS file is CSV with the
// columns trip,from,start,to,end. Times may run past midnight, as in 25:10.
data Options {
  trips: TripFiles,
  deadheads: cli.File?,  // times for driving empty: CSV with from,to,minutes
  layovers: cli.File?,   // minimum pauses after a trip: CSV with place,minutes
  layover: Minutes = 0,  // the minimum pause at any other place
}

type TripFiles = List<cli.File> where it.size > 0
type Minutes = Int where 0 <= it <= clock.max_minutes

Options is cli.Cli { trips as "TRIPS", layover as "--layover MINUTES" }

data Failure { exit_code: u8, message: Text }

fn read_file<T: Owned>(file: cli.File, parse: fn(Sheet) -> T fails Mistake) -> T {
  text = io.read_text(file.path()) catch e { fail Failure { exit_code: 2, message: e.unquoted() } }
  parse(Sheet.of(text)) catch e {
    fail Failure { exit_code: 1, message: "{file.path().display()}:{e.line}: {e.message}" }
  }
}

fn read_timetable(files: [cli.File]) -> Timetable {
  var list = TripList.new()
  for file in files { read_file(file, sheet => list.read(sheet)) }
  Timetable.of(list.trips)
}

fn read_travel(options: Options) -> Travel {
  var travel = Travel { default_layover: options.layover * 60 }
  if options.deadheads is some(file) { travel.deadheads = read_file(file, input.read_deadheads) }
  if options.layovers is some(file) { travel.layovers = read_file(file, input.read_layovers) }
  travel
}

// This is only a warning, since one file of deadheads may serve several timetables.
fn warn_of_unknown(places: [Text]) {
  if places.is_empty() { return }
  names = places.map(place => "\"{place}\"").join(", ")
  Log.line("blocks: warning: no trip starts or ends at {system.unquoted_line(names)}")
}

fn run(options: Options) {
  timetable = read_timetable(options.trips)
  travel = read_travel(options)
  warn_of_unknown(travel.unknown_places(timetable))
  workdays = build_blocks(timetable, travel).map(block => workday(timetable, travel, block))
  io.with_stdout(add => add(report(workdays))) catch e {
    fail Failure { exit_code: 3, message: "the output is incomplete: {e.unquoted()}" }
  }
}

fn main() -> u8 {
  // A second --deadheads would otherwise replace the first without a word.
  options = cli.read<Options>("blocks", reject_repeats: true) catch e { return cli.report(e) }
  run(options) catch e {
    return io.report(e.exit_code, "blocks: {system.unquoted_line(e.message)}")
  }

  0
}
