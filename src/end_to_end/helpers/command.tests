// Runs the real main on a simulated machine.
import server/scenarios { CommandResult, run_command, write_file }
import /src/main

pub const example_trips: [u8] = embed "../../../example/trips.csv"
pub const example_deadheads: [u8] = embed "../../../example/deadheads.csv"
pub const example_depot_deadheads: [u8] = embed "../../../example/depot_deadheads.csv"
pub const example_layovers: [u8] = embed "../../../example/layovers.csv"
pub const whole_example = "trips --deadheads deadheads --layovers layovers --layover 5"

// Plays the scene on a new machine, which has the command and no files.
pub fn with_command(scene: fn()) { scenarios.run(main.main, autostart: false, scene) }

// The same, with the example in the files "trips", "deadheads" and "layovers".
pub fn with_example(scene: fn()) {
  with_command(() => {
    write_file("trips", example_trips)
    write_file("deadheads", example_deadheads)
    write_file("layovers", example_layovers)
    scene()
  })
}

pub fn write_trips(name: Str, rows: [u8]) {
  write_file(name, concat(["trip,from,start,to,end\n", rows]))
}

// Runs the command on a new machine, on files that have these rows below their headers. The command
// line only names the deadheads and the layovers if they're given, even with no rows.
pub fn run_day(
  trips: [u8],
  deadheads: Str? = none,
  layovers: Str? = none,
  options: Str = "",
) -> CommandResult {
  var outcome = CommandResult {}
  with_command(() => {
    write_trips("trips", trips)
    var arguments = "trips"
    if deadheads is some(rows) {
      write_file("deadheads", "from,to,minutes\n{rows}")
      arguments.add(" --deadheads deadheads")
    }

    if layovers is some(rows) {
      write_file("layovers", "place,minutes\n{rows}")
      arguments.add(" --layovers layovers")
    }

    outcome = run_command("{arguments} {options}")
  })

  outcome
}
