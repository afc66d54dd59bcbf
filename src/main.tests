// These tests run the real main on a simulated machine.
import server/scenarios { CommandResult, run_command, start_command, write_file }

const trips: [u8] = embed "../example/trips.csv"
const deadheads: [u8] = embed "../example/deadheads.csv"
const layovers: [u8] = embed "../example/layovers.csv"
const everything = "trips --deadheads deadheads --layovers layovers --layover 5"

fn with_example(scene: fn()) {
  scenarios.run(main, autostart: false, () => {
    write_file("trips", trips)
    write_file("deadheads", deadheads)
    write_file("layovers", layovers)
    scene()
  })
}

fn fleet(arguments: Str) -> Text {
  outcome = run_command(arguments)
  expect outcome.exit_code == 0
  outcome.stdout.lines().last() else panic("nothing was printed")
}

test "the example's blocks" with scenarios {
  stdout = """
    Block 1: 06:00 to 25:10, 4 trips, 0 min empty
      06:00  06:40   40 min  trip 101  Central -> Airport
      06:40  06:50   10 min  layover   at Airport
      06:50  07:30   40 min  trip 102  Airport -> Central
      07:30  07:35    5 min  layover   at Central
      07:35  23:40  965 min  wait      at Central
      23:40  24:20   40 min  trip N1   Central -> Airport
      24:20  24:30   10 min  layover   at Airport
      24:30  25:10   40 min  trip N2   Airport -> Central

    Block 2: 06:20 to 08:10, 2 trips, 20 min empty
      06:20  07:00  40 min  trip 201   Harbor -> College
      07:00  07:05   5 min  layover    at College
      07:05  07:25  20 min  empty run  College -> Harbor
      07:25  07:30   5 min  wait       at Harbor
      07:30  08:10  40 min  trip 202   Harbor -> College

    Minimum fleet: 2 buses for 6 trips, 20 min empty

    """
  with_example(() => { expect run_command(everything) == CommandResult { stdout } })
}

test "each option counts" with scenarios {
  with_example(() => {
    write_file("more", "trip,from,start,to,end\nX,Zoo,6:00,Zoo,7:00\n")
    expect fleet("trips") == "Minimum fleet: 3 buses for 6 trips, 0 min empty"
    expect fleet("trips more") == "Minimum fleet: 4 buses for 7 trips, 0 min empty"
    expect fleet("trips --layover 11").contains(" 4 buses ")
    expect fleet("trips --layover 11 --layovers layovers").contains(" 3 buses ")
    expect fleet("trips --deadheads deadheads --layover 10").contains(" 2 buses ")
  })
}

test "a misspelled place gets a warning, and the blocks are still printed" with scenarios {
  with_example(() => {
    write_file("layovers", "place,minutes\nairport,10\n")
    outcome = run_command(everything)
    expect outcome.stderr == "blocks: warning: no trip starts or ends at \"airport\"\n"
    expect outcome.exit_code == 0 and outcome.stdout.contains("Minimum fleet: 2 buses")
  })
}

test "a mistake in a file names the file and the line, and prints no blocks" with scenarios {
  with_example(() => {
    expect run_command("trips trips")
      == CommandResult { exit_code: 1, stderr: "blocks: trips:2: trip \"101\" is listed twice\n" }
    stderr = "blocks: layovers:1: the header has no column \"from\" (it needs from,to,minutes)\n"
    expect run_command("trips --deadheads layovers") == CommandResult { exit_code: 1, stderr }
  })
}

test "two stray quotes stop the run, and don't make two trips into one" with scenarios {
  with_example(() => {
    write_file("trips", "trip,from,start,to,end\n1,\"A,6:00,B,7:00\n2,A\",7:00,B,8:00\n")
    message = "the line has a stray quote or carriage return (a cell can't have a line break)"
    expect run_command("trips")
      == CommandResult { exit_code: 1, stderr: "blocks: trips:2: {message}\n" }
  })
}

test "a wrong command line or a file that can't be read exits with 2" with scenarios {
  with_example(() => {
    expect run_command("x")
      == CommandResult { exit_code: 2, stderr: "blocks: x: no such file or folder\n" }
    write_file("latin1", [u8(0xe9)])
    for arguments in [
      "",
      "latin1",
      "trips --layovers x",
      "trips --layover -1",
      "trips --layover 71582789",
      "trips --deadheads deadheads --deadheads deadheads",
    ] {
      outcome = run_command(arguments)
      expect outcome.exit_code == 2 and outcome.stdout == ""
    }
  })
}

test "a damaged file is either scheduled or refused" (position: u16, byte: u8?) with scenarios {
  var damaged = copy trips
  at = Int(position) % damaged.size
  if byte is some(new) { damaged[at] = new } else { damaged.truncate(at) }
  with_example(() => {
    write_file("trips", damaged)
    outcome = run_command(everything)
    if damaged.utf8() is none {
      expect outcome.exit_code == 2
    } else if outcome.exit_code != 0 {
      expect outcome.exit_code == 1
        and outcome.stdout == ""
        and outcome.stderr.starts_with("blocks: trips:")
    }
  })
}

test "a reader that goes away ends the tool with 141" with scenarios {
  with_example(() => {
    process = start_command("trips")
    process.close_output()
    expect process.wait_for_exit(1m) == 141
  })
}
