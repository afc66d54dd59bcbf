// The command line and the exit codes. The command's other tests are in end_to_end/, by subject.
import server/scenarios { CommandResult, run_command, start_command, write_file }
import ./end_to_end/helpers/command { run_day, with_command, with_example, write_trips }

fn fleet(arguments: Str) -> Text {
  outcome = run_command(arguments)
  expect outcome.exit_code == 0
  outcome.stdout.lines().last() else panic("nothing was printed")
}

test "each option counts" with scenarios {
  with_example(() => {
    write_trips("more", "X,Zoo,6:00,Zoo,7:00\n")
    expect fleet("trips") == "Minimum fleet: 3 buses for 6 trips, 0 min empty"
    expect fleet("trips more") == "Minimum fleet: 4 buses for 7 trips, 0 min empty"
    expect fleet("trips --layover 11").contains(" 4 buses ")
    expect fleet("trips --layover 11 --layovers layovers").contains(" 3 buses ")
    expect fleet("trips --deadheads deadheads --layover 10").contains(" 2 buses ")
  })
}

test "a wrong command line or a file that can't be read exits with 2" with scenarios {
  with_example(() => {
    expect run_command("x")
      == CommandResult { exit_code: 2, stderr: "blocks: x: no such file or folder\n" }
    write_file("latin1", [u8(0xe9)])
    expect run_command("latin1").exit_code == 1
    for arguments in [
      "",
      "trips --layovers x",
      "trips --layover -1",
      "trips --layover 71582789",
      "trips --deadheads deadheads --deadheads deadheads",
      "trips --depot",
      "trips --depot A --depot A",
      "trips --depot A --park-after -1",
      "trips --depot A --park-after 1.5",
      "trips --depot A --park-after 71582789",
      "trips --am-pm=true",
    ] {
      outcome = run_command(arguments)
      expect outcome.exit_code == 2 and outcome.stdout == ""
    }
  })
}

test "--park-after without --depot is a wrong command line" with scenarios {
  rows = "1,A,6:00,A,7:00"
  deadheads = "Garage,A,10\nA,Garage,10"
  stderr = "blocks: --park-after needs --depot (see --help)\n"
  expect run_day(rows, deadheads, options: "--park-after 60")
    == CommandResult { exit_code: 2, stderr }
}

test "giving --am-pm twice is a wrong command line" with scenarios {
  stderr = "blocks: --am-pm was given twice (see --help)\n"
  expect run_day("1,A,6:00,A,6:30\n", options: "--am-pm --am-pm")
    == CommandResult { exit_code: 2, stderr }
}

// The options come from the help, so one that's added later is tried too.
test "no option can be given twice, and the help doesn't say that one can" with scenarios {
  with_example(() => {
    help = run_command("--help").stdout
    lines = help.lines().filter(line => line.starts_with("  --"))
    expect lines.size >= 6 and not help.contains("repeat")
    for line in lines {
      (name, value) = line.trim().cut_text("  ").0.cut(' ')
      (apart, joined) = if value is none { ("", "") } else { (" 5", "=5") }
      stderr = "blocks: {name} was given twice (see --help)\n"
      for arguments in [
        "trips {name}{apart} {name}{apart}",
        "{name}{joined} trips {name}{apart}",
        "{name}{apart} {name}{joined} {name}{joined} -- missing",
      ] {
        expect run_command(arguments) == CommandResult { exit_code: 2, stderr }
      }
    }
  })
}

test "a file or a depot that's named like an option doesn't repeat it" with scenarios {
  with_command(() => {
    write_trips("--am-pm", "1,--am-pm,6:00,--am-pm,6:30\n")
    expect fleet("--am-pm --depot=--am-pm -- --am-pm")
      == "Minimum fleet: 1 bus for 1 trip, 0 min empty"
  })
}

test "a reader that goes away ends the tool with 141" with scenarios {
  with_example(() => {
    process = start_command("trips")
    process.close_output()
    expect process.wait_for_exit(1m) == 141
  })
}
