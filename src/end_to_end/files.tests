// What the command makes of its files, and of mistakes in them.
import server/scenarios { CommandResult, run_command, write_file }
import ./helpers/command {
  example_deadheads, example_layovers, example_trips, run_day, whole_example, with_command,
  with_example, write_trips,
}

test "a file with a header and no trips needs no buses" with scenarios {
  expect run_day("")
    == CommandResult { stdout: "Minimum fleet: 0 buses for 0 trips, 0 min empty\n" }
}

test "a spreadsheet's export is read, with its own columns, quotes and spaces" with scenarios {
  lines = [
    "\u{feff}Start,End,Route,From,To,Trip",
    `06:40:00,07:10:00,12, Hub ,"Mill, North",8`,
    ",,,,,",
    `6:00,6:30,12, "Mill, North" ,Hub,7`,
  ]

  stdout = """
    Block 1: 06:00 to 07:10, 2 trips, 0 min empty
      06:00  06:30  30 min  trip 7  Mill, North -> Hub
      06:30  06:40  10 min  wait    at Hub
      06:40  07:10  30 min  trip 8  Hub -> Mill, North

    Minimum fleet: 1 bus for 2 trips, 0 min empty

    """
  with_command(() => {
    write_file("trips", lines.join("\r\n"))
    expect run_command("trips") == CommandResult { stdout }
  })
}

test "a mistake in a file names the file and the line, and prints no blocks" with scenarios {
  with_example(() => {
    expect run_command("trips trips")
      == CommandResult { exit_code: 1, stderr: "blocks: trips:2: trip \"101\" is listed twice\n" }
    stderr = "blocks: layovers:1: the header has no column \"from\" (it needs from,to,minutes)\n"
    expect run_command("trips --deadheads layovers") == CommandResult { exit_code: 1, stderr }
  })
}

test "a mistake in the last trip file comes before one in the deadheads" with scenarios {
  stderr = "blocks: back.csv:3: trip \"1\" is listed twice\n"
  with_command(() => {
    write_trips("out.csv", "1,A,6:00,B,6:30\n")
    write_trips("back.csv", "2,B,6:40,A,7:10\n1,A,7:20,B,7:50\n")
    write_file("deadheads.csv", "from,to,minutes\nB,A,soon\n")
    expect run_command("out.csv back.csv --deadheads deadheads.csv")
      == CommandResult { exit_code: 1, stderr }
  })
}

test "a trip that wraps around midnight is a mistake, which says what to write" with scenarios {
  message = "trip \"N1\" ends before it starts (after midnight, write 00:20 as 24:20)"
  expect run_day("N1,A,23:50,A,0:20\n")
    == CommandResult { exit_code: 1, stderr: "blocks: trips:2: {message}\n" }
}

test "two stray quotes stop the run, and don't make two trips into one" with scenarios {
  message = "the line has a stray quote or carriage return (a cell can't have a line break)"
  expect run_day("1,\"A,6:00,B,7:00\n2,A\",7:00,B,8:00\n")
    == CommandResult { exit_code: 1, stderr: "blocks: trips:2: {message}\n" }
}

test "a letter that isn't UTF-8 is a mistake on its line, and hides no earlier one" with scenarios {
  latin1 = concat(["2,Caf", [u8(0xe9)], ",7:00,A,8:00\n"])
  stderr = "blocks: trips:3: the line isn't UTF-8 (save the file as CSV UTF-8)\n"
  expect run_day(concat(["1,A,6:00,B,7:00\n", latin1])) == CommandResult { exit_code: 1, stderr }
  expect run_day(concat(["1,,6:00,B,7:00\n", latin1]))
    == CommandResult { exit_code: 1, stderr: "blocks: trips:2: \"from\" is blank\n" }
}

test "a damaged file is either scheduled or refused" (position: u16, byte: u8?) with scenarios {
  var damaged = copy example_trips
  at = Int(position) % damaged.size
  if byte is some(new) { damaged[at] = new } else { damaged.truncate(at) }
  with_example(() => {
    write_file("trips", damaged)
    outcome = run_command(whole_example)
    if damaged.utf8() is none or outcome.exit_code != 0 {
      expect outcome.exit_code == 1
        and outcome.stdout == ""
        and outcome.stderr.starts_with("blocks: trips:")
    } else {
      rows = damaged.split('\n').list().count(line => line.has(':'))
      expect outcome.stdout.contains(" for {rows.with_noun("trip")}, ")
    }
  })
}

// No ASCII text is still UTF-8 with one of these in it.
type StrayByte = u8 where it >= 0x80

test "a stray byte anywhere in any file is reported with its line" (position: u16, stray: StrayByte)
    with scenarios {
  (name, contents) =
    each(("trips", example_trips), ("deadheads", example_deadheads), ("layovers", example_layovers))
  at = Int(position) % (contents.size + 1)
  line = contents[..at].count(byte => byte == '\n') + 1
  with_example(() => {
    write_file(name, concat([contents[..at], [u8(stray)], contents[at..]]))
    outcome = run_command(whole_example)
    expect outcome.exit_code == 1 and outcome.stdout == ""
    expect outcome.stderr.starts_with("blocks: {name}:{line}: ")
  })
}
