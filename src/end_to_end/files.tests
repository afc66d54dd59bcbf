// What the command makes of its files, and of mistakes in them.
import server/scenarios { CommandResult, run_command, write_file }
import ./helpers/command {
  example_deadheads, example_layovers, example_trips, run_day, whole_example, with_example,
}

test "a mistake in a file names the file and the line, and prints no blocks" with scenarios {
  with_example(() => {
    expect run_command("trips trips")
      == CommandResult { exit_code: 1, stderr: "blocks: trips:2: trip \"101\" is listed twice\n" }
    stderr = "blocks: layovers:1: the header has no column \"from\" (it needs from,to,minutes)\n"
    expect run_command("trips --deadheads layovers") == CommandResult { exit_code: 1, stderr }
  })
}

test "two stray quotes stop the run, and don't make two trips into one" with scenarios {
  message = "the line has a stray quote or carriage return (a cell can't have a line break)"
  expect run_day("1,\"A,6:00,B,7:00\n2,A\",7:00,B,8:00\n")
    == CommandResult { exit_code: 1, stderr: "blocks: trips:2: {message}\n" }
}

test "a letter that isn't UTF-8 is a mistake on its line, and hides no earlier one" with scenarios {
  latin1 = concat(["2,Caf", [u8(0xe9)], ",7:00,A,8:00\n"])
  stderr = "blocks: trips:3: the line isn't UTF-8 (save the file as CSV UTF-8)\n"
  expect run_day(concat(["1,A,6:00,B,7:00\n", latin1])) == CommandResult { exit_code: 1, stderr }
  expect run_day(concat(["1,,6:00,B,7:00\n", latin1]))
    == CommandResult { exit_code: 1, stderr: "blocks: trips:2: \"from\" is blank\n" }
}

test "a damaged file is either scheduled or refused" (position: u16, byte: u8?) with scenarios {
  var damaged = copy example_trips
  at = Int(position) % damaged.size
  if byte is some(new) { damaged[at] = new } else { damaged.truncate(at) }
  with_example(() => {
    write_file("trips", damaged)
    outcome = run_command(whole_example)
    if damaged.utf8() is none or outcome.exit_code != 0 {
      expect outcome.exit_code == 1
        and outcome.stdout == ""
        and outcome.stderr.starts_with("blocks: trips:")
    } else {
      rows = damaged.split('\n').list().count(line => line.has(':'))
      expect outcome.stdout.contains(" for {rows.with_noun("trip")}, ")
    }
  })
}

// No ASCII text is still UTF-8 with one of these in it.
type StrayByte = u8 where it >= 0x80

test "a stray byte anywhere in any file is reported with its line" (position: u16, stray: StrayByte)
    with scenarios {
  (name, contents) =
    each(("trips", example_trips), ("deadheads", example_deadheads), ("layovers", example_layovers))
  at = Int(position) % (contents.size + 1)
  line = contents[..at].count(byte => byte == '\n') + 1
  with_example(() => {
    write_file(name, concat([contents[..at], [u8(stray)], contents[at..]]))
    outcome = run_command(whole_example)
    expect outcome.exit_code == 1 and outcome.stdout == ""
    expect outcome.stderr.starts_with("blocks: {name}:{line}: ")
  })
}
