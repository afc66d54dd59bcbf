// The blocks and the report, without a depot.
import server/scenarios { CommandResult, run_command }
import /src/model { Day }
import /src/timetable { Trip }
import ./helpers/command { run_day, whole_example, with_command, with_example }
import ./helpers/day_files { Style, in_two_files, write_day }
import ./helpers/report_lines { blocks_in, fleet_line_for, heading_for, line_for, lines_of }

test "the example's blocks" with scenarios {
  stdout = """
    Block 1: 06:00 to 25:10, 4 trips, 0 min empty
      06:00  06:40   40 min  trip 101  Central -> Airport
      06:40  06:50   10 min  layover   at Airport
      06:50  07:30   40 min  trip 102  Airport -> Central
      07:30  07:35    5 min  layover   at Central
      07:35  23:40  965 min  wait      at Central
      23:40  24:20   40 min  trip N1   Central -> Airport
      24:20  24:30   10 min  layover   at Airport
      24:30  25:10   40 min  trip N2   Airport -> Central

    Block 2: 06:20 to 08:10, 2 trips, 20 min empty
      06:20  07:00  40 min  trip 201   Harbor -> College
      07:00  07:05   5 min  layover    at College
      07:05  07:25  20 min  empty run  College -> Harbor
      07:25  07:30   5 min  wait       at Harbor
      07:30  08:10  40 min  trip 202   Harbor -> College

    Minimum fleet: 2 buses for 6 trips, 20 min empty

    """
  with_example(() => {
    expect run_command(whole_example) == CommandResult { stdout }
  })
}

test "a bus takes the longer drive if that saves a bus" with scenarios {
  rows = """
    east,Hub,6:00,East,6:30
    west,Hub,6:05,West,6:35
    first,North,7:00,Hub,7:30
    second,South,7:05,Hub,7:35
    """
  deadheads = "East,North,5\nEast,South,20\nWest,North,10\n"
  stdout = """
    Block 1: 06:00 to 07:35, 2 trips, 20 min empty
      06:00  06:30  30 min  trip east    Hub -> East
      06:30  06:50  20 min  empty run    East -> South
      06:50  07:05  15 min  wait         at South
      07:05  07:35  30 min  trip second  South -> Hub

    Block 2: 06:05 to 07:30, 2 trips, 10 min empty
      06:05  06:35  30 min  trip west   Hub -> West
      06:35  06:45  10 min  empty run   West -> North
      06:45  07:00  15 min  wait        at North
      07:00  07:30  30 min  trip first  North -> Hub

    Minimum fleet: 2 buses for 4 trips, 30 min empty

    """
  expect run_day(rows, deadheads) == CommandResult { stdout }
}

test "a deadhead that takes time isn't driven if those of 0 minutes are enough" with scenarios {
  rows = "1,X,6:00,A,7:00\n2,X,6:00,B,7:01\n3,A,7:30,X,8:00\n4,C,7:30,X,8:00\n"
  stdout = """
    Block 1: 06:00 to 08:00, 2 trips, 0 min empty
      06:00  07:00  60 min  trip 1     X -> A
      07:00  07:00   0 min  empty run  A -> C
      07:00  07:30  30 min  wait       at C
      07:30  08:00  30 min  trip 4     C -> X

    Block 2: 06:00 to 08:00, 2 trips, 0 min empty
      06:00  07:01  61 min  trip 2     X -> B
      07:01  07:01   0 min  empty run  B -> A
      07:01  07:30  29 min  wait       at A
      07:30  08:00  30 min  trip 3     A -> X

    Minimum fleet: 2 buses for 4 trips, 0 min empty

    """
  expect run_day(rows, deadheads: "B,A,0\nA,C,0\nB,C,10\n") == CommandResult { stdout }
}

test "a deadhead of 0 minutes isn't driven if no bus has to move" with scenarios {
  rows = "1,X,6:00,A,7:00\n2,X,6:00,B,7:01\n3,A,7:30,X,8:00\n4,B,7:31,X,8:00\n"
  stdout = """
    Block 1: 06:00 to 08:00, 2 trips, 0 min empty
      06:00  07:00  60 min  trip 1  X -> A
      07:00  07:30  30 min  wait    at A
      07:30  08:00  30 min  trip 3  A -> X

    Block 2: 06:00 to 08:00, 2 trips, 0 min empty
      06:00  07:01  61 min  trip 2  X -> B
      07:01  07:31  30 min  wait    at B
      07:31  08:00  29 min  trip 4  B -> X

    Minimum fleet: 2 buses for 4 trips, 0 min empty

    """
  expect run_day(rows, deadheads: "B,A,0\nA,B,0\n") == CommandResult { stdout }
}

// What the report should say of a bus that runs these trips, and how long it drives empty.
fn expected_block(day: Day, number: Int, block: [Trip]) -> (List<Text>, Int) {
  var lines = List<Text?>(), empty = 0
  for at, trip in block {
    lines.push(line_for("trip {trip.id}", trip.from, trip.start, trip.to, trip.end))
    next = block.get(at + 1) else break
    expect day.may_follow(trip, next)
    (from, to) = (model.place_number(trip.to), model.place_number(next.from))
    leaves = trip.end + (day.layovers[from] else day.default_layover) * 1800
    arrives = leaves + (day.deadheads[from][to] else 0) * 1800
    lines.push(line_for("layover", trip.to, trip.end, trip.to, leaves))
    lines.push(line_for("empty run", trip.to, leaves, next.from, arrives))
    lines.push(line_for("wait", next.from, arrives, next.from, next.start))
    empty += arrives - leaves
  }

  heading = heading_for(number, block[0].start, block[block.size - 1].end, block.size, empty)
  ([heading] + lines.filter_map(line => line), empty)
}

// Only the choice of which trips share a bus is taken from the output.
test "any day's files give the report that the model expects" (rules: Day, seed: u64, style: Style)
    with scenarios {
  day = rules.with_random_trips(seed, 8)
  with_command(() => {
    outcome = run_command(write_day(in_two_files(day), day.travel(), style, model.Place.all))
    expect outcome.exit_code == 0

    blocks = blocks_in(outcome.stdout, day.timetable().trips)
    expect blocks.map(block => block[0].start).is_sorted()

    var expected = List<Text>(), total_empty = 0
    for index, block in blocks {
      (lines, empty) = expected_block(day, index + 1, block)
      expected += lines + [""]
      total_empty += empty
    }

    expected.push(fleet_line_for(day.fleet_by_trying_all(), 8, total_empty))
    expect lines_of(outcome.stdout) == expected
  })
}
