// The blocks and the report with --depot, and the drives that a depot needs.
import server/scenarios { CommandResult, run_command, write_file }
import /src/depot_model
import /src/timetable { Travel, Trip }
import ./helpers/command {
  example_depot_deadheads, run_day, whole_example, with_command, with_example,
}
import ./helpers/day_files { write_day }
import ./helpers/report_lines { blocks_in, fleet_line_for, heading_for, line_for, lines_of }

test "the example's blocks from a depot" with scenarios {
  stdout = """
    Block 1: 05:50 to 07:45, 2 trips, 25 min empty
      05:50  06:00  10 min  pull-out  Garage -> Central
      06:00  06:40  40 min  trip 101  Central -> Airport
      06:40  06:50  10 min  layover   at Airport
      06:50  07:30  40 min  trip 102  Airport -> Central
      07:30  07:45  15 min  pull-in   Central -> Garage

    Block 2: 05:50 to 25:25, 4 trips, 87 min empty
      05:50  06:20   30 min  pull-out   Garage -> Harbor
      06:20  07:00   40 min  trip 201   Harbor -> College
      07:00  07:05    5 min  layover    at College
      07:05  07:25   20 min  empty run  College -> Harbor
      07:25  07:30    5 min  wait       at Harbor
      07:30  08:10   40 min  trip 202   Harbor -> College
      08:10  08:15    5 min  layover    at College
      08:15  08:27   12 min  pull-in    College -> Garage
      08:27  23:30  903 min  parked     at Garage
      23:30  23:40   10 min  pull-out   Garage -> Central
      23:40  24:20   40 min  trip N1    Central -> Airport
      24:20  24:30   10 min  layover    at Airport
      24:30  25:10   40 min  trip N2    Airport -> Central
      25:10  25:25   15 min  pull-in    Central -> Garage

    Minimum fleet: 2 buses for 6 trips, 112 min empty

    """
  with_example(() => {
    write_file("deadheads", example_depot_deadheads)
    expect run_command("{whole_example} --depot Garage --park-after 60") == CommandResult { stdout }
  })
}

test "each block pulls out and pulls in, and they're numbered by their pull-outs" with scenarios {
  rows = """
    101,Central,6:00,Airport,6:40
    102,Airport,6:50,Central,7:30
    201,Harbor,6:10,College,7:00
    202,Harbor,7:30,College,8:10
    N1,Central,23:40,Central,24:55
    """
  deadheads = """
    College,Harbor,20
    Garage,Central,10
    Central,Garage,15
    Garage,Airport,25
    Airport,Garage,25
    Garage,Harbor,30
    College,Garage,12
    """
  stdout = """
    Block 1: 05:40 to 08:22, 2 trips, 62 min empty
      05:40  06:10  30 min  pull-out   Garage -> Harbor
      06:10  07:00  50 min  trip 201   Harbor -> College
      07:00  07:05   5 min  layover    at College
      07:05  07:25  20 min  empty run  College -> Harbor
      07:25  07:30   5 min  wait       at Harbor
      07:30  08:10  40 min  trip 202   Harbor -> College
      08:10  08:22  12 min  pull-in    College -> Garage

    Block 2: 05:50 to 25:10, 3 trips, 25 min empty
      05:50  06:00   10 min  pull-out  Garage -> Central
      06:00  06:40   40 min  trip 101  Central -> Airport
      06:40  06:50   10 min  layover   at Airport
      06:50  07:30   40 min  trip 102  Airport -> Central
      07:30  07:35    5 min  layover   at Central
      07:35  23:40  965 min  wait      at Central
      23:40  24:55   75 min  trip N1   Central -> Central
      24:55  25:10   15 min  pull-in   Central -> Garage

    Minimum fleet: 2 buses for 5 trips, 87 min empty

    """
  expect run_day(rows, deadheads, layovers: "Airport,10\n", options: "--layover 5 --depot Garage")
    == CommandResult { stdout }
}

test "a bus is parked if its wait is a second too long, and there's time to" with scenarios {
  rows = """
    1,A,6:00,A,7:00
    2,A,8:05,A,9:00
    3,A,10:05:01,Far,11:00
    4,Far,12:30,A,13:30
    """
  deadheads = "Garage,A,10\nA,Garage,12\nGarage,Far,45\nFar,Garage,45"
  stdout = """
    Block 1: 05:50 to 13:42, 4 trips, 44 min empty
         05:50     06:00       10 min  pull-out  Garage -> A
         06:00     07:00       60 min  trip 1    A -> A
         07:00     07:05        5 min  layover   at A
         07:05     08:05       60 min  wait      at A
         08:05     09:00       55 min  trip 2    A -> A
         09:00     09:05        5 min  layover   at A
         09:05     09:17       12 min  pull-in   A -> Garage
         09:17  09:55:01   38 min 1 s  parked    at Garage
      09:55:01  10:05:01       10 min  pull-out  Garage -> A
      10:05:01     11:00  54 min 59 s  trip 3    A -> Far
         11:00     11:05        5 min  layover   at Far
         11:05     12:30       85 min  wait      at Far
         12:30     13:30       60 min  trip 4    Far -> A
         13:30     13:42       12 min  pull-in   A -> Garage

    Minimum fleet: 1 bus for 4 trips, 44 min empty

    """
  expect run_day(
    rows,
    deadheads,
    layovers: "Garage,30\n",
    options: "--layover 5 --depot Garage --park-after 60",
  ) == CommandResult { stdout }
}

test "of the smallest fleets, the one with the least empty driving is chosen" with scenarios {
  rows = """
    1,H,6:00,A,7:00
    2,H,6:05,B,7:05
    3,C,8:00,H,9:00
    4,D,8:10,H,9:10
    """
  deadheads = """
    A,C,5
    A,D,8
    B,C,7
    B,D,25
    Garage,H,10
    H,Garage,10
    A,Garage,20
    B,Garage,20
    Garage,C,20
    Garage,D,20
    """
  stdout = """
    Block 1: 05:50 to 09:20, 2 trips, 28 min empty
      05:50  06:00  10 min  pull-out   Garage -> H
      06:00  07:00  60 min  trip 1     H -> A
      07:00  07:08   8 min  empty run  A -> D
      07:08  08:10  62 min  wait       at D
      08:10  09:10  60 min  trip 4     D -> H
      09:10  09:20  10 min  pull-in    H -> Garage

    Block 2: 05:55 to 09:10, 2 trips, 27 min empty
      05:55  06:05  10 min  pull-out   Garage -> H
      06:05  07:05  60 min  trip 2     H -> B
      07:05  07:12   7 min  empty run  B -> C
      07:12  08:00  48 min  wait       at C
      08:00  09:00  60 min  trip 3     C -> H
      09:00  09:10  10 min  pull-in    H -> Garage

    Minimum fleet: 2 buses for 4 trips, 55 min empty

    """
  expect run_day(rows, deadheads, options: "--depot Garage") == CommandResult { stdout }
}

test "the drives that parking adds count in the choice of blocks" with scenarios {
  rows = """
    1,A,6:00,A,7:00
    2,A,6:30,B,8:30
    3,A,9:00,A,10:00
    """
  deadheads = "B,A,10\nGarage,A,15\nA,Garage,15\nB,Garage,5"
  stdout = """
    Block 1: 05:45 to 07:15, 1 trip, 30 min empty
      05:45  06:00  15 min  pull-out  Garage -> A
      06:00  07:00  60 min  trip 1    A -> A
      07:00  07:15  15 min  pull-in   A -> Garage

    Block 2: 06:15 to 10:15, 2 trips, 40 min empty
      06:15  06:30   15 min  pull-out   Garage -> A
      06:30  08:30  120 min  trip 2     A -> B
      08:30  08:40   10 min  empty run  B -> A
      08:40  09:00   20 min  wait       at A
      09:00  10:00   60 min  trip 3     A -> A
      10:00  10:15   15 min  pull-in    A -> Garage

    Minimum fleet: 2 buses for 3 trips, 70 min empty

    """
  expect run_day(rows, deadheads, options: "--depot Garage --park-after 60")
    == CommandResult { stdout }
}

test "the depot joins places that have no deadhead, and is used when it's less driving"
    with scenarios {
  rows = """
    1,A,6:00,B,7:00
    2,C,7:30,B,8:00
    3,A,9:00,C,9:30
    4,A,10:30,A,11:00
    """
  deadheads = "B,A,21\nC,A,25\nGarage,A,10\nA,Garage,10\nB,Garage,10\nGarage,C,15\nC,Garage,15"
  stdout = """
    Block 1: 05:50 to 11:10, 4 trips, 90 min empty
      05:50  06:00  10 min  pull-out   Garage -> A
      06:00  07:00  60 min  trip 1     A -> B
      07:00  07:05   5 min  layover    at B
      07:05  07:15  10 min  pull-in    B -> Garage
      07:15  07:30  15 min  pull-out   Garage -> C
      07:30  08:00  30 min  trip 2     C -> B
      08:00  08:05   5 min  layover    at B
      08:05  08:15  10 min  pull-in    B -> Garage
      08:15  08:50  35 min  parked     at Garage
      08:50  09:00  10 min  pull-out   Garage -> A
      09:00  09:30  30 min  trip 3     A -> C
      09:30  09:35   5 min  layover    at C
      09:35  10:00  25 min  empty run  C -> A
      10:00  10:30  30 min  wait       at A
      10:30  11:00  30 min  trip 4     A -> A
      11:00  11:10  10 min  pull-in    A -> Garage

    Minimum fleet: 1 bus for 4 trips, 90 min empty

    """
  expect run_day(rows, deadheads, options: "--layover 5 --depot Garage") == CommandResult { stdout }
}

test "the depot may be a terminal, and a pull-out may leave before 0:00" with scenarios {
  rows = """
    owl,A,0:10,Garage,0:50
    day,Garage,6:00,A,6:40
    late,A,24:50,Garage,25:30
    """
  deadheads = "Garage,A,20\nA,Garage,20"
  stdout = """
    Block 1: -00:10 to 25:30, 3 trips, 60 min empty
      -00:10  00:10     20 min  pull-out   Garage -> A
       00:10  00:50     40 min  trip owl   A -> Garage
       00:50  06:00    310 min  parked     at Garage
       06:00  06:40     40 min  trip day   Garage -> A
       06:40  07:00     20 min  pull-in    A -> Garage
       07:00  24:30  1,050 min  parked     at Garage
       24:30  24:50     20 min  pull-out   Garage -> A
       24:50  25:30     40 min  trip late  A -> Garage

    Minimum fleet: 1 bus for 3 trips, 60 min empty

    """
  expect run_day(rows, deadheads, options: "--depot Garage --park-after 120")
    == CommandResult { stdout }
}

test "a time from a place to itself is driven, even at the depot" with scenarios {
  rows = "1,Garage,6:00,A,6:30\n2,A,6:40,Garage,7:10\n"
  deadheads = "Garage,Garage,3\nA,A,2\nGarage,A,20\nA,Garage,20\n"
  stdout = """
    Block 1: 05:57 to 07:13, 2 trips, 8 min empty
      05:57  06:00   3 min  pull-out   Garage -> Garage
      06:00  06:30  30 min  trip 1     Garage -> A
      06:30  06:35   5 min  layover    at A
      06:35  06:37   2 min  empty run  A -> A
      06:37  06:40   3 min  wait       at A
      06:40  07:10  30 min  trip 2     A -> Garage
      07:10  07:13   3 min  pull-in    Garage -> Garage

    Minimum fleet: 1 bus for 2 trips, 8 min empty

    """
  expect run_day(rows, deadheads, options: "--layover 5 --depot Garage") == CommandResult { stdout }
}

test "with a depot, the latest trips and the longest drives are scheduled" with scenarios {
  rows = "first,A,0:00,A,0:01\nlast,A,1193046:00,A,1193046:28:15"
  deadheads = "G,A,71582788\nA,G,71582788"
  outcome = run_day(rows, deadheads, options: "--depot G --park-after {each(0, 71_582_788)}")
  expect outcome.exit_code == 0
    and outcome.stdout.starts_with(
      "Block 1: -1193046:28 to 2386092:56:15, 2 trips, 143,165,576 min empty\n"
    )
}

test "a missing drive from the depot stops the run, and only the first is named" with scenarios {
  rows = """
    301,Quay,9:00,A,9:30
    201,Harbor,6:20,College,7:00
    101,A,6:00,A,6:40
    """
  deadheads = """
    Garage,A,10
    A,Garage,10
    Harbor,Garage,5
    Garage,Harbor,
    A,Harbor,5
    A,Quay,5
    College,A,5
    """
  stderr = "blocks: no deadhead from \"Garage\" to \"Harbor\" (trip 201)\n"
  expect run_day(rows, deadheads, options: "--depot Garage")
    == CommandResult { exit_code: 1, stderr }
}

test "a missing drive to the depot comes after the warnings, which don't name the depot"
    with scenarios {
  stderr = """
    blocks: warning: no trip starts or ends at "Yard"
    blocks: warning: no trip or deadhead leads from "B" (trip 1)
    blocks: no deadhead from "B" to "Garage" (trip 1)

    """
  expect run_day("1,A,6:00,B,7:00", deadheads: "Garage,A,5\nYard,A,5", options: "--depot Garage")
    == CommandResult { exit_code: 1, stderr }
}

fn expected_depot_block(travel: Travel, number: Int, block: [Trip]) -> List<Text> {
  yard = depot_model.depot_of(travel).place
  (first, last) = (block[0], block[block.size - 1])
  start = first.start - depot_model.pull_out_time(travel, first)
  end = last.end + depot_model.pull_in_time(travel, last)
  (_, empty) = depot_model.cost_of(travel, [copy block]) else panic("the block can't be run")
  var lines = List<Text?>()
  lines.push(heading_for(number, start, end, block.size, empty))
  lines.push(line_for("pull-out", yard, start, first.from, first.start))
  for at, trip in block {
    lines.push(line_for("trip {trip.id}", trip.from, trip.start, trip.to, trip.end))
    next = block.get(at + 1) else break
    way = depot_model.connection(travel, trip, next) else panic("the block can't be run")
    leaves = depot_model.end_of_layover(travel, trip)
    lines.push(line_for("layover", trip.to, trip.end, trip.to, leaves))
    if way.is_through_depot {
      arrives = leaves + depot_model.pull_in_time(travel, trip)
      leaves_again = next.start - depot_model.pull_out_time(travel, next)
      lines.push(line_for("pull-in", trip.to, leaves, yard, arrives))
      lines.push(line_for("parked", yard, arrives, yard, leaves_again))
      lines.push(line_for("pull-out", yard, leaves_again, next.from, next.start))
    } else {
      lines.push(line_for("empty run", trip.to, leaves, next.from, leaves + way.driving))
      lines.push(line_for("wait", next.from, leaves + way.driving, next.from, next.start))
    }
  }

  lines.push(line_for("pull-in", last.to, last.end, yard, end))
  lines.filter_map(line => line)
}

// Only the choice of which trips share a bus is taken from the output.
test "any day with a depot gives the report that the model expects" (seed: u64) with scenarios {
  (day, travel) = depot_model.random_day(seed, 8)
  listed = day.trips.reversed()
  with_command(() => {
    outcome = run_command(write_day([listed], travel))
    expect outcome.exit_code == 0

    blocks = blocks_in(outcome.stdout, listed)
    expect blocks
      .map(block => {
        position = listed.find(block[0]) else panic("it's one of those listed")
        (block[0].start - depot_model.pull_out_time(travel, block[0]), block[0].start, position)
      })
      .is_sorted()

    var expected = List<Text>()
    for index, block in blocks {
      expected += expected_depot_block(travel, index + 1, block) + [""]
    }

    (buses, empty) = depot_model.least_cost_by_trying_all(travel, day.trips)
    expect lines_of(outcome.stdout) == expected + [fleet_line_for(buses, 8, empty)]
  })
}
