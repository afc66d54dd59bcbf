import ./assignment { best_assignment }
import ./depot_model
import ./matching { Link, Matching }
import ./savings { savings }
import ./timetable { Depot }

// Trips 0 and 1 end at A and B. Both can be followed at A, but trip 0 saves 600 s more driving.
fn passes(links: [(Size, Size)], take profits: List<Int>, take prices: List<Int>) -> Bool {
  var travel = Travel { depot: Depot { place: "G" } }
  travel.deadheads["G"] = Map.of_pairs([("A", 300)])
  travel.deadheads["A"] = Map.of_pairs([("G", 300)])
  travel.deadheads["B"] = Map.of_pairs([("G", 300)])
  timetable = Timetable.of([
    Trip { id: "0", from: "A", start: 0, to: "A", end: 100 },
    Trip { id: "1", from: "A", start: 0, to: "B", end: 100 },
    Trip { id: "2", from: "A", start: 1000, to: "A", end: 1100 },
  ])

  var matching = Matching.new(3)
  for (earlier, later) in links { matching.add(Link { earlier, later }) }
  is_best(
    Assignment { matching, profits, prices },
    timetable,
    travel,
    DepotDrives.of(timetable, travel),
  )
}

const bus = 6 * 300 + 1

test "the check passes the best links" { expect passes([(0, 2)], [600, 0, 0], [0, 0, bus]) }

test "the check refuses a bus too many, more driving, or a link that can't be made" {
  links: List<(Size, Size)> = each([], [(1, 2)], [(0, 1)], [(0, 2), (2, 1)])
  amounts = [-600, 0, 600, bus, bus + 600]
  expect not passes(links, [each(amounts), each(amounts), 0], [0, each(0, bus), each(amounts)])
}

test "the check passes what the search finds" (seed: u64) {
  (timetable, travel) = depot_model.random_day(seed, 40)
  drives = DepotDrives.of(timetable, travel)
  expect is_best(best_assignment(savings(timetable, travel, drives)), timetable, travel, drives)
}
