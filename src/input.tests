import ./rows { Mistake }

fn trips_in(files: [Str]) -> List<Trip> {
  var list = TripList.new()
  for rows in files { list.read(Sheet.of("trip,from,start,to,end\n{rows}")) }
  list.trips
}

fn deadheads_in(rows: Str) -> Map<Text, Map<Text, Seconds>> {
  read_deadheads(Sheet.of("from,to,minutes\n{rows}"))
}

fn layovers_in(rows: Str) -> Map<Text, Seconds> { read_layovers(Sheet.of("place,minutes\n{rows}")) }

test "the trips of several files are put together" {
  expect trips_in(["1,Hub,6:00,Mill,6:30", "", "2,Mill,24:50,Hub,25:10"]) == [
    Trip { id: "1", from: "Hub", start: 21_600, to: "Mill", end: 23_400 },
    Trip { id: "2", from: "Mill", start: 89_400, to: "Hub", end: 90_600 },
  ]
}

test "a trip that wraps around midnight is refused, and so is one that takes no time" {
  wraps = "trip \"1\" ends before it starts (after midnight, write 00:20 as 24:20)"
  expect trips_in(["1,A,23:50,B,00:20"]) fails Mistake { line: 2, message: wraps }
  instant = "trip \"1\" has to end later than it starts"
  expect trips_in(["1,A,6:00,B,6:00"]) fails Mistake { line: 2, message: instant }
}

test "every cell of a trip is needed" {
  row = each(",A,6:00,B,7:00", "1,,6:00,B,7:00", "1,A,,B,7:00", "1,A,6:00,,7:00", "1,A,6:00,B,")
  expect trips_in([row]) fails Mistake { line: 2, .. }
}

test "the mistake that's reported is the first in the file" {
  mistakes = ["1,A,6:0,B,7:00", "2,A", "3,\"A,6:00,B,7:00", "4,A,7:00,B,6:00"]
  expect trips_in(["{each(mistakes)}\n{each(mistakes)}"]) fails Mistake { line: 2, .. }
}

test "nothing may be listed twice" {
  expect trips_in(["1,A,6:00,B,7:00", "1,B,8:00,A,9:00"]) fails Mistake {
    line: 2,
    message: "trip \"1\" is listed twice",
  }

  expect deadheads_in("A,B,{each("", "5")}\nA,B,6") fails Mistake {
    line: 3,
    message: "\"A\" to \"B\" is listed twice",
  }

  expect layovers_in("A,5\nA,6") fails Mistake { line: 3, message: "\"A\" is listed twice" }
}

test "a blank deadhead is missing, and isn't 0" {
  deadheads = deadheads_in("A,B,5\nB,A,\nA,C,0")
  expect deadheads.keys() == ["A"]
  expect deadheads["A"] == Map.of_pairs([("B", 300), ("C", 0)])
  expect deadheads_in("A,B,-5") fails Mistake { line: 2, .. }
}

test "a layover needs its minutes" {
  expect layovers_in("A,5") == Map.of_pairs([("A", 300)])
  expect layovers_in("A,") fails Mistake { line: 2, .. }
}
