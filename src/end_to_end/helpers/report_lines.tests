// Reads a report back, and writes the lines that a model expects. This shares no logic with the
// program's own report.
import /src/timetable { Trip }
import ./day_files { written_time }

// A report's lines, with one space between words, so that they compare however they're lined up.
pub fn lines_of(report: Str) -> List<Text> {
  report.lines().map(line => line.words().list().join(" "))
}

// Reads back which trips share a bus, and expects each of these trips to be there once.
pub fn blocks_in(report: Str, trips: [Trip]) -> List<List<Trip>> {
  var blocks = List<List<Trip>>()
  for line in lines_of(report) {
    if line.starts_with("Block") { blocks.push([]) }
    for trip in trips {
      if line.contains(" trip {trip.id} ") { blocks[blocks.size - 1].push(trip) }
    }
  }

  expect blocks.flat_map(block => block.map(trip => trip.id)).sorted()
    == trips.map(trip => trip.id).sorted()
  blocks
}

fn written_length(length: Int) -> Text {
  seconds = if length % 60 == 0 { "" } else { " {length % 60} s" }
  "{(length / 60).with_commas()} min{seconds}"
}

pub fn heading_for(number: Int, start: Int, end: Int, trip_count: Int, empty: Int) -> Text {
  span = "{written_time(start)} to {written_time(end)}"
  "Block {number}: {span}, {trip_count.with_noun("trip")}, {written_length(empty)} empty"
}

// The report's line for this, or none if it takes no time and goes nowhere.
pub fn line_for(what: Str, from: Str, start: Int, to: Str, end: Int) -> Text? {
  if start == end and from == to { return none }
  place = if what is "layover" | "wait" | "parked" { "at {from}" } else { "{from} -> {to}" }
  "{written_time(start)} {written_time(end)} {written_length(end - start)} {what} {place}"
}

pub fn fleet_line_for(buses: Int, trip_count: Int, empty: Int) -> Text {
  totals = "{trip_count.with_noun("trip")}, {written_length(empty)} empty"
  "Minimum fleet: {buses.with_noun("bus", "buses")} for {totals}"
}
