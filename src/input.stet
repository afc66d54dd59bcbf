// Reads the three kinds of file. Each reader accepts just the files that layouts.stet calls valid,
// and gives the line of the first mistake in any other.
import ./clock { Seconds }
import ./layouts
import ./rows { Mistake, Row, Sheet }
import ./timetable { Trip }

// The trips of one or more files, which share one set of ids.
pub type TripList { pub readonly trips: List<Trip> = [], ids: Set<Text> = Set() }
  claim every trip in @trips { @ids.has(trip.id) }
  claim every id in @ids {
    any trip in @trips { trip.id == id }
  }

  // No two trips share an id.
  claim every j in 0..@trips.size {
    every i in 0..j { @trips[i].id != @trips[j].id }
  }

pub fn TripList.new() -> TripList { TripList {} }

pub fn TripList.read(edit self, sheet: Sheet) {
  spec mistake = layouts.mistake_in_trips(sheet, old @trips)
  claim if fails Mistake { line, .. } { mistake == line } else { mistake is none }
  claim (old @trips).is_prefix_of(@trips)
  claim if succeeds { layouts.are_trips_of(@trips[old @trips.size..], sheet) }

  sheet.check_columns(["trip", "from", "start", "to", "end"])
  for at, row in sheet.rows {
    invariant every i in 0..at { layouts.is_valid_trip(sheet, i, old @trips) }
    invariant (old @trips).is_prefix_of(@trips) and @trips.size == old @trips.size + at
    invariant every i in 0..at {
      layouts.trip_in(sheet, sheet.rows[i]) == @trips[old @trips.size + i]
    }

    trip = read_trip(sheet, row)
    if @ids.has(trip.id) { fail row.mistake("trip \"{trip.id}\" is listed twice") }
    @ids.add(trip.id)
    @trips.push(trip)
  }
}

fn read_trip(sheet: Sheet, row: Row) -> Trip {
  proved require sheet.has_columns(["trip", "from", "start", "to", "end"])
  claim if succeeds {
    layouts.trip_in(sheet, row) == result
  } else {
    layouts.trip_in(sheet, row) is none
  }

  claim if fails Mistake { line, .. } { line == row.line }

  (id, start, end) = (sheet.name(row, "trip"), sheet.time(row, "start"), sheet.time(row, "end"))
  if end == start {
    fail row.mistake("trip \"{id}\" has to end later than it starts")
  }

  if end < start {
    fail row.mistake("trip \"{id}\" ends before it starts (after midnight, write 00:20 as 24:20)")
  }

  Trip { id, from: sheet.name(row, "from"), start, to: sheet.name(row, "to"), end }
}

// A blank time is a missing one, as in a matrix that was exported with its gaps.
pub fn read_deadheads(sheet: Sheet) -> Map<Text, Map<Text, Seconds>> {
  spec mistake = layouts.mistake_in_deadheads(sheet)
  claim if fails Mistake { line, .. } { mistake == line } else { mistake is none }
  claim if succeeds { layouts.are_deadheads_of(result, sheet, sheet.rows) }

  sheet.check_columns(["from", "to", "minutes"])
  var deadheads = Map<Text, Map<Text, Seconds>>(), seen = Set<(Text, Text)>()
  for at, row in sheet.rows {
    invariant every i in 0..at { layouts.is_valid_deadhead(sheet, i) }
    invariant layouts.are_deadheads_of(deadheads, sheet, sheet.rows[..at])
    invariant every from: Text {
      every to: Text {
        seen.has((from, to)) == any i in 0..at { layouts.is_about(sheet, sheet.rows[i], from, to) }
      }
    }

    pair: (Text, Text) = (sheet.name(row, "from"), sheet.name(row, "to"))
    (from, to) = pair
    if seen.has(pair) { fail row.mistake("\"{from}\" to \"{to}\" is listed twice") }
    seen.add(pair)
    if not sheet.cell(row, "minutes").is_empty() {
      deadheads.get_or_insert(from, Map())[to] = sheet.minutes(row, "minutes")
    }
  }

  deadheads
}

pub fn read_layovers(sheet: Sheet) -> Map<Text, Seconds> {
  spec mistake = layouts.mistake_in_layovers(sheet)
  claim if fails Mistake { line, .. } { mistake == line } else { mistake is none }
  claim if succeeds { layouts.are_layovers_of(result, sheet, sheet.rows) }

  sheet.check_columns(["place", "minutes"])
  var layovers = Map<Text, Seconds>()
  for at, row in sheet.rows {
    invariant every i in 0..at { layouts.is_valid_layover(sheet, i) }
    invariant layouts.are_layovers_of(layovers, sheet, sheet.rows[..at])

    place = sheet.name(row, "place")
    if layovers.has(place) { fail row.mistake("\"{place}\" is listed twice") }
    layovers[place] = sheet.minutes(row, "minutes")
  }

  layovers
}
