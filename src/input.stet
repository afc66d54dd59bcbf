// The layouts of the three kinds of file.
import ./clock { Seconds }
import ./rows { Row, Sheet }
import ./timetable { Trip }

// The trips of one or more files, which share one set of ids.
pub type TripList { pub readonly trips: List<Trip> = [], ids: Set<Text> = Set() }

pub fn TripList.new() -> TripList { TripList {} }

pub fn TripList.read(edit self, sheet: Sheet) {
  sheet.check_columns(["trip", "from", "start", "to", "end"])
  for row in sheet.rows {
    trip = trip_in(sheet, row)
    if @ids.has(trip.id) { fail row.mistake("trip \"{trip.id}\" is listed twice") }
    @ids.add(trip.id)
    @trips.push(trip)
  }
}

fn trip_in(sheet: Sheet, row: Row) -> Trip {
  (id, start, end) = (sheet.name(row, "trip"), sheet.time(row, "start"), sheet.time(row, "end"))
  if end == start {
    fail row.mistake("trip \"{id}\" has to end later than it starts")
  }

  if end < start {
    fail row.mistake("trip \"{id}\" ends before it starts (after midnight, write 00:20 as 24:20)")
  }

  Trip { id, from: sheet.name(row, "from"), start, to: sheet.name(row, "to"), end }
}

// A blank time is a missing one, as in a matrix that was exported with its gaps.
pub fn read_deadheads(sheet: Sheet) -> Map<Text, Map<Text, Seconds>> {
  sheet.check_columns(["from", "to", "minutes"])
  var deadheads = Map<Text, Map<Text, Seconds>>(), seen = Set<(Text, Text)>()
  for row in sheet.rows {
    pair: (Text, Text) = (sheet.name(row, "from"), sheet.name(row, "to"))
    (from, to) = pair
    if seen.has(pair) { fail row.mistake("\"{from}\" to \"{to}\" is listed twice") }
    seen.add(pair)
    if not sheet.cell(row, "minutes").is_empty() {
      deadheads.get_or_insert(from, Map())[to] = sheet.minutes(row, "minutes")
    }
  }

  deadheads
}

pub fn read_layovers(sheet: Sheet) -> Map<Text, Seconds> {
  sheet.check_columns(["place", "minutes"])
  var layovers = Map<Text, Seconds>()
  for row in sheet.rows {
    place = sheet.name(row, "place")
    if layovers.has(place) { fail row.mistake("\"{place}\" is listed twice") }
    layovers[place] = sheet.minutes(row, "minutes")
  }

  layovers
}
