// The layouts of the three kinds of file.
import ./clock { Seconds }
import ./rows { Row, read_rows }
import ./timetable { Trip }

// The trips of one or more files, which share one set of ids.
pub type TripList { pub readonly trips: List<Trip> = [], ids: Set<Text> = Set() }

pub fn TripList.new() -> TripList { TripList {} }

pub fn TripList.read(edit self, text: Str) {
  for row in read_rows(text, ["trip", "from", "start", "to", "end"]) {
    trip = trip_in(row)
    if @ids.has(trip.id) { fail row.mistake("trip \"{trip.id}\" is listed twice") }
    @ids.add(trip.id)
    @trips.push(trip)
  }
}

fn trip_in(row: Row) -> Trip {
  (id, start, end) = (row.name("trip"), row.time("start"), row.time("end"))
  if end == start {
    fail row.mistake("trip \"{id}\" has to end later than it starts")
  }

  if end < start {
    fail row.mistake("trip \"{id}\" ends before it starts (after midnight, write 00:20 as 24:20)")
  }

  Trip { id, from: row.name("from"), start, to: row.name("to"), end }
}

// A blank time is a missing one, as in a matrix that was exported with its gaps.
pub fn read_deadheads(text: Str) -> Map<Text, Map<Text, Seconds>> {
  var deadheads = Map<Text, Map<Text, Seconds>>(), seen = Set<(Text, Text)>()
  for row in read_rows(text, ["from", "to", "minutes"]) {
    pair: (Text, Text) = (row.name("from"), row.name("to"))
    (from, to) = pair
    if seen.has(pair) { fail row.mistake("\"{from}\" to \"{to}\" is listed twice") }
    seen.add(pair)
    if not row.cell("minutes").is_empty() {
      deadheads.get_or_insert(from, Map())[to] = row.minutes("minutes")
    }
  }

  deadheads
}

pub fn read_layovers(text: Str) -> Map<Text, Seconds> {
  var layovers = Map<Text, Seconds>()
  for row in read_rows(text, ["place", "minutes"]) {
    place = row.name("place")
    if layovers.has(place) { fail row.mistake("\"{place}\" is listed twice") }
    layovers[place] = row.minutes("minutes")
  }

  layovers
}
