// Writes a generated day's files.
import server/scenarios { write_file }
import /src/model { Day }
import /src/timetable { Travel, Trip }

// The ways in which people and programs write the same table.
pub data Style {
  is_quoted: Bool = false,
  has_spaces: Bool = false,
  has_notes: Bool = false,
  is_reversed: Bool = false,
  is_from_excel: Bool = false,
}

fn Style.write(self, header: List<Text>, rows: [List<Text>]) -> Text {
  var text = if @is_from_excel { "\u{feff}" } else { "" }
  for row in [header] + rows {
    var cells = copy row
    if @has_notes { cells = ["note"] + cells + ["note"] }
    if @is_reversed { cells.reverse() }
    if @is_quoted { cells = cells.map(cell => "\"{cell}\"") }
    if @has_spaces { cells = cells.map(cell => " {cell} ") }
    text.add(cells.join(",") + if @is_from_excel { "\r\n,,\r\n" } else { "\n" })
  }

  text
}

// A time as a file or the report has it, such as 06:05, 25:10:30 or -00:10.
pub fn written_time(time: Int) -> Text {
  (sign, size) = (if time < 0 { "-" } else { "" }, time.abs())
  seconds = if size % 60 == 0 { "" } else { ":{(size % 60).zero_pad(2)}" }
  "{sign}{(size / 3600).zero_pad(2)}:{(size / 60 % 60).zero_pad(2)}{seconds}"
}

fn trip_row(trip: Trip) -> List<Text> {
  [trip.id, trip.from, written_time(trip.start), trip.to, written_time(trip.end)]
}

// The day's trips, shared between two files that list the latest first.
pub fn in_two_files(day: Day) -> List<List<Trip>> {
  var files = List.filled(2, List<Trip>())
  for at, trip in day.timetable().trips.reversed() { files[at % 2].push(trip) }
  files
}

// Writes the files "trips1", "trips2" and so on, "deadheads" and "layovers", and returns the whole
// command line. A pair of `places` that has no deadhead gets a row with blank minutes.
pub fn write_day(
  trip_files: [List<Trip>],
  travel: Travel,
  style: Style = Style {},
  places: [model.Place] = [],
) -> Text {
  var arguments = ""
  for at, trips in trip_files {
    name = "trips{at + 1}"
    write_file(name, style.write(["Trip", "From", "Start", "To", "End"], trips.map(trip_row)))
    arguments.add("{name} ")
  }

  var minutes = Map<(Text, Text), Text>()
  for from in places {
    for to in places { minutes[(from.name, to.name)] = "" }
  }

  for from, times in travel.deadheads {
    for to, time in times { minutes[(from, to)] = "{time / 60}" }
  }

  var drives = List<List<Text>>(), pauses = List<List<Text>>()
  for (from, to), cell in minutes { drives.push([from, to, cell]) }
  for place, time in travel.layovers { pauses.push([place, "{time / 60}"]) }
  write_file("deadheads", style.write(["from", "to", "minutes"], drives))
  write_file("layovers", style.write(["place", "minutes"], pauses))

  arguments.add("--deadheads deadheads --layovers layovers --layover {travel.default_layover / 60}")
  if travel.depot is some(depot) {
    arguments.add(" --depot {depot.place}")
    if depot.park_after is some(time) { arguments.add(" --park-after {time / 60}") }
  }

  arguments
}
