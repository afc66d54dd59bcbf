// What each warning says, and the order that they come in. The modules in warnings/ find the
// places.
//
// Each is about what may be a typo, but may also be meant, so none of them stops a run. One file of
// deadheads may serve several timetables, places that look alike may really differ, and a bus's day
// may really begin or end at a dead end.
import ./timetable { Timetable, Travel }
import ./warnings/dead_ends { DeadEnd, dead_ends }
import ./warnings/lookalikes { Spelling, lookalike_places }
import ./warnings/unknown_places { unknown_places }

pub table Concern | wording: LogLine {
  unknown_places  | "no trip starts or ends at"
  lookalikes      | "these look alike, but count as different places:"
  no_way_in       | "no trip or deadhead leads to"
  no_way_out      | "no trip or deadhead leads from"
}

// `names` follows the wording. It has the files' own text, so it still needs escaping.
pub data Warning { concern: Concern, names: Text }

pub fn warnings(timetable: Timetable, travel: Travel) -> List<Warning> {
  // After the other warnings comes one for each dead end, and no more.
  spec others =
    Int(not unknown_places(timetable, travel).is_empty()) + lookalike_places(timetable).size
  claim result.size == others + dead_ends(timetable, travel).size
  claim every at, dead_end in dead_ends(timetable, travel) {
    result[others + at] == about_dead_end(timetable, dead_end)
  }

  var found = List<Warning>()
  unknown = unknown_places(timetable, travel)
  if not unknown.is_empty() { found.push(about_unknown_places(unknown)) }
  found.append(lookalike_places(timetable).map(about_lookalikes))
  found.append(dead_ends(timetable, travel).map(dead_end => about_dead_end(timetable, dead_end)))
  found
}

fn about_unknown_places(places: [Text]) -> Warning {
  Warning { concern: :unknown_places, names: places.map(place => "\"{place}\"").join(", ") }
}

fn about_lookalikes(spellings: List<Spelling>) -> Warning {
  names = spellings.map(spelling => place_with_trip(spelling.place, spelling.trip)).join(", ")
  Warning { concern: :lookalikes, names }
}

fn about_dead_end(timetable: Timetable, dead_end: DeadEnd) -> Warning {
  trip = timetable.trips[dead_end.trip]
  match dead_end.side {
    :start => Warning { concern: :no_way_in, names: place_with_trip(trip.from, trip.id) }
    :end => Warning { concern: :no_way_out, names: place_with_trip(trip.to, trip.id) }
  }
}

fn place_with_trip(place: Str, trip: Str) -> Text { "\"{place}\" (trip {trip})" }
