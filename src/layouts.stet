// What the three kinds of file mean, as the claims state it. This calls none of the readers.
import ./clock { Seconds }
import ./rows { Row, Sheet }
import ./timetable { Trip }

// The line of a file's first mistake, or none if it has none. `is_valid` judges the row at an
// index.
spec fn first_mistake(sheet: Sheet, columns: [Str], is_valid: fn(Int) -> Bool) -> Int? {
  if not sheet.has_columns(columns) { return sheet.header.line }
  sheet.rows[try range_list(0, sheet.rows.size).find_where(at => not is_valid(at))].line
}

// `earlier` has the trips of the files that came before this one.
pub spec fn mistake_in_trips(sheet: Sheet, earlier: [Trip]) -> Int? {
  first_mistake(
    sheet,
    ["trip", "from", "start", "to", "end"],
    at => is_valid_trip(sheet, at, earlier),
  )
}

pub spec fn is_valid_trip(sheet: Sheet, at: Int, earlier: [Trip]) -> Bool {
  row = sheet.rows.get(at) else return false
  trip = trip_in(sheet, row) else return false
  (every other in earlier { other.id != trip.id })
    and every i in 0..at { sheet.name_in(sheet.rows[i], "trip") != trip.id }
}

pub spec fn trip_in(sheet: Sheet, row: Row) -> Trip? {
  (start, end) = (try sheet.time_in(row, "start"), try sheet.time_in(row, "end"))
  if end <= start { return none }
  Trip {
    id: try sheet.name_in(row, "trip"),
    from: try sheet.name_in(row, "from"),
    start,
    to: try sheet.name_in(row, "to"),
    end,
  }
}

// Each row is one of these trips, in order, and there are no others.
pub spec fn are_trips_of(trips: [Trip], sheet: Sheet) -> Bool {
  trips.size == sheet.rows.size and every at, row in sheet.rows { trip_in(sheet, row) == trips[at] }
}

pub spec fn mistake_in_deadheads(sheet: Sheet) -> Int? {
  first_mistake(sheet, ["from", "to", "minutes"], at => is_valid_deadhead(sheet, at))
}

pub spec fn is_valid_deadhead(sheet: Sheet, at: Int) -> Bool {
  row = sheet.rows.get(at) else return false
  (some(from), some(to)) = (sheet.name_in(row, "from"), sheet.name_in(row, "to")) else return false
  (sheet.cell_in(row, "minutes") == "" or sheet.minutes_in(row, "minutes") is not none)
    and every i in 0..at { not is_about(sheet, sheet.rows[i], from, to) }
}

pub spec fn is_about(sheet: Sheet, row: Row, from: Text, to: Text) -> Bool {
  sheet.name_in(row, "from") == from and sheet.name_in(row, "to") == to
}

// Each of these rows' drives has its row's time, or none if that's blank. No other drive has one.
pub spec fn are_deadheads_of(
  deadheads: Map<Text, Map<Text, Seconds>>,
  sheet: Sheet,
  rows: [Row],
) -> Bool {
  (every row in rows {
    sheet.name_in(row, "from") is some(from)
      and sheet.name_in(row, "to") is some(to)
      and listed_time(deadheads, from, to) == sheet.minutes_in(row, "minutes")
  })
    and every from, times in deadheads {
      every to, _ in times {
        any row in rows { is_about(sheet, row, from, to) }
      }
    }
}

spec fn listed_time(deadheads: Map<Text, Map<Text, Seconds>>, from: Text, to: Text) -> Int? {
  try (try deadheads.get(from)).get(to)
}

pub spec fn mistake_in_layovers(sheet: Sheet) -> Int? {
  first_mistake(sheet, ["place", "minutes"], at => is_valid_layover(sheet, at))
}

pub spec fn is_valid_layover(sheet: Sheet, at: Int) -> Bool {
  row = sheet.rows.get(at) else return false
  place = sheet.name_in(row, "place") else return false
  sheet.minutes_in(row, "minutes") is not none
    and every i in 0..at { sheet.name_in(sheet.rows[i], "place") != place }
}

// Each of these rows' places has its row's time, and no other place has one.
pub spec fn are_layovers_of(layovers: Map<Text, Seconds>, sheet: Sheet, rows: [Row]) -> Bool {
  (every row in rows {
    sheet.name_in(row, "place") is some(place)
      and layovers.get(place) is some(time)
      and sheet.minutes_in(row, "minutes") == time
  })
    and every place, _ in layovers {
      any row in rows { sheet.name_in(row, "place") == place }
    }
}
