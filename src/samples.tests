// Short ways to write a test's trips and deadheads.
import ./clock { Seconds }
import ./timetable { Trip }

// A trip of half an hour, which starts on the hour.
pub fn trip(id: Str, from: Str, hour: u8, to: Str) -> Trip {
  Trip { id, from, start: Int(hour) * 3600, to, end: Int(hour) * 3600 + 1800 }
}

// A deadhead of 0 minutes from the first place of each pair to the second.
pub fn zero_minute_deadheads(pairs: [(Str, Str)]) -> Map<Text, Map<Text, Seconds>> {
  var deadheads = Map<Text, Map<Text, Seconds>>()
  for (from, to) in pairs { deadheads.get_or_insert(from, Map())[to] = 0 }
  deadheads
}
