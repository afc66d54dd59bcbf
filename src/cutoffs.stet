// What one round has already looked for in vain. If nothing is left at some depth for a bus that's
// at a place by some time, then nothing is left for one that gets there later either.

// The table has a row for each depth. Its size is capped, since a day may have nearly as many
// places and depths as trips. What doesn't fit is just looked for again.
pub type Cutoffs { times: List<Int>, place_count: Size, max_size: Int }

const entries_per_trip = 4

pub fn Cutoffs.new(place_count: Size, trip_count: Size) -> Cutoffs {
  Cutoffs { times: [], place_count, max_size: entries_per_trip * trip_count }
}

pub fn Cutoffs.is_too_late(self, depth: Size, place: Size, time: Int) -> Bool {
  @times.get(depth * @place_count + place) is some(cutoff) and time >= cutoff
}

pub fn Cutoffs.mark_too_late(edit self, depth: Size, place: Size, time: Int) {
  at = depth * @place_count + place
  if at >= @max_size { return }
  @times.grow_to(at + 1, Int.max_value())
  @times[at] = min(@times[at], time)
}
