// One service day's trips, and the times that a bus needs between them.
import ./clock { Seconds }

// Every trip takes time, so no chain of trips can lead back to its first.
pub data Trip { id: Text, from: Text, start: Seconds, to: Text, end: Seconds } where start < end

// Other modules refer to a trip by its index in `trips`.
pub type Timetable { pub readonly trips: List<Trip> }
  claim every j in 0..@trips.size {
    every i in 0..j { @trips[i].start <= @trips[j].start }
  }

// Puts the trips in order of their start times. Those that tie stay in the order given.
pub fn Timetable.of(take trips: List<Trip>) -> Timetable {
  claim is_permutation(result.trips, old trips)

  trips.sort_by_int(trip => trip.start)
  Timetable { trips }
}

// Where every bus starts and ends its day. A bus that would wait longer than `park_after` between
// two trips goes back there, if it has the time.
pub data Depot { place: Text, park_after: Seconds? = none }

pub data Travel {
  deadheads: Map<Text, Map<Text, Seconds>> = Map(),  // by where they start, and then where they end
  layovers: Map<Text, Seconds> = Map(),
  default_layover: Seconds = 0,
  depot: Depot? = none,
}

// The pause that a bus needs after a trip that ends at this place.
pub fn Travel.layover(self, place: Str) -> Seconds { @layovers.get(place) else @default_layover }

// The time to drive empty, or none if that can't be done. Staying in one place takes no time,
// unless a time is listed for it, as for a turning loop.
pub fn Travel.deadhead(self, from: Str, to: Str) -> Seconds? {
  if @deadheads.get(from) is some(times) and times.get(to) is some(time) { return time }
  if from == to { 0 } else { none }
}
