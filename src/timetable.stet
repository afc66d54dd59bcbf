// One service day's trips, and the times that a bus needs between them.
import unicode
import ./clock { Seconds }

// Every trip takes time, so no chain of trips can lead back to its first.
pub data Trip { id: Text, from: Text, start: Seconds, to: Text, end: Seconds } where start < end

// Other modules refer to a trip by its index in `trips`.
pub type Timetable { pub readonly trips: List<Trip> }
  claim every j in 0..@trips.size {
    every i in 0..j { @trips[i].start <= @trips[j].start }
  }

// Puts the trips in order of their start times. Those that tie stay in the order given.
pub fn Timetable.of(take trips: List<Trip>) -> Timetable {
  claim is_permutation(result.trips, old trips)

  trips.sort_by_int(trip => trip.start)
  Timetable { trips }
}

// A way of writing a place, and the id of the earliest trip that uses it.
pub data Spelling { place: Text, trip: Text }

// The groups of places that a reader would take for one. No bus can connect them without a
// deadhead, and the report wouldn't show why.
pub fn Timetable.lookalike_places(self) -> List<List<Spelling>> {
  var seen = Set<Text>(), spellings = List<Spelling>()
  for trip in @trips {
    for place in [trip.from[..], trip.to[..]] {
      if seen.has(place) { continue }
      seen.add(place)
      spellings.push(Spelling { place, trip: trip.id })
    }
  }

  spellings.group_by(spelling => look_of(spelling.place)).values().filter(group => group.size > 1)
}

// A name without its case, its spaces, its invisible characters or the way its accents are stored.
fn look_of(name: Str) -> Text {
  var visible = ""
  for char in name.chars {
    if not is_blank(char) { visible.push_char(char) }
  }

  with_plain_i(unicode.name_key(visible))
}

fn is_blank(char: Char) -> Bool {
  char.is_space() or unicode.category(char) is :control or unicode.is_default_ignorable(char)
}

const dot_above: Char = '\u{307}'

// Turkish pairs i with İ, and ı with I. A name's key keeps ı, and has İ as an i with a dot above.
// This makes both of them a plain i, with any other accents that they have.
fn with_plain_i(key: Str) -> Text {
  var plain = "", is_above_i = false
  for char in unicode.nfd(key.replace("ı", "i")).chars {
    if is_above_i and char == dot_above { continue }
    plain.push_char(char)
    is_above_i = char == 'i' or (is_above_i and is_stored_before_dot(char))
  }

  plain
}

// NFD puts some accents, such as those below a letter, between it and its dot.
fn is_stored_before_dot(char: Char) -> Bool {
  not unicode.nfd("{dot_above}{char}").starts_with("{dot_above}")
}

// Where every bus starts and ends its day. A bus that would wait longer than `park_after` between
// two trips goes back there, if it has the time.
pub data Depot { place: Text, park_after: Seconds? = none }

pub data Travel {
  deadheads: Map<Text, Map<Text, Seconds>> = Map(),  // by where they start, and then where they end
  layovers: Map<Text, Seconds> = Map(),
  default_layover: Seconds = 0,
  depot: Depot? = none,
}

// The pause that a bus needs after a trip that ends at this place.
pub fn Travel.layover(self, place: Str) -> Seconds { @layovers.get(place) else @default_layover }

// The time to drive empty, or none if that can't be done. Staying in one place takes no time,
// unless a time is listed for it, as for a turning loop.
pub fn Travel.deadhead(self, from: Str, to: Str) -> Seconds? {
  if @deadheads.get(from) is some(times) and times.get(to) is some(time) { return time }
  if from == to { 0 } else { none }
}

// The places that have a layover or a deadhead, but where no trip starts or ends, apart from the
// depot. One may be misspelled, which would cost a bus or cut a layover short.
pub fn Travel.unknown_places(self, timetable: Timetable) -> List<Text> {
  var named = Set.of(@layovers.keys())
  for from, times in @deadheads {
    named.add(from)
    named.extend(times.keys())
  }

  for trip in timetable.trips {
    _ = named.swap_remove(trip.from)
    _ = named.swap_remove(trip.to)
  }

  if @depot is some(depot) { _ = named.swap_remove(depot.place) }
  named.keys().sorted()
}
