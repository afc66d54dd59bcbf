// Finds the places that a reader would take for one. No bus can connect them without a deadhead,
// and the report wouldn't show why.
import unicode
import ../timetable { Timetable }

// A way of writing a place, and the id of the earliest trip that uses it.
pub data Spelling { place: Text, trip: Text }

// Each group has the spellings that look the same, in the order of their earliest trips.
pub fn lookalike_places(timetable: Timetable) -> List<List<Spelling>> {
  var seen = Set<Text>(), spellings = List<Spelling>()
  for trip in timetable.trips {
    for place in [trip.from[..], trip.to[..]] {
      if seen.has(place) { continue }
      seen.add(place)
      spellings.push(Spelling { place, trip: trip.id })
    }
  }

  spellings.group_by(spelling => look_of(spelling.place)).values().filter(group => group.size > 1)
}

// A name without its case, its spaces, its invisible characters or the way its accents are stored.
fn look_of(name: Str) -> Text {
  var visible = ""
  for char in name.chars {
    if not is_invisible(char) { visible.push_char(char) }
  }

  with_plain_i(unicode.name_key(visible))
}

fn is_invisible(char: Char) -> Bool {
  char.is_space() or unicode.category(char) is :control or unicode.is_default_ignorable(char)
}

const dot_above: Char = '\u{307}'

// Turkish pairs i with İ, and ı with I. A name's key keeps ı, and has İ as an i with a dot above.
// This makes both of them a plain i, with any other accents that they have.
fn with_plain_i(key: Str) -> Text {
  var plain = "", is_above_i = false
  for char in unicode.nfd(key.replace("ı", "i")).chars {
    if is_above_i and char == dot_above { continue }
    plain.push_char(char)
    is_above_i = char == 'i' or (is_above_i and is_stored_before_dot(char))
  }

  plain
}

// NFD puts some accents, such as those below a letter, between it and its dot.
fn is_stored_before_dot(char: Char) -> Bool {
  not unicode.nfd("{dot_above}{char}").starts_with("{dot_above}")
}
