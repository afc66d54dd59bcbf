import random
import ../samples { trip }

test "places look alike only if no letter, accent or digit tells them apart" {
  places: List<Text> = ["Bay 1", "Bay 2", "Cafe", "Caf\u{e9}", "bay 1", "Bay 1", "BAY 1"]
  trips = List.filled_by(places.size, at => trip("{at}", "A", u8(at), places[at]))
  expect lookalike_places(Timetable.of(trips)) == [
    [
      Spelling { place: "Bay 1", trip: "0" },
      Spelling { place: "bay 1", trip: "4" },
      Spelling { place: "BAY 1", trip: "6" },
    ],
  ]
}

fn get_a_warning(from: Str, to: Str) -> Bool {
  not lookalike_places(Timetable.of([trip("1", from, 0, to)])).is_empty()
}

// Each row has the ways to write one letter or sign, which a reader can tell from any other row's.
const letters: List<List<Text>> = [
  ["i", "I", "ı", "İ", "I\u{307}", "i\u{307}", "ı\u{307}", "İ\u{307}"],
  ["í", "Í", "i\u{301}", "ı\u{301}", "İ\u{301}", "i\u{307}\u{301}"],
  ["ị", "Ị", "ı\u{323}", "İ\u{323}", "I\u{323}\u{307}", "I\u{307}\u{323}"],
  ["ï", "Ï", "I\u{308}"],
  ["n", "N"],
  ["ñ", "Ñ", "n\u{303}", "N\u{303}"],
  ["z", "Z"],
  ["ż", "Ż", "z\u{307}"],
  ["ệ", "Ệ", "e\u{323}\u{302}", "e\u{302}\u{323}", "ê\u{323}"],
  ["ß", "ẞ", "ss", "SS"],
  ["σ", "ς", "Σ"],
  ["가", "\u{1100}\u{1161}"],
  ["1"],
  ["2"],
  ["-"],
  ["/"],
  ["."],
]

// Spaces, control characters and invisible ones.
const blanks =
  " \t\u{a0}\u{2028}\u{3000}\u{0}\u{1b}\u{7f}\u{9f}\u{ad}\u{200b}\u{200e}\u{fe0f}\u{feff}"

// Writes each of these rows' letters in one of its ways, with blanks anywhere.
fn random_spelling(edit rng: random.Rng, name: [Int]) -> Text {
  var chars = name.flat_map(row => letters[row][rng.below(letters[row].size)].char_list())
  for _ in 0..rng.below(4) {
    chars.insert(rng.below(chars.size + 1), blanks.char_list()[rng.below(blanks.char_count())])
  }

  chars.map(char => "{char}").join("")
}

test "two spellings get a warning exactly if they have the same letters and signs" (seed: u64) {
  var rng = random.new(seed)
  for _ in 0..20 {
    name = List.filled_by(1 + rng.below(4), _ => rng.below(letters.size))
    var other = copy name
    if rng.below(2) == 0 { other[rng.below(name.size)] = rng.below(letters.size) }

    (first, second) = (random_spelling(edit rng, name), random_spelling(edit rng, other))
    expect get_a_warning(first, second) == (name == other and first != second)
  }
}

test "every letter that has a case looks like its other cases, however its accents are stored" {
  for code in unicode.case_pairs() {
    name = "{Char.of(u32(code)) else panic("not a character")}"
    for cased in [name[..], unicode.lower(name)[..], unicode.upper(name)[..]] {
      for other in [unicode.nfc(cased), unicode.nfd(cased)] {
        expect get_a_warning(name, other) == (name != other)
      }
    }
  }
}

test "other accents and punctuation tell names apart" {
  expect not get_a_warning("Pena", "Peña")
  expect not get_a_warning("Bay 1", "Bay-1")
  expect not get_a_warning("Gizycko", "Giżycko")
}

// A Greek iota subscript counts as an iota that comes after all of its letter's accents.
test "an accent after a space counts as being on the letter before that" {
  expect get_a_warning("n \u{303}", "ñ")
  expect get_a_warning("ᾳ \u{301}", "ᾴ")
  expect not get_a_warning("ᾳ \u{301}", "αί")
}
