fn names_in(text: Str) -> List<Text> {
  sheet = Sheet.of(text)
  sheet.check_columns(["place"])
  sheet.rows.map(row => sheet.name(row, "place"))
}

test "a spreadsheet's export is read" {
  text = "\u{feff}Note, Place \r\nx, Hub \r\n\r\n,\r\ny,\"Mill, North\"\r\n"
  expect names_in(text) == ["Hub", "Mill, North"]
}

test "spaces around a quoted cell are ignored, but other stray text isn't" {
  expect names_in("a, \"Place\" ,b\nx, \t\"Mill, \"\"N\"\"\" , y") == [`Mill, "N"`]
  cell = each(`Mi"ll`, `"Mill" N`, `N "Mill"`, `"Mi" "ll"`, ` "Mill`, `Mill" `)
  expect names_in("place\n{cell}") fails Mistake { line: 2, .. }
}

test "a row with nothing in it is ignored, however wide it is and wherever it stands" {
  blank = each("", "   ", "\t", "\u{a0}", ",", ",,", " , ,,,,", `""," "`)
  text = "{blank}\nplace,a,b,c,d\n{blank}\nHub,,,,\n{blank}"
  expect names_in(text) == ["Hub"]
  expect names_in("{text}\n,,,,x") fails Mistake { line: 6, .. }
}

test "two stray quotes can't join rows, in any column or in the header" {
  line_break = each("\n", "\r\n", "\r")
  expect names_in("place\n\"Hub{line_break}Mill\"") fails Mistake { line: 2, .. }
  expect names_in("place,note\nHub,\"x{line_break}Mill,y\"") fails Mistake { line: 2, .. }
  expect names_in("place,\"note{line_break}Mill,y\"") fails Mistake { line: 1, .. }
}

test "a mistake comes with its line" {
  missing = "the header has no column \"place\" (it needs place)"
  expect names_in(each("", "stop\nHub")) fails Mistake { line: 1, message: missing }
  expect names_in("place,note\n\nHub,\n ,x") fails Mistake {
    line: 4,
    message: "\"place\" is blank",
  }

  expect names_in("place,note\nHub") fails Mistake { line: 2, .. }
  expect names_in("place\nHub\n\"Mill") fails Mistake { line: 3, .. }
}

test "a heading may be repeated, unless its column is needed" {
  expect names_in("note,place,note,Note,,\na,Hub,b,c,d,e") == ["Hub"]
  expect names_in("place,Place\nHub,Mill") fails Mistake {
    line: 1,
    message: "the header has more than one column \"place\" (it needs place)",
  }
}

test "cells are read as times and as minutes" {
  sheet = Sheet.of("a,b\n25:10,5")
  row = sheet.rows[0]
  expect sheet.time(row, "a") == 90_600 and sheet.minutes(row, "b") == 300
  expect sheet.time(row, "b") fails Mistake {
    line: 2,
    message: "b \"5\" isn't a time such as 6:05, 25:10 or 25:10:30",
  }

  expect sheet.minutes(row, "a") fails Mistake {
    line: 2,
    message: "a \"25:10\" isn't a whole number from 0 to 71,582,788",
  }
}

type Mark = quote | comma | space | tab | letter

table written(mark: Mark) -> Str {
  :quote  => "\""
  :comma  => ","
  :space  => " "
  :tab    => "\t"
  :letter => "a"
}

// A slow model of a line, which doesn't use the CSV library. A comma ends a cell unless a quote is
// open. Without its outer spaces, a cell has no quotes, or is in quotes and doubles those inside.
fn model_cells(line: Str) -> List<Text>? {
  var pieces = List<Text>()
  for part in line.split(',') {
    if pieces.last() is some(last) and last.count("\"") % 2 == 1 {
      pieces[pieces.size - 1].add(",{part}")
    } else {
      pieces.push(part)
    }
  }

  var cells = List<Text>()
  for piece in pieces {
    if piece.has('"') {
      inside = try (try piece.trim().strip_prefix("\"")).strip_suffix("\"")
      if inside.replace("\"\"", "").has('"') { return none }
      cells.push(inside.replace("\"\"", "\"").trim())
    } else {
      cells.push(piece.trim())
    }
  }

  cells
}

// The claims leave out a line that isn't strict CSV.
test "every short line is split or refused as the model says" {
  var lines: List<Text> = [""]
  for _ in 0..7 {
    lines = lines.flat_map(line => Mark.all.map(mark => "{line}{written(mark)}"))
    for line in lines {
      expect (line, split_cells(line)) == (line, model_cells(line))
    }
  }
}

test "a byte order mark may stand before any kind of first line" {
  first = each("place", `"place"`, ` "place" `, " place", "\nplace", " ,\r\nplace")
  expect names_in("\u{feff}{first}\nHub") == ["Hub"]
}
