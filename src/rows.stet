// Reads CSV as a spreadsheet writes it, and says on which line each mistake is.
import csv
import unicode
import ./clock { Seconds }

pub data Mistake { line: Size, message: Text }

// The cells of the columns that were asked for, without the spaces around them.
pub type Row { line: Size, cells: Map<Text, Text> }

// Columns are found by their headings, in any order or case, and other columns are ignored.
pub fn read_rows(text: Str, columns: [Str]) -> List<Row> {
  lines = filled_lines(text)
  header = lines.first() else Line { number: 1, cells: [] }
  headings = header.cells.map(cell => cell.lower_ascii())
  for column in columns {
    count = headings.count(heading => heading == column)
    if count != 1 {
      problem = if count == 0 { "no" } else { "more than one" }
      fail Mistake {
        line: header.number,
        message: "the header has {problem} column \"{column}\" (it needs {columns.join(",")})",
      }
    }
  }

  var rows = List<Row>()
  for line in lines[1..] {
    if line.cells.size != headings.size {
      message = "a row has a different number of cells than the header"
      fail Mistake { line: line.number, message }
    }

    var cells = Map<Text, Text>()
    for column in columns {
      cells[column] = line.cells[headings.find(column) else panic("the header has every column")]
    }

    rows.push(Row { line: line.number, cells })
  }

  rows
}

type Line { number: Size, cells: List<Text> }

// Each line is split by itself. CSV lets a quoted cell run over several lines, but then two stray
// quotes would swallow the rows between them, and nothing could tell that from a long note.
fn filled_lines(text: Str) -> List<Line> {
  var lines = List<Line>()
  for index, line in text.lines() {
    cells = split_cells(line) else fail Mistake { line: index + 1, message: not_csv }
    if not cells.all(cell => cell.is_empty()) { lines.push(Line { number: index + 1, cells }) }
  }

  lines
}

const not_csv = "the line has a stray quote or carriage return (a cell can't have a line break)"

// A line's cells without the spaces around them, or none if it isn't CSV.
fn split_cells(line: Str) -> List<Text>? {
  if line.has('\r') { return none }  // Some programs end a line with this alone.
  rows = csv.rows(line, ',') catch _ {
    // Strict CSV has no spaces around a quoted cell.
    mended = csv.repair(line, ',', csv.Leniency { trim_around_quotes: true })
    csv.rows(mended, ',') catch _ { return none }
  }

  cells = rows.first() else return []
  cells.map(cell => copy unicode.trim(cell))
}

pub fn Row.mistake(self, message: Str) -> Mistake { Mistake { line: @line, message } }

pub fn Row.cell(self, column: Str) -> Str {
  @cells.get(column) else panic("the column wasn't asked for")
}

pub fn Row.name(self, column: Str) -> Str {
  if @cell(column).is_empty() { fail @mistake("\"{column}\" is blank") }
  @cell(column)
}

pub fn Row.time(self, column: Str) -> Seconds {
  clock.parse_time(@cell(column))
    else fail @mistake("{column} \"{@cell(column)}\" isn't a time such as 6:05, 25:10 or 25:10:30")
}

pub fn Row.minutes(self, column: Str) -> Seconds {
  clock.parse_minutes(@cell(column)) else fail @mistake(
    "{column} \"{@cell(column)}\" isn't a whole number from 0 to {clock.max_minutes.with_commas()}"
  )
}
