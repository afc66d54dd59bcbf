// Reads CSV as a spreadsheet writes it, and says on which line each mistake is.
import csv
import system
import unicode
import ./clock { Seconds, minutes_in, time_in }

pub data Mistake { line: Size, message: Text }

// A line that has something in it. `cells` is none if it isn't UTF-8, or isn't CSV.
pub data Row { line: Size, cells: List<Text>?, is_utf8: Bool = true }

// A file's rows. One is only refused when its cells are asked for, so mistakes come in line order.
pub data Sheet { header: Row, rows: List<Row> }

pub fn Sheet.of(bytes: [u8]) -> Sheet {
  // The header is the first line that has something in it, and the rows are the others.
  claim are_rows_of([result.header] + result.rows, bytes.lines())
    or (are_rows_of([], bytes.lines())
      and result == Sheet { header: Row { line: 1, cells: [] }, rows: [] })

  var rows = filled_rows(bytes)
  header = if rows.is_empty() { Row { line: 1, cells: [] } } else { rows.remove(0) }
  Sheet { header, rows }
}

// There's one row for each of these lines that isn't blank, in order, with its number and its
// cells.
spec fn are_rows_of(rows: [Row], lines: [[u8]]) -> Bool {
  (every row in rows {
    1 <= row.line <= lines.size
      and row.cells == cells_of(lines[row.line - 1])
      and not is_blank(row.cells)
  })
    and (every at in 1..rows.size { rows[at - 1].line < rows[at].line })
    and every index, line in lines {
      is_blank(cells_of(line)) or any row in rows { row.line == index + 1 }
    }
}

spec fn is_blank(cells: List<Text>?) -> Bool {
  cells is some(found) and every cell in found { cell == "" }
}

// Each line is split by itself. CSV lets a quoted cell run over several lines, but then two stray
// quotes would swallow the rows between them, and nothing could tell that from a long note.
fn filled_rows(bytes: [u8]) -> List<Row> {
  claim are_rows_of(result, bytes.lines())

  var rows = List<Row>()
  for index, line in bytes.lines() {
    cells = cells_of(line)
    if cells is some(found) and found.all(cell => cell.is_empty()) { continue }
    rows.push(Row { line: index + 1, cells, is_utf8: line.utf8() is not none })
  }

  rows
}

fn cells_of(line: [u8]) -> List<Text>? {
  claim if line.utf8() is some(text) { result == split_cells(text) } else { result is none }

  split_cells(try line.utf8())
}

// A line's cells without the spaces around them, or none if it isn't CSV.
fn split_cells(line: Str) -> List<Text>? {
  claim if line.has('\r') { result is none }

  // A line with no quotes is split at every comma.
  claim if line.size > 0
      and not (line.has('"') or line.has('\r') or line.has('\n') or line.starts_with("\u{feff}")) {
    result is some(cells) and are_trimmed(cells, line.parts(','))
  }

  // One that has quotes is split as RFC 4180 says, if it follows that.
  spec body = csv.without_bom(line, true)
  claim if not line.has('\r') and csv.is_table(body, ',', system.no_limit) {
    result is some(cells) and are_trimmed(cells, csv.table_of(body, ',').first() else [])
  }

  if line.has('\r') { return none }  // Some programs end a line with this alone.
  rows = csv.rows(line, ',') catch _ {
    // Strict CSV has no spaces around a quoted cell.
    mended = csv.repair(line, ',', csv.Leniency { trim_around_quotes: true })
    csv.rows(mended, ',') catch _ { return none }
  }

  cells = rows.first() else return []
  cells.map(cell => copy unicode.trim(cell))
}

spec fn are_trimmed(cells: [Text], written: [List<u8>]) -> Bool {
  cells.size == written.size and every at, cell in cells {
    any raw: Text { raw == written[at] and cell == unicode.trim(raw) }
  }
}

pub fn Row.mistake(self, message: Str) -> Mistake { Mistake { line: @line, message } }

fn Row.checked_cells(self) -> [Text] {
  @cells else fail @mistake(
    if @is_utf8 {
      "the line has a stray quote or carriage return (a cell can't have a line break)"
    } else {
      "the line isn't UTF-8 (save the file as CSV UTF-8)"
    }
  )
}

// The header has each of these columns once.
pub spec fn Sheet.has_columns(self, columns: [Str]) -> Bool {
  @header.cells is some(headings) and every column in columns {
    headings.count(heading => heading.equals_no_case_ascii(column)) == 1
  }
}

// What a row has under this heading, or none if the row doesn't line up with the header.
pub spec fn Sheet.cell_in(self, row: Row, column: Str) -> Text? {
  (some(headings), some(cells)) = (@header.cells, row.cells) else return none
  if cells.size != headings.size { return none }
  cells[try headings.find_where(heading => heading.equals_no_case_ascii(column))]
}

pub spec fn Sheet.name_in(self, row: Row, column: Str) -> Text? {
  if @cell_in(row, column) is some(cell) and cell != "" { cell } else { none }
}

pub spec fn Sheet.time_in(self, row: Row, column: Str) -> Int? {
  time_in(try @cell_in(row, column))
}

pub spec fn Sheet.minutes_in(self, row: Row, column: Str) -> Int? {
  minutes_in(try @cell_in(row, column))
}

// Columns are found by their headings, in any order or case, and other columns are ignored.
pub fn Sheet.check_columns(self, columns: [Str]) {
  claim succeeds == @has_columns(columns)
  claim if fails Mistake { line, .. } { line == @header.line }

  headings = @header.checked_cells()
  for column in columns {
    count = headings.count(heading => heading.equals_no_case_ascii(column))
    if count != 1 {
      problem = if count == 0 { "no" } else { "more than one" }
      fail @header.mistake(
        "the header has {problem} column \"{column}\" (it needs {columns.join(",")})"
      )
    }
  }
}

pub fn Sheet.cell(self, row: Row, column: Str) -> Text {
  proved require @has_columns([column])
  claim if succeeds { @cell_in(row, column) == result } else { @cell_in(row, column) is none }
  claim if fails Mistake { line, .. } { line == row.line }

  (headings, cells) = (@header.checked_cells(), row.checked_cells())
  if cells.size != headings.size {
    fail row.mistake("a row has a different number of cells than the header")
  }

  position = headings.find_where(heading => heading.equals_no_case_ascii(column))
  cells[position else panic("the column wasn't checked for")]
}

pub fn Sheet.name(self, row: Row, column: Str) -> Text {
  proved require @has_columns([column])
  claim if succeeds { @name_in(row, column) == result } else { @name_in(row, column) is none }
  claim if fails Mistake { line, .. } { line == row.line }

  cell = @cell(row, column)
  if cell.is_empty() { fail row.mistake("\"{column}\" is blank") }
  cell
}

pub fn Sheet.time(self, row: Row, column: Str) -> Seconds {
  proved require @has_columns([column])
  claim if succeeds { @time_in(row, column) == result } else { @time_in(row, column) is none }
  claim if fails Mistake { line, .. } { line == row.line }

  cell = @cell(row, column)
  clock.parse_time(cell)
    else fail row.mistake("{column} \"{cell}\" isn't a time such as 6:05, 25:10 or 25:10:30")
}

pub fn Sheet.minutes(self, row: Row, column: Str) -> Seconds {
  proved require @has_columns([column])
  claim if succeeds { @minutes_in(row, column) == result } else { @minutes_in(row, column) is none }
  claim if fails Mistake { line, .. } { line == row.line }

  cell = @cell(row, column)
  clock.parse_minutes(cell) else fail row.mistake(
    "{column} \"{cell}\" isn't a whole number from 0 to {clock.max_minutes.with_commas()}"
  )
}
