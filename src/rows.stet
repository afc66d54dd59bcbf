// Reads CSV as a spreadsheet writes it, and says on which line each mistake is.
import csv
import unicode
import ./clock { Seconds }

pub data Mistake { line: Size, message: Text }

// The cells of the columns that were asked for, without the spaces around them.
pub type Row { line: Size, cells: Map<Text, Text> }

// Columns are found by their headings, in any order or case, and other columns are ignored.
pub fn read_rows(text: Str, columns: [Str]) -> List<Row> {
  {
    var reader = csv.named_reader(text, ','), rows = List<Row>()
    reader.rename_columns(name => unicode.trim(name).lower_ascii())
    if columns.first_where(column => not reader.names.has(column)) is some(missing) {
      fail Mistake {
        line: reader.line,
        message: "the header has no column \"{missing}\" (it needs {columns.join(",")})",
      }
    }

    while reader.next() {
      if reader.row.all(cell => unicode.trim(cell).is_empty()) { continue }
      var cells = Map<Text, Text>()
      for column in columns {
        cells[column] = unicode.trim(reader.get(column) else panic("the header has every column"))
      }

      rows.push(Row { line: reader.line, cells })
    }

    rows
  } catch csv.ParseError(e) {
    fail Mistake { line: e.line, message: "{e.kind.message()}" }
  }
}

pub fn Row.mistake(self, message: Str) -> Mistake { Mistake { line: @line, message } }

pub fn Row.cell(self, column: Str) -> Str {
  @cells.get(column) else panic("the column wasn't asked for")
}

pub fn Row.name(self, column: Str) -> Str {
  if @cell(column).is_empty() { fail @mistake("\"{column}\" is blank") }
  @cell(column)
}

pub fn Row.time(self, column: Str) -> Seconds {
  clock.parse_time(@cell(column))
    else fail @mistake("{column} \"{@cell(column)}\" isn't a time such as 6:05, 25:10 or 25:10:30")
}

pub fn Row.minutes(self, column: Str) -> Seconds {
  clock.parse_minutes(@cell(column)) else fail @mistake(
    "{column} \"{@cell(column)}\" isn't a whole number from 0 to {clock.max_minutes.with_commas()}"
  )
}
