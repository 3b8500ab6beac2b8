// Reads a CSV file's rows, and keeps where each came from for the sake of error messages.
import csv
import ./mistakes { BadInput, Place }
import ./names { heading_key }

pub data Table { file: Text, text: Text }

// How particular columns are read, where their types can't say.
pub data ColumnRules {
  // Every other column has to be there, so that a misspelled one can't pass for blanks.
  may_lack: [Str] = [],

  // Reading a decimal drops its trailing zeros, but in these columns 1.500 may mean 1,500.
  at_most_two_places: [Str] = [],
}

// Passes on each row that isn't blank, once all of its cells have been read.
pub fn Table.each_row<T: csv.Csv + Owned>(
  self,
  handle: fn(T, Place) fails BadInput,
  rules: ColumnRules = ColumnRules {},
) {
  {
    columns = csv.column_names<T>()
    text = with_plain_headings(@text, columns)
    var reader = csv.named_reader(text, ',')
    for column in columns {
      if not reader.names.has(column) and not rules.may_lack.has(column) {
        fail @place(1).mistake("the column {column} is missing")
      }
    }

    options = csv.RecordOptions { allow_missing: rules.may_lack, trim_cells: true }
    while reader.next() {
      if reader.row.all(cell => cell.is_blank()) { continue }

      row = reader.decode<T>(options)
      place = @place(reader.line)
      for column in rules.at_most_two_places {
        if reader.get(column) is some(cell) and decimal_places(cell) > 2 {
          fail place.mistake("{column}: must be a number with at most 2 decimal places")
        }
      }

      handle(row, place)
    }
  } catch e {
    fail match e {
      BadInput(bad) => bad
      csv.ParseError(bad) => @place(bad.line).mistake("{bad.kind.message()}")
      csv.RecordError(bad) => {
        hint = if bad.hint.is_empty() { "" } else { " ({bad.hint})" }
        @place(bad.line).mistake("{bad.column}: {bad.message}{hint}")
      }
    }
  }
}

const digits = ascii_set("0123456789")

// Counts the digits after a number's point, as it's written.
fn decimal_places(cell: Str) -> Size {
  (_, some(fraction)) = cell.cut('.') else return 0
  fraction.skip(0, digits)
}

// Gives each heading its column's own name. The others are numbered, since the reader refuses any
// heading that's repeated, which only matters for a column that's needed.
fn with_plain_headings(text: Str, needed: [Text]) -> Text {
  var header = csv.reader(text, ','), writer = csv.Writer.for_programs(',')
  if not header.next() { return text }
  columns = Map.of(needed, column => (heading_key(column), column))
  for at, heading in header.row {
    writer.write_cell(columns.get(heading_key(heading)) else "{at}:{heading}")
  }

  // Every row stays on its line, even below a heading that has line breaks.
  last_line = header.line + header.row.sum(heading => heading.count("\n"))
  var rows = text
  for _ in 0..last_line { rows = rows.cut('\n').1 else "" }
  "{"\n".repeat(header.line - 1)}{writer.take_text()}{rows}"
}

fn Table.place(self, line: Int) -> Place { Place { file: @file, line } }
