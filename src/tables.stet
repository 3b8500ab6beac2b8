// Reads a CSV file's rows, and keeps where each came from for the sake of error messages.
import csv
import ./mistakes { BadInput, Place }
import ./names { heading_key }

pub data Table { file: Text, text: Text }

pub fn Table.each_row<T: csv.Csv + Owned>(
  self,
  handle: fn(T, Place) fails BadInput,
  may_lack: [Str] = [],
) {
  @each_row_with_cells<T>((row, _, place) => handle(row, place), may_lack)
}

// Also passes the reader, which has the row's cells as they were written. Every one of T's columns
// but those in `may_lack` has to be there, so that a misspelled one can't pass for blanks.
pub fn Table.each_row_with_cells<T: csv.Csv + Owned>(
  self,
  handle: fn(T, csv.Reader, Place) fails BadInput,
  may_lack: [Str] = [],
) {
  {
    columns = csv.column_names<T>()
    text = with_plain_headings(@text, columns)
    var reader = csv.named_reader(text, ',')
    for column in columns {
      if not reader.names.has(column) and not may_lack.has(column) {
        fail @place(1).mistake("the column {column} is missing")
      }
    }

    options = csv.RecordOptions { allow_missing: may_lack, trim_cells: true }
    while reader.next() {
      if reader.row.all(cell => cell.is_blank()) { continue }
      handle(reader.decode<T>(options), reader, @place(reader.line))
    }
  } catch e {
    fail match e {
      BadInput(bad) => bad
      csv.ParseError(bad) => @place(bad.line).mistake("{bad.kind.message()}")
      csv.RecordError(bad) => {
        hint = if bad.hint.is_empty() { "" } else { " ({bad.hint})" }
        @place(bad.line).mistake("{bad.column}: {bad.message}{hint}")
      }
    }
  }
}

// Gives each heading its column's own name. The others are numbered, since the reader refuses any
// heading that's repeated, which only matters for a column that's needed.
fn with_plain_headings(text: Str, needed: [Text]) -> Text {
  var header = csv.reader(text, ','), writer = csv.Writer.for_programs(',')
  if not header.next() { return text }
  columns = Map.of(needed, column => (heading_key(column), column))
  for at, heading in header.row {
    writer.write_cell(columns.get(heading_key(heading)) else "{at}:{heading}")
  }

  // Every row stays on its line, even below a heading that has line breaks.
  last_line = header.line + header.row.sum(heading => heading.count("\n"))
  var rows = text
  for _ in 0..last_line { rows = rows.cut('\n').1 else "" }
  "{"\n".repeat(header.line - 1)}{writer.take_text()}{rows}"
}

fn Table.place(self, line: Int) -> Place { Place { file: @file, line } }
