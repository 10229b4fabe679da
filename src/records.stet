// Reads the desk's CSV files, all in the same way.
import csv
import unicode

pub data InvalidFile { message: Text }

pub type Name = Text where not it.is_empty(), "can't be blank"

// Columns are found by the names in the header, and spaces around a cell are dropped.
pub fn read<T: csv.Csv + Owned>(text: Str) -> List<T> {
  csv.decode<T>(trim_cells(text), ',') catch e { fail InvalidFile { message: "{e}" } }
}

// csv's own option to do this drops only plain spaces and tabs.
fn trim_cells(text: Str) -> Text {
  var reader = csv.reader(text, ','), changes = List<csv.Change>()
  while reader.next() {
    for column, cell in reader.row {
      trimmed = unicode.trim_where(cell, is_padding)
      if trimmed.size < cell.size { changes.push(:set(reader.row_number, column, trimmed)) }
    }
  }

  csv.with_changes(text, csv.Writer.for_programs(','), changes)
}

// These are what Python strips from a cell of a price file, and a name has to mean the same there.
fn is_padding(c: Char) -> Bool { c.is_space() or c is '\u{1c}'..='\u{1f}' }
