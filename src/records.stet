// Reads the desk's CSV files, all in the same way.
import csv
import unicode

pub data InvalidFile { message: Text }

pub type Name = Text where not it.is_empty(), "can't be blank"

// Each row is one line. Columns are found by the names in the header, and spaces around a cell are
// dropped.
pub fn read<T: csv.Csv + Owned>(text: Str) -> List<T> {
  csv.decode<T>(trim_cells(text), ',') catch e { fail InvalidFile { message: "{e}" } }
}

// The line of the row that `read` returned at this index, having skipped any blank ones.
pub fn line_of(text: Str, index: Int) -> Int {
  var reader = csv.reader(text, ','), lines = List<Int>()
  while reader.next() catch _ { panic("`read` accepted this text") } {
    if reader.row.any(cell => not trim(cell).is_empty()) { lines.push(reader.line) }
  }

  lines[index + 1]  // The first is the header's.
}

// csv's own option to do this drops only plain spaces and tabs.
fn trim_cells(text: Str) -> Text {
  var reader = csv.reader(text, ','), changes = List<csv.Change>()
  while next_row(edit reader) {
    for column, cell in reader.row {
      trimmed = trim(cell)
      if trimmed.size < cell.size { changes.push(:set(reader.row_number, column, trimmed)) }
    }
  }

  csv.with_changes(text, csv.Writer.for_programs(','), changes)
}

// A cell can't hold a line break, or two ditto marks would make one cell of the rows between them.
fn next_row(edit reader: csv.Reader) -> Bool {
  has_row = reader.next() catch e {
    // If the mistake is on a later line, a cell ran on to there.
    if e.line > reader.line { fail line_break_at(reader.line) }
    fail e
  }

  if has_row and reader.row.any(cell => cell.has('\n') or cell.has('\r')) {
    fail line_break_at(reader.line)
  }

  has_row
}

fn line_break_at(line: Int) -> csv.RecordError {
  csv.RecordError { column: "", line, message: "a cell holds a line break" }
}

pub fn trim(cell: Str) -> Str { unicode.trim_where(cell, is_padding) }

// These are what Python strips from a cell of a price file, and a name has to mean the same there.
fn is_padding(c: Char) -> Bool { c.is_space() or c is '\u{1c}'..='\u{1f}' }
