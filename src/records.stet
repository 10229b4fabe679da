// Reads the desk's CSV files, all in the same way.
import csv

pub data InvalidFile { message: Text }

pub type Name = Text where not it.is_empty(), "can't be blank"

// Columns are found by the names in the header, and spaces around a cell are dropped.
pub fn read<T: csv.Csv + Owned>(text: Str) -> List<T> {
  csv.decode<T>(text, ',', csv.RecordOptions { trim_cells: true }) catch e {
    fail InvalidFile { message: "{e}" }
  }
}
