// The cash that the counterparty owes, as it's given on the command line.
import csv
import ./limits { Limit, Spelling }
import ./money { Cents }
import ./records

pub data Owed { cents: Cents }

data Row { amount: Limit }

Row is csv.Csv

// It's read as a cell of the limits file is. A Decimal's own reader would also take 2.5E+06, which
// is how a spreadsheet shows an amount that it has rounded.
pub Owed is FromText {
  misfit = "must be zero or more, with at most 2 decimal places, such as 1250.00"

  fn read(text: Str) -> Owed? {
    spelling = try Spelling.of(records.trim(text))
    cell = spelling.replace(`"`, `""`)
    rows = records.read<Row>("amount\n\"{cell}\"\n") catch _ { return none }
    Owed { cents: (try rows.first()).amount.units }
  }
}

pub Owed is Shown {
  fn text(self) -> Text { money.Amount.units(@cents).text() }
}
