// The cash that the counterparty owes, as it's given on the command line.
import ./amount
import ./money { Cents }
import ./records

pub data Owed { cents: Cents }

// Spaces around it are dropped, as they are around a limit.
pub Owed is FromText {
  misfit = "must be zero or more, with at most 2 decimal places, such as 1250.00"

  fn read(text: Str) -> Owed? { Owed { cents: (try amount.parse(records.trim(text))).cents } }
}

pub Owed is Shown {
  fn text(self) -> Text { amount.TwoPlaces.units(@cents).text() }
}
