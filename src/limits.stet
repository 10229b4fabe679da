// The most market value that counts from each issuer.
import csv
import ./money { Amount, Cents }
import ./records { InvalidFile, Name }

pub type Limits = Map<Text, Cents>

pub type Limit = Amount where it >= 0, "can't be negative"

data Row { issuer: Name, limit: Limit }

Row is csv.Csv

// A Decimal drops extra zeros, but 500.000 may mean half a million. So a limit's text has a rule
// too.
pub type Spelling = Text
  where digits_after_point(it) <= 2, "must be a number with at most 2 decimal places"

data SpelledRow { limit: Spelling }

SpelledRow is csv.Csv

const digits = ascii_set("0123456789")

fn digits_after_point(number: Str) -> Int {
  (_, some(places)) = number.cut('.') else return 0
  places.skip(0, digits)
}

// The code and the claims below both take a limit's units for cents.
claim every limit: Amount { (limit == 1) == (limit.units == 100) }

spec fn names_an_issuer_twice(rows: [Row]) -> Bool {
  any j in 0..rows.size {
    any i in 0..j { rows[i].issuer == rows[j].issuer }
  }
}

// Whether each row's issuer has that row's limit, and nobody else has one.
spec fn are_limits_in(rows: [Row], limits: Limits) -> Bool {
  (every row in rows { limits.get(row.issuer) == row.limit.units })
    and every issuer, _ in limits { rows.any(row => row.issuer == issuer) }
}

pub fn parse(text: Str) -> Limits {
  claim if succeeds {
    records.read<Row>(text) returns rows and are_limits_in(rows, result)
  }

  claim if records.read<Row>(text) returns rows {
    succeeds == (records.read<SpelledRow>(text) returns _ and not names_an_issuer_twice(rows))
  }

  rows = records.read<Row>(text)
  _ = records.read<SpelledRow>(text)
  var limits = Limits()
  for at, row in rows {
    if limits.has(row.issuer) {
      // Without this step, the proof needs the longer search.
      prove any earlier in 0..at { rows[earlier].issuer == row.issuer }
      fail InvalidFile { message: "{row.issuer} has two limits" }
    }

    limits[row.issuer] = row.limit.units
  }

  limits
}
