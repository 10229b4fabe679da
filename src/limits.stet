// The most market value that counts from each issuer.
import csv
import ./money { Amount, Cents }
import ./records { InvalidFile, Name }

pub type Limits = Map<Text, Cents>

pub type Limit = Amount where it >= 0, "can't be negative"

data Row { issuer: Name, limit: Limit }

Row is csv.Csv

// The code and the claims below both take a limit's units for cents.
claim every limit: Amount { (limit == 1) == (limit.units == 100) }

spec fn names_an_issuer_twice(rows: [Row]) -> Bool {
  any j in 0..rows.size {
    any i in 0..j { rows[i].issuer == rows[j].issuer }
  }
}

// Whether each row's issuer has that row's limit, and nobody else has one.
spec fn are_limits_in(rows: [Row], limits: Limits) -> Bool {
  (every row in rows { limits.get(row.issuer) == row.limit.units })
    and every issuer, _ in limits { rows.any(row => row.issuer == issuer) }
}

pub fn parse(text: Str) -> Limits {
  claim if succeeds {
    records.read<Row>(text) returns rows and are_limits_in(rows, result)
  }

  claim if records.read<Row>(text) returns rows { fails == names_an_issuer_twice(rows) }

  var limits = Limits()
  for row in records.read<Row>(text) {
    if limits.has(row.issuer) { fail InvalidFile { message: "{row.issuer} has two limits" } }
    limits[row.issuer] = row.limit.units
  }

  limits
}
