// The most market value that counts from each issuer.
import csv
import ./amount { Amount }
import ./money { Cents }
import ./records { InvalidFile, Name }

pub type Limits = Map<Text, Cents>

data Row { issuer: Name, limit: Amount }

Row is csv.Csv

spec fn names_an_issuer_twice(rows: [Row]) -> Bool {
  any j in 0..rows.size {
    any i in 0..j { rows[i].issuer == rows[j].issuer }
  }
}

// Whether each row's issuer has that row's limit, and nobody else has one.
spec fn are_limits_in(rows: [Row], limits: Limits) -> Bool {
  (every row in rows { limits.get(row.issuer) == row.limit.cents })
    and every issuer, _ in limits { rows.any(row => row.issuer == issuer) }
}

pub fn parse(text: Str) -> Limits {
  claim if succeeds {
    records.read<Row>(text) returns rows and are_limits_in(rows, result)
  }

  claim if records.read<Row>(text) returns rows {
    fails == (rows.any(row => row.limit.has_extra_digits()) or names_an_issuer_twice(rows))
  }

  rows = records.read<Row>(text)
  if rows.find_where(row => row.limit.has_extra_digits()) is some(at) {
    fail InvalidFile { message: "limit: {amount.wrong_form}, on line {records.line_of(text, at)}" }
  }

  var limits = Limits()
  for at, row in rows {
    if limits.has(row.issuer) {
      // Without this step, the proof needs the longer search.
      prove any earlier in 0..at { rows[earlier].issuer == row.issuer }
      fail InvalidFile { message: "{row.issuer} has two limits" }
    }

    limits[row.issuer] = row.limit.cents
  }

  limits
}
