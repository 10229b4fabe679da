// The most market value that counts from each issuer.
import csv
import ./money { Amount, Cents }
import ./records { InvalidFile, Name }

pub type Limits = Map<Text, Cents>

type Limit = Amount where it >= 0, "can't be negative"

data Row { issuer: Name, limit: Limit }

Row is csv.Csv

pub fn parse(text: Str) -> Limits {
  var limits = Limits()
  for row in records.read<Row>(text) {
    if limits.has(row.issuer) { fail InvalidFile { message: "{row.issuer} has two limits" } }
    limits[row.issuer] = row.limit.units
  }

  limits
}
