// The haircuts that are allowed for each asset class and rating.
import csv
import ./money { BasisPoints }
import ./records { InvalidFile, Name }

// The rating is empty for an asset that has none, such as a share.
pub data Category { asset_class: Text, rating: Text }

pub fn Category.text(self) -> Text {
  if @rating.is_empty() { "unrated {@asset_class}" } else { "{@asset_class} rated {@rating}" }
}

// Both ends are inside the band.
pub data Band { low: BasisPoints, high: BasisPoints }

pub type Schedule = Map<Category, Band>

data Row { asset_class: Name, rating: Text, min_bp: BasisPoints, max_bp: BasisPoints }
  where min_bp <= max_bp, "min_bp is above max_bp"

Row is csv.Csv

spec fn category_of(row: Row) -> Category {
  Category { asset_class: row.asset_class, rating: row.rating }
}

spec fn names_a_category_twice(rows: [Row]) -> Bool {
  any j in 0..rows.size {
    any i in 0..j { category_of(rows[i]) == category_of(rows[j]) }
  }
}

// Whether each row's asset class and rating have that row's band, and nothing else has one.
spec fn are_bands_in(rows: [Row], bands: Schedule) -> Bool {
  (every row in rows {
    bands.get(category_of(row)) == Band { low: row.min_bp, high: row.max_bp }
  }) and every category, _ in bands { rows.any(row => category_of(row) == category) }
}

pub fn parse(text: Str) -> Schedule {
  claim if succeeds {
    records.read<Row>(text) returns rows and are_bands_in(rows, result)
  }

  claim if records.read<Row>(text) returns rows { fails == names_a_category_twice(rows) }

  var bands = Schedule()
  rows = records.read<Row>(text)
  for at, row in rows {
    category = Category { asset_class: row.asset_class, rating: row.rating }
    if bands.has(category) {
      // Without this step, the proof needs the longer search.
      prove any earlier in 0..at { category_of(rows[earlier]) == category }
      fail InvalidFile { message: "{category.text()} has two bands" }
    }

    bands[category] = Band { low: row.min_bp, high: row.max_bp }
  }

  bands
}
