// The haircuts that are allowed for each asset class and rating.
import csv
import ./money { BasisPoints }
import ./records { InvalidFile, Name }

// The rating is empty for an asset that has none, such as a share.
pub data Category { asset_class: Text, rating: Text }

pub fn Category.text(self) -> Text {
  if @rating.is_empty() { "unrated {@asset_class}" } else { "{@asset_class} rated {@rating}" }
}

// Both ends are inside the band.
pub data Band { low: BasisPoints, high: BasisPoints }

pub type Schedule = Map<Category, Band>

data Row { asset_class: Name, rating: Text, min_bp: BasisPoints, max_bp: BasisPoints }
  where min_bp <= max_bp, "min_bp is above max_bp"

Row is csv.Csv

pub fn parse(text: Str) -> Schedule {
  var bands = Schedule()
  for row in records.read<Row>(text) {
    category = Category { asset_class: row.asset_class, rating: row.rating }
    if bands.has(category) {
      fail InvalidFile { message: "{category.text()} has two bands" }
    }

    bands[category] = Band { low: row.min_bp, high: row.max_bp }
  }

  bands
}
