// The positions that a counterparty has pledged.
import csv
import ./records { InvalidFile, Name }
import ./schedule { Category }

// A number of shares or bonds.
pub type Quantity = Int where it >= 1

pub data Position {
  security: Name,
  issuer: Name,
  asset_class: Name,
  rating: Text,
  quantity: Quantity,
}

Position is csv.Csv

pub fn Position.category(self) -> Category {
  Category { asset_class: @asset_class, rating: @rating }
}

spec fn lots_agree(positions: [Position]) -> Bool {
  every a in positions {
    every b in positions {
      if a.security == b.security {
        a.issuer == b.issuer and a.asset_class == b.asset_class and a.rating == b.rating
      }
    }
  }
}

// A security may be pledged in several lots. They have to describe it alike, or it could be spread
// over the limits of two issuers.
pub fn parse(text: Str) -> List<Position> {
  claim if succeeds { records.read<Position>(text) returns rows and result == rows }
  claim if records.read<Position>(text) returns rows { succeeds == lots_agree(rows) }

  positions = records.read<Position>(text)
  for security, lots in positions.group_by(position => position.security) {
    first = lots[0]
    if lots.any(lot => lot.issuer != first.issuer or lot.category() != first.category()) {
      fail InvalidFile { message: "the lots of {security} differ in issuer, asset class or rating" }
    }
  }

  positions
}
