// The positions that a counterparty has pledged.
import csv
import ./records { InvalidFile, Name }
import ./schedule { Category }

// A number of shares or bonds.
pub type Quantity = Int where it >= 1

// One line of the pledge, whether or not it will count.
pub data Position {
  security: Name,
  issuer: Name,
  asset_class: Name,
  rating: Text,
  quantity: Quantity,
}

Position is csv.Csv

pub fn Position.category(self) -> Category {
  Category { asset_class: @asset_class, rating: @rating }
}

spec fn describe_securities_alike(positions: [Position]) -> Bool {
  every a in positions {
    every b in positions {
      if a.security == b.security {
        a.issuer == b.issuer and a.asset_class == b.asset_class and a.rating == b.rating
      }
    }
  }
}

// There may be several positions in a security. They have to describe it alike, or it could be
// spread over the limits of two issuers.
pub fn parse(text: Str) -> List<Position> {
  claim if succeeds { records.read<Position>(text) returns rows and result == rows }
  claim if records.read<Position>(text) returns rows { succeeds == describe_securities_alike(rows) }

  positions = records.read<Position>(text)
  for security, own in positions.group_by(position => position.security) {
    first = own[0]
    if own.any(each => each.issuer != first.issuer or each.category() != first.category()) {
      // Only this message calls positions lots. In the code, a lot is a position that counts.
      fail InvalidFile { message: "the lots of {security} differ in issuer, asset class or rating" }
    }
  }

  positions
}
