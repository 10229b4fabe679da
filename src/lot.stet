// The pledge's counted lines, in a form that can be valued at other quantities.
import ./money { BasisPoints, Cents, Price, one_cent }
import ./screening { Screened }
import ./valuation { Holding }

// A number of shares or bonds, which may be none.
pub type Units = Int where it >= 0

pub data Lot { security: Text, issuer: Text, quantity: Units, price: Price, haircut: BasisPoints }
  where price >= one_cent

pub fn counted_lots(positions: [Screened]) -> List<Lot> { positions.filter_map(lot_of) }

fn lot_of(screened: Screened) -> Lot? {
  :counted(holding, price) = screened.verdict else return none
  position = screened.position
  Lot {
    security: position.security,
    issuer: position.issuer,
    quantity: position.quantity,
    price,
    haircut: holding.haircut,
  }
}

// What a line of this many units would count as. Its market value mustn't be too large to count.
pub fn Lot.holding(self, units: Units) -> Holding {
  Holding { market_value: Cents(@price * units / one_cent), haircut: @haircut }
}

// The most units whose market value, once it's rounded down, is no more than this.
pub fn Lot.units_within(self, market_value: Cents) -> Units {
  Units((i128(market_value) * one_cent + one_cent - 1) / @price)
}
