// A lot is a position that counts, in a form that can be valued at other quantities.
part proofs/lot

import ./assessment { Assessment, Exposure, counted_for, value_counted }
import ./ladder { Ladder }
import ./money { BasisPoints, Cents, Price, millionths_per_cent, one_cent }
import ./screening { Screened, keep_their_prices }
import ./valuation { ExactHolding, Holding, are_in_range, as_exact, exact_eligible }

// A number of shares or bonds, which may be none.
pub type Units = Int where it >= 0

// Returns and top-ups come in multiples of this many units.
pub type Step = Int where it >= 1

pub data Lot { security: Text, issuer: Text, quantity: Units, price: Price, haircut: BasisPoints }
  where price >= one_cent

pub spec fn Lot.with_quantity(self, quantity: Units) -> Lot { Lot { ..self, quantity } }

// Each lot is rounded down to a cent by itself.
pub spec fn Lot.as_holding(self) -> ExactHolding {
  claim result.market_value >= 0

  ExactHolding { market_value: @price * @quantity / millionths_per_cent(), haircut: @haircut }
}

pub spec fn market_value_of(lots: [Lot]) -> Int { lots.sum(each => each.as_holding().market_value) }

pub spec fn held_by(issuer: Text, lots: [Lot]) -> [ExactHolding] {
  claim are_in_range(result)

  lots.filter(each => each.issuer == issuer).map(each => each.as_holding())
}

pub spec fn eligible_for(issuer: Text, lots: [Lot], limit: Int) -> Int {
  exact_eligible(held_by(issuer, lots), limit) / 10_000
}

// What these lots would make eligible, valued afresh. Only the issuers' limits are used.
pub spec fn eligible_total(lots: [Lot], issuers: Map<Text, Exposure>) -> Int {
  issuers.entry_list().sum(entry => eligible_for(entry.key, lots, entry.value.limit))
}

// Whether valuing these lots afresh gives the report's amounts.
pub spec fn is_assessment_of(assessed: Assessment, lots: [Lot]) -> Bool {
  assessed.total.eligible == eligible_total(lots, assessed.issuers)
    and assessed.total.market_value == market_value_of(lots)
    and (every each in lots { assessed.issuers.has(each.issuer) })
    and every issuer, exposure in assessed.issuers {
      exposure.valuation.eligible == eligible_for(issuer, lots, exposure.limit)
    }
}

// There's a lot for each counted position, in the pledge's order, and for no rejected one.
pub spec fn lots_in(positions: [Screened]) -> [Lot] {
  positions.filter_map(each => match each.verdict {
    :counted(holding, price) if price >= millionths_per_cent() => some(Lot {
      security: each.position.security,
      issuer: each.position.issuer,
      quantity: each.position.quantity,
      price,
      haircut: holding.haircut,
    })
    else => none
  })
}

pub fn counted_lots(positions: [Screened]) -> List<Lot> {
  proved require keep_their_prices(positions)
  claim result == lots_in(positions)

  positions.filter_map(lot_of)
}

fn lot_of(screened: Screened) -> Lot? {
  :counted(holding, price) = screened.verdict else return none
  position = screened.position
  Lot {
    security: position.security,
    issuer: position.issuer,
    quantity: position.quantity,
    price,
    haircut: holding.haircut,
  }
}

// What a lot of this many units would count as. Its market value mustn't be too large to count.
pub fn Lot.holding(self, units: Units) -> Holding {
  claim as_exact(result) == @with_quantity(units).as_holding()

  Holding { market_value: Cents(@price * units / one_cent), haircut: @haircut }
}

// The most units whose market value, once it's rounded down, is no more than this.
pub fn Lot.units_within(self, market_value: Cents) -> Units {
  claim every units: Units {
    (units <= result) == (@with_quantity(units).as_holding().market_value <= market_value)
  }

  Units((i128(market_value) * one_cent + one_cent - 1) / @price)
}

pub spec fn is_highest_first(lots: [Lot]) -> Bool {
  every j in 0..lots.size {
    every i in 0..j { lots[i].haircut >= lots[j].haircut }
  }
}

// Whether these are the same lots with the highest haircut first, and equal ones in the same order.
pub spec fn is_by_haircut(ordered: [Lot], lots: [Lot]) -> Bool {
  is_permutation(ordered, lots)
    and is_highest_first(ordered)
    and keeps_ties(ordered, lots, (a, b) => -a.haircut < -b.haircut)
}

pub fn by_haircut(lots: [Lot]) -> List<Lot> {
  claim is_by_haircut(result, lots)

  lots.sorted_by(each => -each.haircut)
}
