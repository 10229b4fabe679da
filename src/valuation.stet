// Values one issuer's collateral: first the concentration limit, and then the haircuts.
must only panic explicitly

import ./money { BasisPoints, Cents, whole }

// A position that counts.
pub data Holding { market_value: Cents, haircut: BasisPoints }

// The market value is split three ways: set aside as excess, lost to the haircut, and eligible.
pub data Valuation { market_value: Cents, excess: Cents, haircut: Cents, eligible: Cents }

// The market value has more cents than an Int can hold.
pub data TooLarge {}

pub spec fn market_value_of(holdings: [Holding]) -> Int {
  holdings.sum(holding => holding.market_value)
}

// What the holdings are worth after their haircuts, with no limit and no rounding. It's in
// ten-thousandths of a cent.
pub spec fn exact_haircut_value(holdings: [Holding]) -> Int {
  holdings.sum(holding => holding.market_value * (10_000 - holding.haircut))
}

// Whether this is the one right valuation of these holdings.
pub spec fn is_valuation_of(valuation: Valuation, holdings: [Holding], limit: Int) -> Bool {
  market_value = market_value_of(holdings)
  remainder = min(market_value, limit)

  // The exact eligible value is this fraction, in cents.
  numerator = exact_haircut_value(holdings) * remainder
  denominator = market_value * 10_000

  valuation.market_value == market_value
    and valuation.excess == max(market_value - limit, 0)
    and valuation.haircut + valuation.eligible == remainder
    and if market_value > 0 {
      valuation.eligible * denominator <= numerator < (valuation.eligible + 1) * denominator
    }
}

// Every holding gives up the same share of its market value to the excess. So the eligible value is
// the haircut value times remainder / market value, which is rounded down just once.
pub fn value(holdings: [Holding], limit: Cents) -> Valuation {
  claim fails == (market_value_of(holdings) > Int.max_value())
  claim if succeeds { is_valuation_of(result, holdings, limit) }

  // No cent is taken off twice, and the desk never lends against more than it may or than is there.
  claim if succeeds {
    result.excess + result.haircut + result.eligible == market_value_of(holdings)
  }

  claim if succeeds { result.eligible <= limit }
  claim if succeeds { result.eligible * 10_000 <= exact_haircut_value(holdings) }

  var market_value: Cents = 0, haircut_value: i128 = 0
  for holding in holdings {
    market_value = add(market_value, holding.market_value)
    haircut_value += i128(holding.market_value) * (whole - holding.haircut)
  }

  remainder = min(market_value, limit)
  eligible = share_in_cents(haircut_value, remainder, market_value)
  Valuation {
    market_value,
    excess: market_value - remainder,
    haircut: remainder - eligible,
    eligible,
  }
}

pub proof fn another_holding_never_lowers_eligible(holdings: [Holding], at: Int, limit: Cents) {
  require 0 <= at < holdings.size, market_value_of(holdings) <= Int.max_value()
  claim value(holdings.without(at), limit).eligible <= value(holdings, limit).eligible
}

pub proof fn more_market_value_never_lowers_eligible(
  less: [Holding],
  more: [Holding],
  limit: Cents,
) {
  require less.size == more.size, market_value_of(more) <= Int.max_value()
  require every i in 0..less.size {
    less[i].haircut == more[i].haircut and less[i].market_value <= more[i].market_value
  }

  claim value(less, limit).eligible <= value(more, limit).eligible
}

// Returns `exact * part / base` in whole cents, rounded down. `exact` is in ten-thousandths of a
// cent.
fn share_in_cents(exact: i128, part: Cents, base: Cents) -> Cents {
  require part <= base, 0 <= exact <= i128(base) * whole
  claim result <= part, result * whole <= exact
  claim if base > 0 {
    result * (base * whole) <= exact * part < (result + 1) * (base * whole)
  }

  if base == 0 { return 0 }

  // `exact * part` may not fit even in an i128, so the cents and their fraction are scaled apart.
  cents = exact / whole
  fraction = exact % whole
  Int((cents * part + fraction * part / whole) / base)
}

pub fn total(valuations: [Valuation]) -> Valuation {
  claim if succeeds {
    result.market_value == valuations.sum(each => each.market_value)
      and result.excess == valuations.sum(each => each.excess)
      and result.haircut == valuations.sum(each => each.haircut)
      and result.eligible == valuations.sum(each => each.eligible)
  }

  var sum = Valuation { market_value: 0, excess: 0, haircut: 0, eligible: 0 }
  for each in valuations {
    sum = Valuation {
      market_value: add(sum.market_value, each.market_value),
      excess: add(sum.excess, each.excess),
      haircut: add(sum.haircut, each.haircut),
      eligible: add(sum.eligible, each.eligible),
    }
  }

  sum
}

fn add(a: Cents, b: Cents) -> Cents { a.checked_add(b) else fail TooLarge {} }
