// Values one issuer's collateral: first the concentration limit, and then the haircuts.
must only panic explicitly

part proofs/exact_eligible, proofs/valuation

import ./money { BasisPoints, Cents, whole }

// A position that counts.
pub data Holding { market_value: Cents, haircut: BasisPoints }

// The market value is split three ways: set aside as excess, lost to the haircut, and eligible.
pub data Valuation { market_value: Cents, excess: Cents, haircut: Cents, eligible: Cents }

// The market value has more cents than an Int can hold.
pub data TooLarge {}

pub spec fn market_value_of(holdings: [Holding]) -> Int {
  holdings.sum(holding => holding.market_value)
}

// A holding for proofs, whose market value may be in as small a part of a cent as its price needs.
pub spec data ExactHolding { market_value: Int, haircut: Int }

pub spec fn as_exact(holding: Holding) -> ExactHolding {
  ExactHolding { market_value: holding.market_value, haircut: holding.haircut }
}

pub spec fn exact_market_value(holdings: [ExactHolding]) -> Int {
  holdings.sum(holding => holding.market_value)
}

// The value after haircuts, with no limit and no rounding. It's in ten-thousandths of the market
// value's unit.
pub spec fn exact_haircut_value(holdings: [ExactHolding]) -> Int {
  holdings.sum(holding => holding.market_value * (10_000 - holding.haircut))
}

// The market value of the holdings whose haircut is this or lower.
pub spec fn value_up_to(haircut: Int, holdings: [ExactHolding]) -> Int {
  holdings.sum(holding => if holding.haircut <= haircut { holding.market_value } else { 0 })
}

// The eligible value with no rounding, in ten-thousandths of the market value's unit.
//
// Higher haircuts are set aside first, so the holdings up to any haircut give up only what they are
// over the limit by themselves. Each term is what remains of them. So what remains at 500 bp is in
// 9,500 of the terms.
pub spec fn exact_eligible(holdings: [ExactHolding], limit: Int) -> Int {
  range_list(0, 10_000).sum(haircut => min(value_up_to(haircut, holdings), limit))
}

// Whether this is the one right valuation of these holdings.
pub spec fn is_valuation_of(valuation: Valuation, holdings: [Holding], limit: Int) -> Bool {
  market_value = market_value_of(holdings)
  valuation.market_value == market_value
    and valuation.excess == max(market_value - limit, 0)
    and valuation.haircut + valuation.eligible == min(market_value, limit)
    and valuation.eligible == exact_eligible(holdings.map(as_exact), limit) / 10_000
}

// The excess comes from the highest haircuts first, so the limit is filled from the lowest. What
// remains of each holding is haircut at its own rate, and the sum is rounded down just once.
pub fn value(holdings: [Holding], limit: Cents) -> Valuation {
  claim fails == (market_value_of(holdings) > Int.max_value())
  claim if succeeds { is_valuation_of(result, holdings, limit) }

  // No cent is taken off twice, and the desk never lends against more than it may or than is there.
  claim if succeeds {
    result.excess + result.haircut + result.eligible == market_value_of(holdings)
  }

  claim if succeeds { result.eligible <= limit }
  claim if succeeds {
    result.eligible * 10_000 <= exact_haircut_value(holdings.map(as_exact))
  }

  lowest_first = holdings.sorted_by(holding => holding.haircut)
  var market_value: Cents = 0, remainder: Cents = 0, exact_eligible_so_far: i128 = 0
  proof nothing_is_eligible([], limit)
  for at, holding in lowest_first {
    // Each amount is what it would be if the holdings so far were all that there are.
    invariant market_value == market_value_of(lowest_first[..at])
    invariant remainder == min(market_value, limit)
    invariant exact_eligible_so_far == exact_eligible(lowest_first[..at].map(as_exact), limit)
    invariant 0 <= exact_eligible_so_far <= remainder * 10_000
    invariant exact_eligible_so_far <= exact_haircut_value(lowest_first[..at].map(as_exact))

    prove lowest_first[..at + 1] == lowest_first[..at] + [holding]
    market_value = add(market_value, holding.market_value)
    kept = min(holding.market_value, limit - remainder)
    proof next_holding_adds(lowest_first[..at], holding, limit, kept)
    remainder += kept
    exact_eligible_so_far += i128(kept) * (whole - holding.haircut)
  }

  proof order_is_ignored(lowest_first.map(as_exact), holdings.map(as_exact), limit)
  eligible = Int(exact_eligible_so_far / whole)
  Valuation {
    market_value,
    excess: market_value - remainder,
    haircut: remainder - eligible,
    eligible,
  }
}

pub proof fn order_changes_no_amount(a: [Holding], b: [Holding], limit: Cents) {
  require is_permutation(a, b), market_value_of(a) <= Int.max_value()
  claim value(a, limit) == value(b, limit)

  order_is_ignored(a.map(as_exact), b.map(as_exact), limit)
}

pub proof fn another_holding_never_lowers_eligible(holdings: [Holding], at: Int, limit: Cents) {
  require 0 <= at < holdings.size, market_value_of(holdings) <= Int.max_value()
  claim value(holdings.without(at), limit).eligible <= value(holdings, limit).eligible

  removing_never_adds(holdings.map(as_exact), at, limit)
}

pub proof fn more_market_value_never_lowers_eligible(
  less: [Holding],
  more: [Holding],
  limit: Cents,
) {
  require less.size == more.size, market_value_of(more) <= Int.max_value()
  require every i in 0..less.size {
    less[i].haircut == more[i].haircut and less[i].market_value <= more[i].market_value
  }

  claim value(less, limit).eligible <= value(more, limit).eligible

  exact_eligible_grows(less.map(as_exact), more.map(as_exact), 1, limit)
}

// Rounding market values down, by any amount, never makes more eligible than the exact ones would.
// Those are in `parts` of a cent, so they can be for prices with any number of places.
pub proof fn rounding_never_raises_eligible(
  rounded: [Holding],
  exact: [ExactHolding],
  parts: Int,
  limit: Cents,
) {
  require parts >= 1, rounded.size == exact.size, market_value_of(rounded) <= Int.max_value()
  require every i in 0..rounded.size {
    rounded[i].haircut == exact[i].haircut
      and rounded[i].market_value * parts <= exact[i].market_value
  }

  claim value(rounded, limit).eligible * 10_000 * parts <= exact_eligible(exact, limit * parts)

  exact_eligible_grows(rounded.map(as_exact), exact, parts, limit)
}

pub fn total(valuations: [Valuation]) -> Valuation {
  claim if succeeds {
    result.market_value == valuations.sum(each => each.market_value)
      and result.excess == valuations.sum(each => each.excess)
      and result.haircut == valuations.sum(each => each.haircut)
      and result.eligible == valuations.sum(each => each.eligible)
  }

  claim fails
    == (valuations.sum(each => each.market_value) > Int.max_value()
      or valuations.sum(each => each.excess) > Int.max_value()
      or valuations.sum(each => each.haircut) > Int.max_value()
      or valuations.sum(each => each.eligible) > Int.max_value())

  var sum = Valuation { market_value: 0, excess: 0, haircut: 0, eligible: 0 }
  for each in valuations {
    sum = Valuation {
      market_value: add(sum.market_value, each.market_value),
      excess: add(sum.excess, each.excess),
      haircut: add(sum.haircut, each.haircut),
      eligible: add(sum.eligible, each.eligible),
    }
  }

  sum
}

fn add(a: Cents, b: Cents) -> Cents { a.checked_add(b) else fail TooLarge {} }
