// The lemmas behind top_ups.stet's claims.
part of top_ups

// The eligible total with a new line, going by just the holdings of its issuer.
spec fn total_with(like: Lot, units: Units, held: [ExactHolding], assessed: Assessment) -> Int {
  exposure = assessed.issuers.get(like.issuer) else return 0
  assessed.total.eligible
    - exposure.valuation.eligible
    + exact_eligible(held + [like.with_quantity(units).as_holding()], exposure.limit) / 10_000
}

spec fn is_countable(like: Lot, units: Units, assessed: Assessment) -> Bool {
  assessed.total.market_value + like.with_quantity(units).as_holding().market_value
    <= Int.max_value()
}

// All that a binary search shows, which is only about the numbers beside the place where it ends.
spec fn is_search_result(
  found: Units?,
  like: Lot,
  held: [ExactHolding],
  assessed: Assessment,
  owed: Int,
  step: Step,
) -> Bool {
  if found is some(units) {
    units % step == 0 and is_countable(like, units, assessed) and any fewest: Units {
      fewest <= units < fewest + step
        and total_with(like, fewest, held, assessed) >= owed
        and (fewest == 0 or total_with(like, fewest - 1, held, assessed) < owed)
    }
  } else {
    any most: Units {
      total_with(like, most, held, assessed) < owed and every units: Units {
        units <= most or units % step != 0 or not is_countable(like, units, assessed)
      }
    }
  }
}

proof fn total_with_is_the_total(
  like: Lot,
  units: Units,
  held: [ExactHolding],
  lots: [Lot],
  assessed: Assessment,
) {
  require is_assessment_of(assessed, lots),
    lots.has(like),
    is_permutation(held, held_by(like.issuer, lots))
  claim total_with(like, units, held, assessed)
    == eligible_total(lots + [like.with_quantity(units)], assessed.issuers)

  added = like.with_quantity(units)
  lot.other_issuers_stay(lots, added, [], assessed.issuers)
  valuation.order_is_ignored(
    held + [added.as_holding()],
    held_by(like.issuer, lots) + [added.as_holding()],
    assessed.issuers[like.issuer].limit,
  )
}

proof fn fewer_fall_short(
  like: Lot,
  units: Units,
  held: [ExactHolding],
  lots: [Lot],
  assessed: Assessment,
  owed: Int,
) {
  require is_assessment_of(assessed, lots),
    lots.has(like),
    is_permutation(held, held_by(like.issuer, lots))
  require total_with(like, units, held, assessed) < owed
  claim every fewer: Units {
    if fewer <= units {
      eligible_total(lots + [like.with_quantity(fewer)], assessed.issuers) < owed
    }
  } by {
    total_with_is_the_total(like, units, held, lots, assessed)
    lot.eligible_total_grows(
      lots + [like.with_quantity(fewer)],
      lots + [like.with_quantity(units)],
      assessed.issuers,
    )
  }
}

proof fn ladder_answers_for_the_pledge(
  found: Units?,
  like: Lot,
  held: [ExactHolding],
  lots: [Lot],
  assessed: Assessment,
  owed: Int,
  step: Step,
) {
  require is_assessment_of(assessed, lots),
    lots.has(like),
    is_permutation(held, held_by(like.issuer, lots))
  require is_search_result(found, like, held, assessed, owed, step)
  claim is_fewest(found, like, lots, assessed, owed, step)
  claim is_fewest(none, like, lots, assessed, owed, step) == (found is none)

  if found is some(units) {
    prove every fewest: Units {
      if fewest <= units < fewest + step
          and total_with(like, fewest, held, assessed) >= owed
          and (fewest == 0 or total_with(like, fewest - 1, held, assessed) < owed) {
        is_fewest(found, like, lots, assessed, owed, step)
      }
    } by {
      total_with_is_the_total(like, fewest, held, lots, assessed)
      lot.eligible_total_grows(
        lots + [like.with_quantity(fewest)],
        lots + [like.with_quantity(units)],
        assessed.issuers,
      )
      if fewest > 0 {
        fewer_fall_short(like, fewest - 1, held, lots, assessed, owed)
      }
    }
  } else {
    prove every most: Units {
      if total_with(like, most, held, assessed) < owed and every units: Units {
        units <= most or units % step != 0 or not is_countable(like, units, assessed)
      } {
        is_fewest(none, like, lots, assessed, owed, step)
      }
    } by {
      fewer_fall_short(like, most, held, lots, assessed, owed)
    }
  }
}
