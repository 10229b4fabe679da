// Finds how much more of each security would cure a shortfall by itself.
part proofs/top_ups

import ./assessment { Assessment }
import ./ladder { Ladder }
import ./lot { Lot, Step, Units, eligible_total, held_by, is_assessment_of, market_value_of }
import ./money { Cents, whole }
import ./valuation { ExactHolding, exact_eligible }

// The lot is the security's first.
pub data TopUp { lot: Lot, units: Units }

// Whether the pledge could be counted, and would cover, with one new line like this lot.
pub spec fn would_cure(
  like: Lot,
  units: Units,
  lots: [Lot],
  assessed: Assessment,
  owed: Int,
) -> Bool {
  pledge = lots + [like.with_quantity(units)]
  market_value_of(pledge) <= Int.max_value() and eligible_total(pledge, assessed.issuers) >= owed
}

// Whether this is the least multiple of the step that would cure the shortfall, or none if no
// multiple would.
spec fn is_fewest(
  found: Units?,
  like: Lot,
  lots: [Lot],
  assessed: Assessment,
  owed: Int,
  step: Step,
) -> Bool {
  if found is some(units) {
    units % step == 0 and would_cure(like, units, lots, assessed, owed) and every fewer: Units {
      if fewer < units and fewer % step == 0 {
        eligible_total(lots + [like.with_quantity(fewer)], assessed.issuers) < owed
      }
    }
  } else {
    every units: Units {
      if units % step == 0 { not would_cure(like, units, lots, assessed, owed) }
    }
  }
}

spec fn first_lots(lots: [Lot]) -> [Lot] {
  claim every each in result { lots.has(each) }

  last = lots.last() else return []
  earlier = lots[..lots.size - 1]
  first_lots(earlier)
    + if earlier.any(each => each.security == last.security) { [] } else { [last] }
}

pub spec fn are_top_ups(
  found: [TopUp],
  lots: [Lot],
  assessed: Assessment,
  owed: Int,
  step: Step,
) -> Bool {
  (every each in found { is_fewest(each.units, each.lot, lots, assessed, owed, step) })
    and found.map(each => each.lot)
      == first_lots(lots).filter(first => not is_fewest(none, first, lots, assessed, owed, step))
}

pub fn find(lots: [Lot], assessed: Assessment, owed: Cents, step: Step) -> List<TopUp> {
  proved require is_assessment_of(assessed, lots)
  claim are_top_ups(result, lots, assessed, owed, step)

  ladders = ladders_by_issuer(lots)
  firsts = first_of_each_security(lots)
  var found = List<TopUp>()
  for at, first in firsts {
    // Each top-up so far has the right number, and no security so far was wrongly left out.
    invariant every each in found { is_fewest(each.units, each.lot, lots, assessed, owed, step) }
    invariant found.map(each => each.lot)
      == firsts[..at].filter(each => not is_fewest(none, each, lots, assessed, owed, step))

    pledged = ladders[first.issuer]
    fewest = fewest_units(first, pledged, assessed, owed, step)
    proof ladder_answers_for_the_pledge(fewest, first, pledged.held(), lots, assessed, owed, step)
    if fewest is some(units) { found.push(TopUp { lot: first, units }) }
  }

  found
}

fn ladders_by_issuer(lots: [Lot]) -> Map<Text, Ladder> {
  claim every issuer, pledged in result { is_permutation(pledged.held(), held_by(issuer, lots)) }

  ordered = lot.by_haircut(lots)
  var ladders = Map<Text, Ladder>()
  for at, each in ordered {
    invariant lot.are_ladders_of(ladders, ordered[..at])

    prove ordered[..at + 1] == ordered[..at] + [each]
    proof lot.haircuts_are_at_least(each.haircut, each.issuer, ordered[..at])
    ladders.get_or_insert_by(each.issuer, Ladder.new).push(each.holding(each.quantity))
  }

  prove every issuer: Text {
    is_permutation(held_by(issuer, ordered), held_by(issuer, lots))
  }

  ladders
}

fn first_of_each_security(lots: [Lot]) -> List<Lot> {
  claim result == first_lots(lots)

  var seen = Set<Text>(), firsts = List<Lot>()
  for at, each in lots {
    invariant every name: Text {
      seen.has(name) == lots[..at].any(other => other.security == name)
    }

    if seen.has(each.security) { continue }
    seen.add(each.security)
    firsts.push(each)
  }

  firsts
}

// `pledged` has the holdings of the lot's issuer.
fn fewest_units(
  first: Lot,
  pledged: Ladder,
  assessed: Assessment,
  owed: Cents,
  step: Step,
) -> Units? {
  claim is_search_result(result, first, pledged.held(), assessed, owed, step)

  exposure = assessed.issuers[first.issuer]
  other_issuers = assessed.total.eligible - exposure.valuation.eligible
  needed = i128(owed - other_issuers) * whole
  prove every units: Units {
    (total_with(first, units, pledged.held(), assessed) < owed)
      == (exact_eligible(pledged.held() + [first.with_quantity(units).as_holding()], exposure.limit)
        < needed)
  } by {
    valuation.eligible_is_not_negative(
      pledged.held() + [first.with_quantity(units).as_holding()],
      exposure.limit,
    )
  }

  // With another step, the pledge's market value would be too large to count.
  most = first.units_within(Int.max_value() - assessed.total.market_value) / step * step
  if pledged.exact_eligible_with(first.holding(most), exposure.limit) < needed { return none }
  fewest = most.partition_point(
    units => pledged.exact_eligible_with(first.holding(units), exposure.limit) < needed
  )
  prove is_countable(first, fewest, assessed)
  prove total_with(first, fewest, pledged.held(), assessed) >= owed
  prove fewest == 0 or total_with(first, fewest - 1, pledged.held(), assessed) < owed

  // No fewer would cover, so it's rounded up even if the multiple below is nearer.
  fewest.round_up(step)
}
