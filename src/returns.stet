// Finds what can go back to the counterparty out of a surplus.
part proofs/returns

import ./assessment { Assessment, Exposure }
import ./ladder { Ladder, haircut_value_of }
import ./lot { Lot, Step, Units, eligible_for, eligible_total, held_by, is_assessment_of }
import ./money { Cents, whole }
import ./valuation { ExactHolding, are_in_range, exact_eligible, exact_market_value }

// The lot is as it was pledged, and `kept` of its units have to stay.
pub data Return { lot: Lot, kept: Units }

// There's a line for every lot, in the order that they're taken, even if nothing of it can go.
pub data Returns { lines: List<Return>, eligible_after: Cents }

// The unrounded eligible value of some of an issuer's lots, and how much of its limit they leave
// for higher haircuts.
data Base { exact_eligible: i128, room: Cents }

pub spec fn left_of(lines: [Return]) -> [Lot] {
  lines.map(line => line.lot.with_quantity(line.kept))
}

// Whether keeping this many units returns the whole lot, or else a multiple of the step.
spec fn is_round_return(pledged: Lot, kept: Int, step: Step) -> Bool {
  kept == 0 or (pledged.quantity - kept) % step == 0
}

// Whether the line has the largest round return that leaves the pledge covering, with the earlier
// returns gone and the later lots still whole.
spec fn keeps_fewest(
  earlier: [Return],
  line: Return,
  later: [Lot],
  issuers: Map<Text, Exposure>,
  owed: Int,
  step: Step,
) -> Bool {
  line.kept <= line.lot.quantity
    and is_round_return(line.lot, line.kept, step)
    and eligible_total(left_of(earlier) + [line.lot.with_quantity(line.kept)] + later, issuers)
      >= owed
    and every fewer: Units {
      if fewer < line.kept and is_round_return(line.lot, fewer, step) {
        eligible_total(left_of(earlier) + [line.lot.with_quantity(fewer)] + later, issuers) < owed
      }
    }
}

pub spec fn follow_the_rule(
  lines: [Return],
  lots: [Lot],
  issuers: Map<Text, Exposure>,
  owed: Int,
  step: Step,
) -> Bool {
  ordered = lines.map(line => line.lot)
  lot.is_by_haircut(ordered, lots) and every at, line in lines {
    keeps_fewest(lines[..at], line, ordered[at + 1..], issuers, owed, step)
  }
}

// Whether what's left after all the returns still covers, and no line could return another step,
// or all the rest.
pub spec fn leave_just_enough(
  found: Returns,
  issuers: Map<Text, Exposure>,
  owed: Int,
  step: Step,
) -> Bool {
  left = left_of(found.lines)
  found.eligible_after == eligible_total(left, issuers)
    and found.eligible_after >= owed
    and every at, each in left {
      if each.quantity > 0 {
        less = each.with_quantity(max(each.quantity - step, 0))
        eligible_total(left.with_item_at(at, less), issuers) < owed
      }
    }
}

pub fn find(lots: [Lot], assessed: Assessment, owed: Cents, step: Step) -> Returns {
  proved require is_assessment_of(assessed, lots) and assessed.total.eligible >= owed
  claim follow_the_rule(result.lines, lots, assessed.issuers, owed, step)
  claim leave_just_enough(result, assessed.issuers, owed, step)

  ordered = lot.by_haircut(lots)
  proof lot.order_changes_no_total(ordered, lots, assessed.issuers)
  bases = bases_below(ordered, assessed)
  var lines = List<Return>(), ladders = Map<Text, Ladder>(), eligible = assessed.total.eligible
  for at, each in ordered {
    invariant lines.map(line => line.lot) == ordered[..at]
    invariant lot.are_ladders_of(ladders, left_of(lines))
    invariant eligible == eligible_total(left_of(lines) + ordered[at..], assessed.issuers)
      and eligible >= owed
    invariant every i, line in lines {
      keeps_fewest(lines[..i], line, ordered[i + 1..], assessed.issuers, owed, step)
    }

    prove ordered[at..] == [each] + ordered[at + 1..]
    prove ordered[..at + 1] == ordered[..at] + [each]
    prove every done in left_of(lines) { done.haircut >= each.haircut }
    proof lot.haircuts_are_at_least(each.haircut, each.issuer, left_of(lines))
    edit earlier = ladders.get_or_insert_by(each.issuer, Ladder.new)
    prove earlier.held() == held_by(each.issuer, left_of(lines))
    (kept, after) = fewest_to_keep(each, earlier, bases[at], eligible, owed, step)
    proof search_answers_for_the_pledge(
      lines,
      Return { lot: each, kept },
      ordered[at + 1..],
      bases[at],
      assessed.issuers,
      eligible,
      after,
      owed,
      step,
    )
    eligible = after
    earlier.push(each.holding(kept))
    lines.push(Return { lot: each, kept })
  }

  proof no_more_could_go(lines, assessed.issuers, owed, step)
  Returns { lines, eligible_after: eligible }
}

// Returns the fewest units of this lot that keep the pledge covering after a round return, and the
// eligible total then.
fn fewest_to_keep(
  current: Lot,
  earlier: Ladder,
  later: Base,
  eligible: Cents,
  owed: Cents,
  step: Step,
) -> (Units, Cents) {
  claim is_search_result(result.0, result.1, current, earlier.held(), later, eligible, owed, step)

  other_issuers = eligible - issuer_eligible(earlier, current, current.quantity, later)
  fewest = current.quantity.partition_point(units => {
    other_issuers + issuer_eligible(earlier, current, units, later) < owed
  })

  prove fewest == 0
    or other_issuers + eligible_on(later, earlier.held(), current.with_quantity(fewest - 1)) < owed
  kept = round_kept(current, fewest, step)
  after = other_issuers + issuer_eligible(earlier, current, kept, later)
  (kept, after)
}

// Not one more unit could go, so a return is rounded down even if the multiple above is nearer.
fn round_kept(current: Lot, fewest: Units, step: Step) -> Units {
  require fewest <= current.quantity
  claim is_next_round(result, fewest, current, step)

  if fewest == 0 { 0 } else { fewest + (current.quantity - fewest) % step }
}

// The issuer's eligible value with this many units of a lot, what was kept of its earlier lots, and
// all of its later ones. An earlier one still matters, since its excess may move into the room
// that this one leaves.
fn issuer_eligible(earlier: Ladder, current: Lot, units: Units, later: Base) -> Cents {
  claim result == eligible_on(later, earlier.held(), current.with_quantity(units))

  Cents(
    (later.exact_eligible + earlier.exact_eligible_with(current.holding(units), later.room)) / whole
  )
}

// For each lot, the base that its issuer's later lots make. Those fill the limit before it does.
fn bases_below(ordered: [Lot], assessed: Assessment) -> List<Base> {
  proved require lot.is_highest_first(ordered)
  claim result.size == ordered.size
  claim every at, each in ordered {
    is_base_of(result[at], each.issuer, ordered[at + 1..], assessed.issuers)
  }

  var bases = List.filled(ordered.size, Base { exact_eligible: 0, room: 0 })
  var latest = Map<Text, Base>()
  for at, each in reverse ordered {
    invariant bases.size == ordered.size
    invariant every i in at..ordered.size {
      is_base_of(bases[i], ordered[i].issuer, ordered[i + 1..], assessed.issuers)
    }

    invariant every issuer: Text {
      if latest.get(issuer) is some(own) {
        is_base_of(own, issuer, ordered[at..], assessed.issuers)
      } else {
        held_by(issuer, ordered[at..]) == []
      }
    }

    prove ordered[at..] == [each] + ordered[at + 1..]
    prove every issuer: Text {
      issuer == each.issuer or held_by(issuer, ordered[at..]) == held_by(issuer, ordered[at + 1..])
    }

    base = latest.get(each.issuer)
      else Base { exact_eligible: 0, room: assessed.issuers[each.issuer].limit }
    proof valuation.nothing_is_eligible([], base.room)
    prove is_base_of(base, each.issuer, ordered[at + 1..], assessed.issuers)
    bases[at] = base
    counted = min(each.holding(each.quantity).market_value, base.room)
    proof lot_goes_on_its_base(
      each,
      ordered[at + 1..],
      assessed.issuers[each.issuer].limit,
      base.room,
      counted,
    )
    latest[each.issuer] = Base {
      exact_eligible: base.exact_eligible + haircut_value_of(counted, each.haircut),
      room: base.room - counted,
    }
  }

  bases
}
