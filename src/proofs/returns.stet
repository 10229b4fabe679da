// The lemmas behind returns.stet's claims.
part of returns

spec fn is_base_of(base: Base, issuer: Text, lots: [Lot], issuers: Map<Text, Exposure>) -> Bool {
  issuers.get(issuer) is some(exposure)
    and base.exact_eligible == exact_eligible(held_by(issuer, lots), exposure.limit)
    and base.room == max(exposure.limit - exact_market_value(held_by(issuer, lots)), 0)
}

spec fn eligible_on(base: Base, earlier: [ExactHolding], current: Lot) -> Int {
  (base.exact_eligible + exact_eligible(earlier + [current.as_holding()], base.room)) / 10_000
}

// All that a binary search shows, which is only about the numbers beside the place where it ends.
spec fn search_ends_at(
  fewest: Units,
  current: Lot,
  earlier: [ExactHolding],
  base: Base,
  eligible: Int,
  owed: Int,
) -> Bool {
  other_issuers = eligible - eligible_on(base, earlier, current)
  (fewest == current.quantity
      or other_issuers + eligible_on(base, earlier, current.with_quantity(fewest)) >= owed)
    and (fewest == 0
      or other_issuers + eligible_on(base, earlier, current.with_quantity(fewest - 1)) < owed)
}

// Whether this is the first number from `fewest` on that makes a round return.
spec fn is_next_round(kept: Units, fewest: Units, current: Lot, step: Step) -> Bool {
  fewest <= kept <= current.quantity
    and is_round_return(current, kept, step)
    and every fewer: Units {
      if fewest <= fewer < kept { not is_round_return(current, fewer, step) }
    }
}

spec fn is_search_result(
  kept: Units,
  after: Int,
  current: Lot,
  earlier: [ExactHolding],
  base: Base,
  eligible: Int,
  owed: Int,
  step: Step,
) -> Bool {
  other_issuers = eligible - eligible_on(base, earlier, current)
  after == other_issuers + eligible_on(base, earlier, current.with_quantity(kept))
    and any fewest: Units {
      search_ends_at(fewest, current, earlier, base, eligible, owed)
        and is_next_round(kept, fewest, current, step)
    }
}

proof fn later_lots_fill_first(
  higher: [ExactHolding],
  current: Lot,
  later: [Lot],
  limit: Int,
  room: Int,
) {
  require are_in_range(higher), every holding in higher { holding.haircut >= current.haircut }
  require every each in later { each.haircut <= current.haircut }
  require room == max(limit - exact_market_value(held_by(current.issuer, later)), 0)
  claim exact_eligible(higher + held_by(current.issuer, later), limit)
    == exact_eligible(held_by(current.issuer, later), limit) + exact_eligible(higher, room)

  valuation.lower_haircuts_fill_first(higher, held_by(current.issuer, later), limit, room)
}

proof fn lot_goes_on_its_base(current: Lot, later: [Lot], limit: Int, room: Int, counted: Int) {
  require every each in later { each.haircut <= current.haircut }
  require room == max(limit - exact_market_value(held_by(current.issuer, later)), 0)
  require counted == min(current.as_holding().market_value, room)
  claim exact_eligible(held_by(current.issuer, [current] + later), limit)
    == exact_eligible(held_by(current.issuer, later), limit) + counted * (10_000 - current.haircut)
  claim room - counted
    == max(limit - exact_market_value(held_by(current.issuer, [current] + later)), 0)

  valuation.highest_haircut_gets_what_is_left(
    current.as_holding(),
    held_by(current.issuer, later),
    limit,
    counted,
  )
}

spec fn comes_between(earlier: [Lot], current: Lot, later: [Lot]) -> Bool {
  (every each in earlier { each.haircut >= current.haircut })
    and every each in later { each.haircut <= current.haircut }
}

// The total is `eligible_on`, plus an amount that doesn't depend on the current lot's quantity.
proof fn total_by_base(
  earlier: [Lot],
  current: Lot,
  later: [Lot],
  base: Base,
  issuers: Map<Text, Exposure>,
) {
  require comes_between(earlier, current, later), is_base_of(base, current.issuer, later, issuers)
  claim eligible_total(earlier + [current] + later, issuers)
    == eligible_on(base, held_by(current.issuer, earlier), current)
      + eligible_total(earlier + later, issuers)
      - eligible_for(current.issuer, earlier + later, issuers[current.issuer].limit)

  higher = held_by(current.issuer, earlier) + [current.as_holding()]
  lot.other_issuers_stay(earlier, current, later, issuers)
  prove held_by(current.issuer, earlier + [current] + later)
    == higher + held_by(current.issuer, later)
  later_lots_fill_first(higher, current, later, issuers[current.issuer].limit, base.room)
}

// The total never falls as a lot grows, so it covers from where the search ends, and not before.
proof fn search_finds_the_boundary(
  fewest: Units,
  earlier: [Lot],
  current: Lot,
  later: [Lot],
  base: Base,
  issuers: Map<Text, Exposure>,
  eligible: Int,
  owed: Int,
) {
  require comes_between(earlier, current, later), is_base_of(base, current.issuer, later, issuers)
  require eligible == eligible_total(earlier + [current] + later, issuers), eligible >= owed
  require search_ends_at(fewest, current, held_by(current.issuer, earlier), base, eligible, owed)
  claim every units: Units {
    (eligible_total(earlier + [current.with_quantity(units)] + later, issuers) >= owed)
      == (units >= fewest)
  } by {
    tried = earlier + [current.with_quantity(units)] + later
    total_by_base(earlier, current, later, base, issuers)
    if units >= fewest {
      enough = current.with_quantity(fewest)
      total_by_base(earlier, enough, later, base, issuers)
      lot.eligible_total_grows(earlier + [enough] + later, tried, issuers)
    } else {
      short = current.with_quantity(fewest - 1)
      total_by_base(earlier, short, later, base, issuers)
      lot.eligible_total_grows(tried, earlier + [short] + later, issuers)
    }
  }
}

proof fn search_answers_for_the_pledge(
  earlier: [Return],
  line: Return,
  later: [Lot],
  base: Base,
  issuers: Map<Text, Exposure>,
  eligible: Int,
  after: Int,
  owed: Int,
  step: Step,
) {
  require comes_between(left_of(earlier), line.lot, later),
    is_base_of(base, line.lot.issuer, later, issuers)
  require eligible == eligible_total(left_of(earlier) + [line.lot] + later, issuers),
    eligible >= owed
  require is_search_result(
    line.kept,
    after,
    line.lot,
    held_by(line.lot.issuer, left_of(earlier)),
    base,
    eligible,
    owed,
    step,
  )
  claim after == eligible_total(left_of(earlier + [line]) + later, issuers) and after >= owed
  claim keeps_fewest(earlier, line, later, issuers, owed, step)

  left = left_of(earlier)
  total_by_base(left, line.lot, later, base, issuers)
  total_by_base(left, line.lot.with_quantity(line.kept), later, base, issuers)
  prove left_of(earlier + [line]) == left + [line.lot.with_quantity(line.kept)]
  prove every fewest: Units {
    if search_ends_at(fewest, line.lot, held_by(line.lot.issuer, left), base, eligible, owed)
        and is_next_round(line.kept, fewest, line.lot, step) {
      keeps_fewest(earlier, line, later, issuers, owed, step)
    }
  } by {
    search_finds_the_boundary(fewest, left, line.lot, later, base, issuers, eligible, owed)
  }
}

proof fn another_step_is_round(line: Return, step: Step) {
  require line.kept <= line.lot.quantity, is_round_return(line.lot, line.kept, step)
  claim is_round_return(line.lot, max(line.kept - step, 0), step)
}

// One step fewer fell short while the later lots were whole, and returning some of those adds
// nothing.
proof fn no_more_could_go(lines: [Return], issuers: Map<Text, Exposure>, owed: Int, step: Step) {
  require every at, line in lines {
    keeps_fewest(lines[..at], line, lines.map(each => each.lot)[at + 1..], issuers, owed, step)
  }

  spec left = left_of(lines)
  claim every at, each in left {
    if each.quantity > 0 {
      less = each.with_quantity(max(each.quantity - step, 0))
      eligible_total(left.with_item_at(at, less), issuers) < owed
    }
  } by {
    another_step_is_round(lines[at], step)
    short = lines[at].lot.with_quantity(max(lines[at].kept - step, 0))
    then = left_of(lines[..at]) + [short] + lines.map(line => line.lot)[at + 1..]

    // This was the pledge when the line's turn came, and the rule found it short.
    prove eligible_total(then, issuers) < owed
    lot.eligible_total_grows(left.with_item_at(at, short), then, issuers)
  }
}
