// The lemmas behind ladder.stet's claims. Each goes through `exact_eligible` a term at a time.
part of ladder

pub spec fn are_in_range(holdings: [ExactHolding]) -> Bool {
  every holding in holdings { holding.market_value >= 0 and 0 <= holding.haircut <= 10_000 }
}

// One term of `exact_eligible`.
spec fn term(haircut: Int, holdings: [ExactHolding], limit: Int) -> Int {
  min(value_up_to(haircut, holdings), limit)
}

// Its first terms, for induction.
spec fn first_terms(count: Int, holdings: [ExactHolding], limit: Int) -> Int {
  range_list(0, count).sum(haircut => term(haircut, holdings, limit))
}

proof fn value_of_lower(holdings: [ExactHolding], higher: Int, haircut: Int) {
  require 0 <= higher <= holdings.size
  require every i, holding in holdings { (holding.haircut > haircut) == (i < higher) }
  claim value_up_to(haircut, holdings) == exact_value(holdings) - exact_value(holdings[..higher])
}

pub proof fn nothing_is_eligible(holdings: [ExactHolding], limit: Int) {
  require are_in_range(holdings), limit >= 0
  claim if limit == 0 or holdings.size == 0 { exact_eligible(holdings, limit) == 0 }
}

pub proof fn extra_gets_what_is_left(
  holdings: [ExactHolding],
  extra: ExactHolding,
  limit: Int,
  kept: Int,
) {
  require are_in_range(holdings), are_in_range([extra])
  require kept == min(max(limit - value_up_to(extra.haircut, holdings), 0), extra.market_value)
  claim exact_eligible(holdings + [extra], limit)
    == kept * (10_000 - extra.haircut) + exact_eligible(holdings, limit - kept)

  extra_in_first_terms(10_000, holdings, extra, limit, kept)
}

proof fn extra_in_first_terms(
  count: Int,
  holdings: [ExactHolding],
  extra: ExactHolding,
  limit: Int,
  kept: Int,
) {
  require are_in_range(holdings), are_in_range([extra])
  require kept == min(max(limit - value_up_to(extra.haircut, holdings), 0), extra.market_value)
  decreases count
  claim first_terms(count, holdings + [extra], limit)
    == kept * max(count - extra.haircut, 0) + first_terms(count, holdings, limit - kept)

  if count > 0 {
    last = count - 1
    extra_in_first_terms(last, holdings, extra, limit, kept)
    prove term(last, holdings + [extra], limit)
      == term(last, holdings, limit - kept) + if extra.haircut <= last { kept } else { 0 }
  }
}

proof fn all_count_under_the_limit(holdings: [ExactHolding], limit: Int) {
  require are_in_range(holdings)
  decreases holdings.size
  claim if exact_value(holdings) <= limit {
    exact_eligible(holdings, limit) == exact_worth(holdings)
  }

  if exact_value(holdings) <= limit {
    if holdings.last() is some(last) {
      others = holdings[..holdings.size - 1]
      extra_gets_what_is_left(others, last, limit, last.market_value)
      all_count_under_the_limit(others, limit - last.market_value)
    }
  }
}

pub proof fn lower_haircuts_fill_first(
  higher: [ExactHolding],
  lower: [ExactHolding],
  limit: Int,
  room: Int,
) {
  require are_in_range(higher), are_in_range(lower), room == max(limit - exact_value(lower), 0)
  require every high in higher {
    every low in lower { low.haircut <= high.haircut }
  }

  claim exact_eligible(higher + lower, limit)
    == exact_eligible(lower, limit) + exact_eligible(higher, room)

  lower_in_first_terms(10_000, higher, lower, limit, room)
}

proof fn lower_in_first_terms(
  count: Int,
  higher: [ExactHolding],
  lower: [ExactHolding],
  limit: Int,
  room: Int,
) {
  require are_in_range(higher), are_in_range(lower), room == max(limit - exact_value(lower), 0)
  require every high in higher {
    every low in lower { low.haircut <= high.haircut }
  }

  decreases count
  claim first_terms(count, higher + lower, limit)
    == first_terms(count, lower, limit) + first_terms(count, higher, room)

  if count > 0 {
    last = count - 1
    lower_in_first_terms(last, higher, lower, limit, room)
    if every high in higher { high.haircut > last } {
      prove value_up_to(last, higher) == 0
    } else {
      prove value_up_to(last, lower) == exact_value(lower)
    }
  }
}

proof fn excess_ends_in(holdings: [ExactHolding], reached: Int, limit: Int, remainder: Int) {
  require are_in_range(holdings), 1 <= reached <= holdings.size
  require every j in 0..holdings.size {
    every i in 0..j { holdings[i].haircut >= holdings[j].haircut }
  }

  require remainder == limit - exact_value(holdings) + exact_value(holdings[..reached])
  require 0 <= remainder <= holdings[reached - 1].market_value
  claim exact_eligible(holdings, limit)
    == remainder * (10_000 - holdings[reached - 1].haircut)
      + exact_worth(holdings)
      - exact_worth(holdings[..reached])

  (gone, split, lower) = (holdings[..reached - 1], holdings[reached - 1], holdings[reached..])
  prove holdings[..reached] == gone + [split]
  prove holdings == holdings[..reached] + lower
  lower_haircuts_fill_first(holdings[..reached], lower, limit, remainder)
  all_count_under_the_limit(lower, limit)
  lower_haircuts_fill_first(gone, [split], remainder, 0)
  nothing_is_eligible(gone, 0)
  extra_gets_what_is_left([], split, remainder, remainder)
  nothing_is_eligible([], 0)
}

pub proof fn eligible_is_not_negative(holdings: [ExactHolding], limit: Int) {
  require are_in_range(holdings), limit >= 0
  claim exact_eligible(holdings, limit) >= 0
}
