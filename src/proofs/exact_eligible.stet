// The general facts about `exact_eligible`, for every module's proofs. The harder ones go through
// it a term at a time.
part of valuation

pub spec fn are_in_range(holdings: [ExactHolding]) -> Bool {
  every holding in holdings { holding.market_value >= 0 and 0 <= holding.haircut <= 10_000 }
}

// One term of `exact_eligible`.
spec fn term(haircut: Int, holdings: [ExactHolding], limit: Int) -> Int {
  min(value_up_to(haircut, holdings), limit)
}

// Its first terms, for induction.
spec fn first_terms(count: Int, holdings: [ExactHolding], limit: Int) -> Int {
  range_list(0, count).sum(haircut => term(haircut, holdings, limit))
}

pub proof fn nothing_is_eligible(holdings: [ExactHolding], limit: Int) {
  require are_in_range(holdings), limit >= 0
  claim if limit == 0 or holdings.size == 0 { exact_eligible(holdings, limit) == 0 }
}

pub proof fn eligible_is_not_negative(holdings: [ExactHolding], limit: Int) {
  require are_in_range(holdings), limit >= 0
  claim exact_eligible(holdings, limit) >= 0
}

pub proof fn order_is_ignored(a: [ExactHolding], b: [ExactHolding], limit: Int) {
  require is_permutation(a, b)
  claim exact_eligible(a, limit) == exact_eligible(b, limit)
}

proof fn removing_never_adds(holdings: [ExactHolding], at: Int, limit: Int) {
  require are_in_range(holdings), 0 <= at < holdings.size
  claim exact_eligible(holdings.without(at), limit) <= exact_eligible(holdings, limit)
}

pub proof fn extra_gets_what_is_left(
  holdings: [ExactHolding],
  extra: ExactHolding,
  limit: Int,
  kept: Int,
) {
  require are_in_range(holdings), are_in_range([extra])
  require kept == min(max(limit - value_up_to(extra.haircut, holdings), 0), extra.market_value)
  claim exact_eligible(holdings + [extra], limit)
    == kept * (10_000 - extra.haircut) + exact_eligible(holdings, limit - kept)

  extra_in_first_terms(10_000, holdings, extra, limit, kept)
}

proof fn extra_in_first_terms(
  count: Int,
  holdings: [ExactHolding],
  extra: ExactHolding,
  limit: Int,
  kept: Int,
) {
  require are_in_range(holdings), are_in_range([extra])
  require kept == min(max(limit - value_up_to(extra.haircut, holdings), 0), extra.market_value)
  decreases count
  claim first_terms(count, holdings + [extra], limit)
    == kept * max(count - extra.haircut, 0) + first_terms(count, holdings, limit - kept)

  if count > 0 {
    last = count - 1
    extra_in_first_terms(last, holdings, extra, limit, kept)
    prove term(last, holdings + [extra], limit)
      == term(last, holdings, limit - kept) + if extra.haircut <= last { kept } else { 0 }
  }
}

pub proof fn all_count_under_the_limit(holdings: [ExactHolding], limit: Int) {
  require are_in_range(holdings)
  decreases holdings.size
  claim if exact_market_value(holdings) <= limit {
    exact_eligible(holdings, limit) == exact_haircut_value(holdings)
  }

  if exact_market_value(holdings) <= limit {
    if holdings.last() is some(last) {
      others = holdings[..holdings.size - 1]
      extra_gets_what_is_left(others, last, limit, last.market_value)
      all_count_under_the_limit(others, limit - last.market_value)
    }
  }
}

pub proof fn lower_haircuts_fill_first(
  higher: [ExactHolding],
  lower: [ExactHolding],
  limit: Int,
  room: Int,
) {
  require are_in_range(higher),
    are_in_range(lower),
    room == max(limit - exact_market_value(lower), 0)
  require every high in higher {
    every low in lower { low.haircut <= high.haircut }
  }

  claim exact_eligible(higher + lower, limit)
    == exact_eligible(lower, limit) + exact_eligible(higher, room)

  lower_in_first_terms(10_000, higher, lower, limit, room)
}

proof fn lower_in_first_terms(
  count: Int,
  higher: [ExactHolding],
  lower: [ExactHolding],
  limit: Int,
  room: Int,
) {
  require are_in_range(higher),
    are_in_range(lower),
    room == max(limit - exact_market_value(lower), 0)
  require every high in higher {
    every low in lower { low.haircut <= high.haircut }
  }

  decreases count
  claim first_terms(count, higher + lower, limit)
    == first_terms(count, lower, limit) + first_terms(count, higher, room)

  if count > 0 {
    last = count - 1
    lower_in_first_terms(last, higher, lower, limit, room)
    if every high in higher { high.haircut > last } {
      prove value_up_to(last, higher) == 0
    } else {
      prove value_up_to(last, lower) == exact_market_value(lower)
    }
  }
}

pub proof fn highest_haircut_gets_what_is_left(
  highest: ExactHolding,
  lower: [ExactHolding],
  limit: Int,
  kept: Int,
) {
  require are_in_range([highest]), are_in_range(lower)
  require every low in lower { low.haircut <= highest.haircut }
  require kept == min(highest.market_value, max(limit - exact_market_value(lower), 0))
  claim exact_eligible([highest] + lower, limit)
    == exact_eligible(lower, limit) + kept * (10_000 - highest.haircut)

  room = max(limit - exact_market_value(lower), 0)
  lower_haircuts_fill_first([highest], lower, limit, room)
  extra_gets_what_is_left([], highest, room, kept)
  nothing_is_eligible([], room - kept)
}

// Whether these are the same holdings, with no more in any, where `more` counts in finer parts.
pub spec fn is_at_most(less: [ExactHolding], more: [ExactHolding], parts: Int) -> Bool {
  less.size == more.size and every i in 0..less.size {
    less[i].haircut == more[i].haircut and less[i].market_value * parts <= more[i].market_value
  }
}

proof fn value_up_to_grows(haircut: Int, less: [ExactHolding], more: [ExactHolding], parts: Int) {
  require is_at_most(less, more, parts)
  claim value_up_to(haircut, less) * parts <= value_up_to(haircut, more)

  if less.size > 0 {
    last = less.size - 1
    value_up_to_grows(haircut, less[..last], more[..last], parts)
  }
}

pub proof fn exact_eligible_grows(
  less: [ExactHolding],
  more: [ExactHolding],
  parts: Int,
  limit: Int,
) {
  require parts >= 1, is_at_most(less, more, parts)
  claim exact_eligible(less, limit) * parts <= exact_eligible(more, limit * parts)
  prove every haircut: Int {
    parts * term(haircut, less, limit) <= term(haircut, more, limit * parts)
  } by {
    value_up_to_grows(haircut, less, more, parts)
  }

  sum_scaled(
    range_list(0, 10_000),
    parts,
    haircut => term(haircut, less, limit),
    haircut => parts * term(haircut, less, limit),
  )
  sum_le(
    range_list(0, 10_000),
    haircut => parts * term(haircut, less, limit),
    haircut => term(haircut, more, limit * parts),
  )
}
