// The lemmas behind valuation.stet's claims.
part of valuation

// One term of `exact_eligible`.
spec fn remainder_up_to(haircut: Int, holdings: [Holding], limit: Int) -> Int {
  min(value_up_to(haircut, holdings.map(as_exact)), limit)
}

// The first terms of `exact_eligible`, for induction.
spec fn first_terms(count: Int, holdings: [Holding], limit: Int) -> Int {
  range_list(0, count).sum(haircut => remainder_up_to(haircut, holdings, limit))
}

proof fn value_up_to_in_cents(haircut: Int, holdings: [Holding]) {
  claim value_up_to(haircut, holdings.map(as_exact))
    == holdings.sum(holding => if holding.haircut <= haircut { holding.market_value } else { 0 })
}

proof fn nothing_is_eligible(limit: Cents) { claim exact_eligible([], limit) == 0 }

proof fn highest_haircut_gets_what_is_left(lower: [Holding], next: Holding, limit: Cents) {
  require every holding in lower { holding.haircut <= next.haircut }
  claim exact_eligible((lower + [next]).map(as_exact), limit)
    == exact_eligible(lower.map(as_exact), limit)
      + min(next.market_value, limit - min(market_value_of(lower), limit)) * (10_000 - next.haircut)

  highest_haircut_in_first_terms(
    10_000,
    lower,
    next,
    limit,
    min(next.market_value, limit - min(market_value_of(lower), limit)),
  )
}

proof fn highest_haircut_in_first_terms(
  count: Int,
  lower: [Holding],
  next: Holding,
  limit: Cents,
  kept: Int,
) {
  require every holding in lower { holding.haircut <= next.haircut }
  require kept == min(next.market_value, limit - min(market_value_of(lower), limit))
  decreases count
  claim first_terms(count, lower + [next], limit)
    == first_terms(count, lower, limit) + kept * max(count - next.haircut, 0)

  if count > 0 {
    last = count - 1
    highest_haircut_in_first_terms(last, lower, next, limit, kept)
    value_up_to_in_cents(last, lower + [next])
    prove if next.haircut <= last {
      value_up_to(last, lower.map(as_exact)) == market_value_of(lower)
    }
  }
}

proof fn order_is_ignored(a: [Holding], b: [Holding], limit: Int) {
  require is_permutation(a, b)
  claim exact_eligible(a.map(as_exact), limit) == exact_eligible(b.map(as_exact), limit)
}

proof fn removing_never_adds(holdings: [Holding], at: Int, limit: Int) {
  require 0 <= at < holdings.size
  claim exact_eligible(holdings.without(at).map(as_exact), limit)
    <= exact_eligible(holdings.map(as_exact), limit)
}

proof fn market_value_grows(less: [Holding], more: [Holding]) {
  require less.size == more.size
  require every i in 0..less.size { less[i].market_value <= more[i].market_value }
  claim market_value_of(less) <= market_value_of(more)

  if less.size > 0 {
    market_value_grows(less[..less.size - 1], more[..more.size - 1])
  }
}

spec fn is_at_most(less: [Holding], more: [ExactHolding], parts: Int) -> Bool {
  less.size == more.size and every i in 0..less.size {
    less[i].haircut == more[i].haircut and less[i].market_value * parts <= more[i].market_value
  }
}

proof fn value_up_to_grows(haircut: Int, less: [Holding], more: [ExactHolding], parts: Int) {
  require is_at_most(less, more, parts)
  claim value_up_to(haircut, less.map(as_exact)) * parts <= value_up_to(haircut, more)

  if less.size > 0 {
    last = less.size - 1
    value_up_to_grows(haircut, less[..last], more[..last], parts)
  }
}

proof fn exact_eligible_grows(less: [Holding], more: [ExactHolding], parts: Int, limit: Int) {
  require parts >= 1, is_at_most(less, more, parts)
  claim exact_eligible(less.map(as_exact), limit) * parts <= exact_eligible(more, limit * parts)
  prove every haircut: Int {
    parts * remainder_up_to(haircut, less, limit) <= min(value_up_to(haircut, more), limit * parts)
  } by {
    value_up_to_grows(haircut, less, more, parts)
  }

  sum_scaled(
    range_list(0, 10_000),
    parts,
    haircut => remainder_up_to(haircut, less, limit),
    haircut => parts * remainder_up_to(haircut, less, limit),
  )
  sum_le(
    range_list(0, 10_000),
    haircut => parts * remainder_up_to(haircut, less, limit),
    haircut => min(value_up_to(haircut, more), limit * parts),
  )
}
