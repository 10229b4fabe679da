// The lemmas behind valuation.stet's claims that are about holdings in whole cents. Those about
// `exact_eligible` itself are in exact_eligible.stet.
part of valuation

// One turn of `value`'s loop.
proof fn next_holding_adds(lower: [Holding], next: Holding, limit: Cents, kept: Int) {
  require every holding in lower { holding.haircut <= next.haircut }
  require kept == min(next.market_value, max(limit - market_value_of(lower), 0))
  claim exact_eligible((lower + [next]).map(as_exact), limit)
    == exact_eligible(lower.map(as_exact), limit) + kept * (10_000 - next.haircut)

  highest_haircut_gets_what_is_left(as_exact(next), lower.map(as_exact), limit, kept)
  order_is_ignored((lower + [next]).map(as_exact), [as_exact(next)] + lower.map(as_exact), limit)
}

proof fn market_value_grows(less: [Holding], more: [Holding]) {
  require less.size == more.size
  require every i in 0..less.size { less[i].market_value <= more[i].market_value }
  claim market_value_of(less) <= market_value_of(more)

  if less.size > 0 {
    market_value_grows(less[..less.size - 1], more[..more.size - 1])
  }
}
