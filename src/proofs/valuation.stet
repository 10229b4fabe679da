// The lemma behind `value`'s loop. The general facts that it uses are in exact_eligible.stet.
part of valuation

proof fn next_holding_adds(lower: [Holding], next: Holding, limit: Cents, kept: Int) {
  require every holding in lower { holding.haircut <= next.haircut }
  require kept == min(next.market_value, max(limit - market_value_of(lower), 0))
  claim exact_eligible((lower + [next]).map(as_exact), limit)
    == exact_eligible(lower.map(as_exact), limit) + kept * (10_000 - next.haircut)

  highest_haircut_gets_what_is_left(as_exact(next), lower.map(as_exact), limit, kept)
  order_is_ignored((lower + [next]).map(as_exact), [as_exact(next)] + lower.map(as_exact), limit)
}
