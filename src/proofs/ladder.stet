// The lemmas behind ladder.stet's searches. Those that hold of any holdings are in
// exact_eligible.stet.
part of ladder

proof fn value_of_lower(holdings: [ExactHolding], higher: Int, haircut: Int) {
  require 0 <= higher <= holdings.size
  require every i, holding in holdings { (holding.haircut > haircut) == (i < higher) }
  claim value_up_to(haircut, holdings)
    == exact_market_value(holdings) - exact_market_value(holdings[..higher])
}

proof fn excess_ends_in(holdings: [ExactHolding], reached: Int, limit: Int, remainder: Int) {
  require are_in_range(holdings), 1 <= reached <= holdings.size
  require every j in 0..holdings.size {
    every i in 0..j { holdings[i].haircut >= holdings[j].haircut }
  }

  require remainder
    == limit - exact_market_value(holdings) + exact_market_value(holdings[..reached])
  require 0 <= remainder <= holdings[reached - 1].market_value
  claim exact_eligible(holdings, limit)
    == remainder * (10_000 - holdings[reached - 1].haircut)
      + exact_haircut_value(holdings)
      - exact_haircut_value(holdings[..reached])

  (gone, split, lower) = (holdings[..reached - 1], holdings[reached - 1], holdings[reached..])

  // The holdings fall into those that are set aside whole, the one that's split, and the rest.
  prove holdings == gone + [split] + lower
  valuation.lower_haircuts_fill_first(holdings[..reached], lower, limit, remainder)
  valuation.all_count_under_the_limit(lower, limit)
  valuation.lower_haircuts_fill_first(gone, [split], remainder, 0)
  valuation.nothing_is_eligible(gone, 0)
  valuation.highest_haircut_gets_what_is_left(split, [], remainder, remainder)
  valuation.nothing_is_eligible([], remainder)
}
