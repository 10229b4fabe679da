// Says what an issuer would be worth with one more holding, without going through the others again.
//
// A worth here is an eligible value before it's rounded, in ten-thousandths of a cent.
part proofs/ladder

import ./money { BasisPoints, Cents, whole }
import ./valuation {
  ExactHolding, Holding, are_in_range, as_exact, exact_eligible, exact_value, exact_worth,
  value_up_to,
}

// One issuer's holdings, with the highest haircut first, which is the order that they're set aside
// in. `values[n]` is the market value of the first n, and `worths[n]` is their worth with no limit.
pub type Ladder { holdings: List<Holding>, values: List<i128>, worths: List<i128> }
  claim every j in 0..@holdings.size {
    every i in 0..j { @holdings[i].haircut >= @holdings[j].haircut }
  }

  claim @values.size == @holdings.size + 1 and @worths.size == @holdings.size + 1
  claim every n, value in @values { value == exact_value(@holdings.map(as_exact)[..n]) }
  claim every n, worth in @worths { worth == exact_worth(@holdings.map(as_exact)[..n]) }

pub spec fn Ladder.held(self) -> [ExactHolding] { @holdings.map(as_exact) }

pub fn Ladder.new() -> Ladder {
  claim result.held() == []

  Ladder { holdings: [], values: [0], worths: [0] }
}

pub fn Ladder.push(edit self, holding: Holding) {
  proved require every earlier in @held() { earlier.haircut >= holding.haircut }
  claim @held() == (old self).held() + [as_exact(holding)]

  count = @holdings.size
  @values.push(@values[count] + holding.market_value)
  @worths.push(@worths[count] + worth_of(holding.market_value, holding.haircut))
  @holdings.push(holding)
}

// The extra holding gets what the lower haircuts leave of the limit, and the others share the rest.
pub fn Ladder.worth_with(self, extra: Holding, limit: Cents) -> i128 {
  claim result == exact_eligible(@held() + [as_exact(extra)], limit)

  higher = @holdings.partition_point(holding => holding.haircut > extra.haircut)
  proof value_of_lower(@held(), higher, extra.haircut)
  lower_value = @values[@holdings.size] - @values[higher]
  kept = Cents(min(max(limit - lower_value, 0), extra.market_value))
  proof valuation.extra_gets_what_is_left(@held(), as_exact(extra), limit, kept)
  worth_of(kept, extra.haircut) + @worth(limit - kept)
}

fn Ladder.worth(self, limit: Cents) -> i128 {
  claim result == exact_eligible(@held(), limit)

  count = @holdings.size
  excess = @values[count] - limit
  prove @held()[..count] == @held()
  proof valuation.all_count_under_the_limit(@held(), limit)
  if excess <= 0 { return @worths[count] }

  // The excess reaches this many holdings, and the last of them may remain in part.
  reached = @values.partition_point(value => value < excess)
  remainder = Cents(@values[reached] - excess)
  proof excess_ends_in(@held(), reached, limit, remainder)
  worth_of(remainder, @holdings[reached - 1].haircut) + @worths[count] - @worths[reached]
}

pub fn worth_of(market_value: Cents, haircut: BasisPoints) -> i128 {
  i128(market_value) * (whole - haircut)
}
