// Says what an issuer's eligible value would be with one more holding, without going through the
// others again.
//
// Eligible values and haircut values aren't rounded here, and are in ten-thousandths of a cent.
part proofs/ladder

import ./money { BasisPoints, Cents, whole }
import ./valuation {
  ExactHolding, Holding, are_in_range, as_exact, exact_eligible, exact_haircut_value,
  exact_market_value, value_up_to,
}

// One issuer's holdings, with the highest haircut first, which is the order that they're set aside
// in. `market_values[n]` and `haircut_values[n]` are those of the first n, with no limit.
pub type Ladder { holdings: List<Holding>, market_values: List<i128>, haircut_values: List<i128> }
  claim every j in 0..@holdings.size {
    every i in 0..j { @holdings[i].haircut >= @holdings[j].haircut }
  }

  claim @market_values.size == @holdings.size + 1 and @haircut_values.size == @holdings.size + 1
  claim every n, value in @market_values {
    value == exact_market_value(@holdings.map(as_exact)[..n])
  }
  claim every n, value in @haircut_values {
    value == exact_haircut_value(@holdings.map(as_exact)[..n])
  }

pub spec fn Ladder.held(self) -> [ExactHolding] { @holdings.map(as_exact) }

pub fn Ladder.new() -> Ladder {
  claim result.held() == []

  Ladder { holdings: [], market_values: [0], haircut_values: [0] }
}

pub fn Ladder.push(edit self, holding: Holding) {
  proved require every earlier in @held() { earlier.haircut >= holding.haircut }
  claim @held() == (old self).held() + [as_exact(holding)]

  count = @holdings.size
  @market_values.push(@market_values[count] + holding.market_value)
  @haircut_values.push(
    @haircut_values[count] + haircut_value_of(holding.market_value, holding.haircut)
  )
  @holdings.push(holding)
}

// The extra holding gets what the lower haircuts leave of the limit, and the others share the rest.
pub fn Ladder.exact_eligible_with(self, extra: Holding, limit: Cents) -> i128 {
  claim result == exact_eligible(@held() + [as_exact(extra)], limit)

  higher = @holdings.partition_point(holding => holding.haircut > extra.haircut)
  proof value_of_lower(@held(), higher, extra.haircut)
  lower_value = @market_values[@holdings.size] - @market_values[higher]
  kept = Cents(min(max(limit - lower_value, 0), extra.market_value))
  proof valuation.extra_gets_what_is_left(@held(), as_exact(extra), limit, kept)
  haircut_value_of(kept, extra.haircut) + @exact_eligible(limit - kept)
}

fn Ladder.exact_eligible(self, limit: Cents) -> i128 {
  claim result == exact_eligible(@held(), limit)

  count = @holdings.size
  excess = @market_values[count] - limit
  prove @held()[..count] == @held()
  proof valuation.all_count_under_the_limit(@held(), limit)
  if excess <= 0 { return @haircut_values[count] }

  // The excess reaches this many holdings, and the last of them may remain in part.
  reached = @market_values.partition_point(value => value < excess)
  remainder = Cents(@market_values[reached] - excess)
  proof excess_ends_in(@held(), reached, limit, remainder)
  haircut_value_of(remainder, @holdings[reached - 1].haircut)
    + @haircut_values[count]
    - @haircut_values[reached]
}

pub fn haircut_value_of(market_value: Cents, haircut: BasisPoints) -> i128 {
  i128(market_value) * (whole - haircut)
}
