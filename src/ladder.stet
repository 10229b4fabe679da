// Says what an issuer would be worth with one more holding, without going through the others again.
//
// A worth here is an eligible value before it's rounded, in ten-thousandths of a cent.
import ./money { BasisPoints, Cents, whole }
import ./valuation { Holding }

// One issuer's holdings, with the highest haircut first, which is the order that they're set aside
// in. `values[n]` is the market value of the first n, and `worths[n]` is their worth with no limit.
pub type Ladder { holdings: List<Holding>, values: List<i128>, worths: List<i128> }

pub fn Ladder.new() -> Ladder { Ladder { holdings: [], values: [0], worths: [0] } }

// The holding's haircut can't be higher than any that's there already.
pub fn Ladder.push(edit self, holding: Holding) {
  count = @holdings.size
  @values.push(@values[count] + holding.market_value)
  @worths.push(@worths[count] + worth_of(holding.market_value, holding.haircut))
  @holdings.push(holding)
}

// The extra holding gets what the lower haircuts leave of the limit, and the others share the rest.
pub fn Ladder.worth_with(self, extra: Holding, limit: Cents) -> i128 {
  higher = @holdings.partition_point(holding => holding.haircut > extra.haircut)
  lower_value = @values[@holdings.size] - @values[higher]
  kept = Cents(min(max(limit - lower_value, 0), extra.market_value))
  worth_of(kept, extra.haircut) + @worth(limit - kept)
}

fn Ladder.worth(self, limit: Cents) -> i128 {
  count = @holdings.size
  excess = @values[count] - limit
  if excess <= 0 { return @worths[count] }

  // The excess reaches this many holdings, and the last of them may remain in part.
  reached = @values.partition_point(value => value < excess)
  part = Cents(@values[reached] - excess)
  worth_of(part, @holdings[reached - 1].haircut) + @worths[count] - @worths[reached]
}

pub fn worth_of(market_value: Cents, haircut: BasisPoints) -> i128 {
  i128(market_value) * (whole - haircut)
}
