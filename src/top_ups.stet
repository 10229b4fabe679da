// Finds how much more of each security would cure a shortfall by itself.
import ./assessment { Assessment }
import ./ladder { Ladder }
import ./lot { Lot, Units }
import ./money { Cents, whole }

// The lot is the security's first.
pub data TopUp { lot: Lot, units: Units }

pub fn find(lots: [Lot], assessed: Assessment, owed: Cents) -> List<TopUp> {
  ladders = ladders_by_issuer(lots)
  first_of_each_security(lots).filter_map(first => {
    units = try fewest_units(first, ladders[first.issuer], assessed, owed)
    TopUp { lot: first, units }
  })
}

fn ladders_by_issuer(lots: [Lot]) -> Map<Text, Ladder> {
  var ladders = Map<Text, Ladder>()
  for each in lots.sorted_by(each => -each.haircut) {
    ladders.get_or_insert_by(each.issuer, Ladder.new).push(each.holding(each.quantity))
  }

  ladders
}

fn first_of_each_security(lots: [Lot]) -> List<Lot> {
  var seen = Set<Text>(), firsts = List<Lot>()
  for each in lots {
    if seen.has(each.security) { continue }
    seen.add(each.security)
    firsts.push(each)
  }

  firsts
}

// `pledged` has the holdings of the lot's issuer.
fn fewest_units(first: Lot, pledged: Ladder, assessed: Assessment, owed: Cents) -> Units? {
  exposure = assessed.issuers[first.issuer]
  other_issuers = assessed.total.eligible - exposure.valuation.eligible
  needed = i128(owed - other_issuers) * whole

  // With any more, the pledge's market value would be too large to count.
  most = first.units_within(Int.max_value() - assessed.total.market_value)
  if pledged.worth_with(first.holding(most), exposure.limit) < needed { return none }
  most.partition_point(units => pledged.worth_with(first.holding(units), exposure.limit) < needed)
}
