// Values the counted positions, issuer by issuer.
must only panic explicitly

import ./limits { Limits }
import ./money { Cents }
import ./screening { Screened }
import ./valuation { Holding, TooLarge, Valuation, is_valuation_of }

pub data Exposure { limit: Cents, valuation: Valuation }

// The issuers are in the order that the pledge first names them. One is left out if all of its
// positions were rejected.
pub data Assessment { issuers: Map<Text, Exposure>, total: Valuation }

fn holding_of(screened: Screened) -> Holding? {
  if screened.verdict is :counted(holding) { holding } else { none }
}

spec fn counted_for(issuer: Text, positions: [Screened]) -> [Holding] {
  positions.filter(each => each.position.issuer == issuer).filter_map(each => match each.verdict {
    :counted(holding) => some(holding)
    :rejected(_) => none
  })
}

pub fn assess(positions: [Screened], issuer_limits: Limits) -> Assessment {
  require every each in positions {
    if each.verdict is :counted(_) { issuer_limits.has(each.position.issuer) }
  }

  // Each issuer is valued on all of its counted positions and no others, against its own limit.
  claim if succeeds {
    every issuer, exposure in result.issuers {
      issuer_limits.get(issuer) == exposure.limit
        and is_valuation_of(exposure.valuation, counted_for(issuer, positions), exposure.limit)
    }
  }

  // No issuer that has a counted position is left out.
  claim if succeeds {
    every issuer: Text {
      result.issuers.has(issuer) == (counted_for(issuer, positions).size > 0)
    }
  }

  claim if succeeds {
    result.total.eligible == result.issuers.values().sum(exposure => exposure.valuation.eligible)
      and result.total.excess == result.issuers.values().sum(exposure => exposure.valuation.excess)
  }

  var issuers = Map<Text, Exposure>()
  for issuer, own in positions.group_by(each => each.position.issuer) {
    holdings = own.filter_map(holding_of)
    if holdings.is_empty() { continue }
    limit = issuer_limits.get(issuer) else panic("a counted position's issuer has a limit")
    issuers[issuer] = Exposure { limit, valuation: valuation.value(holdings, limit) }
  }

  total = valuation.total(issuers.values().map(exposure => exposure.valuation))
  Assessment { issuers, total }
}
