// Values the counted positions, issuer by issuer.
must only panic explicitly

part proofs/assessment

import ./limits { Limits }
import ./money { Cents }
import ./screening { Screened }
import ./valuation {
  Holding, TooLarge, Valuation, as_exact, exact_haircut_value, is_valuation_of, market_value_of,
}

pub data Exposure { limit: Cents, valuation: Valuation }

// The issuers are in the order that the pledge first names them. One is left out if all of its
// positions were rejected.
pub data Assessment { issuers: Map<Text, Exposure>, total: Valuation }

fn holding_of(screened: Screened) -> Holding? {
  if screened.verdict is :counted(holding, _) { holding } else { none }
}

pub spec fn counted_for(issuer: Text, positions: [Screened]) -> [Holding] {
  positions.filter(each => each.position.issuer == issuer).filter_map(each => match each.verdict {
    :counted(holding, _) => some(holding)
    :rejected(_) => none
  })
}

pub spec fn value_counted(screened: Screened) -> Int {
  if screened.verdict is :counted(holding, _) { holding.market_value } else { 0 }
}

spec fn is_total_of(total: Valuation, exposures: [Exposure]) -> Bool {
  total.market_value == exposures.sum(exposure => exposure.valuation.market_value)
    and total.excess == exposures.sum(exposure => exposure.valuation.excess)
    and total.haircut == exposures.sum(exposure => exposure.valuation.haircut)
    and total.eligible == exposures.sum(exposure => exposure.valuation.eligible)
}

spec fn adds_up(amounts: Valuation) -> Bool {
  amounts.excess + amounts.haircut + amounts.eligible == amounts.market_value
}

// What `cover` needs to know of an assessment. It follows from `assess`'s claims.
pub spec fn is_for(assessed: Assessment, positions: [Screened]) -> Bool {
  assessed.total.market_value == positions.sum(value_counted)
    and is_total_of(assessed.total, assessed.issuers.values())
    and (every issuer: Text {
      assessed.issuers.has(issuer) == (counted_for(issuer, positions).size > 0)
    })
    and every issuer, exposure in assessed.issuers {
      is_valuation_of(exposure.valuation, counted_for(issuer, positions), exposure.limit)
    }
}

pub fn assess(positions: [Screened], issuer_limits: Limits) -> Assessment {
  require every each in positions {
    if each.verdict is :counted(_, _) { issuer_limits.has(each.position.issuer) }
  }

  // Each issuer is valued on all of its counted positions and no others, against its own limit.
  claim if succeeds {
    every issuer, exposure in result.issuers {
      issuer_limits.get(issuer) == exposure.limit
        and is_valuation_of(exposure.valuation, counted_for(issuer, positions), exposure.limit)
    }
  }

  // The desk never lends against more than an issuer's limit, or than is there after haircuts.
  claim if succeeds {
    every issuer, exposure in result.issuers {
      exposure.valuation.eligible <= exposure.limit
        and exposure.valuation.eligible * 10_000
          <= exact_haircut_value(counted_for(issuer, positions).map(as_exact))
    }
  }

  // No issuer that has a counted position is left out.
  claim if succeeds {
    every issuer: Text {
      result.issuers.has(issuer) == (counted_for(issuer, positions).size > 0)
    }
  }

  claim if succeeds { is_total_of(result.total, result.issuers.values()) }

  // No counted cent is missing from the total or is in it twice, and none comes off it twice.
  claim if succeeds {
    result.total.market_value == positions.sum(value_counted) and adds_up(result.total)
  }

  // Only a total that can't be held is refused.
  claim fails == (positions.sum(value_counted) > Int.max_value())

  issuers = value_issuers(positions, issuer_limits)
  proof sums_add_up(issuers.values())
  total = valuation.total(issuers.values().map(exposure => exposure.valuation))
  Assessment { issuers, total }
}

fn value_issuers(positions: [Screened], issuer_limits: Limits) -> Map<Text, Exposure> {
  claim if succeeds {
    every issuer, exposure in result {
      issuer_limits.get(issuer) == exposure.limit
        and is_valuation_of(exposure.valuation, counted_for(issuer, positions), exposure.limit)
    }
  }

  claim if succeeds {
    every issuer, exposure in result {
      exposure.valuation.eligible * 10_000
        <= exact_haircut_value(counted_for(issuer, positions).map(as_exact))
    }
  }

  claim if succeeds {
    every issuer: Text {
      result.has(issuer) == (counted_for(issuer, positions).size > 0)
    }
  }

  claim if succeeds {
    result.values().sum(exposure => exposure.valuation.market_value) == positions.sum(value_counted)
  }

  claim if fails { positions.sum(value_counted) > Int.max_value() }

  var issuers = Map<Text, Exposure>()
  groups = positions.group_by(each => each.position.issuer)
  proof sum_by_groups(positions, each => each.position.issuer, groups, value_counted)
  for issuer, own in groups {
    invariant issuers.values().sum(exposure => exposure.valuation.market_value)
        + _rest.entry_list().sum(entry => entry.value.sum(value_counted))
      == positions.sum(value_counted)
    invariant every name: Text {
      issuers.has(name) == (not _rest.has(name) and counted_for(name, positions).size > 0)
    }

    holdings = own.filter_map(holding_of)
    prove holdings == counted_for(issuer, positions)
    proof holdings_keep_their_value(own)
    proof part_is_at_most_whole(issuer, positions)
    if holdings.is_empty() { continue }
    limit = issuer_limits.get(issuer) else panic("a counted position's issuer has a limit")
    issuers[issuer] = Exposure { limit, valuation: valuation.value(holdings, limit) }
  }

  issuers
}
