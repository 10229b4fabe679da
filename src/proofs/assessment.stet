// The lemmas behind assessment.stet's claims.
part of assessment

proof fn holdings_keep_their_value(positions: [Screened]) {
  claim market_value_of(positions.filter_map(holding_of)) == positions.sum(value_counted)
}

proof fn part_is_at_most_whole(issuer: Text, positions: [Screened]) {
  claim positions.filter(each => each.position.issuer == issuer).sum(value_counted)
    <= positions.sum(value_counted)
}

proof fn sums_add_up(exposures: [Exposure]) {
  require every exposure in exposures { adds_up(exposure.valuation) }
  claim exposures.sum(exposure => exposure.valuation.excess)
      + exposures.sum(exposure => exposure.valuation.haircut)
      + exposures.sum(exposure => exposure.valuation.eligible)
    == exposures.sum(exposure => exposure.valuation.market_value)
}
