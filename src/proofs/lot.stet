// Lemmas about valuing lots afresh, which the returns and the top-ups share.
part of lot

pub spec fn are_ladders_of(ladders: Map<Text, Ladder>, lots: [Lot]) -> Bool {
  every issuer: Text {
    held_by(issuer, lots) == if ladders.get(issuer) is some(own) { own.held() } else { [] }
  }
}

pub proof fn haircuts_are_at_least(haircut: Int, issuer: Text, lots: [Lot]) {
  require every each in lots { each.haircut >= haircut }
  claim every holding in held_by(issuer, lots) { holding.haircut >= haircut }
}

// Putting a lot in changes only its own issuer's part of the total.
pub proof fn other_issuers_stay(
  earlier: [Lot],
  added: Lot,
  later: [Lot],
  issuers: Map<Text, Exposure>,
) {
  require issuers.has(added.issuer)

  spec limit = issuers[added.issuer].limit
  claim eligible_total(earlier + [added] + later, issuers)
      - eligible_for(added.issuer, earlier + [added] + later, limit)
    == eligible_total(earlier + later, issuers) - eligible_for(added.issuer, earlier + later, limit)

  entries = issuers.entry_list()

  if entries.find_where(entry => entry.key == added.issuer) is some(at) {
    sum_differs_at(
      entries,
      at,
      entry => eligible_for(entry.key, earlier + [added] + later, entry.value.limit),
      entry => eligible_for(entry.key, earlier + later, entry.value.limit),
    )
  }
}

pub proof fn empty_lots_add_nothing(lots: [Lot], issuers: Map<Text, Exposure>) {
  claim every like: Lot {
    eligible_total(lots + [like.with_quantity(0)], issuers) == eligible_total(lots, issuers)
  } by {
    empty = like.with_quantity(0)
    prove every entry in issuers.entry_list() {
      eligible_for(entry.key, lots + [empty], entry.value.limit)
        == eligible_for(entry.key, lots, entry.value.limit)
    } by {
      valuation.extra_gets_what_is_left(
        held_by(entry.key, lots),
        empty.as_holding(),
        entry.value.limit,
        0,
      )
    }
  }
}

// Whether these are the same lots, with no more units of any.
pub spec fn is_part_of(less: [Lot], more: [Lot]) -> Bool {
  less.size == more.size and every i in 0..less.size {
    less[i].quantity <= more[i].quantity and less[i] == more[i].with_quantity(less[i].quantity)
  }
}

proof fn holdings_grow(issuer: Text, less: [Lot], more: [Lot]) {
  require is_part_of(less, more)
  claim valuation.is_at_most(held_by(issuer, less), held_by(issuer, more), 1)

  if less.size > 0 {
    last = less.size - 1
    holdings_grow(issuer, less[..last], more[..last])
    prove less[last].as_holding().market_value <= more[last].as_holding().market_value
  }
}

proof fn eligible_for_grows(issuer: Text, less: [Lot], more: [Lot], limit: Int) {
  require is_part_of(less, more)
  claim eligible_for(issuer, less, limit) <= eligible_for(issuer, more, limit)

  holdings_grow(issuer, less, more)
  valuation.exact_eligible_grows(held_by(issuer, less), held_by(issuer, more), 1, limit)
}

pub proof fn eligible_total_grows(less: [Lot], more: [Lot], issuers: Map<Text, Exposure>) {
  require is_part_of(less, more)
  claim eligible_total(less, issuers) <= eligible_total(more, issuers)

  prove every entry in issuers.entry_list() {
    eligible_for(entry.key, less, entry.value.limit)
      <= eligible_for(entry.key, more, entry.value.limit)
  } by {
    eligible_for_grows(entry.key, less, more, entry.value.limit)
  }
}

pub proof fn order_changes_no_total(a: [Lot], b: [Lot], issuers: Map<Text, Exposure>) {
  require is_permutation(a, b)
  claim eligible_total(a, issuers) == eligible_total(b, issuers)

  prove every entry in issuers.entry_list() {
    eligible_for(entry.key, a, entry.value.limit) == eligible_for(entry.key, b, entry.value.limit)
  }
}

proof fn lots_hold_what_counts(issuer: Text, positions: [Screened]) {
  require keep_their_prices(positions)
  claim held_by(issuer, lots_in(positions)) == counted_for(issuer, positions).map(as_exact)
  claim market_value_of(lots_in(positions)) == positions.sum(value_counted)

  if positions.last() is some(last) {
    earlier = positions[..positions.size - 1]
    lots_hold_what_counts(issuer, earlier)
    prove positions == earlier + [last]
    prove lots_in(positions) == lots_in(earlier) + lots_in([last])
    prove counted_for(issuer, positions)
      == counted_for(issuer, earlier) + counted_for(issuer, [last])
    prove held_by(issuer, lots_in([last])) == counted_for(issuer, [last]).map(as_exact)
  }
}

// Valuing the lots afresh gives the same amounts as the report.
pub proof fn lots_agree_with_the_report(assessed: Assessment, positions: [Screened]) {
  require keep_their_prices(positions), assessment.is_for(assessed, positions)
  claim is_assessment_of(assessed, lots_in(positions))

  lots = lots_in(positions)
  lots_hold_what_counts("", positions)
  prove every issuer: Text {
    held_by(issuer, lots) == counted_for(issuer, positions).map(as_exact)
  } by {
    lots_hold_what_counts(issuer, positions)
  }

  prove every entry in assessed.issuers.entry_list() {
    entry.value.valuation.eligible == eligible_for(entry.key, lots, entry.value.limit)
  }
}
