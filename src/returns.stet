// Finds what can go back to the counterparty out of a surplus.
import ./assessment { Assessment }
import ./ladder { Ladder, worth_of }
import ./lot { Lot, Units }
import ./money { Cents, whole }

// The lot is as it was pledged, and `kept` of its units have to stay.
pub data Return { lot: Lot, kept: Units }

// There's a line for every lot, in the order that they're taken, even if nothing of it can go.
pub data Returns { lines: List<Return>, eligible_after: Cents }

// What some of an issuer's lots are worth, and how much of its limit they leave for higher
// haircuts.
data Base { worth: i128, room: Cents }

pub fn find(lots: [Lot], assessed: Assessment, owed: Cents) -> Returns {
  ordered = lots.sorted_by(each => -each.haircut)
  bases = bases_below(ordered, assessed)
  var lines = List<Return>(), ladders = Map<Text, Ladder>(), eligible = assessed.total.eligible
  for at, each in ordered {
    edit earlier = ladders.get_or_insert_by(each.issuer, Ladder.new)
    base = bases[at]
    other_issuers = eligible - issuer_eligible(earlier, each, each.quantity, base)
    kept = each.quantity.partition_point(units => {
      other_issuers + issuer_eligible(earlier, each, units, base) < owed
    })

    eligible = other_issuers + issuer_eligible(earlier, each, kept, base)
    earlier.push(each.holding(kept))
    lines.push(Return { lot: each, kept })
  }

  Returns { lines, eligible_after: eligible }
}

// The issuer's eligible value with this many units of a lot, what was kept of its earlier lots, and
// all of its later ones. An earlier one still matters, since its excess may move into the room
// that this one leaves.
fn issuer_eligible(earlier: Ladder, current: Lot, units: Units, later: Base) -> Cents {
  Cents((later.worth + earlier.worth_with(current.holding(units), later.room)) / whole)
}

// For each lot, the base that its issuer's later lots make. Those fill the limit before it does.
fn bases_below(ordered: [Lot], assessed: Assessment) -> List<Base> {
  var bases = List<Base>(), latest = Map<Text, Base>()
  for each in reverse ordered {
    base = latest.get(each.issuer) else Base { worth: 0, room: assessed.issuers[each.issuer].limit }
    bases.push(base)
    counted = min(each.holding(each.quantity).market_value, base.room)
    latest[each.issuer] = Base {
      worth: base.worth + worth_of(counted, each.haircut),
      room: base.room - counted,
    }
  }

  bases.reversed()
}
