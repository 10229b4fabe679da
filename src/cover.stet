// Compares the eligible total with the cash that's owed, and says what to do about the difference.
import ./assessment { Assessment }
import ./lot { Step }
import ./money { Cents }
import ./returns { Returns }
import ./screening { Screened }
import ./top_ups { TopUp }

pub type Cover =
  | surplus(amount: Cents, returns: Returns)
  | shortfall(amount: Cents, top_ups: List<TopUp>)

pub fn compare(owed: Cents, assessed: Assessment, positions: [Screened], step: Step) -> Cover {
  proved require screening.keep_their_prices(positions) and assessment.is_for(assessed, positions)
  claim match result {
    :surplus(amount, found) => amount == assessed.total.eligible - owed
      and returns.follow_the_rule(found.lines, lot.lots_in(positions), assessed.issuers, owed, step)
      and returns.leave_just_enough(found, assessed.issuers, owed, step)
    :shortfall(amount, found) => amount > 0
      and amount == owed - assessed.total.eligible
      and top_ups.are_top_ups(found, lot.lots_in(positions), assessed, owed, step)
  }

  // However it's rounded, the desk is never told to do something that leaves it short.
  claim if result is :surplus(_, found) {
    lot.eligible_total(returns.left_of(found.lines), assessed.issuers) >= owed
  }

  claim if result is :shortfall(_, found) {
    every each in found {
      each.units >= step
        and top_ups.would_cure(each.lot, each.units, lot.lots_in(positions), assessed, owed)
    }
  }

  proof lot.lots_agree_with_the_report(assessed, positions)
  eligible = assessed.total.eligible
  lots = lot.counted_lots(positions)
  if eligible >= owed {
    :surplus(eligible - owed, returns.find(lots, assessed, owed, step))
  } else {
    proof lot.empty_lots_add_nothing(lots, assessed.issuers)
    :shortfall(owed - eligible, top_ups.find(lots, assessed, owed, step))
  }
}
