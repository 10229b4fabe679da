// Compares the eligible total with the cash that's owed, and says what to do about the difference.
import ./assessment { Assessment }
import ./lot
import ./money { Cents }
import ./returns { Returns }
import ./screening { Screened }
import ./top_ups { TopUp }

pub type Cover =
  | surplus(amount: Cents, returns: Returns)
  | shortfall(amount: Cents, top_ups: List<TopUp>)

pub fn compare(owed: Cents, assessed: Assessment, positions: [Screened]) -> Cover {
  eligible = assessed.total.eligible
  lots = lot.counted_lots(positions)
  if eligible >= owed {
    :surplus(eligible - owed, returns.find(lots, assessed, owed))
  } else {
    :shortfall(owed - eligible, top_ups.find(lots, assessed, owed))
  }
}
