// Compares the eligible total with the cash that's owed.
import ./assessment { Assessment }
import ./money { Cents }

pub type Cover = surplus(amount: Cents) | shortfall(amount: Cents)

pub fn compare(owed: Cents, assessed: Assessment) -> Cover {
  eligible = assessed.total.eligible
  if eligible >= owed { :surplus(eligible - owed) } else { :shortfall(owed - eligible) }
}
