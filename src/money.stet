// The units that everything else counts in.

pub type Cents = Int where it >= 0

// A haircut of this many basis points leaves nothing.
pub const whole = 10_000

pub type BasisPoints = Int where 0 <= it <= whole

// An amount as people write it, such as 1250.00.
pub type Amount = Decimal(2)
