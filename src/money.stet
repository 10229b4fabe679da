// The units that everything else counts in.

pub type Cents = Int where it >= 0

// A haircut of this many basis points leaves nothing.
pub const whole = 10_000

pub type BasisPoints = Int where 0 <= it <= whole

// An amount as people write it, such as 1250.00.
pub type Amount = Decimal(2)

pub fn format(cents: Cents) -> Text { Amount.units(cents).text().with_commas() }

test format {
  0               => "0.00"
  5               => "0.05"
  123_456_780     => "1,234,567.80"
  Int.max_value() => "92,233,720,368,547,758.07"
}
