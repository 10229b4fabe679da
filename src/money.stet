// The units that everything else counts in.

pub type Cents = Int where it >= 0

// The price of one share or bond. It's a rate to eight decimal places, so it's in millionths of a
// cent. An Int would hold only prices up to 92 billion.
pub type Price = i128

pub const one_cent: Price = 1_000_000

// The same, for claims. It's written apart from `one_cent`, so that a slip in either fails a proof.
pub spec fn millionths_per_cent() -> Int { 1_000_000 }

// A haircut of this many basis points leaves nothing.
pub const whole = 10_000

pub type BasisPoints = Int where 0 <= it <= whole

pub spec fn written(cents: Int) -> [u8] {
  decimal_with_commas(cents / 100) + ['.'] + zero_padded(cents % 100, 2)
}

pub fn format(cents: Cents) -> Text {
  claim result == written(cents)

  "{(cents / 100).with_commas()}.{(cents % 100).zero_pad(2)}"
}

test format {
  0               => "0.00"
  5               => "0.05"
  123_456_780     => "1,234,567.80"
  Int.max_value() => "92,233,720,368,547,758.07"
}
