// What an amount of money may look like where people write one: as a limit, or after --owed.
//
// It's a number that comes to whole cents, isn't negative, and has no more than two digits after
// its point. It may have an exponent only if that has a minus sign.

pub const wrong_form = "must be a number with at most 2 decimal places"

pub type TwoPlaces = Decimal(2)

// `number_in` takes these units for cents.
claim every value: TwoPlaces { (value == 1) == (value.units == 100) }

pub type Cell = Text
  where not it.is_empty(), "is empty, but must be a number with at most 2 decimal places"

pub type Number { written: Cell, pub readonly cents: Int }

// Whoever takes one from a file also has to ask whether it `has_extra_digits`.
pub type Amount = Number where it.cents >= 0, "can't be negative"

const digits = ascii_set("0123456789")
const exponent_marks = ascii_set("eE")

// Reads an amount that isn't in a file, by all of the rules.
pub fn parse(text: Str) -> Amount? {
  number = try number_in(try Cell.of(text))
  if number.has_extra_digits() { none } else { Amount.of(number) }
}

fn number_in(take written: Cell) -> Number? {
  // A spreadsheet shows an amount that it has rounded as 2.5E+06.
  if written.find_in(exponent_marks) is some(mark) and written.get(mark + 1) != '-' { return none }
  cents = (try TwoPlaces.read(written)).units
  Number { written, cents }
}

// 500.000 comes to whole cents, but it may mean half a million. This isn't part of `Amount`, since
// the limits file names any other invalid row ahead of it.
pub fn Number.has_extra_digits(self) -> Bool {
  (_, some(places)) = @written.cut('.') else return false
  places.skip(0, digits) > 2
}

// This is how a CSV file's cell becomes a number.
pub Number is StandIn {
  rejection = wrong_form

  fn stand_in(self) -> Cell { @written }
  fn from_stand_in(take cell: Cell) -> Number? { number_in(cell) }
}
