// Asks the older Python pricing module, python/pricer.py, about a security. pricing.py connects the
// two.
import glue
import grants
import time
import ./money { Price }
import ./schedule { Band }

// A date that Python can hold.
pub type Day = time.Date where 1 <= it.year <= 9999, "must be in the years 1 to 9999"

// One day's prices and haircuts.
pub foreign type PriceBook

// What the day's files say that a security is. Each is none if they say nothing about it, and an
// empty rating says that it's unrated.
pub data Labels { issuer: Text? = none, asset_class: Text? = none, rating: Text? = none }

// A haircut is in basis points. One that's outside its band comes back with no price, so there's
// nothing that could be counted.
pub type Quote =
  | in_band(price: Price, haircut: Int, labels: Labels)
  | out_of_band(haircut: Int, labels: Labels)
  | unpriced(reason: Text)

// Why the day's files can't be used at all, in the desk's words.
pub data UnusablePrices { message: Text }

pub port Pricing {
  open_book(folder: grants.Readable, day: Day) -> PriceBook fails UnusablePrices | glue.LibraryError

  // A broken claim stops the whole run, while a bad haircut should only reject its position. So
  // pricing.py sorts each answer by the band, and the claim checks that it was sorted rightly.
  PriceBook.quote(self, security: Str, band: Band) readonly -> Quote
    guarded claim match result {
      :in_band(_, haircut, _) => band.low <= haircut <= band.high
      :out_of_band(haircut, _) => haircut < band.low or haircut > band.high
      :unpriced(_) => true
    }
}
