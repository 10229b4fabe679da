// Decides whether each position counts, and at what market value.
must only panic explicitly

import ./limits { Limits }
import ./pledge { Position }
import ./pricing { PriceBook, Pricing, Quote }
import ./schedule { Band, Schedule }
import ./valuation { Holding }

pub type Reason =
  | no_band
  | unpriced(Text)
  | out_of_band(haircut: Int, band: Band)
  | no_limit
  | price_not_positive
  | too_large

pub type Verdict = counted(Holding) | rejected(Reason)

pub data Screened { position: Position, verdict: Verdict }

// Whether the schedule allows this haircut for the position's asset class and rating.
spec fn is_allowed(haircut: Int, position: Position, bands: Schedule) -> Bool {
  any category, band in bands {
    category.asset_class == position.asset_class
      and category.rating == position.rating
      and band.low <= haircut <= band.high
  }
}

pub fn screen_all(
  positions: [Position],
  bands: Schedule,
  issuer_limits: Limits,
  book: PriceBook,
) -> List<Screened> {
  claim result.map(each => each.position) == positions
  claim every each in result {
    if each.verdict is :counted(holding) {
      is_allowed(holding.haircut, each.position, bands) and issuer_limits.has(each.position.issuer)
    }
  }

  positions.map(position => Screened {
    position,
    verdict: screen(position, bands, issuer_limits, book),
  })
}

fn screen(position: Position, bands: Schedule, issuer_limits: Limits, book: PriceBook) -> Verdict {
  // What's counted is what the module answered for this security.
  claim if result is :counted(holding) {
    any Pricing.quote(_, security, _) returned quote {
      security == position.security
        and quote is :in_band(price, haircut)
        and holding.haircut == haircut
        and holding.market_value == price * position.quantity
    }
  }

  // A position with nothing wrong with it is never rejected.
  claim if bands.has(position.category()) { Pricing.quote called }
  claim every Pricing.quote(_, _, _) returned quote {
    if quote is :in_band(price, _)
        and 0 < price * position.quantity <= Int.max_value()
        and issuer_limits.has(position.issuer) {
      result is :counted(_)
    }
  }

  band = bands.get(position.category()) else return :rejected(:no_band)
  match book.quote(position.security, band) {
    :unpriced(reason) => :rejected(:unpriced(reason))
    :out_of_band(haircut) => :rejected(:out_of_band(haircut, band))
    :in_band(price, haircut) => {
      if not issuer_limits.has(position.issuer) { return :rejected(:no_limit) }
      if price <= 0 { return :rejected(:price_not_positive) }
      market_value = price.checked_mul(position.quantity) else return :rejected(:too_large)
      :counted(Holding { market_value, haircut })
    }
  }
}
