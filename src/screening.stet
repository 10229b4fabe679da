// Decides whether each position counts, and at what market value.
must only panic explicitly

import ./limits { Limits }
import ./money { Cents, Price, millionths_per_cent, one_cent }
import ./pledge { Position }
import ./pricing { Labels, PriceBook, Pricing, Quote }
import ./schedule { Band, Category, Schedule }
import ./valuation { Holding }

// What the price files say in place of the pledge's word, shortened for the report.
pub type Difference = issuer(Text) | asset_class(Text) | rating(Text)

pub type Reason =
  | no_band
  | unpriced(Text)
  | mislabelled(Difference)
  | out_of_band(haircut: Int, band: Band)
  | no_limit
  | price_under_a_cent
  | too_large

pub type Verdict = counted(holding: Holding, price: Price) | rejected(Reason)

pub data Screened { position: Position, verdict: Verdict }

// Whether the schedule allows this haircut for the position's asset class and rating.
spec fn is_allowed(haircut: Int, position: Position, bands: Schedule) -> Bool {
  any category, band in bands {
    category.asset_class == position.asset_class
      and category.rating == position.rating
      and band.low <= haircut <= band.high
  }
}

// Whether the pledge says all that the price files do about what the security is.
spec fn is_borne_out(position: Position, labels: Labels) -> Bool {
  (labels.issuer is none or labels.issuer == position.issuer)
    and (labels.asset_class is none or labels.asset_class == position.asset_class)
    and (labels.rating is none or labels.rating == position.rating)
}

// Whether the position is rejected for the first of its labels that the price files contradict.
spec fn gives_first_difference(verdict: Verdict, position: Position, labels: Labels) -> Bool {
  :rejected(:mislabelled(difference)) = verdict else return false
  match difference {
    :issuer(shown) => contradicts(labels.issuer, position.issuer, shown)
    :asset_class(shown) => contradicts(labels.asset_class, position.asset_class, shown)
      and is_borne_out(position, Labels { issuer: labels.issuer })
    :rating(shown) => contradicts(labels.rating, position.rating, shown)
      and is_borne_out(position, Labels { ..labels, rating: none })
  }
}

spec fn contradicts(label: Text?, pledged: Str, shown: Str) -> Bool {
  label is some(given) and given != pledged and shown == shorten(given)
}

// Whether this is the one right verdict on a position, given the module's answer about it. Only the
// position's market value is rounded, and not the price.
spec fn follows_from(
  verdict: Verdict,
  quote: Quote,
  band: Band,
  position: Position,
  has_limit: Bool,
) -> Bool {
  match quote {
    :unpriced(why) => verdict is :rejected(:unpriced(given)) and given == why
    :out_of_band(_, labels) | :in_band(_, _, labels) if not is_borne_out(position, labels) =>
      gives_first_difference(verdict, position, labels)
    :out_of_band(haircut, _) => verdict == :rejected(:out_of_band(haircut, band))
    :in_band(price, haircut, _) => {
      market_value = price * position.quantity / millionths_per_cent()
      if not has_limit {
        verdict is :rejected(:no_limit)
      } else if price < millionths_per_cent() {
        verdict is :rejected(:price_under_a_cent)
      } else if market_value > Int.max_value() {
        verdict is :rejected(:too_large)
      } else {
        verdict is :counted(holding, counted_price)
          and counted_price == price
          and holding.market_value == market_value
          and holding.haircut == haircut
      }
    }
  }
}

spec fn band_for(position: Position, bands: Schedule) -> Band? {
  bands.get(Category { asset_class: position.asset_class, rating: position.rating })
}

// Whether the verdict follows from what the module answered about this security and its own band.
spec fn is_verdict_on(
  position: Position,
  verdict: Verdict,
  bands: Schedule,
  issuer_limits: Limits,
) -> Bool {
  if band_for(position, bands) is some(band) {
    any Pricing.quote(_, security, asked_band) returned quote {
      security == position.security
        and asked_band == band
        and follows_from(verdict, quote, band, position, issuer_limits.has(position.issuer))
    }
  } else {
    verdict is :rejected(:no_band)
  }
}

// Whether each counted position's market value comes from the price that's kept with it. This is
// the part of `is_verdict_on` that the proofs about lots need. They can't use the whole, which is
// about calls to Python that only `screen_all`'s claims can see.
pub spec fn keep_their_prices(positions: [Screened]) -> Bool {
  every each in positions {
    if each.verdict is :counted(holding, price) {
      price >= millionths_per_cent()
        and holding.market_value == price * each.position.quantity / millionths_per_cent()
    }
  }
}

pub fn screen_all(
  positions: [Position],
  bands: Schedule,
  issuer_limits: Limits,
  book: PriceBook,
) -> List<Screened> {
  // This is the whole rule.
  claim result.map(each => each.position) == positions
  claim every each in result {
    is_verdict_on(each.position, each.verdict, bands, issuer_limits)
  }

  // The module is asked once about each position that has a band, and about no other.
  claim Pricing.quote.calls.size
    == positions.count(position => band_for(position, bands) is not none)

  claim keep_their_prices(result)

  // The rest are harms, which are worded apart from the rule in case it's wrong.
  //
  // Nothing counts with a haircut that the schedule doesn't allow, or with no limit to hold it to.
  claim every each in result {
    if each.verdict is :counted(holding, _) {
      is_allowed(holding.haircut, each.position, bands) and issuer_limits.has(each.position.issuer)
    }
  }

  // Nothing counts under an issuer, asset class or rating that the day's price files contradict.
  claim every each in result {
    if each.verdict is :counted(_, _) {
      any Pricing.quote(_, security, _) returned quote {
        security == each.position.security
          and quote is :in_band(_, _, labels)
          and is_borne_out(each.position, labels)
      }
    }
  }

  // Nor is a position turned away for a haircut that the schedule does allow.
  claim every each in result {
    if each.verdict is :rejected(:out_of_band(haircut, _)) {
      not is_allowed(haircut, each.position, bands)
    }
  }

  positions.map(position => Screened {
    position,
    verdict: screen(position, bands, issuer_limits, book),
  })
}

fn screen(position: Position, bands: Schedule, issuer_limits: Limits, book: PriceBook) -> Verdict {
  claim is_verdict_on(position, result, bands, issuer_limits)

  band = bands.get(position.category()) else return :rejected(:no_band)
  match book.quote(position.security, band) {
    :unpriced(reason) => :rejected(:unpriced(reason))
    :out_of_band(_, labels) | :in_band(_, _, labels)
      if first_difference(position, labels) is some(difference) =>
        :rejected(:mislabelled(difference))
    :out_of_band(haircut, _) => :rejected(:out_of_band(haircut, band))
    :in_band(price, haircut, _) => {
      if not issuer_limits.has(position.issuer) { return :rejected(:no_limit) }
      if price < one_cent { return :rejected(:price_under_a_cent) }
      exact = price.checked_mul(position.quantity) else return :rejected(:too_large)
      market_value = Cents.of(exact / one_cent) else return :rejected(:too_large)
      :counted(Holding { market_value, haircut }, price)
    }
  }
}

fn first_difference(position: Position, labels: Labels) -> Difference? {
  if labels.issuer is some(issuer) and issuer != position.issuer {
    :issuer(shorten(issuer))
  } else if labels.asset_class is some(asset_class) and asset_class != position.asset_class {
    :asset_class(shorten(asset_class))
  } else if labels.rating is some(rating) and rating != position.rating {
    :rating(shorten(rating))
  } else {
    none
  }
}

// A reason is kept and printed for every position, so it shows only the start of a long name.
// python/pricer.py shortens a bad price in the same way.
fn shorten(name: Str) -> Text {
  start = name.first_chars(40)
  if start.size < name.size { "{start}..." } else { start }
}
