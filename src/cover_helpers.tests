// Small pledges for the tests of returns and top-ups, which are valued afresh as the report's are.
import ./assessment { Assessment }
import ./limits { Limits }
import ./lot { Lot }
import ./money { BasisPoints, Cents, one_cent, whole }
import ./pledge { Position }
import ./screening { Screened }
import ./valuation { Holding }

pub type Few = Int where 0 <= it <= 11

// Each pair is a security's number and a quantity. The securities have three issuers and four
// haircuts, so that lots often share a limit or tie, and their prices have parts of a cent.
pub fn lots_from(drawn: [(Few, Few)]) -> List<Lot> {
  haircuts: [BasisPoints; 4] = [0, 500, 3333, whole]
  drawn.map(((number, quantity)) => Lot {
    security: "S{number}",
    issuer: "I{number % 3}",
    quantity: quantity + 1,
    price: one_cent + number * 7 % 12 * 412_345,
    haircut: haircuts[number % 4],
  })
}

pub fn limits_from(drawn: [u8; 3]) -> Limits {
  Map.of_pairs([("I0", drawn[0]), ("I1", drawn[1]), ("I2", drawn[2])])
}

pub fn assess(lots: [Lot], issuer_limits: Limits) -> Assessment {
  positions = lots.filter(each => each.quantity > 0).map(each => {
    Lot { security, issuer, quantity, price, haircut } = each
    Screened {
      position: Position { security, issuer, asset_class: "bond", rating: "", quantity },
      verdict: :counted(
        Holding { market_value: Cents(price * quantity / one_cent), haircut },
        price,
      ),
    }
  })

  assessment.assess(positions, issuer_limits)
}

pub fn eligible(lots: [Lot], issuer_limits: Limits) -> Cents {
  assess(lots, issuer_limits).total.eligible
}
