// Lays out the result for the desk. `format_table` keeps a name's control characters off the
// screen.
import time
import unicode
import ./assessment { Assessment }
import ./money
import ./pledge { Position }
import ./screening { Reason, Screened }
import ./valuation { Valuation }

pub fn render(day: time.Date, assessed: Assessment, positions: [Screened]) -> Text {
  "Collateral at the prices of {day}\n\n{issuer_table(assessed)}\n{rejection_table(positions)}"
}

fn issuer_table(assessed: Assessment) -> Text {
  var rows: List<List<Text>> = [
    ["Issuer", "Limit", "Market value", "Excess", "Haircut", "Eligible"],
  ]
  for issuer, exposure in assessed.issuers {
    rows.push(valuation_row(issuer, money.format(exposure.limit), exposure.valuation))
  }

  rows.push(valuation_row("Total", "", assessed.total))
  unicode.format_table(rows, [:left, :right, :right, :right, :right, :right])
}

fn valuation_row(name: Str, limit: Str, amounts: Valuation) -> List<Text> {
  [
    name,
    limit,
    money.format(amounts.market_value),
    money.format(amounts.excess),
    money.format(amounts.haircut),
    money.format(amounts.eligible),
  ]
}

fn rejection_table(positions: [Screened]) -> Text {
  var rows = List<List<Text>>()
  for each in positions {
    :rejected(reason) = each.verdict else continue
    position = each.position
    rows.push([
      position.security,
      position.issuer,
      position.quantity.with_commas(),
      explain(reason, position),
    ])
  }

  summary =
    "Rejected: {rows.size.with_commas()} of {positions.size.with_noun("position", "positions")}\n"
  if rows.is_empty() { return summary }
  rows.insert(0, ["Security", "Issuer", "Quantity", "Reason"])
  summary + unicode.format_table(rows, [:left, :left, :right, :left])
}

fn explain(reason: Reason, position: Position) -> Text {
  match reason {
    :no_band => "the schedule has no band for {position.category().text()}"
    :unpriced(why) => "not priced: {why}"
    :out_of_band(haircut, band) =>
      "its haircut of {haircut} bp is outside the band of {band.low} to {band.high} bp"
    :no_limit => "its issuer has no concentration limit"
    :price_under_a_cent => "its price is less than a cent"
    :too_large => "its market value is too large to count"
  }
}
