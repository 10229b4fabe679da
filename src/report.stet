// Lays out the result for the desk. `format_table` keeps a name's control characters off the
// screen.
import time
import unicode
import ./assessment { Assessment }
import ./money
import ./pledge { Position }
import ./screening { Reason, Screened }
import ./valuation { Valuation }

// Whether the row has this text below this heading.
spec fn has_cell(row: [Text], headings: [Text], heading: Str, text: [u8]) -> Bool {
  row.size == headings.size
    and headings.find_where(each => each == heading) is some(column)
    and row[column].bytes == text
}

spec fn is_valuation_row(
  row: [Text],
  headings: [Text],
  name: Str,
  limit: [u8],
  amounts: Valuation,
) -> Bool {
  has_cell(row, headings, "Issuer", name)
    and has_cell(row, headings, "Limit", limit)
    and has_cell(row, headings, "Market value", money.written(amounts.market_value))
    and has_cell(row, headings, "Excess", money.written(amounts.excess))
    and has_cell(row, headings, "Haircut", money.written(amounts.haircut))
    and has_cell(row, headings, "Eligible", money.written(amounts.eligible))
}

// Whether these are the headings, a row for each issuer, and then the total.
spec fn are_issuer_rows(rows: [List<Text>], assessed: Assessment) -> Bool {
  issuers = assessed.issuers.entry_list()
  rows.size == issuers.size + 2
    and is_valuation_row(rows[issuers.size + 1], rows[0], "Total", "", assessed.total)
    and every at, issuer in issuers {
      is_valuation_row(
        rows[at + 1],
        rows[0],
        issuer.key,
        money.written(issuer.value.limit),
        issuer.value.valuation,
      )
    }
}

const issuer_headings: List<Text> = [
  "Issuer", "Limit", "Market value", "Excess", "Haircut", "Eligible",
]

pub fn render(day: time.Date, assessed: Assessment, positions: [Screened]) -> Text {
  "Collateral at the prices of {day}\n\n{issuer_table(assessed)}\n{rejection_table(positions)}"
}

fn issuer_table(assessed: Assessment) -> Text {
  claim any unicode.format_table(rows, _) returned table {
    are_issuer_rows(rows, assessed) and result == table
  }

  var rows: List<List<Text>> = [issuer_headings]
  for issuer, exposure in assessed.issuers {
    invariant rows.size == 1 + assessed.issuers.size - _rest.size() and rows[0] == issuer_headings
    invariant _rest.entry_list() == assessed.issuers.entry_list()[rows.size - 1..]
    invariant every at, each in assessed.issuers.entry_list()[..rows.size - 1] {
      is_valuation_row(
        rows[at + 1],
        issuer_headings,
        each.key,
        money.written(each.value.limit),
        each.value.valuation,
      )
    }

    rows.push(valuation_row(issuer, money.format(exposure.limit), exposure.valuation))
  }

  rows.push(valuation_row("Total", "", assessed.total))
  unicode.format_table(rows, [:left, :right, :right, :right, :right, :right])
}

fn valuation_row(name: Str, limit: Str, amounts: Valuation) -> List<Text> {
  claim is_valuation_row(result, issuer_headings, name, limit, amounts)

  [
    name,
    limit,
    money.format(amounts.market_value),
    money.format(amounts.excess),
    money.format(amounts.haircut),
    money.format(amounts.eligible),
  ]
}

fn rejection_table(positions: [Screened]) -> Text {
  var rows = List<List<Text>>()
  for each in positions {
    :rejected(reason) = each.verdict else continue
    position = each.position
    rows.push([
      position.security,
      position.issuer,
      position.quantity.with_commas(),
      explain(reason, position),
    ])
  }

  summary =
    "Rejected: {rows.size.with_commas()} of {positions.size.with_noun("position", "positions")}\n"
  if rows.is_empty() { return summary }
  rows.insert(0, ["Security", "Issuer", "Quantity", "Reason"])
  summary + unicode.format_table(rows, [:left, :left, :right, :left])
}

fn explain(reason: Reason, position: Position) -> Text {
  match reason {
    :no_band => "the schedule has no band for {position.category().text()}"
    :unpriced(why) => "not priced: {why}"
    :out_of_band(haircut, band) =>
      "its haircut of {haircut} bp is outside the band of {band.low} to {band.high} bp"
    :no_limit => "its issuer has no concentration limit"
    :price_under_a_cent => "its price is less than a cent"
    :too_large => "its market value is too large to count"
  }
}
