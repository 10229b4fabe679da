// Lays out the result for the desk. `format_table` keeps a name's control characters off the
// screen.
import time
import unicode
import ./assessment { Assessment }
import ./cover { Cover }
import ./money { Cents }
import ./pledge { Position }
import ./returns { Return, Returns }
import ./screening { Reason, Screened }
import ./top_ups { TopUp }
import ./valuation { Valuation }

const issuer_headings: List<Text> = [
  "Issuer", "Limit", "Market value", "Excess", "Haircut", "Eligible",
]

const rejection_headings: List<Text> = ["Security", "Issuer", "Quantity", "Reason"]
const return_headings: List<Text> = ["Security", "Issuer", "Pledged", "Return"]
const top_up_headings: List<Text> = ["Security", "Issuer", "Add"]

// Other rows aren't padded to fit a longer name, or a small pledge could make a huge report.
const max_aligned_bytes = 200

// Whether the row has this text below this heading.
spec fn has_cell(row: [Text], headings: [Text], heading: Str, text: [u8]) -> Bool {
  row.size == headings.size
    and headings.find_where(each => each == heading) is some(column)
    and row[column].bytes == text
}

spec fn is_valuation_row(
  row: [Text],
  headings: [Text],
  name: Str,
  limit: [u8],
  amounts: Valuation,
) -> Bool {
  has_cell(row, headings, "Issuer", name)
    and has_cell(row, headings, "Limit", limit)
    and has_cell(row, headings, "Market value", money.written(amounts.market_value))
    and has_cell(row, headings, "Excess", money.written(amounts.excess))
    and has_cell(row, headings, "Haircut", money.written(amounts.haircut))
    and has_cell(row, headings, "Eligible", money.written(amounts.eligible))
}

// Whether these are the headings, a row for each issuer, and then the total.
spec fn are_issuer_rows(rows: [List<Text>], assessed: Assessment) -> Bool {
  issuers = assessed.issuers.entry_list()
  rows.size == issuers.size + 2
    and is_valuation_row(rows[issuers.size + 1], rows[0], "Total", "", assessed.total)
    and every at, issuer in issuers {
      is_valuation_row(
        rows[at + 1],
        rows[0],
        issuer.key,
        money.written(issuer.value.limit),
        issuer.value.valuation,
      )
    }
}

spec fn rejected_among(positions: [Screened]) -> [Screened] {
  positions.filter(each => each.verdict is :rejected(_))
}

spec fn is_rejection_row(row: [Text], headings: [Text], rejected: Screened) -> Bool {
  position = rejected.position
  has_cell(row, headings, "Security", position.security)
    and has_cell(row, headings, "Issuer", position.issuer)
    and has_cell(row, headings, "Quantity", decimal_with_commas(position.quantity))
    and rejected.verdict is :rejected(reason)
    and has_cell(row, headings, "Reason", explain(reason, position))
}

// Whether these are the headings, and then a row for each rejected position, in the pledge's order.
spec fn are_rejection_rows(rows: [List<Text>], positions: [Screened]) -> Bool {
  rejected = rejected_among(positions)
  rows.size == rejected.size + 1
    and every at, each in rejected { is_rejection_row(rows[at + 1], rows[0], each) }
}

// Whether this counts the rejected positions, and then lists any that there are.
spec fn lists_rejections(text: [u8], positions: [Screened]) -> Bool {
  count = rejected_among(positions).size
  noun = if positions.size == 1 { "position" } else { "positions" }
  summary = "Rejected: "
    + decimal_with_commas(count)
    + " of "
    + decimal_with_commas(positions.size)
    + " "
    + noun
    + "\n"
  if count == 0 {
    text == summary
  } else {
    any lay_out(rows, _) returned table {
      are_rejection_rows(rows, positions) and text == summary + table
    }
  }
}

pub fn render(day: time.Date, assessed: Assessment, positions: [Screened]) -> Text {
  // The report is its title, the issuers and the rejections, with nothing else.
  claim any lay_out(rows, _) returned table {
    top = "Collateral at the prices of {day}\n\n{table}\n"
    are_issuer_rows(rows, assessed)
      and top.bytes.is_prefix_of(result)
      and lists_rejections(result.bytes[top.size..], positions)
  }

  "Collateral at the prices of {day}\n\n{issuer_table(assessed)}\n{rejection_table(positions)}"
}

fn issuer_table(assessed: Assessment) -> Text {
  claim any lay_out(rows, _) returned table { are_issuer_rows(rows, assessed) and result == table }

  var rows: List<List<Text>> = [issuer_headings]
  for issuer, exposure in assessed.issuers {
    invariant rows.size == 1 + assessed.issuers.size - _rest.size() and rows[0] == issuer_headings
    invariant every at, each in assessed.issuers.entry_list()[..rows.size - 1] {
      is_valuation_row(
        rows[at + 1],
        issuer_headings,
        each.key,
        money.written(each.value.limit),
        each.value.valuation,
      )
    }

    rows.push(valuation_row(issuer, money.format(exposure.limit), exposure.valuation))
  }

  rows.push(valuation_row("Total", "", assessed.total))
  lay_out(rows, [:left, :right, :right, :right, :right, :right])
}

fn valuation_row(name: Str, limit: Str, amounts: Valuation) -> List<Text> {
  claim is_valuation_row(result, issuer_headings, name, limit, amounts)

  [
    name,
    limit,
    money.format(amounts.market_value),
    money.format(amounts.excess),
    money.format(amounts.haircut),
    money.format(amounts.eligible),
  ]
}

fn rejection_table(positions: [Screened]) -> Text {
  claim lists_rejections(result, positions)

  var rows: List<List<Text>> = [rejection_headings]
  for at, each in positions {
    invariant rows.size == rejected_among(positions[..at]).size + 1
      and rows[0] == rejection_headings
    invariant every i, earlier in rejected_among(positions[..at]) {
      is_rejection_row(rows[i + 1], rejection_headings, earlier)
    }

    :rejected(reason) = each.verdict else continue
    position = each.position
    rows.push([
      position.security,
      position.issuer,
      position.quantity.with_commas(),
      explain(reason, position),
    ])
  }

  count = rows.size - 1
  summary =
    "Rejected: {count.with_commas()} of {positions.size.with_noun("position", "positions")}\n"
  if count == 0 { return summary }
  summary + lay_out(rows, [:left, :left, :right, :left])
}

spec fn is_return_row(row: [Text], headings: [Text], line: Return) -> Bool {
  has_cell(row, headings, "Security", line.lot.security)
    and has_cell(row, headings, "Issuer", line.lot.issuer)
    and has_cell(row, headings, "Pledged", decimal_with_commas(line.lot.quantity))
    and has_cell(row, headings, "Return", decimal_with_commas(line.lot.quantity - line.kept))
}

// Whether this has a row for each line that returns something, in order, and then what's left.
spec fn lists_returns(text: [u8], found: Returns) -> Bool {
  listed = found.lines.filter(line => line.lot.quantity - line.kept > 0)
  if listed.size == 0 {
    text == "Nothing can be returned.\n"
  } else {
    any lay_out(rows, _) returned table {
      rows.size == listed.size + 1
        and (every at, line in listed { is_return_row(rows[at + 1], rows[0], line) })
        and text
          == "All of these can be returned:\n"
            + table
            + "Eligible after returns: "
            + money.written(found.eligible_after)
            + "\n"
    }
  }
}

spec fn is_top_up_row(row: [Text], headings: [Text], cure: TopUp) -> Bool {
  has_cell(row, headings, "Security", cure.lot.security)
    and has_cell(row, headings, "Issuer", cure.lot.issuer)
    and has_cell(row, headings, "Add", decimal_with_commas(cure.units))
}

spec fn lists_top_ups(text: [u8], cures: [TopUp]) -> Bool {
  if cures.size == 0 {
    text == "No pledged security would cover it alone.\n"
  } else {
    any lay_out(rows, _) returned table {
      rows.size == cures.size + 1
        and (every at, cure in cures { is_top_up_row(rows[at + 1], rows[0], cure) })
        and text == "Any one of these would cover it:\n" + table
    }
  }
}

spec fn cover_heading(owed: Int, label: [u8], difference: Int) -> [u8] {
  "\nOwed: " + money.written(owed) + "\n" + label + ": " + money.written(difference) + "\n\n"
}

// The part that follows the report when an amount is owed. It begins with a blank line.
pub fn render_cover(owed: Cents, compared: Cover) -> Text {
  claim if compared is :surplus(amount, found) {
    top = cover_heading(owed, "Surplus", amount)
    top.is_prefix_of(result) and lists_returns(result.bytes[top.size..], found)
  }

  claim if compared is :shortfall(amount, cures) {
    top = cover_heading(owed, "Shortfall", amount)
    top.is_prefix_of(result) and lists_top_ups(result.bytes[top.size..], cures)
  }

  outcome = match compared {
    :surplus(amount, found) => "Surplus: {money.format(amount)}\n\n{return_table(found)}"
    :shortfall(amount, cures) => "Shortfall: {money.format(amount)}\n\n{top_up_table(cures)}"
  }

  "\nOwed: {money.format(owed)}\n{outcome}"
}

fn return_table(found: Returns) -> Text {
  claim lists_returns(result, found)

  listed = found.lines.filter(line => line.kept < line.lot.quantity)
  if listed.is_empty() { return "Nothing can be returned.\n" }
  table = lay_out([return_headings] + listed.map(return_row), [:left, :left, :right, :right])
  eligible = money.format(found.eligible_after)
  "All of these can be returned:\n{table}Eligible after returns: {eligible}\n"
}

fn return_row(line: Return) -> List<Text> {
  claim is_return_row(result, return_headings, line)

  pledged = line.lot.quantity
  [line.lot.security, line.lot.issuer, pledged.with_commas(), (pledged - line.kept).with_commas()]
}

fn top_up_table(cures: [TopUp]) -> Text {
  claim lists_top_ups(result, cures)

  if cures.is_empty() { return "No pledged security would cover it alone.\n" }
  rows = [top_up_headings] + cures.map(top_up_row)
  "Any one of these would cover it:\n{lay_out(rows, [:left, :left, :right])}"
}

fn top_up_row(cure: TopUp) -> List<Text> {
  claim is_top_up_row(result, top_up_headings, cure)

  [cure.lot.security, cure.lot.issuer, cure.units.with_commas()]
}

spec fn has_short_names(row: [Text]) -> Bool { row.first_items(2).all(name => name.size <= 200) }

// A row with short names has its own line of `aligned`, which is the table of all such rows. Any
// other row is a table by itself.
spec fn line_of(rows: [List<Text>], at: Int, aligned: Str, alignments: [unicode.Align]) -> [u8] {
  if has_short_names(rows[at]) {
    earlier = rows[..at].count(row => has_short_names(row))
    (aligned.lines().get(earlier) else "").bytes + "\n"
  } else {
    unicode.format_table([rows[at]], alignments).bytes
  }
}

// Gives each row a line. One that has too long a name isn't lined up with the others.
fn lay_out(rows: [List<Text>], alignments: [unicode.Align]) -> Text {
  claim if rows.all(row => has_short_names(row)) {
    any unicode.format_table(same_rows, _) returned table { same_rows == rows and result == table }
  }

  // However long a name is, no row is left out, repeated or moved, and nothing is added.
  claim if not rows.all(row => has_short_names(row)) {
    any unicode.format_table(short_rows, _) returned aligned {
      short_rows == rows.filter(row => has_short_names(row))
        and short_rows.size <= aligned.lines().size
        and result
          == range_list(0, rows.size).flat_map(at => line_of(rows, at, aligned, alignments))
    }
  }

  if rows.all(row => can_align(row)) { return unicode.format_table(rows, alignments) }

  aligned = unicode.format_table(rows.filter(row => can_align(row)), alignments)
  lines = aligned.lines()
  var text = "", next = 0
  for at, row in rows {
    invariant next == rows[..at].count(each => has_short_names(each)) and next <= lines.size
    invariant text == range_list(0, at).flat_map(each => line_of(rows, each, aligned, alignments))

    if can_align(row) {
      text.add("{lines[next]}\n")
      next += 1
    } else {
      text.add(unicode.format_table([row], alignments))
    }
  }

  text
}

// The names are in the first two columns.
fn can_align(row: [Text]) -> Bool {
  row.first_items(2).all(cell => cell.size <= max_aligned_bytes)
}

fn explain(reason: Reason, position: Position) -> Text {
  match reason {
    :no_band => "the schedule has no band for {position.category().text()}"
    :unpriced(why) => "not priced: {why}"
    :mislabelled(:issuer(issuer)) => "the price files give its issuer as {issuer}"
    :mislabelled(:asset_class(class)) => "the price files give its asset class as {class}"
    :mislabelled(:rating("")) => "the price files give it no rating"
    :mislabelled(:rating(rating)) => "the price files give its rating as {rating}"
    :out_of_band(haircut, band) =>
      "its haircut of {haircut} bp is outside the band of {band.low} to {band.high} bp"
    :no_limit => "its issuer has no concentration limit"
    :price_under_a_cent => "its price is less than a cent"
    :too_large => "its market value is too large to count"
  }
}
