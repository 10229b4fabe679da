import ./lot { Lot }
import ./schedule
import ./valuation { Holding }

const bond = Position {
  security: "B1",
  issuer: "Acme",
  asset_class: "muni",
  rating: "A",
  quantity: 1200,
}

fn report_of(positions: [Screened]) -> Text {
  day = time.Date.of(2027, 1, 7) else panic("that's a date")
  render(day, assessment.assess(positions, Map.of_pairs([("Acme", 100_000)])), positions)
}

test "each amount is in its own column, and each rejection has a line" {
  counted = Screened {
    position: bond,
    verdict: :counted(Holding { market_value: 150_000, haircut: 1000 }, 125 * money.one_cent),
  }

  rejected = Screened { position: bond, verdict: :rejected(:no_band) }
  expect report_of([rejected, counted]) == """
    Collateral at the prices of 2027-01-07

    Issuer     Limit  Market value  Excess  Haircut  Eligible
    Acme    1,000.00      1,500.00  500.00   100.00    900.00
    Total                 1,500.00  500.00   100.00    900.00

    Rejected: 1 of 2 positions
    Security  Issuer  Quantity  Reason
    B1        Acme       1,200  the schedule has no band for muni rated A

    """
}

test "an empty pledge has a total of nothing" {
  expect report_of([]) == """
    Collateral at the prices of 2027-01-07

    Issuer  Limit  Market value  Excess  Haircut  Eligible
    Total                  0.00    0.00     0.00      0.00

    Rejected: 0 of 0 positions

    """
}

test "a name in the pledge can't add a line to the report" {
  position = Position { ..bond, security: "B1\nTotal 9,000.00", rating: "\u{1b}[2J" }
  text = report_of([Screened { position, verdict: :rejected(:no_band) }])
  expect text.lines().count(line => line.starts_with("Total")) == 1
  expect not text.contains("\u{1b}")
}

test "a name of up to 200 bytes is lined up, and a longer one pads no other row" {
  (fits, long) = ("F".repeat(200), "L".repeat(201))
  rows: List<List<Text>> = [["A", "1"], [long, "2"], [fits, "3"]]
  expect lay_out(rows, []) == "{"A".pad_end(200)}  1\n{long}  2\n{fits}  3\n"
}

type NameSize = Int where 1 <= it <= 300

test "each row has its own line, in order, however long its names are" (
  sizes: List<(NameSize, NameSize)>,
) {
  var rows = List<List<Text>>()
  for at, (first, second) in sizes { rows.push(["A".repeat(first), "B".repeat(second), "{at}"]) }
  text = lay_out(rows, [:left, :right])
  expect text.lines().map(line => line.words().list().join(" ")) == rows.map(row => row.join(" "))
}

test "a long name can't add a line to the report either" {
  rows: List<List<Text>> = [["A\nB", "1"], ["{"L".repeat(200)}\nTotal", "2"], ["C", "3"]]
  expect lay_out(rows, []).lines().size == 3
}

test explain {
  :unpriced("no file has it"), bond => "not priced: no file has it"
  :out_of_band(-5, schedule.Band { low: 1, high: 2 }), bond => "its haircut of -5 bp is outside the band of 1 to 2 bp"
  :no_limit, bond                   => "its issuer has no concentration limit"
  :price_under_a_cent, bond         => "its price is less than a cent"
  :too_large, bond                  => "its market value is too large to count"
}

test "a name is shown among the returns and top-ups as in the other tables" {
  long = "L".repeat(201)
  short = Lot { security: "A\nB", issuer: "Acme", quantity: 5, price: money.one_cent, haircut: 0 }
  lots = [Lot { ..short, security: "C", issuer: long }, short]
  shown = lay_out([["A\nB"]], []).trim()

  lines = lots.map(each => Return { lot: each, kept: 1 })
  expect return_table(Returns { lines, eligible_after: 2 }).lines()[1..4] == [
    "Security  Issuer  Pledged  Return",
    "C  {long}  5  4",
    "{shown.pad_end(8)}  Acme          5       4",
  ]
  expect top_up_table(lots.map(each => TopUp { lot: each, units: 7 })).lines()[1..]
    == ["Security  Issuer  Add", "C  {long}  7", "{shown.pad_end(8)}  Acme      7"]
}
