// The other modules' claims start from the rows that `read` returns, so these test that it returns
// what the file says.

data Row { name: Name, rating: Text, count: Int }

Row is csv.Csv

fn refusal(text: Str) -> Text {
  _ = read<Row>(text) catch e { return e.message }
  "accepted"
}

type Column = name | rating | count | note

// Each name as it's spelled in a file, and as it should be read.
const names: List<(Text, Text)> = [
  ("Acme", "Acme"),
  (" ACME\t", "ACME"),
  ("Acme  Ltd", "Acme  Ltd"),
  (`"Bolt, ""B"" Inc."`, `Bolt, "B" Inc.`),
  ("Société", "Société"),
  ("007", "007"),
]

type NameIndex = Int where 0 <= it < 6

test "every row is read in order, whatever the order of the columns" (
  drawn: List<(NameIndex, Bool, Int)>,
  first_columns: List<Column>,
  is_from_spreadsheet: Bool,
) {
  columns = Set.of(first_columns + Column.all.map(column => column)).keys()
  line_end = if is_from_spreadsheet { "\r\n" } else { "\n" }
  var text: Text = if is_from_spreadsheet { "\u{feff}" } else { "" }
  text.add(columns.map(column => " {column.name}").join(","))

  var rows = List<Row>()
  for (index, is_rated, count) in drawn {
    (spelled, name) = names[index]
    rating = if is_rated { "BB" } else { "" }
    rows.push(Row { name, rating, count })
    text.add(line_end)
    text.add(
      columns
        .map(column => match column {
          :name => "{spelled}"
          :rating => " {rating} "
          :count => "{count}"
          :note => "17"
        })
        .join(",")
    )
  }

  expect read<Row>(text) == rows
}

test "an empty row is skipped, and hides nothing after it" {
  expect read<Row>("name,rating,count\nA,,1\n{each("", ",,")}\nB,,2\n")
    == [Row { name: "A", rating: "", count: 1 }, Row { name: "B", rating: "", count: 2 }]
}

test "trimming changes the right cell, below blank lines" {
  expect read<Row>("\nname,rating,count\n\n\"A,B\",,1\n\nC\u{a0},\u{a0},2\nD,,3") == [
    Row { name: "A,B", rating: "", count: 1 },
    Row { name: "C", rating: "", count: 2 },
    Row { name: "D", rating: "", count: 3 },
  ]
}

test refusal {
  "name,rating,count\nA,,1,000\n"          => "a row has a different number of cells than the header, on line 2"
  "name,rating,count\nA,,1.000\n"          => "count: must be a whole number, on line 2"
  "name,rating,count\nA,,1\n,,2\n"         => "name: can't be blank, on line 3"
  "name,rating,count\n ,,1\n"              => "name: can't be blank, on line 2"
  "name,rating,count\n\u{a0},,1\n"         => "name: can't be blank, on line 2"
  "name,count\nA,1\n"                      => "rating: there's no column with this name, on line 1"
  "name,rating,count,count\nA,,1,2\n"      => "two columns have the same name, on line 1"
  "name,rating,count\n\n\"A\nB\",,1\n"     => "a cell holds a line break, on line 3"
  "name,rating,count\nA,\"\r\",1\n"        => "a cell holds a line break, on line 2"
  "name,rating,\"count\n\"\nA,,1\n"        => "a cell holds a line break, on line 1"
  "name,rating,count\nA,\",1\nB,\"B\",2\n" => "a cell holds a line break, on line 2"
  "name,rating,count\nA,\",1\nB,,2\n"      => "a quote isn't closed, on line 2"
}
