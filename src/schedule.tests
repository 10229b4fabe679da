const header = "asset_class,rating,min_bp,max_bp\n"

fn refusal(text: Str) -> Text {
  _ = parse(text) catch e { return e.message }
  "accepted"
}

test "each asset class and rating has its own band" {
  bands = parse("{header}corporate,A,400,800\ncorporate, BBB, 0, 10000\nequity,,1500,1500\n")
  expect bands == Map.of_pairs([
    (Category { asset_class: "corporate", rating: "A" }, Band { low: 400, high: 800 }),
    (Category { asset_class: "corporate", rating: "BBB" }, Band { low: 0, high: 10_000 }),
    (Category { asset_class: "equity", rating: "" }, Band { low: 1500, high: 1500 }),
  ])
}

test refusal {
  "{header}equity,,1,2\nequity,,3,4\n" => "unrated equity has two bands"
  "{header}muni,A,1,2\nmuni,A,1,2\n"   => "muni rated A has two bands"
  "{header}muni,A,3,2\n"               => "min_bp is above max_bp, on line 2"
  "{header}muni,A,-1,2\n"              => "min_bp: must be 0 to 10000, on line 2"
  "{header}muni,A,1,10001\n"           => "max_bp: must be 0 to 10000, on line 2"
  "{header}muni,A,1,2.5\n"             => "max_bp: must be a whole number, on line 2"
  "{header},A,1,2\n"                   => "asset_class: can't be blank, on line 2"
  "{header}muni,A,1\n"                 => "a row has a different number of cells than the header, on line 2"
  "asset_class,rating,min_bp\n"        => "max_bp: there's no column with this name, on line 1"
  ""                                   => "asset_class: there's no column with this name, on line 1"
}
