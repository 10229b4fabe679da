const header = "security,issuer,asset_class,rating,quantity\n"
const positions_differ = "the lots of B1 differ in issuer, asset class or rating"

fn refusal(rows: Str) -> Text {
  _ = parse("{header}{rows}") catch e { return e.message }
  "accepted"
}

test "positions keep their order, and there may be several in one security" {
  bond = Position {
    security: "B1",
    issuer: "Acme",
    asset_class: "corporate",
    rating: "A",
    quantity: 5,
  }

  share = Position {
    security: "S1",
    issuer: "Bolt",
    asset_class: "equity",
    rating: "",
    quantity: 7,
  }

  expect parse("{header}B1,Acme,corporate,A,5\nS1,Bolt,equity,,7\nB1,Acme,corporate,A,2\n")
    == [bond, share, Position { ..bond, quantity: 2 }]
}

test refusal {
  ""                                       => "accepted"
  "B1,Acme,muni,A,5\nB1,Bolt,muni,A,5\n"   => positions_differ
  "B1,Acme,muni,A,5\nB1,Acme,equity,A,5\n" => positions_differ
  "B1,Acme,muni,A,5\nB1,Acme,muni,B,5\n"   => positions_differ
  "B1,Acme,muni,A,0\n"                     => "quantity: must be at least 1, on line 2"
  "B1,Acme,muni,A,-5\n"                    => "quantity: must be at least 1, on line 2"
  "B1,Acme,muni,A,1.5\n"                   => "quantity: must be a whole number, on line 2"
  "B1,,muni,A,5\n"                         => "issuer: can't be blank, on line 2"
}
