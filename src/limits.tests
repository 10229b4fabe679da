const header = "issuer,limit\n"

fn refusal(text: Str) -> Text {
  _ = parse(text) catch e { return e.message }
  "accepted"
}

test "limits are read into cents" {
  limits = parse("{header}Acme,1250.75\n\"Bolt, Inc.\",3\nCobalt,0\n")
  expect limits.keys() == ["Acme", "Bolt, Inc.", "Cobalt"]
  expect limits.values() == [125_075, 300, 0]
}

test refusal {
  "{header}Acme,1\n Acme ,2\n"          => "Acme has two limits"
  "{header}Acme,-0.01\n"                => "limit: can't be negative, on line 2"
  "{header}Acme,1.005\n"                => "limit: must be a number with at most 2 decimal places, on line 2"
  "{header}Acme,\n"                     => "limit: is empty, but must be a number with at most 2 decimal places, on line 2"
  "{header}Acme,\"1,000\"\n"            => "limit: must be a number with at most 2 decimal places, on line 2"
  "{header}Acme,92233720368547758.07\n" => "accepted"
  "{header}Acme,92233720368547758.08\n" => "limit: must be a number with at most 2 decimal places, on line 2"
}
