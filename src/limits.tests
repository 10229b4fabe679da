const header = "issuer,limit\n"

fn refusal(text: Str) -> Text {
  _ = parse(text) catch e { return e.message }
  "accepted"
}

test "limits are read into cents" {
  limits = parse("{header}Acme,1250.75\n\"Bolt, Inc.\",3\nCobalt,0\n")
  expect limits.keys() == ["Acme", "Bolt, Inc.", "Cobalt"]
  expect limits.values() == [125_075, 300, 0]
}

test refusal {
  "{header}Acme,1\n Acme ,2\n"                      => "Acme has two limits"
  "{header}Acme,-0.01\n"                            => "limit: can't be negative, on line 2"
  "{header}Acme,1.005\n"                            => "limit: must be a number with at most 2 decimal places, on line 2"
  "{header}Acme,500\nBolt,500.5\nCobalt, 500.50 \n" => "accepted"
  "{header}Acme,1\nBolt,1.000e-1\n"                 => "limit: must be a number with at most 2 decimal places, on line 3"
  "{header}Acme,1.0e-1\n"                           => "accepted"
  "{header}Acme,\n"                                 => "limit: is empty, but must be a number with at most 2 decimal places, on line 2"
  "{header}Acme,\"1,000\"\n"                        => "limit: must be a number with at most 2 decimal places, on line 2"
  "{header}Acme,92233720368547758.07\n"             => "accepted"
  "{header}Acme,92233720368547758.08\n"             => "limit: must be a number with at most 2 decimal places, on line 2"
}

test "a third digit is named by its own line, below blank rows" {
  expect refusal("\n{header}Acme,1\n\n{each(",", " ,\u{a0}")}\nBolt,1.000\nCobalt,2.000\n")
    == "limit: must be a number with at most 2 decimal places, on line 6"
}

test "a third digit is named by its line, even if two columns are headed by just a space" {
  expect refusal("issuer,limit, , \nAcme,9.000,,\n")
    == "limit: must be a number with at most 2 decimal places, on line 2"
}

test "a third digit is named after any invalid row, and before a repeated issuer" {
  expect refusal("{header}Acme,-1.000\n") == "limit: can't be negative, on line 2"
  expect refusal("{header}Acme,1.000\nBolt,-1\n") == "limit: can't be negative, on line 3"
  expect refusal("{header}Acme,1.000\n,1\n") == "issuer: can't be blank, on line 3"
  expect refusal("{header}Acme,1\nAcme,2\nBolt,1.000\n")
    == "limit: must be a number with at most 2 decimal places, on line 4"
}

type Digit = Int where 0 <= it <= 9
type Units = Int where 0 <= it <= 1_000_000_000
type Zeros = Int where 0 <= it <= 4

test "a limit has at most two digits after its point, and is read to the cent" (
  units: Units,
  digits: List<Digit>,
  zeros: Zeros,
) {
  places = digits.first_items(3).map(digit => "{digit}").join("") + "0".repeat(zeros)
  text = "{header}Acme,{units}.{places}\n"
  if places.size > 2 {
    expect refusal(text) == "limit: must be a number with at most 2 decimal places, on line 2"
  } else {
    expect parse(text).get("Acme") == "{units}{places.pad_end(2, '0')}".to_int()
  }
}
