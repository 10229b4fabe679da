import ./limits

fn cents_in(text: Str) -> Cents? { Owed.read(text)?.cents }

test cents_in {
  "0"                    => 0
  "2500000.00"           => 250_000_000
  "12.5"                 => 1250
  "92233720368547758.07" => Int.max_value()
  "92233720368547758.08" => none
  "-0.01"                => none
  "1000.005"             => none
  "500.000"              => none
  "1,000"                => none
  "2.5E+06"              => none
  ""                     => none
  "5\r\n"                => 500
  "1\"\n\"2"             => none
}

test "what's owed is written like a limit" {
  text = each(".5", "1.", "+7", "-0", "1.500", " 5\u{a0}", "1e3", "1e-2", "1_000", "$5", "NaN", " ")
  read = limits.parse("issuer,limit\nAcme,{text}\n") catch _ { limits.Limits() }
  expect cents_in(text) == read.get("Acme")
}
