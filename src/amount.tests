fn cents_in(text: Str) -> Int? { parse(text)?.cents }

test cents_in {
  "1250.75"  => 125_075
  ".5"       => 50
  "1."       => 100
  "+7"       => 700
  "-0"       => 0
  "-0.01"    => none
  "1.500"    => none
  "."        => none
  ""         => none
  "1e-2"     => 1
  "150E-02"  => 150
  "1e-0"     => 100
  "1e-3"     => none
  "1.000e-1" => none
  "1e0"      => none
  "1E3"      => none
  "2.5E+06"  => none
}
