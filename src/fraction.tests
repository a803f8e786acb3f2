fn reprint(text: Str) -> Text { "{Fraction.read(text) else return "refused"}" }

fn exactly(text: Str) -> Fraction { Fraction.read(text) else panic("that's a number") }

test reprint {
  "4"                         => "4"
  "0"                         => "0"
  "4.50"                      => "4 1/2"
  ".5"                        => "1/2"
  "0.667"                     => "667/1000"
  "4/6"                       => "2/3"
  "8/3"                       => "2 2/3"
  "2 2/3"                     => "2 2/3"
  "0/7"                       => "0"
  "100000000000000000000.125" => "100000000000000000000 1/8"
}

test "what isn't a plain number is refused" {
  text = each("", ".", "-1", "1/0", "1/", "/2", "1/2/3", "1.5/2", "1.2.3", "1e3", "4,5", "1 2")
  expect reprint(text) == "refused"
}

test "what's printed reads back as the same amount" (numerator: u64, below: u32) {
  amount = exactly("{numerator}/{Int(below) + 1}")
  again = exactly("{amount}")
  expect not amount.is_less_than(again) and not again.is_less_than(amount)
}

test "fractions are multiplied and compared exactly" {
  expect "{exactly("4.5").times(exactly("2/3"))}" == "3"
  expect exactly("2/3").is_less_than(exactly("0.66666666666666666666666667"))
  expect not exactly("2/3").is_less_than(exactly("0.66666666666666666666666666"))
}

fn fixed(text: Str, places: Size) -> Text { exactly(text).to_fixed(places) }

test fixed {
  "8/3", 2   => "2.67"
  "10/3", 1  => "3.3"
  "5/2", 0   => "3"
  "1/200", 2 => "0.01"
  "1/201", 2 => "0.00"
  "9.999", 2 => "10.00"
}
