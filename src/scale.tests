fn ratio(numerator: u32, denominator: Int) -> Fraction {
  Fraction.read("{numerator}/{denominator}") else panic("that's a number")
}

test "halves, thirds and quarters are counted in twelfths" {
  scale = Scale.fitting([ratio(1, 2), ratio(2, 3), ratio(3, 4)])
  expect scale.parts(ratio(2, 3)) == Nat.from_u64(8)
  expect scale.parts(ratio(1, 5)) is none
}

test "a scale fits every amount that it was made for" (pairs: List<(u32, u32)>) {
  amounts = pairs.map(((above, below)) => ratio(above, Int(below) + 1))
  scale = Scale.fitting(amounts)
  for amount in amounts {
    expect scale.parts(amount).map(parts => "{scale.credits(parts)}") == "{amount}"
  }
}
