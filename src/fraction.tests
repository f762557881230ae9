fn ratio(numerator: Int, denominator: Int) -> Fraction {
  Fraction.whole(numerator).divided_by(Fraction.whole(denominator)) else panic("divided by zero")
}

test "thirds add up exactly" {
  expect ratio(1, 3).plus(ratio(4, 6)).compare(Fraction.whole(1)) == 0
}

test "nothing is divided by zero" {
  expect Fraction.whole(1).divided_by(Fraction.whole(0)) is none
}

test "money is rounded as asked" {
  expect ratio(1, 200).to_money(:half_up) == 0.01
  expect ratio(2, 3).to_money(:floor) == 0.66
  expect ratio(1, 3).to_money(:ceiling) == 0.34
  expect ratio(1, -3).to_money(:floor) == -0.34
}

test "a result can be too large for money, but a step on the way can't" {
  huge = Fraction.whole(Int.max_value())
  expect huge.to_money(:floor) is none
  expect huge.times(huge).divided_by(huge.times(huge))?.to_money(:floor) == 1
}

test "money survives a round trip" (sum: Money) {
  expect Fraction.from_decimal(sum).to_money(:floor) == sum
}

test "fractions are ordered as their cross products are" (a: i16, b: i16, c: i16, d: i16) {
  if b == 0 or d == 0 { return }
  difference = (Int(a) * d - Int(c) * b) * Int(b).sign() * Int(d).sign()
  expect ratio(a, b).compare(ratio(c, d)) == difference.sign()
}
