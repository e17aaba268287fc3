fn over(numerator: Int, denominator: Int) -> Fraction { Fraction { numerator, denominator } }

test "fractions are compared exactly" {
  expect over(1, 3).equals(over(2, 6)) and not over(1, 3).exceeds(over(2, 6))

  huge = Int.max_value()
  expect over(huge - 1, huge).exceeds(over(huge - 2, huge - 1))
}

test "a percentage has two decimals" {
  expect over(2, 3).percent() == "66.67" and over(1, 1).percent() == "100.00"
  expect over(1, 32).percent() == "3.13" and over(1, 2000).percent() == "0.05"
}
