// Exact fractions, so that rounding can't make or break a tie. They aren't reduced, so compare them
// with `exceeds` and `equals`, and not with ==.

pub data Fraction { numerator: Int, denominator: Int } where numerator >= 0 and denominator > 0

pub fn Fraction.exceeds(self, other: Fraction) -> Bool {
  i128(@numerator) * other.denominator > i128(other.numerator) * @denominator
}

pub fn Fraction.equals(self, other: Fraction) -> Bool {
  i128(@numerator) * other.denominator == i128(other.numerator) * @denominator
}

pub fn Fraction.minus(self, other: Fraction) -> Fraction {
  require not other.exceeds(self)

  numerator = @numerator * other.denominator - other.numerator * @denominator
  Fraction { numerator, denominator: @denominator * other.denominator }
}

// Rounds half up, to two decimals.
pub fn Fraction.percent(self) -> Text {
  hundredths = @numerator.mul_div(10_000, @denominator, :half_up) else panic("a share is at most 1")
  "{hundredths / 100}.{(hundredths % 100).zero_pad(2)}"
}
