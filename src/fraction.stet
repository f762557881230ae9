// Exact fractions of any size. Formulas work in these, so that nothing is rounded or overflows
// before a result becomes money.
import big { Integer }
import ./money { Money }

// The denominator is positive. A fraction isn't reduced, so use `compare` in place of `==`.
pub type Fraction { numerator: Integer, denominator: Integer }

pub fn Fraction.whole(number: Int) -> Fraction { Fraction.scaled(Integer.from_int(number), 0) }

// Returns `digits` with a decimal point before its last `places` digits.
pub fn Fraction.scaled(take digits: Integer, places: Size) -> Fraction {
  Fraction { numerator: digits, denominator: Integer.from_int(10).pow(places) }
}

pub fn Fraction.from_decimal<D: Decimal>(number: D) -> Fraction {
  Fraction.scaled(Integer.from_int(number.units), D.places)
}

pub fn Fraction.negated(self) -> Fraction {
  Fraction { numerator: @numerator.neg(), denominator: @denominator }
}

pub fn Fraction.plus(self, other: Fraction) -> Fraction {
  // Most sums are of like terms, and this keeps their denominator from growing.
  if @denominator == other.denominator {
    return Fraction { numerator: @numerator.add(other.numerator), denominator: @denominator }
  }

  Fraction {
    numerator: @numerator.mul(other.denominator).add(other.numerator.mul(@denominator)),
    denominator: @denominator.mul(other.denominator),
  }
}

pub fn Fraction.minus(self, other: Fraction) -> Fraction { @plus(other.negated()) }

pub fn Fraction.times(self, other: Fraction) -> Fraction {
  Fraction {
    numerator: @numerator.mul(other.numerator),
    denominator: @denominator.mul(other.denominator),
  }
}

// Returns none if the divisor is zero.
pub fn Fraction.divided_by(self, divisor: Fraction) -> Fraction? {
  if divisor.is_zero() { return none }
  @times(Fraction {
    numerator: divisor.denominator.mul_int(divisor.numerator.sign()),
    denominator: divisor.numerator.abs(),
  })
}

pub fn Fraction.is_zero(self) -> Bool { @numerator.is_zero() }

// Returns -1, 0 or 1 as this is less than, equal to or more than `other`.
pub fn Fraction.compare(self, other: Fraction) -> Int { @minus(other).numerator.sign() }

// Rounds to a whole number.
pub fn Fraction.rounded(self, rounding: Round) -> Fraction {
  Fraction.scaled(@to_integer(rounding), 0)
}

// Rounds to a cent. Returns none if the result is too large to be money.
pub fn Fraction.to_money(self, rounding: Round) -> Money? {
  Money.units(try @times(Fraction.whole(100)).to_integer(rounding).to_int())
}

fn Fraction.to_integer(self, rounding: Round) -> Integer {
  @numerator.div_rounded(@denominator, rounding) else panic("a denominator is never zero")
}
