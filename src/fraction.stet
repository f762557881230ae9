// Exact fractions of any size. Formulas work in these, so that nothing is rounded or overflows
// before a result becomes money.
import big { Integer }
import ./money { Money }
import ./ratio { Ratio, Rounding }

// A fraction isn't reduced, so use `compare` in place of `==`.
pub type Fraction { numerator: Integer, denominator: Integer }
  claim @denominator.value() > 0

pub spec fn Fraction.ratio(self) -> Ratio {
  Ratio { numerator: @numerator.value(), denominator: @denominator.value() }
}

pub spec fn Fraction.is_exactly(self, number: Ratio) -> Bool { @ratio().is_same(number) }

pub fn Fraction.whole(number: Int) -> Fraction {
  claim result.is_exactly(Ratio { numerator: number })

  Fraction.scaled(Integer.from_int(number), 0)
}

// Returns `digits` with a decimal point before its last `places` digits.
pub fn Fraction.scaled(take digits: Integer, places: Size) -> Fraction {
  claim result.ratio() == Ratio.scaled(digits.value(), places)

  Fraction { numerator: digits, denominator: Integer.from_int(10).pow(places) }
}

pub fn Fraction.from_decimal<D: Decimal>(number: D) -> Fraction {
  claim result.is_exactly(Ratio.scaled(number.units, D.places))

  Fraction.scaled(Integer.from_int(number.units), D.places)
}

pub fn Fraction.negated(self) -> Fraction {
  claim every a: Ratio {
    if @is_exactly(a) { result.is_exactly(a.negated()) }
  }

  Fraction { numerator: @numerator.neg(), denominator: @denominator }
}

pub fn Fraction.plus(self, other: Fraction) -> Fraction {
  claim every a: Ratio {
    every b: Ratio {
      if @is_exactly(a) and other.is_exactly(b) { result.is_exactly(a.plus(b)) }
    }
  } by {
    ratio.same_sums(@ratio(), a, other.ratio(), b, result.ratio())
  }

  // Most sums are of like terms, and this keeps their denominator from growing.
  if @denominator == other.denominator {
    return Fraction { numerator: @numerator.add(other.numerator), denominator: @denominator }
  }

  Fraction {
    numerator: @numerator.mul(other.denominator).add(other.numerator.mul(@denominator)),
    denominator: @denominator.mul(other.denominator),
  }
}

pub fn Fraction.minus(self, other: Fraction) -> Fraction { @plus(other.negated()) }

pub fn Fraction.times(self, other: Fraction) -> Fraction {
  claim every a: Ratio {
    every b: Ratio {
      if @is_exactly(a) and other.is_exactly(b) { result.is_exactly(a.times(b)) }
    }
  }

  Fraction {
    numerator: @numerator.mul(other.numerator),
    denominator: @denominator.mul(other.denominator),
  }
}

// Returns none if the divisor is zero.
pub fn Fraction.divided_by(self, divisor: Fraction) -> Fraction? {
  @times(try divisor.reciprocal())
}

fn Fraction.reciprocal(self) -> Fraction? {
  claim (result is none) == @is_zero()
  claim if result is some(inverse) {
    every a: Ratio {
      if @is_exactly(a) { inverse.is_exactly(a.reciprocal()) }
    }
  }

  if @is_zero() { return none }
  Fraction { numerator: @denominator.mul_int(@numerator.sign()), denominator: @numerator.abs() }
}

pub fn Fraction.is_zero(self) -> Bool {
  claim every a: Ratio {
    if @is_exactly(a) { result == (a.numerator == 0) }
  }

  @numerator.is_zero()
}

// Returns -1, 0 or 1 as this is less than, equal to or more than `other`.
pub fn Fraction.compare(self, other: Fraction) -> Int {
  claim every a: Ratio {
    every b: Ratio {
      if @is_exactly(a) and other.is_exactly(b) {
        (result < 0) == a.is_less(b) and (result > 0) == b.is_less(a)
      }
    }
  } by {
    prove @minus(other).is_exactly(a.plus(b.negated()))
    prove result == a.plus(b.negated()).numerator.sign()
  }

  @minus(other).numerator.sign()
}

// Rounds to a whole number.
pub fn Fraction.rounded(self, rounding: Rounding) -> Fraction {
  claim every a: Ratio {
    if @is_exactly(a) { result.is_exactly(Ratio { numerator: a.rounded(rounding) }) }
  }

  Fraction.scaled(@to_integer(rounding), 0)
}

// Rounds to a cent. Returns none if the result is too large to be money.
pub fn Fraction.to_money(self, rounding: Rounding) -> Money? {
  claim if result is some(sum) {
    every a: Ratio {
      if @is_exactly(a) { sum.units == a.cents(rounding) }
    }
  }

  Money.units(try @times(Fraction.whole(100)).to_integer(rounding).to_int())
}

fn Fraction.to_integer(self, rounding: Rounding) -> Integer {
  claim every a: Ratio {
    if @is_exactly(a) { result.value() == a.rounded(rounding) }
  } by {
    ratio.same_roundings(@ratio(), a, rounding)
  }

  @numerator.div_rounded(@denominator, rounding) else panic("a denominator is never zero")
}
