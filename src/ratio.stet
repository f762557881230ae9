// Fractions as they're taught at school, for claims to use. None of this is built or run.
import big

pub spec data Ratio { numerator: Int, denominator: Int = 1 } where denominator > 0

// Returns `digits` with a decimal point before its last `places` digits.
pub spec fn Ratio.scaled(digits: Int, places: Int) -> Ratio {
  Ratio { numerator: digits, denominator: big.power(10, places) }
}

// This is true of 1/2 and 2/4, which `==` tells apart.
pub spec fn Ratio.is_same(self, other: Ratio) -> Bool {
  opaque
  @numerator * other.denominator == other.numerator * @denominator
}

pub spec fn Ratio.is_less(self, other: Ratio) -> Bool {
  opaque
  @numerator * other.denominator < other.numerator * @denominator
}

pub spec fn Ratio.negated(self) -> Ratio {
  Ratio { numerator: -@numerator, denominator: @denominator }
}

pub spec fn Ratio.plus(self, other: Ratio) -> Ratio {
  opaque
  Ratio {
    numerator: @numerator * other.denominator + other.numerator * @denominator,
    denominator: @denominator * other.denominator,
  }
}

pub spec fn Ratio.times(self, other: Ratio) -> Ratio {
  opaque
  Ratio { numerator: @numerator * other.numerator, denominator: @denominator * other.denominator }
}

// Zero has no reciprocal, and is left as it is.
pub spec fn Ratio.reciprocal(self) -> Ratio {
  opaque
  if @numerator == 0 { return self }
  if @numerator > 0 {
    return Ratio { numerator: @denominator, denominator: @numerator }
  }

  Ratio { numerator: -@denominator, denominator: -@numerator }
}

// The three ways that a review rounds.
pub type Rounding = Round where it is :floor | :ceiling | :half_up

pub spec fn Ratio.rounded(self, rounding: Rounding) -> Int {
  opaque
  match rounding {
    :floor => floor(@numerator, @denominator)
    :ceiling => -floor(-@numerator, @denominator)
    else => @numerator.sign() * floor(2 * @numerator.abs() + @denominator, 2 * @denominator)
  }
}

pub spec fn Ratio.cents(self, rounding: Rounding) -> Int {
  @times(Ratio { numerator: 100 }).rounded(rounding)
}

spec fn floor(dividend: Int, divisor: Int) -> Int {
  require divisor > 0
  claim result * divisor <= dividend < (result + 1) * divisor

  dividend.floor_div(divisor)
}

// These lemmas say that it doesn't matter how a number is written.

pub proof fn same_sums(x: Ratio, a: Ratio, y: Ratio, b: Ratio, sum: Ratio) {
  require x.is_same(a), y.is_same(b), sum.is_same(x.plus(y))
  claim sum.is_same(a.plus(b))
}

pub proof fn same_roundings(x: Ratio, a: Ratio, rounding: Rounding) {
  require x.is_same(a)
  claim x.rounded(rounding) == a.rounded(rounding)

  // Each way of rounding is the floor of some number: this one, its negation, or a half more.
  same_floors(x, a)
  same_floors(x.negated(), a.negated())
  same_floors(half_more(x), half_more(a))
}

spec fn half_more(a: Ratio) -> Ratio {
  Ratio { numerator: 2 * a.numerator.abs() + a.denominator, denominator: 2 * a.denominator }
}

proof fn same_floors(x: Ratio, a: Ratio) {
  require x.is_same(a)
  claim floor(x.numerator, x.denominator) == floor(a.numerator, a.denominator)

  (p, q) = (floor(x.numerator, x.denominator), floor(a.numerator, a.denominator))
  scaling_keeps_order(p * x.denominator, x.numerator, a.denominator)
}
