// Works out a formula's value. Each function is proved to agree with meaning.stet.
part of formula

pub data DivisionByZero {}

// Works out the formula exactly. `values` has to hold each of its names.
pub fn Formula.evaluate(self, values: Map<Text, Fraction>) -> Fraction fails DivisionByZero {
  claim if succeeds {
    every scope: Scope {
      if scope.agrees_with(values) { result.is_exactly(@meaning(scope)) }
    }
  }

  @root.evaluate(values)
}

fn Expression.evaluate(self, values: Map<Text, Fraction>) -> Fraction {
  claim if succeeds {
    every scope: Scope {
      if scope.agrees_with(values) { result.is_exactly(@meaning(scope)) }
    }
  }

  match self {
    :number(number) | :percentage(number, _) => number
    :name(name) => values.get(name) else panic("a formula's names are checked before it's used")
    :negated(inner) => inner.evaluate(values).negated()
    :compare(left, comparison, right) => {
      truth(comparison.holds(left.evaluate(values), right.evaluate(values)))
    }
    :chain(first, rest) => {
      var value = first.evaluate(values)
      for at, (operator, operand) in rest {
        invariant every scope: Scope {
          if scope.agrees_with(values) {
            value.is_exactly(left_to_right(first.meaning(scope), steps(rest, scope)[..at]))
          }
        }

        value = operator.apply(value, operand.evaluate(values))
      }

      value
    }
    :call(function, arguments) => function.apply(arguments, values)
  }
}

fn truth(is_true: Bool) -> Fraction {
  claim result.is_exactly(one_if(is_true))

  Fraction.whole(if is_true { 1 } else { 0 })
}

fn Expression.is_true(self, values: Map<Text, Fraction>) -> Bool {
  claim if succeeds {
    every scope: Scope {
      if scope.agrees_with(values) { result == (@meaning(scope).numerator != 0) }
    }
  }

  not @evaluate(values).is_zero()
}

fn Comparison.holds(self, left: Fraction, right: Fraction) -> Bool {
  claim every a: Ratio {
    every b: Ratio {
      if left.is_exactly(a) and right.is_exactly(b) { result == @meaning(a, b) }
    }
  }

  order = left.compare(right)
  if order < 0 { @if_less } else if order == 0 { @if_equal } else { @if_more }
}

fn Operator.apply(self, left: Fraction, right: Fraction) -> Fraction {
  claim if succeeds {
    every a: Ratio {
      every b: Ratio {
        if left.is_exactly(a) and right.is_exactly(b) { result.is_exactly(@meaning(a, b)) }
      }
    }
  }

  match self {
    :add => left.plus(right)
    :subtract => left.minus(right)
    :multiply => left.times(right)
    :divide => left.divided_by(right) else fail DivisionByZero {}
  }
}

// `if`, `and` and `or` work out only the arguments that they need, so they can guard a division.
fn Function.apply(self, arguments: [Expression], values: Map<Text, Fraction>) -> Fraction {
  claim if succeeds {
    every scope: Scope {
      if scope.agrees_with(values) { result.is_exactly(@meaning(meanings(arguments, scope))) }
    }
  }

  match self {
    :least => extreme(arguments, :less, values)
    :greatest => extreme(arguments, :more, values)
    :all_of => truth(arguments.all(argument => argument.is_true(values)))
    :any_of => truth(arguments.any(argument => argument.is_true(values)))
    :choose => arguments[if arguments[0].is_true(values) { 1 } else { 2 }].evaluate(values)
    :floor => arguments[0].evaluate(values).rounded(:floor)
    :ceiling => arguments[0].evaluate(values).rounded(:ceiling)
    :round => arguments[0].evaluate(values).rounded(:half_up)
  }
}

fn extreme(arguments: [Expression], beats: Comparison, values: Map<Text, Fraction>) -> Fraction {
  claim if succeeds {
    every scope: Scope {
      if scope.agrees_with(values) {
        result.is_exactly(best_of(meanings(arguments, scope), beats))
      }
    }
  }

  var best = arguments[0].evaluate(values)
  for at, argument in arguments[1..] {
    invariant every scope: Scope {
      if scope.agrees_with(values) {
        best.is_exactly(best_of(meanings(arguments, scope)[..at + 1], beats))
      }
    }

    value = argument.evaluate(values)
    if beats.holds(value, best) { best = value }
  }

  best
}
