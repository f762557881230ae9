// What a formula means, as README.md gives it. The evaluator is proved against this.
part of formula

// What the names in a formula stand for.
pub spec data Scope { facts: Facts, awards: Map<Text, Amount> }

pub spec fn Scope.value_of(self, name: Text) -> Ratio {
  if @awards.get(name) is some(award) { return Ratio.scaled(award.units, 2) }
  if @facts.get(name) is some(fact) { return Ratio.scaled(fact.units, 6) }
  Ratio { numerator: 0 }
}

// Each of `values` is what its name stands for. The scope may have other names too.
pub spec fn Scope.agrees_with(self, values: Map<Text, Fraction>) -> Bool {
  every name, value in values { value.is_exactly(@value_of(name)) }
}

pub spec fn Formula.meaning(self, scope: Scope) -> Ratio { @root.meaning(scope) }

// What a formula's text comes to. Reading the text is left to `parse`, which is only tested.
pub spec fn cents(text: Text, scope: Scope, rounding: Rounding) -> Int {
  opaque
  if parse(text) returns parsed { parsed.meaning(scope).cents(rounding) } else { 0 }
}

spec fn Expression.meaning(self, scope: Scope) -> Ratio {
  match self {
    :number(number) | :percentage(number, _) => number.ratio()
    :name(name) => scope.value_of(name)
    :negated(inner) => inner.meaning(scope).negated()
    :compare(left, comparison, right) => {
      one_if(comparison.meaning(left.meaning(scope), right.meaning(scope)))
    }
    :chain(first, rest) => left_to_right(first.meaning(scope), steps(rest, scope))
    :call(function, arguments) => function.meaning(meanings(arguments, scope))
  }
}

// The expression comes to the same in any two scopes where these names do.
spec fn Expression.depends_only_on(self, names: Set<Text>) -> Bool {
  every a: Scope {
    every b: Scope {
      if every name in names { a.value_of(name) == b.value_of(name) } { @meaning(a) == @meaning(b) }
    }
  }
}

spec fn steps(rest: [(Operator, Expression)], scope: Scope) -> [(Operator, Ratio)] {
  rest.map(((operator, operand)) => (operator, operand.meaning(scope)))
}

spec fn meanings(arguments: [Expression], scope: Scope) -> [Ratio] {
  arguments.map(argument => argument.meaning(scope))
}

spec fn one_if(condition: Bool) -> Ratio {
  Ratio { numerator: if condition { 1 } else { 0 } }
}

spec fn Comparison.meaning(self, left: Ratio, right: Ratio) -> Bool {
  match self {
    :at_most => not right.is_less(left)
    :at_least => not left.is_less(right)
    :unequal => not left.is_same(right)
    :less => left.is_less(right)
    :more => right.is_less(left)
    :equal => left.is_same(right)
  }
}

spec fn Operator.meaning(self, left: Ratio, right: Ratio) -> Ratio {
  match self {
    :add => left.plus(right)
    :subtract => left.plus(right.negated())
    :multiply => left.times(right)
    :divide => left.times(right.reciprocal())
  }
}

spec fn left_to_right(first: Ratio, rest: [(Operator, Ratio)]) -> Ratio {
  (operator, operand) = rest.last() else return first
  operator.meaning(left_to_right(first, rest[..rest.size - 1]), operand)
}

spec fn Function.meaning(self, arguments: [Ratio]) -> Ratio {
  match self {
    :least => best_of(arguments, :less)
    :greatest => best_of(arguments, :more)
    :all_of => one_if(arguments.all(each => each.numerator != 0))
    :any_of => one_if(arguments.any(each => each.numerator != 0))
    :choose => nth(arguments, if nth(arguments, 0).numerator != 0 { 1 } else { 2 })
    :floor => Ratio { numerator: nth(arguments, 0).rounded(:floor) }
    :ceiling => Ratio { numerator: nth(arguments, 0).rounded(:ceiling) }
    :round => Ratio { numerator: nth(arguments, 0).rounded(:half_up) }
  }
}

spec fn nth(arguments: [Ratio], at: Int) -> Ratio {
  if 0 <= at < arguments.size { arguments[at] } else { Ratio { numerator: 0 } }
}

spec fn best_of(arguments: [Ratio], beats: Comparison) -> Ratio {
  if arguments.size <= 1 { return nth(arguments, 0) }
  (best, last) = (best_of(arguments[..arguments.size - 1], beats), arguments[arguments.size - 1])
  if beats.meaning(last, best) { last } else { best }
}
