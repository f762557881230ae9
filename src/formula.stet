// The language that a caseworker writes formulas in, such as `600 - 50% * max(0, earnings - 200)`.
part meaning

import big { Integer }
import scan { Scanner }
import ./fraction { Fraction }
import ./money { Amount }
import ./programs { Facts }
import ./ratio { Ratio, Rounding }

pub type Formula {
  root: Expression,
  pub readonly names: Set<Text>,  // the facts and programs that it mentions
}
  claim @root.depends_only_on(@names)

pub data DivisionByZero {}

type Expression =
  | number(Fraction)
  | percentage(value: Fraction, offset: Size)  // 25% is 1/4, and `offset` is where it's written
  | name(Text)
  | negated(Expression)
  | compare(Expression, Comparison, Expression)
  | chain(Expression, List<(Operator, Expression)>)  // flat, so that a long sum isn't a deep tree
  | call(Function, List<Expression>)

table Operator | symbol: Str {
  add          | "+"
  subtract     | "-"
  multiply     | "*"
  divide       | "/"
}

// A symbol comes before any shorter one that it begins with.
table Comparison | symbol: Str | if_less: Bool | if_equal: Bool | if_more: Bool {
  at_most        | "<="        | true          | true           | false
  at_least       | ">="        | false         | true           | true
  unequal        | "<>"        | true          | false          | true
  less           | "<"         | true          | false          | false
  more           | ">"         | false         | false          | true
  equal          | "="         | false         | true           | false
}

// A function with no `arity` takes one or more arguments.
table Function | word: Str | arity: Int? {
  least        | "min"     | none
  greatest     | "max"     | none
  all_of       | "and"     | none
  any_of       | "or"      | none
  choose       | "if"      | 3
  floor        | "floor"   | 1
  ceiling      | "ceil"    | 1
  round        | "round"   | 1
}

const digits = ascii_set("0123456789")
const name_characters = ascii_set_where(c => c is 'a'..='z' | 'A'..='Z' | '0'..='9' | '_')

// Returns whether a formula could refer to something by this name.
pub fn is_name(text: Str) -> Bool {
  text.get(0) is some(first) and not first.is_digit() and text.skip(0, name_characters) == text.size
}

pub fn parse(text: Str) -> Formula fails scan.ParseError {
  var input = scan.new(text)
  check_commas(input)
  root = parse_comparison(edit input) catch TooDeep(_) {
    fail input.error("the formula is nested too deeply")
  }

  input.expect_end()
  check_percentages(input, root)

  var names = Set<Text>()
  root.add_names(edit names)
  Formula { root, names }
}

// Nothing else would stop 1,200 or 2080,50 from being read as two arguments.
fn check_commas(input: Scanner) {
  text = input.text
  for at in 1..text.size - 1 {
    if text[at] == ',' and text[at - 1].is_digit() and text[at + 1].is_digit() {
      fail input.error_at(
        at,
        "this comma may be part of a number: "
          + "write the number without a comma, or put a space after it",
      )
    }
  }
}

// A percentage has to be of something, or 25% would be taken for 25 cents.
fn check_percentages(input: Scanner, root: Expression) {
  if root.first_loose_percentage() is some(at) {
    fail input.error_at(
      at,
      "this percentage isn't of anything: multiply it by a sum, as in 25% * 400",
    )
  }
}

// Returns the offset of the first percentage that no `*`, `/` or comparison encloses.
fn Expression.first_loose_percentage(self) -> Size? {
  match self {
    :percentage(_, offset) => offset
    :number(_) | :name(_) | :compare(_, _, _) => none
    :negated(inner) => inner.first_loose_percentage()
    :chain(first, rest) => {
      // A chain is all sum or all product, so its first operator says which.
      if rest[0].0 is :multiply | :divide { return none }
      first.first_loose_percentage()
        else rest.filter_map(((_, term)) => term.first_loose_percentage()).first()
    }
    :call(_, arguments) => arguments.filter_map(each => each.first_loose_percentage()).first()
  }
}

fn parse_comparison(edit input: Scanner) -> Expression {
  left = parse_sum(edit input)
  for comparison in Comparison.all {
    if input.eat_token(comparison.symbol) {
      return :compare(left, comparison, parse_sum(edit input))
    }
  }

  left
}

fn parse_sum(edit input: Scanner) -> Expression {
  first = parse_product(edit input)
  var rest = List<(Operator, Expression)>()
  while eat_operator(edit input, [:add, :subtract]) is some(operator) {
    rest.push((operator, parse_product(edit input)))
  }

  if rest.is_empty() { first } else { :chain(first, rest) }
}

fn parse_product(edit input: Scanner) -> Expression {
  first = parse_operand(edit input)
  var rest = List<(Operator, Expression)>()
  while eat_operator(edit input, [:multiply, :divide]) is some(operator) {
    rest.push((operator, parse_operand(edit input)))
  }

  if rest.is_empty() { first } else { :chain(first, rest) }
}

fn eat_operator(edit input: Scanner, operators: [Operator]) -> Operator? {
  for operator in operators {
    if input.eat_token(operator.symbol) { return operator }
  }

  none
}

fn parse_operand(edit input: Scanner) -> Expression {
  // This keeps a damaged formula from overflowing the stack. It's 200 levels of nesting, and the
  // operand inside them.
  max_depth 201

  if input.eat_token("-") { return :negated(parse_operand(edit input)) }
  if input.eat_token("(") {
    inner = parse_comparison(edit input)
    input.expect_token(")")
    return inner
  }

  if input.skip_to_token() is some(next) and next.is_digit() { return parse_number(edit input) }

  start = input.offset()
  word = input.eat_while(name_characters)
  if word.is_empty() { fail input.error("expected a number or a name") }
  if not input.eat_token("(") { return :name(word) }

  function = Function.all.first_where(known => known.word == word)
    else fail input.error_at(start, "there is no function named {word}")
  var arguments: List<Expression> = [parse_comparison(edit input)]
  while input.eat_token(",") { arguments.push(parse_comparison(edit input)) }
  input.expect_token(")")
  if function.arity is some(arity) and arguments.size != arity {
    fail input.error_at(start, "{word} takes {arity.with_noun("argument", "arguments")}")
  }

  :call(function, arguments)
}

fn parse_number(edit input: Scanner) -> Expression {
  start = input.offset()
  whole = input.eat_while(digits)
  decimals = if input.eat(".") { input.eat_while(digits) } else { "" }
  all_digits = "{whole}{decimals}"
  number = Integer.parse_decimal(all_digits, all_digits.size) else panic("these are all digits")
  if not input.eat_token("%") { return :number(Fraction.scaled(number, decimals.size)) }
  :percentage(Fraction.scaled(number, decimals.size + 2), start)
}

fn Expression.add_names(self, edit names: Set<Text>) {
  claim names.has_all(old names) and @depends_only_on(names)

  match self {
    :number(_) | :percentage(_, _) => {}
    :name(name) => names.add(name)
    :negated(inner) => inner.add_names(edit names)
    :compare(left, _, right) => {
      left.add_names(edit names)
      right.add_names(edit names)
    }
    :chain(first, rest) => {
      first.add_names(edit names)
      for (_, operand) in rest { operand.add_names(edit names) }
    }
    :call(_, arguments) => for argument in arguments { argument.add_names(edit names) }
  }
}

// Works out the formula exactly. `values` has to hold each of its names.
pub fn Formula.evaluate(self, values: Map<Text, Fraction>) -> Fraction fails DivisionByZero {
  claim if succeeds {
    every scope: Scope {
      if scope.agrees_with(values) { result.is_exactly(@meaning(scope)) }
    }
  }

  @root.evaluate(values)
}

fn Expression.evaluate(self, values: Map<Text, Fraction>) -> Fraction {
  claim if succeeds {
    every scope: Scope {
      if scope.agrees_with(values) { result.is_exactly(@meaning(scope)) }
    }
  }

  match self {
    :number(number) | :percentage(number, _) => number
    :name(name) => values.get(name) else panic("a formula's names are checked before it's used")
    :negated(inner) => inner.evaluate(values).negated()
    :compare(left, comparison, right) => {
      truth(comparison.holds(left.evaluate(values), right.evaluate(values)))
    }
    :chain(first, rest) => {
      var value = first.evaluate(values)
      for at, (operator, operand) in rest {
        invariant every scope: Scope {
          if scope.agrees_with(values) {
            value.is_exactly(left_to_right(first.meaning(scope), steps(rest, scope)[..at]))
          }
        }

        value = operator.apply(value, operand.evaluate(values))
      }

      value
    }
    :call(function, arguments) => function.apply(arguments, values)
  }
}

fn truth(is_true: Bool) -> Fraction {
  claim result.is_exactly(one_if(is_true))

  Fraction.whole(if is_true { 1 } else { 0 })
}

fn Expression.is_true(self, values: Map<Text, Fraction>) -> Bool {
  claim if succeeds {
    every scope: Scope {
      if scope.agrees_with(values) { result == (@meaning(scope).numerator != 0) }
    }
  }

  not @evaluate(values).is_zero()
}

fn Comparison.holds(self, left: Fraction, right: Fraction) -> Bool {
  claim every a: Ratio {
    every b: Ratio {
      if left.is_exactly(a) and right.is_exactly(b) { result == @meaning(a, b) }
    }
  }

  order = left.compare(right)
  if order < 0 { @if_less } else if order == 0 { @if_equal } else { @if_more }
}

fn Operator.apply(self, left: Fraction, right: Fraction) -> Fraction {
  claim if succeeds {
    every a: Ratio {
      every b: Ratio {
        if left.is_exactly(a) and right.is_exactly(b) { result.is_exactly(@meaning(a, b)) }
      }
    }
  }

  match self {
    :add => left.plus(right)
    :subtract => left.minus(right)
    :multiply => left.times(right)
    :divide => left.divided_by(right) else fail DivisionByZero {}
  }
}

// `if`, `and` and `or` work out only the arguments that they need, so they can guard a division.
fn Function.apply(self, arguments: [Expression], values: Map<Text, Fraction>) -> Fraction {
  claim if succeeds {
    every scope: Scope {
      if scope.agrees_with(values) { result.is_exactly(@meaning(meanings(arguments, scope))) }
    }
  }

  match self {
    :least => extreme(arguments, :less, values)
    :greatest => extreme(arguments, :more, values)
    :all_of => truth(arguments.all(argument => argument.is_true(values)))
    :any_of => truth(arguments.any(argument => argument.is_true(values)))
    :choose => arguments[if arguments[0].is_true(values) { 1 } else { 2 }].evaluate(values)
    :floor => arguments[0].evaluate(values).rounded(:floor)
    :ceiling => arguments[0].evaluate(values).rounded(:ceiling)
    :round => arguments[0].evaluate(values).rounded(:half_up)
  }
}

fn extreme(arguments: [Expression], beats: Comparison, values: Map<Text, Fraction>) -> Fraction {
  claim if succeeds {
    every scope: Scope {
      if scope.agrees_with(values) {
        result.is_exactly(best_of(meanings(arguments, scope), beats))
      }
    }
  }

  var best = arguments[0].evaluate(values)
  for at, argument in arguments[1..] {
    invariant every scope: Scope {
      if scope.agrees_with(values) {
        best.is_exactly(best_of(meanings(arguments, scope)[..at + 1], beats))
      }
    }

    value = argument.evaluate(values)
    if beats.holds(value, best) { best = value }
  }

  best
}
