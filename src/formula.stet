// The language that a caseworker writes formulas in, such as `600 - 50% * max(0, earnings - 200)`.
//
// This file has a formula's tree. parser.stet reads one, evaluator.stet works one out, and
// meaning.stet says what one means.
part parser, evaluator, meaning

import big { Integer }
import scan { Scanner }
import ./fraction { Fraction }
import ./money { Amount }
import ./programs { Facts }
import ./ratio { Ratio, Rounding }

pub type Formula {
  root: Expression,
  pub readonly names: Set<Text>,  // the facts and programs that it mentions
}
  claim @root.depends_only_on(@names)

type Expression =
  | number(Fraction)
  | percentage(value: Fraction, offset: Size)  // 25% is 1/4, and `offset` is where it's written
  | name(Text)
  | negated(Expression)
  | compare(Expression, Comparison, Expression)
  | chain(Expression, List<(Operator, Expression)>)  // flat, so that a long sum isn't a deep tree
  | call(Function, List<Expression>)

table Operator | symbol: Str {
  add          | "+"
  subtract     | "-"
  multiply     | "*"
  divide       | "/"
}

// A symbol comes before any shorter one that it begins with.
table Comparison | symbol: Str | if_less: Bool | if_equal: Bool | if_more: Bool {
  at_most        | "<="        | true          | true           | false
  at_least       | ">="        | false         | true           | true
  unequal        | "<>"        | true          | false          | true
  less           | "<"         | true          | false          | false
  more           | ">"         | false         | false          | true
  equal          | "="         | false         | true           | false
}

// A function with no `arity` takes one or more arguments.
table Function | word: Str | arity: Int? {
  least        | "min"     | none
  greatest     | "max"     | none
  all_of       | "and"     | none
  any_of       | "or"      | none
  choose       | "if"      | 3
  floor        | "floor"   | 1
  ceiling      | "ceil"    | 1
  round        | "round"   | 1
}

fn Expression.add_names(self, edit names: Set<Text>) {
  claim names.has_all(old names) and @depends_only_on(names)

  match self {
    :number(_) | :percentage(_, _) => {}
    :name(name) => names.add(name)
    :negated(inner) => inner.add_names(edit names)
    :compare(left, _, right) => {
      left.add_names(edit names)
      right.add_names(edit names)
    }
    :chain(first, rest) => {
      first.add_names(edit names)
      for (_, operand) in rest { operand.add_names(edit names) }
    }
    :call(_, arguments) => for argument in arguments { argument.add_names(edit names) }
  }
}
