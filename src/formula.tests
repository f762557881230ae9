import ./money { Money }

fn value_of(text: Str) -> Money? {
  values: Map<Text, Fraction> =
    Map.of_pairs([("earnings", Fraction.whole(900)), ("children", Fraction.whole(0))])
  parse(text).evaluate(values).to_money(:half_up)
}

fn complaint(text: Str) -> Text {
  _ = parse(text) catch e { return "{e.column}: {e.message}" }
  "accepted"
}

test "arithmetic has the usual precedence, and runs left to right" {
  expect value_of("2 + 3 * 4") == 14
  expect value_of("(2 + 3) * 4") == 20
  expect value_of("10 - 3 - 2") == 5
  expect value_of("24 / 4 / 2") == 3
  expect value_of("-2 * -3 - -1") == 7
  expect value_of("600 - 50% * max(0, earnings - 200)") == 250
}

test "nothing is rounded on the way" {
  expect value_of("100 / 3 * 3") == 100
  expect value_of("0.1 + 0.2 = 0.3") == 1
  expect value_of("12.5% * 0.004 * 1000") == 0.50
}

test "a comparison is 1 or 0" {
  (left, right) = (each(1..=3), 2)
  for (symbol, is_true) in [
    ("<", left < right),
    ("<=", left <= right),
    ("=", left == right),
    ("<>", left != right),
    (">=", left >= right),
    (">", left > right),
  ] {
    expect value_of("{left} {symbol} 1 + 1") == Money(if is_true { 1 } else { 0 })
  }
}

test "functions" {
  expect value_of("min(3, 1, 2)") == 1 and value_of("max(1, 3, 2)") == 3
  expect value_of("floor(2.9)") == 2 and value_of("floor(-2.1)") == -3
  expect value_of("ceil(2.1)") == 3 and value_of("ceil(2)") == 2
  expect value_of("round(2.5)") == 3 and value_of("round(2.49)") == 2
  expect value_of("and(1, 5)") == 1 and value_of("and(1, 0)") == 0
  expect value_of("or(0, 5)") == 1 and value_of("or(0, 0)") == 0
  expect value_of("if(earnings > 800, 10, 20)") == 10 and value_of("if(children, 10, 20)") == 20
}

test "a division by zero fails, unless a condition guards it" {
  expect value_of("earnings / children") fails DivisionByZero {}
  expect value_of("if(children > 0, earnings / children, 7)") == 7
  expect value_of("and(children > 0, earnings / children < 5)") == 0
}

test "a formula lists its names, even those in a branch that's never taken" {
  expect parse("if(1, rent, cash + rent) + min").names == Set.of(["rent", "cash", "min"])
}

test "a mistake is refused with its column" {
  expect complaint("") == "1: expected a number or a name"
  expect complaint("1 + * 2") == "5: expected a number or a name"
  expect complaint("1 + mean(2)") == "5: there is no function named mean"
  expect complaint("if(1, 2)") == "1: if takes 3 arguments"
  expect complaint("(1").starts_with("3: ")
  expect complaint("2 rent").starts_with("3: ")
  expect complaint("1 < 2 < 3").starts_with("7: ")
}

test "a formula can be long, but not endlessly deep" {
  expect value_of("0" + " + 1".repeat(50_000)) == 50_000
  expect value_of("(".repeat(150) + "1" + ")".repeat(150)) == 1
  expect complaint("(".repeat(50_000)).ends_with("the formula is nested too deeply")
}

expect is_name("child_care2") and not is_name("") and not is_name("2nd") and not is_name("a b")
