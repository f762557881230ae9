import ./money { Money }

fn household() -> Map<Text, Fraction> {
  Map.of_pairs([("earnings", Fraction.whole(900)), ("children", Fraction.whole(0))])
}

data UnknownName {}

// Like a Rulebook, this refuses a name that has no value before it works anything out.
fn value_of(text: Str) -> Money? {
  (parsed, values) = (parse(text), household())
  if not parsed.names.all(name => values.has(name)) { fail UnknownName {} }
  parsed.evaluate(values).to_money(:half_up)
}

fn complaint(text: Str) -> Text {
  _ = parse(text) catch e { return "{e.column}: {e.message}" }
  "accepted"
}

test "arithmetic has the usual precedence, and runs left to right" {
  expect value_of("2 + 3 * 4") == 14
  expect value_of("(2 + 3) * 4") == 20
  expect value_of("10 - 3 - 2") == 5
  expect value_of("24 / 4 / 2") == 3
  expect value_of("-2 * -3 - -1") == 7
  expect value_of("600 - 50% * max(0, earnings - 200)") == 250
}

test "nothing is rounded on the way" {
  expect value_of("100 / 3 * 3") == 100
  expect value_of("0.1 + 0.2 = 0.3") == 1
  expect value_of("12.5% * 0.004 * 1000") == 0.50
}

test "a comparison is 1 or 0" {
  (left, right) = (each(1..=3), 2)
  for (symbol, is_true) in [
    ("<", left < right),
    ("<=", left <= right),
    ("=", left == right),
    ("<>", left != right),
    (">=", left >= right),
    (">", left > right),
  ] {
    expect value_of("{left} {symbol} 1 + 1") == Money(if is_true { 1 } else { 0 })
  }
}

test "functions" {
  expect value_of("min(3, 1, 2)") == 1 and value_of("max(1, 3, 2)") == 3
  expect value_of("floor(2.9)") == 2 and value_of("floor(-2.1)") == -3
  expect value_of("ceil(2.1)") == 3 and value_of("ceil(2)") == 2
  expect value_of("round(2.5)") == 3 and value_of("round(2.49)") == 2
  expect value_of("and(1, 5)") == 1 and value_of("and(1, 0)") == 0
  expect value_of("or(0, 5)") == 1 and value_of("or(0, 0)") == 0
  expect value_of("if(earnings > 800, 10, 20)") == 10 and value_of("if(children, 10, 20)") == 20
}

test "a division by zero fails, unless a condition guards it" {
  expect value_of("earnings / children") fails DivisionByZero {}
  expect value_of("if(children > 0, earnings / children, 7)") == 7
  expect value_of("and(children > 0, earnings / children < 5)") == 0
}

test "a formula lists its names, even those in a branch that's never taken" {
  expect parse("if(1, rent, cash + rent) + min").names == Set.of(["rent", "cash", "min"])
}

test "a mistake is refused with its column" {
  expect complaint("") == "1: expected a number or a name"
  expect complaint("1 + * 2") == "5: expected a number or a name"
  expect complaint("1 + mean(2)") == "5: there is no function named mean"
  expect complaint("if(1, 2)") == "1: if takes 3 arguments"
  expect complaint("if(1, 2, 3, 4)") == "1: if takes 3 arguments"
  expect complaint("(1").starts_with("3: ")
  expect complaint("2 rent").starts_with("3: ")
  expect complaint("1 < 2 < 3").starts_with("7: ")
}

test "rounding to a number of places is refused, and not taken for rounding to a whole" {
  word = each("floor", "ceil", "round")
  expect complaint("{word}(1.234, 2)") == "1: {word} takes 1 argument"
}

test "a comma between two digits is refused, and any other parts two arguments" {
  expect complaint("max(0, earnings - 1,200)").starts_with("20: this comma may be part of a number")
  expect complaint("min(999,000.5)").starts_with("8: this comma may be part of a number")
  for text in [
    "1,2",
    "if(1, 1,200, 0)",
    "max(0,200)",
    "min(1000,200)",
    "max(1,20)",
    "max(1,2000)",
    "max(1.5,200)",
    "min(tier2,200)",
    "if(children>1,200,100)",
  ] {
    expect complaint(text).contains("this comma may be part of a number")
  }

  expect value_of("max(1, 200)") == 200 and value_of("max(1 ,200)") == 200
  expect value_of("1 * max(5%,200)") == 200 and value_of("min(earnings,200)") == 200
}

test "a name may have capitals, digits and underscores" {
  expect parse("SNAP + snap * _Tier2").names == Set.of(["SNAP", "snap", "_Tier2"])
}

test "a formula can be long, but not endlessly deep" {
  expect value_of("0" + " + 1".repeat(50_000)) == 50_000
  expect value_of("(".repeat(150) + "1" + ")".repeat(150)) == 1
  expect complaint("(".repeat(50_000)).ends_with("the formula is nested too deeply")
}

test "a formula can be nested 200 deep, and no more" {
  (open, close) = each(("(", ")"), ("min(", ")"), ("-", ""))
  expect value_of(open.repeat(200) + "1" + close.repeat(200)) == 1
  expect complaint(open.repeat(201) + "1" + close.repeat(201)).ends_with("nested too deeply")
}

expect is_name("child_care2") and not is_name("") and not is_name("2nd") and not is_name("a b")

// The proofs start from what `parse` returns. So the rest of this file writes out generated
// formulas, with its own spellings and precedence, and expects each to be read back.
type Digits = Int where 0 <= it <= 2000
type Places = Int where 0 <= it <= 4
type Name = earnings | children
type Gap = tight | spaced | broken

type Sample =
  | number(digits: Digits, places: Places, is_percent: Bool)
  | name(Name)
  | negated(Sample)
  | bracketed(Sample)
  | arithmetic(Sample, Operator, Sample)
  | compared(Sample, Comparison, Sample)
  | called(Function, Sample, Sample, Sample)

table spelled_operator(operator: Operator) -> Str {
  :add      => "+"
  :subtract => "-"
  :multiply => "*"
  :divide   => "/"
}

table spelled_comparison(comparison: Comparison) -> Str {
  :less     => "<"
  :at_most  => "<="
  :equal    => "="
  :unequal  => "<>"
  :at_least => ">="
  :more     => ">"
}

table spelled_function(function: Function) -> Str {
  :least    => "min"
  :greatest => "max"
  :all_of   => "and"
  :any_of   => "or"
  :choose   => "if"
  :floor    => "floor"
  :ceiling  => "ceil"
  :round    => "round"
}

fn arguments_of(function: Function, take samples: List<Sample>) -> List<Sample> {
  if function is :floor | :ceiling | :round { samples.truncate(1) }
  samples
}

fn Sample.precedence(self) -> Int {
  match self {
    :compared(_, _, _) => 0
    :arithmetic(_, :add | :subtract, _) => 1
    :arithmetic(_, _, _) => 2
    else => 3
  }
}

// With a bare comma between them, these would look like one number, which is refused.
fn would_join(left: Str, right: Str) -> Bool {
  left[left.size - 1].is_digit() and right[0].is_digit()
}

// Adds parentheses only if the sample binds less tightly than `needed`.
fn Sample.written(self, gap: Str, needed: Int = 0) -> Text {
  level = @precedence()
  tokens: List<Text> = match self {
    :number(number, places, is_percent) => {
      padded = number.zero_pad(places + 1)
      point = padded.size - places
      decimal = if places == 0 { padded } else { "{padded[..point]}.{padded[point..]}" }
      if is_percent { [decimal, "%"] } else { [decimal] }
    }
    :name(name) => [name.name]
    :negated(inner) => ["-", inner.written(gap, 3)]
    :bracketed(inner) => ["(", inner.written(gap), ")"]
    :arithmetic(left, operator, right) => {
      [left.written(gap, level), spelled_operator(operator), right.written(gap, level + 1)]
    }
    :compared(left, comparison, right) => {
      [left.written(gap, 1), spelled_comparison(comparison), right.written(gap, 1)]
    }
    :called(function, a, b, c) => {
      arguments = arguments_of(function, [a, b, c]).map(argument => argument.written(gap))
      var list = arguments[0]
      for next in arguments[1..] {
        needs_space = gap == "" and would_join(list, next)
        list.add(if needs_space { ", {next}" } else { "{gap},{gap}{next}" })
      }

      [spelled_function(function), "(", list, ")"]
    }
  }

  if level < needed { "({tokens.join(gap)})" } else { tokens.join(gap) }
}

fn Sample.expression(self, edit names: Set<Text>) -> Expression {
  match self {
    :number(number, places, is_percent) => {
      divisor = Int(10).pow(places) * if is_percent { 100 } else { 1 }
      :chain(:number(Fraction.whole(number)), [(:divide, :number(Fraction.whole(divisor)))])
    }
    :name(name) => {
      names.add(name.name)
      :name(name.name)
    }
    :negated(inner) => :negated(inner.expression(edit names))
    :bracketed(inner) => inner.expression(edit names)
    :arithmetic(left, operator, right) => {
      :chain(left.expression(edit names), [(operator, right.expression(edit names))])
    }
    :compared(left, comparison, right) => {
      :compare(left.expression(edit names), comparison, right.expression(edit names))
    }
    :called(function, a, b, c) => {
      :call(function, arguments_of(function, [a, b, c]).map(each => each.expression(edit names)))
    }
  }
}

// Whether it has a percentage that no `*`, `/` or comparison encloses.
fn Sample.has_loose_percentage(self) -> Bool {
  match self {
    :number(_, _, is_percent) => is_percent
    :name(_) | :arithmetic(_, :multiply | :divide, _) | :compared(_, _, _) => false
    :negated(inner) | :bracketed(inner) => inner.has_loose_percentage()
    :arithmetic(left, _, right) => left.has_loose_percentage() or right.has_loose_percentage()
    :called(function, a, b, c) => {
      arguments_of(function, [a, b, c]).any(argument => argument.has_loose_percentage())
    }
  }
}

// Returns a sample with the same value, which is never refused.
fn Sample.scaled(self) -> Sample {
  if @has_loose_percentage() { :arithmetic(self, :multiply, :number(1, 0, false)) } else { self }
}

test "a formula is refused if, and only if, it has a percentage of nothing" (sample: Sample) {
  written = sample.written(each("", " "))
  _ = parse(written) catch e {
    expect sample.has_loose_percentage() and e.message.starts_with("this percentage")
    expect written.get(written.skip(e.offset, ascii_set("0123456789. "))) == '%'
    return
  }

  expect not sample.has_loose_percentage()
}

test "a formula is read as it was written" (generated: Sample, gap: Gap) {
  sample = generated.scaled()
  blank = ["", " ", "\n\t"][Int(gap)]
  parsed = parse(blank + sample.written(blank) + blank)
  var names = Set<Text>()
  meant = sample.expression(edit names)
  expect parsed.names == names

  value = meant.evaluate(household()) catch DivisionByZero(_) {
    expect parsed.evaluate(household()) fails DivisionByZero {}
    return
  }

  expect parsed.evaluate(household()).compare(value) == 0
}

type Thousands = Int where 1000 <= it <= 999_999_999

// The tables print 1,200, so a caseworker will write it too. This puts such an amount wherever a
// generated call has `earnings`.
test "an amount with commas is never read as several numbers" (
  function: Function,
  arguments: [Sample; 3],
  amount: Thousands,
) {
  call = Sample.called(function, arguments[0], arguments[1], arguments[2])
  written = "1 * " + call.written(each("", " "))
  if not written.contains("earnings") { return }

  // The amount's digits may now be next to a comma between arguments, which needs a space.
  (ending, spaced) = (each("", ".50", "%"), written.replace(",", ", "))
  expect complaint(spaced.replace("earnings", "{amount}{ending}")) == "accepted"
  for text in [written, spaced] {
    expect complaint(text.replace("earnings", "{amount.with_commas()}{ending}")) != "accepted"
  }
}

// It may be a decimal comma, or mark a group of any size.
test "a comma that's put between any two digits is refused there" (sample: Sample, pick: Size) {
  written = "{sample.scaled().written(each("", " "))} + tier12"
  places = List
    .filled_by(written.size, at => at)
    .filter(at => at > 0 and written[at - 1].is_digit() and written[at].is_digit())
  at = places[pick % places.size]
  expect complaint("{written[..at]},{written[at..]}")
    .starts_with("{at + 1}: this comma may be part of a number")
}

// Here the call has just the arguments that it needs, so nothing else is wrong with it.
test "two arguments are never read out of what looks like one number" (sample: Sample) {
  spaced = sample.scaled().written("")
  tight = spaced.replace(", ", ",")
  expect complaint(spaced) == "accepted"
  expect tight == spaced or complaint(tight).contains("this comma may be part of a number")
}
