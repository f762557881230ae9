// Reads a formula's text, and refuses the slips that would give a wrong sum.
part of formula

const digits = ascii_set("0123456789")
const name_characters = ascii_set_where(c => c is 'a'..='z' | 'A'..='Z' | '0'..='9' | '_')

// Returns whether a formula could refer to something by this name.
pub fn is_name(text: Str) -> Bool {
  text.get(0) is some(first) and not first.is_digit() and text.skip(0, name_characters) == text.size
}

// Of several mistakes, a comma in a number is refused first, and a percentage of nothing last.
pub fn parse(text: Str) -> Formula fails scan.ParseError {
  var input = scan.new(text)
  check_commas(input)
  root = parse_comparison(edit input) catch TooDeep(_) {
    fail input.error("the formula is nested too deeply")
  }

  input.expect_end()
  check_percentages(input, root)

  var names = Set<Text>()
  root.add_names(edit names)
  Formula { root, names }
}

// Nothing else would stop 1,200 or 2080,50 from being read as two arguments.
fn check_commas(input: Scanner) {
  text = input.text
  for at in 1..text.size - 1 {
    if text[at] == ',' and text[at - 1].is_digit() and text[at + 1].is_digit() {
      fail input.error_at(
        at,
        "this comma may be part of a number: "
          + "write the number without a comma, or put a space after it",
      )
    }
  }
}

// A percentage has to be of something, or 25% would be taken for 25 cents.
fn check_percentages(input: Scanner, root: Expression) {
  if root.first_loose_percentage() is some(at) {
    fail input.error_at(
      at,
      "this percentage isn't of anything: multiply it by a sum, as in 25% * 400",
    )
  }
}

// Returns the offset of the first percentage that no `*`, `/` or comparison encloses.
fn Expression.first_loose_percentage(self) -> Size? {
  match self {
    :percentage(_, offset) => offset
    :number(_) | :name(_) | :compare(_, _, _) => none
    :negated(inner) => inner.first_loose_percentage()
    :chain(first, rest) => {
      // A chain is all sum or all product, so its first operator says which.
      if rest[0].0 is :multiply | :divide { return none }
      first.first_loose_percentage()
        else rest.filter_map(((_, term)) => term.first_loose_percentage()).first()
    }
    :call(_, arguments) => arguments.filter_map(each => each.first_loose_percentage()).first()
  }
}

fn parse_comparison(edit input: Scanner) -> Expression {
  left = parse_sum(edit input)
  for comparison in Comparison.all {
    if input.eat_token(comparison.symbol) {
      return :compare(left, comparison, parse_sum(edit input))
    }
  }

  left
}

fn parse_sum(edit input: Scanner) -> Expression {
  first = parse_product(edit input)
  var rest = List<(Operator, Expression)>()
  while eat_operator(edit input, [:add, :subtract]) is some(operator) {
    rest.push((operator, parse_product(edit input)))
  }

  if rest.is_empty() { first } else { :chain(first, rest) }
}

fn parse_product(edit input: Scanner) -> Expression {
  first = parse_operand(edit input)
  var rest = List<(Operator, Expression)>()
  while eat_operator(edit input, [:multiply, :divide]) is some(operator) {
    rest.push((operator, parse_operand(edit input)))
  }

  if rest.is_empty() { first } else { :chain(first, rest) }
}

fn eat_operator(edit input: Scanner, operators: [Operator]) -> Operator? {
  for operator in operators {
    if input.eat_token(operator.symbol) { return operator }
  }

  none
}

fn parse_operand(edit input: Scanner) -> Expression {
  // This keeps a damaged formula from overflowing the stack. It's 200 levels of nesting, and the
  // operand inside them.
  max_depth 201

  if input.eat_token("-") { return :negated(parse_operand(edit input)) }
  if input.eat_token("(") {
    inner = parse_comparison(edit input)
    input.expect_token(")")
    return inner
  }

  if input.skip_to_token() is some(next) and next.is_digit() { return parse_number(edit input) }

  start = input.offset()
  word = input.eat_while(name_characters)
  if word.is_empty() { fail input.error("expected a number or a name") }
  if not input.eat_token("(") { return :name(word) }

  function = Function.all.first_where(known => known.word == word)
    else fail input.error_at(start, "there is no function named {word}")
  var arguments: List<Expression> = [parse_comparison(edit input)]
  while input.eat_token(",") { arguments.push(parse_comparison(edit input)) }
  input.expect_token(")")
  if function.arity is some(arity) and arguments.size != arity {
    fail input.error_at(start, "{word} takes {arity.with_noun("argument", "arguments")}")
  }

  :call(function, arguments)
}

fn parse_number(edit input: Scanner) -> Expression {
  start = input.offset()
  whole = input.eat_while(digits)
  decimals = if input.eat(".") { input.eat_while(digits) } else { "" }
  all_digits = "{whole}{decimals}"
  number = Integer.parse_decimal(all_digits, all_digits.size) else panic("these are all digits")
  if not input.eat_token("%") { return :number(Fraction.scaled(number, decimals.size)) }
  :percentage(Fraction.scaled(number, decimals.size + 2), start)
}
