const january = YearMonth { year: 2026, month: 1 }

fn awards(formulas: [(Str, Str)], earnings: Fact = 0) -> Map<Text, Amount> {
  facts: Facts = Map.of_pairs([("earnings", earnings)])
  programs = formulas.map(((name, award)) => Program { name, award })
  Rulebook.new(programs, facts).assess(facts, january).awards
}

fn complaint(formulas: [(Str, Str)]) -> Text {
  _ = awards(formulas) catch e { return "{e}" }
  "accepted"
}

test "programs are worked out in dependency order, however they're listed" {
  var formulas = [
    ("housing", "300 - 10% * (cash + food)"),
    ("food", "400 - 30% * cash"),
    ("cash", "600 - 50% * earnings"),
  ]
  formulas.swap(0, each(0..3))
  formulas.swap(1, each(1..3))
  result = awards(formulas, earnings: 400)
  expect result["cash"] == 400 and result["food"] == 280 and result["housing"] == 232
}

test "a later program counts the award that would be paid: whole cents, and never negative" {
  expect awards([("cash", "2 / 3"), ("food", "cash * 100")])["food"] == 67
  expect awards([("cash", "100 - earnings"), ("food", "50 - cash")], earnings: 500)["food"] == 50
}

test "a circle is refused" {
  expect awards([("cash", "cash")]) fails :circular_programs(["cash"])
  expect awards([("a", "b"), ("b", "c"), ("c", "a"), ("d", "a")]) fails :circular_programs([
    _,
    _,
    _,
  ])
}

test "a mistake names its formula" {
  expect complaint([("cash", "1 +")]) == "the award of cash, column 4: expected a number or a name"
  expect complaint([("cash", "rent")])
    == "the award of cash uses rent, which isn't a fact or a program"
  expect complaint([("cash", "1 / earnings")]) == "the award of cash divides by zero in 2026-01"
  expect complaint([("cash", "100000000000000000")])
    == "the award of cash is too large to be money in 2026-01"
}

test "a mistake past a formula's first line gives the line too" {
  expect complaint([("cash", "450\n  + * earnings")])
    == "the award of cash, line 2, column 5: expected a number or a name"
}

test "an unknown name is refused however deep it is, before it can be used" {
  expect awards([("cash", "-".repeat(27) + "d")]) fails :unknown_name(_, "d")
}

test "each fact and program needs a name of its own" {
  expect awards([("cash", "1"), ("cash", "2")]) fails :repeated_name("cash")
  expect awards([("earnings", "1")]) fails :repeated_name("earnings")
  expect awards([("child care", "1")]) fails :bad_name("child care")
}
