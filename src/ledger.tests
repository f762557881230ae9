import ./helpers { earnings, month }
import ./household { Change }
import ./programs { Fact, Facts, Program }

// Returns (late reporting, agency delay).
fn causes(paid: Amount, due: Amount, expected: Amount) -> (Money, Money) {
  line = attribute(month(1), "cash", paid, due, expected)
  (line.late_reporting, line.agency_delay)
}

// With no earnings, cash is 600 and food is 220.
fn ledger(changes: [Change], payments: Payments, assessment_day: AssessmentDay = 1) -> List<Line> {
  facts: Facts = Map.of_pairs([("earnings", Fact(0))])
  rulebook = Rulebook.new(
    [
      Program { name: "food", award: "400 - 30% * cash" },
      Program { name: "cash", award: "600 - 50% * earnings" },
    ],
    facts,
  )
  rules = BlameRules { report_within_days: 10 }
  recalculate(rulebook, History.new(facts, changes), payments, rules, assessment_day)
}

fn unchanged_payments(months: [Int]) -> Payments {
  paid: Map<Text, Amount> = Map.of_pairs([("cash", Amount(600)), ("food", Amount(220))])
  Map.of(months, number => (month(number), paid))
}

test "an overpayment is split at what the agency should have paid on what it knew" {
  expect causes(paid: 600, due: 400, expected: 600) == (200, 0)
  expect causes(paid: 600, due: 400, expected: 400) == (0, 200)
  expect causes(paid: 600, due: 400, expected: 450) == (50, 150)
}

test "so is an underpayment" {
  expect causes(paid: 400, due: 600, expected: 400) == (-200, 0)
  expect causes(paid: 400, due: 600, expected: 550) == (-50, -150)
}

test "when the causes pull opposite ways, only the difference that's left is assigned" {
  expect causes(paid: 500, due: 400, expected: 600) == (100, 0)
  expect causes(paid: 500, due: 400, expected: 300) == (0, 100)
  expect causes(paid: 300, due: 400, expected: 600) == (0, -100)
  expect causes(paid: 400, due: 400, expected: 600) == (0, 0)
}

test "one late change overpays one program and underpays the next" {
  lines = ledger([earnings(400, "01-20", "02-20", "03-20")], unchanged_payments([3, 1, 2]))
  expect lines.map(line => "{line.month} {line.program} {line.late_reporting} {line.agency_delay}")
    == [
      "2026-01 cash 0.00 0.00",
      "2026-01 food 0.00 0.00",
      "2026-02 cash 200.00 0.00",
      "2026-02 food -60.00 0.00",
      "2026-03 cash 0.00 200.00",
      "2026-03 food 0.00 -60.00",
    ]
}

test "the assessment day decides which month a change first counts in" {
  changes = [earnings(400, "02-28", "05-01")]
  expect ledger(changes, unchanged_payments([2]), assessment_day: 27)[0].due == 600
  expect ledger(changes, unchanged_payments([2]), assessment_day: 31)[0].due == 400
}

test "a month has a payment for each program, and no others" {
  var payments = unchanged_payments([1])
  payments[month(1)]["fuel"] = 5
  expect ledger([], payments) fails :unknown_program("fuel")
  payments[month(1)].retain((name, _) => name == "cash")
  expect ledger([], payments) fails :missing_payment("food", _)
}
