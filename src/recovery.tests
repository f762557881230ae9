import ./helpers { earnings, month }
import ./household { Change }
import ./programs { Fact, Facts, Program }
import ./transfers { Sharing, permitted_routes }

// July to October, with at most 10% of cash and half of food deducted.
fn usual_terms() -> Terms {
  var max_deductions = Map<Text, Text>()
  max_deductions["cash"] = "10% * cash"
  max_deductions["food"] = "50% * food"
  Terms {
    first_month: month(7),
    last_month: month(10),
    protected_minimum: "0",
    other_income: "earnings",
    max_deductions,
  }
}

// Recovers a debt of 150 to cash. With no earnings, cash is 600 and food is 200.
fn recovered(terms: Terms, changes: [Change] = [], sharing: [Sharing] = []) -> Text {
  facts: Facts = Map.of_pairs([("earnings", Fact(0))])
  rulebook = Rulebook.new(
    [Program { name: "cash", award: "600 - earnings" }, Program { name: "food", award: "200" }],
    facts,
  )
  routes = permitted_routes(["cash", "food"], sharing)
  var debts = Debts(), summary = ""
  debts["cash"] = 150
  for installment in schedule(terms, rulebook, History.new(facts, changes), 1, routes, edit debts) {
    amounts = installment.deductions.map(deduction => "{deduction.amount}")
    summary.add("{installment.month.month}: {amounts.join(" + ")}, ")
  }

  "{summary}left {debts["cash"]}"
}

test "deductions stop when the debt is repaid" {
  expect recovered(usual_terms()) == "7: 60.00, 8: 60.00, 9: 30.00, left 0.00"
}

test "only income above the protected minimum is taken" {
  expect recovered(Terms { ..usual_terms(), protected_minimum: "775" })
    == "7: 25.00, 8: 25.00, 9: 25.00, 10: 25.00, left 50.00"
  expect recovered(Terms { ..usual_terms(), protected_minimum: each("800", "5000") })
    == "left 150.00"
}

test "a loss counts against the household's income" {
  terms = Terms { ..usual_terms(), protected_minimum: "700", other_income: "-95" }
  expect recovered(terms) == "7: 5.00, 8: 5.00, 9: 5.00, 10: 5.00, left 130.00"
}

test "fractions of a cent go to the household" {
  july = Terms { ..usual_terms(), last_month: month(7) }
  expect recovered(Terms { ..july, protected_minimum: "790.001", other_income: "0.009" })
    == "7: 9.99, left 140.01"
  expect recovered(Terms { ..july, max_direct_payment: "0.019" }) == "7: 60.00 + 0.01, left 89.99"
}

test "a change that's known in advance moves the deductions" {
  changes = [earnings(600, "08-01", "06-01"), earnings(500, "09-01", "06-01")]
  expect recovered(usual_terms(), changes) == "7: 60.00, 9: 10.00, 10: 10.00, left 70.00"
}

test "once an award has ended, its debt needs sharing or a direct payment" {
  changes = [earnings(900, "01-01", "06-01")]
  expect recovered(usual_terms(), changes) == "left 150.00"
  expect recovered(usual_terms(), changes, [Sharing { from: "food", to: "cash" }])
    == "7: 100.00, 8: 50.00, left 0.00"
  direct = Terms { ..usual_terms(), max_direct_payment: "500", protected_minimum: "1010" }
  expect recovered(direct, changes) == "7: 90.00, 8: 60.00, left 0.00"
}

test "a deduction is never more than its award, and needs a limit to be given" {
  var terms = Terms { ..usual_terms(), last_month: month(7) }
  terms.max_deductions["cash"] = "1000"
  expect recovered(terms, [earnings(560, "01-01", "06-01")]) == "7: 40.00, left 110.00"
  terms.max_deductions.clear()
  expect recovered(terms) == "left 150.00"
}

test "terms that make no sense are refused" {
  var terms = usual_terms()
  expect recovered(Terms { ..terms, last_month: month(6) }) fails :recovery_ends_before_it_starts
  expect recovered(Terms { ..terms, other_income: "wages" }) fails :unknown_name(_, "wages")
  expect recovered(Terms { ..terms, other_income: "92233720368547758" }) fails :totals_too_large
  terms.max_deductions["earnings"] = "1"
  expect recovered(terms) fails :unknown_program("earnings")
}

test "nothing is deducted from an award that isn't being paid yet" {
  var terms = usual_terms()
  terms.max_deductions["cash"] = "60"
  job = earnings(900, "01-01", "01-01", "01-01")
  expect recovered(terms, [job, earnings(0, "06-01", "06-01", "08-02")])
    == "9: 60.00, 10: 60.00, left 30.00"
}

test "the awards in payment are read with the true facts, and not the processed ones" {
  // Cash is still 100, but the earnings of 500 have gone.
  changes = [earnings(500, "01-01", "01-01", "01-01"), earnings(0, "06-01", "06-01")]
  expect recovered(Terms { ..usual_terms(), protected_minimum: "296" }, changes)
    == "7: 4.00, 8: 4.00, 9: 4.00, 10: 4.00, left 134.00"
}

test "a division by zero is refused even if it's only on the awards in payment" {
  changes = [earnings(900, "01-01", "01-01", "01-01"), earnings(0, "06-01", "06-01")]
  expect recovered(
    Terms { ..usual_terms(), max_direct_payment: "1 / cash" },
    changes,
  ) fails :division_by_zero("the largest direct payment", _)
}
