// The case of examples/new-job.json, some ways to vary it, and ways to write out its review.
import json
import overpayments {
  Amount, Case, Change, Fact, Installment, Money, Settlement, SettlementKind, review,
}
import ../src/helpers { change_to, day, month }

const example_file: [u8] = embed "../examples/new-job.json"

// For four months, cash is overpaid by 400, housing is overpaid by 80, and food is underpaid by 80.
// The first two months come before the late report. From July, the household has 95 to spare.
pub fn example() -> Case { json.decode_strict<Case>(example_file) }

pub fn with_minimum(formula: Str) -> Case {
  var case = example()
  case.recovery.protected_minimum = formula
  case
}

pub fn example_with(changes: [Change]) -> Case {
  var case = example()
  case.changes.extend(changes)
  case
}

pub fn job_reported_in_december(first_month: Int) -> Case {
  var case = example()
  case.changes[0].reported = day("12-16")
  case.changes[0].processed = day("12-20")
  case.recovery.first_month = month(first_month)
  case
}

// A change that's reported and processed before recovery begins.
pub fn foreseen(fact: Str, value: Fact, happens: Str) -> Change {
  change_to(fact, value, happens, reported: "06-20", processed: "06-25")
}

pub fn entry(kind: SettlementKind, program: Str, amount: Amount, in_month: Int = 9) -> Settlement {
  Settlement { month: month(in_month), kind, program, amount }
}

pub fn complaint(case: Case) -> Text {
  _ = review(case) catch e { return "{e}" }
  "accepted"
}

pub fn too_soon(fact: Str, reported: Str) -> Text {
  "recovery can't start before {day(reported).year_month()}, "
    + "since the change to {fact} wasn't reported until 2026-{reported}"
}

// Gives each installment as its month and its deductions.
pub fn transfers_of(case: Case) -> List<Text> {
  review(case).schedule.map(installment => "{installment.month}: {deductions_in(installment)}")
}

// Gives each installment's awards and other income too, and what its deductions leave of them.
pub fn schedule_of(case: Case) -> List<Text> {
  review(case).schedule.map(installment => {
    Installment { awards, other_income, deductions, .. } = installment
    paid = ["cash", "food", "housing"].map(name => short(awards[name])).join("/")
    left = other_income + awards.values().sum() - deductions.sum(deduction => deduction.amount)
    income = "{paid} + {short(other_income)}"
    "{installment.month}: {income} - ({deductions_in(installment)}) = {short(left)}"
  })
}

// Writes 32.50 from food that repays cash as "food>cash 32.5".
fn deductions_in(installment: Installment) -> Text {
  installment.deductions
    .map(deduction => {
      source = if deduction.from is :program(name) { name } else { "direct" }
      "{source}>{deduction.to} {short(deduction.amount)}"
    })
    .join(", ")
}

fn short(sum: Money) -> Text { sum.text().without_trailing_zeros() }

pub fn full_months(months: [Str]) -> List<Text> {
  months.map(name => "{name}: 250/375/550 + 1000 - (cash>cash 62.5, food>cash 32.5) = 2080")
}

pub fn months_of(transfers: Str, numbers: [Int]) -> List<Text> {
  numbers.map(number => "{month(number)}: {transfers}")
}
