import time { Date }
import ./src/helpers { change_to, day, month }
import ./src/money { Money }

const example_file: [u8] = embed "examples/new-job.json"

// For four months, cash is overpaid by 400, housing is overpaid by 80, and food is underpaid by 80.
// The first two months come before the late report. From July, the household has 95 to spare.
fn example() -> Case { json.decode_strict<Case>(example_file) }

test "the example, worked by hand" {
  result = review(example())
  nothing = Waived { agency_delay: 0, small_balance: 0, unrecoverable: 0 }
  empty = Account {
    program: "",
    overpaid: 0,
    offset: 0,
    scheduled: 0,
    waived: nothing,
    arrears: 0,
    arrears_withheld: 0,
    arrears_payable: 0,
  }

  expect result.accounts == [
    Account {
      ..empty,
      program: "cash",
      overpaid: 1600,
      offset: 320,
      scheduled: 480,
      waived: Waived { ..nothing, agency_delay: 800 },
    },
    Account { ..empty, program: "food", arrears: 320, arrears_withheld: 320 },
    Account {
      ..empty,
      program: "housing",
      overpaid: 320,
      waived: Waived { ..nothing, agency_delay: 160, small_balance: 160 },
    },
  ]
  expect result.offsets == [Transfer { from: :program("food"), to: "cash", amount: 320 }]
  expect result.schedule.map(each => each.deductions.sum(deduction => deduction.amount))
    == [95, 95, 95, 95, 95, 5]
}

test "without sharing, arrears are paid in full, and what time doesn't recover is waived" {
  result = review(Case { ..example(), sharing: [] })
  expect result.offsets.is_empty() and result.accounts[1].arrears_payable == 320
  expect result.accounts[0].scheduled == 750 and result.accounts[0].waived.unrecoverable == 50
}

test "after a report in time, arrears aren't offset against the overpayment" {
  var case = example()
  case.changes[0].reported = day("01-29")
  result = review(case)
  expect result.offsets.is_empty() and result.schedule.is_empty()
  expect result.accounts[0].waived.agency_delay == 1600
    and result.accounts[1].arrears_payable == 320
}

test "a program's own arrears offset its debt, but never the agency's part" {
  var case = Case { ..example(), sharing: [] }
  for number in [1, 6] {
    case.payments[month(number)] = case.payments[month(2)]
    case.payments[month(number)]["cash"] = 0
  }

  cash = review(case).accounts[0]
  expect cash.arrears == 900 and cash.offset == 800 and cash.arrears_payable == 100
  expect cash.waived.agency_delay == 800
}

test "a small balance is judged after offsets, and a larger one isn't waived in part" {
  var case = example()
  case.waive_up_to["cash"] = 480
  expect review(case).accounts[0].waived.small_balance == 480
  case.waive_up_to["cash"] = 479.99
  expect review(case).accounts[0].waived.small_balance == 0
}

test "awards are set on the 1st, if the case doesn't say" {
  var case = example()
  case.changes[0].happened = day("02-01")
  expect review(case).lines[0].due == 250
  case.changes[0].happened = day("02-02")
  expect review(case).lines[0].due == 650
}

test "a case with no payments has nothing to settle" {
  result = review(Case { ..example(), payments: Map() })
  expect result.lines.is_empty() and result.accounts.all(each => each.overpaid + each.arrears == 0)
}

test "a case that makes no sense is refused" {
  var overlapping = example(), misspelled = example(), huge = example()
  overlapping.recovery.first_month = month(5)
  expect review(overlapping) fails :recovery_in_paid_month(_)
  misspelled.waive_up_to["fuel"] = 1
  expect review(misspelled) fails :unknown_program("fuel")
  huge.payments[month(2)]["cash"] = Money.units(Int.max_value())
  expect review(huge) fails :totals_too_large
}

fn complaint(case: Case) -> Text {
  _ = review(case) catch e { return "{e}" }
  "accepted"
}

test "recovery may start in the month after the latest payment, wherever that's listed" {
  var case = example()
  months = each([2, 5, 3], [5, 2, 3], [2, 3, 5])
  case.payments = Map.of(months, number => (month(number), example().payments[month(2)]))
  case.recovery.first_month = month(6)
  expect complaint(case) == "accepted"
  case.recovery.first_month = month(each(4, 5))
  expect complaint(case) == "recovery has to start after 2026-05, which has been paid"
}

test "recovery may last for just one month" {
  var case = example()
  case.recovery.last_month = month(7)
  expect review(case).accounts[0].scheduled == 95
  case.recovery.last_month = month(6)
  expect complaint(case) == "recovery's last month is before its first"
}

test "terms are checked even when there's nothing to recover" {
  var case = Case { ..example(), payments: Map() }
  case.recovery.max_direct_payment = "savings"
  expect complaint(case)
    == "the largest direct payment uses savings, which isn't a fact or a program"
}

test "a minimum that's written as 2,080 is never taken for 80" {
  var case = example()
  case.recovery.protected_minimum = "max(2,080, 290 * children)"
  expect complaint(case)
    == "the protected minimum, column 6: this comma may be part of a number: "
      + "write the number without a comma, or put a space after it"
}

fn with_other_income(formula: Str) -> Case {
  var case = example()
  case.recovery.other_income = formula
  case
}

fn with_minimum(formula: Str) -> Case {
  var case = example()
  case.recovery.protected_minimum = formula
  case
}

test "other income that names a program is refused, even if there's nothing to recover" {
  (formula, program) = each(
    ("earnings + cash + food + housing", "cash"),
    ("earnings + cash", "cash"),
    ("earnings - if(0, housing, 0)", "housing"),
  )
  case = with_other_income(formula)
  expect complaint(each(case, Case { ..case, payments: Map() }))
    == "the other income can't use {program}, which is a program: awards are already counted"
}

test "an award is kept out of the income by adding it to the minimum" {
  expect review(with_minimum("1530 + housing")) == review(example())
}

test "a percentage of nothing is refused in every formula" {
  var cap = example(), chosen_cap = example(), award = example(), direct = example()
  cap.recovery.max_deductions["cash"] = "25%"
  chosen_cap.recovery.max_deductions["cash"] = "if(children > 1, 25%, 15%)"
  award.programs[1].award = "max(0, 2 * children + 300 - 10%)"
  direct.recovery.max_direct_payment = "10%"

  for (case, place) in [
    (with_minimum("2080 + 5%"), "the protected minimum, column 8"),
    (cap, "the largest deduction from cash, column 1"),
    (chosen_cap, "the largest deduction from cash, column 18"),
    (award, "the award of food, column 29"),
    (with_other_income("earnings - 7%"), "the other income, column 12"),
    (direct, "the largest direct payment, column 1"),
  ] {
    expect complaint(case)
      == "{place}: this percentage isn't of anything: multiply it by a sum, as in 25% * 400"
  }
}

test "a percentage may be anywhere in one side of a product, a quotient or a comparison" {
  var case = with_minimum("if(rent / earnings >= 50%, 2080, 0)")
  case.recovery.max_deductions["cash"] = "if(children > 1, 25%, 15%) * cash"
  case.recovery.max_deductions["food"] = "food * (100% - 85%)"
  expect review(case) == review(example())
  expect review(with_minimum("1040 / 50%")) == review(example())
  expect review(with_minimum("2 * (1040 + 5%)")).schedule[0].protected_minimum == 2080.10
}

test "a comma between two digits is refused, whatever it was meant for" {
  var award = example()
  award.programs[0].award = "if(earnings > 1,200, 650)"

  for (case, place) in [
    (with_minimum("min(2080,50, 1500 + 290 * children)"), "the protected minimum, column 9"),
    (with_minimum("if(children,2080,0)"), "the protected minimum, column 17"),
    (with_minimum("2,080"), "the protected minimum, column 2"),
    (award, "the award of cash, column 16"),
  ] {
    expect complaint(case)
      == "{place}: this comma may be part of a number: "
        + "write the number without a comma, or put a space after it"
  }
}

test "a comma with a digit on just one side parts two arguments" {
  minimum = each("if(children,2080, 0)", "max(2080,children)")
  expect review(with_minimum(minimum)) == review(example())
}

test "a refusal says which name is at fault" {
  var badly_named = example(), repeated = example(), changed = example(), waived = example()
  badly_named.facts["2nd job"] = 0
  expect complaint(badly_named)
    == `"2nd job" isn't a name: use letters, digits and _, with no digit first`
  repeated.facts["food"] = 0
  expect complaint(repeated) == "more than one fact or program is named food"
  changed.changes[0].fact = "cash"
  expect complaint(changed) == `a change is to "cash", which isn't one of the household's facts`
  waived.waive_up_to["rent"] = 1
  expect complaint(waived) == `there is no program named "rent"`
}

test "a refusal says which change is at fault" {
  var early = example(), conflicting = example()
  early.changes[0].processed = day("03-15")
  expect complaint(early)
    == "the change to earnings on 2026-01-19 was processed before it was reported"
  conflicting.changes.push(Change { ..example().changes[0], fact: "rent", value: 700 })
  expect complaint(conflicting) == "accepted"
  conflicting.changes.push(Change { ..example().changes[0], value: 999, processed: none })
  expect complaint(conflicting)
    == "two changes to earnings on 2026-01-19 disagree, and were reported on the same day"
}

test "sums that fit for each program are refused if they don't fit together" {
  var case = example()
  case.payments.retain((paid_in, _) => paid_in == month(2))

  // The new awards are due now, as arrears, or only once recovery has begun.
  condition = each("1", "rent = 0")
  case.changes.push(Change {
    ..example().changes[0],
    fact: "rent",
    value: 0,
    happened: day("07-01"),
  })

  case.programs[1].award = "if({condition}, 50000000000000000, 0)"
  expect complaint(case) == "accepted"
  case.programs[2].award = case.programs[1].award
  expect complaint(case) == "the sums add up to more than can be counted"
}

fn job_reported_in_december(first_month: Int) -> Case {
  var case = example()
  case.changes[0].reported = day("12-16")
  case.changes[0].processed = day("12-20")
  case.recovery.first_month = month(first_month)
  case
}

fn too_soon(fact: Str, reported: Str) -> Text {
  "recovery can't start before {day(reported).year_month()}, "
    + "since the change to {fact} wasn't reported until 2026-{reported}"
}

test "recovery can't start before a change that's blamed was reported, even if nothing is owed" {
  var case = job_reported_in_december(first_month: each(7, 11))
  case.recovery.last_month = each(case.recovery.last_month, month(11))
  case.changes[0].value = each(1000, 200)
  expect complaint(case) == too_soon("earnings", "12-16")
}

test "it may start in the month of the report" {
  case = job_reported_in_december(first_month: 12)
  expect schedule_of(case)
    == full_months(["2026-12", "2027-01", "2027-02", "2027-03", "2027-04", "2027-05", "2027-06"])
  accounts = review(case).accounts
  (cash, housing) = (accounts[0], accounts[2])
  expect cash.offset == 320 and cash.scheduled == 665 and cash.waived.unrecoverable == 615
  expect housing.waived.unrecoverable == 320
}

test "a report that was in time doesn't limit recovery" {
  var case = job_reported_in_december(first_month: 7)
  case.blame.report_within_days = 365
  result = review(case)
  expect result.schedule.is_empty() and result.accounts[1].arrears_payable == 320
}

fn rent_rise(happened: Str, reported: Str) -> Change { change_to("rent", 900, happened, reported) }

test "a late report limits it only if a payment was assessed once the change had happened" {
  expect review(example_with([rent_rise("05-02", "11-16")])) == review(example())
  var case = example_with([rent_rise("05-01", "11-16")])
  expect complaint(case) == too_soon("rent", "11-16")
  case.payments.clear()
  expect complaint(case) == "accepted"

  case = Case { ..example_with([rent_rise("05-02", "11-16")]), assessment_day: 2 }
  expect complaint(case) == too_soon("rent", "11-16")
}

test "the refusal names the latest report, even of a change that another has replaced" {
  var reports = [rent_rise("01-05", "12-01"), rent_rise("01-06", "09-30")]
  reports.swap(0, each(0, 1))
  expect complaint(example_with(reports)) == too_soon("rent", "12-01")
}

test "a case may run from the first day of the calendar to the last" {
  var case = example()
  case.changes[0].happened = Date { year: 0, month: 1, day: 1 }
  case.changes[0].reported = Date { year: 9999, month: 12, day: 31 }
  case.changes[0].processed = none
  case.blame.agency_grace_days = Int.max_value()
  case.assessment_day = 31
  case.recovery.first_month = YearMonth { year: 9999, month: 11 }
  case.recovery.last_month = YearMonth { year: 9999, month: 12 }
  expect review(case) fails :recovery_before_report("earnings", _)

  var earlier = copy case, later = copy case
  earlier.changes[0].reported = Date { year: 9999, month: 11, day: 30 }
  cash = review(earlier).accounts[0]
  expect cash.offset == 320 and cash.scheduled == 190 and cash.waived.unrecoverable == 1090
  later.recovery.first_month = later.recovery.last_month
  expect review(later).accounts[0].scheduled == 95

  case.blame.report_within_days = Int.max_value()
  expect review(case).accounts[0].waived.agency_delay == 1600
}

// Gives each installment as its month and its deductions.
fn transfers_of(case: Case) -> List<Text> {
  review(case).schedule.map(installment => "{installment.month}: {deductions_in(installment)}")
}

// Gives each installment's awards and other income too, and what its deductions leave of them.
fn schedule_of(case: Case) -> List<Text> {
  review(case).schedule.map(installment => {
    Installment { awards, other_income, deductions, .. } = installment
    paid = ["cash", "food", "housing"].map(name => short(awards[name])).join("/")
    left = other_income + awards.values().sum() - deductions.sum(deduction => deduction.amount)
    income = "{paid} + {short(other_income)}"
    "{installment.month}: {income} - ({deductions_in(installment)}) = {short(left)}"
  })
}

// Writes 32.50 from food that repays cash as "food>cash 32.5".
fn deductions_in(installment: Installment) -> Text {
  installment.deductions
    .map(deduction => {
      source = if deduction.from is :program(name) { name } else { "direct" }
      "{source}>{deduction.to} {short(deduction.amount)}"
    })
    .join(", ")
}

fn short(sum: Money) -> Text { sum.text().without_trailing_zeros() }

fn with_third_child(processed: Str) -> Case {
  var case = with_minimum("2100")
  case.changes.push(change_to("children", 3, happened: "05-10", reported: "05-12", processed))
  case
}

test "until a birth is processed, the minimum is kept on the old awards" {
  expect schedule_of(with_third_child(processed: "11-20")) == [
    "2026-07: 250/375/550 + 1000 - (cash>cash 62.5, food>cash 12.5) = 2100",
    "2026-08: 250/375/550 + 1000 - (cash>cash 62.5, food>cash 12.5) = 2100",
    "2026-09: 250/375/550 + 1000 - (cash>cash 62.5, food>cash 12.5) = 2100",
    "2026-10: 250/375/550 + 1000 - (cash>cash 62.5, food>cash 12.5) = 2100",
    "2026-11: 250/375/550 + 1000 - (cash>cash 62.5, food>cash 12.5) = 2100",
    "2026-12: 350/445/530 + 1000 - (cash>cash 87.5, food>cash 17.5) = 2220",
  ]
}

test "a change that's processed on the assessment day is in payment that month" {
  expect schedule_of(with_third_child(processed: "11-01")) == [
    "2026-07: 250/375/550 + 1000 - (cash>cash 62.5, food>cash 12.5) = 2100",
    "2026-08: 250/375/550 + 1000 - (cash>cash 62.5, food>cash 12.5) = 2100",
    "2026-09: 250/375/550 + 1000 - (cash>cash 62.5, food>cash 12.5) = 2100",
    "2026-10: 250/375/550 + 1000 - (cash>cash 62.5, food>cash 12.5) = 2100",
    "2026-11: 350/445/530 + 1000 - (cash>cash 87.5, food>cash 66.75) = 2170.75",
    "2026-12: 350/445/530 + 1000 - (cash>cash 25.75) = 2299.25",
  ]
}

test "a cap holds on the award in payment, even when the corrected awards are shown" {
  var case = example()
  case.recovery.protected_minimum = "1500"
  case.changes[0].processed = none
  expect schedule_of(case) == [
    "2026-07: 250/375/550 + 1000 - (cash>cash 62.5, food>cash 44.25) = 2068.25",
    "2026-08: 250/375/550 + 1000 - (cash>cash 62.5, food>cash 44.25) = 2068.25",
    "2026-09: 250/375/550 + 1000 - (cash>cash 62.5, food>cash 44.25) = 2068.25",
    "2026-10: 250/375/550 + 1000 - (cash>cash 62.5, food>cash 44.25) = 2068.25",
    "2026-11: 250/375/550 + 1000 - (cash>cash 53) = 2122",
  ]
}

// A change that's reported and processed before recovery begins.
fn foreseen(fact: Str, value: Fact, happens: Str) -> Change {
  change_to(fact, value, happens, reported: "06-20", processed: "06-25")
}

fn example_with(changes: [Change]) -> Case {
  var case = example()
  case.changes.extend(changes)
  case
}

test "nothing is deducted in the month that a job ends" {
  result = review(example_with([foreseen("earnings", 0, "07-02")]))
  expect result.schedule.is_empty() and result.accounts[0].waived.unrecoverable == 480
}

test "a fall in income on a month's last day stands for all of it" {
  expect schedule_of(example_with([foreseen("earnings", 950, "07-31")])) == [
    "2026-07: 250/375/550 + 950 - (cash>cash 45) = 2080",
    "2026-08: 275/370/555 + 950 - (cash>cash 68.75, food>cash 1.25) = 2080",
    "2026-09: 275/370/555 + 950 - (cash>cash 68.75, food>cash 1.25) = 2080",
    "2026-10: 275/370/555 + 950 - (cash>cash 68.75, food>cash 1.25) = 2080",
    "2026-11: 275/370/555 + 950 - (cash>cash 68.75, food>cash 1.25) = 2080",
    "2026-12: 275/370/555 + 950 - (cash>cash 68.75, food>cash 1.25) = 2080",
    "2027-01: 275/370/555 + 950 - (cash>cash 68.75, food>cash 1.25) = 2080",
    "2027-02: 275/370/555 + 950 - (cash>cash 15) = 2135",
  ]
}

test "a month with a gap in earnings is left out, and recovery goes on after it" {
  gap = [foreseen("earnings", 0, "08-10"), foreseen("earnings", 1000, "08-20")]
  expect schedule_of(example_with(gap)) == [
    "2026-07: 250/375/550 + 1000 - (cash>cash 62.5, food>cash 32.5) = 2080",
    "2026-09: 250/375/550 + 1000 - (cash>cash 62.5, food>cash 32.5) = 2080",
    "2026-10: 250/375/550 + 1000 - (cash>cash 62.5, food>cash 32.5) = 2080",
    "2026-11: 250/375/550 + 1000 - (cash>cash 62.5, food>cash 32.5) = 2080",
    "2026-12: 250/375/550 + 1000 - (cash>cash 62.5, food>cash 32.5) = 2080",
    "2027-01: 250/375/550 + 1000 - (cash>cash 5) = 2170",
  ]
}

test "a minimum that rises after the assessment day is kept that month" {
  result = review(Case { ..example_with([foreseen("children", 3, "07-20")]), assessment_day: 15 })
  expect result.schedule.is_empty() and result.accounts[0].waived.unrecoverable == 480
}

test "a low day before the assessment day counts too" {
  gap = [foreseen("earnings", 0, "06-28"), foreseen("earnings", 1000, "07-02")]
  expect review(Case { ..example_with(gap), assessment_day: 15 }).schedule[0].month == month(8)
}

test "a tie shows the corrected awards, and then the earliest day" {
  var case = example_with([foreseen("earnings", 900, "07-10"), foreseen("earnings", 1100, "07-20")])
  case.changes[0].processed = none
  case.recovery.protected_minimum = "earnings + cash + food + housing - 10"
  expect schedule_of(case)[0] == "2026-07: 250/375/550 + 1000 - (cash>cash 10) = 2165"

  // The corrected awards on July 20 tie with those in payment on July 1.
  case.recovery.protected_minimum += " - if(or(cash = 650, earnings = 1100), 0, 1)"
  expect schedule_of(case)[0] == "2026-07: 250/375/550 + 1100 - (cash>cash 10) = 2265"
}

test "each cap is at its own lowest, on whichever day that is" {
  var case = example_with([foreseen("rent", 700, "07-10"), foreseen("rent", 900, "07-20")])
  case.recovery.max_deductions["cash"] = "rent / 100"
  case.recovery.max_direct_payment = "20 - rent / 100"
  case.recovery.max_deductions["food"] = "if(rent = 800, 3, 50)"
  expect schedule_of(case)[0]
    == "2026-07: 250/375/550 + 1000 - (cash>cash 7, food>cash 3, direct>cash 11) = 2154"
}

test "a division by zero on any day is refused, unless the debt was repaid before that month" {
  var case = example_with([foreseen("earnings", 0, "12-10"), foreseen("earnings", 1000, "12-11")])
  case.recovery.max_direct_payment = "0 / earnings"
  expect complaint(case) == "the largest direct payment divides by zero in 2026-12"
  case.recovery.protected_minimum = "2000"
  expect complaint(case) == "accepted"
}

test "an award isn't worked out again for a later day, so it can't divide by zero there" {
  var case = example_with([foreseen("rent", 0, "07-10"), foreseen("rent", 800, "07-11")])
  case.programs[2].award += " + 0 / rent"
  expect schedule_of(case) == schedule_of(example())
}

fn entry(kind: SettlementKind, program: Str, amount: Amount, in_month: Int = 9) -> Settlement {
  Settlement { month: month(in_month), kind, program, amount }
}

// The example once 95 has been deducted in each of July, August and September.
fn second_review(more: [Settlement] = []) -> Case {
  var case = example()
  case.recovery.first_month = month(10)
  for number in [7, 8, 9] { case.settled.push(entry(:repayment, "cash", 95, number)) }
  case.settled.extend(more)
  case
}

fn full_months(months: [Str]) -> List<Text> {
  months.map(name => "{name}: 250/375/550 + 1000 - (cash>cash 62.5, food>cash 32.5) = 2080")
}

test "a second review schedules only what hasn't been repaid" {
  cash = review(second_review()).accounts[0]
  expect cash.repaid == 285 and cash.offset == 320 and cash.scheduled == 195
  expect cash.refund_due == 0
  expect schedule_of(second_review())
    == full_months(["2026-10", "2026-11"]) + ["2026-12: 250/375/550 + 1000 - (cash>cash 5) = 2170"]
}

test "when an appeal is won, the repayments are refunded, and only once" {
  var case = second_review()
  case.changes[0].reported = day("01-25")
  result = review(case)
  cash = result.accounts[0]
  expect cash.waived.agency_delay == 1600 and cash.repaid == 0 and cash.refund_due == 285
  expect result.accounts[1].arrears_payable == 320
  expect result.offsets.is_empty() and result.schedule.is_empty()

  case.settled.push(entry(:refund, "cash", 285))
  expect review(case) == review(Case { ..case, settled: [] })
}

test "repayments are credited before arrears are offset" {
  var case = second_review()
  case.changes[0].reported = day("02-20")
  result = review(case)
  cash = result.accounts[0]
  expect cash.repaid == 285 and cash.offset == 115 and cash.refund_due == 0
  expect result.accounts[1].arrears_payable == 205 and result.schedule.is_empty()
}

test "paying a debt down doesn't make it small" {
  var case = second_review()
  case.waive_up_to["cash"] = 479.99
  expect review(case) == review(second_review())

  case.waive_up_to["cash"] = 480
  result = review(case)
  cash = result.accounts[0]
  expect cash.waived.small_balance == 195 and cash.repaid == 285 and cash.refund_due == 0
  expect result.schedule.is_empty()
}

test "a write-off shortens the schedule" {
  case = second_review([entry(:write_off, "cash", 100)])
  cash = review(case).accounts[0]
  expect cash.waived.written_off == 100 and cash.offset == 320
  expect schedule_of(case) == full_months(["2026-10"])
}

test "a write-off beyond what's left lapses, and is never refunded" {
  result = review(second_review([entry(:write_off, "cash", 600)]))
  cash = result.accounts[0]
  expect cash.repaid == 285 and cash.waived.written_off == 515 and cash.refund_due == 0
  expect result.offsets.is_empty() and result.schedule.is_empty()
  expect result.accounts[1].arrears_payable == 320
}

test "writing off part of a debt doesn't make the rest small" {
  var case = second_review([entry(:write_off, "cash", 100)])
  case.waive_up_to["cash"] = 479.99
  expect review(case).accounts[0].waived.small_balance == 0
  case.waive_up_to["cash"] = 480
  expect review(case).accounts[0].waived.small_balance == 95
}

test "arrears that have been paid out can't be offset" {
  case = second_review([entry(:arrears_payment, "food", 120)])
  food = review(case).accounts[1]
  expect food.arrears_paid == 120 and food.arrears_withheld == 200 and food.arrears_payable == 0
  expect schedule_of(case)
    == full_months(["2026-10", "2026-11", "2026-12"])
      + ["2027-01: 250/375/550 + 1000 - (cash>cash 30) = 2145"]
}

test "arrears that were paid in excess aren't recovered, and don't lessen a refund" {
  var case = Case { ..second_review([entry(:arrears_payment, "food", 120)]), changes: [] }
  result = review(case)
  expect result.accounts.all(account => account.overpaid == 0) and result.schedule.is_empty()
  expect result.accounts[0].refund_due == 285
  expect result.accounts[1].arrears_paid == 0 and result.accounts[1].arrears_excess == 120

  case.settled.push(entry(:arrears_payment, "cash", 50))
  cash = review(case).accounts[0]
  expect cash.refund_due == 285 and cash.arrears_excess == 50
}

test "a refund isn't withheld for another debt, even where sharing allows it" {
  var case =
    second_review([entry(:repayment, "housing", 200), entry(:arrears_payment, "food", 350)])
  case.sharing.push(Sharing { from: "housing", to: "cash" })
  result = review(case)
  (food, housing) = (result.accounts[1], result.accounts[2])
  expect housing.repaid == 160 and housing.refund_due == 40 and housing.waived.small_balance == 0
  expect food.arrears_paid == 320 and food.arrears_excess == 30
  expect result.offsets.is_empty() and result.accounts[0].scheduled == 515
  expect schedule_of(case)
    == full_months(["2026-10", "2026-11", "2026-12", "2027-01", "2027-02"])
      + ["2027-03: 250/375/550 + 1000 - (cash>cash 40) = 2135"]
}

test "once recovery has ended, a review needs a later last month" {
  var case = second_review()
  case.recovery.last_month = month(9)
  expect complaint(case) == "recovery's last month is before its first"

  // The first review waived 195 as unrecoverable, which stays waived only if it's listed.
  case.recovery.last_month = month(10)
  expect review(case).accounts[0].scheduled == 95
  case.settled.push(entry(:write_off, "cash", 195))
  expect review(case).schedule.is_empty() and review(case).offsets == review(example()).offsets
}

test "identical entries each count, and a refund may be listed before its repayment" {
  var case = second_review([entry(:repayment, "cash", 95)])
  case.settled.insert(0, entry(:refund, "cash", 100, in_month: 1))
  expect review(case).accounts[0].repaid == 280
}

test "an entry that makes no sense is refused" {
  expect complaint(second_review([entry(:repayment, "cash", each(5, 0), in_month: 10)]))
    == "recovery has to start after 2026-10, which has a repayment"
  expect complaint(second_review([entry(:repayment, "cash", 5, in_month: 12)]))
    == "recovery has to start after 2026-12, which has a repayment"
  expect complaint(second_review([entry(:refund, "cash", 285.01)]))
    == "cash's refunds total more than its repayments"
  expect complaint(second_review([entry(:refund, "food", 0.01)]))
    == "food's refunds total more than its repayments"
}

test "an entry of any kind needs a known program, and a total that can be counted" {
  kind = each(SettlementKind.all)
  expect complaint(second_review([entry(kind, "fuel", 0)])) == `there is no program named "fuel"`
  huge = entry(kind, "food", Money.units(Int.max_value()))
  expect review(second_review([huge, entry(kind, "food", 0.01)])) fails :totals_too_large
}

test "only a repayment has to come before recovery" {
  kind = each(SettlementKind.all.filter(other => other != :repayment))
  expect complaint(second_review([entry(kind, "cash", 5, in_month: 10)])) == "accepted"
}

test "a review that was saved before there was `settled` can still be read" {
  saved = `{"program": "food", "overpaid": 0, "offset": 0, "scheduled": 0, `
    + `"waived": {"agency_delay": 0, "small_balance": 0, "unrecoverable": 0}, `
    + `"arrears": 320, "arrears_withheld": 320, "arrears_payable": 0}`
  read_back = json.decode_strict<Review>(
    `{"lines": [], "offsets": [], "schedule": [], "accounts": [` + saved + "]}"
  )
  expect read_back.accounts == [review(example()).accounts[1]]
}

// The example with a minimum of 1500, so that only the caps limit a month's deductions.
fn clearing(up_to: Amount) -> Case {
  var case = example()
  case.recovery.protected_minimum = "1500"
  case.recovery.clear_up_to = up_to
  case
}

// Housing's 160 isn't waived, and 15 a month is deducted for it.
fn clearing_two_debts(up_to: Amount) -> Case {
  var case = Case { ..clearing(up_to), waive_up_to: Map() }
  case.recovery.max_deductions["housing"] = "15"
  case
}

const at_caps = "cash>cash 62.5, food>cash 56.25"
const both_at_caps = "cash>cash 62.5, housing>housing 15, food>cash 56.25"

fn months_of(transfers: Str, numbers: [Int]) -> List<Text> {
  numbers.map(number => "{month(number)}: {transfers}")
}

test "the last of a debt is paid with the installment before it, even in the last month" {
  var case = clearing(5)
  case.recovery.last_month = each(case.recovery.last_month, month(10))
  expect transfers_of(case) == months_of(at_caps, [7, 8, 9]) + ["2026-10: {at_caps}, direct>cash 5"]
  expect review(case).accounts == review(clearing(0)).accounts
  expect review(case).accounts[0].scheduled == 480
}

test "a cent more than the limit isn't cleared" {
  var case = clearing(each(4.99, 0))
  expect transfers_of(case) == months_of(at_caps, [7, 8, 9, 10]) + ["2026-11: cash>cash 5"]
  case.recovery.last_month = month(10)
  cash = review(case).accounts[0]
  expect cash.scheduled == 475 and cash.waived.unrecoverable == 5
}

test "what's cleared joins the month's direct payment, on top of its cap" {
  var case = clearing(5)
  case.recovery.max_direct_payment = "40"
  expect transfers_of(case)
    == months_of("{at_caps}, direct>cash 40", [7, 8]) + ["2026-09: {at_caps}, direct>cash 43.75"]
}

test "a debt that nothing was paid toward isn't cleared" {
  case = Case { ..clearing(200), waive_up_to: Map() }
  expect transfers_of(case)
    == months_of(at_caps, [7, 8]) + ["2026-09: {at_caps}, direct>cash 123.75"]
  expect review(case).accounts[2].waived.unrecoverable == 160
}

test "each debt has the limit to itself, and they're cleared in the case's order" {
  var case = clearing_two_debts(125)
  expect transfers_of(case)
    == months_of(both_at_caps, [7, 8])
      + ["2026-09: {both_at_caps}, direct>cash 123.75, direct>housing 115"]
  expect schedule_of(case)[2].ends_with("= 1802.5")
  expect review(case).accounts.all(account => account.waived.unrecoverable == 0)

  case.programs.reverse()
  expect transfers_of(case)[2].ends_with("direct>housing 115, direct>cash 123.75")
}

test "a second review clears the same sum, or clears sooner after a write-off" {
  var case = clearing(5)
  case.recovery.first_month = month(10)
  case.settled = [7, 8, 9].map(number => entry(:repayment, "cash", 118.75, number))
  expect review(case).accounts[0].repaid == 356.25
  expect transfers_of(case) == ["2026-10: {at_caps}, direct>cash 5"]

  case.recovery.first_month = month(9)
  case.settled[2] = entry(:write_off, "cash", 120)
  expect transfers_of(case) == ["2026-09: {at_caps}, direct>cash 3.75"]
}

test "a debt is cleared only if all of it fits above the protected minimum" {
  var case = clearing(5)
  case.recovery.protected_minimum = "2051.25"
  expect transfers_of(case) == transfers_of(clearing(5))
  case.recovery.protected_minimum = "2051.26"
  expect transfers_of(case) == transfers_of(clearing(0))

  case.recovery.protected_minimum = example().recovery.protected_minimum
  expect review(case) == review(example())
}

test "it has to fit on the month's lowest day" {
  var case = clearing(5)
  case.changes.push(foreseen("earnings", 448, "10-31"))
  expect transfers_of(case)[3] == "2026-10: {at_caps}"
}

test "debts share the room above the minimum, and one that doesn't fit is passed over" {
  var case = clearing_two_debts(125)
  case.recovery.protected_minimum = "1802.51"
  expect transfers_of(case)[2..] == [
    "2026-09: {both_at_caps}, direct>cash 123.75",
    "2026-10: housing>housing 15, direct>housing 100",
  ]
  case.recovery.protected_minimum = "1920"
  expect transfers_of(case)[2..]
    == ["2026-09: {both_at_caps}, direct>housing 115", "2026-10: {at_caps}, direct>cash 5"]
}

test "the largest limit takes only what's owed" {
  expect transfers_of(clearing(Money.units(Int.max_value())))
    == ["2026-07: {at_caps}, direct>cash 361.25"]
}

test "a change of rate reaches the awards in payment only once it's processed" {
  var case = with_minimum("2175")
  case.programs[0].award = case.programs[0].award.replace("450", "base")
  case.facts["base"] = 450
  case.changes.push(change_to("base", 550, happened: "07-01", reported: "07-01"))
  expect review(case).schedule.is_empty() and review(case).accounts[0].waived.unrecoverable == 480

  case.changes[1].processed = day("07-01")
  expect transfers_of(case)
    == months_of("cash>cash 50", [7, 8, 9, 10, 11, 12]) + [
      "2027-01: cash>cash 50",
      "2027-02: cash>cash 50",
      "2027-03: cash>cash 50",
      "2027-04: cash>cash 30",
    ]
}

fn paid(cash: Amount, food: Amount, housing: Amount) -> Map<Text, Amount> {
  Map.of_pairs([("cash", cash), ("food", food), ("housing", housing)])
}

test "a small balance that was waived takes later arrears, unless it's written off" {
  var case = second_review()
  case.payments[month(6)] = paid(cash: 250, food: 375, housing: 450)
  housing = review(case).accounts[2]
  expect housing.arrears_withheld == 100 and housing.waived.small_balance == 60
  expect review(case).schedule == review(second_review()).schedule

  case.settled.push(entry(:write_off, "housing", 160))
  forgiven = review(case).accounts[2]
  expect forgiven.arrears_payable == 100
  expect forgiven.waived.written_off == 160 and forgiven.waived.small_balance == 0
  expect review(case).schedule == review(second_review()).schedule
}

test "a later debt can take the arrears that had repaid another" {
  var case = example()
  case.waive_up_to["food"] = 200
  case.recovery.first_month = YearMonth { year: 2027, month: 3 }
  case.recovery.last_month = YearMonth { year: 2028, month: 2 }
  case.settled.push(entry(:repayment, "cash", 480, in_month: 12))
  expect review(case).schedule.is_empty()
  expect review(case).accounts.all(account => account.waived.unrecoverable == 0)

  case.programs[1].award += " - lodger"
  case.facts["lodger"] = 0
  case.changes.push(Change {
    fact: "lodger",
    value: 150,
    happened: day("12-20"),
    reported: Date { year: 2027, month: 1, day: 20 },
    processed: Date { year: 2027, month: 1, day: 25 },
  })

  case.payments[YearMonth { year: 2027, month: 1 }] = paid(cash: 250, food: 375, housing: 550)
  result = review(case)
  expect result.offsets == [
    Transfer { from: :program("food"), to: "food", amount: 150 },
    Transfer { from: :program("food"), to: "cash", amount: 170 },
  ]
  expect result.schedule.is_empty() and result.accounts[0].waived.unrecoverable == 150
}

test "a division by zero is refused even if it's only in an expected award" {
  var case = example()
  case.facts["earnings"] = 0
  case.programs[2].award += " + 0 / earnings"
  expect complaint(case) == "the award of housing divides by zero in 2026-02"
  case.changes[0].reported = day("01-25")
  expect review(case).accounts[1].arrears_payable == 320
}

test "a half is rounded away from zero" {
  expect review(with_minimum("2083 + round(-2.5)")) == review(example())
}

test "the first percentage of nothing is refused, but only if nothing else is wrong" {
  for (minimum, start) in [
    ("5% + 2 * 1040", "column 1: this percentage"),
    ("2 * 1040 + 5%", "column 12: this percentage"),
    ("2 * 5% + 6% + 7%", "column 10: this percentage"),
    ("5% + max(1,2)", "column 11: this comma"),
    ("5% + (", "column 7: expected a number or a name"),
  ] {
    expect complaint(with_minimum(minimum)).starts_with("the protected minimum, {start}")
  }
}

test "several mistakes are refused one at a time, in a fixed order" {
  var case = job_reported_in_december(first_month: 7)
  case.waive_up_to["fuel"] = 1
  case.payments[month(4)].retain((program, _) => program != "food")
  case.recovery.last_month = month(6)
  case.recovery.other_income = "earnings + cash"

  expect complaint(case) == `there is no program named "fuel"`
  case.waive_up_to = example().waive_up_to
  expect complaint(case) == too_soon("earnings", "12-16")
  case.changes = example().changes
  expect complaint(case) == "2026-04 has no payment for food: write 0 for none"
  case.payments = example().payments
  expect complaint(case) == "recovery's last month is before its first"
  case.recovery.last_month = example().recovery.last_month
  expect review(case) fails :award_in_other_income("cash")
}

test "of two programs that refunded too much, the refusal names the first to list a refund" {
  case = second_review([entry(:refund, "food", 1), entry(:refund, "cash", 300)])
  expect complaint(case) == "food's refunds total more than its repayments"
}
