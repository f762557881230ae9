// A month of recovery keeps its limits on every day, and on both sets of awards.
import overpayments { Case, review }
import ./cases {
  complaint, example, example_with, foreseen, months_of, schedule_of, transfers_of, with_minimum,
}
import ../src/helpers { change_to, day, month }

fn with_third_child(processed: Str) -> Case {
  var case = with_minimum("2100")
  case.changes.push(change_to("children", 3, happened: "05-10", reported: "05-12", processed))
  case
}

test "until a birth is processed, the minimum is kept on the old awards" {
  expect schedule_of(with_third_child(processed: "11-20")) == [
    "2026-07: 250/375/550 + 1000 - (cash>cash 62.5, food>cash 12.5) = 2100",
    "2026-08: 250/375/550 + 1000 - (cash>cash 62.5, food>cash 12.5) = 2100",
    "2026-09: 250/375/550 + 1000 - (cash>cash 62.5, food>cash 12.5) = 2100",
    "2026-10: 250/375/550 + 1000 - (cash>cash 62.5, food>cash 12.5) = 2100",
    "2026-11: 250/375/550 + 1000 - (cash>cash 62.5, food>cash 12.5) = 2100",
    "2026-12: 350/445/530 + 1000 - (cash>cash 87.5, food>cash 17.5) = 2220",
  ]
}

test "a change that's processed on the assessment day is in payment that month" {
  expect schedule_of(with_third_child(processed: "11-01")) == [
    "2026-07: 250/375/550 + 1000 - (cash>cash 62.5, food>cash 12.5) = 2100",
    "2026-08: 250/375/550 + 1000 - (cash>cash 62.5, food>cash 12.5) = 2100",
    "2026-09: 250/375/550 + 1000 - (cash>cash 62.5, food>cash 12.5) = 2100",
    "2026-10: 250/375/550 + 1000 - (cash>cash 62.5, food>cash 12.5) = 2100",
    "2026-11: 350/445/530 + 1000 - (cash>cash 87.5, food>cash 66.75) = 2170.75",
    "2026-12: 350/445/530 + 1000 - (cash>cash 25.75) = 2299.25",
  ]
}

test "a cap holds on the award in payment, even when the corrected awards are shown" {
  var case = example()
  case.recovery.protected_minimum = "1500"
  case.changes[0].processed = none
  expect schedule_of(case) == [
    "2026-07: 250/375/550 + 1000 - (cash>cash 62.5, food>cash 44.25) = 2068.25",
    "2026-08: 250/375/550 + 1000 - (cash>cash 62.5, food>cash 44.25) = 2068.25",
    "2026-09: 250/375/550 + 1000 - (cash>cash 62.5, food>cash 44.25) = 2068.25",
    "2026-10: 250/375/550 + 1000 - (cash>cash 62.5, food>cash 44.25) = 2068.25",
    "2026-11: 250/375/550 + 1000 - (cash>cash 53) = 2122",
  ]
}

test "a change of rate reaches the awards in payment only once it's processed" {
  var case = with_minimum("2175")
  case.programs[0].award = case.programs[0].award.replace("450", "base")
  case.facts["base"] = 450
  case.changes.push(change_to("base", 550, happened: "07-01", reported: "07-01"))
  expect review(case).schedule.is_empty() and review(case).accounts[0].waived.unrecoverable == 480

  case.changes[1].processed = day("07-01")
  expect transfers_of(case)
    == months_of("cash>cash 50", [7, 8, 9, 10, 11, 12]) + [
      "2027-01: cash>cash 50",
      "2027-02: cash>cash 50",
      "2027-03: cash>cash 50",
      "2027-04: cash>cash 30",
    ]
}

test "nothing is deducted in the month that a job ends" {
  result = review(example_with([foreseen("earnings", 0, "07-02")]))
  expect result.schedule.is_empty() and result.accounts[0].waived.unrecoverable == 480
}

test "a fall in income on a month's last day stands for all of it" {
  expect schedule_of(example_with([foreseen("earnings", 950, "07-31")])) == [
    "2026-07: 250/375/550 + 950 - (cash>cash 45) = 2080",
    "2026-08: 275/370/555 + 950 - (cash>cash 68.75, food>cash 1.25) = 2080",
    "2026-09: 275/370/555 + 950 - (cash>cash 68.75, food>cash 1.25) = 2080",
    "2026-10: 275/370/555 + 950 - (cash>cash 68.75, food>cash 1.25) = 2080",
    "2026-11: 275/370/555 + 950 - (cash>cash 68.75, food>cash 1.25) = 2080",
    "2026-12: 275/370/555 + 950 - (cash>cash 68.75, food>cash 1.25) = 2080",
    "2027-01: 275/370/555 + 950 - (cash>cash 68.75, food>cash 1.25) = 2080",
    "2027-02: 275/370/555 + 950 - (cash>cash 15) = 2135",
  ]
}

test "a month with a gap in earnings is left out, and recovery goes on after it" {
  gap = [foreseen("earnings", 0, "08-10"), foreseen("earnings", 1000, "08-20")]
  expect schedule_of(example_with(gap)) == [
    "2026-07: 250/375/550 + 1000 - (cash>cash 62.5, food>cash 32.5) = 2080",
    "2026-09: 250/375/550 + 1000 - (cash>cash 62.5, food>cash 32.5) = 2080",
    "2026-10: 250/375/550 + 1000 - (cash>cash 62.5, food>cash 32.5) = 2080",
    "2026-11: 250/375/550 + 1000 - (cash>cash 62.5, food>cash 32.5) = 2080",
    "2026-12: 250/375/550 + 1000 - (cash>cash 62.5, food>cash 32.5) = 2080",
    "2027-01: 250/375/550 + 1000 - (cash>cash 5) = 2170",
  ]
}

test "a minimum that rises after the assessment day is kept that month" {
  result = review(Case { ..example_with([foreseen("children", 3, "07-20")]), assessment_day: 15 })
  expect result.schedule.is_empty() and result.accounts[0].waived.unrecoverable == 480
}

test "a low day before the assessment day counts too" {
  gap = [foreseen("earnings", 0, "06-28"), foreseen("earnings", 1000, "07-02")]
  expect review(Case { ..example_with(gap), assessment_day: 15 }).schedule[0].month == month(8)
}

test "a tie shows the corrected awards, and then the earliest day" {
  var case = example_with([foreseen("earnings", 900, "07-10"), foreseen("earnings", 1100, "07-20")])
  case.changes[0].processed = none
  case.recovery.protected_minimum = "earnings + cash + food + housing - 10"
  expect schedule_of(case)[0] == "2026-07: 250/375/550 + 1000 - (cash>cash 10) = 2165"

  // The corrected awards on July 20 tie with those in payment on July 1.
  case.recovery.protected_minimum += " - if(or(cash = 650, earnings = 1100), 0, 1)"
  expect schedule_of(case)[0] == "2026-07: 250/375/550 + 1100 - (cash>cash 10) = 2265"
}

test "each cap is at its own lowest, on whichever day that is" {
  var case = example_with([foreseen("rent", 700, "07-10"), foreseen("rent", 900, "07-20")])
  case.recovery.max_deductions["cash"] = "rent / 100"
  case.recovery.max_direct_payment = "20 - rent / 100"
  case.recovery.max_deductions["food"] = "if(rent = 800, 3, 50)"
  expect schedule_of(case)[0]
    == "2026-07: 250/375/550 + 1000 - (cash>cash 7, food>cash 3, direct>cash 11) = 2154"
}

test "a division by zero on any day is refused, unless the debt was repaid before that month" {
  var case = example_with([foreseen("earnings", 0, "12-10"), foreseen("earnings", 1000, "12-11")])
  case.recovery.max_direct_payment = "0 / earnings"
  expect complaint(case) == "the largest direct payment divides by zero in 2026-12"
  case.recovery.protected_minimum = "2000"
  expect complaint(case) == "accepted"
}

test "an award isn't worked out again for a later day, so it can't divide by zero there" {
  var case = example_with([foreseen("rent", 0, "07-10"), foreseen("rent", 800, "07-11")])
  case.programs[2].award += " + 0 / rent"
  expect schedule_of(case) == schedule_of(example())
}
