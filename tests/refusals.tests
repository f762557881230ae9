// Which cases are refused, and in what words.
import overpayments { Case, Change, Money, review }
import ./cases { complaint, example, job_reported_in_december, too_soon }
import ../src/helpers { day, month }

test "a case that makes no sense is refused" {
  var overlapping = example(), misspelled = example(), huge = example()
  overlapping.recovery.first_month = month(5)
  expect review(overlapping) fails :recovery_in_paid_month(_)
  misspelled.waive_up_to["fuel"] = 1
  expect review(misspelled) fails :unknown_program("fuel")
  huge.payments[month(2)]["cash"] = Money.units(Int.max_value())
  expect review(huge) fails :totals_too_large
}

test "recovery may start in the month after the latest payment, wherever that's listed" {
  var case = example()
  months = each([2, 5, 3], [5, 2, 3], [2, 3, 5])
  case.payments = Map.of(months, number => (month(number), example().payments[month(2)]))
  case.recovery.first_month = month(6)
  expect complaint(case) == "accepted"
  case.recovery.first_month = month(each(4, 5))
  expect complaint(case) == "recovery has to start after 2026-05, which has been paid"
}

test "recovery may last for just one month" {
  var case = example()
  case.recovery.last_month = month(7)
  expect review(case).accounts[0].scheduled == 95
  case.recovery.last_month = month(6)
  expect complaint(case) == "recovery's last month is before its first"
}

test "terms are checked even when there's nothing to recover" {
  var case = Case { ..example(), payments: Map() }
  case.recovery.max_direct_payment = "savings"
  expect complaint(case)
    == "the largest direct payment uses savings, which isn't a fact or a program"
}

test "a refusal says which name is at fault" {
  var badly_named = example(), repeated = example(), changed = example(), waived = example()
  badly_named.facts["2nd job"] = 0
  expect complaint(badly_named)
    == `"2nd job" isn't a name: use letters, digits and _, with no digit first`
  repeated.facts["food"] = 0
  expect complaint(repeated) == "more than one fact or program is named food"
  changed.changes[0].fact = "cash"
  expect complaint(changed) == `a change is to "cash", which isn't one of the household's facts`
  waived.waive_up_to["rent"] = 1
  expect complaint(waived) == `there is no program named "rent"`
}

test "a refusal says which change is at fault" {
  var early = example(), conflicting = example()
  early.changes[0].processed = day("03-15")
  expect complaint(early)
    == "the change to earnings on 2026-01-19 was processed before it was reported"
  conflicting.changes.push(Change { ..example().changes[0], fact: "rent", value: 700 })
  expect complaint(conflicting) == "accepted"
  conflicting.changes.push(Change { ..example().changes[0], value: 999, processed: none })
  expect complaint(conflicting)
    == "two changes to earnings on 2026-01-19 disagree, and were reported on the same day"
}

test "sums that fit for each program are refused if they don't fit together" {
  var case = example()
  case.payments.retain((paid_in, _) => paid_in == month(2))

  // The new awards are due now, as arrears, or only once recovery has begun.
  condition = each("1", "rent = 0")
  case.changes.push(Change {
    ..example().changes[0],
    fact: "rent",
    value: 0,
    happened: day("07-01"),
  })

  case.programs[1].award = "if({condition}, 50000000000000000, 0)"
  expect complaint(case) == "accepted"
  case.programs[2].award = case.programs[1].award
  expect complaint(case) == "the sums add up to more than can be counted"
}

test "a division by zero is refused even if it's only in an expected award" {
  var case = example()
  case.facts["earnings"] = 0
  case.programs[2].award += " + 0 / earnings"
  expect complaint(case) == "the award of housing divides by zero in 2026-02"
  case.changes[0].reported = day("01-25")
  expect review(case).accounts[1].arrears_payable == 320
}

test "several mistakes are refused one at a time, in a fixed order" {
  var case = job_reported_in_december(first_month: 7)
  case.waive_up_to["fuel"] = 1
  case.payments[month(4)].retain((program, _) => program != "food")
  case.recovery.last_month = month(6)
  case.recovery.other_income = "earnings + cash"

  expect complaint(case) == `there is no program named "fuel"`
  case.waive_up_to = example().waive_up_to
  expect complaint(case) == too_soon("earnings", "12-16")
  case.changes = example().changes
  expect complaint(case) == "2026-04 has no payment for food: write 0 for none"
  case.payments = example().payments
  expect complaint(case) == "recovery's last month is before its first"
  case.recovery.last_month = example().recovery.last_month
  expect review(case) fails :award_in_other_income("cash")
}
