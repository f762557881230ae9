// A later review gives credit for what has been settled.
import json
import overpayments {
  Amount, Case, Change, Money, Review, Settlement, SettlementKind, Sharing, Transfer, review,
}
import time { Date, YearMonth }
import ./cases { complaint, entry, example, full_months, schedule_of }
import ../src/helpers { day, month }

// The example once 95 has been deducted in each of July, August and September.
fn second_review(more: [Settlement] = []) -> Case {
  var case = example()
  case.recovery.first_month = month(10)
  for number in [7, 8, 9] { case.settled.push(entry(:repayment, "cash", 95, number)) }
  case.settled.extend(more)
  case
}

fn paid(cash: Amount, food: Amount, housing: Amount) -> Map<Text, Amount> {
  Map.of_pairs([("cash", cash), ("food", food), ("housing", housing)])
}

test "a second review schedules only what hasn't been repaid" {
  cash = review(second_review()).accounts[0]
  expect cash.repaid == 285 and cash.offset == 320 and cash.scheduled == 195
  expect cash.refund_due == 0
  expect schedule_of(second_review())
    == full_months(["2026-10", "2026-11"]) + ["2026-12: 250/375/550 + 1000 - (cash>cash 5) = 2170"]
}

test "when an appeal is won, the repayments are refunded, and only once" {
  var case = second_review()
  case.changes[0].reported = day("01-25")
  result = review(case)
  cash = result.accounts[0]
  expect cash.waived.agency_delay == 1600 and cash.repaid == 0 and cash.refund_due == 285
  expect result.accounts[1].arrears_payable == 320
  expect result.offsets.is_empty() and result.schedule.is_empty()

  case.settled.push(entry(:refund, "cash", 285))
  expect review(case) == review(Case { ..case, settled: [] })
}

test "repayments are credited before arrears are offset" {
  var case = second_review()
  case.changes[0].reported = day("02-20")
  result = review(case)
  cash = result.accounts[0]
  expect cash.repaid == 285 and cash.offset == 115 and cash.refund_due == 0
  expect result.accounts[1].arrears_payable == 205 and result.schedule.is_empty()
}

test "paying a debt down doesn't make it small" {
  var case = second_review()
  case.waive_up_to["cash"] = 479.99
  expect review(case) == review(second_review())

  case.waive_up_to["cash"] = 480
  result = review(case)
  cash = result.accounts[0]
  expect cash.waived.small_balance == 195 and cash.repaid == 285 and cash.refund_due == 0
  expect result.schedule.is_empty()
}

test "a write-off shortens the schedule" {
  case = second_review([entry(:write_off, "cash", 100)])
  cash = review(case).accounts[0]
  expect cash.waived.written_off == 100 and cash.offset == 320
  expect schedule_of(case) == full_months(["2026-10"])
}

test "a write-off beyond what's left lapses, and is never refunded" {
  result = review(second_review([entry(:write_off, "cash", 600)]))
  cash = result.accounts[0]
  expect cash.repaid == 285 and cash.waived.written_off == 515 and cash.refund_due == 0
  expect result.offsets.is_empty() and result.schedule.is_empty()
  expect result.accounts[1].arrears_payable == 320
}

test "writing off part of a debt doesn't make the rest small" {
  var case = second_review([entry(:write_off, "cash", 100)])
  case.waive_up_to["cash"] = 479.99
  expect review(case).accounts[0].waived.small_balance == 0
  case.waive_up_to["cash"] = 480
  expect review(case).accounts[0].waived.small_balance == 95
}

test "arrears that have been paid out can't be offset" {
  case = second_review([entry(:arrears_payment, "food", 120)])
  food = review(case).accounts[1]
  expect food.arrears_paid == 120 and food.arrears_withheld == 200 and food.arrears_payable == 0
  expect schedule_of(case)
    == full_months(["2026-10", "2026-11", "2026-12"])
      + ["2027-01: 250/375/550 + 1000 - (cash>cash 30) = 2145"]
}

test "arrears that were paid in excess aren't recovered, and don't lessen a refund" {
  var case = Case { ..second_review([entry(:arrears_payment, "food", 120)]), changes: [] }
  result = review(case)
  expect result.accounts.all(account => account.overpaid == 0) and result.schedule.is_empty()
  expect result.accounts[0].refund_due == 285
  expect result.accounts[1].arrears_paid == 0 and result.accounts[1].arrears_excess == 120

  case.settled.push(entry(:arrears_payment, "cash", 50))
  cash = review(case).accounts[0]
  expect cash.refund_due == 285 and cash.arrears_excess == 50
}

test "a refund isn't withheld for another debt, even where sharing allows it" {
  var case =
    second_review([entry(:repayment, "housing", 200), entry(:arrears_payment, "food", 350)])
  case.sharing.push(Sharing { from: "housing", to: "cash" })
  result = review(case)
  (food, housing) = (result.accounts[1], result.accounts[2])
  expect housing.repaid == 160 and housing.refund_due == 40 and housing.waived.small_balance == 0
  expect food.arrears_paid == 320 and food.arrears_excess == 30
  expect result.offsets.is_empty() and result.accounts[0].scheduled == 515
  expect schedule_of(case)
    == full_months(["2026-10", "2026-11", "2026-12", "2027-01", "2027-02"])
      + ["2027-03: 250/375/550 + 1000 - (cash>cash 40) = 2135"]
}

test "once recovery has ended, a review needs a later last month" {
  var case = second_review()
  case.recovery.last_month = month(9)
  expect complaint(case) == "recovery's last month is before its first"

  // The first review waived 195 as unrecoverable, which stays waived only if it's listed.
  case.recovery.last_month = month(10)
  expect review(case).accounts[0].scheduled == 95
  case.settled.push(entry(:write_off, "cash", 195))
  expect review(case).schedule.is_empty() and review(case).offsets == review(example()).offsets
}

test "identical entries each count, and a refund may be listed before its repayment" {
  var case = second_review([entry(:repayment, "cash", 95)])
  case.settled.insert(0, entry(:refund, "cash", 100, in_month: 1))
  expect review(case).accounts[0].repaid == 280
}

test "a small balance that was waived takes later arrears, unless it's written off" {
  var case = second_review()
  case.payments[month(6)] = paid(cash: 250, food: 375, housing: 450)
  housing = review(case).accounts[2]
  expect housing.arrears_withheld == 100 and housing.waived.small_balance == 60
  expect review(case).schedule == review(second_review()).schedule

  case.settled.push(entry(:write_off, "housing", 160))
  forgiven = review(case).accounts[2]
  expect forgiven.arrears_payable == 100
  expect forgiven.waived.written_off == 160 and forgiven.waived.small_balance == 0
  expect review(case).schedule == review(second_review()).schedule
}

test "a later debt can take the arrears that had repaid another" {
  var case = example()
  case.waive_up_to["food"] = 200
  case.recovery.first_month = YearMonth { year: 2027, month: 3 }
  case.recovery.last_month = YearMonth { year: 2028, month: 2 }
  case.settled.push(entry(:repayment, "cash", 480, in_month: 12))
  expect review(case).schedule.is_empty()
  expect review(case).accounts.all(account => account.waived.unrecoverable == 0)

  case.programs[1].award += " - lodger"
  case.facts["lodger"] = 0
  case.changes.push(Change {
    fact: "lodger",
    value: 150,
    happened: day("12-20"),
    reported: Date { year: 2027, month: 1, day: 20 },
    processed: Date { year: 2027, month: 1, day: 25 },
  })

  case.payments[YearMonth { year: 2027, month: 1 }] = paid(cash: 250, food: 375, housing: 550)
  result = review(case)
  expect result.offsets == [
    Transfer { from: :program("food"), to: "food", amount: 150 },
    Transfer { from: :program("food"), to: "cash", amount: 170 },
  ]
  expect result.schedule.is_empty() and result.accounts[0].waived.unrecoverable == 150
}

test "an entry that makes no sense is refused" {
  expect complaint(second_review([entry(:repayment, "cash", each(5, 0), in_month: 10)]))
    == "recovery has to start after 2026-10, which has a repayment"
  expect complaint(second_review([entry(:repayment, "cash", 5, in_month: 12)]))
    == "recovery has to start after 2026-12, which has a repayment"
  expect complaint(second_review([entry(:refund, "cash", 285.01)]))
    == "cash's refunds total more than its repayments"
  expect complaint(second_review([entry(:refund, "food", 0.01)]))
    == "food's refunds total more than its repayments"
}

test "of two programs that refunded too much, the refusal names the first to list a refund" {
  case = second_review([entry(:refund, "food", 1), entry(:refund, "cash", 300)])
  expect complaint(case) == "food's refunds total more than its repayments"
}

test "an entry of any kind needs a known program, and a total that can be counted" {
  kind = each(SettlementKind.all)
  expect complaint(second_review([entry(kind, "fuel", 0)])) == `there is no program named "fuel"`
  huge = entry(kind, "food", Money.units(Int.max_value()))
  expect review(second_review([huge, entry(kind, "food", 0.01)])) fails :totals_too_large
}

test "only a repayment has to come before recovery" {
  kind = each(SettlementKind.all.filter(other => other != :repayment))
  expect complaint(second_review([entry(kind, "cash", 5, in_month: 10)])) == "accepted"
}

test "a review that was saved before there was `settled` can still be read" {
  saved = `{"program": "food", "overpaid": 0, "offset": 0, "scheduled": 0, `
    + `"waived": {"agency_delay": 0, "small_balance": 0, "unrecoverable": 0}, `
    + `"arrears": 320, "arrears_withheld": 320, "arrears_payable": 0}`
  read_back = json.decode_strict<Review>(
    `{"lines": [], "offsets": [], "schedule": [], "accounts": [` + saved + "]}"
  )
  expect read_back.accounts == [review(example()).accounts[1]]
}
