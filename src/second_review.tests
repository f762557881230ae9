// Carries out part of a review, lists what was done, and reviews the case again.
import time { YearMonth }
import ./model { Entry, Level, World }
import ./money { Amount }
import /overpayments { Case, Review, review }
import ./settlements { Kind, Settlement }

type Months = Int where 0 <= it <= 5

// Lists all that's paid and deducted before `next`. Debts that the review waived may be written
// off.
fn carried_out(outcome: Review, next: YearMonth, writes_off: Bool) -> List<Settlement> {
  var settled = List<Settlement>()
  for installment in outcome.schedule {
    if installment.month >= next { break }
    for deduction in installment.deductions {
      settled.push(Settlement {
        month: installment.month,
        kind: :repayment,
        program: deduction.to,
        amount: deduction.amount,
      })
    }
  }

  for account in outcome.accounts {
    var sums: List<(Kind, Amount)> = [
      (:refund, account.refund_due),
      (:arrears_payment, account.arrears_payable),
    ]
    if writes_off {
      sums.push((:write_off, account.waived.small_balance + account.waived.unrecoverable))
    }

    for (kind, amount) in sums {
      settled.push(Settlement { month: next, kind, program: account.program, amount })
    }
  }

  settled
}

fn expect_nothing_twice(case: Case, months: Months, writes_off: Bool) {
  term = case.recovery.first_month.through(case.recovery.last_month)
  next = term[months % term.size]
  first = review(case)

  var later = case
  later.recovery.first_month = next
  later.settled.extend(carried_out(first, next, writes_off))
  second = review(later)

  expect second.lines == first.lines and second.offsets == first.offsets
  expect second.schedule == first.schedule.filter(installment => installment.month >= next)
  for at, account in second.accounts {
    expect account.arrears_payable == 0 and account.refund_due == 0
    expect account.arrears_excess == first.accounts[at].arrears_excess
  }
}

test "nothing is collected or paid twice" (
  generated: World,
  wage: Level?,
  entries: List<Entry>,
  months: Months,
  writes_off: Bool,
) {
  world = if wage is some(level) { generated.with_late_job(level) } else { generated }
  if world.has_conflict() { return }
  expect_nothing_twice(world.case(), months, writes_off)
  expect_nothing_twice(world.case(world.acceptable(entries)), months, writes_off)
}
