// Carries out part of a review, lists what was done, and reviews the case again.
import time { YearMonth }
import ./model { Entry, Level, Wait, World }
import ./money { Amount }
import /overpayments { Case, Installment, Review, review }
import ./settlements { Kind, Settlement }

type Months = Int where 0 <= it <= 5

// Which of the debts that a review waived are then written off.
type WriteOffs = no_debts | small_debts | all_debts

// Lists all that's paid and deducted before `next`, and the write-offs.
fn carried_out(outcome: Review, next: YearMonth, writes_off: WriteOffs) -> List<Settlement> {
  var settled = List<Settlement>()
  for installment in outcome.schedule {
    if installment.month >= next { break }
    for deduction in installment.deductions {
      settled.push(Settlement {
        month: installment.month,
        kind: :repayment,
        program: deduction.to,
        amount: deduction.amount,
      })
    }
  }

  for account in outcome.accounts {
    var sums: List<(Kind, Amount)> = [
      (:refund, account.refund_due),
      (:arrears_payment, account.arrears_payable),
    ]
    if writes_off != :no_debts { sums.push((:write_off, account.waived.small_balance)) }
    if writes_off == :all_debts { sums.push((:write_off, account.waived.unrecoverable)) }

    for (kind, amount) in sums {
      settled.push(Settlement { month: next, kind, program: account.program, amount })
    }
  }

  settled
}

fn scheduled_in(schedule: [Installment], program: Text) -> Amount {
  schedule
    .flat_map(installment => installment.deductions)
    .filter(deduction => deduction.to == program)
    .sum(deduction => deduction.amount)
}

fn expect_nothing_twice(case: Case, months: Months, writes_off: WriteOffs) {
  term = case.recovery.first_month.through(case.recovery.last_month)
  next = term[months % term.size]
  first = review(case)

  var later = case
  later.recovery.first_month = next
  later.settled.extend(carried_out(first, next, writes_off))
  second = review(later)

  expect second.lines == first.lines and second.offsets == first.offsets
  rest = first.schedule.filter(installment => installment.month >= next)

  // Writing off part of a debt that's being recovered is a change, which may clear it sooner.
  is_changed = case.recovery.clear_up_to > 0
    and writes_off == :all_debts
    and first.accounts.any(account => account.waived.unrecoverable > 0)
  if not is_changed { expect second.schedule == rest }

  for at, account in second.accounts {
    expect account.scheduled + account.waived.unrecoverable
      == scheduled_in(rest, account.program)
        + if writes_off == :all_debts { 0 } else { first.accounts[at].waived.unrecoverable }
    expect account.arrears_payable == 0 and account.refund_due == 0
    expect account.arrears_excess == first.accounts[at].arrears_excess
  }
}

test "nothing is collected or paid twice" (
  generated: World,
  wage: Level?,
  entries: List<Entry>,
  months: Months,
  writes_off: WriteOffs,
) {
  drawn = if wage is some(level) { generated.with_late_job(level) } else { generated }
  world = drawn.after_reports()
  if world.has_conflict() { return }
  expect_nothing_twice(world.case(), months, writes_off)
  expect_nothing_twice(world.case(world.acceptable(entries)), months, writes_off)
}

test "nor is anything that's cleared" (
  generated: World,
  spare: Wait,
  limit: Wait,
  months: Months,
  writes_off: WriteOffs,
) {
  world = generated.with_slow_recovery(spare, limit).after_reports()
  if world.has_conflict() { return }
  expect_nothing_twice(world.case(), months, writes_off)
}
