// What `review` is proved to do, under the same headings as its claims. None of this is run.
part of overpayments

// ---- Terms that the promises use

// All that this review takes back for one program, in cents.
spec fn recovered(outcome: Review, program: Text) -> Int {
  repaid_to(outcome.offsets, program) + scheduled_for(outcome.schedule, program)
}

// The overpayment of one program that's blamed on late reporting, in cents.
spec fn blamed(outcome: Review, program: Text) -> Int {
  sum_for(outcome.lines, program, line => max(line.late_reporting, 0))
}

// The part of a debt that has been repaid or written off, in cents.
spec fn credited(account: Account) -> Int {
  account.repaid.units + account.waived.written_off.units
}

// What the household owes a program once the offsets have been made, in cents.
spec fn owed_after_offsets(account: Account) -> Int {
  account.overpaid.units
    - account.waived.agency_delay.units
    - credited(account)
    - account.offset.units
}

spec fn Case.was_reported_in_time(self) -> Bool {
  @changes.all(
    change => days_between(change.happened, change.reported) <= @blame.report_within_days
  )
}

// The household isn't in the clear over the change in some month that's reviewed.
spec fn Case.blames(self, change: Change) -> Bool {
  any month, _ in @payments {
    not @blame.excuses(change, assessed_on(month, @assessment_day))
  }
}

spec fn Case.record(self) -> Record { Record { starting_facts: @facts, changes: @changes } }

spec fn Case.plan(self) -> Plan {
  forecast = Forecast { programs: @programs, record: @record(), assessment_day: @assessment_day }
  Plan { terms: @recovery, forecast }
}

// ---- Awards

spec fn has_one_account_per_program(outcome: Review, case: Case) -> Bool {
  names = outcome.accounts.map(account => account.program)
  names == case.programs.map(program => program.name) and programs.are_distinct(names)
}

// A line's awards follow from the case's formulas and changes.
spec fn recalculates_every_line(outcome: Review, case: Case) -> Bool {
  every line in outcome.lines {
    ledger.is_recalculated(line, case.programs, case.record(), case.blame, case.assessment_day)
  }
}

// ---- Blame

// Nothing is blamed on the household in a month when it's in the clear over every change.
spec fn blames_every_line_fairly(outcome: Review, case: Case) -> Bool {
  every line in outcome.lines {
    ledger.blames_fairly(line, case.changes, case.blame, case.assessment_day)
  }
}

spec fn recovers_only_what_is_blamed(outcome: Review) -> Bool {
  every program: Text { recovered(outcome, program) <= blamed(outcome, program) }
}

spec fn recovers_nothing(outcome: Review) -> Bool {
  every program: Text { recovered(outcome, program) == 0 }
}

spec fn refunds_everything(outcome: Review, settled: [Settlement]) -> Bool {
  every account in outcome.accounts {
    account.refund_due.units == net_repaid(settled, account.program)
  }
}

// ---- What has been settled

// So no entry is left without an account to be credited to.
spec fn has_a_program_for_every_entry(case: Case) -> Bool {
  every entry in case.settled { programs.is_program(case.programs, entry.program) }
}

// Repayments come off the household's debt first, and then write-offs, each as far as it goes.
spec fn credits_debts(outcome: Review, settled: [Settlement]) -> Bool {
  every account in outcome.accounts {
    Account { program, repaid, waived, .. } = account
    debt = blamed(outcome, program)
    repaid.units == min(net_repaid(settled, program), debt)
      and waived.written_off.units == min(listed(settled, :write_off, program), debt - repaid.units)
  }
}

// Arrears payments come off the arrears, and any beyond them are the excess.
spec fn credits_arrears(outcome: Review, settled: [Settlement]) -> Bool {
  every account in outcome.accounts {
    paid_out = listed(settled, :arrears_payment, account.program)
    account.arrears_paid.units == min(paid_out, account.arrears.units)
      and account.arrears_excess.units == paid_out - account.arrears_paid.units
  }
}

// Every cent that the household repaid is credited or refunded, exactly once.
spec fn credits_or_refunds_every_cent(outcome: Review, settled: [Settlement]) -> Bool {
  every account in outcome.accounts {
    account.repaid.units + account.refund_due.units == net_repaid(settled, account.program)
  }
}

// Once the refund is paid and the review is carried out, the household has lost no more to a
// program than it's blamed for.
spec fn keeps_only_what_is_blamed(outcome: Review, settled: [Settlement]) -> Bool {
  every account in outcome.accounts {
    kept = net_repaid(settled, account.program) - account.refund_due.units
    kept + recovered(outcome, account.program) <= blamed(outcome, account.program)
  }
}

// Nothing is recovered that has been repaid or given up already.
spec fn recovers_nothing_twice(outcome: Review, settled: [Settlement]) -> Bool {
  every program: Text {
    gone = net_repaid(settled, program) + listed(settled, :write_off, program)
    recovered(outcome, program) <= max(blamed(outcome, program) - gone, 0)
  }
}

// ---- Recovery

// Each offset is from a program, and no more is withheld under any name than its lines were
// underpaid.
spec fn offsets_only_arrears(outcome: Review) -> Bool {
  (every offset in outcome.offsets { offset.from is :program(_) }) and every program: Text {
    taken_from(outcome.offsets, :program(program))
      <= sum_for(outcome.lines, program, line => max(line.due - line.paid, 0))
  }
}

// Money crosses between programs only where the case allows it.
spec fn shares_only_as_permitted(outcome: Review, sharing: [Sharing]) -> Bool {
  (every offset in outcome.offsets { is_permitted(sharing, offset.from, offset.to) })
    and every installment in outcome.schedule {
      every deduction in installment.deductions {
        is_permitted(sharing, deduction.from, deduction.to)
      }
    }
}

spec fn starts_after_payments(schedule: [Installment], case: Case) -> Bool {
  every installment in schedule {
    every month, _ in case.payments { month < installment.month }
  }
}

// So no month's room is taken twice.
spec fn starts_after_repayments(schedule: [Installment], case: Case) -> Bool {
  every installment in schedule {
    every entry in case.settled {
      if entry.kind is :repayment { entry.month < installment.month }
    }
  }
}

// No installment is before the month in which a change that the household is blamed for was
// reported.
spec fn waits_for_blamed_reports(schedule: [Installment], case: Case) -> Bool {
  every installment in schedule {
    every change in case.changes {
      if case.blames(change) { change.reported.year_month() <= installment.month }
    }
  }
}

// On every day, and on either set of awards, the minimum is kept and no award passes its cap.
spec fn keeps_minimum_and_award_caps(schedule: [Installment], case: Case) -> Bool {
  every installment in schedule { case.plan().keeps_minimum_and_award_caps(installment) }
}

// Direct payments pass their cap only to clear the last of a debt, and that's done wherever the
// minimum allows.
spec fn keeps_direct_cap_and_clears(outcome: Review, case: Case) -> Bool {
  any debts: Debts {
    are_to_recover(debts, outcome.accounts)
      and case.plan().keeps_direct_cap_and_clears(outcome.schedule, debts)
  }
}

// `debts` has what each account leaves for the months of recovery.
spec fn are_to_recover(debts: Debts, accounts: [Account]) -> Bool {
  every account in accounts {
    balance(debts, account.program) == account.scheduled + account.waived.unrecoverable
  }
}

// An installment never shows more income above the minimum than the household may really have.
spec fn shows_lowest_readings(schedule: [Installment], case: Case) -> Bool {
  every installment in schedule { case.plan().is_shown_at_its_lowest(installment) }
}

// ---- Accounts

// Every overpaid cent is repaid, offset, scheduled or waived, and all of the agency's part is
// waived. No figure is negative, so the schedule never takes more than is owed after the offsets.
spec fn settles_overpayments(outcome: Review) -> Bool {
  every account in outcome.accounts {
    Account { program, overpaid, repaid, offset, scheduled, waived, .. } = account
    overpaid.units == sum_for(outcome.lines, program, line => max(line.paid - line.due, 0))
      and waived.agency_delay.units
        == sum_for(outcome.lines, program, line => max(line.agency_delay, 0))
      and offset.units == repaid_to(outcome.offsets, program)
      and scheduled.units == scheduled_for(outcome.schedule, program)
      and overpaid
        == repaid
          + offset
          + scheduled
          + waived.agency_delay
          + waived.small_balance
          + waived.unrecoverable
          + waived.written_off
  }
}

// Every underpaid cent has been paid, is payable, or is in one of the offsets.
spec fn settles_arrears(outcome: Review) -> Bool {
  every account in outcome.accounts {
    Account { program, arrears, arrears_paid, arrears_withheld, arrears_payable, .. } = account
    arrears.units == sum_for(outcome.lines, program, line => max(line.due - line.paid, 0))
      and arrears_withheld.units == taken_from(outcome.offsets, :program(program))
      and arrears == arrears_paid + arrears_withheld + arrears_payable
  }
}

// No arrears are paid out while a debt that they may repay is still owed.
spec fn offsets_all_it_may(accounts: [Account], sharing: [Sharing]) -> Bool {
  every from in accounts {
    every to in accounts {
      if is_permitted(sharing, :program(from.program), to.program) {
        from.arrears_payable == 0 or owed_after_offsets(to) == 0
      }
    }
  }
}

// A debt is waived as small if, and only if, all that's left of it is within the program's limit,
// together with what has been credited.
spec fn waives_small_balances(accounts: [Account], waive_up_to: Map<Text, Amount>) -> Bool {
  every account in accounts {
    owed = owed_after_offsets(account)
    limit = waive_up_to.get(account.program) else 0
    account.waived.small_balance.units
      == if owed + credited(account) <= limit.units { owed } else { 0 }
  }
}

spec fn recovers_all_it_can(outcome: Review, case: Case) -> Bool {
  every account in outcome.accounts {
    if account.waived.unrecoverable > 0 {
      is_unrecoverable(account.program, outcome.schedule, case)
    }
  }
}

// No month of recovery had room for another cent from any source that may repay `program`.
spec fn is_unrecoverable(program: Text, schedule: [Installment], case: Case) -> Bool {
  every source: Source {
    every month: YearMonth {
      if is_permitted(case.sharing, source, program)
          and case.recovery.first_month <= month <= case.recovery.last_month {
        case.plan().has_no_room(schedule, month, source)
      }
    }
  }
}
