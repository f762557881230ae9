// The library's entry point: `review` takes a Case and returns a Review.
pub module

import json { Json }
import time { YearMonth, days_between }
import ./src/balances { Balances, balance, less }
import ./src/forecast { Forecast }
import ./src/household { History, Record }
import ./src/ledger { assessed_on, sum_for }
import ./src/money
import ./src/offsets { withhold }
import ./src/problem
import ./src/programs { Rulebook }
import ./src/recovery { Plan, scheduled_for }
import ./src/settlements { Credits, listed, net_repaid }
import ./src/transfers { Debts, is_permitted, repaid_to, taken_from }

// The parts of a Case.
pub type Program = programs.Program
pub type AssessmentDay = ledger.AssessmentDay
pub type BlameRules = household.BlameRules
pub type Days = household.Days
pub type Sharing = transfers.Sharing
pub type Terms = recovery.Terms
pub type Fact = programs.Fact
pub type Facts = programs.Facts
pub type Change = household.Change
pub type Payments = ledger.Payments
pub type Settlement = settlements.Settlement
pub type SettlementKind = settlements.Kind

// The parts of a Review, and the reasons why there may be none.
pub type Line = ledger.Line
pub type Transfer = transfers.Transfer
pub type Source = transfers.Source
pub type Installment = recovery.Installment
pub type Problem = problem.Problem

pub type Money = money.Money
pub type Amount = money.Amount

// All that a caseworker supplies.
pub data Case {
  programs: List<Program>,
  assessment_day: AssessmentDay = 1,
  blame: BlameRules,
  sharing: List<Sharing> = [],
  waive_up_to: Map<Text, Amount> = Map(),  // by program: a debt this small isn't worth scheduling
  recovery: Terms,
  facts: Facts,  // the household before any of the changes
  changes: List<Change>,
  payments: Payments,  // the awards before any deductions
  settled: List<Settlement> = [],
}

pub data Review {
  lines: List<Line>,
  accounts: List<Account>,  // one for each program, in the case's order
  offsets: List<Transfer>,  // arrears that are kept back to repay an overpayment
  schedule: List<Installment>,
}

// What became of one program's overpayments and arrears. The figures that come from `settled` have
// defaults, so a review that was saved without them can still be read.
pub data Account {
  program: Text,
  overpaid: Amount,
  repaid: Amount = 0,
  offset: Amount,
  scheduled: Amount,
  waived: Waived,
  refund_due: Amount = 0,  // repayments beyond what the household is blamed for
  arrears: Amount,
  arrears_paid: Amount = 0,
  arrears_withheld: Amount,
  arrears_payable: Amount,
  arrears_excess: Amount = 0,  // paid beyond the arrears by the agency's error, and never recovered
}

pub data Waived {
  agency_delay: Amount,
  small_balance: Amount,
  unrecoverable: Amount,  // still owed after the last month of recovery
  written_off: Amount = 0,
}

pub Case is Json
pub Review is Json

// All that this review takes back for one program, in cents.
spec fn recovered(outcome: Review, program: Text) -> Int {
  repaid_to(outcome.offsets, program) + scheduled_for(outcome.schedule, program)
}

// The overpayment of one program that's blamed on late reporting, in cents.
spec fn blamed(outcome: Review, program: Text) -> Int {
  sum_for(outcome.lines, program, line => max(line.late_reporting, 0))
}

// Every overpaid cent is repaid, offset, scheduled or waived, and all of the agency's part is
// waived.
spec fn settles_overpayments(outcome: Review, account: Account) -> Bool {
  Account { program, overpaid, repaid, offset, scheduled, waived, .. } = account
  overpaid.units == sum_for(outcome.lines, program, line => max(line.paid - line.due, 0))
    and waived.agency_delay.units
      == sum_for(outcome.lines, program, line => max(line.agency_delay, 0))
    and offset.units == repaid_to(outcome.offsets, program)
    and scheduled.units == scheduled_for(outcome.schedule, program)
    and overpaid
      == repaid
        + offset
        + scheduled
        + waived.agency_delay
        + waived.small_balance
        + waived.unrecoverable
        + waived.written_off
}

// Every underpaid cent has been paid, is payable, or is in one of the offsets.
spec fn settles_arrears(outcome: Review, account: Account) -> Bool {
  Account { program, arrears, arrears_paid, arrears_withheld, arrears_payable, .. } = account
  arrears.units == sum_for(outcome.lines, program, line => max(line.due - line.paid, 0))
    and arrears_withheld.units == taken_from(outcome.offsets, :program(program))
    and arrears == arrears_paid + arrears_withheld + arrears_payable
}

// Repayments come off the household's debt first, and then write-offs, each as far as it goes.
spec fn credits_debt(outcome: Review, account: Account, settled: [Settlement]) -> Bool {
  Account { program, repaid, waived, .. } = account
  debt = blamed(outcome, program)
  repaid.units == min(net_repaid(settled, program), debt)
    and waived.written_off.units == min(listed(settled, :write_off, program), debt - repaid.units)
}

// Arrears payments come off the arrears, and any beyond them are the excess.
spec fn credits_arrears(account: Account, settled: [Settlement]) -> Bool {
  paid_out = listed(settled, :arrears_payment, account.program)
  account.arrears_paid.units == min(paid_out, account.arrears.units)
    and account.arrears_excess.units == paid_out - account.arrears_paid.units
}

// The part of a debt that has been repaid or written off, in cents.
spec fn cleared(account: Account) -> Int { account.repaid.units + account.waived.written_off.units }

// What the household owes a program once the offsets have been made, in cents.
spec fn owed_after_offsets(account: Account) -> Int {
  account.overpaid.units
    - account.waived.agency_delay.units
    - cleared(account)
    - account.offset.units
}

// A debt is waived as small if, and only if, all that's left of it is within the program's limit,
// together with what has been cleared.
spec fn waives_small_balance(account: Account, waive_up_to: Map<Text, Amount>) -> Bool {
  owed = owed_after_offsets(account)
  limit = waive_up_to.get(account.program) else 0
  account.waived.small_balance.units
    == if owed + cleared(account) <= limit.units { owed } else { 0 }
}

// No arrears are paid out while a debt that they may repay is still owed.
spec fn offsets_all_it_may(accounts: [Account], sharing: [Sharing]) -> Bool {
  every from in accounts {
    every to in accounts {
      if is_permitted(sharing, :program(from.program), to.program) {
        from.arrears_payable == 0 or owed_after_offsets(to) == 0
      }
    }
  }
}

// `debts` has what each account leaves for the months of recovery.
spec fn are_to_recover(debts: Debts, accounts: [Account]) -> Bool {
  every account in accounts {
    balance(debts, account.program) == account.scheduled + account.waived.unrecoverable
  }
}

spec fn Case.was_reported_in_time(self) -> Bool {
  @changes.all(
    change => days_between(change.happened, change.reported) <= @blame.report_within_days
  )
}

// The household isn't in the clear over the change in some month that's reviewed.
spec fn Case.blames(self, change: Change) -> Bool {
  any month, _ in @payments {
    not @blame.excuses(change, assessed_on(month, @assessment_day))
  }
}

spec fn Case.record(self) -> Record { Record { starting_facts: @facts, changes: @changes } }

spec fn Case.plan(self) -> Plan {
  forecast = Forecast { programs: @programs, record: @record(), assessment_day: @assessment_day }
  Plan { terms: @recovery, forecast }
}

// No month of recovery had room for another cent from any source that may repay `program`.
spec fn is_unrecoverable(program: Text, schedule: [Installment], case: Case) -> Bool {
  every source: Source {
    every month: YearMonth {
      if is_permitted(case.sharing, source, program)
          and case.recovery.first_month <= month <= case.recovery.last_month {
        case.plan().has_no_room(schedule, month, source)
      }
    }
  }
}

pub fn review(case: Case) -> Review fails Problem {
  // Each payment has exactly one line, and each program has exactly one account.
  claim if succeeds { ledger.covers(result.lines, case.payments) }
  claim if succeeds { ledger.has_no_repeats(result.lines) }
  claim if succeeds {
    result.accounts.map(account => account.program) == case.programs.map(program => program.name)
  }

  claim if succeeds {
    programs.are_distinct(result.accounts.map(account => account.program))
  }

  claim if succeeds {
    every account in result.accounts { settles_overpayments(result, account) }
  }

  claim if succeeds {
    every account in result.accounts { settles_arrears(result, account) }
  }

  // What has been settled is credited, and no entry is left without an account.
  claim if succeeds {
    every account in result.accounts { credits_debt(result, account, case.settled) }
  }

  claim if succeeds {
    every account in result.accounts { credits_arrears(account, case.settled) }
  }

  claim if succeeds {
    every entry in case.settled { programs.is_program(case.programs, entry.program) }
  }

  // Every cent that the household repaid is credited or refunded, exactly once.
  claim if succeeds {
    every account in result.accounts {
      account.repaid.units + account.refund_due.units == net_repaid(case.settled, account.program)
    }
  }

  // Once the refund is paid and the review is carried out, the household has lost no more to a
  // program than it's blamed for.
  claim if succeeds {
    every account in result.accounts {
      kept = net_repaid(case.settled, account.program) - account.refund_due.units
      kept + recovered(result, account.program) <= blamed(result, account.program)
    }
  }

  // Nothing is recovered that has been repaid or given up already.
  claim if succeeds {
    every program: Text {
      gone = net_repaid(case.settled, program) + listed(case.settled, :write_off, program)
      recovered(result, program) <= max(blamed(result, program) - gone, 0)
    }
  }

  // A line's awards follow from the case's formulas and changes.
  claim if succeeds {
    every line in result.lines {
      ledger.is_recalculated(line, case.programs, case.record(), case.blame, case.assessment_day)
    }
  }

  // Nothing is blamed on the household in a month when it's in the clear over every change.
  claim if succeeds {
    every line in result.lines {
      ledger.blames_fairly(line, case.changes, case.blame, case.assessment_day)
    }
  }

  // Only what's blamed on late reporting is recovered.
  claim if succeeds {
    every program: Text { recovered(result, program) <= blamed(result, program) }
  }

  // A household that reported everything in time pays nothing back, and gets back all that it
  // repaid.
  claim if succeeds and case.was_reported_in_time() {
    every program: Text { recovered(result, program) == 0 }
  }

  claim if succeeds and case.was_reported_in_time() {
    every account in result.accounts {
      account.refund_due.units == net_repaid(case.settled, account.program)
    }
  }

  // No more is withheld under any name than its lines were underpaid.
  claim if succeeds {
    every program: Text {
      taken_from(result.offsets, :program(program))
        <= sum_for(result.lines, program, line => max(line.due - line.paid, 0))
    }
  }

  // Money crosses between programs only where the case allows it.
  claim if succeeds {
    every offset in result.offsets {
      offset.from is :program(_) and is_permitted(case.sharing, offset.from, offset.to)
    }
  }

  claim if succeeds {
    every installment in result.schedule {
      every deduction in installment.deductions {
        is_permitted(case.sharing, deduction.from, deduction.to)
      }
    }
  }

  // A debt that's the household's fault isn't waived without a reason.
  claim if succeeds { offsets_all_it_may(result.accounts, case.sharing) }
  claim if succeeds {
    every account in result.accounts { waives_small_balance(account, case.waive_up_to) }
  }

  claim if succeeds {
    every account in result.accounts {
      if account.waived.unrecoverable > 0 {
        is_unrecoverable(account.program, result.schedule, case)
      }
    }
  }

  // No month has two installments, and none is a month that has been paid already.
  claim if succeeds { recovery.is_on_time(result.schedule, case.recovery) }
  claim if succeeds {
    every installment in result.schedule {
      every month, _ in case.payments { month < installment.month }
    }
  }

  // Nor is one a month that has a repayment, so no month's room is taken twice.
  claim if succeeds {
    every installment in result.schedule {
      every entry in case.settled {
        if entry.kind is :repayment { entry.month < installment.month }
      }
    }
  }

  // Nor is one before the month in which a change that the household is blamed for was reported.
  claim if succeeds {
    every installment in result.schedule {
      every change in case.changes {
        if case.blames(change) { change.reported.year_month() <= installment.month }
      }
    }
  }

  // On every day, and on either set of awards, the minimum is kept and no award passes its cap.
  claim if succeeds {
    every installment in result.schedule { case.plan().allows(installment) }
  }

  // The income that keeps that minimum is the awards and the other income, so none counts twice.
  claim if succeeds {
    programs.ignores_awards(case.recovery.other_income, case.programs)
  }

  // Direct payments pass their cap only to clear the last of a debt, and that's done wherever the
  // minimum allows.
  claim if succeeds {
    any debts: Debts {
      are_to_recover(debts, result.accounts) and case.plan().clears_all(result.schedule, debts)
    }
  }

  // Whatever is cleared, the schedule never takes a cent more than is owed.
  claim if succeeds {
    every account in result.accounts {
      scheduled_for(result.schedule, account.program) <= owed_after_offsets(account)
    }
  }

  // An installment never shows more income above the minimum than the household may really have.
  claim if succeeds {
    every installment in result.schedule { case.plan().is_shown_at_its_lowest(installment) }
  }

  rulebook = Rulebook.new(case.programs, case.facts)
  history = History.new(case.facts, case.changes)
  names = case.programs.map(program => program.name)
  routes = transfers.permitted_routes(names, case.sharing)
  check_waiver_limits(case.waive_up_to, rulebook)
  check_recovery_follows_payments(case)
  check_recovery_follows_reports(case)
  settlements.check(case.settled, rulebook, case.recovery.first_month)

  // 1 and 2. Recalculate each award, and assign its difference from the payment.
  lines = ledger.recalculate(rulebook, history, case.payments, case.blame, case.assessment_day)
  totals = ledger.totals(lines)

  // A household that reported in time is blamed in no line, and so has no debt to credit.
  prove if case.was_reported_in_time() {
    every line in lines { line.late_reporting == 0 }
  }

  prove if case.was_reported_in_time() {
    every program: Text { balance(totals.blamed_on_household, program) == 0 }
  }

  // Each step from here on takes its part out of these two, and leaves the rest for the next.
  var debts = copy totals.blamed_on_household, arrears = copy totals.underpaid

  // 3. Credit what has been settled.
  credits = settlements.credit(case.settled, edit debts, edit arrears)

  // 4. Offset the arrears against the debts.
  offsets = withhold(routes, edit debts, edit arrears)

  // 5. Schedule the debts that aren't small.
  small_balances = waive_small_balances(edit debts, case.waive_up_to, credits)
  to_schedule = debts
  schedule =
    recovery.schedule(case.recovery, rulebook, history, case.assessment_day, routes, edit debts)

  prove every program in names {
    if balance(debts, program) > 0 { is_unrecoverable(program, schedule, case) }
  }

  accounts = names.map(program => Account {
    program,
    overpaid: balance(totals.overpaid, program),
    repaid: balance(credits.repaid, program),
    offset: balance(offsets.repaid, program),
    scheduled: balance(to_schedule, program) - balance(debts, program),
    waived: Waived {
      agency_delay: balance(totals.blamed_on_agency, program),
      small_balance: balance(small_balances, program),
      unrecoverable: balance(debts, program),
      written_off: balance(credits.written_off, program),
    },
    refund_due: balance(credits.refund_due, program),
    arrears: balance(totals.underpaid, program),
    arrears_paid: balance(credits.arrears_paid, program),
    arrears_withheld: balance(offsets.withheld, program),
    arrears_payable: balance(arrears, program),
    arrears_excess: balance(credits.arrears_excess, program),
  })

  prove are_to_recover(to_schedule, accounts)

  Review { lines, accounts, offsets: offsets.transfers, schedule }
}

fn check_waiver_limits(waive_up_to: Balances, rulebook: Rulebook) {
  for program, _ in waive_up_to {
    if not rulebook.has_program(program) { fail Problem.unknown_program(program) }
  }
}

// A payment that has been made can't have anything deducted from it.
fn check_recovery_follows_payments(case: Case) {
  claim if succeeds {
    every month, _ in case.payments { month < case.recovery.first_month }
  }

  for month, _ in case.payments {
    if month >= case.recovery.first_month { fail Problem.recovery_in_paid_month(month) }
  }
}

// Until a late change was reported, the agency knew of no debt to recover. The refusal names the
// latest report, so that `first_month` has to be moved only once.
fn check_recovery_follows_reports(case: Case) {
  proved require every month, _ in case.payments { month < case.recovery.first_month }
  proved require case.changes.all(change => change.is_in_order())

  claim fails == any change in case.changes {
    case.blames(change) and case.recovery.first_month < change.reported.year_month()
  }

  // Such a report is after every payment, so blame that began for one lasts until the last.
  last_paid = case.payments.keys().max() else return
  day = assessed_on(last_paid, case.assessment_day)
  unreported = case.changes.filter(change => {
    case.recovery.first_month < change.reported.year_month()
      and case.blame.blames_household(change, day)
  })

  if unreported.max_by(change => change.reported) is some(latest) {
    fail Problem.recovery_before_report(latest.fact, latest.reported)
  }
}

// Takes each small debt out of `debts`, and returns those.
fn waive_small_balances(edit debts: Debts, waive_up_to: Balances, credits: Credits) -> Balances {
  claim every program: Text {
    owed = balance(old debts, program)
    credited = balance(credits.repaid, program) + balance(credits.written_off, program)
    is_small = owed + credited <= balance(waive_up_to, program)
    balance(result, program) == (if is_small { owed } else { 0 })
      and balance(debts, program) == (if is_small { 0 } else { owed })
  }

  // What has been settled counts toward the limit, so paying a debt down doesn't make it small.
  limits = less(less(waive_up_to, credits.repaid), credits.written_off)
  before = debts
  debts.retain((program, owed) => owed > balance(limits, program))
  less(before, debts)
}
