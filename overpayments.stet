// The library's entry point: `review` takes a Case and returns a Review.
pub module

part src/promises

import json { Json }
import time { YearMonth, days_between }
import ./src/balances { Balances, balance }
import ./src/forecast { Forecast }
import ./src/household { History, Record }
import ./src/ledger { assessed_on, sum_for }
import ./src/money
import ./src/offsets { withhold }
import ./src/problem
import ./src/programs { Rulebook }
import ./src/recovery { Plan, scheduled_for }
import ./src/settlements { Credits, listed, net_repaid }
import ./src/transfers { Debts, is_permitted, repaid_to, taken_from }

// The parts of a Case.
pub type Program = programs.Program
pub type AssessmentDay = ledger.AssessmentDay
pub type BlameRules = household.BlameRules
pub type Days = household.Days
pub type Sharing = transfers.Sharing
pub type Terms = recovery.Terms
pub type Fact = programs.Fact
pub type Facts = programs.Facts
pub type Change = household.Change
pub type Payments = ledger.Payments
pub type Settlement = settlements.Settlement
pub type SettlementKind = settlements.Kind

// The parts of a Review, and the reasons why there may be none.
pub type Line = ledger.Line
pub type Transfer = transfers.Transfer
pub type Source = transfers.Source
pub type Installment = recovery.Installment
pub type Problem = problem.Problem

pub type Money = money.Money
pub type Amount = money.Amount

// All that a caseworker supplies.
pub data Case {
  programs: List<Program>,
  assessment_day: AssessmentDay = 1,
  blame: BlameRules,
  sharing: List<Sharing> = [],
  waive_up_to: Map<Text, Amount> = Map(),  // by program: a debt this small isn't worth scheduling
  recovery: Terms,
  facts: Facts,  // the household before any of the changes
  changes: List<Change>,
  payments: Payments,  // the awards before any deductions
  settled: List<Settlement> = [],
}

pub data Review {
  lines: List<Line>,
  accounts: List<Account>,  // one for each program, in the case's order
  offsets: List<Transfer>,  // arrears that are kept back to repay an overpayment
  schedule: List<Installment>,
}

// What became of one program's overpayments and arrears. The figures that come from `settled` have
// defaults, so a review that was saved without them can still be read.
pub data Account {
  program: Text,
  overpaid: Amount,
  repaid: Amount = 0,
  offset: Amount,
  scheduled: Amount,
  waived: Waived,
  refund_due: Amount = 0,  // repayments beyond what the household is blamed for
  arrears: Amount,
  arrears_paid: Amount = 0,
  arrears_withheld: Amount,
  arrears_payable: Amount,
  arrears_excess: Amount = 0,  // paid beyond the arrears by the agency's error, and never recovered
}

pub data Waived {
  agency_delay: Amount,
  small_balance: Amount,
  unrecoverable: Amount,  // still owed after the last month of recovery
  written_off: Amount = 0,
}

pub Case is Json
pub Review is Json

pub fn review(case: Case) -> Review fails Problem {
  // The headings are those of "What's proved" in README.md. src/promises.stet has the details.

  // Awards
  claim if succeeds { ledger.covers(result.lines, case.payments) }
  claim if succeeds { ledger.has_no_repeats(result.lines) }
  claim if succeeds { has_one_account_per_program(result, case) }
  claim if succeeds { recalculates_every_line(result, case) }

  // Blame
  claim if succeeds { blames_every_line_fairly(result, case) }
  claim if succeeds { recovers_only_what_is_blamed(result) }
  claim if succeeds and case.was_reported_in_time() { recovers_nothing(result) }
  claim if succeeds and case.was_reported_in_time() { refunds_everything(result, case.settled) }

  // What has been settled
  claim if succeeds { has_a_program_for_every_entry(case) }
  claim if succeeds { credits_debts(result, case.settled) }
  claim if succeeds { credits_arrears(result, case.settled) }
  claim if succeeds { credits_or_refunds_every_cent(result, case.settled) }
  claim if succeeds { keeps_only_what_is_blamed(result, case.settled) }
  claim if succeeds { recovers_nothing_twice(result, case.settled) }

  // Recovery
  claim if succeeds { offsets_only_arrears(result) }
  claim if succeeds { shares_only_as_permitted(result, case.sharing) }
  claim if succeeds { recovery.is_on_time(result.schedule, case.recovery) }
  claim if succeeds { starts_after_payments(result.schedule, case) }
  claim if succeeds { starts_after_repayments(result.schedule, case) }
  claim if succeeds { waits_for_blamed_reports(result.schedule, case) }
  claim if succeeds { keeps_minimum_and_award_caps(result.schedule, case) }
  claim if succeeds {
    programs.ignores_awards(case.recovery.other_income, case.programs)
  }

  claim if succeeds { keeps_direct_cap_and_clears(result, case) }
  claim if succeeds { shows_lowest_readings(result.schedule, case) }

  // Accounts
  claim if succeeds { settles_overpayments(result) }
  claim if succeeds { settles_arrears(result) }
  claim if succeeds { offsets_all_it_may(result.accounts, case.sharing) }
  claim if succeeds { waives_small_balances(result.accounts, case.waive_up_to) }
  claim if succeeds { recovers_all_it_can(result, case) }

  rulebook = Rulebook.new(case.programs, case.facts)
  history = History.new(case.facts, case.changes)
  names = case.programs.map(program => program.name)
  routes = transfers.permitted_routes(names, case.sharing)
  check_waiver_limits(case.waive_up_to, rulebook)
  check_recovery_follows_payments(case)
  check_recovery_follows_reports(case)
  settlements.check(case.settled, rulebook, case.recovery.first_month)

  // 1 and 2. Recalculate each award, and assign its difference from the payment.
  lines = ledger.recalculate(rulebook, history, case.payments, case.blame, case.assessment_day)
  totals = ledger.totals(lines)

  // A household that reported in time is blamed in no line, and so has no debt to credit.
  prove if case.was_reported_in_time() {
    every line in lines { line.late_reporting == 0 }
  }

  prove if case.was_reported_in_time() {
    every program: Text { balance(totals.blamed_on_household, program) == 0 }
  }

  // Each step from here on takes its part out of these two, and leaves the rest for the next.
  var debts = take totals.blamed_on_household, arrears = copy totals.underpaid

  // 3. Credit what has been settled.
  credits = settlements.credit(case.settled, edit debts, edit arrears)

  // 4. Offset the arrears against the debts.
  offsets = withhold(routes, edit debts, edit arrears)

  // 5. Schedule the debts that aren't small.
  small_balances = waive_small_balances(edit debts, case.waive_up_to, credits)
  to_schedule = debts
  schedule =
    recovery.schedule(case.recovery, rulebook, history, case.assessment_day, routes, edit debts)

  prove every program in names {
    if balance(debts, program) > 0 { is_unrecoverable(program, schedule, case) }
  }

  accounts = names.map(program => Account {
    program,
    overpaid: balance(totals.overpaid, program),
    repaid: balance(credits.repaid, program),
    offset: balance(offsets.repaid, program),
    scheduled: balance(to_schedule, program) - balance(debts, program),
    waived: Waived {
      agency_delay: balance(totals.blamed_on_agency, program),
      small_balance: balance(small_balances, program),
      unrecoverable: balance(debts, program),
      written_off: balance(credits.written_off, program),
    },
    refund_due: balance(credits.refund_due, program),
    arrears: balance(totals.underpaid, program),
    arrears_paid: balance(credits.arrears_paid, program),
    arrears_withheld: balance(offsets.withheld, program),
    arrears_payable: balance(arrears, program),
    arrears_excess: balance(credits.arrears_excess, program),
  })

  prove are_to_recover(to_schedule, accounts)

  Review { lines, accounts, offsets: offsets.transfers, schedule }
}

fn check_waiver_limits(waive_up_to: Balances, rulebook: Rulebook) {
  for program, _ in waive_up_to {
    if not rulebook.has_program(program) { fail Problem.unknown_program(program) }
  }
}

// A payment that has been made can't have anything deducted from it.
fn check_recovery_follows_payments(case: Case) {
  claim if succeeds {
    every month, _ in case.payments { month < case.recovery.first_month }
  }

  for month, _ in case.payments {
    if month >= case.recovery.first_month { fail Problem.recovery_in_paid_month(month) }
  }
}

// Until a late change was reported, the agency knew of no debt to recover. The refusal names the
// latest report, so that `first_month` has to be moved only once.
fn check_recovery_follows_reports(case: Case) {
  proved require every month, _ in case.payments { month < case.recovery.first_month }
  proved require case.changes.all(change => change.is_in_order())

  claim fails == any change in case.changes {
    case.blames(change) and case.recovery.first_month < change.reported.year_month()
  }

  // Such a report is after every payment, so blame that began for one lasts until the last.
  last_paid = case.payments.keys().max() else return
  day = assessed_on(last_paid, case.assessment_day)
  unreported = case.changes.filter(change => {
    case.recovery.first_month < change.reported.year_month()
      and case.blame.blames_household(change, day)
  })

  if unreported.max_by(change => change.reported) is some(latest) {
    fail Problem.recovery_before_report(latest.fact, latest.reported)
  }
}

// Takes each small debt out of `debts`, and returns those.
fn waive_small_balances(edit debts: Debts, waive_up_to: Balances, credits: Credits) -> Balances {
  claim every program: Text {
    owed = balance(old debts, program)
    credited = balance(credits.repaid, program) + balance(credits.written_off, program)
    is_small = owed + credited <= balance(waive_up_to, program)
    balance(result, program) == (if is_small { owed } else { 0 })
      and balance(debts, program) == (if is_small { 0 } else { owed })
  }

  var waived = Balances()
  for program, limit in waive_up_to {
    owed = balance(debts, program)
    if owed == 0 { continue }

    // What has been settled counts toward the limit, so paying a debt down doesn't make it small.
    credited = balance(credits.repaid, program) + balance(credits.written_off, program)
    if owed > limit - credited { continue }
    waived[program] = owed
    debts[program] = 0
  }

  waived
}
