// The library's entry point: `review` takes a Case and returns a Review.
import json { Json }
import ./household { BlameRules, Change, History }
import ./ledger { AssessmentDay, Line, Payments }
import ./money { Amount }
import ./problem { Problem }
import ./programs { Facts, Program, Rulebook }
import ./recovery { Installment, Terms }
import ./transfers { Debts, Funds, Sharing, Transfer, balance }

// All that a caseworker supplies.
pub data Case {
  programs: List<Program>,
  assessment_day: AssessmentDay = 1,
  blame: BlameRules,
  sharing: List<Sharing> = [],
  waive_up_to: Map<Text, Amount> = Map(),  // by program: a debt this small isn't worth scheduling
  recovery: Terms,
  facts: Facts,  // the household before any of the changes
  changes: List<Change>,
  payments: Payments,
}

pub data Review {
  lines: List<Line>,
  accounts: List<Account>,  // one for each program, in the case's order
  offsets: List<Transfer>,  // arrears that are kept back to repay an overpayment
  schedule: List<Installment>,
}

// What became of one program's overpayments and arrears.
pub data Account {
  program: Text,
  overpaid: Amount,
  offset: Amount,
  scheduled: Amount,
  waived: Waived,
  arrears: Amount,
  arrears_withheld: Amount,
  arrears_payable: Amount,
}

pub data Waived {
  agency_delay: Amount,
  small_balance: Amount,
  unrecoverable: Amount,  // still owed after the last month of recovery
}

pub Case is Json
pub Review is Json

pub fn review(case: Case) -> Review fails Problem {
  rulebook = Rulebook.new(case.programs, case.facts)
  history = History.new(case.facts, case.changes)
  names = case.programs.map(program => program.name)
  routes = transfers.permitted_routes(names, case.sharing)
  check_terms(case, rulebook)

  lines = ledger.recalculate(rulebook, history, case.payments, case.blame, case.assessment_day)
  overpaid = total_by_program(lines, line => line.overpaid())
  blamed_on_agency = total_by_program(lines, line => line.overpaid_by_agency())
  recoverable = total_by_program(lines, line => line.recoverable())
  arrears = total_by_program(lines, line => line.underpaid())

  var payable = as_funds(arrears), after_offsets = recoverable
  all_arrears = money.total(arrears.values()) else fail Problem.totals_too_large
  offsets = transfers.collect(routes, edit payable, edit after_offsets, limit: all_arrears)

  to_schedule = without_small_balances(after_offsets, case.waive_up_to)
  var unrecovered = copy to_schedule
  schedule = recovery.schedule(
    case.recovery,
    rulebook,
    history,
    case.assessment_day,
    routes,
    edit unrecovered,
  )

  accounts = names.map(program => Account {
    program,
    overpaid: balance(overpaid, program),
    offset: balance(recoverable, program) - balance(after_offsets, program),
    scheduled: balance(to_schedule, program) - balance(unrecovered, program),
    waived: Waived {
      agency_delay: balance(blamed_on_agency, program),
      small_balance: balance(after_offsets, program) - balance(to_schedule, program),
      unrecoverable: balance(unrecovered, program),
    },
    arrears: balance(arrears, program),
    arrears_withheld: balance(arrears, program) - balance(payable, :program(program)),
    arrears_payable: balance(payable, :program(program)),
  })

  Review { lines, accounts, offsets, schedule }
}

fn check_terms(case: Case, rulebook: Rulebook) {
  for program, _ in case.waive_up_to {
    if not rulebook.has_program(program) { fail Problem.unknown_program(program) }
  }

  // A payment that has been made can't have anything deducted from it.
  for month, _ in case.payments {
    if month >= case.recovery.first_month { fail Problem.recovery_in_paid_month(month) }
  }
}

fn total_by_program(lines: [Line], amount_of: fn(Line) -> Amount) -> Map<Text, Amount> {
  var totals = Map<Text, Amount>()
  for line in lines {
    totals[line.program] =
      balance(totals, line.program).checked_add(amount_of(line)) else fail Problem.totals_too_large
  }

  totals
}

fn as_funds(arrears: Map<Text, Amount>) -> Funds {
  var funds = Funds()
  for program, amount in arrears { funds[:program(program)] = amount }
  funds
}

fn without_small_balances(take debts: Debts, waive_up_to: Map<Text, Amount>) -> Debts {
  debts.retain((program, owed) => owed > balance(waive_up_to, program))
  debts
}
