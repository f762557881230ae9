// What has been settled since an earlier review. Sums count by program, whatever their months.
import json { Json }
import time { YearMonth }
import ./balances { Balances, balance, less, total_by_program }
import ./money { Amount }
import ./problem { Problem }
import ./programs { Rulebook, is_program }
import ./transfers { Debts }

// Offsets move no money, so they aren't among these. Each review works them out afresh.
pub type Kind =
  | repayment        // a deduction from any award, or a direct payment, that repaid the program
  | refund           // repayments that the program gave back
  | arrears_payment  // arrears that the program paid out
  | write_off        // household debt that the program gave up for good

pub data Settlement { month: YearMonth, kind: Kind, program: Text, amount: Amount }

pub Settlement is Json

// Adds up one program's entries of one kind, in cents.
pub spec fn listed(settled: [Settlement], kind: Kind, program: Text) -> Int {
  settled.sum(entry => if entry.kind == kind and entry.program == program {
    entry.amount.units
  } else {
    0
  })
}

// One program's repayments less its refunds, in cents.
pub spec fn net_repaid(settled: [Settlement], program: Text) -> Int {
  listed(settled, :repayment, program) - listed(settled, :refund, program)
}

pub fn check(settled: [Settlement], rulebook: Rulebook, first_month: YearMonth) {
  claim if succeeds {
    every entry in settled {
      is_program(rulebook.programs, entry.program)
        and (entry.kind != :repayment or entry.month < first_month)
    }
  }

  for entry in settled {
    if not rulebook.has_program(entry.program) { fail Problem.unknown_program(entry.program) }

    // The schedule could take that month's room a second time.
    if entry.kind is :repayment and entry.month >= first_month {
      fail Problem.repayment_during_recovery(entry.month)
    }
  }
}

// What the settled entries count for, by program. A write-off beyond the debt counts for nothing.
pub data Credits {
  repaid: Balances,
  refund_due: Balances,  // repayments beyond the debt
  written_off: Balances,
  arrears_paid: Balances,
  arrears_excess: Balances,  // arrears payments beyond the arrears
}

// Takes the repayments and then the write-offs off `debts`, and the arrears payments off `arrears`.
pub fn credit(settled: [Settlement], edit debts: Debts, edit arrears: Balances) -> Credits {
  claim if succeeds {
    every program: Text {
      owed = balance(old debts, program).units
      repaid = balance(result.repaid, program).units
      written_off = balance(result.written_off, program).units
      repaid == min(net_repaid(settled, program), owed)
        and balance(result.refund_due, program).units == net_repaid(settled, program) - repaid
        and written_off == min(listed(settled, :write_off, program), owed - repaid)
        and balance(debts, program).units == owed - repaid - written_off
    }
  }

  claim if succeeds {
    every program: Text {
      unpaid = balance(old arrears, program).units
      paid_out = listed(settled, :arrears_payment, program)
      paid = balance(result.arrears_paid, program).units
      paid == min(paid_out, unpaid)
        and balance(result.arrears_excess, program).units == paid_out - paid
        and balance(arrears, program).units == unpaid - paid
    }
  }

  (repaid, refund_due) = take_off(edit debts, net_repayments(settled))
  (written_off, _) = take_off(edit debts, totals(settled, :write_off))
  (arrears_paid, arrears_excess) = take_off(edit arrears, totals(settled, :arrears_payment))
  Credits { repaid, refund_due, written_off, arrears_paid, arrears_excess }
}

// Takes each sum off its balance. Returns the parts that fitted, and the parts beyond that.
fn take_off(edit balances: Balances, sums: Balances) -> (Balances, Balances) {
  claim every program: Text {
    part = min(balance(old balances, program), balance(sums, program))
    balance(result.0, program) == part
      and balance(result.1, program) == balance(sums, program) - part
      and balance(balances, program) == balance(old balances, program) - part
  }

  var fitted = Balances(), beyond = Balances()
  for program, sum in sums {
    edit left = balances.get_or_insert(program, 0)
    amount = min(left, sum)
    left -= amount
    fitted[program] = amount
    if amount < sum { beyond[program] = sum - amount }
  }

  (fitted, beyond)
}

fn totals(settled: [Settlement], kind: Kind) -> Balances {
  claim if succeeds {
    every program: Text {
      balance(result, program).units == listed(settled, kind, program)
    }
  }

  total_by_program(
    settled,
    entry => entry.program,
    entry => if entry.kind == kind { entry.amount } else { none },
  )
}

// Returns each program's repayments less its refunds.
fn net_repayments(settled: [Settlement]) -> Balances {
  claim if succeeds {
    every program: Text {
      balance(result, program).units == net_repaid(settled, program)
    }
  }

  (repayments, refunds) = (totals(settled, :repayment), totals(settled, :refund))
  for program, refunded in refunds {
    if refunded > balance(repayments, program) { fail Problem.refunds_exceed_repayments(program) }
  }

  less(repayments, refunds)
}
