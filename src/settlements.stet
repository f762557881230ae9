// What has been settled since an earlier review. Sums count by program, whatever their months.
import json { Json }
import time { YearMonth }
import ./balances { Balances, balance, less, total_by_program }
import ./money { Amount }
import ./problem { Problem }
import ./programs { Rulebook, is_program }

// Offsets move no money, so they aren't among these. Each review works them out afresh.
pub type Kind =
  | repayment        // a deduction from any award, or a direct payment, that repaid the program
  | refund           // repayments that the program gave back
  | arrears_payment  // arrears that the program paid out
  | write_off        // household debt that the program gave up for good

pub data Settlement { month: YearMonth, kind: Kind, program: Text, amount: Amount }

pub Settlement is Json

// Adds up one program's entries of one kind, in cents.
pub spec fn listed(settled: [Settlement], kind: Kind, program: Text) -> Int {
  settled.sum(entry => if entry.kind == kind and entry.program == program {
    entry.amount.units
  } else {
    0
  })
}

// One program's repayments less its refunds, in cents.
pub spec fn net_repaid(settled: [Settlement], program: Text) -> Int {
  listed(settled, :repayment, program) - listed(settled, :refund, program)
}

pub fn check(settled: [Settlement], rulebook: Rulebook, first_month: YearMonth) {
  claim if succeeds {
    every entry in settled {
      is_program(rulebook.programs, entry.program)
        and (entry.kind != :repayment or entry.month < first_month)
    }
  }

  for entry in settled {
    if not rulebook.has_program(entry.program) { fail Problem.unknown_program(entry.program) }

    // The schedule could take that month's room a second time.
    if entry.kind is :repayment and entry.month >= first_month {
      fail Problem.repayment_during_recovery(entry.month)
    }
  }
}

pub fn totals(settled: [Settlement], kind: Kind) -> Balances {
  claim if succeeds {
    every program: Text {
      balance(result, program).units == listed(settled, kind, program)
    }
  }

  total_by_program(
    settled,
    entry => entry.program,
    entry => if entry.kind == kind { entry.amount } else { none },
  )
}

// Returns each program's repayments less its refunds.
pub fn net_repayments(settled: [Settlement]) -> Balances {
  claim if succeeds {
    every program: Text {
      balance(result, program).units == net_repaid(settled, program)
    }
  }

  (repayments, refunds) = (totals(settled, :repayment), totals(settled, :refund))
  for program, refunded in refunds {
    if refunded > balance(repayments, program) { fail Problem.refunds_exceed_repayments(program) }
  }

  less(repayments, refunds)
}
