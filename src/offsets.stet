// Withholds arrears to repay debts.
import ./balances { Balances, balance, less }
import ./money
import ./problem { Problem }
import ./transfers { Debts, Funds, Route, Transfer, collect, repaid_to, taken_from }

pub data Offsets {
  transfers: List<Transfer>,
  repaid: Balances,    // by the program whose debt it was
  withheld: Balances,  // by the program whose arrears they were
}

// Repays what it can of `debts` out of `arrears`, and leaves the rest of each there.
pub fn withhold(routes: [Route], edit debts: Debts, edit arrears: Balances) -> Offsets {
  // No cent appears or disappears.
  claim if succeeds {
    every program: Text {
      paid = balance(result.repaid, program)
      paid.units == repaid_to(result.transfers, program)
        and balance(debts, program) + paid == balance(old debts, program)
    }
  }

  claim if succeeds {
    every program: Text {
      taken = balance(result.withheld, program)
      taken.units == taken_from(result.transfers, :program(program))
        and balance(arrears, program) + taken == balance(old arrears, program)
    }
  }

  claim if succeeds {
    every transfer in result.transfers {
      transfer.from is :program(_) and routes.has(Route { from: transfer.from, to: transfer.to })
    }
  }

  // It stops only when no route could carry more.
  claim if succeeds {
    every route in routes {
      if route.from is :program(name) {
        balance(arrears, name) == 0 or balance(debts, route.to) == 0
      }
    }
  }

  // This limit never cuts the offsets short, since it's only reached when no arrears are left.
  limit = money.total(arrears.values()) else fail Problem.totals_too_large
  var funds = as_funds(arrears)
  transfers = collect(routes, edit funds, edit debts, limit)

  var repaid = Balances(), withheld = Balances()
  for at, transfer in transfers {
    invariant every program: Text {
      balance(repaid, program).units == repaid_to(transfers[..at], program)
        and balance(withheld, program).units == taken_from(transfers[..at], :program(program))
    }

    :program(source) = transfer.from else panic("only programs have arrears")
    repaid.get_or_insert(transfer.to, 0) += transfer.amount
    withheld.get_or_insert(source, 0) += transfer.amount
  }

  arrears = less(arrears, withheld)
  Offsets { transfers, repaid, withheld }
}

fn as_funds(arrears: Balances) -> Funds {
  claim every program: Text {
    balance(result, :program(program)) == balance(arrears, program)
  }

  claim balance(result, :direct) == 0
  claim result.values().sum() == arrears.values().sum()

  var funds = Funds()
  for program, amount in arrears { funds[:program(program)] = amount }
  funds
}
