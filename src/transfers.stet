// Moves money to debts along the routes that the rules permit. Offsets and monthly deductions both
// go through here.
import json { Json }
import ./balances { Balances, balance }
import ./money { Amount }
import ./problem { Problem }

// Permission for the arrears and awards of `from` to repay an overpayment of `to`. It's one way.
pub data Sharing { from: Text, to: Text }

// `direct` is a payment out of the household's own pocket.
pub type Source = program(Text) | direct

pub data Route { from: Source, to: Text }
pub data Transfer { from: Source, to: Text, amount: Amount }

pub Sharing is Json
pub Transfer is Json

// What the household still owes each program, and how much each source can still give.
pub type Debts = Balances
pub type Funds = Map<Source, Amount>

pub spec fn is_permitted(sharing: [Sharing], from: Source, to: Text) -> Bool {
  match from {
    :program(name) => name == to or any pair in sharing { pair.from == name and pair.to == to }
    :direct => true
  }
}

// These two are in cents.
pub spec fn repaid_to(transfers: [Transfer], program: Text) -> Int {
  transfers.sum(transfer => if transfer.to == program { transfer.amount.units } else { 0 })
}

pub spec fn taken_from(transfers: [Transfer], source: Source) -> Int {
  transfers.sum(transfer => if transfer.from == source { transfer.amount.units } else { 0 })
}

// Gives each source the lower of its two balances.
pub fn lower_of(funds: Funds, others: Funds) -> Funds {
  claim every source: Source {
    balance(result, source) == min(balance(funds, source), balance(others, source))
  }

  var lower = Funds()
  for source, amount in funds { lower[source] = min(amount, balance(others, source)) }
  lower
}

// Each debt that has a route has one from the household's pocket.
pub spec fn are_payable_directly(routes: [Route]) -> Bool {
  every route in routes { routes.has(Route { from: :direct, to: route.to }) }
}

// Lists the routes in the order that they're tried: each program's own money, then the sharing as
// it's listed, and last the household's pocket.
pub fn permitted_routes(programs: [Text], sharing: [Sharing]) -> List<Route> {
  claim if succeeds {
    every route in result { is_permitted(sharing, route.from, route.to) }
  }

  claim if succeeds {
    every from: Source {
      every to in programs {
        if is_permitted(sharing, from, to) { result.has(Route { from, to }) }
      }
    }
  }

  claim if succeeds { are_payable_directly(result) }

  known = Set.of(programs)
  for pair in sharing {
    if not known.has(pair.from) { fail Problem.unknown_program(pair.from) }
    if not known.has(pair.to) { fail Problem.unknown_program(pair.to) }
  }

  programs.map(name => Route { from: :program(name), to: name })
    + sharing.map(pair => Route { from: :program(pair.from), to: pair.to })
    + programs.map(name => Route { from: :direct, to: name })
}

// Moves as much as it can along each route in turn, and at most `limit` in all.
pub fn collect(
  routes: [Route],
  edit funds: Funds,
  edit debts: Debts,
  limit: Amount,
) -> List<Transfer> {
  claim every transfer in result {
    transfer.amount > 0 and routes.has(Route { from: transfer.from, to: transfer.to })
  }

  claim result.sum(transfer => transfer.amount) <= limit

  // No cent appears or disappears.
  claim every program: Text {
    balance(debts, program).units + repaid_to(result, program) == balance(old debts, program).units
  }

  claim every source: Source {
    balance(funds, source).units + taken_from(result, source) == balance(old funds, source).units
  }

  claim funds.values().sum() + result.sum(transfer => transfer.amount) == (old funds).values().sum()
  claim every transfer in result { balance(old funds, transfer.from) > 0 }

  // It stops only when no route could carry more.
  claim result.sum(transfer => transfer.amount) == limit or every route in routes {
    balance(funds, route.from) == 0 or balance(debts, route.to) == 0
  }

  var transfers = List<Transfer>(), room = limit
  for route in routes {
    (available, owed) = (balance(funds, route.from), balance(debts, route.to))
    amount = min(room, min(available, owed))
    if amount == 0 { continue }
    funds[route.from] = available - amount
    debts[route.to] = owed - amount
    room -= amount
    transfers.push(Transfer { from: route.from, to: route.to, amount })
  }

  transfers
}
