// Moves money to debts along the routes that the rules permit. Offsets and monthly deductions both
// go through here.
import json { Json }
import ./balances { Balances, balance }
import ./money { Amount }
import ./problem { Problem }

// Permission for the arrears and awards of `from` to repay an overpayment of `to`. It's one way.
pub data Sharing { from: Text, to: Text }

// `direct` is a payment out of the household's own pocket.
pub type Source = program(Text) | direct

pub data Route { from: Source, to: Text }
pub data Transfer { from: Source, to: Text, amount: Amount }

pub Sharing is Json
pub Transfer is Json

// What the household still owes each program, and how much each source can still give.
pub type Debts = Balances
pub type Funds = Map<Source, Amount>

pub spec fn is_permitted(sharing: [Sharing], from: Source, to: Text) -> Bool {
  match from {
    :program(name) => name == to or any pair in sharing { pair.from == name and pair.to == to }
    :direct => true
  }
}

// These three are in cents.
pub spec fn repaid_to(transfers: [Transfer], program: Text) -> Int {
  transfers.sum(transfer => if transfer.to == program { transfer.amount.units } else { 0 })
}

pub spec fn taken_from(transfers: [Transfer], source: Source) -> Int {
  transfers.sum(transfer => if transfer.from == source { transfer.amount.units } else { 0 })
}

pub spec fn paid_directly(transfers: [Transfer], program: Text) -> Int {
  transfers.sum(transfer => if transfer.from is :direct and transfer.to == program {
    transfer.amount.units
  } else {
    0
  })
}

// Gives each source the lower of its two balances.
pub fn lower_of(funds: Funds, others: Funds) -> Funds {
  claim every source: Source {
    balance(result, source) == min(balance(funds, source), balance(others, source))
  }

  var lower = Funds()
  for source, amount in funds { lower[source] = min(amount, balance(others, source)) }
  lower
}

// Each debt that has a route has one from the household's pocket.
pub spec fn are_payable_directly(routes: [Route]) -> Bool {
  every route in routes { routes.has(Route { from: :direct, to: route.to }) }
}

// Lists the routes in the order that they're tried: each program's own money, then the sharing as
// it's listed, and last the household's pocket.
pub fn permitted_routes(programs: [Text], sharing: [Sharing]) -> List<Route> {
  claim if succeeds {
    every route in result { is_permitted(sharing, route.from, route.to) }
  }

  claim if succeeds {
    every from: Source {
      every to in programs {
        if is_permitted(sharing, from, to) { result.has(Route { from, to }) }
      }
    }
  }

  claim if succeeds { are_payable_directly(result) }

  known = Set.of(programs)
  for pair in sharing {
    if not known.has(pair.from) { fail Problem.unknown_program(pair.from) }
    if not known.has(pair.to) { fail Problem.unknown_program(pair.to) }
  }

  programs.map(name => Route { from: :program(name), to: name })
    + sharing.map(pair => Route { from: :program(pair.from), to: pair.to })
    + programs.map(name => Route { from: :direct, to: name })
}

// Moves as much as it can along each route in turn, and at most `limit` in all.
pub fn collect(
  routes: [Route],
  edit funds: Funds,
  edit debts: Debts,
  limit: Amount,
) -> List<Transfer> {
  claim every transfer in result {
    transfer.amount > 0 and routes.has(Route { from: transfer.from, to: transfer.to })
  }

  claim result.sum(transfer => transfer.amount) <= limit

  // No cent appears or disappears.
  claim every program: Text {
    balance(debts, program).units + repaid_to(result, program) == balance(old debts, program).units
  }

  claim every source: Source {
    balance(funds, source).units + taken_from(result, source) == balance(old funds, source).units
  }

  claim funds.values().sum() + result.sum(transfer => transfer.amount) == (old funds).values().sum()
  claim every transfer in result { balance(old funds, transfer.from) > 0 }

  // It stops only when no route could carry more.
  claim result.sum(transfer => transfer.amount) == limit or every route in routes {
    balance(funds, route.from) == 0 or balance(debts, route.to) == 0
  }

  var transfers = List<Transfer>(), room = limit
  for route in routes {
    (available, owed) = (balance(funds, route.from), balance(debts, route.to))
    amount = min(room, min(available, owed))
    if amount == 0 { continue }
    funds[route.from] = available - amount
    debts[route.to] = owed - amount
    room -= amount
    transfers.push(Transfer { from: route.from, to: route.to, amount })
  }

  transfers
}

// The part of a month's direct payments that clears debts, and so is on top of their cap.
pub spec data Remainders { payments: List<Transfer> }

pub spec fn Remainders.total(self) -> Int { @payments.sum(payment => payment.amount.units) }

// Each debt's remainder is within `up_to`, and `transfers` pay it directly. It leaves nothing of
// the debt, which they also pay something else toward.
pub spec fn Remainders.are_due(self, transfers: [Transfer], left: Debts, up_to: Amount) -> Bool {
  every program: Text {
    cents = repaid_to(@payments, program)
    if cents > 0 {
      cents <= up_to.units
        and cents <= paid_directly(transfers, program)
        and cents < repaid_to(transfers, program)
        and balance(left, program) == 0
    }
  }
}

// If the transfers pay toward `program` and leave it `owed` cents, that's too much to clear.
pub spec fn has_no_remainder(
  transfers: [Transfer],
  program: Text,
  owed: Int,
  up_to: Amount,
  limit: Int,
) -> Bool {
  repaid_to(transfers, program) == 0
    or owed == 0
    or owed > up_to.units
    or transfers.sum(transfer => transfer.amount.units) + owed > limit
}

// Has the household pay directly all that's left of each debt that `transfers` paid toward, if
// that's at most `up_to`. A debt that would take the transfers past `limit` in all is left whole.
pub fn clear_remainders(
  routes: [Route],
  edit transfers: List<Transfer>,
  edit debts: Debts,
  up_to: Amount,
  limit: Amount,
) {
  proved require transfers.sum(transfer => transfer.amount) <= limit
  proved require every transfer in transfers { transfer.amount > 0 }

  claim transfers.sum(transfer => transfer.amount) <= limit
  claim transfers.sum(transfer => transfer.amount)
    >= (old transfers).sum(transfer => transfer.amount)

  // No cent appears or disappears, and all of them come from the household's pocket.
  claim every program: Text {
    paid = balance(old debts, program).units - balance(debts, program).units
    paid >= 0 and repaid_to(transfers, program) == repaid_to(old transfers, program) + paid
  }

  claim every program: Text {
    taken_from(transfers, :program(program)) == taken_from(old transfers, :program(program))
  }

  claim taken_from(transfers, :direct) >= taken_from(old transfers, :direct)
  claim every transfer in transfers {
    (old transfers).has(transfer) or routes.has(Route { from: transfer.from, to: transfer.to })
  }

  // A debt is cleared only as the rule says, and is left only if the rule or the limit says so.
  claim any cleared: Remainders {
    cleared.are_due(transfers, debts, up_to)
      and taken_from(transfers, :direct) == taken_from(old transfers, :direct) + cleared.total()
  }

  claim every program: Text {
    if routes.has(Route { from: :direct, to: program }) {
      has_no_remainder(transfers, program, balance(debts, program).units, up_to, limit.units)
    }
  }

  spec var cleared = Remainders { payments: [] }
  if up_to == 0 { return }
  paid_toward = Set.of(transfers.map(transfer => transfer.to))
  var room = limit - transfers.sum(transfer => transfer.amount)
  prove every program: Text {
    paid_toward.has(program) == (repaid_to(transfers, program) > 0)
  }

  for at, route in routes {
    invariant room.units == limit.units - transfers.sum(transfer => transfer.amount.units)
      and room >= 0
    invariant taken_from(transfers, :direct) == taken_from(old transfers, :direct) + cleared.total()
    invariant every program: Text {
      cents = repaid_to(cleared.payments, program)
      balance(debts, program).units + cents == balance(old debts, program).units
        and repaid_to(transfers, program) == repaid_to(old transfers, program) + cents
        and 0 <= cents <= min(up_to.units, paid_directly(transfers, program))
        and (cents == 0 or (paid_toward.has(program) and balance(debts, program) == 0))
    }

    invariant every done in routes[..at] {
      rest = balance(debts, done.to)
      if done.from is :direct and paid_toward.has(done.to) { rest == 0 or rest > min(up_to, room) }
    }

    if route.from is not :direct or not paid_toward.has(route.to) { continue }
    owed = balance(debts, route.to)
    if owed == 0 or owed > min(up_to, room) { continue }
    debts[route.to] = 0
    room -= owed
    spec payment = Transfer { from: :direct, to: route.to, amount: owed }
    spec cleared = Remainders { payments: cleared.payments + [payment] }
    add_direct_payment(edit transfers, route.to, owed)
  }
}

// Only the last transfer can be a direct payment to the same debt. Direct routes come last, and
// `collect` moves nothing more once one of them has left its debt unpaid.
fn add_direct_payment(edit transfers: List<Transfer>, to: Text, amount: Amount) {
  claim transfers.sum(transfer => transfer.amount)
    == (old transfers).sum(transfer => transfer.amount) + amount
  claim every program: Text {
    added = if program == to { amount.units } else { 0 }
    repaid_to(transfers, program) == repaid_to(old transfers, program) + added
      and paid_directly(transfers, program) == paid_directly(old transfers, program) + added
  }

  claim every source: Source {
    added = if source is :direct { amount.units } else { 0 }
    taken_from(transfers, source) == taken_from(old transfers, source) + added
  }

  claim every transfer in transfers {
    (old transfers).has(transfer) or (transfer.from is :direct and transfer.to == to)
  }

  if edit transfers.last() is some(last) and last.from is :direct and last.to == to {
    last.amount += amount
  } else {
    transfers.push(Transfer { from: :direct, to, amount })
  }
}
