// Clears the last of a debt. Once a month's payments are worked out, the household pays directly
// what little they leave of a debt, if that's within `clear_up_to` and the minimum allows it.
part of recovery

// This is in cents.
spec fn paid_directly(transfers: [Transfer], program: Text) -> Int {
  transfers.sum(transfer => if transfer.from is :direct and transfer.to == program {
    transfer.amount.units
  } else {
    0
  })
}

// The part of a month's direct payments that clears debts, and so is on top of their cap.
spec data Remainders { payments: List<Transfer> }

spec fn Remainders.total(self) -> Int { @payments.sum(payment => payment.amount.units) }

// Each debt's remainder is within `up_to`, and `transfers` pay it directly. It leaves nothing of
// the debt, which they also pay something else toward.
spec fn Remainders.are_due(self, transfers: [Transfer], left: Debts, up_to: Amount) -> Bool {
  every program: Text {
    cents = repaid_to(@payments, program)
    if cents > 0 {
      cents <= up_to.units
        and cents <= paid_directly(transfers, program)
        and cents < repaid_to(transfers, program)
        and balance(left, program) == 0
    }
  }
}

// If the transfers pay toward `program` and leave it `owed` cents, that's too much to clear.
spec fn has_no_remainder(
  transfers: [Transfer],
  program: Text,
  owed: Int,
  up_to: Amount,
  limit: Int,
) -> Bool {
  repaid_to(transfers, program) == 0
    or owed == 0
    or owed > up_to.units
    or transfers.sum(transfer => transfer.amount.units) + owed > limit
}

spec fn Installment.leaves_no_remainder(self, left: Debts, up_to: Amount) -> Bool {
  every program: Text {
    has_no_remainder(@deductions, program, balance(left, program).units, up_to, @spare())
  }
}

// The installment leaves no remainder that it has room for. `left` is what's owed after it.
spec fn Plan.clears_all_it_may(self, installment: Installment, left: Debts) -> Bool {
  opaque
  installment.leaves_no_remainder(left, @terms.clear_up_to)
}

// Each installment passes the cap on direct payments only to clear debts, and clears all that it
// may, given what it and the earlier ones leave of `debts`.
pub spec fn Plan.keeps_direct_cap_and_clears(
  self,
  installments: [Installment],
  debts: Debts,
) -> Bool {
  every at, installment in installments {
    any left: Debts {
      is_left(left, debts, installments[..at + 1])
        and @keeps_direct_cap(installment, left)
        and @clears_all_it_may(installment, left)
    }
  }
}

spec fn is_left(left: Debts, debts: Debts, installments: [Installment]) -> Bool {
  every program: Text {
    balance(left, program).units + scheduled_for(installments, program)
      == balance(debts, program).units
  }
}

// Adding an installment changes nothing about what the earlier ones leave.
proof fn holds_for_one_more(
  plan: Plan,
  earlier: [Installment],
  next: Installment,
  debts: Debts,
  left: Debts,
) {
  require plan.keeps_direct_cap_and_clears(earlier, debts)
  require is_left(left, debts, earlier + [next])
  require plan.keeps_direct_cap(next, left) and plan.clears_all_it_may(next, left)

  claim plan.keeps_direct_cap_and_clears(earlier + [next], debts)
}

// Has the household pay directly all that's left of each debt that `transfers` paid toward, if
// that's at most `up_to`. A debt that would take the transfers past `limit` in all is left whole.
fn clear_remainders(
  routes: [Route],
  edit transfers: List<Transfer>,
  edit debts: Debts,
  up_to: Amount,
  limit: Amount,
) {
  proved require transfers.sum(transfer => transfer.amount) <= limit
  proved require every transfer in transfers { transfer.amount > 0 }

  claim transfers.sum(transfer => transfer.amount) <= limit
  claim transfers.sum(transfer => transfer.amount)
    >= (old transfers).sum(transfer => transfer.amount)

  // No cent appears or disappears, and all of them come from the household's pocket.
  claim every program: Text {
    paid = balance(old debts, program).units - balance(debts, program).units
    paid >= 0 and repaid_to(transfers, program) == repaid_to(old transfers, program) + paid
  }

  claim every program: Text {
    taken_from(transfers, :program(program)) == taken_from(old transfers, :program(program))
  }

  claim taken_from(transfers, :direct) >= taken_from(old transfers, :direct)
  claim every transfer in transfers {
    (old transfers).has(transfer) or routes.has(Route { from: transfer.from, to: transfer.to })
  }

  // A debt is cleared only as the rule says, and is left only if the rule or the limit says so.
  claim any cleared: Remainders {
    cleared.are_due(transfers, debts, up_to)
      and taken_from(transfers, :direct) == taken_from(old transfers, :direct) + cleared.total()
  }

  claim every program: Text {
    if routes.has(Route { from: :direct, to: program }) {
      has_no_remainder(transfers, program, balance(debts, program).units, up_to, limit.units)
    }
  }

  spec var cleared = Remainders { payments: [] }
  if up_to == 0 { return }
  paid_toward = Set.of(transfers.map(transfer => transfer.to))
  var room = limit - transfers.sum(transfer => transfer.amount)
  prove every program: Text {
    paid_toward.has(program) == (repaid_to(transfers, program) > 0)
  }

  // Debts are cleared in the case's order of programs. That's the order of the direct routes, of
  // which each program has one, so the loop skips the others.
  for at, route in routes {
    invariant room.units == limit.units - transfers.sum(transfer => transfer.amount.units)
      and room >= 0
    invariant taken_from(transfers, :direct) == taken_from(old transfers, :direct) + cleared.total()
    invariant every program: Text {
      cents = repaid_to(cleared.payments, program)
      balance(debts, program).units + cents == balance(old debts, program).units
        and repaid_to(transfers, program) == repaid_to(old transfers, program) + cents
        and 0 <= cents <= min(up_to.units, paid_directly(transfers, program))
        and (cents == 0 or (paid_toward.has(program) and balance(debts, program) == 0))
    }

    invariant every done in routes[..at] {
      rest = balance(debts, done.to)
      if done.from is :direct and paid_toward.has(done.to) { rest == 0 or rest > min(up_to, room) }
    }

    if route.from is not :direct or not paid_toward.has(route.to) { continue }
    owed = balance(debts, route.to)
    if owed == 0 or owed > min(up_to, room) { continue }
    debts[route.to] = 0
    room -= owed
    spec payment = Transfer { from: :direct, to: route.to, amount: owed }
    spec cleared = Remainders { payments: cleared.payments + [payment] }
    add_direct_payment(edit transfers, route.to, owed)
  }
}

// Only the last transfer can be a direct payment to the same debt. Direct routes come last, and
// `collect` moves nothing more once one of them has left its debt unpaid.
fn add_direct_payment(edit transfers: List<Transfer>, to: Text, amount: Amount) {
  claim transfers.sum(transfer => transfer.amount)
    == (old transfers).sum(transfer => transfer.amount) + amount
  claim every program: Text {
    added = if program == to { amount.units } else { 0 }
    repaid_to(transfers, program) == repaid_to(old transfers, program) + added
      and paid_directly(transfers, program) == paid_directly(old transfers, program) + added
  }

  claim every source: Source {
    added = if source is :direct { amount.units } else { 0 }
    taken_from(transfers, source) == taken_from(old transfers, source) + added
  }

  claim every transfer in transfers {
    (old transfers).has(transfer) or (transfer.from is :direct and transfer.to == to)
  }

  if edit transfers.last() is some(last) and last.from is :direct and last.to == to {
    last.amount += amount
  } else {
    transfers.push(Transfer { from: :direct, to, amount })
  }
}
