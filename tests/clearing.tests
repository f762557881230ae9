// The last of a debt is paid directly, if it's within `clear_up_to`.
import overpayments { Amount, Case, Money, review }
import ./cases { entry, example, foreseen, months_of, schedule_of, transfers_of }
import ../src/helpers { month }

const at_caps = "cash>cash 62.5, food>cash 56.25"
const both_at_caps = "cash>cash 62.5, housing>housing 15, food>cash 56.25"

// The example with a minimum of 1500, so that only the caps limit a month's deductions.
fn clearing(up_to: Amount) -> Case {
  var case = example()
  case.recovery.protected_minimum = "1500"
  case.recovery.clear_up_to = up_to
  case
}

// Housing's 160 isn't waived, and 15 a month is deducted for it.
fn clearing_two_debts(up_to: Amount) -> Case {
  var case = Case { ..clearing(up_to), waive_up_to: Map() }
  case.recovery.max_deductions["housing"] = "15"
  case
}

test "the last of a debt is paid with the installment before it, even in the last month" {
  var case = clearing(5)
  case.recovery.last_month = each(case.recovery.last_month, month(10))
  expect transfers_of(case) == months_of(at_caps, [7, 8, 9]) + ["2026-10: {at_caps}, direct>cash 5"]
  expect review(case).accounts == review(clearing(0)).accounts
  expect review(case).accounts[0].scheduled == 480
}

test "a cent more than the limit isn't cleared" {
  var case = clearing(each(4.99, 0))
  expect transfers_of(case) == months_of(at_caps, [7, 8, 9, 10]) + ["2026-11: cash>cash 5"]
  case.recovery.last_month = month(10)
  cash = review(case).accounts[0]
  expect cash.scheduled == 475 and cash.waived.unrecoverable == 5
}

test "what's cleared joins the month's direct payment, on top of its cap" {
  var case = clearing(5)
  case.recovery.max_direct_payment = "40"
  expect transfers_of(case)
    == months_of("{at_caps}, direct>cash 40", [7, 8]) + ["2026-09: {at_caps}, direct>cash 43.75"]
}

test "a debt that nothing was paid toward isn't cleared" {
  case = Case { ..clearing(200), waive_up_to: Map() }
  expect transfers_of(case)
    == months_of(at_caps, [7, 8]) + ["2026-09: {at_caps}, direct>cash 123.75"]
  expect review(case).accounts[2].waived.unrecoverable == 160
}

test "each debt has the limit to itself, and they're cleared in the case's order" {
  var case = clearing_two_debts(125)
  expect transfers_of(case)
    == months_of(both_at_caps, [7, 8])
      + ["2026-09: {both_at_caps}, direct>cash 123.75, direct>housing 115"]
  expect schedule_of(case)[2].ends_with("= 1802.5")
  expect review(case).accounts.all(account => account.waived.unrecoverable == 0)

  case.programs.reverse()
  expect transfers_of(case)[2].ends_with("direct>housing 115, direct>cash 123.75")
}

test "a second review clears the same sum, or clears sooner after a write-off" {
  var case = clearing(5)
  case.recovery.first_month = month(10)
  case.settled = [7, 8, 9].map(number => entry(:repayment, "cash", 118.75, number))
  expect review(case).accounts[0].repaid == 356.25
  expect transfers_of(case) == ["2026-10: {at_caps}, direct>cash 5"]

  case.recovery.first_month = month(9)
  case.settled[2] = entry(:write_off, "cash", 120)
  expect transfers_of(case) == ["2026-09: {at_caps}, direct>cash 3.75"]
}

test "a debt is cleared only if all of it fits above the protected minimum" {
  var case = clearing(5)
  case.recovery.protected_minimum = "2051.25"
  expect transfers_of(case) == transfers_of(clearing(5))
  case.recovery.protected_minimum = "2051.26"
  expect transfers_of(case) == transfers_of(clearing(0))

  case.recovery.protected_minimum = example().recovery.protected_minimum
  expect review(case) == review(example())
}

test "it has to fit on the month's lowest day" {
  var case = clearing(5)
  case.changes.push(foreseen("earnings", 448, "10-31"))
  expect transfers_of(case)[3] == "2026-10: {at_caps}"
}

test "debts share the room above the minimum, and one that doesn't fit is passed over" {
  var case = clearing_two_debts(125)
  case.recovery.protected_minimum = "1802.51"
  expect transfers_of(case)[2..] == [
    "2026-09: {both_at_caps}, direct>cash 123.75",
    "2026-10: housing>housing 15, direct>housing 100",
  ]
  case.recovery.protected_minimum = "1920"
  expect transfers_of(case)[2..]
    == ["2026-09: {both_at_caps}, direct>housing 115", "2026-10: {at_caps}, direct>cash 5"]
}

test "the largest limit takes only what's owed" {
  expect transfers_of(clearing(Money.units(Int.max_value())))
    == ["2026-07: {at_caps}, direct>cash 361.25"]
}
