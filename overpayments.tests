// Reviews of the example, from its lines to its accounts. tests/ has a file for each other subject.
import ./tests/cases { example }
import ./src/helpers { day, month }

test "the example, worked by hand" {
  result = review(example())
  nothing = Waived { agency_delay: 0, small_balance: 0, unrecoverable: 0 }
  empty = Account {
    program: "",
    overpaid: 0,
    offset: 0,
    scheduled: 0,
    waived: nothing,
    arrears: 0,
    arrears_withheld: 0,
    arrears_payable: 0,
  }

  expect result.accounts == [
    Account {
      ..empty,
      program: "cash",
      overpaid: 1600,
      offset: 320,
      scheduled: 480,
      waived: Waived { ..nothing, agency_delay: 800 },
    },
    Account { ..empty, program: "food", arrears: 320, arrears_withheld: 320 },
    Account {
      ..empty,
      program: "housing",
      overpaid: 320,
      waived: Waived { ..nothing, agency_delay: 160, small_balance: 160 },
    },
  ]
  expect result.offsets == [Transfer { from: :program("food"), to: "cash", amount: 320 }]
  expect result.schedule.map(each => each.deductions.sum(deduction => deduction.amount))
    == [95, 95, 95, 95, 95, 5]
}

test "without sharing, arrears are paid in full, and what time doesn't recover is waived" {
  result = review(Case { ..example(), sharing: [] })
  expect result.offsets.is_empty() and result.accounts[1].arrears_payable == 320
  expect result.accounts[0].scheduled == 750 and result.accounts[0].waived.unrecoverable == 50
}

test "after a report in time, arrears aren't offset against the overpayment" {
  var case = example()
  case.changes[0].reported = day("01-29")
  result = review(case)
  expect result.offsets.is_empty() and result.schedule.is_empty()
  expect result.accounts[0].waived.agency_delay == 1600
    and result.accounts[1].arrears_payable == 320
}

test "a program's own arrears offset its debt, but never the agency's part" {
  var case = Case { ..example(), sharing: [] }
  for number in [1, 6] {
    case.payments[month(number)] = case.payments[month(2)]
    case.payments[month(number)]["cash"] = 0
  }

  cash = review(case).accounts[0]
  expect cash.arrears == 900 and cash.offset == 800 and cash.arrears_payable == 100
  expect cash.waived.agency_delay == 800
}

test "a small balance is judged after offsets, and a larger one isn't waived in part" {
  var case = example()
  case.waive_up_to["cash"] = 480
  expect review(case).accounts[0].waived.small_balance == 480
  case.waive_up_to["cash"] = 479.99
  expect review(case).accounts[0].waived.small_balance == 0
}

test "awards are set on the 1st, if the case doesn't say" {
  var case = example()
  case.changes[0].happened = day("02-01")
  expect review(case).lines[0].due == 250
  case.changes[0].happened = day("02-02")
  expect review(case).lines[0].due == 650
}

test "a case with no payments has nothing to settle" {
  result = review(Case { ..example(), payments: Map() })
  expect result.lines.is_empty() and result.accounts.all(each => each.overpaid + each.arrears == 0)
}
