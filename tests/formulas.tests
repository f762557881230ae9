// What a case's formulas may say, and the slips in them that are refused.
import overpayments { Case, review }
import ./cases { complaint, example, with_minimum }

fn with_other_income(formula: Str) -> Case {
  var case = example()
  case.recovery.other_income = formula
  case
}

test "other income that names a program is refused, even if there's nothing to recover" {
  (formula, program) = each(
    ("earnings + cash + food + housing", "cash"),
    ("earnings + cash", "cash"),
    ("earnings - if(0, housing, 0)", "housing"),
  )
  case = with_other_income(formula)
  expect complaint(each(case, Case { ..case, payments: Map() }))
    == "the other income can't use {program}, which is a program: awards are already counted"
}

test "an award is kept out of the income by adding it to the minimum" {
  expect review(with_minimum("1530 + housing")) == review(example())
}

test "a half is rounded away from zero" {
  expect review(with_minimum("2083 + round(-2.5)")) == review(example())
}

test "a percentage of nothing is refused in every formula" {
  var cap = example(), chosen_cap = example(), award = example(), direct = example()
  cap.recovery.max_deductions["cash"] = "25%"
  chosen_cap.recovery.max_deductions["cash"] = "if(children > 1, 25%, 15%)"
  award.programs[1].award = "max(0, 2 * children + 300 - 10%)"
  direct.recovery.max_direct_payment = "10%"

  for (case, place) in [
    (with_minimum("2080 + 5%"), "the protected minimum, column 8"),
    (cap, "the largest deduction from cash, column 1"),
    (chosen_cap, "the largest deduction from cash, column 18"),
    (award, "the award of food, column 29"),
    (with_other_income("earnings - 7%"), "the other income, column 12"),
    (direct, "the largest direct payment, column 1"),
  ] {
    expect complaint(case)
      == "{place}: this percentage isn't of anything: multiply it by a sum, as in 25% * 400"
  }
}

test "a percentage may be anywhere in one side of a product, a quotient or a comparison" {
  var case = with_minimum("if(rent / earnings >= 50%, 2080, 0)")
  case.recovery.max_deductions["cash"] = "if(children > 1, 25%, 15%) * cash"
  case.recovery.max_deductions["food"] = "food * (100% - 85%)"
  expect review(case) == review(example())
  expect review(with_minimum("1040 / 50%")) == review(example())
  expect review(with_minimum("2 * (1040 + 5%)")).schedule[0].protected_minimum == 2080.10
}

test "the first percentage of nothing is refused, but only if nothing else is wrong" {
  for (minimum, start) in [
    ("5% + 2 * 1040", "column 1: this percentage"),
    ("2 * 1040 + 5%", "column 12: this percentage"),
    ("2 * 5% + 6% + 7%", "column 10: this percentage"),
    ("5% + max(1,2)", "column 11: this comma"),
    ("5% + (", "column 7: expected a number or a name"),
  ] {
    expect complaint(with_minimum(minimum)).starts_with("the protected minimum, {start}")
  }
}

test "a minimum that's written as 2,080 is never taken for 80" {
  var case = example()
  case.recovery.protected_minimum = "max(2,080, 290 * children)"
  expect complaint(case)
    == "the protected minimum, column 6: this comma may be part of a number: "
      + "write the number without a comma, or put a space after it"
}

test "a comma between two digits is refused, whatever it was meant for" {
  var award = example()
  award.programs[0].award = "if(earnings > 1,200, 650)"

  for (case, place) in [
    (with_minimum("min(2080,50, 1500 + 290 * children)"), "the protected minimum, column 9"),
    (with_minimum("if(children,2080,0)"), "the protected minimum, column 17"),
    (with_minimum("2,080"), "the protected minimum, column 2"),
    (award, "the award of cash, column 16"),
  ] {
    expect complaint(case)
      == "{place}: this comma may be part of a number: "
        + "write the number without a comma, or put a space after it"
  }
}

test "a comma with a digit on just one side parts two arguments" {
  minimum = each("if(children,2080, 0)", "max(2080,children)")
  expect review(with_minimum(minimum)) == review(example())
}
