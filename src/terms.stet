// The terms of recovery that a case gives, and what they allow in a month.
part of recovery

// Each Text is a formula for a monthly sum, which may use any fact. All but `other_income` may use
// awards too.
pub data Terms {
  first_month: YearMonth,
  last_month: YearMonth,
  protected_minimum: Text,
  other_income: Text,               // what the household has to live on besides its awards
  max_deductions: Map<Text, Text>,  // by program. Nothing is deducted from one that's left out.
  max_direct_payment: Text = "0",
  clear_up_to: Amount = 0,  // this much of a debt may be paid on top of that, to finish it
}

pub Terms is Json

fn Terms.months(self) -> List<YearMonth> {
  claim every j, month in result {
    @first_month <= month <= @last_month and every i in 0..j { result[i] < month }
  }

  claim every month: YearMonth {
    if @first_month <= month <= @last_month { result.has(month) }
  }

  months = @first_month.through(@last_month)
  prove every month: YearMonth {
    if @first_month <= month <= @last_month { months[@first_month.months_until(month)] == month }
  }

  months
}

// The limits in the Terms, once their formulas have been checked.
type Limits {
  protected_minimum: Rule,
  other_income: Rule,
  max_deductions: Map<Text, Rule>,
  max_direct_payment: Rule,
  clear_up_to: Amount,
  terms: ProofOnly<Terms>,
}
  claim @protected_minimum.text == @terms.protected_minimum
  claim @other_income.text == @terms.other_income
  claim @max_direct_payment.text == @terms.max_direct_payment
  claim @clear_up_to == @terms.clear_up_to
  claim every program: Text {
    @max_deductions.get(program)?.text == @terms.max_deductions.get(program)
  }

fn Limits.new(terms: Terms, rulebook: Rulebook) -> Limits {
  claim if succeeds { identical(result.terms, terms) }
  claim if succeeds { ignores_awards(terms.other_income, rulebook.programs) }

  var max_deductions = Map<Text, Rule>()
  for program, text in terms.max_deductions {
    if not rulebook.has_program(program) { fail Problem.unknown_program(program) }
    max_deductions[program] = rulebook.compile("the largest deduction from {program}", text)
  }

  protected_minimum = rulebook.compile("the protected minimum", terms.protected_minimum)
  other_income = rulebook.compile("the other income", terms.other_income)
  if rulebook.first_program_in(other_income) is some(program) {
    fail Problem.award_in_other_income(program)
  }

  Limits {
    protected_minimum,
    other_income,
    max_deductions,
    max_direct_payment: rulebook.compile("the largest direct payment", terms.max_direct_payment),
    clear_up_to: terms.clear_up_to,
    terms: proof_only(terms),
  }
}

// Returns the most that each source may give in one reading of a month.
fn Limits.funds(self, assessment: Assessment) -> Funds {
  claim if succeeds {
    every source: Source {
      balance(result, source).units == @terms.cap_in(assessment.scope(), source)
    }
  }

  var funds = Funds()
  funds[:direct] = excess(assessment.evaluate(@max_direct_payment, :floor), 0)
  for program, rule in @max_deductions {
    invariant every source: Source {
      is_to_come = source is :program(name) and _rest.has(name)
      balance(funds, source).units
        == if is_to_come { 0 } else { @terms.cap_in(assessment.scope(), source) }
    }

    limit = excess(assessment.evaluate(rule, :floor), 0)
    funds[:program(program)] = min(limit, assessment.awards[program])
  }

  funds
}

// Returns the most that each source may give in every one of the readings.
fn Limits.lowest_funds(self, readings: [Assessment]) -> Funds {
  require not readings.is_empty()

  claim if succeeds { @terms.are_lowest(result, readings) }

  var lowest = @funds(readings[0])
  for at in 1..readings.size { lowest = lower_of(lowest, @funds(readings[at])) }
  lowest
}

spec fn Terms.are_lowest(self, funds: Funds, readings: [Assessment]) -> Bool {
  every source: Source {
    (every reading in readings {
      balance(funds, source).units <= @cap_in(reading.scope(), source)
    })
      and any reading in readings {
        balance(funds, source).units == @cap_in(reading.scope(), source)
      }
  }
}

// What the household has to live on in one reading of a month.
data Budget {
  awards: Map<Text, Amount>,
  other_income: Money,
  protected_minimum: Amount,
  spare: Amount,  // the income above the minimum
}

fn Limits.budget(self, reading: Assessment) -> Budget {
  claim if succeeds {
    identical(result.awards, reading.awards)
      and result.other_income.units == @terms.other_income_in(reading.scope())
      and result.protected_minimum.units == @terms.minimum_in(reading.scope())
      and result.spare.units == max(@terms.spare_in(reading.scope()), 0)
  }

  // Every fraction of a cent is rounded in the household's favor.
  protected_minimum = excess(reading.evaluate(@protected_minimum, :ceiling), 0)
  other_income = reading.evaluate(@other_income, :floor)
  awarded = money.total(reading.awards.values()) else fail Problem.totals_too_large
  income = other_income.checked_add(awarded) else fail Problem.totals_too_large
  spare = excess(income, protected_minimum)
  Budget { awards: reading.awards, other_income, protected_minimum, spare }
}
