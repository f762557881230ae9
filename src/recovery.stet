// Schedules the recovery of debts, month by month, from income above the protected minimum. Each
// month's deductions have to keep to the limits of all of its readings (see forecast.stet).
part clearing

import json { Json }
import time { YearMonth }
import ./balances { balance }
import ./forecast { Forecast, readings_of }
import ./formula { Scope, cents }
import ./household { History }
import ./ledger { AssessmentDay }
import ./money { Amount, Money, excess }
import ./problem { Problem }
import ./programs { Assessment, Rule, Rulebook, ignores_awards }
import ./transfers {
  Debts, Funds, Route, Source, Transfer, are_payable_directly, collect, lower_of, repaid_to,
  taken_from,
}

// Each Text is a formula for a monthly sum, which may use any fact. All but `other_income` may use
// awards too.
pub data Terms {
  first_month: YearMonth,
  last_month: YearMonth,
  protected_minimum: Text,
  other_income: Text,               // what the household has to live on besides its awards
  max_deductions: Map<Text, Text>,  // by program. Nothing is deducted from one that's left out.
  max_direct_payment: Text = "0",
  clear_up_to: Amount = 0,  // this much of a debt may be paid on top of that, to finish it
}

pub Terms is Json

// These four say what the terms come to in one reading of a month, in cents.
spec fn Terms.minimum_in(self, scope: Scope) -> Int {
  max(cents(@protected_minimum, scope, :ceiling), 0)
}

spec fn Terms.other_income_in(self, scope: Scope) -> Int { cents(@other_income, scope, :floor) }

spec fn Terms.spare_in(self, scope: Scope) -> Int {
  @other_income_in(scope) + scope.awards.values().sum(award => award.units) - @minimum_in(scope)
}

spec fn Terms.cap_in(self, scope: Scope, source: Source) -> Int {
  :program(name) = source else return max(cents(@max_direct_payment, scope, :floor), 0)
  limit = @max_deductions.get(name) else return 0
  min(max(cents(limit, scope, :floor), 0), (scope.awards.get(name) else 0).units)
}

// The parts of a case that a schedule is worked out from.
pub spec data Plan { terms: Terms, forecast: Forecast }

// In every reading of its month, the installment keeps the minimum, and no award gives more than
// its cap.
pub spec fn Plan.keeps_minimum_and_award_caps(self, installment: Installment) -> Bool {
  opaque
  @forecast.in_every_reading(
    installment.month,
    scope => @terms.keeps_minimum_and_award_caps(scope, installment.deductions),
  )
}

spec fn Terms.keeps_minimum_and_award_caps(self, scope: Scope, deductions: [Transfer]) -> Bool {
  deductions.sum(deduction => deduction.amount.units) <= @spare_in(scope) and every name: Text {
    taken_from(deductions, :program(name)) <= @cap_in(scope, :program(name))
  }
}

// In every reading of its month, the installment's direct payments are within their cap, apart from
// the remainders that it clears (see clearing.stet). `left` is what's owed after it.
spec fn Plan.keeps_direct_cap(self, installment: Installment, left: Debts) -> Bool {
  opaque
  any cleared: Remainders {
    cleared.are_due(installment.deductions, left, @terms.clear_up_to)
      and @forecast.in_every_reading(
        installment.month,
        scope => @terms.keeps_direct_cap(scope, installment.deductions, cleared),
      )
  }
}

spec fn Terms.keeps_direct_cap(
  self,
  scope: Scope,
  deductions: [Transfer],
  cleared: Remainders,
) -> Bool {
  taken_from(deductions, :direct) - cleared.total() <= @cap_in(scope, :direct)
}

// The installment lists a reading of its month, and no other has less income above its minimum.
pub spec fn Plan.is_shown_at_its_lowest(self, installment: Installment) -> Bool {
  opaque
  @forecast.in_some_reading(installment.month, scope => installment.lists(@terms, scope))
    and @forecast.in_every_reading(
      installment.month,
      scope => installment.spare() <= @terms.spare_in(scope),
    )
}

spec fn Installment.lists(self, terms: Terms, scope: Scope) -> Bool {
  identical(@awards, scope.awards)
    and @other_income.units == terms.other_income_in(scope)
    and @protected_minimum.units == terms.minimum_in(scope)
}

spec fn Installment.spare(self) -> Int {
  @other_income.units + @awards.values().sum(award => award.units) - @protected_minimum.units
}

// After these deductions, the household is down to its minimum or `source` has given all it may.
// Only a direct payment that clears a debt can pass a cap.
spec fn Terms.is_full(self, scope: Scope, deductions: [Transfer], source: Source) -> Bool {
  deductions.sum(deduction => deduction.amount.units) >= @spare_in(scope)
    or taken_from(deductions, source) >= @cap_in(scope, source)
}

spec fn Plan.is_full(self, month: YearMonth, deductions: [Transfer], source: Source) -> Bool {
  opaque
  @forecast.in_some_reading(month, scope => @terms.is_full(scope, deductions, source))
}

// The month has no room for another cent from `source`, with its installment or without one.
pub spec fn Plan.has_no_room(
  self,
  installments: [Installment],
  month: YearMonth,
  source: Source,
) -> Bool {
  @is_full(month, [], source) or any installment in installments {
    installment.month == month and @is_full(month, installment.deductions, source)
  }
}

// One month of the schedule. Its awards, income and minimum are those of the reading that has the
// least to spare.
pub type Installment {
  pub readonly month: YearMonth,
  pub readonly awards: Map<Text, Amount>,
  pub readonly other_income: Money,
  pub readonly protected_minimum: Amount,
  pub readonly deductions: List<Transfer>,
}
  claim @other_income + @awards.values().sum() - @deductions.sum(deduction => deduction.amount)
    >= @protected_minimum

pub Installment is Json

// The limits in the Terms, once their formulas have been checked.
type Limits {
  protected_minimum: Rule,
  other_income: Rule,
  max_deductions: Map<Text, Rule>,
  max_direct_payment: Rule,
  clear_up_to: Amount,
  terms: ProofOnly<Terms>,
}
  claim @protected_minimum.text == @terms.protected_minimum
  claim @other_income.text == @terms.other_income
  claim @max_direct_payment.text == @terms.max_direct_payment
  claim @clear_up_to == @terms.clear_up_to
  claim every program: Text {
    @max_deductions.get(program)?.text == @terms.max_deductions.get(program)
  }

fn Limits.new(terms: Terms, rulebook: Rulebook) -> Limits {
  claim if succeeds { identical(result.terms, terms) }
  claim if succeeds { ignores_awards(terms.other_income, rulebook.programs) }

  var max_deductions = Map<Text, Rule>()
  for program, text in terms.max_deductions {
    if not rulebook.has_program(program) { fail Problem.unknown_program(program) }
    max_deductions[program] = rulebook.compile("the largest deduction from {program}", text)
  }

  protected_minimum = rulebook.compile("the protected minimum", terms.protected_minimum)
  other_income = rulebook.compile("the other income", terms.other_income)
  if rulebook.first_program_in(other_income) is some(program) {
    fail Problem.award_in_other_income(program)
  }

  Limits {
    protected_minimum,
    other_income,
    max_deductions,
    max_direct_payment: rulebook.compile("the largest direct payment", terms.max_direct_payment),
    clear_up_to: terms.clear_up_to,
    terms: proof_only(terms),
  }
}

// Returns the most that each source may give in one reading of a month.
fn Limits.funds(self, assessment: Assessment) -> Funds {
  claim if succeeds {
    every source: Source {
      balance(result, source).units == @terms.cap_in(assessment.scope(), source)
    }
  }

  var funds = Funds()
  funds[:direct] = excess(assessment.evaluate(@max_direct_payment, :floor), 0)
  for program, rule in @max_deductions {
    invariant every source: Source {
      is_to_come = source is :program(name) and _rest.has(name)
      balance(funds, source).units
        == if is_to_come { 0 } else { @terms.cap_in(assessment.scope(), source) }
    }

    limit = excess(assessment.evaluate(rule, :floor), 0)
    funds[:program(program)] = min(limit, assessment.awards[program])
  }

  funds
}

// Returns the most that each source may give in every one of the readings.
fn Limits.lowest_funds(self, readings: [Assessment]) -> Funds {
  require not readings.is_empty()

  claim if succeeds { @terms.are_lowest(result, readings) }

  var lowest = @funds(readings[0])
  for at in 1..readings.size { lowest = lower_of(lowest, @funds(readings[at])) }
  lowest
}

spec fn Terms.are_lowest(self, funds: Funds, readings: [Assessment]) -> Bool {
  every source: Source {
    (every reading in readings {
      balance(funds, source).units <= @cap_in(reading.scope(), source)
    })
      and any reading in readings {
        balance(funds, source).units == @cap_in(reading.scope(), source)
      }
  }
}

// What the household has to live on in one reading of a month.
data Budget {
  awards: Map<Text, Amount>,
  other_income: Money,
  protected_minimum: Amount,
  spare: Amount,  // the income above the minimum
}

fn Limits.budget(self, reading: Assessment) -> Budget {
  claim if succeeds {
    identical(result.awards, reading.awards)
      and result.other_income.units == @terms.other_income_in(reading.scope())
      and result.protected_minimum.units == @terms.minimum_in(reading.scope())
      and result.spare.units == max(@terms.spare_in(reading.scope()), 0)
  }

  // Every fraction of a cent is rounded in the household's favor.
  protected_minimum = excess(reading.evaluate(@protected_minimum, :ceiling), 0)
  other_income = reading.evaluate(@other_income, :floor)
  awarded = money.total(reading.awards.values()) else fail Problem.totals_too_large
  income = other_income.checked_add(awarded) else fail Problem.totals_too_large
  spare = excess(income, protected_minimum)
  Budget { awards: reading.awards, other_income, protected_minimum, spare }
}

// Returns none if nothing can be recovered this month. Of the readings that have the least to
// spare, the installment shows the first.
fn next_installment(
  limits: Limits,
  month: YearMonth,
  readings: [Assessment],
  routes: [Route],
  edit debts: Debts,
) -> Installment? {
  require not readings.is_empty()
  proved require are_payable_directly(routes)

  claim if succeeds and result is some(installment) {
    installment.leaves_no_remainder(debts, limits.clear_up_to) and any cleared: Remainders {
      cleared.are_due(installment.deductions, debts, limits.clear_up_to)
        and every reading in readings {
          limits.terms.keeps_direct_cap(reading.scope(), installment.deductions, cleared)
        }
    }
  }

  claim if succeeds and result is some(installment) {
    installment.month == month
      and (any reading in readings { installment.lists(limits.terms, reading.scope()) })
      and every reading in readings {
        limits.terms.keeps_minimum_and_award_caps(reading.scope(), installment.deductions)
          and installment.spare() <= limits.terms.spare_in(reading.scope())
      }
  }

  claim if succeeds {
    deductions = if result is some(installment) { installment.deductions } else { [] }
    every route in routes {
      balance(debts, route.to) == 0 or any reading in readings {
        limits.terms.is_full(reading.scope(), deductions, route.from)
      }
    }
  }

  claim if succeeds {
    deductions = if result is some(installment) { installment.deductions } else { [] }
    (every program: Text {
      balance(debts, program).units + repaid_to(deductions, program)
        == balance(old debts, program).units
    })
      and every deduction in deductions {
        routes.has(Route { from: deduction.from, to: deduction.to })
      }
  }

  budgets = readings.map(reading => limits.budget(reading))
  Budget { awards, other_income, protected_minimum, spare } =
    budgets.min_by(budget => budget.spare) else panic("there is a reading")

  var funds = limits.lowest_funds(readings)
  var deductions = collect(routes, edit funds, edit debts, limit: spare)
  if deductions.is_empty() { return none }
  clear_remainders(routes, edit deductions, edit debts, limits.clear_up_to, limit: spare)
  prove every deduction in deductions { routes.has(Route { from: :direct, to: deduction.to }) }
  prove every program: Text {
    repaid_to(deductions, program) == 0 or routes.has(Route { from: :direct, to: program })
  }

  Installment { month, awards, other_income, protected_minimum, deductions }
}

// This is in cents.
pub spec fn scheduled_for(installments: [Installment], program: Text) -> Int {
  installments.sum(installment => repaid_to(installment.deductions, program))
}

// The installments are within the terms' months and in order, so no month has two.
pub spec fn is_on_time(installments: [Installment], terms: Terms) -> Bool {
  every j, installment in installments {
    terms.first_month <= installment.month <= terms.last_month
      and every i in 0..j { installments[i].month < installment.month }
  }
}

fn Terms.months(self) -> List<YearMonth> {
  claim every j, month in result {
    @first_month <= month <= @last_month and every i in 0..j { result[i] < month }
  }

  claim every month: YearMonth {
    if @first_month <= month <= @last_month { result.has(month) }
  }

  months = @first_month.through(@last_month)
  prove every month: YearMonth {
    if @first_month <= month <= @last_month { months[@first_month.months_until(month)] == month }
  }

  months
}

// Recovers what it can of `debts` within the terms, and leaves the rest there. Each month's awards
// are worked out afresh, so a change that's known in advance is allowed for.
pub fn schedule(
  terms: Terms,
  rulebook: Rulebook,
  history: History,
  assessment_day: AssessmentDay,
  routes: [Route],
  edit debts: Debts,
) -> List<Installment> {
  spec plan = Plan {
    terms,
    forecast: Forecast { programs: rulebook.programs, record: history.record(), assessment_day },
  }

  proved require rulebook.fits(history.record().starting_facts)
  proved require are_payable_directly(routes)

  claim if succeeds { is_on_time(result, terms) }
  claim if succeeds { ignores_awards(terms.other_income, rulebook.programs) }
  claim if succeeds { plan.keeps_direct_cap_and_clears(result, old debts) }
  claim if succeeds {
    every installment in result { plan.keeps_minimum_and_award_caps(installment) }
  }

  claim if succeeds {
    every installment in result { plan.is_shown_at_its_lowest(installment) }
  }

  claim if succeeds {
    every program: Text {
      balance(debts, program).units + scheduled_for(result, program)
        == balance(old debts, program).units
    }
  }

  claim if succeeds {
    every installment in result {
      every deduction in installment.deductions {
        routes.has(Route { from: deduction.from, to: deduction.to })
      }
    }
  }

  claim if succeeds {
    every installment in result {
      every program: Text {
        taken_from(installment.deductions, :program(program))
          <= balance(installment.awards, program).units
      }
    }
  }

  // A debt is left only if no month had room for more of it, by any route.
  claim if succeeds {
    every route in routes {
      every month: YearMonth {
        if balance(debts, route.to) > 0 and terms.first_month <= month <= terms.last_month {
          plan.has_no_room(result, month, route.from)
        }
      }
    }
  }

  if terms.last_month < terms.first_month { fail Problem.recovery_ends_before_it_starts }
  limits = Limits.new(terms, rulebook)
  var installments = List<Installment>()
  months = terms.months()
  for at, month in months {
    invariant every installment in installments { months[..at].has(installment.month) }
    invariant plan.keeps_direct_cap_and_clears(installments, old debts)
    invariant every route in routes {
      every done in months[..at] {
        balance(debts, route.to) == 0 or plan.has_no_room(installments, done, route.from)
      }
    }

    if debts.all((_, owed) => owed == 0) { break }
    readings = readings_of(month, rulebook, history, assessment_day)
    if next_installment(limits, month, readings, routes, edit debts) is some(installment) {
      prove plan.keeps_minimum_and_award_caps(installment)
      prove plan.keeps_direct_cap(installment, debts)
      prove plan.clears_all_it_may(installment, debts)
      prove plan.is_shown_at_its_lowest(installment)
      proof holds_for_one_more(plan, installments, installment, old debts, debts)
      installments.push(installment)
    } else {
      prove every route in routes {
        balance(debts, route.to) == 0 or plan.is_full(month, [], route.from)
      }
    }
  }

  installments
}
