// Schedules the recovery of debts, month by month, from income above the protected minimum. Each
// month's deductions have to keep to the limits of all of its readings (see forecast.stet).
//
// This file is the scheduler. terms.stet works out what the case's terms allow, plan.stet states
// those limits for the proofs, and clearing.stet finishes debts that are nearly repaid.
part terms, plan, clearing

import json { Json }
import time { YearMonth }
import ./balances { balance }
import ./forecast { Forecast, readings_of }
import ./formula { Scope, cents }
import ./household { History }
import ./ledger { AssessmentDay }
import ./money { Amount, Money, excess }
import ./problem { Problem }
import ./programs { Assessment, Rule, Rulebook, ignores_awards }
import ./transfers {
  Debts, Funds, Route, Source, Transfer, are_payable_directly, collect, lower_of, repaid_to,
  taken_from,
}

// One month of the schedule. Its awards, income and minimum are those of the reading that has the
// least to spare.
pub type Installment {
  pub readonly month: YearMonth,
  pub readonly awards: Map<Text, Amount>,
  pub readonly other_income: Money,
  pub readonly protected_minimum: Amount,
  pub readonly deductions: List<Transfer>,
}
  claim @other_income + @awards.values().sum() - @deductions.sum(deduction => deduction.amount)
    >= @protected_minimum

pub Installment is Json

// Returns none if nothing can be recovered this month. Of the readings that have the least to
// spare, the installment shows the first.
fn next_installment(
  limits: Limits,
  month: YearMonth,
  readings: [Assessment],
  routes: [Route],
  edit debts: Debts,
) -> Installment? {
  require not readings.is_empty()
  proved require are_payable_directly(routes)

  claim if succeeds and result is some(installment) {
    installment.leaves_no_remainder(debts, limits.clear_up_to) and any cleared: Remainders {
      cleared.are_due(installment.deductions, debts, limits.clear_up_to)
        and every reading in readings {
          limits.terms.keeps_direct_cap(reading.scope(), installment.deductions, cleared)
        }
    }
  }

  claim if succeeds and result is some(installment) {
    installment.month == month
      and (any reading in readings { installment.lists(limits.terms, reading.scope()) })
      and every reading in readings {
        limits.terms.keeps_minimum_and_award_caps(reading.scope(), installment.deductions)
          and installment.spare() <= limits.terms.spare_in(reading.scope())
      }
  }

  claim if succeeds {
    deductions = if result is some(installment) { installment.deductions } else { [] }
    every route in routes {
      balance(debts, route.to) == 0 or any reading in readings {
        limits.terms.is_full(reading.scope(), deductions, route.from)
      }
    }
  }

  claim if succeeds {
    deductions = if result is some(installment) { installment.deductions } else { [] }
    (every program: Text {
      balance(debts, program).units + repaid_to(deductions, program)
        == balance(old debts, program).units
    })
      and every deduction in deductions {
        routes.has(Route { from: deduction.from, to: deduction.to })
      }
  }

  budgets = readings.map(reading => limits.budget(reading))
  Budget { awards, other_income, protected_minimum, spare } =
    budgets.min_by(budget => budget.spare) else panic("there is a reading")

  var funds = limits.lowest_funds(readings)
  var deductions = collect(routes, edit funds, edit debts, limit: spare)
  if deductions.is_empty() { return none }
  clear_remainders(routes, edit deductions, edit debts, limits.clear_up_to, limit: spare)
  prove every deduction in deductions { routes.has(Route { from: :direct, to: deduction.to }) }
  prove every program: Text {
    repaid_to(deductions, program) == 0 or routes.has(Route { from: :direct, to: program })
  }

  Installment { month, awards, other_income, protected_minimum, deductions }
}

// Recovers what it can of `debts` within the terms, and leaves the rest there. Each month's awards
// are worked out afresh, so a change that's known in advance is allowed for.
pub fn schedule(
  terms: Terms,
  rulebook: Rulebook,
  history: History,
  assessment_day: AssessmentDay,
  routes: [Route],
  edit debts: Debts,
) -> List<Installment> {
  spec plan = Plan {
    terms,
    forecast: Forecast { programs: rulebook.programs, record: history.record(), assessment_day },
  }

  proved require rulebook.fits(history.record().starting_facts)
  proved require are_payable_directly(routes)

  claim if succeeds { is_on_time(result, terms) }
  claim if succeeds { ignores_awards(terms.other_income, rulebook.programs) }
  claim if succeeds { plan.keeps_direct_cap_and_clears(result, old debts) }
  claim if succeeds {
    every installment in result { plan.keeps_minimum_and_award_caps(installment) }
  }

  claim if succeeds {
    every installment in result { plan.is_shown_at_its_lowest(installment) }
  }

  claim if succeeds {
    every program: Text {
      balance(debts, program).units + scheduled_for(result, program)
        == balance(old debts, program).units
    }
  }

  claim if succeeds {
    every installment in result {
      every deduction in installment.deductions {
        routes.has(Route { from: deduction.from, to: deduction.to })
      }
    }
  }

  claim if succeeds {
    every installment in result {
      every program: Text {
        taken_from(installment.deductions, :program(program))
          <= balance(installment.awards, program).units
      }
    }
  }

  // A debt is left only if no month had room for more of it, by any route.
  claim if succeeds {
    every route in routes {
      every month: YearMonth {
        if balance(debts, route.to) > 0 and terms.first_month <= month <= terms.last_month {
          plan.has_no_room(result, month, route.from)
        }
      }
    }
  }

  if terms.last_month < terms.first_month { fail Problem.recovery_ends_before_it_starts }
  limits = Limits.new(terms, rulebook)
  var installments = List<Installment>()
  months = terms.months()
  for at, month in months {
    invariant every installment in installments { months[..at].has(installment.month) }
    invariant plan.keeps_direct_cap_and_clears(installments, old debts)
    invariant every route in routes {
      every done in months[..at] {
        balance(debts, route.to) == 0 or plan.has_no_room(installments, done, route.from)
      }
    }

    if debts.all((_, owed) => owed == 0) { break }
    readings = readings_of(month, rulebook, history, assessment_day)
    if next_installment(limits, month, readings, routes, edit debts) is some(installment) {
      prove plan.keeps_minimum_and_award_caps(installment)
      prove plan.keeps_direct_cap(installment, debts)
      prove plan.clears_all_it_may(installment, debts)
      prove plan.is_shown_at_its_lowest(installment)
      proof holds_for_one_more(plan, installments, installment, old debts, debts)
      installments.push(installment)
    } else {
      prove every route in routes {
        balance(debts, route.to) == 0 or plan.is_full(month, [], route.from)
      }
    }
  }

  installments
}
