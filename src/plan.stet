// States every limit on a schedule. The scheduler is proved against this, and none of it is run.
part of recovery

// These four say what the terms come to in one reading of a month, in cents.
spec fn Terms.minimum_in(self, scope: Scope) -> Int {
  max(cents(@protected_minimum, scope, :ceiling), 0)
}

spec fn Terms.other_income_in(self, scope: Scope) -> Int { cents(@other_income, scope, :floor) }

spec fn Terms.spare_in(self, scope: Scope) -> Int {
  @other_income_in(scope) + scope.awards.values().sum(award => award.units) - @minimum_in(scope)
}

spec fn Terms.cap_in(self, scope: Scope, source: Source) -> Int {
  :program(name) = source else return max(cents(@max_direct_payment, scope, :floor), 0)
  limit = @max_deductions.get(name) else return 0
  min(max(cents(limit, scope, :floor), 0), (scope.awards.get(name) else 0).units)
}

// The parts of a case that a schedule is worked out from.
pub spec data Plan { terms: Terms, forecast: Forecast }

// In every reading of its month, the installment keeps the minimum, and no award gives more than
// its cap.
pub spec fn Plan.keeps_minimum_and_award_caps(self, installment: Installment) -> Bool {
  opaque
  @forecast.in_every_reading(
    installment.month,
    scope => @terms.keeps_minimum_and_award_caps(scope, installment.deductions),
  )
}

spec fn Terms.keeps_minimum_and_award_caps(self, scope: Scope, deductions: [Transfer]) -> Bool {
  deductions.sum(deduction => deduction.amount.units) <= @spare_in(scope) and every name: Text {
    taken_from(deductions, :program(name)) <= @cap_in(scope, :program(name))
  }
}

// In every reading of its month, the installment's direct payments are within their cap, apart from
// the remainders that it clears (see clearing.stet). `left` is what's owed after it.
spec fn Plan.keeps_direct_cap(self, installment: Installment, left: Debts) -> Bool {
  opaque
  any cleared: Remainders {
    cleared.are_due(installment.deductions, left, @terms.clear_up_to)
      and @forecast.in_every_reading(
        installment.month,
        scope => @terms.keeps_direct_cap(scope, installment.deductions, cleared),
      )
  }
}

spec fn Terms.keeps_direct_cap(
  self,
  scope: Scope,
  deductions: [Transfer],
  cleared: Remainders,
) -> Bool {
  taken_from(deductions, :direct) - cleared.total() <= @cap_in(scope, :direct)
}

// The installment lists a reading of its month, and no other has less income above its minimum.
pub spec fn Plan.is_shown_at_its_lowest(self, installment: Installment) -> Bool {
  opaque
  @forecast.in_some_reading(installment.month, scope => installment.lists(@terms, scope))
    and @forecast.in_every_reading(
      installment.month,
      scope => installment.spare() <= @terms.spare_in(scope),
    )
}

spec fn Installment.lists(self, terms: Terms, scope: Scope) -> Bool {
  identical(@awards, scope.awards)
    and @other_income.units == terms.other_income_in(scope)
    and @protected_minimum.units == terms.minimum_in(scope)
}

spec fn Installment.spare(self) -> Int {
  @other_income.units + @awards.values().sum(award => award.units) - @protected_minimum.units
}

// After these deductions, the household is down to its minimum or `source` has given all it may.
// Only a direct payment that clears a debt can pass a cap.
spec fn Terms.is_full(self, scope: Scope, deductions: [Transfer], source: Source) -> Bool {
  deductions.sum(deduction => deduction.amount.units) >= @spare_in(scope)
    or taken_from(deductions, source) >= @cap_in(scope, source)
}

spec fn Plan.is_full(self, month: YearMonth, deductions: [Transfer], source: Source) -> Bool {
  opaque
  @forecast.in_some_reading(month, scope => @terms.is_full(scope, deductions, source))
}

// The month has no room for another cent from `source`, with its installment or without one.
pub spec fn Plan.has_no_room(
  self,
  installments: [Installment],
  month: YearMonth,
  source: Source,
) -> Bool {
  @is_full(month, [], source) or any installment in installments {
    installment.month == month and @is_full(month, installment.deductions, source)
  }
}

// This is in cents.
pub spec fn scheduled_for(installments: [Installment], program: Text) -> Int {
  installments.sum(installment => repaid_to(installment.deductions, program))
}

// The installments are within the terms' months and in order, so no month has two.
pub spec fn is_on_time(installments: [Installment], terms: Terms) -> Bool {
  every j, installment in installments {
    terms.first_month <= installment.month <= terms.last_month
      and every i in 0..j { installments[i].month < installment.month }
  }
}
