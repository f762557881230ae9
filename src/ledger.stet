// Compares each payment with its corrected award, and says who caused the difference.
import json { Json }
import time { Date, YearMonth, days_between }
import ./balances { Balances, balance, total_by_program }
import ./formula { Scope }
import ./household { BlameRules, Change, History, Record }
import ./money { Amount, Money, excess }
import ./problem { Problem }
import ./programs { Program, Rulebook, are_due }

// What each program paid in each month. Only these months are reviewed.
pub type Payments = Map<YearMonth, Map<Text, Amount>>

// The day of the month whose facts set that month's awards. A shorter month uses its last day.
pub type AssessmentDay = Int where 1 <= it <= 31

// One program's payment in one month. The last two fields add up to `paid - due`, so they're
// positive for an overpayment and negative for an underpayment.
pub type Line {
  pub readonly month: YearMonth,
  pub readonly program: Text,
  pub readonly paid: Amount,
  pub readonly due: Amount,       // the award on the true facts
  pub readonly expected: Amount,  // the award without the changes that the household is blamed for
  pub readonly late_reporting: Money,
  pub readonly agency_delay: Money,
}
  // The whole difference is assigned, and neither cause pulls against it.
  claim @late_reporting + @agency_delay == @paid - @due
  claim if @paid >= @due { @late_reporting >= 0 and @agency_delay >= 0 }
  claim if @paid <= @due { @late_reporting <= 0 and @agency_delay <= 0 }

  // The household is never blamed for more than its late reports changed the award by.
  claim min(@expected - @due, 0) <= @late_reporting <= max(@expected - @due, 0)

  // It's blamed for all of the difference that lies between the due and expected awards.
  claim @late_reporting >= min(@paid, @expected) - @due or @paid < @due
  claim @late_reporting <= max(@paid, @expected) - @due or @paid > @due

  // The agency isn't blamed if it paid what it should have on what it knew.
  claim if @paid == @expected { @agency_delay == 0 }

pub Line is Json

pub fn Line.overpaid(self) -> Amount { excess(@paid, @due) }
pub fn Line.underpaid(self) -> Amount { excess(@due, @paid) }
pub fn Line.recoverable(self) -> Amount { excess(@late_reporting, 0) }
pub fn Line.overpaid_by_agency(self) -> Amount { excess(@agency_delay, 0) }

pub fn assessed_on(month: YearMonth, day: AssessmentDay) -> Date {
  claim result.year == month.year and result.month == month.month
  claim result.day == min(day, month.last_day().day)

  month.first_day().with_day(day)
}

// Late reporting would have moved the payment from `due` to `expected`. It's blamed for as much of
// that move as the real payment made, so the two causes never pull in opposite directions.
fn caused_by_late_reporting(paid: Amount, due: Amount, expected: Amount) -> Money {
  if paid >= due { excess(min(paid, expected), due) } else { -excess(due, max(paid, expected)) }
}

fn attribute(month: YearMonth, program: Str, paid: Amount, due: Amount, expected: Amount) -> Line {
  late_reporting = caused_by_late_reporting(paid, due, expected)
  agency_delay = paid - due - late_reporting
  Line { month, program, paid, due, expected, late_reporting, agency_delay }
}

pub spec fn blames_fairly(
  line: Line,
  changes: [Change],
  rules: BlameRules,
  assessment_day: AssessmentDay,
) -> Bool {
  day = assessed_on(line.month, assessment_day)
  if changes.all(change => rules.excuses(change, day)) { line.late_reporting == 0 } else { true }
}

// `award` is what a program's formula gives on `day`, if only the changes that `counts` are known.
spec fn is_award(
  award: Amount,
  program: Text,
  programs: [Program],
  record: Record,
  day: Date,
  counts: fn(Change) -> Bool,
) -> Bool {
  any scope: Scope {
    record.has_facts(scope.facts, day, counts)
      and are_due(scope, programs)
      and scope.awards.get(program) == award
  }
}

// `due` follows from every change, and `expected` from those that the household is in the clear
// over.
pub spec fn is_recalculated(
  line: Line,
  programs: [Program],
  record: Record,
  rules: BlameRules,
  assessment_day: AssessmentDay,
) -> Bool {
  opaque
  day = assessed_on(line.month, assessment_day)
  is_award(line.due, line.program, programs, record, day, _ => true)
    and is_award(
      line.expected,
      line.program,
      programs,
      record,
      day,
      change => rules.excuses(change, day),
    )
}

spec fn is_as_paid(line: Line, payments: Payments) -> Bool {
  payments.get(line.month) is some(paid) and paid.get(line.program) == line.paid
}

spec fn has_line(lines: [Line], month: YearMonth, program: Text) -> Bool {
  any line in lines { line.month == month and line.program == program }
}

// Each line has what was really paid, and each payment has a line.
pub spec fn covers(lines: [Line], payments: Payments) -> Bool {
  lines.all(line => is_as_paid(line, payments)) and every month, paid in payments {
    every program, _ in paid { has_line(lines, month, program) }
  }
}

// No two lines are about the same payment.
pub spec fn has_no_repeats(lines: [Line]) -> Bool {
  every j in 0..lines.size {
    every i in 0..j {
      lines[i].month != lines[j].month or lines[i].program != lines[j].program
    }
  }
}

// Returns a line for each payment, by month and then in dependency order.
pub fn recalculate(
  rulebook: Rulebook,
  history: History,
  payments: Payments,
  rules: BlameRules,
  assessment_day: AssessmentDay,
) -> List<Line> {
  spec record = history.record()
  proved require rulebook.fits(record.starting_facts)

  claim if succeeds { covers(result, payments) }
  claim if succeeds { has_no_repeats(result) }
  claim if succeeds {
    every line in result { blames_fairly(line, record.changes, rules, assessment_day) }
  }

  claim if succeeds {
    every line in result {
      is_recalculated(line, rulebook.programs, record, rules, assessment_day)
    }
  }

  var lines = List<Line>()
  months = payments.keys().sorted()
  for at, month in months {
    invariant every done in months[..at] {
      every program, _ in payments[done] { has_line(lines, done, program) }
    }

    invariant every line in lines { months[..at].has(line.month) }

    prove not months[..at].has(month)
    day = assessed_on(month, assessment_day)
    due = rulebook.assess(history.true_facts(day), month).awards
    expected = if history.changes.any(change => rules.blames_household(change, day)) {
      rulebook.assess(history.agency_facts(day, rules), month).awards
    } else {
      due
    }

    compared = compare_month(month, payments[month], due, expected)
    prove every line in compared {
      is_recalculated(line, rulebook.programs, record, rules, assessment_day)
    }

    lines.append(compared)
  }

  lines
}

// Each Map is by program.
fn compare_month(
  month: YearMonth,
  paid: Map<Text, Amount>,
  due: Map<Text, Amount>,
  expected: Map<Text, Amount>,
) -> List<Line> {
  claim if succeeds {
    every line in result { line.month == month and paid.get(line.program) == line.paid }
  }

  claim if succeeds {
    every program, _ in paid { has_line(result, month, program) }
  }

  claim if succeeds { has_no_repeats(result) }
  claim if succeeds {
    every line in result {
      due.get(line.program) == line.due and expected.get(line.program) == line.expected
    }
  }

  claim if succeeds and identical(expected, due) {
    every line in result { line.late_reporting == 0 }
  }

  for program, _ in paid {
    if not due.has(program) { fail Problem.unknown_program(program) }
  }

  // Taking a forgotten payment for 0 would pay that month's award a second time, as arrears.
  for program, _ in due {
    if not paid.has(program) { fail Problem.missing_payment(program, month) }
  }

  due.keys()
    .map(program => attribute(month, program, paid[program], due[program], expected[program]))
}

// Adds up `amount_of` over one program's lines, in cents.
pub spec fn sum_for(lines: [Line], program: Text, amount_of: fn(Line) -> Money) -> Int {
  lines.sum(line => if line.program == program { amount_of(line).units } else { 0 })
}

// What each program's lines add up to.
pub data Totals {
  overpaid: Balances,
  blamed_on_household: Balances,  // this and the next are the two parts of `overpaid`
  blamed_on_agency: Balances,
  underpaid: Balances,
}

pub fn totals(lines: [Line]) -> Totals {
  claim if succeeds {
    every program: Text {
      overpaid = balance(result.overpaid, program).units
      household = balance(result.blamed_on_household, program).units
      agency = balance(result.blamed_on_agency, program).units
      underpaid = balance(result.underpaid, program).units
      overpaid == household + agency
        and overpaid == sum_for(lines, program, line => max(line.paid - line.due, 0))
        and household == sum_for(lines, program, line => max(line.late_reporting, 0))
        and agency == sum_for(lines, program, line => max(line.agency_delay, 0))
        and underpaid == sum_for(lines, program, line => max(line.due - line.paid, 0))
    }
  }

  Totals {
    overpaid: total_by_program(lines, line => line.program, line => line.overpaid()),
    blamed_on_household: total_by_program(lines, line => line.program, line => line.recoverable()),
    blamed_on_agency: total_by_program(
      lines,
      line => line.program,
      line => line.overpaid_by_agency(),
    ),
    underpaid: total_by_program(lines, line => line.program, line => line.underpaid()),
  }
}
