// The ways that a month of recovery may turn out. Each is called a reading, and has the corrected
// awards or those in payment, with the true facts of any one day of the month.
import time { Date, YearMonth }
import ./formula { Scope }
import ./household { Change, History, Record }
import ./ledger { AssessmentDay, assessed_on }
import ./money { Amount }
import ./programs { Assessment, Facts, Program, Rulebook, are_due }

// The parts of a case that the readings follow from.
pub spec data Forecast { programs: [Program], record: Record, assessment_day: AssessmentDay }

// Until the agency has processed a change, the household may be paid either set of awards.
type AwardSet = corrected | in_payment

spec fn AwardSet.counts(self, change: Change, day: Date) -> Bool {
  self is :corrected or (change.processed is some(processed) and processed <= day)
}

// `awards` are due on the month's assessment day, from the changes that the set counts.
spec fn Forecast.has_awards(
  self,
  awards: Map<Text, Amount>,
  month: YearMonth,
  set: AwardSet,
) -> Bool {
  opaque
  day = assessed_on(month, @assessment_day)
  any facts: Facts {
    @record.has_facts(facts, day, change => set.counts(change, day))
      and are_due(Scope { facts, awards }, @programs)
  }
}

// `scope` has one set of the month's awards, and the facts that are true on `day`.
spec fn Forecast.is_reading(
  self,
  scope: Scope,
  month: YearMonth,
  set: AwardSet,
  day: Date,
) -> Bool {
  opaque
  @has_awards(scope.awards, month, set) and @record.has_facts(scope.facts, day, _ => true)
}

pub spec fn Forecast.in_every_reading(self, month: YearMonth, holds: fn(Scope) -> Bool) -> Bool {
  every set: AwardSet {
    every day: Date {
      if day.year_month() == month {
        any scope: Scope { @is_reading(scope, month, set, day) and holds(scope) }
      }
    }
  }
}

pub spec fn Forecast.in_some_reading(self, month: YearMonth, holds: fn(Scope) -> Bool) -> Bool {
  any set: AwardSet {
    any day: Date {
      day.year_month() == month
        and any scope: Scope { @is_reading(scope, month, set, day) and holds(scope) }
    }
  }
}

// `readings` has every reading of the month, and nothing else.
pub spec fn Forecast.has_readings(self, readings: [Assessment], month: YearMonth) -> Bool {
  (every reading in readings {
    any set: AwardSet {
      any day: Date {
        day.year_month() == month and @is_reading(reading.scope(), month, set, day)
      }
    }
  })
    and every set: AwardSet {
      every day: Date {
        if day.year_month() == month {
          any reading in readings { @is_reading(reading.scope(), month, set, day) }
        }
      }
    }
}

// Returns the readings of the corrected awards and then of those in payment, each in order of day.
// Days with no change between them share one.
pub fn readings_of(
  month: YearMonth,
  rulebook: Rulebook,
  history: History,
  assessment_day: AssessmentDay,
) -> List<Assessment> {
  spec forecast = Forecast { programs: rulebook.programs, record: history.record(), assessment_day }
  proved require rulebook.fits(forecast.record.starting_facts)

  claim if succeeds {
    not result.is_empty() and forecast.has_readings(result, month)
  }

  assessed = assessed_on(month, assessment_day)
  corrected = rulebook.assess(history.true_facts(assessed), month)
  in_payment = rulebook.assess(history.processed_facts(assessed), month)
  prove forecast.has_awards(corrected.awards, month, :corrected)
  prove forecast.has_awards(in_payment.awards, month, :in_payment)

  spells = history.true_facts_in(month)
  readings = spells.map(facts => corrected.with_facts(facts))
    + spells.map(facts => in_payment.with_facts(facts))

  // A day's facts are those of one of the spells, which is listed once with each set of awards.
  prove every day: Date {
    every at, facts in spells {
      if forecast.record.has_facts(facts, day, _ => true) {
        forecast.is_reading(readings[at].scope(), month, :corrected, day)
          and forecast.is_reading(readings[spells.size + at].scope(), month, :in_payment, day)
      }
    }
  }

  // So no reading is missed. The proof is quicker and steadier if it takes one set at a time.
  prove every set: AwardSet {
    every day: Date {
      if day.year_month() == month {
        any reading in readings { forecast.is_reading(reading.scope(), month, set, day) }
      }
    }
  } by {
    cases set
  }

  readings
}
