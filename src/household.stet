// A household's changes over time, and who is to blame while one hasn't been acted on.
import json { Json }
import time { Date, YearMonth, days_between }
import ./problem { Problem }
import ./programs { Fact, Facts }

pub data Change {
  fact: Text,
  value: Fact,  // what the fact became
  happened: Date,
  reported: Date,    // may be before it happened, if the household gave notice
  processed: Date?,  // none if the agency still hasn't acted on it
}

pub type Days = Int where it >= 0

pub data BlameRules {
  report_within_days: Days,     // how long the household has to report a change
  agency_grace_days: Days = 0,  // how long after a late report the household is still blamed
}

pub Change is Json
pub BlameRules is Json

pub fn Change.is_processed_by(self, day: Date) -> Bool {
  @processed is some(processed) and days_between(processed, day) >= 0
}

pub spec fn Change.is_in_order(self) -> Bool {
  not (@processed is some(processed) and processed < @reported)
}

// The ways that a household is in the clear over a change, for an award that's set on `day`.
pub spec fn BlameRules.excuses(self, change: Change, day: Date) -> Bool {
  days_between(change.happened, change.reported) <= @report_within_days
    or days_between(day, change.happened) > 0
    or days_between(change.reported, day) >= @agency_grace_days
    or (change.processed is some(processed) and days_between(processed, day) >= 0)
}

pub fn BlameRules.is_late(self, change: Change) -> Bool {
  days_between(change.happened, change.reported) > @report_within_days
}

// Returns whether it's the household's fault if an award that's set on `day` leaves out the change.
pub fn BlameRules.blames_household(self, change: Change, day: Date) -> Bool {
  claim result == not @excuses(change, day)

  @is_late(change)
    and days_between(change.happened, day) >= 0
    and days_between(change.reported, day) < @agency_grace_days
    and not change.is_processed_by(day)
}

// A household as the caseworker gave it.
pub spec data Record { starting_facts: Facts, changes: [Change] }

spec fn is_later(change: Change, other: Change) -> Bool {
  change.happened > other.happened
    or (change.happened == other.happened and change.reported > other.reported)
}

spec fn sets(change: Change, fact: Text, day: Date) -> Bool {
  change.fact == fact and change.happened <= day
}

// Each fact has the value of its latest change that had happened by `day` and that `counts`, or
// else the value that it started with.
pub spec fn Record.has_facts(self, facts: Facts, day: Date, counts: fn(Change) -> Bool) -> Bool {
  every name: Text { facts.has(name) == @starting_facts.has(name) } and every name, value in facts {
    if @changes.any(change => sets(change, name, day) and counts(change)) {
      any latest in @changes {
        sets(latest, name, day)
          and counts(latest)
          and latest.value == value
          and every other in @changes {
            if sets(other, name, day) and counts(other) { not is_later(other, latest) }
          }
      }
    } else {
      value == @starting_facts[name]
    }
  }
}

pub type History {
  starting_facts: Facts,
  pub readonly changes: List<Change>,  // in the order that they take effect
  as_given: ProofOnly<List<Change>>,
}
  claim is_permutation(@changes, @as_given)
  claim every j, change in @changes {
    @starting_facts.has(change.fact) and every i in 0..j { not is_later(@changes[i], change) }
  }

pub spec fn History.record(self) -> Record {
  Record { starting_facts: @starting_facts, changes: @as_given }
}

// The changes may be in any order. Of two to one fact on one day, the later report corrects the
// earlier one.
pub fn History.new(starting_facts: Facts, changes: [Change]) -> History {
  claim if succeeds {
    identical(result.record(), Record { starting_facts, changes })
  }

  claim if succeeds { changes.all(change => change.is_in_order()) }

  var values = Map<(Text, Date, Date), Fact>()
  for change in changes {
    Change { fact, value, happened, reported, processed } = change
    if not starting_facts.has(fact) { fail Problem.unknown_fact(fact) }
    if processed is some(day) and day < reported {
      fail Problem.processed_before_reported(fact, happened)
    }

    if values.get_or_insert((fact, happened, reported), value) != value {
      fail Problem.conflicting_changes(fact, happened)
    }
  }

  History {
    starting_facts,
    changes: changes.sorted_by(each => (each.happened, each.reported)),
    as_given: proof_only(changes),
  }
}

// Returns what was really true on `day`.
pub fn History.true_facts(self, day: Date) -> Facts {
  claim @record().has_facts(result, day, _ => true)

  @facts_on(day, _ => true)
}

// Returns what was really true on the month's first day, and then on each later day of it that has
// a change. Each of these spells lasts until the next.
pub fn History.true_facts_in(self, month: YearMonth) -> List<Facts> {
  claim not result.is_empty()
  claim every facts in result {
    any day: Date {
      day.year_month() == month and @record().has_facts(facts, day, _ => true)
    }
  }

  claim every day: Date {
    if day.year_month() == month {
      any facts in result { @record().has_facts(facts, day, _ => true) }
    }
  }

  var spells = List<Facts>(), facts = @starting_facts, since = month.first_day()
  last_day = month.last_day()
  for at, change in @changes {
    invariant since.year_month() == month
    invariant every done in @changes[..at] { done.happened <= since }
    invariant Record { starting_facts: @starting_facts, changes: @changes[..at] }.has_facts(
      facts,
      since,
      _ => true,
    )

    invariant every spell in spells {
      any day: Date {
        day.year_month() == month and @record().has_facts(spell, day, _ => true)
      }
    }

    invariant every day: Date {
      if day.year_month() == month and day < since {
        any spell in spells { @record().has_facts(spell, day, _ => true) }
      }
    }

    if change.happened > last_day {
      proof @lasts_until_next_change(facts, since, at)
      break
    }

    // A day's facts are only known once all of its changes have been made.
    if change.happened > since {
      proof @lasts_until_next_change(facts, since, at)
      spells.push(facts)
      since = change.happened
    }

    facts[change.fact] = change.value
  }

  prove every day: Date {
    if since <= day <= last_day { @record().has_facts(facts, day, _ => true) }
  } by {
    if every change in @changes { change.happened <= last_day } {
      @lasts_until_next_change(facts, since, @changes.size)
    }
  }

  spells.push(facts)
  spells
}

// The facts that the first `count` changes leave stay true until the next one happens.
proof fn History.lasts_until_next_change(self, facts: Facts, since: Date, count: Int) {
  require 0 <= count <= @changes.size
  require every done in @changes[..count] { done.happened <= since }
  require Record { starting_facts: @starting_facts, changes: @changes[..count] }.has_facts(
    facts,
    since,
    _ => true,
  )

  claim every day: Date {
    if since <= day and (count == @changes.size or day < @changes[count].happened) {
      @record().has_facts(facts, day, _ => true)
    }
  } by {
    prove Record { starting_facts: @starting_facts, changes: @changes }.has_facts(
      facts,
      day,
      _ => true,
    )
  }
}

// Returns the facts that the agency answers for on `day`: the true ones, without the changes that
// the household is blamed for.
pub fn History.agency_facts(self, day: Date, rules: BlameRules) -> Facts {
  claim @record().has_facts(result, day, change => rules.excuses(change, day))

  @facts_on(day, change => not rules.blames_household(change, day))
}

// Returns the facts that the agency pays on: those of the changes that it has processed by `day`.
pub fn History.processed_facts(self, day: Date) -> Facts {
  claim @record().has_facts(result, day, change => change.is_processed_by(day))

  @facts_on(day, change => change.is_processed_by(day))
}

fn History.facts_on(self, day: Date, counts: pure fn(Change) -> Bool) -> Facts {
  claim @record().has_facts(result, day, counts)

  var facts = @starting_facts
  for at, change in @changes {
    invariant Record { starting_facts: @starting_facts, changes: @changes[..at] }.has_facts(
      facts, day, counts,
    )

    if change.happened > day { break }
    if counts(change) { facts[change.fact] = change.value }
  }

  // That's right for the sorted changes, and they're the same ones that were given.
  prove Record { starting_facts: @starting_facts, changes: @changes }.has_facts(facts, day, counts)
  prove every change in @changes { @as_given.has(change) }
  facts
}
