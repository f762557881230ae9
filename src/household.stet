// A household's changes over time, and who is to blame while one hasn't been acted on.
import json { Json }
import time { Date, days_between }
import ./problem { Problem }
import ./programs { Fact, Facts }

pub data Change {
  fact: Text,
  value: Fact,  // what the fact became
  happened: Date,
  reported: Date,    // may be before it happened, if the household gave notice
  processed: Date?,  // none if the agency still hasn't acted on it
}

pub type Days = Int where it >= 0

pub data BlameRules {
  report_within_days: Days,     // how long the household has to report a change
  agency_grace_days: Days = 0,  // how long after a late report the household is still blamed
}

pub Change is Json
pub BlameRules is Json

pub fn BlameRules.is_late(self, change: Change) -> Bool {
  days_between(change.happened, change.reported) > @report_within_days
}

// Returns whether it's the household's fault if an award that's set on `day` leaves out the change.
pub fn BlameRules.blames_household(self, change: Change, day: Date) -> Bool {
  @is_late(change)
    and days_between(change.happened, day) >= 0
    and days_between(change.reported, day) < @agency_grace_days
    and not (change.processed is some(processed) and days_between(processed, day) >= 0)
}

pub type History {
  starting_facts: Facts,
  pub readonly changes: List<Change>,  // in the order that they take effect
}

// The changes may be in any order. Of two to one fact on one day, the later report corrects the
// earlier one.
pub fn History.new(starting_facts: Facts, changes: [Change]) -> History {
  claim if succeeds { is_permutation(result.changes, changes) }

  var values = Map<(Text, Date, Date), Fact>()
  for change in changes {
    Change { fact, value, happened, reported, processed } = change
    if not starting_facts.has(fact) { fail Problem.unknown_fact(fact) }
    if processed is some(day) and day < reported {
      fail Problem.processed_before_reported(fact, happened)
    }

    if values.get_or_insert((fact, happened, reported), value) != value {
      fail Problem.conflicting_changes(fact, happened)
    }
  }

  History { starting_facts, changes: changes.sorted_by(each => (each.happened, each.reported)) }
}

// Returns what was really true on `day`.
pub fn History.true_facts(self, day: Date) -> Facts { @facts_on(day, _ => true) }

// Returns the facts that the agency answers for on `day`: the true ones, without the changes that
// the household is blamed for.
pub fn History.agency_facts(self, day: Date, rules: BlameRules) -> Facts {
  @facts_on(day, change => not rules.blames_household(change, day))
}

fn History.facts_on(self, day: Date, counts: fn(Change) -> Bool) -> Facts {
  var facts = @starting_facts
  for change in @changes {
    if change.happened > day { break }
    if counts(change) { facts[change.fact] = change.value }
  }

  facts
}
