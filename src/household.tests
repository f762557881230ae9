import ./helpers { day, earnings, month }

const rules = BlameRules { report_within_days: 10 }

fn history(changes: [Change]) -> History {
  starting_facts: Facts = Map.of_pairs([("earnings", Fact(0))])
  History.new(starting_facts, changes)
}

test "a report on the last allowed day is in time" {
  expect not rules.is_late(earnings(900, "01-25", "02-04"))
  expect rules.is_late(earnings(900, "01-25", "02-05"))
  expect not rules.is_late(earnings(900, "01-25", "01-02"))
}

test "a late report is blamed from the day of the change until the day of the report" {
  change = earnings(900, "02-01", "04-01", "06-01")
  expect not rules.blames_household(change, day("01-31"))
  expect rules.blames_household(change, day("02-01"))
  expect rules.blames_household(change, day("03-31"))
  expect not rules.blames_household(change, day("04-01"))
}

test "the agency's grace ends when it runs out, or when the change is processed" {
  lenient = BlameRules { ..rules, agency_grace_days: 10 }
  expect lenient.blames_household(earnings(900, "02-01", "04-01"), day("04-10"))
  expect not lenient.blames_household(earnings(900, "02-01", "04-01"), day("04-11"))
  expect lenient.blames_household(earnings(900, "02-01", "04-01", "04-05"), day("04-04"))
  expect not lenient.blames_household(earnings(900, "02-01", "04-01", "04-05"), day("04-05"))
  expect not lenient.blames_household(earnings(900, "03-30", "04-01"), day("04-02"))
}

test "the latest change to have happened counts, whenever it was reported" {
  past = history([earnings(500, "03-01", "03-02"), earnings(900, "02-01", "06-15")])
  expect past.true_facts(day("01-31"))["earnings"] == 0
  expect past.true_facts(day("02-01"))["earnings"] == 900
  expect past.true_facts(day("07-01"))["earnings"] == 500
  expect past.agency_facts(day("02-01"), rules)["earnings"] == 0
  expect past.agency_facts(day("03-01"), rules)["earnings"] == 500
}

test "a later report corrects an earlier one, and is blamed only for the correction" {
  past = history([earnings(900, "02-01", "05-15"), earnings(700, "02-01", "02-03")])
  expect past.true_facts(day("03-01"))["earnings"] == 900
  expect past.agency_facts(day("03-01"), rules)["earnings"] == 700
}

test "a month has the facts of each of its days, and none that were corrected or came later" {
  past = history([
    earnings(1, "01-31", "01-01"),
    earnings(2, "02-01", "01-01"),
    earnings(3, "02-10", "01-01"),
    earnings(4, "02-10", "01-02"),
    earnings(5, "02-28", "01-01"),
    earnings(6, "03-01", "01-01"),
  ])
  expect past.true_facts_in(month(1)).map(facts => facts["earnings"]) == [0, 1]
  expect past.true_facts_in(month(2)).map(facts => facts["earnings"]) == [2, 4, 5]
  expect past.true_facts_in(month(4)).map(facts => facts["earnings"]) == [6]
}

test "changes that make no sense are refused" {
  change = earnings(900, "02-01", "03-01", "03-01")
  expect history([change, change]).changes.size == 2
  expect history([change, Change { ..change, value: 1 }]) fails :conflicting_changes("earnings", _)
  expect history([Change { ..change, fact: "rent" }]) fails :unknown_fact("rent")
  expect history([earnings(900, "02-01", "03-01", "02-28")]) fails :processed_before_reported(_, _)
}
