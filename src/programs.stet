// Works out each program's award from a household's facts, in dependency order.
import graph
import json { Json }
import time { YearMonth }
import ./formula { Formula }
import ./fraction { Fraction }
import ./money { Amount, Money, excess }
import ./problem { Problem }
import ./ratio { Rounding }

// Something that's true of a household, such as its earnings or its number of children.
pub type Fact = Decimal(6)
pub type Facts = Map<Text, Fact>

pub data Program {
  name: Text,
  award: Text,  // a formula for the monthly award, in terms of facts and other programs' awards
}

pub Program is Json

// A formula whose names are all known, with the words that a Problem uses for it.
pub type Rule { title: Text, formula: Formula }

// Programs whose formulas have been checked.
pub type Rulebook {
  names: Set<Text>,                 // every fact and program
  awards: Map<Text, Rule> = Map(),  // each comes after the programs that it depends on
}

// A household's facts in one month, and the awards that follow from them.
pub type Assessment {
  pub readonly month: YearMonth,
  values: Map<Text, Fraction>,
  pub readonly awards: Map<Text, Amount> = Map(),
}

pub spec fn are_distinct(names: [Text]) -> Bool {
  every j in 0..names.size {
    every i in 0..j { names[i] != names[j] }
  }
}

pub fn Rulebook.new(programs: [Program], facts: Facts) -> Rulebook {
  claim if succeeds { are_distinct(programs.map(program => program.name)) }

  program_names = programs.map(program => program.name)
  var rulebook = Rulebook { names: distinct_names(facts.keys() + program_names) }
  var rules = Map<Text, Rule>()
  for program in programs {
    rules[program.name] = rulebook.compile("the award of {program.name}", program.award)
  }

  for name in dependency_order(rules) { rulebook.awards[name] = rules[name] }

  rulebook
}

fn distinct_names(names: [Text]) -> Set<Text> {
  claim if succeeds { are_distinct(names) }

  var seen = Set<Text>()
  for name in names {
    if not formula.is_name(name) { fail Problem.bad_name(name) }
    if seen.has(name) { fail Problem.repeated_name(name) }
    seen.add(name)
  }

  seen
}

fn dependency_order(rules: Map<Text, Rule>) -> List<Text> {
  var edges = List<(Text, Text)>()
  for program, rule in rules {
    for name in rule.formula.names {
      if rules.has(name) { edges.push((program, name)) }
    }
  }

  match graph.dependency_order(rules.keys(), edges) {
    :sorted(order) => order
    :cycle(names) => fail Problem.circular_programs(names)
  }
}

pub fn Rulebook.has_program(self, name: Str) -> Bool { @awards.has(name) }

// Reads a formula that may use any fact or award.
pub fn Rulebook.compile(self, title: Str, text: Str) -> Rule {
  parsed = formula.parse(text) catch e { fail Problem.bad_formula(title, e) }
  for name in parsed.names {
    if not @names.has(name) { fail Problem.unknown_name(title, name) }
  }

  Rule { title, formula: parsed }
}

// `facts` has to have the names that the rulebook was made with.
pub fn Rulebook.assess(self, facts: Facts, month: YearMonth) -> Assessment {
  var assessment = Assessment { month, values: Map() }
  for name, fact in facts { assessment.values[name] = Fraction.from_decimal(fact) }

  for name, rule in @awards {
    // An award that tapers below zero is no award. Later programs count what would be paid.
    award = excess(assessment.evaluate(rule, :half_up), 0)
    assessment.awards[name] = award
    assessment.values[name] = Fraction.from_decimal<Money>(award)
  }

  assessment
}

pub fn Assessment.evaluate(self, rule: Rule, rounding: Rounding) -> Money {
  exact = rule.formula.evaluate(@values) catch formula.DivisionByZero(_) {
    fail Problem.division_by_zero(rule.title, @month)
  }

  exact.to_money(rounding) else fail Problem.result_too_large(rule.title, @month)
}
