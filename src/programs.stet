// Works out each program's award from a household's facts, in dependency order.
import graph
import json { Json }
import time { YearMonth }
import ./formula { Formula, Scope }
import ./fraction { Fraction }
import ./money { Amount, Money, excess }
import ./problem { Problem }
import ./ratio { Ratio, Rounding }

// Something that's true of a household, such as its earnings or its number of children.
pub type Fact = Decimal(6)
pub type Facts = Map<Text, Fact>

pub data Program {
  name: Text,
  award: Text,  // a formula for the monthly award, in terms of facts and other programs' awards
}

pub Program is Json

// A formula whose names are all known, with the words that a Problem uses for it.
pub type Rule { title: Text, formula: Formula, pub readonly text: ProofOnly<Text> }
  claim formula.parse(@text) returns parsed and identical(parsed, @formula)

// Programs whose formulas have been checked.
pub type Rulebook {
  pub readonly programs: ProofOnly<List<Program>>,
  names: Set<Text>,         // every fact and program
  awards: Map<Text, Rule>,  // each comes after the programs that it depends on
}
  claim every program in @programs {
    @awards.get(program.name) is some(rule) and rule.text == program.award
  }
  claim every name, _ in @awards { is_program(@programs, name) }

// A household's facts and awards in one month, which are all that a formula may use.
pub type Assessment {
  pub readonly month: YearMonth,
  facts: ProofOnly<Facts>,
  values: Map<Text, Fraction>,
  pub readonly awards: Map<Text, Amount>,
}
  claim @scope().agrees_with(@values)

pub spec fn Assessment.scope(self) -> Scope { Scope { facts: @facts, awards: @awards } }

pub spec fn is_program(programs: [Program], name: Text) -> Bool {
  any program in programs { program.name == name }
}

// Each program's award is what its formula gives when the other programs' names stand for these
// same awards. So no program counts an award that hasn't been corrected.
pub spec fn are_due(scope: Scope, programs: [Program]) -> Bool {
  (every name, _ in scope.awards { is_program(programs, name) }) and every program in programs {
    scope.awards.get(program.name) is some(award)
      and award.units == max(formula.cents(program.award, scope, :half_up), 0)
  }
}

// The formula comes to the same whatever the programs pay.
pub spec fn ignores_awards(text: Text, programs: [Program]) -> Bool {
  opaque
  every scope: Scope {
    every rounding: Rounding {
      if every name, _ in scope.awards { is_program(programs, name) } {
        formula.cents(text, scope, rounding)
          == formula.cents(text, Scope { facts: scope.facts, awards: Map() }, rounding)
      }
    }
  }
}

// No fact has a program's name.
pub spec fn Rulebook.fits(self, facts: Facts) -> Bool {
  every program in @programs { not facts.has(program.name) }
}

pub spec fn are_distinct(names: [Text]) -> Bool {
  every j in 0..names.size {
    every i in 0..j { names[i] != names[j] }
  }
}

pub fn Rulebook.new(programs: [Program], facts: Facts) -> Rulebook {
  claim if succeeds { are_distinct(programs.map(program => program.name)) }
  claim if succeeds { result.programs == programs and result.fits(facts) }

  names = distinct_names(facts.keys() + programs.map(program => program.name))
  var rules = Map<Text, Rule>()
  for program in programs {
    rules[program.name] = Rule.new("the award of {program.name}", program.award, names)
  }

  Rulebook { programs: proof_only(programs), names, awards: in_dependency_order(rules) }
}

fn distinct_names(names: [Text]) -> Set<Text> {
  claim if succeeds { are_distinct(names) }

  var seen = Set<Text>()
  for name in names {
    if not formula.is_name(name) { fail Problem.bad_name(name) }
    if seen.has(name) { fail Problem.repeated_name(name) }
    seen.add(name)
  }

  seen
}

fn in_dependency_order(rules: Map<Text, Rule>) -> Map<Text, Rule> {
  claim if succeeds {
    every name: Text { identical(result.get(name), rules.get(name)) }
  }

  var ordered = Map<Text, Rule>()
  for name in dependency_order(rules) { ordered[name] = rules[name] }
  if not rules.all((name, _) => ordered.has(name)) { panic("the order has every program") }
  ordered
}

fn dependency_order(rules: Map<Text, Rule>) -> List<Text> {
  var edges = List<(Text, Text)>()
  for program, rule in rules {
    for name in rule.formula.names {
      if rules.has(name) { edges.push((program, name)) }
    }
  }

  match graph.dependency_order(rules.keys(), edges) {
    :sorted(order) => order
    :cycle(names) => fail Problem.circular_programs(names)
  }
}

pub fn Rulebook.has_program(self, name: Str) -> Bool { @awards.has(name) }

// Reads a formula that may use any fact or award.
pub fn Rulebook.compile(self, title: Str, text: Str) -> Rule { Rule.new(title, text, @names) }

// Returns the first program that the rule names, even in a branch that's never taken.
pub fn Rulebook.first_program_in(self, rule: Rule) -> Text? {
  claim if result is none { ignores_awards(rule.text, @programs) }

  for name in rule.formula.names {
    if @has_program(name) { return name }
  }

  none
}

fn Rule.new(title: Str, text: Str, known_names: Set<Text>) -> Rule {
  claim if succeeds { result.text == text }

  parsed = formula.parse(text) catch e { fail Problem.bad_formula(title, e) }
  for name in parsed.names {
    if not known_names.has(name) { fail Problem.unknown_name(title, name) }
  }

  Rule { title, formula: parsed, text: proof_only(text) }
}

fn values_of(facts: Facts) -> Map<Text, Fraction> {
  claim every name, value in result {
    facts.get(name) is some(fact) and value.is_exactly(Ratio.scaled(fact.units, 6))
  }

  var values = Map<Text, Fraction>()
  for name, fact in facts { values[name] = Fraction.from_decimal(fact) }
  values
}

// `facts` has to have the names that the rulebook was made with.
pub fn Rulebook.assess(self, facts: Facts, month: YearMonth) -> Assessment {
  claim if succeeds {
    result.month == month and identical(result.scope().facts, facts)
  }

  claim if succeeds and @fits(facts) { are_due(result.scope(), @programs) }

  var values = values_of(facts), awards = Map<Text, Amount>()
  for name, rule in @awards {
    invariant Scope { facts, awards }.agrees_with(values)
    invariant every known, _ in values { facts.has(known) or awards.has(known) }
    invariant every other: Text {
      awards.has(other) == (@awards.has(other) and not _rest.has(other))
    }

    // An award stays right whatever the programs after it come to.
    invariant if @fits(facts) {
      every scope: Scope {
        if scope.agrees_with(values) {
          every done, award in awards {
            award.units == max(formula.cents(@awards[done].text, scope, :half_up), 0)
          }
        }
      }
    }

    // An award that tapers below zero is no award. Later programs count what would be paid.
    award = excess(rule.evaluate(values, month, :half_up), 0)
    awards[name] = award
    values[name] = Fraction.from_decimal<Money>(award)
  }

  Assessment { month, facts: proof_only(facts), values, awards }
}

// Keeps the awards as they were set, and puts other facts beside them.
pub fn Assessment.with_facts(self, facts: Facts) -> Assessment {
  claim result.month == @month and identical(result.scope(), Scope { facts, awards: @awards })

  var values = values_of(facts)
  for name, award in @awards {
    invariant every known, value in values {
      _rest.has(known) or value.is_exactly(Scope { facts, awards: @awards }.value_of(known))
    }

    values[name] = Fraction.from_decimal<Money>(award)
  }

  Assessment { month: @month, facts: proof_only(facts), values, awards: @awards }
}

pub fn Assessment.evaluate(self, rule: Rule, rounding: Rounding) -> Money {
  claim if succeeds { result.units == formula.cents(rule.text, @scope(), rounding) }

  rule.evaluate(@values, @month, rounding)
}

fn Rule.evaluate(self, values: Map<Text, Fraction>, month: YearMonth, rounding: Rounding) -> Money {
  claim if succeeds {
    every scope: Scope {
      if scope.agrees_with(values) { result.units == formula.cents(@text, scope, rounding) }
    }
  }

  exact = @formula.evaluate(values) catch formula.DivisionByZero(_) {
    fail Problem.division_by_zero(@title, month)
  }

  exact.to_money(rounding) else fail Problem.result_too_large(@title, month)
}
