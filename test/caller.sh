#!/bin/sh
# Adds the library to a new program, as a user would. That program runs README.md's sample, and
# then names every part of a Case, a Review and a refusal, so none of them can be left private.
set -eu
library=$(cd "$(dirname "$0")/.." && pwd)
scratch=$(mktemp -d)
trap 'rm -rf "$scratch"' EXIT

stet new "$scratch/caller" tool empty
cd "$scratch/caller"
stet add "$library" agency/overpayments
cp "$library/examples/new-job.json" src/

cat > src/main.stet <<'STET'
import json
import agency/overpayments { Amount, Case, review }

fn arrears_withheld(case_json: [u8]) -> Amount {
  review(json.decode_strict<Case>(case_json)).accounts.sum(account => account.arrears_withheld)
}

const example: [u8] = embed "new-job.json"

fn main() { Console.print("{arrears_withheld(example)}") }
STET

cat > src/main.tests <<'STET'
import time { Date, YearMonth }
import agency/overpayments {
  Account, AssessmentDay, BlameRules, Change, Days, Fact, Facts, Installment, Line, Money, Payments,
  Problem, Program, Review, Settlement, SettlementKind, Sharing, Source, Terms, Transfer, Waived,
}

fn month(number: Int) -> YearMonth { YearMonth { year: 2026, month: number } }

// A job that's reported late leaves cash overpaid by 100, and food underpaid by 30.
fn case_by_hand() -> Case {
  var facts = Facts(), payments = Payments()
  facts["earnings"] = 0
  payments[month(2)] = Map.of_pairs([("cash", Amount(600)), ("food", Amount(220))])
  Case {
    programs: [
      Program { name: "cash", award: "600 - earnings" },
      Program { name: "food", award: "400 - 30% * cash" },
    ],
    assessment_day: AssessmentDay(1),
    blame: BlameRules { report_within_days: Days(10) },
    sharing: [Sharing { from: "food", to: "cash" }],
    recovery: Terms {
      first_month: month(3),
      last_month: month(3),
      protected_minimum: "800",
      other_income: "earnings",
      max_deductions: Map(),
      max_direct_payment: "100",
    },
    facts,
    changes: [
      Change {
        fact: "earnings",
        value: Fact(100),
        happened: Date { year: 2026, month: 1, day: 5 },
        reported: Date { year: 2026, month: 2, day: 20 },
        processed: none,
      },
    ],
    payments,
  }
}

test "a case is built by hand, and each part of its review is read" {
  outcome: Review = review(case_by_hand())
  line: Line = outcome.lines[1]
  account: Account = outcome.accounts[0]
  installment: Installment = outcome.schedule[0]
  expect line.program == "food" and line.late_reporting == Money(-30)
  expect account.waived == Waived { agency_delay: 0, small_balance: 0, unrecoverable: 20 }
  expect outcome.offsets == [Transfer { from: Source.program("food"), to: "cash", amount: 30 }]
  expect installment.deductions == [Transfer { from: Source.direct, to: "cash", amount: 50 }]
  expect json.decode_strict<Review>(json.encode(outcome)) == outcome
}

test "what has been settled is listed by hand" {
  paid = Settlement { month: month(2), kind: SettlementKind.repayment, program: "cash", amount: 120 }
  account = review(Case { ..case_by_hand(), settled: [paid] }).accounts[0]
  expect account.repaid == 100 and account.refund_due == 20 and account.waived.written_off == 0
  expect account.arrears_paid == 0 and account.arrears_excess == 0
}

test "a refusal is told from the others, and is put in words" {
  expect review(Case { ..case_by_hand(), facts: Facts() }) fails :unknown_name(_, "earnings")
  expect "{Problem.totals_too_large}" == "the sums add up to more than can be counted"
}

test "a slip that would give a wrong schedule is refused" {
  var twice = case_by_hand(), cents = case_by_hand(), split = case_by_hand()
  twice.recovery.other_income = "earnings + food"
  expect review(twice) fails :award_in_other_income("food")
  cents.recovery.protected_minimum = "800 + 5%"
  expect review(cents) fails :bad_formula("the protected minimum", _)
  split.programs[0].award = "min(600,50, 600 - earnings)"
  expect review(split) fails :bad_formula("the award of cash", _)

  var too_soon = case_by_hand()
  too_soon.changes[0].reported = Date { year: 2026, month: 4, day: 1 }
  expect review(too_soon) fails :recovery_before_report("earnings", Date { month: 4, day: 1, .. })
}
STET

[ "$(stet run src/main.stet)" = 320.00 ]
stet test
