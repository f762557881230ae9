// The reasons why a case can't be reviewed.
import scan
import time { Date, YearMonth }

// `formula` says which one is meant, as in "the award of cash".
pub type Problem =
  | bad_name(name: Text)
  | repeated_name(name: Text)
  | bad_formula(formula: Text, error: scan.ParseError)
  | unknown_name(formula: Text, name: Text)
  | award_in_other_income(program: Text)
  | circular_programs(names: List<Text>)
  | division_by_zero(formula: Text, month: YearMonth)
  | result_too_large(formula: Text, month: YearMonth)
  | unknown_fact(name: Text)
  | processed_before_reported(fact: Text, happened: Date)
  | conflicting_changes(fact: Text, happened: Date)
  | unknown_program(name: Text)
  | missing_payment(program: Text, month: YearMonth)
  | totals_too_large
  | recovery_ends_before_it_starts
  | recovery_in_paid_month(month: YearMonth)
  | recovery_before_report(fact: Text, reported: Date)
  | repayment_during_recovery(month: YearMonth)
  | refunds_exceed_repayments(program: Text)

pub Problem is Shown {
  fn text(self) -> Text {
    match self {
      :bad_name(name) => "\"{name}\" isn't a name: use letters, digits and _, with no digit first"
      :repeated_name(name) => "more than one fact or program is named {name}"
      :bad_formula(formula, error) => {
        line = if error.line > 1 { "line {error.line}, " } else { "" }
        "{formula}, {line}column {error.column}: {error.message}"
      }
      :unknown_name(formula, name) => "{formula} uses {name}, which isn't a fact or a program"
      :award_in_other_income(program) => {
        "the other income can't use {program}, which is a program: awards are already counted"
      }
      :circular_programs(names) => "awards depend on themselves in a circle: {names.join(", ")}"
      :division_by_zero(formula, month) => "{formula} divides by zero in {month}"
      :result_too_large(formula, month) => "{formula} is too large to be money in {month}"
      :unknown_fact(name) => "a change is to \"{name}\", which isn't one of the household's facts"
      :processed_before_reported(fact, happened) => {
        "the change to {fact} on {happened} was processed before it was reported"
      }
      :conflicting_changes(fact, happened) => {
        "two changes to {fact} on {happened} disagree, and were reported on the same day"
      }
      :unknown_program(name) => "there is no program named \"{name}\""
      :missing_payment(program, month) => "{month} has no payment for {program}: write 0 for none"
      :totals_too_large => "the sums add up to more than can be counted"
      :recovery_ends_before_it_starts => "recovery's last month is before its first"
      :recovery_in_paid_month(month) => "recovery has to start after {month}, which has been paid"
      :recovery_before_report(fact, reported) => {
        "recovery can't start before {reported.year_month()}, "
          + "since the change to {fact} wasn't reported until {reported}"
      }
      :repayment_during_recovery(month) => {
        "recovery has to start after {month}, which has a repayment"
      }
      :refunds_exceed_repayments(program) => "{program}'s refunds total more than its repayments"
    }
  }
}
