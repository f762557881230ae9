// The proofs end at the Review, so this checks that the tables say the same.
import overpayments { review }
import ../model { Entry, Level, World }

// Returns each table's rows, without its title and headings, its padding or its commas.
fn tables(printed: Str) -> List<List<Text>> {
  printed.split_text("\n\n").map(section => {
    section.lines()[2..].map(printed_row => printed_row.replace(",", "").words().list().join(" "))
  })
}

fn route(transfer: Transfer) -> Text {
  from = if transfer.from is :program(name) { name } else { "(direct)" }
  "{from} {transfer.to} {transfer.amount}"
}

fn expected_tables(outcome: Review) -> List<List<Text>> {
  is_plain = outcome.accounts.all(each => {
    each.repaid + each.refund_due + each.waived.written_off == 0
      and each.arrears_paid + each.arrears_excess == 0
  })

  var overpaid = List<Text>(), underpaid = List<Text>(), refunds = List<Text>()
  for account in outcome.accounts {
    Account { program, offset, scheduled, waived, arrears_withheld, arrears_payable, .. } = account
    if account.overpaid != 0 {
      reasons = "{waived.agency_delay} {waived.small_balance} {waived.unrecoverable}"
      sums = "{offset} {scheduled} {reasons}"
      rest = if is_plain { sums } else { "{account.repaid} {sums} {waived.written_off}" }
      overpaid.push("{program} {account.overpaid} {rest}")
    }

    if account.arrears + account.arrears_excess != 0 {
      sums = "{arrears_withheld} {arrears_payable}"
      rest = if is_plain { sums } else { "{account.arrears_paid} {sums} {account.arrears_excess}" }
      underpaid.push("{program} {account.arrears} {rest}")
    }

    if account.refund_due != 0 { refunds.push("{program} {account.refund_due}") }
  }

  var deductions = List<Text>()
  for installment in outcome.schedule {
    income = installment.other_income + installment.awards.values().sum()
    for at, deduction in installment.deductions {
      left = income - installment.deductions[..=at].sum(each => each.amount)
      minimum = installment.protected_minimum
      deductions.push("{installment.month} {route(deduction)} {left} {minimum}")
    }
  }

  paid = outcome.lines.map(line => {
    causes = "{line.late_reporting} {line.agency_delay}"
    "{line.month} {line.program} {line.paid} {line.due} {causes}"
  })

  withheld = outcome.offsets.map(offset => route(offset))
  if is_plain { return [paid, overpaid, underpaid, withheld, deductions] }
  [paid, overpaid, underpaid, refunds, withheld, deductions]
}

test "the tables show each of a review's figures in its place" (generated: World, wage: Level?) {
  world = if wage is some(level) { generated.with_late_job(level) } else { generated }
  if world.has_conflict() { return }
  outcome = review(world.after_reports().case())
  expect tables(text(outcome)) == expected_tables(outcome)
}

test "so do those of a case with settled entries" (
  generated: World,
  wage: Level,
  entries: List<Entry>,
) {
  world = generated.with_late_job(wage).after_reports()
  if world.has_conflict() { return }

  // One entry alone is enough to bring the other columns, unless it has no effect.
  for chosen in [entries.first_items(1), entries[..]] {
    outcome = review(world.case(world.acceptable(chosen)))
    expect tables(text(outcome)) == expected_tables(outcome)
  }
}
