// The proofs end at the Review, so this checks that the tables say the same.
import overpayments { review }
import ../model { Level, World }

// Returns each table's rows, without its title and headings, its padding or its commas.
fn tables(printed: Str) -> List<List<Text>> {
  printed.split_text("\n\n").map(section => {
    section.lines()[2..].map(printed_row => printed_row.replace(",", "").words().list().join(" "))
  })
}

fn route(transfer: Transfer) -> Text {
  from = if transfer.from is :program(name) { name } else { "(direct)" }
  "{from} {transfer.to} {transfer.amount}"
}

fn expected_tables(outcome: Review) -> List<List<Text>> {
  var overpaid = List<Text>(), underpaid = List<Text>(), deductions = List<Text>()
  for account in outcome.accounts {
    Account { program, offset, scheduled, waived, arrears_withheld, arrears_payable, .. } = account
    if account.overpaid != 0 {
      reasons = "{waived.agency_delay} {waived.small_balance} {waived.unrecoverable}"
      overpaid.push("{program} {account.overpaid} {offset} {scheduled} {reasons}")
    }

    if account.arrears != 0 {
      underpaid.push("{program} {account.arrears} {arrears_withheld} {arrears_payable}")
    }
  }

  for installment in outcome.schedule {
    income = installment.other_income + installment.awards.values().sum()
    for at, deduction in installment.deductions {
      left = income - installment.deductions[..=at].sum(each => each.amount)
      minimum = installment.protected_minimum
      deductions.push("{installment.month} {route(deduction)} {left} {minimum}")
    }
  }

  paid = outcome.lines.map(line => {
    causes = "{line.late_reporting} {line.agency_delay}"
    "{line.month} {line.program} {line.paid} {line.due} {causes}"
  })

  [paid, overpaid, underpaid, outcome.offsets.map(offset => route(offset)), deductions]
}

test "the tables show each of a review's figures in its place" (generated: World, wage: Level?) {
  world = if wage is some(level) { generated.with_late_job(level) } else { generated }
  if world.has_conflict() { return }
  outcome = review(world.case())
  expect tables(text(outcome)) == expected_tables(outcome)
}
