// Lays a Review out as tables for a caseworker to read.
import overpayments { Account, Installment, Line, Money, Review, Source, Transfer }
import unicode

pub fn text(review: Review) -> Text {
  shows_settled = review.accounts.any(account => has_settled_sums(account))
  var sections: List<Text> = [
    payments(review.lines),
    overpayments(review.accounts, shows_settled),
    arrears(review.accounts, shows_settled),
  ]
  if shows_settled { sections.push(refunds(review.accounts)) }
  sections.push(offsets(review.offsets))
  sections.push(schedule(review.schedule))
  sections.join("\n")
}

fn payments(lines: [Line]) -> Text {
  rows = lines.map(
    line => row(
      ["{line.month}", line.program],
      [line.paid, line.due, line.late_reporting, line.agency_delay],
    )
  )
  section(
    "Payments (a negative difference is an underpayment)",
    ["Month", "Program"],
    ["Paid", "Due", "Late reporting", "Agency delay"],
    rows,
  )
}

fn has_settled_sums(account: Account) -> Bool {
  Account { repaid, refund_due, waived, arrears_paid, arrears_excess, .. } = account
  [repaid, refund_due, waived.written_off, arrears_paid, arrears_excess].any(sum => sum > 0)
}

// In the tables of overpayments and arrears, the second and last sums are the settled ones.
fn shown<T: Copy>(take columns: List<T>, shows_settled: Bool) -> List<T> {
  if not shows_settled {
    _ = columns.pop()
    _ = columns.remove(1)
  }

  columns
}

fn overpayments(accounts: [Account], shows_settled: Bool) -> Text {
  headings: List<Text> = [
    "Overpaid",
    "Repaid",
    "Offset",
    "Scheduled",
    "Waived: agency",
    "Waived: small",
    "Waived: unrecoverable",
    "Written off",
  ]
  rows = accounts.filter(account => account.overpaid > 0).map(account => {
    sums: List<Money> = [
      account.overpaid,
      account.repaid,
      account.offset,
      account.scheduled,
      account.waived.agency_delay,
      account.waived.small_balance,
      account.waived.unrecoverable,
      account.waived.written_off,
    ]
    row([account.program], shown(sums, shows_settled))
  })

  section("Overpayments", ["Program"], shown(headings, shows_settled), rows)
}

fn arrears(accounts: [Account], shows_settled: Bool) -> Text {
  headings: List<Text> = ["Underpaid", "Already paid", "Withheld", "To pay", "Paid in excess"]
  rows = accounts
    .filter(account => account.arrears > 0 or account.arrears_excess > 0)
    .map(account => {
      sums: List<Money> = [
        account.arrears,
        account.arrears_paid,
        account.arrears_withheld,
        account.arrears_payable,
        account.arrears_excess,
      ]
      row([account.program], shown(sums, shows_settled))
    })

  section("Arrears", ["Program"], shown(headings, shows_settled), rows)
}

fn refunds(accounts: [Account]) -> Text {
  rows = accounts
    .filter(account => account.refund_due > 0)
    .map(account => row([account.program], [account.refund_due]))
  section("Refunds", ["Program"], ["To refund"], rows)
}

fn offsets(transfers: [Transfer]) -> Text {
  rows = transfers.map(offset => row([source_name(offset.from), offset.to], [offset.amount]))
  section("Offsets", ["Arrears of", "Repay"], ["Amount"], rows)
}

fn schedule(installments: [Installment]) -> Text {
  var rows = List<List<Text>>()
  for installment in installments {
    var income = installment.other_income + installment.awards.values().sum()
    for deduction in installment.deductions {
      income -= deduction.amount
      rows.push(
        row(
          ["{installment.month}", source_name(deduction.from), deduction.to],
          [deduction.amount, income, installment.protected_minimum],
        )
      )
    }
  }

  section(
    "Recovery schedule",
    ["Month", "From", "Repays"],
    ["Amount", "Income left", "Protected minimum"],
    rows,
  )
}

// The parentheses tell a direct payment from a program that's named "direct".
fn source_name(source: Source) -> Text {
  match source {
    :program(name) => name
    :direct => "(direct)"
  }
}

fn row(labels: List<Text>, sums: [Money]) -> List<Text> {
  labels + sums.map(sum => sum.text().with_commas())
}

fn section(title: Str, labels: List<Text>, sums: List<Text>, rows: [List<Text>]) -> Text {
  if rows.is_empty() { return "{title}\nNone.\n" }
  alignments = labels.map(_ => unicode.Align.left) + sums.map(_ => unicode.Align.right)
  "{title}\n{unicode.format_table([labels + sums] + rows, alignments)}"
}
