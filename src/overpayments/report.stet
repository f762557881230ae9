// Lays a Review out as tables for a caseworker to read.
import overpayments { Account, Installment, Line, Money, Review, Source, Transfer }
import unicode

pub fn text(review: Review) -> Text {
  [
    payments(review.lines),
    overpayments(review.accounts),
    arrears(review.accounts),
    offsets(review.offsets),
    schedule(review.schedule),
  ].join("\n")
}

fn payments(lines: [Line]) -> Text {
  rows = lines.map(
    line => row(
      ["{line.month}", line.program],
      [line.paid, line.due, line.late_reporting, line.agency_delay],
    )
  )
  section(
    "Payments (a negative difference is an underpayment)",
    ["Month", "Program"],
    ["Paid", "Due", "Late reporting", "Agency delay"],
    rows,
  )
}

fn overpayments(accounts: [Account]) -> Text {
  rows = accounts
    .filter(account => account.overpaid > 0)
    .map(
      account => row(
        [account.program],
        [
          account.overpaid,
          account.offset,
          account.scheduled,
          account.waived.agency_delay,
          account.waived.small_balance,
          account.waived.unrecoverable,
        ],
      )
    )
  section(
    "Overpayments",
    ["Program"],
    ["Overpaid", "Offset", "Scheduled", "Waived: agency", "Waived: small", "Waived: unrecoverable"],
    rows,
  )
}

fn arrears(accounts: [Account]) -> Text {
  rows = accounts
    .filter(account => account.arrears > 0)
    .map(
      account => row(
        [account.program],
        [account.arrears, account.arrears_withheld, account.arrears_payable],
      )
    )
  section("Arrears", ["Program"], ["Underpaid", "Withheld", "To pay"], rows)
}

fn offsets(transfers: [Transfer]) -> Text {
  rows = transfers.map(offset => row([source_name(offset.from), offset.to], [offset.amount]))
  section("Offsets", ["Arrears of", "Repay"], ["Amount"], rows)
}

fn schedule(installments: [Installment]) -> Text {
  var rows = List<List<Text>>()
  for installment in installments {
    var income = installment.other_income + installment.awards.values().sum()
    for deduction in installment.deductions {
      income -= deduction.amount
      rows.push(
        row(
          ["{installment.month}", source_name(deduction.from), deduction.to],
          [deduction.amount, income, installment.protected_minimum],
        )
      )
    }
  }

  section(
    "Recovery schedule",
    ["Month", "From", "Repays"],
    ["Amount", "Income left", "Protected minimum"],
    rows,
  )
}

// The parentheses tell a direct payment from a program that's named "direct".
fn source_name(source: Source) -> Text {
  match source {
    :program(name) => name
    :direct => "(direct)"
  }
}

fn row(labels: List<Text>, sums: [Money]) -> List<Text> {
  labels + sums.map(sum => sum.text().with_commas())
}

fn section(title: Str, labels: List<Text>, sums: List<Text>, rows: [List<Text>]) -> Text {
  if rows.is_empty() { return "{title}\nNone.\n" }
  alignments = labels.map(_ => unicode.Align.left) + sums.map(_ => unicode.Align.right)
  "{title}\n{unicode.format_table([labels + sums] + rows, alignments)}"
}
