// Lays a Review out as tables for a caseworker to read.
import overpayments { Account, Installment, Line, Money, Review, Source, Transfer }
import unicode

// The columns of the tables of accounts. Those that come from the case's `settled` are shown only
// if one of them isn't 0 in some account.
table Column           | heading: Str            | is_settled: Bool {
  overpaid             | "Overpaid"              | false
  repaid               | "Repaid"                | true
  offset               | "Offset"                | false
  scheduled            | "Scheduled"             | false
  waived_agency        | "Waived: agency"        | false
  waived_small         | "Waived: small"         | false
  waived_unrecoverable | "Waived: unrecoverable" | false
  written_off          | "Written off"           | true
  underpaid            | "Underpaid"             | false
  already_paid         | "Already paid"          | true
  withheld             | "Withheld"              | false
  to_pay               | "To pay"                | false
  paid_in_excess       | "Paid in excess"        | true
  to_refund            | "To refund"             | true
}

fn Column.sum_in(self, account: Account) -> Money {
  match self {
    :overpaid => account.overpaid
    :repaid => account.repaid
    :offset => account.offset
    :scheduled => account.scheduled
    :waived_agency => account.waived.agency_delay
    :waived_small => account.waived.small_balance
    :waived_unrecoverable => account.waived.unrecoverable
    :written_off => account.waived.written_off
    :underpaid => account.arrears
    :already_paid => account.arrears_paid
    :withheld => account.arrears_withheld
    :to_pay => account.arrears_payable
    :paid_in_excess => account.arrears_excess
    :to_refund => account.refund_due
  }
}

fn has_settled_sums(account: Account) -> Bool {
  Column.all.any(column => column.is_settled and column.sum_in(account) > 0)
}

pub fn text(review: Review) -> Text {
  shows_settled = review.accounts.any(account => has_settled_sums(account))
  var sections: List<Text> = [
    payments(review.lines),
    overpayments(review.accounts, shows_settled),
    arrears(review.accounts, shows_settled),
  ]
  if shows_settled { sections.push(refunds(review.accounts)) }
  sections.push(offsets(review.offsets))
  sections.push(schedule(review.schedule))
  sections.join("\n")
}

fn payments(lines: [Line]) -> Text {
  rows = lines.map(
    line => row(
      ["{line.month}", line.program],
      [line.paid, line.due, line.late_reporting, line.agency_delay],
    )
  )
  section(
    "Payments (a negative difference is an underpayment)",
    ["Month", "Program"],
    ["Paid", "Due", "Late reporting", "Agency delay"],
    rows,
  )
}

fn overpayments(accounts: [Account], shows_settled: Bool) -> Text {
  accounts_section(
    "Overpayments",
    accounts.filter(account => account.overpaid > 0),
    [
      :overpaid,
      :repaid,
      :offset,
      :scheduled,
      :waived_agency,
      :waived_small,
      :waived_unrecoverable,
      :written_off,
    ],
    shows_settled,
  )
}

fn arrears(accounts: [Account], shows_settled: Bool) -> Text {
  accounts_section(
    "Arrears",
    accounts.filter(account => account.arrears > 0 or account.arrears_excess > 0),
    [:underpaid, :already_paid, :withheld, :to_pay, :paid_in_excess],
    shows_settled,
  )
}

fn refunds(accounts: [Account]) -> Text {
  due = accounts.filter(account => account.refund_due > 0)
  accounts_section("Refunds", due, [:to_refund], shows_settled: true)
}

fn accounts_section(
  title: Str,
  accounts: [Account],
  columns: [Column],
  shows_settled: Bool,
) -> Text {
  shown = columns.filter(column => shows_settled or not column.is_settled)
  rows =
    accounts.map(account => row([account.program], shown.map(column => column.sum_in(account))))
  section(title, ["Program"], shown.map(column => Text(column.heading)), rows)
}

fn offsets(transfers: [Transfer]) -> Text {
  rows = transfers.map(offset => row([source_name(offset.from), offset.to], [offset.amount]))
  section("Offsets", ["Arrears of", "Repay"], ["Amount"], rows)
}

fn schedule(installments: [Installment]) -> Text {
  var rows = List<List<Text>>()
  for installment in installments {
    var income = installment.other_income + installment.awards.values().sum()
    for deduction in installment.deductions {
      income -= deduction.amount
      rows.push(
        row(
          ["{installment.month}", source_name(deduction.from), deduction.to],
          [deduction.amount, income, installment.protected_minimum],
        )
      )
    }
  }

  section(
    "Recovery schedule",
    ["Month", "From", "Repays"],
    ["Amount", "Income left", "Protected minimum"],
    rows,
  )
}

// The parentheses tell a direct payment from a program that's named "direct".
fn source_name(source: Source) -> Text {
  match source {
    :program(name) => name
    :direct => "(direct)"
  }
}

fn row(labels: List<Text>, sums: [Money]) -> List<Text> {
  labels + sums.map(sum => sum.text().with_commas())
}

fn section(title: Str, labels: List<Text>, sums: List<Text>, rows: [List<Text>]) -> Text {
  if rows.is_empty() { return "{title}\nNone.\n" }
  alignments = labels.map(_ => unicode.Align.left) + sums.map(_ => unicode.Align.right)
  "{title}\n{unicode.format_table([labels + sums] + rows, alignments)}"
}
