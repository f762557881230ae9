# Benefit Overpayment Review

A library, with a small command, that recalculates interlocking assistance payments after a
household change. It assigns each difference to late reporting or to agency delay, and returns the
arrears, offsets, waived sums and a recovery schedule. A later review gives credit for what has been
settled, and says what must be refunded.

## The command

    stet build src/overpayments/main.stet -o tmp/main
    tmp/main examples/new-job.json           # prints the tables in examples/new-job.txt
    tmp/main --json < examples/new-job.json

It exits with 1 if the case is refused, 2 if it can't be read or an option is wrong, and 3 if the
output was lost. A reader that closes the pipe ends it with 141.

A refusal names the month, program, fact or unknown field that it's about, as the case spells it and
with any control characters escaped:

    overpayments: "payments.2026-03.food": must be at least 0
    overpayments: "changes[0].value": must be a number (fact: "earnings")

There's no name for a file that isn't JSON, or for totals that are too large to count.

In the example, a job that began in January is reported in March and processed in May. Cash was
overpaid by 1,600, which also made food 320 too low. The agency's 800 is waived, the food arrears
offset 320, and the last 480 is deducted over six months.

### A second review

After three months, 285 of that 480 has been deducted. To review the case again, move `first_month`
to 2026-10 and list what was done, as [examples/second-review.json](examples/second-review.json) does:

    "settled": [
      { "month": "2026-07", "kind": "repayment", "program": "cash", "amount": 95 },
      { "month": "2026-08", "kind": "repayment", "program": "cash", "amount": 95 },
      { "month": "2026-09", "kind": "repayment", "program": "cash", "amount": 95 }
    ]

The offset is the same, and only the last 195 is scheduled. Three of the
[tables](examples/second-review.txt) are:

    Overpayments
    Program  Overpaid  Repaid  Offset  Scheduled  Waived: agency  Waived: small  Waived: unrecoverable  Written off
    cash     1,600.00  285.00  320.00     195.00          800.00           0.00                   0.00         0.00
    housing    320.00    0.00    0.00       0.00          160.00         160.00                   0.00         0.00

    Arrears
    Program  Underpaid  Already paid  Withheld  To pay  Paid in excess
    food        320.00          0.00    320.00    0.00            0.00

    Refunds
    None.

If an appeal finds that the job was reported in time, cash has 285 to refund, and food's 320 is payable.

To review a case whose recovery has ended, move both `first_month` and `last_month` on, since a first
month after the last is refused. List what was waived as unrecoverable as a write-off, or it's
scheduled again.

An account's settled figures are `repaid`, `refund_due`, `waived.written_off`, `arrears_paid` and
`arrears_excess`. JSON always has them. The tables have their columns, and "Refunds", only if one of
them isn't 0 in some account.

## The library

Add it to your program with `stet add THIS_FOLDER agency/overpayments`, where `agency` is a scope of
your choice. Then build a `Case` or read one from JSON, and call `review`. It does no input or
output, and fails with a `Problem` if the case makes no sense. overpayments.stet has every type
that a caller needs.

    import json
    import agency/overpayments { Amount, Case, review }

    fn arrears_withheld(case_json: [u8]) -> Amount {
      review(json.decode_strict<Case>(case_json)).accounts.sum(account => account.arrears_withheld)
    }

## A case

Start from [examples/new-job.json](examples/new-job.json). Money has at most two decimal places.

| Field | What it holds |
|-|-|
| `programs` | Each program's `name`, and a formula for its monthly `award`, in any order. |
| `facts` | The household's numbers before any change, with up to six decimal places. |
| `changes` | A `fact`, its new `value`, and the dates it `happened`, was `reported` and, if it has been, was `processed`. |
| `payments` | What every program paid in each month to review, before deductions. Write 0 for nothing. |
| `settled` | Optional, in any order: the `month`, `kind`, `program` and `amount` of each sum that has been settled. Identical entries each count. |
| `assessment_day` | The day whose facts set a month's awards. 1 if left out. |
| `blame.report_within_days` | How long the household has to report a change. |
| `blame.agency_grace_days` | How long the agency has to act on a late report. 0 if left out. |
| `sharing` | Optional pairs: the arrears and awards of `from` may repay an overpayment of `to`. |
| `waive_up_to` | Optional, by program: a debt this small after offsets is waived. What was repaid or written off still counts toward its size. |
| `recovery.first_month`, `last_month` | When deductions may be made. They start after the last payment and the last repayment in `settled`, and not before the month in which a blamed change was reported (see "How a review works"). |
| `recovery.protected_minimum` | A formula for the monthly income that the household must keep. |
| `recovery.other_income` | A formula for its income besides the awards, which are added for you. It's refused if it names a program anywhere. |
| `recovery.max_deductions` | By program, a formula for the largest sum to deduct in a month, such as `25% * cash`. One that's left out gives nothing. |
| `recovery.max_direct_payment` | A formula for the most that the household pays from its pocket in a month, apart from what clears a debt. 0 if left out. |
| `recovery.clear_up_to` | A sum of money, such as `5`. When a month's payments leave no more than this of a debt, the household pays the rest directly in that month, if its protected minimum allows. 0 if left out. |

| `kind` | What was settled |
|-|-|
| `repayment` | A deduction from any award, or a direct payment, that repaid this program. |
| `refund` | Repayments that this program gave back. They can't total more than its repayments. |
| `arrears_payment` | Arrears that this program paid out. |
| `write_off` | Household debt that this program gave up for good. |

Offsets move no money, so they aren't listed, and each review works them out afresh. Waivers are
worked out afresh too. To make a small or unrecoverable one final, list it as a write-off.

A formula has numbers (`12.5`, `30%`), the names of facts and programs, `+ - * /`, parentheses,
comparisons (`< <= = <> >= >`, which give 1 or 0), and the functions `min`, `max`, `if(test, a, b)`,
`and`, `or`, `floor`, `ceil` and `round`. Its arithmetic is exact. If a program's rate changed, make
the rate a fact, with a change that was reported on the day it happened.

The minimum and the caps may name programs. To keep an award out of the household's income, add it to
the minimum, as in `1530 + housing`.

A percentage has to be of something. It's refused unless it lies, at any depth, within one side of a
`*`, a `/` or a comparison. So `25%` and `2080 + 5%` are refused: write `25% * cash` and `2080 * 105%`.
That doesn't catch every such slip, since `2 * (1040 + 5%)` is accepted, and is 2,080.10.

Write 1200 with no comma, and 2080.50 with a point. A comma with a digit directly on each side is
refused, even in `if(test,100,200)` or `min(tier2,200)`. One with a space after it always parts two
arguments.

## How a review works

1. **Recalculate.** Each month's awards are worked out in dependency order from the true facts. An
   award is rounded to the nearest cent, with halves up, and is never negative or prorated.
2. **Assign.** A change that was reported late is the household's fault from the day it happened
   until it was reported and the grace ran out, or until it was processed if that's sooner. The
   awards are worked out again without those changes, to get what the agency was *expected* to pay.
   The part of a difference that lies between the due and expected awards is late reporting. The
   rest is agency delay, and if it's an overpayment it's waived. That includes a wrong payment, and
   the wait after a report that was made in time.
3. **Credit.** A program's repayments, less its refunds, come off the overpayment that's blamed on
   late reporting. Any beyond that is to be refunded in full, and is never withheld for another debt.
   Its write-offs come off what's left, and any beyond that lapses. Its arrears payments come off its
   arrears. Any beyond that is the agency's error, which isn't recovered and never lessens a refund.
4. **Offset.** The arrears that are left repay the debts that are left: a program's own debt first, and
   then others in the order of `sharing`, even if another order would recover more. The
   remaining arrears are payable, whoever caused them.
5. **Schedule.** A balance is waived as small if it's within `waive_up_to` together with what has been
   repaid and written off. The rest is deducted as early as it can be from the income above the
   protected minimum, by the same routes, and last by direct payment. A month with no room is left
   out. What's still owed after the last month is waived as unrecoverable.

**Recovery waits for a late report.** If the household is blamed for a change on the assessment day of
any month in `payments`, `first_month` can't be before the month in which that change was reported. Such
a case is refused even if nothing is owed. Recovery may start in the month of the report, and no other
change limits it.

**The limit of `settled`.** Settled sums count by program, and aren't matched to the months that
caused them. So keep every month of the earlier review in `payments`, or what was repaid for a missing
one can be refunded. And if a later review finds a new debt or new arrears in the same program, a
write-off that had lapsed or an arrears payment that was in excess counts against them.

### Clearing the last of a debt

Once a month's deductions and direct payments are worked out, each debt that they paid toward is looked
at, in the case's order of programs. If what's left of it is no more than `clear_up_to`, the household
pays all of that directly, in the same month. With a minimum of 1500 and `"clear_up_to": 5`, the
example ends in October, and not with 5.00 in November:

    2026-10  cash      cash     62.50     2,112.50           1,500.00
    2026-10  food      cash     56.25     2,056.25           1,500.00
    2026-10  (direct)  cash      5.00     2,051.25           1,500.00

- The sum is on top of `max_direct_payment`, even where that's 0. The limit is for each debt by itself,
  and applies in `last_month` too.
- **The protected minimum still holds.** If all that's left of a debt doesn't fit above it, none of
  that is cleared in that month. So with the example's own minimum of 2,080, `clear_up_to` changes nothing.
- It's an ordinary direct payment, after the month's others, and counts as `scheduled`. If the month
  already has a direct payment to that program, the two become one.
- An offset or a listed repayment isn't a payment in a month of the schedule, so neither gets a debt
  cleared.
- Only what's left counts, so a write-off during recovery may clear a debt sooner.

### What a month has room for

A month of recovery has two sets of awards, both set on its assessment day and never prorated. The
*corrected* awards follow from the true facts. The awards *in payment* follow from only those changes
that were also processed on or before that day, so never from one with no `processed` date.

A *reading* of the month is one of those sets, with the true facts of any one day of that calendar
month. The formulas for the minimum, the other income and the caps are worked out in each reading.

- A month's deductions and direct payments together keep the minimum in every reading.
- Each source keeps within its cap in every reading, and no program gives more than the lower of its
  two awards. Only a sum that clears a debt is outside the cap on direct payments.
- An installment shows the awards, other income and minimum of the reading with the least income
  above its minimum, and the tables' "Income left" follows from those. In a tie, it shows the
  corrected awards, and then the earliest day. A cap may have come from another reading.

**The limit that remains.** The schedule knows only the case's changes and dates. It can't protect a
household from a change that the case doesn't list, or from being paid anything but one of those two
sets, so review the case again when something changes. And a low day stands for its whole month: one
day with no earnings can stop that month's recovery, and what's left at the end is waived.

## What's proved, and what's tested

These are proved of every review that the library returns. The claims are at the top of `review`,
and under the types `Line` and `Installment`.

**Awards**
- Every payment has exactly one line, and every program has exactly one account.
- A line's `due` is what its program's formula gives on the facts that held on the assessment day,
  with every other program's name standing for that program's corrected award. The arithmetic is
  exact until the award is rounded. `expected` is the same, without the changes that the household
  is blamed for on that day.

**Blame**
- A line's whole difference is assigned. Late reporting gets the part that lies between the due and
  expected awards, and gets nothing in a month when the household is blamed for no change.
- No more is recovered for a program than its lines blame on late reporting, and all of the
  overpayment that they blame on the agency is waived.
- A household that reported every change in time pays nothing back, and all that it has repaid and
  not had back is due as a refund.

**What has been settled**
- Every entry in `settled` is credited to its program, as step 3 of "How a review works" says.
- Every cent of a program's repayments, less its refunds, is credited or due as a refund, exactly once.
- The repayments that a program keeps, its offsets and its scheduled payments never add up to more
  than its lines blame on late reporting.
- Nothing that's listed as repaid or written off is recovered again.

**Recovery**
- Offsets come only from arrears. They and deductions cross between programs only where `sharing`
  allows it.
- A month has at most one installment. It's from `first_month` to `last_month`, and after every payment
  and every listed repayment.
- No installment is before the month in which a change was reported, if the household is blamed for
  that change in a month of `payments`.
- An installment keeps the protected minimum in every reading of its month, which is every day on
  either set of awards. That includes any sum that clears a debt.
- No award is counted twice in the income that keeps the minimum: `other_income` comes to the same
  whatever the programs pay. A fact is taken as given, even if a caseworker has put an award in it.
- In every reading, no program gives more than its cap or its award.
- In every reading, direct payments pass their cap only to clear debts. Each such sum is at most
  `clear_up_to`, and finishes a debt that the month was already paying toward.
- A debt that a month pays toward is left unfinished only if the rest is more than `clear_up_to`, or
  doesn't fit above the minimum.
- The schedule never takes a cent more for a program than is owed to it after offsets.
- An installment shows the awards, other income and protected minimum of a reading with the least
  income above its minimum.

**Accounts**
- For each program, the overpaid sum equals what's repaid, offset, scheduled and waived, and the
  underpaid sum equals the arrears that are already paid, withheld and payable.
- No arrears are paid out while a debt that they may repay is left.
- A debt is waived as small if, and only if, all that's left after offsets, with what has been
  repaid and written off, is within `waive_up_to`.
- A sum is waived as unrecoverable only if no month of recovery had room for more of it. Either one
  of the month's readings had nothing left above its minimum, or every source that may repay the debt
  had reached its lowest cap. The room may have gone to other debts.

**Where the proofs stop.** They start from a `Case` and from the parser's reading of each formula,
and end at the `Review`. src/meaning.stet says what a parsed formula means. They rely on the claims
of Stet's own libraries, and say nothing about a case that's refused or a run that panics.

They take the case as the whole truth. A repayment that isn't in `settled` can be collected again. And
the minimum and the caps hold only on the two sets of awards, so not if the agency really pays less,
as when it has stopped an award by mistake. An offset isn't limited by the minimum or the caps,
and can withhold all of a program's arrears.

**Only tested**
- Reading formulas. Generated ones are written out and read back, or refused for a percentage of
  nothing or a comma between two digits.
- Which cases are refused, such as those with a circle of awards or a division by zero, and that
  the others are accepted.
- The order of the lines, the order in which sources and debts are taken, and that a debt is
  recovered as early as it can be.
- The order in which debts are cleared, that clearing comes after a month's other payments and takes
  no room from them, and that two direct payments to one program become one.
- Which reading an installment shows in a tie.
- That a review which was partly carried out, and is listed in `settled`, is followed by one with the
  same offsets, the rest of the same schedule, and no more arrears or refunds to pay. That covers
  months up to `last_month`, and the schedule may differ if a write-off clears a debt sooner.
- Reading and writing JSON, the printed tables, the words of a refusal and the exit codes.
- That another program can add the library and call it.

The tests include a comparison with an independent model on generated cases, and an audit of a very
large case in test/large.py.

**Checked at run time.** A case whose totals don't fit in 64 bits of cents is refused. The dependency
order comes from a library that isn't proved, so every review checks that it has each program, and
that no award is used before it has been worked out. It would panic otherwise.
