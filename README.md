# Benefit Overpayment Review

A library, with a small command, that recalculates interlocking assistance payments after a
household change. It assigns each difference to late reporting or to agency delay, and returns the
arrears, offsets, waived sums and a recovery schedule.

## The command

    stet build src/overpayments/main.stet -o tmp/main
    tmp/main examples/new-job.json           # prints the tables in examples/new-job.txt
    tmp/main --json < examples/new-job.json

It exits with 1 if the case is refused, 2 if it can't be read or an option is wrong, and 3 if the
output was lost. A reader that closes the pipe ends it with 141.

In the example, a job that began in January is reported in March and processed in May. Cash was
overpaid by 1,600, which also made food 320 too low. The agency's 800 is waived, the food arrears
offset 320, and the last 480 is deducted over six months.

## The library

Add it to your program with `stet add THIS_FOLDER agency/overpayments`, where `agency` is a scope of
your choice. Then build a `Case` or read one from JSON, and call `review`. It does no input or
output, and fails with a `Problem` if the case makes no sense. overpayments.stet has every type
that a caller needs.

    import json
    import agency/overpayments { Amount, Case, review }

    fn arrears_withheld(case_json: [u8]) -> Amount {
      review(json.decode_strict<Case>(case_json)).accounts.sum(account => account.arrears_withheld)
    }

## A case

Start from [examples/new-job.json](examples/new-job.json). Money has at most two decimal places.

| Field | What it holds |
|-|-|
| `programs` | Each program's `name`, and a formula for its monthly `award`, in any order. |
| `facts` | The household's numbers before any change, with up to six decimal places. |
| `changes` | A `fact`, its new `value`, and the dates it `happened`, was `reported` and, if it has been, was `processed`. |
| `payments` | What every program paid in each month to review. Write 0 for nothing. |
| `assessment_day` | The day whose facts set a month's awards. 1 if left out. |
| `blame.report_within_days` | How long the household has to report a change. |
| `blame.agency_grace_days` | How long the agency has to act on a late report. 0 if left out. |
| `sharing` | Optional pairs: the arrears and awards of `from` may repay an overpayment of `to`. |
| `waive_up_to` | Optional, by program: a debt this small after offsets is waived. |
| `recovery.first_month`, `last_month` | When deductions may be made. They start after the last payment. |
| `recovery.protected_minimum` | A formula for the monthly income that the household must keep. |
| `recovery.other_income` | A formula for its income besides the awards, which are added for you. |
| `recovery.max_deductions` | By program, a formula for the largest sum to deduct in a month, such as `25% * cash`. One that's left out gives nothing. |
| `recovery.max_direct_payment` | A formula for the most that the household pays from its pocket in a month. 0 if left out. |

A formula has numbers (`12.5`, `30%`), the names of facts and programs, `+ - * /`, parentheses,
comparisons (`< <= = <> >= >`, which give 1 or 0), and the functions `min`, `max`, `if(test, a, b)`,
`and`, `or`, `floor`, `ceil` and `round`. Its arithmetic is exact. If a program's rate changed, make
the rate a fact, with a change that was reported on the day it happened.

Write 1200 with no comma. `max(0, earnings - 1,200)` is refused, since its second comma could be
read in two ways. A comma with a space after it always parts two arguments.

## How a review works

1. **Recalculate.** Each month's awards are worked out in dependency order from the true facts. An
   award is rounded to the nearest cent, with halves up, and is never negative.
2. **Assign.** A change that was reported late is the household's fault from the day it happened
   until it was reported and the grace ran out, or until it was processed if that's sooner. The
   awards are worked out again without those changes, to get what the agency was *expected* to pay.
   The part of a difference that lies between the due and expected awards is late reporting. The
   rest is agency delay, and if it's an overpayment it's waived.
3. **Offset.** Arrears repay what's recoverable: a program's own debt first, and then others in the
   order of `sharing`. The remaining arrears are payable, whoever caused them.
4. **Schedule.** Small balances are waived. The rest is deducted as early as it can be from the
   income above the protected minimum, by the same routes, and last by direct payment. A month with
   no room is left out. What's still owed after the last month is waived as unrecoverable.

### What a month has room for

A month of recovery has two sets of awards, both set on its assessment day and never prorated. The
*corrected* awards follow from the true facts. The awards *in payment* follow from only those changes
that were also processed on or before that day, so never from one with no `processed` date.

A *reading* of the month is one of those sets, with the true facts of any one day of that calendar
month. The formulas for the minimum, the other income and the caps are worked out in each reading.

- A month's deductions and direct payments together keep the minimum in every reading.
- Each source keeps within its cap in every reading, and no program gives more than the lower of its
  two awards.
- An installment shows the awards, other income and minimum of the reading with the least income
  above its minimum, and the tables' "Income left" follows from those. In a tie, it shows the
  corrected awards, and then the earliest day. A cap may have come from another reading.

**The limit that remains.** The schedule knows only the case's changes and dates. It can't protect a
household from a change that the case doesn't list, or from being paid anything but one of those two
sets, so review the case again when something changes. And a low day stands for its whole month: one
day with no earnings can stop that month's recovery, and what's left at the end is waived.

## What's proved, and what's tested

These are proved of every review that the library returns. The claims are at the top of `review`,
and under the types `Line` and `Installment`.

**Awards**
- Every payment has exactly one line, and every program has exactly one account.
- A line's `due` is what its program's formula gives on the facts that held on the assessment day,
  with every other program's name standing for that program's corrected award. The arithmetic is
  exact until the award is rounded. `expected` is the same, without the changes that the household
  is blamed for on that day.

**Blame**
- A line's whole difference is assigned. Late reporting gets the part that lies between the due and
  expected awards, and gets nothing in a month when the household is blamed for no change.
- No more is recovered for a program than its lines blame on late reporting, and all of the
  overpayment that they blame on the agency is waived.
- A household that reported every change in time pays nothing back.

**Recovery**
- Offsets come only from arrears. They and deductions cross between programs only where `sharing`
  allows it.
- A month has at most one installment. It's from `first_month` to `last_month`, and after every payment.
- In every reading of its month, which is every day on either set of awards, an installment keeps the
  protected minimum. No source gives more than its cap, and no program more than its award.
- An installment lists the awards, other income and protected minimum of one of those readings, and
  no other reading has less income above its minimum.

**Accounts**
- For each program, the overpaid sum equals its offsets, scheduled deductions and waivers, and the
  underpaid sum equals the arrears that are withheld and payable.
- No arrears are paid out while a debt that they may repay is left.
- A debt is waived as small if, and only if, all that's left after offsets is within `waive_up_to`.
- A sum is waived as unrecoverable only if, in every month of recovery, one reading had nothing left
  above its minimum, or every source that may repay the debt had given all of its lowest cap. What
  they gave may have gone to other debts.

**Where the proofs stop.** They start from a `Case` and from the parser's reading of each formula,
and end at the `Review`. src/meaning.stet says what a parsed formula means. They rely on the claims
of Stet's own libraries, and say nothing about a case that's refused or a run that panics.

**Only tested**
- Reading formulas. Generated ones are written out and read back.
- Which cases are refused, such as those with a circle of awards or a division by zero, and that
  the others are accepted.
- The order of the lines, the order in which sources and debts are taken, and that a debt is
  recovered as early as it can be.
- Which reading an installment shows in a tie.
- Reading and writing JSON, the printed tables and the exit codes.
- That another program can add the library and call it.

The tests include a comparison with an independent model on generated cases, and an audit of a very
large case in test/large.py.

**Checked at run time.** A case whose totals don't fit in 64 bits of cents is refused. The dependency
order comes from a library that isn't proved, so every review checks that it has each program, and
that no award is used before it has been worked out. It would panic otherwise.
