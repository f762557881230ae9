# Benefit Overpayment Review

This is a library, with a small command, for a caseworker who has to put a household's benefits right
after a change was reported late or acted on slowly. One benefit often counts as income for another,
so one change can leave the first overpaid and the second underpaid.

You give it each program's formula, what was paid, and what changed. It works out what should have been
paid. The household is *blamed* for an overpayment that its late report caused, and any other is waived.
What a program underpaid is called *arrears*, and arrears may be *offset*, which means kept back to repay
what the household is blamed for. The rest is scheduled over later months, without taking the household
below a protected minimum income.

## Review a case

With Stet installed, run these in this folder:

    stet build src/overpayments/main.stet -o tmp/main
    tmp/main examples/new-job.json

In [that case](examples/new-job.json), a job that began in January was reported in March, and the agency
acted on it in May. The [output](examples/new-job.txt) starts with a table of each month's payments, and
goes on:

    Overpayments
    Program  Overpaid  Offset  Scheduled  Waived: agency  Waived: small  Waived: unrecoverable
    cash     1,600.00  320.00     480.00          800.00           0.00                   0.00
    housing    320.00    0.00       0.00          160.00         160.00                   0.00

    Arrears
    Program  Underpaid  Withheld  To pay
    food        320.00    320.00    0.00

    Offsets
    Arrears of  Repay  Amount
    food        cash   320.00

    Recovery schedule
    Month    From  Repays  Amount  Income left  Protected minimum
    2026-07  cash  cash     62.50     2,112.50           2,080.00
    2026-07  food  cash     32.50     2,080.00           2,080.00
    ...

The cash program paid 1,600 too much. The 800 that it paid after the report is the agency's fault, so
it's waived. Food counts cash as income, so it paid 320 too little, and those arrears are offset
against cash. The last 480 is deducted over six months. Half of housing's overpayment is the agency's
fault, and the other half is too small to recover.

### The words that it uses

| Word | What it means |
|-|-|
| program | A program is one benefit, such as cash, food or housing. |
| award | An award is what a program should pay in a month, by its formula. |
| fact | A fact is a number about the household that formulas use, such as its earnings. |
| happened, reported, processed | A change to a fact *happens*, is *reported* by the household, and is *processed* when the agency acts on it. |
| assessment day | The facts on this day of a month set that month's awards. |
| blamed | The household is blamed for the part of a difference that its late report caused. The rest is the agency's. |
| debt | A debt is the part of a program's overpayment that the household is blamed for. Nothing else is recovered. |
| arrears | Arrears are what a program underpaid, and so owes the household. |
| offset | An offset withholds arrears to repay a debt, so no money changes hands. |
| deduction, direct payment | A deduction is taken out of a later award. A direct payment comes from the household's own pocket, and the tables show it as from `(direct)`. |
| installment | An installment is one month's deductions and direct payments. The schedule lists them. |
| cap | A cap is the most that may be deducted from one award, or paid directly, in a month. |
| protected minimum | This is the monthly income that the schedule has to leave the household. |
| waived, written off | A waived sum is one that this review doesn't recover. A write-off is a debt that a program has given up for good. |
| settled | A sum is settled if it has really been repaid, refunded, paid out as arrears or written off. |

### Options and errors

With no file, the command reads the case from standard input. With `--json`, it prints the review as
JSON:

    tmp/main --json < examples/new-job.json

It exits with 1 if it refuses the case, 2 if the case can't be read or an option is wrong, and 3 if the
output was lost. A reader that closes the pipe ends it with 141.

A refusal gives the first mistake that was found. It names the month, program, fact or unknown field that
it's about, as the case spells it and with any control characters escaped:

    overpayments: "payments.2026-03.food": must be at least 0
    overpayments: "changes[0].value": must be a number (fact: "earnings")

There's no name for a file that isn't JSON, or for totals that are too large to count.

## Write a case

A case is a JSON object, and [examples/new-job.json](examples/new-job.json) is a good one to start from.
Money has at most two decimal places.

| Field | What it holds |
|-|-|
| `programs` | Each program's `name`, and a formula for its monthly `award`, in any order. |
| `facts` | The household's numbers before any change, with up to six decimal places. |
| `changes` | A `fact`, its new `value`, and the dates it `happened`, was `reported` and, if it has been, was `processed`. |
| `payments` | What every program paid in each month to review, before deductions. Write 0 for nothing. Other months aren't reviewed. |
| `settled` | Optional, in any order: the `month`, `kind`, `program` and `amount` of each sum that has been settled. Identical entries each count. |
| `assessment_day` | The day whose facts set a month's awards. 1 if left out. |
| `blame.report_within_days` | How long the household has to report a change. |
| `blame.agency_grace_days` | How long the agency has to act on a late report. 0 if left out. |
| `sharing` | Optional pairs: the arrears and awards of `from` may repay an overpayment of `to`. A program may always repay itself. |
| `waive_up_to` | Optional, by program: a debt this small after offsets is waived. What was repaid or written off still counts toward its size. |
| `recovery.first_month`, `last_month` | When deductions may be made. They start after the last payment and the last repayment in `settled`, and not before the month in which a blamed change was reported (see "How a review works"). |
| `recovery.protected_minimum` | A formula for the monthly income that the household must keep. |
| `recovery.other_income` | A formula for its income besides the awards, which are added for you. It's refused if it names a program anywhere. |
| `recovery.max_deductions` | By program, a formula for the largest sum to deduct in a month, such as `25% * cash`. One that's left out gives nothing. |
| `recovery.max_direct_payment` | A formula for the most that the household pays from its pocket in a month, apart from what clears a debt. 0 if left out. |
| `recovery.clear_up_to` | A sum of money, such as `5`. When a month's payments leave no more than this of a debt, the household pays the rest directly in that month, if its protected minimum allows. 0 if left out. |

Each entry in `settled` is of one of four kinds.

| `kind` | What was settled |
|-|-|
| `repayment` | A deduction from any award, or a direct payment, that repaid this program. |
| `refund` | Repayments that this program gave back. They can't total more than its repayments. |
| `arrears_payment` | Arrears that this program paid out. |
| `write_off` | Household debt that this program gave up for good. |

### Formulas

A formula has numbers (`12.5`, `30%`), the names of facts and programs, `+ - * /`, parentheses,
comparisons (`< <= = <> >= >`, which give 1 or 0), and the functions `min`, `max`, `if(test, a, b)`,
`and`, `or`, `floor`, `ceil` and `round`. Its arithmetic is exact.

If a program's rate changed, make the rate a fact, with a change that was reported on the day it
happened. **Give that change a `processed` date too,** which is the day that the agency began to pay
the new rate. Without one, it never reaches the *awards in payment*, which are those that the agency
pays on what it has processed. The schedule then assumes that the household may still get the old rate.

Say that cash's 450 rises to 550 on 2026-07-01, and the minimum is 2175. With no `processed` date, nothing
is scheduled, and all 480.00 is waived as unrecoverable. If the change was processed that day, all of it
is scheduled, at up to 50.00 a month.

The minimum and the caps may name programs. To keep an award out of the household's income, add it to
the minimum, as in `1530 + housing`.

A percentage has to be of something. It's refused unless it lies, at any depth, within one side of a
`*`, a `/` or a comparison. So `25%` and `2080 + 5%` are refused: write `25% * cash` and `2080 * 105%`.
That doesn't catch every such slip, since `2 * (1040 + 5%)` is accepted, and is 2,080.10.

Write 1200 with no comma, and 2080.50 with a point. A comma with a digit directly on each side is
refused, even in `if(test,100,200)` or `min(tier2,200)`. One with a space after it always parts two
arguments.

## Review a case again

A later review gives credit for what has been settled, and says what must be refunded. Say that three
months have passed, and 285 of the example's 480 has been deducted. Move `first_month` to 2026-10 and
list what was done, as [examples/second-review.json](examples/second-review.json) does:

    "settled": [
      { "month": "2026-07", "kind": "repayment", "program": "cash", "amount": 95 },
      { "month": "2026-08", "kind": "repayment", "program": "cash", "amount": 95 },
      { "month": "2026-09", "kind": "repayment", "program": "cash", "amount": 95 }
    ]

The offset is the same, and only the last 195 is scheduled. Three of the
[tables](examples/second-review.txt) are:

    Overpayments
    Program  Overpaid  Repaid  Offset  Scheduled  Waived: agency  Waived: small  Waived: unrecoverable  Written off
    cash     1,600.00  285.00  320.00     195.00          800.00           0.00                   0.00         0.00
    housing    320.00    0.00    0.00       0.00          160.00         160.00                   0.00         0.00

    Arrears
    Program  Underpaid  Already paid  Withheld  To pay  Paid in excess
    food        320.00          0.00    320.00    0.00            0.00

    Refunds
    None.

If an appeal finds that the job was reported in time, cash has 285 to refund, and food's 320 is payable.

To review a case whose recovery has ended, move both `first_month` and `last_month` on, since a first
month after the last is refused. List what was waived as unrecoverable as a write-off, or it's
scheduled again.

Each program has an account in the review, whose settled figures are `repaid`, `refund_due`,
`waived.written_off`, `arrears_paid` and `arrears_excess`. JSON always has them. The tables have their
columns, and "Refunds", only if one of them isn't 0 in some account.

### What a later review can undo

Offsets move no money, so they aren't listed in `settled`. Each review works out its offsets and its
waivers afresh, and that can surprise you in two ways.

**A waived debt takes later arrears, unless it's listed as a write-off.** The second review above doesn't
list housing's waived 160.00. If housing then pays 100.00 too little in June, those arrears are withheld
for that debt, and only 60.00 is waived. To make the waiver final, and the 100.00 payable, add this:

    { "month": "2026-07", "kind": "write_off", "program": "housing", "amount": 160 }

**An offset is never final.** A program's arrears repay its own debt first, so a later debt can take the
arrears that had repaid another program. In the example, food's 320.00 repaid cash. If a later review
blames the household for 150.00 of food, the arrears repay that, and only 170.00 is left for cash. So the
household owes cash 150.00 again, even if it had repaid all 480.00, and even if food's `waive_up_to`
would have covered the new debt. No entry in `settled` makes an offset final.

## Use the library

Add it to your program with `stet add THIS_FOLDER agency/overpayments`, where `agency` is a scope of
your choice. Then build a `Case` or read one from JSON, and call `review`. It does no input or
output, and fails with a `Problem` if the case makes no sense. overpayments.stet has every type
that a caller needs.

    import json
    import agency/overpayments { Amount, Case, review }

    fn arrears_withheld(case_json: [u8]) -> Amount {
      review(json.decode_strict<Case>(case_json)).accounts.sum(account => account.arrears_withheld)
    }

## How a review works

1. **Recalculate.** Each month's awards are worked out in dependency order from the true facts. An
   award is rounded to the nearest cent, with halves up, and is never negative or prorated.
2. **Assign.** A change that was reported late is the household's fault from the day it happened
   until it was reported and the grace ran out, or until it was processed if that's sooner. The
   awards are worked out again without those changes, to get what the agency was *expected* to pay.
   The part of a difference that lies between the due and expected awards is late reporting. The
   rest is agency delay, and if it's an overpayment it's waived. That includes a wrong payment, and
   the wait after a report that was made in time.
3. **Credit.** A program's repayments, less its refunds, come off the overpayment that's blamed on
   late reporting. Any beyond that is to be refunded in full, and is never withheld for another debt.
   Its write-offs come off what's left, and any beyond that lapses. Its arrears payments come off its
   arrears. Any beyond that is the agency's error, which isn't recovered and never lessens a refund.
4. **Offset.** The arrears that are left repay the debts that are left: a program's own debt first, and
   then others in the order of `sharing`, even if another order would recover more. The remaining arrears
   are payable, whoever caused them.
5. **Schedule.** A balance is waived as small if it's within `waive_up_to` together with what has been
   repaid and written off. The rest is deducted as early as it can be from the income above the
   protected minimum, first from the program's own award and then in the order of `sharing`.
   Direct payments come last. A month with no room is left out. What's still owed after the last month
   is waived as unrecoverable.

**Recovery waits for a late report.** If the household is blamed for a change on the assessment day of
any month in `payments`, `first_month` can't be before the month in which that change was reported. Such
a case is refused even if nothing is owed. Recovery may start in the month of the report, and no other
change limits it.

**The limit of `settled`.** Settled sums count by program, and aren't matched to the months that
caused them. So keep every month of the earlier review in `payments`, or what was repaid for a missing
one can be refunded. And if a later review finds a new debt or new arrears in the same program, a
write-off that had lapsed or an arrears payment that was in excess counts against them.

### Clearing the last of a debt

Once a month's deductions and direct payments are worked out, each debt that they paid toward is looked
at, in the case's order of programs. If what's left of it is no more than `clear_up_to`, the household
pays all of that directly, in the same month. With a minimum of 1500 and `"clear_up_to": 5`, the
example ends in October, and not with 5.00 in November:

    2026-10  cash      cash     62.50     2,112.50           1,500.00
    2026-10  food      cash     56.25     2,056.25           1,500.00
    2026-10  (direct)  cash      5.00     2,051.25           1,500.00

- The sum is on top of `max_direct_payment`, even where that's 0. The limit is for each debt by itself,
  and applies in `last_month` too.
- **The protected minimum still holds.** If all that's left of a debt doesn't fit above it, none of
  that is cleared in that month. So with the example's own minimum of 2,080, `clear_up_to` changes
  nothing.
- It's an ordinary direct payment, after the month's others, and counts as `scheduled`. If the month
  already has a direct payment to that program, the two become one.
- An offset or a listed repayment isn't a payment in a month of the schedule, so neither gets a debt
  cleared.
- Only what's left counts, so a write-off during recovery may clear a debt sooner.

### What a month has room for

A month of recovery has two sets of awards, both set on its assessment day and never prorated. The
*corrected* awards follow from the true facts. The awards *in payment* follow from only those changes
that were also processed on or before that day, so never from one with no `processed` date.

A *reading* of the month is one of those sets, with the true facts of any one day of that calendar
month. The formulas for the minimum, the other income and the caps are worked out in each reading.

- A month's deductions and direct payments together keep the minimum in every reading.
- Each source keeps within its cap in every reading, and no program gives more than the lower of its
  two awards. Only a sum that clears a debt is outside the cap on direct payments.
- An installment shows the awards, other income and minimum of the reading with the least income
  above its minimum, and the tables' "Income left" follows from those. In a tie, it shows the
  corrected awards, and then the earliest day. A cap may have come from another reading.

**The limit that remains.** The schedule knows only the case's changes and dates. It can't protect a
household from a change that the case doesn't list, or from being paid anything but one of those two
sets, so review the case again when something changes. And a low day stands for its whole month: one
day with no earnings can stop that month's recovery, and what's left at the end is waived.

## What's proved, and what's tested

These are proved of every review that the library returns. A proof covers every case, where a test tries
only some, and `stet prove` checks them all. The claims are at the top of `review`, under the headings
below, and under the types `Line` and `Installment`. A *line* is one program's payment in one month, and
an *account* says what became of all of one program's overpayments and arrears.

**Awards**
- Every payment has exactly one line, and every program has exactly one account.
- A line's `due` is what its program's formula gives on the facts that held on the assessment day,
  with every other program's name standing for that program's corrected award. The arithmetic is
  exact until the award is rounded. `expected` is the same, without the changes that the household
  is blamed for on that day.

**Blame**
- A line's whole difference is assigned. Late reporting gets the part that lies between the due and
  expected awards, and gets nothing in a month when the household is blamed for no change.
- No more is recovered for a program than its lines blame on late reporting, and all of the
  overpayment that they blame on the agency is waived.
- A household that reported every change in time pays nothing back, and all that it has repaid and
  not had back is due as a refund.

**What has been settled**
- Every entry in `settled` is credited to its program, as step 3 of "How a review works" says.
- Every cent of a program's repayments, less its refunds, is credited or due as a refund, exactly once.
- The repayments that a program keeps, its offsets and its scheduled payments never add up to more
  than its lines blame on late reporting.
- Nothing that's listed as repaid or written off is recovered again.

**Recovery**
- Offsets come only from arrears. They and deductions cross between programs only where `sharing`
  allows it.
- A month has at most one installment. It's from `first_month` to `last_month`, and after every payment
  and every listed repayment.
- No installment is before the month in which a change was reported, if the household is blamed for
  that change in a month of `payments`.
- An installment keeps the protected minimum in every reading of its month, which is every day on
  either set of awards. That includes any sum that clears a debt.
- No award is counted twice in the income that keeps the minimum: `other_income` comes to the same
  whatever the programs pay. A fact is taken as given, even if a caseworker has put an award in it.
- In every reading, no program gives more than its cap or its award.
- In every reading, direct payments pass their cap only to clear debts. Each such sum is at most
  `clear_up_to`, and finishes a debt that the month was already paying toward.
- A debt that a month pays toward is left unfinished only if the rest is more than `clear_up_to`, or
  doesn't fit above the minimum.
- An installment shows the awards, other income and protected minimum of a reading with the least
  income above its minimum.

**Accounts**
- For each program, the overpaid sum equals what's repaid, offset, scheduled and waived, and the
  underpaid sum equals the arrears that are already paid, withheld and payable.
- The schedule never takes a cent more for a program than is owed to it after offsets.
- No arrears are paid out while a debt that they may repay is left.
- A debt is waived as small if, and only if, all that's left after offsets, with what has been
  repaid and written off, is within `waive_up_to`.
- A sum is waived as unrecoverable only if no month of recovery had room for more of it. Either one
  of the month's readings had nothing left above its minimum, or every source that may repay the debt
  had reached its lowest cap. The room may have gone to other debts.

**Where the proofs stop.** They start from a `Case` and from the parser's reading of each formula,
and end at the `Review`. src/meaning.stet says what a parsed formula means. They rely on the claims
of Stet's own libraries, and say nothing about a case that's refused or a run that panics.

They take the case as the whole truth. A repayment that isn't in `settled` can be collected again. And
the minimum and the caps hold only on the two sets of awards, so not if the agency really pays less,
as when it has stopped an award by mistake. An offset isn't limited by the minimum or the caps,
and can withhold all of a program's arrears.

**These are only tested.**
- Formulas are read as they were written. Generated ones are written out and read back, or refused for a
  percentage of nothing or a comma between two digits.
- The right cases are refused, such as those with a circle of awards or a division by zero, and the
  others are accepted.
- Lines, sources and debts are taken in the right order, and a debt is recovered as early as it can be.
- Debts are cleared in the case's order. Clearing comes after a month's other payments and takes no room
  from them, and two direct payments to one program become one.
- In a tie, an installment shows the right reading.
- A review that was partly carried out, and is listed in `settled`, is followed by one with the
  same offsets, the rest of the same schedule, and no more arrears or refunds to pay. That covers
  months up to `last_month`, and the schedule may differ if a write-off clears a debt sooner.
- JSON is read and written correctly, and the printed tables, the words of a refusal and the exit codes
  are right.
- Another program can add the library and call it.

The tests include a comparison with an independent model on generated cases, and an audit of a very
large case in test/large.py. `stet test --scripts` runs them all.

**Checked at run time.** A case whose totals don't fit in 64 bits of cents is refused. The dependency
order comes from a library that isn't proved, so every review checks that it has each program, and
that no award is used before it has been worked out. It would panic otherwise.

## Finding your way in the code

Start at `review` in overpayments.stet, which follows the five steps above.

| Job | Where it is |
|-|-|
| Formulas | src/formula.stet, src/parser.stet and src/evaluator.stet |
| Recalculate and assign | src/programs.stet, src/household.stet and src/ledger.stet |
| Credit | src/settlements.stet |
| Offset | src/offsets.stet, along the routes of src/transfers.stet |
| Schedule | src/recovery.stet, with src/terms.stet, src/forecast.stet and src/clearing.stet |
| What the proofs say | src/promises.stet, src/plan.stet and src/meaning.stet |
| The command | src/overpayments/ |
| Tests | A module's are beside it. tests/ has whole reviews by subject, and test/ has scripts. |
