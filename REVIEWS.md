# Reviews

## 2027-01-07, at 2ecc91c

**No bug was found.**

### What was tried
- 10,000 generated cases, against a model written afresh for this review. About 2,000 had a schedule,
  and 1,880 of those were reviewed again partway through it. They had ties, leap days, repeated and
  circular sharing, settled sums and `clear_up_to`. Every line, account, offset and installment
  agreed, and so did the printed schedule.
- Odd JSON: repeated keys, misspelled fields, nulls, exponents, bad dates, the largest sums, a BOM,
  UTF-16, a file cut short, the same case twice, and the program's own output. Also a folder, a
  missing file and a full disk.
- About 60 odd formulas, and programs and facts named `direct`, `max` and `if`.
- Large cases. A chain of 50,000 programs took 3 s, and recovery until 9999-12 with 2,600 changes 7 s.
- The library, from another program: saving a case and a review as JSON and reading them back, and
  reading a saved review whose sums had been altered, which is refused.

### For the owner to decide
Each of these follows README.md or NOTES.md, but could hurt someone, and comes with no warning. They
start from examples/new-job.json unless another file is named.

1. **An award that the agency has stopped by mistake still counts as income, and is deducted from.**
   Make May's food payment 0. July deducts 32.50 from food and shows 2,080.00 left. If food is still
   stopped, the household has 1,737.50 against a minimum of 2,080.00. Should a review warn when the
   last payment matches neither set of awards?
2. **Two mistakes with a comma still give a wrong figure.** A minimum of
   `min(2080,50, 1500 + 290 * children)`, with a decimal comma, is read as 50.00. With a
   `max_direct_payment` of 500, July then leaves 1,695.00. And a cash award of
   `if(earnings > 1,200, 650)`, which has a comma in 1200 and lacks its last argument, is read as
   200.00. Should a comma between two digits always be refused?
3. **Arrears that were paid in excess are taken back from later arrears.** List an arrears payment
   of 420 by food, and 100.00 is in excess, which is "never recovered". Now add June's payments of
   250, 275 and 550, so that food was 100.00 short. Nothing is payable for it.
4. **A second review that drops a month gives money back.** Remove February and March from
   examples/second-review.json. The 285.00 that was rightly repaid is to be refunded, and 160.00 of
   food arrears that were offset becomes payable.
5. **A change of rate that's entered as README.md says never reaches the awards in payment.** It says
   when the change is reported, and not that it needs a `processed` date. Make cash's 450 a fact that
   rises to 550 on 2026-07-01, with a minimum of 2175. With no `processed` date, all 480.00 is waived
   as unrecoverable. With 2026-07-01, all of it is scheduled.
6. **A token sum can still be waived in spite of `clear_up_to`.** This is the open question in NOTES.md.
   With `clear_up_to` 5 and `last_month` 2026-11, the last 5.00 is waived as unrecoverable, since
   November has nothing left above the minimum. Clearing it would leave 2,075.00, and SPEC.md rules
   that out.

The limits that the owner has already confirmed, such as one low day standing for its month, aren't
repeated here.

## 2027-01-07, at 3e18b98

**No bug was found.** This review looked where the one above didn't.

### What was tried
- 6,000 cases built from known awards, with the agency paying just what it had processed. Each kept its
  answer with its changes and `sharing` listed twice, its input reordered, and its dates 400 years on.
  The tables of payments, overpayments, arrears, refunds and offsets agreed with the JSON.
- The 2,205 of those that had a schedule were followed to their end: reviewed again after every month
  (9,799 reviews), then with an appeal that's won, paid out and reversed, and with the rest written off.
  Nothing was collected or paid twice.
- Other ways to reach a file: links, a loop of links, a slow named pipe, a pipe that doesn't block,
  closed input and output, and names that look like options or aren't UTF-8.
- About 120 spellings of sums, months, dates, keys and formulas, such as `"650"`, `6500e-1`, a key
  that's repeated by an escape, comments and pasted Unicode signs.
- The library, with 3,000 reviews in concurrent tasks, of formulas nested 198 to 201 deep. Each gave
  the answer that it gives alone.
- Wide cases. 1,000 programs that all share, and each count all the earlier ones, took 2 s. A million
  tied changes or settled entries took under 1 s. A formula with 10,000 unlike fractions took 6 s. The
  slowest was a debt with no room until 9999-12, with 15 programs and 103 facts: 28 s, against 0.3 s
  until 2099-12.

One correction to the review above: a saved review that was altered is refused only if a line or an
installment breaks its own rule. Changing cash's `scheduled` to 4,800.00, or the offset to 1.00, goes
unnoticed. README.md promises no such check.

### For the owner to decide
The six above still stand. These too follow README.md or NOTES.md, and come with no warning. They start
from examples/new-job.json unless another file is named.

7. **Awards that are named in `other_income` count twice.** Make it `earnings + cash + food + housing`.
   July deducts 118.75 and shows 3,231.25 left. The household really has 2,056.25, against a minimum of
   2,080.00. Should `other_income` be allowed to name a program?
8. **A percentage with nothing to multiply is taken for cents.** A minimum of `2080 + 5%` is 2,080.05,
   so July deducts 94.95, where `2080 * 105%` leaves no room at all. Caps of `25%` and `15%` deduct 0.40
   a month, and 475.20 is waived as unrecoverable. Should a bare percentage be refused as a sum of money?
9. **A debt that was repaid in full can be opened again.** Give food a `waive_up_to` of 200, list all
   480.00 as repaid, and recover from 2027-03 to 2028-02. Nothing is scheduled. Now add January 2027's
   payments of 250, 375 and 550, with a late report that makes food alone 150.00 too high. That's
   within food's limit, but it takes 150.00 of the arrears that had repaid cash, and 150.00 is scheduled
   for cash. Unlike a waiver, an offset has no entry in `settled` that makes it final.
10. **A small balance that was waived takes later arrears.** In examples/second-review.json, add June's
    payments of 250, 375 and 450, so that the agency paid housing 100.00 short. All of it is withheld
    for the 160.00 that the first review waived. It's payable if that waiver is listed as a write-off,
    as README.md advises, but its own example doesn't list one.
11. **A slip in copying what was deducted goes unnoticed.** In examples/second-review.json, leave out
    September's repayment: 290.00 is scheduled where 195.00 is owed. Or add July's payments as they were
    after deductions (187.50, 342.50 and 550): July's 95.00 is credited twice, and 100.00 is scheduled.
12. **Recovery can run out before the change was reported.** Let the job be reported on 2026-12-16 and
    processed on 2026-12-20, with `last_month` 2026-11. Deductions are scheduled for July to November,
    when the agency knew of no debt, and 1,125.00 is waived as unrecoverable.
