# Reviews

## 2027-01-07, at 2ecc91c

**No bug was found.**

### What was tried
- 10,000 generated cases, against a model written afresh for this review. About 2,000 had a schedule,
  and 1,880 of those were reviewed again partway through it. They had ties, leap days, repeated and
  circular sharing, settled sums and `clear_up_to`. Every line, account, offset and installment
  agreed, and so did the printed schedule.
- Odd JSON: repeated keys, misspelled fields, nulls, exponents, bad dates, the largest sums, a BOM,
  UTF-16, a file cut short, the same case twice, and the program's own output. Also a folder, a
  missing file and a full disk.
- About 60 odd formulas, and programs and facts named `direct`, `max` and `if`.
- Large cases. A chain of 50,000 programs took 3 s, and recovery until 9999-12 with 2,600 changes 7 s.
- The library, from another program: saving a case and a review as JSON and reading them back, and
  reading a saved review whose sums had been altered, which is refused.

### For the owner to decide
Each of these follows README.md or NOTES.md, but could hurt someone, and comes with no warning. They
start from examples/new-job.json unless another file is named.

1. **An award that the agency has stopped by mistake still counts as income, and is deducted from.**
   Make May's food payment 0. July deducts 32.50 from food and shows 2,080.00 left. If food is still
   stopped, the household has 1,737.50 against a minimum of 2,080.00. Should a review warn when the
   last payment matches neither set of awards?
2. **Two mistakes with a comma still give a wrong figure.** A minimum of
   `min(2080,50, 1500 + 290 * children)`, with a decimal comma, is read as 50.00. With a
   `max_direct_payment` of 500, July then leaves 1,695.00. And a cash award of
   `if(earnings > 1,200, 650)`, which has a comma in 1200 and lacks its last argument, is read as
   200.00. Should a comma between two digits always be refused?
3. **Arrears that were paid in excess are taken back from later arrears.** List an arrears payment
   of 420 by food, and 100.00 is in excess, which is "never recovered". Now add June's payments of
   250, 275 and 550, so that food was 100.00 short. Nothing is payable for it.
4. **A second review that drops a month gives money back.** Remove February and March from
   examples/second-review.json. The 285.00 that was rightly repaid is to be refunded, and 160.00 of
   food arrears that were offset becomes payable.
5. **A change of rate that's entered as README.md says never reaches the awards in payment.** It says
   when the change is reported, and not that it needs a `processed` date. Make cash's 450 a fact that
   rises to 550 on 2026-07-01, with a minimum of 2175. With no `processed` date, all 480.00 is waived
   as unrecoverable. With 2026-07-01, all of it is scheduled.
6. **A token sum can still be waived in spite of `clear_up_to`.** This is the open question in NOTES.md.
   With `clear_up_to` 5 and `last_month` 2026-11, the last 5.00 is waived as unrecoverable, since
   November has nothing left above the minimum. Clearing it would leave 2,075.00, and SPEC.md rules
   that out.

The limits that the owner has already confirmed, such as one low day standing for its month, aren't
repeated here.
