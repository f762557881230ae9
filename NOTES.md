# Notes

## Open questions
None.

## Rules that must always hold
1. I never pay back more than I'm blamed for, and so nothing that the rules blame on the agency. That
   counts the repayments that a program keeps, its offsets, its schedule and any sum that clears its debt.
2. If I reported every change in time, I owe nothing.
3. Money from one program repays another only if the rules let those two share.
4. On no day of a month do deductions and direct payments take me below my protected minimum, whether
   I'm paid the corrected awards or those in payment. No award counts twice toward that minimum. It
   outranks `clear_up_to`, and a debt is cleared whole or not at all.
5. Every cent is accounted for exactly once. What I was overpaid is repaid, offset, waived or scheduled.
   What I was underpaid has been paid to me, is payable, or is offset. What I repaid is credited or refunded.
6. A corrected award that counts another program as income counts that program's corrected award.
7. Nothing is deducted from an award that I'm not being paid, or beyond its cap.
8. A debt is waived as unrecoverable only if no month had room for more of it under these limits.
9. Nothing is collected or paid twice. If a review was carried out up to some month and that's all
   listed, with nothing else changed, reviewing from the next month gives the same offsets, the rest
   of the same schedule, and no more arrears or refunds to pay. This covers only months up to
   `last_month`. A write-off during recovery is a change, which may clear a debt sooner.
10. Nothing is scheduled for a month before the one in which I reported a change that I'm blamed for
    in a month of `payments`.

## Other rules

Changes and blame
- A change may be reported before it happens, but not processed before it's reported.
- Of two changes to one fact on one day, the later report corrects the earlier. If they were also
  reported on one day and disagree, the case is refused.
- A month that's shorter than the assessment day is assessed on its last day.
- The two causes may cancel within a payment. If the agency's delay adds 200 to an award and a late
  report takes 200 off it, nothing is waived and no arrears are due.

Recovery
- A blamed change holds recovery back even if it altered no award, or a later change replaced it. If
  several do, the refusal names the latest report.
- When there isn't enough for every debt, programs repay themselves in the order that they're listed.
- A deduction doesn't lower the award that another program counts as income.
- In the schedule, fractions of a cent go to the household. A negative minimum or cap counts as 0,
  and negative other income counts as a loss.
- A debt that's too large to clear above the minimum doesn't stop a later, smaller one from being cleared.

Settled entries
- Only a repayment's month is checked, and it is even if the amount is 0. Any other entry counts
  whatever its month, so a refund may be dated before the repayment that it gives back.
- A case is refused if one program's entries of one kind add up to more than can be counted, even if
  most of that would lapse or has been refunded.

Formulas
- A name has only ASCII letters, digits and `_`, and doesn't begin with a digit.
- Awards that depend on each other in a circle are refused, as are unknown names and fields, and a
  formula that's nested more than 200 deep.
- A division by zero is refused even if it's only in an expected award, in the awards in payment, or in
  one reading of a month with no room. The months after the last debt is repaid aren't worked out, so
  they can't refuse a case.
- `round` takes a half away from zero, so `round(-2.5)` is -3. `if`, `and` and `or` work out only the
  arguments that they need, so they can guard a division.
