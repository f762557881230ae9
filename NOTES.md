# Notes

## Open questions
None.

## Rules that must always hold
1. I never pay back an overpayment that the rules blame on the agency.
2. If I reported every change in time, I owe nothing.
3. Money from one program repays another only if the rules let those two share.
4. On no day of a month do deductions and direct payments take me below my protected minimum, whether
   I'm paid the corrected awards or those in payment.
5. Every cent that I was overpaid is repaid, offset, waived or scheduled for recovery, exactly once.
6. Every cent that I was underpaid has been paid to me, is payable, or is offset against what I owe.
7. A corrected award that counts another program as income counts that program's corrected award.
8. Nothing is deducted from an award that I'm not being paid, or beyond its cap.
9. A debt is waived as unrecoverable only if no month had room for more of it under these limits.
10. Nothing is collected or paid twice. If a review was carried out up to some month and that's all
    listed, with nothing else changed, reviewing from the next month gives the same offsets, the rest
    of the same schedule, and no more arrears or refunds to pay. This covers only months up to
    `last_month`. A write-off during recovery is a change, which may clear a debt sooner.
11. What a program keeps of my repayments, with its offsets and scheduled deductions, is never more
    than I'm blamed for.
12. Every cent that I repaid is credited or refunded, exactly once.
13. Clearing a debt never takes a cent more than I still owe.
14. My protected minimum outranks `clear_up_to`, and a debt is cleared whole or not at all.
15. No award is counted twice in the income that keeps me above my protected minimum.
16. Nothing is scheduled for a month before the one in which I reported a change that I'm blamed for
    in a month of `payments`.

## Other rules
- A difference that's nobody's fault is the agency's, and isn't recovered. That includes a wrong
  payment, and the wait after a report that was made in time.
- The two causes may cancel within a payment. If the agency's delay adds 200 to an award and a late
  report takes 200 off it, nothing is waived and no arrears are due.
- A late report's blame begins on the day of the change, and not when the time to report it ends.
- The minimum doesn't limit offsets, so a lump sum of arrears can be withheld in full.
- One `sharing` list covers arrears and deductions. A program may always repay itself.
- Routes are taken in the order of `sharing`, which is the caseworker's to choose, even if another
  order would recover more.
- A debt that's left after the last month is waived.
- An offset or a listed repayment isn't a payment in a month of the schedule, so neither gets a debt
  cleared.
- A debt that doesn't fit above the minimum doesn't stop a later, smaller one from being cleared.
- In spite of `clear_up_to`, a schedule can end with a token sum, or waive one after `last_month`, if
  that sum didn't fit above the minimum.
- Only a repayment's month is checked, and it is even if the amount is 0. Any other settled entry
  counts whatever its month, so a refund may be dated before the repayment that it gives back.
- A case is refused if one program's settled entries of one kind add up to more than can be counted,
  even if most of that would lapse or has been refunded.
- A month's award isn't prorated. If the month is shorter than the assessment day, its last day is used.
- A month that isn't in `payments` isn't reviewed.
- Of two changes to one fact on one day, the later report corrects the earlier. If they were also
  reported on one day and disagree, the case is refused.
- A change may be reported before it happens, but not processed before it's reported.
- The schedule allows for changes dated in the future. A deduction doesn't lower the award that
  another program counts as income.
- A blamed change holds recovery back even if it altered no award, or a later change replaced it. If
  several do, the refusal names the latest report.
- In the schedule, fractions of a cent go to the household. A negative minimum or cap counts as 0,
  and negative other income counts as a loss.
- When there isn't enough for every debt, programs repay themselves in the order that they're listed.
- Awards that depend on each other in a circle are refused, as are unknown names and fields, a
  division by zero, and a formula that's nested more than 200 deep.
- A division by zero is refused even if it's only in an expected award, where a fact that was
  reported late still has its old value.
- So is one in the awards in payment, or in any reading of a month of recovery, even a month with no
  room. The months after the last debt is repaid aren't worked out, so they can't refuse a case.
- In a formula, `round` takes a half away from zero, so `round(-2.5)` is -3. `if`, `and` and `or` work
  out only the arguments that they need, so they can guard a division.
- A name has only ASCII letters, digits and `_`, and doesn't begin with a digit.
