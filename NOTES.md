# Notes

## Open questions
SPEC.md is a brief, so these are decisions for the owner to confirm.
- **Should the minimum hold on what's really paid during recovery?** The schedule assumes that the
  corrected awards are paid from its first month, even if a change isn't `processed` until later.
  Give the example a minimum of 2100, and a third child who's born in May and processed in November.
  July then shows 2,170.75 left, but on the old awards the household would have 2,020.75. The
  alternative is to deduct from the lower income, or not at all, until the change is processed.
- **Should it hold on every day of a month?** Income is judged on the assessment day alone. If the
  example's job is known to end on July 2, July's 95 is still deducted. The alternative is to use
  the month's lowest income.
- **Who bears a difference that's nobody's fault?** There are only two causes, so all that late
  reporting doesn't explain is called agency delay and isn't recovered. That includes a wrong
  payment, and the wait after a report that was made in time.
- **May the two causes cancel within a payment?** They do. If the agency's delay adds 200 to an award
  and a late report takes 200 off it, nothing is waived and no arrears are due. In separate months,
  the household would keep the first 200 and be paid the second.
- **When does a late report's blame begin?** On the day of the change, and not at the end of the
  time allowed for reporting it. Some schemes forgive that time.
- **Does the protected minimum limit offsets?** No. It limits monthly deductions and direct
  payments, so a lump sum of arrears can be withheld in full.
- **Does sharing cover deductions from future awards, as well as arrears?** Yes, one list covers
  both. A program may always repay itself.
- **Should routes be chosen to recover the most?** They're taken in the order of `sharing`. So if one
  program's arrears may repay two debts, they can go to one that other arrears would have covered.
  Those others are then paid out, while the second debt is scheduled or waived.
- **What if a debt can't be recovered by the last month?** It's waived, since SPEC.md allows only
  offsetting, waiving and scheduling.

## Rules that must always hold
1. I never pay back an overpayment that the rules blame on the agency.
2. If I reported every change in time, I owe nothing.
3. Money from one program repays another only if the rules let those two share.
4. A deduction never takes my household below its protected minimum.
5. Every cent that I was overpaid is offset, waived or scheduled for recovery, exactly once.
6. Every cent that I was underpaid is paid to me, or is offset against what I owe.
7. A program that counts another as income counts its corrected award.

## Other rules
- A month's award isn't prorated. If the month is shorter than the assessment day, its last day is used.
- A month that isn't in `payments` isn't reviewed.
- Of two changes to one fact on one day, the later report corrects the earlier. If they were also
  reported on one day and disagree, the case is refused.
- A change may be reported before it happens, but not processed before it's reported.
- The schedule allows for changes dated in the future, and may start before a change was reported.
  A deduction doesn't lower the award that another program counts as income.
- In the schedule, fractions of a cent go to the household. A negative minimum or cap counts as 0,
  and negative other income counts as a loss. A month with nothing to deduct is left out.
- When there isn't enough for every debt, programs repay themselves in the order that they're listed.
- Awards that depend on each other in a circle are refused, as are unknown names and fields, a
  division by zero, and a formula that's nested more than 200 deep.
- A division by zero is refused even if it's only in an expected award, where a fact that was
  reported late still has its old value.
- In a formula, `round` takes a half away from zero, so `round(-2.5)` is -3. `if`, `and` and `or` work
  out only the arguments that they need, so they can guard a division.
- In `min`, `max`, `and` and `or`, a comma is refused if it stands right between a whole number from
  1 to 999 and exactly three digits. `if` has a fixed number of arguments, so `if(test,100,200)` is fine.
- A name has only ASCII letters, digits and `_`, and doesn't begin with a digit.
