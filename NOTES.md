# Notes

## Open questions
SPEC.md is a brief, so these are decisions for the owner to confirm.
- **Who bears a difference that's nobody's fault?** There are only two causes, so all that late
  reporting doesn't explain is called agency delay and isn't recovered. That includes a wrong
  payment, and the wait after a report that was made in time.
- **When does a late report's blame begin?** On the day of the change, and not at the end of the
  time allowed for reporting it. Some schemes forgive that time.
- **Does the protected minimum limit offsets?** No. It limits monthly deductions and direct
  payments, so a lump sum of arrears can be withheld in full.
- **Does sharing cover deductions from future awards, as well as arrears?** Yes, one list covers
  both. A program may always repay itself.
- **What if a debt can't be recovered by the last month?** It's waived, since SPEC.md allows only
  offsetting, waiving and scheduling.

## Rules that must always hold
1. I never pay back an overpayment that the rules blame on the agency.
2. If I reported every change in time, I owe nothing.
3. Money from one program repays another only if the rules let those two share.
4. A deduction never takes my household below its protected minimum.
5. Every cent that I was overpaid is offset, waived or scheduled for recovery, exactly once.
6. Every cent that I was underpaid is paid to me, or is offset against what I owe.
7. A program that counts another as income counts its corrected award.

## Other rules
- A month's award isn't prorated. If the month is shorter than the assessment day, its last day is used.
- A month that isn't in `payments` isn't reviewed.
- Of two changes to one fact on one day, the later report corrects the earlier. If they were also
  reported on one day and disagree, the case is refused.
- A change may be reported before it happens, but not processed before it's reported.
- The schedule assumes that the corrected awards are paid, and allows for changes dated in the future.
  A deduction doesn't lower the award that another program counts as income.
- In the schedule, fractions of a cent go to the household. A negative minimum or cap counts as 0,
  and negative other income counts as a loss. A month with nothing to deduct is left out.
- When there isn't enough for every debt, programs repay themselves in the order that they're listed.
  Routes are taken in order, even if another order would recover more.
- Awards that depend on each other in a circle are refused, as are unknown names and fields, a
  division by zero, and a formula that's nested more than 200 deep.
- In a formula, `round` takes a half away from zero, so `round(-2.5)` is -3. `if`, `and` and `or` work
  out only the arguments that they need, so they can guard a division.
- In `min`, `max`, `and` and `or`, a comma is refused if it stands right between a whole number from
  1 to 999 and exactly three digits. `if` has a fixed number of arguments, so `if(test,100,200)` is fine.
- A name has only ASCII letters, digits and `_`, and doesn't begin with a digit.
