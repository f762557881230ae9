# Notes

## Rules that must always hold
1. I never pay back an overpayment that the rules blame on the agency.
2. If I reported every change in time, I owe nothing.
3. Money from one program repays another only if the rules let those two share.
4. A deduction never takes my household below its protected minimum.
5. Every cent that I was overpaid is offset, waived or scheduled for recovery, exactly once.
6. Every cent that I was underpaid is paid to me, or is offset against what I owe.
7. A program that counts another as income counts its corrected award.
