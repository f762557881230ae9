Payments (a negative difference is an underpayment)
Month    Program    Paid     Due  Late reporting  Agency delay
2026-02  cash     650.00  250.00          400.00          0.00
2026-02  food     295.00  375.00          -80.00          0.00
2026-02  housing  630.00  550.00           80.00          0.00
2026-03  cash     650.00  250.00          400.00          0.00
2026-03  food     295.00  375.00          -80.00          0.00
2026-03  housing  630.00  550.00           80.00          0.00
2026-04  cash     650.00  250.00            0.00        400.00
2026-04  food     295.00  375.00            0.00        -80.00
2026-04  housing  630.00  550.00            0.00         80.00
2026-05  cash     650.00  250.00            0.00        400.00
2026-05  food     295.00  375.00            0.00        -80.00
2026-05  housing  630.00  550.00            0.00         80.00

Overpayments
Program  Overpaid  Repaid  Offset  Scheduled  Waived: agency  Waived: small  Waived: unrecoverable  Written off
cash     1,600.00  285.00  320.00     195.00          800.00           0.00                   0.00         0.00
housing    320.00    0.00    0.00       0.00          160.00         160.00                   0.00         0.00

Arrears
Program  Underpaid  Already paid  Withheld  To pay  Paid in excess
food        320.00          0.00    320.00    0.00            0.00

Refunds
None.

Offsets
Arrears of  Repay  Amount
food        cash   320.00

Recovery schedule
Month    From  Repays  Amount  Income left  Protected minimum
2026-10  cash  cash     62.50     2,112.50           2,080.00
2026-10  food  cash     32.50     2,080.00           2,080.00
2026-11  cash  cash     62.50     2,112.50           2,080.00
2026-11  food  cash     32.50     2,080.00           2,080.00
2026-12  cash  cash      5.00     2,170.00           2,080.00
