{
  "programs": [
    { "name": "cash", "award": "450 + 100 * children - 50% * max(0, earnings - 200)" },
    { "name": "food", "award": "300 + 100 * children - 30% * cash - 5% * earnings" },
    { "name": "housing", "award": "rent - 20% * (earnings + cash)" }
  ],
  "blame": { "report_within_days": 10 },
  "sharing": [{ "from": "food", "to": "cash" }],
  "waive_up_to": { "housing": 200 },
  "recovery": {
    "first_month": "2026-10",
    "last_month": "2027-06",
    "protected_minimum": "1500 + 290 * children",
    "other_income": "earnings",
    "max_deductions": { "cash": "25% * cash", "food": "15% * food" }
  },
  "facts": { "earnings": 200, "children": 2, "rent": 800 },
  "changes": [
    {
      "fact": "earnings",
      "value": 1000,
      "happened": "2026-01-19",
      "reported": "2026-03-16",
      "processed": "2026-05-22"
    }
  ],
  "payments": {
    "2026-02": { "cash": 650, "food": 295, "housing": 630 },
    "2026-03": { "cash": 650, "food": 295, "housing": 630 },
    "2026-04": { "cash": 650, "food": 295, "housing": 630 },
    "2026-05": { "cash": 650, "food": 295, "housing": 630 }
  },
  "settled": [
    { "month": "2026-07", "kind": "repayment", "program": "cash", "amount": 95 },
    { "month": "2026-08", "kind": "repayment", "program": "cash", "amount": 95 },
    { "month": "2026-09", "kind": "repayment", "program": "cash", "amount": 95 }
  ]
}
