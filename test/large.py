#!/usr/bin/env python3
# Runs the built program on a case far larger than a real one, and audits the JSON that it prints:
# a chain of 50 programs, 50 years of payments, 2,000 changes and 50 years of recovery.
import datetime
import json
import os
import subprocess
from collections import Counter
from decimal import Decimal

names = [f"p{n}" for n in range(50)]
awards = ["900 - earnings / 3"] + [f"700 - 60% * {name} - 2% * earnings" for name in names[:-1]]
shared = list(zip(names[1:], names))


def date(day):
    return str(datetime.date(1976, 1, 1) + datetime.timedelta(day))


case = {
    "programs": [{"name": n, "award": a} for n, a in reversed(list(zip(names, awards)))],
    "blame": {"report_within_days": 10},
    "sharing": [{"from": source, "to": debt} for source, debt in shared],
    "recovery": {
        "first_month": "2026-01",
        "last_month": "2075-12",
        "protected_minimum": "22000",
        "other_income": "earnings",
        "max_deductions": {name: f"1% * {name}" for name in names},
    },
    "facts": {"earnings": 0},
    "changes": [
        {"fact": "earnings", "value": n, "happened": date(9 * n), "reported": date(9 * n + delay)}
        for n in range(2000)
        for delay in [5 if n == 100 else 20000]
    ],
    "payments": {
        f"{year}-{month:02}": {name: 450 for name in names}
        for year in range(1976, 2026)
        for month in range(1, 13)
    },
}

run = subprocess.run(
    [os.environ["PROGRAM"], "--json"], input=json.dumps(case), stdout=subprocess.PIPE, text=True, check=True
)
review = json.loads(run.stdout, parse_float=Decimal)
assert len(review["lines"]) == 50 * 600 and review["offsets"] and review["schedule"]

overpaid, blamed, recovered = Counter(), Counter(), Counter()
for line in review["lines"]:
    overpaid[line["program"]] += max(450 - line["due"], 0)
    blamed[line["program"]] += max(line["late_reporting"], 0)

transfers = list(review["offsets"])
for month in review["schedule"]:
    taken = sum(deduction["amount"] for deduction in month["deductions"])
    assert month["other_income"] + sum(month["awards"].values()) - taken >= 22000
    transfers += month["deductions"]

for transfer in transfers:
    source, debt = transfer["from"]["program"], transfer["to"]
    assert source == debt or (source, debt) in shared
    recovered[debt] += transfer["amount"]

for account in review["accounts"]:
    name = account["program"]
    assert recovered[name] <= blamed[name]
    assert recovered[name] + sum(account["waived"].values()) == overpaid[name]
