#!/usr/bin/env python3
# Runs the built program on a case far larger than a real one, and audits the JSON that it prints:
# a chain of 50 programs, 50 years of payments with 2,000 changes that were never processed, and
# 50 years of recovery with a change on every day. `main`, at the end, lists the checks.
import calendar
import datetime
import json
import math
import os
import subprocess
from collections import Counter
from decimal import Decimal
from fractions import Fraction

names = [f"p{n}" for n in range(50)]
awards = ["900 - earnings / 3"] + [f"700 - 60% * {name} - 2% * earnings" for name in names[:-1]]
shared = list(zip(names[1:], names))


def date(day):
    return str(datetime.date(1976, 1, 1) + datetime.timedelta(day))


def awards_in(month):
    """Works out the formulas above for the 1st of the month. Earnings rise by 1 every nine days."""
    days = (datetime.date.fromisoformat(f"{month}-01") - datetime.date(1976, 1, 1)).days
    earnings = min(days // 9, 1999)
    exact, result = 900 - Fraction(earnings, 3), {}
    for name in names:
        cents = max(math.floor(100 * exact + Fraction(1, 2)), 0)
        result[name] = Decimal(cents) / 100
        exact = 700 - Fraction(60 * cents, 10000) - Fraction(2 * earnings, 100)
    return result


in_payment = awards_in("1976-01")  # since no change is ever processed


def costs_in(month):
    """Gives each day of a month of recovery its costs, which peak on a different day each month."""
    year, number = map(int, month.split("-"))
    days = range(1, calendar.monthrange(year, number)[1] + 1)
    return {f"{month}-{day:02}": (7 * day + 11 * number + year) % 101 for day in days}


def large_case():
    recovery = [f"{year}-{month:02}" for year in range(2026, 2076) for month in range(1, 13)]
    return {
        "programs": [{"name": n, "award": a} for n, a in reversed(list(zip(names, awards)))],
        "blame": {"report_within_days": 10},
        "sharing": [{"from": source, "to": debt} for source, debt in shared],
        "recovery": {
            "first_month": "2026-01",
            "last_month": "2075-12",
            "protected_minimum": "22000",
            "other_income": "earnings - costs",
            "max_deductions": {name: f"1% * {name}" for name in names},
        },
        "facts": {"earnings": 0, "costs": 0},
        "changes": [
            {"fact": "earnings", "value": n, "happened": date(9 * n), "reported": reported}
            for n in range(2000)
            for reported in [date(9 * n + 5) if n == 100 else "2026-01-31"]
        ] + [
            {"fact": "costs", "value": costs, "happened": day, "reported": day}
            for month in recovery
            for day, costs in costs_in(month).items()
        ],
        "payments": {
            f"{year}-{month:02}": {name: 450 for name in names}
            for year in range(1976, 2026)
            for month in range(1, 13)
        },
    }


def with_recovery(case, **terms):
    return {**case, "recovery": {**case["recovery"], **terms}}


def carried_out(case, review, until):
    """Lists the review's arrears payments, and its deductions before `until`, where recovery resumes."""
    settled = [
        (month["month"], "repayment", deduction["to"], deduction["amount"])
        for month in review["schedule"]
        if month["month"] < until
        for deduction in month["deductions"]
    ] + [("2026-01", "arrears_payment", each["program"], each["arrears_payable"]) for each in review["accounts"]]
    entries = [
        {"month": month, "kind": kind, "program": name, "amount": float(amount)}
        for month, kind, name, amount in reversed(settled)
    ]
    return {**with_recovery(case, first_month=until), "settled": entries}


def run(case, *options):
    return subprocess.run([os.environ["PROGRAM"], *options], input=json.dumps(case), capture_output=True, text=True)


def review_of(case):
    result = run(case, "--json")
    assert result.returncode == 0, result.stderr
    return json.loads(result.stdout, parse_float=Decimal)


def check_recovery_waits_for_a_late_report(case):
    late = {**case["changes"][1], "reported": "2026-02-01"}
    result = run({**case, "changes": case["changes"] + [late]})
    assert (result.returncode, result.stdout) == (1, "")
    assert "earnings wasn't reported until 2026-02-01" in result.stderr


def check_awards_are_recalculated(case, review):
    assert len(review["lines"]) == 50 * 600
    due = {month: awards_in(month) for month in case["payments"]}
    assert [(line["month"], line["program"], line["due"]) for line in review["lines"]] == [
        (month, name, award) for month in due for name, award in due[month].items()
    ]


def check_schedule_keeps_its_limits(schedule):
    months = [installment["month"] for installment in schedule]
    assert months and months == sorted(set(months)) and "2026-01" <= months[0] and months[-1] <= "2075-12"

    for month in schedule:
        corrected = awards_in(month["month"])
        assert month["awards"] == corrected
        assert month["other_income"] == 1999 - max(costs_in(month["month"]).values())

        taken = Counter()
        for deduction in month["deductions"]:
            taken[deduction["from"]["program"]] += deduction["amount"]

        for paid in corrected, in_payment:
            assert month["other_income"] + sum(paid.values()) - sum(taken.values()) >= 22000
            assert all(100 * amount <= paid[source] for source, amount in taken.items())


def check_every_cent_is_accounted_for(review):
    overpaid, blamed, recovered = Counter(), Counter(), Counter()
    for line in review["lines"]:
        overpaid[line["program"]] += max(450 - line["due"], 0)
        blamed[line["program"]] += max(line["late_reporting"], 0)

    assert review["offsets"]
    deductions = [deduction for month in review["schedule"] for deduction in month["deductions"]]
    for transfer in review["offsets"] + deductions:
        source, debt = transfer["from"]["program"], transfer["to"]
        assert source == debt or (source, debt) in shared
        recovered[debt] += transfer["amount"]

    for account in review["accounts"]:
        name = account["program"]
        assert recovered[name] <= blamed[name]
        assert recovered[name] + sum(account["waived"].values()) == overpaid[name]


def check_nothing_is_collected_twice(first, second, resumed):
    done = [month for month in first["schedule"] if month["month"] < resumed]
    assert done and second["schedule"] and done + second["schedule"] == first["schedule"]
    assert second["offsets"] == first["offsets"]
    for before, after in zip(first["accounts"], second["accounts"], strict=True):
        assert after["repaid"] + after["scheduled"] == before["scheduled"] and after["waived"] == before["waived"]
        assert after["arrears_paid"] == before["arrears_payable"]
        assert after["arrears_payable"] == after["arrears_excess"] == after["refund_due"] == 0


def check_debts_are_cleared(case, without_clearing):
    limit = 5000  # so large that the room above the minimum often decides what's cleared
    review = review_of(with_recovery(case, clear_up_to=limit))
    owed = {each["program"]: each["scheduled"] + each["waived"]["unrecoverable"] for each in without_clearing["accounts"]}
    cleared = passed_over = 0
    for month in review["schedule"]:
        room = 1999 - max(costs_in(month["month"]).values()) - 22000
        room += min(sum(paid.values()) for paid in (awards_in(month["month"]), in_payment))
        deducted = [each for each in month["deductions"] if each["from"] != "direct"]
        for deduction in deducted:
            owed[deduction["to"]] -= deduction["amount"]
            room -= deduction["amount"]

        direct = []
        for name in reversed(names):
            if 0 < owed[name] <= limit and any(each["to"] == name for each in deducted):
                if owed[name] > room:
                    passed_over += 1
                    continue
                direct.append({"from": "direct", "to": name, "amount": owed[name]})
                room -= owed[name]
                owed[name] = 0

        assert room >= 0 and min(owed.values()) >= 0 and month["deductions"] == deducted + direct
        cleared += len(direct)

    assert cleared and passed_over and review["offsets"] == without_clearing["offsets"]
    assert owed == {each["program"]: each["waived"]["unrecoverable"] for each in review["accounts"]}


def main():
    case = large_case()
    check_recovery_waits_for_a_late_report(case)

    first = review_of(case)
    check_awards_are_recalculated(case, first)
    check_schedule_keeps_its_limits(first["schedule"])
    check_every_cent_is_accounted_for(first)

    halfway = "2051-01"
    later_case = carried_out(case, first, until=halfway)
    second = review_of(later_case)
    check_nothing_is_collected_twice(first, second, resumed=halfway)
    check_debts_are_cleared(later_case, without_clearing=second)


if __name__ == "__main__":
    main()
