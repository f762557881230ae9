// Recovery waits until each change that the household is blamed for has been reported.
import overpayments { Case, Change, review }
import time { Date, YearMonth }
import ./cases {
  complaint, example, example_with, full_months, job_reported_in_december, schedule_of, too_soon,
}
import ../src/helpers { change_to, month }

fn rent_rise(happened: Str, reported: Str) -> Change { change_to("rent", 900, happened, reported) }

test "recovery can't start before a change that's blamed was reported, even if nothing is owed" {
  var case = job_reported_in_december(first_month: each(7, 11))
  case.recovery.last_month = each(case.recovery.last_month, month(11))
  case.changes[0].value = each(1000, 200)
  expect complaint(case) == too_soon("earnings", "12-16")
}

test "it may start in the month of the report" {
  case = job_reported_in_december(first_month: 12)
  expect schedule_of(case)
    == full_months(["2026-12", "2027-01", "2027-02", "2027-03", "2027-04", "2027-05", "2027-06"])
  accounts = review(case).accounts
  (cash, housing) = (accounts[0], accounts[2])
  expect cash.offset == 320 and cash.scheduled == 665 and cash.waived.unrecoverable == 615
  expect housing.waived.unrecoverable == 320
}

test "a report that was in time doesn't limit recovery" {
  var case = job_reported_in_december(first_month: 7)
  case.blame.report_within_days = 365
  result = review(case)
  expect result.schedule.is_empty() and result.accounts[1].arrears_payable == 320
}

test "a late report limits it only if a payment was assessed once the change had happened" {
  expect review(example_with([rent_rise("05-02", "11-16")])) == review(example())
  var case = example_with([rent_rise("05-01", "11-16")])
  expect complaint(case) == too_soon("rent", "11-16")
  case.payments.clear()
  expect complaint(case) == "accepted"

  case = Case { ..example_with([rent_rise("05-02", "11-16")]), assessment_day: 2 }
  expect complaint(case) == too_soon("rent", "11-16")
}

test "the refusal names the latest report, even of a change that another has replaced" {
  var reports = [rent_rise("01-05", "12-01"), rent_rise("01-06", "09-30")]
  reports.swap(0, each(0, 1))
  expect complaint(example_with(reports)) == too_soon("rent", "12-01")
}

test "a case may run from the first day of the calendar to the last" {
  var case = example()
  case.changes[0].happened = Date { year: 0, month: 1, day: 1 }
  case.changes[0].reported = Date { year: 9999, month: 12, day: 31 }
  case.changes[0].processed = none
  case.blame.agency_grace_days = Int.max_value()
  case.assessment_day = 31
  case.recovery.first_month = YearMonth { year: 9999, month: 11 }
  case.recovery.last_month = YearMonth { year: 9999, month: 12 }
  expect review(case) fails :recovery_before_report("earnings", _)

  var earlier = copy case, later = copy case
  earlier.changes[0].reported = Date { year: 9999, month: 11, day: 30 }
  cash = review(earlier).accounts[0]
  expect cash.offset == 320 and cash.scheduled == 190 and cash.waived.unrecoverable == 1090
  later.recovery.first_month = later.recovery.last_month
  expect review(later).accounts[0].scheduled == 95

  case.blame.report_within_days = Int.max_value()
  expect review(case).accounts[0].waived.agency_delay == 1600
}
