// Compares whole reviews of generated cases with a slow model, which is written from README.md in
// plain cents and days, and calls nothing of the library's.
import time { Date, YearMonth }
import ./household { BlameRules, Change }
import ./money { Amount, Money }
import ./overpayments { Case, Review, review }
import ./programs { Fact, Program }
import ./recovery { Terms }
import ./transfers { Sharing, Transfer }

type Benefit = cash | food | housing
type Circumstance = earnings | rent

// Days are counted from 2026-01-01, and the ranges are small so that things often coincide.
type Day = Int where -20 <= it <= 260
type Wait = Int where 0 <= it <= 90
type Level = Int where 0 <= it <= 15  // in hundreds
type Cents = Int where 0 <= it <= 90_000
type DayOfMonth = Int where 1 <= it <= 28

data Event { what: Circumstance, level: Level, happened: Day, to_report: Wait, to_process: Wait? }

data World {
  earnings: Level,
  rent: Level,
  events: List<Event>,
  report_within: Wait,
  grace: Wait,
  assessment_day: DayOfMonth,
  wrong_payments: [[Cents?; 3]; 6],  // January to June. The others follow the processed changes.
  sharing: List<(Benefit, Benefit)>,
  waive_up_to: [Wait; 3],
  minimum: Level,
  spare: Wait?,  // if given, the minimum is this far below the income, so that it often binds
  direct: Wait,
}

const month_starts = [0, 31, 59, 90, 120, 151, 181, 212, 243, 273]
const pocket = 3  // the source that comes after the three benefits

fn Event.reported(self) -> Int { @happened + @to_report }

fn Event.is_processed(self, day: Int) -> Bool {
  @to_process is some(wait) and @reported() + wait <= day
}

fn World.day_in(self, month: Int) -> Int { month_starts[month] + @assessment_day - 1 }

fn World.fact(self, what: Circumstance, day: Int, counts: fn(Event) -> Bool) -> Int {
  events = @events.filter(event => event.what == what and event.happened <= day and counts(event))
  latest = events.max_by(event => (event.happened, event.to_report))
  100 * (latest?.level else (if what == :earnings { @earnings } else { @rent }))
}

// These are the formulas in `case`, in cents, with halves rounded up.
fn World.awards(self, day: Int, counts: fn(Event) -> Bool) -> [Int; 3] {
  (earnings, rent) = (100 * @fact(:earnings, day, counts), 100 * @fact(:rent, day, counts))
  cash = max(0, 60_000 - earnings / 2)
  food = max(0, (3 * 30_000 - cash + 1) / 3)
  housing = max(0, (4 * rent - earnings - cash - food + 2) / 4)
  [cash, food, housing]
}

fn World.paid(self, month: Int, benefit: Int) -> Int {
  day = @day_in(month)
  @wrong_payments[month][benefit] else @awards(day, event => event.is_processed(day))[benefit]
}

fn date(day: Int) -> Date {
  Date { year: 2026, month: 1, day: 1 }.plus_days(day) else panic("that's near 2026")
}

fn month_of(index: Int) -> YearMonth { YearMonth { year: 2026, month: index + 1 } }

fn World.case(self) -> Case {
  Case {
    programs: [
      Program { name: "cash", award: "600 - 50% * earnings" },
      Program { name: "food", award: "300 - cash / 3" },
      Program { name: "housing", award: "rent - 25% * (earnings + cash + food)" },
    ],
    assessment_day: @assessment_day,
    blame: BlameRules { report_within_days: @report_within, agency_grace_days: @grace },
    sharing: @sharing.map(((from, to)) => Sharing { from: from.name, to: to.name }),
    waive_up_to: Map.of(Benefit.all, each => (Text(each.name), Amount(@waive_up_to[Int(each)]))),
    recovery: Terms {
      first_month: month_of(6),
      last_month: month_of(9),
      protected_minimum: @spare.map(spare => "earnings + cash + food + housing - {spare}")
        else "{100 * @minimum}",
      other_income: "earnings",
      max_deductions: Map.of(Benefit.all, each => (Text(each.name), "{each.name} / 7")),
      max_direct_payment: "{@direct}",
    },
    facts: Map.of_pairs([("earnings", Fact(100 * @earnings)), ("rent", Fact(100 * @rent))]),
    changes: @events.map(event => Change {
      fact: event.what.name,
      value: Fact(100 * event.level),
      happened: date(event.happened),
      reported: date(event.reported()),
      processed: event.to_process.map(wait => date(event.reported() + wait)),
    }),
    payments: Map.of([0, 1, 2, 3, 4, 5], month => (month_of(month), @payments_in(month))),
  }
}

fn World.payments_in(self, month: Int) -> Map<Text, Amount> {
  Map.of(Benefit.all, each => (Text(each.name), Money.units(@paid(month, Int(each)))))
}

// Takes from `funds` for `owed`, and describes each transfer in `story`.
fn World.repay(
  self,
  take funds: [Int; 4],
  edit owed: [Int; 3],
  room: Int,
  when: Str,
  edit story: List<Text>,
) -> [Int; 4] {
  var routes: List<(Int, Int)> = [(0, 0), (1, 1), (2, 2)], taken = 0
  for (from, to) in @sharing { routes.push((Int(from), Int(to))) }
  for to in 0..3 { routes.push((pocket, to)) }
  for (from, to) in routes {
    cents = min(room - taken, min(funds[from], owed[to]))
    if cents <= 0 { continue }
    funds[from] -= cents
    owed[to] -= cents
    taken += cents
    source = if from == pocket { "direct" } else { Benefit.all[from].name }
    story.push("{when} {source} {Benefit.all[to].name} {cents}")
  }

  funds
}

fn World.story(self) -> List<Text> {
  var story = List<Text>(), owed = [0; 3], agency = [0; 3], arrears = [0; 4]
  for month in 0..6 {
    day = @day_in(month)
    due = @awards(day, _ => true)
    expected = @awards(day, event => {
      event.to_report <= @report_within
        or event.reported() + @grace <= day
        or event.is_processed(day)
    })

    for at, benefit in Benefit.all {
      difference = @paid(month, at) - due[at]
      late = (expected[at] - due[at]).clamp(min(difference, 0), max(difference, 0))
      story.push("{month_of(month)} {benefit.name} {due[at]} {late} {difference - late}")
      if difference < 0 {
        arrears[at] -= difference
        continue
      }

      owed[at] += late
      agency[at] += difference - late
    }
  }

  payable = @repay(arrears, edit owed, Int.max_value(), "offset", edit story)
  var small = [0; 3]
  for at in 0..3 {
    if owed[at] <= 100 * @waive_up_to[at] { small[at] = replace(edit owed[at], 0) }
  }

  for month in 6..10 {
    awards = @awards(@day_in(month), _ => true)
    income = 100 * @fact(:earnings, @day_in(month), _ => true) + awards.sum()
    funds = [awards[0] / 7, awards[1] / 7, awards[2] / 7, 100 * @direct]
    room = if @spare is some(spare) { 100 * spare } else { income - 10_000 * @minimum }
    _ = @repay(funds, edit owed, room, "{month_of(month)}", edit story)
  }

  for at in 0..3 {
    story.push("{agency[at]} {small[at]} {owed[at]} {payable[at]}")
  }

  story
}

fn describe(when: Str, transfer: Transfer) -> Text {
  source = if transfer.from is :program(name) { name } else { "direct" }
  "{when} {source} {transfer.to} {transfer.amount.units}"
}

fn story_of(outcome: Review) -> List<Text> {
  var story = outcome.lines.map(line => {
    causes = "{line.late_reporting.units} {line.agency_delay.units}"
    "{line.month} {line.program} {line.due.units} {causes}"
  })

  for offset in outcome.offsets { story.push(describe("offset", offset)) }
  for installment in outcome.schedule {
    for each in installment.deductions { story.push(describe("{installment.month}", each)) }
  }

  for account in outcome.accounts {
    waived = account.waived
    reasons =
      "{waived.agency_delay.units} {waived.small_balance.units} {waived.unrecoverable.units}"
    story.push("{reasons} {account.arrears_payable.units}")
  }

  story
}

test "a review matches the model" (world: World) {
  has_conflict = world.events.any(a => world.events.any(b => {
    (a.what, a.happened, a.to_report) == (b.what, b.happened, b.to_report) and a.level != b.level
  }))

  if has_conflict {
    expect review(world.case()) fails :conflicting_changes(_, _)
  } else {
    expect story_of(review(world.case())) == world.story()
  }
}
