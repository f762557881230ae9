// Compares whole reviews of generated cases with a slow model, which is written from README.md in
// plain cents and days, and calls nothing of the library's.
import time { Date, YearMonth }
import ./household { BlameRules, Change }
import ./money { Amount, Money }
import /overpayments { Case, Review, review }
import ./programs { Fact, Program }
import ./recovery { Terms }
import ./settlements { Kind, Settlement }
import ./transfers { Sharing, Transfer }

type Circumstance = earnings | rent

// Months and days are counted from 2027-12-01, so payments cross a new year and a leap day, and
// recovery can reach a short February. The ranges are small so that things often coincide.
const month_lengths = [31, 31, 29, 31, 30, 31, 30, 31, 31, 30, 31, 30, 31, 31, 28, 31, 30]

type Month = Int where 0 <= it <= 16
type PaidMonth = Int where 0 <= it <= 8
type Pause = Int where 0 <= it <= 2
type Term = Int where 1 <= it <= 6
type DayOfMonth = Int where 1 <= it <= 31
type Shift = Int where -20 <= it <= 20
pub type Wait = Int where 0 <= it <= 90
type Notice = Int where -40 <= it <= 90   // negative if a change is reported before it happens
pub type Level = Int where 0 <= it <= 15  // in hundreds
type Cents = Int where 0 <= it <= 90_000
type Twelfths = Int where -3 <= it <= 6
type Percent = Int where 0 <= it <= 50

// These aren't in alphabetical order, so sorting by name can't pass for dependency order.
const names: List<Text> = ["food", "cash", "housing", "care", "fuel"]

type Pick = Int where 0 <= it <= 4  // one of the benefits, wrapping around if there are fewer

data Benefit {
  place: Pick,  // the case lists its programs in order of this
  base: Level,
  pays_rent: Bool,
  taper: Percent,         // of earnings
  counts: [Twelfths; 4],  // how much of each earlier benefit it counts as income
  waive_up_to: Wait?,
  max_deduction: Level?,  // in sevenths of the award, so it can be more than all of it
}

data Event {
  what: Circumstance,
  level: Level,
  month: Month,
  shift: Shift,  // days from that month's assessment, so that many fall on it or next to it
  to_report: Notice,
  to_process: Wait?,
}

// A payment that isn't wrong follows the changes that have been processed.
data Payday { month: PaidMonth, wrong_payments: [Cents?; 5] }

pub data World {
  benefits: [Benefit; 5],
  unused_benefits: Pick,
  earnings: Level,
  rent: Level,
  events: List<Event>,
  report_within: Wait,
  grace: Wait,
  assessment_day: DayOfMonth,
  paydays: List<Payday>,  // in any order. Only the first for a month counts.
  sharing: List<(Pick, Pick)>,
  pause: Pause,  // months between the last payment and recovery
  term: Term,
  minimum: Level,
  spare: Wait?,      // if given, the minimum is this far below the income, so that it often binds
  keeps_rent: Bool,  // the minimum is higher by a tenth of the rent
  direct: Wait,
  direct_share: Percent,  // of the rent, on top of `direct`
  ceiling: Wait?,         // no award gives more than this in a month
  clear_up_to: Wait?,     // in tens
}

// Its sum is in tens, as many debts are, so that it often matches one exactly.
pub data Entry { kind: Kind, benefit: Pick, month: Month, tens: Wait, cents: Pause }

fn Entry.amount(self) -> Int { 1000 * @tens + @cents }

const pocket = 5  // the source that comes after the benefits

fn World.size(self) -> Int { 5 - @unused_benefits }

fn World.listed(self) -> List<Int> {
  List.filled_by(@size(), at => Int(at)).sorted_by(at => @benefits[at].place)
}

fn World.shared(self) -> List<(Int, Int)> {
  @sharing.map(((from, to)) => (from % @size(), to % @size()))
}

fn World.payday(self, month: Int) -> Payday? { @paydays.first_where(each => each.month == month) }

fn World.first_recovery(self) -> Int {
  (@paydays.map(payday => Int(payday.month)).max() else 0) + 1 + @pause
}

fn World.day_in(self, month: Int) -> Int {
  month_lengths[..month].sum() + min(@assessment_day, month_lengths[month]) - 1
}

fn World.happened(self, event: Event) -> Int { @day_in(event.month) + event.shift }
fn World.reported(self, event: Event) -> Int { @happened(event) + event.to_report }

fn World.is_processed(self, event: Event, day: Int) -> Bool {
  event.to_process is some(wait) and @reported(event) + wait <= day
}

fn World.is_blamed(self, event: Event, day: Int) -> Bool {
  event.to_report > @report_within
    and @happened(event) <= day < @reported(event) + @grace
    and not @is_processed(event, day)
}

fn World.starts_too_soon(self) -> Bool {
  end_of_first_month = month_lengths[..@first_recovery() + 1].sum()
  @events.any(event => {
    @reported(event) >= end_of_first_month
      and @paydays.any(payday => @is_blamed(event, @day_in(payday.month)))
  })
}

// Puts recovery off until the first month that isn't refused. The longest pause is always enough.
pub fn World.after_reports(take self) -> World {
  while @starts_too_soon() { @pause += 1 }
  self
}

fn World.fact(self, what: Circumstance, day: Int, counts: fn(Event) -> Bool) -> Int {
  events = @events.filter(event => event.what == what and @happened(event) <= day and counts(event))
  latest = events.max_by(event => (@happened(event), event.to_report))
  100 * (latest?.level else (if what == :earnings { @earnings } else { @rent }))
}

fn World.formula(self, at: Int) -> Text {
  Benefit { base, pays_rent, taper, counts, .. } = @benefits[at]
  var formula = "{100 * base} - {taper}% * earnings"
  if pays_rent { formula.add(" + rent") }
  for earlier in 0..at {
    if counts[earlier] != 0 {
      formula.add(" - ({counts[earlier]} * {names[earlier]}) / 12")
    }
  }

  formula
}

// These are the formulas above, in cents, with halves rounded up.
fn World.awards(self, day: Int, counts: fn(Event) -> Bool) -> List<Int> {
  (earnings, rent) = (@fact(:earnings, day, counts), @fact(:rent, day, counts))
  var awards = List<Int>()
  for benefit in @benefits[..@size()] {
    var twelfths = 12 * (10_000 * benefit.base - benefit.taper * earnings)
    if benefit.pays_rent { twelfths += 1200 * rent }
    for earlier, award in awards { twelfths -= benefit.counts[earlier] * award }
    awards.push(max(0, (twelfths + 6) / 12))
  }

  awards
}

fn World.paid(self, payday: Payday, at: Int) -> Int {
  day = @day_in(payday.month)
  payday.wrong_payments[at] else @awards(day, event => @is_processed(event, day))[at]
}

fn date(day: Int) -> Date {
  Date { year: 2027, month: 12, day: 1 }.plus_days(day) else panic("that's near 2028")
}

fn month_of(index: Int) -> YearMonth {
  YearMonth { year: 2027 + (index + 11) / 12, month: (index + 11) % 12 + 1 }
}

pub fn World.case(self, entries: [Entry] = []) -> Case {
  var waive_up_to = Map<Text, Amount>(), max_deductions = Map<Text, Text>()
  for at, benefit in @benefits[..@size()] {
    if benefit.waive_up_to is some(sum) { waive_up_to[names[at]] = Amount(sum) }
    if benefit.max_deduction is some(share) {
      cap = "{share} * {names[at]} / 7"
      max_deductions[names[at]] = @ceiling.map(most => "min({cap}, {most})") else cap
    }
  }

  income = "earnings + {names[..@size()].join(" + ")}"
  minimum = @spare.map(spare => "{income} - {spare}") else "{100 * @minimum}"
  Case {
    programs: @listed().map(at => Program { name: names[at], award: @formula(at) }),
    assessment_day: @assessment_day,
    blame: BlameRules { report_within_days: @report_within, agency_grace_days: @grace },
    sharing: @shared().map(((from, to)) => Sharing { from: names[from], to: names[to] }),
    waive_up_to,
    recovery: Terms {
      first_month: month_of(@first_recovery()),
      last_month: month_of(@first_recovery() + @term - 1),
      protected_minimum: if @keeps_rent { "{minimum} + rent / 10" } else { minimum },
      other_income: "earnings",
      max_deductions,
      max_direct_payment: "{@direct} + {@direct_share}% * rent",
      clear_up_to: Amount(10 * (@clear_up_to else 0)),
    },
    facts: Map.of_pairs([("earnings", Fact(100 * @earnings)), ("rent", Fact(100 * @rent))]),
    changes: @events.map(event => Change {
      fact: event.what.name,
      value: Fact(100 * event.level),
      happened: date(@happened(event)),
      reported: date(@reported(event)),
      processed: event.to_process.map(wait => date(@reported(event) + wait)),
    }),
    payments: @payments(),
    settled: entries.map(entry => Settlement {
      month: month_of(entry.month),
      kind: entry.kind,
      program: names[entry.benefit % @size()],
      amount: Money.units(entry.amount()),
    }),
  }
}

fn World.payments(self) -> Map<YearMonth, Map<Text, Amount>> {
  var payments = Map<YearMonth, Map<Text, Amount>>()
  for payday in @paydays {
    if payments.has(month_of(payday.month)) { continue }
    payments[month_of(payday.month)] =
      Map.of(@listed(), at => (names[at], Money.units(@paid(payday, at))))
  }

  payments
}

fn World.total(self, entries: [Entry], kind: Kind, at: Int) -> Int {
  entries
    .filter(entry => entry.kind == kind and entry.benefit % @size() == at)
    .sum(entry => entry.amount())
}

fn World.refuses(self, entries: [Entry]) -> Bool {
  entries.any(entry => entry.kind == :repayment and entry.month >= @first_recovery())
    or @listed().any(at => @total(entries, :refund, at) > @total(entries, :repayment, at))
}

// Most generated lists would be refused. This moves the repayments to before recovery, and leaves
// out each refund of more than was repaid.
pub fn World.acceptable(self, entries: [Entry]) -> List<Entry> {
  var kept = List<Entry>()
  for entry in entries {
    month = if entry.kind == :repayment { entry.month % @first_recovery() } else { entry.month }
    kept.push(Entry { ..entry, month })
    if @refuses(kept) { _ = kept.pop() }
  }

  kept.reversed()
}

// Takes `cents` off `balance`, and returns the part that it had room for and the part beyond that.
fn credit(edit balance: Int, cents: Int) -> (Int, Int) {
  part = min(balance, cents)
  balance -= part
  (part, cents - part)
}

data Move { from: Int, to: Int, cents: Int }

fn tell(moves: [Move], when: Str) -> List<Text> {
  moves.map(move => {
    source = if move.from == pocket { "direct" } else { names[move.from] }
    "{when} {source} {names[move.to]} {move.cents}"
  })
}

// Takes from `funds` for `owed`.
fn World.repay(self, edit funds: [Int; 6], edit owed: [Int; 5], room: Int) -> List<Move> {
  routes = @listed().map(at => (at, at)) + @shared() + @listed().map(at => (pocket, at))
  var moves = List<Move>()
  for (from, to) in routes {
    cents = min(room - moves.sum(move => move.cents), min(funds[from], owed[to]))
    if cents <= 0 { continue }
    funds[from] -= cents
    owed[to] -= cents
    moves.push(Move { from, to, cents })
  }

  moves
}

// Adds the last of each debt to the month's `moves`, after the others, wherever it's within the
// limit and keeps the minimum.
fn World.clear(self, edit moves: List<Move>, edit owed: [Int; 5], room: Int) {
  for to in @listed() {
    if not moves.any(move => move.to == to) or owed[to] == 0 { continue }
    if owed[to] > 1000 * (@clear_up_to else 0) { continue }
    if moves.sum(move => move.cents) + owed[to] > room { continue }
    earlier = moves.filter(move => move.from == pocket and move.to == to).sum(move => move.cents)
    moves.retain(move => move.from != pocket or move.to != to)
    moves.push(Move { from: pocket, to, cents: earlier + replace(edit owed[to], 0) })
  }
}

fn World.story(self, entries: [Entry]) -> List<Text> {
  var story = List<Text>(), owed = [0; 5], agency = [0; 5], arrears = [0; 6]
  for month in 0..@first_recovery() {
    payday = @payday(month) else continue
    day = @day_in(month)
    due = @awards(day, _ => true)
    expected = @awards(day, event => not @is_blamed(event, day))
    for at in 0..@size() {
      difference = @paid(payday, at) - due[at]
      late = (expected[at] - due[at]).clamp(min(difference, 0), max(difference, 0))
      causes = "{late} {difference - late}"
      story.push("{month_of(month)} {names[at]} {due[at]} {expected[at]} {causes}")
      if difference < 0 {
        arrears[at] -= difference
        continue
      }

      owed[at] += late
      agency[at] += difference - late
    }
  }

  story.sort()  // More than one order of a month's lines is right, so `is_in_order` judges that.

  var cleared = [0; 5]
  var credits: List<Text> = List.filled(5, "")
  for at in @listed() {
    kept = @total(entries, :repayment, at) - @total(entries, :refund, at)
    (repaid, refund) = credit(edit owed[at], kept)
    (written_off, _) = credit(edit owed[at], @total(entries, :write_off, at))
    (paid, excess) = credit(edit arrears[at], @total(entries, :arrears_payment, at))
    cleared[at] = repaid + written_off
    credits[at] = "{repaid} {refund} {written_off} {paid} {excess}"
  }

  var payable = copy arrears
  story.extend(tell(@repay(edit payable, edit owed, Int.max_value()), "offset"))
  var small = [0; 5]
  for at, benefit in @benefits {
    if owed[at] + cleared[at] <= 100 * (benefit.waive_up_to else 0) {
      small[at] = replace(edit owed[at], 0)
    }
  }

  for month in @first_recovery()..@first_recovery() + @term {
    @recover(month, edit owed, edit story)
  }

  for at in @listed() {
    story.push("{names[at]} {agency[at]} {small[at]} {owed[at]} {payable[at]} {credits[at]}")
  }

  story
}

// One way that a month may turn out, in cents.
data Outlook { awards: List<Int>, earned: Int, minimum: Int, caps: [Int; 6] }

fn Outlook.room(self) -> Int { @earned + @awards.sum() - @minimum }

fn World.outlook(self, awards: List<Int>, day: Int) -> Outlook {
  (earned, rent) = (100 * @fact(:earnings, day, _ => true), @fact(:rent, day, _ => true))
  income = earned + awards.sum()
  var minimum = if @spare is some(spare) { income - 100 * spare } else { 10_000 * @minimum }
  if @keeps_rent { minimum += 10 * rent }

  var caps = [0; 6]
  caps[pocket] = 100 * @direct + @direct_share * rent
  for at, award in awards {
    caps[at] = min(award, (@benefits[at].max_deduction else 0) * award / 7)
    if @ceiling is some(most) { caps[at] = min(caps[at], 100 * most) }
  }

  Outlook { awards, earned, minimum: max(0, minimum), caps }
}

fn World.recover(self, month: Int, edit owed: [Int; 5], edit story: List<Text>) {
  assessed = @day_in(month)
  corrected = @awards(assessed, _ => true)
  in_payment = @awards(assessed, event => @is_processed(event, assessed))

  first = month_lengths[..month].sum()
  var shown = @outlook(corrected, first), funds = [Int.max_value(); 6]
  for awards in [corrected, in_payment] {
    for day in first..first + month_lengths[month] {
      outlook = @outlook(awards, day)
      for source, cap in outlook.caps { funds[source] = min(funds[source], cap) }
      if outlook.room() < shown.room() { shown = outlook }
    }
  }

  var moves = @repay(edit funds, edit owed, shown.room())
  @clear(edit moves, edit owed, shown.room())
  story.extend(tell(moves, "{month_of(month)}"))
  if not moves.is_empty() {
    story.push("{month_of(month)} has {shown.awards} and {shown.earned}, keeps {shown.minimum}")
  }
}

fn describe(when: Str, transfer: Transfer) -> Text {
  source = if transfer.from is :program(name) { name } else { "direct" }
  "{when} {source} {transfer.to} {transfer.amount.units}"
}

fn story_of(outcome: Review) -> List<Text> {
  var story = outcome.lines.map(line => {
    causes = "{line.late_reporting.units} {line.agency_delay.units}"
    "{line.month} {line.program} {line.due.units} {line.expected.units} {causes}"
  })

  story.sort()
  for offset in outcome.offsets { story.push(describe("offset", offset)) }
  for installment in outcome.schedule {
    for each in installment.deductions { story.push(describe("{installment.month}", each)) }
    awards = names.filter_map(name => installment.awards.get(name)?.units)
    (earned, minimum) = (installment.other_income.units, installment.protected_minimum.units)
    story.push("{installment.month} has {awards} and {earned}, keeps {minimum}")
  }

  for account in outcome.accounts {
    waived = account.waived
    reasons =
      "{waived.agency_delay.units} {waived.small_balance.units} {waived.unrecoverable.units}"
    credits = [
      account.repaid,
      account.refund_due,
      waived.written_off,
      account.arrears_paid,
      account.arrears_excess,
    ]
      .map(sum => "{sum.units}")
      .join(" ")
    story.push("{account.program} {reasons} {account.arrears_payable.units} {credits}")
  }

  story
}

fn World.counts_as_income(self, program: Text, other: Text) -> Bool {
  names.find(program) is some(at)
    and names[..at].find(other) is some(earlier)
    and @benefits[at].counts[earlier] != 0
}

// Lines are by month, and within one, no program comes before another that it counts as income.
fn World.is_in_order(self, outcome: Review) -> Bool {
  every at, line in outcome.lines {
    outcome.lines[at..].all(later => {
      line.month < later.month
        or (line.month == later.month and not @counts_as_income(line.program, later.program))
    })
  }
}

pub fn World.has_conflict(self) -> Bool {
  @events.any(a => @events.any(b => {
    (a.what, @happened(a), a.to_report) == (b.what, @happened(b), b.to_report)
      and a.level != b.level
  }))
}

// Few generated cases leave several debts to recover. This adds three months of payments that
// missed a new job, which every benefit tapers for.
pub fn World.with_late_job(take self, wage: Level) -> World {
  @earnings = 0
  @events.push(Event {
    what: :earnings,
    level: wage,
    month: 0,
    shift: -20,
    to_report: 90,
    to_process: none,
  })

  for month in 0..3 { @paydays.push(Payday { month, wrong_payments: [none; 5] }) }
  for edit benefit in @benefits {
    benefit.base = max(benefit.base, 8)
    benefit.taper = max(benefit.taper, 10)
  }

  self
}

// Few generated changes happen while a debt is being recovered. This moves them all there.
fn World.with_unsettled_recovery(take self, wage: Level) -> World {
  events = replace(edit @events, [])
  var world = @with_late_job(wage)
  for event in events {
    world.events.push(Event { ..event, month: world.first_recovery() + event.month % world.term })
  }

  world
}

// Few generated months leave several debts that compete to be cleared. This makes the caps low,
// and the debts about as large as the income that's spare.
pub fn World.with_slow_recovery(take self, spare: Wait, limit: Wait) -> World {
  for edit benefit in @benefits {
    benefit.max_deduction = benefit.max_deduction else 1
    benefit.taper %= 20
    benefit.waive_up_to = none
  }

  @paydays.clear()
  @ceiling = 1 + (@ceiling else 0) % 5
  @direct %= 5
  @direct_share = 0
  @spare = 90 - spare % 45
  @keeps_rent = false
  @clear_up_to = limit % 8
  @with_late_job(1)
}

fn expect_as_modeled(world: World, entries: [Entry] = []) {
  if world.has_conflict() {
    expect review(world.case(entries)) fails :conflicting_changes(_, _)
    return
  }

  if world.starts_too_soon() {
    expect review(world.case(entries)) fails :recovery_before_report(_, _)
    return expect_as_modeled(world.after_reports(), entries)
  }

  if world.refuses(entries) {
    expect review(world.case(entries)) fails :repayment_during_recovery(_)
      | :refunds_exceed_repayments(_)
    return
  }

  outcome = review(world.case(entries))
  expect story_of(outcome) == world.story(entries)
  expect world.is_in_order(outcome)
}

test "a review matches the model" (world: World) { expect_as_modeled(world) }

test "so does one with several debts to recover" (world: World, wage: Level) {
  expect_as_modeled(world.with_late_job(wage))
}

test "so does one whose household changes during recovery" (world: World, wage: Level) {
  expect_as_modeled(world.with_unsettled_recovery(wage))
}

test "so does one with debts to clear" (world: World, spare: Wait, limit: Wait) {
  expect_as_modeled(world.with_slow_recovery(spare, limit))
}

test "so does one with settled entries, or it's refused" (world: World, entries: List<Entry>) {
  expect_as_modeled(world, entries)
}

test "so does one with debts that are partly settled" (
  generated: World,
  wage: Level,
  entries: List<Entry>,
) {
  world = generated.with_late_job(wage)
  expect_as_modeled(world, world.acceptable(entries))
}
