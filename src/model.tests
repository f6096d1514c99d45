// Checks the whole calculation, from CSV to bridge, against a slow model that goes a day at a time
// in floating point. The model calls none of the program's code.
import time { Date }
import ./adjustments { Reason }
import ./bridges
import ./payments { Kind, Money }
import ./payroll
import ./records { Record }
import ./timeline { Basis }

type Days = Int where 0 <= it <= 500
type FewDays = Int where 0 <= it <= 40
type Cents = Int where -100_000 <= it <= 1_000_000
type ExtraCents = Int where -1_000_000 <= it <= 1_000_000
type Weekly = Int where 4 <= it <= 48

table Office | week: F64 {
  short      | 35.0
  long       | 37.5
}

// Each job starts `gap` days after the last, and has paychecks for all of its periods but `missed`.
data Job {
  gap: Days,
  days: Days,
  basis: Basis,
  office: Office,
  hours: Weekly,
  pay: Cents,
  missed: u8,
  lag: u8,
  blank_hours: u8 = 255,  // Every paycheck but this one lists its hours.
  // If this is given, the thirteenth is listed for the job's last day and this many before it.
  thirteenth_days: FewDays? = none,
}

type ExtraKind = back_pay | overtime | bonus

data Extra {
  kind: ExtraKind,
  is_undated: Bool,
  cents: ExtraCents,
  from: Days,
  days: Days,
  lag: Days,
  hours: u8? = none,
}

type AnnualCents = Int where 1 <= it <= 30_000_000

// A row of salaries.csv, which starts `gap` days after the last. A wage is a 2,000th of `cents`.
data Agreement { gap: Days, cents: AnnualCents, is_wage: Bool }

// A second row for one of the paychecks, which is paid from 20 days before it to 20 after, and a
// reversal of that row's amount `lag` days later. With no `cents`, it has the paycheck's own.
data Mistake { paycheck: u8, cents: u16?, days: FewDays, lag: Days }

data Career {
  jobs: (Job, Job),
  leaves: [(Days, u8); 2],
  extras: [Extra; 3],
  mistakes: [Mistake?; 3] = [none; 3],
}

data Term { first: Date, last: Date, job: Job }

data Slip {
  paid_on: Date,
  kind: Kind,
  cents: Int,
  period: (Date, Date)?,
  hours: Int? = none,
  is_correction: Bool = false,  // It corrects hours.
}

data Salary { from: Date, cents: Int, is_wage: Bool }

data World {
  terms: List<Term>,
  leaves: List<(Date, Date)>,
  slips: List<Slip>,  // These leave out the cancelled ones, and the other reversals.
  listed: List<Slip> = [],
  cancelled: List<Slip> = [],
  lone_reversals: List<Slip> = [],
  salaries: List<Salary> = [],
}

const start = Date { year: 2025, month: 6, day: 1 }

fn plus(day: Date, days: Int) -> Date { day.plus_days(days) else panic("the date is near 2026") }

// The month or half month that the day is in.
fn calendar_period(day: Date, basis: Basis) -> (Date, Date) {
  (first, last) = (day.year_month().first_day(), day.year_month().last_day())
  if basis is not :semimonthly { return (first, last) }
  if day.day <= 15 { (first, plus(first, 14)) } else { (plus(first, 15), last) }
}

fn period_end(first: Date, basis: Basis) -> Date {
  match basis {
    :weekly => plus(first, 6)
    :hourly | :biweekly => plus(first, 13)
    :four_weekly => plus(first, 27)
    :semimonthly | :monthly | :thirteen_month => calendar_period(first, basis).1
  }
}

fn Term.slips(self) -> List<Slip> {
  var slips = List<Slip>(), first = @first, number = 0
  while first <= @last {
    end = period_end(first, @job.basis)
    last = if end < @last { end } else { @last }
    hours: Int? = if number == @job.blank_hours { none } else { 4 + number * 7 % 69 }
    if number != @job.missed {
      cents = @job.pay + number * 137
      slips.push(Slip {
        paid_on: plus(last, @job.lag % 20),
        kind: :regular,
        cents,
        period: (first, last),
        hours,
      })
    }

    first = plus(last, 1)
    number += 1
  }

  listed_from = plus(@last, -(@job.thirteenth_days else 500))
  period = (if listed_from < @first { @first } else { listed_from }, @last)
  slips + [Slip { paid_on: @last, kind: :thirteenth, cents: @job.pay, period }]
}

fn Career.world(self) -> World {
  var world = World { terms: [], leaves: [], slips: [] }, next = start
  for job in [@jobs.0, @jobs.1] {
    first = plus(next, job.gap / 4)
    term = Term { first, last: plus(first, 500 - job.days), job }
    next = plus(term.last, 1)
    world.slips += term.slips()
    world.terms.push(term)
  }

  for mistake in @mistakes.filter_map(drawn => drawn) {
    at = Int(mistake.paycheck) % world.slips.size
    right = world.slips[at]
    cents = max(mistake.cents.map(given => Int(given)) else right.cents, 1)
    wrong = Slip { ..right, paid_on: plus(right.paid_on, mistake.days - 20), cents }
    world.slips.insert(at, wrong)
    world.slips.insert(at, Slip {
      ..wrong,
      paid_on: plus(wrong.paid_on, mistake.lag),
      cents: -cents,
    })
  }

  for (from, days) in @leaves {
    world.leaves.push((plus(start, from), plus(start, from + days / 4)))
  }

  for extra in @extras {
    period = (plus(start, extra.from), plus(start, extra.from + extra.days))
    world.slips.push(Slip {
      paid_on: plus(period.1, extra.lag),
      kind: Kind.from_name(extra.kind.name) else panic("each extra is a kind of payment"),
      cents: extra.cents,
      period: if extra.is_undated { none } else { period },
      hours: extra.hours.map(hours => Int(hours)),
    })
  }

  world.cancel_reversals()
  world
}

// In the order they were paid, each reversal cancels the earliest paid row that fits and is left.
fn World.cancel_reversals(edit self) {
  @listed = @slips
  var left = List.filled_by(@listed.size, at => at).sorted_by(at => @listed[at].paid_on)
  for at in copy left {
    slip = @listed[at]
    if not slip.is_reversal() { continue }
    found = left.first_where(other => {
      paycheck = @listed[other]
      (paycheck.kind, paycheck.period, paycheck.cents) == (slip.kind, slip.period, -slip.cents)
        and paycheck.paid_on <= slip.paid_on
    }) else continue

    @cancelled += [@listed[found], slip]
    left.retain(other => other != at and other != found)
  }

  standing = left.sorted().map(at => @listed[at])
  @slips = standing.filter(slip => not slip.is_reversal())
  @lone_reversals = standing.filter(slip => slip.is_reversal())
}

fn Slip.is_reversal(self) -> Bool {
  @kind is :regular | :thirteenth and @period is not none and @cents < 0
}

fn World.files(self) -> payroll.Files {
  contracts = @terms.map(term => {
    "ann,{term.job.office.name},{term.first},{term.last},{term.job.basis.name},{term.job.hours}\n"
  })

  payments = @listed.map(slip => {
    period = if slip.period is some((first, last)) { "{first},{last}" } else { "," }
    hours = if slip.hours is some(known) { "{known}" } else { "" }
    "ann,{slip.paid_on},{slip.kind.name},{Money.units(slip.cents)},{period},{hours}\n"
  })

  payroll.Files {
    offices: "office,full_time_hours\nshort,35\nlong,37.5\n",
    contracts: "employee,office,from,to,basis,weekly_hours\n" + contracts.join(""),
    leave: "employee,from,to\n" + @leaves.map(((first, last)) => "ann,{first},{last}\n").join(""),
    payments: "employee,paid_on,kind,amount,earned_from,earned_to,hours\n" + payments.join(""),
  }
}

// A working day under contract. `length`, `contracted` and `worked` are parts of a full-time year.
data Day {
  date: Date,
  length: F64,
  contracted: F64,
  worked: F64,
  office_week: F64,
  is_leave: Bool,
  is_thirteen: Bool,
}

fn Slip.covers(self, date: Date) -> Bool {
  @period is some((first, last)) and first <= date <= last
}

// Here, no regular paycheck is for days of two jobs.
fn World.hours_count(self, slip: Slip) -> Bool {
  slip.kind is :regular and slip.hours is not none and @terms.any(term => {
    term.job.basis is :hourly
      and slip.period is some((first, _))
      and term.first <= first <= term.last
  })
}

fn World.days(self) -> List<Day> {
  var days = List<Day>()
  for term in @terms {
    for date in term.first.through(term.last).filter(day => day.weekday() <= 5) {
      (first, last) = calendar_period(date, term.job.basis)
      in_period = first.through(last).count(day => day.weekday() <= 5)
      in_year = match term.job.basis {
        :hourly | :weekly | :biweekly | :four_weekly => 260
        :semimonthly => 24 * in_period
        :monthly | :thirteen_month => 12 * in_period
      }

      contracted = F64(term.job.hours) / term.job.office.week / F64(in_year)
      is_leave = @is_leave(date)
      var worked = if is_leave { 0.0 } else { contracted }
      for slip in @slips {
        (some(hours), some((from, to))) = (slip.hours, slip.period) else continue
        if is_leave or not slip.covers(date) or not @hours_count(slip) { continue }
        at_work = from.through(to).count(day => day.weekday() <= 5 and not @is_leave(day))
        worked = F64(hours) / F64(at_work) / (52.0 * term.job.office.week)
      }

      days.push(Day {
        date,
        length: 1.0 / F64(in_year),
        contracted,
        worked,
        office_week: term.job.office.week,
        is_leave,
        is_thirteen: term.job.basis is :thirteen_month,
      })
    }
  }

  days
}

fn World.is_leave(self, date: Date) -> Bool {
  @leaves.any(((first, last)) => first <= date <= last)
}

fn Slip.pays_for(self, day: Day) -> F64 {
  if not @covers(day.date) { return 0.0 }
  match @kind {
    :regular | :back_pay => if day.is_thirteen { day.worked * 12.0 / 13.0 } else { day.worked }
    :thirteenth => if day.is_thirteen { day.worked / 13.0 } else { 0.0 }
    else => day.worked
  }
}

fn total(days: [Day], value: fn(Day) -> F64) -> F64 {
  var sum = 0.0
  for day in days { sum += value(day) }
  sum
}

fn paid_part(day: Day, paychecks: [Slip]) -> F64 {
  var part = 0.0
  for slip in paychecks { part += slip.pays_for(day) }
  part
}

// What the year's payments were for, in cents. Each `late_` amount is what was paid in the year
// less what was earned in it.
data Pay {
  cash: Int = 0,
  unmatched: Int = 0,
  base_for_rate: F64 = 0.0,
  top_ups: F64 = 0.0,  // The part of that which is back pay.
  unpaid_back_pay: F64 = 0.0,
  corrected_hours: F64 = 0.0,
  shared_corrections: Int = 0,  // Each that crosses New Year has a share that's rounded.
  overtime: F64 = 0.0,
  bonus: F64 = 0.0,
  late_paychecks: F64 = 0.0,
  late_back_pay: F64 = 0.0,
  late_extras: F64 = 0.0,
}

fn World.paychecks(self, days: [Day]) -> List<Slip> {
  @slips.filter(slip => slip.kind is :regular | :thirteenth).map(slip => @widened(slip, days))
}

// A year's only thirteenth is for the whole year, if it's listed for at most 31 days of that year,
// and she worked under thirteen installments before those.
fn World.for_its_year(self, slip: Slip, days: [Day]) -> Slip? {
  (first, last) = try slip.period
  whole = (Date { ..first, month: 1, day: 1 }, Date { ..first, month: 12, day: 31 })
  is_short = first.through(last).size <= 31 and last <= whole.1
  worked_earlier =
    days.any(day => day.is_thirteen and day.worked > 0.0 and whole.0 <= day.date < first)
  in_year = @slips.count(other => {
    other.kind is :thirteenth and whole.0.through(whole.1).any(date => other.covers(date))
  })

  if is_short and worked_earlier and in_year == 1 { Slip { ..slip, period: whole } } else { none }
}

// Back pay for a weekend under contract goes with the Friday, or else the Monday, of its own year.
fn World.widened(self, slip: Slip, days: [Day]) -> Slip {
  if slip.kind is :thirteenth { return @for_its_year(slip, days) else slip }
  (first, last) = slip.period else return slip
  if slip.kind is not :back_pay or total(days, day => slip.pays_for(day)) > 0.0 { return slip }
  if first.through(last).any(date => date.weekday() <= 5) {
    return @hours_taken_back(slip, days) else slip
  }

  if not @terms.any(term => term.first <= last and first <= term.last) { return slip }

  near = days.first_where(day => {
    is_beside = plus(first, -2) <= day.date <= plus(last, 2) and day.date.weekday() is 1 | 5
    is_beside and day.worked > 0.0 and first.year <= day.date.year <= last.year
  }) else return slip

  Slip { ..slip, period: (near.date, near.date) }
}

fn World.regular_for(self, slip: Slip) -> List<Slip> {
  @slips.filter(other => other.kind is :regular and slip.dates().any(date => other.covers(date)))
}

fn Slip.dates(self) -> List<Date> {
  if @period is some((first, last)) { first.through(last) } else { [] }
}

fn Slip.weekdays(self) -> List<Date> { @dates().filter(date => date.weekday() <= 5) }

fn Slip.has_work(self, days: [Day]) -> Bool { days.any(day => @pays_for(day) > 0.0) }

// Hours that are taken back for days off go with the paychecks that paid for them.
fn World.hours_taken_back(self, slip: Slip, days: [Day]) -> Slip? {
  (first, last) = try slip.period
  overpaid = @regular_for(slip)
  (from, to) = ((try (try overpaid.first()).period).0, (try (try overpaid.last()).period).1)
  is_clear = from <= first
    and last <= to
    and (overpaid.size == 1 or from.year == to.year)
    and overpaid.all(other => other.has_work(days))
  if slip.is_correction and slip.cents < 0 and is_clear {
    Slip { ..slip, period: (from, to) }
  } else {
    none
  }
}

// It has hours above 0, and each of its days at work has a regular paycheck whose own hours count.
// If it's for days off, those are the days of its paychecks.
fn World.corrects_hours(self, slip: Slip, days: [Day]) -> Bool {
  if slip.kind is not :back_pay or (slip.hours else 0) <= 0 { return false }
  is_for_days_off = not slip.has_work(days) and not slip.weekdays().is_empty()
  paying = if is_for_days_off { @regular_for(slip) } else { [@widened(slip, days)] }
  at_work = days.filter(day => paid_part(day, paying) > 0.0)
  not at_work.is_empty()
    and at_work.all(day => @slips.any(other => other.covers(day.date) and @hours_count(other)))
}

// The slips with the periods that they count for, and each deduction in its parts.
fn World.counted(self, days: [Day]) -> List<Slip> {
  var others = List<Slip>(), summed = Map<(Date, Date), List<Slip>>()
  for listed in @slips.sorted_by(slip => slip.paid_on) {
    slip = @widened(Slip { ..listed, is_correction: @corrects_hours(listed, days) }, days)
    if slip.kind is :back_pay and not slip.is_correction and listed.period is some(period) {
      summed.get_or_insert(period, []).push(slip)
    } else {
      others.push(slip)
    }
  }

  var parts = List<Slip>()
  for rows in summed.values().sorted_by(same => {
    (same[0].dates().size, not same[0].has_work(days), same[0].dates()[0])
  }) {
    if rows.sum(row => row.cents) >= 0 {
      others += rows
      continue
    }

    // Each row replaces one row for the sum before it with one for the new sum.
    shorter = copy parts
    for at, row in rows {
      [before, after] = [at, at + 1].map(count => {
        sum = Slip { ..row, cents: rows[..count].sum(done => done.cents) }
        if sum.has_work(days) { @taken_back(sum, shorter, days) } else { @shared(sum) }
      }) else panic("there are two")

      for place, part in after {
        parts.push(Slip { ..part, cents: part.cents - before[place].cents })
      }
    }
  }

  others + parts
}

// A deduction with work first takes what's left of the paychecks with none whose weekdays it lists.
fn World.taken_back(self, slip: Slip, earlier: [Slip], days: [Day]) -> List<Slip> {
  var parts = List<Slip>(), rest = slip.cents
  for paycheck in @regular_for(slip) {
    weekdays = paycheck.weekdays()
    if paycheck.has_work(days)
        or weekdays.is_empty()
        or not weekdays.all(date => slip.covers(date)) {
      continue
    }

    left = paycheck.cents
      + earlier.filter(part => part.period == paycheck.period).sum(part => part.cents)
    cents = -min(max(left, 0), max(-rest, 0))
    parts.push(Slip { ..slip, cents, period: paycheck.period })
    rest -= cents
  }

  parts + [Slip { ..slip, cents: rest }]
}

// Every number of weekdays that a paycheck can have divides this.
const whole_paycheck: i128 = 5_354_228_880

// A deduction with no work is shared by what each paycheck paid for its weekdays.
fn World.shared(self, slip: Slip) -> List<Slip> {
  weekdays = slip.weekdays()
  paychecks = @regular_for(slip).filter(other => weekdays.any(date => other.covers(date)))
  is_listed = not weekdays.is_empty()
    and [weekdays[0], weekdays[weekdays.size - 1]].all(
      date => paychecks.any(other => other.covers(date))
    )
  if not is_listed { return [slip] }

  paid = paychecks.map(other => {
    each_day = if paychecks.all(any_one => any_one.cents == 0) {
      1
    } else {
      whole_paycheck / other.weekdays().size * other.cents
    }

    each_day * weekdays.count(date => other.covers(date))
  })

  through = List.filled_by(paid.size + 1, count => {
    Int(
      (paid[..count].sum() * slip.cents).div_round(paid.sum(), :half_even)
        else panic("it's above 0")
    )
  })

  List.filled_by(paid.size, at => Slip {
    ..slip,
    cents: through[at + 1] - through[at],
    period: paychecks[at].period,
  })
}

fn World.pay(self, all_days: [Day], year: Int) -> Pay {
  days = all_days.filter(day => day.date.year == year)
  regular = @slips.filter(slip => slip.kind is :regular)

  // Cancelled rows only leave any cash in a year if they were paid on both sides of New Year.
  cancelled = @cancelled.filter(slip => slip.paid_on.year == year).sum(slip => slip.cents)
  lone = @lone_reversals.filter(slip => slip.paid_on.year == year).sum(slip => slip.cents)
  var pay = Pay { cash: cancelled + lone, unmatched: lone, late_paychecks: F64(cancelled) }
  for slip in @counted(all_days) {
    paid = if slip.paid_on.year == year { slip.cents } else { 0 }
    pay.cash += paid
    whole = total(all_days, day => slip.pays_for(day))
    if whole == 0.0 and slip.kind is not :overtime | :bonus {
      pay.unmatched += paid
      continue
    }

    earned = if whole > 0.0 {
      F64(slip.cents) * total(days, day => slip.pays_for(day)) / whole
    } else if slip.period is some((first, last)) {
      dates = first.through(last)
      F64(slip.cents) * F64(dates.count(date => date.year == year)) / F64(dates.size)
    } else {
      F64(paid)
    }

    match slip.kind {
      :regular | :thirteenth => {
        pay.base_for_rate += earned
        pay.late_paychecks += F64(paid) - earned
      }
      :back_pay if slip.is_correction => {
        pay.corrected_hours += earned
        if slip.period is some((first, last)) and first.year < last.year {
          pay.shared_corrections += 1
        }

        pay.late_back_pay += F64(paid) - earned
      }
      :back_pay => {
        covered =
          total(days, day => if slip.covers(day.date) { paid_part(day, regular) } else { 0.0 })
        pay.base_for_rate += F64(slip.cents) * covered / whole
        pay.top_ups += F64(slip.cents) * covered / whole
        pay.unpaid_back_pay += earned - F64(slip.cents) * covered / whole
        pay.late_back_pay += F64(paid) - earned
      }
      :overtime => {
        pay.overtime += earned
        pay.late_extras += F64(paid) - earned
      }
      :bonus => {
        pay.bonus += earned
        pay.late_extras += F64(paid) - earned
      }
    }
  }

  pay
}

// The year's time, in full-time years. `standard` is the time under contract as a part of a
// standard year, which a whole calendar year fills exactly.
data Time { standard: F64, employed: F64, contracted: F64, leave: F64, worked: F64, paid: F64 }

fn World.time(self, all_days: [Day], year: Int) -> Time {
  days = all_days.filter(day => day.date.year == year)
  paychecks = @paychecks(all_days)
  calendar_year = Date { year, month: 1, day: 1 }.through(Date { year, month: 12, day: 31 })
  is_whole_year = days.size == calendar_year.count(day => day.weekday() <= 5)
  employed = total(days, day => day.length)
  Time {
    standard: if is_whole_year or employed > 1.0 { 1.0 } else { employed },
    employed,
    contracted: total(days, day => day.contracted),
    leave: total(days, day => if day.is_leave { day.contracted } else { 0.0 }),
    worked: total(days, day => day.worked),
    paid: total(days, day => paid_part(day, paychecks)),
  }
}

// The contracted time, scaled from the calendar year to a standard one.
fn Time.standard_contracted(self) -> F64 {
  if @employed == 0.0 { 0.0 } else { @contracted * @standard / @employed }
}

fn World.regular_slips(self, year: Int) -> List<Slip> {
  @slips.filter(slip => slip.kind is :regular and slip.paid_on.year == year)
}

// The regular pay that came once earlier paychecks' periods had filled a standard year.
fn World.extra_payday(self, days: [Day], year: Int) -> Int {
  var filled = 0.0, extra = 0
  for slip in @regular_slips(year).sorted_by(slip => slip.paid_on) {
    if filled > 0.999_999 and total(days, day => slip.pays_for(day)) > 0.0 { extra += slip.cents }
    filled += total(days, day => if slip.covers(day.date) { day.length } else { 0.0 })
  }

  extra
}

// Two roundings of exactly half a cent can reach a tolerance, so allow for the model's own error.
fn is_near(amount: Money, cents: F64, tolerance: F64) -> Bool {
  (F64(amount.units) - cents).abs() <= tolerance + 0.000_1
}

// Returns what a line should hold at this rate, and how many cents of rounding it may have.
fn expected_line(reason: Reason, rate: F64, time: Time, pay: Pay, extra_payday: F64) -> (F64, F64) {
  beyond_standard = time.contracted - time.standard_contracted()
  match reason {
    :partial_year => (rate * (time.standard - 1.0), 1.0)
    :contract_hours => (rate * (time.standard_contracted() - time.standard), 1.0)
    :unpaid_leave => (-rate * time.leave, 1.0)
    :paid_hours => (
      rate * (time.worked - (time.contracted - time.leave)) + pay.corrected_hours,
      1.0 + F64(pay.shared_corrections),
    )
    :pay_changes | :over_agreed => (0.0, 0.0)
    :extra_payday => (extra_payday, 0.0)
    :year_end => (pay.late_paychecks + rate * beyond_standard - extra_payday, 4.0)
    :late_back_pay => (pay.late_back_pay, 3.0)
    :overtime => (pay.overtime, 3.0)
    :bonus => (pay.bonus, 3.0)
    :late_extras => (pay.late_extras, 3.0)
    :rounding => (0.0, 10.0)
    :unmatched_pay => (F64(pay.unmatched), 0.0)
    :missing_pay => (pay.unpaid_back_pay - rate * (time.worked - time.paid), 4.0)
  }
}

fn expect_hourly_rate(record: Record, all_days: [Day], paychecks: [Slip]) {
  expect (record.hourly_rate() is none) == (record.rate is none)
  (some(rate), some(hourly)) = (record.rate, record.hourly_rate()) else return

  days = all_days.filter(day => day.date.year == record.year)
  average_week = total(days, day => paid_part(day, paychecks) * day.office_week)
    / total(days, day => paid_part(day, paychecks))
  week = record.full_time_week() else panic("a record with a rate has work")
  expect (F64(week.units) / 1e12 - average_week).abs() <= 1e-9
  expect is_near(hourly, F64(rate.units) / (52.0 * average_week), 0.501)
}

fn expect_agreement(career: Career) {
  world = career.world()
  days = world.days()
  employees = payroll.read_employees(world.files())
  ann = employees.get("ann") else panic("she has a contract")
  cash_in_2026 = world.pay(days, 2026).cash

  for year in 2025..=2027 {
    (time, pay) = (world.time(days, year), world.pay(days, year))
    record = Record.of("ann", ann, year)
    expect record.cash().units == pay.cash
    expect record.paydays() == Set.of(world.regular_slips(year).map(slip => slip.paid_on)).size
    expect (record.rate is none) == (time.paid == 0.0)

    // Each rounding is worth half a cent: the paychecks' rates, three back payments and the result.
    rate = record.rate else 0
    expect is_near(rate, if time.paid > 0.0 { pay.base_for_rate / time.paid } else { 0.0 }, 2.5)
    expect_hourly_rate(record, days, world.paychecks(days))

    extra_payday = F64(world.extra_payday(days, year))
    for step in adjustments.from_rate_to_cash(record, rate) {
      (cents, tolerance) = expected_line(step.reason, F64(rate.units), time, pay, extra_payday)
      if not is_near(step.amount, cents, tolerance) {
        panic("in {year}, {step.reason.label} is {step.amount}, but should be {cents} cents")
      }
    }

    lines = bridges.bridge(Record.of("ann", ann, 2026), record)
    expect lines.sum(line => line.difference()).units == pay.cash - cash_in_2026
  }
}

test "rates and bridges agree with a day-by-day model" (career: Career) { expect_agreement(career) }

test "the model agrees on thirteenths that are listed for a few days" (
  career: Career,
  days: FewDays,
) {
  job = Job { ..career.jobs.0, basis: :thirteen_month, thirteenth_days: days }
  expect_agreement(Career { ..career, jobs: (job, career.jobs.1) })
}

test "the model agrees on back pay that lists hours" (career: Career, days: FewDays, hours: u8) {
  job = Job { ..career.jobs.0, basis: :hourly }
  extra = Extra { ..career.extras[0], kind: :back_pay, is_undated: false, days, hours }
  extras = [extra, career.extras[1], career.extras[2]]
  expect_agreement(Career { ..career, jobs: (job, career.jobs.1), extras })
}

// Back pay that starts and ends within 20 days of a leave's two ends, or else is for just its days.
data Docking { cents: Cents, ends: (FewDays, FewDays)?, is_inside: Bool, hours: u8?, lag: Days }

type FirstMonths = Int where 60 <= it <= 300

fn Docking.extra(self, leave_from: Int, leave_days: Int) -> Extra {
  (early, late) = @ends else (20, 20)
  (from, to) = if @is_inside {
    (leave_from + early / 4, leave_from + leave_days - late / 4)
  } else {
    (leave_from + early - 20, leave_from + leave_days + late - 20)
  }

  Extra {
    kind: :back_pay,
    is_undated: false,
    cents: -@cents,
    from,
    days: max(to - from, 0),
    lag: @lag,
    hours: @hours,
  }
}

// Drawn careers seldom have a deduction near their leave.
test "the model agrees on deductions in and around leave" (
  drawn: Career,
  from: FirstMonths,
  days: u8,
  dockings: [Docking; 3],
  has_refund: Bool,
  agreements: [Agreement; 2],
) {
  job = Job { ..drawn.jobs.0, gap: 0, days: 150, pay: drawn.jobs.0.pay.abs() }
  var extras = drawn.extras
  for at, docking in dockings { extras[at] = docking.extra(from, (255 - days) / 4) }
  if has_refund {
    extras[1] = Extra { ..extras[0], cents: extras[1].cents / -2, lag: extras[1].lag }
  }

  career = Career {
    jobs: (job, drawn.jobs.1),
    leaves: [(from, 255 - days), drawn.leaves[1]],
    extras,
  }

  expect_agreement(career)
  expect_agreement_on_agreed_pay(career, agreements)
}

// Drawn careers seldom have every paycheck of a year, so they seldom have an extra payday.
test "the model agrees on years that have an extra payday, with and without leave" {
  job = Job {
    gap: 400,
    days: 0,
    basis: each(Basis.hourly, Basis.weekly, Basis.four_weekly),
    office: :long,
    hours: 30,
    pay: 200_000,
    missed: 255,
    lag: 3,  // This makes 1 January and 31 December 2026 paydays.
  }

  // The leave is before the job, for five days in March, or for nine weeks in spring or autumn.
  leave: (Days, u8) = each((0, 0), (275, 16), (275, 255), (500, 255))
  extra = Extra { kind: :overtime, is_undated: false, cents: 9000, from: 200, days: 30, lag: 5 }
  career = Career { jobs: (job, Job { ..job, days: 450 }), leaves: [leave; 2], extras: [extra; 3] }
  world = career.world()
  expect world.extra_payday(world.days(), 2026) > 0
  expect_agreement(career)
}

// The rest of this file is about comparing on agreed pay.

fn salaries_of(agreements: [Agreement]) -> List<Salary> {
  var salaries = List<Salary>(), from = plus(start, -100)
  for agreement in agreements {
    from = plus(from, 1 + agreement.gap)
    cents = if agreement.is_wage { agreement.cents.ceil_div(2000) } else { agreement.cents }
    salaries.push(Salary { from, cents, is_wage: agreement.is_wage })
  }

  salaries
}

fn World.agreed_files(self) -> payroll.Files {
  rows = @salaries.reversed().map(salary => {
    "ann,{salary.from},{Money.units(salary.cents)},{if salary.is_wage { "hour" } else { "year" }}\n"
  })

  payroll.Files { ..@files(), salaries: "employee,from,amount,per\n" + rows.join("") }
}

fn World.agreed_pay(self, day: Day) -> F64 {
  salary = @salaries.last_where(salary => salary.from <= day.date) else @salaries[0]
  F64(salary.cents) * if salary.is_wage { 52.0 * day.office_week } else { 1.0 }
}

// A year's work and its matched paychecks at the agreed pay, in cents.
data Agreed {
  worked: F64,
  paid_for: F64 = 0.0,
  differences: F64 = 0.0,
  shifted: F64 = 0.0,
  // The agreed amounts that are so near half a cent that they could go either way.
  halves: F64 = 0.0,
  paychecks: F64 = 0.0,
  crossing: F64 = 0.0,  // The paychecks that have work in another year too.
}

fn World.agreed(self, all_days: [Day], year: Int) -> Agreed {
  days = all_days.filter(day => day.date.year == year)
  var agreed = Agreed { worked: total(days, day => day.worked * @agreed_pay(day)) }
  for slip in @paychecks(all_days) {
    work = total(days, day => slip.pays_for(day))
    if work == 0.0 { continue }

    part = work / total(all_days, day => slip.pays_for(day))
    whole = total(all_days, day => slip.pays_for(day) * @agreed_pay(day))
    in_year = total(days, day => slip.pays_for(day) * @agreed_pay(day))
    agreed.paid_for += in_year
    agreed.differences += (F64(slip.cents) - whole.round()) * part
    agreed.shifted += whole * part - in_year
    agreed.paychecks += 1.0
    if (whole - whole.floor() - 0.5).abs() < 0.000_1 { agreed.halves += 1.0 }
    if part < 1.0 { agreed.crossing += 1.0 }
  }

  agreed
}

// Like `expected_line`. Each of the three extras can be back pay, with a cent or two of rounding.
fn Agreed.expected_line(
  self,
  reason: Reason,
  rate: F64,
  time: Time,
  pay: Pay,
  extra_payday: F64,
) -> (F64, F64) {
  (cents, tolerance) = expected_line(reason, rate, time, pay, extra_payday)
  match reason {
    :pay_changes => (@worked - rate * time.worked, 1.0)
    :year_end => (cents + @shifted, tolerance + @crossing)
    :rounding => (0.0, 1.0 + 0.5 * @paychecks + 3.0 * @crossing)
    :over_agreed =>
      (@differences + pay.top_ups, @halves + @crossing + if pay.top_ups == 0.0 { 0.0 } else { 4.0 })
    :missing_pay => (pay.unpaid_back_pay - (@worked - @paid_for), tolerance)
    else => (cents, tolerance)
  }
}

fn expect_agreement_on_agreed_pay(career: Career, agreements: [Agreement]) {
  world = World { ..career.world(), salaries: salaries_of(agreements) }
  days = world.days()
  employees = payroll.read_employees(world.agreed_files())
  ann = employees.get("ann") else panic("she has a contract")
  for year in 2025..=2027 {
    record = Record.of("ann", ann, year)
    in_year = days.filter(day => day.date.year == year)
    if in_year.is_empty() or in_year[0].date < world.salaries[0].from {
      expect record.rate is none and record.hourly_rate() is none
      continue
    }

    last = in_year[in_year.size - 1]
    rate = world.agreed_pay(last)
    (some(annual), some(hourly)) = (record.rate, record.hourly_rate()) else panic("she has a rate")
    expect is_near(annual, rate, 0.0) and is_near(hourly, rate / (52.0 * last.office_week), 0.5)

    (time, pay, agreed) = (world.time(days, year), world.pay(days, year), world.agreed(days, year))
    extra_payday = F64(world.extra_payday(days, year))
    steps = adjustments.from_rate_to_cash(record, annual)
    expect (annual + steps.sum(step => step.amount)).units == pay.cash
    for step in steps {
      (cents, tolerance) = agreed.expected_line(step.reason, rate, time, pay, extra_payday)
      if not is_near(step.amount, cents, tolerance) {
        panic("in {year}, {step.reason.label} is {step.amount}, but should be {cents} cents")
      }
    }
  }
}

test "on agreed pay, rates and lines agree with the model" (
  career: Career,
  agreements: [Agreement; 4],
) {
  expect_agreement_on_agreed_pay(career, agreements)
}

test "the model agrees on a change of pay around New Year, on every basis" (
  career: Career,
  cents: (AnnualCents, AnnualCents),
  is_wage: Bool,
  days: FewDays,
) {
  // The change is from 12 December 2025 to 21 January 2026.
  job = Job { ..career.jobs.0, basis: each(Basis.all), days: 100 }
  expect_agreement_on_agreed_pay(Career { ..career, jobs: (job, career.jobs.1) }, [
    Agreement { gap: 0, cents: cents.0, is_wage },
    Agreement { gap: 292 + days, cents: cents.1, is_wage },
  ])
}
