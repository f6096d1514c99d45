// Tries the rules in NOTES.md on drawn payrolls, from CSV to bridge. The payroll here pays one
// salary and cuts it by working days, with none of the program's code.
import random
import time { Date }
import ./adjustments { Reason }
import ./fixtures { after, date }
import ./payments { Money }
import ./payroll
import ./records { Record }
import ./timeline { Basis, Hours }

type Days = Int where 0 <= it <= 600
type Weekly = Int where 4 <= it <= 48
type StartDay = Int where 1 <= it <= 31
type FirstHalf = Int where 14 <= it <= 16
type Salary = Int where 1_000_000 <= it <= 50_000_000

// How payroll lists a period in which a contract starts or ends.
type Listing = whole_period | each_contract | joined_to_next

// The twelve months that a thirteenth installment is for. Each earns a 12th of it.
type ThirteenthYear = calendars | payrolls

// Someone joins, changes hours and office, takes leave and leaves, all on one salary.
data Career {
  basis: Basis,
  start_day: StartDay,    // The day in January 2025 on which a pay period starts.
  first_half: FirstHalf,  // The days from a month's first half month to its second.
  listing: Listing,
  thirteenth_year: ThirteenthYear,
  joins: Days,
  changes: Days,
  stays: Days,
  hours: (Weekly, Weekly),
  leave: (Days, u8),
}

data Dates { first: Date, last: Date }

fn Dates.working_days(self) -> List<Date> {
  @first.through(@last).filter(day => day.weekday() <= 5)
}

fn Career.first_contract(self) -> Dates {
  first = after(date("2025-02-01"), @joins)
  Dates { first, last: after(first, @changes) }
}

// It's long enough to have a whole pay period that isn't leave.
fn Career.second_contract(self) -> Dates {
  first = after(@first_contract().last, 1)
  Dates { first, last: after(first, 200 + @stays) }
}

fn Career.days_off(self) -> Dates {
  first = after(@first_contract().first, @leave.0)
  Dates { first, last: after(first, @leave.1 / 4) }
}

// The days of the month on which pay periods start. A month that's too short uses its last day.
fn Career.start_days(self) -> List<Int> {
  if @basis is not :semimonthly { return [@start_day] }
  early = (@start_day - 1) % (31 - @first_half) + 1
  [early, early + @first_half]
}

fn Career.next_start(self, start: Date) -> Date {
  match @basis {
    :weekly => after(start, 7)
    :hourly | :biweekly => after(start, 14)
    :four_weekly => after(start, 28)
    :semimonthly | :monthly | :thirteen_month => {
      days = @start_days()
      month_later = start.plus_months(1) else panic("the date is near 2026")
      days.map(day => start.with_day(day)).first_where(next => next > start)
        else month_later.with_day(days[0])
    }
  }
}

table periods_a_year(basis: Basis) -> F64 {
  :weekly                     => 52.0
  :hourly or :biweekly        => 26.0
  :four_weekly                => 13.0
  :semimonthly                => 24.0
  :monthly or :thirteen_month => 12.0
}

// A day at work, and the parts of a full-time year's salary that it earns.
data Shift { day: Date, regular: F64, thirteenth: F64 }

fn Career.shift(self, day: Date, load: F64, days_in_period: Int) -> Shift {
  part = load / periods_a_year(@basis) / F64(days_in_period)
  if @basis is not :thirteen_month { return Shift { day, regular: part, thirteenth: 0.0 } }

  days_in_month = match @thirteenth_year {
    :calendars => Dates { first: day.with_day(1), last: day.with_day(31) }.working_days().size
    :payrolls => days_in_period
  }

  Shift { day, regular: part * 12.0 / 13.0, thirteenth: load / 13.0 / 12.0 / F64(days_in_month) }
}

// The pay periods that have any contract in them, each with its shifts.
fn Career.periods(self) -> List<(Dates, List<Shift>)> {
  (before, later, off) = (@first_contract(), @second_contract(), @days_off())
  var periods = List<(Dates, List<Shift>)>(), start = date("2025-01-01").with_day(@start_days()[0])
  while start <= later.last {
    period = Dates { first: start, last: after(@next_start(start), -1) }
    start = @next_start(start)
    if period.last < before.first { continue }

    days = period.working_days()
    shifts = days
      .filter(day => before.first <= day <= later.last and not (off.first <= day <= off.last))
      .map(day => {
        load = if day <= before.last { F64(@hours.0) / 35.0 } else { F64(@hours.1) / 40.0 }
        @shift(day, load, days.size)
      })

    periods.push((period, shifts))
  }

  periods
}

// The periods as payments.csv gives them.
fn Career.listed(self, periods: [Dates]) -> List<Dates> {
  contracts = [@first_contract(), @second_contract()]
  match @listing {
    :whole_period => copy periods
    :each_contract => periods.flat_map(period => contracts.filter_map(contract => {
      first = if period.first < contract.first { contract.first } else { period.first }
      last = if period.last < contract.last { period.last } else { contract.last }
      if first <= last { Dates { first, last } } else { none }
    }))
    :joined_to_next => [Dates { first: contracts[0].first, last: periods[1].last }] + periods[2..]
  }
}

// What the days earn of one kind of paycheck, or of both.
fn part_in(shifts: [Shift], days: Dates, kind: Str = "both") -> F64 {
  shifts.filter(shift => days.first <= shift.day <= days.last).sum(shift => match kind {
    "regular" => shift.regular
    "thirteenth" => shift.thirteenth
    else => shift.regular + shift.thirteenth
  })
}

fn calendar_year(year: Int) -> Dates {
  Dates { first: date("{year}-01-01"), last: date("{year}-12-31") }
}

data Slip { kind: Text, period: Dates, cents: Int, paid_on: Date, hours: Hours? = none }

fn Career.shifts(self) -> List<Shift> { @periods().flat_map(((_, shifts)) => shifts) }

fn Career.thirteenth_period(self, year: Int) -> Dates {
  day = if @thirteenth_year is :payrolls { @start_day } else { 1 }
  Dates { first: date("{year}-01-01").with_day(day), last: after(date("{year}-12-31"), day - 1) }
}

// Regular pay comes on the last day of the payroll's period, and a thirteenth on that of its year.
fn Career.slips(self, salary: Int) -> List<Slip> {
  (shifts, periods) = (@shifts(), @periods().map(((period, _)) => period))
  var slips = List<Slip>()
  for period in @listed(periods) {
    cents = to_cents(F64(salary) * part_in(shifts, period, "regular")) else continue
    whole = periods.first_where(whole => whole.last >= period.last) else panic("it's in a period")
    slips.push(Slip { kind: "regular", period, cents, paid_on: whole.last })
  }

  for year in 2025..=2030 {
    period = @thirteenth_period(year)
    cents = to_cents(F64(salary) * part_in(shifts, period, "thirteenth")) else continue
    slips.push(Slip { kind: "thirteenth", period, cents, paid_on: period.last })
  }

  slips
}

// Returns none if nothing is due.
fn to_cents(pay: F64) -> Int? {
  if pay == 0.0 { none } else { pay.round().to_int() }
}

fn Slip.row(self) -> Text {
  hours = if @hours is some(known) { "{known}" } else { "" }
  "ann,{@paid_on},{@kind},{Money.units(@cents)},{@period.first},{@period.last},{hours}\n"
}

fn Career.employee(self, slips: [Slip], salaries: Text? = none) -> payroll.Employee {
  (before, later, off) = (@first_contract(), @second_contract(), @days_off())
  employees = payroll.read_employees(payroll.Files {
    offices: "office,full_time_hours\nshort,35\nlong,40\n",
    contracts: """
      employee,office,from,to,basis,weekly_hours
      ann,short,{before.first},{before.last},{@basis.name},{@hours.0}
      ann,long,{later.first},{later.last},{@basis.name},{@hours.1}
      """,
    leave: "employee,from,to\nann,{off.first},{off.last}\n",
    payments: "employee,paid_on,kind,amount,earned_from,earned_to,hours\n"
      + slips.map(slip => slip.row()).join(""),
    salaries,
  })

  employees.get("ann") else panic("she has a contract")
}

fn line(record: Record, reason: Reason) -> Money {
  adjustments.from_rate_to_cash(record, record.rate else 0)[Int(reason)].amount
}

// At this salary, every day of every career earns a whole number of cents.
const divisible_salary = 99_459_360 * 560

fn expect_one_rate(career: Career) {
  ann = career.employee(career.slips(divisible_salary))
  shifts = career.shifts()
  for year in 2025..=2030 {
    record = Record.of("ann", ann, year)
    has_work = part_in(shifts, calendar_year(year)) > 0.0
    expect record.rate == if has_work { some(Money.units(divisible_salary)) } else { none }
    expect line(record, :unmatched_pay) == 0 and line(record, :missing_pay) == 0

    // Months that are paid as they end never have an extra payday, however they're split.
    is_monthly = career.basis is :semimonthly | :monthly | :thirteen_month
    if is_monthly and career.listing is not :joined_to_next {
      expect line(record, :extra_payday) == 0
    }
  }
}

test "one salary gives one rate, through joining, a change of hours, leave and leaving" (
  career: Career,
) {
  expect_one_rate(career)
}

test "payroll's own rounding moves a rate by at most half a cent for each paycheck" (
  career: Career,
  salary: Salary,
) {
  (slips, shifts) = (career.slips(salary), career.shifts())
  ann = career.employee(slips)
  for year in 2025..=2030 {
    rate = Record.of("ann", ann, year).rate else continue
    paychecks = slips.count(slip => slip.period.first.year <= year <= slip.period.last.year)

    // Scaling up to a full-time year scales up those half cents. Our own rounding adds one cent.
    limit = 0.5 * F64(paychecks) / part_in(shifts, calendar_year(year)) + 1.0
    expect F64((rate.units - salary).abs()) <= limit
  }
}

const plain = Career {
  basis: :monthly,
  start_day: 21,
  first_half: 15,
  listing: :each_contract,
  thirteenth_year: :calendars,
  joins: 0,
  changes: 0,
  stays: 0,
  hours: (35, 40),
  leave: (600, 0),
}

test "part of a month that doesn't start on the 1st isn't a pay cut" {
  // Ann joins on 1 February 2025, or on 30 January 2026, which is a month before 28 February.
  (start_day, joins) = each((3, 0), (21, 0), (28, 363))
  expect_one_rate(Career { ..plain, basis: each(Basis.all), start_day, joins, changes: 40 })
}

test "one salary gives one rate on every schedule of months or half months" {
  (basis, first_half): (Basis, FirstHalf) =
    each((:monthly, 15), (:semimonthly, 14), (:semimonthly, 15), (:semimonthly, 16))

  // She's there from 10 August 2025 to 26 March 2026.
  expect_one_rate(Career {
    ..plain,
    basis,
    start_day: each(1..32),
    first_half,
    joins: 190,
    changes: 27,
  })
}

test "a half month and a day isn't taken for a half month" {
  // Her first paycheck is for 31 August to 15 September 2026.
  expect_one_rate(Career {
    ..plain,
    basis: :semimonthly,
    start_day: 1,
    listing: :joined_to_next,
    joins: 576,
  })
}

test "a year's last month isn't an extra payday when a change of hours splits it" {
  // The change is from 24 November to 27 December 2026.
  expect_one_rate(Career {
    ..plain,
    start_day: each(2, 3, 21),
    joins: 100,
    changes: each(560..594),
  })
}

type ShortPeriod = Int where 1 <= it <= 31

test "a year's only thirteenth gives one rate, whether it's listed for the year or a later month" (
  drawn: Career,
  days: ShortPeriod,
  before_new_year: u8,
) {
  career = Career { ..drawn, basis: :thirteen_month, thirteenth_year: :calendars }
  (slips, shifts) = (career.slips(divisible_salary), career.shifts())
  relisted = slips.map(slip => {
    last = after(slip.period.last, -Int(before_new_year))
    period = Dates { first: after(last, 1 - days), last }
    is_later = shifts.any(shift => slip.period.first <= shift.day < period.first)
    if slip.kind == "thirteenth" and is_later { Slip { ..slip, period } } else { slip }
  })

  (ann, as_earned) = (career.employee(relisted), career.employee(slips))
  expect rates_of(ann) == rates_of(as_earned)
  for year in 2025..=2030 {
    (record, right) = (Record.of("ann", ann, year), Record.of("ann", as_earned, year))
    expect adjustments.from_rate_to_cash(record, record.rate else 0)
      == adjustments.from_rate_to_cash(right, right.rate else 0)
  }
}

fn rates_of(ann: payroll.Employee) -> List<Money?> {
  [2025, 2026, 2027, 2028, 2029, 2030].map(year => Record.of("ann", ann, year).rate)
}

// Back pay for `days` days, starting `from` days after she joined.
fn Career.back_pay(self, from: Days, days: Days, cents: Int) -> Slip {
  first = after(@first_contract().first, from)
  period = Dates { first, last: after(first, days) }
  Slip { kind: "back_pay", period, cents, paid_on: after(period.last, 400) }
}

test "no rate depends on when the payments were made, or on the order of their rows" (
  career: Career,
  salary: Salary,
  back_pay: (Days, Days, u16),
  seed: u32,
) {
  var rng = random.new(seed)
  uneven = career.slips(salary).map(slip => Slip { ..slip, cents: slip.cents + rng.below(9000) })
  slips = uneven + [career.back_pay(back_pay.0, back_pay.1, back_pay.2)]
  var moved = slips.map(slip => Slip { ..slip, paid_on: after(slip.paid_on, rng.below(900) - 450) })
  rng.shuffle(edit moved)
  expect rates_of(career.employee(moved)) == rates_of(career.employee(slips))
}

// Back pay for a weekend under contract is for a shift beside it in the same year.
fn Career.days_paid_for(self, period: Dates) -> Dates {
  if period.working_days().size > 0 or period.first > @second_contract().last { return period }
  monday = period.first.monday()
  days = [after(monday, 4), after(monday, 7)].filter(day => {
    period.first.year <= day.year <= period.last.year and @shifts().any(shift => shift.day == day)
  })

  if days.first() is some(day) { Dates { first: day, last: day } } else { period }
}

test "back pay adds what each year earned of it to that year's rate, and to no other" (
  career: Career,
  salary: Salary,
  from: Days,
  days: Days,
  cents: u16,
) {
  (slips, shifts) = (career.slips(salary), career.shifts())
  back_pay = career.back_pay(from, days, cents)
  (before, later) = (career.employee(slips), career.employee(slips + [back_pay]))
  period = career.days_paid_for(back_pay.period)
  for year in 2025..=2030 {
    (was, now) = (Record.of("ann", before, year).rate, Record.of("ann", later, year).rate)
    earned = part_in(shifts.filter(shift => shift.day.year == year), period, "regular")
    if earned == 0.0 {
      expect now == was
      continue
    }

    share = F64(cents) * earned / part_in(shifts, period, "regular")
    raise = (now else panic("she was paid")) - (was else panic("she was paid"))
    expect (F64(raise.units) - share / part_in(shifts, calendar_year(year))).abs() <= 1.501
  }
}

test "back pay for any day of a week at work is earned in that day's year" (
  career: Career,
  from: Days,
  cents: i32,
) {
  back_pay = career.back_pay(from, 0, cents)
  day = back_pay.period.first
  week = Dates { first: after(day, -3), last: after(day, 3) }
  shifts = career.shifts()
  if not week.working_days().all(near => shifts.any(shift => shift.day == near)) { return }

  ann = career.employee(career.slips(divisible_salary) + [back_pay])
  expect line(Record.of("ann", ann, day.year), :late_back_pay).units == -Int(cents)
  expect line(Record.of("ann", ann, back_pay.paid_on.year), :unmatched_pay) == 0
}

test "putting right someone's hours changes no rate, and is on the line for hours" (
  drawn: Career,
  back_pay: (Days, Days, i32),
  hundredths: u16,
  lag: Days,
  seed: u32,
) {
  // Each paycheck is for up to 72 hours at 25.00.
  career = Career { ..drawn, basis: :hourly }
  var rng = random.new(seed)
  slips = career.slips(divisible_salary).map(slip => {
    hours = 1 + rng.below(72)
    Slip { ..slip, cents: 2500 * hours, hours: Hours(hours) }
  })

  listed = career.back_pay(back_pay.0, each(0, back_pay.1), back_pay.2)
  paid_on = after(listed.period.last, lag)
  correction = Slip { ..listed, paid_on, hours: Hours.units(Int(hundredths) + 1) }
  (before, later) = (career.employee(slips), career.employee(slips + [correction]))
  expect rates_of(later) == rates_of(before)

  var for_hours: Money = 0, unmatched: Money = 0
  for year in 2025..=2031 {
    (was, now) = (Record.of("ann", before, year), Record.of("ann", later, year))
    for_hours += line(now, :paid_hours) - line(was, :paid_hours)
    unmatched += line(now, :unmatched_pay)
    expect line(now, :rounding) == line(was, :rounding) and line(now, :missing_pay) == 0
  }

  expect (for_hours + unmatched).units == correction.cents
  if part_in(career.shifts(), career.days_paid_for(listed.period)) > 0.0 { expect unmatched == 0 }
}

fn expect_no_raise_if_docked_late(career: Career, due: [Slip], cents: u32) {
  // They're leave, or come before she joined or after she left.
  off = each(
    career.days_off(),
    Dates { first: date("2024-01-01"), last: after(career.first_contract().first, -1) },
    Dates { first: after(career.second_contract().last, 1), last: date("2031-12-31") },
  )
  var slips = List<Slip>()
  for slip in due {
    days = slip.period.working_days().filter(day => off.first <= day <= off.last)
    if slip.kind != "regular" or days.is_empty() {
      slips.push(slip)
      continue
    }

    period = Dates { first: days[0], last: days[days.size - 1] }
    slips.push(Slip { ..slip, cents: slip.cents + cents })
    slips.push(Slip {
      kind: "back_pay",
      period,
      cents: -Int(cents),
      paid_on: after(slip.paid_on, 30),
    })
  }

  (ann, paid_rightly) = (career.employee(slips), career.employee(due))
  for year in 2025..=2030 {
    record = Record.of("ann", ann, year)
    expect line(record, :unmatched_pay) == 0

    // The paycheck and the deduction each have an annual rate that's rounded to a cent.
    right = Record.of("ann", paid_rightly, year).rate else continue
    expect record.rate is some(rate) and (rate - right).abs() <= 0.01
  }
}

test "paying for days that weren't worked, and taking that back later, changes no rate" (
  career: Career,
  cents: u32,
  has_thirteenths: Bool,
) {
  due = career.slips(divisible_salary).filter(slip => has_thirteenths or slip.kind == "regular")
  expect_no_raise_if_docked_late(career, due, cents)
}

test "with thirteen installments, a deduction is shared between years as its paycheck is" {
  // Her first paycheck is for 3 December 2025 to 1 February 2026.
  career = Career {
    ..plain,
    basis: :thirteen_month,
    start_day: 2,
    listing: :joined_to_next,
    joins: 305,
    leave: (0, 0),
  }

  expect_no_raise_if_docked_late(career, career.slips(divisible_salary), each(12, 20_000))
}

fn expect_unexplained(career: Career, lost: u8, cents: i32) {
  var slips = career.slips(divisible_salary)
  shifts = career.shifts()
  gone = slips.remove(Int(lost) % slips.size)

  // With no thirteenth on record, nothing shows that its year isn't the calendar's.
  if career.thirteenth_year is :payrolls and not slips.any(slip => slip.kind == "thirteenth") {
    return expect_unexplained(Career { ..career, thirteenth_year: :calendars }, lost, cents)
  }

  // She had no contract in 2020.
  kind = each("regular", "thirteenth", "back_pay")
  stray = Slip { kind, period: calendar_year(2020), cents, paid_on: gone.period.last }
  ann = career.employee(slips + [stray])
  for year in gone.period.first.year..=gone.period.last.year {
    record = Record.of("ann", ann, year)
    expect line(record, :unmatched_pay).units == if stray.paid_on.year == year { cents } else { 0 }

    rate = record.rate else continue
    expect rate.units == divisible_salary
    earned = part_in(shifts.filter(shift => shift.day.year == year), gone.period, gone.kind)
    missing = F64(gone.cents) * earned / part_in(shifts, gone.period, gone.kind)
    expect (F64(line(record, :missing_pay).units) + missing).abs() <= 0.501
  }
}

test "a stray payment or a lost paycheck is unexplained, and changes no rate" (
  career: Career,
  lost: u8,
  cents: i32,
) {
  expect_unexplained(career, lost, cents)
}

test "a lost paycheck is missing in full, even if months don't start on the 1st" {
  basis = each(Basis.semimonthly, Basis.monthly, Basis.thirteen_month)
  expect_unexplained(Career { ..plain, basis }, each(0, 3, 7), 500)
}

test "a lost thirteenth is missing in full, whichever twelve months it's for" {
  thirteenth_year = each(ThirteenthYear.all)
  career = Career { ..plain, basis: :thirteen_month, thirteenth_year, stays: 600 }
  expect_unexplained(career, u8(career.slips(divisible_salary).size - 2), 500)
}

// The agreed pay changes from one salary to another, `days` days after she joined.
data Raise { before: Salary, later: Salary, days: Days }

fn Career.raise_day(self, raise: Raise) -> Date { after(@first_contract().first, 1 + raise.days) }

fn Career.salaries(self, raise: Raise) -> Text {
  """
    employee,from,amount,per
    ann,{@raise_day(raise)},{Money.units(raise.later)},year
    ann,{@first_contract().first},{Money.units(raise.before)},year
    """
}

// Each paycheck pays each of its days at that day's salary, and halves round to even.
fn Career.agreed_slips(self, raise: Raise) -> List<Slip> {
  earlier = @shifts().filter(shift => shift.day < @raise_day(raise))
  later = @shifts().filter(shift => shift.day >= @raise_day(raise))
  @slips(divisible_salary).map(slip => {
    // At this salary the parts are whole cents, so the sum is exact.
    parts = [earlier, later].map(shifts => {
      to_cents(F64(divisible_salary) * part_in(shifts, slip.period, slip.kind)) else 0
    })

    due = i128(parts[0]) * raise.before + i128(parts[1]) * raise.later
    Slip { ..slip, cents: Int(due.div_round(divisible_salary, :half_even) else never) }
  })
}

test "someone who's always paid the agreed amount has nothing unexplained, and cents of rounding" (
  career: Career,
  raise: Raise,
) {
  slips = career.agreed_slips(raise)
  ann = career.employee(slips, career.salaries(raise))
  for year in 2025..=2030 {
    record = Record.of("ann", ann, year)
    if record.rate is none { continue }
    expect line(record, :over_agreed) == 0
    expect line(record, :unmatched_pay) == 0 and line(record, :missing_pay) == 0
    paychecks = slips.count(slip => slip.period.first.year <= year <= slip.period.last.year)
    expect line(record, :rounding).units.abs() <= paychecks / 2 + 5
    if career.raise_day(raise).year != year { expect line(record, :pay_changes) == 0 }
  }
}

test "a wrong paycheck or back pay is over agreed once, in its own years, and changes no rate" (
  career: Career,
  raise: Raise,
  wrong: u8,
  cents: i32,
  as_back_pay: Bool,
) {
  var slips = career.agreed_slips(raise)
  at = Int(wrong) % slips.size
  period = slips[at].period
  if as_back_pay and slips[at].kind == "regular" {
    slips.push(Slip { kind: "back_pay", period, cents, paid_on: after(period.last, 400) })
  } else {
    slips[at].cents += cents
  }

  ann = career.employee(slips, career.salaries(raise))
  expect rates_of(ann) == rates_of(career.employee([], career.salaries(raise)))

  // A paycheck that's below zero is a reversal, so the right one is missing.
  if slips[at].cents < 0 {
    without = career.employee(slips[..at] + slips[at + 1..], career.salaries(raise))
    for year in 2025..=2030 {
      expect line(Record.of("ann", ann, year), :over_agreed)
        == line(Record.of("ann", without, year), :over_agreed)
    }

    return
  }

  var shown: Money = 0
  for year in 2025..=2030 {
    record = Record.of("ann", ann, year)
    if record.rate is none { continue }
    shown += line(record, :over_agreed)
    if not (period.first.year <= year <= period.last.year) {
      expect line(record, :over_agreed) == 0
    }
  }

  expect shown.units == cents
}

// A wrong paycheck for any days at all, which is reversed `lag` days after it was paid.
data Mistake {
  is_thirteenth: Bool,
  from: Days,
  days: u8,
  cents: u32,
  hours: u16?,
  paid_after: FewDays,
  lag: FewDays,
}

type FewDays = Int where 0 <= it <= 90

fn Career.reversed(self, mistake: Mistake) -> List<Slip> {
  first = after(@first_contract().first, mistake.from - 30)
  wrong = Slip {
    kind: if mistake.is_thirteenth { "thirteenth" } else { "regular" },
    period: Dates { first, last: after(first, Int(mistake.days) % 45) },
    cents: Int(mistake.cents) + 1,
    paid_on: after(first, mistake.paid_after),
    hours: mistake.hours.map(hours => Hours(Int(hours))),
  }

  [wrong, Slip { ..wrong, cents: -wrong.cents, paid_on: after(wrong.paid_on, mistake.lag) }]
}

test "cancelled rows change nothing but the cash that they move across New Year" (
  career: Career,
  raise: Raise,
  mistakes: [Mistake; 4],
  back_pay: (Days, Days, i32),
  seed: u32,
) {
  var rng = random.new(seed), slips = career.agreed_slips(raise)
  _ = slips.remove(rng.below(slips.size))
  slips.push(career.back_pay(back_pay.0, back_pay.1, back_pay.2))
  cancelled = mistakes.flat_map(mistake => career.reversed(mistake))
  var listed = slips + cancelled
  rng.shuffle(edit listed)

  salaries = each(none, some(career.salaries(raise)))
  (ann, without) = (career.employee(listed, salaries), career.employee(slips, salaries))
  expect ann.timeline == without.timeline
  for year in 2025..=2030 {
    (record, right) = (Record.of("ann", ann, year), Record.of("ann", without, year))
    moved = Money.units(cancelled.filter(slip => slip.paid_on.year == year).sum(slip => slip.cents))
    expect record.rate == right.rate and record.paydays() == right.paydays()
    expect record.cash() == right.cash() + moved
    for reason in Reason.all {
      expect line(record, reason)
        == line(right, reason) + if reason is :year_end { moved } else { 0 }
    }
  }
}

test "a reversal that cancels nothing is unmatched pay, and changes nothing else" (
  career: Career,
  raise: Raise,
  mistake: Mistake,
  back_pay: (Days, Days, i32),
) {
  // The paychecks that share a day with it aren't in the export.
  stray = career.reversed(mistake)[1]
  slips = career.agreed_slips(raise).filter(slip => {
    slip.kind != stray.kind
      or slip.period.last < stray.period.first
      or stray.period.last < slip.period.first
  }) + [career.back_pay(back_pay.0, back_pay.1, back_pay.2)]

  salaries = each(none, some(career.salaries(raise)))
  (ann, without) = (career.employee(slips + [stray], salaries), career.employee(slips, salaries))
  expect ann.timeline == without.timeline
  for year in 2025..=2030 {
    (record, right) = (Record.of("ann", ann, year), Record.of("ann", without, year))
    paid = Money.units(if stray.paid_on.year == year { stray.cents } else { 0 })
    expect record.rate == right.rate and record.paydays() == right.paydays()
    for reason in Reason.all {
      expect line(record, reason)
        == line(right, reason) + if reason is :unmatched_pay { paid } else { 0 }
    }
  }
}

test "one wage is the pay per hour, whichever paychecks are on record" (
  drawn: Career,
  wage: u16,
  seed: u32,
) {
  // No paycheck is for both offices, since one that crosses New Year would be shared by work.
  career = Career { ..drawn, basis: :hourly, listing: :each_contract }
  var rng = random.new(seed), slips = List<Slip>()
  for slip in career.slips(divisible_salary) {
    hours = 1 + rng.below(72)
    if rng.below(3) == 0 {
      slips.push(Slip { ..slip, cents: Int(wage) * hours, hours: Hours(hours) })
    }
  }

  ann = career.employee(slips)
  for year in 2025..=2030 {
    record = Record.of("ann", ann, year)
    expect record.hourly_rate() == record.rate.map(_ => Money.units(wage))
  }
}

// The days that a deduction for some days off lists.
type Docking = days_off | whole_periods

// Payroll pays each period in full, from before she joins until up to 90 days after she leaves.
// Then it takes back each run of days off in one row.
data Overpaid { career: Career, paid_on_for: FewDays, docking: Docking, lag: Days }

// She keeps one part of the full-time week, so every weekday of a paycheck is paid the same.
fn Overpaid.as_paid(self) -> Career {
  Career { ..@career, listing: :whole_period, hours: (28, 32), stays: max(@career.stays, 90) }
}

fn Overpaid.as_worked(self) -> Career {
  Career { ..@as_paid(), stays: @as_paid().stays - @paid_on_for }
}

fn Overpaid.slips(self) -> List<Slip> {
  career = @as_worked()
  at_work = Set.of(career.shifts().map(shift => shift.day))
  periods = @as_paid().periods().map(((period, _)) => period)
  var slips = career.slips(divisible_salary).filter(slip => slip.kind == "thirteenth")
  var paid = List<Shift>()
  for period in periods {
    days = period.working_days()
    shifts = days.map(day => career.shift(day, 0.8, days.size))
    slips.push(Slip { kind: "regular", period, cents: regular_pay(shifts), paid_on: period.last })
    paid += shifts
  }

  for run in paid.chunks_by(shift => at_work.has(shift.day)) {
    if at_work.has(run[0].day) { continue }
    period = @listed(Dates { first: run[0].day, last: run[run.size - 1].day }, periods)
    paid_on = after(period.last, @lag)
    slips.push(Slip { kind: "back_pay", period, cents: -regular_pay(run), paid_on })
  }

  slips
}

fn regular_pay(shifts: [Shift]) -> Int {
  shifts.sum(shift => to_cents(F64(divisible_salary) * shift.regular) else 0)
}

fn Overpaid.listed(self, off: Dates, periods: [Dates]) -> Dates {
  docked = periods.filter(period => period.first <= off.last and off.first <= period.last)
  whole = Dates { first: docked[0].first, last: docked[docked.size - 1].last }
  match @docking {
    :days_off => off
    :whole_periods => {
      // What's taken for a period with work is shared between years by work, as README.md warns.
      shifts = @as_worked().shifts()
      with_work = docked.count(period => part_in(shifts, period) > 0.0)
      if with_work > 1 and whole.first.year < whole.last.year { off } else { whole }
    }
  }
}

fn Overpaid.expect_nothing_amiss(self, slips: [Slip]) {
  (career, shifts) = (@as_worked(), @as_worked().shifts())
  ann = career.employee(slips)
  var unmatched: Money = 0
  for year in 2025..=2032 {
    record = Record.of("ann", ann, year)
    unmatched += line(record, :unmatched_pay)
    expect record.cash().units
      == slips.filter(slip => slip.paid_on.year == year).sum(slip => slip.cents)
    expect (record.rate is none) == (part_in(shifts, calendar_year(year)) == 0.0)
    rate = record.rate else continue

    // A paycheck and each of up to three deductions have an annual rate that's rounded to a cent.
    expect (rate.units - divisible_salary).abs() <= 2
    expect line(record, :missing_pay) == 0
  }

  expect unmatched == 0
}

test "days off that are paid in full, and docked in one row, change no rate" (overpaid: Overpaid) {
  overpaid.expect_nothing_amiss(overpaid.slips())
}

// The same weekdays, with any part of a weekend at each end.
fn Dates.with_any_weekend(self, edit rng: random.Rng) -> Dates {
  days = @working_days()
  (first, last) = (days[0], days[days.size - 1])
  Dates {
    first: after(first, if first.weekday() == 1 { -rng.below(3) } else { 0 }),
    last: after(last, if last.weekday() == 5 { rng.below(3) } else { 0 }),
  }
}

test "it doesn't matter which weekend days a deduction lists at its ends" (
  overpaid: Overpaid,
  seed: u32,
) {
  var rng = random.new(seed), slips = overpaid.slips()
  for edit slip in slips {
    if slip.kind == "back_pay" { slip.period = slip.period.with_any_weekend(edit rng) }
  }

  overpaid.expect_nothing_amiss(slips)
}

// Up to four rows for the slip's period, which have any sign and pay date, and add up to it.
fn Slip.in_rows(self, edit rng: random.Rng) -> List<Slip> {
  limit = 2 * @cents.abs() + 100
  others = List.filled_by(rng.below(4), _ => {
    Slip { ..self, cents: rng.below(2 * limit) - limit, paid_on: after(@paid_on, rng.below(400)) }
  })

  others + [Slip { ..self, cents: @cents - others.sum(slip => slip.cents) }]
}

test "splitting back pay into rows for the same period changes no rate, beyond rounding" (
  overpaid: Overpaid,
  back_pay: (Days, Days, i32),
  seed: u32,
) {
  // Each deduction is right, too large or too small, or is turned into a payment or into nothing.
  career = overpaid.as_worked()
  var rng = random.new(seed), slips = overpaid.slips()
  for edit slip in slips {
    if slip.kind == "back_pay" { slip.cents = slip.cents * (rng.below(6) - 1) / 2 }
  }

  slips.push(career.back_pay(back_pay.0, back_pay.1, back_pay.2))
  var rows = List<Slip>()
  for slip in slips {
    rows += if slip.kind == "back_pay" { slip.in_rows(edit rng) } else { [slip] }
  }

  rng.shuffle(edit rows)

  (ann, as_one) = (career.employee(rows), career.employee(slips))
  var unmatched: Money = 0
  for year in 2025..=2033 {
    (record, right) = (Record.of("ann", ann, year), Record.of("ann", as_one, year))
    unmatched += line(record, :unmatched_pay) - line(right, :unmatched_pay)
    expect record.cash().units == rows.filter(row => row.paid_on.year == year).sum(row => row.cents)
    expect (record.rate is none) == (right.rate is none)

    // Each row, in each payroll, has an annual rate that's rounded to a cent.
    rounded = (rows + slips).count(row => row.kind == "back_pay")
    expect ((record.rate else 0) - (right.rate else 0)).units.abs() <= rounded / 2 + 1
  }

  expect unmatched == 0
}
