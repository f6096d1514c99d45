// Tries the rules in NOTES.md on drawn payrolls, from CSV to bridge. The payroll here pays one
// salary and cuts it by working days, with none of the program's code.
import time { Date }
import ./adjustments { Reason }
import ./fixtures { after, date }
import ./payments { Money }
import ./payroll
import ./records { Record }
import ./timeline { Basis }

type Days = Int where 0 <= it <= 600
type Weekly = Int where 4 <= it <= 48
type StartDay = Int where 1 <= it <= 28
type Salary = Int where 1_000_000 <= it <= 50_000_000

// How payroll lists a period in which a contract starts or ends.
type Listing = whole_period | each_contract | joined_to_next

// Someone joins, changes hours and office, takes leave and leaves, all on one salary.
data Career {
  basis: Basis,
  start_day: StartDay,  // The day in January 2025 on which a pay period starts.
  listing: Listing,
  joins: Days,
  changes: Days,
  stays: Days,
  hours: (Weekly, Weekly),
  leave: (Days, u8),
}

data Dates { first: Date, last: Date }

fn Dates.working_days(self) -> List<Date> {
  @first.through(@last).filter(day => day.weekday() <= 5)
}

fn Career.first_contract(self) -> Dates {
  first = after(date("2025-02-01"), @joins)
  Dates { first, last: after(first, @changes) }
}

// It's long enough to have a whole pay period that isn't leave.
fn Career.second_contract(self) -> Dates {
  first = after(@first_contract().last, 1)
  Dates { first, last: after(first, 200 + @stays) }
}

fn Career.days_off(self) -> Dates {
  first = after(@first_contract().first, @leave.0)
  Dates { first, last: after(first, @leave.1 / 4) }
}

fn Career.next_start(self, start: Date) -> Date {
  month_later = start.plus_months(1) else panic("the date is near 2026")
  match @basis {
    :weekly => after(start, 7)
    :hourly | :biweekly => after(start, 14)
    :four_weekly => after(start, 28)
    :semimonthly => if start.day <= 15 {
      after(start, 15)
    } else {
      month_later.with_day(start.day - 15)
    }
    :monthly | :thirteen_month => month_later
  }
}

table periods_a_year(basis: Basis) -> F64 {
  :weekly                     => 52.0
  :hourly or :biweekly        => 26.0
  :four_weekly                => 13.0
  :semimonthly                => 24.0
  :monthly or :thirteen_month => 12.0
}

// A day at work, and the part of a full-time year's salary that it earns.
data Shift { day: Date, part: F64 }

// The pay periods that have any contract in them, each with its shifts.
fn Career.periods(self) -> List<(Dates, List<Shift>)> {
  (before, later, off) = (@first_contract(), @second_contract(), @days_off())

  // February needs room for both halves.
  start_day = if @basis is :semimonthly { (@start_day - 1) % 13 + 1 } else { @start_day }
  var periods = List<(Dates, List<Shift>)>(), start = date("2025-01-01").with_day(start_day)
  while start <= later.last {
    period = Dates { first: start, last: after(@next_start(start), -1) }
    start = @next_start(start)
    if period.last < before.first { continue }

    days = period.working_days()
    shifts = days
      .filter(day => before.first <= day <= later.last and not (off.first <= day <= off.last))
      .map(day => {
        load = if day <= before.last { F64(@hours.0) / 35.0 } else { F64(@hours.1) / 40.0 }
        Shift { day, part: load / periods_a_year(@basis) / F64(days.size) }
      })

    periods.push((period, shifts))
  }

  periods
}

// The periods as payments.csv gives them.
fn Career.listed(self, periods: [Dates]) -> List<Dates> {
  contracts = [@first_contract(), @second_contract()]
  match @listing {
    :whole_period => copy periods
    :each_contract => periods.flat_map(period => contracts.filter_map(contract => {
      first = if period.first < contract.first { contract.first } else { period.first }
      last = if period.last < contract.last { period.last } else { contract.last }
      if first <= last { Dates { first, last } } else { none }
    }))
    :joined_to_next => [Dates { first: contracts[0].first, last: periods[1].last }] + periods[2..]
  }
}

fn part_in(shifts: [Shift], days: Dates) -> F64 {
  shifts.sum(shift => if days.first <= shift.day <= days.last { shift.part } else { 0.0 })
}

fn calendar_year(year: Int) -> Dates {
  Dates { first: date("{year}-01-01"), last: date("{year}-12-31") }
}

data Slip { kind: Text, period: Dates, cents: Int, paid_on: Date }

fn Career.shifts(self) -> List<Shift> { @periods().flat_map(((_, shifts)) => shifts) }

// Regular pay comes on the last day of the payroll's period, and a thirteenth on 31 December.
fn Career.slips(self, salary: Int) -> List<Slip> {
  (shifts, periods) = (@shifts(), @periods().map(((period, _)) => period))
  thirteenth = if @basis is :thirteen_month { 1.0 / 13.0 } else { 0.0 }
  var slips = List<Slip>()
  for period in @listed(periods) {
    cents = to_cents(F64(salary) * (1.0 - thirteenth) * part_in(shifts, period)) else continue
    whole = periods.first_where(whole => whole.last >= period.last) else panic("it's in a period")
    slips.push(Slip { kind: "regular", period, cents, paid_on: whole.last })
  }

  for year in 2025..=2029 {
    period = calendar_year(year)
    cents = to_cents(F64(salary) * thirteenth * part_in(shifts, period)) else continue
    slips.push(Slip { kind: "thirteenth", period, cents, paid_on: period.last })
  }

  slips
}

// Returns none if nothing is due.
fn to_cents(pay: F64) -> Int? {
  if pay == 0.0 { none } else { pay.round().to_int() }
}

fn Slip.row(self) -> Text {
  "ann,{@paid_on},{@kind},{Money.units(@cents)},{@period.first},{@period.last},\n"
}

fn Career.employee(self, slips: [Slip]) -> payroll.Employee {
  (before, later, off) = (@first_contract(), @second_contract(), @days_off())
  employees = payroll.read_employees(payroll.Files {
    offices: "office,full_time_hours\nshort,35\nlong,40\n",
    contracts: """
      employee,office,from,to,basis,weekly_hours
      ann,short,{before.first},{before.last},{@basis.name},{@hours.0}
      ann,long,{later.first},{later.last},{@basis.name},{@hours.1}
      """,
    leave: "employee,from,to\nann,{off.first},{off.last}\n",
    payments: "employee,paid_on,kind,amount,earned_from,earned_to,hours\n"
      + slips.map(slip => slip.row()).join(""),
  })

  employees.get("ann") else panic("she has a contract")
}

fn line(record: Record, reason: Reason) -> Money {
  adjustments.from_rate_to_cash(record, record.rate else 0)[Int(reason)].amount
}

// At this salary, every day of every career earns a whole number of cents.
const divisible_salary = 99_459_360 * 280

fn expect_one_rate(career: Career) {
  ann = career.employee(career.slips(divisible_salary))
  shifts = career.shifts()
  for year in 2025..=2029 {
    record = Record.of("ann", ann, year)
    has_work = part_in(shifts, calendar_year(year)) > 0.0
    expect record.rate == if has_work { some(Money.units(divisible_salary)) } else { none }
    expect line(record, :unmatched_pay) == 0 and line(record, :missing_pay) == 0

    // Months that are paid as they end never have an extra payday, however they're split.
    is_monthly = career.basis is :semimonthly | :monthly | :thirteen_month
    if is_monthly and career.listing is not :joined_to_next {
      expect line(record, :extra_payday) == 0
    }
  }
}

test "one salary gives one rate, through joining, a change of hours, leave and leaving" (
  career: Career,
) {
  expect_one_rate(career)
}

test "payroll's own rounding moves a rate by at most half a cent for each paycheck" (
  career: Career,
  salary: Salary,
) {
  (slips, shifts) = (career.slips(salary), career.shifts())
  ann = career.employee(slips)
  for year in 2025..=2029 {
    rate = Record.of("ann", ann, year).rate else continue
    paychecks = slips.count(slip => slip.period.first.year <= year <= slip.period.last.year)

    // Scaling up to a full-time year scales up those half cents. Our own rounding adds one cent.
    limit = 0.5 * F64(paychecks) / part_in(shifts, calendar_year(year)) + 1.0
    expect F64((rate.units - salary).abs()) <= limit
  }
}

const plain = Career {
  basis: :monthly,
  start_day: 21,
  listing: :each_contract,
  joins: 0,
  changes: 0,
  stays: 0,
  hours: (35, 40),
  leave: (600, 0),
}

test "part of a month that doesn't start on the 1st isn't a pay cut" {
  // Ann joins on 1 February 2025, or on 30 January 2026, which is a month before 28 February.
  (start_day, joins) = each((3, 0), (21, 0), (28, 363))
  expect_one_rate(Career { ..plain, basis: each(Basis.all), start_day, joins, changes: 40 })
}

test "a half month and a day isn't taken for a half month" {
  // Her first paycheck is for 31 August to 15 September 2026.
  expect_one_rate(Career {
    ..plain,
    basis: :semimonthly,
    start_day: 1,
    listing: :joined_to_next,
    joins: 576,
  })
}

test "a year's last month isn't an extra payday when a change of hours splits it" {
  // The change is from 24 November to 27 December 2026.
  expect_one_rate(Career {
    ..plain,
    start_day: each(2, 3, 21),
    joins: 100,
    changes: each(560..594),
  })
}
