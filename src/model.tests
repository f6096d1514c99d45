// Checks the whole calculation, from CSV to bridge, against a slow model that goes a day at a time
// in floating point. The model calls none of the program's code.
import time { Date }
import ./adjustments { Reason }
import ./bridges
import ./payments { Kind, Money }
import ./payroll
import ./records { Record }
import ./timeline { Basis }

type Days = Int where 0 <= it <= 500
type Cents = Int where -100_000 <= it <= 1_000_000
type Weekly = Int where 4 <= it <= 48

table Office | week: F64 {
  short      | 35.0
  long       | 37.5
}

// Each job starts `gap` days after the last, and has paychecks for all of its periods but `missed`.
data Job {
  gap: Days,
  days: Days,
  basis: Basis,
  office: Office,
  hours: Weekly,
  pay: Cents,
  missed: u8,
  lag: u8,
}

type ExtraKind = back_pay | undated_back_pay | bonus
data Extra { kind: ExtraKind, cents: Cents, from: Days, days: Days, lag: Days }
data Career { jobs: (Job, Job), leaves: [(Days, u8); 2], extras: [Extra; 3] }

data Term { first: Date, last: Date, job: Job }
data Slip { paid_on: Date, kind: Kind, cents: Int, period: (Date, Date)?, hours: Int? = none }
data World { terms: List<Term>, leaves: List<(Date, Date)>, slips: List<Slip> }

const start = Date { year: 2025, month: 6, day: 1 }

fn plus(day: Date, days: Int) -> Date { day.plus_days(days) else panic("the date is near 2026") }

// The month or half month that the day is in.
fn calendar_period(day: Date, basis: Basis) -> (Date, Date) {
  (first, last) = (day.year_month().first_day(), day.year_month().last_day())
  if basis is not :semimonthly { return (first, last) }
  if day.day <= 15 { (first, plus(first, 14)) } else { (plus(first, 15), last) }
}

fn period_end(first: Date, basis: Basis) -> Date {
  match basis {
    :weekly => plus(first, 6)
    :hourly | :biweekly => plus(first, 13)
    :four_weekly => plus(first, 27)
    :semimonthly | :monthly | :thirteen_month => calendar_period(first, basis).1
  }
}

fn Term.slips(self) -> List<Slip> {
  var slips = List<Slip>(), first = @first, number = 0
  while first <= @last {
    end = period_end(first, @job.basis)
    last = if end < @last { end } else { @last }
    hours: Int? = if @job.basis is :hourly { 4 + number * 7 % 20 } else { none }
    if number != @job.missed {
      cents = @job.pay + number * 137
      slips.push(Slip {
        paid_on: plus(last, @job.lag % 20),
        kind: :regular,
        cents,
        period: (first, last),
        hours,
      })
    }

    first = plus(last, 1)
    number += 1
  }

  slips + [Slip { paid_on: @last, kind: :thirteenth, cents: @job.pay, period: (@first, @last) }]
}

fn Career.world(self) -> World {
  var world = World { terms: [], leaves: [], slips: [] }, next = start
  for job in [@jobs.0, @jobs.1] {
    first = plus(next, job.gap / 4)
    term = Term { first, last: plus(first, 500 - job.days), job }
    next = plus(term.last, 1)
    world.slips += term.slips()
    world.terms.push(term)
  }

  for (from, days) in @leaves {
    world.leaves.push((plus(start, from), plus(start, from + days / 4)))
  }

  for extra in @extras {
    period = (plus(start, extra.from), plus(start, extra.from + extra.days))
    world.slips.push(Slip {
      paid_on: plus(period.1, extra.lag),
      kind: if extra.kind is :bonus { :bonus } else { :back_pay },
      cents: extra.cents,
      period: if extra.kind is :undated_back_pay { none } else { period },
    })
  }

  world
}

fn World.files(self) -> payroll.Files {
  contracts = @terms.map(term => {
    "ann,{term.job.office.name},{term.first},{term.last},{term.job.basis.name},{term.job.hours}\n"
  })

  payments = @slips.map(slip => {
    period = if slip.period is some((first, last)) { "{first},{last}" } else { "," }
    hours = if slip.hours is some(known) { "{known}" } else { "" }
    "ann,{slip.paid_on},{slip.kind.name},{Money.units(slip.cents)},{period},{hours}\n"
  })

  payroll.Files {
    offices: "office,full_time_hours\nshort,35\nlong,37.5\n",
    contracts: "employee,office,from,to,basis,weekly_hours\n" + contracts.join(""),
    leave: "employee,from,to\n" + @leaves.map(((first, last)) => "ann,{first},{last}\n").join(""),
    payments: "employee,paid_on,kind,amount,earned_from,earned_to,hours\n" + payments.join(""),
  }
}

// A working day under contract. `contracted` and `worked` are parts of a full-time year.
data Day { date: Date, contracted: F64, worked: F64, is_leave: Bool, is_thirteen: Bool }

fn Slip.covers(self, date: Date) -> Bool {
  @period is some((first, last)) and first <= date <= last
}

fn World.days(self) -> List<Day> {
  var days = List<Day>()
  for term in @terms {
    for date in term.first.through(term.last).filter(day => day.weekday() <= 5) {
      (first, last) = calendar_period(date, term.job.basis)
      in_period = first.through(last).count(day => day.weekday() <= 5)
      in_year = match term.job.basis {
        :hourly | :weekly | :biweekly | :four_weekly => 260
        :semimonthly => 24 * in_period
        :monthly | :thirteen_month => 12 * in_period
      }

      contracted = F64(term.job.hours) / term.job.office.week / F64(in_year)
      is_leave = @is_leave(date)
      var worked = if is_leave { 0.0 } else { contracted }
      for slip in @slips {
        (some(hours), some((from, to))) = (slip.hours, slip.period) else continue
        if is_leave or not slip.covers(date) { continue }
        at_work = from.through(to).count(day => day.weekday() <= 5 and not @is_leave(day))
        worked = F64(hours) / F64(at_work) / (52.0 * term.job.office.week)
      }

      days.push(Day {
        date,
        contracted,
        worked,
        is_leave,
        is_thirteen: term.job.basis is :thirteen_month,
      })
    }
  }

  days
}

fn World.is_leave(self, date: Date) -> Bool {
  @leaves.any(((first, last)) => first <= date <= last)
}

fn Slip.pays_for(self, day: Day) -> F64 {
  if not @covers(day.date) { return 0.0 }
  match @kind {
    :regular => if day.is_thirteen { day.worked * 12.0 / 13.0 } else { day.worked }
    :thirteenth => if day.is_thirteen { day.worked / 13.0 } else { 0.0 }
    else => day.worked
  }
}

fn total(days: [Day], value: fn(Day) -> F64) -> F64 {
  var sum = 0.0
  for day in days { sum += value(day) }
  sum
}

// Amounts are in cents, and time is in full-time years.
data Expected {
  rate: F64?,
  cash: Int,
  unmatched: Int,
  late_back_pay: F64,
  unpaid_back_pay: F64,
  unpaid: F64,
  leave: F64,
}

fn World.expected(self, all_days: [Day], year: Int) -> Expected {
  days = all_days.filter(day => day.date.year == year)
  paychecks = @slips.filter(slip => slip.kind is :regular | :thirteenth)
  var base = 0.0, cash = 0, unmatched = 0, late_back_pay = 0.0, unpaid_back_pay = 0.0
  for slip in @slips {
    paid = if slip.paid_on.year == year { slip.cents } else { 0 }
    cash += paid
    if slip.kind is :bonus { continue }
    whole = total(all_days, day => slip.pays_for(day))
    if whole == 0.0 {
      unmatched += paid
      continue
    }

    earned = F64(slip.cents) * total(days, day => slip.pays_for(day)) / whole
    if slip.kind is :back_pay {
      covered =
        total(days, day => if slip.covers(day.date) { paid_part(day, paychecks) } else { 0.0 })
      base += F64(slip.cents) * covered / whole
      unpaid_back_pay += earned - F64(slip.cents) * covered / whole
      late_back_pay += F64(paid) - earned
    } else {
      base += earned
    }
  }

  paid_time = total(days, day => paid_part(day, paychecks))
  Expected {
    rate: if paid_time > 0.0 { base / paid_time } else { none },
    cash,
    unmatched,
    late_back_pay,
    unpaid_back_pay,
    unpaid: total(days, day => day.worked) - paid_time,
    leave: total(days, day => if day.is_leave { day.contracted } else { 0.0 }),
  }
}

fn paid_part(day: Day, paychecks: [Slip]) -> F64 {
  var part = 0.0
  for slip in paychecks { part += slip.pays_for(day) }
  part
}

fn is_near(amount: Money, cents: F64, tolerance: F64) -> Bool {
  (F64(amount.units) - cents).abs() <= tolerance
}

test "rates and bridges agree with a day-by-day model" (career: Career) {
  world = career.world()
  days = world.days()
  employees = payroll.read_employees(world.files())
  ann = employees.get("ann") else panic("she has a contract")

  for year in 2025..=2027 {
    expected = world.expected(days, year)
    record = Record.of("ann", ann, year)
    expect record.cash().units == expected.cash
    expect (record.rate is none) == (expected.rate is none)

    // Each rounding is worth half a cent: the paychecks' rates, three back payments and the result.
    rate = record.rate else 0
    expect is_near(rate, expected.rate else 0.0, 2.5)

    for step in adjustments.from_rate_to_cash(record, rate) {
      match step.reason {
        :unmatched_pay => expect step.amount.units == expected.unmatched
        :late_back_pay => expect is_near(step.amount, expected.late_back_pay, 3.0)
        :unpaid_leave => expect is_near(step.amount, -F64(rate.units) * expected.leave, 1.0)
        :missing_pay => {
          expect is_near(
            step.amount,
            expected.unpaid_back_pay - F64(rate.units) * expected.unpaid,
            4.0,
          )
        }
        // A mistake anywhere else in base pay would end up on this line.
        :rounding => expect step.amount.abs() <= 0.10
        else => {}
      }
    }

    lines = bridges.bridge(Record.of("ann", ann, 2026), record)
    expect lines.sum(line => line.difference()).units
      == expected.cash - world.expected(days, 2026).cash
  }
}
