// Short ways to write values in tests.
import time { Date }
import ./calendar { Span }
import ./payments { Kind, Money, Payment }
import ./salaries { Per, Salary }
import ./timeline { Basis, Contract, FullTimeWeek, Timeline, WeeklyHours }

pub fn date(text: Str) -> Date { Date.parse(text) else panic("a test's date is valid") }

pub fn span(first: Str, last: Str) -> Span { Span { first: date(first), last: date(last) } }

pub fn after(start: Date, days: Int) -> Date {
  start.plus_days(days) else panic("a test's date is in range")
}

pub fn contract(
  days: Span,
  basis: Basis,
  weekly_hours: WeeklyHours = 40,
  full_time_week: FullTimeWeek = 40,
) -> Contract {
  Contract { span: days, basis, weekly_hours, full_time_week }
}

pub fn timeline_of(contracts: [Contract]) -> Timeline {
  var timeline = Timeline.new()
  for next in contracts { timeline.add_contract(next) }
  timeline
}

// An employee with one contract, from 2020 on, at an office with a 40-hour week.
pub fn employed(basis: Basis, weekly_hours: WeeklyHours = 40) -> Timeline {
  timeline_of([contract(span("2020-01-01", "9999-12-31"), basis, weekly_hours)])
}

pub fn payment(paid_on: Str, kind: Kind, amount: Money, first: Str, last: Str) -> Payment {
  Payment { paid_on: date(paid_on), kind, amount, period: span(first, last) }
}

pub fn salary(from: Str, amount: Money, per: Per = :year) -> Salary {
  Salary { from: date(from), amount, per }
}

// Paychecks for periods of `days` days from `start`, each paid `lag` days after its period ends.
pub fn every_few_days(
  days: Int,
  start: Date,
  count: Int,
  amount: Money,
  lag: Int = 0,
) -> List<Payment> {
  List.filled_by(count, index => {
    first = after(start, index * days)
    last = after(first, days - 1)
    Payment { paid_on: after(last, lag), kind: :regular, amount, period: Span { first, last } }
  })
}

// Paychecks for whole months from the one that `start` is in, each paid on its last day.
pub fn every_month(start: Str, count: Int, amount: Money) -> List<Payment> {
  List.filled_by(count, index => {
    month = date(start).year_month().plus_months(index) else panic("a test's date is in range")
    period = Span { first: month.first_day(), last: month.last_day() }
    Payment { paid_on: period.last, kind: :regular, amount, period }
  })
}

// The payments as rows of payments.csv, with no hours.
pub fn rows_for(employee: Str, paid: [Payment]) -> Text {
  rows = paid.map(row => {
    period = row.period else panic("each of these has a period")
    "{employee},{row.paid_on},{row.kind.name},{row.amount},{period.first},{period.last},\n"
  })

  rows.join("")
}

pub fn monthly(employee: Str, start: Str, count: Int, amount: Money) -> Text {
  rows_for(employee, every_month(start, count, amount))
}

// Rows for months that start on the same day as `start`. Each is paid on the 25th of the calendar
// month that it ends in.
pub fn monthly_on_the_25th(employee: Str, start: Str, count: Int, amount: Money) -> Text {
  starts = List.filled_by(count + 1, index => {
    date(start).plus_months(index) else panic("a test's date is in range")
  })

  rows_for(employee, List.filled_by(count, index => {
    period = Span { first: starts[index], last: after(starts[index + 1], -1) }
    Payment { paid_on: period.last.with_day(25), kind: :regular, amount, period }
  }))
}

pub fn biweekly(employee: Str, start: Str, count: Int, amount: Money) -> Text {
  rows_for(employee, every_few_days(14, date(start), count, amount, 4))
}
