// Measures a span of dates as a part of a standard year of pay.
//
// A standard year is 52 weeks, 24 half months or 12 months, whatever the calendar year holds. Each
// of those periods is shared equally among its working days, Monday to Friday.
import time { Date, Year, epoch_day }

part proofs/calendar

pub const last_date = Date { year: 9999, month: 12, day: 31 }

// A run of days that includes both of its ends.
pub data Span { first: Date, last: Date } where first <= last

pub fn Span.of_year(year: Year) -> Span {
  Span { first: Date { year, month: 1, day: 1 }, last: Date { year, month: 12, day: 31 } }
}

pub fn Span.touches(self, year: Year) -> Bool { @first.year <= year <= @last.year }

pub spec fn Span.is_apart_from(self, other: Span) -> Bool {
  @last < other.first or other.last < @first
}

pub fn Span.overlap(self, other: Span) -> Span? {
  spec from = max(epoch_day(@first), epoch_day(other.first))
  spec to = min(epoch_day(@last), epoch_day(other.last))
  claim (result is none) == (to < from)
  claim if result is some(both) { epoch_day(both.first) == from and epoch_day(both.last) == to }

  first = if @first < other.first { other.first } else { @first }
  last = if @last < other.last { @last } else { other.last }
  if first <= last { Span { first, last } } else { none }
}

// The days from the end of one span to the start of the other, or 0 or less if they overlap.
pub fn Span.days_apart(self, other: Span) -> Int {
  max(other.first.day_number() - @last.day_number(), @first.day_number() - other.last.day_number())
}

pub fn Span.days(self) -> Int { @last.day_number() - @first.day_number() + 1 }

pub fn Span.working_days(self) -> Int {
  claim result == weekdays_before(epoch_day(@last) + 1) - weekdays_before(epoch_day(@first))

  working_days_before(@last.day_number() + 1) - working_days_before(@first.day_number())
}

// Counts from Monday 29 December 1969, which is day number -3.
fn working_days_before(day_number: Int) -> Int {
  days = day_number + 3
  days.floor_div(7) * 5 + min(days.floor_mod(7), 5)
}

// Time is counted in ticks. This is the fewest to a year that give every working day a whole
// number: a year has 260 of them, a month 20 to 23, and a half month 7 to 13. A 13th of a day is
// whole too.
pub const ticks_per_year = 2_585_943_360

pub type Calendar = weeks | half_months | months

pub fn Calendar.ticks(self, span: Span) -> Int {
  // Any run of whole weeks is that many 52nds of a year, wherever it falls in the calendar.
  spec days = span.last.day_number() - span.first.day_number() + 1
  claim if self is :weeks and days % 7 == 0 { result * 52 == days / 7 * ticks_per_year }
  claim result == @clock(span.last, :evening) - @clock(span.first, :morning)

  proof periods_are_in_order(self, span.first, span.last)
  proof days_fill_their_period(self, span.first)
  proof days_fill_their_period(self, span.last)
  proof dates_are_in_order(span.first, span.last)
  match self {
    :weeks => span.working_days() * (ticks_per_year / 260)
    :half_months => ticks_between(half_month_of(span.first), half_month_of(span.last), span, 24)
    :months => ticks_between(month_of(span.first), month_of(span.last), span, 12)
  }
}

// The ticks that each working day of a payroll's month or half month needs for it to be a 12th or a
// 24th of a year. By `ticks`, 21 January to 20 February would be a little more or less than that.
pub fn Calendar.ticks_for_each_of(self, working_days: Int) -> Int {
  require self is not :weeks
  require if self is :months { 20 <= working_days <= 23 } else { 7 <= working_days <= 13 }
  claim result * working_days == @period_ticks()

  // A thirteenth installment can take an exact 13th of each day.
  claim result > 0 and result % 13 == 0

  ticks_per_year / (if self is :months { 12 } else { 24 }) / working_days
}

// A month or a half month. Their numbers run on from one year to the next.
data Period { number: Int, span: Span }

fn month_of(date: Date) -> Period {
  claim result.has_bounds(Calendar.months.bounds(date))

  month = date.year_month()
  Period {
    number: date.year * 12 + date.month,
    span: Span { first: month.first_day(), last: month.last_day() },
  }
}

fn half_month_of(date: Date) -> Period {
  claim result.has_bounds(Calendar.half_months.bounds(date))

  month = month_of(date)
  if date.day <= 15 {
    Period { number: month.number * 2, span: Span { ..month.span, last: date.with_day(15) } }
  } else {
    Period { number: month.number * 2 + 1, span: Span { ..month.span, first: date.with_day(16) } }
  }
}

// The span starts in the period `first` and ends in `last`.
fn ticks_between(first: Period, last: Period, span: Span, periods_per_year: Int) -> Int {
  period_ticks = ticks_per_year / periods_per_year
  if first.number == last.number { return first.part(span, period_ticks) }

  whole_periods = last.number - first.number - 1
  first.part(span, period_ticks) + whole_periods * period_ticks + last.part(span, period_ticks)
}

fn Period.part(self, span: Span, period_ticks: Int) -> Int {
  spec from = max(epoch_day(@span.first), epoch_day(span.first))
  spec end = min(epoch_day(@span.last), epoch_day(span.last)) + 1
  spec days = weekdays_before(epoch_day(@span.last) + 1) - weekdays_before(epoch_day(@span.first))
  claim if from < end and days > 0 {
    result == period_ticks / days * (weekdays_before(end) - weekdays_before(from))
  }

  inside = @span.overlap(span) else return 0
  period_ticks / @span.working_days() * inside.working_days()
}
