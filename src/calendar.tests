import ./fixtures { after, date, span }

expect span("2026-01-01", "2026-01-10").overlap(span("2026-01-10", "2026-02-01"))
  == span("2026-01-10", "2026-01-10")

expect span("2026-01-01", "2026-01-09").overlap(span("2026-01-10", "2026-02-01")) is none

test "working days are Monday to Friday" (first: Date, days: u8) {
  last = first.plus_days(days) else first
  expect Span { first, last }.working_days() == first.through(last).count(day => day.weekday() <= 5)
}

test "a calendar year can hold more than 52 weeks, but never more than 12 months" {
  (year, working_days) = each((2023, 260), (2026, 261), (2024, 262))
  whole = span("{year}-01-01", "{year}-12-31")
  expect Calendar.weeks.ticks(whole) * 260 == ticks_per_year * working_days
  expect Calendar.half_months.ticks(whole) == ticks_per_year
  expect Calendar.months.ticks(whole) == ticks_per_year
}

test "every month is a 12th of a year, and every half month a 24th" {
  // The calendar repeats every 28 years in this century.
  for month in date("2001-01-01").year_month().through(date("2028-12-01").year_month()) {
    first = month.first_day()
    last = month.last_day()
    expect Calendar.months.ticks(Span { first, last }) * 12 == ticks_per_year
    expect Calendar.half_months.ticks(Span { first, last: after(first, 14) }) * 24 == ticks_per_year
    expect Calendar.half_months.ticks(Span { first: after(first, 15), last }) * 24 == ticks_per_year
  }
}

test "part of a month goes by its working days" {
  // February 2026 has 20 working days, and this week has 5.
  expect Calendar.months.ticks(span("2026-02-02", "2026-02-08")) * 48 == ticks_per_year
  expect Calendar.months.ticks(span("2026-02-07", "2026-02-08")) == 0
}

test "a span is as long as its days together" (calendar: Calendar, first: Date, days: u8) {
  last = first.plus_days(days) else first
  expect calendar.ticks(Span { first, last })
    == first.through(last).sum(day => calendar.ticks(Span { first: day, last: day }))
}

test "the whole calendar can be measured" {
  expect Calendar.months.ticks(span("0000-01-01", "9999-12-31")) == 10_000 * ticks_per_year
}
