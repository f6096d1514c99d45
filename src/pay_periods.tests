import ./fixtures { after, contract, date, employed, span, timeline_of }
import ./timeline { Work, full_time_year }

const month: Work = full_time_year / 12

fn measured(take timeline: Timeline, spans: [Span]) -> Timeline {
  measure_by_payroll(edit timeline, spans)
  timeline
}

test "part of a month goes by the nearest whole paycheck, or else by the calendar" {
  // These are 15 of the 23 working days from 21 January, and 15 of February's 20.
  part = span("2026-02-02", "2026-02-20")
  (far, near) = (span("2025-06-01", "2025-06-30"), span("2026-02-21", "2026-03-20"))
  expect measured(employed(:monthly), [far, part, near]).worked(part) * 23 == month * 15
  expect measured(employed(:monthly), [far, part]).worked(part) * 20 == month * 15
  expect measured(employed(:monthly), [part]).worked(part) * 20 == month * 15
}

test "a half month is a 24th of a year, even if it's cut short or isn't 15 days from the next" {
  starts = each(
    ["2026-01-01", "2026-01-15", "2026-02-01", "2026-02-15"],
    ["2026-03-15", "2026-03-31", "2026-04-15", "2026-04-30"],
    ["2025-01-30", "2025-02-15", "2025-02-28", "2025-03-15"],
  ).map(date)
  halves = [1, 2, 3].map(at => Span { first: starts[at - 1], last: after(starts[at], -1) })
  timeline = measured(employed(:semimonthly), halves)
  expect halves.all(half => timeline.worked(half) * 2 == month)
}

test "a month that starts on the 31st isn't whole until its last day" {
  // These are 22 of the 23 working days from 30 April.
  part = span("2025-04-30", "2025-05-29")
  paid = [span("2025-02-28", "2025-03-30"), span("2025-03-31", "2025-04-29"), part]
  expect measured(employed(:monthly), paid).worked(part) * 23 == month * 22
}

test "part of a calendar month or half month isn't a whole pay period" {
  expect whole_periods([span("2026-12-16", "2026-12-30")], :half_months).is_empty()

  dates = each(date("2027-12-01").year_month().through(date("2029-02-01").year_month()))
  (start, middle, end) = (dates.first_day(), after(dates.first_day(), 14), dates.last_day())
  for (calendar, whole) in [
    (Calendar.months, Span { first: start, last: end }),
    (Calendar.half_months, Span { first: start, last: middle }),
    (Calendar.half_months, Span { first: after(middle, 1), last: end }),
  ] {
    for first in whole.first.through(whole.last) {
      for last in first.through(whole.last) {
        part = Span { first, last }
        expect whole_periods([part], calendar).is_empty() == (part != whole)
      }
    }
  }
}

test "a month with no paycheck is a whole month" {
  paid = [span("2025-12-16", "2026-01-15"), span("2026-02-16", "2026-03-15")]
  unpaid = each(
    span("2025-11-16", "2025-12-15"),
    span("2026-01-16", "2026-02-15"),
    span("2026-03-16", "2026-04-15"),
  )
  expect measured(employed(:monthly), paid).worked(unpaid) == month
}

test "every month within a year of the only paycheck is a whole month" {
  paid = span("2026-01-21", "2026-02-20")
  first = paid.first.plus_months(each(-12..13)) else panic("the date is near 2026")
  unpaid = Span { first, last: after(first.with_day(31), 20) }
  expect measured(employed(:monthly), [paid]).worked(unpaid) == month
}

test "whole months stay whole when payroll moves to the end of the month" {
  (calendar_month, stub) = (span("2025-12-01", "2025-12-31"), span("2026-01-01", "2026-01-30"))
  short = [span("2026-01-31", "2026-02-27"), span("2026-02-28", "2026-03-30")]
  timeline = measured(employed(:monthly), [calendar_month, stub] + short)
  expect short.all(period => timeline.worked(period) == month)
}

test "whole half months stay whole when payroll moves from the 16th to the 15th" {
  halves = [
    span("2026-03-16", "2026-03-31"),
    span("2026-04-01", "2026-04-15"),
    span("2026-04-16", "2026-04-30"),
    span("2026-05-01", "2026-05-14"),
    span("2026-05-15", "2026-05-31"),
  ]
  timeline = measured(employed(:semimonthly), halves)
  expect halves.all(half => timeline.worked(half) * 2 == month)
}

test "a joiner's first month is a whole pay period, if it's listed as one" {
  first = span("2019-12-21", "2020-01-20")
  expect measured(employed(:monthly), [first]).pay_period_ticks(first)
    == calendar.ticks_per_year / 12
}

test "a payroll's months don't change the days of a weekly contract" {
  weekly = span("2019-01-01", "2019-12-31")
  var timeline = employed(:monthly)
  timeline.add_contract(contract(weekly, :weekly))
  paid = [span("2019-12-21", "2020-01-20"), span("2020-01-21", "2020-02-20")]
  expect measured(timeline, paid).worked(weekly) == timeline.worked(weekly)

  // The first paycheck's monthly days are 14 of the 21 working days from 21 December.
  expect measured(timeline, paid).worked(span("2020-01-01", "2020-01-20")) * 21 == month * 14
}

test "a paycheck under another calendar, or under two, doesn't set the payroll's months" {
  var timeline = employed(:semimonthly)
  timeline.add_contract(contract(span("2019-01-01", "2019-12-31"), :monthly))

  // These are 10 of the 22 working days from 17 October.
  (far, part) = (span("2019-01-17", "2019-02-16"), span("2019-11-04", "2019-11-15"))
  other = each(span("2020-01-10", "2020-01-24"), span("2019-12-21", "2020-01-20"))
  expect measured(timeline, [far, part, other]).worked(part) * 22 == month * 10
}

test "paychecks at the ends of the calendar are measured" {
  timeline = timeline_of([contract(span("0000-01-01", "9999-12-31"), :monthly)])
  whole = each(span("0000-01-21", "0000-02-20"), span("9999-11-21", "9999-12-20"))
  expect measured(timeline, [whole]).worked(whole) == month
}
