import ./fixtures { after, contract, date, employed, span, timeline_of }

const week: Work = full_time_year / 52

test "hours are measured against the office's own week" {
  timeline = timeline_of([
    contract(span("2026-03-09", "2026-03-15"), :hourly, 20, 40),
    contract(span("2026-03-02", "2026-03-08"), :hourly, 35, 35),
  ])
  expect timeline.employed(Span.of_year(2026)) == week * 2
  expect timeline.worked(Span.of_year(2026)) == week + week / 2
  expect timeline.is_employed_throughout(span("2026-02-28", "2026-03-15"))
  expect not timeline.is_employed_throughout(span("2026-03-02", "2026-03-16"))
}

test "contracts can't share a day" {
  var timeline = employed(:monthly)
  expect timeline.add_contract(
    contract(span("2019-01-01", "2020-01-01"), :hourly)
  ) fails :two_contracts
  timeline.add_contract(contract(span("2019-01-01", "2019-12-31"), :hourly))
}

test "a day of leave counts once, however many entries cover it" (leaves: List<(u8, u8)>) {
  start = date("2019-12-01")  // The contract starts a month later.
  spans = leaves.map(((from, days)) => {
    Span { first: after(start, from), last: after(start, Int(from) + days % 30) }
  })

  var timeline = employed(:weekly, 20)
  for leave in spans { timeline.add_leave(leave) }

  year = Span.of_year(2020)
  days_off = year.first.through(year.last).count(day => {
    day.weekday() <= 5 and spans.any(leave => leave.first <= day <= leave.last)
  })

  expect timeline.on_leave(year) == week / 10 * days_off
  expect timeline.worked(year) == week / 10 * (262 - days_off)
  expect timeline.contracted(year) == week / 10 * 262
}

test "the hours that were paid replace an hourly contract's, outside of leave" {
  var timeline = employed(:hourly, 20)
  timeline.add_leave(span("2026-03-09", "2026-03-13"))
  timeline.set_hours(span("2026-03-02", "2026-03-15"), 30)
  expect timeline.worked(span("2026-03-02", "2026-03-08")) == week * 3 / 4
  expect timeline.worked(span("2026-03-09", "2026-03-15")) == 0
  expect timeline.worked(span("2026-03-16", "2026-03-22")) == week / 2
}

test "hours don't change a salaried contract" {
  var timeline = employed(:weekly)
  timeline.set_hours(span("2026-03-02", "2026-03-08"), 50)
  expect timeline.worked(span("2026-03-02", "2026-03-08")) == week
}

test "paid hours go by each contract's hours, and are ignored if one of them is salaried" {
  (first, second) = (span("2026-03-02", "2026-03-08"), span("2026-03-09", "2026-03-15"))
  basis = each(Basis.hourly, Basis.weekly)
  var timeline = timeline_of([contract(first, :hourly, 10), contract(second, basis, 20)])
  timeline.set_hours(span("2026-03-02", "2026-03-15"), 60)
  scale = if basis is :hourly { 2 } else { 1 }
  expect timeline.worked(first) == week / 4 * scale
  expect timeline.worked(second) == week / 2 * scale
}

test "a week can't hold more than 168 hours" {
  var timeline = employed(:hourly)
  timeline.set_hours(span("2026-03-02", "2026-03-08"), 168)
  expect timeline.set_hours(span("2026-03-09", "2026-03-15"), 168.01) fails :too_many_hours
}

test "hours are too many just if they're above 72, and above 168 for five days at work" (
  joins: u8,
  days: u8,
  days_off: u8,
  weekly_hours: WeeklyHours,
  hundredths: u16,
) {
  period = span("2026-03-02", "2026-03-15")
  first = after(period.first, joins % 14)
  last = after(first, days % 14)
  leave = Span { first: after(first, 1), last: after(first, 1 + days_off % 14) }
  has_leave = each(false, true)
  var timeline = timeline_of([contract(Span { first, last }, :hourly, weekly_hours)])
  if has_leave { timeline.add_leave(leave) }

  at_work = first.through(last).count(day => {
    day.weekday() <= 5
      and day <= period.last
      and not (has_leave and leave.first <= day <= leave.last)
  })

  limit = max(Hours(72), Hours(33.6) * at_work)
  hours = each(Hours.units(hundredths), limit, limit + 0.01)
  if at_work > 0 and hours > limit {
    expect timeline.set_hours(period, hours) fails :too_many_hours
    return
  }

  // All of the hours count as work.
  timeline.set_hours(period, hours)
  expected = if at_work > 0 { week * hours.units / 4000 } else { 0 }
  expect (timeline.worked(period) - expected).abs() <= week / 1_000_000_000
}

test "a thirteenth installment pays for a 13th of the work" {
  day = span("2026-03-02", "2026-03-02")
  timeline = employed(:thirteen_month, 33.33)
  expect timeline.worked_for_thirteenth(day) * 13 == timeline.worked(day)
  expect employed(:monthly).worked_for_thirteenth(day) == 0
}
