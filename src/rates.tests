import ./fixtures {
  after, contract, date, employed, every_few_days, every_month, payment, span, timeline_of,
}
import ./payments { Payment }
import ./timeline { Basis, WeeklyHours }

fn earnings_of(payments: [Payment], timeline: Timeline) -> List<Earning> {
  payments.filter_map(paid => paid.earning(timeline))
}

fn rate_of(payments: [Payment], timeline: Timeline, year: Year) -> Money? {
  annual_rate(earnings_of(payments, timeline), timeline, year)
}

test "steady pay has the same rate to the cent in every year" (
  cents: u32,
  offset: u8,
  weekly_hours: WeeklyHours,
) {
  (basis, days) = each((Basis.weekly, 7), (Basis.biweekly, 14), (Basis.four_weekly, 28))
  start = after(date("2023-01-01"), offset)
  paychecks = every_few_days(days, start, 4 * 364 / days, Money.units(cents))
  full_time = Money.units(Int(cents) * 364 / days)
  part_time = rate_of(paychecks, employed(basis, weekly_hours), 2023)
  for year in 2023..=2026 {
    expect rate_of(paychecks, employed(basis), year) == full_time
    expect rate_of(paychecks, employed(basis, weekly_hours), year) == part_time
  }
}

test "a raise counts for the part of the year that it was paid for" {
  paychecks = every_month("2026-01-01", 9, 4000) + every_month("2026-10-01", 3, 5000)
  expect rate_of(paychecks, employed(:monthly), 2026) == 51_000
}

test "back pay raises the rate of the year it was earned in, and no other" {
  paid = every_month("2025-01-01", 24, 4000)
    + [payment("2026-03-31", :back_pay, 600, "2025-07-01", "2025-12-31")]
  expect rate_of(paid, employed(:monthly), 2025) == 48_600
  expect rate_of(paid, employed(:monthly), 2026) == 48_000
}

test "back pay counts only for the days that have a paycheck on record" {
  timeline = employed(:monthly)
  paid = every_month("2025-12-01", 1, 4000)
    + [payment("2026-03-31", :back_pay, 600, "2025-07-01", "2025-12-31")]
  earnings = earnings_of(paid, timeline)
  expect annual_rate(earnings, timeline, 2025) == 49_200
  expect unpaid_work(earnings, timeline, 2025) * 12 == full_time_year * 11
  expect back_pay_for_unpaid_work(earnings, timeline, 2025) == 500
}

test "thirteen installments give one rate before and after the last is paid" {
  timeline = employed(:thirteen_month)
  months = every_month("2026-01-01", 12, 4000)
  thirteenth = payment("2026-12-15", :thirteenth, 4000, "2026-01-01", "2026-12-31")
  expect rate_of(months, timeline, 2026) == 52_000
  expect rate_of(months + [thirteenth], timeline, 2026) == 52_000
}

test "a raise by back pay gives one rate before and after the thirteenth installment" {
  timeline = employed(:thirteen_month)
  months = every_month("2026-01-01", 12, 4000)
    + [payment("2026-12-10", :back_pay, 1200, "2026-01-01", "2026-12-31")]
  thirteenth = payment("2026-12-15", :thirteenth, 4100, "2026-01-01", "2026-12-31")
  expect rate_of(months, timeline, 2026) == 53_300
  expect rate_of(months + [thirteenth], timeline, 2026) == 53_300
}

test "a partial year, part-time hours and leave don't lower the rate" {
  var timeline = timeline_of([contract(span("2026-02-01", "2026-03-31"), :monthly, 21, 35)])
  timeline.add_leave(span("2026-02-02", "2026-02-06"))  // A quarter of February.
  paid = every_month("2026-02-01", 1, 2250) + every_month("2026-03-01", 1, 3000)
  expect rate_of(paid, timeline, 2026) == 60_000
}

test "overtime and bonuses aren't part of the rate, and give none by themselves" {
  extras = [
    payment("2026-01-31", :overtime, 300, "2026-01-01", "2026-01-31"),
    payment("2026-01-31", :bonus, 900, "2026-01-01", "2026-01-31"),
  ]
  expect rate_of(extras, employed(:monthly), 2026) is none
  expect rate_of(every_month("2026-01-01", 1, 4000) + extras, employed(:monthly), 2026) == 48_000
}
