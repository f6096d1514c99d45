import ./calendar { Span }
import ./fixtures { after, contract, date, every_few_days, timeline_of }
import ./payroll { Employee }
import ./timeline { FullTimeWeek }

test "with one hourly wage, the full-time week accounts for the whole gap" (
  weeks: (FullTimeWeek, FullTimeWeek),
  moves: u8,
  wage: u8,
) {
  eve = after(date("2026-01-01"), moves)
  timeline = timeline_of([
    contract(Span { first: date("2020-01-01"), last: eve }, :hourly, 40, weeks.0),
    contract(Span { first: after(eve, 1), last: date("2030-01-01") }, :hourly, 40, weeks.1),
  ])

  // A pay period starts on 1 January 2026, so the rows say what each year earned.
  payments = every_few_days(14, date("2024-12-19"), 60, Money(Int(wage) * 80))
  ann = Employee { timeline, payments }
  (from, to) = (Record.of("ann", ann, 2025), Record.of("ann", ann, 2026))
  (some(was), some(now), some(old_week), some(new_week)) =
    (from.rate, to.rate, from.full_time_week(), to.full_time_week()) else panic("she was paid")

  // The rate and the effect are each rounded to a cent.
  expect (effect_of_week(was, old_week, new_week) - (now - was)).abs() <= 0.01
  expect to.hourly_rate() == Money(Int(wage))
}
