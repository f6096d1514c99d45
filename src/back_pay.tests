import ./fixtures { contract, employed, every_month, payment, span }
import ./payments { Money }

const no_paychecks = Paychecks { periods: [], with_hours: [] }

test "a weekend goes with a day at work beside it in the same year, if there is one" {
  var timeline = employed(:hourly)
  timeline.add_leave(span("2026-03-02", "2026-03-13"))
  (day, first, last) = each(
    ("2026-02-22", "2026-02-20", "2026-02-22"),
    ("2022-01-01", "2022-01-01", "2022-01-03"),  // The Friday is in 2021.
    ("2026-03-14", "2026-03-14", "2026-03-16"),  // The Friday is leave.
    ("2026-03-07", "2026-03-07", "2026-03-07"),  // So is the Monday.
  )
  listed = payment("2027-01-01", :back_pay, 100, day, day)
  expect counted(listed, none, timeline, no_paychecks).period == span(first, last)
}

test "a weekend isn't widened into another year, or if it has no contract" {
  var timeline = employed(:hourly)
  timeline.add_leave(span("2022-01-03", "2022-01-03"))
  timeline.add_leave(span("2023-12-29", "2023-12-29"))
  timeline.add_contract(contract(span("2019-03-04", "2019-03-08"), :hourly))
  (first, last) = each(
    ("2022-01-01", "2022-01-02"),  // The Friday is in 2021, and the Monday is leave.
    ("2023-12-30", "2023-12-31"),  // The Friday is leave, and the Monday is in 2024.
    ("2019-03-02", "2019-03-03"),  // A contract starts on the Monday.
    ("2019-03-09", "2019-03-10"),  // It ends on the Friday.
  )
  listed = payment("2027-01-01", :back_pay, 100, first, last)
  expect counted(listed, none, timeline, no_paychecks) == listed
}

test "hours that are taken back for leave go with its paychecks, where that's clear" {
  periods = every_month("2025-11-01", 6, 4000).filter_map(paid => paid.period)
  (leave, amount, wider): (Span, Money, Span?) = each(
    (span("2026-02-23", "2026-02-27"), -100, span("2026-02-01", "2026-02-28")),
    (span("2026-02-23", "2026-03-06"), -100, span("2026-02-01", "2026-03-31")),
    (span("2026-02-23", "2026-02-27"), 100, none),   // Unpaid leave earns no back pay.
    (span("2026-02-23", "2026-03-31"), -100, none),  // March's paycheck is unexplained.
    (span("2026-04-27", "2026-05-08"), -100, none),  // May has no paycheck.
    (span("2025-12-22", "2026-01-02"), -100, none),  // Each year's part isn't known.
  )
  var timeline = employed(:hourly)
  timeline.add_leave(leave)
  listed = Payment { paid_on: leave.last, kind: :back_pay, amount, period: leave }
  expect counted(listed, 8, timeline, Paychecks { periods, with_hours: periods })
    == Payment { ..listed, period: wider else leave, corrects_hours: true }
}
