import ./fixtures { employed, payment, span }

test "a weekend goes with a day at work beside it in the same year, if there is one" {
  var timeline = employed(:hourly)
  timeline.add_leave(span("2026-03-02", "2026-03-13"))
  (day, first, last) = each(
    ("2026-02-22", "2026-02-20", "2026-02-22"),
    ("2022-01-01", "2022-01-01", "2022-01-03"),  // The Friday is in 2021.
    ("2026-03-14", "2026-03-14", "2026-03-16"),  // The Friday is leave.
    ("2026-03-07", "2026-03-07", "2026-03-07"),  // So is the Monday.
  )
  expect matched(payment("2027-01-01", :back_pay, 100, day, day), timeline).period
    == span(first, last)
}
