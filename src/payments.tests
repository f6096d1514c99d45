import ./fixtures { after, date, employed, payment, span }
import ./timeline { Basis }

fn shares(paid: Payment, timeline: Timeline) -> List<Money> {
  earning = paid.earning(timeline) else panic("the period has work in it")
  [2024, 2025, 2026, 2027].map(year => earning.share_in(year, timeline))
}

test "back pay counts toward the year it was earned in" {
  back_pay = payment("2026-03-31", :back_pay, 600, "2025-07-01", "2025-12-31")
  expect shares(back_pay, employed(:monthly)) == [0, 600, 0, 0]
}

test "a period that crosses New Year is shared by its working days" {
  // Eight of the ten working days are in 2025.
  paycheck = payment("2026-01-09", :regular, 2000, "2025-12-22", "2026-01-04")
  expect shares(paycheck, employed(:biweekly)) == [0, 1600, 400, 0]
}

test "nothing is earned during unpaid leave" {
  var timeline = employed(:monthly)
  timeline.add_leave(span("2025-11-01", "2025-11-30"))
  back_pay = payment("2026-03-31", :back_pay, 300, "2025-11-01", "2026-02-28")
  expect shares(back_pay, timeline) == [0, 100, 200, 0]
}

test "a payment with no work in its period isn't an earning" {
  var timeline = employed(:monthly)
  timeline.add_leave(span("2025-11-01", "2025-11-30"))
  unmatched = each(
    payment("2025-11-30", :regular, 100, "2025-11-01", "2025-11-30"),
    payment("2025-11-30", :regular, 100, "2019-11-01", "2019-11-30"),
    payment("2025-12-15", :thirteenth, 100, "2025-01-01", "2025-12-31"),
    Payment { paid_on: date("2025-11-30"), kind: :back_pay, amount: 100, period: none },
  )
  expect unmatched.earning(timeline) is none
}

test "each way of being paid is put on a yearly basis" {
  (basis, kind, first, last, payments_a_year) = each(
    (Basis.weekly, Kind.regular, "2026-03-02", "2026-03-08", 52),
    (Basis.biweekly, Kind.regular, "2026-03-02", "2026-03-15", 26),
    (Basis.four_weekly, Kind.regular, "2026-03-02", "2026-03-29", 13),
    (Basis.semimonthly, Kind.regular, "2026-02-16", "2026-02-28", 24),
    (Basis.monthly, Kind.regular, "2026-02-01", "2026-02-28", 12),
    (Basis.thirteen_month, Kind.regular, "2026-02-01", "2026-02-28", 13),
    (Basis.thirteen_month, Kind.thirteenth, "2026-01-01", "2026-12-31", 13),
  )
  paycheck = payment(last, kind, 1000, first, last)
  expect paycheck.earning(employed(basis))?.annual_cents() == i128(100_000 * payments_a_year)
  expect paycheck.earning(employed(basis, 20))?.annual_cents() == i128(200_000 * payments_a_year)
}

test "the years' shares add up to the amount, and have its sign" (
  basis: Basis,
  cents: i32,
  from: u8,
  weeks: u8,
) {
  first = after(date("2024-06-01"), from)
  period = Span { first, last: after(first, 6 + Int(weeks) * 4) }
  amount = Money.units(cents)
  by_year = shares(Payment { paid_on: first, kind: :back_pay, amount, period }, employed(basis))
  expect by_year.sum() == amount
  expect by_year.all(share => share.units * cents >= 0)
}

test "a weekend that crosses New Year is shared by its days, and keeps every cent" {
  weekend = span("2022-12-31", "2023-01-01")
  expect [2021, 2022, 2023, 2024].map(year => share_by_days(300.01, weekend, year))
    == [0, 150, 150.01, 0]
}
