import time { Year }
import ./fixtures {
  contract, date, employed, every_few_days, every_month, payment, span, timeline_of,
}
import ./pay_periods
import ./payments { Payment }
import ./payroll { Employee }
import ./timeline { Basis, Timeline }

// The adjustments that aren't zero.
fn explained(timeline: Timeline, payments: [Payment], year: Year) -> Text {
  employee = Employee { timeline, payments: payments.sorted_by(paid => paid.paid_on) }
  record = Record.of("ann", employee, year)
  from_rate_to_cash(record, record.rate else 0)
    .filter(adjustment => adjustment.amount != 0)
    .map(adjustment => "{adjustment.reason.name} {adjustment.amount}")
    .join(", ")
}

test "with steady pay, an extra payday is the only adjustment" (offset: u8, lag: u8, cents: u32) {
  (basis, days) =
    each((Basis.hourly, 14), (Basis.weekly, 7), (Basis.biweekly, 14), (Basis.four_weekly, 28))
  start = fixtures.after(date("2023-01-01"), offset)
  amount = Money.units(Int(cents) + 1)
  paychecks = every_few_days(days, start, 5 * 364 / days, amount, Int(lag) % 30)
  for year in 2024..=2026 {
    has_extra = paychecks.count(paid => paid.paid_on.year == year) > 364 / days
    expect explained(employed(basis), paychecks, year)
      == if has_extra { "extra_payday {amount}" } else { "" }
  }
}

// Biweekly paychecks of 2,000.00, of which 27 are paid in 2026, each cut by any leave in it.
fn paychecks_with_leave(leave: Span) -> List<Payment> {
  every_few_days(14, date("2025-12-15"), 28, 2000, 4).map(paid => {
    days_off = paid.period?.overlap(leave)?.working_days() else 0
    Payment { ..paid, amount: Money(200 * (10 - days_off)) }
  })
}

test "leave doesn't hide an extra payday, or change the rate" {
  (leave, lines) = each(
    (span("2026-03-04", "2026-03-06"), "unpaid_leave -600.00, extra_payday 2000.00"),
    (span("2026-03-02", "2026-03-13"), "unpaid_leave -2000.00, extra_payday 2000.00"),
    // These fill a whole period, whose paycheck is for 0.00.
    (span("2026-03-09", "2026-03-20"), "unpaid_leave -2000.00, extra_payday 2000.00"),
    // The line holds the 27th paycheck as it was paid.
    (
      span("2026-12-14", "2026-12-15"),
      "unpaid_leave -400.00, extra_payday 1600.00, year_end 400.00",
    ),
  )
  var timeline = employed(:biweekly)
  timeline.add_leave(leave)
  paychecks = paychecks_with_leave(leave)
  expect explained(timeline, paychecks, 2026) == lines
  expect Record.of("ann", Employee { timeline, payments: paychecks }, 2026).rate == 52_000
}

test "a 27th paycheck for a period of leave is unexplained, and isn't also an extra payday" {
  var timeline = employed(:biweekly)
  timeline.add_leave(span("2026-12-14", "2026-12-25"))
  expect explained(timeline, every_few_days(14, date("2025-12-15"), 28, 2000, 4), 2026)
    == "unpaid_leave -2000.00, year_end 2000.00, unmatched_pay 2000.00"
}

test "26 paychecks have no extra payday, even in a year that could hold 27" {
  leave = span("2026-03-09", "2026-03-20")
  var on_leave = employed(:biweekly)
  on_leave.add_leave(leave)
  paychecks = paychecks_with_leave(leave).filter(paid => paid.amount != 0)
  expect explained(on_leave, paychecks, 2026) == "unpaid_leave -2000.00, year_end 2000.00"
  expect explained(employed(:biweekly), paychecks, 2026) == "year_end 2000.00, missing_pay -2000.00"
}

test "an extra payday is the paycheck itself, at part-time hours or after a raise" {
  paychecks = every_few_days(14, date("2025-12-15"), 28, 1000, 4)
  expect explained(employed(:biweekly, 20), paychecks, 2026)
    == "contract_hours -26000.00, extra_payday 1000.00"

  raised = paychecks[..14] + paychecks[14..].map(paid => Payment { ..paid, amount: 1100 })
  expect explained(employed(:biweekly), raised, 2026).starts_with("extra_payday 1100.00, ")
}

test "a 13th monthly paycheck, brought forward from New Year's Day, is an extra payday" {
  in_arrears = every_month("2025-12-01", 25, 4000).map(paid => {
    payday = fixtures.after(paid.paid_on, 1)
    Payment { ..paid, paid_on: if payday == date("2027-01-01") { paid.paid_on } else { payday } }
  })

  expect explained(employed(:monthly), in_arrears, 2026) == "extra_payday 4000.00"
  expect explained(employed(:monthly), in_arrears, 2027) == "year_end -4000.00"
}

test "months that don't start on the 1st give one rate, and need no adjustment" {
  (basis, start_days, rate) = each(
    (Basis.monthly, copy [21][..], 24_000),
    (Basis.monthly, copy [31][..], 24_000),
    (Basis.semimonthly, copy [10, 25][..], 48_000),
  )
  starts = date("2023-11-01")
    .year_month()
    .through(date("2027-02-01").year_month())
    .flat_map(
      month => start_days.map(day => month.first_day().with_day(min(day, month.last_day().day)))
    )
  var timeline = employed(basis), paychecks = List<Payment>()
  for at in 1..starts.size {
    period = Span { first: starts[at - 1], last: fixtures.after(starts[at], -1) }
    paychecks.push(Payment { paid_on: period.last, kind: :regular, amount: 2000, period })
  }

  pay_periods.measure_by_payroll(edit timeline, paychecks.filter_map(paid => paid.period))
  employee = Employee { timeline, payments: paychecks }
  for year in 2024..=2026 {
    expect Record.of("ann", employee, year).rate == Money(rate)
    expect explained(timeline, paychecks, year) == ""
  }
}

test "a partial year, part-time hours and leave each have a line" {
  var timeline = timeline_of([contract(span("2026-07-01", "2030-12-31"), :monthly, 30)])
  timeline.add_leave(span("2026-12-01", "2026-12-31"))
  expect explained(timeline, every_month("2026-07-01", 5, 3000), 2026)
    == "partial_year -24000.00, contract_hours -6000.00, unpaid_leave -3000.00"
}

test "changing from weekly to monthly pay isn't a partial year" {
  // These 129 working days and six months come to less than a standard year.
  timeline = timeline_of([
    contract(span("2026-01-01", "2026-06-30"), :weekly),
    contract(span("2026-07-01", "2026-12-31"), :monthly),
  ])
  paid = [payment("2026-06-30", :regular, 30_960, "2026-01-01", "2026-06-30")]
    + every_month("2026-07-01", 6, 5200)
  expect explained(timeline, paid, 2026) == "year_end -240.00"
}

test "back pay and a bonus move from the year that paid them to the year that earned them" {
  paid = every_month("2025-01-01", 24, 4000) + [
    payment("2026-03-31", :back_pay, 600, "2025-07-01", "2025-12-31"),
    payment("2026-03-31", :bonus, 900, "2025-01-01", "2025-12-31"),
  ]
  expect explained(employed(:monthly), paid, 2025)
    == "late_back_pay -600.00, bonus 900.00, late_extras -900.00"
  expect explained(employed(:monthly), paid, 2026) == "late_back_pay 600.00, late_extras 900.00"
}

test "a missing paycheck and an undated payment are unexplained, and don't cancel out" {
  undated = Payment { paid_on: date("2026-05-05"), kind: :back_pay, amount: 4000, period: none }
  expect explained(employed(:monthly), every_month("2026-01-01", 11, 4000) + [undated], 2026)
    == "unmatched_pay 4000.00, missing_pay -4000.00"
}

test "back pay can stand in for a missing paycheck" {
  late = payment("2027-01-15", :back_pay, 4000, "2026-12-01", "2026-12-31")
  expect explained(employed(:monthly), every_month("2026-01-01", 11, 4000) + [late], 2026)
    == "late_back_pay -4000.00"
}

test "a correction of hours counts in the years that earned it, if any did" {
  var timeline = employed(:hourly)
  timeline.add_leave(span("2026-01-05", "2026-01-09"))
  paid = every_few_days(7, date("2025-12-29"), 1, 1000)

  // Three of the five working days are in 2025.
  late = payment("2027-03-01", :back_pay, 100, "2025-12-29", "2026-01-04")
  for_leave = payment("2027-03-01", :back_pay, 7, "2026-01-05", "2026-01-09")
  all = paid + [late, for_leave].map(listed => Payment { ..listed, corrects_hours: true })
  expect explained(timeline, all, 2025)
    == "paid_hours 60.00, year_end -400.00, late_back_pay -60.00, missing_pay -51600.00"
  expect explained(timeline, all, 2026)
    == "unpaid_leave -1000.00, paid_hours 40.00, year_end 800.00, late_back_pay -40.00, missing_pay -50800.00"
  expect explained(timeline, all, 2027) == "late_back_pay 100.00, unmatched_pay 7.00"
}

test "overtime with no dates, or on a weekend, isn't unexplained" {
  paid = every_month("2026-01-01", 12, 4000) + [
    Payment { paid_on: date("2026-05-05"), kind: :overtime, amount: 100, period: none },
    payment("2026-05-29", :overtime, 200, "2026-05-09", "2026-05-10"),
  ]
  expect explained(employed(:monthly), paid, 2026) == "overtime 300.00"
}

test "overtime for a weekend in December counts in that year, even if it's paid in January" {
  paid = every_month("2025-01-01", 24, 4000)
    + [payment("2026-01-30", :overtime, 300, "2025-12-27", "2025-12-28")]
  expect explained(employed(:monthly), paid, 2025) == "overtime 300.00, late_extras -300.00"
  expect explained(employed(:monthly), paid, 2026) == "late_extras 300.00"
}

// A paycheck, and the reversal that cancels it.
fn cancelled(paycheck: Payment, reversed_on: Str) -> List<Payment> {
  gone = Payment { ..paycheck, is_cancelled: true }
  [gone, Payment { ..gone, paid_on: date(reversed_on), amount: -gone.amount }]
}

test "cancelled rows are on no line, and don't fill a year or count as paydays" {
  pair = cancelled(payment("2026-03-27", :regular, 5500, "2026-03-01", "2026-03-31"), "2026-04-02")
  paid = every_month("2026-01-01", 12, 5000) + pair
  expect explained(employed(:monthly), paid, 2026) == ""

  employee = Employee { timeline: employed(:monthly), payments: paid }
  record = Record.of("ann", employee, 2026)
  expect record.rate == 60_000 and record.paydays() == 12
}

test "a paycheck that's reversed in the next year is pay that crosses New Year" {
  pair = cancelled(payment("2026-12-28", :regular, 5500, "2026-12-01", "2026-12-31"), "2027-01-04")
  paid = every_month("2026-01-01", 24, 5000) + pair
  expect explained(employed(:monthly), paid, 2026) == "year_end 5500.00"
  expect explained(employed(:monthly), paid, 2027) == "year_end -5500.00"
}
