import ./fixtures {
  contract, date, employed, every_few_days, every_month, payment, salary, span, timeline_of,
}
import ./payments { Payment }
import ./salaries { Salary }
import ./timeline { Hours }

fn compared(salaries: [Salary], paid: [Payment], timeline: Timeline, year: Year) -> Comparison {
  earnings = paid.filter_map(listed => listed.earning(timeline))
  compare(earnings, History.of(salaries, timeline.contracts()), timeline, year)
}

fn agreed_amount(salaries: [Salary], paycheck: Payment, timeline: Timeline) -> Money {
  earning = paycheck.earning(timeline) else panic("the paycheck has work")
  amount_for(earning, History.of(salaries, timeline.contracts()), timeline)
}

const new_year_raise = [salary("2020-01-01", 52_000), salary("2026-01-01", 57_200)]

// Three of its ten working days are in 2025.
fn across_new_year(amount: Money) -> Payment {
  payment("2026-01-15", :regular, amount, "2025-12-29", "2026-01-11")
}

test "a paycheck's agreed amount goes by each day's pay, and the first salary covers earlier days" {
  expect agreed_amount(new_year_raise, across_new_year(1), employed(:biweekly)) == 2140
  expect agreed_amount(new_year_raise[1..], across_new_year(1), employed(:biweekly)) == 2200
}

type Wage = Int where 1 <= it <= 1_000_000
type PaidHours = Int where 1 <= it <= 16_800

fn for_hours(wage: Money, hours: Hours, office_week: Hours) -> Money {
  period = span("2026-03-02", "2026-03-15")
  var timeline = timeline_of([contract(period, :hourly, 20, office_week)])
  timeline.set_hours(period, hours)
  paycheck = Payment { paid_on: period.last, kind: :regular, amount: 1, period }
  agreed_amount([salary("2026-01-01", wage, :hour)], paycheck, timeline)
}

test "half a cent rounds to even, whatever part of the office's week the hours are" {
  week: Hours = each(35, 37.5, 39, 40)
  expect for_hours(25.01, 37.5, week) == 937.88
  expect for_hours(25.03, 37.5, week) == 938.62
  expect for_hours(6132.90, 0.15, week) == 919.94
}

test "hourly pay's agreed amount is the wage times the hours" (wage: Wage, hours: PaidHours) {
  expect for_hours(Money.units(wage), Hours.units(hours), each(35, 37.5, 39))
    == Money.units(wage).mul_div(hours, 100, :half_even)
}

test "a raise within a paycheck shifts pay across New Year, and isn't above or below agreed" {
  (year, shifted) = each((2025, 42), (2026, -42))
  comparison = compared(new_year_raise, [across_new_year(2140)], employed(:biweekly), year)
  expect comparison.over_agreed == 0 and comparison.shifted == Money(shifted)
}

test "a 1 January raise that's paid late leaves opposite amounts, unless each year has a row" {
  late = payment("2026-02-12", :back_pay, 140, "2026-01-01", "2026-01-11")
  one_row = [across_new_year(2000), late]
  two_rows = [
    payment("2026-01-15", :regular, 600, "2025-12-29", "2025-12-31"),
    payment("2026-01-15", :regular, 1400, "2026-01-01", "2026-01-11"),
    late,
  ]
  (year, left) = each((2025, -42), (2026, 42))
  expect compared(new_year_raise, one_row, employed(:biweekly), year).over_agreed == Money(left)
  expect compared(new_year_raise, two_rows, employed(:biweekly), year).over_agreed == 0
}

test "back pay is over agreed where there's a paycheck, and otherwise reduces the missing pay" {
  salaries = [salary("2020-01-01", 48_000), salary("2026-11-01", 54_000)]
  late = payment("2027-01-15", :back_pay, 1000, "2026-11-01", "2026-12-31")
  paid = every_month("2026-01-01", 11, 4000)
  expect compared(salaries, paid, employed(:monthly), 2026)
    == Comparison { worked: 49_000, over_agreed: -500, shifted: 0, missing_pay: -4500 }
  expect compared(salaries, paid + [late], employed(:monthly), 2026)
    == Comparison { worked: 49_000, over_agreed: 0, shifted: 0, missing_pay: -4000 }
}

test "no cent of back pay for work with no paycheck is over agreed" (cents: i32, days: u16) {
  period = Span { first: date("2025-12-01"), last: fixtures.after(date("2026-01-01"), days) }
  late = Payment { paid_on: period.last, kind: :back_pay, amount: Money.units(cents), period }
  expect compared(new_year_raise, [late], employed(:weekly), each(2025, 2026)).over_agreed == 0
}
