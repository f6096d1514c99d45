// Compares what an employee was paid with what their work is worth at the agreed pay.
import time { Year }
import ./calendar { Span }
import ./payments { Earning, Money, is_within, nearest }
import ./rates
import ./salaries { History, Value }
import ./timeline { Timeline, full_time_year }

part proofs/agreed

// The paycheck's work at each day's agreed pay, to the nearest cent.
pub fn amount_for(paycheck: Earning, history: History, timeline: Timeline) -> Money {
  claim result.units == agreed_cents(paycheck, history, timeline)

  value = history.value_of(paycheck.kind, paycheck.period, timeline)
  rounded = to_money(value)

  // A load such as 20/35 is rounded down, which leaves half a cent just short of a half, by under a
  // 100th of a cent for a year at the highest pay. It still has to round to even.
  short_by = full_time_year * rounded.units + full_time_year / 2 - value
  is_half_above_odd = rounded.units % 2 != 0
    and short_by < full_time_year / 100
    and short_by < history.value_of_rounding(paycheck.period, timeline)
  if is_half_above_odd { rounded + 0.01 } else { rounded }
}

// One year's base pay, set against the agreed pay.
pub data Comparison {
  worked: Money,  // The year's work at each day's agreed pay.
  over_agreed: Money,
  // What sharing paychecks by work gives the year, beyond its own days' agreed pay.
  shifted: Money,
  missing_pay: Money,  // This is below 0 if pay is missing.
}

pub fn compare(
  earnings: [Earning],
  history: History,
  timeline: Timeline,
  year: Year,
) -> Comparison {
  claim result.worked.units == nearest(year_value(history, timeline, year), full_time_year)
  claim result.over_agreed.units == over_cents(earnings, history, timeline, year)
  claim result.shifted.units == shifted_cents(earnings, history, timeline, year)
  claim result.missing_pay.units == -missing_at_agreed_pay(earnings, history, timeline, year)

  whole_year = Span.of_year(year)
  regular = rates.regular_paychecks_in(whole_year, earnings)
  var paid_for: Value = 0, over_agreed: Money = 0, shifted: Money = 0, for_unpaid_work: Money = 0
  for at, earning in earnings {
    invariant paid_for == earnings[..at].sum(done => paid_value(done, history, timeline, year))
    invariant over_agreed.units
      == earnings[..at].sum(done => over_part(done, earnings, history, timeline, year))
    invariant for_unpaid_work.units
      == earnings[..at].sum(done => gap_part(done, earnings, timeline, year))

    proof other_years_are_left_alone(earning, earnings, history, timeline, year)
    if not earning.counts_toward_rate() { continue }
    span = earning.period.overlap(whole_year) else continue
    if earning.kind.is_paycheck {
      paid_for += history.value_of(earning.kind, span, timeline)
      over_agreed += difference(earning, history, timeline, year)
      shifted += shift_into(span, earning, history, timeline)
    } else {
      top_up = top_up(earning, regular, timeline, year)
      over_agreed += top_up
      for_unpaid_work += earning.share_in(year, timeline) - top_up
    }
  }

  worked = history.value_of(:regular, whole_year, timeline)
    + history.value_of(:thirteenth, whole_year, timeline)
  Comparison {
    worked: to_money(worked),
    over_agreed,
    shifted,
    missing_pay: for_unpaid_work - to_money(worked - paid_for),
  }
}

// The year's share of what the paycheck paid beyond its agreed amount.
fn difference(paycheck: Earning, history: History, timeline: Timeline, year: Year) -> Money {
  claim result.units == difference_in(year, paycheck, history, timeline)

  amount = paycheck.amount - amount_for(paycheck, history, timeline)
  Earning { ..paycheck, amount }.share_in(year, timeline)
}

// A paycheck is shared by work, which gives a part of its period more or less than the agreed pay
// for those days if that changes within it.
fn shift_into(part: Span, paycheck: Earning, history: History, timeline: Timeline) -> Money {
  claim result.units == shift_cents(part, paycheck, history, timeline)

  by_work = history.value_of(paycheck.kind, paycheck.period, timeline)
      .mul_div(paycheck.kind.work_in(part, timeline), paycheck.work, :half_even)
    else panic("a part of the value is no larger than the value")
  prove by_work == nearest(
    history.value(paycheck.kind.portion(), paycheck.period, timeline)
      * timeline.work_in(part, paycheck.kind.portion()),
    paycheck.work,
  )
  to_money(by_work) - to_money(history.value_of(paycheck.kind, part, timeline))
}

// The part of the year's share of back pay that's for work with one of these regular paychecks.
fn top_up(back_pay: Earning, regular: [Earning], timeline: Timeline, year: Year) -> Money {
  claim if back_pay.period.overlap(Span.of_year(year)) is some(span) {
    paid = regular.sum(paycheck => paycheck.work_within(span, timeline))
    result.units == top_up_for(back_pay, span, paid, timeline, year)
  }

  span = back_pay.period.overlap(Span.of_year(year)) else return 0
  paid = rates.work_paid_by(regular, span, timeline)

  // Valuing the unpaid work could leave a cent of rounding here.
  if paid == 0 { return 0 }
  unpaid = back_pay.kind.work_in(span, timeline) - paid
  back_pay.share_in(year, timeline) - rates.value_of(unpaid, back_pay.annual_cents())
}

fn to_money(value: Value) -> Money {
  claim result.units == nearest(value, full_time_year)

  Money.units(Int(value.div_round(full_time_year, :half_even) else never))
}
