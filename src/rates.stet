// Works out a year's equivalent annual rate: what a full-time standard year would have paid.
//
// The rate is the average of the paychecks' own annual rates, weighted by the work that each paid
// for in the year. Dividing the year's earnings by its work would be nearly the same, but rounding
// the paychecks that cross New Year to cents could then show as a raise of a few cents.
import time { Year }
import ./calendar { Span }
import ./payments { Earning, Money, is_within, less_time_has_less_work, nearest }
import ./timeline { Timeline, Work, full_time_year }

part proofs/rates

// Some work, and the annual rate that one payment gave for it.
data Part { annual_cents: i128, work: Work } where work > 0

// Returns none if no paycheck was for work in the year.
pub fn annual_rate(earnings: [Earning], timeline: Timeline, year: Year) -> Money? {
  // If the year's base pay is all paychecks at one rate, that's its rate, however many there are
  // and whatever was earned in other years.
  claim every steady: i128 {
    if result is some(rate) and earnings.all(earning => is_steady(earning, year, steady)) {
      rate.units == steady
    }
  }

  claim is_rate_of(result, earnings, timeline, year)

  whole_year = Span.of_year(year)
  paychecks = regular_paychecks_in(whole_year, earnings)
  var paid = List<Part>(), top_ups = List<Part>()
  for at, earning in earnings {
    invariant every steady: i128 {
      if earnings[..at].all(done => is_steady(done, year, steady)) {
        top_ups.is_empty() and paid.all(part => part.annual_cents == steady)
      }
    }

    invariant paid.sum(part => part.work) == paid_work(earnings[..at], timeline, whole_year)
    invariant paid.sum(part => part.annual_cents * part.work)
        + top_ups.sum(part => part.annual_cents * part.work)
      == earnings[..at].sum(done => done.annual() * counted_work(done, earnings, timeline, year))

    prove if not earning.counts_toward_rate() or earning.period.overlap(whole_year) is none {
      counted_work(earning, earnings, timeline, year) == 0
    }

    if not earning.counts_toward_rate() { continue }
    span = earning.period.overlap(whole_year) else continue
    if earning.kind.is_paycheck {
      work = earning.kind.work_in(span, timeline)
      prove work == counted_work(earning, earnings, timeline, year)
      if work > 0 {
        paid.push(Part { annual_cents: earning.annual_cents(), work })
      }
    } else {
      // Half a year's back pay mustn't be piled on the one week that has a paycheck on record.
      work = work_paid_by(paychecks, span, timeline)
      prove work == counted_work(earning, earnings, timeline, year)
      if work > 0 {
        top_ups.push(Part { annual_cents: earning.annual_cents(), work })
      }
    }
  }

  average(paid, top_ups)
}

spec fn is_steady(earning: Earning, year: Int, annual_cents: Int) -> Bool {
  if earning.kind.is_base and earning.period.first.year <= year <= earning.period.last.year {
    earning.kind.is_paycheck and earning.annual_cents() == annual_cents
  } else {
    true
  }
}

// A top-up adds to the pay for work that `paid` already counts.
fn average(paid: [Part], top_ups: [Part]) -> Money? {
  claim (result is none) == paid.is_empty()
  claim if result is some(rate) {
    rate.units == nearest(
      paid.sum(part => part.annual_cents * part.work)
        + top_ups.sum(part => part.annual_cents * part.work),
      paid.sum(part => part.work),
    )
  }

  claim if result is some(rate) and top_ups.is_empty() {
    if paid.all(part => part.annual_cents == paid[0].annual_cents) {
      rate.units == paid[0].annual_cents
    }
  }

  var pay: i128 = 0, work: Work = 0
  for at, part in paid {
    invariant if at > 0 and paid.all(each => each.annual_cents == paid[0].annual_cents) {
      pay == paid[0].annual_cents * work
    }

    invariant pay == paid[..at].sum(done => done.annual_cents * done.work)
    invariant work == paid[..at].sum(done => done.work)

    pay += part.annual_cents * part.work
    work += part.work
  }

  spec paid_pay = pay
  for at, part in top_ups {
    invariant pay == paid_pay + top_ups[..at].sum(done => done.annual_cents * done.work)

    pay += part.annual_cents * part.work
  }

  Money.units(Int(try pay.div_round(work, :half_even)))
}

// What the work is worth at an annual rate.
pub fn value_of(work: Work, annual_cents: i128) -> Money {
  claim result.units == worth(work, annual_cents)

  cents = annual_cents.mul_div(work, full_time_year, :half_even)
    else panic("amounts are checked as they're read")
  Money.units(Int(cents))
}

// The year's work that no paycheck on record pays for.
pub fn unpaid_work(earnings: [Earning], timeline: Timeline, year: Year) -> Work {
  claim result == work_with_no_paycheck(earnings, timeline, Span.of_year(year))

  whole_year = Span.of_year(year)
  paychecks = earnings.filter(earning => earning.kind.is_paycheck)
  timeline.worked(whole_year) - work_paid_by(paychecks, whole_year, timeline)
}

// The back pay for that unpaid work, which the rate leaves out.
pub fn back_pay_for_unpaid_work(earnings: [Earning], timeline: Timeline, year: Year) -> Money {
  claim result.units == earnings.sum(earning => back_pay_in_gaps(earning, earnings, timeline, year))

  whole_year = Span.of_year(year)
  paychecks = regular_paychecks_in(whole_year, earnings)
  var total: Money = 0
  for at, earning in earnings {
    invariant total.units
      == earnings[..at].sum(done => back_pay_in_gaps(done, earnings, timeline, year))

    if earning.kind is not :back_pay or earning.corrects_hours { continue }
    span = earning.period.overlap(whole_year) else continue
    unpaid = earning.kind.work_in(span, timeline) - work_paid_by(paychecks, span, timeline)
    total += value_of(unpaid, earning.annual_cents())
  }

  total
}

pub fn regular_paychecks_in(span: Span, earnings: [Earning]) -> List<Earning> {
  claim every timeline: Timeline {
    every inside: Span {
      if span.first <= inside.first and inside.last <= span.last {
        result.sum(paycheck => paycheck.work_within(inside, timeline))
          == regular_work(earnings, timeline, inside)
      }
    }
  }

  earnings.filter(earning => earning.kind is :regular and earning.period.overlap(span) is not none)
}

// No work is counted twice, since two paychecks of one kind can't be for the same day.
pub fn work_paid_by(paychecks: [Earning], span: Span, timeline: Timeline) -> Work {
  claim result == paychecks.sum(paycheck => paycheck.work_within(span, timeline))
  claim result >= 0

  var total: Work = 0
  for paycheck in paychecks {
    inside = paycheck.period.overlap(span) else continue
    total += paycheck.kind.work_in(inside, timeline)
  }

  total
}
