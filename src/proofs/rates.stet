// A year's rate, in exact arithmetic.
part of rates

// The work in the span that paychecks are for.
pub spec fn paid_work(earnings: [Earning], timeline: Timeline, span: Span) -> Int {
  earnings.sum(earning => if earning.kind.is_paycheck {
    earning.work_within(span, timeline)
  } else {
    0
  })
}

// The same, for regular paychecks alone.
pub spec fn regular_work(earnings: [Earning], timeline: Timeline, span: Span) -> Int {
  earnings.sum(earning => if earning.kind is :regular {
    earning.work_within(span, timeline)
  } else {
    0
  })
}

// The work for which an earning counts toward the year's rate. For back pay, that's the work in its
// period and the year that has a regular paycheck, or none if it corrects hours.
pub spec fn counted_work(
  earning: Earning,
  earnings: [Earning],
  timeline: Timeline,
  year: Year,
) -> Int {
  opaque

  span = earning.period.overlap(Span.of_year(year)) else return 0
  match earning.kind {
    :regular | :thirteenth => earning.work_within(Span.of_year(year), timeline)
    :back_pay => if earning.corrects_hours { 0 } else { regular_work(earnings, timeline, span) }
    :overtime | :bonus => 0
  }
}

pub spec fn weighted_pay(earnings: [Earning], timeline: Timeline, year: Year) -> Int {
  earnings.sum(earning => earning.annual() * counted_work(earning, earnings, timeline, year))
}

pub spec fn is_rate_of(rate: Money?, earnings: [Earning], timeline: Timeline, year: Year) -> Bool {
  work = paid_work(earnings, timeline, Span.of_year(year))
  if rate is some(known) {
    work > 0 and known.units == nearest(weighted_pay(earnings, timeline, year), work)
  } else {
    work == 0
  }
}

// No earning counts for more work than the year's paychecks are for.
pub proof fn counted_work_is_paid(
  earning: Earning,
  earnings: [Earning],
  timeline: Timeline,
  year: Year,
) {
  spec counted = counted_work(earning, earnings, timeline, year)
  claim counted >= 0
  claim if not earning.kind.is_paycheck or earnings.has(earning) {
    counted <= paid_work(earnings, timeline, Span.of_year(year))
  }

  spec whole_year = Span.of_year(year)
  less_time_has_less_work(earning, timeline, whole_year, whole_year)
  spec span = earning.period.overlap(whole_year) else whole_year
  prove every other in earnings {
    0 <= other.work_within(span, timeline) <= other.work_within(whole_year, timeline)
  } by {
    less_time_has_less_work(other, timeline, span, whole_year)
  }
}

// What the work is worth at an annual rate, in cents.
pub spec fn worth(work: Int, annual_cents: Int) -> Int {
  nearest(annual_cents * work, full_time_year)
}

pub spec fn work_with_no_paycheck(earnings: [Earning], timeline: Timeline, span: Span) -> Int {
  timeline.work_in(span, :all) - paid_work(earnings, timeline, span)
}

// If the earning is back pay, the cents of it that are for the year's work with no paycheck.
// A correction of hours is only for work that has one.
pub spec fn back_pay_in_gaps(
  earning: Earning,
  earnings: [Earning],
  timeline: Timeline,
  year: Year,
) -> Int {
  opaque

  if earning.kind is not :back_pay or earning.corrects_hours { return 0 }
  span = earning.period.overlap(Span.of_year(year)) else return 0
  worth(timeline.work_in(span, :regular) - regular_work(earnings, timeline, span), earning.annual())
}
