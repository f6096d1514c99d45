// The rules in NOTES.md that are about a record's rate.
part of records

pub spec fn earning_in(payment: Payment, timeline: Timeline, year: Year) -> Earning? {
  opaque

  period = try payment.period
  if period.first.year <= year <= period.last.year { payment.exact_earning(timeline) } else { none }
}

pub spec fn Record.has_same_time_as(self, other: Record) -> Bool {
  @year == other.year and identical(@employee.timeline, other.employee.timeline)
}

// What `f` gives for the payment's earning, or 0 if it has none in the year.
pub spec fn if_earned(
  payment: Payment,
  timeline: Timeline,
  year: Year,
  f: fn(Earning) -> Int,
) -> Int {
  if earning_in(payment, timeline, year) is some(earning) { f(earning) } else { 0 }
}

pub proof fn sum_of_earnings(
  payments: [Payment],
  timeline: Timeline,
  year: Year,
  f: fn(Earning) -> Int,
) {
  claim payments.filter_map(payment => earning_in(payment, timeline, year)).sum(f)
    == payments.sum(payment => if_earned(payment, timeline, year, f))

  if payments.size > 0 {
    sum_of_earnings(payments[..payments.size - 1], timeline, year, f)
  }
}

pub spec fn undated(payment: Payment) -> Payment {
  Payment { ..payment, paid_on: time.Date { year: 0, month: 1, day: 1 } }
}

// Rule 1. Two records have the same rate if their payments differ only in when they were made, and
// in their order.
pub proof fn pay_dates_are_ignored(a: Record, b: Record) {
  require a.has_same_time_as(b)
  require is_permutation(a.employee.payments.map(undated), b.employee.payments.map(undated))
  claim a.rate == b.rate

  spec timeline = a.employee.timeline
  prove every span: Span {
    rates.paid_work(a.earnings, timeline, span) == rates.paid_work(b.earnings, timeline, span)
  } by {
    same_sums(a, b, earning => if earning.kind.is_paycheck {
      earning.work_within(span, timeline)
    } else {
      0
    })
  }

  prove every earning: Earning {
    rates.counted_work(earning, a.earnings, timeline, a.year)
      == rates.counted_work(earning, b.earnings, timeline, a.year)
  }

  same_sums(
    a,
    b,
    earning => earning.annual() * rates.counted_work(earning, a.earnings, timeline, a.year),
  )
  prove rates.weighted_pay(a.earnings, timeline, a.year)
    == rates.weighted_pay(b.earnings, timeline, a.year)
}

proof fn same_sums(a: Record, b: Record, f: fn(Earning) -> Int) {
  require a.has_same_time_as(b)
  require is_permutation(a.employee.payments.map(undated), b.employee.payments.map(undated))
  claim a.earnings.sum(f) == b.earnings.sum(f)

  spec (timeline, year) = (a.employee.timeline, a.year)
  sum_of_earnings(a.employee.payments, timeline, year, f)
  sum_of_earnings(b.employee.payments, timeline, year, f)
  sum_of_undated(a.employee.payments, timeline, year, f)
  sum_of_undated(b.employee.payments, timeline, year, f)
  permutation_sum(
    a.employee.payments.map(undated),
    b.employee.payments.map(undated),
    payment => if_earned(payment, timeline, year, f),
  )
}

proof fn sum_of_undated(
  payments: [Payment],
  timeline: Timeline,
  year: Year,
  f: fn(Earning) -> Int,
) {
  claim payments.map(undated).sum(payment => if_earned(payment, timeline, year, f))
    == payments.sum(payment => if_earned(payment, timeline, year, f))

  prove every payment in payments {
    earning_in(undated(payment), timeline, year) == earning_in(payment, timeline, year)
  }
}
