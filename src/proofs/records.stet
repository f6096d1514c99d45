// The rules in NOTES.md that are about a record's rate.
part of records

pub spec fn earning_in(payment: Payment, timeline: Timeline, year: Year) -> Earning? {
  opaque

  period = try payment.period
  if period.first.year <= year <= period.last.year { payment.exact_earning(timeline) } else { none }
}

// Whether both rates come from paychecks, for the same year and working time.
pub spec fn Record.has_same_time_as(self, other: Record) -> Bool {
  @year == other.year
    and identical(@employee.timeline, other.employee.timeline)
    and not @is_on_agreed_pay()
    and not other.is_on_agreed_pay()
}

// Rule 9. With one salary history, a year has one rate, whatever the payments, leave and hours are.
pub proof fn no_payment_changes_an_agreed_rate(a: Record, b: Record) {
  require a.is_on_agreed_pay() and identical(a.employee.agreed_pay, b.employee.agreed_pay)
  require a.year == b.year
  claim a.rate == b.rate
}

// The payments that are neither cancelled nor reversals.
spec fn standing(payments: [Payment]) -> [Payment] {
  payments.filter(payment => not payment.is_cancelled and not payment.is_negative_paycheck())
}

// Whether they're the same but for any reversals and cancelled rows, with or without agreed pay.
pub spec fn Record.is_same_but_for_reversals(self, other: Record) -> Bool {
  @year == other.year
    and identical(@employee.timeline, other.employee.timeline)
    and identical(@employee.agreed_pay, other.employee.agreed_pay)
    and standing(@employee.payments) == standing(other.employee.payments)
}

// Rule 11. Reversals, and any paychecks that they cancel, earn nothing and change no rate.
pub proof fn reversals_change_no_rate(before: Record, after: Record) {
  require after.is_same_but_for_reversals(before)
  claim after.earnings == before.earnings and after.rate == before.rate

  only_standing_payments_earn(before.employee.payments, after.employee.timeline, after.year)
  only_standing_payments_earn(after.employee.payments, after.employee.timeline, after.year)
}

proof fn only_standing_payments_earn(payments: [Payment], timeline: Timeline, year: Year) {
  claim standing(payments).filter_map(payment => earning_in(payment, timeline, year))
    == payments.filter_map(payment => earning_in(payment, timeline, year))

  if payments.size > 0 {
    only_standing_payments_earn(payments[..payments.size - 1], timeline, year)
  }
}

// Rule 4. Only negative back pay can take a rate below zero.
pub proof fn paychecks_give_no_negative_rate(record: Record) {
  require not record.is_on_agreed_pay()
  require every payment in record.employee.payments {
    payment.kind is not :back_pay or payment.amount >= 0
  }

  claim if record.rate is some(rate) { rate >= 0 }

  less_work_is_no_pay_cut(record, 0)
}

// What `f` gives for the payment's earning, or 0 if it has none in the year.
pub spec fn if_earned(
  payment: Payment,
  timeline: Timeline,
  year: Year,
  f: fn(Earning) -> Int,
) -> Int {
  if earning_in(payment, timeline, year) is some(earning) { f(earning) } else { 0 }
}

pub proof fn sum_of_earnings(
  payments: [Payment],
  timeline: Timeline,
  year: Year,
  f: fn(Earning) -> Int,
) {
  claim payments.filter_map(payment => earning_in(payment, timeline, year)).sum(f)
    == payments.sum(payment => if_earned(payment, timeline, year, f))

  if payments.size > 0 {
    sum_of_earnings(payments[..payments.size - 1], timeline, year, f)
  }
}

pub spec fn undated(payment: Payment) -> Payment {
  Payment { ..payment, paid_on: time.Date { year: 0, month: 1, day: 1 } }
}

// Rule 1. Two records have the same rate if their payments differ only in when they were made, and
// in their order.
pub proof fn pay_dates_are_ignored(a: Record, b: Record) {
  require a.has_same_time_as(b)
  require is_permutation(a.employee.payments.map(undated), b.employee.payments.map(undated))
  claim a.rate == b.rate

  spec timeline = a.employee.timeline
  prove every span: Span {
    rates.paid_work(a.earnings, timeline, span) == rates.paid_work(b.earnings, timeline, span)
  } by {
    same_sums(a, b, earning => if earning.kind.is_paycheck {
      earning.work_within(span, timeline)
    } else {
      0
    })
  }

  prove every span: Span {
    rates.regular_work(a.earnings, timeline, span) == rates.regular_work(b.earnings, timeline, span)
  } by {
    same_sums(a, b, each => if each.kind is :regular {
      each.work_within(span, timeline)
    } else {
      0
    })
  }

  prove every earning: Earning {
    rates.counted_work(earning, a.earnings, timeline, a.year)
      == rates.counted_work(earning, b.earnings, timeline, a.year)
  }

  same_sums(
    a,
    b,
    earning => earning.annual() * rates.counted_work(earning, a.earnings, timeline, a.year),
  )
  prove rates.weighted_pay(a.earnings, timeline, a.year)
    == rates.weighted_pay(b.earnings, timeline, a.year)
}

proof fn same_sums(a: Record, b: Record, f: fn(Earning) -> Int) {
  require a.has_same_time_as(b)
  require is_permutation(a.employee.payments.map(undated), b.employee.payments.map(undated))
  claim a.earnings.sum(f) == b.earnings.sum(f)

  spec (timeline, year) = (a.employee.timeline, a.year)
  sum_of_earnings(a.employee.payments, timeline, year, f)
  sum_of_earnings(b.employee.payments, timeline, year, f)
  sum_of_undated(a.employee.payments, timeline, year, f)
  sum_of_undated(b.employee.payments, timeline, year, f)
  permutation_sum(
    a.employee.payments.map(undated),
    b.employee.payments.map(undated),
    payment => if_earned(payment, timeline, year, f),
  )
}

proof fn sum_of_undated(
  payments: [Payment],
  timeline: Timeline,
  year: Year,
  f: fn(Earning) -> Int,
) {
  claim payments.map(undated).sum(payment => if_earned(payment, timeline, year, f))
    == payments.sum(payment => if_earned(payment, timeline, year, f))

  prove every payment in payments {
    earning_in(undated(payment), timeline, year) == earning_in(payment, timeline, year)
  }
}

// The year's work that has a paycheck on record.
pub spec fn Record.paid_work(self) -> Int {
  rates.paid_work(@earnings, @employee.timeline, Span.of_year(@year))
}

pub spec fn Record.counted_work(self, earning: Earning) -> Int {
  rates.counted_work(earning, @earnings, @employee.timeline, @year)
}

pub spec fn Record.weighted_pay(self) -> Int {
  rates.weighted_pay(@earnings, @employee.timeline, @year)
}

// Whether it's `before` with one more payment, which is at this position.
pub spec fn Record.adds_to(self, before: Record, at: Int) -> Bool {
  @has_same_time_as(before)
    and 0 <= at < @employee.payments.size
    and @employee.payments.without(at) == before.employee.payments
}

// Rule 2. Whenever it was paid, back pay changes the rate of no year outside of its period.
pub proof fn back_pay_leaves_other_years_alone(before: Record, after: Record, at: Int) {
  require after.adds_to(before, at)

  spec added = after.employee.payments[at]
  claim if added.kind is :back_pay
      and added.period is some(period)
      and not period.touches(after.year) {
    after.rate == before.rate
  }

  one_more_payment(before, after, at)
}

// Rule 2. Back pay never lowers a rate, and taking pay back never raises one.
pub proof fn back_pay_never_lowers_a_rate(before: Record, after: Record, at: Int) {
  require after.adds_to(before, at) and after.employee.payments[at].kind is :back_pay

  spec added = after.employee.payments[at]
  claim (after.rate is none) == (before.rate is none)
  claim if (before.rate, after.rate) is (some(was), some(now)) {
    (added.amount < 0 or now >= was) and (added.amount > 0 or now <= was)
  }

  one_more_payment(before, after, at)
  if earning_in(added, before.employee.timeline, before.year) is some(earning) {
    rates.counted_work_is_paid(earning, before.earnings, before.employee.timeline, before.year)
  }

  payments.nearest_keeps_order(before.weighted_pay(), after.weighted_pay(), before.paid_work())
  payments.nearest_keeps_order(after.weighted_pay(), before.weighted_pay(), before.paid_work())
}

// Rule 2. Take the part of some back pay that's for the year's work with a paycheck, and scale it
// up to a full-time year. The rate goes up by that, to within one and a half cents. No part of
// a correction of hours counts.
pub proof fn back_pay_raises_its_own_year(
  before: Record,
  after: Record,
  at: Int,
  earning: Earning,
) {
  require after.adds_to(before, at) and earning.kind is :back_pay
  require after.employee.payments[at].exact_earning(after.employee.timeline) == earning

  spec divisor = earning.work * before.paid_work()
  claim if (before.rate, after.rate) is (some(was), some(now)) {
    is_within(
      2 * (now.units - was.units) * divisor,
      2 * earning.amount.units * before.counted_work(earning) * full_time_year,
      3 * divisor,
    )
  }

  one_more_payment(before, after, at)
  rates.counted_work_is_paid(earning, before.earnings, before.employee.timeline, before.year)
  spec counted = before.counted_work(earning)
  if (before.rate, after.rate) is (some(was), some(now)) {
    raise_is_near(now.units - was.units, earning, counted, before.paid_work())
  }
}

proof fn raise_is_near(raise: Int, earning: Earning, counted: Int, paid: Int) {
  require 0 <= counted <= paid and is_within(raise * paid, earning.annual() * counted, paid)

  spec exact = earning.amount.units * full_time_year
  claim is_within(2 * raise * (earning.work * paid), 2 * exact * counted, 3 * (earning.work * paid))

  payments.scaling_keeps_within(raise * paid, earning.annual() * counted, paid, earning.work)
}

// Rule 4. A payment that can't be matched to work changes no rate, and nor does overtime or a
// bonus.
pub proof fn only_matched_base_pay_counts(before: Record, after: Record, at: Int) {
  require after.adds_to(before, at)

  spec added = after.employee.payments[at]
  claim if added.work(after.employee.timeline) == 0 or not added.kind.is_base {
    after.rate == before.rate
  }

  one_more_payment(before, after, at)
}

// Rule 8. Back pay that corrects hours changes no year's rate, whatever its amount and pay date.
pub proof fn correcting_hours_changes_no_rate(before: Record, after: Record, at: Int) {
  require after.adds_to(before, at) and after.employee.payments[at].corrects_hours
  claim after.rate == before.rate

  one_more_payment(before, after, at)
}

// Rule 5. If each paycheck pays at least a salary's worth of its work, and no pay is taken back,
// the rate is at least that salary, whatever the contracts, hours and leave are.
pub proof fn less_work_is_no_pay_cut(record: Record, salary: Int) {
  require not record.is_on_agreed_pay()
  require every earning in record.earnings {
    (not earning.kind.is_paycheck or earning.amount.units * full_time_year >= salary * earning.work)
      and (earning.kind is not :back_pay or earning.amount >= 0)
  }

  claim if record.rate is some(rate) { rate.units >= salary }

  prove every earning in record.earnings {
    earning.annual() * record.counted_work(earning) >= salary * record.paid_by(earning)
  } by {
    rates.counted_work_is_paid(earning, record.earnings, record.employee.timeline, record.year)
    prove if earning.kind.is_paycheck {
      earning.annual() >= salary and record.counted_work(earning) == record.paid_by(earning)
    }
  }

  salary_for_paid_work(record, salary)
  sum_le(
    record.earnings,
    earning => salary * record.paid_by(earning),
    earning => earning.annual() * record.counted_work(earning),
  )
  prove record.weighted_pay() >= salary * record.paid_work()
}

// Rules 1 and 5. If each paycheck pays one salary's worth of its work, rounded to a cent, the rate
// is that salary. It's off by at most those half cents, scaled up to a full-time year, and one
// cent.
pub proof fn one_salary_gives_one_rate(record: Record, salary: Int) {
  require not record.is_on_agreed_pay()
  require every earning in record.earnings {
    earning.kind is not :back_pay and (not earning.kind.is_paycheck or earning.pays(salary))
  }

  spec paychecks = record.earnings.count(earning => earning.kind.is_paycheck)
  spec work = record.paid_work()
  claim if record.rate is some(rate) {
    is_within(2 * rate.units * work, 2 * salary * work, paychecks * full_time_year + 2 * work)
  }

  earnings_are_on_the_timeline(record)
  prove every earning in record.earnings {
    is_within(
      2 * (earning.annual() * record.counted_work(earning)),
      2 * (salary * record.paid_by(earning)),
      (if earning.kind.is_paycheck { full_time_year } else { 0 }) + record.paid_by(earning),
    )
  } by {
    if earning.kind.is_paycheck {
      prove record.counted_work(earning) == record.paid_by(earning)
      payments.salary_is_near(earning, record.employee.timeline, Span.of_year(record.year), salary)
    } else {
      prove record.counted_work(earning) == 0
    }
  }

  salary_for_paid_work(record, salary)
  sum_for_each_paycheck(record.earnings)
  payments.sum_is_within(
    record.earnings,
    earning => 2 * (earning.annual() * record.counted_work(earning)),
    earning => 2 * (salary * record.paid_by(earning)),
    earning => (if earning.kind.is_paycheck { full_time_year } else { 0 })
      + record.paid_by(earning),
  )
  prove record.earnings.sum(earning => 2 * (earning.annual() * record.counted_work(earning)))
    == 2 * record.weighted_pay()
  prove record.earnings.sum(earning => 2 * (salary * record.paid_by(earning)))
    == 2 * (salary * work)
  prove record.earnings.sum(
    earning => (if earning.kind.is_paycheck { full_time_year } else { 0 }) + record.paid_by(earning)
  ) == paychecks * full_time_year + work
  prove is_within(2 * record.weighted_pay(), 2 * (salary * work), paychecks * full_time_year + work)
}

// If the earning is a paycheck, the year's work that it's for.
pub spec fn Record.paid_by(self, earning: Earning) -> Int {
  if earning.kind.is_paycheck {
    earning.work_within(Span.of_year(@year), @employee.timeline)
  } else {
    0
  }
}

proof fn sum_for_each_paycheck(earnings: [Earning]) {
  claim earnings.sum(earning => if earning.kind.is_paycheck { full_time_year } else { 0 })
    == earnings.count(earning => earning.kind.is_paycheck) * full_time_year
}

proof fn salary_for_paid_work(record: Record, salary: Int) {
  claim record.earnings.sum(earning => record.paid_by(earning)) == record.paid_work()
  claim record.earnings.sum(earning => salary * record.paid_by(earning))
    == salary * record.paid_work()
}

proof fn earnings_are_on_the_timeline(record: Record) {
  claim every earning in record.earnings { earning.is_on(record.employee.timeline) }
}

// Anything but a paycheck adds only its own term to the rate's formula.
proof fn one_more_payment(before: Record, after: Record, at: Int) {
  require after.adds_to(before, at)

  spec timeline = before.employee.timeline
  spec added = earning_in(after.employee.payments[at], timeline, before.year)
  spec is_paycheck = added is some(paycheck) and paycheck.kind.is_paycheck
  spec term = if added is some(earning) {
    earning.annual() * before.counted_work(earning)
  } else {
    0
  }

  claim is_paycheck or after.paid_work() == before.paid_work()
  claim is_paycheck or after.weighted_pay() == before.weighted_pay() + term

  if not is_paycheck {
    prove every span: Span {
      rates.paid_work(after.earnings, timeline, span)
        == rates.paid_work(before.earnings, timeline, span)
    } by {
      sum_with_one_more(before, after, at, each => if each.kind.is_paycheck {
        each.work_within(span, timeline)
      } else {
        0
      })
    }

    prove every span: Span {
      rates.regular_work(after.earnings, timeline, span)
        == rates.regular_work(before.earnings, timeline, span)
    } by {
      sum_with_one_more(before, after, at, each => if each.kind is :regular {
        each.work_within(span, timeline)
      } else {
        0
      })
    }

    prove every each: Earning { after.counted_work(each) == before.counted_work(each) }
    sum_same(
      after.earnings,
      each => each.annual() * after.counted_work(each),
      each => each.annual() * before.counted_work(each),
    )
    prove after.weighted_pay()
      == after.earnings.sum(each => each.annual() * before.counted_work(each))
    prove before.weighted_pay()
      == before.earnings.sum(each => each.annual() * before.counted_work(each))
    sum_with_one_more(before, after, at, each => each.annual() * before.counted_work(each))
  }
}

proof fn sum_with_one_more(before: Record, after: Record, at: Int, f: fn(Earning) -> Int) {
  require after.adds_to(before, at)
  claim after.earnings.sum(f)
    == before.earnings.sum(f)
      + if_earned(after.employee.payments[at], before.employee.timeline, before.year, f)

  spec (timeline, year) = (before.employee.timeline, before.year)
  sum_of_earnings(before.employee.payments, timeline, year, f)
  sum_of_earnings(after.employee.payments, timeline, year, f)
  sum_without(after.employee.payments, at, payment => if_earned(payment, timeline, year, f))
}
