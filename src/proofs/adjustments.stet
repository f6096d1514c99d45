// What a bridge's lines hold, in exact arithmetic.
part of adjustments

// This says nothing of the lines that it doesn't name.
pub spec fn holds_its_amount(reason: Reason, amount: Money, record: Record, rate: Money) -> Bool {
  match reason {
    :unmatched_pay => amount.units == unmatched_cents(record)
    :late_back_pay => amount.units == late_back_pay_cents(record)
    else => is_right_for_rate(reason, amount.units, record, rate.units)
  }
}

// Rule 11. Reversals, and any paychecks that they cancel, change no missing pay and nothing over
// agreed.
pub proof fn reversals_change_nothing_missing_or_over_agreed(
  before: Record,
  after: Record,
  rate: Money,
  reason: Reason,
  was: Money,
  now: Money,
) {
  require after.is_same_but_for_reversals(before)
  require holds_its_amount(reason, was, before, rate) and holds_its_amount(reason, now, after, rate)
  claim if reason is :missing_pay | :over_agreed { now == was }

  // If the added rows are all cancelled, they change no unmatched pay either.
  spec uncancelled = after.employee.payments.filter(payment => not payment.is_cancelled)
  claim if reason.is_unexplained and uncancelled == before.employee.payments { now == was }

  records.reversals_change_no_rate(before, after)
}

// Whether a line whose amount depends on where the rate comes from has the right one.
spec fn is_right_for_rate(reason: Reason, cents: Int, record: Record, rate: Int) -> Bool {
  if record.employee.agreed_pay is some(history) {
    is_right_on_agreed_pay(reason, cents, record, history, rate)
  } else {
    is_right_on_paychecks(reason, cents, record, rate)
  }
}

spec fn is_right_on_paychecks(reason: Reason, cents: Int, record: Record, rate: Int) -> Bool {
  match reason {
    :pay_changes | :over_agreed => cents == 0
    :missing_pay => cents == -missing_at_rate(record, rate)
    :rounding => is_small_rounding(cents, record)
    else => true
  }
}

spec fn is_right_on_agreed_pay(
  reason: Reason,
  cents: Int,
  record: Record,
  history: History,
  rate: Int,
) -> Bool {
  (timeline, year) = (record.employee.timeline, record.year)
  match reason {
    :pay_changes => cents
      == payments.nearest(agreed.year_value(history, timeline, year), full_time_year)
        - rates.worth(timeline.work_in(Span.of_year(year), :all), rate)
    :over_agreed => cents == agreed.over_cents(record.earnings, history, timeline, year)
    :missing_pay => cents == -agreed.missing_at_agreed_pay(record.earnings, history, timeline, year)
    :rounding => is_within(cents, 0, 1 + record.earnings.sum(agreed.rounding_cents))
    else => true
  }
}

// The base pay that was paid in the year, isn't cancelled, and is for no work.
pub spec fn unmatched_cents(record: Record) -> Int {
  record.employee.payments.sum(payment => unmatched_part(payment, record))
}

spec fn unmatched_part(payment: Payment, record: Record) -> Int {
  if payment.is_cancelled { return 0 }
  is_unmatched = payment.kind.is_base and payment.work(record.employee.timeline) == 0
  if is_unmatched and payment.paid_on.year == record.year { payment.amount.units } else { 0 }
}

// What the year's work with no paycheck is worth at the rate, less any back pay for that work.
pub spec fn missing_at_rate(record: Record, rate: Int) -> Int {
  timeline = record.employee.timeline
  unpaid = rates.work_with_no_paycheck(record.earnings, timeline, Span.of_year(record.year))
  rates.worth(unpaid, rate) - record.earnings.sum(
    earning => rates.back_pay_in_gaps(earning, record.earnings, timeline, record.year)
  )
}

// The back pay for matched work that was paid in the year, less what the year earned.
pub spec fn late_back_pay_cents(record: Record) -> Int {
  record.employee.payments.sum(payment => late_back_pay_part(payment, record))
}

spec fn late_back_pay_part(payment: Payment, record: Record) -> Int {
  if payment.kind is not :back_pay { return 0 }
  earning = payment.exact_earning(record.employee.timeline) else return 0
  paid = if payment.paid_on.year == record.year { payment.amount.units } else { 0 }
  paid - earning.share(record.year, record.employee.timeline)
}

// Rounding is at most a cent, and half a cent for each full-time year of work that has a paycheck,
// plus each base payment's own allowance. That's 4 cents for a full-time year of biweekly pay.
pub spec fn is_small_rounding(cents: Int, record: Record) -> Bool {
  is_within(2 * cents * full_time_year, 0, rounding_limit(record))
}

// This and `allowance` are in half cents, times `full_time_year`.
spec fn rounding_limit(record: Record) -> Int {
  opaque

  claim result >= 0 by { allowances_are_positive(record) }

  2 * full_time_year
    + record.paid_work()
    + record.earnings.sum(earning => allowance(earning, record))
}

// Half a cent for each full-time year of its work in the year, a cent if its period crosses New
// Year, and half a cent if it's back pay.
spec fn allowance(earning: Earning, record: Record) -> Int {
  if not earning.counts_toward_rate() { return 0 }
  earning.work_within(Span.of_year(record.year), record.employee.timeline)
    + (if earning.period.first.year < earning.period.last.year { 2 * full_time_year } else { 0 })
    + (if earning.kind is :back_pay { full_time_year } else { 0 })
}

proof fn allowances_are_positive(record: Record) {
  claim record.paid_work() >= 0 and record.earnings.sum(earning => allowance(earning, record)) >= 0

  spec year = Span.of_year(record.year)
  prove every earning in record.earnings {
    earning.work_within(year, record.employee.timeline) >= 0
  } by {
    payments.less_time_has_less_work(earning, record.employee.timeline, year, year)
  }
}

// The base pay that was earned in the year, apart from corrections of hours.
spec fn base_cents(record: Record) -> Int {
  record.employee.payments.sum(payment => base_part(payment, record))
}

spec fn base_part(payment: Payment, record: Record) -> Int {
  opaque

  records.if_earned(
    payment,
    record.employee.timeline,
    record.year,
    earning => earning.base_share(record.year, record.employee.timeline),
  )
}

proof fn base_part_is_a_share(payment: Payment, record: Record) {
  claim base_part(payment, record)
    == if payment.exact_earning(record.employee.timeline) is some(earning) {
      earning.base_share(record.year, record.employee.timeline)
    } else {
      0
    }
}

// What an earning adds to the year's base pay, apart from back pay for work with no paycheck.
spec fn rated_share(earning: Earning, record: Record) -> Int {
  earning.base_share(record.year, record.employee.timeline)
    - rates.back_pay_in_gaps(earning, record.earnings, record.employee.timeline, record.year)
}

// Whether the comparison has the right lines, and leaves only rounding of the year's base pay.
spec fn accounts_for_base_pay(pay: Comparison, record: Record, rate: Money) -> Bool {
  worked =
    rates.worth(record.employee.timeline.work_in(Span.of_year(record.year), :all), rate.units)
  left = base_cents(record)
    - pay.worked.units
    - pay.over_agreed.units
    - pay.shifted.units
    - pay.missing_pay.units
  is_right_for_rate(:pay_changes, pay.worked.units - worked, record, rate.units)
    and is_right_for_rate(:over_agreed, pay.over_agreed.units, record, rate.units)
    and is_right_for_rate(:missing_pay, pay.missing_pay.units, record, rate.units)
    and is_right_for_rate(:rounding, left, record, rate.units)
    and is_right_for_rate(:rounding, 0, record, rate.units)
}

proof fn base_pay_is_shared(record: Record) {
  spec (timeline, year) = (record.employee.timeline, record.year)
  claim base_cents(record) == record.earnings.sum(earning => earning.base_share(year, timeline))

  records.sum_of_earnings(
    record.employee.payments,
    timeline,
    year,
    earning => earning.base_share(year, timeline),
  )
}

// The year's base pay is its work at its rate, less what's missing, to within that limit.
proof fn rate_leaves_only_rounding(record: Record, rate: Money) {
  require not record.is_on_agreed_pay() and (record.rate is none or record.rate == rate)

  spec timeline = record.employee.timeline
  spec worked = timeline.work_in(Span.of_year(record.year), :all)
  claim is_small_rounding(
    base_cents(record) - rates.worth(worked, rate.units) + missing_at_rate(record, rate.units),
    record,
  )

  spec shares = record.earnings.sum(earning => rated_share(earning, record))
  spec gaps = record.earnings.sum(
    earning => rates.back_pay_in_gaps(earning, record.earnings, timeline, record.year)
  )
  base_pay_is_shared(record)
  prove base_cents(record) - gaps == shares

  shares_are_near_weighted_pay(record)
  rate_is_near_weighted_pay(record, rate)

  spec paid = record.paid_work()
  spec valued = rates.worth(worked, rate.units) - rates.worth(worked - paid, rate.units)

  // All of the work and the unpaid work are each valued to within half a cent.
  prove is_within(valued * full_time_year, rate.units * paid, full_time_year)
}

proof fn rate_is_near_weighted_pay(record: Record, rate: Money) {
  require not record.is_on_agreed_pay() and (record.rate is none or record.rate == rate)
  claim is_within(
    2 * (rate.units * record.paid_work()),
    2 * record.weighted_pay(),
    record.paid_work(),
  )

  if record.rate is none {
    prove every earning in record.earnings {
      earning.annual() * record.counted_work(earning) == 0
    } by {
      rates.counted_work_is_paid(earning, record.earnings, record.employee.timeline, record.year)
    }

    prove record.weighted_pay() == 0
  }
}

proof fn shares_are_near_weighted_pay(record: Record) {
  claim is_within(
    2 * full_time_year * record.earnings.sum(earning => rated_share(earning, record)),
    2 * record.weighted_pay(),
    record.earnings.sum(earning => allowance(earning, record)),
  )

  prove every earning in record.earnings {
    is_within(
      2 * full_time_year * rated_share(earning, record),
      2 * (earning.annual() * record.counted_work(earning)),
      allowance(earning, record),
    )
  } by {
    share_is_near_its_weight(earning, record)
  }

  payments.sum_is_within(
    record.earnings,
    earning => 2 * full_time_year * rated_share(earning, record),
    earning => 2 * (earning.annual() * record.counted_work(earning)),
    earning => allowance(earning, record),
  )
  prove record.earnings.sum(earning => 2 * (earning.annual() * record.counted_work(earning)))
    == 2 * record.weighted_pay()
  sum_scaled(
    record.earnings,
    2 * full_time_year,
    earning => rated_share(earning, record),
    earning => 2 * full_time_year * rated_share(earning, record),
  )
}

proof fn share_is_near_its_weight(earning: Earning, record: Record) {
  require earning.is_on(record.employee.timeline)
  claim is_within(
    2 * full_time_year * rated_share(earning, record),
    2 * (earning.annual() * record.counted_work(earning)),
    allowance(earning, record),
  )

  spec timeline = record.employee.timeline
  payments.share_is_near_its_worth(earning, timeline, record.year)
}
