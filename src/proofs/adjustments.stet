// What the unexplained lines hold, in exact arithmetic.
part of adjustments

// This says nothing of the lines that it doesn't name.
pub spec fn holds_its_amount(reason: Reason, amount: Money, record: Record, rate: Money) -> Bool {
  match reason {
    :unmatched_pay => amount.units == unmatched_cents(record)
    :missing_pay => amount.units == -missing_cents(record, rate.units)
    :late_back_pay => amount.units == late_back_pay_cents(record)
    else => true
  }
}

// The base pay that was paid in the year, and has no period or no work in its period.
pub spec fn unmatched_cents(record: Record) -> Int {
  record.employee.payments.sum(payment => unmatched_part(payment, record))
}

spec fn unmatched_part(payment: Payment, record: Record) -> Int {
  is_unmatched = payment.kind.is_base and payment.work(record.employee.timeline) == 0
  if is_unmatched and payment.paid_on.year == record.year { payment.amount.units } else { 0 }
}

// What the year's work with no paycheck is worth at the rate, less any back pay for that work.
pub spec fn missing_cents(record: Record, rate: Int) -> Int {
  timeline = record.employee.timeline
  unpaid = rates.work_with_no_paycheck(record.earnings, timeline, Span.of_year(record.year))
  rates.worth(unpaid, rate) - record.earnings.sum(
    earning => rates.back_pay_in_gaps(earning, record.earnings, timeline, record.year)
  )
}

// The back pay for matched work that was paid in the year, less what the year earned.
pub spec fn late_back_pay_cents(record: Record) -> Int {
  record.employee.payments.sum(payment => late_back_pay_part(payment, record))
}

spec fn late_back_pay_part(payment: Payment, record: Record) -> Int {
  if payment.kind is not :back_pay { return 0 }
  earning = payment.exact_earning(record.employee.timeline) else return 0
  paid = if payment.paid_on.year == record.year { payment.amount.units } else { 0 }
  paid - earning.share(record.year, record.employee.timeline)
}
