// Finds what back pay is for: which work, if its own days hold none, and whether it corrects hours.
import ./calendar { Span }
import ./payments { Payment }
import ./timeline { Hours, Timeline }

// Widens the period of back pay for a weekend, or of hours that are taken back for days off, to
// take in that work. Any other payment is returned as it is. `paychecks` has the regular paychecks'
// periods, in order.
pub fn matched(payment: Payment, timeline: Timeline, paychecks: [Span]) -> Payment {
  period = payment.period else return payment
  if payment.kind is not :back_pay or timeline.worked(period) > 0 { return payment }

  wider = if period.working_days() == 0 {
    with_a_weekday(period, timeline)
  } else if payment.corrects_hours and payment.amount < 0 {
    overpaid_period(period, timeline, paychecks)
  } else {
    none
  }

  Payment { ..payment, period: wider else period }
}

// A week's work is measured on its weekdays, so a weekend goes with its Friday, or else its Monday.
fn with_a_weekday(weekend: Span, timeline: Timeline) -> Span? {
  if not timeline.has_contract_in(weekend) { return none }
  friday = try weekend.first.plus_days(5 - weekend.first.weekday())
  monday = try weekend.last.plus_days(8 - weekend.last.weekday())
  choices = [Span { ..weekend, first: friday }, Span { ..weekend, last: monday }]
  choices.first_where(wider => {
    weekend.touches(wider.first.year)
      and weekend.touches(wider.last.year)
      and timeline.worked(wider) > 0
  })
}

// A paycheck that paid for days off is spread over its days at work, so taking back their hours
// has to be too. Returns none if that could put any of it in the wrong year.
fn overpaid_period(days_off: Span, timeline: Timeline, paychecks: [Span]) -> Span? {
  overpaid = paychecks.filter(period => period.overlap(days_off) is not none)
  whole = try joined(overpaid)
  if whole.overlap(days_off) != days_off { return none }

  // A paycheck with no work is unexplained, and so is taking it back.
  if overpaid.any(period => timeline.worked(period) == 0) { return none }
  if overpaid.size == 1 or whole.first.year == whole.last.year { whole } else { none }
}

fn joined(periods: [Span]) -> Span? {
  Span { first: (try periods.first()).first, last: (try periods.last()).last }
}

// Whether it's back pay for some hours, and has work that all has paychecks whose own hours count.
// Days off go by the work of their paychecks. `with_hours` has those of `paychecks` that list
// hours.
pub fn corrects_hours(
  payment: Payment,
  hours: Hours,
  timeline: Timeline,
  paychecks: [Span],
  with_hours: [Span],
) -> Bool {
  if payment.kind is not :back_pay or hours <= 0 { return false }
  listed = payment.period else return false
  wider = if timeline.worked(listed) > 0 {
    none
  } else if listed.working_days() == 0 {
    with_a_weekday(listed, timeline)
  } else {
    joined(paychecks.filter(paycheck => paycheck.overlap(listed) is not none))
  }

  period = wider else listed
  covered = with_hours.filter_map(paycheck => {
    inside = try paycheck.overlap(period)
    if timeline.hours_count_in(paycheck) { inside } else { none }
  })

  worked = timeline.worked(period)
  worked > 0 and covered.sum(span => timeline.worked(span)) == worked
}
