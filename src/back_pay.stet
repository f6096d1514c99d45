// Finds what back pay is for: which work, if its own days hold none, and whether it corrects hours.
import ./calendar { Span }
import ./payments { Payment }
import ./timeline { Hours, Timeline }

// The periods of an employee's regular paychecks, and of those among them that list hours. Both are
// in order.
pub data Paychecks { periods: List<Span>, with_hours: List<Span> }

// Returns a row of back pay with the period that it counts for, and with whether it corrects hours.
pub fn counted(
  listed: Payment,
  hours: Hours?,
  timeline: Timeline,
  paychecks: Paychecks,
) -> Payment {
  require listed.kind is :back_pay

  period = listed.period else return listed
  lists_hours = hours is some(given) and given > 0
  if timeline.worked(period) > 0 {
    Payment { ..listed, corrects_hours: lists_hours and paychecks.give_hours_for(period, timeline) }
  } else if period.working_days() == 0 {
    wider = with_a_weekday(period, timeline) else return listed
    corrects_hours = lists_hours and paychecks.give_hours_for(wider, timeline)
    Payment { ..listed, period: wider, corrects_hours }
  } else if lists_hours {
    hours_for_days_off(listed, period, timeline, paychecks)
  } else {
    listed
  }
}

// Whether the period has work, all of which has paychecks whose own hours count.
fn Paychecks.give_hours_for(self, period: Span, timeline: Timeline) -> Bool {
  covered = @with_hours.filter_map(paycheck => {
    inside = try paycheck.overlap(period)
    if timeline.hours_count_in(paycheck) { inside } else { none }
  })

  worked = timeline.worked(period)
  worked > 0 and covered.sum(span => timeline.worked(span)) == worked
}

// A week's work is measured on its weekdays, so a weekend goes with its Friday, or else its Monday.
fn with_a_weekday(weekend: Span, timeline: Timeline) -> Span? {
  if not timeline.has_contract_in(weekend) { return none }
  friday = try weekend.first.plus_days(5 - weekend.first.weekday())
  monday = try weekend.last.plus_days(8 - weekend.last.weekday())
  choices = [Span { ..weekend, first: friday }, Span { ..weekend, last: monday }]
  choices.first_where(wider => {
    weekend.touches(wider.first.year)
      and weekend.touches(wider.last.year)
      and timeline.worked(wider) > 0
  })
}

// Days off have no work to go by, so their paychecks decide whether this corrects hours. Those are
// spread over their days at work, so hours that are taken back have to be too.
fn hours_for_days_off(
  listed: Payment,
  days_off: Span,
  timeline: Timeline,
  paychecks: Paychecks,
) -> Payment {
  paying = paychecks.periods.filter(period => period.overlap(days_off) is not none)
  whole = joined(paying) else return listed
  if not paychecks.give_hours_for(whole, timeline) { return listed }

  // Deductions follow a different rule on purpose. They change rates, so deductions.stet shares
  // each among its paychecks, even across New Year. A correction of hours changes none, so it's
  // never split, and stays unexplained if widening it could put any in the wrong place.
  can_widen = whole.overlap(days_off) == days_off
    and paying.all(period => timeline.worked(period) > 0)
    and (paying.size == 1 or whole.first.year == whole.last.year)
  period = if listed.amount < 0 and can_widen { whole } else { days_off }
  Payment { ..listed, period, corrects_hours: true }
}

fn joined(periods: [Span]) -> Span? {
  Span { first: (try periods.first()).first, last: (try periods.last()).last }
}
