// Finds the work that back pay is for when its own days hold none.
import ./calendar { Span }
import ./payments { Payment }
import ./timeline { Timeline }

// Widens such back pay's period to take in that work. Any other payment is returned as it is.
pub fn matched(payment: Payment, timeline: Timeline) -> Payment {
  period = payment.period else return payment
  if payment.kind is not :back_pay or timeline.worked(period) > 0 { return payment }
  Payment { ..payment, period: with_a_weekday(period, timeline) else period }
}

// A week's work is measured on its weekdays, so a weekend goes with its Friday, or else its Monday.
fn with_a_weekday(period: Span, timeline: Timeline) -> Span? {
  if period.working_days() > 0 or not timeline.has_contract_in(period) { return none }
  friday = try period.first.plus_days(5 - period.first.weekday())
  monday = try period.last.plus_days(8 - period.last.weekday())
  choices = [Span { ..period, first: friday }, Span { ..period, last: monday }]
  choices.first_where(wider => {
    period.touches(wider.first.year)
      and period.touches(wider.last.year)
      and timeline.worked(wider) > 0
  })
}
