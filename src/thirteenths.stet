// Finds the year that a thirteenth installment is for when it's listed with one pay period.
import ./calendar { Span }
import ./payments { Payment }
import ./timeline { Timeline }

// Widens such a thirteenth's period to its calendar year. Any other payment is returned as it is.
// `listed` has the periods of all the employee's thirteenths, in order and with no overlap.
pub fn widened(payment: Payment, timeline: Timeline, listed: [Span]) -> Payment {
  period = payment.period else return payment
  if payment.kind is not :thirteenth or period.days() > 31 { return payment }
  year = period.first.year
  if period.last.year != year { return payment }

  // With no earlier work, it may be for just this period, or for the year before.
  whole_year = Span.of_year(year)
  so_far = Span { ..whole_year, last: period.last }
  worked_earlier = timeline.worked_for_thirteenth(so_far) > timeline.worked_for_thirteenth(period)

  from = listed.partition_point(other => other.last.year < year)
  is_only_one = listed[from..].first_items(2).count(other => other.touches(year)) == 1
  if worked_earlier and is_only_one { Payment { ..payment, period: whole_year } } else { payment }
}
