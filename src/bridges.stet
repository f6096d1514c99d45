// Explains the difference in cash paid between two records.
import ./adjustments { Reason, holds_its_amount }
import ./payments { Money }
import ./records { AverageHours, Record }

pub type Cause = annual_rate | adjustment(Reason)

// What one cause adds to each record's cash.
pub data Line { cause: Cause, from: Money, to: Money }

pub fn Line.difference(self) -> Money { @to - @from }

// Leaves out the adjustments that neither record has, apart from the unexplained ones.
pub fn bridge(from: Record, to: Record) -> List<Line> {
  claim result.sum(line => line.from.units) == from.cash().units
  claim result.sum(line => line.to.units) == to.cash().units
  claim result.sum(line => line.to.units - line.from.units) == to.cash().units - from.cash().units

  // The gap between the two rates is the only thing that's called a difference in pay.
  claim result.size > 0 and result[0].cause is :annual_rate
  claim every at in 1..result.size { result[at].cause is :adjustment(_) }
  claim match (from.rate, to.rate) {
    (some(before), some(after)) => result[0].from == before and result[0].to == after
    (some(only), none) | (none, some(only)) => result[0].from == only and result[0].to == only
    (none, none) => result[0].from == 0 and result[0].to == 0
  }

  // What's unexplained is always listed, in full, on the last two lines.
  claim result.size >= 3
    and result[result.size - 2].cause is :adjustment(:unmatched_pay)
    and result[result.size - 1].cause is :adjustment(:missing_pay)

  // On agreed pay, so is what's above or below that.
  claim if from.is_on_agreed_pay() {
    result.size >= 4 and result[result.size - 3].cause is :adjustment(:over_agreed)
  }

  claim every line in result {
    if line.cause is :adjustment(reason) {
      holds_its_amount(reason, line.from, from, result[0].from)
        and holds_its_amount(reason, line.to, to, result[0].to)
    }
  }

  // A record with no rate borrows the other's, since a rate of zero would look like a pay cut.
  from_rate = from.rate else to.rate else 0
  to_rate = to.rate else from_rate
  from_steps = adjustments.from_rate_to_cash(from, from_rate)
  to_steps = adjustments.from_rate_to_cash(to, to_rate)

  var lines: List<Line> = [Line { cause: :annual_rate, from: from_rate, to: to_rate }]
  for at, step in from_steps {
    invariant if at > Int(Reason.over_agreed) and from.is_on_agreed_pay() {
      back = at - Int(Reason.over_agreed)
      lines.size > back and lines[lines.size - back].cause is :adjustment(:over_agreed)
    }

    invariant if at > Int(Reason.unmatched_pay) {
      lines.size >= 2 and lines[lines.size - 1].cause == :adjustment(Reason.all[at - 1])
    }

    invariant if at > Int(Reason.missing_pay) {
      lines.size >= 3 and lines[lines.size - 2].cause is :adjustment(:unmatched_pay)
    }

    line = Line { cause: :adjustment(step.reason), from: step.amount, to: to_steps[at].amount }
    if line.from != 0 or line.to != 0 or step.reason.is_always_shown(from.is_on_agreed_pay()) {
      lines.push(line)
    }
  }

  lines
}

// How much the annual rate would differ if only the length of the full-time week did.
pub fn effect_of_week(rate: Money, from_week: AverageHours, to_week: AverageHours) -> Money {
  same_hourly_pay = rate.mul_div(to_week.units, from_week.units, :half_even)
    else panic("amounts and weeks are checked as they're read")
  same_hourly_pay - rate
}
