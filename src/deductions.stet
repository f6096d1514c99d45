// Finds the paychecks that each deduction takes back. A deduction is a period's back pay, apart
// from corrections of hours, if it adds up to less than 0.
import time { Date }
import ./calendar { Span }
import ./payments { Money, Payment, is_within }
import ./timeline { Timeline }

data Paycheck { period: Span, amount: Money }

// The periods of the paychecks that a deduction goes against, and how it's shared among them.
data Targets { periods: List<Span>, sharing: Sharing }

type Sharing = in_turn(limits: List<Money>) | in_proportion(weights: List<i128>)

// Returns the parts of each of one employee's rows, which are in the order that they were paid.
// What goes against a paycheck has that paycheck's period.
pub fn split(rows: [Payment], timeline: Timeline) -> List<List<Payment>> {
  claim result.size == rows.size
  claim every at, parts in result { are_parts_of(parts, rows[at]) }
  claim every at, row in rows {
    if row.kind is not :back_pay or row.corrects_hours { result[at] == [row] }
  }

  deductions = find_targets(rows, timeline)
  var parts = List<List<Payment>>(), paid = Map<Span, Money>()
  for row in rows {
    if summed_period(row) is some(period) and deductions.get(period) is some(targets) {
      // A row gets what it adds to the shares of its period's rows so far, so they end as the
      // sum's.
      edit so_far = paid.get_or_insert(period, 0)
      (before, after) = (targets.shares(so_far), targets.shares(so_far + row.amount))
      so_far += row.amount
      added = List.filled_by(after.size, at => after[at] - before[at])
      parts.push(parts_of(row, targets.periods, added))
    } else {
      parts.push([row])
    }
  }

  parts
}

// Rule 6. Every cent counts once, as the same kind of pay and on the same day.
spec fn are_parts_of(parts: [Payment], row: Payment) -> Bool {
  parts.sum(part => part.amount.units) == row.amount.units and every part in parts {
    part == Payment { ..row, amount: part.amount, period: part.period }
  }
}

// The period whose sum the row is a part of, if it's back pay that doesn't correct hours.
fn summed_period(row: Payment) -> Span? {
  if row.kind is :back_pay and not row.corrects_hours { row.period } else { none }
}

// What the deduction for each period goes against.
fn find_targets(rows: [Payment], timeline: Timeline) -> Map<Span, Targets> {
  var paychecks = List<Paycheck>(), sums = Map<Span, Money>()
  for row in rows {
    period = row.period else continue
    if row.counts_as(:regular) { paychecks.push(Paycheck { period, amount: row.amount }) }
    if summed_period(row) is not none { sums.get_or_insert(period, 0) += row.amount }
  }

  paychecks.sort_by(paycheck => paycheck.period.first)
  in_order =
    sums.keys().filter(period => sums[period] < 0).sorted_by(period => turn_of(period, timeline))

  var found = Map<Span, Targets>(), taken = Map<Span, Money>()
  for period in in_order {
    docked = with_a_weekday_in(period, paychecks)
    targets = if timeline.worked(period) > 0 {
      paychecks_with_no_work(period, docked, taken, timeline)
    } else {
      paychecks_for_days_off(period, docked) else continue
    }

    for at, share in targets.shares(sums[period]) {
      taken.get_or_insert(targets.periods[at], 0) -= share
    }

    found[period] = targets
  }

  found
}

// A deduction with work only takes back what earlier ones left of a paycheck, so the order matters.
// The shortest period goes first. Of two that are equally long, one with work goes first, and then
// the one that starts first.
fn turn_of(period: Span, timeline: Timeline) -> (Int, Bool, Date) {
  has_no_work = timeline.worked(period) == 0
  (period.days(), has_no_work, period.first)
}

// The paychecks are in order, and don't overlap.
fn with_a_weekday_in(period: Span, paychecks: [Paycheck]) -> List<Paycheck> {
  later = paychecks[paychecks.partition_point(paycheck => paycheck.period.last < period.first)..]
  later[..later.partition_point(paycheck => paycheck.period.first <= period.last)].filter(
    paycheck => paycheck.weekdays_in(period) > 0
  )
}

fn Paycheck.weekdays_in(self, period: Span) -> Int {
  @period.overlap(period)?.working_days() else 0
}

// A deduction for a period with work first takes back what's left of these.
fn paychecks_with_no_work(
  period: Span,
  docked: [Paycheck],
  taken: Map<Span, Money>,
  timeline: Timeline,
) -> Targets {
  idle = docked.filter(paycheck => {
    paycheck.weekdays_in(period) == paycheck.period.working_days()
      and timeline.worked(paycheck.period) == 0
  })

  left = idle.map(paycheck => max(paycheck.amount - (taken.get(paycheck.period) else 0), 0))
  Targets { periods: idle.map(paycheck => paycheck.period), sharing: :in_turn(left) }
}

// A paycheck that paid for days off is spread over its days at work, so a deduction for the days
// off has to be too. Returns none if no paycheck lists the first or the last weekday.
fn paychecks_for_days_off(days_off: Span, docked: [Paycheck]) -> Targets? {
  (first, last) = ((try docked.first()).period, (try docked.last()).period)
  listed = try days_off.overlap(Span { first: first.first, last: last.last })
  if listed.working_days() < days_off.working_days() { return none }

  // Only those two can have other weekdays, so at this scale, each weight is exact.
  scale = i128(first.working_days()) * last.working_days()
  paid_nothing = docked.all(paycheck => paycheck.amount == 0)
  weights = docked.map(paycheck => {
    days = i128(paycheck.weekdays_in(days_off))
    if paid_nothing {
      days
    } else {
      scale * days / paycheck.period.working_days() * paycheck.amount.units
    }
  })

  Targets { periods: docked.map(paycheck => paycheck.period), sharing: :in_proportion(weights) }
}

fn Targets.shares(self, amount: Money) -> List<Money> {
  match @sharing {
    :in_turn(limits) => in_turn(amount, limits)
    :in_proportion(weights) => in_proportion(amount, weights)
  }
}

// Takes back as much of each limit as the rest of the amount allows.
fn in_turn(amount: Money, limits: [Money]) -> List<Money> {
  require limits.all(limit => limit >= 0)
  claim result.size == limits.size
  claim every at, share in result { -limits[at].units <= share.units <= 0 }
  claim result.sum(share => share.units)
    == max(min(amount.units, 0), -limits.sum(limit => limit.units))

  var shares = List<Money>(), rest = min(amount, 0)
  for limit in limits {
    share = max(rest, -limit)
    shares.push(share)
    rest -= share
  }

  shares
}

// Rounding the running total, and not each share, keeps every cent.
fn in_proportion(amount: Money, weights: [i128]) -> List<Money> {
  require weights.all(weight => weight >= 0) and weights.sum() > 0
  claim result.size == weights.size
  claim result.sum(share => share.units) == amount.units
  claim every at, share in result {
    is_within(share.units * weights.sum(), amount.units * weights[at], weights.sum())
  }

  whole = weights.sum()
  var shares = List<Money>(), so_far: i128 = 0, shared: Money = 0
  for at, weight in weights {
    invariant so_far == weights[..at].sum() and shares.size == at
    invariant shares.sum(share => share.units) == shared.units
    invariant is_within(2 * shared.units * whole, 2 * amount.units * so_far, whole)
    invariant every done, share in shares {
      is_within(share.units * whole, amount.units * weights[done], whole)
    }

    so_far += weight
    cents = i128(amount.units).mul_div(so_far, whole, :half_even)
      else panic("a part of the amount is no larger than the amount")
    through = Money.units(Int(cents))
    shares.push(through - shared)
    shared = through
  }

  shares
}

// What the shares leave of the row keeps its own period.
fn parts_of(row: Payment, periods: [Span], shares: [Money]) -> List<Payment> {
  claim are_parts_of(result, row)

  var parts = List<Payment>(), rest = row.amount
  for at, amount in shares {
    if amount != 0 { parts.push(Payment { ..row, amount, period: periods[at] }) }
    rest -= amount
  }

  if rest != 0 or parts.is_empty() { parts.push(Payment { ..row, amount: rest }) }
  parts
}
