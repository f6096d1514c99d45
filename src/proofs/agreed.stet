// How a year's pay compares with the agreed pay, in exact arithmetic.
part of agreed

spec fn value_within(earning: Earning, span: Span, history: History, timeline: Timeline) -> Int {
  inside = earning.period.overlap(span) else return 0
  history.value(earning.kind.portion(), inside, timeline)
}

// A paycheck's agreed amount, which is within 0.51 cents of the value of its work.
pub spec fn agreed_cents(paycheck: Earning, history: History, timeline: Timeline) -> Int {
  opaque

  spec exact = history.value(paycheck.kind.portion(), paycheck.period, timeline)
  claim is_within(100 * result * full_time_year, 100 * exact, 51 * full_time_year)

  value = history.value(paycheck.kind.portion(), paycheck.period, timeline)
  cents = nearest(value, full_time_year)
  margin = min(history.margin(paycheck.period, timeline), full_time_year / 100)
  is_half = 2 * (value + margin) > (2 * cents + 1) * full_time_year
  if is_half and cents % 2 != 0 { cents + 1 } else { cents }
}

// The year's share of what a paycheck paid beyond its agreed amount.
pub spec fn difference_in(
  year: Int,
  paycheck: Earning,
  history: History,
  timeline: Timeline,
) -> Int {
  paycheck.share_of(
    paycheck.amount.units - agreed_cents(paycheck, history, timeline),
    year,
    timeline,
  )
}

// The year's share of back pay, less what's for work with no regular paycheck.
spec fn top_up_cents(
  back_pay: Earning,
  earnings: [Earning],
  timeline: Timeline,
  year: Year,
) -> Int {
  span = back_pay.period.overlap(Span.of_year(year)) else return 0
  top_up_for(back_pay, span, rates.regular_work(earnings, timeline, span), timeline, year)
}

// `span` is the part of its period that's in the year, and `paid` the work there with a paycheck.
spec fn top_up_for(
  back_pay: Earning,
  span: Span,
  paid: Int,
  timeline: Timeline,
  year: Year,
) -> Int {
  opaque

  if paid == 0 { return 0 }
  unpaid = timeline.work_in(span, back_pay.kind.portion()) - paid
  back_pay.share(year, timeline) - rates.worth(unpaid, back_pay.annual())
}

// What one of the earnings adds to the year's pay above or below agreed.
pub spec fn over_part(
  earning: Earning,
  earnings: [Earning],
  history: History,
  timeline: Timeline,
  year: Year,
) -> Int {
  opaque

  if not earning.counts_toward_rate() { return 0 }
  if earning.kind.is_paycheck {
    difference_in(year, earning, history, timeline)
  } else {
    top_up_cents(earning, earnings, timeline, year)
  }
}

pub spec fn over_cents(
  earnings: [Earning],
  history: History,
  timeline: Timeline,
  year: Year,
) -> Int {
  earnings.sum(earning => over_part(earning, earnings, history, timeline, year))
}

// The year's work at each day's agreed pay.
pub spec fn year_value(history: History, timeline: Timeline, year: Year) -> Int {
  history.value(:regular, Span.of_year(year), timeline)
    + history.value(:thirteenth, Span.of_year(year), timeline)
}

// If the earning is a paycheck, the part of that value which it's for.
spec fn paid_value(earning: Earning, history: History, timeline: Timeline, year: Year) -> Int {
  opaque

  if not earning.kind.is_paycheck { return 0 }
  value_within(earning, Span.of_year(year), history, timeline)
}

// If the earning is back pay that doesn't correct hours, the rest of the year's share of it.
spec fn gap_part(earning: Earning, earnings: [Earning], timeline: Timeline, year: Year) -> Int {
  opaque

  if earning.kind is not :back_pay or earning.corrects_hours { return 0 }
  earning.share(year, timeline) - top_up_cents(earning, earnings, timeline, year)
}

// The year's work with no paycheck at each day's agreed pay, less any back pay for that work.
pub spec fn missing_at_agreed_pay(
  earnings: [Earning],
  history: History,
  timeline: Timeline,
  year: Year,
) -> Int {
  paid_for = earnings.sum(earning => paid_value(earning, history, timeline, year))
  nearest(year_value(history, timeline, year) - paid_for, full_time_year)
    - earnings.sum(earning => gap_part(earning, earnings, timeline, year))
}

spec fn shift_cents(part: Span, paycheck: Earning, history: History, timeline: Timeline) -> Int {
  portion = paycheck.kind.portion()
  whole = history.value(portion, paycheck.period, timeline)
  nearest(nearest(whole * timeline.work_in(part, portion), paycheck.work), full_time_year)
    - nearest(history.value(portion, part, timeline), full_time_year)
}

spec fn shift_part(earning: Earning, history: History, timeline: Timeline, year: Year) -> Int {
  opaque

  if not earning.kind.is_paycheck { return 0 }
  part = earning.period.overlap(Span.of_year(year)) else return 0
  shift_cents(part, earning, history, timeline)
}

// Rule 10. The years' shares of a paycheck's difference add up to all of it.
pub proof fn a_difference_is_shown_once(paycheck: Earning, history: History, timeline: Timeline) {
  claim range_list(0, 10_000).sum(year => difference_in(year, paycheck, history, timeline))
    == paycheck.amount.units - agreed_cents(paycheck, history, timeline)

  spec cents = paycheck.amount.units - agreed_cents(paycheck, history, timeline)
  payments.shares_add_up(paycheck, cents, timeline, 10_000)
}

// Rules 2 and 10. No paycheck or back pay is over agreed in a year outside of its period.
pub proof fn other_years_are_left_alone(
  earning: Earning,
  earnings: [Earning],
  history: History,
  timeline: Timeline,
  year: Year,
) {
  claim if not earning.period.touches(year) {
    over_part(earning, earnings, history, timeline, year) == 0
      and gap_part(earning, earnings, timeline, year) == 0
      and shift_part(earning, history, timeline, year) == 0
      and paid_value(earning, history, timeline, year) == 0
  }
}

// Rule 10. If each paycheck is its agreed amount, and any back pay corrects hours or is for work
// with no regular paycheck, exactly nothing is over agreed.
pub proof fn agreed_amounts_leave_nothing_over(
  earnings: [Earning],
  history: History,
  timeline: Timeline,
  year: Year,
) {
  require every earning in earnings {
    if earning.kind.is_paycheck {
      earning.amount.units == agreed_cents(earning, history, timeline)
    } else {
      rates.counted_work(earning, earnings, timeline, year) == 0
    }
  }

  claim over_cents(earnings, history, timeline, year) == 0

  prove every earning in earnings { over_part(earning, earnings, history, timeline, year) == 0 }
}

// The cents of rounding that an earning can leave: one for a paycheck, or four if its period
// crosses New Year.
pub spec fn rounding_cents(earning: Earning) -> Int {
  if not earning.kind.is_paycheck { return 0 }
  if earning.period.first.year < earning.period.last.year { 4 } else { 1 }
}

// What's left of the year's share of an earning for its days' agreed pay to account for.
spec fn rest(
  earning: Earning,
  earnings: [Earning],
  history: History,
  timeline: Timeline,
  year: Year,
) -> Int {
  earning.base_share(year, timeline)
    - over_part(earning, earnings, history, timeline, year)
    - shift_part(earning, history, timeline, year)
    - gap_part(earning, earnings, timeline, year)
}

// The year's base pay is what the comparison accounts for, but for a cent and that rounding.
pub proof fn comparison_leaves_only_rounding(
  earnings: [Earning],
  history: History,
  timeline: Timeline,
  year: Year,
) {
  require every earning in earnings { earning.is_on(timeline) }
  claim is_within(
    earnings.sum(earning => earning.base_share(year, timeline)),
    nearest(year_value(history, timeline, year), full_time_year)
      + over_cents(earnings, history, timeline, year)
      + shifted_cents(earnings, history, timeline, year)
      - missing_at_agreed_pay(earnings, history, timeline, year),
    1 + earnings.sum(rounding_cents),
  )

  prove every earning in earnings {
    is_within(
      full_time_year * rest(earning, earnings, history, timeline, year),
      paid_value(earning, history, timeline, year),
      full_time_year * rounding_cents(earning),
    )
  } by {
    rest_is_near_its_value(earning, earnings, history, timeline, year)
  }

  payments.sum_is_within(
    earnings,
    earning => full_time_year * rest(earning, earnings, history, timeline, year),
    earning => paid_value(earning, history, timeline, year),
    earning => full_time_year * rounding_cents(earning),
  )
  sum_scaled(
    earnings,
    full_time_year,
    earning => rest(earning, earnings, history, timeline, year),
    earning => full_time_year * rest(earning, earnings, history, timeline, year),
  )
  sum_scaled(
    earnings,
    full_time_year,
    rounding_cents,
    earning => full_time_year * rounding_cents(earning),
  )
  prove earnings.sum(earning => rest(earning, earnings, history, timeline, year))
    == earnings.sum(earning => earning.base_share(year, timeline))
      - over_cents(earnings, history, timeline, year)
      - shifted_cents(earnings, history, timeline, year)
      - earnings.sum(earning => gap_part(earning, earnings, timeline, year))
}

pub spec fn shifted_cents(
  earnings: [Earning],
  history: History,
  timeline: Timeline,
  year: Year,
) -> Int {
  earnings.sum(earning => shift_part(earning, history, timeline, year))
}

proof fn rest_is_near_its_value(
  earning: Earning,
  earnings: [Earning],
  history: History,
  timeline: Timeline,
  year: Year,
) {
  require earning.is_on(timeline)
  claim is_within(
    full_time_year * rest(earning, earnings, history, timeline, year),
    paid_value(earning, history, timeline, year),
    full_time_year * rounding_cents(earning),
  )

  if earning.kind.is_paycheck and earning.period.overlap(Span.of_year(year)) is some(part) {
    spec (portion, due) = (earning.kind.portion(), agreed_cents(earning, history, timeline))
    spec value = history.value(portion, earning.period, timeline)
    spec left = earning.share(year, timeline) - difference_in(year, earning, history, timeline)
    spec in_year = timeline.work_in(part, portion)
    spec by_work = nearest(value * in_year, earning.work)
    if earning.period.first.year < earning.period.last.year {
      // The amount and its difference from what's due are each shared by work.
      payments.shares_of_go_by_work(earning, earning.amount.units, timeline, year)
      payments.shares_of_go_by_work(earning, earning.amount.units - due, timeline, year)
      payments.less_time_has_less_work(earning, timeline, part, earning.period)
      share_is_near_its_value(left, due, value, in_year, earning.work)
    } else {
      prove by_work == value
    }
  }
}

// Two shares are each off by up to a cent, and the agreed amount by just over a half.
proof fn share_is_near_its_value(share: Int, due: Int, value: Int, part: Int, work: Int) {
  require 0 <= part <= work and work > 0
  require is_within(share * work, due * part, 2 * work)
  require is_within(4 * due * full_time_year, 4 * value, 3 * full_time_year)
  claim is_within(share * full_time_year, nearest(value * part, work), 3 * full_time_year)

  prove is_within(
    share * full_time_year * work,
    nearest(value * part, work) * work,
    3 * full_time_year * work,
  )
}
