// What a payment earned, in exact arithmetic.
part of payments

// The whole number nearest to a fraction. Halves go to the even one.
pub spec fn nearest(top: Int, bottom: Int) -> Int {
  opaque

  claim if bottom > 0 { -bottom <= 2 * (result * bottom - top) <= bottom }

  if bottom <= 0 { return 0 }
  below = top.floor_div(bottom)
  twice_left = 2 * (top - below * bottom)
  if twice_left < bottom or (twice_left == bottom and below.floor_mod(2) == 0) {
    below
  } else {
    below + 1
  }
}

pub spec fn is_within(a: Int, b: Int, limit: Int) -> Bool { -limit <= a - b <= limit }

pub proof fn nearest_keeps_order(low: Int, high: Int, bottom: Int) {
  claim if low <= high { nearest(low, bottom) <= nearest(high, bottom) }
}

pub proof fn scaling_keeps_within(a: Int, b: Int, limit: Int, scale: Int) {
  require is_within(a, b, limit) and scale >= 0
  claim is_within(a * scale, b * scale, limit * scale)
}

pub proof fn sum_is_within<T: Exact>(
  items: [T],
  a: fn(T) -> Int,
  b: fn(T) -> Int,
  limit: fn(T) -> Int,
) {
  require every item in items { is_within(a(item), b(item), limit(item)) }
  claim is_within(items.sum(a), items.sum(b), items.sum(limit))
}

pub spec fn Kind.portion(self) -> Portion {
  match self {
    :regular | :back_pay => :regular
    :thirteenth => :thirteenth
    else => :all
  }
}

// A reversal, as README.md defines it.
pub spec fn Payment.is_negative_paycheck(self) -> Bool {
  @kind is :regular | :thirteenth and @period is not none and @amount < 0
}

// The work that the payment was for, which is none if it's cancelled, a reversal or has no period.
pub spec fn Payment.work(self, timeline: Timeline) -> Int {
  if @is_cancelled or @is_negative_paycheck() { return 0 }
  if @period is some(period) { timeline.work_in(period, @kind.portion()) } else { 0 }
}

pub spec fn Payment.exact_earning(self, timeline: Timeline) -> Earning? {
  period = try @period
  work = @work(timeline)
  if 0 < work <= i128.max_value() {
    Earning { kind: @kind, amount: @amount, period, work, corrects_hours: @corrects_hours }
  } else {
    none
  }
}

// Moving a payday doesn't change what a payment earned, or when.
pub proof fn pay_date_is_ignored(payment: Payment, paid_on: Date, timeline: Timeline) {
  claim payment.earning(timeline) == Payment { ..payment, paid_on }.earning(timeline)
}

pub spec fn Earning.annual(self) -> Int { nearest(@amount.units * full_time_year, @work) }

// The part of its work that's in the span.
pub spec fn Earning.work_within(self, span: Span, timeline: Timeline) -> Int {
  if @period.overlap(span) is some(inside) { timeline.work_in(inside, @kind.portion()) } else { 0 }
}

pub spec fn Earning.share(self, year: Int, timeline: Timeline) -> Int {
  @share_of(@amount.units, year, timeline)
}

// The same, but 0 unless it's base pay that doesn't correct hours.
pub spec fn Earning.base_share(self, year: Int, timeline: Timeline) -> Int {
  if @counts_toward_rate() { @share(year, timeline) } else { 0 }
}

// The year's share of any number of cents, if they're shared as this earning is.
pub spec fn Earning.share_of(self, cents: Int, year: Int, timeline: Timeline) -> Int {
  @part_through(cents, year, timeline) - @part_through(cents, year - 1, timeline)
}

// The part of those cents that was earned by the end of the year.
spec fn Earning.part_through(self, cents: Int, year: Int, timeline: Timeline) -> Int {
  if year < @period.first.year { return 0 }
  if year >= @period.last.year { return cents }
  nearest(cents * @work_through(year, timeline), @work)
}

pub proof fn shares_add_up(earning: Earning, cents: Int, timeline: Timeline, years: Int) {
  require years >= 0
  claim range_list(0, years).sum(year => earning.share_of(cents, year, timeline))
    == earning.part_through(cents, years - 1, timeline)

  if years > 0 { shares_add_up(earning, cents, timeline, years - 1) }
}

// Rule 6. The shares that `share_in` gives add up to the amount. The program doesn't call this.
pub fn total_of_shares(earning: Earning, timeline: Timeline) -> Money {
  claim result == earning.amount

  var total: Money = 0
  for year in 0..10_000 {
    invariant total == earning.earned_through(year - 1, timeline)

    total += earning.share_in(year, timeline)
  }

  total
}

pub proof fn shares_of_go_by_work(earning: Earning, cents: Int, timeline: Timeline, year: Year) {
  require earning.is_on(timeline)

  spec in_year = earning.work_within(Span.of_year(year), timeline)
  claim is_within(
    earning.share_of(cents, year, timeline) * earning.work,
    cents * in_year,
    earning.work,
  )

  if year > 0 {
    spec eve = Date { year: year - 1, month: 12, day: 31 }
    calendar.days_to_this_month_or_next(eve, Span.of_year(year).first)
    no_work_overnight(timeline, earning.kind.portion(), eve, Span.of_year(year).first)
  }

  prove earning.work_through(year, timeline) - earning.work_through(year - 1, timeline) == in_year
}

pub spec fn Earning.is_on(self, timeline: Timeline) -> Bool {
  @work == timeline.work_in(@period, @kind.portion())
}

// A year's share of a payment is in proportion to the year's part of its work, to within a cent.
pub proof fn shares_go_by_work(earning: Earning, timeline: Timeline, year: Year) {
  require earning.is_on(timeline)

  spec in_year = earning.work_within(Span.of_year(year), timeline)
  spec share = earning.share(year, timeline)
  claim is_within(share * earning.work, earning.amount.units * in_year, earning.work)
  claim if earning.period.first.year == year == earning.period.last.year {
    share == earning.amount.units and in_year == earning.work
  }

  shares_of_go_by_work(earning, earning.amount.units, timeline, year)
}

spec fn Earning.work_through(self, year: Int, timeline: Timeline) -> Int {
  if year < @period.first.year { return 0 }
  if year >= @period.last.year { return @work }
  timeline.work_in(
    Span { first: @period.first, last: Date { year, month: 12, day: 31 } },
    @kind.portion(),
  )
}

// A smaller span never holds more of an earning's work.
pub proof fn less_time_has_less_work(
  earning: Earning,
  timeline: Timeline,
  small: Span,
  large: Span,
) {
  require large.first <= small.first and small.last <= large.last
  claim 0 <= earning.work_within(small, timeline) <= earning.work_within(large, timeline)

  spec portion = earning.kind.portion()
  if earning.period.overlap(large) is some(outer) {
    work_only_grows(timeline, portion, outer.first, :morning, outer.last, :evening)
    if earning.period.overlap(small) is some(inner) {
      work_only_grows(timeline, portion, outer.first, :morning, inner.first, :morning)
      work_only_grows(timeline, portion, inner.first, :morning, inner.last, :evening)
      work_only_grows(timeline, portion, inner.last, :evening, outer.last, :evening)
    }
  }
}

// Whether it's an annual salary's worth of its work, to the nearest cent.
pub spec fn Earning.pays(self, salary: Int) -> Bool {
  is_within(2 * @amount.units * full_time_year, 2 * salary * @work, full_time_year)
}

pub proof fn salary_is_near(earning: Earning, timeline: Timeline, span: Span, salary: Int) {
  require earning.is_on(timeline) and earning.pays(salary)

  spec part = earning.work_within(span, timeline)
  claim is_within(2 * (earning.annual() * part), 2 * (salary * part), full_time_year + part)

  if earning.period.overlap(span) is some(inside) {
    less_time_has_less_work(earning, timeline, inside, earning.period)
  }

  spec excess = 2 * (earning.annual() - salary).abs() - 1
  prove excess * earning.work <= full_time_year
}

// A year's share is its work's worth at the earning's own rate, but for the rounding of each.
pub proof fn share_is_near_its_worth(earning: Earning, timeline: Timeline, year: Year) {
  require earning.is_on(timeline)

  spec part = earning.work_within(Span.of_year(year), timeline)
  spec share = earning.share(year, timeline)
  spec cents = if earning.period.first.year < earning.period.last.year { 1 } else { 0 }
  claim is_within(
    2 * full_time_year * share,
    2 * (earning.annual() * part),
    part + 2 * full_time_year * cents,
  )

  spec (whole, amount) = (earning.work, earning.amount.units)
  shares_go_by_work(earning, timeline, year)
  less_time_has_less_work(earning, timeline, Span.of_year(year), Span.of_year(year))
  prove is_within(share * whole, amount * part, whole * cents)
  scaling_keeps_within(2 * earning.annual() * whole, 2 * amount * full_time_year, whole, part)
}
