// Assigns payments to the time in which they were earned.
import time { Date, Year }
import ./calendar { Span }
import ./timeline {
  Portion, Timeline, Work, full_time_year, no_work_overnight, portions_add_up, work_only_grows,
}

part proofs/payments

pub type Money = Decimal(2)

// Only base pay can count toward the annual rate. A paycheck is the usual pay for its period, while
// back pay adds to regular pay or takes some of it back.
pub table Kind | is_base: Bool | is_paycheck: Bool {
  regular      | true          | true
  thirteenth   | true          | true
  back_pay     | true          | false
  overtime     | false         | false
  bonus        | false         | false
}

pub data Payment {
  paid_on: Date,
  kind: Kind,
  amount: Money,
  period: Span?,
  // Back pay for more or fewer hours at the same wage, which has no part in the rate.
  corrects_hours: Bool = false,
  // A paycheck that payroll took back, or the reversal that did so. It's cash, but for no work.
  is_cancelled: Bool = false,
} where (kind is :back_pay or not corrects_hours) and (kind.is_paycheck or not is_cancelled)

// A reversal takes back a paycheck, so it's never pay for work, even if that paycheck isn't listed.
pub fn Payment.is_reversal(self) -> Bool {
  @kind.is_paycheck and @period is not none and @amount < 0
}

// Whether it's of this kind, and is neither cancelled nor a reversal.
pub fn Payment.counts_as(self, kind: Kind) -> Bool {
  @kind == kind and not @is_cancelled and not @is_reversal()
}

// A payment that's matched to the work that it was for. It has no pay date, so nothing that's
// worked out from earnings can depend on when payday fell.
pub data Earning { kind: Kind, amount: Money, period: Span, work: Work, corrects_hours: Bool }
  where work > 0 and (kind is :back_pay or not corrects_hours)

pub fn Earning.counts_toward_rate(self) -> Bool { @kind.is_base and not @corrects_hours }

// Returns none if the payment is cancelled, is a reversal, or has no period with work in it.
pub fn Payment.earning(self, timeline: Timeline) -> Earning? {
  claim if result is some(earning) {
    earning.kind == @kind and earning.amount == @amount and earning.period == @period
  }

  claim result == @exact_earning(timeline)
  claim (result is none) == (@work(timeline) == 0)

  if @is_cancelled or @is_reversal() { return none }
  period = try @period
  work = @kind.work_in(period, timeline)
  if work == 0 { return none }
  Earning { kind: @kind, amount: @amount, period, work, corrects_hours: @corrects_hours }
}

// The work in the span that this kind of payment is for.
pub fn Kind.work_in(self, span: Span, timeline: Timeline) -> Work {
  claim result == timeline.work_in(span, @portion())
  claim result >= 0

  proof portions_add_up(timeline, span.first, :morning)
  proof work_only_grows(timeline, @portion(), span.first, :morning, span.last, :evening)
  match self {
    :regular | :back_pay => timeline.worked(span) - timeline.worked_for_thirteenth(span)
    :thirteenth => timeline.worked_for_thirteenth(span)
    :overtime | :bonus => timeline.worked(span)
  }
}

// What a full-time year would pay at this earning's rate, in cents.
pub fn Earning.annual_cents(self) -> i128 {
  claim result == @annual()

  i128(@amount.units).mul_div(full_time_year, @work, :half_even)
    else panic("amounts are checked as they're read")
}

// The part of the amount that was earned in the year, going by the work done in each year.
pub fn Earning.share_in(self, year: Year, timeline: Timeline) -> Money {
  // Nothing counts toward a year outside of the period.
  claim if year < @period.first.year or year > @period.last.year { result == 0 }
  claim if @period.first.year == year == @period.last.year { result == @amount }
  claim result.units == @share(year, timeline)

  @earned_through(year, timeline) - @earned_through(year - 1, timeline)
}

// Rounding this running total, and not each year's share, keeps every cent.
fn Earning.earned_through(self, year: Int, timeline: Timeline) -> Money {
  claim result.units == @part_through(@amount.units, year, timeline)

  if year < @period.first.year { return 0 }
  if year >= @period.last.year { return @amount }

  so_far = Span { first: @period.first, last: Span.of_year(year).last }
  cents = i128(@amount.units).mul_div(@kind.work_in(so_far, timeline), @work, :half_even)
    else panic("a part of the amount is no larger than the amount")

  // Without this step, the proof needs a long search.
  prove cents == nearest(@amount.units * timeline.work_in(so_far, @kind.portion()), @work)
  Money.units(Int(cents))
}

// The year's part of an amount for a period with no work in it, such as a weekend.
pub fn share_by_days(amount: Money, period: Span, year: Year) -> Money {
  by_days_through(amount, period, year) - by_days_through(amount, period, year - 1)
}

fn by_days_through(amount: Money, period: Span, year: Int) -> Money {
  if year < period.first.year { return 0 }
  if year >= period.last.year { return amount }

  so_far = Span { first: period.first, last: Span.of_year(year).last }
  amount.mul_div(so_far.days(), period.days(), :half_even)
    else panic("a part of the amount is no larger than the amount")
}
