// Finds the months or half months that an employee's payroll goes by, which needn't start on the
// 1st, and has their timeline measure days by those.
import time { Date }
import ./calendar { Calendar, Span }
import ./timeline { Timeline }

// The period of a regular paycheck for monthly or semimonthly work.
data PayPeriod { span: Span, calendar: Calendar }

// `spans` has the regular paychecks' periods, in order. One that's exactly a month or a half month
// counts as that. Other days, as in a joiner's first period, go by the nearest such paycheck.
pub fn measure_by_payroll(edit timeline: Timeline, spans: [Span]) {
  periods = spans.filter_map(span => {
    calendar = try timeline.only_calendar_in(span)
    if calendar is :weeks { none } else { PayPeriod { span, calendar } }
  })

  exact = periods.filter(period => period.is_exact())
  for period in periods {
    timeline.measure_as_part(period.span, period.span, period.calendar)
    if period.is_exact() { continue }

    nearest = exact
        .filter(other => other.calendar == period.calendar)
        .min_by(other => other.span.days_apart(period.span))
      else continue
    if nearest.lines_up_with(period.span) or not period.is_whole() {
      nearest.extend_to(period.span, edit timeline)
    }
  }

  if exact.is_empty() { return }
  for gap in gaps_around(spans) {
    nearest = exact.min_by(period => period.span.days_apart(gap)) else panic("there's an exact one")
    if not nearest.is_calendars_own() { nearest.extend_to(gap, edit timeline) }
  }
}

fn PayPeriod.is_whole(self) -> Bool { @calendar.day_ticks_if_one_period(@span) is not none }

// Whether it's one month or half month on any reading. 30 January to 27 February could also be most
// of a month that started on the 28th, and 31 August to 15 September a half month and a day.
fn PayPeriod.is_exact(self) -> Bool {
  day = @span.first.day
  @is_whole() and if @calendar is :months { @span.last.plus_days(1)?.day == day } else { day < 31 }
}

// Whether an exact period is one of the calendar's, by which days are measured to begin with.
fn PayPeriod.is_calendars_own(self) -> Bool {
  @span.first.day == 1 or (@calendar is :half_months and @span.first.day == 16)
}

// Whether the span starts or ends with one of the periods of this paycheck's payroll.
fn PayPeriod.lines_up_with(self, span: Span) -> Bool {
  @calendar.pay_period_around(span.first, @span.first.day)?.first == span.first
    or @calendar.pay_period_around(span.last, @span.first.day)?.last == span.last
}

// Measures the span's days by the periods of this paycheck's payroll.
fn PayPeriod.extend_to(self, span: Span, edit timeline: Timeline) {
  var day = span.first
  while day <= span.last {
    whole = @calendar.pay_period_around(day, @span.first.day) else return
    timeline.measure_as_part(span, whole, @calendar)
    day = whole.last.plus_days(1) else return
  }
}

// The days between the spans, and the year on each side of them, which is as far as a year with one
// of their paychecks can reach.
fn gaps_around(spans: [Span]) -> List<Span> {
  var gaps = List<Span>(), from = spans[0].first.plus_months(-12)
  for span in spans {
    if days_between(from, span.first.plus_days(-1)) is some(gap) { gaps.push(gap) }
    from = span.last.plus_days(1)
  }

  if days_between(from, from?.plus_months(12)) is some(gap) { gaps.push(gap) }
  gaps
}

fn days_between(from: Date?, to: Date?) -> Span? {
  (first, last) = (try from, try to)
  if first <= last { Span { first, last } } else { none }
}
