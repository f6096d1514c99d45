// Finds the months or half months that an employee's payroll goes by, which needn't start on the
// 1st, and has their timeline measure days by those.
import time { Date }
import ./calendar { Calendar, Span }
import ./payments { Payment }
import ./timeline { Timeline }

// The days on which a month's first and last pay periods start, which are the same for monthly pay.
// A month that's too short for one of them uses its last day.
data Schedule { early: Int, late: Int }

// A regular paycheck's period that's exactly one of a schedule's.
data WholePeriod { span: Span, schedule: Schedule }

// `spans` has the regular paychecks' periods, in order. One that's exactly a month or a half month
// counts as that. Other days, as in a joiner's first period, go by the nearest such paycheck.
pub fn measure_by_payroll(edit timeline: Timeline, spans: [Span]) {
  for calendar in [Calendar.half_months, Calendar.months] {
    whole =
      whole_periods(spans.filter(span => timeline.only_calendar_in(span) == calendar), calendar)
    if whole.is_empty() { continue }

    for span in spans + gaps_around(spans) {
      nearest(whole, span).schedule.measure(span, calendar, edit timeline)
    }
  }
}

// Whether it's for a period such as 21 December to 20 December, and not for the calendar's months.
pub fn is_thirteenth_for_payrolls_year(payment: Payment, timeline: Timeline) -> Bool {
  if payment.kind is not :thirteenth { return false }
  period = payment.earning(timeline)?.period else return false
  period.first.day != 1 and period.last != period.last.year_month().last_day()
}

fn whole_periods(spans: [Span], calendar: Calendar) -> List<WholePeriod> {
  schedules = schedules_of(spans, calendar)
  spans.filter_map(span => {
    WholePeriod { span, schedule: try schedules.first_where(schedule => schedule.has(span)) }
  })
}

// One paycheck can mislead: 30 April to 29 May is a whole month, or most of one that starts on each
// month's last day. So this takes the schedule that fits the most of them, and then looks among the
// rest in case payroll changed.
fn schedules_of(take spans: List<Span>, calendar: Calendar) -> List<Schedule> {
  var found = List<Schedule>()
  loop {
    best = suggestions(spans, calendar, found)
        .min_by(schedule => { (-spans.count(span => schedule.has(span)), schedule.early) })
      else return found
    spans.retain(span => not best.has(span))
    found.push(best)
  }
}

// The schedules that fit two spans in a row, or one that isn't part of a known schedule's period.
fn suggestions(spans: [Span], calendar: Calendar, known: [Schedule]) -> List<Schedule> {
  var suggested = List<Schedule>()
  for at, span in spans {
    is_part = known.any(schedule => schedule.lines_up_with(span))
    next = spans.get(at + 1)
    for schedule in schedules_with(span, calendar) {
      fits_next = next is some(later) and span.days_apart(later) == 1 and schedule.has(later)
      if fits_next or (schedule.is_even() and not is_part) { suggested.push_unique(schedule) }
    }
  }

  suggested
}

// The schedules that start a period on the span's first day and the day after its last. Half months
// start 14 to 16 days apart, as on the 1st and the 15th.
fn schedules_with(span: Span, calendar: Calendar) -> List<Schedule> {
  start = span.first.day
  next = span.last.plus_days(1)?.day else return []
  choices: List<Schedule> = if calendar is :months {
    [Schedule { early: start, late: start }, Schedule { early: next, late: next }]
  } else if 14 <= (next - start).abs() <= 16 {
    [Schedule { early: min(start, next), late: max(start, next) }]
  } else {
    []
  }

  choices.filter(schedule => schedule.has(span))
}

// One paycheck isn't enough to show any other: the 2nd to the 15th is most of a half month.
fn Schedule.is_even(self) -> Bool { @early == @late or (@early <= 15 and @late == @early + 15) }

fn Schedule.period_around(self, day: Date) -> Span? {
  (early, late) = (day.with_day(@early), day.with_day(@late))
  (first, next) = if day < early {
    ((try day.plus_months(-1)).with_day(@late), early)
  } else if day < late {
    (early, late)
  } else {
    (late, (try day.plus_months(1)).with_day(@early))
  }

  Span { first, last: try next.plus_days(-1) }
}

fn Schedule.has(self, span: Span) -> Bool { @period_around(span.first) == span }

// Whether the span starts or ends with one of its periods.
fn Schedule.lines_up_with(self, span: Span) -> Bool {
  @period_around(span.first)?.first == span.first or @period_around(span.last)?.last == span.last
}

fn Schedule.measure(self, span: Span, calendar: Calendar, edit timeline: Timeline) {
  // Days are measured by the calendar's own periods to begin with.
  if @early == 1 and @is_even() { return }

  var day = span.first
  while day <= span.last {
    whole = @period_around(day) else return
    timeline.measure_as_part(span, whole, calendar)
    day = whole.last.plus_days(1) else return
  }
}

// The periods are in order.
fn nearest(periods: [WholePeriod], span: Span) -> WholePeriod {
  after = periods.partition_point(period => period.span.last < span.first)
  periods[max(after - 1, 0)..].first_items(2).min_by(period => period.span.days_apart(span))
    else panic("there's a whole period")
}

// The days between the spans, and the year on each side of them, which is as far as a year with one
// of their paychecks can reach.
fn gaps_around(spans: [Span]) -> List<Span> {
  var gaps = List<Span>(), from = spans[0].first.plus_months(-12)
  for span in spans {
    if days_between(from, span.first.plus_days(-1)) is some(gap) { gaps.push(gap) }
    from = span.last.plus_days(1)
  }

  if days_between(from, from?.plus_months(12)) is some(gap) { gaps.push(gap) }
  gaps
}

fn days_between(from: Date?, to: Date?) -> Span? {
  (first, last) = (try from, try to)
  if first <= last { Span { first, last } } else { none }
}
