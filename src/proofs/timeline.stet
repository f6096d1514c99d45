// A timeline's work as a running total over its days. The work in a span is the difference between
// two of those totals, so it's never negative, and the parts of a span add up to the whole.
part of timeline

// All of the work, or the part of it that one kind of paycheck is for.
pub type Portion = all | regular | thirteenth

spec fn Stretch.is_valid(self) -> Bool {
  @worked_load >= 0
    and (not @is_leave or @worked_load == 0)
    and if @day_ticks is some(ticks) { ticks > 0 and ticks % 13 == 0 } else { true }
}

spec fn Stretch.clock(self, date: Date, edge: Edge) -> Int {
  if @day_ticks is some(ticks) {
    ticks * calendar.weekdays_by(date, edge)
  } else {
    @contract.basis.calendar.clock(date, edge)
  }
}

// The stretch's own ticks up to the start or the end of a date.
spec fn Stretch.ticks_by(self, date: Date, edge: Edge) -> Int {
  if date < @span.first { return 0 }
  now = if date > @span.last { @clock(@span.last, :evening) } else { @clock(date, edge) }
  now - @clock(@span.first, :morning)
}

spec fn Stretch.ticks_in(self, span: Span) -> Int {
  @ticks_by(span.last, :evening) - @ticks_by(span.first, :morning)
}

spec fn Stretch.work_by(self, date: Date, edge: Edge, portion: Portion) -> Int {
  opaque

  ticks = @ticks_by(date, edge)
  thirteenth = if @contract.basis is :thirteen_month { ticks / 13 } else { 0 }
  @worked_load * match portion {
    :all => ticks
    :regular => ticks - thirteenth
    :thirteenth => thirteenth
  }
}

// The work that has been done by the start or the end of a date.
pub spec fn Timeline.work_by(self, date: Date, edge: Edge, portion: Portion) -> Int {
  opaque

  @stretches.sum(stretch => stretch.work_by(date, edge, portion))
}

pub spec fn Timeline.work_in(self, span: Span, portion: Portion) -> Int {
  @work_by(span.last, :evening, portion) - @work_by(span.first, :morning, portion)
}

pub proof fn work_only_grows(
  timeline: Timeline,
  portion: Portion,
  a: Date,
  from: Edge,
  b: Date,
  to: Edge,
) {
  require a < b or (a == b and (from is :morning or to is :evening))
  claim timeline.work_by(a, from, portion) <= timeline.work_by(b, to, portion)

  prove every stretch in timeline.stretches {
    stretch.work_by(a, from, portion) <= stretch.work_by(b, to, portion)
  } by {
    stretch_work_only_grows(stretch, portion, a, from, b, to)
  }
}

proof fn stretch_work_only_grows(
  stretch: Stretch,
  portion: Portion,
  a: Date,
  from: Edge,
  b: Date,
  to: Edge,
) {
  require stretch.is_valid()
  require a < b or (a == b and (from is :morning or to is :evening))
  claim stretch.work_by(a, from, portion) <= stretch.work_by(b, to, portion)

  spec (first, last) = (stretch.span.first, stretch.span.last)
  stretch_clock_only_advances(stretch, a, from, b, to)
  stretch_clock_only_advances(stretch, first, :morning, last, :evening)
  if first <= b { stretch_clock_only_advances(stretch, first, :morning, b, to) }
  if a <= last {
    stretch_clock_only_advances(stretch, a, from, last, :evening)
  }
}

proof fn stretch_clock_only_advances(stretch: Stretch, a: Date, from: Edge, b: Date, to: Edge) {
  require stretch.is_valid()
  require a < b or (a == b and (from is :morning or to is :evening))
  claim stretch.clock(a, from) <= stretch.clock(b, to)

  calendar.clock_only_advances(stretch.contract.basis.calendar, a, from, b, to)
}

// No work is done between one day's evening and the next morning.
pub proof fn no_work_overnight(timeline: Timeline, portion: Portion, eve: Date, day: Date) {
  require epoch_day(day) == epoch_day(eve) + 1
  claim timeline.work_by(eve, :evening, portion) == timeline.work_by(day, :morning, portion)

  prove every stretch in timeline.stretches {
    stretch.work_by(eve, :evening, portion) == stretch.work_by(day, :morning, portion)
  } by {
    no_ticks_overnight(stretch, eve, day)
  }
}

proof fn no_ticks_overnight(stretch: Stretch, eve: Date, day: Date) {
  require epoch_day(day) == epoch_day(eve) + 1
  claim stretch.ticks_by(eve, :evening) == stretch.ticks_by(day, :morning)

  calendar.days_meet(stretch.contract.basis.calendar, eve, day)
}

// Regular pay and a thirteenth installment share the work between them.
pub proof fn portions_add_up(timeline: Timeline, date: Date, edge: Edge) {
  claim timeline.work_by(date, edge, :all)
    == timeline.work_by(date, edge, :regular) + timeline.work_by(date, edge, :thirteenth)
}

proof fn thirteenths_are_exact(timeline: Timeline, span: Span) {
  claim 13 * timeline.work_in(span, :thirteenth) == timeline.stretches.sum(stretch => {
    (if stretch.contract.basis is :thirteen_month { stretch.worked_load } else { 0 })
      * stretch.ticks_in(span)
  })

  prove every stretch in timeline.stretches {
    (if stretch.contract.basis is :thirteen_month { stretch.worked_load } else { 0 })
        * stretch.ticks_in(span)
      == 13 * stretch.work_by(span.last, :evening, :thirteenth)
        - 13 * stretch.work_by(span.first, :morning, :thirteenth)
  } by {
    thirteenth_is_exact(stretch, span)
  }
}

proof fn thirteenth_is_exact(stretch: Stretch, span: Span) {
  require stretch.is_valid()

  spec work = stretch.work_by(span.last, :evening, :thirteenth)
    - stretch.work_by(span.first, :morning, :thirteenth)
  claim 13 * work
    == if stretch.contract.basis is :thirteen_month {
      stretch.worked_load * stretch.ticks_in(span)
    } else {
      0
    }

  calendar.months_divide_by_13(span.first, :morning)
  calendar.months_divide_by_13(span.last, :evening)
  calendar.months_divide_by_13(stretch.span.first, :morning)
  calendar.months_divide_by_13(stretch.span.last, :evening)
  prove if stretch.contract.basis is :thirteen_month {
    stretch.ticks_by(span.first, :morning) % 13 == 0
      and stretch.ticks_by(span.last, :evening) % 13 == 0
  }
}

spec fn Timeline.has_same_work_as(self, other: Timeline) -> Bool {
  every date: Date {
    every edge: Edge {
      @work_by(date, edge, :all) == other.work_by(date, edge, :all)
    }
  }
}

spec fn Timeline.is_cut_before(self, day: Date) -> Bool {
  every stretch in @stretches { not (stretch.span.first < day <= stretch.span.last) }
}

proof fn cut_keeps_work(whole: Stretch, eve: Date, day: Date) {
  require epoch_day(day) == epoch_day(eve) + 1
  require whole.span.first <= eve and day <= whole.span.last

  spec before = Stretch { ..whole, span: Span { first: whole.span.first, last: eve } }
  spec after = Stretch { ..whole, span: Span { first: day, last: whole.span.last } }
  claim every date: Date {
    every edge: Edge {
      before.work_by(date, edge, :all) + after.work_by(date, edge, :all)
        == whole.work_by(date, edge, :all)
    }
  }

  calendar.days_meet(whole.contract.basis.calendar, eve, day)
  prove every date: Date { (date <= eve) == (date < day) } by {
    calendar.dates_are_in_order(date, eve)
  }
}
