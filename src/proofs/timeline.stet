// A timeline's work as a running total over its days. The work in a span is the difference between
// two of those totals, so it's never negative, and the parts of a span add up to the whole.
part of timeline

spec fn Stretch.is_valid(self) -> Bool {
  @worked_load >= 0
    and (not @is_leave or @worked_load == 0)
    and are_valid(@day_ticks)
    and are_valid(@thirteenth_day_ticks)
}

spec fn are_valid(day_ticks: Int?) -> Bool {
  if day_ticks is some(ticks) { ticks > 0 and ticks % 13 == 0 } else { true }
}

spec fn Stretch.clock_at(self, day_ticks: Int?, date: Date, edge: Edge) -> Int {
  if day_ticks is some(ticks) {
    ticks * calendar.weekdays_by(date, edge)
  } else {
    @contract.basis.calendar.clock(date, edge)
  }
}

spec fn Stretch.clock(self, date: Date, edge: Edge, portion: Portion) -> Int {
  ticks = @clock_at(@day_ticks, date, edge)
  (regular, thirteenth) = if @contract.basis is :thirteen_month {
    (ticks / 13 * 12, @clock_at(@thirteenth_day_ticks, date, edge) / 13)
  } else {
    (ticks, 0)
  }

  match portion {
    :all => regular + thirteenth
    :regular => regular
    :thirteenth => thirteenth
  }
}

// The stretch's own ticks up to the start or the end of a date.
spec fn Stretch.ticks_by(self, date: Date, edge: Edge, portion: Portion) -> Int {
  if date < @span.first { return 0 }
  now = if date > @span.last {
    @clock(@span.last, :evening, portion)
  } else {
    @clock(date, edge, portion)
  }

  now - @clock(@span.first, :morning, portion)
}

spec fn Stretch.ticks_in(self, span: Span, portion: Portion) -> Int {
  @ticks_by(span.last, :evening, portion) - @ticks_by(span.first, :morning, portion)
}

spec fn Stretch.work_by(self, date: Date, edge: Edge, portion: Portion) -> Int {
  opaque

  @worked_load * @ticks_by(date, edge, portion)
}

// The work that has been done by the start or the end of a date.
pub spec fn Timeline.work_by(self, date: Date, edge: Edge, portion: Portion) -> Int {
  opaque

  @stretches.sum(stretch => stretch.work_by(date, edge, portion))
}

pub spec fn Timeline.work_in(self, span: Span, portion: Portion) -> Int {
  @work_by(span.last, :evening, portion) - @work_by(span.first, :morning, portion)
}

// The span's time under contract.
pub spec fn Timeline.ticks_in(self, span: Span) -> Int {
  opaque

  @stretches.sum(stretch => stretch.ticks_in(span, :all))
}

pub proof fn work_only_grows(
  timeline: Timeline,
  portion: Portion,
  a: Date,
  from: Edge,
  b: Date,
  to: Edge,
) {
  require a < b or (a == b and (from is :morning or to is :evening))
  claim timeline.work_by(a, from, portion) <= timeline.work_by(b, to, portion)

  prove every stretch in timeline.stretches {
    stretch.work_by(a, from, portion) <= stretch.work_by(b, to, portion)
  } by {
    stretch_work_only_grows(stretch, portion, a, from, b, to)
  }
}

proof fn stretch_work_only_grows(
  stretch: Stretch,
  portion: Portion,
  a: Date,
  from: Edge,
  b: Date,
  to: Edge,
) {
  require stretch.is_valid()
  require a < b or (a == b and (from is :morning or to is :evening))
  claim stretch.work_by(a, from, portion) <= stretch.work_by(b, to, portion)

  spec (first, last) = (stretch.span.first, stretch.span.last)
  stretch_clock_only_advances(stretch, portion, a, from, b, to)
  stretch_clock_only_advances(stretch, portion, first, :morning, last, :evening)
  if first <= b {
    stretch_clock_only_advances(stretch, portion, first, :morning, b, to)
  }

  if a <= last {
    stretch_clock_only_advances(stretch, portion, a, from, last, :evening)
  }
}

proof fn stretch_clock_only_advances(
  stretch: Stretch,
  portion: Portion,
  a: Date,
  from: Edge,
  b: Date,
  to: Edge,
) {
  require stretch.is_valid()
  require a < b or (a == b and (from is :morning or to is :evening))
  claim stretch.clock(a, from, portion) <= stretch.clock(b, to, portion)

  calendar.clock_only_advances(stretch.contract.basis.calendar, a, from, b, to)
}

// No work is done between one day's evening and the next morning.
pub proof fn no_work_overnight(timeline: Timeline, portion: Portion, eve: Date, day: Date) {
  require epoch_day(day) == epoch_day(eve) + 1
  claim timeline.work_by(eve, :evening, portion) == timeline.work_by(day, :morning, portion)

  prove every stretch in timeline.stretches {
    stretch.work_by(eve, :evening, portion) == stretch.work_by(day, :morning, portion)
  } by {
    no_ticks_overnight(stretch, portion, eve, day)
  }
}

proof fn no_ticks_overnight(stretch: Stretch, portion: Portion, eve: Date, day: Date) {
  require epoch_day(day) == epoch_day(eve) + 1
  claim stretch.ticks_by(eve, :evening, portion) == stretch.ticks_by(day, :morning, portion)

  calendar.days_meet(stretch.contract.basis.calendar, eve, day)
}

// Regular pay and a thirteenth installment share the work between them.
pub proof fn portions_add_up(timeline: Timeline, date: Date, edge: Edge) {
  claim timeline.work_by(date, edge, :all)
    == timeline.work_by(date, edge, :regular) + timeline.work_by(date, edge, :thirteenth)
}

spec fn Timeline.has_same_work_as(self, other: Timeline) -> Bool {
  every date: Date {
    every edge: Edge {
      @work_by(date, edge, :all) == other.work_by(date, edge, :all)
    }
  }
}

spec fn Timeline.is_cut_before(self, day: Date) -> Bool {
  every stretch in @stretches { not (stretch.span.first < day <= stretch.span.last) }
}

proof fn cut_keeps_work(whole: Stretch, eve: Date, day: Date) {
  require epoch_day(day) == epoch_day(eve) + 1
  require whole.span.first <= eve and day <= whole.span.last

  spec before = Stretch { ..whole, span: Span { first: whole.span.first, last: eve } }
  spec after = Stretch { ..whole, span: Span { first: day, last: whole.span.last } }
  claim every date: Date {
    every edge: Edge {
      before.work_by(date, edge, :all) + after.work_by(date, edge, :all)
        == whole.work_by(date, edge, :all)
    }
  }

  calendar.days_meet(whole.contract.basis.calendar, eve, day)
  prove every date: Date { (date <= eve) == (date < day) } by {
    calendar.dates_are_in_order(date, eve)
  }
}
