// Each calendar as a clock that runs on working days. A span's ticks are the difference between two
// readings, so they're never negative, and the parts of a span add up to the whole.
part of calendar

pub type Edge = morning | evening

// The number of days from Monday to Friday before a day number, counting from one Monday.
pub spec fn weekdays_before(day: Int) -> Int {
  (day + 3).floor_div(7) * 5 + min((day + 3).floor_mod(7), 5)
}

pub spec fn weekdays_by(date: Date, edge: Edge) -> Int {
  weekdays_before(epoch_day(date) + if edge is :evening { 1 } else { 0 })
}

// A month or a half month, from the day number `first` until just before `end`.
spec data Bounds { number: Int, first: Int, end: Int }

spec fn Calendar.bounds(self, date: Date) -> Bounds {
  opaque

  month = date.year * 12 + date.month
  first = epoch_day(date) - date.day + 1
  end = first + time.month_length(date.year, date.month)
  if self is not :half_months { return Bounds { number: month, first, end } }
  if date.day <= 15 {
    Bounds { number: month * 2, first, end: first + 15 }
  } else {
    Bounds { number: month * 2 + 1, first: first + 15, end }
  }
}

spec fn Calendar.period_ticks(self) -> Int {
  if self is :half_months { ticks_per_year / 24 } else { ticks_per_year / 12 }
}

// A period's working days share its ticks equally.
spec fn Calendar.day_ticks(self, bounds: Bounds) -> Int {
  opaque

  @period_ticks() / max(weekdays_before(bounds.end) - weekdays_before(bounds.first), 1)
}

// The ticks up to the start or the end of a date.
pub spec fn Calendar.clock(self, date: Date, edge: Edge) -> Int {
  opaque

  now = weekdays_by(date, edge)
  if self is :weeks { return now * (ticks_per_year / 260) }
  bounds = @bounds(date)
  bounds.number * @period_ticks() + @day_ticks(bounds) * (now - weekdays_before(bounds.first))
}

spec fn Period.has_bounds(self, bounds: Bounds) -> Bool {
  @number == bounds.number
    and epoch_day(@span.first) == bounds.first
    and epoch_day(@span.last) + 1 == bounds.end
}

pub proof fn dates_are_in_order(a: Date, b: Date) {
  claim (a < b) == (epoch_day(a) < epoch_day(b))
  claim (a <= b) == (epoch_day(a) <= epoch_day(b))
  claim if a <= b { a.year <= b.year }
}

pub proof fn weekdays_only_add_up(from: Int, to: Int) {
  require from <= to
  claim weekdays_before(from) <= weekdays_before(to)
  claim if 13 <= to - from <= 16 { 9 <= weekdays_before(to) - weekdays_before(from) <= 12 }
  claim if 28 <= to - from <= 31 { 20 <= weekdays_before(to) - weekdays_before(from) <= 23 }
}

proof fn ticks_divide_evenly(calendar: Calendar, days: Int) {
  require if calendar is :half_months { 9 <= days <= 12 } else { 20 <= days <= 23 }

  spec day_ticks = calendar.period_ticks() / days
  claim day_ticks > 0 and day_ticks % 13 == 0 and day_ticks * days == calendar.period_ticks()
}

// No tick is lost when a period is shared among its working days.
proof fn days_fill_their_period(calendar: Calendar, date: Date) {
  spec bounds = calendar.bounds(date)
  spec days = weekdays_before(bounds.end) - weekdays_before(bounds.first)
  spec day_ticks = calendar.day_ticks(bounds)
  claim bounds.first <= epoch_day(date) < bounds.end
  claim days > 0 and day_ticks == calendar.period_ticks() / days
  claim day_ticks > 0 and day_ticks % 13 == 0 and day_ticks * days == calendar.period_ticks()

  // A period's length limits its working days to the numbers that divide its ticks.
  weekdays_only_add_up(bounds.first, bounds.end)
  ticks_divide_evenly(calendar, days)
}

proof fn periods_are_in_order(calendar: Calendar, a: Date, b: Date) {
  require a <= b

  spec early = calendar.bounds(a)
  spec late = calendar.bounds(b)
  claim early == late or (early.number < late.number and early.end <= late.first)

  spec month_end = Date { ..a, day: time.month_length(a.year, a.month) }
  spec month_start = Date { ..b, day: 1 }
  time.epoch_day_is_monotonic(month_end, month_start)
}

// A clock never runs backward.
pub proof fn clock_only_advances(calendar: Calendar, a: Date, from: Edge, b: Date, to: Edge) {
  require a < b or (a == b and (from is :morning or to is :evening))
  claim weekdays_by(a, from) <= weekdays_by(b, to)
  claim calendar.clock(a, from) <= calendar.clock(b, to)

  dates_are_in_order(a, b)
  periods_are_in_order(calendar, a, b)
  clock_is_in_period(calendar, b, to)
  days_fill_their_period(calendar, a)
}

proof fn clock_is_in_period(calendar: Calendar, date: Date, edge: Edge) {
  spec bounds = calendar.bounds(date)
  spec start = bounds.number * calendar.period_ticks()
  claim calendar is :weeks or start <= calendar.clock(date, edge) <= start + calendar.period_ticks()

  days_fill_their_period(calendar, date)
  prove weekdays_before(bounds.first) <= weekdays_by(date, edge) <= weekdays_before(bounds.end)
}

pub proof fn months_divide_by_13(date: Date, edge: Edge) {
  claim Calendar.months.clock(date, edge) % 13 == 0

  days_fill_their_period(:months, date)
}

// No time passes between one day's evening and the next morning.
pub proof fn days_meet(calendar: Calendar, eve: Date, day: Date) {
  require epoch_day(day) == epoch_day(eve) + 1
  claim weekdays_by(eve, :evening) == weekdays_by(day, :morning)
  claim calendar.clock(eve, :evening) == calendar.clock(day, :morning)

  spec next = if eve.day < time.month_length(eve.year, eve.month) {
    (eve.year, eve.month, eve.day + 1)
  } else if eve.month < 12 {
    (eve.year, eve.month + 1, 1)
  } else {
    (eve.year + 1, 1, 1)
  }

  spec tomorrow = Date { year: next.0, month: next.1, day: next.2 }
  days_to_this_month_or_next(eve, tomorrow)

  // No two dates have the same day number.
  prove day == tomorrow

  spec early = calendar.bounds(eve)
  spec late = calendar.bounds(day)
  prove early == late
    or (early.end == epoch_day(day) and late.first == early.end and late.number == early.number + 1)
  days_fill_their_period(calendar, eve)
}

pub proof fn days_to_this_month_or_next(a: Date, b: Date) {
  spec months = (b.year - a.year) * 12 + b.month - a.month
  spec days = epoch_day(b) - epoch_day(a)
  claim if months == 0 { days == b.day - a.day }
  claim if months == 1 { days == time.month_length(a.year, a.month) + b.day - a.day }

  time.year_length(a.year)
}
