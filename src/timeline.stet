// How much one employee worked on each day: their contracts, less unpaid leave, and corrected by
// the hours that hourly pay was for.
import time { Date, epoch_day }
import ./calendar { Calendar, Edge, Span, months_divide_by_13, ticks_per_year }

part proofs/timeline

pub table Basis  | calendar: Calendar {
  hourly         | :weeks
  weekly         | :weeks
  biweekly       | :weeks
  four_weekly    | :weeks
  semimonthly    | :half_months
  monthly        | :months
  thirteen_month | :months
}

pub type Hours = Decimal(2)
pub type WeeklyHours = Hours where 0 < it <= 168, "must be above 0 and at most 168"
pub type FullTimeWeek = Hours where 1 <= it <= 168, "must be from 1 to 168"

pub data Contract {
  span: Span,
  basis: Basis,
  weekly_hours: WeeklyHours,
  full_time_week: FullTimeWeek,
}

// A load is a fraction of the office's full-time week, in trillionths.
pub const full_time_load = 1_000_000_000_000

// Work is ticks times load, so it compares across offices and ways of being paid.
pub type Work = i128
pub const full_time_year: Work = i128(ticks_per_year) * full_time_load

// All of the work, or the part of it that one kind of paycheck is for.
pub type Portion = all | regular | thirteenth

// A run of days under one contract, which all have the same load.
data Stretch {
  span: Span,
  contract: Contract,
  is_leave: Bool = false,
  worked_load: Int,
  day_ticks: Int? = none,  // Set if the days are measured by their pay period, not the calendar.
  // The same, for the part that a thirteenth installment is for.
  thirteenth_day_ticks: Int? = none,
}

// Days with no contract have no stretch.
pub type Timeline { stretches: List<Stretch> = [] }
  // No day is in two stretches, so none is counted twice.
  claim every later in 0..@stretches.size {
    every earlier in 0..later { @stretches[earlier].span.last < @stretches[later].span.first }
  }
  claim every stretch in @stretches { stretch.is_valid() }

pub table Conflict | message: Str {
  two_contracts    | "the employee already has a contract for some of these days"
  too_many_hours   | "the hours come to more than 168 for each week worked in the period"
}

pub fn Timeline.new() -> Timeline {
  claim every span: Span { result.work_in(span, :all) == 0 }

  Timeline {}
}

fn Contract.load(self) -> Int { @weekly_hours.units * full_time_load / @full_time_week.units }

pub fn Timeline.add_contract(edit self, contract: Contract) {
  // Its days hold its own part of the full-time week, and no other day changes.
  spec calendar = contract.basis.calendar
  spec ticks =
    calendar.clock(contract.span.last, :evening) - calendar.clock(contract.span.first, :morning)
  spec load = contract.weekly_hours.units * full_time_load / contract.full_time_week.units
  claim if succeeds { @work_in(contract.span, :all) == load * ticks }
  claim every other: Span {
    if other.is_apart_from(contract.span) {
      @work_in(other, :all) == (old self).work_in(other, :all)
    }
  }

  claim fails == (old @stretches).any(stretch => not stretch.span.is_apart_from(contract.span))

  (from, to) = @positions(contract.span)
  if from < to { fail Conflict.two_contracts }
  stretch = Stretch { span: contract.span, contract, worked_load: contract.load() }
  prove every other in @stretches {
    other.work_by(contract.span.last, :evening, :all)
      == other.work_by(contract.span.first, :morning, :all)
  }

  prove @work_in(contract.span, :all) == 0
  prove stretch.work_by(contract.span.first, :morning, :all) == 0
  prove stretch.work_by(contract.span.last, :evening, :all) == load * ticks by {
    months_divide_by_13(contract.span.first, :morning)
    months_divide_by_13(contract.span.last, :evening)
    prove stretch.ticks_by(contract.span.last, :evening, :all) == ticks
  }

  @stretches.insert(from, stretch)
}

// Days that are already leave, or have no contract, stay as they are.
pub fn Timeline.add_leave(edit self, span: Span) {
  // Leave holds no work, and takes none from any other day.
  claim @work_in(span, :all) == 0
  claim every other: Span {
    if other.is_apart_from(span) { @work_in(other, :all) == (old self).work_in(other, :all) }
  }

  (from, to) = @isolate(span)
  for edit stretch in @stretches[from..to] {
    stretch.is_leave = true
    stretch.worked_load = 0
  }
}

// `whole` is one of a payroll's months or half months. Gives each day that's in both spans its
// share of that. Days under any other calendar stay as they are.
pub fn Timeline.measure_as_part(edit self, part: Span, whole: Span, calendar: Calendar) {
  day_ticks = calendar.ticks_for_each_of(whole.working_days())
  (from, to) = @isolate(part.overlap(whole) else return)
  for edit stretch in @stretches[from..to] {
    if stretch.contract.basis.calendar == calendar { stretch.day_ticks = day_ticks }
  }
}

// A thirteenth installment's part of the work goes by the calendar's months, until this gives it
// the ones that regular pay has.
pub fn Timeline.measure_thirteenths_by_payroll(edit self) {
  for edit stretch in @stretches { stretch.thirteenth_day_ticks = stretch.day_ticks }
}

// The whole length of a pay period, even if the contract starts or ends within it.
pub fn Timeline.pay_period_ticks(self, period: Span) -> Int? {
  calendar = try @calendar_in(period)
  stretches = @within(period)

  // The parts of a split month have to add up to one, so they go by the payroll's own months.
  if calendar is not :weeks and @is_employed_throughout(period) {
    return stretches.sum(stretch => {
      inside = stretch.span.overlap(period) else panic("these stretches overlap the period")
      stretch.ticks_at(stretch.day_ticks, inside)
    })
  }

  first = stretches[0]
  if stretches.all(stretch => stretch.day_ticks == first.day_ticks) {
    return first.ticks_at(first.day_ticks, period)
  }

  calendar.ticks(period)
}

// Whether a paycheck's hours count, which they do if its period's contracts are all hourly.
pub fn Timeline.hours_count_in(self, period: Span) -> Bool {
  @within(period).all(stretch => stretch.contract.basis is :hourly)
}

// Work is measured on weekdays, so someone who joins on a Friday can have three days' hours for one
// day at work. Only a paycheck for more than that is held to the hours in a week.
const long_weekend_hours: Hours = 72
const hours_in_a_week: Hours = 168

// Spreads the hours that a period's pay was for over its days, in proportion to their contracted
// hours, so add any leave first. This does nothing unless they count.
pub fn Timeline.set_hours(edit self, period: Span, hours: Hours) {
  require hours >= 0

  // However few of its days are at work, a paycheck for a long weekend's hours is accepted.
  claim if hours <= 72 { succeeds }

  if not @hours_count_in(period) { return }
  (from, to) = @isolate(period)

  // A day has a fifth of the weekly hours, so both of these are five times the hours.
  paid = i128(hours.units) * 5
  contracted = @stretches[from..to].sum(stretch => {
    if stretch.is_leave {
      0
    } else {
      stretch.span.working_days() * stretch.contract.weekly_hours.units
    }
  })

  for edit stretch in @stretches[from..to] {
    if stretch.is_leave or stretch.span.working_days() == 0 { continue }
    week = paid * stretch.contract.weekly_hours.units
    if hours > long_weekend_hours and week > i128(hours_in_a_week.units) * contracted {
      fail Conflict.too_many_hours
    }

    stretch.worked_load =
      Int(week * full_time_load / (i128(contracted) * stretch.contract.full_time_week.units))
  }
}

fn Timeline.calendar_in(self, span: Span) -> Calendar? {
  @within(span).first()?.contract.basis.calendar
}

// Returns none unless the span has a contract, and all of its contracts have the same calendar.
pub fn Timeline.only_calendar_in(self, span: Span) -> Calendar? {
  calendar = try @calendar_in(span)
  if @within(span).all(stretch => stretch.contract.basis.calendar == calendar) {
    calendar
  } else {
    none
  }
}

// They're in order.
pub fn Timeline.contracts(self) -> List<Contract> {
  var contracts = @stretches.map(stretch => stretch.contract)
  contracts.dedup()
  contracts
}

pub fn Timeline.has_contract_in(self, span: Span) -> Bool { not @within(span).is_empty() }

pub fn Timeline.is_employed_throughout(self, span: Span) -> Bool {
  days = @within(span).sum(stretch => stretch.span.overlap(span)?.working_days() else 0)
  days == span.working_days()
}

// The work that the days under contract would hold if they were full time, with no leave.
pub fn Timeline.employed(self, span: Span) -> Work { @measure(span, _ => full_time_load) }

// The work that the contracts call for, before any leave.
pub fn Timeline.contracted(self, span: Span) -> Work {
  @measure(span, stretch => stretch.contract.load())
}

pub fn Timeline.on_leave(self, span: Span) -> Work {
  @measure(span, stretch => if stretch.is_leave { stretch.contract.load() } else { 0 })
}

pub fn Timeline.worked(self, span: Span) -> Work {
  claim result == @work_in(span, :all)

  @measure(span, stretch => stretch.worked_load)
}

// The part of the work that a thirteenth installment pays for.
pub fn Timeline.worked_for_thirteenth(self, span: Span) -> Work {
  claim result == @work_in(span, :thirteenth)

  @measure(span, stretch => stretch.worked_load, :thirteenth)
}

// Each load is rounded down, so the work in the span is short by less than this.
pub fn Timeline.rounding_limit(self, span: Span) -> Work {
  claim result == @ticks_in(span)

  @measure(span, _ => 1)
}

// The work times the full-time week that it was done under, for averaging those weeks.
pub fn Timeline.worked_times_week(self, span: Span, portion: Portion) -> i128 {
  @measure(
    span,
    stretch => i128(stretch.worked_load) * stretch.contract.full_time_week.units,
    portion,
  )
}

fn Timeline.measure(self, span: Span, load: fn(Stretch) -> i128, portion: Portion = :all) -> Work {
  claim result == @stretches.sum(stretch => load(stretch) * stretch.ticks_in(span, portion))

  (from, to) = @positions(span)
  prove every stretch in @stretches[..from] { stretch.ticks_in(span, portion) == 0 }
  prove every stretch in @stretches[to..] { stretch.ticks_in(span, portion) == 0 }
  var total: Work = 0
  for at in from..to {
    invariant total == @stretches[..at].sum(done => load(done) * done.ticks_in(span, portion))

    stretch = @stretches[at]
    inside = stretch.span.overlap(span) else panic("these stretches overlap the span")
    prove stretch.ticks_in(span, portion)
      == stretch.clock(inside.last, :evening, portion)
        - stretch.clock(inside.first, :morning, portion)
    total += load(stretch) * stretch.ticks(inside, portion)
  }

  total
}

// A month's days have a number of ticks that 13 divides, so each portion is exact.
fn Stretch.ticks(self, part: Span, portion: Portion) -> Int {
  proved require @is_valid()
  claim result == @clock(part.last, :evening, portion) - @clock(part.first, :morning, portion)

  proof months_divide_by_13(part.first, :morning)
  proof months_divide_by_13(part.last, :evening)
  var regular = @ticks_at(@day_ticks, part), thirteenth = 0
  if @contract.basis is :thirteen_month {
    regular = regular / 13 * 12
    thirteenth = @ticks_at(@thirteenth_day_ticks, part) / 13
  }

  match portion {
    :all => regular + thirteenth
    :regular => regular
    :thirteenth => thirteenth
  }
}

fn Stretch.ticks_at(self, day_ticks: Int?, part: Span) -> Int {
  claim result
    == @clock_at(day_ticks, part.last, :evening) - @clock_at(day_ticks, part.first, :morning)

  each_day = day_ticks else return @contract.basis.calendar.ticks(part)
  each_day * part.working_days()
}

fn Timeline.within(self, span: Span) -> [Stretch] {
  (from, to) = @positions(span)
  @stretches[from..to]
}

// Returns the range of the stretches that have a day in the span.
fn Timeline.positions(self, span: Span) -> (Int, Int) {
  claim 0 <= result.0 <= result.1 <= @stretches.size
  claim every at, stretch in @stretches {
    (at < result.0) == (stretch.span.last < span.first)
      and (at >= result.1) == (stretch.span.first > span.last)
  }

  from = @stretches.partition_point(stretch => stretch.span.last < span.first)
  (from, from + @stretches[from..].partition_point(stretch => stretch.span.first <= span.last))
}

// Like `positions`, but first cuts any stretch that's only partly in the span.
fn Timeline.isolate(edit self, span: Span) -> (Int, Int) {
  claim @has_same_work_as(old self)
  claim 0 <= result.0 <= result.1 <= @stretches.size
  claim every at, stretch in @stretches {
    if result.0 <= at < result.1 {
      span.first <= stretch.span.first and stretch.span.last <= span.last
    } else {
      stretch.span.is_apart_from(span)
    }
  }

  @cut_before(span.first)
  if span.last.plus_days(1) is some(next) {
    @cut_before(next)
    prove every date: Date { (date <= span.last) == (date < next) } by {
      calendar.dates_are_in_order(date, span.last)
    }
  } else {
    prove every date: Date { date <= span.last }
  }

  @positions(span)
}

fn Timeline.cut_before(edit self, day: Date) {
  claim @has_same_work_as(old self)
  claim @is_cut_before(day)
  claim every other: Date {
    if (old self).is_cut_before(other) { @is_cut_before(other) }
  }

  at = @stretches.partition_point(stretch => stretch.span.last < day)
  whole = @stretches.get(at) else return
  if whole.span.first >= day { return }

  eve = day.plus_days(-1) else panic("the stretch has an earlier day")
  before = Stretch { ..whole, span: Span { first: whole.span.first, last: eve } }
  after = Stretch { ..whole, span: Span { first: day, last: whole.span.last } }
  prove every date: Date {
    every edge: Edge {
      before.work_by(date, edge, :all) + after.work_by(date, edge, :all)
        == whole.work_by(date, edge, :all)
    }
  } by {
    cut_keeps_work(whole, eve, day)
  }

  @stretches[at] = after
  @stretches.insert(at, before)
}
