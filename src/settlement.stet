// Settles one employee's working time, and the period that each of their payments counts for.
//
// A `Listing` has the periods as payroll listed them, and a `Ledger` has those that they count for.
import ./back_pay { Paychecks }
import ./calendar { Span, last_date }
import ./deductions
import ./pay_periods
import ./payments { Kind, Money, Payment }
import ./reversals
import ./thirteenths
import ./timeline { Hours, Timeline }

pub type PaidHours = Hours where it >= 0, "can't be negative"

// A line of payments.csv. Nothing changes its period.
pub data Row { line: Int, listed: Payment, hours: PaidHours? }

// A line that doesn't fit with the employee's others.
pub data Refusal { line: Int, message: Text }

// The rows are in the file's order, and the timeline has the contracts and the leave. Returns the
// payments in the order that they were paid, with deductions in parts.
pub fn settle(take rows: List<Row>, edit timeline: Timeline) -> List<Payment> {
  listing = Listing.of(rows)

  // The paychecks complete the working time.
  listing.measure_months(edit timeline)
  listing.spread_hours(edit timeline)

  // The working time then decides what each payment counts for.
  ledger = Ledger.of(listing.entries(timeline), timeline)
  ledger.with_deductions_split(timeline).payments()
}

// The rows with their reversals cancelled, and no day that's paid twice. Each list is in the order
// that its periods start, and the last two leave out cancelled rows and reversals.
data Listing { rows: List<Row>, regular: Paychecks, thirteenth_periods: List<Span> }

fn Listing.of(take rows: List<Row>) -> Listing {
  // This comes before the sort, since its ties go by the file's order.
  cancel_reversals(edit rows)

  rows.sort_by(row => row.listed.period?.first else last_date)
  for kind in Kind.all {
    if kind.is_paycheck { refuse_overlaps(rows, kind) }
  }

  with_hours = rows.filter_map(row => {
    if row.hours is none { none } else { row.period_as(:regular) }
  })

  regular = Paychecks { periods: rows.filter_map(row => row.period_as(:regular)), with_hours }
  thirteenth_periods = rows.filter_map(row => row.period_as(:thirteenth))
  Listing { rows, regular, thirteenth_periods }
}

fn Row.period_as(self, kind: Kind) -> Span? {
  if @listed.counts_as(kind) { @listed.period } else { none }
}

fn cancel_reversals(edit rows: List<Row>) {
  if not rows.any(row => row.listed.is_reversal()) { return }
  for at, marked in reversals.cancel(rows.map(row => row.listed)) { rows[at].listed = marked }
}

// A second paycheck for a day might be a duplicate or a top-up, which give different rates, and a
// reversal that cancels nothing might be for part of one. The rows are in the order that their
// periods start.
fn refuse_overlaps(rows: [Row], kind: Kind) {
  var previous: (Int, Span)? = none
  for row in rows {
    if row.listed.kind != kind or row.listed.is_cancelled { continue }
    period = row.listed.period else continue
    if previous is some((line, earlier)) and period.first <= earlier.last {
      message = "line {line} already pays for some of these days; list a correction as back_pay"
      fail Refusal { line: row.line, message }
    }

    previous = (row.line, period)
  }
}

fn Listing.measure_months(self, edit timeline: Timeline) {
  pay_periods.measure_by_payroll(edit timeline, @regular.periods)

  // A thirteenth that's listed for 21 November to 20 December, but counts for the calendar year,
  // doesn't show that thirteenths go by the payroll's months.
  go_by_payroll = @rows.any(row => {
    if not row.listed.counts_as(:thirteenth) { return false }
    counted = thirteenths.widened(row.listed, timeline, @thirteenth_periods)
    pay_periods.is_thirteenth_for_payrolls_year(counted, timeline)
  })

  if go_by_payroll { timeline.measure_thirteenths_by_payroll() }
}

fn Listing.spread_hours(self, edit timeline: Timeline) {
  for row in @rows {
    period = row.period_as(:regular) else continue
    hours = row.hours else continue
    timeline.set_hours(period, hours) catch conflict {
      fail Refusal { line: row.line, message: conflict.message }
    }
  }
}

// Thirteenths and back pay can count for more days than they list, and back pay can correct hours.
fn Listing.entries(self, timeline: Timeline) -> List<Entry> {
  @rows.map(row => {
    counted = if row.listed.counts_as(:thirteenth) {
      thirteenths.widened(row.listed, timeline, @thirteenth_periods)
    } else if row.listed.kind is :back_pay {
      back_pay.counted(row.listed, row.hours, timeline, @regular)
    } else {
      row.listed
    }

    Entry { line: row.line, counted }
  })
}

// A payment, or a part of a deduction, with the period that it counts for.
data Entry { line: Int, counted: Payment }

// The entries are in the order that they were paid, and their total is in range.
data Ledger { entries: List<Entry> }

fn Ledger.of(take entries: List<Entry>, timeline: Timeline) -> Ledger {
  check_total(entries, timeline)
  entries.sort_by(entry => entry.counted.paid_on)
  Ledger { entries }
}

fn Ledger.payments(self) -> List<Payment> { @entries.map(entry => entry.counted) }

// Splitting relies on this ledger's total being in range. The parts have new annual rates, so they
// make a ledger of their own.
fn Ledger.with_deductions_split(take self, timeline: Timeline) -> Ledger {
  if not @entries.any(entry => entry.counted.kind is :back_pay and entry.counted.amount < 0) {
    return self
  }

  var split = List<Entry>()
  for at, parts in deductions.split(@payments(), timeline) {
    for counted in parts { split.push(Entry { line: @entries[at].line, counted }) }
  }

  Ledger.of(split, timeline)
}

// With an employee's amounts under this, every later sum and product fits its type.
const max_total: Money = 10_000_000_000_000

fn check_total(entries: [Entry], timeline: Timeline) {
  var total: i128 = 0
  for entry in entries {
    total += i128(entry.counted.amount.units).abs()
    if total <= max_total.units and entry.counted.earning(timeline) is some(earning) {
      total += earning.annual_cents().abs()
    }

    if total > max_total.units {
      message = "the employee's amounts and their annual rates add up to over 10 trillion"
      fail Refusal { line: entry.line, message }
    }
  }
}
