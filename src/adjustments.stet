// Lists what lies between a record's annual rate and the cash that was paid in its year.
import ./agreed { Comparison }
import ./calendar { Span, ticks_per_year }
import ./payments { Earning, Money, Payment, is_within }
import ./rates
import ./records { Record }
import ./salaries { History }
import ./timeline { Work, full_time_year }

part proofs/adjustments

pub table Reason | label: Str                                | is_unexplained: Bool = false {
  partial_year   | "Partial year"
  contract_hours | "Contracted hours"
  unpaid_leave   | "Unpaid leave"
  paid_hours     | "Hours paid above or below contract"
  pay_changes    | "Pay changes during the year"
  extra_payday   | "Extra payday"
  year_end       | "Pay that crosses New Year"
  late_back_pay  | "Back pay paid in another year"
  overtime       | "Overtime"
  bonus          | "Bonus"
  late_extras    | "Overtime or bonus paid in another year"
  rounding       | "Rounding"
  over_agreed    | "Unexplained: pay above or below agreed"  | true
  unmatched_pay  | "Unexplained: pay with no matching work"  | true
  missing_pay    | "Unexplained: work with no pay on record" | true
}

// Whether a bridge has this line even if it's zero.
pub fn Reason.is_always_shown(self, on_agreed_pay: Bool) -> Bool {
  @is_unexplained and (on_agreed_pay or self is not :over_agreed)
}

pub data Adjustment { reason: Reason, amount: Money }

// Returns an adjustment for every reason, in order. Time is valued at `rate`, which has to be the
// record's own if it has one.
pub fn from_rate_to_cash(record: Record, rate: Money) -> List<Adjustment> {
  require record.rate is none or record.rate == rate
  claim rate + result.sum(adjustment => adjustment.amount) == record.cash()
  claim result.size == Reason.all.size
  claim every at, adjustment in result { adjustment.reason == Reason.all[at] }
  claim every adjustment in result {
    holds_its_amount(adjustment.reason, adjustment.amount, record, rate)
  }

  time = value_time(record, rate)
  cash = sort_cash(record)
  extra_payday = extra_payday(record)
  pay = compare_pay(record, rate)

  // A calendar year of weekly pay earns for a day or two more than 52 weeks, and that pay waits for
  // the extra payday. So for steady pay, these parts cancel out.
  var year_end =
    cash.late_paychecks - extra_payday + time.worked - time.with_paid_hours + pay.shifted
  var rounding = cash.base - (pay.worked + pay.over_agreed + pay.shifted + pay.missing_pay)

  // They're rounded separately, which can leave a cent on each line that only undoes the other.
  if year_end == -rounding {
    year_end = 0
    rounding = 0
  }

  // A cancelled paycheck and its reversal come to nothing, unless they were paid in different
  // years. Then each is in its own year's cash, which the lines still have to add up to.
  year_end += cash.cancelled

  [
    Adjustment { reason: :partial_year, amount: time.employed - rate },
    Adjustment { reason: :contract_hours, amount: time.contracted - time.employed },
    Adjustment { reason: :unpaid_leave, amount: time.after_leave - time.contracted },
    Adjustment {
      reason: :paid_hours,
      amount: time.with_paid_hours - time.after_leave + cash.corrected_hours,
    },
    Adjustment { reason: :pay_changes, amount: pay.worked - time.worked },
    Adjustment { reason: :extra_payday, amount: extra_payday },
    Adjustment { reason: :year_end, amount: year_end },
    Adjustment { reason: :late_back_pay, amount: cash.late_back_pay },
    Adjustment { reason: :overtime, amount: cash.overtime },
    Adjustment { reason: :bonus, amount: cash.bonus },
    Adjustment { reason: :late_extras, amount: cash.late_extras },
    Adjustment { reason: :rounding, amount: rounding },
    Adjustment { reason: :over_agreed, amount: pay.over_agreed },
    Adjustment { reason: :unmatched_pay, amount: cash.unmatched },
    Adjustment { reason: :missing_pay, amount: pay.missing_pay },
  ]
}

// With no agreed pay, every day's pay is taken to be the rate, which comes from what was paid.
fn compare_pay(record: Record, rate: Money) -> Comparison {
  proved require record.rate is none or record.rate == rate
  claim accounts_for_base_pay(result, record, rate)

  (timeline, year) = (record.employee.timeline, record.year)
  if record.employee.agreed_pay is some(history) {
    proof base_pay_is_shared(record)
    proof agreed.comparison_leaves_only_rounding(record.earnings, history, timeline, year)
    return agreed.compare(record.earnings, history, timeline, year)
  }

  proof rate_leaves_only_rounding(record, rate)
  Comparison {
    worked: rates.value_of(timeline.worked(Span.of_year(year)), rate.units),
    over_agreed: 0,
    shifted: 0,
    missing_pay: rates.back_pay_for_unpaid_work(record.earnings, timeline, year)
      - rates.value_of(rates.unpaid_work(record.earnings, timeline, year), rate.units),
  }
}

// What the year's time is worth, as each thing is taken into account in turn. All but `worked` are
// within a standard year.
data TimeValues {
  employed: Money,
  contracted: Money,
  after_leave: Money,
  with_paid_hours: Money,
  worked: Money,
}

fn value_time(record: Record, rate: Money) -> TimeValues {
  claim result.worked.units
    == rates.worth(record.employee.timeline.work_in(Span.of_year(record.year), :all), rate.units)

  timeline = record.employee.timeline
  year = Span.of_year(record.year)
  (employed, contracted) = (timeline.employed(year), timeline.contracted(year))
  (on_leave, worked) = (timeline.on_leave(year), timeline.worked(year))

  standard_employed: Work = if timeline.is_employed_throughout(year) {
    full_time_year
  } else {
    min(employed, full_time_year)
  }

  standard_contracted: Work = if standard_employed == employed {
    contracted
  } else {
    contracted.mul_div(standard_employed, employed, :half_even)
      else panic("the employee has working days in the year")
  }

  TimeValues {
    employed: rates.value_of(standard_employed, rate.units),
    contracted: rates.value_of(standard_contracted, rate.units),
    after_leave: rates.value_of(standard_contracted - on_leave, rate.units),
    with_paid_hours: rates.value_of(standard_contracted - contracted + worked, rate.units),
    worked: rates.value_of(worked, rate.units),
  }
}

// The year's cash by what it was for. The first four amounts are what was earned in the year, and
// each `late_` amount is what was paid in it less what was earned.
data Cash {
  base: Money = 0,  // This leaves out the corrections of hours.
  corrected_hours: Money = 0,
  overtime: Money = 0,
  bonus: Money = 0,
  late_paychecks: Money = 0,
  late_back_pay: Money = 0,
  late_extras: Money = 0,
  unmatched: Money = 0,
  cancelled: Money = 0,
}

spec fn Cash.total_cents(self) -> Int {
  @base.units
    + @corrected_hours.units
    + @overtime.units
    + @bonus.units
    + @late_paychecks.units
    + @late_back_pay.units
    + @late_extras.units
    + @unmatched.units
    + @cancelled.units
}

fn sort_cash(record: Record) -> Cash {
  claim result.total_cents() == record.cash().units
  claim result.base.units == base_cents(record)
  claim result.unmatched.units == unmatched_cents(record)
  claim result.late_back_pay.units == late_back_pay_cents(record)

  var cash = Cash {}
  for at, payment in record.employee.payments {
    invariant cash.total_cents()
      == record.employee.payments[..at].sum(done => record.paid(done).units)
    invariant cash.base.units == record.employee.payments[..at].sum(done => base_part(done, record))
    invariant cash.unmatched.units
      == record.employee.payments[..at].sum(done => unmatched_part(done, record))
    invariant cash.late_back_pay.units
      == record.employee.payments[..at].sum(done => late_back_pay_part(done, record))

    proof base_part_is_a_share(payment, record)
    if not record.involves(payment) { continue }
    paid = record.paid(payment)
    earned = record.earned(payment) else {
      if payment.is_cancelled { cash.cancelled += paid } else { cash.unmatched += paid }
      continue
    }

    match payment.kind {
      :regular | :thirteenth => {
        cash.base += earned
        cash.late_paychecks += paid - earned
      }
      :back_pay => {
        if payment.corrects_hours { cash.corrected_hours += earned } else { cash.base += earned }
        cash.late_back_pay += paid - earned
      }
      :overtime => {
        cash.overtime += earned
        cash.late_extras += paid - earned
      }
      :bonus => {
        cash.bonus += earned
        cash.late_extras += paid - earned
      }
    }
  }

  cash
}

// The regular pay that came after the year's paychecks had already covered a standard year, such as
// a 27th biweekly one. Going by their periods also works for hourly pay, which has no set schedule.
fn extra_payday(record: Record) -> Money {
  timeline = record.employee.timeline
  var ticks = 0, extra: Money = 0
  for payment in record.payments() {
    if not payment.counts_as(:regular) { continue }
    period = payment.period else continue

    // A paycheck for a period of leave is a payday too, but its amount is unexplained.
    if ticks >= ticks_per_year and payment.earning(timeline) is not none { extra += payment.amount }
    ticks += timeline.pay_period_ticks(period) else 0
  }

  extra
}
