// A record is one employee's pay in one calendar year.
import time { Year }
import ./agreed
import ./calendar { Span }
import ./payments { Earning, Money, Payment, is_within }
import ./payroll { Employee }
import ./rates
import ./timeline { Hours, Portion, Timeline, Work, full_time_year }

part proofs/records

// Names a record, as in ann:2026.
pub data RecordId { employee: Text, year: Year }

pub RecordId is Shown, FromText {
  misfit = "must be an employee and a year, such as ann:2026"

  fn text(self) -> Text { "{@employee}:{@year}" }

  fn read(text: Str) -> RecordId? {
    (employee, year) = text.cut_last(':')
    RecordId { employee, year: try Year.of(try (try year).parse_digits(10)) }
  }
}

pub type Record {
  pub readonly name: Text,
  pub readonly year: Year,
  pub readonly employee: read Employee,
  // The earnings whose periods reach into the year, whenever they were paid.
  pub readonly earnings: List<Earning>,
  pub readonly rate: Money?,
}
  // These hold for every record that a command prints, so the rules in proofs/records do too.
  claim @earnings
    == @employee.payments.filter_map(payment => earning_in(payment, @employee.timeline, @year))
  claim if @employee.agreed_pay is some(history) {
    history.has_rate(@rate, @year)
  } else {
    rates.is_rate_of(@rate, @earnings, @employee.timeline, @year)
  }

pub fn Record.of(name: Str, employee: read Employee, year: Year) -> Record {
  claim result.year == year and identical(result.employee, employee)

  earnings = employee.payments.filter_map(payment => {
    period = try payment.period
    if period.touches(year) { payment.earning(employee.timeline) } else { none }
  })

  rate = if employee.agreed_pay is some(history) {
    history.closing_term(year)?.annual
  } else {
    rates.annual_rate(earnings, employee.timeline, year)
  }

  Record { name, year, employee, earnings, rate }
}

// Whether its rate comes from the agreed pay, and not from paychecks.
pub fn Record.is_on_agreed_pay(self) -> Bool { @employee.agreed_pay is not none }

// Whether the employee had neither a contract nor a payment in the year.
pub fn Record.is_empty(self) -> Bool {
  not @employee.timeline.has_contract_in(Span.of_year(@year)) and @payments().is_empty()
}

pub fn Record.id(self) -> RecordId { RecordId { employee: @name, year: @year } }

// The payments that were made in the year, whenever they were earned.
pub fn Record.payments(self) -> List<Payment> {
  @employee.payments.filter(payment => payment.paid_on.year == @year)
}

// Whether any of the payment was paid or earned in the year.
pub fn Record.involves(self, payment: Payment) -> Bool {
  payment.paid_on.year == @year or (payment.period is some(period) and period.touches(@year))
}

pub fn Record.paid(self, payment: Payment) -> Money {
  if payment.paid_on.year == @year { payment.amount } else { 0 }
}

// The part of the payment that was earned in the year, or none if it's cancelled, or is base pay
// that can't be matched to any work. Overtime or a bonus with no period counts when it was paid.
pub fn Record.earned(self, payment: Payment) -> Money? {
  // Whenever it was paid, a payment with a period is earned in that period and nowhere else.
  claim if result is some(earned) and payment.period is some(period) {
    (period.touches(@year) or earned == 0)
      and (not (period.first.year == @year == period.last.year) or earned == payment.amount)
  }

  if payment.earning(@employee.timeline) is some(earning) {
    return earning.share_in(@year, @employee.timeline)
  }

  if payment.kind.is_base { return none }
  period = payment.period else return @paid(payment)
  payments.share_by_days(payment.amount, period, @year)
}

// Returns none unless the record is on agreed pay, and the payment is a paycheck with matching
// work.
pub fn Record.agreed_amount(self, payment: Payment) -> Money? {
  if not payment.kind.is_paycheck { return none }
  history = try @employee.agreed_pay
  agreed.amount_for(try payment.earning(@employee.timeline), history, @employee.timeline)
}

pub fn Record.cash(self) -> Money {
  claim result.units == @employee.payments.sum(paid => if paid.paid_on.year == @year {
    paid.amount.units
  } else {
    0
  })

  @employee.payments.sum(payment => @paid(payment))
}

// The number of days on which regular pay was paid, apart from cancelled rows and reversals.
pub fn Record.paydays(self) -> Int {
  regular = @payments().filter(payment => payment.counts_as(:regular))
  Set.of(regular.map(payment => payment.paid_on)).size
}

// An average of hours. Rounding it to hundredths would look like a difference in pay per hour.
pub type AverageHours = Decimal(12)

// For someone who moved office, this is the average over the work that the rate comes from, or on
// agreed pay, the week on the day that gives the rate. It's none if there's no rate.
pub fn Record.full_time_week(self) -> AverageHours? {
  scale = AverageHours(1).units / Hours(1).units
  if @employee.agreed_pay is some(history) {
    return AverageHours.units((try history.closing_term(@year)).full_time_week.units * scale)
  }

  var work: Work = 0, weeks: i128 = 0
  for earning in @earnings {
    if not earning.kind.is_paycheck { continue }
    span = earning.period.overlap(Span.of_year(@year)) else continue
    portion: Portion = if earning.kind is :thirteenth { :thirteenth } else { :regular }

    // Most paychecks are within the year, and measuring their work again would only be slower.
    work += if span == earning.period {
      earning.work
    } else {
      earning.kind.work_in(span, @employee.timeline)
    }

    weeks += @employee.timeline.worked_times_week(span, portion)
  }

  AverageHours.units(Int(try weeks.mul_div(scale, work, :half_even)))
}

pub fn Record.hourly_rate(self) -> Money? {
  (try @rate).mul_div_decimal(AverageHours(1), (try @full_time_week()) * 52, :half_even)
}
