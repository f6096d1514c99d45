// Reads the CSV files, and refuses data that would make a comparison wrong.
import csv
import time { Date }
import ./back_pay
import ./calendar { Span }
import ./deductions
import ./pay_periods
import ./payments { Kind, Money, Payment }
import ./reversals
import ./salaries { History, Per, Salary }
import ./thirteenths
import ./timeline { Basis, Contract, FullTimeWeek, Hours, Timeline, WeeklyHours }

// The text of each file. The salaries are only given to compare on agreed pay.
pub data Files {
  offices: Text,
  contracts: Text,
  leave: Text,
  payments: Text,
  salaries: Text? = none,
}

pub data Employee {
  timeline: Timeline,
  payments: List<Payment> = [],  // These are in the order paid, with deductions in parts.
  agreed_pay: History? = none,   // With salaries, everyone has this, even if they have no row.
}

pub data Invalid { file: Text, line: Int, message: Text }

type Name = Text where not it.is_blank(), "can't be blank"
type PaidHours = Hours where it >= 0, "can't be negative"

data OfficeRow { office: Name, full_time_hours: FullTimeWeek }

data ContractRow {
  employee: Name,
  office: Name,
  from: Date,
  to: Date?,
  basis: Basis,
  weekly_hours: WeeklyHours,
}

data LeaveRow { employee: Name, from: Date, to: Date }

data PaymentRow {
  employee: Name,
  paid_on: Date,
  kind: Kind,
  amount: Money,
  earned_from: Date?,
  earned_to: Date?,
  hours: PaidHours?,
}

data SalaryRow { employee: Name, from: Date, amount: Money, per: Per }

OfficeRow is csv.Csv
ContractRow is csv.Csv
LeaveRow is csv.Csv
PaymentRow is csv.Csv
SalaryRow is csv.Csv

// What's wrong with the row that's being read.
data BadRow { message: Text }

// A payment that still has to be checked against the employee's others.
data Entry { line: Int, payment: Payment, hours: PaidHours? }

const last_date = Date { year: 9999, month: 12, day: 31 }

// With an employee's amounts under this, every later sum and product fits its type.
const max_total: Money = 10_000_000_000_000

// Returns the employees by name, in the order that contracts.csv first lists them.
pub fn read_employees(files: Files) -> Map<Text, Employee> {
  var employees = read_contracts(files.contracts, read_offices(files.offices))
  if files.salaries is some(text) { read_salaries(text, edit employees) }

  for_each_row<LeaveRow>("leave.csv", files.leave, (row, _) => {
    edit employee = employees.get(row.employee) else fail no_contract(row.employee)
    employee.timeline.add_leave(span_of(row.from, row.to))
  })

  var entries = Map<Text, List<Entry>>()
  for_each_row<PaymentRow>("payments.csv", files.payments, (row, line) => {
    if not employees.has(row.employee) { fail no_contract(row.employee) }
    entries.get_or_insert(row.employee, [])
      .push(Entry { line, payment: row.payment(), hours: row.hours })
  })

  for name, edit employee in employees {
    if entries.swap_remove(name) is some(own) { employee.set_payments(own) }
  }

  employees
}

fn read_offices(text: Str) -> Map<Text, FullTimeWeek> {
  var weeks = Map<Text, FullTimeWeek>()
  for_each_row<OfficeRow>("offices.csv", text, (row, _) => {
    if weeks.has(row.office) {
      fail BadRow { message: "the office {row.office} is listed twice" }
    }

    weeks[row.office] = row.full_time_hours
  })

  weeks
}

fn read_contracts(text: Str, weeks: Map<Text, FullTimeWeek>) -> Map<Text, Employee> {
  var employees = Map<Text, Employee>()
  for_each_row<ContractRow>("contracts.csv", text, (row, _) => {
    full_time_week = weeks.get(row.office)
      else fail BadRow { message: "the office {row.office} isn't in offices.csv" }
    span = span_of(row.from, row.to else last_date)
    contract = Contract { span, basis: row.basis, weekly_hours: row.weekly_hours, full_time_week }
    edit employee = employees.get_or_insert(row.employee, Employee { timeline: Timeline.new() })
    employee.timeline.add_contract(contract) catch conflict {
      fail BadRow { message: conflict.message }
    }
  })

  employees
}

fn read_salaries(text: Str, edit employees: Map<Text, Employee>) {
  var listed = Map<Text, Map<Date, Salary>>()
  for_each_row<SalaryRow>("salaries.csv", text, (row, _) => {
    if not employees.has(row.employee) { fail no_contract(row.employee) }
    salary = row.salary()
    edit own = listed.get_or_insert(row.employee, Map())
    if own.has(row.from) {
      fail BadRow { message: "{row.employee} already has a row from {row.from}" }
    }

    own[row.from] = salary
  })

  for name, edit employee in employees {
    own = listed.get(name)?.values() else []
    employee.agreed_pay =
      History.of(own.sorted_by(salary => salary.from), employee.timeline.contracts())
  }
}

fn SalaryRow.salary(self) -> Salary {
  if not (0 < @amount <= @per.limit) {
    limit = @per.limit.text().with_commas()
    fail BadRow { message: "amount: must be above 0 and at most {limit} per {@per.name}" }
  }

  Salary { from: @from, amount: @amount, per: @per }
}

fn PaymentRow.payment(self) -> Payment {
  period: Span? = match (@earned_from, @earned_to) {
    (some(first), some(last)) => span_of(first, last)
    (none, none) => none
    else => fail BadRow { message: "give both earned_from and earned_to, or neither" }
  }

  Payment { paid_on: @paid_on, kind: @kind, amount: @amount, period }
}

fn Employee.set_payments(edit self, take entries: List<Entry>) {
  // This needs the file's order, and the periods as they're listed.
  if entries.any(entry => entry.payment.is_reversal()) {
    for at, payment in reversals.cancel(entries.map(entry => entry.payment)) {
      entries[at].payment = payment
    }
  }

  entries.sort_by(entry => entry.payment.period?.first else last_date)
  for kind in Kind.all {
    if kind.is_paycheck { check_periods(entries, kind) }
  }

  // This comes first, so that a thirteenth for 21 November to 20 December isn't taken to show that
  // thirteenths go by the payroll's months.
  listed = periods_of(entries, :thirteenth)
  for edit entry in entries {
    if not entry.payment.counts_as(:thirteenth) { continue }
    entry.payment = thirteenths.matched(entry.payment, @timeline, listed)
  }

  periods = periods_of(entries, :regular)
  pay_periods.measure_by_payroll(edit @timeline, periods)
  if entries.any(entry => pay_periods.is_thirteenth_for_payrolls_year(entry.payment, @timeline)) {
    @timeline.measure_thirteenths_by_payroll()
  }

  var with_hours = List<Span>()
  for entry in entries {
    if not entry.payment.counts_as(:regular) { continue }
    period = entry.payment.period else continue
    hours = entry.hours else continue
    @timeline.set_hours(period, hours) catch conflict { fail entry.invalid(conflict.message) }
    with_hours.push(period)
  }

  for edit entry in entries {
    if entry.payment.kind is not :back_pay { continue }
    entry.payment.corrects_hours = entry.hours is some(hours)
      and back_pay.corrects_hours(entry.payment, hours, @timeline, periods, with_hours)
    entry.payment = back_pay.matched(entry.payment, @timeline, periods)
  }

  check_total(entries, @timeline)
  entries.sort_by(entry => entry.payment.paid_on)
  if entries.any(entry => entry.payment.kind is :back_pay and entry.payment.amount < 0) {
    // Splitting needs the amounts to be in range, and gives its parts new annual rates.
    entries = split_deductions(entries, @timeline)
    check_total(entries, @timeline)
  }

  @payments = entries.map(entry => entry.payment)
}

fn split_deductions(entries: [Entry], timeline: Timeline) -> List<Entry> {
  var split = List<Entry>()
  for at, parts in deductions.split(entries.map(entry => entry.payment), timeline) {
    for payment in parts { split.push(Entry { ..entries[at], payment }) }
  }

  split
}

fn periods_of(entries: [Entry], kind: Kind) -> List<Span> {
  entries.filter_map(entry => if entry.payment.counts_as(kind) {
    entry.payment.period
  } else {
    none
  })
}

// A second paycheck for a day might be a duplicate or a top-up, which give different rates, and a
// reversal that cancels nothing might be for part of one. The entries are in the order that their
// periods start.
fn check_periods(entries: [Entry], kind: Kind) {
  var previous: (Int, Span)? = none
  for entry in entries {
    if entry.payment.kind != kind or entry.payment.is_cancelled { continue }
    period = entry.payment.period else continue
    if previous is some((line, earlier)) and period.first <= earlier.last {
      fail entry.invalid(
        "line {line} already pays for some of these days; list a correction as back_pay"
      )
    }

    previous = (entry.line, period)
  }
}

fn check_total(entries: [Entry], timeline: Timeline) {
  var total: i128 = 0
  for entry in entries {
    total += i128(entry.payment.amount.units).abs()
    if total <= max_total.units and entry.payment.earning(timeline) is some(earning) {
      total += earning.annual_cents().abs()
    }

    if total > max_total.units {
      fail entry.invalid("the employee's amounts and their annual rates add up to over 10 trillion")
    }
  }
}

fn Entry.invalid(self, message: Str) -> Invalid {
  Invalid { file: "payments.csv", line: @line, message }
}

fn no_contract(employee: Str) -> BadRow { BadRow { message: "{employee} isn't in contracts.csv" } }

fn span_of(first: Date, last: Date) -> Span {
  if last < first { fail BadRow { message: "the period ends before it starts" } }
  Span { first, last }
}

// Passes each row to `handle` with its line number.
fn for_each_row<Row: csv.Csv + Owned>(file: Str, text: Str, handle: fn(Row, Int) fails BadRow) {
  var line = 1
  {
    var reader = csv.named_reader(text, ',')
    reader.rename_columns(name => name.trim().lower_ascii())
    for column in csv.column_names<Row>() {
      if not reader.names.has(column) { fail BadRow { message: "there's no column {column}" } }
    }

    while reader.next() {
      line = reader.line
      handle(reader.decode<Row>(csv.RecordOptions { trim_cells: true }), line)
    }
  } catch e {
    fail match e {
      BadRow(bad) => Invalid { file, line, message: bad.message }
      csv.ParseError(bad) => Invalid { file, line: bad.line, message: "{bad.kind.message()}" }
      csv.RecordError(bad) => Invalid { file, line: bad.line, message: describe(bad) }
    }
  }
}

fn describe(bad: csv.RecordError) -> Text {
  hint = if bad.hint.is_empty() { "" } else { " ({bad.hint})" }
  "{bad.column}: {bad.message}{hint}"
}
