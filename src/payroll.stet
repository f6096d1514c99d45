// Reads the CSV files, and refuses data that would make a comparison wrong.
import csv
import time { Date }
import ./calendar { Span, last_date }
import ./payments { Kind, Money, Payment }
import ./salaries { History, Per, Salary }
import ./settlement { PaidHours }
import ./timeline { Basis, Contract, FullTimeWeek, Timeline, WeeklyHours }

// The text of each file. The salaries are only given to compare on agreed pay.
pub data Files {
  offices: Text,
  contracts: Text,
  leave: Text,
  payments: Text,
  salaries: Text? = none,
}

pub data Employee {
  timeline: Timeline,
  payments: List<Payment> = [],  // These are in the order paid, with deductions in parts.
  agreed_pay: History? = none,   // With salaries, everyone has this, even if they have no row.
}

pub data Invalid { file: Text, line: Int, message: Text }

type Name = Text where not it.is_blank(), "can't be blank"

data OfficeRow { office: Name, full_time_hours: FullTimeWeek }

data ContractRow {
  employee: Name,
  office: Name,
  from: Date,
  to: Date?,
  basis: Basis,
  weekly_hours: WeeklyHours,
}

data LeaveRow { employee: Name, from: Date, to: Date }

data PaymentRow {
  employee: Name,
  paid_on: Date,
  kind: Kind,
  amount: Money,
  earned_from: Date?,
  earned_to: Date?,
  hours: PaidHours?,
}

data SalaryRow { employee: Name, from: Date, amount: Money, per: Per }

OfficeRow is csv.Csv
ContractRow is csv.Csv
LeaveRow is csv.Csv
PaymentRow is csv.Csv
SalaryRow is csv.Csv

// What's wrong with the row that's being read.
data BadRow { message: Text }

// Returns the employees by name, in the order that contracts.csv first lists them.
pub fn read_employees(files: Files) -> Map<Text, Employee> {
  var employees = read_contracts(files.contracts, read_offices(files.offices))
  if files.salaries is some(text) { read_salaries(text, edit employees) }
  read_leave(files.leave, edit employees)
  read_payments(files.payments, edit employees)
  employees
}

fn read_offices(text: Str) -> Map<Text, FullTimeWeek> {
  var weeks = Map<Text, FullTimeWeek>()
  for_each_row<OfficeRow>("offices.csv", text, (row, _) => {
    if weeks.has(row.office) {
      fail BadRow { message: "the office {row.office} is listed twice" }
    }

    weeks[row.office] = row.full_time_hours
  })

  weeks
}

fn read_contracts(text: Str, weeks: Map<Text, FullTimeWeek>) -> Map<Text, Employee> {
  var employees = Map<Text, Employee>()
  for_each_row<ContractRow>("contracts.csv", text, (row, _) => {
    full_time_week = weeks.get(row.office)
      else fail BadRow { message: "the office {row.office} isn't in offices.csv" }
    span = span_of(row.from, row.to else last_date)
    contract = Contract { span, basis: row.basis, weekly_hours: row.weekly_hours, full_time_week }
    edit employee = employees.get_or_insert(row.employee, Employee { timeline: Timeline.new() })
    employee.timeline.add_contract(contract) catch conflict {
      fail BadRow { message: conflict.message }
    }
  })

  employees
}

fn read_salaries(text: Str, edit employees: Map<Text, Employee>) {
  var listed = Map<Text, Map<Date, Salary>>()
  for_each_row<SalaryRow>("salaries.csv", text, (row, _) => {
    if not employees.has(row.employee) { fail no_contract(row.employee) }
    salary = row.salary()
    edit own = listed.get_or_insert(row.employee, Map())
    if own.has(row.from) {
      fail BadRow { message: "{row.employee} already has a row from {row.from}" }
    }

    own[row.from] = salary
  })

  for name, edit employee in employees {
    own = listed.get(name)?.values() else []
    employee.agreed_pay =
      History.of(own.sorted_by(salary => salary.from), employee.timeline.contracts())
  }
}

fn read_leave(text: Str, edit employees: Map<Text, Employee>) {
  for_each_row<LeaveRow>("leave.csv", text, (row, _) => {
    edit employee = employees.get(row.employee) else fail no_contract(row.employee)
    employee.timeline.add_leave(span_of(row.from, row.to))
  })
}

// This needs the leave to have been read.
fn read_payments(text: Str, edit employees: Map<Text, Employee>) {
  var rows = Map<Text, List<settlement.Row>>()
  for_each_row<PaymentRow>("payments.csv", text, (row, line) => {
    edit own = rows.get_or_insert(row.employee, [])
    if own.is_empty() and not employees.has(row.employee) { fail no_contract(row.employee) }
    own.push(settlement.Row { line, listed: row.payment(), hours: row.hours })
  })

  for name, edit employee in employees {
    own = rows.swap_remove(name) else continue
    employee.payments = settlement.settle(own, edit employee.timeline) catch refusal {
      fail Invalid { file: "payments.csv", line: refusal.line, message: refusal.message }
    }
  }
}

fn SalaryRow.salary(self) -> Salary {
  if not (0 < @amount <= @per.limit) {
    limit = @per.limit.text().with_commas()
    fail BadRow { message: "amount: must be above 0 and at most {limit} per {@per.name}" }
  }

  Salary { from: @from, amount: @amount, per: @per }
}

fn PaymentRow.payment(self) -> Payment {
  period: Span? = match (@earned_from, @earned_to) {
    (some(first), some(last)) => span_of(first, last)
    (none, none) => none
    else => fail BadRow { message: "give both earned_from and earned_to, or neither" }
  }

  Payment { paid_on: @paid_on, kind: @kind, amount: @amount, period }
}

fn no_contract(employee: Str) -> BadRow { BadRow { message: "{employee} isn't in contracts.csv" } }

fn span_of(first: Date, last: Date) -> Span {
  if last < first { fail BadRow { message: "the period ends before it starts" } }
  Span { first, last }
}

// Passes each row to `handle` with its line number.
fn for_each_row<Row: csv.Csv + Owned>(file: Str, text: Str, handle: fn(Row, Int) fails BadRow) {
  var line = 1
  {
    var reader = csv.named_reader(text, ',')
    reader.rename_columns(name => name.trim().lower_ascii())
    for column in csv.column_names<Row>() {
      if not reader.names.has(column) { fail BadRow { message: "there's no column {column}" } }
    }

    while reader.next() {
      line = reader.line
      handle(reader.decode<Row>(csv.RecordOptions { trim_cells: true }), line)
    }
  } catch e {
    fail match e {
      BadRow(bad) => Invalid { file, line, message: bad.message }
      csv.ParseError(bad) => Invalid { file, line: bad.line, message: "{bad.kind.message()}" }
      csv.RecordError(bad) => Invalid { file, line: bad.line, message: describe(bad) }
    }
  }
}

fn describe(bad: csv.RecordError) -> Text {
  hint = if bad.hint.is_empty() { "" } else { " ({bad.hint})" }
  "{bad.column}: {bad.message}{hint}"
}
