// The command line, and the only code that reads files or prints.
import cli
import io
import system
import time { Year }
import ./calendar { Span }
import ./payroll { Employee }
import ./records { Record, RecordId }
import ./reports

// Puts hourly, weekly and monthly pay on one full-time yearly basis.
// FOLDER holds offices.csv, contracts.csv, leave.csv and payments.csv, and for --agreed,
// salaries.csv.
type Command =
  // list everyone's annual rate
  | rates(folder: cli.File, years: Years, OutputOptions, Options)
  // explain one record, such as ann:2026
  | show(folder: cli.File, record: RecordId, Options)
  // explain the gap between two records
  | bridge(folder: cli.File, from: RecordId, to: RecordId, Options)

type Years = List<Year> where it.size > 0, "give at least one year"

data OutputOptions {
  csv: Bool,  // print CSV for a spreadsheet
}

data Options {
  agreed: Bool,  // compare on the agreed pay in salaries.csv
}

Command is cli.Cli

data NoRecord { message: Text }

fn load(folder: Path, on_agreed_pay: Bool) -> Map<Text, Employee> {
  payroll.read_employees(payroll.Files {
    offices: io.read_text("{folder}/offices.csv"),
    contracts: io.read_text("{folder}/contracts.csv"),
    leave: io.read_text("{folder}/leave.csv"),
    payments: io.read_text("{folder}/payments.csv"),
    salaries: if on_agreed_pay { io.read_text("{folder}/salaries.csv") } else { none },
  })
}

fn list_rates(
  employees: Map<Text, Employee>,
  years: [Year],
  output: OutputOptions,
  options: Options,
) -> Text {
  var list = reports.RateList.new(options.agreed)
  for name, employee in employees {
    for year in years {
      record = Record.of(name, employee, year)
      if not record.is_empty() { list.add(record) }
    }
  }

  if output.csv { list.as_csv() } else { list.as_table() }
}

fn find(employees: Map<Text, Employee>, id: RecordId) -> Record {
  employee = employees.get(id.employee)
    else fail NoRecord { message: "{id.employee} isn't in contracts.csv" }
  record = Record.of(id.employee, employee, id.year)
  if record.is_on_agreed_pay() and record.rate is none {
    fail NoRecord { message: "{id} has no rate: {why_no_agreed_rate(record)}" }
  }

  if record.is_empty() { fail NoRecord { message: nothing_in(id) } }
  record
}

fn nothing_in(id: RecordId) -> Text { "{id.employee} has no contract or payment in {id.year}" }

fn why_no_agreed_rate(record: Record) -> Text {
  if record.is_empty() { return nothing_in(record.id()) }
  if record.employee.timeline.employed(Span.of_year(record.year)) == 0 {
    "its year has no weekday under contract"
  } else {
    "no row of salaries.csv covers its first weekday under contract"
  }
}

fn run(command: Command) -> Text {
  match command {
    :rates(folder, years, output, options) =>
      list_rates(load(folder.path(), options.agreed), years, output, options)
    :show(folder, id, options) => {
      employees = load(folder.path(), options.agreed)
      reports.statement(find(employees, id))
    }
    :bridge(folder, from, to, options) => {
      employees = load(folder.path(), options.agreed)
      reports.bridge(find(employees, from), find(employees, to))
    }
  }
}

// Prints the message on standard error, with any control characters escaped, and returns the code.
fn report_error(exit_code: u8, message: Str) -> u8 {
  io.report(exit_code, "annual-pay: {system.unquoted_line(message)}")
}

fn main() -> u8 {
  command = cli.read<Command>("annual-pay") catch e { return cli.report(e) }
  output = run(command) catch e {
    return match e {
      payroll.Invalid(bad) => report_error(1, "{bad.file}, line {bad.line}: {bad.message}")
      NoRecord(missing) => report_error(1, missing.message)
      io.Error(reason) => report_error(2, "{reason}")
    }
  }

  io.with_stdout(print => print(output)) catch e {
    return report_error(3, "the output is incomplete: {e}")
  }

  0
}
