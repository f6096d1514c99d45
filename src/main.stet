// The command line, and the only code that reads files or prints.
import cli
import io
import system
import time { Year }
import ./payroll { Employee }
import ./records { Record, RecordId }
import ./reports

// Puts hourly, weekly and monthly pay on one full-time yearly basis.
// FOLDER holds offices.csv, contracts.csv, leave.csv and payments.csv.
type Command =
  | rates(folder: cli.File, years: Years, RatesOptions)     // list everyone's annual rate
  | show(folder: cli.File, record: RecordId)                // explain one record, such as ann:2026
  | bridge(folder: cli.File, from: RecordId, to: RecordId)  // explain the gap between two records

type Years = List<Year> where it.size > 0, "give at least one year"

data RatesOptions {
  csv: Bool,  // print CSV for a spreadsheet
}

Command is cli.Cli

data NoRecord { message: Text }

fn load(folder: Path) -> Map<Text, Employee> {
  payroll.read_employees(payroll.Files {
    offices: io.read_text("{folder}/offices.csv"),
    contracts: io.read_text("{folder}/contracts.csv"),
    leave: io.read_text("{folder}/leave.csv"),
    payments: io.read_text("{folder}/payments.csv"),
  })
}

fn list_rates(employees: Map<Text, Employee>, years: [Year], options: RatesOptions) -> Text {
  var list = reports.RateList.new()
  for name, employee in employees {
    for year in years {
      record = Record.of(name, employee, year)
      if not record.is_empty() { list.add(record) }
    }
  }

  if options.csv { list.as_csv() } else { list.as_table() }
}

fn find(employees: Map<Text, Employee>, id: RecordId) -> Record {
  employee = employees.get(id.employee)
    else fail NoRecord { message: "{id.employee} isn't in contracts.csv" }
  record = Record.of(id.employee, employee, id.year)
  if record.is_empty() {
    fail NoRecord { message: "{id.employee} has no contract or payment in {id.year}" }
  }

  record
}

fn run(command: Command) -> Text {
  match command {
    :rates(folder, years, options) => list_rates(load(folder.path()), years, options)
    :show(folder, id) => {
      employees = load(folder.path())
      reports.statement(find(employees, id))
    }
    :bridge(folder, from, to) => {
      employees = load(folder.path())
      reports.bridge(find(employees, from), find(employees, to))
    }
  }
}

// Prints the message on standard error, with any control characters escaped, and returns the code.
fn report_error(exit_code: u8, message: Str) -> u8 {
  io.report(exit_code, "annual-pay: {system.unquoted_line(message)}")
}

fn main() -> u8 {
  command = cli.read<Command>("annual-pay") catch e { return cli.report(e) }
  output = run(command) catch e {
    return match e {
      payroll.Invalid(bad) => report_error(1, "{bad.file}, line {bad.line}: {bad.message}")
      NoRecord(missing) => report_error(1, missing.message)
      io.Error(reason) => report_error(2, "{reason}")
    }
  }

  io.with_stdout(print => print(output)) catch e {
    return report_error(3, "the output is incomplete: {e}")
  }

  0
}
