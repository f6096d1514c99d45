// Runs the real main on a simulated machine, which has the sample's files or a test's own. The
// tests here are about the command line, and those in commands/ each take one subject.
import server/scenarios { CommandResult, run_command, start_command, write_file }

const sample_offices: [u8] = embed "../sample/offices.csv"
pub const sample_contracts: [u8] = embed "../sample/contracts.csv"
pub const sample_leave: [u8] = embed "../sample/leave.csv"
pub const sample_payments: [u8] = embed "../sample/payments.csv"
pub const sample_salaries: [u8] = embed "../sample/salaries.csv"

// Runs the scene with the sample in sample/, apart from its salaries.csv.
pub fn with_sample(scene: fn()) {
  files: [(Str, [u8])] = [
    ("sample/offices.csv", sample_offices),
    ("sample/contracts.csv", sample_contracts),
    ("sample/leave.csv", sample_leave),
    ("sample/payments.csv", sample_payments),
  ]
  scenarios.run(main, autostart: false, files: files, scene)
}

// The rows of each file, with no header.
pub data Bank {
  offices: Text = "Midtown,40.00\nRiverside,35.00",
  contracts: Text,
  leave: Text = "",
  payments: Text = "",
  salaries: Text? = none,
}

// Runs the scene with the bank's files in bank/.
pub fn with_bank(bank: Bank, scene: fn()) {
  scenarios.run(main, autostart: false, () => {
    write_file("bank/offices.csv", "office,full_time_hours\n{bank.offices}")
    write_file("bank/contracts.csv", "employee,office,from,to,basis,weekly_hours\n{bank.contracts}")
    write_file("bank/leave.csv", "employee,from,to\n{bank.leave}")
    write_file(
      "bank/payments.csv",
      "employee,paid_on,kind,amount,earned_from,earned_to,hours\n{bank.payments}",
    )
    if bank.salaries is some(rows) {
      write_file("bank/salaries.csv", "employee,from,amount,per\n{rows}")
    }

    scene()
  })
}

pub fn printed(lines: Str) -> CommandResult { CommandResult { stdout: "{lines}\n" } }

pub fn printed_csv(rows: Str) -> CommandResult {
  printed(
    "employee,year,cash_paid,paydays,annual_rate,hourly_rate,unmatched_pay,missing_pay\n{rows}"
  )
}

pub fn refused(exit_code: u8, message: Str) -> CommandResult {
  CommandResult { exit_code, stderr: "annual-pay: {message}\n" }
}

test "each command's help lists its own options" with scenarios {
  with_sample(() => {
    expect run_command("rates --help") == printed("""
      usage: annual-pay rates [options] FOLDER [YEARS...]
      list everyone's annual rate
        --csv     print CSV for a spreadsheet
        --agreed  compare on the agreed pay in salaries.csv
        -h, --help
      """)

    expect run_command("{each("show", "bridge")} --help").stdout.lines()[2..]
      == ["  --agreed  compare on the agreed pay in salaries.csv", "  -h, --help"]
  })
}

test "a record that doesn't exist is refused" with scenarios {
  with_sample(() => {
    expect run_command("show sample zoe:2026") == refused(1, "zoe isn't in contracts.csv")
    expect run_command("show sample dev:2025")
      == refused(1, "dev has no contract or payment in 2025")
    expect run_command("show sample {each("dev", "dev:", "dev:10000")}")
      == refused(2, "RECORD must be an employee and a year, such as ann:2026 (see --help)")
  })
}

test "bad data, a missing file and a wrong command line are refused" with scenarios {
  with_sample(() => {
    write_file("sample/leave.csv", "employee,from,to\nzoe,2026-01-05,2026-01-06\n")
    expect run_command("rates sample 2026")
      == refused(1, "leave.csv, line 2: zoe isn't in contracts.csv")
    expect run_command("rates other 2026")
      == refused(2, "\"other/offices.csv\": no such file or folder")
    expect run_command("rates sample").exit_code == 2
    expect run_command("rates sample 10000").exit_code == 2
  })
}

test "a reader that goes away ends the tool with 141" with scenarios {
  with_sample(() => {
    process = start_command("rates sample 2026")
    process.close_output()
    expect process.wait_for_exit(1m) == 141
  })
}
