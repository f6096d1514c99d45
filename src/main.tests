// These tests run the real main on a simulated machine that has the sample's files.
import csv
import server/scenarios { CommandResult, run_command, start_command, write_file }
import ./fixtures { date, every_month }

const offices: [u8] = embed "../sample/offices.csv"
const contracts: [u8] = embed "../sample/contracts.csv"
const leave: [u8] = embed "../sample/leave.csv"
const payments: [u8] = embed "../sample/payments.csv"

fn with_sample(scene: fn()) {
  files: [(Str, [u8])] = [
    ("sample/offices.csv", offices),
    ("sample/contracts.csv", contracts),
    ("sample/leave.csv", leave),
    ("sample/payments.csv", payments),
  ]
  scenarios.run(main, autostart: false, files: files, scene)
}

// A bank with one office, Midtown, whose week has 40 hours. Each text has the rows of a file.
fn with_bank(contract_rows: Str, leave_rows: Str, payment_rows: Str, scene: fn()) {
  scenarios.run(main, autostart: false, () => {
    write_file("bank/offices.csv", "office,full_time_hours\nMidtown,40.00\n")
    write_file("bank/contracts.csv", "employee,office,from,to,basis,weekly_hours\n{contract_rows}")
    write_file("bank/leave.csv", "employee,from,to\n{leave_rows}")
    write_file(
      "bank/payments.csv",
      "employee,paid_on,kind,amount,earned_from,earned_to,hours\n{payment_rows}",
    )
    scene()
  })
}

fn printed(lines: Str) -> CommandResult { CommandResult { stdout: "{lines}\n" } }

fn printed_csv(rows: Str) -> CommandResult {
  printed(
    "employee,year,cash_paid,paydays,annual_rate,hourly_rate,unmatched_pay,missing_pay\n{rows}"
  )
}

fn refused(exit_code: u8, message: Str) -> CommandResult {
  CommandResult { exit_code, stderr: "annual-pay: {message}\n" }
}

test "rates lists everyone who had a contract or a payment in each year" with scenarios {
  with_sample(() => {
    expect run_command("rates sample 2025 2026") == printed("""
      Record     Cash paid  Paydays  Annual rate  Per hour  Unmatched pay  Missing pay
      ann:2025   52,000.00       26    52,000.00     25.00           0.00         0.00
      ann:2026   54,000.00       27    52,000.00     25.00           0.00         0.00
      ben:2025   60,000.00       24    60,600.00     29.13           0.00         0.00
      ben:2026   66,000.00       24    62,400.00     30.00           0.00         0.00
      cara:2026  50,050.00       11    54,600.00     30.00           0.00         0.00
      dev:2026   14,882.00       12    54,600.00     28.00           0.00         0.00
      eli:2026   50,250.00       11    54,000.00     25.96         750.00     4,500.00
      """)
  })
}

test "rates prints CSV, with an empty cell where there's no rate" with scenarios {
  with_sample(() => {
    expect run_command("rates sample 2024 --csv") == printed("""
      employee,year,cash_paid,paydays,annual_rate,hourly_rate,unmatched_pay,missing_pay
      ann,2024,0.00,0,52000.00,25.00,0.00,50000.00
      ben,2024,0.00,0,,,0.00,
      """)
  })
}

test "CSV keeps an id as it is, unless a spreadsheet would run it" with scenarios {
  with_sample(() => {
    write_file("sample/contracts.csv", concat([
      contracts,
      """
        e1042,Harbor,2010-01-01,,monthly,30
        =1+1,Harbor,2010-01-01,,monthly,30
        """,
    ]))
    rows = csv.rows(run_command("rates sample 2010 --csv").stdout, ',')
    expect rows.map(row => row[0]) == ["employee", "e1042", "'=1+1"]
  })
}

test "show gives a record's steps, and the payments behind them" with scenarios {
  with_sample(() => {
    write_file(
      "sample/payments.csv",
      """
        employee,paid_on,kind,amount,earned_from,earned_to,hours
        dev,2026-07-24,regular,1400.00,2026-07-06,2026-07-19,50
        dev,2026-09-18,back_pay,75.00,,,
        dev,2027-01-08,regular,1260.00,2026-12-21,2027-01-03,45
        dev,2027-01-22,regular,1260.00,2027-01-04,2027-01-17,45
        """,
    )
    expect run_command("show sample dev:2026").stdout.lines() == [
      "                                           dev:2026",
      "Annual rate                               54,600.00",
      "Partial year                             -27,510.00",
      "Contracted hours                         -10,836.00",
      "Unpaid leave                                -630.00",
      "Hours paid above or below contract          +140.00",
      "Pay that crosses New Year                 -1,134.00",
      "Unexplained: pay with no matching work       +75.00",
      "Unexplained: work with no pay on record  -13,230.00",
      "Cash paid                                  1,475.00",
      "",
      "Paid on     Kind      Period                      Amount  Paid in 2026  Earned in 2026",
      "2026-07-24  regular   2026-07-06 to 2026-07-19  1,400.00      1,400.00        1,400.00",
      "2026-09-18  back_pay  not given                    75.00         75.00       unmatched",
      "2027-01-08  regular   2026-12-21 to 2027-01-03  1,260.00          0.00        1,134.00",
    ]
  })
}

test "an extra payday is a line of the bridge, and not a raise" with scenarios {
  with_sample(() => {
    expect run_command("bridge sample ann:2025 ann:2026") == printed("""
                                                ann:2025   ann:2026  Difference
      Annual rate                              52,000.00  52,000.00        0.00
      Extra payday                                  0.00  +2,000.00   +2,000.00
      Unexplained: pay with no matching work        0.00       0.00        0.00
      Unexplained: work with no pay on record       0.00       0.00        0.00
      Cash paid                                52,000.00  54,000.00   +2,000.00

      The annual rate is the same.
      """)
  })
}

test "back pay raises the year that earned it" with scenarios {
  with_sample(() => {
    expect run_command("bridge sample ben:2025 ben:2026") == printed("""
                                                ben:2025   ben:2026  Difference
      Annual rate                              60,600.00  62,400.00   +1,800.00
      Back pay paid in another year              -600.00    +600.00   +1,200.00
      Bonus                                    +3,000.00       0.00   -3,000.00
      Overtime or bonus paid in another year   -3,000.00  +3,000.00   +6,000.00
      Unexplained: pay with no matching work        0.00       0.00        0.00
      Unexplained: work with no pay on record       0.00       0.00        0.00
      Cash paid                                60,000.00  66,000.00   +6,000.00

      The annual rate is 1,800.00 (2.97%) higher.
      """)
  })
}

test "a bridge compares thirteen installments with hourly pay at another office" with scenarios {
  with_sample(() => {
    expect run_command("bridge sample cara:2026 dev:2026") == printed("""
                                               cara:2026    dev:2026  Difference
      Annual rate                              54,600.00   54,600.00        0.00
      Partial year                                  0.00  -27,510.00  -27,510.00
      Contracted hours                              0.00  -10,836.00  -10,836.00
      Unpaid leave                             -4,550.00     -630.00   +3,920.00
      Hours paid above or below contract            0.00     +224.00     +224.00
      Pay that crosses New Year                     0.00   -1,134.00   -1,134.00
      Overtime                                      0.00     +168.00     +168.00
      Unexplained: pay with no matching work        0.00        0.00        0.00
      Unexplained: work with no pay on record       0.00        0.00        0.00
      Cash paid                                50,050.00   14,882.00  -35,168.00

      The annual rate is the same.
      A full-time week of 37.5 hours against 35 accounts for +3,900.00, and pay per hour for -3,900.00.
      """)
  })
}

test "a bridge shows what's unexplained" with scenarios {
  with_sample(() => {
    expect run_command("bridge sample ben:2026 eli:2026") == printed("""
                                                ben:2026   eli:2026  Difference
      Annual rate                              62,400.00  54,000.00   -8,400.00
      Back pay paid in another year              +600.00       0.00     -600.00
      Overtime or bonus paid in another year   +3,000.00       0.00   -3,000.00
      Unexplained: pay with no matching work        0.00    +750.00     +750.00
      Unexplained: work with no pay on record       0.00  -4,500.00   -4,500.00
      Cash paid                                66,000.00  50,250.00  -15,750.00

      The annual rate is 8,400.00 (13.46%) lower.
      """)
  })
}

test "a record with no rate isn't a pay cut" with scenarios {
  with_sample(() => {
    expect run_command("bridge sample ben:2026 ben:2027").stdout.ends_with("""
      Unexplained: work with no pay on record       0.00  -62,400.00  -62,400.00
      Cash paid                                66,000.00        0.00  -66,000.00

      The second record has no paycheck to give it a rate, so the other's is used.
      The rates can't be compared.

      """)
    expect run_command("bridge sample ben:2027 ben:2026").stdout.contains("The first record has no")
    expect run_command("bridge sample ben:2027 ben:2028").stdout.contains("Neither record has")
  })
}

test "a record that doesn't exist is refused" with scenarios {
  with_sample(() => {
    expect run_command("show sample zoe:2026") == refused(1, "zoe isn't in contracts.csv")
    expect run_command("show sample dev:2025")
      == refused(1, "dev has no contract or payment in 2025")
    expect run_command("show sample {each("dev", "dev:", "dev:10000")}")
      == refused(2, "RECORD must be an employee and a year, such as ann:2026 (see --help)")
  })
}

test "the most extreme hours, dates and amounts that are accepted don't overflow" with scenarios {
  with_sample(() => {
    write_file("sample/offices.csv", "office,full_time_hours\nshort,1\nlong,168\n")
    write_file("sample/leave.csv", "employee,from,to\nmax,9999-12-31,9999-12-31\n")
    write_file(
      "sample/contracts.csv",
      """
        employee,office,from,to,basis,weekly_hours
        max,short,0000-01-01,,hourly,168
        min,long,0000-01-01,,thirteen_month,0.01
        """,
    )
    write_file(
      "sample/payments.csv",
      """
        employee,paid_on,kind,amount,earned_from,earned_to,hours
        max,9999-12-31,regular,{each("", "-")}1900000000,9999-12-30,9999-12-30,0.01
        max,0000-01-01,regular,1000000000,0000-01-03,0000-01-03,72
        max,0000-01-01,back_pay,1000,0000-01-01,9999-12-31,
        min,0000-01-01,thirteenth,-160000,0000-01-03,0000-01-03,
        """,
    )
    records = ["max:0", "max:9999", "min:0", "min:9999"]
    for from in records {
      expect run_command("show sample {from}").exit_code == 0
      for to in records {
        expect run_command("bridge sample {from} {to}").exit_code == 0
      }
    }
  })
}

test "bad data, a missing file and a wrong command line are refused" with scenarios {
  with_sample(() => {
    write_file("sample/leave.csv", "employee,from,to\nzoe,2026-01-05,2026-01-06\n")
    expect run_command("rates sample 2026")
      == refused(1, "leave.csv, line 2: zoe isn't in contracts.csv")
    expect run_command("rates other 2026")
      == refused(2, "\"other/offices.csv\": no such file or folder")
    expect run_command("rates sample").exit_code == 2
    expect run_command("rates sample 10000").exit_code == 2
  })
}

test "a reader that goes away ends the tool with 141" with scenarios {
  with_sample(() => {
    process = start_command("rates sample 2026")
    process.close_output()
    expect process.wait_for_exit(1m) == 141
  })
}

test "back pay for a weekend counts toward the weekend's year" with scenarios {
  with_sample(() => {
    row = "ann,2026-02-13,back_pay,261.00,2025-12-27,2025-12-28,\n"
    write_file("sample/payments.csv", concat([payments, row]))
    expect run_command("rates sample 2025 2026 --csv").stdout.lines()[1..3] == [
      "ann,2025,52000.00,26,52260.00,25.12,0.00,0.00",
      "ann,2026,54261.00,27,52000.00,25.00,0.00,0.00",
    ]
  })
}

test "leave that's paid in full and docked a month later isn't a raise" with scenarios {
  with_sample(() => {
    write_file("sample/leave.csv", concat([leave, "eli,2026-02-23,2026-02-27\n"]))
    row = "eli,2026-03-31,back_pay,-1125.00,2026-02-23,2026-02-27,\n"
    write_file("sample/payments.csv", concat([payments, row]))
    expect run_command("rates sample 2026 --csv").stdout.lines().last()
      == "eli,2026,49125.00,11,54000.00,25.96,750.00,4500.00"
  })
}

test "moving to an office with a longer week doesn't change pay per hour" with scenarios {
  with_sample(() => {
    moved = "ann,Riverside,2021-03-01,2026-05-17,biweekly,40\nann,Midtown,2026-05-18,,"
    write_file("sample/contracts.csv", contracts.replace("ann,Midtown,2021-03-01,,", moved))
    expect run_command("bridge sample ann:2025 ann:2026").stdout.lines().last()
      == "A full-time week of 37.98 hours against 35 accounts for +3,878.38, and pay per hour for 0.00."
  })
}

test "back pay for a year's last weekend doesn't raise the next year's rate" with scenarios {
  paid = """
    hal,2024-01-05,regular,800.00,2023-12-25,2023-12-31,
    hal,2024-01-12,regular,1000.00,2024-01-01,2024-01-07,
    hal,2024-01-19,back_pay,100.00,2023-12-30,2023-12-31,
    """
  contract = "hal,Midtown,2023-12-25,2024-01-07,weekly,40.00"
  with_bank(contract, "hal,2023-12-29,2023-12-29", paid, () => {
    expect run_command("rates bank 2023 2024 --csv") == printed_csv("""
      hal,2023,0.00,0,52000.00,25.00,0.00,0.00
      hal,2024,1900.00,2,52000.00,25.00,100.00,0.00
      """)
  })
}

test "back pay for the Saturday after someone left is unexplained" with scenarios {
  paid = """
    ida,2026-03-13,regular,1000.00,2026-03-02,2026-03-08,
    ida,2026-03-20,back_pay,100.00,2026-03-07,2026-03-07,
    """
  with_bank("ida,Midtown,2026-03-02,2026-03-06,weekly,40.00", "", paid, () => {
    expect run_command("rates bank 2026 --csv")
      == printed_csv("ida,2026,1100.00,1,52000.00,25.00,100.00,0.00")
  })
}

test "missing paychecks are measured by the payroll's own months" with scenarios {
  paid = """
    jon,2026-02-25,regular,5000.00,2026-01-21,2026-02-20,
    jon,2026-03-25,regular,5000.00,2026-02-21,2026-03-20,
    """
  with_bank("jon,Midtown,2026-01-21,2026-07-20,monthly,40.00", "", paid, () => {
    expect run_command("rates bank 2026 --csv")
      == printed_csv("jon,2026,10000.00,2,60000.00,28.85,0.00,20000.00")
  })
}

test "a joiner's paycheck for up to 72 hours from Friday to Sunday is accepted" with scenarios {
  joiners = """
    fay,Midtown,2026-03-06,2026-03-15,hourly,36.00
    gus,Midtown,2026-03-06,2026-03-15,hourly,36.00
    """
  paid = """
    fay,2026-03-13,regular,900.00,2026-03-02,2026-03-08,36.00
    fay,2026-03-20,regular,900.00,2026-03-09,2026-03-15,36.00
    gus,2026-03-13,regular,1800.00,2026-03-02,2026-03-08,72.00
    gus,2026-03-20,regular,900.00,2026-03-09,2026-03-15,36.00
    """
  with_bank(joiners, "", paid, () => {
    expect run_command("rates bank 2026 --csv") == printed_csv("""
      fay,2026,1800.00,2,52000.00,25.00,0.00,0.00
      gus,2026,2700.00,2,52000.00,25.00,0.00,0.00
      """)
  })
}

test "more than 72 hours from Friday to Sunday are refused" with scenarios {
  paid = """
    fay,2026-03-13,regular,1800.25,2026-03-02,2026-03-08,72.01
    fay,2026-03-20,regular,900.00,2026-03-09,2026-03-15,36.00
    """
  with_bank("fay,Midtown,2026-03-06,2026-03-15,hourly,36.00", "", paid, () => {
    too_many = "the hours come to more than 168 for each week worked in the period"
    expect run_command("rates bank 2026") == refused(1, "payments.csv, line 2: {too_many}")
  })
}

// Regular paychecks of 4,000.00, for each month from `start` to December 2026.
fn installments(employee: Str, start: Str) -> Text {
  rows = every_month(start, 13 - date(start).month, 4000).map(paid => {
    "{employee},{paid.paid_on},regular,{paid.amount},{paid.paid_on.with_day(1)},{paid.paid_on},\n"
  })

  rows.join("")
}

test "a year's only thirteenth counts for the year, if it's listed for a later month"
    with scenarios {
  staff = """
    december,Midtown,2026-01-01,2026-12-31,thirteen_month,40.00
    november,Midtown,2026-10-01,2026-12-31,thirteen_month,40.00
    two_rows,Midtown,2026-10-01,2026-12-31,thirteen_month,40.00
    first_month,Midtown,2026-10-01,2026-12-31,thirteen_month,40.00
    """
  regular = installments("december", "2026-01-01")
    + ["november", "two_rows", "first_month"].map(name => installments(name, "2026-10-01")).join("")
  thirteenths = """
    december,2026-12-31,thirteenth,4000.00,2026-12-01,2026-12-31,
    november,2026-11-30,thirteenth,1000.00,2026-11-01,2026-11-30,
    two_rows,2026-11-30,thirteenth,700.00,2026-10-01,2026-11-30,
    two_rows,2026-12-31,thirteenth,300.00,2026-12-01,2026-12-31,
    first_month,2026-10-31,thirteenth,333.33,2026-10-01,2026-10-31,
    """
  with_bank(staff, "", regular + thirteenths, () => {
    expect run_command("rates bank 2026 --csv") == printed_csv("""
      december,2026,52000.00,12,52000.00,25.00,0.00,0.00
      november,2026,13000.00,3,52000.00,25.00,0.00,0.00
      two_rows,2026,13000.00,3,52000.00,25.00,0.00,0.00
      first_month,2026,12333.33,3,51999.99,25.00,0.00,666.67
      """)
    expect run_command("show bank december:2026").stdout.lines().last()
      == "2026-12-31  thirteenth  2026-01-01 to 2026-12-31  4,000.00      4,000.00        4,000.00"
  })
}

test "pay for missed hours is on the line for hours, and isn't a raise" with scenarios {
  paid = """
    ann,2025-12-19,regular,2000.00,2025-12-01,2025-12-14,80.00
    ann,2026-01-09,back_pay,200.00,2025-12-06,2025-12-06,8.00
    """
  with_bank("ann,Midtown,2025-12-01,2025-12-14,hourly,40.00", "", paid, () => {
    expect run_command("show bank ann:2025").stdout.lines() == [
      "                                      ann:2025",
      "Annual rate                          52,000.00",
      "Partial year                        -50,000.00",
      "Hours paid above or below contract     +200.00",
      "Back pay paid in another year          -200.00",
      "Cash paid                             2,000.00",
      "",
      "Paid on     Kind      Period                      Amount  Paid in 2025  Earned in 2025",
      "2025-12-19  regular   2025-12-01 to 2025-12-14  2,000.00      2,000.00        2,000.00",
      "2026-01-09  back_pay  2025-12-05 to 2025-12-06    200.00          0.00          200.00",
    ]
  })
}

test "back pay corrects hours only if both it and the paychecks have them" with scenarios {
  staff = """
    missed,Midtown,2025-12-01,2025-12-14,hourly,40.00
    overpaid,Midtown,2025-12-01,2025-12-14,hourly,40.00
    raise,Midtown,2025-12-01,2025-12-14,hourly,40.00
    no_hours,Midtown,2025-12-01,2025-12-14,hourly,40.00
    no_paycheck,Midtown,2025-12-01,2025-12-28,hourly,40.00
    """
  paid = """
    missed,2025-12-19,regular,1800.00,2025-12-01,2025-12-14,72.00
    missed,2025-12-31,back_pay,200.00,2025-12-10,2025-12-10,8.00
    overpaid,2025-12-19,regular,2200.00,2025-12-01,2025-12-14,88.00
    overpaid,2025-12-31,back_pay,-200.00,2025-12-10,2025-12-10,8.00
    raise,2025-12-19,regular,2000.00,2025-12-01,2025-12-14,80.00
    raise,2025-12-31,back_pay,80.00,2025-12-01,2025-12-14,
    no_hours,2025-12-19,regular,1800.00,2025-12-01,2025-12-14,
    no_hours,2025-12-31,back_pay,200.00,2025-12-10,2025-12-10,8.00
    no_paycheck,2025-12-19,regular,2000.00,2025-12-01,2025-12-14,80.00
    no_paycheck,2025-12-31,back_pay,2000.00,2025-12-15,2025-12-28,80.00
    """
  with_bank(staff, "", paid, () => {
    expect run_command("rates bank 2025 --csv") == printed_csv("""
      missed,2025,2000.00,1,52000.00,25.00,0.00,0.00
      overpaid,2025,2000.00,1,52000.00,25.00,0.00,0.00
      raise,2025,2080.00,1,54080.00,26.00,0.00,0.00
      no_hours,2025,2000.00,1,52000.00,25.00,0.00,0.00
      no_paycheck,2025,4000.00,1,52000.00,25.00,0.00,0.00
      """)
  })
}
