// Offices' weeks, a payroll's own months and the hours that a paycheck may list.
import server/scenarios { run_command, write_file }
import ../fixtures { every_month, rows_for }
import ../main { Bank, printed, printed_csv, refused, sample_contracts, with_bank, with_sample }
import ../payments { Money }

test "moving to an office with a longer week doesn't change pay per hour" with scenarios {
  with_sample(() => {
    moved = "ann,Riverside,2021-03-01,2026-05-17,biweekly,40\nann,Midtown,2026-05-18,,"
    write_file("sample/contracts.csv", sample_contracts.replace("ann,Midtown,2021-03-01,,", moved))
    expect run_command("bridge sample ann:2025 ann:2026").stdout.lines().last()
      == "A full-time week of 37.98 hours against 35 accounts for +3,878.38, and pay per hour for 0.00."
  })
}

test "after a move of office, missing paychecks don't change pay per hour" with scenarios {
  contracts = """
    lou,Riverside,2025-01-01,2025-11-30,hourly,35.00
    lou,Midtown,2025-12-01,,hourly,40.00
    max,Riverside,2026-01-01,2026-06-30,hourly,35.00
    max,Midtown,2026-07-01,,hourly,40.00
    ned,Riverside,2026-01-01,2026-06-30,hourly,35.00
    ned,Midtown,2026-07-01,,hourly,40.00
    """
  amounts: [Money; 9] = [3850, 3500, 3850, 3850, 3675, 3850, 4600, 4200, 4400]
  var months = every_month("2026-01-01", 9, 0)
  for at, amount in amounts { months[at].amount = amount }
  payments = rows_for("max", months[..6]) + rows_for("ned", months) + """
    lou,2026-01-02,regular,2000.00,2025-12-15,2025-12-28,80.00
    lou,2026-01-30,regular,2000.00,2026-01-12,2026-01-25,80.00
    """
  with_bank(Bank { contracts, payments }, () => {
    expect run_command("rates bank 2025 2026") == printed("""
      Record    Cash paid  Paydays  Annual rate  Per hour  Unmatched pay  Missing pay
      lou:2025       0.00        0    52,000.00     25.00           0.00    50,200.00
      lou:2026   4,000.00        2    52,000.00     25.00           0.00    50,200.00
      max:2026  22,575.00        6    45,500.00     25.00           0.00    23,100.00
      ned:2026  35,775.00        9    47,700.00     25.00           0.00    12,108.46
      """)

    expect run_command("bridge bank lou:2025 lou:2026").stdout.lines().last()
      == "The annual rate is the same."
    expect run_command("bridge bank max:2026 lou:2026").stdout.lines().last()
      == "A full-time week of 40 hours against 35 accounts for +6,500.00, and pay per hour for 0.00."
  })
}

test "missing paychecks are measured by the payroll's own months" with scenarios {
  contracts = "jon,Midtown,2026-01-21,2026-07-20,monthly,40.00"
  payments = """
    jon,2026-02-25,regular,5000.00,2026-01-21,2026-02-20,
    jon,2026-03-25,regular,5000.00,2026-02-21,2026-03-20,
    """
  with_bank(Bank { contracts, payments }, () => {
    expect run_command("rates bank 2026 --csv")
      == printed_csv("jon,2026,10000.00,2,60000.00,28.85,0.00,20000.00")
  })
}

test "a joiner's paycheck for up to 72 hours from Friday to Sunday is accepted" with scenarios {
  contracts = """
    fay,Midtown,2026-03-06,2026-03-15,hourly,36.00
    gus,Midtown,2026-03-06,2026-03-15,hourly,36.00
    """
  payments = """
    fay,2026-03-13,regular,900.00,2026-03-02,2026-03-08,36.00
    fay,2026-03-20,regular,900.00,2026-03-09,2026-03-15,36.00
    gus,2026-03-13,regular,1800.00,2026-03-02,2026-03-08,72.00
    gus,2026-03-20,regular,900.00,2026-03-09,2026-03-15,36.00
    """
  with_bank(Bank { contracts, payments }, () => {
    expect run_command("rates bank 2026 --csv") == printed_csv("""
      fay,2026,1800.00,2,52000.00,25.00,0.00,0.00
      gus,2026,2700.00,2,52000.00,25.00,0.00,0.00
      """)
  })
}

test "more than 72 hours from Friday to Sunday are refused" with scenarios {
  contracts = "fay,Midtown,2026-03-06,2026-03-15,hourly,36.00"
  payments = """
    fay,2026-03-13,regular,1800.25,2026-03-02,2026-03-08,72.01
    fay,2026-03-20,regular,900.00,2026-03-09,2026-03-15,36.00
    """
  with_bank(Bank { contracts, payments }, () => {
    too_many = "the hours come to more than 168 for each week worked in the period"
    expect run_command("rates bank 2026") == refused(1, "payments.csv, line 2: {too_many}")
  })
}
