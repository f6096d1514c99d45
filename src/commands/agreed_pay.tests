// Comparing on agreed pay.
import server/scenarios { run_command }
import ../fixtures { biweekly, monthly }
import ../main { Bank, printed, printed_csv, refused, with_bank, with_sample }

test "a salary that's split over 27 paydays is underpaid, and isn't a raise the next year"
    with scenarios {
  salaries = "ann,2020-01-01,70200.00,year"
  contracts = "ann,Midtown,2020-01-01,,biweekly,40.00"
  payments = biweekly("ann", "2025-12-15", 27, 2600) + biweekly("ann", "2026-12-28", 27, 2700)
  with_bank(Bank { contracts, payments, salaries }, () => {
    expect run_command("bridge bank ann:2026 ann:2027 --agreed") == printed("""
                                                ann:2026   ann:2027  Difference
      Annual rate                              70,200.00  70,200.00        0.00
      Extra payday                             +2,600.00       0.00   -2,600.00
      Pay that crosses New Year                   -30.00       0.00      +30.00
      Unexplained: pay above or below agreed   -2,570.00       0.00   +2,570.00
      Unexplained: pay with no matching work        0.00       0.00        0.00
      Unexplained: work with no pay on record       0.00       0.00        0.00
      Cash paid                                70,200.00  70,200.00        0.00

      The annual rate is the same.
      """)
  })
}

test "an agreed raise on 1 January doesn't leak into December" with scenarios {
  salaries = """
    ben,2026-01-01,57200.00,year
    ben,2020-01-01,52000.00,year
    """
  contracts = "ben,Midtown,2020-01-01,,biweekly,40.00"
  payments = biweekly("ben", "2024-12-16", 27, 2000)
    + biweekly("ben", "2025-12-29", 1, 2140)
    + biweekly("ben", "2026-01-12", 26, 2200)
  with_bank(Bank { contracts, payments, salaries }, () => {
    expect run_command("bridge bank ben:2025 ben:2026 --agreed") == printed("""
                                                ben:2025   ben:2026  Difference
      Annual rate                              52,000.00  57,200.00   +5,200.00
      Extra payday                                  0.00  +2,200.00   +2,200.00
      Pay that crosses New Year                     0.00    -260.00     -260.00
      Unexplained: pay above or below agreed        0.00       0.00        0.00
      Unexplained: pay with no matching work        0.00       0.00        0.00
      Unexplained: work with no pay on record       0.00       0.00        0.00
      Cash paid                                52,000.00  59,140.00   +7,140.00

      The annual rate is 5,200.00 (10.00%) higher.
      """)
  })
}

test "one agreed raise gives one rate, whatever the hours, office and leave" with scenarios {
  salaries = """
    cara,2020-01-01,60000.00,year
    cara,2026-07-01,66000.00,year
    dev,2020-01-01,60000.00,year
    dev,2026-07-01,66000.00,year
    """
  contracts = """
    cara,Midtown,2020-01-01,,monthly,40.00
    dev,Midtown,2020-01-01,2026-02-28,monthly,20.00
    dev,Riverside,2026-03-01,,monthly,35.00
    """
  leave = "dev,2026-10-01,2026-12-31"
  payments = monthly("cara", "2026-01-01", 6, 5000)
    + monthly("cara", "2026-07-01", 6, 5500)
    + monthly("dev", "2026-01-01", 2, 2500)
    + monthly("dev", "2026-03-01", 4, 5000)
    + monthly("dev", "2026-07-01", 3, 5500)
  with_bank(Bank { contracts, leave, payments, salaries }, () => {
    expect run_command("bridge bank cara:2026 dev:2026 --agreed") == printed("""
                                               cara:2026    dev:2026  Difference
      Annual rate                              66,000.00   66,000.00        0.00
      Contracted hours                              0.00   -5,500.00   -5,500.00
      Unpaid leave                                  0.00  -16,500.00  -16,500.00
      Pay changes during the year              -3,000.00   -2,500.00     +500.00
      Unexplained: pay above or below agreed        0.00        0.00        0.00
      Unexplained: pay with no matching work        0.00        0.00        0.00
      Unexplained: work with no pay on record       0.00        0.00        0.00
      Cash paid                                63,000.00   41,500.00  -21,500.00

      The annual rate is the same.
      A full-time week of 35 hours against 40 accounts for -8,250.00, and pay per hour for +8,250.00.
      """)
  })
}

test "an agreed wage gives an annual rate to the nearest cent" with scenarios {
  // 25.01 for 52 weeks of 36.4 hours is 47,338.928.
  offices = "Quay,36.40"
  contracts = "eve,Quay,2026-03-02,2026-03-15,hourly,20.00"
  payments = "eve,2026-03-19,regular,1000.40,2026-03-02,2026-03-15,40.00"
  salaries = "eve,2024-01-01,25.01,hour"
  with_bank(Bank { offices, contracts, payments, salaries }, () => {
    expect run_command("rates bank 2026 --agreed") == printed("""
      Record    Cash paid  Paydays  Annual rate  Per hour  Unmatched pay  Missing pay  Over agreed
      eve:2026   1,000.40        1    47,338.93     25.01           0.00         0.00         0.00
      """)
  })
}

test "a backdated raise is underpaid until its back pay arrives" with scenarios {
  salaries = """
    fay,2020-01-01,60000.00,year
    fay,2025-10-01,66000.00,year
    gus,2020-01-01,60000.00,year
    gus,2025-10-01,66000.00,year
    hal,2020-01-01,69000.00,year
    ida,2025-06-01,50000.00,year
    """
  contracts = """
    fay,Midtown,2020-01-01,,monthly,40.00
    gus,Midtown,2020-01-01,,monthly,40.00
    hal,Midtown,2020-01-01,,monthly,40.00
    ida,Midtown,2020-01-01,,monthly,40.00
    """
  leave = "hal,2025-12-15,2025-12-26"
  payments = monthly("fay", "2025-01-01", 14, 5000)
    + monthly("fay", "2026-03-01", 10, 5500)
    + "fay,2026-03-31,back_pay,2500.00,2025-10-01,2026-02-28,\n"
    + monthly("gus", "2025-01-01", 14, 5000)
    + monthly("gus", "2026-03-01", 10, 5500)
    + monthly("hal", "2025-01-01", 12, 5750)
    + monthly("hal", "2026-01-01", 1, 3250)
    + monthly("hal", "2026-02-01", 11, 5750)
    + monthly("ida", "2025-01-01", 24, 4166.67)
  with_bank(Bank { contracts, leave, payments, salaries }, () => {
    expect run_command("rates bank 2025 2026 --csv --agreed") == printed("""
      employee,year,cash_paid,paydays,annual_rate,hourly_rate,unmatched_pay,missing_pay,over_agreed
      fay,2025,60000.00,12,66000.00,31.73,0.00,0.00,0.00
      fay,2026,67500.00,12,66000.00,31.73,0.00,0.00,0.00
      gus,2025,60000.00,12,66000.00,31.73,0.00,0.00,-1500.00
      gus,2026,65000.00,12,66000.00,31.73,0.00,0.00,-1000.00
      hal,2025,69000.00,12,69000.00,33.17,0.00,0.00,2500.00
      hal,2026,66500.00,12,69000.00,33.17,0.00,0.00,-2500.00
      ida,2025,50000.04,12,,,0.00,,
      ida,2026,50000.04,12,50000.00,24.04,0.00,0.00,0.00
      """)
  })
}

test "show lists each paycheck's agreed amount" with scenarios {
  salaries = "eli,2020-01-01,48000.00,year"
  contracts = "eli,Midtown,2020-01-01,2026-03-03,monthly,40.00"
  payments = monthly("eli", "2026-01-01", 3, 4000) + """
    eli,2026-02-13,bonus,500.00,,,
    eli,2026-04-30,back_pay,-1000.00,2026-03-04,2026-03-31,
    """
  with_bank(Bank { contracts, payments, salaries }, () => {
    expect run_command("show bank eli:2026 --agreed") == printed("""
                                                eli:2026
      Annual rate                              48,000.00
      Partial year                            -39,636.36
      Bonus                                      +500.00
      Unexplained: pay above or below agreed   +2,636.36
      Cash paid                                11,500.00

      Paid on     Kind      Period                       Amount  Paid in 2026  Earned in 2026    Agreed
      2026-01-31  regular   2026-01-01 to 2026-01-31   4,000.00      4,000.00        4,000.00  4,000.00
      2026-02-13  bonus     not given                    500.00        500.00          500.00       n/a
      2026-02-28  regular   2026-02-01 to 2026-02-28   4,000.00      4,000.00        4,000.00  4,000.00
      2026-03-31  regular   2026-03-01 to 2026-03-31   4,000.00      4,000.00        4,000.00    363.64
      2026-04-30  back_pay  2026-03-01 to 2026-03-31  -1,000.00     -1,000.00       -1,000.00       n/a
      """)
  })
}

test "a year of leave has an agreed rate, and an office's week" with scenarios {
  contracts = """
    pat,Midtown,2020-01-01,2026-12-30,hourly,35.00
    pat,Riverside,2026-12-31,,hourly,35.00
    """
  leave = "pat,2026-01-01,2026-12-31"
  salaries = "pat,2020-01-01,25.00,hour"
  with_bank(Bank { contracts, leave, salaries }, () => {
    expect run_command("bridge bank pat:2025 pat:2026 --agreed").stdout.lines().last_items(2) == [
      "The annual rate is 6,500.00 (12.50%) lower.",
      "A full-time week of 35 hours against 40 accounts for -6,500.00, and pay per hour for 0.00.",
    ]
  })
}

test "a record that the salary history doesn't cover is refused" with scenarios {
  salaries = "ida,2025-06-01,50000.00,year"
  contracts = "ida,Midtown,2020-01-01,,monthly,40.00"
  payments = monthly("ida", "2025-01-01", 24, 4166.67)
  uncovered = refused(
    1,
    "ida:2025 has no rate: no row of salaries.csv covers its first weekday under contract",
  )
  with_bank(Bank { contracts, payments, salaries }, () => {
    expect run_command("bridge bank ida:2025 ida:2026 --agreed") == uncovered
    expect run_command("bridge bank ida:2026 ida:2025 --agreed") == uncovered
    expect run_command("show bank ida:2025 --agreed") == uncovered
  })
}

test "a year with no weekday under contract has no agreed rate" with scenarios {
  contracts = "ned,Midtown,2020-01-01,2028-01-02,monthly,40.00"
  salaries = "ned,2020-01-01,52000.00,year"
  with_bank(Bank { contracts, salaries }, () => {
    expect run_command("show bank ned:2028 --agreed")
      == refused(1, "ned:2028 has no rate: its year has no weekday under contract")
    expect run_command("show bank ned:2029 --agreed")
      == refused(1, "ned:2029 has no rate: ned has no contract or payment in 2029")
  })
}

test "a bad or missing salary history is refused, but only with --agreed" with scenarios {
  salaries = """
    ann,2020-01-01,60000.00,year
    ann,2026-07-01,66000.00,year
    ann,2020-01-01,30.00,hour
    """
  contracts = "ann,Midtown,2020-01-01,,monthly,40.00"
  payments = monthly("ann", "2026-01-01", 1, 5000)
  with_bank(Bank { contracts, payments, salaries }, () => {
    expect run_command("rates bank 2026 --agreed")
      == refused(1, "salaries.csv, line 4: ann already has a row from 2020-01-01")
    expect run_command("rates bank 2026 --csv")
      == printed_csv("ann,2026,5000.00,1,60000.00,28.85,0.00,55000.00")
  })

  with_sample(() => {
    expect run_command("rates sample 2026 --agreed")
      == refused(2, "\"sample/salaries.csv\": no such file or folder")
  })
}
