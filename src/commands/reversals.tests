// Paychecks that payroll reversed.
import server/scenarios { run_command }
import ../fixtures { monthly, monthly_on_the_25th }
import ../main { Bank, printed, refused, with_bank }

const reversing_bank = Bank {
  contracts: """
    amy,Midtown,2026-01-01,2026-03-31,monthly,40.00
    bo,Midtown,2026-01-01,2026-03-31,monthly,40.00
    di,Midtown,2026-03-02,2026-03-27,hourly,40.00
    """,
  payments: """
    amy,2026-04-03,regular,5000.00,2026-03-01,2026-03-31,
    amy,2026-04-02,regular,-5500.00,2026-03-01,2026-03-31,
    amy,2026-01-31,regular,5000.00,2026-01-01,2026-01-31,
    amy,2026-02-28,regular,5000.00,2026-02-01,2026-02-28,
    amy,2026-03-31,regular,5500.00,2026-03-01,2026-03-31,
    bo,2026-01-31,regular,5000.00,2026-01-01,2026-01-31,
    bo,2026-02-28,regular,5000.00,2026-02-01,2026-02-28,
    bo,2026-03-04,regular,-5000.00,2026-02-01,2026-02-28,
    bo,2026-03-31,regular,5000.00,2026-03-01,2026-03-31,
    di,2026-03-20,regular,2000.00,2026-03-02,2026-03-13,80.00
    di,2026-04-03,regular,20000.00,2026-03-16,2026-03-27,800.00
    di,2026-04-03,regular,-20000.00,2026-03-16,2026-03-27,800.00
    di,2026-04-06,regular,2000.00,2026-03-16,2026-03-27,80.00
    di,2026-04-07,regular,-2000.00,2026-03-16,2026-03-27,
    di,2026-04-08,regular,1800.00,2026-03-16,2026-03-27,72.00
    """,
  salaries: """
    amy,2026-01-01,60000.00,year
    bo,2026-01-01,60000.00,year
    di,2026-03-02,25.00,hour
    """,
}

test "rates leaves out reversed paychecks, whether or not they're issued again" with scenarios {
  with_bank(reversing_bank, () => {
    expect run_command("rates bank 2026") == printed("""
      Record    Cash paid  Paydays  Annual rate  Per hour  Unmatched pay  Missing pay
      amy:2026  15,000.00        3    60,000.00     28.85           0.00         0.00
      bo:2026   10,000.00        2    60,000.00     28.85           0.00     5,000.00
      di:2026    3,800.00        2    52,000.00     25.00           0.00         0.00
      """)

    expect run_command("rates bank 2026 --csv --agreed") == printed("""
      employee,year,cash_paid,paydays,annual_rate,hourly_rate,unmatched_pay,missing_pay,over_agreed
      amy,2026,15000.00,3,60000.00,28.85,0.00,0.00,0.00
      bo,2026,10000.00,2,60000.00,28.85,0.00,5000.00,0.00
      di,2026,3800.00,2,52000.00,25.00,0.00,0.00,0.00
      """)
  })
}

test "show lists a paycheck and its reversal, and a bridge has no line for them" with scenarios {
  with_bank(reversing_bank, () => {
    expect run_command("show bank amy:2026") == printed("""
                      amy:2026
      Annual rate    60,000.00
      Partial year  -45,000.00
      Cash paid      15,000.00

      Paid on     Kind     Period                       Amount  Paid in 2026  Earned in 2026
      2026-01-31  regular  2026-01-01 to 2026-01-31   5,000.00      5,000.00        5,000.00
      2026-02-28  regular  2026-02-01 to 2026-02-28   5,000.00      5,000.00        5,000.00
      2026-03-31  regular  2026-03-01 to 2026-03-31   5,500.00      5,500.00        reversed
      2026-04-02  regular  2026-03-01 to 2026-03-31  -5,500.00     -5,500.00        reversed
      2026-04-03  regular  2026-03-01 to 2026-03-31   5,000.00      5,000.00        5,000.00
      """)

    expect run_command("bridge bank amy:2026 bo:2026") == printed("""
                                                 amy:2026     bo:2026  Difference
      Annual rate                               60,000.00   60,000.00        0.00
      Partial year                             -45,000.00  -45,000.00        0.00
      Unexplained: pay with no matching work         0.00        0.00        0.00
      Unexplained: work with no pay on record        0.00   -5,000.00   -5,000.00
      Cash paid                                 15,000.00   10,000.00   -5,000.00

      The annual rate is the same.
      """)
  })
}

test "of two equal paychecks, the one that was paid first is reversed" with scenarios {
  contracts = "ed,Midtown,2026-01-01,2026-03-31,monthly,40.00"
  payments = """
    ed,2026-01-31,regular,5000.00,2026-01-01,2026-01-31,
    ed,2026-03-05,regular,5000.00,2026-02-01,2026-02-28,
    ed,2026-02-28,regular,5000.00,2026-02-01,2026-02-28,
    ed,2026-03-09,regular,-5000.00,2026-02-01,2026-02-28,
    ed,2026-03-31,regular,5000.00,2026-03-01,2026-03-31,
    """
  with_bank(Bank { contracts, payments }, () => {
    expect run_command("show bank ed:2026") == printed("""
                       ed:2026
      Annual rate    60,000.00
      Partial year  -45,000.00
      Cash paid      15,000.00

      Paid on     Kind     Period                       Amount  Paid in 2026  Earned in 2026
      2026-01-31  regular  2026-01-01 to 2026-01-31   5,000.00      5,000.00        5,000.00
      2026-02-28  regular  2026-02-01 to 2026-02-28   5,000.00      5,000.00        reversed
      2026-03-05  regular  2026-02-01 to 2026-02-28   5,000.00      5,000.00        5,000.00
      2026-03-09  regular  2026-02-01 to 2026-02-28  -5,000.00     -5,000.00        reversed
      2026-03-31  regular  2026-03-01 to 2026-03-31   5,000.00      5,000.00        5,000.00
      """)
  })
}

test "a reversal in the next year is in that year's cash, and the bridge adds up" with scenarios {
  contracts = "flo,Midtown,2026-12-01,2027-01-31,monthly,40.00"
  payments = """
    flo,2026-12-31,regular,5500.00,2026-12-01,2026-12-31,
    flo,2027-01-04,regular,5000.00,2026-12-01,2026-12-31,
    flo,2027-01-04,regular,-5500.00,2026-12-01,2026-12-31,
    flo,2027-01-31,regular,5000.00,2027-01-01,2027-01-31,
    """
  with_bank(Bank { contracts, payments }, () => {
    expect run_command("bridge bank flo:2026 flo:2027") == printed("""
                                                 flo:2026    flo:2027  Difference
      Annual rate                               60,000.00   60,000.00        0.00
      Partial year                             -55,000.00  -55,000.00        0.00
      Pay that crosses New Year                   +500.00     -500.00   -1,000.00
      Unexplained: pay with no matching work         0.00        0.00        0.00
      Unexplained: work with no pay on record        0.00        0.00        0.00
      Cash paid                                  5,500.00    4,500.00   -1,000.00

      The annual rate is the same.
      """)

    expect run_command("show bank flo:2027").stdout.lines().last_items(4) == [
      "Paid on     Kind     Period                       Amount  Paid in 2027  Earned in 2027",
      "2027-01-04  regular  2026-12-01 to 2026-12-31   5,000.00      5,000.00            0.00",
      "2027-01-04  regular  2026-12-01 to 2026-12-31  -5,500.00     -5,500.00        reversed",
      "2027-01-31  regular  2027-01-01 to 2027-01-31   5,000.00      5,000.00        5,000.00",
    ]
  })
}

test "a paycheck that's reversed in the next year is over agreed in neither" with scenarios {
  contracts = "ivy,Midtown,2026-11-01,2027-02-28,monthly,40.00"
  payments = monthly_on_the_25th("ivy", "2026-11-01", 4, 4000) + """
    ivy,2026-12-18,regular,4300.00,2026-12-01,2026-12-31,
    ivy,2027-01-05,regular,-4300.00,2026-12-01,2026-12-31,
    """
  salaries = "ivy,2024-01-01,48000.00,year"
  with_bank(Bank { contracts, payments, salaries }, () => {
    expect run_command("bridge bank ivy:2026 ivy:2027 --agreed") == printed("""
                                                 ivy:2026    ivy:2027  Difference
      Annual rate                               48,000.00   48,000.00        0.00
      Partial year                             -40,000.00  -40,000.00        0.00
      Pay that crosses New Year                 +4,300.00   -4,300.00   -8,600.00
      Unexplained: pay above or below agreed         0.00        0.00        0.00
      Unexplained: pay with no matching work         0.00        0.00        0.00
      Unexplained: work with no pay on record        0.00        0.00        0.00
      Cash paid                                 12,300.00    3,700.00   -8,600.00

      The annual rate is the same.
      """)
  })
}

test "a reversal whose paycheck isn't in the export is unmatched, and is no payday" with scenarios {
  contracts = "kim,Midtown,2025-01-01,2026-12-31,monthly,40.00"
  payments = monthly("kim", "2026-01-01", 12, 4000)
    + "kim,2026-01-05,regular,-4000.00,2025-12-01,2025-12-31,"
  salaries = "kim,2024-01-01,48000.00,year"
  with_bank(Bank { contracts, payments, salaries }, () => {
    expect run_command("rates bank 2025 2026") == printed("""
      Record    Cash paid  Paydays  Annual rate  Per hour  Unmatched pay  Missing pay
      kim:2025       0.00        0          n/a       n/a           0.00          n/a
      kim:2026  44,000.00       12    48,000.00     23.08      -4,000.00         0.00
      """)

    expect run_command("bridge bank kim:2025 kim:2026") == printed("""
                                                 kim:2025   kim:2026  Difference
      Annual rate                               48,000.00  48,000.00        0.00
      Unexplained: pay with no matching work         0.00  -4,000.00   -4,000.00
      Unexplained: work with no pay on record  -48,000.00       0.00  +48,000.00
      Cash paid                                      0.00  44,000.00  +44,000.00

      The first record has no paycheck to give it a rate, so the other's is used.
      The rates can't be compared.
      """)

    expect run_command("rates bank 2025 2026 --agreed") == printed("""
      Record    Cash paid  Paydays  Annual rate  Per hour  Unmatched pay  Missing pay  Over agreed
      kim:2025       0.00        0    48,000.00     23.08           0.00    48,000.00         0.00
      kim:2026  44,000.00       12    48,000.00     23.08      -4,000.00         0.00         0.00
      """)
  })
}

test "a reversal that cancels nothing is refused if a paycheck shares its days" with scenarios {
  march = each(
    """
      amy,2026-03-31,regular,5500.00,2026-03-01,2026-03-31,
      amy,2026-04-02,regular,-500.00,2026-03-01,2026-03-31,
      """,
    """
      amy,2026-03-30,regular,-5500.00,2026-03-01,2026-03-31,
      amy,2026-03-31,regular,5500.00,2026-03-01,2026-03-31,
      """,
  )
  payments = monthly("amy", "2026-01-01", 2, 5000) + march
  with_bank(Bank { contracts: reversing_bank.contracts, payments }, () => {
    expect run_command("rates bank 2026") == refused(
      1,
      "payments.csv, line 5: line 4 already pays for some of these days; list a correction as back_pay",
    )
  })
}
