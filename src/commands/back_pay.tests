// Back pay, including that for a weekend and corrections of hours.
import server/scenarios { run_command, write_file }
import ../main { Bank, printed, printed_csv, sample_payments, with_bank, with_sample }

test "back pay raises the year that earned it" with scenarios {
  with_sample(() => {
    expect run_command("bridge sample ben:2025 ben:2026") == printed("""
                                                ben:2025   ben:2026  Difference
      Annual rate                              60,600.00  62,400.00   +1,800.00
      Back pay paid in another year              -600.00    +600.00   +1,200.00
      Bonus                                    +3,000.00       0.00   -3,000.00
      Overtime or bonus paid in another year   -3,000.00  +3,000.00   +6,000.00
      Unexplained: pay with no matching work        0.00       0.00        0.00
      Unexplained: work with no pay on record       0.00       0.00        0.00
      Cash paid                                60,000.00  66,000.00   +6,000.00

      The annual rate is 1,800.00 (2.97%) higher.
      """)
  })
}

test "back pay for a weekend counts toward the weekend's year" with scenarios {
  with_sample(() => {
    row = "ann,2026-02-13,back_pay,261.00,2025-12-27,2025-12-28,\n"
    write_file("sample/payments.csv", concat([sample_payments, row]))
    expect run_command("rates sample 2025 2026 --csv").stdout.lines()[1..3] == [
      "ann,2025,52000.00,26,52260.00,25.12,0.00,0.00",
      "ann,2026,54261.00,27,52000.00,25.00,0.00,0.00",
    ]
  })
}

test "back pay for a year's last weekend doesn't raise the next year's rate" with scenarios {
  contracts = "hal,Midtown,2023-12-25,2024-01-07,weekly,40.00"
  leave = "hal,2023-12-29,2023-12-29"
  payments = """
    hal,2024-01-05,regular,800.00,2023-12-25,2023-12-31,
    hal,2024-01-12,regular,1000.00,2024-01-01,2024-01-07,
    hal,2024-01-19,back_pay,100.00,2023-12-30,2023-12-31,
    """
  with_bank(Bank { contracts, leave, payments }, () => {
    expect run_command("rates bank 2023 2024 --csv") == printed_csv("""
      hal,2023,0.00,0,52000.00,25.00,0.00,0.00
      hal,2024,1900.00,2,52000.00,25.00,100.00,0.00
      """)
  })
}

test "back pay for the Saturday after someone left is unexplained" with scenarios {
  contracts = "ida,Midtown,2026-03-02,2026-03-06,weekly,40.00"
  payments = """
    ida,2026-03-13,regular,1000.00,2026-03-02,2026-03-08,
    ida,2026-03-20,back_pay,100.00,2026-03-07,2026-03-07,
    """
  with_bank(Bank { contracts, payments }, () => {
    expect run_command("rates bank 2026 --csv")
      == printed_csv("ida,2026,1100.00,1,52000.00,25.00,100.00,0.00")
  })
}

test "pay for missed hours is on the line for hours, and isn't a raise" with scenarios {
  contracts = "ann,Midtown,2025-12-01,2025-12-14,hourly,40.00"
  payments = """
    ann,2025-12-19,regular,2000.00,2025-12-01,2025-12-14,80.00
    ann,2026-01-09,back_pay,200.00,2025-12-06,2025-12-06,8.00
    """
  with_bank(Bank { contracts, payments }, () => {
    expect run_command("show bank ann:2025").stdout.lines() == [
      "                                      ann:2025",
      "Annual rate                          52,000.00",
      "Partial year                        -50,000.00",
      "Hours paid above or below contract     +200.00",
      "Back pay paid in another year          -200.00",
      "Cash paid                             2,000.00",
      "",
      "Paid on     Kind      Period                      Amount  Paid in 2025  Earned in 2025",
      "2025-12-19  regular   2025-12-01 to 2025-12-14  2,000.00      2,000.00        2,000.00",
      "2026-01-09  back_pay  2025-12-05 to 2025-12-06    200.00          0.00          200.00",
    ]
  })
}

test "back pay corrects hours only if both it and the paychecks have them" with scenarios {
  contracts = """
    missed,Midtown,2025-12-01,2025-12-14,hourly,40.00
    overpaid,Midtown,2025-12-01,2025-12-14,hourly,40.00
    raise,Midtown,2025-12-01,2025-12-14,hourly,40.00
    no_hours,Midtown,2025-12-01,2025-12-14,hourly,40.00
    no_paycheck,Midtown,2025-12-01,2025-12-28,hourly,40.00
    """
  payments = """
    missed,2025-12-19,regular,1800.00,2025-12-01,2025-12-14,72.00
    missed,2025-12-31,back_pay,200.00,2025-12-10,2025-12-10,8.00
    overpaid,2025-12-19,regular,2200.00,2025-12-01,2025-12-14,88.00
    overpaid,2025-12-31,back_pay,-200.00,2025-12-10,2025-12-10,8.00
    raise,2025-12-19,regular,2000.00,2025-12-01,2025-12-14,80.00
    raise,2025-12-31,back_pay,80.00,2025-12-01,2025-12-14,
    no_hours,2025-12-19,regular,1800.00,2025-12-01,2025-12-14,
    no_hours,2025-12-31,back_pay,200.00,2025-12-10,2025-12-10,8.00
    no_paycheck,2025-12-19,regular,2000.00,2025-12-01,2025-12-14,80.00
    no_paycheck,2025-12-31,back_pay,2000.00,2025-12-15,2025-12-28,80.00
    """
  with_bank(Bank { contracts, payments }, () => {
    expect run_command("rates bank 2025 --csv") == printed_csv("""
      missed,2025,2000.00,1,52000.00,25.00,0.00,0.00
      overpaid,2025,2000.00,1,52000.00,25.00,0.00,0.00
      raise,2025,2080.00,1,54080.00,26.00,0.00,0.00
      no_hours,2025,2000.00,1,52000.00,25.00,0.00,0.00
      no_paycheck,2025,4000.00,1,52000.00,25.00,0.00,0.00
      """)
  })
}
