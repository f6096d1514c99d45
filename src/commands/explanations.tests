// What `show` and `bridge` print.
import server/scenarios { run_command, write_file }
import ../main { printed, with_sample }

test "show gives a record's steps, and the payments behind them" with scenarios {
  with_sample(() => {
    write_file(
      "sample/payments.csv",
      """
        employee,paid_on,kind,amount,earned_from,earned_to,hours
        dev,2026-07-24,regular,1400.00,2026-07-06,2026-07-19,50
        dev,2026-09-18,back_pay,75.00,,,
        dev,2027-01-08,regular,1260.00,2026-12-21,2027-01-03,45
        dev,2027-01-22,regular,1260.00,2027-01-04,2027-01-17,45
        """,
    )
    expect run_command("show sample dev:2026").stdout.lines() == [
      "                                           dev:2026",
      "Annual rate                               54,600.00",
      "Partial year                             -27,510.00",
      "Contracted hours                         -10,836.00",
      "Unpaid leave                                -630.00",
      "Hours paid above or below contract          +140.00",
      "Pay that crosses New Year                 -1,134.00",
      "Unexplained: pay with no matching work       +75.00",
      "Unexplained: work with no pay on record  -13,230.00",
      "Cash paid                                  1,475.00",
      "",
      "Paid on     Kind      Period                      Amount  Paid in 2026  Earned in 2026",
      "2026-07-24  regular   2026-07-06 to 2026-07-19  1,400.00      1,400.00        1,400.00",
      "2026-09-18  back_pay  not given                    75.00         75.00       unmatched",
      "2027-01-08  regular   2026-12-21 to 2027-01-03  1,260.00          0.00        1,134.00",
    ]
  })
}

test "an extra payday is a line of the bridge, and not a raise" with scenarios {
  with_sample(() => {
    expect run_command("bridge sample ann:2025 ann:2026") == printed("""
                                                ann:2025   ann:2026  Difference
      Annual rate                              52,000.00  52,000.00        0.00
      Extra payday                                  0.00  +2,000.00   +2,000.00
      Unexplained: pay with no matching work        0.00       0.00        0.00
      Unexplained: work with no pay on record       0.00       0.00        0.00
      Cash paid                                52,000.00  54,000.00   +2,000.00

      The annual rate is the same.
      """)
  })
}

test "a bridge compares thirteen installments with hourly pay at another office" with scenarios {
  with_sample(() => {
    expect run_command("bridge sample cara:2026 dev:2026") == printed("""
                                               cara:2026    dev:2026  Difference
      Annual rate                              54,600.00   54,600.00        0.00
      Partial year                                  0.00  -27,510.00  -27,510.00
      Contracted hours                              0.00  -10,836.00  -10,836.00
      Unpaid leave                             -4,550.00     -630.00   +3,920.00
      Hours paid above or below contract            0.00     +224.00     +224.00
      Pay that crosses New Year                     0.00   -1,134.00   -1,134.00
      Overtime                                      0.00     +168.00     +168.00
      Unexplained: pay with no matching work        0.00        0.00        0.00
      Unexplained: work with no pay on record       0.00        0.00        0.00
      Cash paid                                50,050.00   14,882.00  -35,168.00

      The annual rate is the same.
      A full-time week of 37.5 hours against 35 accounts for +3,900.00, and pay per hour for -3,900.00.
      """)
  })
}

test "a bridge shows what's unexplained" with scenarios {
  with_sample(() => {
    expect run_command("bridge sample ben:2026 eli:2026") == printed("""
                                                ben:2026   eli:2026  Difference
      Annual rate                              62,400.00  54,000.00   -8,400.00
      Back pay paid in another year              +600.00       0.00     -600.00
      Overtime or bonus paid in another year   +3,000.00       0.00   -3,000.00
      Unexplained: pay with no matching work        0.00    +750.00     +750.00
      Unexplained: work with no pay on record       0.00  -4,500.00   -4,500.00
      Cash paid                                66,000.00  50,250.00  -15,750.00

      The annual rate is 8,400.00 (13.46%) lower.
      """)
  })
}

test "a record with no rate isn't a pay cut" with scenarios {
  with_sample(() => {
    expect run_command("bridge sample ben:2026 ben:2027").stdout.ends_with("""
      Unexplained: work with no pay on record       0.00  -62,400.00  -62,400.00
      Cash paid                                66,000.00        0.00  -66,000.00

      The second record has no paycheck to give it a rate, so the other's is used.
      The rates can't be compared.

      """)
    expect run_command("bridge sample ben:2027 ben:2026").stdout.contains("The first record has no")
    expect run_command("bridge sample ben:2027 ben:2028").stdout.contains("Neither record has")
  })
}
