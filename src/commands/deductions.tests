// Back pay that takes paychecks back.
import server/scenarios { run_command, write_file }
import ../fixtures { biweekly, every_month, monthly, monthly_on_the_25th, rows_for }
import ../main { Bank, printed, sample_leave, sample_payments, with_bank, with_sample }

test "leave that's paid in full and docked a month later isn't a raise" with scenarios {
  with_sample(() => {
    write_file("sample/leave.csv", concat([sample_leave, "eli,2026-02-23,2026-02-27\n"]))
    row = "eli,2026-03-31,back_pay,-1125.00,2026-02-23,2026-02-27,\n"
    write_file("sample/payments.csv", concat([sample_payments, row]))
    expect run_command("rates sample 2026 --csv").stdout.lines().last()
      == "eli,2026,49125.00,11,54000.00,25.96,750.00,4500.00"
  })
}

test "one deduction for several paychecks takes back each of them" with scenarios {
  salaries = ["al", "bea", "cal", "dot"].map(name => "{name},2024-01-01,52800.00,year\n").join("")
  contracts = """
    al,Midtown,2026-01-01,2026-06-12,monthly,40.00
    bea,Midtown,2026-01-01,2026-06-12,monthly,40.00
    cal,Midtown,2026-01-01,2026-12-31,monthly,40.00
    dot,Midtown,2026-01-01,2026-12-31,monthly,40.00
    """
  leave = "cal,2026-06-15,2026-07-31\ndot,2026-07-01,2026-07-31"
  months = [("al", 7), ("bea", 7), ("cal", 12), ("dot", 12)]
  payments = months.map(((name, count)) => monthly(name, "2026-01-01", count, 4400)).join("") + """
    al,2026-08-25,back_pay,-6800.00,2026-06-01,2026-07-31,
    bea,2026-08-25,back_pay,-6800.00,2026-06-13,2026-07-31,
    cal,2026-08-25,back_pay,-6800.00,2026-06-01,2026-07-31,
    dot,2026-12-30,back_pay,-1100.00,2026-01-01,2026-12-31,
    dot,2026-08-25,back_pay,-4400.00,2026-07-01,2026-07-31,
    """
  with_bank(Bank { contracts, leave, payments, salaries }, () => {
    expect run_command("rates bank 2026") == printed("""
      Record    Cash paid  Paydays  Annual rate  Per hour  Unmatched pay  Missing pay
      al:2026   24,000.00        7    52,800.00     25.38           0.00         0.00
      bea:2026  24,000.00        7    52,800.00     25.38           0.00         0.00
      cal:2026  46,000.00       12    52,800.00     25.38           0.00         0.00
      dot:2026  47,300.00       12    51,600.00     24.81           0.00         0.00
      """)

    expect run_command("rates bank 2026 --agreed") == printed("""
      Record    Cash paid  Paydays  Annual rate  Per hour  Unmatched pay  Missing pay  Over agreed
      al:2026   24,000.00        7    52,800.00     25.38           0.00         0.00         0.00
      bea:2026  24,000.00        7    52,800.00     25.38           0.00         0.00         0.00
      cal:2026  46,000.00       12    52,800.00     25.38           0.00         0.00         0.00
      dot:2026  47,300.00       12    52,800.00     25.38           0.00         0.00    -1,100.00
      """)

    expect run_command("show bank bea:2026").stdout.lines().last_items(2) == [
      "2026-08-25  back_pay  2026-06-01 to 2026-06-30  -2,400.00     -2,400.00       -2,400.00",
      "2026-08-25  back_pay  2026-07-01 to 2026-07-31  -4,400.00     -4,400.00       unmatched",
    ]
  })
}

test "of two deductions for equally long periods, the one with work goes first" with scenarios {
  contracts = "al,Midtown,2026-01-01,2026-12-31,monthly,40.00"
  leave = "al,2026-06-01,2026-06-30"

  // 31 May is a Sunday, so only the second has work.
  payments = monthly_on_the_25th("al", "2026-01-01", 12, 4400) + """
    al,2026-08-25,back_pay,-1100.00,2026-05-31,2026-06-30,
    al,2026-08-25,back_pay,-4400.00,2026-06-01,2026-07-01,
    """
  with_bank(Bank { contracts, leave, payments }, () => {
    expect run_command("rates bank 2026") == printed("""
      Record   Cash paid  Paydays  Annual rate  Per hour  Unmatched pay  Missing pay
      al:2026  47,300.00       12    52,800.00     25.38      -1,100.00         0.00
      """)
  })
}

test "one deduction for Christmas leave raises neither year's rate" with scenarios {
  contracts = "eve,Midtown,2025-01-01,2026-12-31,monthly,40.00"
  leave = "eve,2025-12-22,2026-01-02"
  payments = monthly("eve", "2025-01-01", 12, 4600)
    + monthly("eve", "2026-01-01", 12, 5500)
    + "eve,2026-02-25,back_pay,-2100.00,2025-12-22,2026-01-02,"
  with_bank(Bank { contracts, leave, payments }, () => {
    expect run_command("bridge bank eve:2025 eve:2026") == printed("""
                                                eve:2025   eve:2026  Difference
      Annual rate                              55,200.00  66,000.00  +10,800.00
      Unpaid leave                             -1,600.00    -500.00   +1,100.00
      Back pay paid in another year            +1,600.00  -1,600.00   -3,200.00
      Unexplained: pay with no matching work        0.00       0.00        0.00
      Unexplained: work with no pay on record       0.00       0.00        0.00
      Cash paid                                55,200.00  63,900.00   +8,700.00

      The annual rate is 10,800.00 (19.57%) higher.
      """)
  })
}

test "a deduction needs no paycheck for a weekend at either end" with scenarios {
  salaries = "ivy,2024-01-01,52000.00,year\njo,2024-01-01,52000.00,year"
  contracts = """
    ivy,Midtown,2026-01-03,2026-03-06,biweekly,40.00
    jo,Midtown,2026-01-05,2026-03-27,biweekly,40.00
    """
  leave = "jo,2026-03-02,2026-03-06"
  payments = biweekly("ivy", "2026-01-03", 5, 2000) + """
    ivy,2026-04-10,back_pay,-1000.00,2026-03-09,2026-03-15,
    jo,2026-01-22,regular,2000.00,2026-01-05,2026-01-16,
    jo,2026-02-05,regular,2000.00,2026-01-19,2026-01-30,
    jo,2026-02-19,regular,2000.00,2026-02-02,2026-02-13,
    jo,2026-03-05,regular,2000.00,2026-02-16,2026-02-27,
    jo,2026-03-19,regular,2000.00,2026-03-02,2026-03-13,
    jo,2026-04-02,regular,2000.00,2026-03-16,2026-03-27,
    jo,2026-04-10,back_pay,-1000.00,2026-02-28,2026-03-08,
    """
  with_bank(Bank { contracts, leave, payments, salaries }, () => {
    expect run_command("rates bank 2026") == printed("""
      Record    Cash paid  Paydays  Annual rate  Per hour  Unmatched pay  Missing pay
      ivy:2026   9,000.00        5    52,000.00     25.00           0.00         0.00
      jo:2026   11,000.00        6    52,000.00     25.00           0.00         0.00
      """)

    expect run_command("rates bank 2026 --csv --agreed").stdout.lines()[1..] == [
      "ivy,2026,9000.00,5,52000.00,25.00,0.00,0.00,0.00",
      "jo,2026,11000.00,6,52000.00,25.00,0.00,0.00,0.00",
    ]
  })
}

test "a salary's deduction is shared even if it lists hours, but a correction of hours isn't"
    with scenarios {
  contracts = """
    sal,Midtown,2025-12-22,2026-01-09,weekly,40.00
    hal,Midtown,2025-12-22,2026-01-09,hourly,40.00
    """
  leave = "sal,2025-12-26,2026-01-02\nhal,2025-12-26,2026-01-02"
  rows = ["sal", "hal"].map(name => """
    {name},2025-12-31,regular,1600.00,2025-12-22,2025-12-31,64
    {name},2026-01-09,regular,1400.00,2026-01-01,2026-01-09,56
    {name},2026-01-23,back_pay,-1200.00,2025-12-26,2026-01-02,48
    """)
  with_bank(Bank { contracts, leave, payments: rows.join("\n") }, () => {
    expect run_command("rates bank 2025 2026") == printed("""
      Record    Cash paid  Paydays  Annual rate  Per hour  Unmatched pay  Missing pay
      sal:2025   1,600.00        1    52,000.00     25.00           0.00         0.00
      sal:2026     200.00        1    52,000.00     25.00           0.00         0.00
      hal:2025   1,600.00        1    52,000.00     25.00           0.00         0.00
      hal:2026     200.00        1    52,000.00     25.00      -1,200.00         0.00
      """)
  })
}

test "a deduction and its refund count as one row for their sum" with scenarios {
  salaries = ["fay", "gus", "hal"].map(name => "{name},2024-01-01,52800.00,year\n").join("")
  contracts = """
    fay,Midtown,2026-01-01,2026-01-09,monthly,40.00
    gus,Midtown,2026-01-01,2026-12-31,monthly,40.00
    hal,Midtown,2026-01-01,2026-12-31,monthly,40.00
    """
  leave = "gus,2026-06-08,2026-06-12\nhal,2026-06-08,2026-06-12"
  var with_june_cut = every_month("2026-01-01", 12, 4400)
  with_june_cut[5].amount = 3400
  payments = monthly("fay", "2026-01-01", 1, 4400)
    + monthly("gus", "2026-01-01", 12, 4400)
    + rows_for("hal", with_june_cut)
    + """
      fay,2026-02-25,back_pay,-3400.00,2026-01-10,2026-01-31,
      fay,2026-03-25,back_pay,400.00,2026-01-10,2026-01-31,
      gus,2026-09-25,back_pay,1000.00,2026-06-08,2026-06-12,
      gus,2026-07-25,back_pay,-1000.00,2026-06-08,2026-06-12,
      gus,2026-08-25,back_pay,-1000.00,2026-06-08,2026-06-12,
      hal,2026-08-25,back_pay,500.00,2026-06-08,2026-06-12,
      hal,2026-09-25,back_pay,-200.00,2026-06-08,2026-06-12,
      """
  with_bank(Bank { contracts, leave, payments, salaries }, () => {
    expect run_command("rates bank 2026") == printed("""
      Record    Cash paid  Paydays  Annual rate  Per hour  Unmatched pay  Missing pay
      fay:2026   1,400.00        1    52,800.00     25.38           0.00         0.00
      gus:2026  51,800.00       12    52,800.00     25.38           0.00         0.00
      hal:2026  52,100.00       12    52,800.00     25.38         300.00         0.00
      """)

    expect run_command("rates bank 2026 --csv --agreed").stdout.lines()[1..] == [
      "fay,2026,1400.00,1,52800.00,25.38,0.00,0.00,0.00",
      "gus,2026,51800.00,12,52800.00,25.38,0.00,0.00,0.00",
      "hal,2026,52100.00,12,52800.00,25.38,300.00,0.00,0.00",
    ]
  })
}

test "a refund comes off the part of a deduction that's for work first" with scenarios {
  contracts = "hal,Midtown,2026-06-01,2026-06-12,monthly,40.00"
  payments = monthly_on_the_25th("hal", "2026-06-01", 2, 4400) + """
    hal,2026-08-25,back_pay,-7000.00,2026-06-01,2026-07-31,
    hal,2026-09-25,back_pay,200.00,2026-06-01,2026-07-31,
    """
  with_bank(Bank { contracts, payments }, () => {
    expect run_command("show bank hal:2026") == printed("""
                      hal:2026
      Annual rate    52,800.00
      Partial year  -50,800.00
      Cash paid       2,000.00

      Paid on     Kind      Period                       Amount  Paid in 2026  Earned in 2026
      2026-06-25  regular   2026-06-01 to 2026-06-30   4,400.00      4,400.00        4,400.00
      2026-07-25  regular   2026-07-01 to 2026-07-31   4,400.00      4,400.00       unmatched
      2026-08-25  back_pay  2026-07-01 to 2026-07-31  -4,400.00     -4,400.00       unmatched
      2026-08-25  back_pay  2026-06-01 to 2026-07-31  -2,600.00     -2,600.00       -2,600.00
      2026-09-25  back_pay  2026-06-01 to 2026-07-31     200.00        200.00          200.00
      """)
  })
}

test "docked leave is unmatched if it's refunded in full, but not for listing hours"
    with scenarios {
  contracts = """
    fay,Midtown,2026-01-01,2026-12-31,monthly,40.00
    gus,Midtown,2026-01-01,2026-12-31,monthly,40.00
    """
  leave = "fay,2026-06-08,2026-06-12\ngus,2026-06-08,2026-06-12"
  payments = monthly_on_the_25th("fay", "2026-01-01", 5, 4400)
    + monthly_on_the_25th("fay", "2026-06-01", 1, 3400)
    + monthly_on_the_25th("fay", "2026-07-01", 6, 4400)
    + monthly_on_the_25th("gus", "2026-01-01", 12, 4400)
    + """
      fay,2026-08-25,back_pay,-1000.00,2026-06-08,2026-06-12,
      fay,2027-01-25,back_pay,1000.00,2026-06-08,2026-06-12,
      gus,2026-08-25,back_pay,-1000.00,2026-06-08,2026-06-12,40.00
      """
  with_bank(Bank { contracts, leave, payments }, () => {
    expect run_command("rates bank 2026 2027") == printed("""
      Record    Cash paid  Paydays  Annual rate  Per hour  Unmatched pay  Missing pay
      fay:2026  50,800.00       12    52,800.00     25.38      -1,000.00         0.00
      fay:2027   1,000.00        0          n/a       n/a       1,000.00          n/a
      gus:2026  51,800.00       12    52,800.00     25.38           0.00         0.00
      """)
  })
}
