// Thirteenth installments.
import server/scenarios { run_command }
import ../fixtures { monthly, monthly_on_the_25th }
import ../main { Bank, printed, printed_csv, with_bank }

test "a year's only thirteenth counts for the year, if it's listed for a later month"
    with scenarios {
  contracts = """
    december,Midtown,2026-01-01,2026-12-31,thirteen_month,40.00
    november,Midtown,2026-10-01,2026-12-31,thirteen_month,40.00
    two_rows,Midtown,2026-10-01,2026-12-31,thirteen_month,40.00
    first_month,Midtown,2026-10-01,2026-12-31,thirteen_month,40.00
    """
  regular = monthly("december", "2026-01-01", 12, 4000)
    + monthly("november", "2026-10-01", 3, 4000)
    + monthly("two_rows", "2026-10-01", 3, 4000)
    + monthly("first_month", "2026-10-01", 3, 4000)
  thirteenths = """
    december,2026-12-31,thirteenth,4000.00,2026-12-01,2026-12-31,
    november,2026-11-30,thirteenth,1000.00,2026-11-01,2026-11-30,
    two_rows,2026-11-30,thirteenth,700.00,2026-10-01,2026-11-30,
    two_rows,2026-12-31,thirteenth,300.00,2026-12-01,2026-12-31,
    first_month,2026-10-31,thirteenth,333.33,2026-10-01,2026-10-31,
    """
  payments = regular + thirteenths
  with_bank(Bank { contracts, payments }, () => {
    expect run_command("rates bank 2026 --csv") == printed_csv("""
      december,2026,52000.00,12,52000.00,25.00,0.00,0.00
      november,2026,13000.00,3,52000.00,25.00,0.00,0.00
      two_rows,2026,13000.00,3,52000.00,25.00,0.00,0.00
      first_month,2026,12333.33,3,51999.99,25.00,0.00,666.67
      """)
    expect run_command("show bank december:2026").stdout.lines().last()
      == "2026-12-31  thirteenth  2026-01-01 to 2026-12-31  4,000.00      4,000.00        4,000.00"
  })
}

test "a thirteenth goes by the payroll's months only if both of its ends are partway through a month"
    with scenarios {
  contracts = """
    bea,Midtown,2026-02-21,2026-11-20,thirteen_month,40.00
    cal,Midtown,2026-02-21,2026-11-20,thirteen_month,40.00
    dot,Midtown,2026-02-21,2026-11-20,thirteen_month,40.00
    """
  regular = ["bea", "cal", "dot"].map(name => monthly_on_the_25th(name, "2026-02-21", 9, 4000))
  payments = regular.join("") + """
    bea,2026-12-31,thirteenth,2988.10,2026-02-21,2026-12-31,
    cal,2026-11-20,thirteenth,2988.10,2026-01-01,2026-11-20,
    dot,2026-11-20,thirteenth,3000.00,2026-02-21,2026-11-20,
    """
  with_bank(Bank { contracts, payments }, () => {
    expect run_command("rates bank 2026") == printed("""
      Record    Cash paid  Paydays  Annual rate  Per hour  Unmatched pay  Missing pay
      bea:2026  38,988.10        9    52,000.01     25.00           0.00         0.00
      cal:2026  38,988.10        9    52,000.01     25.00           0.00         0.00
      dot:2026  39,000.00        9    52,000.00     25.00           0.00         0.00
      """)
  })
}

test "a thirteenth that's issued again is its year's only one" with scenarios {
  contracts = "cy,Midtown,2026-01-01,2026-12-31,thirteen_month,40.00"
  payments = monthly("cy", "2026-01-01", 12, 4000) + """
    cy,2026-12-10,thirteenth,4400.00,2026-12-01,2026-12-31,
    cy,2026-12-14,thirteenth,-4400.00,2026-12-01,2026-12-31,
    cy,2026-12-15,thirteenth,4000.00,2026-12-01,2026-12-31,
    """
  salaries = "cy,2026-01-01,52000.00,year"
  with_bank(Bank { contracts, payments, salaries }, () => {
    expect run_command("show bank cy:2026 --agreed") == printed("""
                     cy:2026
      Annual rate  52,000.00
      Cash paid    52,000.00

      Paid on     Kind        Period                       Amount  Paid in 2026  Earned in 2026    Agreed
      2026-01-31  regular     2026-01-01 to 2026-01-31   4,000.00      4,000.00        4,000.00  4,000.00
      2026-02-28  regular     2026-02-01 to 2026-02-28   4,000.00      4,000.00        4,000.00  4,000.00
      2026-03-31  regular     2026-03-01 to 2026-03-31   4,000.00      4,000.00        4,000.00  4,000.00
      2026-04-30  regular     2026-04-01 to 2026-04-30   4,000.00      4,000.00        4,000.00  4,000.00
      2026-05-31  regular     2026-05-01 to 2026-05-31   4,000.00      4,000.00        4,000.00  4,000.00
      2026-06-30  regular     2026-06-01 to 2026-06-30   4,000.00      4,000.00        4,000.00  4,000.00
      2026-07-31  regular     2026-07-01 to 2026-07-31   4,000.00      4,000.00        4,000.00  4,000.00
      2026-08-31  regular     2026-08-01 to 2026-08-31   4,000.00      4,000.00        4,000.00  4,000.00
      2026-09-30  regular     2026-09-01 to 2026-09-30   4,000.00      4,000.00        4,000.00  4,000.00
      2026-10-31  regular     2026-10-01 to 2026-10-31   4,000.00      4,000.00        4,000.00  4,000.00
      2026-11-30  regular     2026-11-01 to 2026-11-30   4,000.00      4,000.00        4,000.00  4,000.00
      2026-12-10  thirteenth  2026-12-01 to 2026-12-31   4,400.00      4,400.00        reversed       n/a
      2026-12-14  thirteenth  2026-12-01 to 2026-12-31  -4,400.00     -4,400.00        reversed       n/a
      2026-12-15  thirteenth  2026-01-01 to 2026-12-31   4,000.00      4,000.00        4,000.00  4,000.00
      2026-12-31  regular     2026-12-01 to 2026-12-31   4,000.00      4,000.00        4,000.00  4,000.00
      """)
  })
}
