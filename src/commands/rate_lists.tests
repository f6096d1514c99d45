// What `rates` prints, as a table and as CSV.
import csv
import server/scenarios { run_command, write_file }
import ../fixtures { monthly, monthly_on_the_25th }
import ../main {
  Bank, printed, printed_csv, sample_contracts, sample_salaries, with_bank, with_sample,
}

test "rates lists everyone who had a contract or a payment in each year" with scenarios {
  with_sample(() => {
    expect run_command("rates sample 2025 2026") == printed("""
      Record     Cash paid  Paydays  Annual rate  Per hour  Unmatched pay  Missing pay
      ann:2025   52,000.00       26    52,000.00     25.00           0.00         0.00
      ann:2026   54,000.00       27    52,000.00     25.00           0.00         0.00
      ben:2025   60,000.00       24    60,600.00     29.13           0.00         0.00
      ben:2026   66,000.00       24    62,400.00     30.00           0.00         0.00
      cara:2026  50,050.00       11    54,600.00     30.00           0.00         0.00
      dev:2026   14,882.00       12    54,600.00     28.00           0.00         0.00
      eli:2026   50,250.00       11    54,000.00     25.96         750.00     4,500.00
      """)
  })
}

test "the sample's salary history shows a raise that wasn't paid" with scenarios {
  with_sample(() => {
    write_file("sample/salaries.csv", sample_salaries)
    expect run_command("rates sample 2026 --agreed") == printed("""
      Record     Cash paid  Paydays  Annual rate  Per hour  Unmatched pay  Missing pay  Over agreed
      ann:2026   54,000.00       27    52,000.00     25.00           0.00         0.00         0.00
      ben:2026   66,000.00       24    62,400.00     30.00           0.00         0.00         0.00
      cara:2026  50,050.00       11    54,600.00     30.00           0.00         0.00         0.00
      dev:2026   14,882.00       12    54,600.00     28.00           0.00         0.00         0.00
      eli:2026   50,250.00       11    55,200.00     26.54         750.00     4,500.00      -300.00
      """)
  })
}

test "rates lists what's over agreed for wages, thirteenths and missing paychecks" with scenarios {
  salaries = """
    jo,2026-03-02,25.00,hour
    kim,2020-01-01,52000.00,year
    kim,2026-07-01,57200.00,year
    lou,2020-01-01,60000.00,year
    lou,2026-07-01,66000.00,year
    ned,2026-01-01,52000.00,year
    """
  contracts = """
    jo,Riverside,2026-03-02,2026-03-15,hourly,20.00
    jo,Midtown,2026-03-16,2026-03-29,hourly,20.00
    kim,Midtown,2020-01-01,,thirteen_month,40.00
    lou,Midtown,2020-01-01,,monthly,40.00
    mia,Midtown,2026-12-01,,monthly,40.00
    ned,Midtown,2020-01-01,2026-01-11,biweekly,40.00
    """
  payments = monthly("kim", "2026-01-01", 6, 4000)
    + monthly("kim", "2026-07-01", 6, 4400)
    + monthly("lou", "2026-01-01", 1, 5000)
    + monthly("lou", "2026-03-01", 4, 5000)
    + monthly("lou", "2026-07-01", 6, 5500)
    + """
      jo,2026-03-19,regular,1000.00,2026-03-02,2026-03-15,40.00
      jo,2026-04-02,regular,1080.00,2026-03-16,2026-03-29,45.00
      jo,2026-04-16,back_pay,200.00,2026-03-02,2026-03-15,8.00
      kim,2026-12-15,thirteenth,4400.00,2026-12-01,2026-12-31,
      lou,2026-05-05,regular,750.00,,,
      mia,2026-12-31,regular,5000.00,2026-12-01,2026-12-31,
      ned,2026-01-15,regular,2100.00,2025-12-29,2026-01-11,
      """
  with_bank(Bank { contracts, payments, salaries }, () => {
    expect run_command("rates bank 2026 --agreed") == printed("""
      Record    Cash paid  Paydays  Annual rate  Per hour  Unmatched pay  Missing pay  Over agreed
      jo:2026    2,280.00        2    52,000.00     25.00           0.00         0.00       -45.00
      kim:2026  54,800.00       12    57,200.00     27.50           0.00         0.00       200.00
      lou:2026  58,750.00       12    66,000.00     31.73         750.00     5,000.00         0.00
      mia:2026   5,000.00        1          n/a       n/a           0.00          n/a          n/a
      ned:2026   2,100.00        1    52,000.00     25.00           0.00         0.00        70.00
      """)
  })
}

test "rates prints CSV, with an empty cell where there's no rate" with scenarios {
  with_sample(() => {
    expect run_command("rates sample 2024 --csv") == printed("""
      employee,year,cash_paid,paydays,annual_rate,hourly_rate,unmatched_pay,missing_pay
      ann,2024,0.00,0,52000.00,25.00,0.00,50000.00
      ben,2024,0.00,0,,,0.00,
      """)
  })
}

test "CSV keeps an id as it is, unless a spreadsheet would run it" with scenarios {
  with_sample(() => {
    write_file("sample/contracts.csv", concat([
      sample_contracts,
      """
        e1042,Harbor,2010-01-01,,monthly,30
        =1+1,Harbor,2010-01-01,,monthly,30
        """,
    ]))
    rows = csv.rows(run_command("rates sample 2010 --csv").stdout, ',')
    expect rows.map(row => row[0]) == ["employee", "e1042", "'=1+1"]

    write_file("sample/salaries.csv", sample_salaries)
    agreed = csv.rows(run_command("rates sample 2010 --csv --agreed").stdout, ',')
    expect agreed.map(row => row[0]) == ["employee", "e1042", "'=1+1"]
  })
}

test "CSV marks an amount that a spreadsheet would round" with scenarios {
  // One month's pay leaves eleven months missing, which has 16 digits.
  contracts = "max,short,2026-01-01,2026-12-31,monthly,168"
  payments = monthly("max", "2026-01-01", 1, 1_400_000_000_000.14)
  with_bank(Bank { offices: "short,1", contracts, payments }, () => {
    expect csv.rows(run_command("rates bank 2026 --csv").stdout, ',')[1].last()
      == "'15400000000001.54"
  })
}

test "a CSV row with a negative amount is only quoted without --agreed" with scenarios {
  contracts = "ann,Midtown,2026-01-01,2026-01-31,monthly,40.00"
  payments = monthly("ann", "2026-01-01", 1, 4000) + "ann,2026-01-31,regular,-10.00,,,"
  salaries = "ann,2026-01-01,48000.00,year"
  with_bank(Bank { contracts, payments, salaries }, () => {
    expect run_command("rates bank 2026 --csv")
      == printed_csv(`"ann","2026","3990.00","1","48000.00","23.08","-10.00","0.00"`)
    expect run_command("rates bank 2026 --csv --agreed").stdout.lines().last()
      == "ann,2026,3990.00,1,48000.00,23.08,-10.00,0.00,0.00"
  })
}

test "a negative amount quotes no other row, and pay below agreed quotes none" with scenarios {
  contracts = """
    e1042,Midtown,2026-01-01,2026-01-31,monthly,40.00
    e1043,Midtown,2026-01-01,2026-01-31,monthly,40.00
    """
  payments = monthly_on_the_25th("e1042", "2026-01-01", 1, 4000)
    + monthly_on_the_25th("e1043", "2026-01-01", 1, 3900)
    + "e1043,2026-08-25,back_pay,-10.00,,,"
  salaries = "e1042,2024-01-01,48000.00,year\ne1043,2024-01-01,48000.00,year"
  with_bank(Bank { contracts, payments, salaries }, () => {
    expect run_command("rates bank 2026 --csv") == printed("""
      employee,year,cash_paid,paydays,annual_rate,hourly_rate,unmatched_pay,missing_pay
      e1042,2026,4000.00,1,48000.00,23.08,0.00,0.00
      "e1043","2026","3890.00","1","46800.00","22.50","-10.00","0.00"
      """)

    expect run_command("rates bank 2026 --csv --agreed") == printed("""
      employee,year,cash_paid,paydays,annual_rate,hourly_rate,unmatched_pay,missing_pay,over_agreed
      e1042,2026,4000.00,1,48000.00,23.08,0.00,0.00,0.00
      e1043,2026,3890.00,1,48000.00,23.08,-10.00,0.00,-100.00
      """)
  })
}
