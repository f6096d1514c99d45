// The largest and smallest values that the files may have.
import server/scenarios { run_command, write_file }
import ../main { Bank, with_bank, with_sample }

test "the most extreme hours, dates and amounts that are accepted don't overflow" with scenarios {
  with_sample(() => {
    write_file("sample/offices.csv", "office,full_time_hours\nshort,1\nlong,168\n")
    write_file("sample/leave.csv", "employee,from,to\nmax,9999-12-31,9999-12-31\n")
    write_file(
      "sample/contracts.csv",
      """
        employee,office,from,to,basis,weekly_hours
        max,short,0000-01-01,,hourly,168
        min,long,0000-01-01,,thirteen_month,0.01
        """,
    )
    (paid, docked) = each((1_900_000_000, 0), (-1_900_000_000, 0), (0, -1_900_000_000))
    write_file(
      "sample/payments.csv",
      """
        employee,paid_on,kind,amount,earned_from,earned_to,hours
        max,9999-12-31,regular,{paid},9999-12-30,9999-12-30,0.01
        max,9999-12-31,back_pay,{docked},9999-12-30,9999-12-30,
        max,0000-01-01,regular,1000000000,0000-01-03,0000-01-03,72
        max,0000-01-01,back_pay,1000,0000-01-01,9999-12-31,
        min,0000-01-01,thirteenth,{each("", "-")}160000,0000-01-03,0000-01-03,
        """,
    )
    records = ["max:0", "max:9999", "min:0", "min:9999"]
    for from in records {
      expect run_command("show sample {from}").exit_code == 0
      for to in records {
        expect run_command("bridge sample {from} {to}").exit_code == 0
      }
    }
  })
}

test "the largest agreed pay doesn't overflow, with the most extreme hours and dates"
    with scenarios {
  contracts = """
    max,short,0000-01-01,,hourly,168
    min,long,0000-01-01,,thirteen_month,0.01
    """
  salaries = """
    max,0000-01-01,100000000,year
    max,9999-12-31,{each("0.01,hour", "99999999.99,year")}
    min,0000-01-01,0.01,year
    min,5000-01-01,10000,hour
    """
  payments = """
    max,9999-12-31,{each("regular,", "regular,-", "back_pay,-")}9000000000000,0000-01-04,9999-12-31,
    max,0000-01-01,regular,1000000000,0000-01-03,0000-01-03,72
    max,0000-01-01,back_pay,1000,0000-01-01,9999-12-31,
    min,0000-01-01,thirteenth,{each("", "-")}160000,0000-01-03,9999-12-31,
    """
  with_bank(Bank { offices: "short,1\nlong,168", contracts, payments, salaries }, () => {
    records = ["max:0", "max:9999", "min:0", "min:9999"]
    for from in records {
      expect run_command("show bank {from} --agreed").exit_code == 0
      for to in records {
        expect run_command("bridge bank {from} {to} --agreed").exit_code == 0
      }
    }
  })
}
