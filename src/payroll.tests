import ./fixtures { payment }
import ./records { Record }
import ./timeline { full_time_year }

const valid = Files {
  offices: "office,full_time_hours\nLeeds,35\n",
  contracts: "employee,office,from,to,basis,weekly_hours\nann,Leeds,2026-01-01,,hourly,35\n",
  leave: "employee,from,to\nann,2026-02-02,2026-02-06\n",
  payments: "employee,paid_on,kind,amount,earned_from,earned_to,hours\n"
    + "ann,2026-01-16,regular,350.00,2026-01-05,2026-01-11,17.5\n",
}

fn complaint(files: Files) -> Text {
  _ = read_employees(files) catch e { return "{e.file}:{e.line}: {e.message}" }
  "accepted"
}

test "the files are read into each employee's time and payments" {
  earlier = "ann,2026-01-09,bonus,50,2026-01-06,2026-01-06,\n"
  employees = read_employees(Files { ..valid, payments: valid.payments + earlier })
  ann = employees.get("ann") else panic("she has a contract")
  expect ann.payments == [
    payment("2026-01-09", :bonus, 50, "2026-01-06", "2026-01-06"),
    payment("2026-01-16", :regular, 350, "2026-01-05", "2026-01-11"),
  ]

  // Of 261 days, five are leave, and five more are at half the hours.
  expect ann.timeline.worked(Span.of_year(2026)) * 520 == full_time_year * 507
}

test "a regular paycheck for a month from any day is for a 12th of a year" {
  employees = read_employees(Files {
    ..valid,
    contracts: valid.contracts + "bo,Leeds,2026-01-01,,monthly,35",
    payments: valid.payments + "bo,2026-02-20,regular,3000,2026-01-21,2026-02-20,",
  })

  bo = employees.get("bo") else panic("he has a contract")
  expect bo.timeline.worked(fixtures.span("2026-01-21", "2026-02-20")) * 12 == full_time_year
}

test "columns are found by name, as a spreadsheet might write them" {
  offices = "\u{feff}City, Full_Time_Hours ,Office\r\nx, 35 , Leeds\r\n"
  expect read_employees(Files { ..valid, offices }) == read_employees(valid)
}

test "a missing column is refused, even in a file with no rows" {
  expect complaint(Files { ..valid, leave: "employee,from\n" })
    == "leave.csv:1: there's no column to"
  expect complaint(Files { ..valid, leave: "" }) == "leave.csv:1: there's no column employee"
}

test "a bad office is refused" {
  (row, message) = each(
    ("Leeds,40", "the office Leeds is listed twice"),
    ("York,0", "full_time_hours: must be from 1 to 168"),
    ("York", "a row has a different number of cells than the header"),
  )
  expect complaint(Files { ..valid, offices: valid.offices + row }) == "offices.csv:3: {message}"
}

test "a bad contract is refused" {
  (row, message) = each(
    ("bo,York,2026-01-01,,monthly,35", "the office York isn't in offices.csv"),
    ("bo,Leeds,2026-01-02,2026-01-01,monthly,35", "the period ends before it starts"),
    ("bo,Leeds,2026-01-01,,monthly,0", "weekly_hours: must be above 0 and at most 168"),
    (" ,Leeds,2026-01-01,,monthly,35", "employee: can't be blank"),
    (
      "ann,Leeds,2030-01-01,,monthly,35",
      "the employee already has a contract for some of these days",
    ),
  )
  expect complaint(Files { ..valid, contracts: valid.contracts + row })
    == "contracts.csv:3: {message}"
}

test "bad leave is refused" {
  (row, message) = each(
    ("bo,2026-01-01,2026-01-02", "bo isn't in contracts.csv"),
    ("ann,2026-01-02,2026-01-01", "the period ends before it starts"),
    ("ann,2026-02-30,2026-03-01", "from: must be a date, such as 2026-01-02"),
  )
  expect complaint(Files { ..valid, leave: valid.leave + row }) == "leave.csv:3: {message}"
}

test "a bad payment is refused" {
  too_much = "the employee's amounts and their annual rates add up to over 10 trillion"
  (row, message) = each(
    ("bo,2026-01-23,bonus,1,,,", "bo isn't in contracts.csv"),
    (
      "ann,2026-01-23,gift,1,,,",
      "kind: must be one of the allowed values (regular, thirteenth, back_pay, overtime, bonus)",
    ),
    ("ann,2026-01-23,bonus,1.005,,,", "amount: must be a number with at most 2 decimal places"),
    ("ann,2026-01-23,regular,1,2026-01-12,,", "give both earned_from and earned_to, or neither"),
    ("ann,2026-01-23,regular,1,2026-01-12,2026-01-18,-1", "hours: can't be negative"),
    (
      "ann,2026-01-23,regular,1,2026-01-12,2026-01-18,92233720368547758.07",
      "the hours come to more than 168 for each week worked in the period",
    ),
    (
      "ann,2026-01-23,regular,1,2026-01-11,2026-01-18,",
      "line 2 already pays for some of these days; list a correction as back_pay",
    ),
    ("ann,2026-01-23,back_pay,-92233720368547758.08,2026-01-12,2026-01-12,", too_much),
    ("ann,2026-01-23,regular,1000000000,2026-01-12,2026-01-18,0.01", too_much),
  )
  expect complaint(Files { ..valid, payments: valid.payments + row }) == "payments.csv:3: {message}"
}

test "salaries come in any order, and are read like the other files" {
  text = "Per, AMOUNT ,from,employee,note\nhour,10000,2027-01-01, ann ,\nyear,100000000,2026-01-01,ann,\n"
  contracts = valid.contracts + "bo,Leeds,2026-01-01,,monthly,35"
  employees = read_employees(Files { ..valid, contracts, salaries: text })
  ann = employees.get("ann")?.agreed_pay else panic("the salaries were read")
  expect [2026, 2027].map(year => ann.closing_term(year)?.annual) == [100_000_000, 18_200_000]
  expect employees.get("bo")?.agreed_pay is some(bo) and bo.closing_term(2026) is none
}

test "a bad salary is refused" {
  for_year = "amount: must be above 0 and at most 100,000,000.00 per year"
  for_hour = "amount: must be above 0 and at most 10,000.00 per hour"
  (row, message) = each(
    ("bo,2026-07-01,1,year", "bo isn't in contracts.csv"),
    ("ann,2026-07-01,0,year", for_year),
    ("ann,2026-07-01,100000000.01,year", for_year),
    ("ann,2026-07-01,-0.01,hour", for_hour),
    ("ann,2026-07-01,10000.01,hour", for_hour),
    ("ann,2026-07-01,1,month", "per: must be one of the allowed values (year, hour)"),
    ("ann,2026-01-01,20,hour", "ann already has a row from 2026-01-01"),
  )
  text = "employee,from,amount,per\nann,2026-01-01,20,hour\n{row}"
  expect complaint(Files { ..valid, salaries: text }) == "salaries.csv:3: {message}"
}

test "two thirteenth installments for one day are refused, in either order" {
  rows = [
    "ann,2026-06-30,thirteenth,1,2026-01-01,2026-06-30,\n",
    "ann,2026-12-15,thirteenth,1,2026-06-30,2026-12-31,\n",
  ]
  first = each(0, 1)
  expect complaint(Files { ..valid, payments: valid.payments + rows[first] + rows[1 - first] })
    == "payments.csv:{4 - first}: line {3 + first} already pays for some of these days; list a correction as back_pay"
}

test "thirteen equal installments give one rate, even if months don't start on the 1st" {
  var payments = valid.payments
  for month in fixtures.every_month("2023-12-01", 49, 4000) {
    first = month.paid_on.with_day(21)
    last = fixtures.after(month.paid_on, 20)
    payments += "bo,{last},regular,4000,{first},{last},\n"
  }

  for year in 2024..=2026 {
    payments += "bo,{year}-12-20,thirteenth,4000,{year}-01-01,{year}-12-31,\n"
  }

  contracts = valid.contracts + "bo,Leeds,2020-01-01,,thirteen_month,35"
  employees = read_employees(Files { ..valid, contracts, payments })
  bo = employees.get("bo") else panic("he has a contract")
  expect Record.of("bo", bo, each(2024..2028)).rate == 52_000
}

test "back pay corrects hours if it has some, and all its work has paychecks whose hours count" {
  contracts = valid.contracts + """
    bo,Leeds,2026-03-02,2026-04-08,hourly,35
    bo,Leeds,2026-04-09,,weekly,35
    """
  paychecks = valid.payments + """
    bo,2026-03-13,regular,700,2026-03-02,2026-03-08,35
    bo,2026-03-27,regular,700,2026-03-16,2026-03-22,35
    bo,2026-04-03,regular,700,2026-03-23,2026-03-29,
    bo,2026-04-17,regular,700,2026-04-06,2026-04-12,35

    """
  (row, corrects_hours) = each(
    ("back_pay,100,2026-03-03,2026-03-03,0.01", true),
    ("back_pay,-100,2026-03-03,2026-03-03,5", true),
    ("back_pay,100,2026-02-01,2026-03-22,5", true),   // The days with no paycheck have no work.
    ("back_pay,100,2026-03-22,2026-03-22,5", true),   // This Sunday goes with its Friday.
    ("back_pay,-100,2026-03-16,2026-03-16,5", true),  // This day of leave goes with its paycheck.
    ("back_pay,100,2026-03-03,2026-03-03,0", false),
    ("back_pay,100,2026-03-03,2026-03-03,", false),
    ("back_pay,100,,,5", false),
    ("back_pay,100,2026-03-20,2026-03-23,5", false),  // Monday's paycheck has no hours.
    ("back_pay,100,2026-03-28,2026-03-28,5", false),  // Nor has that of this Saturday's Friday.
    ("back_pay,100,2026-03-30,2026-03-30,5", false),  // This has no paycheck.
    ("back_pay,100,2026-04-06,2026-04-06,5", false),  // Its paycheck is partly for a salary.
    ("overtime,100,2026-03-03,2026-03-03,5", false),
  )
  employees = read_employees(Files {
    ..valid,
    contracts,
    leave: valid.leave + "bo,2026-03-09,2026-03-16",
    payments: paychecks + "bo,2027-01-01,{row}",
  })

  expect employees.get("bo")?.payments.last()?.corrects_hours == corrects_hours
}

test "cancelled rows are only checked for negative hours, and for amounts that are out of range" {
  too_much = "the employee's amounts and their annual rates add up to over 10 trillion"
  (amount, hours, outcome) = each(
    ("350", "9999", "accepted"),
    ("1000000000", "0.01", "accepted"),  // Its annual rate would be too high.
    ("350", "-1", "payments.csv:3: hours: can't be negative"),
    ("92233720368547758.07", "", "payments.csv:3: {too_much}"),
  )
  pair = """
    ann,2026-01-23,regular,{amount},2026-01-11,2026-01-18,{hours}
    ann,2026-01-23,regular,-{amount},2026-01-11,2026-01-18,{hours}
    """
  expect complaint(Files { ..valid, payments: valid.payments + pair }) == outcome
}

test "a deduction's rows and shares are checked for amounts that are out of range" {
  too_much = "the employee's amounts and their annual rates add up to over 10 trillion"
  paycheck = "ann,2026-02-13,regular,1,2026-02-02,2026-02-09,\n"
  (amount, outcome) = each(
    ("10000000000", "accepted"),
    ("30000000000", "payments.csv:5: {too_much}"),  // Both rows count for one day's work.
    ("92233720368547758.08", "payments.csv:4: {too_much}"),
  )
  row = "ann,2026-02-27,back_pay,-{amount},2026-02-02,2026-02-06,\n"
  expect complaint(Files { ..valid, payments: valid.payments + paycheck + row + row }) == outcome
}

test "a reversal doesn't cancel another employee's paycheck" {
  employees = read_employees(Files {
    ..valid,
    contracts: valid.contracts + "bo,Leeds,2026-01-01,,hourly,35",
    payments: valid.payments + "bo,2026-01-23,regular,-350.00,2026-01-05,2026-01-11,",
  })

  expect not employees.any((_, employee) => employee.payments[0].is_cancelled)
}
