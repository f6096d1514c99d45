import ./fixtures { employed, every_month, payment, span }

// Monthly paychecks of 4,400.00 from May to August 2026.
fn summer() -> List<Payment> { every_month("2026-05-01", 4, 4400) }

fn back_pay(amount: Money, first: Str, last: Str) -> Payment {
  payment("2026-12-01", :back_pay, amount, "2026-{first}", "2026-{last}")
}

// The parts of each row of back pay, for someone who's on leave from 15 June to 31 August.
fn parts(paychecks: [Payment], rows: [Payment]) -> List<Text> {
  var timeline = employed(:monthly)
  timeline.add_leave(span("2026-06-15", "2026-08-31"))
  split(paychecks + rows, timeline)
    .filter(found => found[0].kind is :back_pay)
    .map(found => { found.map(part => describe(part)).join(", ") })
}

fn describe(part: Payment) -> Text {
  period = part.period else panic("each of these has a period")
  "{part.amount} for {period.first} to {period.last}".replace("2026-", "")
}

test "a deduction with work first takes back the paychecks with none, earliest first" {
  (amount, expected): (Money, Str) = each(
    (-100, "-100.00 for 07-01 to 07-31"),
    (-5000, "-4400.00 for 07-01 to 07-31, -600.00 for 08-01 to 08-31"),
    (-9000, "-4400.00 for 07-01 to 07-31, -4400.00 for 08-01 to 08-31, -200.00 for 06-01 to 08-31"),
    (9000, "9000.00 for 06-01 to 08-31"),
  )
  expect parts(summer(), [back_pay(amount, "06-01", "08-31")]) == [expected]
}

test "it only takes back a paycheck that has weekdays, if it lists them all" {
  expect parts(summer(), [back_pay(-100, "06-01", "07-30")]) == ["-100.00 for 06-01 to 07-30"]

  // 1 and 2 August are a weekend.
  (weekend, rest) = (span("2026-08-01", "2026-08-02"), span("2026-08-03", "2026-08-31"))
  paychecks = summer()[..2] + [weekend, rest].map(period => Payment { ..summer()[3], period })
  expect parts(paychecks, [back_pay(-100, "06-01", "08-31")]) == ["-100.00 for 08-03 to 08-31"]
}

test "it leaves what shorter deductions took, even if that was too much" {
  whole = back_pay(-5000, "05-01", "07-31")
  expect parts(summer(), [whole, back_pay(-1000, "07-06", "07-10")])[0]
    == "-3400.00 for 07-01 to 07-31, -1600.00 for 05-01 to 07-31"
  expect parts(summer(), [whole, back_pay(-4500, "07-01", "07-31")])[0]
    == "-5000.00 for 05-01 to 07-31"
}

test "two deductions for periods of one length don't both take a paycheck back" {
  expect parts(summer(), [back_pay(-4400, "06-02", "08-01"), back_pay(-4400, "06-01", "07-31")])
    == ["-4400.00 for 06-02 to 08-01", "-4400.00 for 07-01 to 07-31"]
}

test "a deduction for days off is shared by what each paycheck paid for them" {
  // June has 2 of its 22 weekdays in it, and July 2 of its 23.
  (june, july, expected): (Money, Money, Str) = each(
    (4400, 6900, "-40.00 for 06-01 to 06-30, -60.01 for 07-01 to 07-31"),
    (4400, 4600, "-50.00 for 06-01 to 06-30, -50.01 for 07-01 to 07-31"),
    (4400, 0, "-100.01 for 06-01 to 06-30"),
    (0, 0, "-50.00 for 06-01 to 06-30, -50.01 for 07-01 to 07-31"),
  )
  paychecks = every_month("2026-06-01", 1, june) + every_month("2026-07-01", 1, july)
  expect parts(paychecks, [back_pay(-100.01, "06-29", "07-02")]) == [expected]
}

test "it needs a paycheck at each end, but not between them" {
  var paychecks = summer()
  _ = paychecks.remove(2)
  expect parts(paychecks, [back_pay(-100, "06-29", "07-02")]) == ["-100.00 for 06-29 to 07-02"]
  expect parts(paychecks, [back_pay(-100, "07-30", "08-04")]) == ["-100.00 for 07-30 to 08-04"]
  expect parts(paychecks, [back_pay(-4600, "06-30", "08-31")])
    == ["-200.00 for 06-01 to 06-30, -4400.00 for 08-01 to 08-31"]
}

test "a weekend at either end needs no paycheck, and a weekend alone goes against none" {
  june = [Payment { ..summer()[1], period: span("2026-06-15", "2026-06-26") }]
  expect parts(june, [back_pay(-100, "06-13", "06-28")]) == ["-100.00 for 06-15 to 06-26"]
  expect parts(june, [back_pay(-100, "06-13", "06-29")]) == ["-100.00 for 06-13 to 06-29"]
  expect parts(june, [back_pay(-100, "06-20", "06-21")]) == ["-100.00 for 06-20 to 06-21"]
}

test "each row has what it adds to the shares of its period's rows so far" {
  rows = [Money(-7000), Money(200), Money(3000)].map(amount => back_pay(amount, "06-01", "07-31"))
  expect parts(summer(), rows) == [
    "-4400.00 for 07-01 to 07-31, -2600.00 for 06-01 to 07-31",
    "200.00 for 06-01 to 07-31",
    "600.00 for 07-01 to 07-31, 2400.00 for 06-01 to 07-31",
  ]
}

test "rows that add up to 0 or more aren't a deduction, and leave their paycheck for a longer one" {
  refund: Money = each(100, 300)
  rows = [
    back_pay(-100, "07-06", "07-10"),
    back_pay(refund, "07-06", "07-10"),
    back_pay(-4500, "06-01", "07-31"),
  ]
  expect parts(summer(), rows) == [
    "-100.00 for 07-06 to 07-10",
    "{refund} for 07-06 to 07-10",
    "-4400.00 for 07-01 to 07-31, -100.00 for 06-01 to 07-31",
  ]
}

test "the largest amounts and longest periods are shared without overflow" {
  paychecks = [("0000-01-01", "4999-12-31"), ("5000-01-01", "9999-12-31")].map(((first, last)) => {
    payment("2026-01-01", :regular, 3_000_000_000_000, first, last)
  })

  row = payment("2026-01-01", :back_pay, -4_000_000_000_000, "0000-01-01", "9999-12-31")
  expect split(paychecks + [row], Timeline.new())[2]
    == paychecks.map(paid => Payment { ..row, amount: -2_000_000_000_000, period: paid.period })
}

test "a correction of hours isn't a deduction, or a part of one" {
  correction = Payment { ..back_pay(-100, "06-01", "07-31"), corrects_hours: true }
  expect parts(summer(), [correction, back_pay(50, "06-01", "07-31")])
    == ["-100.00 for 06-01 to 07-31", "50.00 for 06-01 to 07-31"]
}
