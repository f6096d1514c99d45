import ./fixtures { contract, salary, span }

fn rate(salaries: [Salary], contracts: [Contract], year: Year) -> Money? {
  History.of(salaries, contracts).closing_term(year)?.annual
}

test "a year's rate is the agreed pay on its last weekday under contract" {
  // 29 December 2028 is a Friday.
  (leaves, raised, expected) = each(
    ("9999-12-31", "2028-12-29", 66_000),
    ("9999-12-31", "2028-12-30", 60_000),
    ("2028-06-15", "2028-06-15", 66_000),
    ("2028-06-15", "2028-06-16", 60_000),
  )
  salaries = [salary("2020-01-01", 60_000), salary(raised, 66_000)]
  expect rate(salaries, [contract(span("2020-01-01", leaves), :monthly, 20)], 2028)
    == Money(expected)
}

test "a wage goes by that day's office, to the nearest cent" {
  contracts = [
    contract(span("2027-01-01", "2027-12-31"), :monthly, 20, 40),
    contract(span("2028-01-01", "2028-12-29"), :monthly, 20, 38.33),
    contract(span("2028-12-30", "2029-12-31"), :monthly, 20, 35),
  ]
  wage = [salary("2020-01-01", 25.01, :hour)]
  expect [2027, 2028, 2029].map(year => rate(wage, contracts, year))
    == [52_020.80, 49_848.93, 45_518.20]
  expect History.of(wage, contracts).closing_term(2028)?.full_time_week == 38.33
}

test "a year has no rate if it has no weekday under contract, or one with no salary" {
  // 3 January 2026 is a Saturday.
  joiner = [contract(span("2026-01-03", "2028-01-02"), :monthly, 20)]
  expect rate([salary("2026-01-05", 60_000)], joiner, 2026) == 60_000
  expect rate([salary("2026-01-06", 60_000)], joiner, 2026) is none
  expect rate([salary("2026-01-06", 60_000)], joiner, 2027) == 60_000
  expect rate([salary("2020-01-01", 60_000)], joiner, each(2025, 2028, 2029)) is none
  expect rate([], joiner, 2026) is none
}

test "salaries and contracts can reach the first and last dates" {
  salaries = [salary("0000-01-01", 1), salary("9999-12-31", 2)]
  always = [contract(span("0000-01-01", "9999-12-31"), :monthly, 20)]
  expect rate(salaries, always, 0) == 1 and rate(salaries, always, 9999) == 2
}
