#!/bin/sh
# Runs each command on a whole bank: STAFF people, each with 53 biweekly paychecks.
set -eu
staff=${STAFF:-20000}

python3 - "$staff" <<'END'
import sys
from datetime import date, timedelta

people = range(int(sys.argv[1]))
paydays = [date(2026, 1, 1) + timedelta(14 * n) for n in range(-25, 28)]

def write(name, header, rows):
    with open(name, "w") as file:
        file.write(header + "\n")
        file.writelines(row + "\n" for row in rows)

write("offices.csv", "office,full_time_hours", ["Midtown,40"])
write("leave.csv", "employee,from,to", [])
write("contracts.csv", "employee,office,from,to,basis,weekly_hours",
      (f"e{n},Midtown,2020-01-01,,{'hourly' if n % 2 else 'biweekly'},40" for n in people))
write("salaries.csv", "employee,from,amount,per",
      (f"e{n},{row},year" for row in ["2020-01-01,50000", "2026-12-01,52600"] for n in people))
periods = [(f"{day}", f"{day - timedelta(17)},{day - timedelta(4)}") for day in paydays]
write("payments.csv", "employee,paid_on,kind,amount,earned_from,earned_to,hours",
      (f"e{n},{day},regular,1923.08,{period},80" for day, period in periods for n in people))
END

"$PROGRAM" rates . 2026 --csv > out
[ "$(grep -c ',2026,51923.16,27,50000.08,24.04,0.00,0.00$' out)" = "$staff" ]

"$PROGRAM" show . e1:2026 > out
grep -q '^Extra payday  *+1,923.08$' out

"$PROGRAM" bridge . e0:2025 e1:2026 > out
grep -q '^The annual rate is the same.$' out

"$PROGRAM" rates . 2026 --csv --agreed > out
[ "$(grep -c ',2026,51923.16,27,52600.00,25.29,0.00,0.00,-230.00$' out)" = "$staff" ]

"$PROGRAM" show . e1:2026 --agreed > out
grep -q '^Unexplained: pay above or below agreed  *-230.00$' out

"$PROGRAM" bridge . e0:2025 e1:2026 --agreed > out
grep -q '^The annual rate is 2,600.00 (5.20%) higher.$' out

# Everyone's last paycheck of 2026 is reversed and issued again, and e1's is 100,000 times more.
cp out before
row='2026-12-31,regular,%s1923.08,2026-12-14,2026-12-27,80'
awk -v staff="$staff" -v row="$row" 'BEGIN {
  for (n = 0; n < staff + 100000; n++) {
    name = n < staff ? n : 1
    printf "e%d," row "\ne%d," row "\n", name, "-", name, ""
  }
}' >> payments.csv

"$PROGRAM" rates . 2026 --csv > out
[ "$(grep -c ',2026,51923.16,27,50000.08,24.04,0.00,0.00$' out)" = "$staff" ]

"$PROGRAM" show . e1:2026 > out
[ "$(grep -c ' reversed$' out)" = 200002 ]

"$PROGRAM" bridge . e0:2025 e1:2026 --agreed > out
cmp before out

# Everyone is paid for two weeks of leave, and is docked for them in a row that lists four. e1 is
# docked and refunded 100,000 times more.
awk -v staff="$staff" 'BEGIN {
  row = "e%d,2026-08-13,back_pay,%s,2026-06-01,2026-06-28,\n"
  for (n = 0; n < staff; n++) {
    printf "e%d,2026-06-15,2026-06-26\n", n >> "leave.csv"
    printf row, n, "-1923.08"
  }
  for (n = 0; n < 100000; n++) printf row row, 1, "-110.00", 1, "110.00"
}' >> payments.csv

"$PROGRAM" rates . 2026 --csv > out
[ "$(grep -c ',2026,50000.08,27,50000.08,24.04,0.00,0.00$' out)" = "$staff" ]

"$PROGRAM" show . e1:2026 > out
[ "$(grep -c ' unmatched$' out)" = 2 ]

"$PROGRAM" bridge . e0:2025 e1:2026 --agreed > out
grep -q '^Unexplained: pay with no matching work  *0.00  *0.00  *0.00$' out
