#!/bin/sh
# Tests the output and exit codes of the built program, $PROGRAM. It runs in an empty folder.
set -eu

# Runs a command, saves what it prints in the files out and err, and checks its exit code.
expect_exit() {
  expected_code=$1
  shift
  code=0
  "$@" > out 2> err || code=$?
  if [ "$code" != "$expected_code" ]; then
    echo "$*: expected exit code $expected_code, but got $code: $(cat err)"
    exit 1
  fi
}

expect_text() {
  grep -qF -- "$2" "$1" || { echo "expected '$2' in $1, but got: $(cat "$1")"; exit 1; }
}

mkdir pay
printf 'office,full_time_hours\nHarbor,40\n' > pay/offices.csv
printf 'employee,office,from,to,basis,weekly_hours\nann,Harbor,2026-12-01,,monthly,20\n' > pay/contracts.csv
printf 'employee,from,to\n' > pay/leave.csv
cat > pay/payments.csv <<END
employee,paid_on,kind,amount,earned_from,earned_to,hours
ann,2026-12-31,regular,2000,2026-12-01,2026-12-31,
END

expect_exit 0 "$PROGRAM" rates pay 2026
expect_text out '48,000.00'

expect_exit 2 "$PROGRAM" rates missing 2026
expect_text err 'no such file or folder'

if [ -w /dev/full ]; then
  expect_exit 3 sh -c '"$PROGRAM" rates pay 2026 > /dev/full'
  expect_text err 'the output is incomplete'
fi

expect_exit 0 "$PROGRAM" --help
expect_text out usage
