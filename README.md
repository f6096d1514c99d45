# Comparable Annual Pay

`annual-pay` puts hourly, weekly and monthly pay on one full-time yearly basis. It separates real differences in pay from extra paydays, back pay, partial years, part-time hours and unpaid leave.

Build it with `stet release -o out/annual-pay`. The examples use the made-up bank in sample/.

## Commands
A *record* is one employee in one calendar year, such as `ann:2026`.

`rates` lists everyone's annual rate in the years that you name. Add `--csv` for a spreadsheet.

```
$ out/annual-pay rates sample 2025 2026
Record     Cash paid  Paydays  Annual rate  Per hour  Unmatched pay  Missing pay
ann:2025   52,000.00       26    52,000.00     25.00           0.00         0.00
ann:2026   54,000.00       27    52,000.00     25.00           0.00         0.00
ben:2025   60,000.00       24    60,600.00     29.13           0.00         0.00
ben:2026   66,000.00       24    62,400.00     30.00           0.00         0.00
cara:2026  50,050.00       11    54,600.00     30.00           0.00         0.00
dev:2026   14,882.00       12    54,600.00     28.00           0.00         0.00
eli:2026   50,250.00       11    54,000.00     25.96         750.00     4,500.00
```

`bridge` explains the gap in cash between any two records. Each column adds up to its last row.

```
$ out/annual-pay bridge sample ann:2025 ann:2026
                                          ann:2025   ann:2026  Difference
Annual rate                              52,000.00  52,000.00        0.00
Extra payday                                  0.00  +2,000.00   +2,000.00
Unexplained: pay with no matching work        0.00       0.00        0.00
Unexplained: work with no pay on record       0.00       0.00        0.00
Cash paid                                52,000.00  54,000.00   +2,000.00

The annual rate is the same.
```

```
$ out/annual-pay bridge sample cara:2026 dev:2026
                                         cara:2026    dev:2026  Difference
Annual rate                              54,600.00   54,600.00        0.00
Partial year                                  0.00  -27,510.00  -27,510.00
Contracted hours                              0.00  -10,836.00  -10,836.00
Unpaid leave                             -4,550.00     -630.00   +3,920.00
Hours paid above or below contract            0.00     +224.00     +224.00
Pay that crosses New Year                     0.00   -1,134.00   -1,134.00
Overtime                                      0.00     +168.00     +168.00
Unexplained: pay with no matching work        0.00        0.00        0.00
Unexplained: work with no pay on record       0.00        0.00        0.00
Cash paid                                50,050.00   14,882.00  -35,168.00

The annual rate is the same.
A full-time week of 37.5 hours against 35 accounts for +3,900.00, and pay per hour for -3,900.00.
```

`out/annual-pay show sample ben:2025` explains one record, and lists how much of each payment was paid and earned in its year.

Add `--agreed` to any of the three to [compare on agreed pay](#comparing-on-agreed-pay), and see who was paid something else.

The exit code is 1 for bad data, an unknown record or one with no agreed rate, 2 for a wrong command line or an unreadable file, 3 if output was lost, and 141 if a pipe was closed. Bad data is reported with its file and line.

## The files
The folder has four UTF-8 CSV files, or five for `--agreed`, each with a header row. Dates look like 2026-01-31, and a period includes both of its ends.

| File | Columns |
|-|-|
| offices.csv | `office`, `full_time_hours` in a week |
| contracts.csv | `employee`, `office`, `from`, `to` (blank if it hasn't ended), `basis`, `weekly_hours`. Add a row for each change. |
| leave.csv | `employee`, `from`, `to`, for whole days of unpaid leave |
| payments.csv | `employee`, `paid_on`, `kind`, `amount`, `earned_from`, `earned_to`, `hours` |
| salaries.csv | `employee`, `from`, `amount`, `per`. It's only read with `--agreed`. |

- `basis` is `hourly`, `weekly`, `biweekly`, `four_weekly`, `semimonthly`, `monthly` or `thirteen_month`.
- `kind` is `regular`, `thirteenth`, `back_pay`, `overtime` or `bonus`. Only the first three can count toward the rate.
- `earned_from` and `earned_to` give the period that a payment was for. Without them, those three kinds are unexplained. List whole pay periods, even for a joiner, a leaver or weekend work. Work is measured on Monday to Friday, so regular pay for a weekend alone is unexplained.
- A thirteenth counts for its whole calendar year, and `show` lists it so, if its period is 31 days or fewer within one year, the employee worked under `thirteen_month` earlier in that year, and no other thirteenth of theirs is listed for a day in that year. Any other is taken as listed, and can look like a raise if that's less than the time that earned it. So list that time if a thirteenth comes in two parts, with a pay period that crosses New Year, or in the next year.
- `hours` is what regular hourly pay was for. If it's blank, the contracted hours are used.
- Back pay *corrects hours* if its `hours` are above 0, and its period has work, all of which has regular hourly paychecks that give their own `hours`. A weekend goes by a weekday beside it, and days off by the work of their paychecks, as NOTES.md describes. It then changes no rate. To take hours back, give positive `hours` and a negative amount. **Leave `hours` blank on a backdated raise,** or it won't count as a raise.
- A *deduction* is negative back pay that doesn't correct hours. It [goes against the paychecks that it takes back](#deductions).
- A *reversal* is a `regular` or `thirteenth` row with a period and a negative amount. It *cancels* one row of the same employee and kind that lists the same period, has the opposite amount, and was paid on the same day or earlier. If several fit, that's the earliest paid that's left. `show` lists both as `reversed`, and the other rows are read as if those two weren't there. They only count as cash, so if they were paid in different years, each is on its year's "Pay that crosses New Year". A reversal that cancels nothing, as when its paycheck came before the export starts, is unmatched pay in the year it was paid. It's no payday, and the other rows are read as if it weren't there. It's refused if it shares a day with another paycheck of its kind.

Include January's payments for the year before, or its last days will show as work with no pay on record.

## How the rate is worked out
A standard year is 52 weeks, 24 half months or 12 months. Without `--agreed`, each paycheck is scaled to a standard year at the office's full-time week, going by the contracted hours in its period, less unpaid leave. A year's rate is the average of those, weighted by the work that each paid for in that year, plus any back pay for that work that doesn't correct hours. The day that a payment was made plays no part, except in which rows are cancelled. Pay per hour is the rate divided by 52 full-time weeks, and for someone who moved office, that week is averaged over the same work.

| Bridge line | What it holds |
|-|-|
| Annual rate | The real difference in pay |
| Partial year | Time with no contract |
| Contracted hours | Hours below or above the office's full-time week |
| Unpaid leave | Contracted time that was taken off |
| Hours paid above or below contract | Hourly work that differed from the contract, and back pay that corrects hours, in the years that earned it |
| Pay changes during the year | With `--agreed`, the year's work at each day's agreed pay, less the same work at the rate |
| Extra payday | Paychecks beyond a standard year's, such as a 27th biweekly one |
| Pay that crosses New Year | What else differs because a paycheck was earned in one year and paid in another, and any day or two by which the calendar year differs from a standard one. That includes a cancelled paycheck and its reversal that were paid in different years. With `--agreed`, it also has what a change of pay within such a paycheck shifts between the years. |
| Back pay paid in another year | Back pay that was paid in the year, less what was earned in it |
| Overtime, Bonus | What was earned in the year. Another line has what was paid in a different one. |
| Rounding | Cents left over from rounding the rate and the shares, and with `--agreed`, each agreed amount |
| Unexplained: pay above or below agreed | With `--agreed`, the year's share of each matched paycheck less its agreed amount, plus back pay for the year's work that has a regular paycheck, unless it corrects hours. It's "Over agreed" in `rates`. |
| Unexplained: pay with no matching work | Base pay with no period or no work in its period, and reversals that cancel nothing. It's "Unmatched pay" in `rates`. |
| Unexplained: work with no pay on record | Contracted work that no paycheck covers, valued at the rate, or with `--agreed` at each day's agreed pay, less any back pay for it. It's "Missing pay" in `rates`. |

NOTES.md has the finer rules.

## Deductions
Rows of back pay that list the same period, apart from corrections of hours, count as one row for their sum would, though each is cash in the year it was paid. So a refund reduces its deduction, and a sum above 0 for days off is unmatched.

- **If its period has work,** a deduction first takes back the regular paychecks with no work whose weekdays it all lists, less what deductions for shorter periods took. The rest counts for the work, like any back pay.
- **If its period has none,** it's shared among the regular paychecks that list its weekdays, in proportion to what each paid for those days, going by weekdays. Each share counts as if it were listed for that paycheck's period, even across New Year. The deduction is unmatched if no paycheck lists its first or last weekday, but none need list a weekend at either end.

Whatever goes against a paycheck with no work is unmatched pay, like that paycheck, so the two cancel out if they were paid in one year. `show` lists a deduction in its parts.

**Sharing a deduction is a guess,** since the files don't say how much of it was for each paycheck. One row for each paycheck avoids that. The guess matters most around New Year: a deduction that lists all of December and January has work, so it's shared by each month's work, whichever month the days off were in.

## Comparing on agreed pay
Rates that come from paychecks show payroll's habits as differences in pay: a salary that's split over 27 paydays gives a "raise" the next year. With `--agreed`, rates come from the salary history, and no payment changes them.

```
$ out/annual-pay bridge sample ben:2025 eli:2026 --agreed
                                          ben:2025   eli:2026  Difference
Annual rate                              62,400.00  55,200.00   -7,200.00
Pay changes during the year              -1,800.00    -900.00     +900.00
Back pay paid in another year              -600.00       0.00     +600.00
Bonus                                    +3,000.00       0.00   -3,000.00
Overtime or bonus paid in another year   -3,000.00       0.00   +3,000.00
Unexplained: pay above or below agreed        0.00    -300.00     -300.00
Unexplained: pay with no matching work        0.00    +750.00     +750.00
Unexplained: work with no pay on record       0.00  -4,500.00   -4,500.00
Cash paid                                60,000.00  50,250.00   -9,750.00

The annual rate is 7,200.00 (11.54%) lower.
```

A row of salaries.csv gives the agreed pay from its date until that employee's next, and rows come in any order. `per` is one of these:
- `year`, for a full-time salary, including any thirteenth, of at most 100 million.
- `hour`, for a wage of at most 10,000. A day's agreed pay is the wage × 52 × that day's full-time week, to the nearest cent.

An unknown employee, an amount that isn't above 0 or is over its limit, and a second row for one employee and date are refused.

The annual rate is the agreed pay on the year's last weekday under contract, even if that's leave. Pay per hour and the full-time week go by that day's office. A record has no rate if its year has no weekday under contract, or has one that no row covers. `rates` then lists it with `n/a`, and `show` and `bridge` exit with 1.

A matched paycheck's *agreed amount* is its work at each day's agreed pay, rounded to the nearest cent. For this, an employee's first row also covers earlier days. `show` lists it under "Agreed". What was paid above or below it is shared between years by work, and `rates` lists the year's total under "Over agreed", or `over_agreed` in CSV. So a backdated raise shows as underpaid until its back pay arrives.

**A limit:** a 1 January raise that's paid late can leave opposite amounts above and below agreed in the two years, unless each year has its own paycheck row. The paycheck that crosses New Year shares its shortfall between both years, while the back pay is all for the later one.

## Limits
These follow the rules above, but can mislead. None comes with a warning.

**A rate from paychecks rests on guesses about payroll.**
- A leaver's or joiner's paycheck that wasn't cut is a raise until some is taken back, and one that's cut by calendar days, not working days, gives a rate that's a little off.
- A lone paycheck for part of a month can be measured by the wrong months, sometimes even if it lists the whole period. That can move the rate by 15% or more.
- Monthly pay for periods of four or five weeks gives rates that differ by a few percent from year to year.
- Hours are ignored in the paycheck in which someone goes from hourly to salaried.
- Leave after a raise lowers that year's rate, and a salary that's split over 27 paydays makes the next year look like a raise. `--agreed` avoids both.

**A thirteenth has to list the time that earned it.**
- One that's listed as `back_pay` raises the rate, and the thirteenth is still missing. With `--agreed`, it's both missing and over agreed.
- A second row in the year, even an unmatched one, stops the first from counting for the whole year. So two halves that are listed for June and December look like a raise.
- One that's paid ahead counts for the wrong work. A leaver who returns part of it for the months after they left keeps a rate that's too high, and so does a joiner whose first one is listed for one month but pays for two. If only June's half is on record, the rate is too low, and nothing is missing.

**Back pay is taken at its word.**
- A row that's listed twice counts twice.
- Back pay that corrects hours isn't checked, even with `--agreed`. Any amount goes on the line for hours, and so does a backdated raise that lists `hours`, which leaves the employee looking underpaid.
- A correction of hours is a raise or a cut if its period has work with no paycheck, as zero-hours staff often do. List just the weeks that were paid.

**Others.**
- A bridge doesn't mention reversals. A wrong paycheck that's reversed in the next year can put a large amount on "Pay that crosses New Year", and the one that replaces it can be an "Extra payday". `show` lists the rows.
- With `--agreed`, a salary row that starts even one weekday after the contract leaves that year with no rate, which hides whatever was paid over agreed.
- A paycheck whose period ends on 9999-12-31 is spread over all of those years, which gives a rate near zero.
- One employee's rows can have the whole bank refused: too many hours for a paycheck that's mostly leave, even if back pay takes them back, or paychecks that overlap after a change of basis. End the last old period at the change, even though the message suggests `back_pay`.

## What's proved and what's tested
The proofs start once the program has read the files and settled each employee's working time, the period that each payment or part of a deduction counts for, and which rows are cancelled. They end before anything is printed.

**Each rule below takes those three things as given, and working them out is mostly only tested.** So a row that changes one of them can still change a rate. For example, a pay date can decide what's cancelled, and a second thirteenth, even one with no work, stops the first from counting for its whole year. A weekend's back pay, a deduction and a year's only thirteenth can count for other days than they list, as this page and NOTES.md describe, and one row of back pay can change how another is shared.

*Base pay* is regular pay, a thirteenth installment or back pay, and the first two are *paychecks*. Cancelled rows count as neither, and a reversal is no paycheck. The rules about rates are in src/proofs/records.stet, and those about pay above or below agreed in src/proofs/agreed.stet.

**A record's rate,** without `--agreed`, is proved to be the weighted average above, rounded to a cent, and to exist just when a paycheck is for work in its year. It's also proved that:
- Changing the payments' pay dates or their order changes no rate, so an extra payday is no raise. If payroll splits a salary over 27 smaller paychecks, though, that year's rate is lower.
- Back pay changes the rate of no year outside of its period. It never lowers a rate, and taking pay back never raises one.
- Unless it corrects hours, back pay for work that has a regular paycheck raises each year's rate by that year's part of it, scaled to a full-time year, to within one and a half cents.
- Back pay that corrects hours changes no year's rate. Deciding which back pay does is only tested.
- A payment with no period or no work in it changes no rate, and nor does overtime or a bonus.

**A partial year, part-time hours and leave** are never meant to show as a pay cut. That's proved when no pay is taken back and payroll counts work as the program does. Days off that are paid and then docked are only tested. It's proved that:
- If each paycheck pays at least a salary's worth of its work, and no pay is taken back, the rate is at least that salary.
- If each pays one salary's worth to the nearest cent, and there's no back pay, the rate is that salary. It's off by at most one cent, plus payroll's own rounding scaled up to a full-time year. If the paychecks all have one annual rate, the year has exactly that rate.
- Adding a contract gives its period the work that its hours call for, adding leave leaves its days with no work, and neither changes another day. No day is under two contracts.
- A working day is a 260th of a year, or an equal part of its calendar month or half month. A payroll's own months and half months, and hours paid, are only tested.

**Cancelled rows** are proved to add up to exactly nothing for each employee, and each to have a cancelled opposite: a paycheck and a reversal of one kind and period, with the reversal paid no earlier. So a file with no such pair has nothing cancelled. They're also proved to change no rate, no missing or unmatched pay and nothing over agreed, with or without `--agreed`.

**A reversal that cancels nothing** is proved to change no rate, no missing pay and nothing over agreed, with or without `--agreed`. No rate from paychecks is below zero unless some back pay is.

**A deduction's parts** are proved to add up to exactly each of its rows, with that row's pay date. No row is split unless it's back pay that doesn't correct hours. Given what each paycheck paid for the days off, the shares of a sum are in proportion to that, to within a cent. Given what's left of each paycheck with no work, a sum takes back no more than that, and keeps nothing for the work until they're all taken. Finding those paychecks and amounts is only tested.

**The check on a paycheck's hours** is proved never to refuse 72 or fewer. The limit above that is only tested.

**A payment that's matched to work** has shares of the years that are proved to add up to its amount. None goes to a year outside of its period, and each is in proportion to that year's work, to within a cent. Overtime or a bonus whose period has no work is also proved to count in no year outside of it, and in full if it's within one year.

**A bridge** is proved to have these:
- Its lines add up exactly to each record's cash, and so to the difference. That cash is the sum of the payments made in the year.
- Its first line holds the two annual rates. If one record has none, it has the other's on both sides.
- The lines for unmatched and missing pay are always there. One holds exactly the base pay that was paid in the year and has no period or no work in it, or is a reversal that cancels nothing. Without `--agreed`, the other holds the year's work less the work that its paychecks are for, valued at the rate, less any back pay for that. Back pay that corrects hours is taken to be for none of it.
- A line for back pay holds what was paid in the year for matched work, less what the year earned.
- Without `--agreed`, rounding is at most 4 cents for a full-time year of biweekly pay with no back pay. The limit grows by a cent for each further base payment that crosses New Year, and by about a cent at most for each back payment. It also grows with hours above full time. src/proofs/adjustments.stet has the formula.

**With `--agreed`,** the proofs start from each day's agreed pay as the program holds it. Working that out from salaries.csv and the contracts, before any payment is read, is only tested. It's proved that:
- The rate is the agreed pay on the year's last weekday under contract, and there's none just if there's no such day or a weekday isn't covered. For one salary history, no payment, leave or hours paid changes it.
- An agreed amount is the paycheck's work at each day's agreed pay, to within 0.51 of a cent.
- A bridge always has the line for pay above or below agreed. That line, the one for pay changes and the one for missing pay hold what the table above says.
- The years' shares of a paycheck's difference from its agreed amount add up to exactly that difference, though a year with no rate doesn't show its share. No paycheck or back pay is over agreed, or reduces the missing pay, in a year outside of its period.
- Exactly nothing is over agreed if each paycheck is its agreed amount, and any back pay corrects hours or is for work with no regular paycheck.
- Rounding is at most one cent, plus one for each paycheck whose period is within the year, and four for each that crosses New Year.

**Checked on every run,** as the files are read: no two paychecks of one kind are listed for the same day, which the missing pay relies on, no day has two agreed pays, and amounts stay in range. It isn't proved that every calculation finishes. An overflow would stop the program, and not give a wrong answer.

**Only tested:**
- Reading the files and printing, which calendar each basis has, and which kinds of payment are base pay or paychecks.
- That every reversal that can cancel a row does, and which row. So is the fact that cancelled rows and reversals don't change working time or how the other rows are read.
- Which paychecks a deduction goes against, and that splitting back pay into rows for one period changes no rate beyond rounding.
- Widening the periods of back pay and thirteenths, finding the back pay that corrects hours, and sharing a weekend's overtime across New Year.
- Finding a payroll's own months and a thirteenth's, and spreading the hours paid over their days. So is the fact that working time doesn't depend on back pay, or on pay dates once the cancelled rows are known.
- How the rest of the cash is divided among Partial year, Contracted hours, Unpaid leave, Hours paid above or below contract, Extra payday, Pay that crosses New Year, and the lines for overtime and bonuses.
- Paydays, pay per hour, and what a full-time week accounts for.
- With `--agreed`, refusing a record with no rate, and that an agreed amount of exactly half a cent rounds to even when the hours are a fraction such as 20/35 of the week.

Besides examples, src/model.tests checks every bridge line and the pay per hour against a day-by-day model of generated careers, with and without `--agreed`. src/rules.tests pays one salary through joining, a change of hours, leave and leaving, on every basis and with months and half months that start on any day. It then moves the pay dates, adds back pay, corrects hours, lists a thirteenth for one month, docks days off late and loses a paycheck. It also pays an agreed raise exactly, and then gets one payment wrong, or adds paychecks that are reversed, or a reversal alone. It docks each run of days off in one row, splits back pay into rows, and pays one wage with any of its paychecks missing. src/reversals.tests checks which rows are cancelled against a plain search. A script runs 20,000 employees, with and without reversals and deductions. By hand, 200,000 employees with 10.6 million biweekly payments took about 15 seconds and 3 GB, or 21 seconds with `--agreed`.
