# Comparable Annual Pay

`annual-pay` is for pay analysts who compare people who are paid by the hour, the week or the month. A year's cash is a poor guide to that. It changes when someone joins late, works part time, takes unpaid leave, gets back pay or has a 27th payday.

This command reads a payroll export, and works out each person's *annual rate*, which is what a full-time year would have paid them. It can also print a *bridge*, which explains the whole gap in cash between two people or two years, line by line.

Start with the example below. After it come [the files](#the-files), [the finer rules](#the-finer-rules), [the limits that could mislead you](#limits-that-could-mislead-you) and [what's proved](#whats-proved-and-whats-only-tested).

## Comparing two people
Build the command with `stet release -o out/annual-pay`.

### 1. Put four CSV files in a folder
Amy worked full time for two months, and was paid monthly. Raj worked half time for four weeks, was paid by the hour, and took the last week as unpaid leave. Paste this into a terminal to make their files.

```sh
mkdir -p tmp/bank
cat > tmp/bank/offices.csv <<END
office,full_time_hours
Midtown,40
END
cat > tmp/bank/contracts.csv <<END
employee,office,from,to,basis,weekly_hours
amy,Midtown,2026-01-01,2026-02-28,monthly,40
raj,Midtown,2026-02-02,2026-03-01,hourly,20
END
cat > tmp/bank/leave.csv <<END
employee,from,to
raj,2026-02-23,2026-02-27
END
cat > tmp/bank/payments.csv <<END
employee,paid_on,kind,amount,earned_from,earned_to,hours
amy,2026-01-30,regular,4000.00,2026-01-01,2026-01-31,
amy,2026-02-27,regular,4000.00,2026-02-01,2026-02-28,
raj,2026-02-20,regular,1000.00,2026-02-02,2026-02-15,40
raj,2026-03-06,regular,500.00,2026-02-16,2026-03-01,20
END
```

### 2. List the rates
`rates` takes the folder and one or more years. It prints a row for each *record*, which is one employee in one calendar year. Add `--csv` if you want it for a spreadsheet.

```
$ out/annual-pay rates tmp/bank 2026
Record    Cash paid  Paydays  Annual rate  Per hour  Unmatched pay  Missing pay
amy:2026   8,000.00        2    48,000.00     23.08           0.00         0.00
raj:2026   1,500.00        2    52,000.00     25.00           0.00         0.00
```

Raj got much less cash than Amy, but he has the higher rate. The last two columns would show any pay that matches no work, and any work that has no pay on record.

### 3. Explain the gap
`bridge` takes any two records. Each column starts with the annual rate, and adds up to the cash that was paid.

```
$ out/annual-pay bridge tmp/bank amy:2026 raj:2026
                                           amy:2026    raj:2026  Difference
Annual rate                               48,000.00   52,000.00   +4,000.00
Partial year                             -40,000.00  -48,000.00   -8,000.00
Contracted hours                               0.00   -2,000.00   -2,000.00
Unpaid leave                                   0.00     -500.00     -500.00
Unexplained: pay with no matching work         0.00        0.00        0.00
Unexplained: work with no pay on record        0.00        0.00        0.00
Cash paid                                  8,000.00    1,500.00   -6,500.00

The annual rate is 4,000.00 (8.33%) higher.
```

Only the first line is a real difference in pay.

A bridge can also compare two years of one person. In the larger made-up bank in sample/, Ann had 27 paydays in 2026, and no raise.

```
$ out/annual-pay bridge sample ann:2025 ann:2026
                                          ann:2025   ann:2026  Difference
Annual rate                              52,000.00  52,000.00        0.00
Extra payday                                  0.00  +2,000.00   +2,000.00
Unexplained: pay with no matching work        0.00       0.00        0.00
Unexplained: work with no pay on record       0.00       0.00        0.00
Cash paid                                52,000.00  54,000.00   +2,000.00

The annual rate is the same.
```

To see the payments behind one record, and how much of each was paid and earned in its year, run `out/annual-pay show sample ben:2025`.

### When to use `--agreed`
So far, the rates came from the paychecks. A payroll mistake or habit can then look like a difference in pay. For example, a salary that's split over 27 paydays makes the next year look like a raise.

If you have the salary history, add it as a fifth file, and give `--agreed` to any of the three commands. The rates then come from what was agreed, and you can see who was paid something else. Here, payroll missed Amy's raise in February, and paid her 200.00 too little.

```sh
cat > tmp/bank/salaries.csv <<END
employee,from,amount,per
amy,2026-01-01,48000.00,year
amy,2026-02-01,50400.00,year
raj,2026-02-02,25.00,hour
END
```

```
$ out/annual-pay rates tmp/bank 2026 --agreed
Record    Cash paid  Paydays  Annual rate  Per hour  Unmatched pay  Missing pay  Over agreed
amy:2026   8,000.00        2    50,400.00     24.23           0.00         0.00      -200.00
raj:2026   1,500.00        2    52,000.00     25.00           0.00         0.00         0.00
```

An agreed rate is the year's last one, while a rate from paychecks is the year's average.

## The files
Each file is UTF-8, and has the header row that's shown above. A period includes both of its ends.

- **offices.csv** gives the hours in each office's full-time week.
- **contracts.csv** needs a new row for each change. Leave `to` blank if the contract hasn't ended. `basis` is `hourly`, `weekly`, `biweekly`, `four_weekly`, `semimonthly`, `monthly` or `thirteen_month`. Thirteen installments are `four_weekly` if they come every four weeks, and `thirteen_month` if they're twelve months and a thirteenth.
- **leave.csv** lists whole days of unpaid leave.
- **payments.csv** lists each payment, with the period that it was earned in. An amount may be negative.
  - `kind` is `regular`, `thirteenth`, `back_pay`, `overtime` or `bonus`. The first two are *paychecks*. With back pay they make up *base pay*, and only that can count toward the rate.
  - List whole pay periods, even for a joiner, a leaver or weekend work. Work is measured on Monday to Friday, so regular pay for a weekend alone is unexplained. Two paychecks of one kind can't list the same day, unless one is [reversed](#reversals).
  - `hours` is what regular hourly pay was for. If it's blank, the contracted hours are used. **Leave it blank on a backdated raise,** or that won't count as a raise.
  - Include January's payments for the year before, or its last days will show as missing pay.
- **salaries.csv** is only read with `--agreed`. Each row gives the agreed pay from its date until that employee's next, and rows can come in any order. An employee can have only one row for each date. `per` is `year` for a full-time salary of up to 100 million, including any thirteenth, or `hour` for a wage of up to 10,000. The amount has to be above 0.

Bad data is reported with its file and line. The exit code is 1 for bad data, an unknown record or one with no agreed rate, 2 for a wrong command line or an unreadable file, 3 if output was lost, and 141 if a pipe was closed.

## The finer rules
NOTES.md has the rules that must always hold, and those for rarer cases than these.

### A rate from paychecks
A standard year is 52 weeks, 24 half months or 12 months. Each paycheck is scaled to a standard year at the office's full-time week, going by the hours in its period, less unpaid leave. A year's rate is the average of those, weighted by the work that each paid for in that year, plus any back pay for that work. So a missing paycheck doesn't lower the rate, and back pay in place of a regular one doesn't raise it. The day that a payment was made plays no part, except in which rows a reversal cancels.

Pay per hour is the rate divided by 52 full-time weeks. For someone who moved office, that week is averaged over the same work, and a bridge prints it to a hundredth of an hour.

### A rate from agreed pay
The rate is the agreed pay on the year's last weekday under contract, even if that's leave. Pay per hour and the full-time week go by that day's office. For a wage, a day's agreed pay is the wage × 52 × that day's full-time week, to the nearest cent.

A record has no rate if its year has no weekday under contract, or has one that no salary covers. `rates` then lists it with `n/a`, and `show` and `bridge` refuse it.

A paycheck's *agreed amount* is its work at each day's agreed pay, to the nearest cent. `show` lists it under "Agreed". What was paid above or below it is shared between years by work. So a backdated raise shows as underpaid until its back pay arrives. Overtime and bonuses aren't compared with the agreed pay.

### The lines of a bridge
| Bridge line | What it holds |
|-|-|
| Annual rate | The real difference in pay |
| Partial year | Time with no contract |
| Contracted hours | Hours below or above the office's full-time week |
| Unpaid leave | Contracted time that was taken off |
| Hours paid above or below contract | Hourly work that differed from the contract, and back pay that corrects hours, in the years that earned it |
| Pay changes during the year | With `--agreed`, the year's work at each day's agreed pay, less the same work at the rate |
| Extra payday | Paychecks beyond a standard year's, such as a 27th biweekly one |
| Pay that crosses New Year | What else differs because a paycheck was earned in one year and paid in another, and any day or two by which the calendar year differs from a standard one. That includes a cancelled paycheck and its reversal that were paid in different years. With `--agreed`, it also has what a change of pay within such a paycheck shifts between the years. |
| Back pay paid in another year | Back pay that was paid in the year, less what was earned in it |
| Overtime, Bonus | What was earned in the year. Another line has what was paid in a different one. |
| Rounding | Cents left over from rounding the rate and the shares, and with `--agreed`, each agreed amount |
| Unexplained: pay above or below agreed | With `--agreed`, the year's share of each matched paycheck less its agreed amount, plus back pay for the year's work that has a regular paycheck, unless it corrects hours. It's "Over agreed" in `rates`. |
| Unexplained: pay with no matching work | Base pay with no period or no work in its period, and reversals that cancel nothing. It's "Unmatched pay" in `rates`. |
| Unexplained: work with no pay on record | Contracted work that no paycheck covers, valued at the rate, or with `--agreed` at each day's agreed pay, less any back pay for it. It's "Missing pay" in `rates`. |

### Thirteenths
A thirteenth is often listed for just the month that it's paid with. It's *widened* to its whole calendar year, and `show` lists it so, if all of these hold:
- Its period is 31 days or fewer, within one year.
- The employee worked under `thirteen_month` earlier in that year.
- No other thirteenth of theirs is listed for a day in that year.

Any other is taken as listed, and can look like a raise if that's less than the time that earned it. So list that time if a thirteenth comes in two parts, with a pay period that crosses New Year, or in the next year.

### Corrections of hours
Back pay for missed hours isn't a raise. It *corrects hours*, and changes no rate, if its `hours` are above 0 and its period has work, all of which has regular hourly paychecks that give their own `hours`. To take hours back, give positive `hours` and a negative amount. NOTES.md covers back pay for a weekend, and hours for days off.

### Deductions
Other rows of back pay that list the same period count as one row for their sum would, though each is cash in the year it was paid. A sum below 0 is a *deduction*. So a refund reduces its deduction, and a sum above 0 for days off is unmatched.

- **If its period has work,** a deduction first takes back the regular paychecks with no work whose weekdays it all lists, less what deductions for shorter periods took. The rest counts for the work, like any back pay.
- **If its period has none,** it's shared among the regular paychecks that list its weekdays, in proportion to what each paid for those days, going by weekdays. Each share counts as if it were listed for that paycheck's period, even across New Year. The deduction is unmatched if no paycheck lists its first or last weekday.

Whatever goes against a paycheck with no work is unmatched pay, like that paycheck, so the two cancel out if they were paid in one year. `show` lists a deduction in its parts.

### Reversals
A *reversal* is a `regular` or `thirteenth` row with a period and a negative amount. It *cancels* one paycheck of the same employee and kind that lists the same period, has the opposite amount, and was paid on the same day or earlier. If several fit, it cancels the earliest paid that's left.

`show` lists both rows as `reversed`, and they only count as cash. If they were paid in different years, each is on its year's "Pay that crosses New Year", and otherwise they're on no line. The other rows are read as if those two weren't there, so a paycheck that's issued again counts with its own hours and pay date.

A reversal may cancel nothing, as when its paycheck came before the export starts. It's then unmatched pay in the year it was paid. It's no payday, and the other rows are read as if it weren't there. It's refused if it shares a day with another row of its kind that isn't cancelled.

## Limits that could mislead you
These follow from the rules above, and none comes with a warning.

**A rate from paychecks rests on guesses about payroll.**
- A leaver's or joiner's paycheck that wasn't cut is a raise until some is taken back. Someone on 48,000.00 who leaves on 3 March 2026 with all of March's pay has a rate of 68,869.57.
- Payroll is taken to cut pay for part of a period by working days. If it goes by calendar days, the rate is off: by 2.9% for someone who leaves on 6 February 2026. With `--agreed`, that shows as pay above or below agreed.
- A lone paycheck for part of a month can be measured by the wrong months, sometimes even if it lists the whole period. That can move the rate by 15% or more, or with `--agreed` look like wrong pay.
- Monthly pay for periods of four or five weeks gives rates that differ by a few percent from year to year.
- Hours are ignored in the paycheck in which someone goes from hourly to salaried.
- Payroll's rounding is scaled up with the paycheck. Someone who worked one day of a year can have a rate that's off by about 1.30, or more if they're part time.

**A rate from paychecks is an average.** `--agreed` avoids all three of these.
- Leaving or taking leave after a raise lowers that year's rate: by 1.6% for a 10% raise in July and leave from October.
- A raise or a move of office on 1 January leaks into December if a paycheck crosses New Year, unless each year has its own row.
- A salary that's split over 27 paydays makes the next year look like a raise.

**A thirteenth has to list the time that earned it.**
- One that's listed as `back_pay` raises the rate, and the thirteenth is still missing. With `--agreed`, it's both missing and over agreed.
- A second row in the year, even an unmatched one, stops the first from counting for the whole year. So two halves that are listed for June and December look like a raise.
- One that's paid ahead counts for the wrong work. A leaver who returns part of it for the months after they left keeps a rate that's too high, and so does a joiner whose first one is listed for one month but pays for two. If only June's half is on record, the rate is too low, and nothing is missing.

**Back pay is taken at its word.**
- A row that's listed twice counts twice.
- Back pay that corrects hours isn't checked, even with `--agreed`. Any amount goes on the line for hours, and so does a backdated raise that lists `hours`, which leaves the employee looking underpaid.
- A correction of hours is a raise or a cut if its period has work with no paycheck, as zero-hours staff often do. List just the weeks that were paid.
- Sharing a deduction is a guess, which you can avoid with one row for each paycheck. It matters most around New Year. A deduction that lists all of December and January is shared by each month's work, whichever month the days off were in.

**`--agreed` has limits of its own.**
- A salary that starts even one weekday after the contract leaves that year with no rate, which hides whatever was paid over agreed.
- A 1 January raise that's paid late can leave opposite amounts above and below agreed in the two years, unless each year has its own paycheck row.
- An agreed amount that ends in half a cent rounds to even, so a payroll that rounds halves up can be a cent over agreed.

**A few odd rows can have a large effect.**
- A bridge doesn't mention reversals. A wrong paycheck that's reversed in the next year can put a large amount on "Pay that crosses New Year", and the one that replaces it can be an "Extra payday". `show` lists the rows.
- A paycheck whose period ends on 9999-12-31 is spread over all of those years, which gives a rate near zero.
- One employee's rows can have the whole bank refused. That happens if a paycheck that's mostly leave has too many hours, even if back pay takes them back. It also happens if paychecks overlap after a change of basis. For that, end the last old period at the change, even though the message suggests `back_pay`.

## What's proved and what's only tested
A proof covers every input, while a test covers only those that it tries. Run them with `stet prove` and `stet test --scripts`.

**The proofs cover the middle of the job.** They start once the program has read the files and settled each employee's working time and agreed pay, which rows are cancelled or correct hours, and the period that each payment counts for. They end before anything is printed. So a row that changes what's settled can still change a rate, as a second thirteenth does when it stops the first from being widened.

### Proved
These are the main results. `stet prove --list-claims` lists them all, with their exact bounds.

**A bridge**
- Its lines add up exactly to each record's cash, and so to the difference. That cash is the sum of the payments made in the year.
- Its first line holds the two annual rates. If one record has none, it has the other's on both sides.
- It always has the lines for unmatched and missing pay, and with `--agreed`, for pay above or below agreed. They hold what the table above says, and so do the lines for pay changes and for back pay that's matched to work.
- Rounding has a limit. Without `--agreed`, that's 4 cents for a full-time year of biweekly pay with no back pay. With it, it's one cent, plus one for each paycheck within the year and four for each that crosses New Year.

**A rate from paychecks**
- It's the weighted average above, rounded to a cent, and it exists just when a paycheck is for work in its year.
- Changing the pay dates or the order of the payments changes no rate, so an extra payday is no raise.
- Back pay changes the rate of no year outside of its period. It never lowers a rate, and taking pay back never raises one.
- Back pay that corrects hours changes no rate. Other back pay for work that has a regular paycheck raises each year's rate by that year's part of it, scaled to a full-time year, to within one and a half cents.
- Overtime, a bonus and a payment with no matching work change no rate.
- A partial year, part-time hours and leave are no pay cut: if each paycheck pays at least a salary's worth of its work, and no pay is taken back, the rate is at least that salary.
- If each paycheck pays one salary's worth to the nearest cent, and there's no back pay, the rate is that salary. It's off by at most a cent, plus payroll's own rounding scaled up to a full-time year.

**Agreed pay**
- The rate is the agreed pay on the year's last weekday under contract, and no payment, leave or hours paid changes it. There's none just if there's no such day, or one of them has no salary.
- An agreed amount is the paycheck's work at each day's agreed pay, to within 0.51 of a cent.
- The years' shares of a paycheck's difference from that add up to all of it, and none is in a year outside of its period.
- Exactly nothing is over agreed if each paycheck is its agreed amount, and any back pay corrects hours or is for work with no regular paycheck.

**Sharing and taking back pay**
- A payment that's matched to work is shared between its years in proportion to that work, to within a cent, and the shares add up to its amount.
- A deduction's parts add up to exactly each of its rows.
- Cancelled rows add up to nothing, and each has a cancelled opposite. They change no unmatched pay.
- Neither cancelled rows nor a reversal that cancels nothing changes a rate, missing pay or what's over agreed.

**Working time**
- Adding a contract gives its period the work that its hours call for, adding leave takes all the work from its days, and neither changes another day. No day is under two contracts.
- A paycheck for 72 hours or fewer is never refused for having too many.

### Checked on every run
As it reads the files, the program checks that no two paychecks of one kind are for the same day, that no day has two agreed pays, and that amounts stay in range. An overflow would stop the program, and not give a wrong answer. It isn't proved that every calculation finishes.

### Only tested
- Reading the files and printing are only tested. That includes working out each day's agreed pay, which calendar each basis has, and which kinds of payment are base pay or paychecks.
- So is most of the settling: finding which row a reversal cancels, finding a payroll's own months, spreading the hours paid, widening periods, telling which back pay corrects hours, and finding the paychecks that a deduction goes against.
- Tests alone show that docking days off changes no rate beyond rounding, and nor does splitting back pay into rows. The same goes for cancelled rows and reversals not changing how the other rows are read.
- The lines of a bridge that aren't named above are only proved to have the right total. How it's divided among them is tested, as are paydays, pay per hour and what a full-time week accounts for.

src/commands has examples of whole commands, by subject. src/model.tests checks every bridge line against a day-by-day model of generated careers, and src/rules.tests tries the rules in NOTES.md on generated payrolls. The scripts in test/ run this page's examples, and a bank of 20,000 employees. By hand, 200,000 employees with 10.6 million payments took about 15 seconds and 3 GB, or 21 seconds with `--agreed`.
