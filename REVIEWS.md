# Reviews

## 2027-01-08, at 3c9c55b
Two bugs, both in taking back pay for days that weren't worked.

### What I tried
- 4,000 generated careers at one salary, on every basis, with rehiring, leave, changes of hours and office, and months that start on any day. Of 11,633 records, one had the wrong rate (question 6).
- Reversals added to 15,000 of their paychecks, with ties, other hours and shuffled rows. With and without `--agreed`, all but the cash matched the same files with the pairs taken out by a plain search.
- Odd amounts, dates and names, formulas in ids, a byte order mark, short rows, a file twice over, years 0 and 9999, a linked folder, a slow pipe and a full disk. Nothing panicked.
- 200,000 employees with a reversal each took 25 s with `--agreed`. 200 careers of 40 years, with weekly pay and weekly corrections, took 3 s.
- By hand: deductions, thirteenths and corrections of hours where two rules meet, and the gaps that README.md and NOTES.md name.

### Bugs
In both, offices.csv has `M,40`, and leave.csv has no rows unless one is given.

**1. One deduction for a part period and a whole one shows as an 18% pay cut.** Someone on 52,800.00 leaves on 12 June. Payroll pays June and July in full, and then takes back the 6,800.00 that was too much.

```
contracts.csv  a,M,2025-01-01,2026-06-12,monthly,40
salaries.csv   a,2025-01-01,52800,year
payments.csv   a,2025-01-25,regular,4400,2025-01-01,2025-01-31,
               (and the same for each month through July 2026)
               a,2026-08-25,back_pay,-6800,2026-06-01,2026-07-31,
```

- Right: `bridge DIR a:2025 a:2026` has a rate of 52,800.00 in both years. The deduction lists whole pay periods, as README.md asks, and the 24,000.00 that's left is exactly that salary for the time worked. By rules 4 and 5, neither a partial year nor unexplained pay may appear as a pay cut. With one deduction for each month, the program does say "The annual rate is the same."
- Seen: 43,120.00 for 2026, "The annual rate is 9,680.00 (18.33%) lower", and 4,400.00 of unmatched pay. With `--agreed`, they look underpaid by 4,400.00.
- Listing the deduction for just the days off, 13 June to 31 July, gives 58,080.00 and "10.00% higher". NOTES.md says that this row is unexplained, but rule 4 still rules out the raise.
- Leave does the same. With no end to the contract, all of 2026's paychecks, and `a,2026-06-15,2026-07-31` in leave.csv, the rate is 47,749.57, or "9.57% lower".

**2. A deduction that's listed through a weekend that no paycheck lists leaves an 11% raise.** Pay periods run from Saturday to Friday. A leaver on 52,000.00 is paid for a week too many, and the deduction lists that week as Monday to Sunday.

```
contracts.csv  a,M,2026-01-03,2026-03-06,biweekly,40
salaries.csv   a,2026-01-01,52000,year
payments.csv   a,2026-01-20,regular,2000,2026-01-03,2026-01-16,
               (and four more, every two weeks, the last for 28 February to 13 March)
               a,2026-04-10,back_pay,-1000,2026-03-09,2026-03-15,
```

- Right: `rates DIR 2026` gives 52,000.00 with nothing unexplained, as it does if the deduction ends on Friday the 13th. NOTES.md says that it counts against the paycheck that paid for those days, and that weekends get none of a payment. That paycheck is on record, and has work.
- Seen: a rate of 57,777.78, and -1,000.00 of unmatched pay. With `--agreed`, they look overpaid by 1,000.00.
- It also happens in mid-career if paychecks are listed from Monday to Friday. A week's leave that's docked as Monday to Sunday gave 53,061.22.

### For the owner to decide
These follow README.md, NOTES.md or a ticket, but could mislead an analyst. I ran each, without `--agreed` unless it says so.

1. **Should a reversal that cancels nothing be unexplained?** An export that starts in January can have the reversal of a December paycheck without the paycheck. For someone on 4,000.00 a month, 2025's rate is then -48,000.00, the bridge says "96,000.00 higher", and 2026's twelve paychecks include an "Extra payday". If the export also has the new paycheck, for another amount, the whole bank is refused.
2. **Should a reversal across New Year have its own line?** This is the open question in NOTES.md. A December paycheck of 40,000.00 that's reversed and issued as 4,000.00 in January puts -76,000.00 on "Pay that crosses New Year" and +4,000.00 on "Extra payday". Nothing in the bridge mentions a reversal.
3. **Should back pay make up a missing thirteenth?** Twelve months of 4,000.00, with the thirteenth paid as `back_pay`, give 56,333.33 in place of 52,000.00, and 4,333.33 is still missing. With `--agreed`, 4,000.00 is both missing and over agreed. One line of NOTES.md says that back pay for a missing paycheck raises no rate, and others limit that to regular paychecks.
4. **Should a thirteenth with no work stop the real one from counting for its year?** Someone on 52,000.00 leaves on 30 November, with their thirteenth listed for November. An unmatched `thirteenth` of 10.00 for December makes their rate 55,909.78. Two halves that are listed for June and December give 55,561.64.
5. **Should `--agreed` check back pay that corrects hours?** 25,000.00 for one hour at 25.00 goes on the line for hours, and nothing is unexplained. So does a backdated raise that has `hours`, and the employee still looks underpaid by all of it.
6. **Should a rate that rests on a guess about payroll be marked?** None of these has a warning or anything unexplained:
   - A leaver's uncut paycheck turns 48,000.00 into 68,869.57, and one that's cut by calendar days gives 46,628.54.
   - A lone paycheck can be measured by the wrong months. 2,800.00 for 1 to 20 December gives 55,200.00 in place of 48,000.00. Listing the whole period doesn't always help: 1,500.00 for a contract from 26 January to 2 February 2027, listed for the half month of 26 January to 11 February, gives 61,875.00 in place of 78,000.00.
   - Hours are ignored in the paycheck in which someone goes from hourly to salaried. 60 hours in place of 80 made the year's rate 1% lower.
   - Leave after a raise in July lowers the year's rate by 1.6%, and a salary that's split over 27 paydays makes the next year "3.78% higher".
7. **Should one paycheck's hours refuse the whole bank?** 80 hours that were paid for two weeks with eight days of leave do, even if back pay takes 64 of them back.
8. **Should back pay that's listed twice be noticed?** Two identical rows of 600.00 raise the rate by 1,200.00.
9. **Should a salary row that starts a day late hide the year?** With `--agreed`, someone on 48,000.00 from 2 January, whose contract starts on the 1st, was paid 108,000.00. `rates` has `n/a` under "Over agreed".

## 2027-01-08, a second review, at 59258a4
Two more bugs: one in refunding a deduction, and one in pay per hour. The code hasn't changed since the review above, so its bugs are still open.

### What I tried
- 4,000 generated careers with uneven pay, missing paychecks, and changes of basis and office, with and without `--agreed`. Nothing in `rates` changed when I shuffled the files, split contracts and leave into more rows, listed leave twice, moved every date by 28 years, or added a bonus and took it back. Doing that with back pay changed 366 people's rates (bug 1).
- 1,463 printed bridges between those careers. Every column added up, and nothing panicked.
- Weekly, biweekly, four-weekly and hourly pay over 29 years, starting on each day of the cycle. All 1,827 rates were right, and each extra payday was on its own line.
- Other ways to write numbers and dates, line endings, quotes, repeated columns, ids with colons or control characters, and odd arguments. Each was read properly or refused.
- By hand: moves of office with part of a year's pay, thirteenths that are paid early, and pay periods that follow no day of the month.

### Bugs
In both, offices.csv has `M,40` and `R,35`, and leave.csv has no rows unless one is given.

**1. Refunding part of a deduction for days off shows as a 29% pay cut.** Someone on 52,800.00 leaves on 9 January with all of January's pay. Payroll takes back 3,400.00 in place of 3,000.00, and then refunds the 400.00, for the same days.

```
contracts.csv  a,M,2025-01-01,2026-01-09,monthly,40
salaries.csv   a,2025-01-01,52800,year
payments.csv   a,2025-01-25,regular,4400,2025-01-01,2025-01-31,
               (and the same for each month through January 2026)
               a,2026-02-25,back_pay,-3400,2026-01-10,2026-01-31,
               a,2026-03-25,back_pay,400,2026-01-10,2026-01-31,
```

- Right: `bridge DIR a:2025 a:2026` has a rate of 52,800.00 in both years. The 1,400.00 that's left is exactly that salary for 7 of January's 22 working days. The program agrees if there's one row of -3,000.00, or if both rows list all of January. README.md lets back pay with no work be unexplained, but by rules 4 and 5 that can't appear as a pay cut.
- Seen: 37,714.29 for 2026, "The annual rate is 15,085.71 (28.57%) lower", and 400.00 of unmatched pay. With `--agreed`, they look underpaid by 400.00.
- If the 3,000.00 is taken twice and refunded once, the rate is -60,342.86.
- Leave does the same. With no end to the contract, all of 2026's paychecks, and `a,2026-06-08,2026-06-12` in leave.csv, docking that week's 1,000.00 twice and refunding it once gives 51,780.70, or "1.93% lower".

**2. After a move of office, missing paychecks show as a change in pay per hour.** Someone earns 25.00 for every hour. They move on 1 December 2025, and the export starts in January 2026.

```
contracts.csv  a,R,2025-01-01,2025-11-30,hourly,35
               a,M,2025-12-01,,hourly,40
payments.csv   a,2026-01-02,regular,2000,2025-12-15,2025-12-28,80
               a,2026-01-30,regular,2000,2026-01-12,2026-01-25,80
```

- Right: `rates DIR 2025 2026` has 25.00 under "Per hour" in both years, and the bridge puts nothing on pay per hour. Both paychecks are 2,000.00 for 80 hours, at one office. NOTES.md does average the week over the year's work, but by rule 4, work with no pay on record is never a difference in pay.
- Seen: 28.22 for 2025. `bridge DIR a:2025 a:2026` says "A full-time week of 40 hours against 35.44 accounts for +6,689.73, and pay per hour for -6,689.73." A full 2026 of paychecks gives the same.
- An export for the year so far does it too. Someone on 25.00 who's paid monthly for their contracted hours moves from R to M on 1 July 2026. With paychecks through June they get 23.32, through September 24.44, and through December 25.00.

### For the owner to decide
These follow README.md or NOTES.md, but could mislead or hold up an analyst. I ran each, without `--agreed` unless it says so.

1. **Should one deduction for Christmas leave raise both years' rates?** Someone on 52,800.00, paid monthly, is off from 22 December 2025 to 2 January, and is docked 1,930.43 in one row. That's unmatched, as NOTES.md says, but the rates become 54,376.12 and 53,203.05. README.md doesn't tell analysts to list a row for each paycheck.
2. **Should a thirteenth that's paid ahead be read differently?** Each of these is on 52,000.00:
   - A leaver on 30 September had all of it in June, and returns 1,000.00 for October to December. The rate is 53,333.33 if that row is `back_pay`, and 57,247.71 if it's a `thirteenth`. With `--agreed`, the second is 3,666.67 over agreed, with 2,666.67 missing.
   - A joiner on 1 November gets two months' worth, listed for November, and has 54,080.02.
   - Half is listed for June, and December's half isn't on record. The rate is 50,000.00, and nothing is missing.
3. **Should a correction of hours be a raise if its period has a week with no paycheck?** Someone on 25.00 is paid for three of four weeks. Ten missed hours that are listed for all four make the rate 58,500.00 in place of 52,000.00. That's README.md's definition, but it breaks rule 8, and zero-hours staff often have such weeks.
4. **Should monthly pay be allowed periods of four or five weeks?** With 4,000.00 for each period that ends on a month's last Friday, 2027 has 47,216.67 and 2028 is "2.40% higher". Nothing is unexplained.
5. **Should a change of basis within a pay period refuse the whole bank?** Someone goes from biweekly to monthly on 1 July. Listing their last biweekly period whole, as README.md asks, overlaps July's, and the message wrongly suggests `back_pay`.
6. **Should a paycheck whose period ends on 9999-12-31 be refused?** Some exports use that date for "no end". It gives a rate of 0.50 with nothing unexplained. If payroll's months start on the 21st, 1,000 employees with one such row each also take 72 s, against 0.02 s on the calendar's months.
