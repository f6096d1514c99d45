# Reviews

## 2027-01-08, at 3c9c55b
Two bugs, both in taking back pay for days that weren't worked.

### What I tried
- 4,000 generated careers at one salary, on every basis, with rehiring, leave, changes of hours and office, and months that start on any day. Of 11,633 records, one had the wrong rate (question 6).
- Reversals added to 15,000 of their paychecks, with ties, other hours and shuffled rows. With and without `--agreed`, all but the cash matched the same files with the pairs taken out by a plain search.
- Odd amounts, dates and names, formulas in ids, a byte order mark, short rows, a file twice over, years 0 and 9999, a linked folder, a slow pipe and a full disk. Nothing panicked.
- 200,000 employees with a reversal each took 25 s with `--agreed`. 200 careers of 40 years, with weekly pay and weekly corrections, took 3 s.
- By hand: deductions, thirteenths and corrections of hours where two rules meet, and the gaps that README.md and NOTES.md name.

### Bugs
In both, offices.csv has `M,40`, and leave.csv has no rows unless one is given.

**1. One deduction for a part period and a whole one shows as an 18% pay cut.** Someone on 52,800.00 leaves on 12 June. Payroll pays June and July in full, and then takes back the 6,800.00 that was too much.

```
contracts.csv  a,M,2025-01-01,2026-06-12,monthly,40
salaries.csv   a,2025-01-01,52800,year
payments.csv   a,2025-01-25,regular,4400,2025-01-01,2025-01-31,
               (and the same for each month through July 2026)
               a,2026-08-25,back_pay,-6800,2026-06-01,2026-07-31,
```

- Right: `bridge DIR a:2025 a:2026` has a rate of 52,800.00 in both years. The deduction lists whole pay periods, as README.md asks, and the 24,000.00 that's left is exactly that salary for the time worked. By rules 4 and 5, neither a partial year nor unexplained pay may appear as a pay cut. With one deduction for each month, the program does say "The annual rate is the same."
- Seen: 43,120.00 for 2026, "The annual rate is 9,680.00 (18.33%) lower", and 4,400.00 of unmatched pay. With `--agreed`, they look underpaid by 4,400.00.
- Listing the deduction for just the days off, 13 June to 31 July, gives 58,080.00 and "10.00% higher". NOTES.md says that this row is unexplained, but rule 4 still rules out the raise.
- Leave does the same. With no end to the contract, all of 2026's paychecks, and `a,2026-06-15,2026-07-31` in leave.csv, the rate is 47,749.57, or "9.57% lower".

**2. A deduction that's listed through a weekend that no paycheck lists leaves an 11% raise.** Pay periods run from Saturday to Friday. A leaver on 52,000.00 is paid for a week too many, and the deduction lists that week as Monday to Sunday.

```
contracts.csv  a,M,2026-01-03,2026-03-06,biweekly,40
salaries.csv   a,2026-01-01,52000,year
payments.csv   a,2026-01-20,regular,2000,2026-01-03,2026-01-16,
               (and four more, every two weeks, the last for 28 February to 13 March)
               a,2026-04-10,back_pay,-1000,2026-03-09,2026-03-15,
```

- Right: `rates DIR 2026` gives 52,000.00 with nothing unexplained, as it does if the deduction ends on Friday the 13th. NOTES.md says that it counts against the paycheck that paid for those days, and that weekends get none of a payment. That paycheck is on record, and has work.
- Seen: a rate of 57,777.78, and -1,000.00 of unmatched pay. With `--agreed`, they look overpaid by 1,000.00.
- It also happens in mid-career if paychecks are listed from Monday to Friday. A week's leave that's docked as Monday to Sunday gave 53,061.22.

### For the owner to decide
These follow README.md, NOTES.md or a ticket, but could mislead an analyst. I ran each, without `--agreed` unless it says so.

1. **Should a reversal that cancels nothing be unexplained?** An export that starts in January can have the reversal of a December paycheck without the paycheck. For someone on 4,000.00 a month, 2025's rate is then -48,000.00, the bridge says "96,000.00 higher", and 2026's twelve paychecks include an "Extra payday". If the export also has the new paycheck, for another amount, the whole bank is refused.
2. **Should a reversal across New Year have its own line?** This is the open question in NOTES.md. A December paycheck of 40,000.00 that's reversed and issued as 4,000.00 in January puts -76,000.00 on "Pay that crosses New Year" and +4,000.00 on "Extra payday". Nothing in the bridge mentions a reversal.
3. **Should back pay make up a missing thirteenth?** Twelve months of 4,000.00, with the thirteenth paid as `back_pay`, give 56,333.33 in place of 52,000.00, and 4,333.33 is still missing. With `--agreed`, 4,000.00 is both missing and over agreed. One line of NOTES.md says that back pay for a missing paycheck raises no rate, and others limit that to regular paychecks.
4. **Should a thirteenth with no work stop the real one from counting for its year?** Someone on 52,000.00 leaves on 30 November, with their thirteenth listed for November. An unmatched `thirteenth` of 10.00 for December makes their rate 55,909.78. Two halves that are listed for June and December give 55,561.64.
5. **Should `--agreed` check back pay that corrects hours?** 25,000.00 for one hour at 25.00 goes on the line for hours, and nothing is unexplained. So does a backdated raise that has `hours`, and the employee still looks underpaid by all of it.
6. **Should a rate that rests on a guess about payroll be marked?** None of these has a warning or anything unexplained:
   - A leaver's uncut paycheck turns 48,000.00 into 68,869.57, and one that's cut by calendar days gives 46,628.54.
   - A lone paycheck can be measured by the wrong months. 2,800.00 for 1 to 20 December gives 55,200.00 in place of 48,000.00. Listing the whole period doesn't always help: 1,500.00 for a contract from 26 January to 2 February 2027, listed for the half month of 26 January to 11 February, gives 61,875.00 in place of 78,000.00.
   - Hours are ignored in the paycheck in which someone goes from hourly to salaried. 60 hours in place of 80 made the year's rate 1% lower.
   - Leave after a raise in July lowers the year's rate by 1.6%, and a salary that's split over 27 paydays makes the next year "3.78% higher".
7. **Should one paycheck's hours refuse the whole bank?** 80 hours that were paid for two weeks with eight days of leave do, even if back pay takes 64 of them back.
8. **Should back pay that's listed twice be noticed?** Two identical rows of 600.00 raise the rate by 1,200.00.
9. **Should a salary row that starts a day late hide the year?** With `--agreed`, someone on 48,000.00 from 2 January, whose contract starts on the 1st, was paid 108,000.00. `rates` has `n/a` under "Over agreed".
