# Notes
There are no open questions about the spec.

## Rules that must always hold
Comments in src/ cite these by number.

1. An extra payday in the calendar year never appears as a raise.
2. Back pay counts toward the period it was earned in, and only in the years of that period.
3. A bridge's lines add up exactly to the difference in cash paid.
4. What the records can't explain is shown as unexplained, and never as a difference in pay.
5. For pay that doesn't change within the year, a partial year, part-time hours or unpaid leave never appears as a pay cut.
6. No cent is lost or counted twice when a payment is shared between years, or a deduction among paychecks.
7. A year's only thirteenth gives a full-year employee the same rate whether it's listed for December or for the year.
8. Putting right someone's hours, at any later date, changes no year's rate.
9. With `--agreed`, no payment changes any rate.
10. With `--agreed`, every cent by which a paycheck that isn't cancelled differs from its agreed amount is shown once, and only in the years of its period. Someone who's always paid the agreed amount has exactly 0.00 over agreed.
11. A cancelled paycheck and its reversal change no rate, no missing pay and nothing over agreed, and nor does a reversal that cancels nothing.
12. Splitting back pay into several rows for the same period changes no rate, beyond rounding.

## Other rules
These are the rules that neither SPEC.md nor README.md gives.

### Input and output
- Columns may come in any order or letter case, and extra ones are ignored, but no two may have one name. Employees and offices are matched exactly, apart from spaces around them.
- All amounts are in one currency, and have at most two decimal places. Halves round to even.
- All the data is refused if it has an unknown employee or office, an office listed twice or two contracts for one day.
- Contracted hours are above 0 and at most 168 a week, and a full-time week is 1 to 168 hours. For a zero-hours contract, give nominal hours and each payment's `hours`.
- A paycheck's hours are refused if they're above 72, and also average more than 168 for each five working days.
- One employee's amounts and their annual rates can't add up to more than 10 trillion, either before or after deductions are shared. Reversals and cancelled paychecks have no annual rate, but their amounts count.
- A record exists if the employee had a contract or a payment in that year, even a cancelled one.
- `rates --csv` puts a `'` before an id that a spreadsheet would run as a formula, or an amount that it would round. Without `--agreed`, it also quotes every cell of a row that has a negative amount.

### Working time
- Contracted hours are spread evenly over Monday to Friday, and public holidays count as working days.
- A payment is spread over its period by the work on each day. Days of leave, weekends and days with no contract get none of it.
- Leave entries may overlap, and each day counts once. For someone who works three days a week, a week off has to be listed as Monday to Friday.
- A regular paycheck's `hours` count if all of its period's contracts are hourly. On back pay, only whether they're above 0 matters. On a reversal or any other payment, they're ignored.
- A month or half month of regular pay may start on any day, such as the 21st, or the last day of a month that has no such day. Half months start 14 to 16 days apart, as on the 1st and the 15th, and it takes two paychecks in a row to show any gap but 15. Paychecks that fit several schedules go by the one that fits the most.
- Other days, such as those of a joiner's first paycheck or of a missing one, are measured against the months of the employee's nearest whole paycheck, or the calendar's if they have none.

### Rates and bridges
- Without `--agreed`, a record with no paycheck for its year's work has no rate. In a bridge it borrows the other record's, and the bridge says so.
- "Extra payday" holds the regular paychecks that came once the year's earlier ones had filled a standard year, even if one of those was for leave. So a late paycheck can be one, even on a usual payday. Someone with only 26 biweekly paychecks in a year of 27 paydays has none, and the difference is on "Pay that crosses New Year".
- Overtime or a bonus for a period with no work in it, such as a weekend, is spread evenly over its days. With no period, it counts in the year it was paid.

### Thirteenths
- Under `thirteen_month`, regular pay and back pay are for 12/13 of the work, and the thirteenth installment for the rest. A `thirteenth` under any other basis is unexplained.
- Each calendar month earns a 12th of the installment. The payroll's months do instead, if one of the employee's thirteenths both starts and ends partway through a month, and isn't widened to its year.
- For widening a thirteenth to its year, unpaid leave isn't earlier work, and a thirteenth with no period isn't listed for any day.

### Back pay
- Back pay for a weekend alone counts with the Friday before, or else the Monday after, if the weekend is under contract and that's a day at work in the same year. That day also decides whether it corrects hours. `show` lists it with the wider period.
- Back pay that lists `hours` for days off, which are leave or have no contract, corrects hours if the regular paychecks for those days have work, and all of that is hourly with its own `hours`. So a salary's docked leave is a deduction, even if it lists hours.
- A negative correction of hours for days off counts against the regular paychecks that paid for those days, and `show` lists it with their period. It's unexplained if none lists its first or last day, even a weekend, if one has no work, or if there are several and they cross New Year. One row for each paycheck avoids the last.
- Back pay with no work in its period, after any widening or sharing, is unexplained even if it has `hours`. That includes the days of a paycheck for 0 hours.

### Deductions
- Deductions are taken shortest period first, going by calendar days. Of two that are equally long, one with work goes first, and then the one that starts first.
- A deduction with work takes back the paychecks with no work earliest first, and never one that's for a weekend alone.
- A deduction with no work needs no paycheck for the days between its ends. If all of its paychecks are for 0.00, it's shared by their weekdays alone.
- A deduction for days off that's refunded in full is no deduction, so its rows are unmatched. That only shows in `rates` if they were paid in different years.
- Shares are rounded as a running total, from the earliest paycheck on. `show` lists each share that isn't 0.00 with its paycheck's period.
- If a deduction has several rows, they're taken in the order that they were paid, and each has what it adds to the shares of the sum so far. So a refund comes off the part for work first, and off the unmatched part last.

### Reversals
- Reversals are taken in the order that they were paid. Ties between reversals, or between the paychecks that one could cancel, go by the order in the file.
- `show` lists a reversal or a cancelled paycheck in the year it was paid and in the years of its period as given, so a year can list just one row of a pair.

### With `--agreed`
- A record with a rate needs no paycheck, and no work.
- If neither record of a bridge has a rate, the refusal names the first.
- For a paycheck's agreed amount, an employee's first salary also covers earlier days.
- A year with no rate doesn't show its share of what a paycheck paid above or below agreed.
- `per` needn't match the contract's `basis`, and a row may start on a day with no contract.
