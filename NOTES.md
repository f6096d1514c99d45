# Notes

## Open questions about the spec
- Does a row that lists `hours` for days off correct hours? Its own period has no work to go by, and if it always did, a salary's docked leave would show as a raise. So it goes by the paychecks for those days: it corrects hours if they have work, and all of that is hourly with its own `hours`.
- Which of two deductions goes first if neither period is shorter? So that no paycheck is taken back twice, one with work does, and then the one that starts first. Periods are compared by their calendar days.
- How is a deduction shared if all of its paychecks are for 0.00? It goes by their weekdays alone, so it still counts against a lone one.
- Is a deduction for days off that's refunded in full unexplained? A sum of exactly 0 is no deduction, so both rows are unmatched. That only shows in `rates` if they were paid in different years.

## Rules that must always hold
1. An extra payday in the calendar year never appears as a raise.
2. Back pay counts toward the period it was earned in, and only in the years of that period.
3. A bridge's lines add up exactly to the difference in cash paid.
4. What the records can't explain is shown as unexplained, and never as a difference in pay.
5. For pay that doesn't change within the year, a partial year, part-time hours or unpaid leave never appears as a pay cut.
6. No cent is lost or counted twice when a payment is shared between years.
7. A year's only thirteenth gives a full-year employee the same rate whether it's listed for December or for the year.
8. Putting right someone's hours, at any later date, changes no year's rate.
9. With `--agreed`, no payment changes any rate.
10. With `--agreed`, every cent by which a paycheck that isn't cancelled differs from its agreed amount is shown once, and only in the years of its period. Someone who's always paid the agreed amount has exactly 0.00 over agreed.
11. A cancelled paycheck and its reversal change no rate, no missing pay and nothing over agreed.
12. A reversal that cancels nothing changes no rate, no missing pay and nothing over agreed.
13. Every cent of a shared deduction counts exactly once.
14. Splitting back pay into several rows for the same period changes no rate, beyond rounding.

## Other rules
- A record is one employee in one calendar year, so a bridge compares two people or two years of one person.
- "Thirteen installments" are twelve months and a thirteenth under `thirteen_month`, or a payment every four weeks under `four_weekly`.
- "Unexplained" is cash that can't be matched to working time, working time with no pay on record, and with `--agreed`, pay above or below agreed. A real difference in pay has a line of its own.
- A year of weekly pay is 52 weeks, so 2,000.00 every two weeks is 52,000.00 in every year.
- All amounts are in one currency.
- Payroll is taken to cut pay for part of a period by working days, Monday to Friday, with the contracted hours spread evenly over them. If it goes by calendar days, the rate of someone who joins, leaves or takes leave within a pay period is off: by 2.9% for someone who leaves on 6 February 2026. With `--agreed`, the difference is above or below agreed instead.
- Regular pay that's listed for a weekend alone is unexplained, and gives no rate.
- A joiner with no whole paycheck has the calendar's months. If payroll's start on the 21st, a lone paycheck that's listed for 1 to 20 December 2026 gives a rate that's 15% too high, or with `--agreed` looks overpaid.
- A late paycheck is an extra payday if it gives a year more than a standard year's paychecks, even when it comes on a usual payday.
- A record exists if the employee had a contract or a payment in that year, even a cancelled one.
- A payment is spread over its period by the work on each day. Days of leave, weekends and days with no contract get none of it. Public holidays count as working days.
- Back pay for a weekend alone counts with the Friday before, or else the Monday after, if that's a day at work in the same year. `show` lists it with the wider period.
- A negative correction of hours for days of leave, or days with no contract, counts against the regular paychecks that paid for those days, and `show` lists it with their period. It's unexplained if none lists its first or last day, even a weekend, if one has no work, or if there are several and they cross New Year. One row for each paycheck avoids the last.
- "Extra payday" holds the regular paychecks that came once the year's earlier ones had filled a standard year, even if one of those was for leave. Someone with only 26 biweekly paychecks in a year of 27 paydays has none, and the difference is on "Pay that crosses New Year".
- Overtime or a bonus for a period with no work in it, such as a weekend, is spread evenly over its days. With no period, it counts in the year it was paid.
- Under `thirteen_month`, regular pay and back pay are for 12/13 of the work, and the thirteenth installment for the rest. Each calendar month earns a 12th of it, or each of the payroll's months if one of the employee's thirteenths both starts and ends partway through a month, and isn't widened to its year. A `thirteenth` under any other basis is unexplained.
- For widening a thirteenth to its year, as README.md describes, unpaid leave isn't earlier work, and a thirteenth with no period isn't listed for any day.
- A month or half month of regular pay may start on any day, such as the 21st, or the last day of a month that has no such day. Half months start 14 to 16 days apart, as on the 1st and the 15th, and it takes two paychecks in a row to show any gap but 15. Paychecks that fit several schedules go by the one that fits the most. Other days, such as those of a joiner's first paycheck or of a missing one, are measured against the months of the employee's nearest whole paycheck, or the calendar's if they have none.
- A regular paycheck's `hours` count if all of its period's contracts are hourly. On back pay, only whether they're above 0 matters, and on any other payment they're ignored.
- Back pay with no work in its period, after any widening or sharing, is unexplained even if it has `hours`. That includes the days of a paycheck for 0 hours.
- Leave entries may overlap, and each day counts once. For someone who works three days a week, a week off has to be listed as Monday to Friday. Leave for part of a day can't be listed.
- Amounts may be negative, as when an overpayment is taken back, and have at most two decimal places. Halves round to even.
- Columns may come in any order or letter case, and extra ones are ignored, but no two may have one name. Employees and offices are matched exactly, apart from spaces around them.
- All the data is refused if it has an unknown employee or office, an office listed twice, two contracts for one day, or two regular or two thirteenth payments for one day that aren't cancelled.
- Contracted hours are above 0 and at most 168 a week, and a full-time week is 1 to 168 hours. A paycheck for 72 hours or fewer is never refused for having too many. Above that, its hours can't average more than 168 for each five working days. For a zero-hours contract, give nominal hours and each payment's `hours`.
- One employee's amounts and their annual rates can't add up to more than 10 trillion, which keeps the arithmetic in range. Cancelled rows have no annual rate, but their amounts count, since they're still cash. The limit holds both before and after deductions are shared.

### Reversals
- A reversal is a `regular` or `thirteenth` row with a period and a negative amount. It cancels one row of the same employee and kind, with the same period as listed and the opposite amount, that was paid on the same day or earlier. Reversals are taken in the order that they were paid, and each cancels the earliest paid that's left. Ties go by the order in the file.
- Both rows count in the cash of the year they were paid in, and in nothing else but "Pay that crosses New Year", if those years differ. A pair that's paid within one year is on no line. The other rows are read as if those two weren't in the file.
- So a paycheck that's issued again counts as if it were the first, with its own hours and pay date. If that's in the next year, it can be an extra payday there, like any late paycheck.
- `show` lists a cancelled row in the year it was paid and in the years of its period as given, so a year can list just one row of a pair.
- A reversal that cancels nothing is listed in the same years, as `unmatched`. Its `hours` are ignored, and it has no annual rate. Two of one kind that share a day are refused.

### Deductions
- A deduction with work takes back the paychecks with no work earliest first, and never one that's for a weekend alone.
- A deduction with no work needs no paycheck for the days between its ends.
- Shares are rounded as a running total, from the earliest paycheck on. `show` lists each share that isn't 0.00 with its paycheck's period.
- If a deduction has several rows, they're taken in the order that they were paid, and each has what it adds to the shares of the sum so far. So a refund comes off the part for work first, and off the unmatched part last.

### Without `--agreed`
- A year's rate is the average over the work that was done. So of two people with the same raise, one who left or took leave after it has a lower rate for that year: 1.6% lower for a 10% raise in July and leave from October.
- A paycheck that wasn't cut is a raise until some is taken back. Someone on 48,000.00 who leaves on 3 March 2026 with all of March's pay has a rate of 68,869.57.
- A paycheck that was cut to whole cents is scaled up with its rounding. So someone who worked one day of a year can have a rate that's off by about 1.30, or more if they're part time.
- A payment that crosses New Year is shared by work, as if it had one annual rate. So a raise or a move of office on 1 January leaks into December, unless each year has its own row: someone on 25.00 an hour who moves from a 35-hour office to a 40-hour one gets 25.02 and 24.98.
- A record with no paycheck for its year's work has no rate. In a bridge it borrows the other record's, and the bridge says so.
- A rate comes from the work that has a paycheck on record, so a missing paycheck doesn't lower it. Back pay for such a gap doesn't raise it, and reduces what's unexplained.
- The full-time week of someone who moved office is averaged over the year's work that has a paycheck, as the rate is, and printed to a hundredth of an hour.

### With `--agreed`
- A year's rate is the agreed pay in salaries.csv on its last weekday under contract. A row that starts after that day, or a contract for a weekend alone, doesn't change it.
- A record has no rate unless a row covers each of its weekdays under contract, including leave. It never borrows one. If neither record of a bridge has a rate, the first is named.
- A record with a rate needs no paycheck, and no work.
- A paycheck's agreed amount is its work at each day's agreed pay, and its difference from that is shared between years by work. The share of a year with no rate isn't shown.
- An agreed amount that ends in half a cent rounds to even, so a payroll that rounds halves up can be a cent over agreed.
- A year's share of back pay is over agreed if it's for work with a regular paycheck, and reduces the missing pay if it isn't. Back pay that corrects hours isn't compared with the agreed pay, and nor is overtime or a bonus.
- `rates --csv` doesn't put quotes around a row for having a negative amount, as it does without `--agreed`.
- `per` needn't match the contract's `basis`, and a row may start on a day with no contract.
