# Notes

## Open questions about the spec
The spec is a short brief, so these were decided without the owner.

- **What is a record?** One employee in one calendar year, so a bridge compares two people or two years of one person.
- **What are "thirteen installments"?** They could be twelve months and a thirteenth, or a payment every four weeks. Both are read, as `thirteen_month` and `four_weekly`.
- **What is "unexplained"?** Cash that can't be matched to working time, and working time with no pay on record. A real difference in pay isn't unexplained, and has a line of its own.
- **How does payroll cut pay for part of a period?** It's taken to go by working days, Monday to Friday, with the contracted hours spread evenly over them. If the bank goes by calendar days, the rate of someone who joins, leaves or takes leave within a pay period will be slightly off.
- **How long is a year of weekly pay?** 52 weeks, so 2,000.00 every two weeks is 52,000.00 in every year. Some employers use 52.18.
- **Are there several currencies?** The spec has no exchange rates, so all amounts are taken to be in one.

## Rules that must always hold
1. An extra payday in the calendar year never appears as a raise.
2. Back pay counts toward the period it was earned in.
3. A bridge's lines add up exactly to the difference in cash paid.
4. What the records can't explain is shown as unexplained, and never as a difference in pay.
5. A partial year, part-time hours or unpaid leave never appears as a pay cut.
6. No cent is lost or counted twice when a payment is shared between years.
