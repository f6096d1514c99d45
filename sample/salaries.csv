employee,from,amount,per
ann,2021-03-01,52000.00,year
ben,2019-09-16,60000.00,year
ben,2025-10-01,62400.00,year
cara,2026-01-01,54600.00,year
dev,2026-07-06,28.00,hour
eli,2026-01-01,54000.00,year
eli,2026-10-01,55200.00,year
