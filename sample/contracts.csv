employee,office,from,to,basis,weekly_hours
ann,Midtown,2021-03-01,,biweekly,40
ben,Midtown,2019-09-16,,semimonthly,40
cara,Riverside,2026-01-01,,thirteen_month,35
dev,Harbor,2026-07-06,,hourly,22.5
eli,Midtown,2026-01-01,,monthly,40
