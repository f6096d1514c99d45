employee,from,to
cara,2026-08-01,2026-08-31
dev,2026-10-05,2026-10-09
