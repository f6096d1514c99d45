employee,paid_on,kind,amount,earned_from,earned_to,hours
ann,2025-01-02,regular,2000.00,2024-12-16,2024-12-29,
ann,2025-01-16,regular,2000.00,2024-12-30,2025-01-12,
ann,2025-01-30,regular,2000.00,2025-01-13,2025-01-26,
ann,2025-02-13,regular,2000.00,2025-01-27,2025-02-09,
ann,2025-02-27,regular,2000.00,2025-02-10,2025-02-23,
ann,2025-03-13,regular,2000.00,2025-02-24,2025-03-09,
ann,2025-03-27,regular,2000.00,2025-03-10,2025-03-23,
ann,2025-04-10,regular,2000.00,2025-03-24,2025-04-06,
ann,2025-04-24,regular,2000.00,2025-04-07,2025-04-20,
ann,2025-05-08,regular,2000.00,2025-04-21,2025-05-04,
ann,2025-05-22,regular,2000.00,2025-05-05,2025-05-18,
ann,2025-06-05,regular,2000.00,2025-05-19,2025-06-01,
ann,2025-06-19,regular,2000.00,2025-06-02,2025-06-15,
ann,2025-07-03,regular,2000.00,2025-06-16,2025-06-29,
ann,2025-07-17,regular,2000.00,2025-06-30,2025-07-13,
ann,2025-07-31,regular,2000.00,2025-07-14,2025-07-27,
ann,2025-08-14,regular,2000.00,2025-07-28,2025-08-10,
ann,2025-08-28,regular,2000.00,2025-08-11,2025-08-24,
ann,2025-09-11,regular,2000.00,2025-08-25,2025-09-07,
ann,2025-09-25,regular,2000.00,2025-09-08,2025-09-21,
ann,2025-10-09,regular,2000.00,2025-09-22,2025-10-05,
ann,2025-10-23,regular,2000.00,2025-10-06,2025-10-19,
ann,2025-11-06,regular,2000.00,2025-10-20,2025-11-02,
ann,2025-11-20,regular,2000.00,2025-11-03,2025-11-16,
ann,2025-12-04,regular,2000.00,2025-11-17,2025-11-30,
ann,2025-12-18,regular,2000.00,2025-12-01,2025-12-14,
ann,2026-01-01,regular,2000.00,2025-12-15,2025-12-28,
ann,2026-01-15,regular,2000.00,2025-12-29,2026-01-11,
ann,2026-01-29,regular,2000.00,2026-01-12,2026-01-25,
ann,2026-02-12,regular,2000.00,2026-01-26,2026-02-08,
ann,2026-02-26,regular,2000.00,2026-02-09,2026-02-22,
ann,2026-03-12,regular,2000.00,2026-02-23,2026-03-08,
ann,2026-03-26,regular,2000.00,2026-03-09,2026-03-22,
ann,2026-04-09,regular,2000.00,2026-03-23,2026-04-05,
ann,2026-04-23,regular,2000.00,2026-04-06,2026-04-19,
ann,2026-05-07,regular,2000.00,2026-04-20,2026-05-03,
ann,2026-05-21,regular,2000.00,2026-05-04,2026-05-17,
ann,2026-06-04,regular,2000.00,2026-05-18,2026-05-31,
ann,2026-06-18,regular,2000.00,2026-06-01,2026-06-14,
ann,2026-07-02,regular,2000.00,2026-06-15,2026-06-28,
ann,2026-07-16,regular,2000.00,2026-06-29,2026-07-12,
ann,2026-07-30,regular,2000.00,2026-07-13,2026-07-26,
ann,2026-08-13,regular,2000.00,2026-07-27,2026-08-09,
ann,2026-08-27,regular,2000.00,2026-08-10,2026-08-23,
ann,2026-09-10,regular,2000.00,2026-08-24,2026-09-06,
ann,2026-09-24,regular,2000.00,2026-09-07,2026-09-20,
ann,2026-10-08,regular,2000.00,2026-09-21,2026-10-04,
ann,2026-10-22,regular,2000.00,2026-10-05,2026-10-18,
ann,2026-11-05,regular,2000.00,2026-10-19,2026-11-01,
ann,2026-11-19,regular,2000.00,2026-11-02,2026-11-15,
ann,2026-12-03,regular,2000.00,2026-11-16,2026-11-29,
ann,2026-12-17,regular,2000.00,2026-11-30,2026-12-13,
ann,2026-12-31,regular,2000.00,2026-12-14,2026-12-27,
ann,2027-01-14,regular,2000.00,2026-12-28,2027-01-10,
ben,2025-01-15,regular,2500.00,2025-01-01,2025-01-15,
ben,2025-01-31,regular,2500.00,2025-01-16,2025-01-31,
ben,2025-02-15,regular,2500.00,2025-02-01,2025-02-15,
ben,2025-02-28,regular,2500.00,2025-02-16,2025-02-28,
ben,2025-03-15,regular,2500.00,2025-03-01,2025-03-15,
ben,2025-03-31,regular,2500.00,2025-03-16,2025-03-31,
ben,2025-04-15,regular,2500.00,2025-04-01,2025-04-15,
ben,2025-04-30,regular,2500.00,2025-04-16,2025-04-30,
ben,2025-05-15,regular,2500.00,2025-05-01,2025-05-15,
ben,2025-05-31,regular,2500.00,2025-05-16,2025-05-31,
ben,2025-06-15,regular,2500.00,2025-06-01,2025-06-15,
ben,2025-06-30,regular,2500.00,2025-06-16,2025-06-30,
ben,2025-07-15,regular,2500.00,2025-07-01,2025-07-15,
ben,2025-07-31,regular,2500.00,2025-07-16,2025-07-31,
ben,2025-08-15,regular,2500.00,2025-08-01,2025-08-15,
ben,2025-08-31,regular,2500.00,2025-08-16,2025-08-31,
ben,2025-09-15,regular,2500.00,2025-09-01,2025-09-15,
ben,2025-09-30,regular,2500.00,2025-09-16,2025-09-30,
ben,2025-10-15,regular,2500.00,2025-10-01,2025-10-15,
ben,2025-10-31,regular,2500.00,2025-10-16,2025-10-31,
ben,2025-11-15,regular,2500.00,2025-11-01,2025-11-15,
ben,2025-11-30,regular,2500.00,2025-11-16,2025-11-30,
ben,2025-12-15,regular,2500.00,2025-12-01,2025-12-15,
ben,2025-12-31,regular,2500.00,2025-12-16,2025-12-31,
ben,2026-01-15,regular,2500.00,2026-01-01,2026-01-15,
ben,2026-01-31,regular,2500.00,2026-01-16,2026-01-31,
ben,2026-02-15,regular,2500.00,2026-02-01,2026-02-15,
ben,2026-02-28,regular,2600.00,2026-02-16,2026-02-28,
ben,2026-02-28,back_pay,900.00,2025-10-01,2026-02-15,
ben,2026-03-15,regular,2600.00,2026-03-01,2026-03-15,
ben,2026-03-15,bonus,3000.00,2025-01-01,2025-12-31,
ben,2026-03-31,regular,2600.00,2026-03-16,2026-03-31,
ben,2026-04-15,regular,2600.00,2026-04-01,2026-04-15,
ben,2026-04-30,regular,2600.00,2026-04-16,2026-04-30,
ben,2026-05-15,regular,2600.00,2026-05-01,2026-05-15,
ben,2026-05-31,regular,2600.00,2026-05-16,2026-05-31,
ben,2026-06-15,regular,2600.00,2026-06-01,2026-06-15,
ben,2026-06-30,regular,2600.00,2026-06-16,2026-06-30,
ben,2026-07-15,regular,2600.00,2026-07-01,2026-07-15,
ben,2026-07-31,regular,2600.00,2026-07-16,2026-07-31,
ben,2026-08-15,regular,2600.00,2026-08-01,2026-08-15,
ben,2026-08-31,regular,2600.00,2026-08-16,2026-08-31,
ben,2026-09-15,regular,2600.00,2026-09-01,2026-09-15,
ben,2026-09-30,regular,2600.00,2026-09-16,2026-09-30,
ben,2026-10-15,regular,2600.00,2026-10-01,2026-10-15,
ben,2026-10-31,regular,2600.00,2026-10-16,2026-10-31,
ben,2026-11-15,regular,2600.00,2026-11-01,2026-11-15,
ben,2026-11-30,regular,2600.00,2026-11-16,2026-11-30,
ben,2026-12-15,regular,2600.00,2026-12-01,2026-12-15,
ben,2026-12-31,regular,2600.00,2026-12-16,2026-12-31,
cara,2026-01-25,regular,4200.00,2026-01-01,2026-01-31,
cara,2026-02-25,regular,4200.00,2026-02-01,2026-02-28,
cara,2026-03-25,regular,4200.00,2026-03-01,2026-03-31,
cara,2026-04-25,regular,4200.00,2026-04-01,2026-04-30,
cara,2026-05-25,regular,4200.00,2026-05-01,2026-05-31,
cara,2026-06-25,regular,4200.00,2026-06-01,2026-06-30,
cara,2026-07-25,regular,4200.00,2026-07-01,2026-07-31,
cara,2026-09-25,regular,4200.00,2026-09-01,2026-09-30,
cara,2026-10-25,regular,4200.00,2026-10-01,2026-10-31,
cara,2026-11-25,regular,4200.00,2026-11-01,2026-11-30,
cara,2026-12-25,regular,4200.00,2026-12-01,2026-12-31,
cara,2026-12-25,thirteenth,3850.00,2026-01-01,2026-12-31,
dev,2026-07-24,regular,1260.00,2026-07-06,2026-07-19,45
dev,2026-08-07,regular,1260.00,2026-07-20,2026-08-02,45
dev,2026-08-21,regular,1260.00,2026-08-03,2026-08-16,45
dev,2026-09-04,regular,1260.00,2026-08-17,2026-08-30,45
dev,2026-09-18,regular,1260.00,2026-08-31,2026-09-13,45
dev,2026-10-02,regular,1260.00,2026-09-14,2026-09-27,45
dev,2026-10-16,regular,630.00,2026-09-28,2026-10-11,22.5
dev,2026-10-30,regular,1260.00,2026-10-12,2026-10-25,45
dev,2026-11-13,regular,1260.00,2026-10-26,2026-11-08,45
dev,2026-11-27,regular,1484.00,2026-11-09,2026-11-22,53
dev,2026-11-27,overtime,168.00,2026-11-09,2026-11-22,
dev,2026-12-11,regular,1260.00,2026-11-23,2026-12-06,45
dev,2026-12-25,regular,1260.00,2026-12-07,2026-12-20,45
dev,2027-01-08,regular,1260.00,2026-12-21,2027-01-03,45
eli,2026-01-31,regular,4500.00,2026-01-01,2026-01-31,
eli,2026-02-28,regular,4500.00,2026-02-01,2026-02-28,
eli,2026-03-31,regular,4500.00,2026-03-01,2026-03-31,
eli,2026-04-30,regular,4500.00,2026-04-01,2026-04-30,
eli,2026-06-30,regular,4500.00,2026-06-01,2026-06-30,
eli,2026-07-31,regular,4500.00,2026-07-01,2026-07-31,
eli,2026-08-31,regular,4500.00,2026-08-01,2026-08-31,
eli,2026-09-30,regular,4500.00,2026-09-01,2026-09-30,
eli,2026-09-18,back_pay,750.00,,,
eli,2026-10-31,regular,4500.00,2026-10-01,2026-10-31,
eli,2026-11-30,regular,4500.00,2026-11-01,2026-11-30,
eli,2026-12-31,regular,4500.00,2026-12-01,2026-12-31,
