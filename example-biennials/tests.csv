sample,date,tested,germinated
A,2026-03-01,100,89
B,2026-03-01,100,88
