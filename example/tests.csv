sample,date,tested,germinated
ON-1,2016-02-01,100,98
ON-1,2025-02-10,100,91
ON-2,2024-11-05,100,72
SH-1,2026-01-20,100,89
MZ-1,2012-03-01,200,194
MZ-1,2026-03-01,200,175
MZ-2,2025-10-14,100,87
MZ-3,2026-06-30,100,87
MZ-4,2026-06-30,100,86
BN-1,2023-05-02,100,97
BN-2,2023-05-02,100,88
