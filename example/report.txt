2026 to 2027: summary
=====================
Code     Name       2026 reported  2026 restated        2027   Difference  Reclassified  Real change  Real %
01-4150  Finance       112,500.00     103,700.00  107,000.00    -5,500.00     -8,800.00    +3,300.00   +3.2%
01-4155  Benefits       68,000.00      68,000.00   75,000.00    +7,000.00          0.00    +7,000.00  +10.3%
01-4194  Buildings           0.00      12,000.00   11,000.00   +11,000.00    +12,000.00    -1,000.00   -8.3%
01-4210  Police        236,000.00     475,800.00  487,000.00  +251,000.00   +239,800.00   +11,200.00   +2.4%
01-4299  Dispatch      243,000.00           0.00        0.00  -243,000.00   -243,000.00         0.00
Total                  659,500.00     659,500.00  680,000.00   +20,500.00          0.00   +20,500.00   +3.1%

2026 to 2027: accounts
======================
Code         Name               2026 reported  2026 restated        2027   Difference  Reclassified  Real change  Real %
01-4150-110  Wages                  90,500.00      90,500.00   93,000.00    +2,500.00          0.00    +2,500.00   +2.8%
01-4150-340  Computer services      22,000.00      13,200.00   14,000.00    -8,000.00     -8,800.00      +800.00   +6.1%
01-4155-210  Health insurance       68,000.00      68,000.00   75,000.00    +7,000.00          0.00    +7,000.00  +10.3%
01-4194-430  Radio tower                 0.00      12,000.00   11,000.00   +11,000.00    +12,000.00    -1,000.00   -8.3%
01-4210-110  Wages                 236,000.00     467,000.00  478,000.00  +242,000.00   +231,000.00   +11,000.00   +2.4%
01-4210-340  Computer services           0.00       8,800.00    9,000.00    +9,000.00     +8,800.00      +200.00   +2.3%
01-4299-110  Wages                 231,000.00           0.00        0.00  -231,000.00   -231,000.00         0.00
01-4299-430  Radios                 12,000.00           0.00        0.00   -12,000.00    -12,000.00         0.00
Total                              659,500.00     659,500.00  680,000.00   +20,500.00          0.00   +20,500.00   +3.1%

2026 to 2027: money that was reclassified
=========================================
In    From         To           2026 amount  Row of changes
2027  01-4150-340  01-4150-340    13,200.00               5
2027  01-4150-340  01-4210-340     8,800.00               6
2027  01-4299-110  01-4210-110   231,000.00               3
2027  01-4299-430  01-4194-430    12,000.00               4

2025 to 2027: summary
=====================
Code     Name          2025 reported  2025 restated        2027   Difference  Reclassified  Real change   Real %
01-4150  Finance          109,000.01     100,600.01  107,000.00    -2,000.01     -8,400.00    +6,399.99    +6.4%
01-4155  Benefits               0.00      64,000.00   75,000.00   +75,000.00    +64,000.00   +11,000.00   +17.2%
01-4194  Buildings              0.00      12,000.00   11,000.00   +11,000.00    +12,000.00    -1,000.00    -8.3%
01-4210  Police           220,000.00     426,400.00  487,000.00  +267,000.00   +206,400.00   +60,600.00   +14.2%
01-4299  Dispatch         274,000.00           0.00        0.00  -274,000.00   -274,000.00         0.00
01-4583  Celebrations       6,500.00       6,500.00        0.00    -6,500.00          0.00    -6,500.00  -100.0%
Total                     609,500.01     609,500.01  680,000.00   +70,499.99          0.00   +70,499.99   +11.6%

The real change includes -6,500.00 from 1 account that 2027 doesn't have.

2025 to 2027: accounts
======================
Code         Name               2025 reported  2025 restated        2027   Difference  Reclassified  Real change   Real %
01-4150-110  Wages                  88,000.00      88,000.00   93,000.00    +5,000.00          0.00    +5,000.00    +5.7%
01-4150-340  Computer services      21,000.01      12,600.01   14,000.00    -7,000.01     -8,400.00    +1,399.99   +11.1%
01-4155-210  Health insurance            0.00      64,000.00   75,000.00   +75,000.00    +64,000.00   +11,000.00   +17.2%
01-4194-430  Radio tower                 0.00      12,000.00   11,000.00   +11,000.00    +12,000.00    -1,000.00    -8.3%
01-4210-110  Wages                 190,000.00     418,000.00  478,000.00  +288,000.00   +228,000.00   +60,000.00   +14.4%
01-4210-210  Health insurance       30,000.00           0.00        0.00   -30,000.00    -30,000.00         0.00
01-4210-340  Computer services           0.00       8,400.00    9,000.00    +9,000.00     +8,400.00      +600.00    +7.1%
01-4299-110  Wages                 228,000.00           0.00        0.00  -228,000.00   -228,000.00         0.00
01-4299-210  Health insurance       34,000.00           0.00        0.00   -34,000.00    -34,000.00         0.00
01-4299-430  Radios                 12,000.00           0.00        0.00   -12,000.00    -12,000.00         0.00
01-4583-610  Bicentennial            6,500.00       6,500.00        0.00    -6,500.00          0.00    -6,500.00  -100.0%  not in 2027
Total                              609,500.01     609,500.01  680,000.00   +70,499.99          0.00   +70,499.99   +11.6%

2025 to 2027: money that was reclassified
=========================================
In    From         To           2025 amount  Row of changes
2026  01-4210-210  01-4155-210    30,000.00               2
2026  01-4299-210  01-4155-210    34,000.00               2
2027  01-4150-340  01-4150-340    12,600.01               5
2027  01-4150-340  01-4210-340     8,400.00               6
2027  01-4299-110  01-4210-110   228,000.00               3
2027  01-4299-430  01-4194-430    12,000.00               4

Checks
======
Year  Detail lines  Subtotals that add up
2025             8                 4 of 4
2026             6                 3 of 3
2027             6                 3 of 3
