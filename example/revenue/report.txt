2026 to 2027: revenue summary
=============================
Code     Name      2026 reported  2026 restated          2027  Difference  Reclassified  Real change  Real %
01-3110  Taxes        900,000.00     900,000.00    940,000.00  +40,000.00          0.00   +40,000.00   +4.4%
01-3220  Licenses     180,000.00     180,000.00    190,000.00  +10,000.00          0.00   +10,000.00   +5.6%
Total               1,080,000.00   1,080,000.00  1,130,000.00  +50,000.00          0.00   +50,000.00   +4.6%

2026 to 2027: spending summary
==============================
Code     Name      2026 reported  2026 restated          2027   Difference  Reclassified  Real change  Real %
01-4210  Police       520,000.00     751,000.00    782,000.00  +262,000.00   +231,000.00   +31,000.00   +4.1%
01-4299  Dispatch     231,000.00           0.00          0.00  -231,000.00   -231,000.00         0.00
01-4312  Highway      300,000.00     300,000.00    310,000.00   +10,000.00          0.00   +10,000.00   +3.3%
Total               1,051,000.00   1,051,000.00  1,092,000.00   +41,000.00          0.00   +41,000.00   +3.9%

2026 to 2027: net
=================
Side      2026 reported  2026 restated          2027  Difference  Reclassified  Real change  Real %
Revenue    1,080,000.00   1,080,000.00  1,130,000.00  +50,000.00          0.00   +50,000.00   +4.6%
Spending   1,051,000.00   1,051,000.00  1,092,000.00  +41,000.00          0.00   +41,000.00   +3.9%
Net           29,000.00      29,000.00     38,000.00   +9,000.00          0.00    +9,000.00

2026 to 2027: revenue accounts
==============================
Code         Name            2026 reported  2026 restated          2027  Difference  Reclassified  Real change  Real %
01-3110-101  Property tax       900,000.00     900,000.00    940,000.00  +40,000.00          0.00   +40,000.00   +4.4%
01-3220-101  Motor vehicles     180,000.00     180,000.00    190,000.00  +10,000.00          0.00   +10,000.00   +5.6%
Total                         1,080,000.00   1,080,000.00  1,130,000.00  +50,000.00          0.00   +50,000.00   +4.6%

2026 to 2027: spending accounts
===============================
Code         Name   2026 reported  2026 restated          2027   Difference  Reclassified  Real change  Real %
01-4210-110  Wages     520,000.00     751,000.00    782,000.00  +262,000.00   +231,000.00   +31,000.00   +4.1%
01-4299-110  Wages     231,000.00           0.00          0.00  -231,000.00   -231,000.00         0.00
01-4312-110  Wages     300,000.00     300,000.00    310,000.00   +10,000.00          0.00   +10,000.00   +3.3%
Total                1,051,000.00   1,051,000.00  1,092,000.00   +41,000.00          0.00   +41,000.00   +3.9%

2026 to 2027: money that was reclassified
=========================================
In    From         To           2026 amount  Row of changes
2027  01-4299-110  01-4210-110   231,000.00               2

Checks
======
Year  Detail lines  Subtotals that add up
2026             5                 3 of 3
2027             4                 3 of 3
