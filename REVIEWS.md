# Reviews

## 2027-01-09, at feae1d1
I read all the code, and ran the built program on odd amounts, quotes and separators, files that were cut short, doubled, linked or piped, its own CSV, and a full disk. I tried swaps, chains, splits and ties, repeated headings, revenue, folding, and gaps that README.md and NOTES.md name. 2,500 random towns gave no panic, and their folded tables added up. Ten years of 10,000 accounts, with a row of changes for each account, took 11 s. None of the bugs below changes an amount of money.

To repeat a case, put `Account,Description,Amount` above its lines, and use them for both 2026.csv and 2027.csv unless it says otherwise. The table of changes is just `Year,From,To`.

### Bugs
**1. Right totals are reported as wrong when a heading with a code is in two sections.** Run this with `--revenue '*-3*'`:

    ,REVENUES,
    01,General fund,
    01-3110-101,Property tax,900
    01-3220-101,Licenses,180
    ,Total General fund,1080
    ,EXPENDITURES,
    01,General fund,
    01-4210-110,Wages,520
    01-4312-110,Wages,300
    ,Total General fund,820
    ,Net surplus,260

- Right: 3 of 3, no warning and exit code 0, as it gives when the two headings have no code. Each total adds up from the heading that it names, and README.md warns only of a subtotal that doesn't add up.
- Got: 1 of 3 and exit code 1. The report opens with "the subtotal is 1,080.00, but its detail lines come to 1,900.00", and the same for 820.00. That 1,900 is revenue plus spending. Writing `subtotal` as their Kind doesn't help.
- It also happens to `01-4210-000,Police,` over both its fees and its wages, and without `--revenue` when that heading is under both PERSONNEL and CAPITAL, with a "Total Police" in each.

**2. A blank account can give its name to its department, if any other account has a longer code.** Run this 2027.csv with `--level 2`. In 2026.csv, the salary is 100.

    ,Police,
    01-4210-110,Chief's salary,
    01-4210-120,Overtime,50
    ,Highway,
    01-4312-730-001,Bridge,25

- Right: the summary calls 01-4210 "Police", and the salary is an account of zero, as when the bridge's code is `01-4312-730`. NOTES.md says that a complete code with a blank amount is a detail of zero. README.md makes an exception only for padded codes.
- Got: the summary calls 01-4210 "Chief's salary". The salary is marked `not in 2027`, and the note says "1 account that 2027 doesn't have". There's no warning, and the exit code is 0.

**3. Real % rounds an exact half up or down by chance.** This is minor. Compare accounts of 2000 in 2026 with 2023, 2025 and 2027 in 2027, which are exactly +1.15%, +1.25% and +1.35%.

- Right: +1.2%, +1.3% and +1.4%, as a spreadsheet shows them. Rounding to even would give +1.2%, +1.2% and +1.4%.
- Got: +1.1%, +1.3% and +1.4%, which fits neither rule. Also, 200000 to 199999 shows `-0.0%`.

### For the owner to decide
These follow the rules as they're written, but could hurt a clerk. The first five give **no warning and exit code 0**.

1. **Some subtotals are counted as spending,** unless another total in the export catches them:
   - A recap with Xs in the middle of its code, as `01-XXXX-110,All wages,800` after wages of 500 and 300. README.md doesn't mention it.
   - A net that has a code, as `01-9999-999,Net surplus,100` after revenue of 900 and spending of 800. The report's Net is then 0.00.
   - An ordinary code that adds up part of a department, or a department with just one account that isn't zero, as `01-4550-998,Library,500` after Books 500 and Maps 0.
2. **An account that equals the one under it is lost.** `01-4210-110-000,Wages,500` and `01-4210-110-001,Grant wages,500` come to 500.
3. **One longer code turns the summary into a list of accounts.** Add `01-4312-730-001,Bridge,25` to the example's 2027.csv, and drop its grand total. No line is left for Police, or any other department, until `--level 2` is given.
4. **Some damaged files pass.** An export that's pasted twice is doubled, and its "Total" lines still add up, unless one says "Grand total". A last row that's cut off before its amount is zero. An unquoted `1,500.00` is 1.00 if a spare column follows. Two bare `"` as ditto marks swallow a row. `45.000` in a file of semicolons is 45.00.
5. **A wrong final total passes if it equals the last section.** After Police 500 and Fire 40, "Total appropriations" of 40 adds up.
6. **A real account can be dropped though the export's own total counts it.** With `01-4312-610` Supplies 1000, `-611` Salt 500 and `-612` Sand 500, Supplies is taken for a subtotal, and the right "Total Highway" is called wrong. So it goes for `01-4550-999` Miscellaneous 500 after Books 500. Both get warnings.
7. **`--fold-old` hides an unmapped department in the summary.** The example's Celebrations goes into "Old 2 groups", which then shows -100.0%. Its account keeps its line. This goes with the open question in NOTES.md.
