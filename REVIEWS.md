# Reviews

## 2027-01-09, at feae1d1
I read all the code, and ran the built program on odd amounts, quotes and separators, files that were cut short, doubled, linked or piped, its own CSV, and a full disk. I tried swaps, chains, splits and ties, repeated headings, revenue, folding, and gaps that README.md and NOTES.md name. 2,500 random towns gave no panic, and their folded tables added up. Ten years of 10,000 accounts, with a row of changes for each account, took 11 s. None of the bugs below changes an amount of money.

To repeat a case, put `Account,Description,Amount` above its lines, and use them for both 2026.csv and 2027.csv unless it says otherwise. The table of changes is just `Year,From,To`.

### Bugs
**1. Right totals are reported as wrong when a heading with a code is in two sections.** Run this with `--revenue '*-3*'`:

    ,REVENUES,
    01,General fund,
    01-3110-101,Property tax,900
    01-3220-101,Licenses,180
    ,Total General fund,1080
    ,EXPENDITURES,
    01,General fund,
    01-4210-110,Wages,520
    01-4312-110,Wages,300
    ,Total General fund,820
    ,Net surplus,260

- Right: 3 of 3, no warning and exit code 0, as it gives when the two headings have no code. Each total adds up from the heading that it names, and README.md warns only of a subtotal that doesn't add up.
- Got: 1 of 3 and exit code 1. The report opens with "the subtotal is 1,080.00, but its detail lines come to 1,900.00", and the same for 820.00. That 1,900 is revenue plus spending. Writing `subtotal` as their Kind doesn't help.
- It also happens to `01-4210-000,Police,` over both its fees and its wages, and without `--revenue` when that heading is under both PERSONNEL and CAPITAL, with a "Total Police" in each.

**2. A blank account can give its name to its department, if any other account has a longer code.** Run this 2027.csv with `--level 2`. In 2026.csv, the salary is 100.

    ,Police,
    01-4210-110,Chief's salary,
    01-4210-120,Overtime,50
    ,Highway,
    01-4312-730-001,Bridge,25

- Right: the summary calls 01-4210 "Police", and the salary is an account of zero, as when the bridge's code is `01-4312-730`. NOTES.md says that a complete code with a blank amount is a detail of zero. README.md makes an exception only for padded codes.
- Got: the summary calls 01-4210 "Chief's salary". The salary is marked `not in 2027`, and the note says "1 account that 2027 doesn't have". There's no warning, and the exit code is 0.

**3. Real % rounds an exact half up or down by chance.** This is minor. Compare accounts of 2000 in 2026 with 2023, 2025 and 2027 in 2027, which are exactly +1.15%, +1.25% and +1.35%.

- Right: +1.2%, +1.3% and +1.4%, as a spreadsheet shows them. Rounding to even would give +1.2%, +1.2% and +1.4%.
- Got: +1.1%, +1.3% and +1.4%, which fits neither rule. Also, 200000 to 199999 shows `-0.0%`.

### For the owner to decide
These follow the rules as they're written, but could hurt a clerk. The first five give **no warning and exit code 0**.

1. **Some subtotals are counted as spending,** unless another total in the export catches them:
   - A recap with Xs in the middle of its code, as `01-XXXX-110,All wages,800` after wages of 500 and 300. README.md doesn't mention it.
   - A net that has a code, as `01-9999-999,Net surplus,100` after revenue of 900 and spending of 800. The report's Net is then 0.00.
   - An ordinary code that adds up part of a department, or a department with just one account that isn't zero, as `01-4550-998,Library,500` after Books 500 and Maps 0.
2. **An account that equals the one under it is lost.** `01-4210-110-000,Wages,500` and `01-4210-110-001,Grant wages,500` come to 500.
3. **One longer code turns the summary into a list of accounts.** Add `01-4312-730-001,Bridge,25` to the example's 2027.csv, and drop its grand total. No line is left for Police, or any other department, until `--level 2` is given.
4. **Some damaged files pass.** An export that's pasted twice is doubled, and its "Total" lines still add up, unless one says "Grand total". A last row that's cut off before its amount is zero. An unquoted `1,500.00` is 1.00 if a spare column follows. Two bare `"` as ditto marks swallow a row. `45.000` in a file of semicolons is 45.00.
5. **A wrong final total passes if it equals the last section.** After Police 500 and Fire 40, "Total appropriations" of 40 adds up.
6. **A real account can be dropped though the export's own total counts it.** With `01-4312-610` Supplies 1000, `-611` Salt 500 and `-612` Sand 500, Supplies is taken for a subtotal, and the right "Total Highway" is called wrong. So it goes for `01-4550-999` Miscellaneous 500 after Books 500. Both get warnings.
7. **`--fold-old` hides an unmapped department in the summary.** The example's Celebrations goes into "Old 2 groups", which then shows -100.0%. Its account keeps its line. This goes with the open question in NOTES.md.

## 2027-01-09, second review, at d7d790a
I looked where the first review didn't: mixed styles of subtotal, wrong and blank totals, the names of groups, line endings, odd options, the CSV's marks, and the speed of guessing. I ran about 17,000 generated towns whose true spending was known, with 11 styles of department total, with and without Kind, and some with one total made wrong. None gave a panic. Where every total was right, the money was too, or else there was a warning or a refusal. Repeat a case as in the first review. Its three bugs are still open, since the code hasn't changed.

### Bugs
**1. A subtotal on a short round code is counted as spending, with no warning, if it doesn't equal its range.**

    01-4200,Public safety,901
    01-4210-110,Wages,500
    01-4220-110,Wages,400

- Right: a warning about row 2 and exit code 1, as it gives when the code is `01-4200-000`, `01-42` or `01-42XX`. SPEC.md says that subtotals are checked and never counted, and README.md says of `01-4200-000` that it is judged by whether it adds up, with a warning. With 900 the program does take it for a subtotal, and warns.
- Got: a Total of 1,801.00, no warning and exit code 0. So being a dollar out doubles the spending and silences the warning.
- A right subtotal goes the same way if it covers only part of its range. Take `01-4311-110` 100, `01-4312-110` 400, `01-4300,Highways,500` and `01-4323-110` 70. The Total is 1,070.00 and not 570.00, with exit code 0.

**2. A department can take the name of the empty department above it.** There are two ways, and neither gives a warning or changes an amount.

    ,Cemetery,
    ,Total Cemetery,0
    01-4312-110,Highway wages,300

- Right: 01-4312 has no name. NOTES.md gives a group the name of a heading that covers just its accounts, and Cemetery's own total has closed it.
- Got: the summary calls 01-4312 "Cemetery".

The other way needs no headings, only a total that's blank, as it may be in an Actual column:

    01-4210-110,Wages,
    ,Total Police,
    01-4312-110,Wages,300
    01-4312-610,Salt,40
    ,Total Highway,340

- Right: no name for 01-4312, as when "Total Police" is 0.
- Got: the summary calls the highway's 340.00 "Total Police".

**3. A large export with no headings takes minutes.** This makes ten years of 10,000 accounts, whose totals are all right:

    for year in $(seq 2018 2027); do awk 'BEGIN {
      srand(1); print "Account,Description,Amount"
      for (fund = 1; fund <= 100; fund++) for (area = 41; area <= 45; area++) {
        both = 0
        for (unit = 10; unit <= 20; unit += 10) {
          sum = 0
          for (object = 111; object <= 201; object += 10) {
            amount = 100 + int(rand() * 99900); sum += amount
            printf "%02d-%d%d-%d,Item,%d\n", fund, area, unit, object, amount
          }
          printf "%02d-%d%d-999,Department,%d\n", fund, area, unit, sum; both += sum
        }
        printf "%02d-%d00-000,Area,%d\n", fund, area, both
      }
    }' > $year.csv; done

- Right: about 2 s, which it takes with a heading above each area. README.md gives this size as tested.
- Got: the same Total, after about 170 s. The time goes with the square of the size: two years take 0.4 s at 1,000 accounts, 7 s at 5,000 and 32 s at 10,000. So a small town wouldn't notice.

**4. The CSV doesn't mark a code that has a month's name.** This is minor. Run `10-DEC,Decorations,50` and `01-MAR-10,Marina wages,300` with `--csv`.

- Right: `'10-DEC` and `'01-MAR-10`. README.md says that a code that could be taken for a date gets a `'`.
- Got: `10-DEC`, `01-MAR-10` and the group `01-MAR`, with no mark. I had no spreadsheet to open them in.

### For the owner to decide
The first six give **no warning and exit code 0**.

1. **A wrong total on a code of nines is counted.** `01-4210-999,Police,551` after 500 and 50 makes the department 1,101.00. README.md names this gap, but it means that such a total is only reported when it's right.
2. **A column of shares with another title is ignored.** Under `Year,From,To,Share %`, the lone row `2027,01-4150-340,01-4210-340,40` moves the whole account. Under `Share` it's refused. The same goes for dollars in an Amount column.
3. **Spending that's written as negative is added to revenue.** With `--revenue`, revenue of 900 and spending of -800 give a Net of 1,700.00. A net line's sign isn't checked either, so "Deficit" of 100 passes for a surplus of 100.
4. **Some input is dropped.** Of `--changes a.csv --changes b.csv`, only the last is read, though a repeated `--revenue` adds more. If an export has two tables, and only the second has a column called Amount, the first one's accounts are ignored as titles.
5. **Codes that are spread over columns are merged.** Under `Fund,Department,Account,Description,Amount`, every department's 110 becomes one account.
6. **A page's furniture is read as part of the budget.** `Page 2,,` just after `,Highway,` names the department "Page 2", unless a "Total Highway" follows. The footer `01-09-2027,Page,1` is an account of one dollar.
7. **More right totals are called wrong,** though the figures are right:
   - `,Police,500` in a recap at the end, if other departments have come since its heading, and that heading has no code.
   - "Total Police" for 4210 and 4211 together, under the heading `01-4210,Police,`.
   - `01-4210-00,Total general`, if there's also a program `01-4210-01`. README.md gives this limit only for `01-0000`.
8. **Some sound files are refused:** lines that end in a bare CR, UTF-16, and rows with an empty last cell that the header lacks. UTF-16 is told that it has no column titles.
