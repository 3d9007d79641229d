# Town Budget Year Restater

At a budget hearing, a department can seem to double just because the accounts were reorganized. This command is for the town clerk who has to explain that. It restates earlier years under the current chart of accounts, and shows how much of each difference is reclassification and how much is real.

It's proved that restating never changes a year's total by a cent. Telling an export's accounts from its subtotals is partly proved and partly only tested, and printing the report is only tested. [The last section](#whats-proved-and-whats-tested) has the details.

## A first run
You need each year's budget as a CSV file, which is called its export, and a table of the codes that changed. Here's the export for 2026, which is in example/small/2026.csv. It mixes headings, accounts and totals, and only the accounts are counted.

    Account,Description,Amount
    ,Police,
    01-4210-110,Wages,200000
    01-4210-620,Fuel,36000
    ,Total Police,236000
    ,Dispatch,
    01-4299-110,Wages,231000
    ,Grand total,467000

In 2027, dispatch has joined the police:

    Account,Description,Amount
    ,Police,
    01-4210-110,Wages,444000
    01-4210-620,Fuel,35000
    ,Grand total,479000

The table of changes says so. From 2027 on, each account that began with 01-4299 begins with 01-4210:

    Year,From,To
    2027,01-4299,01-4210

Build the program and run it, from the project's top folder:

    stet build
    tmp/main --changes example/small/changes.csv example/small/2026.csv example/small/2027.csv

The report begins with a summary by department:

    2026 to 2027: summary
    =====================
    Code     Name      2026 reported  2026 restated        2027   Difference  Reclassified  Real change  Real %
    01-4210  Police       236,000.00     467,000.00  479,000.00  +243,000.00   +231,000.00   +12,000.00   +2.6%
    01-4299  Dispatch     231,000.00           0.00        0.00  -231,000.00   -231,000.00         0.00
    Total                 467,000.00     467,000.00  479,000.00   +12,000.00          0.00   +12,000.00   +2.6%

The police seem to have gained 243,000. But 231,000 of that was already being spent on dispatch, so the real increase is 12,000, or 2.6%.

- **2026 reported** is what that year's export says, and **2026 restated** is the same money under the codes of 2027.
- **Difference** runs from the reported amount to that of 2027. It's the sum of the next two columns.
- **Reclassified** is money that only changed codes, so its Total is always zero.
- **Real change** is the rest, and **Real %** gives it as a share of the restated amount.

After the summary come a line for every account, the money that each row of changes moved, and a count of the subtotals that add up. An account with no mapping in the table stays under its old code. Look at any that are marked `not in 2027` or `new`, since a mapping may be missing or mistyped.

You can name more than two exports. The latest is the current year, and each of the others is compared with it. The folder example has a town with three years, and [its report](example/report.txt).

## What to do about a warning
A warning doesn't stop the run, but the figures may be wrong until you've dealt with it. Warnings head the text report, and always go to standard error too. Their row numbers are those that a spreadsheet shows.

Most are settled by adding a column called **Kind** to the export, and writing `detail`, `subtotal` or `heading` on the line in doubt. Only a detail is counted, and the other lines can leave that column blank.

| If the warning says | Then |
|-|-|
| the subtotal is …, but its detail lines come to … | The report uses the detail lines. Look for a mistyped amount, an account that was left out or a subtotal that was counted, and mend it or give it a Kind. If the line is itself an account, write `detail`. Some [right totals](#what-a-subtotal-is-checked-against) get this warning too. |
| taken for a subtotal | The line was left out because it adds up, which may be chance. Write `subtotal` to confirm that, or `detail` to count it. |
| taken for spending | The line was counted, on whichever side its code is, though it looks like a total. Write `detail` to confirm that, or `subtotal` to leave it out. |
| moved no account | That row of changes did nothing. Check its Year and its From, since a spreadsheet may have turned `01` into `1`. |
| the net is …, but revenue less spending comes to … | Check the export's amounts, and that `--revenue` covers just its revenue. |
| there's no revenue, there's no spending, or a pattern matches no account | Check the patterns that you gave `--revenue`. |

If an input is refused, there's no report. The message names the file, and the row if one is at fault.

The exit code is 0 if there were no warnings, 1 if the comparison was written with warnings, 2 if an input was refused, and 3 if the output couldn't be written. A pipe that's closed early, as by `head`, gives 141.

## How a run can be wrong with no warning
The best guard is to end each export with a "Grand total" row that has the town's own figure. A line that's wrongly counted, or an amount that's misread, then gets a warning. Also compare the report's Total with that figure.

1. **A subtotal that looks like an account is counted.** That happens to a recap with Xs in the middle of its code, such as `01-XXXX-110 All wages`. It also happens to an ordinary code that adds up part of a department, several departments or a lone account, and to a wrong total on a code such as `01-4210-999`, or on `01-4200` among codes of its own length. Write `subtotal` as its Kind, or delete the row.
2. **A net with a code is counted,** as `01-9999-999 Net surplus` would be. Clear its code.
3. **An account that equals the accounts under it is left out.** Wages of 500 on `01-4210-110-000` are lost beside grant wages of 500 on `01-4210-110-001`. Write `detail` as its Kind.
4. **An export that's pasted twice is doubled,** and each department's total still adds up. Check the count of detail lines at the end of the report, and export it again.
5. **A damaged row can be misread.** One that's cut off before its amount is zero. An unquoted `1,500.00` is 1.00 if a spare column follows, `45.000` is 45.00, and two bare `"` as ditto marks swallow a row. Mend it in a spreadsheet, and save it as CSV again.
6. **An unusual layout can be misread.** A code that's spread over several columns is cut down to its Account column, a table above the header row is ignored, and the footer `01-09-2027,Page,1` is an account. Keep one table, with whole codes in one column, and delete page numbers and footers.
7. **A column of shares with another title is ignored,** such as "Share %", or one of dollars. A lone row of 40 then moves the whole account. Call the column Share, and write percentages in it.
8. **A missing or mistyped mapping shows as a real change.** Look at each account that's marked `not in 2027` or `new`, and mend the table.
9. **Revenue and signs can mislead.** Revenue that `--revenue` doesn't cover is added to spending. Spending that's written as negative is added to the net, and a "Deficit" of 100 passes for a surplus of 100. Check the patterns, write spending as positive, and compare the report's Net with the town's.
10. **A wrong total can pass its check,** if it equals just the last section, or under a heading with a code, the other of its two sums. The report's figures aren't affected. Call the final total "Grand total".
11. **The summary can be grouped or named wrongly.** One longer code turns it into a list of accounts, so give `--level`. A department with no heading of its own can take the name of an empty one above it or of a blank total, and any can take that of a row such as "Page 2". Give it a heading with its own code.
12. **Real % may round an exact half either way,** and a tiny cut shows as -0.0%. The dollars are exact, so work it out from them if it matters.
13. **A spreadsheet may turn a code such as `10-DEC` into a date,** when it opens the output of `--csv`. Import the Group and Account columns as text.

## Options
| Option | What it does |
|-|-|
| `--csv` | Writes a row for each account and year, for a spreadsheet. A code that a spreadsheet would change, such as `01-4210` or `0110`, gets a `'` in front. But one with a month's name, such as `10-DEC`, gets none. |
| `--amount Actual` | Compares the column with this title, in place of Amount. |
| `--level 1` | Summarizes by this many leading segments. The default is all but the last. |
| `--revenue '*-3*,09'` | Keeps these codes apart from spending, and gives the net. See [Revenue and the net](#revenue-and-the-net). |
| `--fold-old` | Gathers each table's old codes into one line. See [Folding the old codes](#folding-the-old-codes). |

A second `--changes`, `--amount` or `--level` is refused, even if it has the same value. So put all the changes in one table.

## The table of changes
Each row is a mapping, or a part of one. This table pools, merges and divides accounts, and its Note column is ignored:

    Year,From,To,Share,Note
    2026,01-*-210,01-4155-210,,Health insurance is pooled
    2027,01-4299,01-4210,,Dispatch joins the police
    2027,01-4299-430,01-4194-430,,except for its radios
    2027,01-4150-340,01-4150-340,60,Computer services are divided
    2027,01-4150-340,01-4210-340,40,

- **Year** is the first year that uses the new code. Years apply in order, and one year's rows apply all at once. Changes dated in or before the earliest export's year, or after the latest's, aren't applied. The text report says so, and with `--csv` the same sentence goes to standard error. It isn't a warning, and doesn't alter the exit code.
- **From** is a code or its leading segments, and `*` matches any one segment. The mapping that spells out the most segments wins. If two tie for an account, the run is refused.
- **To** replaces the segments that From has, and any later ones are kept. A `*` keeps the segment in that position. To merge a whole department into one account, write From as `01-4299-*`.
- **Share** is a percentage, for dividing an account over several rows. The shares have to come to 100, and a blank means 100.

## The exports
Each is a CSV file with a four-digit year in its name, and the columns Account, Description and Amount. Titles above those, and other columns, are ignored. A file that isn't UTF-8 is read as Windows-1252. A code's segments are separated by hyphens or dots. Amounts can be written as `1200`, `"$1,200.50"`, `-75` or `(75.00)`. A file in UTF-16 is refused, and so are lines that end in a bare CR, and a row with more cells than the header, even if they're empty.

A very large export with no headings is slow, if its subtotals have to be guessed at. The time goes with the square of its size, so a small town won't notice, but ten years of 10,000 accounts can take minutes. Headings, or a Kind on each subtotal, bring that down to seconds.

A heading has no amount. A line with an amount is a **subtotal** if:
- other accounts are under its code, as `01-4210-110` is under `01-4210` and `01-4210-000`, and `01-4210-110-000` is under `01-4210-110` and `01-4210-110-XXX`, but see [Codes that end in zeros](#codes-that-end-in-zeros)
- it has no code
- it says "total" or "subtotal", and either says nothing else, names a heading above it, or has a code that's short, padded or ends in a segment of nines

The other lines are **details**, and only they are counted.

Some lines could be either, such as `01-4312-740 Total station`, or a `01-4200-000` that equals departments 4210 and 4220 together. These are judged by whether they add up, with a warning. To settle any line yourself, add a Kind column and write `detail`, `subtotal` or `heading` there.

A subtotal that has an ordinary account's code and doesn't say "total", such as `01-4210-998 Police`, looks just like a detail, and **is counted**. Unless it has a Kind or is zero, it gets a warning if it equals all the other details whose codes differ from it only in the last segment, and at least two of them aren't zero. A line that equals only some of them gets **no warning**, since round budgets often do. So a subtotal of part of a department, or of several departments, needs the Kind column if it's on an ordinary code. The same goes for a code that ends in nines, unless it adds up from a heading, a subtotal or the top.

Segments of zeros or Xs that end a code are **padding**, even in a town whose ordinary accounts end in `-000`. That has two limits:
- With a blank amount, `01-4210-110-000` is a heading, and may name its department. As "Total station" it's a subtotal, and is left out, with a warning if it doesn't add up. Write `detail` as its Kind.
- `01-0000` is the whole fund, and not a department. So a line on that code is compared with the whole fund, unless it says "total" and adds up from a heading that has a code.

### What a subtotal is checked against
A subtotal covers the accounts under its code, or else the heading that it names, or [either one](#headings-with-a-code) if that heading has a code. One on a round number, such as `01-4200-000`, or on part of a code, covers its range if it adds that up. A "Grand total" covers everything. Any other has to equal the details above it, back to some heading, some subtotal or the top.

A heading may be repeated on a new page. A total that doesn't add up from the heading it names is also tried from earlier headings of that name, nearest first, back to the last total that named it. If it adds up from one, that heading covers all those details, and can name them in the summary. So a department whose heading has no code needs such a total to keep its name across pages, and a page's own "Subtotal Police" makes the final total seem wrong.

Two more kinds of right total get a warning, though the report's figures are right. One is `,Police,500` in a recap at the end, if other departments have come since its heading, and that heading has no code. The other is the total of `01-4210-00`, if there's also a program `01-4210-01`, since those zeros are padding.

### Blank amounts
A line with a code, a blank amount, no Kind, no padding and no accounts under it is an **account of zero** if at least half of the accounts that have an amount have no more segments than it. So one `01-4312-730-001` doesn't make a heading of a blank `01-4210-110`. Blank accounts count as accounts under a line, so a department's heading stays one in a year when all of its amounts are blank. Any other blank line is a heading, unless its code is as long as the longest account's, not counting its own padding, and no account with an amount is under it.

The rule has limits, where you need the Kind column:
- Where most accounts are longer, a short blank account is a heading, and may name its department.
- Where half of the accounts are as short as it, a heading such as `01-4200,Public safety,` is an account of zero, since the departments in its range aren't under it.
- The half is counted by lines, before any is judged by whether it adds up. It leaves out those with no Kind that say "total" or have accounts under them.

### Headings with a code
A heading such as `01,General fund,` may be in two sections, each with its own total. Take a subtotal that names such a heading, and either says "total" or has no code. Whether or not it repeats the code, it's right if it:
- equals the accounts under that code, wherever they are in the export, or
- adds up from that heading, as it would if neither had a code.

Otherwise its warning gives the nearer of two sums: the accounts under the code, or the details since the latest such heading. In a tie it gives the first.

The rule has limits:
- A total that's meant for the whole code passes, with **no warning**, if it equals just its own section. So does a section's total that equals the whole code.
- A line on a group's code has to equal that whole group if it doesn't say "total", or if the latest heading of its name has no code.
- If no account is under a heading's code, as with `01-4200-000,Public safety,`, its total is checked as if the heading had none.

### Part of a code
`01-42`, `01-42XX-XXX` and `01-4210-1XX` each stand for a **range**. Drop the code's padding and closing Xs, and the range is the accounts that continue what's left partway through its last segment. If that segment had no Xs, they also need more segments than what's left, so `01-4550-6` is no range for `01-4550-61`.

A line that equals its range, of two or more accounts, is their subtotal, and otherwise it's spending. Either way it gets a warning, unless its range is empty. Inner ranges are judged first, and lines of zero are ignored. Kind settles it, and a `subtotal` there that equals its range gets no warning.

### Short round codes
`01-4200` has the range of `01-4200-000`, which is departments 4201 to 4299. If some account in that range has more segments than it, as `01-4210-110` does, it's judged in the same way. It's a subtotal if it equals its range, of two or more accounts, and otherwise it's spending. Either way it gets a warning. Kind settles it, and lines and accounts of zero are ignored.

That has two limits:
- One that's a dollar out, or that adds up only part of its range, **is counted** until its Kind is `subtotal`.
- Among codes no longer than itself, such as `01-4210` and `01-4220`, it's an ordinary account, with **no warning** unless it equals its range or the rest of its department.

### Codes that end in zeros
`01-4210-110-000` is an ordinary account in some towns, and in others the subtotal of `01-4210-110-001` and its siblings. The export's own totals decide. A line is **in question** when all of these hold:
- Its last segment is zeros, and the one before isn't.
- Accounts with as many segments are under it.
- It has an amount, which differs from their sum.
- It has no Kind, and isn't worded as a total.

An export's lines in question are taken all together. If counting them makes more of its other subtotals add up than leaving them out does, they're details, and one warning lists their rows as "taken for spending". Otherwise they stay subtotals that don't add up, and each one's warning says that writing `detail` in a Kind column would count it. Either way the exit code is 1.

The rule has limits, where you need the Kind column:
- An account that happens to equal the accounts under it is taken for their subtotal, **with no warning** of its own. That includes one that equals them only with longer codes added in.
- A line is compared with the accounts that are found while the lines in question are left out. If one of those turns out to be a total, the line may be counted, with a warning, though it equals the others.
- If no other subtotal covers the lines in question, or as many add up either way, they're left out.
- If some of an export's lines in question are accounts and others are wrong subtotals, they're still all counted or all left out.
- An account that ends in two segments of zeros, or is worded as a total, is a subtotal once there are accounts under it.

## Revenue and the net
Without `--revenue`, every detail is spending, with its own sign, and there are no net lines. If the exports have revenue too, say which codes it's under:

    cd example/revenue
    ../../tmp/main --revenue '*-3*' --changes changes.csv 2026.csv 2027.csv

Each earlier year then has a revenue summary, a spending summary, the net, the revenue accounts, the spending accounts and the money that was reclassified. Here's the net from [that report](example/revenue/report.txt):

    Side      2026 reported  2026 restated          2027  Difference  Reclassified  Real change  Real %
    Revenue    1,080,000.00   1,080,000.00  1,130,000.00  +50,000.00          0.00   +50,000.00   +4.6%
    Spending   1,051,000.00   1,051,000.00  1,092,000.00  +41,000.00          0.00   +41,000.00   +3.9%
    Net           29,000.00      29,000.00     38,000.00   +9,000.00          0.00    +9,000.00

The CSV keeps its order and gains a last column, Side, which is `revenue` or `spending`.

**Patterns** are separated by commas, and repeating the option adds more. Each is written like a From, and a segment may also end in `*`, so `3*` matches any segment that begins with 3. Anything else is refused. Put them in quotes, or the shell may expand the stars. A code that any pattern matches is revenue in every year, and any other is spending. So if revenue was renumbered, give its old codes as well as its new ones. There's a warning for an export that has no revenue or no spending, and for a pattern that matches no detail in any export.

**Credits.** If an export's revenue details come to less than zero, each one's sign is reversed in all figures, so a refund among them becomes negative. The report's Checks says so, and with `--csv` that goes to standard error. It isn't a warning. Subtotals are still checked on the amounts as written.

**A net line** has an amount, no code, and the word net, surplus, deficit or excess in its name. It names no heading above it, and its Kind is blank or `subtotal`. It counts as a subtotal, and is never refused or reported as a guess. It's right if it equals revenue less spending, after any reversal and with either sign, for:
- the whole export, or
- one or more details above it, back to some heading, some subtotal or the top.

Otherwise it gets a warning. That gives revenue less spending for the details since the previous net line or the top, or for the whole export if there are none.

**Changes** can't move an account, or part of one, to the other side. Such a row stops the run with exit code 2, even if the account is zero or a later year moves it back. A row that moves nothing only gets its usual warning.

**A group on both sides** is in both summaries. If the export has no name for the whole group, each side takes that of a heading that covers just the group's accounts on that side.

## Folding the old codes
After a renumbering, each account is listed under its old code and its new one. For a shorter handout, `--fold-old` gathers the old lines of each summary and each table of accounts into one, just above Total. Here's how the example's 2025 accounts then end:

    Code         Name               2025 reported  2025 restated        2027   Difference  Reclassified  Real change   Real %
    01-4583-610  Bicentennial            6,500.00       6,500.00        0.00    -6,500.00          0.00    -6,500.00  -100.0%  not in 2027
    Old          4 accounts            304,000.00           0.00        0.00  -304,000.00   -304,000.00         0.00
    Total                              609,500.01     609,500.01  680,000.00   +70,499.99          0.00   +70,499.99   +11.6%

The Old line says how many lines it replaces, and has their sums. A table with nothing to fold has none.

- **An old account** is one that the current export no longer has. One that it has with an amount of zero isn't old.
- **An account with no mapping still stays visible,** like Bicentennial above, even if it's zero. So does any other that's marked `not in 2027`, since a mapping may be missing or mistyped. An old account is folded only if a mapping moved it and no restated money is left under its code.
- **An old group** is one in which the current export has no account. It keeps its line if any of its accounts keeps its own, even one of zero, and otherwise it's folded. So a department that was cut, like the example's Celebrations, stays in the summary, and no Old line has a real change.
- With `--revenue`, each side is folded on its own, and only the accounts on that side count.

The Totals, the rest of the report, the warnings and the exit code stay the same. With `--csv` the option does nothing.

## What's proved, and what's tested
The proofs are about runs that give an answer, and don't rule out a crash. They go from an export's rows and the table's mappings as far as the figures, and stop before the printing. Every total below is a sum of the lines that were taken for details. So a subtotal that's mistaken for an account still makes it too large, and an account that's mistaken for a subtotal is missing from it. [The exports](#the-exports) says when that can happen, and [the list above](#how-a-run-can-be-wrong-with-no-warning) says when there's no warning.

### Proved
**Reading an export**
- Each of the rows that were found below the header gives one line, unless it repeats the header. An amount or a Kind is only missing if its cell is empty.
- Every line is taken for a heading, a detail or a subtotal, with its own code and amount. A stated Kind is obeyed, and only Kind can make a heading of a line that has an amount.
- An account's amount is the sum of the details with its code, with the sign reversed if it's revenue that was written as credits. Nothing else is counted.
- Take a line that has a code and an amount, has no Kind and isn't in question. If accounts are under it, it's their subtotal, though one that's worded as a total may add up from a heading instead. If none are, it's a detail, unless it's worded as a total or a warning reports it as a guess. Here an account is a line with a code and an amount, whose Kind is `detail`, or that has no Kind and isn't worded as a total.
- An account whose code is a line's code with more segments added is always under that line, if its last segment has no X.
- A detail that has no Kind and isn't zero always gets a warning if it equals the sum of the rest of its department, and at least two of those aren't zero. Its department is the codes that differ from it only in the last segment.
- A detail that has no Kind and isn't zero always gets a warning if its code is round, and a detail in its range has more segments and isn't zero.
- Each subtotal has one check. Except for a net line, that's against the sum of the details that it was taken to cover. Choosing those details is mostly only tested. If nothing shows which they are, it passes just when it equals the details above it, back to any heading, any subtotal or the top.
- A total that's tried against both a code and a heading passes just when it equals one of the two sums. It's compared with the nearer, or with the code's in a tie.

**Codes that end in zeros**

Here the accounts under a line are the details that are found while the lines in question are left out.
- The lines in question are exactly the subtotals that don't add up and that meet the four conditions, apart from any that would add up if the lines in question under it were counted.
- They're all counted if more subtotals add up that way, and otherwise all are left out.
- A line that has no Kind, and is a subtotal because accounts are under its code, stays one if it equals them.
- There's a warning for every line in question, every guess that's listed and every wrong subtotal, and then the exit code isn't 0.

**Restating**
- Restating never changes a year's total by a cent, and the accounts' reclassifications cancel out.
- The mapping that's chosen for an account is more specific than every other that matches it.
- A restatement is refused only for a tie between the best mappings, or for a move to the other side. That the table really calls for that move is only tested.
- In each year that applies, all of a mapped account's money leaves its old code for the new codes of that mapping. Each part is less than a cent from its exact share. No other money moves.
- An account with no mapping keeps its code and its money, and gains only what's moved into it.

**Comparing**
- Every export but the latest is compared with the latest.
- Each account that's in either export, or holds restated money, has one row. That row has the account's own reported and current amounts, and its restated amount is the reported one plus what moved in, less what moved out.
- Each account is in one row of the summary, and each of those rows is the sum of its accounts.
- The reclassification runs from the reported amount to the restated one, and the real change from there to the current one. The difference is their sum.

**Revenue and the net**
- A code is revenue just when some pattern matches it, and otherwise it's spending. Each account's row is listed on its own side, and not on the other.
- An export's revenue is reversed just when its details come to less than zero, so its total is never negative. Spending is never reversed.
- Restating never changes a year's revenue, its spending or its net by a cent. No move crosses to the other side, even for a year.
- Each side's totals are what the two exports have on that side. The net is exactly revenue less spending, as reported, as restated and in the current year, and so in their differences too.
- A line with no code is never counted. One that's taken for a net line passes its check just when it's right by the rule above, and otherwise gets a warning. Telling which lines are net lines is only tested.

**Folding**
- An account is folded just when the current export doesn't have it, a mapping moved it and it has no restated money. A group is folded just when all of the table's accounts in it are. The other lines keep their figures and their order.
- An account that has no mapping, or that has a real change, keeps its line in the table of accounts, and its group keeps its line in the summary.
- The lines that are folded have no real change, each by itself or all together.
- The lines that are shown and those that are folded add up exactly to the unfolded table's total, as reported, as restated and in the current year, and so in their differences too. Writing the Old line and the Total is only tested.

### Checked as it runs
- A restatement is refused if any of its moves would cross to the other side. The proof that none does rests on this check.
- All of a run's exports are read with the same patterns.
- An export's amounts can't be too large to add up, and a mapping's shares have to come to 100%.
- The years' changes are applied in order. Reading the table is also proved to give that order.

### Only tested
- Loading each file that's named, decoding it, splitting it into rows, finding its header, its columns and the rows below the header, reading a code or an amount from a cell, and taking a year from a file's name.
- Turning the table's rows into mappings, and which part of a divided account gets a spare cent.
- Whether a line is worded as a total, whether its code ends in just one segment of zeros, and which of two codes that differ only in their padding is the subtotal if one ends in Xs. The proofs use the program's own answers to these.
- What becomes of a line with a blank amount or one that's worded as a total, which lines are guessed at and how, and refusing an amount with no code.
- Judging a line on part of a code, and that it gets a warning. Whether a line on a round code adds up, and so is left out.
- Trying a total from earlier headings, and which heading, group or range a total's wording, round number or partial code points to. That a right total stays right when its heading is given a code.
- Reading the patterns for revenue, the figure that a wrong net is shown, and that a net line is never refused or reported as a guess.
- The warnings for a missing side and for a pattern that matches nothing, and the sentence on reversed signs.
- The names, the remarks, the percentages, the default level, the order of rows, the warnings' words and the warning for a mapping that moves nothing.
- The text report and the CSV, including which accounts each table is given to add up and to fold.

The whole command is compared with a plain model on generated towns, with and without revenue and folding, in its text report, CSV, warnings and exit code. The towns have codes of one to four segments, splits of up to four ways, and up to three earlier years. Net lines have a plain model of their own. Other tests use towns whose true spending is known, odd and damaged exports, and ten years of 10,000 accounts.
