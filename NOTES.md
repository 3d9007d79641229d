# Notes

## Rules that must always hold
1. Restating never changes a year's total, its revenue, its spending or its net by a cent.
2. Every account is on exactly one side, and the net is exactly revenue less spending in every column of money.
3. Every difference is exactly its reclassification plus its real change, and the reclassifications cancel out across the town.
4. The most specific mapping wins, and the order of the table's rows never picks the winner.
5. An account with no mapping stays visible under its old code, with all its money.
6. Each part of a divided account is within a cent of its exact share.
7. A subtotal or a net line is checked, and is never counted as revenue or spending. A line that equals the accounts under it stays a subtotal, unless Kind says otherwise.
8. An account ending in zeros keeps its money when a sibling is added, where the export's totals show that it's spending, by README.md's rule for lines in question. Such a line is never counted, or left out, without a warning.
9. A line that looks like a subtotal never adds money without a warning, unless Kind says so. By README.md's rules, that's part of a code that stands for a range of accounts, a short round code with longer accounts in its range, or a line that equals all the rest of its department.
10. A right total stays right when its heading is given its accounts' code. It also does when its heading is repeated, unless another total has named that heading before the repeat.
11. Folding never changes a Total, each column of money in a folded table still adds up exactly to it, and no Old line ever has a real change.

## Other rules
- The count in an Old line's name marks thousands, as in "1,200 accounts".
- Codes ignore case, and a dot equals a hyphen. Leading zeros matter, so `01` isn't `1`.
- Words end at anything that isn't a letter or a digit. A cell such as `01-4210-TOTAL` is read as words, and not as a code.
- An amount of `-` is zero. An amount is never rounded: a fraction of a cent or a decimal comma is refused. So is an export whose amounts, ignoring signs, pass 10^16 dollars, since its totals might not fit.
- Spaces around a `--revenue` pattern are ignored, as they are around a From. An empty pattern is refused. A message quotes a pattern as it was typed.
- Net lines have a say on lines in question, like any subtotal. Each reading of the export decides from its own details whether revenue is reversed.
- A wrong net's warning comes among those of the wrong subtotals, in the order of their rows. It gives the line's amount as it's written. Each export whose signs were reversed has its own sentence, earliest first, after the one on changes that weren't applied.
- Of several rows that would move an account to the other side, the one that's named is the first that's met in restating the earliest export that has one.
- A detail gets the warning for equaling the rest of its department either with the other lines of its own code or without them. So a total that's printed twice on one code is reported too.
- Under a heading with a code, a total on a round number or part of a code is also right if it equals its range. So is one on an ordinary code that adds up from the heading, and has `subtotal` as its Kind in place of the word "total". A total on another group's code is compared with its own group, or with the details since the heading.
- A total that adds up from the latest heading of its name doesn't let that heading name more departments, if the heading has accounts under its code. So "Total General fund" doesn't rename a section's only department.
- Lines that stand for the same range aren't in each other's. `01-4200` is judged before `01-42XX`, and is in its range. But if `01-42XX-XXX` is then counted, it's a longer account, and `01-4200` gets a warning too. Two lines with one code count as two of a range's accounts.
- Once a total has added up from an earlier heading, the next total of that name is tried from there too, unless the heading comes again first. A subtotal of its own code's group or range only counts as naming a heading if it says "total".
- An amount that has no code, isn't worded as a total, isn't a net line and doesn't add up is refused, since it may be spending that would be lost. If it has no name, or a heading's name, it's a wrong subtotal, with a warning.
- Lines in question are weighed by reading the export twice, once as if their Kind were detail. Totals that are only recognized by adding up have a say, and an amount with no code is refused only if it doesn't add up in the reading that's chosen.
- A sibling with a blank amount, or one that's worded as a total and has no Kind, doesn't turn an account ending in zeros into a subtotal. If longer codes have already made it one, a sibling that's a detail can put it in question, even if it's blank.
- A divided account's spare cents go to the parts that lost most by rounding, and to the earlier row in a tie.
- Changes apply even for a year that has no export.
- Names and spellings come from the current export if it has the account or group, or else the year that it's compared with, or else the earliest that has it. That holds even if the export has the group only on the other side, and gives it no name.
- A group takes the name on a line of its own code, unless that's just "Total", or else that of a heading that covers just its accounts, or else that of one that covers just its accounts on the side that's shown. The CSV gives the name for the account's side. A group that's all on one side also takes the name of a heading that begins and ends with its accounts, and has others between them.
- The codes are in the first that an export has of the columns Account Code, Account Number, Account No, Account and Code. The names are in Description, Account Description, Account Name or Name. Share may be called Percent.
- Files may be separated by commas, semicolons, tabs or bars. In Windows-1252, the five unassigned bytes are read as the control characters with those numbers.
