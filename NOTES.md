# Notes

## Open questions
None.

## Rules that must always hold
1. Restating never changes a year's total by a cent.
2. A subtotal is checked, and is never counted as spending.
3. The most specific mapping wins, and the order of the table's rows never picks the winner.
4. An account with no mapping stays visible under its old code, with all its money.
5. Every difference is exactly its reclassification plus its real change, and the reclassifications cancel out across the town.
6. Each part of a divided account is within a cent of its exact share.

## Other rules
- A subtotal that doesn't add up doesn't stop the run. The comparison is written from the detail lines, with a warning and exit code 1.
- `01-4210` and `01-*-220` are equally specific, so an account that both match is refused until a more specific row settles it.
- Accounts are divided by percentage only, and never by fixed amounts.
- Codes ignore case, and a dot equals a hyphen. Leading zeros matter, so `01` isn't `1`.
- Detail lines with the same code are added together. A complete code with a blank amount is a detail of zero, and an amount of `-` is zero.
- An amount is never rounded: a fraction of a cent or a decimal comma is refused. So is an export whose amounts, ignoring signs, pass 10^16 dollars, since its totals might not fit.
- Revenue isn't told from spending. Every detail line counts with its own sign.
- A subtotal covers the accounts under its code, or else the heading that it names. A "Grand total" covers everything. Any other has to equal the details above it, back to some heading, some subtotal or the top.
- An amount that has no code, isn't worded as a total and doesn't add up is refused, since it may be spending that would be lost.
- A subtotal with an ordinary account's code and no word "total" looks just like a detail, and needs the Kind column.
- A divided account's spare cents go to the parts that lost most by rounding, and to the earlier row in a tie.
- Changes apply even for a year that has no export. Those dated in or before the earliest export's year, or after the latest's, aren't applied, and the text report says so.
- A mapping that applies but moves no account gets a warning. Warnings head the text report, and always go to standard error too.
- Files may be separated by commas, semicolons, tabs or bars. One that isn't UTF-8 is read as Latin-1.
