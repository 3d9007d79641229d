# Notes

## Open questions
SPEC.md gives no file formats, so those in README.md are our own. These choices most need the owner's eye.
- Should a subtotal that doesn't add up stop the run? For now the comparison is still written, from the detail lines, with a warning and exit code 1.
- Which of `01-4210` and `01-*-220` is more specific? For now neither is: an account that both match is refused until a more specific row settles it.
- Is each earlier year to be compared with the current one, or with the year after it? For now, with the current one.
- Are accounts ever divided by fixed dollar amounts? For now, only by percentages.

## Rules that must always hold
1. Restating never changes a year's total by a cent.
2. A subtotal is checked, and is never counted as spending.
3. The most specific mapping wins, and the order of the table's rows never picks the winner.
4. An account with no mapping stays visible under its old code, with all its money.
5. Every difference is exactly its reclassification plus its real change, and the reclassifications cancel out across the town.
6. Each part of a divided account is within a cent of its exact share.
