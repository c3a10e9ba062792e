# Notes

## Open questions about the spec
None.

## Rules that must always hold
1. Costs, advances, debts and payouts, less what's owed, add up to exactly the sales.
2. My share is less than a cent from my exact share of the pot, whatever Python answers.
3. Spare cents go to the largest remainders, one each, and a tie goes to the lower member number.
4. The order of the tickets and the receipts never changes what anyone is paid or owes, or whether the payout is held up.
5. Nobody is paid while any of these is so:
   - A ticket or a receipt is duplicated or can't be read, or a yield is impossible.
   - A `same` has no previous load, or its member has a void ticket numbered strictly between the two.
   - A load's or a receipt's note begins with `void`, or looks like the rest of the figure before it.
   - A void row with a blank `kg` has a load's ticket number.
   - The loads or the receipts differ from a total that the terms state.
6. My statement shows all my tickets and receipts and nobody else's, working that leads to what I'm paid or owe, and the same amount as the payout sheet.
7. A payout is written whole or not at all, and never over an earlier one.
8. Totals that agree never hold up a payout or change what anyone is paid.
9. The sheet has the same names and amounts in either form, with commas or with semicolons.
10. My share, less my own fees and receipts, is exactly what I'm paid or what I owe, never both.
11. Another member's advance or debt never changes what I'm paid or owe, and their tickets never decide the yield of my load.
12. A load marked `same` earns exactly what it would with that yield typed in.

## Other rules
**Reading the files**
- A file's separator is taken from its header alone, and may also be a tab or a bar. Spaces and tabs around a cell don't count, and a control character or a direction mark in one is shown as �.
- Leading zeros don't count in ticket, receipt and member numbers, so 007 duplicates 7. Case doesn't count in grades, kinds, the words `same` and `void`, the names of totals or column names.
- An unknown column is refused, since it may be a misspelled `status`. So is a cell with a line break, since stray quotes may be hiding rows in it.
- Two sales, two costs, two fees or two grades can't have the same name. Two members can.
- A fee or a total may be 0, and a total has no upper limit. The total of `loads` is digits alone.
- A void ticket's weight, yield and grade aren't read as figures, and it isn't a duplicate of anything.
- A note that's just a number needs a digit, on either side of its point, so `200.` and `.5` may be the rest of a figure, and `.` isn't.

**Which problems are listed**
- Every file is read before any is vetted, so one that can't be read always exits with 2. Then come the terms, the tickets, their totals, the receipts, their total, the points, the limit of a trillion and the pot, and the first of those with a problem ends the run.
- With no fee and no `--receipts`, costs above the sales are a problem with the terms. The loads' totals, `loads` first, and the points are problems with the tickets' file as a whole. The receipts' total, the trillion and the pot name no file.
- Only the first problem on each row is listed. A `same` with no previous load is a problem with its yield. After a row's other problems come a split figure, then a note that begins with `void`, and then a void that misses its load or a `same` after a void ticket. A file that isn't well-formed CSV is reported at its first fault.
- A row that has a problem of its own still counts, as a load or a void ticket, when the others are checked, so long as its numbers and its status can be read.
- Of a run of `same` with no previous load, or after a void ticket, only the first is listed. It names the highest void number below its own.

**What's written**
- Every member in the terms gets a row and a statement, even with no loads. Amounts have no currency sign.
- Even a fee of 0, or receipts with a header alone, brings the longer totals, sheet and statements, and a total of `receipts` doesn't. Such a statement never calls the share paid. A member who comes out exactly even is told "You are paid 0.00".
- The lines on loads that weren't sampled stand by ticket number, between a statement's deliveries and its void tickets.
- The tickets' separator, and how a figure was typed, have no say in the sheet's form. Its cells may be in quotes, and the statements and the printed totals always have decimal points.
- Python has ten minutes to answer.
- A run that's killed as it saves leaves a hidden folder, .partial-tree-of-OUT, beside OUT. The next save of OUT removes it.
