# Reviews

## 2027-01-06, at 7f65eae
**No bug was found.**

### What was tried
All of it was on the built program.
- 600 random seasons against a new model in exact fractions, with ties, `same`, void tickets, fees, receipts, all four separators, and shuffled rows and columns. What's paid and owed agreed, and so did each statement's yields, pot and notes on ties and on `same`.
- Odd text: formulas, quotes and control characters in names, ditto marks, repeated columns, odd figures, a file pasted twice, the files in the wrong order, and the sheet given as the tickets.
- The limits on weight, yield, premium, points and money, and a pot of 0. A million shuffled tickets, nearly all `same`, took 19 s for one member and 26 s for 50,000, in under 900 MB.
- The example's tickets cut short at every byte, and tickets replaced during a run. Links, pipes, one payout inside another, four runs at once, a kill during the save, and the program's Python missing.

### For the owner to decide
The program does what README.md and NOTES.md say in each of these, but each can cost a member money, with exit code 0. The seasons have sales of 1,000.00 and costs of 100.00. Every load is 1,000 kg with no premium. Luis has one load at 20%, and so does Ana unless hers are given.

1. **Should "previous" go by ticket number or by row?** Ana's rows are ticket 501 at 10%, 900 at 25%, and 502 as `same`, as two books of tickets could give. Ticket 502 takes 10%, and she's paid 623.08. By the row above, she'd get 675.00. Going by number keeps the spec's rule on order, and her statement names ticket 501, but the treasurer isn't told that the two readings differ. This is the open question in NOTES.md.
2. **Should the receipts, sales and costs have totals, as the loads do?** Receipts cut short, so that Ana's advance of `400.00` ends at `40`, pay her 410.00 in place of 50.00. If the row is lost, she gets 450.00. Terms cut short, so that a further cost of `180.00` ends at `18`, pay out 162.00 more than there is. The totals of `loads` and `kg` catch none of these.
3. **How does a member pay back what they owe for oil alone?** Eva has no loads and took 100.00 of oil, so she owes 100.00, and pays it. She has no advance or debt to lower, and README.md says never to lower her oil. So a second payout, after a late sale, says again that she owes 100.00.
4. **Should voiding a sampled load hold up the `same` after it?** Ana has ticket 1 at 10%, 2 at 25%, and 3 as `same`. With ticket 2 void, ticket 3 drops to 10%, and she's paid 450.00, where 25% would give 572.73. It also drops if ticket 2 is entered again under a higher number. The ticket asked for this, and README.md warns of it.

Two other gaps were tried, which the owner has already settled. Oil of 100.00 that's entered as both a receipt and a sale pays out 100.00 too much. With no totals, a lost ticket goes unnoticed, and it now also moves any `same` after it, as in 4.

### Harmless refusals
These hold up the payout, with the line at fault: a line of only spaces, lines that end in CR alone, and the grade `SIZMA` when the terms say `Sızma`, since case follows Unicode's default rules and not Turkish ones.

## 2027-01-06, at a243e06
**No bug was found.** This review looked where the one above didn't.

### What was tried
- The statements' own arithmetic, redone from the printed figures alone: 2,466 statements in 390 random seasons. Each load's oil and points, the totals, the pot, the share and its `...`, the remainder, each fee and the last steps all added up, and matched the sheet.
- A second payout of each of those seasons, with the first entered as advances. Nobody was paid again, and what was owed stayed the same.
- Nearly 6,000 names made of quotes, separators and signs, which came out the same in both forms of the sheet.
- 4,000 random corruptions of the example's three files, and figures and numbers around 2^63 and 2^64. Nothing crashed, and no corruption that was refused left a file.
- Other exports: UTF-16, a byte order mark before quotes or blank lines, a `sep=` line, trailing NULs, and empty receipts.
- A release built as README.md says, then moved to a path with spaces and accents. It was run through a link, with no environment, and with a stray decimal.py and wrong Python settings.
- Odd names for the folder, paths with `..`, a mistyped `--receipts`, closed standard streams, and low limits on open files and on file size. The folder was always whole or absent.
- Other large shapes: 200,000 bad or void tickets, 5,000 sales with 50 fees and 2,000 members, and a note of a million letters each took under a second. 100,000 tickets in 300 grades took 8 s.

### For the owner to decide
These go on from the four above, with the same season. The program does what README.md and NOTES.md say, and exits with 0.

5. **Should a note that looks like the rest of a figure hold up the payout?** In a file with commas that's typed by hand, a comma in a figure splits it. If `note` is the next column and the row has no last comma, the row still fits. The receipt `1,1,advance,1,200.00` is read as an advance of 1.00 with the note `200.00`, so Ana is paid 449.00 when she should owe 750.00. `400,50` is read as 400.00, though README.md allows a decimal comma and doesn't say to quote it. With the tickets' columns ending in `yield,note`, a yield of `20,9` pays her 450.00 in place of 459.90. The totals catch none of these. Tickets in the example's order of columns are refused, and a figure in quotes is read correctly.
6. **Should a void that misses its load be pointed out?** Ana's second load, ticket 3 at 20%, is rejected. The treasurer leaves its row and adds `3,1,,,,void,Load rejected`. Ana is paid 600.00 in place of 450.00, and her statement both pays for ticket 3 and lists it as earning nothing. A settled duplicate looks much the same, so this can't simply be refused. She also gets 600.00 if `void` is typed under `note` and not `status`. Totals that leave the load out catch both slips, but the weighbridge's own still count it, so they pass both and refuse the correct file. Likewise, a receipt whose note says `void` is still deducted.

Two sales whose names differ only by a zero-width space also both count, which seems too unlikely to need a decision.

### Harmless refusals
An empty column with no heading (`the column "" is unknown`), a row of only commas above the header, and a Greek grade in capitals without its accents.

## Settled
The owner has since decided all six questions. README.md has the rules for 2 to 6, and the rest stays as it was.
