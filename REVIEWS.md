# Reviews

## 2027-01-06, at 7f65eae
**No bug was found.**

### What was tried
All of it was on the built program.
- 600 random seasons against a new model in exact fractions, with ties, `same`, void tickets, fees, receipts, all four separators, and shuffled rows and columns. What's paid and owed agreed, and so did each statement's yields, pot and notes on ties and on `same`.
- Odd text: formulas, quotes and control characters in names, ditto marks, repeated columns, odd figures, a file pasted twice, the files in the wrong order, and the sheet given as the tickets.
- The limits on weight, yield, premium, points and money, and a pot of 0. A million shuffled tickets, nearly all `same`, took 19 s for one member and 26 s for 50,000, in under 900 MB.
- The example's tickets cut short at every byte, and tickets replaced during a run. Links, pipes, one payout inside another, four runs at once, a kill during the save, and the program's Python missing.

### For the owner to decide
The program does what README.md and NOTES.md say in each of these, but each can cost a member money, with exit code 0. The seasons have sales of 1,000.00 and costs of 100.00. Every load is 1,000 kg with no premium. Luis has one load at 20%, and so does Ana unless hers are given.

1. **Should "previous" go by ticket number or by row?** Ana's rows are ticket 501 at 10%, 900 at 25%, and 502 as `same`, as two books of tickets could give. Ticket 502 takes 10%, and she's paid 623.08. By the row above, she'd get 675.00. Going by number keeps the spec's rule on order, and her statement names ticket 501, but the treasurer isn't told that the two readings differ. This is the open question in NOTES.md.
2. **Should the receipts, sales and costs have totals, as the loads do?** Receipts cut short, so that Ana's advance of `400.00` ends at `40`, pay her 410.00 in place of 50.00. If the row is lost, she gets 450.00. Terms cut short, so that a further cost of `180.00` ends at `18`, pay out 162.00 more than there is. The totals of `loads` and `kg` catch none of these.
3. **How does a member pay back what they owe for oil alone?** Eva has no loads and took 100.00 of oil, so she owes 100.00, and pays it. She has no advance or debt to lower, and README.md says never to lower her oil. So a second payout, after a late sale, says again that she owes 100.00.
4. **Should voiding a sampled load hold up the `same` after it?** Ana has ticket 1 at 10%, 2 at 25%, and 3 as `same`. With ticket 2 void, ticket 3 drops to 10%, and she's paid 450.00, where 25% would give 572.73. It also drops if ticket 2 is entered again under a higher number. The ticket asked for this, and README.md warns of it.

Two other gaps were tried, which the owner has already settled. Oil of 100.00 that's entered as both a receipt and a sale pays out 100.00 too much. With no totals, a lost ticket goes unnoticed, and it now also moves any `same` after it, as in 4.

### Harmless refusals
These hold up the payout, with the line at fault: a line of only spaces, lines that end in CR alone, and the grade `SIZMA` when the terms say `Sızma`, since case follows Unicode's default rules and not Turkish ones.
