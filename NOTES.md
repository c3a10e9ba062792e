# Notes

## Open questions about the spec
- **Which yields are impossible?** The spec gives no figure, and it varies with the fruit and the mill. So the terms have to state the lowest and highest possible yield, and there's no default.
- **Is one load under two ticket numbers a duplicate?** Here it isn't. Two loads can really have the same weight, yield and grade, so only a repeated number holds up the payout.
- **Who bears the costs?** Each cost is a fixed amount that comes out of the pot before it's divided, so members bear it in proportion to their shares. There's no fee per kilo milled.
- **What does a grade premium mean?** It's a percentage added to the oil in a load when shares are weighed, and not a price per kilo, so premiums can never promise more than the pot holds.
- **Should the terms say how many tickets there are?** Here they don't, so a file that has lost whole rows is paid as it stands, and only the count of loads in the totals shows it. A required count or total weight would hold that up, but is one more figure to keep.
- **Can a ticket from someone who isn't a member be void?** Here it can't, since a mistyped number would keep the note from the member who lost the load. The treasurer has to correct the row or delete it, which leaves no record. The alternative is to list such tickets for her.
- **Should the sheet follow the treasurer's spreadsheet?** It always has commas between cells and decimal points. A spreadsheet that's set to semicolons and decimal commas has to import it, and may take 709.441 points for 709441. The alternative is to write it the way that the terms are written.

## Rules that must always hold
1. The payouts and the costs add up to exactly what came in.
2. I'm paid my exact share to within less than a cent, whatever Python answers.
3. Spare cents go to the largest remainders, one each, and a tie goes to the lower member number.
4. The order of the tickets never changes what anyone is paid, or whether the payout is held up.
5. Nobody is paid while a ticket is duplicated, has an impossible yield or can't be read.
6. My statement shows all my tickets and nobody else's, working that leads to what I'm paid, and the same amount as the payout sheet.
7. A payout is written whole or not at all, and never over an earlier one.

## Other rules
- Every member in the terms gets a row and a statement, even with no loads.
- Leading zeros don't count in ticket and member numbers, so 007 duplicates 7. Case doesn't count in grades, kinds or column names.
- A figure with three places, such as 1.250, is refused, since it may mean 1250.
- An unknown column is refused, since it may be a misspelled `status`. So is a cell with a line break, since stray quotes may be hiding rows in it.
- A file's separator is taken from its header alone, and may also be a tab or a bar. Spaces and tabs around a cell don't count, and a control character or a direction mark in one is shown as �.
- Two sales, two costs or two grades can't have the same name. Two members can.
- A void ticket's weight, yield and grade aren't read, and it isn't a duplicate of anything.
- The terms are vetted before the tickets, and only the first problem on each row is listed. A file that isn't well-formed CSV is reported at its first fault.
- Costs above the sales hold up the payout, and so does a season in which nothing earns points. Amounts can't be negative, so a refund is entered as a cost.
- To keep the whole-number check in range, the sales may come to a trillion, a load to 1,000,000 kg and a season to about 922 million points. A premium is from -100% to 1000%.
- Python has ten minutes to answer.
- A run that's killed as it saves leaves a hidden folder, .partial-tree-of-OUT, beside OUT. The next save of OUT removes it.
- Amounts have no currency sign.
