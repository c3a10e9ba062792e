# Notes

## Open questions about the spec
None.

## Rules that must always hold
1. The payouts and the costs add up to exactly what came in.
2. I'm paid my exact share to within less than a cent, whatever Python answers.
3. Spare cents go to the largest remainders, one each, and a tie goes to the lower member number.
4. The order of the tickets never changes what anyone is paid, or whether the payout is held up.
5. Nobody is paid while a ticket is duplicated, has an impossible yield or can't be read.
6. My statement shows all my tickets and nobody else's, working that leads to what I'm paid, and the same amount as the payout sheet.
7. A payout is written whole or not at all, and never over an earlier one.
8. Nobody is paid while the loads differ from a total that the terms state.
9. Totals that agree never hold up a payout or change what anyone is paid, whatever the order of the tickets.
10. The sheet has the same names and amounts in either form, with commas or with semicolons.

## Other rules
- The terms state the lowest and highest possible yield, with no default.
- Only a repeated ticket number is a duplicate, since two loads can really be alike. The totals are the guard against one load under two numbers.
- A cost is a fixed amount that comes out of the pot before it's divided. There's no fee per kilo milled.
- A premium is a percentage on a load's oil, and not a price per kilo.
- A void ticket needs a known member, so that its note reaches whoever lost the load.
- The terms may state a total of `loads` and a total of `kg`, once each. `loads` is digits alone, and `kg` is a figure that may be above the limit for one load. Either may be 0, and neither may be negative.
- The totals are compared exactly with the loads, once no ticket has a problem of its own, and before points are counted. Each that differs is one problem with the tickets' file as a whole, loads first. Void tickets count toward neither, and a load that earns no points counts toward both.
- The sheet has semicolons and decimal commas when the terms' header is separated by semicolons, and otherwise commas and points. Nothing else has a say, and the statements and the printed totals always have points.
- Every member in the terms gets a row and a statement, even with no loads.
- Leading zeros don't count in ticket and member numbers, so 007 duplicates 7. Case doesn't count in grades, kinds, the names of totals or column names.
- A figure with three places, such as 1.250, is refused, since it may mean 1250.
- An unknown column is refused, since it may be a misspelled `status`. So is a cell with a line break, since stray quotes may be hiding rows in it.
- A file's separator is taken from its header alone, and may also be a tab or a bar. Spaces and tabs around a cell don't count, and a control character or a direction mark in one is shown as �.
- Two sales, two costs or two grades can't have the same name. Two members can.
- A void ticket's weight, yield and grade aren't read, and it isn't a duplicate of anything.
- The terms are vetted before the tickets, and only the first problem on each row is listed. A file that isn't well-formed CSV is reported at its first fault.
- Costs above the sales hold up the payout, and so does a season in which nothing earns points. Amounts can't be negative, so a refund is entered as a cost.
- To keep the whole-number check in range, the sales may come to a trillion, a load to 1,000,000 kg and a season to about 922 million points. A premium is from -100% to 1000%.
- Python has ten minutes to answer.
- A run that's killed as it saves leaves a hidden folder, .partial-tree-of-OUT, beside OUT. The next save of OUT removes it.
- Amounts have no currency sign.
