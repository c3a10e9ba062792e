# Notes

## Open questions about the spec
None.

## Rules that must always hold
1. Costs, advances, debts and payouts, less what's owed, add up to exactly the sales.
2. My share is less than a cent from my exact share of the pot, whatever Python answers.
3. Spare cents go to the largest remainders, one each, and a tie goes to the lower member number.
4. The order of the tickets and the receipts never changes what anyone is paid or owes, or whether the payout is held up.
5. Nobody is paid while a ticket is duplicated, has an impossible yield, says `same` with no previous load or can't be read, or while a receipt is duplicated or can't be read.
6. My statement shows all my tickets and receipts and nobody else's, working that leads to what I'm paid or owe, and the same amount as the payout sheet.
7. A payout is written whole or not at all, and never over an earlier one.
8. Nobody is paid while the loads or the receipts differ from a total that the terms state.
9. Totals that agree never hold up a payout or change what anyone is paid, whatever the order of the rows.
10. The sheet has the same names and amounts in either form, with commas or with semicolons.
11. My share, less my own fees and receipts, is exactly what I'm paid or what I owe, never both, whatever the order of the rows.
12. Another member's advance or debt never changes what I'm paid or owe.
13. A load marked `same` earns exactly what it would with that yield typed in.
14. Another member's ticket never decides the yield of my load.
15. Nobody is paid while a load's or a receipt's note looks like the rest of the figure before it, whatever the order of the rows.
16. Nobody is paid while a load's or a receipt's note begins with `void`, or a void row with a blank `kg` has a load's ticket number, whatever the order of the rows.
17. Nobody is paid while a member's void ticket is numbered strictly between their `same` and its previous load, whatever the order of the rows.

## Other rules
- The terms state the lowest and highest possible yield, with no default.
- Only a repeated ticket number is a duplicate, since two loads can really be alike. The totals are the guard against one load under two numbers.
- A cost is a fixed amount that comes out of the pot before it's divided.
- A fee is an amount per 100 kg, and may be 0. Each is worked out once on the total weight of a member's loads, and rounded down to the cent. Void tickets bear no fee, and loads that earn no points do.
- A receipt is for oil, an advance or a debt, and its amount is above 0. Only a repeated receipt number is a duplicate. A receipt can't be marked void. Money that a member pays back has no receipt: their advance, debt or oil is lowered instead, and what was paid for oil is entered as a sale.
- The pot is the sales, plus everyone's fees and oil, less the costs. A member whose share doesn't cover their own fees and receipts is paid 0.00 and owes the difference, which holds up nobody.
- Any fee in the terms, even of 0, or any `--receipts`, even a header alone, brings the longer totals, sheet and statements. Such a statement never calls the share paid. A member who comes out exactly even is told "You are paid 0.00".
- A premium is a percentage on a load's oil, and not a price per kilo.
- A yield of `same` is that of the member's previous load, which may itself say `same` and may have any grade. "Previous" goes by ticket number, even with several books of tickets. The statement names the load that was really sampled, in a line for each such load, by ticket number, between the deliveries and the void tickets.
- Only a member's first load can lack a previous one, and that's a problem with its yield, listed with the other tickets' problems. A `same` isn't listed just because the load before it has a problem, so long as that load's ticket number and member can be read and its status is blank.
- Of a run of `same` after a void ticket, only the first is listed, and it names the highest void number below its own. That void ticket counts even while it lacks its note.
- After a row's other problems come a split figure, then a note that begins with `void`, and then a void that misses its load or a `same` after a void ticket.
- A void ticket needs a known member, so that its note reaches whoever lost the load.
- The terms may state a total of `loads` and a total of `kg`, once each. `loads` is digits alone, and `kg` is a figure that may be above the limit for one load. Either may be 0, and neither may be negative.
- Those two totals are compared exactly with the loads, once no ticket has a problem of its own, and before points are counted. Each that differs is one problem with the tickets' file as a whole, loads first. Void tickets count toward neither, and a load that earns no points counts toward both.
- A total of `receipts` is a figure of 0 or more, which may be above a trillion. A difference names no file, since there may be none. Stating it doesn't bring the longer totals, sheet and statements.
- The sheet has semicolons and decimal commas when the terms' header is separated by semicolons, and otherwise commas and points. Nothing else has a say, and the statements and the printed totals always have points.
- Every member in the terms gets a row and a statement, even with no loads.
- Leading zeros don't count in ticket, receipt and member numbers, so 007 duplicates 7. Case doesn't count in grades, kinds, the word `same`, the names of totals or column names.
- A figure with three places, such as 1.250, is refused, since it may mean 1250.
- A note that's just a number needs a digit, on either side of its point, so `200.` and `.5` may be the rest of a figure, and `.` isn't.
- An unknown column is refused, since it may be a misspelled `status`. So is a cell with a line break, since stray quotes may be hiding rows in it.
- A file's separator is taken from its header alone, and may also be a tab or a bar. Spaces and tabs around a cell don't count, and a control character or a direction mark in one is shown as �.
- Two sales, two costs, two fees or two grades can't have the same name. Two members can.
- A void ticket's weight, yield and grade aren't read as figures, and it isn't a duplicate of anything. If its `kg` is blank, it's listed when any load has its number, even another member's or one with a problem of its own.
- Every file is read before any is vetted, so one that can't be read always exits with 2. Then come the terms, the tickets, the receipts, their total, the points and the pot, and the first of those with a problem ends the run. Only the first problem on each row is listed. A file that isn't well-formed CSV is reported at its first fault.
- A pot below zero holds up the payout, and so does a season in which nothing earns points. With no fee and no `--receipts`, costs above the sales are a problem with the terms. Otherwise a problem with the pot names no file. Amounts can't be negative, so a refund is entered as a cost.
- To keep the whole-number check in range, the sales, fees and receipts together may come to a trillion, and so may the costs. A receipt above a trillion is a bad cell. A load may come to 1,000,000 kg, and a season to about 922 million points. A premium is from -100% to 1000%.
- Python has ten minutes to answer.
- A run that's killed as it saves leaves a hidden folder, .partial-tree-of-OUT, beside OUT. The next save of OUT removes it.
- Amounts have no currency sign.
