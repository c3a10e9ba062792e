# Olive Mill Payouts

Divides a cooperative's season of oil sales among its growers to the cent, with a statement that explains each member's share.

Building needs Python 3.11 or later and a C compiler. Keep all of out/ together, since it holds the program's own Python.

    stet release -o out/olive-payouts
    out/olive-payouts example/terms.csv example/tickets.csv payout

That prints the totals, and makes the folder payout, with payouts.csv and a file in statements/ for each member. The folder must be new, inside one that exists.

Here's the same season with a milling fee and receipts, in which one member ends up owing:

    out/olive-payouts example/terms-with-fee.csv example/tickets.csv payout-with-fee --receipts example/receipts.csv

## How the money is divided
The pot is the sales, plus everyone's fees and oil taken home, less the costs. Each load earns **kilos × yield × (100% + its grade's premium)** in points, and the pot is divided in proportion to points.

Python's decimal module works out the shares, in a sandbox. The program checks each one against whole-number bounds, and rounds it down to the cent. The cents left over go, one each, to the largest remainders. **A tie goes to the lower member number.**

From each share come that member's own fees and receipts, and what's left is their payout. If the share falls short, their payout is 0.00 and they owe the difference, which holds up nobody.

**The cooperative's cash covers what's owed until it's collected.** The others are paid in full, so the payouts can come to more than the sales have left in the bank.

## The files
All are CSV in UTF-8, with commas or semicolons. Figures have at most two places, after a point or a comma, and no thousands separator or % sign. **In a file with commas, a decimal comma needs quotes,** as in `"400,50"`.

**The terms** ([example](example/terms.csv)) have the columns `kind`, `name` and `value`.

| kind | name | value | Rows |
|-|-|-|-|
| season | the heading of the statements | blank | one |
| sale | what was sold | the amount | one or more |
| cost | what was spent | the amount | any number |
| fee | what it's for | the amount per 100 kg | any number |
| grade | its name | its premium in percent, negative for a discount | one or more |
| yield | `lowest` or `highest` | the limit of what's possible, in percent | one of each |
| member | their name | their member number | one or more |
| total | `loads`, `kg` or `receipts` | the season's number of loads, their weight, or the amounts of all receipts together | at most one of each |

Each fee is worked out once on the total weight of a member's loads, and rounded down to the cent. Void tickets bear no fee, and loads that earn no points do.

**Give the totals of `loads` and `kg`,** from the weighbridge's own record and not from the tickets' file. Without them, a lost row, a load entered under two numbers or an extra zero on a weight is paid as it stands. Void tickets count toward neither total, so **the totals must leave out rejected loads,** even if the weighbridge counted them. A load whose grade earns no points counts toward both. The totals can't catch slips that cancel out, or a wrong member, grade or yield.

**The tickets** ([example](example/tickets.csv)) have the columns `ticket` (a whole number), `member` (their number), `kg`, `yield` (oil, as a percentage of the weight) and `grade`. They may also have `status` and `note`.

**For a load that wasn't sampled, write `same` as its yield,** in any case. It takes the yield of that member's previous load, which may itself say `same` and may have any grade. Other members' tickets don't count, and a void ticket gives no yield. The load keeps its own weight and grade, and counts toward fees and totals like any other. Its member's statement shows the yield that was used, and a line such as `Ticket 107 wasn't sampled, and has the yield of ticket 102.`

**"Previous" goes by ticket number, and not by the order of the rows.** It's the member's load with the next lower number, even with several books of tickets, so sorting the file changes nothing. If the load that was sampled has a higher number, or another of theirs is numbered in between, type the yield in.

**The receipts** ([example](example/receipts.csv)) are optional, and are named by `--receipts FILE`, once. They have the columns `receipt` (a whole number, unrelated to ticket numbers), `member`, `kind` and `amount` (above 0), and may also have `note`. A header alone is fine.

| kind | amount | Goes into the pot |
|-|-|-|
| oil | the price of oil taken home | yes |
| advance | money already paid for this season, including an earlier payout | no |
| debt | what's still owed from an earlier season | no |

**Give the total of `receipts`,** from the cooperative's books and not from the receipts' file. It covers all three kinds, and may be 0. Without it, a receipt that's lost or cut short is paid to its member again.

**Oil on a receipt mustn't also be entered as a sale.** The receipt already puts it in the pot, so it would be shared out twice, and the program can't tell.

**Money that a member pays back has no receipt.** Lower their advance or debt instead, or remove its row if it's all paid. If they pay for oil, lower the oil by what was paid, or remove its row, **and enter that amount as a sale.** The pot then stays the same. Either way, lower any total of `receipts` by as much.

## The sheet
The `payout` column is the amount to transfer. With a fee in the terms or `--receipts`, it's followed by `owes`, `share`, `fees`, `oil`, `advances` and `debts`, none of them negative. The printed totals then have those too, and each statement ends with the steps from its member's share to what they're paid or owe.

When the terms' header is separated by semicolons, payouts.csv has semicolons between its cells, and a decimal comma in `kg`, `points` and every amount. With any other separator, it has commas and decimal points. The tickets' separator, and how any figure was typed, have no say. Cells may be in quotes. The statements and the printed totals are the same either way.

## When the payout is held up
A repeated ticket number, an impossible yield or weight, a `same` with no previous load, an unknown member or grade, or a cell that can't be read stops the whole payout. Nothing is written, and each problem is listed with its line.

Once no ticket has a problem of its own, the loads are compared exactly with the totals in the terms. Each total that differs stops the payout too, as in `the terms expect 3 loads, but the tickets have 2`.

To settle a ticket, correct it, or set its `status` to `void` and say why in its `note`. A void ticket earns nothing, and its member's statement shows the note, so it still needs a ticket number and a known member. Then run the command again.

Receipts are vetted once the tickets pass. A repeated receipt number, an unknown member or kind, or a cell that can't be read stops the payout in the same way. To settle a receipt, correct it or remove its row.

Once no receipt has a problem of its own, their amounts are compared exactly with their total in the terms, as in `the terms expect receipts of 400.00, but they come to 40.00`. Without `--receipts`, they come to 0.00. To settle a difference, name the file, put back or correct the receipt, or correct the total.

**A comma may have split a figure.** The receipt `1,1,advance,1,200.00` reads as an advance of 1 with the note `200.00`. So in a file with commas, a load or a receipt is held up when its note is just a number, and the cell before it is a `kg`, `yield` or `amount` of digits alone, in quotes or not. To settle it, retype the figure, as in `1,1,advance,1200.00,`. If the note really is a number, add a word, as in `Cheque 1235`. Some split figures still pass, such as `400,50 euros`, `+1,200.00`, or one that pushes other cells along into columns where they happen to fit.

**A note can't void anything.** A load or a receipt is held up when its note begins with `void`, in any case. To settle it, set the load's `status` to `void`, or remove the receipt's row. If it should count, reword the note, as in `Replaces void ticket 2`.

**A void sets aside only its own row.** A void row whose `kg` is blank is held up when any load has its ticket number, since that load still counts. To settle it, void the load's own row. If the load should count, remove the void row, or fill in its `kg`. A void copy with a weight passes as a settled duplicate, so adding one never stops a load from being paid.

**A void ticket may have been the sample.** A `same` is held up when a void ticket of that member is numbered strictly between it and its previous load, and the message names the nearest. To settle it, type the yield in. A settled duplicate of either load holds up nothing.

The costs may exceed the sales, but a pot below zero stops the payout, and so does a season in which nothing earns points. Amounts can't be negative, so enter a refund as a cost.

A load may weigh up to 1,000,000 kg, a premium is from -100% to 1000%, and a season may earn about 922 million points. The sales, fees and receipts together may come to a trillion, and so may the costs.

| Exit code | Meaning |
|-|-|
| 0 | The payout is saved. |
| 1 | It's held up. |
| 2 | The command line is wrong, a file can't be read, or the program's own Python is missing. |
| 3 | The folder already exists or couldn't be saved, or the totals couldn't be printed. |
| 4 | Python's shares were wrong, or didn't come. |

## What's proved, and what's tested
The proofs start from the rows of the files, and end at the figures that the sheet and the statements are written from. They cover vetting each file, and working out the money. Reading a cell as a number, and handing the vetted files from one step to the next, are only tested. The proofs don't rule out a crash, such as from a sum that overflows.

**The terms and the tickets**
- Every sale, cost, fee and grade in the terms counts once, with the figure on its row. The limits on yield are the ones that the terms give.
- No member is left out or made up, and each has the name that's given with their number.
- No total is left out, made up or given another row's figure.
- The tickets are accepted exactly when every row is a good load or is properly void, no two loads have the same ticket number, each load that says `same` has a previous one with no void ticket of that member strictly between them, no void row with a blank `kg` has a load's number, and the loads come to each total that's stated. A good load has a ticket number, a known member and grade, a weight within the limits, and a yield that's within them or says `same`. Its note doesn't begin with `void`, and wasn't found to look like the rest of a figure. Finding those is only tested.
- Each row of the tickets becomes one load or one void ticket. A load keeps its row's number, member, weight, grade and any typed yield. A void ticket keeps its number, member and note.
- A load that says `same` has the yield of its member's previous load, and records the ticket that was really sampled.
- A yield is never carried past one of its member's void tickets, unless they also have a load with that number.
- Typing that yield in place of `same` never changes what anyone is paid or owes.
- Another member's ticket never decides the yield of someone's load.
- The order of the tickets can't decide whether the payout is held up, or change what anyone is paid or owes.
- Nobody is paid while the number or the weight of the loads differs from a total in the terms.
- Once the terms are accepted, totals that agree never hold up a payout or change what anyone is paid, whatever the order of the tickets.

**The receipts**
- They're accepted exactly when every row has a receipt number, a known member and kind, and an amount above 0 and up to a trillion, no two have the same number, and no note begins with `void` or was found to look like the rest of a figure.
- Each row becomes one receipt, with that row's number, member, kind, amount and note.
- Their order can't decide whether the payout is held up, or change what anyone is paid or owes.
- Nobody is paid while their amounts differ from their total in the terms.

**The money**
- Once the files are accepted, the payout is held up exactly when the receipts differ from their total, the tickets earn no points or too many, the pot is below zero, or the sales, fees and receipts exceed a trillion.
- The pot is the sales, plus everyone's fees and oil, less the costs. Each fee is worked out on the total weight of a member's own loads, and rounded down.
- A member's share, less their own fees and receipts, is exactly what they're paid or what they owe, never both. Nobody is paid more than their share, or owes more than their own fees and receipts.
- If the payout goes ahead, another member's advance or debt never changes what someone is paid or owes.
- Costs, advances, debts and payouts, less what's owed, add up to exactly the sales.
- Each member's share is less than a cent from the exact share that their own loads earn.
- Nobody gets more than one spare cent, or is passed over for a smaller remainder, or for an equal one and a higher member number.

**The figures behind a statement**
- The figures cover all of the member's own loads, void tickets and receipts, once each, and nobody else's. Their fees and their share are worked out from those same loads.
- The working is correct: the share before and after it's rounded down, the remainder, the number of spare cents, and the member's place in the queue for one. They get a spare cent exactly when there are enough to reach their place.

**Saving**
- A run writes at most one folder, and only after a payout has been worked out. It always asks for a save that survives a power cut and replaces no folder, even an empty one.
- It prints the totals, or exits with 0, only once the save has succeeded. A run that ends at the command line, as `--help` does, may exit with 0 too.

**Checked on every run.** Nothing is proved about the Python. Its shares are checked, and a wrong one stops the run. That check is proved to accept the right shares and no others.

**Only tested**
- Splitting a file into rows and cells, so that no row is lost or given another's line number, whatever their order.
- Reading a figure or a number.
- Finding the notes that look like the rest of a split figure.
- Which problems are listed, on which lines, and with which exit code, and which void ticket is named for a `same`.
- That entering oil that's been paid for as a sale leaves the pot as it was.
- That good terms are accepted, and the refusal of a name, a member number or a total that's given twice.
- That the order of the rows in the terms changes no amount.
- That the receipts named by `--receipts` are the ones that are used, and that the run stops when they're refused.
- That Python gives the right shares, so that a good season is paid, and that the run exits with 4 if Python fails or dies.
- The text of the sheet, the statements, the totals and the messages. That includes printing the proved figures and adding them up. On a statement, it also includes each load's kilos of oil, the order of the receipts, and the lines about a tie or a load that wasn't sampled.
- That a saved folder has the sheet and every member's statement, each in the right file.
- Which form the sheet takes, and that both forms have the same names and amounts.
- That the folder appears whole or not at all and never replaces another, which is tried with kills, power cuts, a failing disk and two runs at once.

The tests shuffle generated seasons, with void tickets, duplicates, impossible yields, `same`, totals, fees and receipts, and compare every figure that's written with a plain model. They draw split figures, misplaced voids, voided samples and lost receipts, and expect what the treasurer meant or a refusal. They also check a season of 100,000 tickets and 50,000 receipts against exact fractions. A million tickets for 50,000 members took about 12 seconds and 880 MB, with or without `same`, and with two fees and a million receipts too, about 24 seconds and 900 MB.
