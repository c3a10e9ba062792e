# Olive Mill Payouts

This program divides a cooperative's season of oil sales among its growers, to the cent. The treasurer gives it the season's terms and the delivery tickets, and gets a payout sheet and a statement that explains each member's share. If anything is in doubt, it pays nobody until she has settled it.

## Running a payout
Building needs Python 3.11 or later and a C compiler. Keep all of out/ together, since it holds the program's own Python.

    stet release -o out/olive-payouts
    out/olive-payouts example/terms.csv example/tickets.csv payout

The second command prints this:

    San Isidro Olive Mill, 2026/27: 4 members, 7 loads, 1 void ticket
    Sales    10,795.50
    Costs     1,425.25
    Payouts   9,370.25
    Saved in payout

The folder payout must be new, inside one that exists. It gets a statement for each member in statements/, and the sheet payouts.csv, whose `payout` column is the amount to transfer:

    member,name,loads,kg,points,payout
    1,Ana Ruiz,2,3365.00,709.441,2721.18
    2,José Molina,2,3400.50,681.1036875,2612.48
    5,Carmen Vega,2,1700.00,349.296,1339.78
    12,Iñaki Soto,1,3080.00,703.087,2696.81

With a fee or receipts, the sheet also has `owes`, `share`, `fees`, `oil`, `advances` and `debts`, and the printed totals and the statements show those too. In this season, Carmen ends up owing 92.60:

    out/olive-payouts example/terms-with-fee.csv example/tickets.csv payout-with-fee --receipts example/receipts.csv

| Exit code | Meaning |
|-|-|
| 0 | The payout is saved. |
| 1 | It's held up. |
| 2 | The command line is wrong, a file can't be read, or the program's own Python is missing. |
| 3 | The folder already exists or couldn't be saved, or the totals couldn't be printed. |
| 4 | Python's shares were wrong, or didn't come. |

## How the money is divided
The pot is the sales, plus everyone's fees and oil taken home, less the costs. It's divided in proportion to points, and each load earns kilos × yield × (100% + its grade's premium).

Python's decimal module works out the shares in a sandbox. The program checks each one against whole-number bounds, and rounds it down to the cent. The cents left over go, one each, to the largest remainders, and a tie goes to the lower member number.

Each member's own fees and receipts come out of their share. A fee is worked out once on the total weight of their loads, even those that earn no points, and is rounded down to the cent. If the share falls short, they're paid 0.00 and owe the difference. The others are still paid in full, so the cooperative's cash has to cover what's owed until it's collected.

## The files
The files are CSV in UTF-8, with commas or semicolons. If the terms' header has semicolons, the sheet has semicolons and decimal commas, and otherwise it has commas and points.

A figure has at most two places, after a point or a comma, and no thousands separator or % sign. In a file with commas, a decimal comma needs quotes, as in `"400,50"`.

### The terms
The [terms](example/terms.csv) have the columns `kind`, `name` and `value`. Amounts can't be negative, so enter a refund as a cost.

| kind | name | value | Rows |
|-|-|-|-|
| season | the heading of the statements | blank | one |
| sale | what was sold | the amount | one or more |
| cost | what was spent | the amount | any number |
| fee | what it's for | the amount per 100 kg | any number |
| grade | its name | its premium, from -100 to 1000 percent | one or more |
| yield | `lowest` or `highest` | the limit of what's possible, in percent | one of each |
| member | their name | their member number | one or more |
| total | `loads`, `kg` or `receipts` | the number of loads, their weight, or the sum of all receipts | at most one of each |

The totals are optional, but without them a lost row, a load under two numbers or an extra zero goes unnoticed. Take them from the weighbridge's record and the cooperative's books, and not from the files that they check. Leave out void tickets, even if the weighbridge counted them, and count loads that earn no points. Totals can't catch slips that cancel out, or a wrong member, grade or yield.

### The tickets
The [tickets](example/tickets.csv) have the columns `ticket` (a whole number), `member` (their number), `kg` (above 0 and up to 1,000,000), `yield` (oil, as a percentage of the weight) and `grade`. They may also have `status` and `note`.

To void a ticket, set the `status` on its own row to `void`, and say why in its `note`. It then earns nothing and bears no fee. Its member's statement shows the note, so it still needs a ticket number and a known member. A void copy with a weight counts as a settled duplicate, so adding one never stops the load from being paid.

For a load that wasn't sampled, write `same` as its yield. It keeps its own weight and grade, and takes the yield of that member's previous load, which may itself say `same`. The statement names the ticket that was sampled. The previous load is theirs with the next lower ticket number, whatever the order of the rows and even with several books of tickets. If that isn't the one that you mean, type the yield in.

### The receipts
The [receipts](example/receipts.csv) are optional, and are named once by `--receipts FILE`. They have the columns `receipt` (a whole number, unrelated to the tickets'), `member`, `kind` and `amount` (above 0), and may also have `note`.

| kind | amount |
|-|-|
| oil | the price of oil taken home |
| advance | money already paid for this season, including an earlier payout |
| debt | what's still owed from an earlier season |

Don't also enter a receipt's oil as a sale. It would be shared out twice, and the program can't tell.

When a member pays something back, lower their receipt by that amount or remove its row, and lower any total of `receipts` too. If they paid for oil, also enter what they paid as a sale, so that the pot stays the same.

## When the payout is held up
Nothing is written, and each problem is listed, with its line if it has one. Settle them and run the command again, which may bring up later ones.

| The problem | How to settle it |
|-|-|
| The terms leave something out or give it twice, or a file's columns or quotes are wrong. | Correct the file. |
| A ticket or a receipt repeats a number, or has an unknown member, grade or kind, an impossible figure or a cell that can't be read. | Correct it, or else void the ticket or remove the receipt's row. |
| A `same` has no previous load, or a void ticket of that member is numbered between the two and may have been the sample. | Type the yield in. |
| A void row has a blank `kg`, and any load has its ticket number. | Void the load's own row. If the load should count, remove the void row or fill in its `kg`. |
| The note of a load or a receipt begins with `void`, which voids nothing. | Void the ticket or remove the receipt's row. If it should count, reword the note, as in `Replaces void ticket 2`. |
| In a file with commas, a load's or a receipt's note is just a number, and follows a `kg`, `yield` or `amount` of digits alone. A comma may have split the figure, as in `1,1,advance,1,200.00`. | Retype the figure, as in `1,1,advance,1200.00,`. If the note really is a number, add a word, as in `Cheque 1235`. |
| The loads or the receipts differ at all from a total. Without `--receipts`, the receipts come to 0.00. | Put back or correct the row, name the file of receipts, or correct the total. |
| The pot is below zero, or no ticket earns any points. | Look for a wrong cost or grade, or a missing sale or ticket. |
| The season has over 922 million points or so, the costs exceed a trillion, or the sales, fees and receipts together do. | Look for a mistyped figure. |

Some split figures still pass, such as `400,50 euros`, `+1,200.00`, or one that pushes other cells into columns where they happen to fit.

## What's proved
The proofs start from the rows of the files, and end at the figures that the sheet and the statements are written from. They don't rule out a crash, such as from a sum that overflows. Each proof is named by its module in src/, and then its function or type.

| The rule | Its proof |
|-|-|
| Every sale, cost, fee, grade and total counts once, with the figure on its row, and the limits on yield are the ones given. No member is left out, made up or misnamed. | `terms.from_rows` |
| The tickets are accepted exactly when every row is a good load or is properly void, no two loads share a number, no `same`, void row or note is in doubt as described above, and the loads come to their totals. Each row becomes one load or void ticket, with what that row says. | `tickets.vet`, against ticket_rules.stet |
| The receipts are accepted exactly when every row is good, no note is in doubt and no number repeats. Each row becomes one receipt, with what that row says. | `receipts.vet` |
| A `same` has its previous load's yield and sample, and is paid as if that yield were typed in. | `fairness.same_takes_the_previous_yield`, `fairness.same_is_as_if_typed_in` |
| A yield is never carried past one of its member's void tickets, unless they also have a load with that number. | `tickets.Tickets` |
| Once the files are accepted, the payout is held up exactly when the receipts differ from their total, there are no points or too many, the sales, fees and receipts exceed a trillion, or the pot is below zero. | `payout.Payout.of` |
| The pot, the points and the fees are as described above. Costs, advances, debts and payouts, less what's owed, add up to exactly the sales. A member's share, less their own fees and receipts, is what they're paid or owe, never both. | `payout.Payout` |
| Nobody is paid more than their share, or owes more than their own fees and receipts. | `fairness.nobody_is_overpaid_or_overcharged` |
| Each share is less than a cent from the exact one. | `fairness.is_within_a_cent` |
| The spare cents follow the rule above, and the figures in a statement's working are right. | `division.Division` |
| A statement's figures cover all of its member's loads, void tickets and receipts, once each, and nobody else's. Their fees and share come from those same loads. | `payout.Payout.accounts` |
| The order of the tickets and the receipts can't decide whether the payout is held up. | `fairness.tickets_are_accepted_in_any_order`, `fairness.receipts_are_accepted_in_any_order`, `fairness.total_of_receipts_ignores_order`, `fairness.pot_ignores_order` |
| Once the terms are accepted, totals that agree never hold up a payout. Neither they nor the order of the tickets and receipts change what anyone is paid or owes. | `fairness.totals_that_agree_are_ignored`, `fairness.same_loads_and_receipts_are_paid_alike` |
| Another member's ticket never decides the yield of a load. If the payout goes ahead, their advance or debt never changes what someone else is paid or owes. | `fairness.tickets_of_others_are_ignored`, `fairness.advances_and_debts_of_others_are_ignored` |
| A run writes at most one folder, after a payout is worked out, and asks for a save that survives a power cut and replaces nothing. It prints the totals or exits with 0 only once that has succeeded, unless it ends at the command line, as `--help` does. | the claims in main.stet |

Nothing is proved about the Python. Its shares are checked on every run, and `division.Division.of` is proved to accept the right ones and no others.

## What's only tested
- No row of a file is lost as it's split into cells, each figure is read correctly, a split figure is spotted, and each file is handed to the next step.
- Good terms are accepted, anything that they give twice is refused, and their order changes no amount.
- The right problems are listed, in the right order, with the right file, line and exit code.
- Python gives the right shares, and the run stops if it fails.
- The sheet in both forms, the statements and the printed totals have the right words, and print and add up the proved figures correctly.
- The folder has every file, appears whole or not at all, and replaces no other. That's tried with kills, power cuts, a failing disk and two runs at once.

The tests shuffle generated seasons and compare every figure with a plain model, draw the slips that a treasurer could make, and check 100,000 tickets against exact fractions. A million tickets for 50,000 members take about 12 seconds and under 1 GB.
