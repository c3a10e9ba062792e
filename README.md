# Olive Mill Payouts

Divides a cooperative's season of oil sales among its growers to the cent, with a statement that explains each member's share.

Building needs Python 3.11 or later and a C compiler. Keep all of out/ together, since it holds the program's own Python.

    stet release -o out/olive-payouts
    out/olive-payouts example/terms.csv example/tickets.csv payout

That prints the totals, and makes the folder payout, with payouts.csv and a file in statements/ for each member. The folder must be new, inside one that exists.

## How the money is divided
The pot is the sales less the costs. Each load earns **kilos × yield × (100% + its grade's premium)** in points, and the pot is divided in proportion to points.

Python's decimal module works out the shares, in a sandbox. The program checks each one against whole-number bounds, and rounds it down to the cent. The cents left over go, one each, to the largest remainders. **A tie goes to the lower member number.**

## The two files
Both are CSV in UTF-8, with commas or semicolons. Figures have at most two places, after a point or a comma, and no thousands separator or % sign.

**The terms** ([example](example/terms.csv)) have the columns `kind`, `name` and `value`.

| kind | name | value | Rows |
|-|-|-|-|
| season | the heading of the statements | blank | one |
| sale | what was sold | the amount | one or more |
| cost | what was spent | the amount | any number |
| grade | its name | its premium in percent, negative for a discount | one or more |
| yield | `lowest` or `highest` | the limit of what's possible, in percent | one of each |
| member | their name | their member number | one or more |
| total | `loads` or `kg` | the season's number of loads, or their weight | at most one of each |

**Give both totals,** from the weighbridge's own record and not from the tickets' file. Without them, a lost row, a load entered under two numbers or an extra zero on a weight is paid as it stands. Void tickets count toward neither total, and a load whose grade earns no points counts toward both. The totals can't catch slips that cancel out, or a wrong member, grade or yield.

**The tickets** ([example](example/tickets.csv)) have the columns `ticket` (a whole number), `member` (their number), `kg`, `yield` (oil, as a percentage of the weight) and `grade`. They may also have `status` and `note`.

## The sheet
When the terms' header is separated by semicolons, payouts.csv has semicolons between its cells, and a decimal comma in `kg`, `points` and `payout`. With any other separator, it has commas and decimal points. The tickets' separator, and how any figure was typed, have no say. Cells may be in quotes. The statements and the printed totals are the same either way.

## When the payout is held up
A repeated ticket number, an impossible yield or weight, an unknown member or grade, or a cell that can't be read stops the whole payout. Nothing is written, and each problem is listed with its line.

Once no ticket has a problem of its own, the loads are compared exactly with the totals in the terms. Each total that differs stops the payout too, as in `the terms expect 3 loads, but the tickets have 2`.

To settle a ticket, correct it, or set its `status` to `void` and say why in its `note`. A void ticket earns nothing, and its member's statement shows the note, so it still needs a ticket number and a known member. Then run the command again.

| Exit code | Meaning |
|-|-|
| 0 | The payout is saved. |
| 1 | It's held up. |
| 2 | The command line is wrong, a file can't be read, or the program's own Python is missing. |
| 3 | The folder already exists or couldn't be saved, or the totals couldn't be printed. |
| 4 | Python's shares were wrong, or didn't come. |

## What's proved, and what's tested
The proofs start from the rows of the two files, and end at the figures that the sheet and the statements are written from. They rely on the code that reads a cell as a number, which is only tested.

**The terms and the tickets**
- Terms that are accepted have every sale, cost and grade in their rows, once each and with its own figure. Their limits on yield come from their rows too.
- They have every member number in their rows and no other, each with a name that's given for that number.
- They have every total in their rows, with its own figure, and no other. That relies on each row having its own line number, which is only tested.
- The tickets are accepted exactly when every row is a good load or is properly void, no two loads have the same ticket number, and the loads come to each total that's stated. A good load has a ticket number, a known member and grade, and a weight and yield within the limits. After that, they hold up the payout only if they earn no points, or too many.
- Each row becomes one load, with that row's number, member, weight, yield and grade, or one void ticket, with its number, member and note.
- The order of the tickets can't decide whether the payout is held up, or change what anyone is paid.
- Nobody is paid while the number or the weight of the loads differs from a total in the terms.
- Once the terms are accepted, totals that agree never hold up a payout or change what anyone is paid, whatever the order of the tickets. That terms with good totals are accepted is only tested.

**The money**
- The payouts and the costs add up to exactly the sales.
- Each member is paid less than a cent from the exact share that their own loads earn.
- Nobody gets more than one spare cent, or is passed over for a smaller remainder, or for an equal one and a higher member number.

**The figures behind a statement**
- A member's account has all of their own loads and void tickets, once each, and nobody else's. Those loads earn exactly the points that they're paid for.
- The share, the amount rounded down, the remainder, the place in the queue and the number of spare cents are all right. A member is paid the amount rounded down, and a cent more exactly when the spare cents reach their place.

**Saving**
- A run writes at most one folder, and only after a payout has been worked out. It always asks for the folder to be synced to disk, and never for it to replace another, even an empty one.
- It prints the totals, or exits with 0, only once the save has succeeded. A run that ends at the command line, as `--help` does, may exit with 0 too.

**Checked on every run.** Nothing is proved about the Python. Its shares are checked, and that check is proved to accept the right shares and no others. A sum that overflowed would stop the program, and the proofs don't rule that out.

**Only tested**
- Splitting a file into rows and cells, with no row lost and whatever their order, and reading a figure or a number.
- That good terms are accepted, and the refusal of a name, a member number or a total that's given twice.
- That Python gives the right shares, so that a good season is paid, and that the run exits with 4 if Python fails or dies.
- The text of the sheet, the statements, the totals and the messages. That includes printing the proved figures, the note about a tie, and putting each statement in the right file.
- Which form the sheet takes, and that both forms have the same names and amounts.
- That the folder appears whole or not at all and never replaces another, which is tried with kills, power cuts, a failing disk and two runs at once.

The tests shuffle generated seasons, with void tickets, duplicates, impossible yields and totals, and compare every figure that's written with a plain model. They also check a season of 100,000 tickets against exact fractions. A million tickets for 50,000 members took about 9 seconds and 830 MB.
