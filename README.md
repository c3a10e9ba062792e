# Olive Mill Payouts

Divides a cooperative's season of oil sales among its growers to the cent, with a statement that explains each member's share.

Building needs Python 3.11 or later and a C compiler. Keep all of out/ together, since it holds the program's own Python.

    stet release -o out/olive-payouts
    out/olive-payouts example/terms.csv example/tickets.csv payout

That prints the totals, and makes the folder payout, with payouts.csv and a file in statements/ for each member. The folder must be new, inside one that exists.

## How the money is divided
The pot is the sales less the costs. Each load earns **kilos × yield × (100% + its grade's premium)** in points, and the pot is divided in proportion to points.

Python's decimal module works out the shares, in a sandbox. The program checks each one against whole-number bounds, and rounds it down to the cent. The cents left over go, one each, to the largest remainders. **A tie goes to the lower member number.**

## The two files
Both are CSV in UTF-8, with commas or semicolons. Figures have at most two places, after a point or a comma, and no thousands separator or % sign.

**The terms** ([example](example/terms.csv)) have the columns `kind`, `name` and `value`.

| kind | name | value | Rows |
|-|-|-|-|
| season | the heading of the statements | blank | one |
| sale | what was sold | the amount | one or more |
| cost | what was spent | the amount | any number |
| grade | its name | its premium in percent, negative for a discount | one or more |
| yield | `lowest` or `highest` | the limit of what's possible, in percent | one of each |
| member | their name | their member number | one or more |

**The tickets** ([example](example/tickets.csv)) have the columns `ticket` (a whole number), `member` (their number), `kg`, `yield` (oil, as a percentage of the weight) and `grade`. They may also have `status` and `note`.

## When the payout is held up
A repeated ticket number, an impossible yield or weight, an unknown member or grade, or a cell that can't be read stops the whole payout. Nothing is written, and each problem is listed with its line.

To settle a ticket, correct it, or set its `status` to `void` and say why in its `note`. A void ticket earns nothing, and its member's statement shows the note. Then run the command again.

| Exit code | Meaning |
|-|-|
| 0 | The payout is saved. |
| 1 | It's held up. |
| 2 | The command line is wrong, or a file can't be read. |
| 3 | The folder already exists or couldn't be saved, or the totals couldn't be printed. |
| 4 | Python's shares were wrong, or didn't come. |

## What's proved, and what's tested
These are proved of every payout that the program works out, given the figures as it read them:
- The payouts and the costs add up to exactly the sales.
- Each member is paid less than a cent from the exact share that their own loads earn.
- Nobody gets more than one spare cent, or is passed over for a smaller remainder, or for an equal one and a higher member number.
- The same loads in any other order pay everyone the same.
- No two loads have the same ticket number, and each has a yield within the agreed limits and belongs to a member. There's one load for each row that the treasurer hasn't given a status.

Nothing is proved about the Python. Its shares are checked on every run, and that check is proved to accept the right shares and no others.

These are only tested: reading the files into figures, that good tickets are accepted, what the sheet and the statements say, and that the folder is saved whole or not at all and never replaces another. The tests compare generated seasons with a plain model, and one of 100,000 tickets with exact fractions. A million tickets for 50,000 members took about 9 seconds and 830 MB.
