# Haircut Schedule Check

This command tells a collateral desk how much cash it can release against the bonds and shares that a
counterparty has pledged. Given the cash that's owed, it also says what can go back, or what to call for.

- A **position** is one line of the pledge.
- A **haircut** is the part of a market value that the desk won't lend against, in basis points (bp), so
  500 bp is 5%. Prices and haircuts come from the day's price files, by way of python/pricer.py.
- A **band** is the range of haircuts that the desk's schedule allows for an asset class and rating. A
  position whose haircut is outside its band is rejected, and doesn't count.
- A **concentration limit** is the most market value that counts from one issuer. The **excess** over it
  is set aside, highest haircuts first. What remains is haircut, and that leaves the **eligible** value.

## Running it

Build it with `stet build`, which needs Python 3.11 and a C compiler. That writes tmp/main, and the
folder tmp/main.foreign, which has to stay beside it. Then try the sample:

    tmp/main --date 2027-01-07 --prices testdata/prices --schedule testdata/schedule.csv \
      --limits testdata/limits.csv --owed 2500000.00 testdata/pledge.csv

It prints:

    Collateral at the prices of 2027-01-07

    Issuer           Limit  Market value      Excess    Haircut      Eligible
    Treasury  5,000,000.00  1,990,312.50        0.00  39,806.25  1,950,506.25
    Acme      1,000,000.00  1,500,000.00  500,000.00  50,000.00    950,000.00
    Bolt        250,000.00      4,119.21        0.00     720.87      3,398.34
    Total                   3,494,431.71  500,000.00  90,527.12  2,903,904.59

    Rejected: 3 of 7 positions
    Security   Issuer  Quantity  Reason
    BOLT-2029  Bolt         100  its haircut of 300 bp is outside the band of 800 to 1500 bp
    BOLT-2035  Bolt          50  the schedule has no band for corporate rated BB
    COBALT     Cobalt       500  its issuer has no concentration limit

    Owed: 2,500,000.00
    Surplus: 403,904.59

    All of these can be returned:
    Security   Issuer  Pledged  Return
    ACME       Acme      6,000   6,000
    BOLT       Bolt        333     333
    ACME-2030  Acme      1,200     621
    Eligible after returns: 2,500,556.25

Without `--owed`, the report ends after the rejections. The pledge **covers** what's owed if its eligible
total is at least that much. If it falls short, the report lists **top-ups** in place of returns. Each is
the fewest units of a pledged security that would cover alone.

`--round-to N`, which needs `--owed`, gives returns and top-ups in multiples of N. Returns are rounded
down and top-ups up, but a whole position can still go back.

| Exit code | Meaning |
|-|-|
| 0 | The report was printed, even if positions were rejected. |
| 1 | The report was printed, and ends in a shortfall. |
| 2 | An option or a file can't be used, or the total is too large to count, so nothing was valued. |
| 3 | The report couldn't be written. |
| 101 | Python was killed, or marked a haircut wrongly as in or out of its band. There's no report. |

## The files

All are UTF-8 CSV, with a header and one row on each line. Other columns are ignored.

| File | Columns | Notes |
|-|-|-|
| Schedule | `asset_class,rating,min_bp,max_bp` | Both ends are in the band. The rating may be blank. |
| Limits | `issuer,limit` | A limit is written as 250000.00, and so is what's owed. |
| Pledge | `security,issuer,asset_class,rating,quantity` | The quantity is a whole number. |
| Prices | `security,price,haircut_bp` | The price is for one share or bond, and isn't a percentage of par. |

The day's price files are all those in the folder that are named `YYYY-MM-DD*.csv`. A link among them has
to stay inside that folder. They may also have the columns `issuer`, `asset_class`, `rating` and `date`,
and a position that those contradict is rejected. NOTES.md has the finer rules.

## What a desk has to watch for

The program gives no warning of these.
- **Where the price files don't give an issuer, asset class or rating, the pledge is believed.**
- **Columns' names have to match exactly.** One that's headed "Issuer" or "Date" is ignored, so a wrong
  issuer or a stale price counts.
- **A second header in other capitals is taken for a row,** so a feed that's joined to another is then
  read by the first one's columns.
- **All amounts are taken to be in one currency.** A `currency` column is ignored.
- **Identical pledge rows each count,** even if one was pasted twice.
- **A file that was cut off may still be valued.** A price file is refused unless the cut falls at a line
  end. The other three needn't end with one, so a cut in their last cell can go unseen too.

## What's proved

The proofs start from the files' rows and Python's answers, and end at the cells of the printed report.
They assume the claims of Stet's libraries, and don't say that the program never crashes.
`stet prove --list-claims` lists them all.

- The bands, limits and positions that are used are exactly those in the files that you named.
- Every position is counted or rejected, once. It's rejected for the first of the reasons in NOTES.md that
  applies, and counted if none does.
- A counted position's market value is its quantity times Python's price, rounded down to a cent.
- An issuer's excess, haircut and eligible value add up to its market value, so no cent comes off twice.
- Its eligible value is exactly what remains after the excess, with each part haircut at its own rate and
  the sum rounded down to a cent. That's never more than its limit, its value after haircuts, or what it
  would be if market values weren't rounded.
- Another counted position, or more market value in one, never lowers it, unless the amounts get too
  large to count. The order of the positions changes no amount.
- The surplus or shortfall, the returns and the top-ups follow the rules in NOTES.md. The pledge covers
  after all the returns, or after any one top-up. No rejected position is in either list.
- The total is the sum of the issuers' amounts. There's one row for each issuer with a counted position,
  each rejected position, each return and each top-up, with every number below its own heading.
- A valuation exits with 0 or 1 only once the whole report is printed, and with 1 just for a shortfall.

## What's checked as it runs

- Python marks each haircut as in or out of its band, and every such answer is checked. Given that check,
  it's proved that every counted haircut is inside its band.
- Python runs in a sandbox with no network. Apart from the system's own programs and libraries, it can
  read only the folder that it's handed, and it can write nothing.

## What's only tested

- Reading the command line, and turning the files' text into rows and amounts, are only tested.
- So is all of the Python code, including which prices, issuers and dates it finds and which files it
  refuses, and that the folder it's handed is the folder of prices.
- So are each reason's wording, the order of the issuers, the laying out of each row as one line of a
  table, and each failure's message and exit code.

`stet test --scripts` runs all the tests. Those in src/scenes/ run the whole program, by subject. The
scripts in test/ try the built program on awkward files, and compare it with a plain model on random
pledges of up to 100,000 positions.
