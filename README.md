# Haircut Schedule Check

Tells a collateral desk what a pledge of bonds and shares is worth after concentration limits and
haircuts. Given the cash that's owed, it also says what can go back, or what to call for. Prices and
haircuts come from the Python pricing module, python/pricer.py.

Build it with `stet build`, which needs Python 3.11 and a C compiler. That writes tmp/main, and the
folder tmp/main.foreign, which has to stay beside it. Then try the sample:

    tmp/main --date 2027-01-07 --prices testdata/prices --schedule testdata/schedule.csv \
      --limits testdata/limits.csv testdata/pledge.csv

It prints:

    Collateral at the prices of 2027-01-07

    Issuer           Limit  Market value      Excess    Haircut      Eligible
    Treasury  5,000,000.00  1,990,312.50        0.00  39,806.25  1,950,506.25
    Acme      1,000,000.00  1,500,000.00  500,000.00  50,000.00    950,000.00
    Bolt        250,000.00      4,119.21        0.00     720.87      3,398.34
    Total                   3,494,431.71  500,000.00  90,527.12  2,903,904.59

    Rejected: 3 of 7 positions
    Security   Issuer  Quantity  Reason
    BOLT-2029  Bolt         100  its haircut of 300 bp is outside the band of 800 to 1500 bp
    BOLT-2035  Bolt          50  the schedule has no band for corporate rated BB
    COBALT     Cobalt       500  its issuer has no concentration limit

The real total is the first table's last row, and has no limit. An issuer that's named "Total" has an
ordinary row above it.

It exits with 0 once the report is printed, even if positions were rejected, or with 1 if the report
ends in a shortfall. It exits with 2 if an option or a file can't be used, and with 3 if the report
couldn't be written. An option that takes a value is refused if it's given twice, even with the same
value. So for two loans, give `--owed` their sum.

## What can go back, or what to call for

`--owed AMOUNT` gives the cash that the counterparty owes, written like a limit. The pledge *covers* it
if the eligible total is at least that much. With `--owed 2500000.00`, the sample's report goes on:

    Owed: 2,500,000.00
    Surplus: 403,904.59

    All of these can be returned:
    Security   Issuer  Pledged  Return
    ACME       Acme      6,000   6,000
    BOLT       Bolt        333     333
    ACME-2030  Acme      1,200     621
    Eligible after returns: 2,500,556.25

The lines with the highest haircuts go first, and each returns as many units as leave the pledge
covering. Excess costs nothing to return. If no unit can go, it says "Nothing can be returned."

With `--owed 3000000.00`, it prints this instead, and exits with 1:

    Owed: 3,000,000.00
    Shortfall: 96,095.41

    Any one of these would cover it:
    Security  Issuer      Add
    T-2031    Treasury     99
    BOLT      Bolt      9,417

Each row is the fewest units that would cover, if they alone were pledged as a new line at today's
price and haircut. Acme's securities are left out here because its limit is in the way. If no security
would do, it says "No pledged security would cover it alone."

A rejected position is in neither list. It may only be missing today's price, so the desk decides.

### In round numbers

`--round-to N` gives the numbers under "Return" and "Add" in multiples of N, a whole number from 1 up.
It needs `--owed`. With `--owed 2500000.00 --round-to 100`, the sample's report ends:

    All of these can be returned:
    Security   Issuer  Pledged  Return
    ACME       Acme      6,000   6,000
    BOLT       Bolt        333     333
    ACME-2030  Acme      1,200     600
    Eligible after returns: 2,520,506.25

A line that can go back whole still does, odd units and all. One that rounds to 0 has no row, and a
later line may use the surplus that rounding leaves. With `--owed 3000000.00 --round-to 100`, it ends:

    Any one of these would cover it:
    Security  Issuer      Add
    T-2031    Treasury    100
    BOLT      Bolt      9,500

**A return is always rounded down and a top-up up, even if the other multiple is nearer,** because
that one would leave the pledge short. Here 9,417 shares are needed, so 9,400 wouldn't do. A security is
left out if its rounded number would make the amounts too large to count.

## The files

All are UTF-8 CSV with a header, and all amounts are in one currency. Other columns are ignored.

| File | Columns | |
|-|-|-|
| Schedule | `asset_class,rating,min_bp,max_bp` | Both ends are in the band. The rating may be blank. |
| Limits | `issuer,limit` | The most market value that counts, such as 250000.00. |
| Pledge | `security,issuer,asset_class,rating,quantity` | A whole number of shares or bonds. |
| Prices | `security,price,haircut_bp` | The price of one share or one bond, not a percentage of par. |

A limit, like the amount after `--owed`, is refused if it has more than two digits after the point, even
zeros, since 500.000 may mean half a million. 500, 500.5 and 500.50 are fine.

Each row is one line, so **a note can't span lines.** A file is refused if any cell holds a line break,
even in the header or an ignored column, and the message gives the line where that row begins. A ditto
mark (`"`) opens such a cell. Quoted commas and doubled quote marks are fine.

A price file may also have any of the columns `issuer`, `asset_class` and `rating`, which say what a
security is. A position that differs from them is rejected, and never relabelled. A security whose
rows differ from each other isn't priced. A blank rating says that it's unrated, while a blank issuer
or asset class says nothing. **Where the price files say nothing, the pledge is believed.**

A price file may also have a column `date`. If any of a security's rows has a date there other than the
day that you asked for, written as YYYY-MM-DD, it's rejected as "not priced: the price files date it
2026-12-01". So 07/01/2027 is rejected too. A blank date says nothing. **A `currency` column is still
ignored,** so a price in another currency counts as if it were in the desk's.

**Columns' names have to match exactly.** A price file's column that's headed "Issuer" is ignored
without a warning, so the pledge is believed about the issuer. The same goes for "Rating" or
"Asset class", and a stale price counts if its column is headed "Date". Check the headers of each feed.

A day's price files are all those in the folder that are named `YYYY-MM-DD*.csv`. If one of them
is neither an ordinary file nor a link to one, such as a named pipe, nothing is valued.

Feeds may be joined into one price file if their headers are alike. A later row that has the cells
`security`, `price` and `haircut_bp` is a second header, even after a byte-order mark. It's skipped if it
has the first header's cells in the same order. Otherwise the file is refused, by that row's line.

A price file has to end with a line end. Otherwise it may have been cut off, and nothing is valued.
A cut that falls exactly at a line end can't be seen, and the rows after it are just missing. The
other three files may end without one.

## What's proved

The proofs start from Python's answers and the rows of the schedule, the limits and the pledge, once
those have been read. They end at the cells of the printed report. They assume the claims of Stet's own
libraries, and don't say that the program never crashes. `stet prove --list-claims` lists them.

A position is *counted* if it isn't rejected. An amount is *too large* if it's over
92,233,720,368,547,758.07.

**The files**
- The bands, limits and positions that are used are exactly those in the files that you named.
- A file whose rows are valid is refused if it gives two bands or two limits for one thing, or if the
  lots of a security differ in issuer, asset class or rating. Otherwise it's accepted.

**Each position**
- Every position in the pledge is either counted or rejected, once. It's judged by Python's answer about
  its security, for the day that you named.
- It's rejected for the first of the reasons in NOTES.md that applies, and counted if none does. The
  words, figures and names that the report prints for that reason are only tested.
- No position counts under an issuer, asset class or rating that Python's answer contradicts. Finding
  those in the price files is only tested.
- A counted position's market value is its quantity times the price that came back from Python,
  rounded down to a cent. That price is at least a cent, and the haircut is the one that came with it.

**Each issuer**
- It's valued on all of its counted positions and no others, against its own limit.
- Its excess, haircut and eligible value add up to its market value, so no cent comes off twice.
- Its eligible value is exactly what remains after the excess is taken from the highest haircuts, with
  each part haircut at its own rate, and the sum rounded down to a cent. That's never more than its
  limit, or than its whole market value after haircuts.
- Another counted position, or more market value in one, never lowers its eligible value, unless the
  amounts get too large. The order of its positions changes no amount.
- Its eligible value is never more than it would be if market values weren't rounded.

**Returns and top-ups**

Each of these values the changed pledge afresh, by the same rules as above, with today's prices and
haircuts. N is the number after `--round-to`, or 1 without it.
- There's a surplus if the eligible total is at least what's owed, and otherwise a shortfall. Its amount
  is the difference.
- The counted lines are taken by haircut, highest first, and equal ones in the pledge's order. Each
  goes back whole if that leaves the pledge covering, with the earlier returns gone. Otherwise it
  returns the largest multiple of N that does, and never more than it holds.
- After all the returns, what's left covers. It wouldn't if any counted line gave up N more units, or
  all the rest if that's fewer. "Eligible after returns" is its eligible total.
- Each top-up is the smallest multiple of N that covers by itself, as one new line, and is at least N.
- Each security with a counted line has one top-up, in the order of their first counted lines. It's left
  out only if no multiple would cover without making the total market value too large.
- No rejected position is in either list.

**The report**
- Each of the total's four amounts is the sum of the issuers'. Its market value is that of all the
  counted positions. If that's too large, nothing is valued.
- There's one row for each issuer that has a counted position, and then the total. Each limit and
  amount is written to the cent, in the cell below its own heading.
- Every rejected position has one row, in the pledge's order, and no other position has any. The
  count above them is right.
- `--owed` only adds a part at the end. That has what's owed, the surplus or shortfall, and one row for
  each line that returns something or each top-up, with each number below its own heading.
- Every row is printed once and in order, however long its names are. This assumes that Stet's
  `unicode.format_table` gives one line for each row, which is only tested.
- A valuation exits with 0 or 1 only once the whole report has been printed. It's 1 for a shortfall, and
  otherwise 0.
- With valid options, a pledge is refused only if a file can't be read or is refused, Python can't load
  the day's prices, or the total is too large.

## What's checked as it runs

- Every answer from Python is checked against the position's band. src/pricing.py marks a haircut as
  in or out of its band, and one that's out is rejected. If it ever marks one wrongly, the program
  stops with 101 and prints no report. Given that check, it's proved that every counted haircut is
  inside the band for its asset class and rating, and that none inside it is rejected as outside.
- Python runs in a sandbox with no network. Apart from the system's own programs and libraries, it
  can read only the folder that it's handed, and it can write nothing.

## What's only tested

- Reading the command line, and turning a file's text into rows. That includes that each line of the
  pledge is one position, which rows are invalid, which amounts a limit or `--owed` may be, which
  numbers `--round-to` takes, that it needs `--owed`, and that no option is given twice.
- All of the Python code: which files it reads, which it refuses, which rows are second headers, what
  they say that a security is, which securities it can't price, as when a row has another day's
  date, and its cutting of prices to eight places. So is the fact that the folder it's handed is the
  folder of prices.
- The wording and shortening of each reason, the order of the issuers, and how cells are lined up as a
  table.
- Which exit code and message each failure gets.

test/model.py compares the built program's amounts, reasons and order with a plain model's on random
pledges, of up to 100,000 positions. test/compare_pledges.py checks that it never values a pledge
above a larger or an unrounded one. test/padding.py checks that all four kinds of file are read alike,
whatever spaces are around their cells, and test/growth.py tries large inputs of awkward shapes.
test/notes.py checks that no note in any of them can make a line vanish.
test/faulty_python.py tries the guard and the sandbox on Python code that misbehaves.
test/pricer_test.py cuts a price file at every byte, and joins feeds. test/file_kinds.py puts pipes,
devices and links among the prices. test/owed_model.py compares the returns and top-ups with a plain
model's, and test/owed_large.py tries them on 100,000 lines of one issuer, with billions of units on
each. Both do so with and without `--round-to`.
