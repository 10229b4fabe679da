# Notes

## Rules that must always hold
1. A position whose haircut is outside its schedule band is rejected and never counted, whatever its
   price.
2. An issuer's excess is taken from its market value once, and only the remainder is haircut. Its
   eligible value is never more than its limit, or than its value after haircuts.
3. Every amount is in whole cents, and no rounding favors the pledger. No issuer's eligible value is
   more than it would be with exact prices and no rounding anywhere.
4. Each line of a pledge that's valued, apart from its header and blank lines, is one position. It's
   either counted once, in its issuer's own line of the report, or has its own line as rejected, with
   its reason. That holds however long the names are.
5. Adding a position, or raising a counted position's quantity or price, never lowers an issuer's
   eligible value, short of amounts too large to count.
6. No position counts under an issuer, asset class or rating that the day's price files contradict, or
   at a price that they date to another day.
7. Nothing is valued from a price file that stops in the middle of a line.
8. The Python module is handed only the folder of price files.
9. Each return is a whole position or a multiple of N, which is the number after `--round-to`, or else 1.
   After all the returns, what's left still covers what's owed, and no counted position could return
   N more, or all the rest.
10. Each top-up is a multiple of N that covers what's owed by itself, and N fewer wouldn't.

## Other rules

### Valuing
- A price is a rate, and needn't be whole cents. It counts, and is compared, to eight decimal places, and
  later digits are dropped.
- The excess may take just part of a position. Rejected positions use up none of their issuer's limit.
- A position is rejected for the first of these that applies: the schedule has no band for it, the
  module can't price it, the price files give it another issuer, asset class or rating (in that
  order), its haircut is out of band, its issuer has no limit, its price is under a cent, or its
  market value is too large to count. A price with too many digits to count is only noticed if its
  haircut is in the band.
- The module isn't asked about a position that has no band.
- The module can't price a security that's missing from the day's files, has two different quotes,
  issuers, asset classes or ratings there, or has a price that isn't a plain decimal, a haircut that
  isn't a whole number, or either with too many digits to count. Another day's prices never stand in.
- Nor can it if any of the security's rows has a date other than the day, written as YYYY-MM-DD, so
  07/01/2027 is rejected too. That comes before the module's other reasons, and the reason shows the
  first such date, going by the files' names and then their rows.
- In a price file, a blank rating says that the security is unrated. A blank issuer, asset class or date
  says nothing.
- Names match exactly, apart from spaces of any kind around them, such as tabs and no-break spaces.
  So "ACME" doesn't get the limit of "Acme", and a blank rating matches only a blank one.
- A market value is too large to count if it's over 92,233,720,368,547,758.07.

### Files and options
- Nothing is valued if the schedule or the limits name something twice, a row in one of them or in
  the pledge is invalid, the day has no price files, or one of those is damaged, as by a short row.
- The pledge is refused if two positions in one security differ in issuer, asset class or rating.
- A file is refused if any cell holds a line break, even in the header or an ignored column, and the
  message gives the line where that row begins. A ditto mark (`"`) opens such a cell. Quoted commas and
  doubled quote marks are fine.
- A file is refused if a cell that's used has a space outside its quotes. So is a price file with any
  cell of over 131,072 characters, or with two columns named issuer, asset_class, rating or date, and any
  other file with two columns of one name, even unused ones.
- Below a file's header, an empty line is skipped, and so is a full row whose cells are all blank.
- A price file's name may end in .csv in any capitals. If one of the day's is neither an ordinary file nor
  a link to one, such as a named pipe, nothing is valued.
- A price file's line end is LF, CR LF or a lone CR. But one that has a CR LF and stops after a CR counts
  as cut off, and so does an empty one.
- A later row of a price file that has the cells `security`, `price` and `haircut_bp` is a second header,
  even after a byte-order mark. It's skipped if it has the first header's cells in the same order.
  Otherwise the file is refused, by that row's line.
- A limit or an amount owed is zero or more, with at most two digits after the point, even zeros, since
  500.000 may mean half a million. 1,000 and 2.5E+06 are refused, but an exponent with a minus sign, as in
  1e-2, is accepted.
- N is from 1 to 9,223,372,036,854,775,807, as a quantity is. The date has to be in the years 1 to 9999.
- An option that takes a value is refused if it's given twice, even with the same value.

### The report
- Issuers are listed in the order that the pledge first names them. One with no counted position
  appears only among the rejections.
- The real total is the first table's last row, and has no limit. An issuer that's named "Total" has an
  ordinary row above it.
- A row with a name of over 200 bytes is printed whole, but isn't lined up with the rest.
- A reason shows at most 40 characters of a bad price, haircut or date, or of a name from the price
  files.

### Returns and top-ups
- With a surplus, even of 0.00, the counted positions are taken by haircut, highest first, and equal ones
  in the pledge's order. Each goes back whole if that leaves the pledge covering, with the earlier returns
  gone, and otherwise returns the largest multiple of N that does. It has no row if that's 0. Positions in
  one security are taken separately.
- With a shortfall nothing is returned, not even excess. Each security that has a counted position is
  listed once, in the order of the first of those, with the units that would cover as one new position.
  It's left out if no multiple of N would, or if the total market value would then be too large to count.
