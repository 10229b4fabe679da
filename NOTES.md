# Notes

## Rules that must always hold
1. A position whose haircut is outside its schedule band is rejected and never counted, whatever its
   price.
2. An issuer's excess is taken from its market value once, and only the remainder is haircut.
3. An issuer's eligible value is never more than its limit, or than its value after haircuts.
4. Every amount is in whole cents, and no rounding favors the pledger. No issuer's eligible value is
   more than it would be with exact prices and no rounding anywhere.
5. Every position is either counted once or listed as rejected, with its reason.
6. The Python module is handed only the folder of price files.
7. Adding a position, or raising a counted position's quantity or price, never lowers an issuer's
   eligible value, short of amounts too large to count.
8. Nothing is valued from a price file that stops in the middle of a line.
9. A position is never counted under an issuer, asset class or rating that the day's price files
   contradict.
10. Every issuer with a counted position, and every rejected position, has its own line in the report,
    however long its name is.
11. After all the listed returns, what's left still covers what's owed, and not one more counted unit
    could go. With `--round-to N` it still covers, and no line could return N more, or all the rest.
12. Each listed top-up covers what's owed by itself, and one unit fewer wouldn't. With `--round-to N`
    it still covers, and N fewer wouldn't.
13. `--owed` only adds a part to the end of the report. All that's above it is the same without it.
14. With `--round-to N`, each number under "Return" or "Add" is a multiple of N, unless it's a whole
    line going back.
15. `--round-to 1` gives the same answers as no `--round-to`.
16. Each line of a pledge that's valued, apart from its header and blank lines, is one position, counted
    or listed as rejected.
17. No position counts at a price that its file dates to another day.

## Other rules
- A price is a rate, and needn't be whole cents. It counts to eight decimal places, and later digits
  are dropped. Each pledge line's market value is its quantity times that price, rounded down to a
  cent.
- An issuer's excess comes from its counted positions with the highest haircuts first, and a position
  may be set aside in part. What remains of each is haircut at its own rate, and the issuer's sum is
  rounded down to a cent, once. The order of the pledge changes no amount.
- A position is rejected for the first of these that applies: the schedule has no band for it, the
  module can't price it, the price files give it another issuer, asset class or rating (in that
  order), its haircut is out of band, its issuer has no limit, its price is under a cent, or its
  market value is too large to count. A price with too many digits to count is only noticed if its
  haircut is in the band.
- The module isn't asked about a position that has no band.
- The module can't price a security that's missing from the day's files, has two different quotes,
  issuers, asset classes or ratings there, or has a price that isn't a plain decimal, a haircut that
  isn't a whole number, or either with too many digits to count. Another day's prices never stand in.
  Prices are compared to eight decimal places.
- Another day's date comes before the module's other reasons. The reason shows the first such date,
  going by the files' names and then their rows.
- A reason shows at most 40 characters of a bad price, haircut or date, or of a name from the price
  files.
- Rejected positions use up none of their issuer's limit.
- Names match exactly, apart from spaces of any kind around them, such as tabs and no-break spaces.
  So "ACME" doesn't get the limit of "Acme", and a blank rating matches only a blank one.
- A price file is refused if it has two columns named issuer, asset_class, rating or date.
- A security may be pledged on several lines, and each counts. The pledge is refused if they differ
  in issuer, asset class or rating.
- Nothing is valued if the schedule or the limits name something twice, a row in one of them or in
  the pledge is invalid, the day has no price files, or one of those is damaged, as by a short row.
- A price file's line end is LF, CR LF or a lone CR. But one that has a CR LF and stops after a CR
  counts as cut off, and so does an empty one.
- A file is refused if a cell that's used has a space outside its quotes. So is a price file with any
  cell of over 131,072 characters, and any other file with two columns of one name, even unused ones.
- Below a file's header, an empty line is skipped, and so is a full row whose cells are all blank.
- The date has to be in the years 1 to 9999.
- Nothing is valued if the total market value is over 92,233,720,368,547,758.07.
- Issuers are listed in the order that the pledge first names them. One with no counted position
  appears only among the rejections.
- A row of the report with a name of over 200 bytes is printed whole, but isn't lined up with the rest.
- The amount after `--owed` is read just as a limit is, and may be zero. So 2.5E+06 and 1,000 are
  refused. A pledge covers it if its eligible total, valued afresh with every limit and rounding, is at
  least that much.
- With a surplus, even of 0.00, the counted lines are taken by haircut, highest first, and equal ones in
  the pledge's order. Each returns the most whole units that leave the pledge covering, with the earlier
  returns gone. Lots of one security are separate lines.
- With a shortfall nothing is returned, not even excess. Each security that has a counted line is listed
  once, in the order of its first counted line, with the fewest whole units that would cover as one new
  line. It's left out if no number would, or if the total market value would be too large to count.
- With `--round-to N`, a line that can go back whole does. Any other return is rounded down to a
  multiple of N before the next line is taken, and has no row if that's 0. A top-up is rounded up to a
  multiple of N, and is left out if the total market value would then be too large to count.
- N is from 1 to 9,223,372,036,854,775,807, as a quantity is. `--round-to` is refused without `--owed`.
- A rejected position is never returned or called for, even when nothing is owed.
- A shortfall exits with 1 only once the whole report is printed. If that can't be written, it's 3.
