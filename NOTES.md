# Notes

## Open questions
None.

## Rules that must always hold
1. A position whose haircut is outside its schedule band is rejected and never counted, whatever its
   price.
2. An issuer's excess is taken from its market value once, and only the remainder is haircut.
3. An issuer's eligible value is never more than its limit, or than its value after haircuts.
4. Every amount is in whole cents, and no rounding favors the pledger. No issuer's eligible value is
   more than it would be with exact prices and no rounding anywhere.
5. Every position is either counted once or listed as rejected, with its reason.
6. The Python module is handed only the folder of price files.
7. Adding a position, or raising a counted position's quantity or price, never lowers an issuer's
   eligible value, short of amounts too large to count.

## Other rules
- A price is a rate, and needn't be whole cents. It counts to eight decimal places, and later digits
  are dropped. Each pledge line's market value is its quantity times that price, rounded down to a
  cent.
- An issuer's excess comes from its counted positions with the highest haircuts first, and a position
  may be set aside in part. What remains of each is haircut at its own rate, and the issuer's sum is
  rounded down to a cent, once. The order of the pledge changes no amount.
- A position is also rejected if the schedule has no band for it, the module can't price it, its
  issuer has no limit, its price is under a cent, or its market value is too large to count. Only the
  first reason is given: no band, not priced, out of band, and then the others in that order.
- The module isn't asked about a position that has no band.
- The module can't price a security that's missing from the day's files, has two different quotes
  there, or has a price that isn't a plain decimal or a haircut that isn't a whole number. Another
  day's prices never stand in. Prices are compared to eight decimal places.
- Rejected positions use up none of their issuer's limit.
- Names match exactly, apart from spaces around them. So "ACME" doesn't get the limit of "Acme", and
  a blank rating matches only a blank one.
- The pledge is believed about each security's issuer, asset class and rating.
- A security may be pledged on several lines, and each counts. The pledge is refused if they differ
  in issuer, asset class or rating.
- Nothing is valued if the schedule or the limits name something twice, a row in one of them or in
  the pledge is invalid, the day has no price files, or one of those is damaged, as by a short row.
- Below a file's header, a blank line is skipped, and so is a row whose cells are all empty.
- Nothing is valued if the total market value is over 92,233,720,368,547,758.07.
- Issuers are listed in the order that the pledge first names them. One with no counted position
  appears only among the rejections.
