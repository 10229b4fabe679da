# Notes

## Open questions
- **Which of an issuer's positions does its excess come from?** It matters when their haircuts
  differ. For now each gives up the same share of its market value, so the order of the pledge makes
  no difference. It follows that adding a position with a high haircut to an issuer that is already
  at its limit lowers that issuer's eligible value.
- **Is a concentration limit an amount, or a share of the pledge?** For now it's an amount of market
  value.
- **Is a price an amount, and so in whole cents?** For now it is. The price of one share or one bond
  is rounded down to a cent before it's multiplied by the quantity.

## Rules that must always hold
1. A position whose haircut is outside its schedule band is rejected and never counted, whatever its
   price.
2. An issuer's excess is taken from its market value once, and only the remainder is haircut.
3. An issuer's eligible value is never more than its limit, or than its value after haircuts.
4. Every amount is in whole cents, and no rounding favors the pledger.
5. Every position is either counted once or listed as rejected, with its reason.
6. The Python module is handed only the folder of price files.
