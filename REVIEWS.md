# Reviews

## 2027-01-07, at 33f0335

**No bug found.** The last section has the gaps that could hurt a desk, for the owner to decide.

### What was tried
- The 22 examples and the ticket's 8 cases all give their expected output and exit code.
- 4,000 random pledges with `--owed` and `--round-to` agree with a model written for this review.
  They had tied haircuts, 0 and 10,000 bp, zero limits, several lots, an amount owed within a cent of
  the total, and quantities, prices and N up to the largest that can be counted.
- Odd files: stray and unclosed quotes, byte-order marks, lone CRs, control characters, UTF-16, blank,
  short and long rows, empty files, files cut short, the same rows twice, and two files joined.
- Odd command lines: many spellings of amounts, N and dates, repeated options, links, pipes, odd
  folder names, a closed output, and the report piped back in. Python can't read the first of two
  folders that are given with `--prices`.
- Size: 200,000 lines take 4 to 9 s with `--owed`, for one issuer or 200,000. A price file of 3 million
  rows takes 15 s, and 20,000 price files take 1 s.

### For the owner to decide
Each was seen in the built program. None breaks a rule in SPEC.md, README.md or NOTES.md.

1. **`--round-to` doesn't give the nearest multiple, which the ticket asks for.** This is NOTES.md's
   open question, and its figures are right. On the sample in hundreds, the ticket's return of 700 bonds
   would leave the desk 24,493.75 short, and its call for 9,400 shares 166.06 short. The program gives
   600 and 9,500. I'd keep that.
2. **A price column headed "Issuer" is ignored without a warning,** as README.md says. Acme's limit is
   1,000,000.00. Pledge 1,000,000.00 of its shares under Acme and 250,000.00 under Bolt, at 2,500 bp,
   with a price file that says both are Acme's. Under `issuer`, the second is rejected and 750,000.00 is
   eligible. Under `Issuer`, 937,500.00 is, with nothing rejected.
3. **A cut file can be valued without a warning,** in the two ways that README.md allows.
   - A pledge needs no last line end. If its last row, `B1,Acme,corporate,1000,A-`, loses the `-`, then
     B1 gets A's band, unless the price files give its rating. At 1000.00 and 500 bp, 950,000.00 is
     eligible for a position that A-'s band of 1,200 to 2,000 bp rejects. A last quantity cut from 200
     to 20 turned a surplus into a shortfall.
   - A price file that's cut at a line end can lose a quote that disagrees. With `ACME,50.00,2500` kept
     and `ACME,5.00,2500` lost, ACME counts at 50.00, where the whole file rejects it.
4. **A second header inside a price file is taken for a security's row.** So if two feeds are joined
   into one file, the second is read by the first one's columns. Add `security,haircut_bp,price` and
   `B1,1000,450` to a file that's headed `security,price,haircut_bp`. In a band of 400 to 1,000 bp, 1,000
   of B1 are then worth 955,000.00, where two files give 405,000.00. It takes a price that has no
   decimal point and lies in the band. A pledge with a second header is refused.
5. **`--owed 500.000` is read as 500.00,** though `1,000` is refused, and so is a quantity of `1.000`.
   Someone who marks thousands with a point is told to return all but one counted bond of the sample.
   The report does say "Owed: 500.00".
6. **A price file that's a link to a file outside the folder stops the run,** with 2 and just "Permission
   denied". That's the sandbox at work, but README.md's "The files" reads as if any link to a file will do.
