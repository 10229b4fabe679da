# Reviews

## 2027-01-07, at 33f0335

**No bug found.** The last section has the gaps that could hurt a desk, for the owner to decide.

### What was tried
- The 22 examples and the ticket's 8 cases all give their expected output and exit code.
- 4,000 random pledges with `--owed` and `--round-to` agree with a model written for this review.
  They had tied haircuts, 0 and 10,000 bp, zero limits, several lots, an amount owed within a cent of
  the total, and quantities, prices and N up to the largest that can be counted.
- Odd files: stray and unclosed quotes, byte-order marks, lone CRs, control characters, UTF-16, blank,
  short and long rows, empty files, files cut short, the same rows twice, and two files joined.
- Odd command lines: many spellings of amounts, N and dates, repeated options, links, pipes, odd
  folder names, a closed output, and the report piped back in. Python can't read the first of two
  folders that are given with `--prices`.
- Size: 200,000 lines take 4 to 9 s with `--owed`, for one issuer or 200,000. A price file of 3 million
  rows takes 15 s, and 20,000 price files take 1 s.

### For the owner to decide
Each was seen in the built program. None breaks a rule in SPEC.md, README.md or NOTES.md.

1. **`--round-to` doesn't give the nearest multiple, which the ticket asks for.** This is NOTES.md's
   open question, and its figures are right. On the sample in hundreds, the ticket's return of 700 bonds
   would leave the desk 24,493.75 short, and its call for 9,400 shares 166.06 short. The program gives
   600 and 9,500. I'd keep that.
2. **A price column headed "Issuer" is ignored without a warning,** as README.md says. Acme's limit is
   1,000,000.00. Pledge 1,000,000.00 of its shares under Acme and 250,000.00 under Bolt, at 2,500 bp,
   with a price file that says both are Acme's. Under `issuer`, the second is rejected and 750,000.00 is
   eligible. Under `Issuer`, 937,500.00 is, with nothing rejected.
3. **A cut file can be valued without a warning,** in the two ways that README.md allows.
   - A pledge needs no last line end. If its last row, `B1,Acme,corporate,1000,A-`, loses the `-`, then
     B1 gets A's band, unless the price files give its rating. At 1000.00 and 500 bp, 950,000.00 is
     eligible for a position that A-'s band of 1,200 to 2,000 bp rejects. A last quantity cut from 200
     to 20 turned a surplus into a shortfall.
   - A price file that's cut at a line end can lose a quote that disagrees. With `ACME,50.00,2500` kept
     and `ACME,5.00,2500` lost, ACME counts at 50.00, where the whole file rejects it.
4. **A second header inside a price file is taken for a security's row.** So if two feeds are joined
   into one file, the second is read by the first one's columns. Add `security,haircut_bp,price` and
   `B1,1000,450` to a file that's headed `security,price,haircut_bp`. In a band of 400 to 1,000 bp, 1,000
   of B1 are then worth 955,000.00, where two files give 405,000.00. It takes a price that has no
   decimal point and lies in the band. A pledge with a second header is refused.
5. **`--owed 500.000` is read as 500.00,** though `1,000` is refused, and so is a quantity of `1.000`.
   Someone who marks thousands with a point is told to return all but one counted bond of the sample.
   The report does say "Owed: 500.00".
6. **A price file that's a link to a file outside the folder stops the run,** with 2 and just "Permission
   denied". That's the sandbox at work, but README.md's "The files" reads as if any link to a file will do.

## 2027-01-07, a second review, at d2574b0

**No bug found.** This one looked where the first didn't, and adds five gaps to its six.

### What was tried
- Following the advice: 400 random pledges, with N of 1, 7, 100 or 1,000. The 258 lists of returns and
  104 top-ups were each applied and run again. Every pledge then covered, even with its lots merged or
  the top-up put on an old line. After returns, the total was as promised, and nothing more could go.
- Trouble during a run: Python killed, paused for 12 s or short of memory, the program sent signals, the
  price file replaced or emptied, a slow non-blocking reader, and 24 runs at once. Each gave the whole
  report or none, and no process was left behind. A killed Python exits with 101, which README.md gives
  only for a wrongly marked haircut.
- The surroundings: no environment, other locales and time zones, Python files planted in the working
  and price folders, the program moved or started through a link, and paths with `..` after a link.
- Cells: about 70 spellings of quantities, limits, bands, prices and haircuts. Names with NULs, line
  breaks, escapes, invisible characters or accents spelled two ways. One file used as all four.
- Shapes: 200,000 rows with a space before each cell, 100,000 columns, a million blank rows, 200,000
  bands and limits, and a name of 40 MB. None took over 6 s.

### For the owner to decide
Each was seen in the built program, and none breaks a rule in SPEC.md, README.md or NOTES.md. Unless it
says otherwise, B1 and B2 are Acme's bonds at 100.00 and 500 bp, and Acme's limit is 1,000,000.00.

7. **A pledge's rows that are there twice count twice,** since NOTES.md takes them for lots. 1,000 of B1
   are 55,000.00 short of 150,000.00 owed. Paste the row again, and the report says to return 421, with
   no warning that two rows are the same. Real lots can be alike, so refusing them may be wrong.
8. **With no `issuer` column in the prices, a pledge can get round a limit,** as README.md warns. The
   sample's feeds have none, and the report doesn't say which issuers were taken on trust. Give Acme and
   Bolt limits of 100,000.00, and pledge 1,000 each of B1 and B2 against 150,000.00. That's 55,000.00
   short. Write Bolt as B2's issuer, and the report says to return 421 of B1.
9. **A quote can be hidden, or a position lost, by text that looks harmless.**
   - Two ditto marks (`"`) in a hand-written last column of notes make one cell of all that's between
     them, which is valid CSV. Pledge 1,000, 2,000 and 3,000 of B1, with dittos on the last two rows. The
     third row vanishes, and the report says "Rejected: 0 of 2 positions". A surplus of 170,000.00 over
     400,000.00 owed becomes a shortfall of 115,000.00.
   - In a price file, the same marks can swallow `B1,10.00,500`. Then 1,000 of B1 are worth 95,000.00 by
     the other quote, where the two together reject it.
   - A zero-width space after that row's `B1`, or a byte-order mark before it, has the same result. It
     makes the row another security's.
10. **A price file's `date` or `currency` column is ignored,** like any other. In 2027-01-07.csv, a row
    that's dated 2026-12-01, or priced in JPY, counts as 100.00 of the desk's money today. NOTES.md's
    "Another day's prices never stand in" goes only by the file's name.
11. **An option that's given twice drops the first value without a warning,** as NOTES.md says. With
    `--prices p --prices q`, B1 counts at q's 100.00 though p says 10.00. With `--owed 90000 --owed 20000`
    for two loans, it says to return 789 of 1,000 B1, where the two together are 15,000.00 short.
