#!/usr/bin/env python3
"""Tests the pricing module by itself, on real files."""
import contextlib
import csv
import datetime
import io
import itertools
import pathlib
import random
import re
import sys
import tempfile
import unittest

sys.path.insert(0, str(pathlib.Path(__file__).resolve().parent.parent / "python"))
from pricer import NoQuote, PriceBook, PriceFileError

DAY = datetime.date(2027, 1, 7)
HEADER = b"security,price,haircut_bp\n"
DATED = b"security,price,haircut_bp,date\n"
LABELLED = b"security,price,haircut_bp,issuer,asset_class,rating\n"


def book_of(files):
    with tempfile.TemporaryDirectory() as folder:
        for name, contents in files.items():
            pathlib.Path(folder, name).write_bytes(contents)
        return PriceBook(folder, DAY)


def refusal_of(files):
    try:
        book_of(files)
    except PriceFileError as error:
        return str(error)
    return ""


def quote(rows):
    return book_of({"2027-01-07.csv": HEADER + rows}).quote("A")


def answers_of(files):
    """Returns what these files say of A, B and C."""
    book, answers = book_of(files), []
    for security in "ABC":
        try:
            answers.append((book.quote(security), book.labels(security)))
        except NoQuote as reason:
            answers.append(str(reason))
    return answers


def draw_feed(rng, columns):
    """Returns a file with these columns, as one of several programs might export it."""
    cells = {"security": "ABC", "price": [450, 1000], "haircut_bp": [450, 1000], "issuer": ["Acme", "Bolt", ""]}
    text, space = io.StringIO(), rng.choice(["", "", " ", "\xa0"])
    writer = csv.writer(
        text, quoting=rng.choice([csv.QUOTE_MINIMAL, csv.QUOTE_ALL]), lineterminator=rng.choice(["\n", "\r\n"]))
    writer.writerow(space + column + space for column in columns)
    for _ in range(rng.randint(0, 3)):
        writer.writerow(rng.choice(cells.get(column, ["", "price", "haircut_bp"])) for column in columns)
    return text.getvalue().encode(rng.choice(["utf-8", "utf-8-sig"]))


def calls_to_price(rows, positions):
    """Counts the calls that it takes to read these rows, and to ask about A for each position."""
    calls = itertools.count()
    sys.setprofile(lambda *_: next(calls))
    try:
        book = book_of({"2027-01-07.csv": HEADER + b"".join(rows)})
        for _ in range(positions):
            with contextlib.suppress(NoQuote):
                book.quote("A")
    finally:
        sys.setprofile(None)
    return next(calls)


class PricerTest(unittest.TestCase):
    def test_prices_are_exact_to_eight_places(self):
        for price, millionths in [
            (b"12", 12_0000_0000),
            (b"0.29", 2900_0000),
            (b"995.15999", 995_1599_9000),
            (b"0.009", 90_0000),
            (b"0.019999999", 199_9999),
            (b"-1", -1_0000_0000),
        ]:
            self.assertEqual(quote(b"A,%s,250\n" % price), (millionths, 250))

    def test_a_long_price_loses_only_its_later_places(self):
        rng = random.Random(0)
        for size in range(1, 20):
            units, places = rng.randrange(10**size), rng.randrange(10**8)
            self.assertEqual(quote(b"A,%d.%08d%s,250\n" % (units, places, b"9" * 30)), (units * 10**8 + places, 250))

    def test_every_file_of_the_day_is_read_and_no_other(self):
        book = book_of({
            "2027-01-07-bonds.csv": HEADER + b"A,1,10\n",
            "2027-01-07-shares.CSV": HEADER + b"B,2,20\n",
            "2027-01-07-shares.csv.bak": HEADER + b"B,3,30\n",
            "before-2027-01-07.csv": HEADER + b"A,6,60\nC,7,70\n",
            "2027-01-06-bonds.csv": HEADER + b"A,4,40\nC,5,50\n",
        })
        self.assertEqual([book.quote("A"), book.quote("B")], [(1_0000_0000, 10), (2_0000_0000, 20)])
        self.assertRaisesRegex(NoQuote, "isn't in the price files for 2027-01-07", book.quote, "C")

    def test_a_spreadsheet_export_is_read(self):
        export = b"\xef\xbb\xbfhaircut_bp,name, price ,security\r\n\r\n10,\"Acme, Inc.\", 1.50 ,A\r\n"
        self.assertEqual(book_of({"2027-01-07.csv": export}).quote("A"), (1_5000_0000, 10))

    def test_a_blank_line_hides_nothing_after_it(self):
        self.assertRaisesRegex(NoQuote, "disagree", quote, b"A,1,10\n\nA,2,10\n")

    def test_a_name_matches_exactly_apart_from_spaces_around_it(self):
        self.assertEqual(quote(b" A ,1,10\na,2,20\nAA,3,30\n"), (1_0000_0000, 10))
        self.assertRaisesRegex(NoQuote, "isn't in the price files", quote, b"a,2,20\nAA,3,30\n")

    def test_one_odd_quote_spoils_its_security_wherever_it_is(self):
        names = ["2027-01-07-%d.csv" % n for n in range(3)]
        for odd, reason in [(b"A,2,10\n", "disagree"), (b"A,1,11\n", "disagree"), (b"A,n/a,10\n", "isn't a number")]:
            for rows in set(itertools.permutations([odd, b"A,1,10\n", b"A,1,10\n"])):
                self.assertRaisesRegex(NoQuote, reason, quote, b"".join(rows))
                book = book_of({name: HEADER + row for name, row in zip(names, rows)})
                self.assertRaisesRegex(NoQuote, reason, book.quote, "A")

    def test_a_repeated_security_has_to_agree(self):
        self.assertEqual(quote(b"A,1.5,10\nA,1.50,10\n"), (1_5000_0000, 10))
        self.assertRaisesRegex(NoQuote, "disagree", quote, b"A,1,10\nA,2,10\n")
        self.assertRaisesRegex(NoQuote, "disagree", quote, b"A,1,10\nA,1,11\n")

    def test_prices_disagree_just_if_they_differ_within_eight_places(self):
        rng = random.Random(0)
        for sign, place, _ in itertools.product([b"", b"-"], range(1, 13), range(10)):
            digits = bytearray(rng.choice(b"0059") for _ in range(12))
            other = digits.copy()
            other[place - 1] = rng.choice(b"1234678")
            rows = b"A,%s1.%s,10\nA,%s1.%s,10\n" % (sign, digits, sign, other)
            if place <= 8:
                self.assertRaisesRegex(NoQuote, "disagree", quote, rows)
            else:
                self.assertEqual(quote(rows), quote(b"A,%s1.%s,10\n" % (sign, digits[:8])))

    def test_a_bad_number_spoils_only_its_security(self):
        for price in [b"", b"n/a", b"NaN", b"1e3", b"1_000", b"1/2", "\u0661".encode()]:
            self.assertRaisesRegex(NoQuote, "the price .* isn't a number", quote, b"A,%s,10\n" % price)
        self.assertRaisesRegex(NoQuote, "the haircut '2.5' isn't a whole number", quote, b"A,1,2.5\n")
        for haircut in [b"", b"5%", b"1e3", b"1_000", b"5/2"]:
            self.assertRaisesRegex(NoQuote, "the haircut .* isn't a whole number", quote, b"A,1,%s\n" % haircut)
        self.assertRaisesRegex(NoQuote, "too many digits", quote, b"A,%s,10\n" % (b"9" * 5000))
        self.assertEqual(quote(b"B,n/a,10\nA,1,10\n"), (1_0000_0000, 10))

    def test_only_a_blank_rating_is_a_label(self):
        book = book_of({
            "2027-01-07-a.csv": LABELLED + b'A,1,10, Acme ,"bond",BB\nB,1,10,, ,\n',
            "2027-01-07-b.csv": HEADER + b"C,1,10\n",
        })
        self.assertEqual(book.labels("A"), {"issuer": "Acme", "asset_class": "bond", "rating": "BB"})
        self.assertEqual([book.labels("B"), book.labels("C")], [{"rating": ""}, {}])

    def test_a_column_whose_name_differs_in_case_says_nothing(self):
        book = book_of({"2027-01-07.csv": b"security,price,haircut_bp,Issuer,Asset class,Rating\nA,1,10,Acme,bond,BB\n"})
        self.assertEqual((book.quote("A"), book.labels("A")), ((1_0000_0000, 10), {}))

    def test_labels_are_gathered_from_every_row(self):
        book = book_of({
            "2027-01-07-a.csv": b"issuer,security,price,haircut_bp\nAcme,A,1,10\n,A,1,10\n",
            "2027-01-07-b.csv": b"security,rating,price,haircut_bp\nA,BB,1,10\nA,BB,1,10\n",
            "2027-01-07-c.csv": HEADER + b"A,1,10\n",
        })
        self.assertEqual((book.quote("A"), book.labels("A")), ((1_0000_0000, 10), {"issuer": "Acme", "rating": "BB"}))

    def test_two_labels_of_one_kind_spoil_only_their_security(self):
        for other in [b"ACME,bond,BB", b"Acme,share,BB", b"Acme,bond,B", b"Acme,bond,"]:
            book = book_of({
                "2027-01-07-a.csv": LABELLED + b"A,1,10,Acme,bond,BB\n",
                "2027-01-07-b.csv": LABELLED + b"A,1,10,%s\nB,2,20,%s\n" % (other, other),
            })
            self.assertRaisesRegex(NoQuote, "disagree", book.quote, "A")
            self.assertEqual(book.quote("B"), (2_0000_0000, 20))

    def test_the_first_other_date_comes_before_any_other_reason(self):
        for bad in [b"A,2,10,\n", b"A,n/a,10,\n", b"A,1,2.5,\n", b"A,%s,10,\n" % (b"9" * 5000)]:
            book = book_of({
                "2027-01-07-c.csv": DATED + b"A,1,10,2027-01-01\n",
                "2027-01-07-b.csv": DATED + b"A,1,10,2027-01-07\nA,1,10,2027-01-05\nA,1,10,2027-01-04\n",
                "2027-01-07-a.csv": DATED + bad + b"B,2,20,2027-01-07\n",
            })
            self.assertRaisesRegex(NoQuote, "^the price files date it 2027-01-05$", book.quote, "A")
            self.assertEqual((book.quote("B"), book.labels("B")), ((2_0000_0000, 20), {}))

    def test_a_currency_or_a_date_under_another_name_is_ignored(self):
        book = book_of({"2027-01-07.csv": b"security,price,haircut_bp,Date,currency\nA,1,10,2026-12-01,JPY\n"})
        self.assertEqual(book.quote("A"), (1_0000_0000, 10))

    def test_a_damaged_file_is_refused(self):
        for contents, message in [
            (b"", "may have been cut off"),
            (b"\n", "needs one column named security"),
            (b"security,price,price,haircut_bp\n", "needs one column named price"),
            (b"issuer," + LABELLED, "more than one column named issuer"),
            (b" asset_class," + LABELLED, "more than one column named asset_class"),
            (b"rating," + LABELLED, "more than one column named rating"),
            (b"date ," + DATED, "more than one column named date"),
            (b'security,price,haircut_bp, "date"\n', "the header has a space before a quote"),
            (DATED + b'A,1,10, "2027-01-07"\n', "line 2 has a space before a quote"),
            (b'security,price,haircut_bp, "issuer"\n', "the header has a space before a quote"),
            (LABELLED + b'A,1,10, "Acme",bond,BB\n', "line 2 has a space before a quote"),
            (HEADER + b"A,1,250.00,10\n", "line 2 has a different number of cells"),
            (HEADER + b"A,1\n", "line 2 has a different number of cells"),
            (HEADER + b'A,1,"10\n', "line 2 has a cell that holds a line break"),
            (HEADER + b'\r"A\r",1,10\r', "line 3 has a cell that holds a line break"),
            (HEADER + b'A,1,"\n' + b"B,1,10\n" * 20_000, "line 2 has a cell that holds a line break"),
            (HEADER + b'A,1,"10"0\n', "',' expected after"),
            (HEADER + b"\xff,1,10\n", "isn't UTF-8"),
        ]:
            self.assertRaisesRegex(PriceFileError, message, book_of, {"2027-01-07.csv": contents})
            for sound in ["2027-01-07-a.csv", "2027-01-07-z.csv"]:
                files = {"2027-01-07-m.csv": contents, sound: HEADER + b"A,1,10\n"}
                self.assertRaisesRegex(PriceFileError, message, book_of, files)

    def test_a_file_that_is_cut_anywhere_gives_whole_lines_or_nothing(self):
        rows = [("security", "name", "price", "haircut_bp"), ("A", '"Acme, Inc."', "1000", "2000"),
                ("B", "Soci\xe9t\xe9", "12.25", '"1500"'), ("C", "", "99.5", "500")]
        quotes = [("A", (1000_0000_0000, 2000)), ("B", (12_2500_0000, 1500)), ("C", (99_5000_0000, 500))]

        missed = []
        for columns, end in itertools.product(itertools.permutations(range(4)), ["\n", "\r\n", "\r"]):
            lines = [(",".join(row[column] for column in columns) + end).encode() for row in rows]
            whole, line_ends = b"".join(lines), list(itertools.accumulate(map(len, lines)))
            for size in range(len(whole) + 1):
                files = {"2027-01-07-a.csv": HEADER, "2027-01-07-m.csv": whole[:size], "2027-01-07-z.csv": HEADER}
                if size in line_ends:
                    book = book_of(files)
                    for security, expected in quotes[:line_ends.index(size)]:
                        self.assertEqual(book.quote(security), expected)
                elif whole[:size] != lines[0].rstrip() + b"\r":  # A header and a CR are a sound file too.
                    if not re.search("2027-01-07-m.csv.* may have been cut off", refusal_of(files)):
                        missed.append(whole[:size])
        self.assertEqual(len(missed), 0, f"cuts such as {missed[-3:]}")

    def test_joined_feeds_are_read_as_they_would_be_apart_or_else_refused(self):
        rng = random.Random(0)

        def draw_columns():
            columns = ["security", "price", "haircut_bp", *rng.sample(["issuer", "name, in full"], rng.randint(0, 2))]
            return rng.sample(columns, len(columns))

        for _ in range(500):
            first = draw_columns()
            headers = [first] + [rng.choice([first, first, draw_columns()]) for _ in range(2)]
            feeds = [draw_feed(rng, columns) for columns in headers]
            joined = {"2027-01-07.csv": b"".join(feeds)}
            alike = len(list(itertools.takewhile(first.__eq__, headers)))
            with self.subTest(joined):
                if alike == len(feeds):
                    apart = {f"2027-01-07-{n}.csv": feed for n, feed in enumerate(feeds)}
                    self.assertEqual(answers_of(joined), answers_of(apart))
                else:
                    line = b"".join(feeds[:alike]).count(b"\n") + 1
                    self.assertIn(f"'2027-01-07.csv': it has a second header, on line {line},", refusal_of(joined))

    def test_a_row_is_a_header_only_if_it_has_all_three_names(self):
        book = book_of({"2027-01-07.csv": b"security,price,haircut_bp,a,b\nA,1,10,price,haircut_bp\nsecurity,2,20,price,\n"})
        self.assertEqual([book.quote("A"), book.quote("security")], [(1_0000_0000, 10), (2_0000_0000, 20)])

    def test_a_space_before_a_quoted_name_hides_no_disagreement(self):
        self.assertRaisesRegex(PriceFileError, "line 3 has a space before a quote", quote, b'A,10,5\n "A",1,5\n')

    def test_a_file_that_cannot_be_opened_is_not_passed_over(self):
        with tempfile.TemporaryDirectory() as folder:
            pathlib.Path(folder, "2027-01-07-bonds.csv").write_bytes(HEADER + b"A,1,10\n")
            pathlib.Path(folder, "2027-01-07-shares.csv").symlink_to("missing")
            self.assertRaisesRegex(PriceFileError, "2027-01-07-shares.csv", PriceBook, folder, DAY)

    def test_asking_again_gives_each_security_its_own_answer(self):
        book = book_of({"2027-01-07.csv": HEADER + b"A,1,10\nB,2,20\nC,3,30\nC,4,30\n"})
        for _ in range(2):
            self.assertEqual([book.quote("A"), book.quote("B")], [(1_0000_0000, 10), (2_0000_0000, 20)])
            self.assertRaisesRegex(NoQuote, "disagree", book.quote, "C")

    def test_the_work_grows_no_faster_than_the_rows_and_the_positions(self):
        for shape, rows_of in {
            "one quote, repeated": lambda size: [b"A,1,10\n"] * size,
            "one quote, in many spellings": lambda size: [b"A,1.%s,10\n" % (b"0" * (n + 1)) for n in range(size)],
            "quotes that disagree": lambda size: [b"A,%d,10\n" % n for n in range(size)],
            "a bad quote at the end": lambda size: [b"A,1,10\n"] * size + [b"A,n/a,10\n"],
            "other securities": lambda size: [b"B%d,1,10\n" % n for n in range(size)],
        }.items():
            with self.subTest(shape):
                self.assertLess(calls_to_price(rows_of(200), 200), 2.2 * calls_to_price(rows_of(100), 100))

    def test_another_day_never_stands_in(self):
        self.assertRaisesRegex(PriceFileError, "no price files for 2027-01-07", book_of, {"2027-01-06.csv": HEADER})


unittest.main()
