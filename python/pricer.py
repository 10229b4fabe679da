"""The desk's pricing module: each security's price and haircut, from one day's price files.

A day's files are those in the folder that are named YYYY-MM-DD*.csv, such as 2027-01-07-bonds.csv.
Each has the columns security, price and haircut_bp, and may have date. It may also have issuer,
asset_class and rating, which are a security's labels. This module knows nothing of the schedule or the
pledge, and returns whatever the files hold.
"""
import contextlib
import csv
import io
import itertools
import os
import re
import stat
from fractions import Fraction

COLUMNS = ("security", "price", "haircut_bp")
LABELS = ("issuer", "asset_class", "rating")
OPTIONAL = (*LABELS, "date")
DECIMAL = re.compile(r"-?[0-9]+(\.[0-9]+)?")
WHOLE = re.compile(r"-?[0-9]+")
SPACE_THEN_QUOTE = re.compile(r'\s+"')

# A price counts to eight decimal places, so it's returned in millionths of a cent.
CENT = 10**6


class PriceFileError(Exception):
    """The day's files can't be used at all."""


class BadFile(Exception):
    """Why one file can't be used. The message doesn't name it."""


class NoQuote(Exception):
    """One security can't be priced. The others still can."""


class PriceBook:
    def __init__(self, folder, day):
        self.day = day.isoformat()
        self.securities = {}
        for name in file_names(folder, self.day):
            with blamed_on(name):
                for security, written_quote, date, labels in read_rows(os.path.join(folder, name)):
                    if security not in self.securities:
                        self.securities[security] = Security()
                    self.securities[security].add(written_quote, date, labels, self.day)

    def quote(self, security):
        """Returns (the price of one share or bond in millionths of a cent, the haircut in basis points)."""
        if security not in self.securities:
            raise NoQuote("it isn't in the price files for %s" % self.day)
        return self.securities[security].quote()

    def labels(self, security):
        """Returns what the files say of a security that has a quote, by column. A rating of "" is unrated."""
        return dict(self.securities[security].labels)


class Security:
    """All that's known of one security."""

    __slots__ = ("first_quote", "later_quotes", "labels", "labels_differ", "agreed_quote", "why_unpriced")

    def __init__(self):
        # These are the rows' (price, haircut), as text. Most securities have only one row, and a list for each of
        # them would make a large feed take a third longer to read.
        self.first_quote = None
        self.later_quotes = ()
        self.labels = {}
        self.labels_differ = False
        self.agreed_quote = None
        self.why_unpriced = None

    def add(self, written_quote, date, labels, day):
        if not self.first_quote:
            self.first_quote = written_quote
        elif not self.later_quotes:
            self.later_quotes = [written_quote]
        else:
            self.later_quotes.append(written_quote)
        for column, label in labels:
            if self.labels.setdefault(column, label) != label:
                self.labels_differ = True
        if date and date != day and not self.why_unpriced:
            self.why_unpriced = "the price files date it %s" % shorten(date)

    def quote(self):
        # Parsing is slow, so it waits until a security is asked about, and isn't repeated for each position.
        if not self.agreed_quote and not self.why_unpriced:
            try:
                self.agreed_quote = self.compare_quotes()
            except NoQuote as reason:
                self.why_unpriced = str(reason)
        if self.why_unpriced:
            raise NoQuote(self.why_unpriced)
        return self.agreed_quote

    def compare_quotes(self):
        quotes = {parse_quote(price, haircut) for price, haircut in (self.first_quote, *self.later_quotes)}
        if len(quotes) > 1 or self.labels_differ:
            raise NoQuote("the price files disagree about it")
        return quotes.pop()


class Header:
    """A file's columns, and where those that are used are."""

    def __init__(self, cells):
        self.names = [cell.strip() for cell in cells]
        check_header(cells, self.names)
        self.used = [place for place, name in enumerate(self.names) if name in (*COLUMNS, *OPTIONAL)]
        self.security, self.price, self.haircut = map(self.names.index, COLUMNS)
        self.date = self.names.index("date") if "date" in self.names else None
        self.labels = [(column, self.names.index(column)) for column in LABELS if column in self.names]

    def row_from(self, cells):
        """Returns (security, (price, haircut), date, [(column, label)]), all as text. The date may be blank."""
        labels = []
        for column, place in self.labels:
            label = cells[place].strip()
            # A blank rating says that the security is unrated. Any other blank says nothing.
            if label or column == "rating":
                labels.append((column, label))
        date = "" if self.date is None else cells[self.date].strip()
        return cells[self.security].strip(), (cells[self.price].strip(), cells[self.haircut].strip()), date, labels


def file_names(folder, day):
    try:
        names = os.listdir(folder)
    except OSError as error:
        raise PriceFileError("the folder can't be read: %s" % error.strerror) from error

    # A file that was passed over could hide a disagreement, so .CSV counts too.
    names = [name for name in names if name.startswith(day) and name.lower().endswith(".csv")]
    if not names:
        raise PriceFileError("there are no price files for %s" % day)
    return sorted(names)


@contextlib.contextmanager
def blamed_on(name):
    """Turns whatever goes wrong in reading a file into a PriceFileError that names it."""
    try:
        yield
    except OSError as error:
        raise PriceFileError("%r: %s" % (name, error.strerror)) from error
    except UnicodeDecodeError as error:
        raise PriceFileError("%r: it isn't UTF-8" % name) from error
    except (BadFile, csv.Error) as error:
        raise PriceFileError("%r: %s" % (name, error)) from error


def read_rows(path):
    with io.TextIOWrapper(io.BytesIO(read_whole(path)), encoding="utf-8-sig", newline="") as file:
        lines = split_lines(file)
        _, _, first_cells = next(lines)
        header = Header(first_cells)
        for number, line, cells in lines:
            if cells and not repeats_header(number, line, header):
                check_row(number, line, cells, header)
                yield header.row_from(cells)


def read_whole(path):
    """Reads a file just once, so the bytes that are checked are those that are used, even if it's growing."""
    # Opening a pipe waits for a writer, and reading a device may never end.
    if not stat.S_ISREG(os.stat(path).st_mode):
        raise BadFile("it isn't an ordinary file")
    with open(path, "rb") as file:
        contents = file.read()
    # A CR ends a line by itself, except in a file where it's half of a CR LF.
    if not contents.endswith(b"\n" if b"\r\n" in contents else (b"\n", b"\r")):
        raise BadFile("it doesn't end with a line end, so it may have been cut off")
    return contents


def split_lines(file):
    """Yields (number, text, cells) for each line. Two ditto marks mustn't make one cell of the rows between them."""
    lines, to_split = itertools.tee(file)
    # A quote that's still open on the last line needs a line to run on to.
    reader = csv.reader(itertools.chain(to_split, [""]), strict=True)
    for number, line in enumerate(lines, 1):
        try:
            cells = next(reader)
        finally:  # This is the first mistake, even if csv found another further on.
            if reader.line_num > number:
                raise BadFile("line %d has a cell that holds a line break" % number)
        yield number, line, cells


def check_header(cells, names):
    for column in COLUMNS:
        if names.count(column) != 1:
            raise BadFile("it needs one column named %s" % column)
    for column in OPTIONAL:
        if names.count(column) > 1:
            raise BadFile("it has more than one column named %s" % column)
    # With its quote marks left in, an optional column would be passed over without a warning.
    if any(SPACE_THEN_QUOTE.match(cell) and cell.replace('"', "").strip() in OPTIONAL for cell in cells):
        raise BadFile("the header has a space before a quote")


def repeats_header(number, line, header):
    """Whether this line is the header again, as where two feeds were joined. A different one is refused."""
    if "haircut_bp" not in line:  # This is only for speed. It saves splitting every line twice.
        return False
    # The second feed's byte-order mark has to go first, or a quote after it wouldn't open a cell.
    names = [cell.strip() for cell in next(csv.reader([line.replace("\ufeff", "")]))]
    if not all(column in names for column in COLUMNS):
        return False
    if names != header.names:
        raise BadFile("it has a second header, on line %d, that differs from the first" % number)
    return True


def check_row(number, line, cells, header):
    # An unquoted 1,250.00 would otherwise be read as a price of 1.
    if len(cells) != len(header.names):
        raise BadFile("line %d has a different number of cells than the header" % number)
    if '"' not in line:  # This is only for speed. Most lines have no quote, so their cells needn't be searched.
        return
    # csv leaves such a cell's quote marks in it, so the row would be about another security.
    for place in header.used:
        if SPACE_THEN_QUOTE.match(cells[place]):
            raise BadFile("line %d has a space before a quote" % number)


def parse_quote(price, haircut):
    millionths = int(parse_number(price, DECIMAL, "the price %r isn't a number") * (100 * CENT))
    basis_points = int(parse_number(haircut, WHOLE, "the haircut %r isn't a whole number"))
    return millionths, basis_points


def parse_number(text, pattern, complaint):
    """Reads a number exactly. As a float, 0.29 would be 0.28999999 once its later digits were dropped."""
    if not pattern.fullmatch(text):
        raise NoQuote(complaint % shorten(text))
    try:
        return Fraction(text)
    except ValueError:  # Python refuses a number with thousands of digits.
        raise NoQuote("its price or haircut has too many digits") from None


def shorten(cell):
    """A reason is printed for every position, so it shows only the start of a long cell."""
    return cell if len(cell) <= 40 else cell[:40] + "..."
