"""The desk's pricing module: each security's price and haircut, from one day's price files.

A day's files are those in the folder that are named YYYY-MM-DD*.csv, such as 2027-01-07-bonds.csv.
Each has the columns security, price and haircut_bp, and may have date. It may also have issuer,
asset_class and rating, which are a security's labels. This module knows nothing of the schedule or the
pledge, and returns whatever the files hold.
"""
import csv
import io
import itertools
import os
import re
import stat
from fractions import Fraction

COLUMNS = ("security", "price", "haircut_bp")
LABELS = ("issuer", "asset_class", "rating")
OPTIONAL = (*LABELS, "date")
DECIMAL = re.compile(r"-?[0-9]+(\.[0-9]+)?")
WHOLE = re.compile(r"-?[0-9]+")
SPACE_THEN_QUOTE = re.compile(r'\s+"')

# A price counts to eight decimal places, so it's returned in millionths of a cent.
CENT = 10**6


class PriceFileError(Exception):
    """The day's files can't be used at all."""


class NoQuote(Exception):
    """One security can't be priced. The others still can."""


class PriceBook:
    def __init__(self, folder, day):
        self.day = day
        self.rows = {}
        self.said = {}  # Each (column, label) that any row gives a security.
        self.other_dates = {}  # The first date that a row gives a security, if it isn't this day.
        self.answers = {}  # A quote or a reason for each security that was asked about, since it may have many lots.
        for name in file_names(folder, day):
            try:
                for security, cells, date, labels in read_rows(os.path.join(folder, name)):
                    self.rows.setdefault(security, []).append(cells)
                    if date and date != day.isoformat():
                        self.other_dates.setdefault(security, date)
                    if labels:
                        self.said.setdefault(security, set()).update(labels)
            except OSError as error:
                raise PriceFileError("%r: %s" % (name, error.strerror)) from error
            except UnicodeDecodeError as error:
                raise PriceFileError("%r: it isn't UTF-8" % name) from error
            except csv.Error as error:
                raise PriceFileError("%r: %s" % (name, error)) from error

    def quote(self, security):
        """Returns (the price of one share or bond in millionths of a cent, the haircut in basis points)."""
        if security not in self.rows:
            raise NoQuote("it isn't in the price files for %s" % self.day)
        if security in self.other_dates:
            raise NoQuote("the price files date it %s" % shorten(self.other_dates[security]))
        if security not in self.answers:
            try:
                self.answers[security] = agreed_quote(self.rows[security], self.said.get(security, ()))
            except NoQuote as reason:
                self.answers[security] = str(reason)

        answer = self.answers[security]
        if isinstance(answer, str):
            raise NoQuote(answer)
        return answer

    def labels(self, security):
        """Returns what the files say of a security that has a quote, by column. A rating of "" is unrated."""
        return dict(self.said.get(security, ()))


def file_names(folder, day):
    try:
        names = os.listdir(folder)
    except OSError as error:
        raise PriceFileError("the folder can't be read: %s" % error.strerror) from error

    # A file that was passed over could hide a disagreement, so .CSV counts too.
    names = [name for name in names if name.startswith(day.isoformat()) and name.lower().endswith(".csv")]
    if not names:
        raise PriceFileError("there are no price files for %s" % day)
    return sorted(names)


def read_whole(path):
    """Reads a file just once, so the bytes that are checked are those that are used, even if it's growing."""
    # Opening a pipe waits for a writer, and reading a device may never end.
    if not stat.S_ISREG(os.stat(path).st_mode):
        raise csv.Error("it isn't an ordinary file")
    with open(path, "rb") as file:
        contents = file.read()
    # A CR ends a line by itself, except in a file where it's half of a CR LF.
    if not contents.endswith(b"\n" if b"\r\n" in contents else (b"\n", b"\r")):
        raise csv.Error("it doesn't end with a line end, so it may have been cut off")
    return contents


def read_rows(path):
    """Yields (security, (price, haircut), date, [(column, label)]) for each row of a file, all as text."""
    with io.TextIOWrapper(io.BytesIO(read_whole(path)), encoding="utf-8-sig", newline="") as file:
        lines = split_lines(file)
        header = read_header(lines)
        optional = [column for column in OPTIONAL if column in header]
        places = [header.index(column) for column in (*COLUMNS, *optional)]

        for number, line, row in lines:
            if not row:
                continue
            later_header = header_in(line)
            if later_header == header:
                continue
            if later_header:
                raise csv.Error("it has a second header, on line %d, that differs from the first" % number)
            # An unquoted 1,250.00 would otherwise be read as a price of 1.
            if len(row) != len(header):
                raise csv.Error("line %d has a different number of cells than the header" % number)
            # csv leaves such a cell's quote marks in it, so the row would be about another security.
            if '"' in line and any(SPACE_THEN_QUOTE.match(row[place]) for place in places):
                raise csv.Error("line %d has a space before a quote" % number)
            security, price, haircut, *others = [row[place].strip() for place in places]
            # A blank rating says that the security is unrated. Any other blank says nothing.
            said = {column: cell for column, cell in zip(optional, others) if cell or column == "rating"}
            date = said.pop("date", "")
            yield security, (price, haircut), date, said.items()


def split_lines(file):
    """Yields (number, text, cells) for each line. Two ditto marks mustn't make one cell of the rows between them."""
    lines, to_split = itertools.tee(file)
    # A quote that's still open on the last line needs a line to run on to.
    reader = csv.reader(itertools.chain(to_split, [""]), strict=True)
    for number, line in enumerate(lines, 1):
        try:
            cells = next(reader)
        finally:  # This is the first mistake, even if csv found another further on.
            if reader.line_num > number:
                raise csv.Error("line %d has a cell that holds a line break" % number)
        yield number, line, cells


def read_header(lines):
    _, _, cells = next(lines)
    header = [cell.strip() for cell in cells]
    for column in COLUMNS:
        if header.count(column) != 1:
            raise csv.Error("it needs one column named %s" % column)
    for column in OPTIONAL:
        if header.count(column) > 1:
            raise csv.Error("it has more than one column named %s" % column)
    # With its quote marks left in, an optional column would be passed over without a warning.
    if any(SPACE_THEN_QUOTE.match(cell) and cell.replace('"', "").strip() in OPTIONAL for cell in cells):
        raise csv.Error("the header has a space before a quote")
    return header


def header_in(line):
    """Returns the names of the columns if this line is a header, as where two feeds were joined."""
    if "haircut_bp" not in line:  # This saves splitting every line twice.
        return None
    # The second feed's byte-order mark has to go first, or a quote after it wouldn't open a cell.
    names = [cell.strip() for cell in next(csv.reader([line.replace("\ufeff", "")]))]
    return names if all(column in names for column in COLUMNS) else None


def agreed_quote(rows, said):
    quotes = set(parse_quote(cells) for cells in rows)
    if len(quotes) > 1 or len(said) > len(dict(said)):  # A dict keeps one label for each column.
        raise NoQuote("the price files disagree about it")
    return quotes.pop()


def parse_quote(cells):
    price, haircut = cells
    millionths = int(parse_number(price, DECIMAL, "the price %r isn't a number") * (100 * CENT))
    basis_points = int(parse_number(haircut, WHOLE, "the haircut %r isn't a whole number"))
    return millionths, basis_points


def parse_number(text, pattern, complaint):
    """Reads a number exactly. As a float, 0.29 would be 0.28999999 once its later digits were dropped."""
    if not pattern.fullmatch(text):
        raise NoQuote(complaint % shorten(text))
    try:
        return Fraction(text)
    except ValueError:  # Python refuses a number with thousands of digits.
        raise NoQuote("its price or haircut has too many digits") from None


def shorten(cell):
    """A reason is printed for every lot, so it shows only the start of a long cell."""
    return cell if len(cell) <= 40 else cell[:40] + "..."
