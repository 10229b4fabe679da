#!/usr/bin/env python3
"""Compares the built program, $PROGRAM, with a plain model of the spec, on random pledges.

The last pledge is a large one. To try another size, give its number of positions as an argument.
"""
import math
import random
import re
import sys
from collections import OrderedDict, namedtuple
from decimal import ROUND_DOWN, Decimal
from fractions import Fraction

from helpers import desk

# The security has a row in the price files for each of `rows`, which gives that row's other cells by column.
Position = namedtuple("Position", "security issuer asset_class rating quantity price haircut rows", defaults=[[{}]])
CATEGORIES = [(asset_class, rating) for asset_class in ["bond", "share"] for rating in ["A", "B", ""]]
OTHER_DATES = ["2027-01-06", "2027-01-08", "2026-01-07", "07/01/2027", "2027-1-7", "20270107", "2027-01-07T17:00",
               "today", "9" * 40, "9" * 41]


def draw_rows(rng, pledged, issuers):
    """Each row has some of the three labels, and maybe a date. Most bear the pledge out, and most agree with each other."""
    others = {"issuer": issuers[:3], "asset_class": ["bond", "share"], "rating": ["A", "B"]}

    def draw_cell(column, usual):
        if rng.random() < 0.93:
            return usual
        return rng.choice(others[column] + ["", usual.swapcase(), usual + "x", "L" * rng.randint(39, 42)])

    truth = {column: draw_cell(column, cell) for column, cell in pledged.items()}
    rows = [{column: draw_cell(column, cell) for column, cell in truth.items() if rng.random() < 0.4}
            for _ in range(rng.randint(1, 3))]
    for row in rows:
        if rng.random() < 0.4:
            row["date"] = rng.choice(OTHER_DATES if rng.random() < 0.2 else ["2027-01-07", " 2027-01-07 ", "", " "])
    return rows


def generate(rng, size):
    """Leaves one category and one issuer out of the desk's files, and favors the edges of bands."""
    bands = {category: sorted(rng.choice([0, 10_000, rng.randint(0, 10_000)]) for _ in range(2))
             for category in rng.sample(CATEGORIES, len(CATEGORIES) - 1)}
    issuers = [f"I{n}" for n in range(3 + size // 20)]
    most = rng.choice([30, 3000, 10**6])
    limits = {issuer: rng.randint(0, most * most // 10) for issuer in issuers[1:]}

    positions = []
    for n in range(size):
        if positions and rng.random() < 0.1:  # Another lot of a security.
            positions.append(rng.choice(positions)._replace(quantity=rng.randint(1, most)))
            continue

        category = rng.choice(CATEGORIES)
        low, high = bands.get(category, (0, 0))
        haircut = rng.choice([low - 1, low, high, high + 1] + [rng.randint(low, high)] * 4)
        places = rng.randint(3, 12)
        price = Decimal(rng.randint(0, most * 10 ** (places - 3))).scaleb(-places)
        if rng.random() < 0.05:
            price = None
        issuer = rng.choice(issuers)
        rows = draw_rows(rng, {"issuer": issuer, "asset_class": category[0], "rating": category[1]}, issuers)
        positions.append(Position(f"S{n}", issuer, *category, rng.randint(1, most), price, haircut, rows))
    return bands, limits, positions


def reason_to_reject(position, band, limits):
    if not band:
        kind = f"{position.asset_class} rated {position.rating}" if position.rating else f"unrated {position.asset_class}"
        return f"the schedule has no band for {kind}"
    if position.price is None:
        return "not priced: it isn't in the price files for 2027-01-07"
    for row in sorted(position.rows, key=desk.price_file):
        date = row.get("date", "").strip()
        if date not in ["", "2027-01-07"]:
            return "not priced: the price files date it " + date[:40] + "..." * (len(date) > 40)

    said = {column: {row[column] for row in position.rows if column in row and (row[column] or column == "rating")}
            for column in ["issuer", "asset_class", "rating"]}
    if any(len(cells) > 1 for cells in said.values()):
        return "not priced: the price files disagree about it"
    for column, cells in said.items():
        for cell in cells - {getattr(position, column)}:
            shown = cell[:40] + "..." * (len(cell) > 40)
            return "the price files give " + (f"its {column.replace('_', ' ')} as {shown}" if cell else "it no rating")

    if not band[0] <= position.haircut <= band[1]:
        return f"its haircut of {position.haircut} bp is outside the band of {band[0]} to {band[1]} bp"
    if position.issuer not in limits:
        return "its issuer has no concentration limit"
    if position.price < Decimal("0.01"):
        return "its price is less than a cent"
    return None


def model(bands, limits, positions):
    """Returns each issuer's amounts in cents, and the cells of each rejection, both in the report's order."""
    counted, rejected = {position.issuer: [] for position in positions}, []
    for position in positions:
        reason = reason_to_reject(position, bands.get((position.asset_class, position.rating)), limits)
        if reason:
            rejected.append([position.security, position.issuer, f"{position.quantity:,}", reason])
        else:
            price = Fraction(position.price.quantize(Decimal("0.00000001"), ROUND_DOWN))
            counted[position.issuer].append((math.floor(price * 100 * position.quantity), position.haircut))

    amounts = OrderedDict()
    for issuer, holdings in counted.items():
        if not holdings:
            continue
        market_value = sum(value for value, _ in holdings)
        excess = max(market_value - limits[issuer], 0)
        remainders, unmet = [], excess
        for value, haircut in sorted(holdings, key=lambda holding: -holding[1]):
            set_aside = min(value, unmet)
            unmet -= set_aside
            remainders.append((value - set_aside, haircut))
        eligible = math.floor(sum(value * (1 - Fraction(haircut, 10_000)) for value, haircut in remainders))
        amounts[issuer] = [limits[issuer], market_value, excess, market_value - excess - eligible, eligible]
    amounts["Total"] = [sum(row[column] for row in amounts.values()) for column in range(1, 5)]
    return amounts, rejected


def write_inputs(bands, limits, positions):
    prices = {(): []}
    for each in positions:
        for row in each.rows if each.price is not None else []:
            prices.setdefault(tuple(row), []).append((each.security, f"{each.price:f}", each.haircut, *row.values()))
    desk.write_rows(schedule=[(*category, *band) for category, band in bands.items()],
                    limits=[(issuer, "%d.%02d" % divmod(cents, 100)) for issuer, cents in limits.items()],
                    pledge=[position[:5] for position in positions], prices=prices)


def run_program(bands, limits, positions):
    """Returns what `model` does, as read from the program's report."""
    write_inputs(bands, limits, positions)
    _, issuers, rejections = desk.report().split("\n\n")
    rows = [line.split() for line in issuers.splitlines()[1:]]
    amounts = OrderedDict((name, [int(re.sub("[,.]", "", cell)) for cell in cells]) for name, *cells in rows)
    return amounts, [line.split(maxsplit=3) for line in rejections.splitlines()[2:]]


if __name__ == "__main__":
    large = int(sys.argv[1]) if len(sys.argv) > 1 else 100_000
    for seed, size in enumerate([*range(100), large]):
        inputs = generate(random.Random(seed), size)
        if run_program(*inputs) != model(*inputs):
            sys.exit(f"the program and the model differ on seed {seed}, with {size} positions")
