"""A pledge's positions along with their prices, and how to draw them and write them out."""
from collections import namedtuple
from decimal import Decimal

from . import desk

# The security has a row in the price files for each of `rows`, which gives that row's other cells by column.
Position = namedtuple("Position", "security issuer asset_class rating quantity price haircut rows", defaults=[[{}]])
CATEGORIES = [(asset_class, rating) for asset_class in ["bond", "share"] for rating in ["A", "B", ""]]
OTHER_DATES = ["2027-01-06", "2027-01-08", "2026-01-07", "07/01/2027", "2027-1-7", "20270107", "2027-01-07T17:00",
               "today", "9" * 40, "9" * 41]


def draw_rows(rng, pledged, issuers):
    """Each row has some of the three labels, and maybe a date. Most bear the pledge out, and most agree with each other."""
    others = {"issuer": issuers[:3], "asset_class": ["bond", "share"], "rating": ["A", "B"]}

    def draw_cell(column, usual):
        if rng.random() < 0.93:
            return usual
        return rng.choice(others[column] + ["", usual.swapcase(), usual + "x", "L" * rng.randint(39, 42)])

    truth = {column: draw_cell(column, cell) for column, cell in pledged.items()}
    rows = [{column: draw_cell(column, cell) for column, cell in truth.items() if rng.random() < 0.4}
            for _ in range(rng.randint(1, 3))]
    for row in rows:
        if rng.random() < 0.4:
            row["date"] = rng.choice(OTHER_DATES if rng.random() < 0.2 else ["2027-01-07", " 2027-01-07 ", "", " "])
    return rows


def generate(rng, size):
    """Leaves one category and one issuer out of the desk's files, and favors the edges of bands."""
    bands = {category: sorted(rng.choice([0, 10_000, rng.randint(0, 10_000)]) for _ in range(2))
             for category in rng.sample(CATEGORIES, len(CATEGORIES) - 1)}
    issuers = [f"I{n}" for n in range(3 + size // 20)]
    most = rng.choice([30, 3000, 10**6])
    limits = {issuer: rng.randint(0, most * most // 10) for issuer in issuers[1:]}

    positions = []
    for n in range(size):
        if positions and rng.random() < 0.1:  # Another position in a security.
            positions.append(rng.choice(positions)._replace(quantity=rng.randint(1, most)))
            continue

        category = rng.choice(CATEGORIES)
        low, high = bands.get(category, (0, 0))
        haircut = rng.choice([low - 1, low, high, high + 1] + [rng.randint(low, high)] * 4)
        places = rng.randint(3, 12)
        price = Decimal(rng.randint(0, most * 10 ** (places - 3))).scaleb(-places)
        if rng.random() < 0.05:
            price = None
        issuer = rng.choice(issuers)
        rows = draw_rows(rng, {"issuer": issuer, "asset_class": category[0], "rating": category[1]}, issuers)
        positions.append(Position(f"S{n}", issuer, *category, rng.randint(1, most), price, haircut, rows))
    return bands, limits, positions


def write_inputs(bands, limits, positions):
    prices = {(): []}
    for each in positions:
        for row in each.rows if each.price is not None else []:
            prices.setdefault(tuple(row), []).append((each.security, f"{each.price:f}", each.haircut, *row.values()))
    desk.write_rows(schedule=[(*category, *band) for category, band in bands.items()],
                    limits=[(issuer, "%d.%02d" % divmod(cents, 100)) for issuer, cents in limits.items()],
                    pledge=[position[:5] for position in positions], prices=prices)
