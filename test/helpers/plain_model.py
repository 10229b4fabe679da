"""A slow, plain model of the rules, which shares nothing with the program.

For returns and top-ups, it values the whole pledge afresh for every quantity that it tries.
"""
import math
from bisect import bisect_left
from collections import OrderedDict
from decimal import ROUND_DOWN, Decimal
from fractions import Fraction

from . import desk

MOST = 2**63 - 1


def reason_to_reject(position, band, limits):
    if not band:
        kind = f"{position.asset_class} rated {position.rating}" if position.rating else f"unrated {position.asset_class}"
        return f"the schedule has no band for {kind}"
    if position.price is None:
        return "not priced: it isn't in the price files for 2027-01-07"
    for row in sorted(position.rows, key=desk.price_file):
        date = row.get("date", "").strip()
        if date not in ["", "2027-01-07"]:
            return "not priced: the price files date it " + date[:40] + "..." * (len(date) > 40)

    said = {column: {row[column] for row in position.rows if column in row and (row[column] or column == "rating")}
            for column in ["issuer", "asset_class", "rating"]}
    if any(len(cells) > 1 for cells in said.values()):
        return "not priced: the price files disagree about it"
    for column, cells in said.items():
        for cell in cells - {getattr(position, column)}:
            shown = cell[:40] + "..." * (len(cell) > 40)
            return "the price files give " + (f"its {column.replace('_', ' ')} as {shown}" if cell else "it no rating")

    if not band[0] <= position.haircut <= band[1]:
        return f"its haircut of {position.haircut} bp is outside the band of {band[0]} to {band[1]} bp"
    if position.issuer not in limits:
        return "its issuer has no concentration limit"
    if position.price < Decimal("0.01"):
        return "its price is less than a cent"
    return None


def model(bands, limits, positions):
    """Returns each issuer's amounts in cents, and the cells of each rejection, both in the report's order."""
    counted, rejected = {position.issuer: [] for position in positions}, []
    for position in positions:
        reason = reason_to_reject(position, bands.get((position.asset_class, position.rating)), limits)
        if reason:
            rejected.append([position.security, position.issuer, f"{position.quantity:,}", reason])
        else:
            price = Fraction(position.price.quantize(Decimal("0.00000001"), ROUND_DOWN))
            counted[position.issuer].append((math.floor(price * 100 * position.quantity), position.haircut))

    amounts = OrderedDict()
    for issuer, holdings in counted.items():
        if not holdings:
            continue
        market_value = sum(value for value, _ in holdings)
        excess = max(market_value - limits[issuer], 0)
        remainders, unmet = [], excess
        for value, haircut in sorted(holdings, key=lambda holding: -holding[1]):
            set_aside = min(value, unmet)
            unmet -= set_aside
            remainders.append((value - set_aside, haircut))
        eligible = math.floor(sum(value * (1 - Fraction(haircut, 10_000)) for value, haircut in remainders))
        amounts[issuer] = [limits[issuer], market_value, excess, market_value - excess - eligible, eligible]
    amounts["Total"] = [sum(row[column] for row in amounts.values()) for column in range(1, 5)]
    return amounts, rejected


def money(cents):
    return f"{cents // 100:,}.{cents % 100:02}"


def total(bands, limits, positions):
    """Returns the market value and the eligible value."""
    market_value, _, _, eligible = model(bands, limits, positions)[0]["Total"]
    return market_value, eligible


def with_quantity(positions, at, quantity):
    return positions[:at] + [positions[at]._replace(quantity=quantity)] + positions[at + 1:]


def covers(bands, limits, pledge, owed):
    return total(bands, limits, pledge)[1] >= owed


def model_returns(bands, limits, counted, owed, step):
    """Each position, highest haircut first, goes back whole if that leaves cover, or else by the most steps that do."""
    left, rows = sorted(counted, key=lambda each: -each.haircut), []
    for at, each in enumerate(list(left)):
        def can_return(units):
            return covers(bands, limits, with_quantity(left, at, each.quantity - units), owed)

        if can_return(each.quantity):
            returned = each.quantity
        else:
            multiples = range(0, each.quantity, step)[::-1]
            returned = multiples[bisect_left(multiples, True, key=can_return)]
        left = with_quantity(left, at, each.quantity - returned)
        if returned:
            rows.append(f"{each.security} {each.issuer} {each.quantity:,} {returned:,}")

    if not rows:
        return ["Nothing can be returned."]
    return ["All of these can be returned:", "Security Issuer Pledged Return", *rows,
            f"Eligible after returns: {money(total(bands, limits, left)[1])}"]


def model_top_ups(bands, limits, counted, owed, step):
    """Each security's is the fewest steps that cover as a new position, unless that's too large to count."""
    rows, multiples = [], range(step, MOST + 1, step)
    for each in {each.security: each for each in counted}.values():
        def topped_up(units):
            return counted + [each._replace(quantity=units)]

        first = bisect_left(multiples, True, key=lambda units: covers(bands, limits, topped_up(units), owed))
        if first < len(multiples) and total(bands, limits, topped_up(multiples[first]))[0] <= MOST:
            rows.append(f"{each.security} {each.issuer} {multiples[first]:,}")

    if not rows:
        return ["No pledged security would cover it alone."]
    return ["Any one of these would cover it:", "Security Issuer Add", *rows]


def model_part(bands, limits, positions, owed, step=1):
    """Returns the exit code, and the lines that --owed adds, with single spaces."""
    counted = [each for each in positions
               if not reason_to_reject(each, bands.get((each.asset_class, each.rating)), limits)]
    surplus = total(bands, limits, positions)[1] - owed
    if surplus >= 0:
        return 0, [f"Owed: {money(owed)}", f"Surplus: {money(surplus)}", "",
                   *model_returns(bands, limits, counted, owed, step)]
    return 1, [f"Owed: {money(owed)}", f"Shortfall: {money(-surplus)}", "",
               *model_top_ups(bands, limits, counted, owed, step)]
