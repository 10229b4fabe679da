#!/usr/bin/env python3
"""Runs the built program, $PROGRAM, on pairs of random pledges, and compares the two reports.

Nothing here says how to value a pledge, so it can catch a rule that the program and the model share.
"""
import random
import unittest
from decimal import Decimal

from helpers.positions import Position
from helpers.reports import run_program

PLACES = 10
BANDS = {("bond", "A"): (0, 10_000)}
rng = random.Random(0)


def draw_price():
    """Returns at least a cent, since a price under that is rejected."""
    return Decimal("0.01") + Decimal(rng.randint(0, 10 ** rng.randint(0, PLACES + 2))).scaleb(-PLACES)


def draw_position(security, issuer):
    haircut = rng.choice([0, 500, 10_000, rng.randint(0, 10_000)])
    return Position(security, issuer, "bond", "A", rng.randint(1, 10 ** rng.randint(0, 4)), draw_price(), haircut)


# Each issuer is a case of its own. About two in three are over their limit.
PLEDGE, LIMITS = [], {}
for name in (f"I{n}" for n in range(3000)):
    own = [draw_position(f"{name}-{n}", name) for n in range(rng.randint(1, 5))]
    PLEDGE += own
    LIMITS[name] = rng.randint(0, int(sum(each.price * each.quantity for each in own) * 150))


def amounts(pledge, limits=LIMITS):
    rows, rejected = run_program(BANDS, limits, pledge)
    assert not rejected, rejected
    return rows


def eligible(pledge, limits=LIMITS):
    rows = amounts(pledge, limits)
    return {issuer: rows[issuer][-1] for issuer in limits}


def with_some_changed(change):
    return [change(each) if rng.random() < 0.4 else each for each in PLEDGE]


class ComparePledges(unittest.TestCase):
    def assert_worth_as_much(self, pledge, limits=LIMITS, scale=1):
        before, after = eligible(PLEDGE), eligible(pledge, limits)
        lower = [issuer for issuer in before if after[issuer] < before[issuer] * scale]
        self.assertEqual(len(lower), 0, f"issuers such as {lower[:3]}")

    def assert_same_amounts(self, pledge, other):
        before, after = amounts(pledge), amounts(other)
        changed = [issuer for issuer in LIMITS if after[issuer] != before[issuer]]
        self.assertEqual(len(changed), 0, f"issuers such as {changed[:3]}")

    def test_no_rounding_favors_the_pledger(self):
        # At this scale every price is in whole cents, so no price or market value is rounded.
        scale = 10 ** (PLACES - 2)
        pledge = [each._replace(price=each.price * scale) for each in PLEDGE]
        self.assert_worth_as_much(pledge, {issuer: limit * scale for issuer, limit in LIMITS.items()}, scale)

    def test_a_share_split_changes_no_amount(self):
        # A 100-for-1 split, of shares whose prices still fit in eight places afterward.
        after = [each._replace(price=round(each.price, 8), quantity=each.quantity * 100) for each in PLEDGE]
        before = [each._replace(price=each.price * 100, quantity=each.quantity // 100) for each in after]
        self.assert_same_amounts(before, after)

    def test_another_position_never_gets_less(self):
        self.assert_worth_as_much(PLEDGE + [draw_position(f"{issuer}-new", issuer) for issuer in LIMITS])

    def test_a_larger_quantity_never_gets_less(self):
        self.assert_worth_as_much(
            with_some_changed(lambda each: each._replace(quantity=each.quantity + rng.randint(1, each.quantity))))

    def test_a_higher_price_never_gets_less(self):
        self.assert_worth_as_much(with_some_changed(lambda each: each._replace(price=each.price + draw_price())))

    def test_the_order_changes_no_amount(self):
        self.assert_same_amounts(PLEDGE, rng.sample(PLEDGE, len(PLEDGE)))


unittest.main()
