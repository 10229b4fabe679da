#!/usr/bin/env python3
"""Gives the built program, $PROGRAM, 100,000 lines of one issuer, with every haircut and billions of units on each.

The plain model's search would take far too long here, so it only values what the program suggests.
"""
import random
import unittest
from decimal import Decimal

from helpers.plain_model import money, total, with_quantity
from helpers.positions import Position, write_inputs
from helpers.reports import run_part

rng = random.Random(0)
LINES = [Position(f"S{n}", "Acme", "bond", "A", rng.randint(10**9, 5 * 10**9),
                  Decimal(rng.randint(10**6, 10**9)).scaleb(-8), rng.randint(0, 10_000)) for n in range(100_000)]
BANDS, LIMITS = {("bond", "A"): (0, 10_000)}, {"Acme": 10**17}  # About 6.68e16 cents are eligible.
write_inputs(BANDS, LIMITS, LINES)


def eligible(pledge):
    return total(BANDS, LIMITS, pledge)[1]


def number(cell):
    return int(cell.replace(",", ""))


class LargePledge(unittest.TestCase):
    def check_returns(self, round_to):
        owed, step = 66 * 10**15, round_to or 1
        code, part, _ = run_part(owed, round_to)
        rows = [row.split() for row in part[5:-1]]
        self.assertEqual([row for row in rows if row[3] != row[2] and number(row[3]) % step], [])

        returned = {security: number(units) for security, _, _, units in rows}
        left = [each._replace(quantity=each.quantity - returned.get(each.security, 0)) for each in LINES]
        after = eligible(left)
        self.assertEqual((code, part[-1]), (0, f"Eligible after returns: {money(after)}"))
        self.assertGreaterEqual(after, owed)

        cheapest = min((at for at, each in enumerate(left) if each.quantity),
                       key=lambda at: left[at].price * (10_000 - left[at].haircut))
        self.assertLess(eligible(with_quantity(left, cheapest, max(left[cheapest].quantity - step, 0))), owed)

    def check_top_ups(self, round_to):
        owed, step = 67 * 10**15, round_to or 1
        code, part, _ = run_part(owed, round_to)
        self.assertEqual(code, 1)
        rows = [row.split() for row in part[5:]]
        self.assertEqual([row for row in rows if number(row[2]) % step], [])

        security, _, units = rows[-1]
        line = LINES[int(security[1:])]
        self.assertGreaterEqual(eligible(LINES + [line._replace(quantity=number(units))]), owed)
        self.assertLess(eligible(LINES + [line._replace(quantity=number(units) - step)]), owed)

    def test_returns(self):
        self.check_returns(round_to=None)

    def test_round_returns(self):
        self.check_returns(round_to=10**6)

    def test_top_ups(self):
        self.check_top_ups(round_to=None)

    def test_round_top_ups(self):
        self.check_top_ups(round_to=10**6)


unittest.main()
