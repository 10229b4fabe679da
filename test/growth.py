#!/usr/bin/env python3
"""Runs the built program, $PROGRAM, on large inputs of awkward shapes.

Neither the time that it takes nor the size of its report may grow with the square of the input.
"""
import unittest
from collections import namedtuple

from helpers import desk

Position = namedtuple("Position", "security issuer asset_class rating quantity", defaults=["A", "Acme", "share", "", 1])
Quote = namedtuple("Quote", "security price haircut issuer asset_class rating", defaults=["A", 2, 0, "", "", ""])


def report_on(positions, quotes, issuers=("Acme",)):
    desk.write_rows(schedule=[("share", "", 0, 0)], limits=[(issuer, 10**9) for issuer in issuers], pledge=positions,
                    prices={("issuer", "asset_class", "rating"): quotes})
    return desk.report(timeout=60)


class Growth(unittest.TestCase):
    def test_many_positions_in_a_security_that_is_quoted_many_times(self):
        report = report_on([Position()] * 20_000, [Quote()] * 20_000)
        self.assertRegex(report, r"Total +40,000.00 +0.00 +0.00 +40,000.00\n")

    def test_one_long_name_among_many_rejections(self):
        report = report_on([Position("X" * 10_000)] + [Position("B")] * 2000, [])
        self.assertLess(len(report), 200_000)

    def test_a_longer_cell_adds_no_more_than_its_own_length_to_the_report(self):
        names = [f"I{n}" for n in range(500)]
        counted = [Position(name, name) for name in names]
        quotes = [Quote(name) for name in names]
        rejected = [Position("B")] * 500

        for place, report_with in {
            "security": lambda text: report_on([Position(security=text)] + rejected, []),
            "rejected issuer": lambda text: report_on([Position(issuer=text)] + rejected, []),
            "asset class": lambda text: report_on([Position(asset_class=text)] + rejected, []),
            "rating": lambda text: report_on([Position(rating=text)] + rejected, []),
            "counted issuer": lambda text: report_on(
                [Position(issuer=text)] + counted, [Quote()] + quotes, [text] + names),
            "price": lambda text: report_on(rejected, [Quote("B", price=text)]),
            "haircut": lambda text: report_on(rejected, [Quote("B", haircut=text)]),
            "quoted issuer": lambda text: report_on(rejected, [Quote("B", issuer=text)]),
            "quoted asset class": lambda text: report_on(rejected, [Quote("B", asset_class=text)]),
            "quoted rating": lambda text: report_on(rejected, [Quote("B", rating=text)]),
        }.items():
            with self.subTest(place):
                self.assertLessEqual(len(report_with("X" * 2000)) - len(report_with("X" * 1000)), 1000)


unittest.main()
