#!/usr/bin/env python3
"""Runs the built program, $PROGRAM, on large inputs of awkward shapes.

Neither the time that it takes nor the size of its report may grow with the square of the input.
"""
import os
import subprocess
import unittest

from model import write_csv

SIZE = 20_000


def report_on(lots, quotes):
    """Values one share for each (security, issuer) in lots, by quotes of (security, price)."""
    os.makedirs("prices", exist_ok=True)
    write_csv("schedule.csv", "asset_class,rating,min_bp,max_bp", [("share", "", 0, 0)])
    write_csv("limits.csv", "issuer,limit", [("Acme", 10**9)])
    write_csv("pledge.csv", "security,issuer,asset_class,rating,quantity", ((*lot, "share", "", 1) for lot in lots))
    write_csv("prices/2027-01-07.csv", "security,price,haircut_bp", ((*quote, 0) for quote in quotes))

    arguments = "--date 2027-01-07 --prices prices --schedule schedule.csv --limits limits.csv pledge.csv"
    return subprocess.check_output([os.environ["PROGRAM"], *arguments.split()], text=True, timeout=60)


class Growth(unittest.TestCase):
    def test_many_lots_of_a_security_that_is_quoted_many_times(self):
        report = report_on([("A", "Acme")] * SIZE, [("A", 2)] * SIZE)
        self.assertRegex(report, r"Total +40,000.00 +0.00 +0.00 +40,000.00\n")

    def test_one_long_name_among_many_rejections(self):
        report = report_on([("X" * 10_000, "Acme")] + [("B", "Acme")] * 2000, [])
        self.assertLess(len(report), 200_000)


unittest.main()
