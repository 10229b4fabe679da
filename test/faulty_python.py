#!/usr/bin/env python3
"""Checks what's kept when the Python code misbehaves, in a copy of the built program, $PROGRAM.

Stet's own tests can't do this, since a fake isn't allowed to break a guarded claim.
"""
import os
import pathlib
import shutil
import unittest

from helpers import desk

SAMPLE = pathlib.Path(__file__).resolve().parent.parent / "testdata"

shutil.copy(os.environ["PROGRAM"], "main")
shutil.copytree(os.environ["PROGRAM"] + ".foreign", "main.foreign", symlinks=True)
shutil.copytree(SAMPLE, "desk")
[GLUE] = pathlib.Path("main.foreign").glob("*/glue/src/pricing.py")
SOURCE = GLUE.read_text()
shutil.rmtree(GLUE.parent / "__pycache__")


def run_with_answer(expression):
    """Values the sample pledge, with this in place of every quote."""
    GLUE.write_text(f"{SOURCE}\nimport os, socket\nPriceBook.quote = lambda self, security, band: {expression}\n")
    return desk.run(folder="desk", program="./main", timeout=60)


class FaultyPython(unittest.TestCase):
    def assert_stopped(self, expression, message):
        with self.subTest(expression):
            done = run_with_answer(expression)
            self.assertEqual((done.returncode, done.stdout), (101, ""))
            self.assertIn(message, done.stderr)

    def test_a_haircut_that_is_marked_wrongly_stops_the_run(self):
        for answer in [
            "Quote.in_band(10**8, band.low - 1, Labels())",
            "Quote.in_band(10**8, band.high + 1, Labels())",
            "Quote.out_of_band(band.low, Labels())",
            "Quote.out_of_band(band.high, Labels())",
        ]:
            self.assert_stopped(answer, "Ensures at src/pricing.stet")

    def test_it_can_read_the_prices(self):
        done = run_with_answer("Quote.unpriced(open('desk/prices/2027-01-07-bonds.csv').readline())")
        self.assertIn("not priced: security,price,haircut_bp", done.stdout)

    def test_it_cannot_read_elsewhere_write_or_use_the_network(self):
        for attempt in [
            "open('desk/pledge.csv')",
            "open('desk/prices/2027-01-07-bonds.csv', 'a')",
            "open('desk/prices/new.csv', 'w')",
            "os.remove('desk/prices/2027-01-07-bonds.csv')",
            "socket.socket().connect(('127.0.0.1', 9))",
            "socket.socket(type=socket.SOCK_DGRAM).sendto(b'x', ('127.0.0.1', 9))",
        ]:
            self.assert_stopped(f"Quote.unpriced(str({attempt}))", "PermissionError")


unittest.main()
