#!/usr/bin/env python3
"""Checks that the built program, $PROGRAM, reads all four kinds of file alike.

Stet reads three of them and Python the fourth, and a name has to mean the same to both.
"""
import itertools
import random
import sys
import unittest

from helpers import desk

# No cell may hold a line break, which notes.py tests.
SPACES = [chr(code) for code in range(sys.maxunicode + 1) if chr(code).isspace() and chr(code) not in "\r\n"]

# The spaces inside the securities' names are all that tells them apart.
FILES = {
    "schedule.csv": [
        ["asset_class", "rating", "min_bp", "max_bp"], ["bond", "A", "400", "1000"], ["share", "", "1500", "3000"]],
    "limits.csv": [["issuer", "limit"], ["Acme", "1000.00"], ["Bolt", "50.00"]],
    "pledge.csv": [
        ["security", "issuer", "asset_class", "rating", "quantity"],
        ["A 1", "Acme", "bond", "A", "3"], ["A\xa01", "Bolt", "share", "", "7"], ["A  1", "Acme", "bond", "A", "5"]],
    "prices/2027-01-07.csv": [
        ["security", "price", "haircut_bp"],
        ["A 1", "99.50", "500"], ["A\xa01", "12.25", "2000"], ["A  1", "10.00", "500"], ["A  1", "9.00", "500"]],
    "prices/2027-01-07-labels.csv": [
        ["security", "price", "haircut_bp", "issuer", "asset_class", "rating"],
        ["A 1", "99.50", "500", "Acme", "bond", "A"], ["A\xa01", "12.25", "2000", "", "share", ""]],
}


def run_program(spell):
    """Returns the exit code and the report, with each cell written as spell(path, row, column, cell)."""
    def line(path, row, cells):
        return ",".join(spell(path, row, column, cell) for column, cell in enumerate(cells)) + "\n"

    desk.write_files({path: "".join(line(path, row, cells) for row, cells in enumerate(rows))
                      for path, rows in FILES.items()})
    done = desk.run()
    return done.returncode, done.stdout


PLAIN = run_program(lambda path, row, column, cell: cell)


class Padding(unittest.TestCase):
    def test_two_positions_count_and_one_has_quotes_that_disagree(self):
        self.assertRegex(PLAIN[1], r"Rejected: 1 of 3 positions\n.*\nA  1 .* disagree")

    def test_spaces_around_cells_change_nothing(self):
        rng = random.Random(0)

        def pad(cell, space):
            cell = space * rng.randint(0, 2) + cell + space * rng.randint(0, 2)
            return f'"{cell}"' if rng.random() < 0.3 else cell

        changed = [space for space in SPACES if run_program(lambda path, row, column, cell: pad(cell, space)) != PLAIN]
        self.assertEqual(changed, [], f"{len(changed)} of {len(SPACES)} kinds of space")

    def test_a_space_outside_quotes_is_refused_in_any_cell(self):
        rng = random.Random(0)
        places = [(path, row, column)
                  for path, rows in FILES.items() for row, cells in enumerate(rows) for column in range(len(cells))]

        accepted = []
        for place, spelling in itertools.product(places, ['{0}"{1}"', '"{1}"{0}']):
            def spell(path, row, column, cell):
                return spelling.format(rng.choice(SPACES), cell) if (path, row, column) == place else cell

            if run_program(spell) != (2, ""):
                accepted.append(place)
        self.assertEqual(accepted, [], f"{len(accepted)} of {2 * len(places)} spellings")


unittest.main()
