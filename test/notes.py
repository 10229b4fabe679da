#!/usr/bin/env python3
"""Adds a column of drawn notes to each kind of file, and runs the built program, $PROGRAM.

Every line is one row. So notes change nothing, unless one runs past the end of its line, and then the
file is refused by its name and that line.
"""
import os
import random
import unittest

from helpers import desk

# Every row matters to the report.
FILES = {
    "schedule.csv": [
        "asset_class,rating,min_bp,max_bp", "bond,A,400,1000", "bond,B,400,1000", "share,,1500,3000"],
    "limits.csv": ["issuer,limit", "Acme,1000.00", "Bolt,50.00", "Cobalt,70.00"],
    "pledge.csv": [
        "security,issuer,asset_class,rating,quantity",
        "A,Acme,bond,A,3", "A,Acme,bond,A,3", "B,Bolt,bond,B,7", "C,Cobalt,share,,5", "D,Acme,bond,A,1"],
    "prices/2027-01-07.csv": [
        "security,price,haircut_bp", "A,99.50,500", "B,12.25,600", "C,10.00,2000", "D,9.00,500", "D,8.00,500"],
}

ON_ONE_LINE = ["", "close", '""', '"close, firm"', '"12"" pipe"', '""""', "a\u2028b", "a\x0bb\x0c\x85", r"a\nb"]
PAST_THEIR_LINE = ['"', '"', '"', '"see below', '"a\nb"', '"a\rb"', '"a\r\nb"', '"\n"', '"a\r"', '"""\n"""']


def run_program(changed):
    desk.write_files({path: changed.get(path, "\n".join(lines) + "\n") for path, lines in FILES.items()})
    return desk.run()


def with_notes(rng, lines, notes):
    """Returns the file's text, and the line on which each row begins."""
    column, end = rng.randint(0, lines[0].count(",") + 1), rng.choice(["\n", "\r\n"])
    text, starts = rng.choice(["", "\ufeff"]), []
    for line, note in zip(lines, notes):
        cells = line.split(",")
        cells.insert(column, note)
        starts.append(text.count("\n") + 1)
        text += ",".join(cells) + end * rng.choice([1, 1, 2])
    return text, starts


PLAIN = run_program({}).stdout


class Notes(unittest.TestCase):
    def test_each_line_of_the_pledge_is_a_position(self):
        self.assertIn("Rejected: 1 of 5 positions", PLAIN)

    def test_notes_that_stay_on_their_lines_change_nothing(self):
        rng = random.Random(0)
        for _ in range(20):
            changed = {path: with_notes(rng, lines, rng.choices(ON_ONE_LINE, k=len(lines)))[0]
                       for path, lines in FILES.items()}
            self.assertEqual(run_program(changed).stdout, PLAIN, changed)

    def test_the_first_note_that_runs_past_its_line_is_refused(self):
        rng = random.Random(0)
        for path, lines in FILES.items():
            for row in [*range(len(lines))] * 8:
                notes = [*rng.choices(ON_ONE_LINE, k=row), rng.choice(PAST_THEIR_LINE)]
                notes += rng.choices(ON_ONE_LINE + PAST_THEIR_LINE, k=len(lines) - len(notes))
                text, starts = with_notes(rng, lines, notes)
                with self.subTest(text):
                    done = run_program({path: text})
                    self.assertEqual((done.returncode, done.stdout), (2, ""))
                    self.assertRegex(done.stderr, rf"{os.path.basename(path)}.* line {starts[row]}\b")


unittest.main()
