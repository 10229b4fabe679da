"""Runs the built program, and reads its report into the form that the plain model gives."""
import re
from collections import OrderedDict

from . import desk
from .plain_model import money
from .positions import write_inputs


def run_program(bands, limits, positions):
    """Returns what `model` does, as read from the program's report."""
    write_inputs(bands, limits, positions)
    _, issuers, rejections = desk.report().split("\n\n")
    rows = [line.split() for line in issuers.splitlines()[1:]]
    amounts = OrderedDict((name, [int(re.sub("[,.]", "", cell)) for cell in cells]) for name, *cells in rows)
    return amounts, [line.split(maxsplit=3) for line in rejections.splitlines()[2:]]


def run_part(owed, step=None):
    """Returns what `model_part` does, and the report above the new part."""
    options = ["--owed", money(owed).replace(",", ""), *(["--round-to", str(step)] if step else [])]
    done = desk.run(*options, timeout=60)
    report, start, rest = done.stdout.partition("\nOwed: ")
    return done.returncode, [" ".join(line.split()) for line in (start[1:] + rest).splitlines()], report
