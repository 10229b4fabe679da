#!/usr/bin/env python3
"""Compares the built program, $PROGRAM, with a plain model of the spec, on random pledges.

The last pledge is a large one. To try another size, give its number of positions as an argument.
"""
import random
import sys

from helpers.plain_model import model
from helpers.positions import generate
from helpers.reports import run_program

large = int(sys.argv[1]) if len(sys.argv) > 1 else 100_000
for seed, size in enumerate([*range(100), large]):
    inputs = generate(random.Random(seed), size)
    if run_program(*inputs) != model(*inputs):
        sys.exit(f"the program and the model differ on seed {seed}, with {size} positions")
