#!/usr/bin/env python3
"""Compares what the built program, $PROGRAM, says about --owed and --round-to with a plain model of the rules."""
import random
import unittest

from helpers import desk
from helpers.plain_model import model, model_part, total
from helpers.positions import generate, write_inputs
from helpers.reports import run_part


class OwedModel(unittest.TestCase):
    def test_random_pledges(self):
        for seed in range(40):
            rng = random.Random(seed)
            bands, limits, positions = generate(rng, seed)
            # Limits near an issuer's market value are the likeliest to be got wrong.
            for issuer, amounts in model(bands, limits, positions)[0].items():
                if issuer in limits:
                    limits[issuer] = rng.randint(0, amounts[1] * 2)

            write_inputs(bands, limits, positions)
            report = desk.report()
            eligible = total(bands, limits, positions)[1]
            for owed in [rng.choice([eligible, rng.randint(0, eligible), rng.randint(0, eligible)]),
                         eligible + 1 + rng.randint(0, eligible // rng.choice([3, 100]))]:
                with self.subTest(seed=seed, owed=owed):
                    self.assertEqual(run_part(owed), (*model_part(bands, limits, positions, owed), report))

                step = [1, 2, 7, 25, 100, 1000, 10**15][seed % 7]
                with self.subTest(seed=seed, owed=owed, step=step):
                    self.assertEqual(run_part(owed, step),
                                     (*model_part(bands, limits, positions, owed, step), report))


unittest.main()
