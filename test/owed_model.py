#!/usr/bin/env python3
"""Compares what the built program, $PROGRAM, says about --owed and --round-to with a plain model of the rules.

The model values the whole pledge afresh for every quantity that it tries.
"""
import random
import unittest
from bisect import bisect_left

from helpers import desk
from model import generate, model, reason_to_reject, write_inputs

MOST = 2**63 - 1


def money(cents):
    return f"{cents // 100:,}.{cents % 100:02}"


def total(bands, limits, positions):
    """Returns the market value and the eligible value."""
    market_value, _, _, eligible = model(bands, limits, positions)[0]["Total"]
    return market_value, eligible


def with_quantity(positions, at, quantity):
    return positions[:at] + [positions[at]._replace(quantity=quantity)] + positions[at + 1:]


def nearest(units, step):
    """A half goes up."""
    return (2 * units + step) // (2 * step) * step


def model_part(bands, limits, positions, owed, step=1):
    """Returns the exit code, and the lines of the new part with single spaces."""
    def covers(pledge):
        return total(bands, limits, pledge)[1] >= owed

    counted = [each for each in positions
               if not reason_to_reject(each, bands.get((each.asset_class, each.rating)), limits)]
    surplus, rows = total(bands, limits, positions)[1] - owed, []
    if surplus >= 0:
        left = sorted(counted, key=lambda each: -each.haircut)
        for at, each in enumerate(list(left)):
            kept = bisect_left(range(each.quantity), True, key=lambda units: covers(with_quantity(left, at, units)))
            if kept > 0:
                returned = nearest(each.quantity - kept, step)
                if returned > each.quantity or not covers(with_quantity(left, at, each.quantity - returned)):
                    returned -= step  # Rule 11 in NOTES.md comes first.
                kept = each.quantity - returned
            left = with_quantity(left, at, kept)
            if kept < each.quantity:
                rows.append(f"{each.security} {each.issuer} {each.quantity:,} {each.quantity - kept:,}")
        table = ["All of these can be returned:", "Security Issuer Pledged Return", *rows,
                 f"Eligible after returns: {money(total(bands, limits, left)[1])}"]
        return 0, [f"Owed: {money(owed)}", f"Surplus: {money(surplus)}", "",
                   *(table if rows else ["Nothing can be returned."])]

    for each in {each.security: each for each in counted}.values():
        units = bisect_left(range(MOST), True, key=lambda units: covers(counted + [each._replace(quantity=units)]))
        units = max(nearest(units, step), step)
        if not covers(counted + [each._replace(quantity=units)]):
            units += step  # Rule 12 in NOTES.md comes first.
        market_value, eligible = total(bands, limits, counted + [each._replace(quantity=units)])
        if eligible >= owed and market_value <= MOST:
            rows.append(f"{each.security} {each.issuer} {units:,}")
    table = ["Any one of these would cover it:", "Security Issuer Add", *rows]
    return 1, [f"Owed: {money(owed)}", f"Shortfall: {money(-surplus)}", "",
               *(table if rows else ["No pledged security would cover it alone."])]


def run_part(owed, step=None):
    """Returns what `model_part` does, and the report above the new part."""
    options = ["--owed", money(owed).replace(",", ""), *(["--round-to", str(step)] if step else [])]
    done = desk.run(*options, timeout=60)
    report, start, rest = done.stdout.partition("\nOwed: ")
    return done.returncode, [" ".join(line.split()) for line in (start[1:] + rest).splitlines()], report


class OwedModel(unittest.TestCase):
    def test_random_pledges(self):
        for seed in range(40):
            rng = random.Random(seed)
            bands, limits, positions = generate(rng, seed)
            # Limits near an issuer's market value are the likeliest to be got wrong.
            for issuer, amounts in model(bands, limits, positions)[0].items():
                if issuer in limits:
                    limits[issuer] = rng.randint(0, amounts[1] * 2)

            write_inputs(bands, limits, positions)
            report = desk.report()
            eligible = total(bands, limits, positions)[1]
            for owed in [rng.choice([eligible, rng.randint(0, eligible), rng.randint(0, eligible)]),
                         eligible + 1 + rng.randint(0, eligible // rng.choice([3, 100]))]:
                with self.subTest(seed=seed, owed=owed):
                    self.assertEqual(run_part(owed), (*model_part(bands, limits, positions, owed), report))

                step = [1, 2, 7, 25, 100, 1000, 10**15][seed % 7]
                with self.subTest(seed=seed, owed=owed, step=step):
                    self.assertEqual(run_part(owed, step),
                                     (*model_part(bands, limits, positions, owed, step), report))


if __name__ == "__main__":
    unittest.main()
