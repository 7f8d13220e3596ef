#!/usr/bin/env python3
"""Checks that, with the default options, a full rotation with spare places leaves nobody alone, and
has nearly all the pairs that it could."""
import sys
from itertools import product

from model import Plan
from program import numbered, plan, replan, school

SEEDS = range(1, 21) if "--all" in sys.argv else (1, 2)


def rotation(size, workshops, places):
    return school(workshops, numbered(size), [places] * workshops, required=workshops)


# The last number is how many pairs are known to be possible.
for size, workshops, places, possible in [
    (6, 4, 6, 15), (8, 6, 4, 28), (12, 4, 6, 58), (20, 5, 8, 190), (32, 16, 4, 457),
]:
    for seed in SEEDS:
        found = plan(rotation(size, workshops, places), "--seed", seed)
        assert found.alone == 0 and found.pairs >= 0.95 * possible, (size, seed, found.text)

# Two leavers make spare places in a rotation that had none.
past = Plan("Week 1\nW0: P0, P7\nW1: P1, P2\nW2: P3, P4\nW3: P5, P6\n")
found = replan(rotation(8, 4, 2) + "leaves P0: after week 1\nleaves P7: after week 1\n", past, 2)
assert (found.alone, found.pairs) == (0, 13), found.text

# slow/rotation.sh tries more shapes, and compares each with what --moves can make of its plan.
SHAPES = product((7, 13, 24, 41, 64), (3, 6, 10), (3, 5, 9, 24, "4, 4"))
for seed, (size, workshops, places) in enumerate(SHAPES if "--all" in sys.argv else []):
    if size < workshops * sum(map(int, str(places).split(","))):
        term = rotation(size, workshops, places)
        found = plan(term, "--seed", seed)
        possible = replan(term, found, 1, "--moves", 10000).pairs
        assert found.alone == 0 and found.pairs >= 0.95 * possible, (seed, term, found.text)
