#!/usr/bin/env python3
"""Checks that, with the default options, a full rotation with spare places leaves nobody alone, and
has nearly all the pairs that it could."""
import os
import re
import subprocess
import sys
from itertools import product
from pathlib import Path

SEEDS = range(1, 21) if "--all" in sys.argv else (1, 2)


def run(term, *arguments):
    Path("term").write_text(term)
    return subprocess.run([os.environ["PROGRAM"], *arguments], check=True, text=True,
                          stdout=subprocess.PIPE).stdout


def rotation(size, workshops, places):
    term = f"weeks: {workshops}\n" + "".join(f"apprentices: P{n}\n" for n in range(size))
    return term + "".join(f"workshop W{n}: {places}\nrequired W{n}: everyone\n"
                          for n in range(workshops))


def pairs(plan):
    return int(re.search(r"work together: (\d+)", plan)[1])


def alone(plan):
    return len(re.findall(r"^  W.*: \w+$", plan, re.M))


for size, workshops, places, possible in [
    (6, 4, 6, 15), (8, 6, 4, 28), (12, 4, 6, 58), (20, 5, 8, 190), (32, 16, 4, 457),
]:
    for seed in SEEDS:
        plan = run(rotation(size, workshops, places), "plan", "term", "--seed", str(seed))
        assert alone(plan) == 0 and pairs(plan) >= 0.95 * possible, (size, seed, plan)

# Two leavers make spare places in a rotation that had none.
Path("plan").write_text("Week 1\nW0: P0, P7\nW1: P1, P2\nW2: P3, P4\nW3: P5, P6\n")
term = rotation(8, 4, 2) + "leaves P0: after week 1\nleaves P7: after week 1\n"
plan = run(term, "replan", "term", "plan", "--from", "2")
assert (alone(plan), pairs(plan)) == (0, 13), plan

# slow/easy_terms.sh tries more shapes, and compares each with what --moves can make of its plan.
SHAPES = product((7, 13, 24, 41, 64), (3, 6, 10), (3, 5, 9, 24, "4, 4"))
for seed, (size, workshops, places) in enumerate(SHAPES if "--all" in sys.argv else []):
    if size < workshops * sum(map(int, str(places).split(","))):
        term = rotation(size, workshops, places)
        plan = run(term, "plan", "term", "--seed", str(seed))
        Path("plan").write_text(plan)
        possible = run(term, "replan", "term", "plan", "--from", "1", "--moves", "10000")
        assert alone(plan) == 0 and pairs(plan) >= 0.95 * pairs(possible), (seed, term, plan)
