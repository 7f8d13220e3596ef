#!/usr/bin/env python3
"""Checks that, with the default options, --moves makes no more moves than it needs, however high
its limit. Each term's timetable has every pair, until P1 turns out to be away for a week."""
import sys

from model import Plan
from program import plan, replan

SEEDS = range(1, 21) if "--all" in sys.argv else (1, 2, 3)

# A timetable in which all of P1 to P32 meet, in eight crews of four. Each line is a week, with a
# comma between its crews. It's written out so that the moves that mend it are known.
THIRTEEN_WEEKS = """\
9 14 25 27, 2 10 16 26, 6 24 28 31, 3 7 20 30, 8 11 12 15, 5 19 21 22, 1 4 13 32, 17 18 23 29
11 12 19 31, 8 18 26 28, 6 9 10 32, 1 24 29 30, 5 16 21 23, 13 20 22 25, 3 14 17 27, 2 4 7 15
7 15 16 32, 18 25 26 31, 4 5 12 17, 2 8 22 29, 3 9 21 24, 10 11 13 14, 1 6 20 23, 19 27 28 30
11 14 28 29, 2 5 12 26, 3 18 23 32, 1 21 22 31, 7 13 24 27, 4 6 8 30, 10 15 17 20, 9 16 19 25
3 10 22 27, 5 7 25 29, 12 13 15 30, 14 19 20 32, 2 8 18 31, 4 11 16 24, 6 17 21 26, 1 9 23 28
10 19 21 24, 5 6 13 26, 8 9 12 14, 4 18 20 28, 7 11 17 22, 1 16 30 31, 2 3 15 25, 23 27 29 32
2 6 21 28, 4 9 11 22, 8 19 25 27, 3 13 16 29, 17 24 30 32, 7 12 23 26, 5 10 20 31, 1 14 15 18
3 5 24 31, 22 25 28 32, 6 13 18 19, 9 15 26 29, 1 10 12 27, 4 7 14 21, 8 16 17 20, 2 11 23 30
6 12 17 29, 1 3 19 26, 7 8 31 32, 2 13 20 24, 4 10 23 25, 5 14 15 28, 11 18 21 27, 9 16 22 30
1 11 17 25, 3 8 10 30, 12 16 18 24, 7 13 19 28, 6 14 22 23, 2 5 9 32, 15 20 21 29, 4 26 27 31
15 22 24 26, 6 12 20 25, 14 16 29 31, 5 11 27 30, 3 4 28 32, 7 9 10 18, 8 13 21 23, 1 2 17 19
3 12 22 28, 6 15 16 27, 4 10 19 29, 18 21 25 30, 1 5 7 8, 11 20 26 32, 9 13 17 31, 2 14 23 24
10 16 17 28, 1 8 24 25, 12 21 29 32, 4 14 26 30, 3 6 7 11, 2 9 20 27, 5 13 18 22, 15 19 23 31"""


def in_fours(size, weeks):
    term = f"weeks: {weeks}\n" + "".join(f"apprentices: P{n}\n" for n in range(1, size + 1))
    return term + "workshop Welding: " + ", ".join(["4"] * (size // 4)) + "\n"


def timetable(lines):
    text = ""
    for week, crews in enumerate(lines.splitlines(), 1):
        text += f"Week {week}\n"
        for number, crew in enumerate(crews.split(","), 1):
            text += f"  Welding, crew {number}: P" + ", P".join(crew.split()) + "\n"
    return Plan(text)


def without_p1(term, posted, week, limit, seed):
    return replan(term + f"absent P1: {week}\n", posted, week, "--moves", limit, "--seed", seed)


# The absence costs one pair, and two trades win it back.
posted = timetable(THIRTEEN_WEEKS)
for seed in SEEDS:
    for limit in (10, 500):
        mended = without_p1(in_fours(32, 13), posted, 2, limit, seed)
        assert mended.pairs == 496 and mended.text.endswith("""\
  Moves: 4
    P8 in week 13: from Welding, crew 2 to Welding, crew 3
    P18 in week 2: from Welding, crew 2 to Welding, crew 4
    P24 in week 2: from Welding, crew 4 to Welding, crew 2
    P29 in week 13: from Welding, crew 3 to Welding, crew 2
"""), (seed, limit, mended.summary)

# For a full class, a generous limit takes no more moves than a modest one.
term = in_fours(64, 26)
posted = plan(term)
for seed in SEEDS:
    plans = [without_p1(term, posted, 4, limit, seed) for limit in (100, 2000)]
    assert all(each.pairs == 2016 for each in plans)
    modest, generous = (len(each.moves_from(posted)) for each in plans)
    assert generous <= modest <= 12, (seed, modest, generous)
