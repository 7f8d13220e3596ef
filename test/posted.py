#!/usr/bin/env python3
"""Replans a year for 64 apprentices around its posted timetable, with the built program.

The rules and the list of moves are checked from the printed text alone.
"""
import os
import re
import subprocess
import time
from collections import Counter
from itertools import combinations
from pathlib import Path

NAMES = [f"P{n}" for n in range(64)]
STATIONS = [f"W{n}" for n in range(8)]
FROM = 5


def term(weeks, workshops):
    lines = [f"weeks: {weeks}", "apprentices: " + ", ".join(NAMES)]
    lines += [f"workshop W{n}: {sizes}" for n, sizes in enumerate(workshops)]
    lines += [f"required {shop}: everyone" for shop in STATIONS]
    return "\n".join(lines) + "\n"


def run(text, *arguments):
    Path("term").write_text(text)
    start = time.perf_counter()
    plan = subprocess.run([os.environ["PROGRAM"], *arguments], check=True, text=True,
                          stdout=subprocess.PIPE).stdout
    print(f"{time.perf_counter() - start:7.3f} s  {' '.join(arguments)}")
    return plan


def places(plan):
    """Returns the label of each person's crew in each week."""
    return {(name, week): label
            for week, text in enumerate(plan.split("\n\n")[:-1], 1)
            for label, names in re.findall(r"^  (W.*): (.*)$", text, re.M)
            for name in names.split(", ")}


def post(text, *options):
    plan = run(text, "plan", "term", *options)
    Path("plan").write_text(plan)
    return places(plan)


def shared_weeks(placed, a, b):
    return [week for (name, week), label in placed.items()
            if name == a and week >= FROM and placed.get((b, week)) == label]


def visits(placed):
    return Counter((name, label.split(",")[0]) for (name, _), label in placed.items())


def replan(text, posted, *options, apart=(), leaver=None):
    """Returns the number of moves, and the number of pairs who work together."""
    text += "".join(f"apart: {a}, {b}\n" for a, b in apart)
    text += f"leaves {leaver}: after week {FROM - 1}\n" if leaver else ""
    plan = run(text, "replan", "term", "plan", "--from", str(FROM), *options)
    placed = places(plan)
    assert placed.keys() == {(name, week) for name, week in posted if name != leaver or week < FROM}
    assert max(Counter((week, label) for (_, week), label in placed.items()).values()) == 4
    assert not any(shared_weeks(placed, a, b) for a, b in apart)
    visited = visits(placed)
    assert all(visited[name, shop] for name in NAMES for shop in STATIONS if name != leaver)

    moved = sorted((key for key in placed if placed[key] != posted[key]),
                   key=lambda key: (NAMES.index(key[0]), key[1]))
    assert all(week >= FROM for _, week in moved)
    assert plan.endswith(f"  Moves: {len(moved)}\n" + "".join(
        f"    {name} in week {week}: from {posted[name, week]} to {placed[name, week]}\n"
        for name, week in moved))
    return len(moved), int(re.search(r"work together: (\d+)", plan)[1])


# When someone leaves, nobody moves, since there's no pair to gain.
year = term(40, ["4, 4"] * 8)
posted = post(year)
for options in (["--keep"], ["--moves", "3000"]):
    assert replan(year, posted, *options, leaver="P7")[0] == 0

# Parting a pair takes two moves for each week that they shared.
for pair in combinations(NAMES[:4], 2):
    moves, pairs = replan(year, posted, "--keep", apart=[pair])
    assert moves == 2 * len(shared_weeks(posted, *pair))

# With one crew in each workshop, one of the two has to go to another workshop. If it was the only
# visit to a station for both, then making up for that takes two more moves.
year = term(40, ["4"] * 16)
posted = post(year)
visited = visits(posted)
tied = {0: [], 1: [], 2: []}
for pair in combinations(NAMES, 2):
    weeks = shared_weeks(posted, *pair)
    if len(weeks) == 1 and (shop := posted[pair[0], weeks[0]]) in STATIONS:
        tied[sum(visited[name, shop] == 1 for name in pair)].append(pair)
for count, needed in ((0, 2), (1, 2), (2, 4)):
    assert replan(year, posted, "--keep", apart=[tied[count][0]])[0] == needed

# In a shorter term there are pairs to gain, and a few moves gain some.
short = term(16, ["4, 4"] * 8)
posted = post(short, "--swaps", "2000")
_, kept_pairs = replan(short, posted, "--keep", leaver="P7")
moves, pairs = replan(short, posted, "--moves", "20", leaver="P7")
assert moves <= 20 and pairs >= kept_pairs + 15

# The longest term that's allowed is replanned too.
longest = term(520, ["4, 4"] * 8)
posted = post(longest, "--swaps", "20000")
for options in (["--keep"], ["--moves", "3000"]):
    moves, _ = replan(longest, posted, *options, apart=[("P0", "P1")])
    assert moves == 2 * len(shared_weeks(posted, "P0", "P1"))
