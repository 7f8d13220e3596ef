#!/usr/bin/env python3
"""Closes workshops in terms for 64 apprentices, and plans and replans them with the built program.

The rules are checked from the printed text alone.
"""
import os
import re
import subprocess
import time
from pathlib import Path

NAMES = [f"P{n}" for n in range(64)]
STATIONS = [f"W{n}" for n in range(8)]
FROM = 3


def run(weeks, closed, *arguments):
    """Returns the plan, and the label of each person's crew in each week.

    `closed` has the weeks in which each workshop is closed. Any one of the nine can be spared.
    """
    lines = [f"weeks: {weeks}", "apprentices: " + ", ".join(NAMES)]
    lines += [f"workshop W{n}: 4, 4" for n in range(9)]
    lines += [f"required {shop}: everyone" for shop in STATIONS]
    lines += [f"closed {shop}: " + ", ".join(map(str, when)) for shop, when in closed.items()]
    Path("term").write_text("\n".join(lines))
    start = time.perf_counter()
    plan = subprocess.run([os.environ["PROGRAM"], *arguments], check=True, text=True,
                          stdout=subprocess.PIPE).stdout
    print(f"{time.perf_counter() - start:7.3f} s  {weeks} weeks: {' '.join(arguments)}")

    placed = {}
    for week, text in enumerate(plan.split("\n\n")[:-1], 1):
        shut = [shop for shop, when in closed.items() if week in when]
        assert re.findall(r"^  # Closed: (.*)$", text, re.M) == shut
        for label, shop, names in re.findall(r"^  ((W\d), crew \d): (.*)$", text, re.M):
            assert shop not in shut and len(names.split(", ")) <= 4
            placed.update({(name, week): label for name in names.split(", ")})
    assert len(placed) == weeks * len(NAMES)
    visited = {(name, label[:2]) for (name, _), label in placed.items()}
    assert all((name, shop) in visited for name in NAMES for shop in STATIONS)
    return plan, placed


def post(weeks, *options):
    plan, placed = run(weeks, {}, "plan", "term", *options)
    Path("plan").write_text(plan)
    return placed


def replan(weeks, closed, posted, *options):
    """Returns the number of moves."""
    plan, placed = run(weeks, closed, "replan", "term", "plan", "--from", str(FROM), *options)
    moves = sum(placed[key] != posted[key] for key in placed)
    assert f"  Moves: {moves}\n" in plan
    return moves


def displaced(closed, posted):
    return sum(week in closed.get(label[:2], []) for (_, week), label in posted.items())


# Everyone still meets in a year with a closure, and only those who were posted there have to move.
closed = {"W1": [5, 6]}
assert "work together: 2016 of 2016" in run(40, closed, "plan", "term")[0]
posted = post(40)
assert replan(40, closed, posted, "--keep") == displaced(closed, posted) > 0

# Here each station is open for just as many weeks as it takes the class to go through it.
run(9, {f"W{n}": [n + 1] for n in range(9)}, "plan", "term")

# In the longest term that's allowed, the workshops take turns to close.
closed = {f"W{n}": range(FROM + n, 521, 9) for n in range(9)}
quick = ["--swaps", "20000"]
run(520, closed, "plan", "term", *quick)
posted = post(520, *quick)
run(520, closed, "replan", "term", "plan", "--from", str(FROM), *quick)
fewest = displaced(closed, posted)
assert replan(520, closed, posted, "--keep", *quick) == fewest
assert fewest <= replan(520, closed, posted, "--moves", "9000", *quick) <= 9000
