#!/usr/bin/env python3
"""Closes workshops in terms for 64 apprentices, and plans and replans them."""
from model import workshop_of
from program import numbered, plan, replan, school

FROM = 3
QUICK = ["--swaps", 20000]


def term(weeks, closed):
    """`closed` has the weeks in which each workshop is closed. Any one of them can be spared."""
    return school(weeks, numbered(64), ["4, 4"] * 9, required=8) + "".join(
        f"closed {shop}: {', '.join(map(str, when))}\n" for shop, when in closed.items())


def moves_made(text, posted, *options):
    return len(replan(text, posted, FROM, *options).moves_from(posted))


def displaced(closed, posted):
    return sum(week in closed.get(workshop_of(label), [])
               for (_, week), label in posted.places.items())


# Everyone still meets in a year with a closure, and only those who were posted there have to move.
closed = {"W1": [5, 6]}
assert plan(term(40, closed)).pairs == 2016
posted = plan(term(40, {}))
assert moves_made(term(40, closed), posted, "--keep") == displaced(closed, posted) > 0

# Here each station is open for just as many weeks as it takes the class to go through it.
plan(term(9, {f"W{n}": [n + 1] for n in range(9)}))

# In the longest term that's allowed, the workshops take turns to close.
closed = {f"W{n}": range(FROM + n, 521, 9) for n in range(9)}
longest = term(520, closed)
plan(longest, *QUICK)
posted = plan(term(520, {}), *QUICK)
replan(longest, posted, FROM, *QUICK)
fewest = displaced(closed, posted)
assert moves_made(longest, posted, "--keep", *QUICK) == fewest
assert fewest <= moves_made(longest, posted, "--moves", 9000, *QUICK) <= 9000
