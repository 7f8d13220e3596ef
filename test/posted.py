#!/usr/bin/env python3
"""Replans terms for 64 apprentices around their posted timetables, and counts the moves."""
from collections import Counter
from itertools import combinations

from model import workshop_of
from program import numbered, plan, replan, school

NAMES = numbered(64)
STATIONS = numbered(8, "W")
FROM = 5
LEAVER = f"leaves P7: after week {FROM - 1}\n"


def term(weeks, workshops):
    return school(weeks, NAMES, workshops, required=len(STATIONS))


def shared_weeks(posted, a, b):
    return [week for week in posted.crews
            if week >= FROM and posted.places[a, week] == posted.places[b, week]]


def moves_to_part(text, posted, a, b, *options):
    return len(replan(text + f"apart: {a}, {b}\n", posted, FROM, *options).moves_from(posted))


# When someone leaves, nobody moves, since there's no pair to gain.
year = term(40, ["4, 4"] * 8)
posted = plan(year)
for options in (["--keep"], ["--moves", 3000]):
    assert not replan(year + LEAVER, posted, FROM, *options).moves_from(posted)

# Parting a pair takes two moves for each week that they shared.
for pair in combinations(NAMES[:4], 2):
    assert moves_to_part(year, posted, *pair, "--keep") == 2 * len(shared_weeks(posted, *pair))

# With one crew in each workshop, one of the two has to go to another workshop. If it was the only
# visit to a station for both, then making up for that takes two more moves.
year = term(40, ["4"] * 16)
posted = plan(year)
visits = Counter((name, workshop_of(label)) for (name, _), label in posted.places.items())
tied = {0: [], 1: [], 2: []}
for pair in combinations(NAMES, 2):
    weeks = shared_weeks(posted, *pair)
    if len(weeks) == 1 and (shop := posted.places[pair[0], weeks[0]]) in STATIONS:
        tied[sum(visits[name, shop] == 1 for name in pair)].append(pair)
for count, needed in ((0, 2), (1, 2), (2, 4)):
    assert moves_to_part(year, posted, *tied[count][0], "--keep") == needed

# In a shorter term there are pairs to gain, and a few moves gain some.
short = term(16, ["4, 4"] * 8)
posted = plan(short, "--swaps", 2000)
kept = replan(short + LEAVER, posted, FROM, "--keep")
spent = replan(short + LEAVER, posted, FROM, "--moves", 20)
assert len(spent.moves_from(posted)) <= 20 and spent.pairs >= kept.pairs + 15

# The longest term that's allowed is replanned too.
longest = term(520, ["4, 4"] * 8)
posted = plan(longest, "--swaps", 20000)
for options in (["--keep"], ["--moves", 3000]):
    moves = moves_to_part(longest, posted, "P0", "P1", *options)
    assert moves == 2 * len(shared_weeks(posted, "P0", "P1"))
