#!/usr/bin/env python3
"""Checks that, with the default options, new classmates come first and repeats second."""
import sys
from itertools import product

from model import Plan
from program import numbered, plan, replan, school


def weeks(*each):
    return "".join(f"Week {number}\n" + "".join(f"  {line}\n" for line in lines) + "\n"
                   for number, lines in enumerate(each, 1))


SIX = "weeks: 4\napprentices: Ada, Ben, Cho, Dev, Eve, Finn\nworkshop Welding: 6\n"
WITH_FINN = ["Welding: Ada, Ben, Cho, Dev, Eve, Finn"]
WITHOUT_FINN = ["Welding: Ada, Ben, Cho, Dev, Eve", "# Away: Finn"]
ALL_MEET = """Summary
  Pairs who work together: 15 of 15
  Classmates each works with: 5 of 5
  Repeated pairings: 30
    Ada with Ben (4 weeks), Cho (4 weeks), Dev (4 weeks), Eve (4 weeks)
    Ben with Cho (4 weeks), Dev (4 weeks), Eve (4 weeks)
    Cho with Dev (4 weeks), Eve (4 weeks)
    Dev with Eve (4 weeks)
"""

# Someone who joins for the last week meets everyone.
past = [WITHOUT_FINN] * 3
term = SIX + "workshop Joinery: 3\nabsent Finn: 1, 2, 3\n"
assert replan(term, Plan(weeks(*past)), 4).text == weeks(*past, WITH_FINN) + ALL_MEET

# The same goes for someone who leaves after the first.
term = SIX + "workshop Joinery: 3\nleaves Finn: after week 1\n"
term += "".join(f"required Welding, week {week}: everyone\n" for week in (2, 3, 4))
assert plan(term).text == weeks(WITH_FINN, *past) + ALL_MEET

# A pair that's kept apart still is.
past = [[f"Welding: {three}", f"Joinery: {one}, Eve", "# Away: Finn"] for three, one in
        [("Ada, Ben, Dev", "Cho"), ("Ada, Cho, Dev", "Ben"), ("Ben, Cho, Dev", "Ada")]]
term = SIX + "workshop Joinery: 2\nabsent Finn: 1, 2, 3\napart: Eve, Finn\n"
assert replan(term, Plan(weeks(*past)), 4).text == weeks(
    *past, ["Welding: Ada, Ben, Cho, Finn", "Joinery: Dev, Eve"]) + """Summary
  Pairs who work together: 13 of 15
  Classmates each works with: 3 to 5 of 5
  Repeated pairings: 6
    Ada with Ben (2 weeks), Cho (2 weeks), Dev (2 weeks)
    Ben with Cho (2 weeks), Dev (2 weeks)
    Cho with Dev (2 weeks)
"""

# Nobody is left alone to save repeats.
term = "weeks: 12\napprentices: Ada, Ben, Cho\nworkshop Welding: 3\nworkshop Joinery: 1\n"
assert plan(term).text == weeks(*[["Welding: Ada, Ben, Cho"]] * 12) + """Summary
  Pairs who work together: 3 of 3
  Classmates each works with: 2 of 2
  Repeated pairings: 33
    Ada with Ben (12 weeks), Cho (12 weeks)
    Ben with Cho (12 weeks)
"""


def check_late_joiner(size, length, joined, workshops, classmates):
    """She has a full crew of strangers each week, all the others meet, and nobody is alone."""
    term = school(length, numbered(size), workshops) + f"absent P0: 1-{length - joined}\n"
    found = plan(term)
    assert f"works with: {classmates} " in found.summary, term
    assert found.pairs == (size - 1) * (size - 2) // 2 + classmates and found.alone == 0, term


check_late_joiner(24, 36, 4, [6] * 6, classmates=20)
check_late_joiner(16, 36, 3, [5] * 5, classmates=12)

# Here she has to find the one hall among many smaller workshops. slow/ranking.sh tries more.
grid = product((1, 2), (4, 5, 6), range(4)) if "--all" in sys.argv else [(2, 5, 1), (2, 6, 3)]
for joined, hall, spare in grid:
    size = joined * (hall - 1) + 1 + spare
    for small in (2, hall - 1):
        # The hall has a free place only if filling it would leave someone alone.
        outside = size - hall
        crew = hall - (outside == 1 or (small == 2 and outside % 2 == 1))
        check_late_joiner(size, 15, joined, [small] * (size // 2) + [hall], joined * (crew - 1))
