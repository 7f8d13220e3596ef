#!/usr/bin/env python3
"""Plans a year for 64 apprentices with every kind of rule but closures, and replans it after two of
them leave. Then it does the same for the longest term that's allowed."""
from itertools import combinations

from program import numbered, plan, replan

NAMES = numbered(64, "Apprentice ")
WORKSHOPS = {"Welding": "4, 4, 4", "Lathe": "6, 5", "Joinery": "8, 8, 3",
             "Wiring": "4, 4, 4, 4, 4, 4"}
APART = [NAMES[:5], [NAMES[0], NAMES[63]], NAMES[60:]]
LEAVERS = f"leaves {NAMES[7]}: after week 20\nleaves {NAMES[63]}: after week 20\n"
QUICK = ["--swaps", 20000]


def term(weeks):
    """In the first year, everyone is away for a week or two, and does each workshop quarterly."""
    lines = [f"weeks: {weeks}", "apprentices: " + ", ".join(NAMES)]
    lines += [f"workshop {shop}: {sizes}" for shop, sizes in WORKSHOPS.items()]
    lines += ["apart: " + ", ".join(group) for group in APART]
    lines += [f"absent {name}: {n % 52 + 1}, {7 * n % 52 + 1}" for n, name in enumerate(NAMES)]
    lines += [f"required {shop}, weeks {first}-{first + 12}: {name}"
              for name in NAMES for shop in WORKSHOPS for first in (1, 14, 27, 40)]
    return "\n".join(lines) + "\n"


# Everyone meets all whom they may.
year = plan(term(52))
assert year.pairs == 2016 - sum(len(list(combinations(group, 2))) for group in APART)
replan(term(52) + LEAVERS, year, 21)

longest = term(520) + LEAVERS
replan(longest, plan(longest, *QUICK), 500, *QUICK)

# The same seed gives the same plan, and another gives another.
first, again, other = (plan(term(52) + LEAVERS, *QUICK, *seed) for seed in ([], [], ["--seed", 2]))
assert first.text == again.text != other.text
