#!/usr/bin/env python3
"""Plans a year for 64 apprentices with the built program, and replans it after two of them leave.

Every rule and every number in the summary is checked from the printed text alone.
"""
import os
import re
import subprocess
from collections import Counter
from itertools import combinations
from pathlib import Path

WEEKS = 52
NAMES = [f"Apprentice {n}" for n in range(64)]
WORKSHOPS = {"Welding": [4, 4, 4], "Lathe": [6, 5], "Joinery": [8, 8, 3], "Wiring": [4] * 6}
APART = [NAMES[:5], [NAMES[0], NAMES[63]], NAMES[60:]]
away = {name: {n % WEEKS + 1, 7 * n % WEEKS + 1} for n, name in enumerate(NAMES)}
required = [(name, shop, start, start + 12)
            for name in NAMES for shop in WORKSHOPS for start in (1, 14, 27, 40)]


def run(*arguments):
    return subprocess.run([os.environ["PROGRAM"], *arguments], check=True, text=True,
                          stdout=subprocess.PIPE).stdout


def check(plan):
    *weeks, summary = plan.split("\n\n")
    assert len(weeks) == WEEKS
    counts, visits = Counter(), set()
    for week, text in enumerate(weeks, 1):
        assert text.startswith(f"Week {week}\n")
        crews = re.findall(r"^  (\w+), crew (\d+): (.*)$", text, re.M)
        assert len({crew[:2] for crew in crews}) == len(crews)
        placed = []
        for shop, number, names in crews:
            crew = sorted(names.split(", "), key=NAMES.index)
            assert len(crew) <= WORKSHOPS[shop][int(number) - 1]
            assert all(len(set(group) & set(crew)) <= 1 for group in APART)
            placed += crew
            counts.update(combinations(crew, 2))
            visits.update((name, shop, week) for name in crew)
        assert sorted(placed) == sorted(name for name in NAMES if week not in away[name])

    for name, shop, first, last in required:
        assert any((name, shop, week) in visits for week in range(first, last + 1))

    listed = {(name, other): int(count)
              for name, rest in re.findall(r"^    (.*) with (.*)$", summary, re.M)
              for other, count in re.findall(r"(Apprentice \d+) \((\d+) weeks\)", rest)}
    assert listed == {pair: count for pair, count in counts.items() if count > 1}
    classmates = Counter(name for pair in counts for name in pair).values()
    assert f"Pairs who work together: {len(counts)} of 2016\n" in summary
    assert f"works with: {min(classmates)} to {max(classmates)} of 63\n" in summary
    assert f"Repeated pairings: {sum(counts.values()) - len(counts)}\n" in summary
    return counts


lines = [f"weeks: {WEEKS}", "apprentices: " + ", ".join(NAMES)]
lines += [f"workshop {shop}: {str(sizes)[1:-1]}" for shop, sizes in WORKSHOPS.items()]
lines += ["apart: " + ", ".join(group) for group in APART]
lines += [f"absent {name}: {str(weeks)[1:-1]}" for name, weeks in away.items()]
lines += [f"required {shop}, weeks {first}-{last}: {name}" for name, shop, first, last in required]
Path("term").write_text("\n".join(lines))
plan = run("plan", "term")
Path("plan").write_text(plan)

# Everyone meets all whom they may.
assert len(check(plan)) == 2016 - sum(len(list(combinations(group, 2))) for group in APART)

for name in (NAMES[7], NAMES[63]):
    lines.append(f"leaves {name}: after week 20")
    away[name] |= set(range(21, WEEKS + 1))
    required = [each for each in required if each[0] != name or each[3] <= 20]
Path("term").write_text("\n".join(lines))
replanned = run("replan", "term", "plan", "--from", "21")
assert replanned.split("Week 21\n")[0] == plan.split("Week 21\n")[0]
check(replanned)

# The longest term that's allowed is planned and replanned too.
Path("long").write_text("\n".join(["weeks: 520"] + lines[1:]))
plan = run("plan", "long", "--swaps", "20000")
Path("plan").write_text(plan)
replanned = run("replan", "long", "plan", "--from", "500", "--swaps", "20000")
assert replanned.split("Week 500\n")[0] == plan.split("Week 500\n")[0]
WEEKS = 520
for name in (NAMES[7], NAMES[63]):
    away[name] |= set(range(21, WEEKS + 1))
check(plan)
check(replanned)

quick = ["plan", "term", "--swaps", "20000"]
assert run(*quick) == run(*quick) != run(*quick, "--seed", "2")
