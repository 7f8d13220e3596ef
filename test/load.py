#!/usr/bin/env python3
"""Times the built program on three everyday terms and some unusual ones, and checks that each plan
is the one whose digest is recorded."""
import hashlib

from program import numbered, plan, replan, school


def term(weeks, size, workshops, required, away, apart):
    """`required`, `away` and `apart` are how many stations, absences and pairs apart it has."""
    names = numbered(size, "Apprentice ")
    text = school(weeks, names, workshops, required)
    for n in range(away):
        first = 1 + (n * n + 5 * n) % (weeks - 1)
        text += f"absent {names[(3 * n + 2) % size]}: {first}-{first + n % 2}\n"
    for n in range(apart):
        text += f"apart: {names[5 * n % size]}, {names[(11 * n + 3) % size]}\n"
    return text


def digest(printed):
    return hashlib.sha256(printed.text.encode()).hexdigest()[:12]


# Each has the week from which it's replanned after someone leaves, and the two plans' digests.
EVERYDAY = [
    ("64 over 40 weeks", term(40, 64, ["4, 4"] * 8, 8, 21, 20), 11, "75c0c4b1120a", "7864c4114e15"),
    ("64 over 16 weeks", term(16, 64, ["4, 4"] * 8, 8, 21, 20), 5, "a7637bfa627c", "ab3949308178"),
    ("24 over 12 weeks", term(12, 24, [3, 4, 5, 5, 6, 8], 2, 0, 3), 5, "f47c477bb7c1", "f087b8d8f8cd"),
]

UNUSUAL = [
    ("two people for a week", term(1, 2, [2], 0, 0, 0), "04448443a2d1"),
    ("crews of 20", term(30, 64, [16, 16, 20, 20], 2, 21, 5), "056e0b285fbf"),
    ("a full rotation", term(16, 64, [4] * 16, 16, 0, 5), "91d9936f1d63"),
    ("80 bays", term(10, 64, ["2, 2, 2, 2"] * 20, 3, 10, 5), "bd4d636690dc"),
    ("150 weeks", term(150, 8, [4, 5], 2, 3, 1), "fe644996d978"),
]

for label, text, week, planned, replanned in EVERYDAY:
    print(label)
    first = plan(text)
    assert digest(first) == planned, f"{label} has changed"
    second = replan(text + f"leaves Apprentice 7: after week {week - 1}\n", first, week)
    assert digest(second) == replanned, f"{label} has changed, from week {week}"

for label, text, planned in UNUSUAL:
    print(label)
    assert digest(plan(text, "--swaps", 200000)) == planned, f"{label} has changed"
