#!/usr/bin/env python3
"""Times the built program on three everyday terms and some unusual ones, and checks that each plan
is the one whose digest is recorded. To see the times, run this in an empty folder, with PROGRAM
set to the program's path.
"""
import hashlib
import os
import subprocess
import time
from pathlib import Path


def term(weeks, size, workshops, required, away, apart):
    names = [f"Apprentice {n}" for n in range(size)]
    lines = [f"weeks: {weeks}", "apprentices: " + ", ".join(names)]
    lines += [f"workshop W{n}: {sizes}" for n, sizes in enumerate(workshops)]
    lines += [f"required W{n}: everyone" for n in range(required)]
    for n in range(away):
        first = 1 + (n * n + 5 * n) % (weeks - 1)
        lines.append(f"absent {names[(3 * n + 2) % size]}: {first}-{first + n % 2}")
    lines += [f"apart: {names[5 * n % size]}, {names[(11 * n + 3) % size]}" for n in range(apart)]
    return "\n".join(lines) + "\n"


def run(label, digest, *arguments):
    start = time.perf_counter()
    plan = subprocess.run([os.environ["PROGRAM"], *arguments], check=True,
                          stdout=subprocess.PIPE).stdout
    print(f"{time.perf_counter() - start:7.3f} s  {label}")
    assert hashlib.sha256(plan).hexdigest()[:12] == digest, f"{label} has changed"
    return plan


EVERYDAY = [
    ("64 over 40 weeks", term(40, 64, ["4, 4"] * 8, 8, 21, 20), 11, "75c0c4b1120a", "7864c4114e15"),
    ("64 over 16 weeks", term(16, 64, ["4, 4"] * 8, 8, 21, 20), 5, "a7637bfa627c", "ab3949308178"),
    ("24 over 12 weeks", term(12, 24, [3, 4, 5, 5, 6, 8], 2, 0, 3), 5, "f47c477bb7c1", "f087b8d8f8cd"),
]

UNUSUAL = [
    ("two people for a week", term(1, 2, [2], 0, 0, 0), "04448443a2d1"),
    ("crews of 20", term(30, 64, [16, 16, 20, 20], 2, 21, 5), "056e0b285fbf"),
    ("a full rotation", term(16, 64, [4] * 16, 16, 0, 5), "91d9936f1d63"),
    ("80 bays", term(10, 64, ["2, 2, 2, 2"] * 20, 3, 10, 5), "bd4d636690dc"),
    ("150 weeks", term(150, 8, [4, 5], 2, 3, 1), "fe644996d978"),
]

for label, text, week, planned, replanned in EVERYDAY:
    Path("term").write_text(text)
    Path("plan").write_bytes(run(label, planned, "plan", "term"))
    Path("term").write_text(text + f"leaves Apprentice 7: after week {week - 1}\n")
    run(f"{label}, from week {week}", replanned, "replan", "term", "plan", "--from", str(week))

for label, text, planned in UNUSUAL:
    Path("term").write_text(text)
    run(label, planned, "plan", "term", "--swaps", "200000")
