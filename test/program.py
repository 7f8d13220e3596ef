"""Runs the built program, $PROGRAM, for the scripts here. Every plan is checked by model.py.

To run a script by hand, start it in an empty folder. It prints how long each run takes.
"""
import os
import subprocess
import time
from pathlib import Path

from model import Plan, Term, check


def numbered(count, prefix="P"):
    return [f"{prefix}{n}" for n in range(count)]


def school(weeks, names, workshops, required=0):
    """Returns a term file with workshops W0, W1 and so on, which have the given crew sizes.

    Everyone is required in the first `required` of them.
    """
    lines = [f"weeks: {weeks}", "apprentices: " + ", ".join(names)]
    lines += [f"workshop W{n}: {sizes}" for n, sizes in enumerate(workshops)]
    lines += [f"required W{n}: everyone" for n in range(required)]
    return "\n".join(lines) + "\n"


def run(*arguments):
    arguments = list(map(str, arguments))
    start = time.perf_counter()
    output = subprocess.run([os.environ["PROGRAM"], *arguments], check=True,
                            stdout=subprocess.PIPE).stdout
    print(f"{time.perf_counter() - start:7.3f} s  {' '.join(arguments)}")
    return output.decode()


def plan(term, *options):
    Path("term").write_text(term)
    printed = Plan(run("plan", "term", *options))
    check(Term(term), printed)
    return printed


def replan(term, old, first_week, *options):
    """`old` is a Plan, whose past has to be printed again as it is."""
    Path("term").write_text(term)
    Path("old").write_text(old.text)
    printed = Plan(run("replan", "term", "old", "--from", first_week, *options))
    assert all(printed.week_texts[week] == old.week_texts[week] for week in range(1, first_week))
    check(Term(term), printed, first_week, old if {"--keep", "--moves"} & set(options) else None)
    return printed
