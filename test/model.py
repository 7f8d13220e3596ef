"""Reads a term file and a printed plan, and checks the one against the other by README.md's rules.

It shares nothing with the program, and only reads what the scripts here write.
"""
import re
from collections import Counter, defaultdict
from itertools import combinations


def weeks_in(runs):
    """Returns the weeks in a list such as "3, 5-6"."""
    ends = [run.split("-") for run in runs.split(", ")]
    return {week for run in ends for week in range(int(run[0]), int(run[-1]) + 1)}


def pairs_in(names):
    return set(map(frozenset, combinations(names, 2)))


class Term:
    """Its lines for the weeks and the apprentices have to come first."""

    def __init__(self, text):
        self.names, self.sizes, self.apart, self.left_after = [], {}, set(), {}
        self.away, self.closed = defaultdict(set), defaultdict(set)
        self.stations = []  # each is a name, a workshop and a set of weeks
        for line in text.splitlines():
            self.read_line(*re.fullmatch(r"(\w+) ?(.*): (.*)", line).groups())

    def read_line(self, kind, subject, value):
        items = value.split(", ")
        if kind == "weeks":
            self.weeks = range(1, int(value) + 1)
        elif kind == "apprentices":
            self.names += items
        elif kind == "workshop":
            self.sizes[subject] = [int(size) for size in items]
        elif kind == "apart":
            self.apart |= pairs_in(items)
        elif kind == "absent":
            self.away[subject] |= weeks_in(value)
        elif kind == "leaves":
            self.left_after[subject] = int(value.split()[-1])
            self.away[subject] |= set(self.weeks[self.left_after[subject]:])
        elif kind == "closed":
            self.closed[subject] |= weeks_in(value)
        else:
            assert kind == "required", kind
            shop, _, when = subject.partition(", ")
            weeks = weeks_in(when.split()[-1]) if when else set(self.weeks)
            self.stations += [(name, shop, weeks)
                              for name in (self.names if value == "everyone" else items)]


def workshop_of(label):
    return label.split(",")[0]


class Plan:
    """A printed plan. Its numbers are counted from its crews, and not read from its summary."""

    def __init__(self, text):
        self.text = text
        weeks, _, self.summary = text.partition("Summary\n")
        self.week_texts = dict(enumerate(re.split(r"(?m)^(?=Week \d+$)", weeks)[1:], 1))

        # Each week has a label and some names for each of its crews.
        self.crews = {week: [(label, names.split(", "))
                             for label, names in re.findall(r"(?m)^ *(\w.*): (.*)$", lines)]
                      for week, lines in self.week_texts.items()}
        self.places = {(name, week): label for week, crews in self.crews.items()
                       for label, names in crews for name in names}

        groups = [names for crews in self.crews.values() for _, names in crews]
        self.meetings = Counter(pair for names in groups for pair in pairs_in(names))
        self.pairs = len(self.meetings)
        self.alone = sum(len(names) == 1 for names in groups)

    def moves_from(self, posted):
        """Returns the name and the week of each move."""
        return [key for key, label in self.places.items() if label != posted.places[key]]


def check(term, plan, first_week=1, posted=None):
    """Checks every rule from `first_week` on, and the whole summary, with moves from `posted`."""
    assert list(plan.crews) == list(term.weeks)
    for week in term.weeks[first_week - 1:]:
        check_week(term, plan, week)

    for name, shop, weeks in term.stations:
        is_let_off = name in term.left_after and term.left_after[name] < max(weeks)
        is_done = any(workshop_of(plan.places.get((name, week), "")) == shop for week in weeks)
        assert is_done or is_let_off, (name, shop, weeks)

    expected = summary(term, plan) + (list_of_moves(term, plan, posted) if posted else "")
    assert plan.summary == expected, (plan.summary, expected)


def check_week(term, plan, week):
    crews = plan.crews[week]
    away = [name for name in term.names if week in term.away[name]]
    closed = [shop for shop in term.sizes if week in term.closed[shop]]
    assert sorted(away + [name for _, names in crews for name in names]) == sorted(term.names), week
    assert len({label for label, _ in crews}) == len(crews), week

    lines = [f"Week {week}"]
    for label, names in crews:
        shop, _, number = label.partition(", crew ")
        assert bool(number) == (len(term.sizes[shop]) > 1), (week, label)
        assert shop not in closed, (week, label)
        assert len(names) <= term.sizes[shop][int(number or 1) - 1], (week, label)
        assert term.apart.isdisjoint(pairs_in(names)), (week, label)
        lines.append(f"  {label}: " + ", ".join(names))

    lines += [f"  # {note}: " + ", ".join(names)
              for note, names in (("Closed", closed), ("Away", away)) if names]
    assert plan.week_texts[week] == "\n".join(lines) + "\n\n", week


def summary(term, plan):
    size = len(term.names)
    classmates = [sum(name in pair for pair in plan.meetings) for name in term.names]
    low, high = min(classmates), max(classmates)
    spread = low if low == high else f"{low} to {high}"
    text = f"  Pairs who work together: {plan.pairs} of {size * (size - 1) // 2}\n"
    text += f"  Classmates each works with: {spread} of {size - 1}\n"
    text += f"  Repeated pairings: {sum(plan.meetings.values()) - plan.pairs}\n"
    for at, name in enumerate(term.names):
        counts = [(other, plan.meetings[frozenset((name, other))]) for other in term.names[at + 1:]]
        repeats = [f"{other} ({count} weeks)" for other, count in counts if count > 1]
        text += f"    {name} with {', '.join(repeats)}\n" if repeats else ""
    return text


def list_of_moves(term, plan, posted):
    moves = sorted(plan.moves_from(posted), key=lambda move: (term.names.index(move[0]), move[1]))
    return f"  Moves: {len(moves)}\n" + "".join(
        f"    {name} in week {week}: "
        f"from {posted.places[name, week]} to {plan.places[name, week]}\n"
        for name, week in moves)
