import ./people
import ./plan { Crew }
import ./samples { full_rotation, school }
import ./term { Requirement, Weeks }

const brief = Effort { swaps_per_week: 5000, seed: 1 }

// In a term of two weeks, this is enough for the repair to get to its blind swaps.
const patient = Effort { swaps_per_week: 200_000, seed: 1 }

fn obstacle(term: Term, past: List<Week> = []) -> Text {
  _ = make_plan(term, past, brief) catch :impossible(reason) { return reason }
  "nothing"
}

test "what counting rules out is explained" {
  expect obstacle(school(2, 5, 2, "2", "absent P0: 1"))
    == "week 2 has 5 apprentices, but only 4 places"
  expect obstacle(school(3, 2, 3, "2", full_rotation(3) + "absent P1: 2"))
    == "P1 needs W0, W1, W2 in weeks 1-3, but is there for 2 weeks"
  expect obstacle(school(3, 5, 3, "2", "required W1, weeks 2-3: everyone"))
    == "W1 has 4 places in weeks 2-3, but is required for 5 apprentices"
}

test "a closed workshop has no places, but only in those weeks" {
  term = school(3, 4, 2, "1, 2", "closed W0: 1-2\nabsent P0: 1")
  expect obstacle(term) == "week 2 has 4 apprentices, but only 3 places (closed: W0)"
  expect obstacle(term, [[], []]) == "nothing"
}

test "a closure lets nobody off a station" {
  expect obstacle(school(3, 4, 3, "2", "required W1: everyone\nclosed W1: 1, 3"))
    == "W1 has 2 places in weeks 1-3 (closed for 2 weeks), but is required for 4 apprentices"
  expect obstacle(school(3, 4, 3, "2", "required W1, week 2: P3\nclosed W1: 2"))
    == "W1 has 0 places in week 2 (closed for 1 week), but is required for 1 apprentice"

  term = school(3, 4, 3, "2", "required W1: P3\nclosed W1: 2\nabsent P3: 3")
  expect obstacle(term) == "nothing"
  expect obstacle(term, [[]]) == "P3 needs W1 in weeks 2-3, but is away whenever it's open"
}

test "past weeks use up time, and their visits count" {
  past: List<Week> = [[Crew { workshop: 0, members: 0b11 }]]
  expect obstacle(school(2, 2, 3, "2", "required W0: P0\nrequired W1: P0"), past) == "nothing"
  expect obstacle(school(2, 2, 3, "2", "required W2: P0\nrequired W1: P0"), past)
    == "P0 needs W2, W1 in week 2, but is there for 1 week"
  expect obstacle(school(2, 2, 3, "2", "required W2, week 1: P0"), past) == "nothing"
}

test "a search that fails says what it couldn't arrange" {
  expect make_plan(school(1, 2, 1, "2", "apart: P0, P1"), [], brief) fails :not_found([
    "P0 and P1 apart in week 1",
  ])
}

type Apprentice = Int where 0 <= it < 4
type Workshop = Int where 0 <= it < 2
type Room = Int where 0 <= it <= 4
type WeekNumber = Int where 1 <= it <= 2

type Rule =
  | apart(Apprentice, Apprentice)
  | absent(Apprentice, WeekNumber)
  | closed(Workshop, WeekNumber)
  | required(Apprentice, Workshop)
  | pinned(Apprentice, Workshop, WeekNumber)

fn rule_line(rule: Rule) -> Text {
  match rule {
    :apart(a, b) => if a == b { "" } else { "apart: P{a}, P{b}" }
    :absent(a, week) => "absent P{a}: {week}"
    :closed(workshop, week) => "closed W{workshop}: {week}"
    :required(a, workshop) => "required W{workshop}: P{a}"
    :pinned(a, workshop, week) => "required W{workshop}, week {week}: P{a}"
  }
}

// Tries every way to split two weeks between two workshops.
fn has_any_plan(term: Term) -> Bool {
  for choice in 0..256 {
    weeks: List<Week> = List.filled_by(2, week => {
      second = u64(choice >> (4 * week)) & term.present[week]
      [
        Crew { workshop: 0, members: term.present[week] & ~second },
        Crew { workshop: 1, members: second },
      ]
    })

    if plan.is_valid(term, [], weeks) { return true }
  }

  false
}

test "a small term is planned exactly when it has a plan" (
  rules: List<Rule>,
  a: Room,
  b: Room,
  seed: u8,
) {
  lines = rules.map(rule_line).join("\n")
  term = school(2, 4, 0, "", "workshop W0: {a}\nworkshop W1: {b}\n{lines}")
  _ = make_plan(term, [], Effort { ..patient, seed }) catch _ {
    expect not has_any_plan(term)
    return
  }

  expect has_any_plan(term)
}

// With only 5,000 swaps, nearly half of all seeds give up on this one.
test "a small term with a dead end is planned" {
  rules = "apart: P1, P0\napart: P1, P2\nabsent P3: 1\nrequired W1: P1\nrequired W0: P0, P1, P3"
  term = school(2, 4, 2, "2", rules)
  expect plan.is_valid(term, [], make_plan(term, [], Effort { ..patient, seed: each(1..10) }))
}

// Returns all that could rightly be said of some of the stations that are owed, each of which is
// given with just the weeks that it has left.
fn fair_reasons(term: Term, owed: [Requirement]) -> List<Text> {
  var reasons = List<Text>()
  for choice in 1..1 << owed.size {
    group = people.members(u64(choice)).map(at => owed[at])
    (starts, ends) =
      (group.map(each => each.weeks.start).sorted(), group.map(each => each.weeks.end).sorted())
    weeks = Weeks { start: starts[0], end: ends[group.size - 1] }
    (person, workshop) = (group[0].person, group[0].workshop)
    workshops = Set.of(group.map(each => "W{each.workshop}")).keys()
    visitors = Set.of(group.map(each => each.person)).size
    if visitors == 1 {
      there = term.present[weeks.start..weeks.end].count(present => people.has(present, person))
      reasons.push(
        "P{person} needs {workshops.join(", ")} in {weeks.label()}, but is there for {there.with_noun("week")}"
      )
    }

    if workshops.size == 1 {
      places = term.bays[workshop].size * (weeks.end - weeks.start)
      reasons.push(
        "W{workshop} has {places.with_noun("place")} in {weeks.label()}, but is required for {visitors.with_noun("apprentice")}"
      )
    }

    if group.size == 1 { reasons.push("P{person} at W{workshop} in {weeks.label()}") }
  }

  reasons
}

// In the past, nobody went to a station.
test "a reason gives just the weeks that are left for the stations that it speaks of" (seed: u8) {
  var rng = random.new(seed)
  for _ in 0..40 {
    var rules = "workshop Hall: 3\n"
    for _ in 0..3 + rng.below(4) {
      first = 1 + rng.below(4)
      rules.add(
        "required W{rng.below(2)}, weeks {first}-{first + rng.below(5 - first)}: P{rng.below(3)}\n"
      )
    }

    for _ in 0..rng.below(6) { rules.add("absent P{rng.below(3)}: {1 + rng.below(4)}\n") }
    (term, past) = (school(4, 3, 2, "1", rules), List.filled_by(rng.below(4), _ => List<Crew>()))
    owed = term.requirements.filter(each => each.weeks.end > past.size).map(each => Requirement {
      ..each,
      weeks: Weeks { start: max(each.weeks.start, past.size), end: each.weeks.end },
    })

    _ = make_plan(term, past, Effort { swaps_per_week: 200, seed }) catch refusal {
      given: List<Text> = match refusal {
        :impossible(reason) => [reason]
        :not_found(faults) => faults
      }

      for reason in given { expect fair_reasons(term, owed).has(reason) }
      continue
    }
  }
}
