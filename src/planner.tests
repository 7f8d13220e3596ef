import ./plan { Crew }
import ./samples { full_rotation, school }

const brief = Effort { swaps_per_week: 5000, seed: 1 }

// In a term of two weeks, this is enough for the repair to get to its blind swaps.
const patient = Effort { swaps_per_week: 200_000, seed: 1 }

fn obstacle(term: Term, past: List<Week> = []) -> Text {
  _ = make_plan(term, past, brief) catch :impossible(reason) { return reason }
  "nothing"
}

test "what counting rules out is explained" {
  expect obstacle(school(2, 5, 2, "2", "absent P0: 1"))
    == "week 2 has 5 apprentices, but only 4 places"
  expect obstacle(school(3, 2, 3, "2", full_rotation(3) + "absent P1: 2"))
    == "P1 needs W0, W1, W2 in weeks 1-3, but is there for 2 weeks"
  expect obstacle(school(3, 5, 3, "2", "required W1, weeks 2-3: everyone"))
    == "W1 has 4 places in weeks 2-3, but is required for 5 apprentices"
}

test "a closed workshop has no places, but only in those weeks" {
  term = school(3, 4, 2, "1, 2", "closed W0: 1-2\nabsent P0: 1")
  expect obstacle(term) == "week 2 has 4 apprentices, but only 3 places (closed: W0)"
  expect obstacle(term, [[], []]) == "nothing"
}

test "a closure lets nobody off a station" {
  expect obstacle(school(3, 4, 3, "2", "required W1: everyone\nclosed W1: 1, 3"))
    == "W1 has 2 places in weeks 1-3 (closed for 2 weeks), but is required for 4 apprentices"
  expect obstacle(school(3, 4, 3, "2", "required W1, week 2: P3\nclosed W1: 2"))
    == "W1 has 0 places in week 2 (closed for 1 week), but is required for 1 apprentice"

  term = school(3, 4, 3, "2", "required W1: P3\nclosed W1: 2\nabsent P3: 3")
  expect obstacle(term) == "nothing"
  expect obstacle(term, [[]]) == "P3 needs W1 in weeks 2-3, but is away whenever it's open"
}

test "past weeks use up time, and their visits count" {
  past: List<Week> = [[Crew { workshop: 0, members: 0b11 }]]
  expect obstacle(school(2, 2, 3, "2", "required W0: P0\nrequired W1: P0"), past) == "nothing"
  expect obstacle(school(2, 2, 3, "2", "required W2: P0\nrequired W1: P0"), past)
    == "P0 needs W2, W1 in week 2, but is there for 1 week"
  expect obstacle(school(2, 2, 3, "2", "required W2, week 1: P0"), past) == "nothing"
}

test "a search that fails says what it couldn't arrange" {
  expect make_plan(school(1, 2, 1, "2", "apart: P0, P1"), [], brief) fails :not_found([
    "P0 and P1 apart in week 1",
  ])
}

type Apprentice = Int where 0 <= it < 4
type Workshop = Int where 0 <= it < 2
type Room = Int where 0 <= it <= 4
type WeekNumber = Int where 1 <= it <= 2

type Rule =
  | apart(Apprentice, Apprentice)
  | absent(Apprentice, WeekNumber)
  | closed(Workshop, WeekNumber)
  | required(Apprentice, Workshop)
  | pinned(Apprentice, Workshop, WeekNumber)

fn rule_line(rule: Rule) -> Text {
  match rule {
    :apart(a, b) => if a == b { "" } else { "apart: P{a}, P{b}" }
    :absent(a, week) => "absent P{a}: {week}"
    :closed(workshop, week) => "closed W{workshop}: {week}"
    :required(a, workshop) => "required W{workshop}: P{a}"
    :pinned(a, workshop, week) => "required W{workshop}, week {week}: P{a}"
  }
}

// Tries every way to split two weeks between two workshops.
fn has_any_plan(term: Term) -> Bool {
  for choice in 0..256 {
    weeks: List<Week> = List.filled_by(2, week => {
      second = u64(choice >> (4 * week)) & term.present[week]
      [
        Crew { workshop: 0, members: term.present[week] & ~second },
        Crew { workshop: 1, members: second },
      ]
    })

    if plan.is_valid(term, [], weeks) { return true }
  }

  false
}

test "a small term is planned exactly when it has a plan" (
  rules: List<Rule>,
  a: Room,
  b: Room,
  seed: u8,
) {
  lines = rules.map(rule_line).join("\n")
  term = school(2, 4, 0, "", "workshop W0: {a}\nworkshop W1: {b}\n{lines}")
  _ = make_plan(term, [], Effort { ..patient, seed }) catch _ {
    expect not has_any_plan(term)
    return
  }

  expect has_any_plan(term)
}

// With only 5,000 swaps, nearly half of all seeds give up on this one.
test "a small term with a dead end is planned" {
  rules = "apart: P1, P0\napart: P1, P2\nabsent P3: 1\nrequired W1: P1\nrequired W0: P0, P1, P3"
  term = school(2, 4, 2, "2", rules)
  expect plan.is_valid(term, [], make_plan(term, [], Effort { ..patient, seed: each(1..10) }))
}
