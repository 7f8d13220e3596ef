import ./samples { two_crews }
import ./term_file

// Ada is bit 0 and Di is bit 3. Each week has the Forge's crew, and then the Lathe's.
const term_text = """
  weeks: 2
  apprentices: Ada, Ben, Cy, Di
  workshop Forge: 2
  workshop Lathe: 3
  apart: Ada, Ben
  absent Di: 2
  required Forge, week 1: Di
  required Forge: Cy
  """

const first = two_crews(0b1001, 0b0110)
const second = two_crews(0b0101, 0b0010)

fn accepts(past: List<Week>, plan: List<Week>) -> Bool {
  is_valid(term_file.parse(term_text), past, plan)
}

test "a plan that keeps the rules is accepted" {
  expect accepts([], [first, second]) and accepts([first], [first, second])
}

test "nobody may be left out, placed twice, or placed while they're away" {
  expect not accepts([], [first, two_crews(0b0101, 0)])
  expect not accepts([], [first, two_crews(0b0101, 0b0110)])
  expect not accepts([], [first, two_crews(0b0101, 0b1010)])
}

test "a workshop may not be overfull, or have an extra crew" {
  expect not accepts([], [two_crews(0b1101, 0b0010), second])
  expect not accepts([], [first, second + [Crew { workshop: 0, members: 0 }]])
}

test "nobody may be in a workshop while it's closed, but in the past" {
  closing = term_file.parse(term_text.replace("apart: Ada, Ben", "closed Forge: 2"))
  (both, lathe_only) = (two_crews(0b1100, 0b0011), two_crews(0, 0b0111))
  expect is_valid(closing, [], [both, lathe_only])
  expect not is_valid(closing, [], [both, second])
  expect is_valid(closing, [both, second], [both, second])
}

test "a pair that's marked apart may not share a crew" {
  expect not accepts([], [first, two_crews(0b0100, 0b0011)])
}

test "a station has to be done, and within its weeks" {
  expect not accepts([], [first, two_crews(0b0001, 0b0110)])
  expect not accepts([], [two_crews(0b0101, 0b1010), second])
}

test "the past may break the rules, but may not change" {
  bad = two_crews(0, 0b1111)
  expect accepts([bad], [bad, second])
  expect not accepts([bad], [first, second])
}

test "a plan has to cover the whole term" {
  expect not accepts([], [two_crews(0b1100, 0b0011)]) and not accepts([first], [first])
  expect not accepts([], [first, second, second])
}

test "a visit counts from a station's first week to its last, and only in its workshop" {
  (visit, workshop) = (each(0..5), each(0..2))
  weeks = List.filled_by(5, at => if at == visit { two_crews(1, 0) } else { two_crews(0, 0) })
  station = Requirement { person: 0, workshop, weeks: term.Weeks { start: 1, end: 4 } }
  expect is_met(station, weeks) == (workshop == 0 and visit is 1..=3)
}

test "a station is owed until it's done or its weeks have passed" {
  asked = term_file.parse(term_text)
  expect outstanding(asked, []) == asked.requirements
  expect outstanding(asked, [two_crews(0, 0b1111)]) == asked.requirements[1..]
  expect outstanding(asked, [two_crews(0b0100, 0b1011)]).is_empty()
}
