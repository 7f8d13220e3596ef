import ./plan { Crew }
import ./samples { school }

test "an outline passes over what it can't read" {
  text = "W0: P0\nWeek 1\nnonsense\nW9: P0\nW0: P9\nWeek 2\nW1, crew 2: P1\nSummary\nMissed: P0"
  expect read_outline(school(3, 3, 2, "2"), text) == [[], [Crew { workshop: 1, members: 0b10 }]]
}
