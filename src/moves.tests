import ./past { Past }
import ./samples { school }

// W0 has one crew, and W1 has two. Each week has who is in each of those three.
fn listed(old_plan: Str, crews: [[u64; 3]]) -> Text {
  term = school(crews.size, 3, 1, "3", "workshop W1: 3, 3")
  weeks: List<Week> = crews.map(week => plan.in_workshops(term.bays, week))
  write(term, posted.read(term, old_plan, Past {}), weeks)
}

test "staying, being away and a week that wasn't posted aren't moves" {
  expect listed("Week 1\nW0, crew 1: P0, P2\nW1: P1", [[0b001, 0b010, 0], [0, 0, 0b111]])
    == "  Moves: 0\n"
}

test "moves and additions are listed by person and then by week, and only moves are counted" {
  old_plan = "Week 1\nW1: P2, P0\nWeek 2\nW0: P0\nW0, crew 2: P1\nW1, crew 3: P2"
  expect listed(old_plan, [[0b010, 0b001, 0b100], [0b110, 0b001, 0]]) == """
      Moves: 4
        P0 in week 2: from W0 to W1, crew 1
        P1 in week 1: added to W0
        P1 in week 2: from W0, crew 2 to W0
        P2 in week 1: from W1, crew 1 to W1, crew 2
        P2 in week 2: from W1, crew 3 to W0

    """
}
