import ./samples { school, two_crews }

test "each repeated pair is listed once, with any station that was missed" {
  term = school(3, 5, 2, "3", "required W1, weeks 1-2: P0, P4")
  expect write(term, [
    two_crews(0b00111, 0b11000),
    two_crews(0b00111, 0b11000),
    two_crews(0b00011, 0b11100),
  ]) == """
    Summary
      Pairs who work together: 6 of 10
      Classmates each works with: 2 to 4 of 4
      Repeated pairings: 6
        P0 with P1 (3 weeks), P2 (2 weeks)
        P1 with P2 (2 weeks)
        P3 with P4 (3 weeks)
      Missed: P0 at W1 in weeks 1-2

    """
}

test "one apprentice has nobody to meet" {
  expect write(school(1, 1, 2, "1"), [two_crews(1, 0)]).contains("together: 0 of 0\n")
}
