// Plans and replans for terms with a workshop that's closed.
import server/scenarios { CommandResult, run_command }
import ../main { class_of_six, refusal, with_term, with_term_and_plan }

const six_who_can_spare_welding =
  "weeks: 3\n{class_of_six}workshop Welding: 2\nworkshop Joinery: 3\nworkshop Wiring: 3\n"

const timetable_before_closure = """
  Week 1
    Welding: Ada, Ben
    Joinery: Cho, Dev
    Wiring: Eve, Finn

  Week 2
    Welding: Ada, Cho
    Joinery: Ben, Eve
    Wiring: Dev, Finn

  Week 3
    Welding: Cho, Finn
    Joinery: Ada, Eve
    Wiring: Ben, Dev

  """

// This is the best that --keep can make of that timetable, if Welding is closed in week 2.
const replan_after_closure = """
  Week 1
    Welding: Ada, Ben
    Joinery: Cho, Dev
    Wiring: Eve, Finn

  Week 2
    Joinery: Ben, Cho, Eve
    Wiring: Ada, Dev, Finn
    # Closed: Welding

  Week 3
    Welding: Cho, Finn
    Joinery: Ada, Eve
    Wiring: Ben, Dev

  Summary
    Pairs who work together: 12 of 15
    Classmates each works with: 4 of 5
    Repeated pairings: 0
    Moves: 2
      Ada in week 2: from Welding to Wiring
      Cho in week 2: from Welding to Joinery

  """

test "a workshop opens again after it's been closed" with scenarios {
  term = """
    weeks: 3
    apprentices: Ada, Ben, Cho
    workshop Welding: 3
    workshop Joinery: 3
    closed Welding: 1, 3
    closed Joinery: 2
    """

  with_term(term, () => {
    expect run_command("plan term") == CommandResult {
      stdout: """
        Week 1
          Joinery: Ada, Ben, Cho
          # Closed: Welding

        Week 2
          Welding: Ada, Ben, Cho
          # Closed: Joinery

        Week 3
          Joinery: Ada, Ben, Cho
          # Closed: Welding

        Summary
          Pairs who work together: 3 of 3
          Classmates each works with: 2 of 2
          Repeated pairings: 6
            Ada with Ben (3 weeks), Cho (3 weeks)
            Ben with Cho (3 weeks)

        """,
    }
  })
}

test "closed workshops are listed as in their own lines, before those who are away" with scenarios {
  term = """
    closed wiring: 1-2   # rewiring the benches
    closed JOINERY: 3
    closed Welding: 2-3
    weeks: 3
    apprentices: Ada, Ben, Cho
    workshop Welding: 2, 2
    workshop Joinery: 3
    workshop Wiring: 3
    absent Cho: 2
    closed Welding: 1-2, 2
    """

  with_term(term, () => {
    expect run_command("plan term") == CommandResult {
      stdout: """
        Week 1
          Joinery: Ada, Ben, Cho
          # Closed: Welding, Wiring

        Week 2
          Joinery: Ada, Ben
          # Closed: Welding, Wiring
          # Away: Cho

        Week 3
          Wiring: Ada, Ben, Cho
          # Closed: Welding, Joinery

        Summary
          Pairs who work together: 3 of 3
          Classmates each works with: 2 of 2
          Repeated pairings: 4
            Ada with Ben (3 weeks), Cho (2 weeks)
            Ben with Cho (2 weeks)

        """,
    }
  })
}

test "everyone still meets in the workshops that are open" with scenarios {
  term = """
    weeks: 3
    apprentices: Ada, Ben, Cho, Dev
    workshop Welding: 4
    workshop Joinery: 2
    workshop Wiring: 2
    required Joinery, week 1: Ada
    required Joinery, week 1: Ben
    required Joinery, week 2: Ada
    required Joinery, week 2: Cho
    required Wiring, week 3: Ada
    closed Welding: 1-3
    """

  with_term(term, () => {
    expect run_command("plan term") == CommandResult {
      stdout: """
        Week 1
          Joinery: Ada, Ben
          Wiring: Cho, Dev
          # Closed: Welding

        Week 2
          Joinery: Ada, Cho
          Wiring: Ben, Dev
          # Closed: Welding

        Week 3
          Joinery: Ben, Cho
          Wiring: Ada, Dev
          # Closed: Welding

        Summary
          Pairs who work together: 6 of 6
          Classmates each works with: 3 of 3
          Repeated pairings: 0

        """,
    }
  })
}

test "a replan keeps a past closure's line, and heeds a new one" with scenarios {
  term = """
    weeks: 2
    apprentices: Ada, Ben, Cho, Dev
    workshop Welding: 4
    workshop Joinery: 2
    workshop Wiring: 2
    leaves Dev: after week 1
    closed Welding: 1
    closed Joinery: 2
    """

  first = "Week 1\n  Joinery: Ada, Ben\n  Wiring: Cho, Dev\n  # Closed: Welding\n\n"
  second = "Week 2\n  Joinery: Ada, Cho\n  Wiring: Ben, Dev\n\nSummary\n"
  with_term_and_plan(term, first + second, () => {
    expect run_command("replan term old --from 2 --swaps 20000") == CommandResult {
      stdout: first + """
        Week 2
          Welding: Ada, Ben, Cho
          # Closed: Joinery
          # Away: Dev

        Summary
          Pairs who work together: 4 of 6
          Classmates each works with: 1 to 3 of 3
          Repeated pairings: 1
            Ada with Ben (2 weeks)

        """,
    }
  })
}

test "those who were posted to a closed workshop are moved, and that's counted" with scenarios {
  term = six_who_can_spare_welding + "closed Welding: 2\n"
  with_term_and_plan(term, timetable_before_closure, () => {
    expect run_command("replan term old --from 2 --swaps 20000 " + each("--keep", "--moves 2"))
      == CommandResult { stdout: replan_after_closure }
    expect run_command("replan term old --from 2 --swaps 20000 --moves 1")
      == refusal(1, "no plan was found within 1 move. The fewest found was 2")
  })
}

test "an old plan's # Closed is only a comment" with scenarios {
  unmarked = replan_after_closure.replace("  # Closed: Welding\n", "").cut_text("  Moves: ").0
  with_term_and_plan(six_who_can_spare_welding, replan_after_closure, () => {
    expect run_command("replan term old --from 2 --swaps 20000 --keep")
      == CommandResult { stdout: unmarked + "  Moves: 0\n" }
  })
}

test "a past week is kept and counted, though its workshop is now marked closed" with scenarios {
  term = six_who_can_spare_welding + "closed Welding: 1-2\nrequired Welding: Ben\n"
  with_term_and_plan(term, timetable_before_closure, () => {
    expect run_command("replan term old --from 2 --swaps 20000 --keep")
      == CommandResult { stdout: replan_after_closure }
  })
}
