// `--keep` and `--moves` replan around the posted timetable.
import server/scenarios { CommandResult, run_command }
import ../main { class_of_six, refusal, with_term_and_plan }

const six_in_three_workshops =
  "weeks: 3\n{class_of_six}workshop Welding: 3\nworkshop Joinery: 2\nworkshop Wiring: 2\n"

// This keeps the rules of that term.
const timetable_in_pairs = """
  Week 1
    Welding: Ada, Ben
    Joinery: Cho, Dev
    Wiring: Eve, Finn

  Week 2
    Welding: Ada, Cho
    Joinery: Ben, Eve
    Wiring: Dev, Finn

  Week 3
    Welding: Cho, Eve
    Joinery: Ada, Dev
    Wiring: Ben, Finn


  """

const ada_and_ben_newly_apart = "weeks: 3\n{class_of_six}workshop Welding: 3\nworkshop Joinery: 3\n"
  + "required Welding: Finn\nrequired Joinery: Ada\napart: Ada, Ben\n"

// Its last week breaks two of that term's rules, since Ada is with Ben, and never gets Joinery.
const timetable_in_threes = """
  Week 1
    Welding: Ada, Ben, Cho
    Joinery: Dev, Eve, Finn

  Week 2
    Welding: Ada, Cho, Dev
    Joinery: Ben, Eve, Finn

  Week 3
    Welding: Ada, Ben, Finn
    Joinery: Cho, Dev, Eve

  """

test "--keep just takes a leaver out, even if that leaves someone alone" with scenarios {
  with_term_and_plan(
    six_in_three_workshops + "leaves Finn: after week 1",
    timetable_in_pairs,
    () => {
      expect run_command("replan term old --from 2 --swaps 20000 --keep") == CommandResult {
        stdout: timetable_in_pairs
            .replace("Dev, Finn", "Dev\n  # Away: Finn")
            .replace("Ben, Finn", "Ben\n  # Away: Finn")
          + """
            Summary
              Pairs who work together: 7 of 15
              Classmates each works with: 1 to 3 of 5
              Repeated pairings: 0
              Moves: 0

            """,
      }
    },
  )
}

test "someone with no posted crew is added, and can force a move" with scenarios {
  term = "weeks: 2\n{class_of_six}workshop Welding: 2\nworkshop Joinery: 4\n"
    + "required Welding: Finn\nrequired Welding: Cho\nabsent Finn: 1\n"
  first = "Week 1\n  Welding: Ada, Ben\n  Joinery: Cho, Dev, Eve\n\nWeek 2\n"
  second = "  Welding: Ada, Cho\n  Joinery: Ben, Dev, Eve\n"
  with_term_and_plan(term, first + second, () => {
    expect run_command("replan term old --from 2 --swaps 20000 --keep") == CommandResult {
      stdout: first + """
          Welding: Cho, Finn
          Joinery: Ada, Ben, Dev, Eve

        Summary
          Pairs who work together: 9 of 15
          Classmates each works with: 1 to 4 of 5
          Repeated pairings: 2
            Ada with Ben (2 weeks)
            Dev with Eve (2 weeks)
          Moves: 1
            Ada in week 2: from Welding to Joinery
            Finn in week 2: added to Welding

        """,
    }
  })
}

test "--keep mends two rules with one trade, and the ranking picks which" with scenarios {
  with_term_and_plan(ada_and_ben_newly_apart, timetable_in_threes, () => {
    expect run_command("replan term old --from 2 --swaps 20000 --keep") == CommandResult {
      stdout: timetable_in_threes.cut_text("Week 3").0 + """
        Week 3
          Welding: Ben, Dev, Finn
          Joinery: Ada, Cho, Eve

        Summary
          Pairs who work together: 13 of 15
          Classmates each works with: 3 to 5 of 5
          Repeated pairings: 5
            Ada with Cho (3 weeks)
            Ben with Finn (2 weeks)
            Dev with Finn (2 weeks)
            Eve with Finn (2 weeks)
          Moves: 2
            Ada in week 3: from Welding to Joinery
            Dev in week 3: from Joinery to Welding

        """,
    }
  })
}

test "those whose crew has gone are moved, even within their workshop" with scenarios {
  term = "weeks: 2\n{class_of_six}workshop Welding: 3\nworkshop Joinery: 3\n"
  first =
    "Week 1\n  Welding, crew 1: Ada, Ben\n  Welding, crew 2: Cho, Dev\n  Joinery: Eve, Finn\n\n"
  second =
    "Week 2\n  Welding, crew 1: Ada, Eve\n  Welding, crew 2: Ben, Cho\n  Joinery: Dev, Finn\n"
  with_term_and_plan(term, first + second, () => {
    expect run_command("replan term old --from 2 --swaps 20000 --keep") == CommandResult {
      stdout: first + """
        Week 2
          Welding: Ada, Cho, Eve
          Joinery: Ben, Dev, Finn

        Summary
          Pairs who work together: 9 of 15
          Classmates each works with: 3 of 5
          Repeated pairings: 0
          Moves: 2
            Ben in week 2: from Welding, crew 2 to Joinery
            Cho in week 2: from Welding, crew 2 to Welding

        """,
    }
  })
}

test "with nothing posted, --keep plans as a plain replan does" with scenarios {
  first_week = timetable_in_pairs.cut_text("Week 2").0
  with_term_and_plan(six_in_three_workshops, first_week, () => {
    expect run_command("replan term old --from 2 --swaps 20000 --keep").stdout
      == run_command("replan term old --from 2 --swaps 20000").stdout + "  Moves: 0\n"
  })
}

test "a week that isn't posted takes no moves, and an old list of moves isn't read" with scenarios {
  term = "weeks: 3\napprentices: Ada, Ben, Cho, Dev\nworkshop Welding: 2\nworkshop Joinery: 2\n"
    + "required Joinery: Ada\n"
  weeks = "Week 1\n  Welding: Ada, Ben\n  Joinery: Cho, Dev\n\n"
    + "Week 2\n  Welding: Ada, Cho\n  Joinery: Ben, Dev\n\n"
  ending = "Summary\n  Moves: 1\n    Ben in week 2: from Welding to Joinery\n"
  with_term_and_plan(term, weeks + ending, () => {
    expect run_command("replan term old --from 2 --swaps 20000 " + each("--keep", "--moves 0"))
      == CommandResult {
        stdout: weeks + """
          Week 3
            Welding: Ben, Cho
            Joinery: Ada, Dev

          Summary
            Pairs who work together: 6 of 6
            Classmates each works with: 3 of 3
            Repeated pairings: 0
            Moves: 0

          """,
      }
  })
}

test "--moves spends only the moves that gain something" with scenarios {
  with_term_and_plan(
    six_in_three_workshops + "leaves Finn: after week 2",
    timetable_in_pairs,
    () => {
      expect run_command("replan term old --from 2 --swaps 20000 --moves 2") == CommandResult {
        stdout: timetable_in_pairs.cut_text("Week 3").0 + """
          Week 3
            Welding: Ben, Cho, Eve
            Joinery: Ada, Dev
            # Away: Finn

          Summary
            Pairs who work together: 9 of 15
            Classmates each works with: 2 to 4 of 5
            Repeated pairings: 1
              Ben with Eve (2 weeks)
            Moves: 1
              Ben in week 3: from Wiring to Welding

          """,
      }
    },
  )
}

test "too few moves print nothing, and the message gives the fewest found" with scenarios {
  with_term_and_plan(ada_and_ben_newly_apart, timetable_in_threes, () => {
    expect run_command("replan term old --from 2 --swaps 20000 --moves 1")
      == refusal(1, "no plan was found within 1 move. The fewest found was 2")
  })
}

test "a slip in a posted week is bad input, but a plain replan passes over it" with scenarios {
  slipped = timetable_in_pairs.replace("Ada, Dev", "Ada, Deb")
  with_term_and_plan(six_in_three_workshops, slipped, () => {
    expect run_command("replan term old --from 2 --swaps 20000 --keep")
      == refusal(2, `old:13: "Deb" isn't one of the term's apprentices`)
    expect run_command("replan term old --from 2 --swaps 20000").exit_code == 0
  })
}

test "both options at once, or fewer than no moves, are bad input" with scenarios {
  with_term_and_plan(six_in_three_workshops, timetable_in_pairs, () => {
    result = run_command(
      "replan term old --from 2 --swaps 20000 " + each("--keep --moves 0", "--moves -1", "--moves")
    )
    expect result.exit_code == 2 and result.stdout == ""
  })
}
