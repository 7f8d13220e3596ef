// Terms whose best plan is known, though single swaps can't reach it.
import server/scenarios { CommandResult, run_command, write_file }
import ../main { with_term, with_term_and_plan }

// Two of the four who are kept apart have to fill the small crew. It needs a line for its weeks.
const ten_with_pairs_apart = """
  apprentices: Ada, Ben, Cho, Dev, Eve, Finn, Gus, Hana, Ivo, Jo
  workshop Welding: 9
  workshop Joinery: 2
  apart: Ada, Ben
  apart: Ada, Cho
  apart: Cho, Dev

  """

test "a class that can go through a full rotation together does" with scenarios {
  term = """
    weeks: 3
    apprentices: Ada, Ben, Cho
    workshop Welding: 4
    workshop Joinery: 4
    workshop Wiring: 4
    required Welding: everyone
    required Joinery: everyone
    required Wiring: everyone
    required Welding, week 1: Ada
    required Wiring, week 2: Ada
    """

  with_term(term, () => {
    expect run_command("plan term --swaps 20000 --seed {each(1..4)}") == CommandResult {
      stdout: """
        Week 1
          Welding: Ada, Ben, Cho

        Week 2
          Wiring: Ada, Ben, Cho

        Week 3
          Joinery: Ada, Ben, Cho

        Summary
          Pairs who work together: 3 of 3
          Classmates each works with: 2 of 2
          Repeated pairings: 6
            Ada with Ben (3 weeks), Cho (3 weeks)
            Ben with Cho (3 weeks)

        """,
    }
  })
}

test "a leaver's place in a full rotation leaves nobody alone" with scenarios {
  term = """
    weeks: 4
    apprentices: Ada, Ben, Cho, Dev, Eve, Finn
    workshop Welding: 3
    workshop Joinery: 3
    workshop Wiring: 3
    workshop Plumbing: 3
    required Welding: everyone
    required Joinery: everyone
    required Wiring: everyone
    required Plumbing: everyone
    required Plumbing, week 4: Dev
    required Welding, week 2: Dev
    required Wiring, week 2: Ben
    leaves Finn: after week 1
    """

  first = "Week 1\n  Welding: Ada, Ben, Cho\n  Joinery: Dev, Eve, Finn\n\n"
  with_term_and_plan(term, first, () => {
    expect run_command("replan term old --from 2 --swaps 200000 --seed {each(1..4)}")
      == CommandResult {
        stdout: first + """
          Week 2
            Welding: Dev, Eve
            Wiring: Ada, Ben, Cho
            # Away: Finn

          Week 3
            Wiring: Dev, Eve
            Plumbing: Ada, Ben, Cho
            # Away: Finn

          Week 4
            Joinery: Ada, Ben, Cho
            Plumbing: Dev, Eve
            # Away: Finn

          Summary
            Pairs who work together: 6 of 15
            Classmates each works with: 2 of 5
            Repeated pairings: 12
              Ada with Ben (4 weeks), Cho (4 weeks)
              Ben with Cho (4 weeks)
              Dev with Eve (4 weeks)

          """,
      }
  })
}

test "with two crews, those who are kept apart take turns in the small one" with scenarios {
  plan = "plan term --swaps 20000 --seed {each(1..4)}"
  with_term(ten_with_pairs_apart + "weeks: 2\nrequired Joinery, week 1: Ada", () => {
    expect run_command(plan) == CommandResult {
      stdout: """
        Week 1
          Welding: Ben, Cho, Eve, Finn, Gus, Hana, Ivo, Jo
          Joinery: Ada, Dev

        Week 2
          Welding: Ada, Dev, Eve, Finn, Gus, Hana, Ivo, Jo
          Joinery: Ben, Cho

        Summary
          Pairs who work together: 41 of 45
          Classmates each works with: 7 to 9 of 9
          Repeated pairings: 17
            Ada with Dev (2 weeks)
            Ben with Cho (2 weeks)
            Eve with Finn (2 weeks), Gus (2 weeks), Hana (2 weeks), Ivo (2 weeks), Jo (2 weeks)
            Finn with Gus (2 weeks), Hana (2 weeks), Ivo (2 weeks), Jo (2 weeks)
            Gus with Hana (2 weeks), Ivo (2 weeks), Jo (2 weeks)
            Hana with Ivo (2 weeks), Jo (2 weeks)
            Ivo with Jo (2 weeks)

        """,
    }

    write_file("term", ten_with_pairs_apart + "weeks: 4")
    printed = run_command(plan).stdout
    expect (printed.count("Joinery: Ada, Dev\n"), printed.count("Joinery: Ben, Cho\n")) == (2, 2)
    expect printed.contains("Pairs who work together: 41 of 45\n")
  })
}

test "of the only two plans that keep pairs apart, the one with nobody alone is chosen"
    with scenarios {
  term = """
    weeks: 1
    apprentices: Ada, Ben, Cho, Dev
    workshop Welding: 4
    workshop Joinery: 2
    required Welding: Cho
    apart: Ada, Ben
    apart: Ada, Dev
    """

  with_term(term, () => {
    expect run_command("plan term --swaps 20000 --seed {each(1..4)}") == CommandResult {
      stdout: """
        Week 1
          Welding: Ada, Cho
          Joinery: Ben, Dev

        Summary
          Pairs who work together: 2 of 6
          Classmates each works with: 1 of 3
          Repeated pairings: 0

        """,
    }
  })
}
