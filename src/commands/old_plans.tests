// Which old plans a replan reads, and which it refuses.
import sim
import server/scenarios { CommandResult, run_command, write_file }
import ../main { refusal, with_term, with_term_and_plan }

const four_in_two_workshops =
  "weeks: 3\napprentices: Ada, Ben, Cho, Dev\nworkshop Welding: 2\nworkshop Joinery: 2\n"

// These are the three ways to pair off those four for a week.
const ada_with_ben = "  Welding: Ada, Ben\n  Joinery: Cho, Dev\n\n"
const ada_with_cho = "  Welding: Ada, Cho\n  Joinery: Ben, Dev\n\n"
const ada_with_dev = "  Welding: Ada, Dev\n  Joinery: Ben, Cho\n\n"

const all_met_summary = """
  Summary
    Pairs who work together: 6 of 6
    Classmates each works with: 3 of 3
    Repeated pairings: 0

  """

const round_robin_plan =
  "Week 1\n{ada_with_ben}Week 2\n{ada_with_cho}Week 3\n{ada_with_dev}{all_met_summary}"

fn given_twice(week: Int, first: Int, second: Int) -> CommandResult {
  refusal(2, "old:{second}: week {week} is on line {first} too. Keep just one copy of it")
}

test "a past is printed as it was written, however its labels are spelled and rules were broken"
    with scenarios {
  term = four_in_two_workshops.replace("weeks: 3", "weeks: 2")
    + "required Joinery: Ada\napart: Ada, Ben\n"
  weeks = """
    # Autumn, as it happened
    Week 1
      welding: BEN,  ada, Cho  # one bench was free
      Joinery: Dev

    Week 2
      Welding,: Ada, Cho
      Joinery, crew 1: Dev, Ben


    """

  with_term_and_plan(term, weeks + "Summary\n  Pairs who work together: 6 of 6\n", () => {
    expect run_command("replan term old --from 3") == CommandResult {
      stdout: weeks + """
        Summary
          Pairs who work together: 4 of 6
          Classmates each works with: 1 to 3 of 3
          Repeated pairings: 1
            Ada with Cho (2 weeks)
          Missed: Ada at Joinery in weeks 1-2

        """,
    }
  })
}

test "a plain replan passes over slips and copies in the weeks that it plans again" with scenarios {
  term = four_in_two_workshops + "required Welding, week 3: Ada\n"
  old_plan = "Week 1\n{ada_with_ben}Week 2\n{ada_with_cho}"
    + "Week 3\n  Welding: Ada, Deb\n\nWeek 3\n  to be settled\n\nWeek 2 again\n"
  with_term_and_plan(term, old_plan, () => {
    expect run_command("replan term old --from 3") == CommandResult { stdout: round_robin_plan }
  })
}

test "posted crews are found however they're spelled, and weeks beyond the term are ignored"
    with scenarios {
  term = """
    weeks: 2
    apprentices: Ada, Ben, Cho, Dev, Eve
    workshop Welding: 2, 3
    workshop Joinery: 2
    required Welding, week 2: Cho
    required Welding, week 2: Dev
    apart: Cho, Dev
    apart: Ben, Dev
    """

  first = "Week 1\n  Welding, crew 1: Ada, Ben\n  Welding, crew 2: Cho, Dev, Eve\n\n"
  second = "Week 2\n  Welding: Ben\n  Welding, Crew 02: Ada, Cho, Dev\n  Joinery, crew1: Eve\n\n"
  with_term_and_plan(term, first + second + "Week 3\n  Painting: Ada, Gus\n", () => {
    expect run_command("replan term old --from 2 --keep") == CommandResult {
      stdout: first + """
        Week 2
          Welding, crew 1: Ben, Cho
          Welding, crew 2: Ada, Dev
          Joinery: Eve

        Summary
          Pairs who work together: 6 of 10
          Classmates each works with: 2 to 3 of 4
          Repeated pairings: 0
          Moves: 1
            Cho in week 2: from Welding, crew 2 to Welding, crew 1

        """,
    }
  })
}

test "a past crew that's on two lines is bad input" with scenarios {
  term = "weeks: 2\napprentices: Ada, Ben, Cho, Dev\nworkshop Welding: 2, 2\n"
  with_term_and_plan(term, "Week 1\n  Welding: Ada, Ben\n  welding, Crew 1: Cho, Dev\n", () => {
    expect run_command("replan term old --from 2") == refusal(
      2,
      "old:3: this crew is on line 2 too. Put it on one line, or give each crew its own number",
    )
  })
}

test "a past that has a crew for someone who had left is bad input" with scenarios {
  term = four_in_two_workshops + "leaves Dev: after week 1\n"
  with_term_and_plan(term, "Week 1\n{ada_with_ben}Week 2\n{ada_with_cho}", () => {
    expect run_command("replan term old --from 3")
      == refusal(2, "old: week 2 has a crew for Dev, whom the term file has away")
  })
}

test "a file with two plans is bad input" with scenarios {
  second_plan =
    "Week 1\n{ada_with_ben}Week 2\n{ada_with_dev}Week 3\n{ada_with_cho}{all_met_summary}"
  with_term_and_plan(four_in_two_workshops, round_robin_plan + second_plan, () => {
    expect run_command("replan term old --from 3") == given_twice(1, 1, 17)
  })
}

test "a second copy of the last past week is bad input" with scenarios {
  old_plan = round_robin_plan.replace("Week 3", "Week 2\n{ada_with_dev}Week 3")
  with_term_and_plan(four_in_two_workshops, old_plan, () => {
    expect run_command("replan term old --from 3") == given_twice(2, 5, 9)
  })
}

test "a second copy of a posted week is bad input, even after the summary" with scenarios {
  corrected = "\nWeek 03  # corrected\n  Welding: Ben, Cho\n  Joinery: Ada, Dev\n"
  with_term_and_plan(four_in_two_workshops, round_robin_plan + corrected, () => {
    expect run_command("replan term old --from 2 --moves 4") == given_twice(3, 9, 18)
  })
}

// The old plan may stop short, or run on past the term. Copies of weeks then go in anywhere after
// the originals, spelled in any way, and so do lines that only look like headings.
test "a replan is refused just if it would have to choose between two copies of a week" (_seed: u8)
    with scenarios {
  with_term(four_in_two_workshops, () => {
    for _ in 0..10 {
      length = 1 + Sim.below(4)
      (from, option) = (1 + Sim.below(min(length, 3) + 1), sim.one_of(["", "--keep", "--moves 2"]))
      used = if option == "" { from - 1 } else { min(length, 3) }
      var blocks: List<(Int?, Text)> =
        List.filled_by(length, at => (some(at + 1), "Week {at + 1}\n{ada_with_ben}"))
      blocks.push((none, all_met_summary))
      write_file("old", blocks.map(block => block.1).join(""))
      replan = "replan term old --from {from} --swaps 100 {option}"
      var expected = run_command(replan)
      expect expected.exit_code == 0

      for _ in 0..1 + Sim.below(3) {
        week = 1 + Sim.below(4)
        heading = sim.one_of(["Week {week}", "  Week {week} # again", "\u{feff}Week 0{week}\r"])
        original = blocks.find_where(block => block.0 == week) else blocks.size - 1
        at = if week <= used {
          original + 1 + Sim.below(blocks.size - original)
        } else {
          blocks.size
        }

        blocks.insert(at, (week, "{heading}\n{ada_with_cho}"))
        blocks.push(
          (none, sim.one_of(["# Week 1\n", "  Week 1 with Ada (2 weeks)\n", "Week 1: Ada\n"]))
        )
      }

      var line_of = Map<Int, Int>(), line = 1
      for (heading, text) in blocks {
        if heading is some(week) and week <= used {
          if line_of.get(week) is some(first) {
            expected = given_twice(week, first, line)
            break
          }

          line_of[week] = line
        }

        line += text.count("\n")
      }

      write_file("old", blocks.map(block => block.1).join(""))
      expect run_command(replan) == expected
    }
  })
}

// The first plan still has Dev in week 2, but that's not what the coordinator has to mend.
test "a second plan is reported before anything that's wrong with the first" with scenarios {
  with_term_and_plan(four_in_two_workshops + "leaves Dev: after week 1", round_robin_plan, () => {
    write_file("old", round_robin_plan + run_command("replan term old --from 2 --swaps 100").stdout)
    expect run_command("replan term old --from 3 " + each("", "--keep")) == given_twice(1, 1, 17)
  })
}

test "a printed plan has no week twice, even if people and workshops are named after them"
    with scenarios {
  with_term("weeks: 2\napprentices: Week 1, Week 2\nworkshop Week 1: 2\n", () => {
    printed = run_command("plan term --swaps 100").stdout
    write_file("old", printed)
    expect printed.contains("\n    Week 1 with Week 2 (2 weeks)\n")
    expect run_command("replan term old --from 3") == CommandResult { stdout: printed }
    expect run_command("replan term old --from 1 --keep").stdout == printed + "  Moves: 0\n"
  })
}
