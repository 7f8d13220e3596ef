// Which old plans a replan reads, and which it refuses.
import sim
import server/scenarios { CommandResult, run_command, write_file }
import ../main { refusal, with_term, with_term_and_plan }

const four_in_two_workshops =
  "weeks: 3\napprentices: Ada, Ben, Cho, Dev\nworkshop Welding: 2\nworkshop Joinery: 2\n"

// These are the three ways to pair off those four for a week.
const ada_with_ben = "  Welding: Ada, Ben\n  Joinery: Cho, Dev\n\n"
const ada_with_cho = "  Welding: Ada, Cho\n  Joinery: Ben, Dev\n\n"
const ada_with_dev = "  Welding: Ada, Dev\n  Joinery: Ben, Cho\n\n"

const all_met_summary = """
  Summary
    Pairs who work together: 6 of 6
    Classmates each works with: 3 of 3
    Repeated pairings: 0

  """

const round_robin_plan =
  "Week 1\n{ada_with_ben}Week 2\n{ada_with_cho}Week 3\n{ada_with_dev}{all_met_summary}"

fn given_twice(week: Int, first: Int, second: Int) -> CommandResult {
  refusal(2, "old:{second}: week {week} is on line {first} too. Keep just one copy of it")
}

test "a file with two plans is bad input" with scenarios {
  second_plan =
    "Week 1\n{ada_with_ben}Week 2\n{ada_with_dev}Week 3\n{ada_with_cho}{all_met_summary}"
  with_term_and_plan(four_in_two_workshops, round_robin_plan + second_plan, () => {
    expect run_command("replan term old --from 3") == given_twice(1, 1, 17)
  })
}

test "a second copy of the last past week is bad input" with scenarios {
  old_plan = round_robin_plan.replace("Week 3", "Week 2\n{ada_with_dev}Week 3")
  with_term_and_plan(four_in_two_workshops, old_plan, () => {
    expect run_command("replan term old --from 3") == given_twice(2, 5, 9)
  })
}

// The old plan may stop short, or run on past the term. Copies of weeks then go in anywhere after
// the originals, spelled in any way, and so do lines that only look like headings.
test "a replan is refused just if it would have to choose between two copies of a week" (_seed: u8)
    with scenarios {
  with_term(four_in_two_workshops, () => {
    for _ in 0..10 {
      length = 1 + Sim.below(4)
      (from, option) = (1 + Sim.below(min(length, 3) + 1), sim.one_of(["", "--keep", "--moves 2"]))
      used = if option == "" { from - 1 } else { min(length, 3) }
      var blocks: List<(Int?, Text)> =
        List.filled_by(length, at => (some(at + 1), "Week {at + 1}\n{ada_with_ben}"))
      blocks.push((none, all_met_summary))
      write_file("old", blocks.map(block => block.1).join(""))
      replan = "replan term old --from {from} --swaps 100 {option}"
      var expected = run_command(replan)
      expect expected.exit_code == 0

      for _ in 0..1 + Sim.below(3) {
        week = 1 + Sim.below(4)
        heading = sim.one_of(["Week {week}", "  Week {week} # again", "\u{feff}Week 0{week}\r"])
        original = blocks.find_where(block => block.0 == week) else blocks.size - 1
        at = if week <= used {
          original + 1 + Sim.below(blocks.size - original)
        } else {
          blocks.size
        }

        blocks.insert(at, (week, "{heading}\n{ada_with_cho}"))
        blocks.push(
          (none, sim.one_of(["# Week 1\n", "  Week 1 with Ada (2 weeks)\n", "Week 1: Ada\n"]))
        )
      }

      var line_of = Map<Int, Int>(), line = 1
      for (heading, text) in blocks {
        if heading is some(week) and week <= used {
          if line_of.get(week) is some(first) {
            expected = given_twice(week, first, line)
            break
          }

          line_of[week] = line
        }

        line += text.count("\n")
      }

      write_file("old", blocks.map(block => block.1).join(""))
      expect run_command(replan) == expected
    }
  })
}

// The first plan still has Dev in week 2, but that's not what the coordinator has to mend.
test "a second plan is reported before anything that's wrong with the first" with scenarios {
  with_term_and_plan(four_in_two_workshops + "leaves Dev: after week 1", round_robin_plan, () => {
    write_file("old", round_robin_plan + run_command("replan term old --from 2 --swaps 100").stdout)
    expect run_command("replan term old --from 3 " + each("", "--keep")) == given_twice(1, 1, 17)
  })
}

test "a printed plan has no week twice, even if people and workshops are named after them"
    with scenarios {
  with_term("weeks: 2\napprentices: Week 1, Week 2\nworkshop Week 1: 2\n", () => {
    printed = run_command("plan term --swaps 100").stdout
    write_file("old", printed)
    expect printed.contains("\n    Week 1 with Week 2 (2 weeks)\n")
    expect run_command("replan term old --from 3") == CommandResult { stdout: printed }
    expect run_command("replan term old --from 1 --keep").stdout == printed + "  Moves: 0\n"
  })
}
