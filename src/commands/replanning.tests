// A plain replan keeps the past, and plans the rest afresh.
import server/scenarios { CommandResult, run_command }
import ../main { forced_plan, forced_term, refusal, with_term_and_plan }
import ../samples { full_rotation, school_text }

// In week 1 all three worked in the Forge, though that broke the rules.
const edited_first_week = "# As it happened\nWeek 1\n  forge: Cy, Ben, Ada  # the Lathe was broken"

test "a replan keeps the past as it was written, and counts it" with scenarios {
  old_plan = edited_first_week + each("", "\n", "\nWeek 2\n  Forge: Ben\nSummary\n")
  with_term_and_plan(forced_term + "leaves Ben: after week 1\n", old_plan, () => {
    expect run_command("replan term old --from 2 --swaps 1000") == CommandResult {
      stdout: edited_first_week + """

        Week 2
          Lathe, crew 2: Ada, Cy
          # Away: Ben

        Summary
          Pairs who work together: 3 of 3
          Classmates each works with: 2 of 2
          Repeated pairings: 1
            Ada with Cy (2 weeks)

        """,
    }
  })
}

test "a replan can start anywhere from week 1 to just after the last" with scenarios {
  with_term_and_plan(forced_term, forced_plan, () => {
    for from in 1..=3 {
      expect run_command("replan term old --from {from} --swaps 1000")
        == CommandResult { stdout: forced_plan }
    }

    expect run_command("replan term old --from 0").exit_code == 2
    expect run_command("replan term old --from 4")
      == refusal(2, "--from 4 is past the term's 2 weeks")
    expect run_command("replan term term --from 2") == refusal(2, `term:1: expected "Week 1"`)
  })
}

test "a full rotation is replanned when someone leaves near its end" with scenarios {
  rules = "apart: P0, P1, P2\napart: P3, P4, P5\nleaves P9: after week 3\n"
  old_plan = """
    Week 1\nW0: P0, P4\nW1: P5, P9\nW2: P1, P8\nW3: P6, P7\nW4: P2, P3
    Week 2\nW0: P2, P9\nW1: P0, P8\nW2: P4, P7\nW3: P1, P3\nW4: P5, P6
    Week 3\nW0: P1, P7\nW1: P2, P6\nW2: P3, P9\nW3: P0, P5\nW4: P4, P8
    Week 4\nW0: P3, P6\nW1: P1, P4\nW2: P2, P5\nW3: P8, P9\nW4: P0, P7
    Week 5\nW0: P5, P8\nW1: P3, P7\nW2: P0, P6\nW3: P2, P4\nW4: P1, P9
    """

  with_term_and_plan(school_text(5, 10, 5, "2") + full_rotation(5) + rules, old_plan, () => {
    result = run_command("replan term old --from 4 --swaps 20000")
    expect result.stderr == "" and result.exit_code == 0
  })
}
