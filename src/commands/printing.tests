// What `plan` prints, for terms that leave it no choice.
import server/scenarios { CommandResult, run_command, start_command }
import ../main { forced_plan, forced_term, with_term }

test "a plan is printed week by week" with scenarios {
  with_term(forced_term, () => {
    expect run_command("plan term --swaps 1000") == CommandResult { stdout: forced_plan }
  })
}

test "everyone except lets off all who are named" with scenarios {
  term = """
    weeks: 1
    apprentices: Ada, Ben, Cho, Dev
    workshop Welding: 2
    workshop Joinery: 2
    required Welding: everyone except Ben, Cho
    """

  with_term(term, () => {
    expect run_command("plan term") == CommandResult {
      stdout: """
        Week 1
          Welding: Ada, Dev
          Joinery: Ben, Cho

        Summary
          Pairs who work together: 2 of 6
          Classmates each works with: 1 of 3
          Repeated pairings: 0

        """,
    }
  })
}

test "a reader that goes away ends the tool with 141" with scenarios {
  with_term(forced_term, () => {
    process = start_command("plan term --swaps 1000")
    process.close_output()
    expect process.wait_for_exit(1m) == 141
  })
}
