// Terms that have no plan, and term files that are bad input.
import sim
import server/scenarios { run_command, write_file }
import ../main { forced_term, refusal, with_term, with_term_and_plan }

const too_long_message = "a term can have at most 520 weeks"

// These run from 521 to far more than an Int holds.
fn any_large_number() -> Text {
  "{521 + Sim.below(479)}" + List.filled_by(Sim.below(24), _ => "{Sim.below(10)}").join("")
}

test "a term with no plan prints none, and exits with 1" with scenarios {
  with_term(forced_term + "required Forge: Ben\n", () => {
    expect run_command("plan term") == refusal(
      1,
      "no plan is possible: Ben needs Lathe, Forge in weeks 1-2, but is there for 1 week",
    )

    write_file("term", "weeks: 7\napprentices: A, B\nworkshop Forge: 2\napart: A, B")
    result = run_command("plan term --swaps 1000")
    expect result.exit_code == 1 and result.stdout == ""
    expect result.stderr.starts_with("partners: no plan was found.")
    expect result.stderr.ends_with("; A and B apart in week 5; and 2 more\n")
  })
}

test "a refusal says when closures have left a station too few places" with scenarios {
  term = """
    weeks: 3
    apprentices: Ada, Ben, Cho, Dev
    workshop Welding: 2
    workshop Joinery: 4
    required Welding: Ada
    required Welding: Ben
    required Welding: Cho
    required Welding: Dev
    closed Welding: 1, 3
    """

  with_term(term, () => {
    expect run_command("plan term") == refusal(
      1,
      "no plan is possible: Welding has 2 places in weeks 1-3 (closed for 2 weeks), "
        + "but is required for 4 apprentices",
    )
  })
}

test "a search that finds no plan gives its nearest miss" with scenarios {
  with_term("weeks: 1\napprentices: Ada, Ben, Cho\nworkshop Welding: 3\napart: Ada, Cho\n", () => {
    expect run_command("plan term") == refusal(
      1,
      "no plan was found. Ease a rule, or try more --swaps. "
        + "The nearest miss didn't have: Ada and Cho apart in week 1",
    )
  })
}

test "a replan's refusal gives the weeks that are left for the station" with scenarios {
  term = """
    weeks: 4
    apprentices: Ada, Ben, Cho, Dev
    workshop Welding: 2
    workshop Wiring: 2
    required Welding: Cho
    required Wiring, weeks 1-2: Ada
    absent Ada: 2, 3, 4
    """

  with_term_and_plan(term, "Week 1\n  Welding: Ada, Ben\n  Wiring: Cho, Dev\n", () => {
    expect run_command("replan term old --from 2 --swaps 20000")
      == refusal(1, "no plan is possible: Ada needs Wiring in week 2, but is there for 0 weeks")
  })
}

test "bad input exits with 2" with scenarios {
  with_term("weeks: ten\napprentices: A\nworkshop Forge: 2", () => {
    expect run_command("plan term") == refusal(2, `term:1: expected a number, but found "ten"`)
    expect run_command("plan other") == refusal(2, "other: no such file or folder")
    expect run_command("plan term --swaps 0").exit_code == 2
    expect run_command("").exit_code == 2

    write_file("term", "")
    expect run_command("plan term") == refusal(2, `term: it needs a line like "weeks: 10"`)
  })
}

test "closing a single crew, or a week outside the term, is bad input" with scenarios {
  term = "weeks: 3\napprentices: Ada, Ben\nworkshop Welding: 2, 2\nworkshop Joinery: 2\n"
    + "closed Joinery: 1\n"
  with_term(term + "closed Welding, crew 2: 3\n", () => {
    expect run_command("plan term")
      == refusal(2, `term:6: expected one whole workshop, but found "Welding, crew 2"`)

    write_file("term", term + "closed Welding: 3-4\n")
    expect run_command("plan term") == refusal(2, "term:6: there's no week 4 in a term of 3 weeks")
  })
}

test "a term can have 520 weeks, but no more" with scenarios {
  with_term("weeks: 520\napprentices: Ada, Ben\nworkshop Welding: 1\n", () => {
    expect run_command("plan term")
      == refusal(1, "no plan is possible: week 1 has 2 apprentices, but only 1 place")

    write_file("term", "weeks: 521\napprentices: Ada, Ben\nworkshop Welding: 1\n")
    expect run_command("plan term") == refusal(2, "term:1: {too_long_message}")

    write_file("term", "weeks: 99999999999\napprentices: Ada, Ben\nworkshop Welding: 2\n")
    expect run_command("plan term") == refusal(2, "term:1: {too_long_message}")
  })
}

test "both commands refuse any longer term, by its line" (is_replan: Bool) with scenarios {
  term = "apprentices: A, B\nworkshop Forge: 2\nweeks: {any_large_number()}"
  with_term_and_plan(term, "Week 1\n  Forge: A, B\n", () => {
    command = if is_replan { "replan term old --from 2" } else { "plan term" }
    expect run_command(command) == refusal(2, "term:3: {too_long_message}")
  })
}

test "no other number in a term can crash it" (seed: u8) with scenarios {
  number = any_large_number()
  (line, is_sound) = sim.one_of([
    ("workshop Hall: {number}, {number}", number.to_int() is some(size) and size <= 1 << 56),
    ("absent A: 1-{number}", false),
    ("closed Forge: 1-{number}", false),
    ("leaves A: after week {number}", false),
    ("required Forge, weeks 1-{number}: A", false),
  ])

  with_term("weeks: 2\napprentices: A, B\nworkshop Forge: 2\n{line}", () => {
    result = run_command("plan term --swaps 100 --seed {seed}")
    expect result.exit_code == if is_sound { 0 } else { 2 }
  })
}
