// These tests run the real main on a simulated machine.
import sim
import server/scenarios { CommandResult, run_command, start_command, write_file }
import ./coordinator { Course }
import ./samples { full_rotation, school_text }

// Its rules leave just one plan.
const forced_term = """
  weeks: 2
  apprentices: Ada, Ben, Cy
  workshop Forge: 2
  workshop Lathe: 0, 2
  apart: Ada, Ben
  absent Ben: 2
  required Forge, week 1: Ada, Cy
  required Lathe: everyone

  """

const forced_plan = """
  Week 1
    Forge: Ada, Cy
    Lathe, crew 2: Ben

  Week 2
    Lathe, crew 2: Ada, Cy
    # Away: Ben

  Summary
    Pairs who work together: 1 of 3
    Classmates each works with: 0 to 1 of 2
    Repeated pairings: 1
      Ada with Cy (2 weeks)

  """

// The machine starts with the file "term".
fn with_term(term: Str, scene: fn()) {
  scenarios.run(main, autostart: false, files: [("term", term)], scene)
}

// The machine starts with the files "term" and "old".
fn with_term_and_plan(term: Str, old_plan: Str, scene: fn()) {
  scenarios.run(main, autostart: false, files: [("term", term), ("old", old_plan)], scene)
}

fn with_no_files(scene: fn()) { scenarios.run(main, autostart: false, scene) }

fn refusal(exit_code: u8, message: Str) -> CommandResult {
  CommandResult { exit_code, stderr: "partners: {message}\n" }
}

test "a plan is printed week by week" with scenarios {
  with_term(forced_term, () => {
    expect run_command("plan term --swaps 1000") == CommandResult { stdout: forced_plan }
  })
}

test "everyone except lets off all who are named" with scenarios {
  term = """
    weeks: 1
    apprentices: Ada, Ben, Cho, Dev
    workshop Welding: 2
    workshop Joinery: 2
    required Welding: everyone except Ben, Cho
    """

  with_term(term, () => {
    expect run_command("plan term") == CommandResult {
      stdout: """
        Week 1
          Welding: Ada, Dev
          Joinery: Ben, Cho

        Summary
          Pairs who work together: 2 of 6
          Classmates each works with: 1 of 3
          Repeated pairings: 0

        """,
    }
  })
}

test "a term with no plan prints none, and exits with 1" with scenarios {
  with_term(forced_term + "required Forge: Ben\n", () => {
    expect run_command("plan term") == refusal(
      1,
      "no plan is possible: Ben needs Lathe, Forge in weeks 1-2, but is there for 1 week",
    )

    write_file("term", "weeks: 7\napprentices: A, B\nworkshop Forge: 2\napart: A, B")
    result = run_command("plan term --swaps 1000")
    expect result.exit_code == 1 and result.stdout == ""
    expect result.stderr.starts_with("partners: no plan was found.")
    expect result.stderr.ends_with("; A and B apart in week 5; and 2 more\n")
  })
}

test "bad input exits with 2" with scenarios {
  with_term("weeks: ten\napprentices: A\nworkshop Forge: 2", () => {
    expect run_command("plan term") == refusal(2, `term:1: expected a number, but found "ten"`)
    expect run_command("plan other") == refusal(2, "other: no such file or folder")
    expect run_command("plan term --swaps 0").exit_code == 2
    expect run_command("").exit_code == 2

    write_file("term", "")
    expect run_command("plan term") == refusal(2, `term: it needs a line like "weeks: 10"`)
  })
}

const too_long = "a term can have at most 520 weeks"

test "a term can have 520 weeks, but no more" with scenarios {
  with_term("weeks: 520\napprentices: Ada, Ben\nworkshop Welding: 1\n", () => {
    expect run_command("plan term")
      == refusal(1, "no plan is possible: week 1 has 2 apprentices, but only 1 place")

    write_file("term", "weeks: 521\napprentices: Ada, Ben\nworkshop Welding: 1\n")
    expect run_command("plan term") == refusal(2, "term:1: {too_long}")

    write_file("term", "weeks: 99999999999\napprentices: Ada, Ben\nworkshop Welding: 2\n")
    expect run_command("plan term") == refusal(2, "term:1: {too_long}")
  })
}

// These run from 521 to far more than an Int holds.
fn any_large_number() -> Text {
  "{521 + Sim.below(479)}" + List.filled_by(Sim.below(24), _ => "{Sim.below(10)}").join("")
}

test "both commands refuse any longer term, by its line" (is_replan: Bool) with scenarios {
  term = "apprentices: A, B\nworkshop Forge: 2\nweeks: {any_large_number()}"
  with_term_and_plan(term, "Week 1\n  Forge: A, B\n", () => {
    command = if is_replan { "replan term old --from 2" } else { "plan term" }
    expect run_command(command) == refusal(2, "term:3: {too_long}")
  })
}

test "no other number in a term can crash it" (seed: u8) with scenarios {
  number = any_large_number()
  (line, is_sound) = sim.one_of([
    ("workshop Hall: {number}, {number}", number.to_int() is some(size) and size <= 1 << 56),
    ("absent A: 1-{number}", false),
    ("closed Forge: 1-{number}", false),
    ("leaves A: after week {number}", false),
    ("required Forge, weeks 1-{number}: A", false),
  ])

  with_term("weeks: 2\napprentices: A, B\nworkshop Forge: 2\n{line}", () => {
    result = run_command("plan term --swaps 100 --seed {seed}")
    expect result.exit_code == if is_sound { 0 } else { 2 }
  })
}

test "a reader that goes away ends the tool with 141" with scenarios {
  with_term(forced_term, () => {
    process = start_command("plan term --swaps 1000")
    process.close_output()
    expect process.wait_for_exit(1m) == 141
  })
}

// In week 1 all three worked in the Forge, though that broke the rules.
const edited_week = "# As it happened\nWeek 1\n  forge: Cy, Ben, Ada  # the Lathe was broken"

test "a replan keeps the past as it was written, and counts it" with scenarios {
  old_plan = edited_week + each("", "\n", "\nWeek 2\n  Forge: Ben\nSummary\n")
  with_term_and_plan(forced_term + "leaves Ben: after week 1\n", old_plan, () => {
    expect run_command("replan term old --from 2 --swaps 1000") == CommandResult {
      stdout: edited_week + """

        Week 2
          Lathe, crew 2: Ada, Cy
          # Away: Ben

        Summary
          Pairs who work together: 3 of 3
          Classmates each works with: 2 of 2
          Repeated pairings: 1
            Ada with Cy (2 weeks)

        """,
    }
  })
}

test "a replan can start anywhere from week 1 to just after the last" with scenarios {
  with_term_and_plan(forced_term, forced_plan, () => {
    for from in 1..=3 {
      expect run_command("replan term old --from {from} --swaps 1000")
        == CommandResult { stdout: forced_plan }
    }

    expect run_command("replan term old --from 0").exit_code == 2
    expect run_command("replan term old --from 4")
      == refusal(2, "--from 4 is past the term's 2 weeks")
    expect run_command("replan term term --from 2") == refusal(2, `term:1: expected "Week 1"`)
  })
}

test "a full rotation is replanned when someone leaves near its end" with scenarios {
  rules = "apart: P0, P1, P2\napart: P3, P4, P5\nleaves P9: after week 3\n"
  old_plan = """
    Week 1\nW0: P0, P4\nW1: P5, P9\nW2: P1, P8\nW3: P6, P7\nW4: P2, P3
    Week 2\nW0: P2, P9\nW1: P0, P8\nW2: P4, P7\nW3: P1, P3\nW4: P5, P6
    Week 3\nW0: P1, P7\nW1: P2, P6\nW2: P3, P9\nW3: P0, P5\nW4: P4, P8
    Week 4\nW0: P3, P6\nW1: P1, P4\nW2: P2, P5\nW3: P8, P9\nW4: P0, P7
    Week 5\nW0: P5, P8\nW1: P3, P7\nW2: P0, P6\nW3: P2, P4\nW4: P1, P9
    """

  with_term_and_plan(school_text(5, 10, 5, "2") + full_rotation(5) + rules, old_plan, () => {
    result = run_command("replan term old --from 4 --swaps 20000")
    expect result.stderr == "" and result.exit_code == 0
  })
}

// Returns none if the search gave up, as it may on a tight term.
fn checked_plan(course: Course, command: Str) -> Text? {
  write_file("term", course.file())
  result = run_command(command)
  if result.exit_code != 0 {
    expect result.exit_code == 1 and result.stdout == ""
    expect result.stderr.starts_with("partners: no plan was found.")
    return none
  }

  course.check(result.stdout)
  result.stdout
}

test "generated terms are planned and replanned by the coordinator's own rules" (seed: u8)
    with scenarios {
  with_no_files(() => {
    var has_replanned = false
    for _ in 0..10 {
      var course = coordinator.any_course()
      first = checked_plan(course, "plan term --seed {seed} --swaps 5000") else continue
      write_file("old", first)
      from = 1 + Sim.below(course.weeks)
      course.add_leaver(sim.one_of(course.names), from - 1)

      // The old plan still keeps the rules without the leaver, so no search is too short.
      second = checked_plan(course, "replan term old --from {from} --swaps {sim.one_of([1, 5000])}")
        else panic("someone's leaving has left the rest with no plan")
      expect second.split_text("\n\n").list()[..from - 1]
        == first.split_text("\n\n").list()[..from - 1]
      has_replanned = true
      break
    }

    expect has_replanned
  })
}

const six = "apprentices: Ada, Ben, Cho, Dev, Eve, Finn\n"
const three_shops = "weeks: 3\n{six}workshop Welding: 3\nworkshop Joinery: 2\nworkshop Wiring: 2\n"

const in_pairs = """
  Week 1
    Welding: Ada, Ben
    Joinery: Cho, Dev
    Wiring: Eve, Finn

  Week 2
    Welding: Ada, Cho
    Joinery: Ben, Eve
    Wiring: Dev, Finn

  Week 3
    Welding: Cho, Eve
    Joinery: Ada, Dev
    Wiring: Ben, Finn


  """

test "--keep just takes a leaver out, even if that leaves someone alone" with scenarios {
  with_term_and_plan(three_shops + "leaves Finn: after week 1", in_pairs, () => {
    expect run_command("replan term old --from 2 --swaps 20000 --keep") == CommandResult {
      stdout: in_pairs
          .replace("Dev, Finn", "Dev\n  # Away: Finn")
          .replace("Ben, Finn", "Ben\n  # Away: Finn")
        + """
          Summary
            Pairs who work together: 7 of 15
            Classmates each works with: 1 to 3 of 5
            Repeated pairings: 0
            Moves: 0

          """,
    }
  })
}

test "a slip in a posted week is bad input, but a plain replan passes over it" with scenarios {
  slipped = in_pairs.replace("Ada, Dev", "Ada, Deb")
  with_term_and_plan(three_shops, slipped, () => {
    expect run_command("replan term old --from 2 --swaps 20000 --keep")
      == refusal(2, `old:13: "Deb" isn't one of the term's apprentices`)
    expect run_command("replan term old --from 2 --swaps 20000").exit_code == 0
  })
}

test "someone with no posted crew is added, and can force a move" with scenarios {
  term = "weeks: 2\n{six}workshop Welding: 2\nworkshop Joinery: 4\n"
    + "required Welding: Finn\nrequired Welding: Cho\nabsent Finn: 1\n"
  first = "Week 1\n  Welding: Ada, Ben\n  Joinery: Cho, Dev, Eve\n\nWeek 2\n"
  second = "  Welding: Ada, Cho\n  Joinery: Ben, Dev, Eve\n"
  with_term_and_plan(term, first + second, () => {
    expect run_command("replan term old --from 2 --swaps 20000 --keep") == CommandResult {
      stdout: first + """
          Welding: Cho, Finn
          Joinery: Ada, Ben, Dev, Eve

        Summary
          Pairs who work together: 9 of 15
          Classmates each works with: 1 to 4 of 5
          Repeated pairings: 2
            Ada with Ben (2 weeks)
            Dev with Eve (2 weeks)
          Moves: 1
            Ada in week 2: from Welding to Joinery
            Finn in week 2: added to Welding

        """,
    }
  })
}

test "with nothing posted, --keep plans as a plain replan does" with scenarios {
  first_week = in_pairs.cut_text("Week 2").0
  with_term_and_plan(three_shops, first_week, () => {
    expect run_command("replan term old --from 2 --swaps 20000 --keep").stdout
      == run_command("replan term old --from 2 --swaps 20000").stdout + "  Moves: 0\n"
  })
}

const newly_apart = "weeks: 3\n{six}workshop Welding: 3\nworkshop Joinery: 3\n"
  + "required Welding: Finn\nrequired Joinery: Ada\napart: Ada, Ben\n"

const in_threes = """
  Week 1
    Welding: Ada, Ben, Cho
    Joinery: Dev, Eve, Finn

  Week 2
    Welding: Ada, Cho, Dev
    Joinery: Ben, Eve, Finn

  Week 3
    Welding: Ada, Ben, Finn
    Joinery: Cho, Dev, Eve

  """

test "--keep mends two rules with one trade, and the ranking picks which" with scenarios {
  with_term_and_plan(newly_apart, in_threes, () => {
    expect run_command("replan term old --from 2 --swaps 20000 --keep") == CommandResult {
      stdout: in_threes.cut_text("Week 3").0 + """
        Week 3
          Welding: Ben, Dev, Finn
          Joinery: Ada, Cho, Eve

        Summary
          Pairs who work together: 13 of 15
          Classmates each works with: 3 to 5 of 5
          Repeated pairings: 5
            Ada with Cho (3 weeks)
            Ben with Finn (2 weeks)
            Dev with Finn (2 weeks)
            Eve with Finn (2 weeks)
          Moves: 2
            Ada in week 3: from Welding to Joinery
            Dev in week 3: from Joinery to Welding

        """,
    }
  })
}

test "those whose crew has gone are moved, even within their workshop" with scenarios {
  term = "weeks: 2\n{six}workshop Welding: 3\nworkshop Joinery: 3\n"
  first =
    "Week 1\n  Welding, crew 1: Ada, Ben\n  Welding, crew 2: Cho, Dev\n  Joinery: Eve, Finn\n\n"
  second =
    "Week 2\n  Welding, crew 1: Ada, Eve\n  Welding, crew 2: Ben, Cho\n  Joinery: Dev, Finn\n"
  with_term_and_plan(term, first + second, () => {
    expect run_command("replan term old --from 2 --swaps 20000 --keep") == CommandResult {
      stdout: first + """
        Week 2
          Welding: Ada, Cho, Eve
          Joinery: Ben, Dev, Finn

        Summary
          Pairs who work together: 9 of 15
          Classmates each works with: 3 of 5
          Repeated pairings: 0
          Moves: 2
            Ben in week 2: from Welding, crew 2 to Joinery
            Cho in week 2: from Welding, crew 2 to Welding

        """,
    }
  })
}

test "--moves spends only the moves that gain something" with scenarios {
  with_term_and_plan(three_shops + "leaves Finn: after week 2", in_pairs, () => {
    expect run_command("replan term old --from 2 --swaps 20000 --moves 2") == CommandResult {
      stdout: in_pairs.cut_text("Week 3").0 + """
        Week 3
          Welding: Ben, Cho, Eve
          Joinery: Ada, Dev
          # Away: Finn

        Summary
          Pairs who work together: 9 of 15
          Classmates each works with: 2 to 4 of 5
          Repeated pairings: 1
            Ben with Eve (2 weeks)
          Moves: 1
            Ben in week 3: from Wiring to Welding

        """,
    }
  })
}

test "too few moves print nothing, and the message gives the fewest found" with scenarios {
  with_term_and_plan(newly_apart, in_threes, () => {
    expect run_command("replan term old --from 2 --swaps 20000 --moves 1")
      == refusal(1, "no plan was found within 1 move. The fewest found was 2")
  })
}

test "a week that isn't posted takes no moves, and an old list of moves isn't read" with scenarios {
  term = "weeks: 3\napprentices: Ada, Ben, Cho, Dev\nworkshop Welding: 2\nworkshop Joinery: 2\n"
    + "required Joinery: Ada\n"
  weeks = "Week 1\n  Welding: Ada, Ben\n  Joinery: Cho, Dev\n\n"
    + "Week 2\n  Welding: Ada, Cho\n  Joinery: Ben, Dev\n\n"
  ending = "Summary\n  Moves: 1\n    Ben in week 2: from Welding to Joinery\n"
  with_term_and_plan(term, weeks + ending, () => {
    expect run_command("replan term old --from 2 --swaps 20000 " + each("--keep", "--moves 0"))
      == CommandResult {
        stdout: weeks + """
          Week 3
            Welding: Ben, Cho
            Joinery: Ada, Dev

          Summary
            Pairs who work together: 6 of 6
            Classmates each works with: 3 of 3
            Repeated pairings: 0
            Moves: 0

          """,
      }
  })
}

test "both options at once, or fewer than no moves, are bad input" with scenarios {
  with_term_and_plan(three_shops, in_pairs, () => {
    result = run_command(
      "replan term old --from 2 --swaps 20000 " + each("--keep --moves 0", "--moves -1", "--moves")
    )
    expect result.exit_code == 2 and result.stdout == ""
  })
}

// Returns a course and its plan, which is also saved as the file "old".
fn any_posted_course() -> (Course, Text) {
  loop {
    course = coordinator.any_course()
    printed = checked_plan(course, "plan term --swaps 500") else continue
    write_file("old", printed)
    return (course, printed)
  }
}

test "if people have only left, --keep moves nobody, however short its search" (seed: u8)
    with scenarios {
  with_no_files(() => {
    var (course, printed) = any_posted_course()
    (timetable, from) = (course.timetable(printed), 1 + Sim.below(course.weeks))
    for name in Set.of(List.filled_by(1 + Sim.below(3), _ => sim.one_of(course.names))) {
      course.add_leaver(name, from - 1 + Sim.below(course.weeks - from + 1))
    }

    write_file("term", course.file())
    result = run_command("replan term old --from {from} --keep --swaps 1 --seed {seed}")
    expect course.check_moves(result.stdout, timetable) == (0, 0)
  })
}

test "generated terms are replanned around their timetables by the coordinator's own rules" (
  seed: u8,
) with scenarios {
  with_no_files(() => {
    var (course, printed) = any_posted_course()
    (timetable, from) = (course.timetable(printed), 1 + Sim.below(course.weeks))
    course.upset(timetable, from)
    write_file("term", course.file())
    replan = "replan term old --from {from} --seed {seed} --swaps {sim.one_of([1, 100, 2000])}"
    kept = run_command("{replan} --keep")
    if kept.exit_code != 0 {
      expect kept.exit_code == 1 and kept == run_command(replan)
      return
    }

    (fewest, needless) = course.check_moves(kept.stdout, timetable)
    expect needless == 0

    limit = max(fewest + sim.one_of([-1, 0, 1, 4, 1000]), 0)
    spent = run_command("{replan} --moves {limit}")
    if limit < fewest {
      expect spent.exit_code == 1 and spent.stdout == ""
      expect spent.stderr.ends_with("The fewest found was {fewest}\n")
      return
    }

    expect course.check_moves(spent.stdout, timetable).0 <= limit

    // Its output can be replanned, and then there's nothing to change.
    write_file("old", spent.stdout)
    expect run_command("{replan} --keep").stdout
      == spent.stdout.cut_text("  Moves: ").0 + "  Moves: 0\n"
  })
}

test "closing a single crew, or a week outside the term, is bad input" with scenarios {
  term = "weeks: 3\napprentices: Ada, Ben\nworkshop Welding: 2, 2\nworkshop Joinery: 2\n"
    + "closed Joinery: 1\n"
  with_term(term + "closed Welding, crew 2: 3\n", () => {
    expect run_command("plan term")
      == refusal(2, `term:6: expected one whole workshop, but found "Welding, crew 2"`)

    write_file("term", term + "closed Welding: 3-4\n")
    expect run_command("plan term") == refusal(2, "term:6: there's no week 4 in a term of 3 weeks")
  })
}

test "a workshop opens again after it's been closed" with scenarios {
  term = """
    weeks: 3
    apprentices: Ada, Ben, Cho
    workshop Welding: 3
    workshop Joinery: 3
    closed Welding: 1, 3
    closed Joinery: 2
    """

  with_term(term, () => {
    expect run_command("plan term") == CommandResult {
      stdout: """
        Week 1
          Joinery: Ada, Ben, Cho
          # Closed: Welding

        Week 2
          Welding: Ada, Ben, Cho
          # Closed: Joinery

        Week 3
          Joinery: Ada, Ben, Cho
          # Closed: Welding

        Summary
          Pairs who work together: 3 of 3
          Classmates each works with: 2 of 2
          Repeated pairings: 6
            Ada with Ben (3 weeks), Cho (3 weeks)
            Ben with Cho (3 weeks)

        """,
    }
  })
}

test "closed workshops are listed as in their own lines, before those who are away" with scenarios {
  term = """
    closed wiring: 1-2   # rewiring the benches
    closed JOINERY: 3
    closed Welding: 2-3
    weeks: 3
    apprentices: Ada, Ben, Cho
    workshop Welding: 2, 2
    workshop Joinery: 3
    workshop Wiring: 3
    absent Cho: 2
    closed Welding: 1-2, 2
    """

  with_term(term, () => {
    expect run_command("plan term") == CommandResult {
      stdout: """
        Week 1
          Joinery: Ada, Ben, Cho
          # Closed: Welding, Wiring

        Week 2
          Joinery: Ada, Ben
          # Closed: Welding, Wiring
          # Away: Cho

        Week 3
          Wiring: Ada, Ben, Cho
          # Closed: Welding, Joinery

        Summary
          Pairs who work together: 3 of 3
          Classmates each works with: 2 of 2
          Repeated pairings: 4
            Ada with Ben (3 weeks), Cho (2 weeks)
            Ben with Cho (2 weeks)

        """,
    }
  })
}

test "everyone still meets in the workshops that are open" with scenarios {
  term = """
    weeks: 3
    apprentices: Ada, Ben, Cho, Dev
    workshop Welding: 4
    workshop Joinery: 2
    workshop Wiring: 2
    required Joinery, week 1: Ada
    required Joinery, week 1: Ben
    required Joinery, week 2: Ada
    required Joinery, week 2: Cho
    required Wiring, week 3: Ada
    closed Welding: 1-3
    """

  with_term(term, () => {
    expect run_command("plan term") == CommandResult {
      stdout: """
        Week 1
          Joinery: Ada, Ben
          Wiring: Cho, Dev
          # Closed: Welding

        Week 2
          Joinery: Ada, Cho
          Wiring: Ben, Dev
          # Closed: Welding

        Week 3
          Joinery: Ben, Cho
          Wiring: Ada, Dev
          # Closed: Welding

        Summary
          Pairs who work together: 6 of 6
          Classmates each works with: 3 of 3
          Repeated pairings: 0

        """,
    }
  })
}

test "a replan keeps a past closure's line, and heeds a new one" with scenarios {
  term = """
    weeks: 2
    apprentices: Ada, Ben, Cho, Dev
    workshop Welding: 4
    workshop Joinery: 2
    workshop Wiring: 2
    leaves Dev: after week 1
    closed Welding: 1
    closed Joinery: 2
    """

  first = "Week 1\n  Joinery: Ada, Ben\n  Wiring: Cho, Dev\n  # Closed: Welding\n\n"
  second = "Week 2\n  Joinery: Ada, Cho\n  Wiring: Ben, Dev\n\nSummary\n"
  with_term_and_plan(term, first + second, () => {
    expect run_command("replan term old --from 2 --swaps 20000") == CommandResult {
      stdout: first + """
        Week 2
          Welding: Ada, Ben, Cho
          # Closed: Joinery
          # Away: Dev

        Summary
          Pairs who work together: 4 of 6
          Classmates each works with: 1 to 3 of 3
          Repeated pairings: 1
            Ada with Ben (2 weeks)

        """,
    }
  })
}

const small_welding =
  "weeks: 3\n{six}workshop Welding: 2\nworkshop Joinery: 3\nworkshop Wiring: 3\n"

const before_closure = """
  Week 1
    Welding: Ada, Ben
    Joinery: Cho, Dev
    Wiring: Eve, Finn

  Week 2
    Welding: Ada, Cho
    Joinery: Ben, Eve
    Wiring: Dev, Finn

  Week 3
    Welding: Cho, Finn
    Joinery: Ada, Eve
    Wiring: Ben, Dev

  """

const after_closure = """
  Week 1
    Welding: Ada, Ben
    Joinery: Cho, Dev
    Wiring: Eve, Finn

  Week 2
    Joinery: Ben, Cho, Eve
    Wiring: Ada, Dev, Finn
    # Closed: Welding

  Week 3
    Welding: Cho, Finn
    Joinery: Ada, Eve
    Wiring: Ben, Dev

  Summary
    Pairs who work together: 12 of 15
    Classmates each works with: 4 of 5
    Repeated pairings: 0
    Moves: 2
      Ada in week 2: from Welding to Wiring
      Cho in week 2: from Welding to Joinery

  """

test "those who were posted to a closed workshop are moved, and that's counted" with scenarios {
  term = small_welding + "closed Welding: 2\n"
  with_term_and_plan(term, before_closure, () => {
    expect run_command("replan term old --from 2 --swaps 20000 " + each("--keep", "--moves 2"))
      == CommandResult { stdout: after_closure }
    expect run_command("replan term old --from 2 --swaps 20000 --moves 1")
      == refusal(1, "no plan was found within 1 move. The fewest found was 2")
  })
}

test "an old plan's # Closed is only a comment" with scenarios {
  unmarked = after_closure.replace("  # Closed: Welding\n", "").cut_text("  Moves: ").0
  with_term_and_plan(small_welding, after_closure, () => {
    expect run_command("replan term old --from 2 --swaps 20000 --keep")
      == CommandResult { stdout: unmarked + "  Moves: 0\n" }
  })
}

test "a past week is kept and counted, though its workshop is now marked closed" with scenarios {
  term = small_welding + "closed Welding: 1-2\nrequired Welding: Ben\n"
  with_term_and_plan(term, before_closure, () => {
    expect run_command("replan term old --from 2 --swaps 20000 --keep")
      == CommandResult { stdout: after_closure }
  })
}

test "a class that can go through a full rotation together does" with scenarios {
  term = """
    weeks: 3
    apprentices: Ada, Ben, Cho
    workshop Welding: 4
    workshop Joinery: 4
    workshop Wiring: 4
    required Welding: everyone
    required Joinery: everyone
    required Wiring: everyone
    required Welding, week 1: Ada
    required Wiring, week 2: Ada
    """

  with_term(term, () => {
    expect run_command("plan term --swaps 20000 --seed {each(1..4)}") == CommandResult {
      stdout: """
        Week 1
          Welding: Ada, Ben, Cho

        Week 2
          Wiring: Ada, Ben, Cho

        Week 3
          Joinery: Ada, Ben, Cho

        Summary
          Pairs who work together: 3 of 3
          Classmates each works with: 2 of 2
          Repeated pairings: 6
            Ada with Ben (3 weeks), Cho (3 weeks)
            Ben with Cho (3 weeks)

        """,
    }
  })
}

test "a leaver's place in a full rotation leaves nobody alone" with scenarios {
  term = """
    weeks: 4
    apprentices: Ada, Ben, Cho, Dev, Eve, Finn
    workshop Welding: 3
    workshop Joinery: 3
    workshop Wiring: 3
    workshop Plumbing: 3
    required Welding: everyone
    required Joinery: everyone
    required Wiring: everyone
    required Plumbing: everyone
    required Plumbing, week 4: Dev
    required Welding, week 2: Dev
    required Wiring, week 2: Ben
    leaves Finn: after week 1
    """

  first = "Week 1\n  Welding: Ada, Ben, Cho\n  Joinery: Dev, Eve, Finn\n\n"
  with_term_and_plan(term, first, () => {
    expect run_command("replan term old --from 2 --swaps 200000 --seed {each(1..4)}")
      == CommandResult {
        stdout: first + """
          Week 2
            Welding: Dev, Eve
            Wiring: Ada, Ben, Cho
            # Away: Finn

          Week 3
            Wiring: Dev, Eve
            Plumbing: Ada, Ben, Cho
            # Away: Finn

          Week 4
            Joinery: Ada, Ben, Cho
            Plumbing: Dev, Eve
            # Away: Finn

          Summary
            Pairs who work together: 6 of 15
            Classmates each works with: 2 of 5
            Repeated pairings: 12
              Ada with Ben (4 weeks), Cho (4 weeks)
              Ben with Cho (4 weeks)
              Dev with Eve (4 weeks)

          """,
      }
  })
}

const kept_apart = """
  apprentices: Ada, Ben, Cho, Dev, Eve, Finn, Gus, Hana, Ivo, Jo
  workshop Welding: 9
  workshop Joinery: 2
  apart: Ada, Ben
  apart: Ada, Cho
  apart: Cho, Dev

  """

test "with two crews, those who are kept apart take turns in the small one" with scenarios {
  plan = "plan term --swaps 20000 --seed {each(1..4)}"
  with_term(kept_apart + "weeks: 2\nrequired Joinery, week 1: Ada", () => {
    expect run_command(plan) == CommandResult {
      stdout: """
        Week 1
          Welding: Ben, Cho, Eve, Finn, Gus, Hana, Ivo, Jo
          Joinery: Ada, Dev

        Week 2
          Welding: Ada, Dev, Eve, Finn, Gus, Hana, Ivo, Jo
          Joinery: Ben, Cho

        Summary
          Pairs who work together: 41 of 45
          Classmates each works with: 7 to 9 of 9
          Repeated pairings: 17
            Ada with Dev (2 weeks)
            Ben with Cho (2 weeks)
            Eve with Finn (2 weeks), Gus (2 weeks), Hana (2 weeks), Ivo (2 weeks), Jo (2 weeks)
            Finn with Gus (2 weeks), Hana (2 weeks), Ivo (2 weeks), Jo (2 weeks)
            Gus with Hana (2 weeks), Ivo (2 weeks), Jo (2 weeks)
            Hana with Ivo (2 weeks), Jo (2 weeks)
            Ivo with Jo (2 weeks)

        """,
    }

    write_file("term", kept_apart + "weeks: 4")
    printed = run_command(plan).stdout
    expect (printed.count("Joinery: Ada, Dev\n"), printed.count("Joinery: Ben, Cho\n")) == (2, 2)
    expect printed.contains("Pairs who work together: 41 of 45\n")
  })
}

test "of the only two plans that keep pairs apart, the one with nobody alone is chosen"
    with scenarios {
  term = """
    weeks: 1
    apprentices: Ada, Ben, Cho, Dev
    workshop Welding: 4
    workshop Joinery: 2
    required Welding: Cho
    apart: Ada, Ben
    apart: Ada, Dev
    """

  with_term(term, () => {
    expect run_command("plan term --swaps 20000 --seed {each(1..4)}") == CommandResult {
      stdout: """
        Week 1
          Welding: Ada, Cho
          Joinery: Ben, Dev

        Summary
          Pairs who work together: 2 of 6
          Classmates each works with: 1 of 3
          Repeated pairings: 0

        """,
    }
  })
}

const two_shops =
  "weeks: 3\napprentices: Ada, Ben, Cho, Dev\nworkshop Welding: 2\nworkshop Joinery: 2\n"

const with_ben = "  Welding: Ada, Ben\n  Joinery: Cho, Dev\n\n"
const with_cho = "  Welding: Ada, Cho\n  Joinery: Ben, Dev\n\n"
const with_dev = "  Welding: Ada, Dev\n  Joinery: Ben, Cho\n\n"

const all_met = """
  Summary
    Pairs who work together: 6 of 6
    Classmates each works with: 3 of 3
    Repeated pairings: 0

  """

const round_robin = "Week 1\n{with_ben}Week 2\n{with_cho}Week 3\n{with_dev}{all_met}"

fn given_twice(week: Int, first: Int, second: Int) -> CommandResult {
  refusal(2, "old:{second}: week {week} is on line {first} too. Keep just one copy of it")
}

test "a file with two plans is bad input" with scenarios {
  second_plan = "Week 1\n{with_ben}Week 2\n{with_dev}Week 3\n{with_cho}{all_met}"
  with_term_and_plan(two_shops, round_robin + second_plan, () => {
    expect run_command("replan term old --from 3") == given_twice(1, 1, 17)
  })
}

test "a second copy of the last past week is bad input" with scenarios {
  old_plan = round_robin.replace("Week 3", "Week 2\n{with_dev}Week 3")
  with_term_and_plan(two_shops, old_plan, () => {
    expect run_command("replan term old --from 3") == given_twice(2, 5, 9)
  })
}

// The old plan may stop short, or run on past the term. Copies of weeks then go in anywhere after
// the originals, spelled in any way, and so do lines that only look like headings.
test "a replan is refused just if it would have to choose between two copies of a week" (_seed: u8)
    with scenarios {
  with_term(two_shops, () => {
    for _ in 0..10 {
      length = 1 + Sim.below(4)
      (from, option) = (1 + Sim.below(min(length, 3) + 1), sim.one_of(["", "--keep", "--moves 2"]))
      used = if option == "" { from - 1 } else { min(length, 3) }
      var blocks: List<(Int?, Text)> =
        List.filled_by(length, at => (some(at + 1), "Week {at + 1}\n{with_ben}"))
      blocks.push((none, all_met))
      write_file("old", blocks.map(block => block.1).join(""))
      replan = "replan term old --from {from} --swaps 100 {option}"
      var expected = run_command(replan)
      expect expected.exit_code == 0

      for _ in 0..1 + Sim.below(3) {
        week = 1 + Sim.below(4)
        heading = sim.one_of(["Week {week}", "  Week {week} # again", "\u{feff}Week 0{week}\r"])
        original = blocks.find_where(block => block.0 == week) else blocks.size - 1
        at = if week <= used {
          original + 1 + Sim.below(blocks.size - original)
        } else {
          blocks.size
        }

        blocks.insert(at, (week, "{heading}\n{with_cho}"))
        blocks.push(
          (none, sim.one_of(["# Week 1\n", "  Week 1 with Ada (2 weeks)\n", "Week 1: Ada\n"]))
        )
      }

      var line_of = Map<Int, Int>(), line = 1
      for (heading, text) in blocks {
        if heading is some(week) and week <= used {
          if line_of.get(week) is some(first) {
            expected = given_twice(week, first, line)
            break
          }

          line_of[week] = line
        }

        line += text.count("\n")
      }

      write_file("old", blocks.map(block => block.1).join(""))
      expect run_command(replan) == expected
    }
  })
}

// The first plan still has Dev in week 2, but that's not what the coordinator has to mend.
test "a second plan is reported before anything that's wrong with the first" with scenarios {
  with_term_and_plan(two_shops + "leaves Dev: after week 1", round_robin, () => {
    write_file("old", round_robin + run_command("replan term old --from 2 --swaps 100").stdout)
    expect run_command("replan term old --from 3 " + each("", "--keep")) == given_twice(1, 1, 17)
  })
}

test "a printed plan has no week twice, even if people and workshops are named after them"
    with scenarios {
  with_term("weeks: 2\napprentices: Week 1, Week 2\nworkshop Week 1: 2\n", () => {
    printed = run_command("plan term --swaps 100").stdout
    write_file("old", printed)
    expect printed.contains("\n    Week 1 with Week 2 (2 weeks)\n")
    expect run_command("replan term old --from 3") == CommandResult { stdout: printed }
    expect run_command("replan term old --from 1 --keep").stdout == printed + "  Moves: 0\n"
  })
}

test "a replan's refusal gives the weeks that are left for the station" with scenarios {
  term = """
    weeks: 4
    apprentices: Ada, Ben, Cho, Dev
    workshop Welding: 2
    workshop Wiring: 2
    required Welding: Cho
    required Wiring, weeks 1-2: Ada
    absent Ada: 2, 3, 4
    """

  with_term_and_plan(term, "Week 1\n  Welding: Ada, Ben\n  Wiring: Cho, Dev\n", () => {
    expect run_command("replan term old --from 2 --swaps 20000")
      == refusal(1, "no plan is possible: Ada needs Wiring in week 2, but is there for 0 weeks")
  })
}
