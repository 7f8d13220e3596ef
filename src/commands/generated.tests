// Generated terms are planned and replanned, and a separate model checks the printed text.
import sim
import server/scenarios { run_command, write_file }
import ../coordinator { Course }
import ../main { with_no_files }

// Returns none if the search gave up, as it may on a tight term.
fn checked_plan(course: Course, command: Str) -> Text? {
  write_file("term", course.file())
  result = run_command(command)
  if result.exit_code != 0 {
    expect result.exit_code == 1 and result.stdout == ""
    expect result.stderr.starts_with("partners: no plan was found.")
    return none
  }

  course.check(result.stdout)
  result.stdout
}

// Returns a course and its plan, which is also saved as the file "old".
fn any_posted_course() -> (Course, Text) {
  loop {
    course = coordinator.any_course()
    printed = checked_plan(course, "plan term --swaps 500") else continue
    write_file("old", printed)
    return (course, printed)
  }
}

test "generated terms are planned and replanned by the coordinator's own rules" (seed: u8)
    with scenarios {
  with_no_files(() => {
    var has_replanned = false
    for _ in 0..10 {
      var course = coordinator.any_course()
      first = checked_plan(course, "plan term --seed {seed} --swaps 5000") else continue
      write_file("old", first)
      from = 1 + Sim.below(course.weeks)
      course.add_leaver(sim.one_of(course.names), from - 1)

      // The old plan still keeps the rules without the leaver, so no search is too short.
      second = checked_plan(course, "replan term old --from {from} --swaps {sim.one_of([1, 5000])}")
        else panic("someone's leaving has left the rest with no plan")
      expect second.split_text("\n\n").list()[..from - 1]
        == first.split_text("\n\n").list()[..from - 1]
      has_replanned = true
      break
    }

    expect has_replanned
  })
}

test "if people have only left, --keep moves nobody, however short its search" (seed: u8)
    with scenarios {
  with_no_files(() => {
    var (course, printed) = any_posted_course()
    (timetable, from) = (course.timetable(printed), 1 + Sim.below(course.weeks))
    for name in Set.of(List.filled_by(1 + Sim.below(3), _ => sim.one_of(course.names))) {
      course.add_leaver(name, from - 1 + Sim.below(course.weeks - from + 1))
    }

    write_file("term", course.file())
    result = run_command("replan term old --from {from} --keep --swaps 1 --seed {seed}")
    expect course.check_moves(result.stdout, timetable) == (0, 0)
  })
}

test "generated terms are replanned around their timetables by the coordinator's own rules" (
  seed: u8,
) with scenarios {
  with_no_files(() => {
    var (course, printed) = any_posted_course()
    (timetable, from) = (course.timetable(printed), 1 + Sim.below(course.weeks))
    course.upset(timetable, from)
    write_file("term", course.file())
    replan = "replan term old --from {from} --seed {seed} --swaps {sim.one_of([1, 100, 2000])}"
    kept = run_command("{replan} --keep")
    if kept.exit_code != 0 {
      expect kept.exit_code == 1 and kept == run_command(replan)
      return
    }

    (fewest, needless) = course.check_moves(kept.stdout, timetable)
    expect needless == 0

    limit = max(fewest + sim.one_of([-1, 0, 1, 4, 1000]), 0)
    spent = run_command("{replan} --moves {limit}")
    if limit < fewest {
      expect spent.exit_code == 1 and spent.stdout == ""
      expect spent.stderr.ends_with("The fewest found was {fewest}\n")
      return
    }

    expect course.check_moves(spent.stdout, timetable).0 <= limit

    // Its output can be replanned, and then there's nothing to change.
    write_file("old", spent.stdout)
    expect run_command("{replan} --keep").stdout
      == spent.stdout.cut_text("  Moves: ").0 + "  Moves: 0\n"
  })
}
