// partners plan TERM
// partners replan TERM PLAN --from WEEK [--keep | --moves N]
//
// Reads the files, and prints the plan or what went wrong. Nothing is written but the output.
import cli
import io
import system
import ./copies
import ./going_back
import ./lines { FileError }
import ./moves
import ./old_plan
import ./past { Past }
import ./people { Person }
import ./plan { Week }
import ./plan_file
import ./planner { NoPlan }
import ./posted
import ./replanner { TooManyMoves }
import ./searches { Effort }
import ./term { Closure, Term }
import ./term_file

// Rotates apprentices through crews and workshops, so that they work with as many classmates as
// possible.
data Options {
  command: Command,
  swaps: Positive = 2_000_000,  // how many swaps to try for each week
  seed: Int = 1,                // another seed gives another plan
}

type Command =
  | plan(term: cli.File)  // print the crews for a whole term
  // keep a plan's past weeks, and plan the rest again
  | replan(term: cli.File, plan: cli.File, Replan)

data Replan {
  from: Positive,  // the first week to plan again
  keep: Bool,      // move as few people as possible from their posted crews
  moves: Count?,   // move up to N people from their posted crews, to gain pairs
} where not keep or moves is none, "give --keep or --moves, but not both"

type Positive = Int where it >= 1
type Count = Int where it >= 0

Options is cli.Cli {
  command as "COMMAND", swaps as "--swaps N", seed as "--seed N"
}

Replan is cli.Cli { from as "--from WEEK", moves as "--moves N" }

const no_plan_code = 1
const bad_input_code = 2
const lost_output_code = 3

// The message for a file that can't be read or understood, or an option that doesn't suit it.
data BadInput { message: Text }

// A plan is written for the term that was read, and for the past that was read, or else for none.
claim before plan_file.write(term, so_far, _, _) {
  (last term_file.parse returned parsed and parsed == term)
    and ((last past.read returned kept and kept == so_far)
      or (not past.read called and so_far == Past {}))
}

// The term is read from all of the file TERM.
claim before term_file.parse(text) {
  any cli.read<Options>(_, _, _, _, _) returned options {
    options.command is :plan(file) | :replan(file, _, _)
      and any io.read_text(path, _) returned contents { path == file.path() and contents == text }
  }
}

// The past is read from all of the file PLAN, and has as many weeks as come before --from.
claim before past.read(term, text, count) {
  (last term_file.parse returned parsed and parsed == term)
    and any cli.read<Options>(_, _, _, _, _) returned options {
      options.command is :replan(_, file, replan)
        and count == replan.from - 1
        and any io.read_text(path, _) returned contents { path == file.path() and contents == text }
    }
}

// No past is read from a file that has two copies of one of its weeks.
claim before past.read(_, text, count) {
  any copies.check(checked, used) returned _ { checked == text and used >= count }
}

// The posted weeks are read from the same file as the past, and follow it.
claim before posted.read(term, text, so_far) {
  last past.read(term, text, _) returned kept and kept == so_far
}

// The moves are listed just if either option is given, and are from the posted weeks as they were
// read.
claim before plan_file.write(_, _, _, timetable) {
  any cli.read<Options>(_, _, _, _, _) returned options {
    if options.command is :replan(_, _, replan) and (replan.keep or replan.moves is not none) {
      last posted.read returned found and timetable == some(found)
    } else {
      timetable is none
    }
  }
}

// With --moves N, no plan with more than N moves is ever written.
claim before plan_file.write(term, _, weeks, timetable) {
  every cli.read<Options>(_, _, _, _, _) returned options {
    if options.command is :replan(_, _, replan) and replan.moves is some(limit) {
      timetable is some(posted_weeks) and moves.move_count(term, posted_weeks, weeks) <= limit
    }
  }
}

// With --keep, no plan is written in which someone could simply go back to their posted crew.
claim before plan_file.write(term, _, weeks, timetable) {
  every cli.read<Options>(_, _, _, _, _) returned options {
    if options.command is :replan(_, _, replan) and replan.keep {
      timetable is some(posted_weeks) and going_back.has_no_needless_move(term, posted_weeks, weeks)
    }
  }
}

// No plan is written that has anyone in a workshop while it's closed, other than in its past.
claim before plan_file.write(term, so_far, weeks, _) {
  every week in so_far.weeks.size..weeks.size {
    every person: Person, closure: Closure {
      if term.closures.has(closure) and closure.week == week {
        not plan.works_in(weeks[week], person, closure.workshop)
      }
    }
  }
}

// Nothing is planned for a term of over 520 weeks.
claim before planner.make_plan(term, _, _, _) { term.week_count() <= 520 }

claim never uses Stdout except [print_plan, cli.read, cli.report]

fn main() -> u8 {
  // Apart from --help, all that's printed is one plan, just as it was written.
  claim before print_plan(output) { last plan_file.write returned written and written == output }
  claim print_plan.calls.size <= 1
  claim if result == 0 { not run called or print_plan returned _ }

  options = cli.read<Options>("partners") catch error { return cli.report(error) }
  output = run(options) catch error {
    return match error {
      BadInput(bad) => report(bad_input_code, bad.message)
      NoPlan(reason) => report(no_plan_code, explain(reason))
      TooManyMoves(found) => report(no_plan_code, explain_moves(found))
    }
  }

  print_plan(output) catch error {
    return report(lost_output_code, "the output is incomplete: {error}")
  }

  0
}

fn print_plan(output: Str) {
  claim if succeeds { io.printed() == output }

  io.with_stdout(add => add(output))
}

fn run(options: Options) -> Text {
  claim if succeeds and options.command is :replan(..) { past.read returned _ }

  effort = Effort { swaps_per_week: options.swaps, seed: options.seed }

  match options.command {
    :plan(term_path) => plan_rest(read_term(term_path), Past {}, effort)
    :replan(term_path, plan_path, replan) => replan_rest(term_path, plan_path, replan, effort)
  }
}

fn replan_rest(term_path: cli.File, plan_path: cli.File, replan: Replan, effort: Effort) -> Text {
  term = read_term(term_path)
  kept = replan.from - 1
  if kept > term.week_count() {
    fail BadInput {
      message: "--from {replan.from} is past the term's {term.week_count().with_noun("week")}",
    }
  }

  uses_posted = replan.keep or replan.moves is not none
  earlier = read_file(plan_path, text => old_plan.read(term, text, kept, uses_posted))
  timetable = earlier.posted else return plan_rest(term, earlier.past, effort, earlier.outline)
  weeks = if replan.moves is some(limit) {
    replanner.within(term, earlier.past.weeks, timetable, limit, effort, earlier.outline)
  } else {
    replanner.keep(term, earlier.past.weeks, timetable, effort, earlier.outline)
  }

  plan_file.write(term, earlier.past, weeks, timetable)
}

fn plan_rest(term: Term, so_far: Past, effort: Effort, outline: [Week] = []) -> Text {
  plan_file.write(term, so_far, planner.make_plan(term, so_far.weeks, effort, outline))
}

fn read_term(file: cli.File) -> Term { read_file(file, text => term_file.parse(text)) }

fn read_file<T: Owned>(file: cli.File, parse: fn(Str) -> T fails FileError) -> T {
  text = io.read_text(file.path()) catch error { fail BadInput { message: error.unquoted() } }
  parse(text) catch error {
    place = if error.line is some(line) { "{file.text()}:{line}" } else { "{file.text()}" }
    fail BadInput { message: "{place}: {error.message}" }
  }
}

fn explain(reason: NoPlan) -> Text {
  match reason {
    :impossible(why) => "no plan is possible: {why}"
    :not_found(faults) => {
      shown = faults.first_items(5)
      more = if faults.size > shown.size { "; and {faults.size - shown.size} more" } else { "" }
      "no plan was found. Ease a rule, or try more --swaps. The nearest miss didn't have: "
        + shown.join("; ")
        + more
    }
  }
}

fn explain_moves(found: TooManyMoves) -> Text {
  "no plan was found within {found.limit.with_noun("move")}. The fewest found was {found.fewest}"
}

fn report(exit_code: u8, message: Str) -> u8 {
  io.report(exit_code, "partners: {system.unquoted_line(message)}")
}
