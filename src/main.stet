// partners plan TERM
//
// Reads the files, and prints the plan or what went wrong. Nothing is written but the output.
import cli
import io
import system
import ./lines { FileError }
import ./plan_file
import ./planner { Effort, NoPlan }
import ./summary
import ./term_file

// Rotates apprentices through crews and workshops, so that they work with as many classmates as
// possible.
data Options {
  command: Command,
  swaps: Swaps = 2_000_000,  // how many swaps to try for each week
  seed: Int = 1,             // another seed gives another plan
}

type Command =
  | plan(term: cli.File)  // print the crews for a whole term

type Swaps = Int where it >= 1

Options is cli.Cli {
  command as "COMMAND", swaps as "--swaps N", seed as "--seed N"
}

const no_plan_code = 1
const bad_input_code = 2
const lost_output_code = 3

// The message for a file that can't be read or understood.
data BadInput { message: Text }

fn main() -> u8 {
  options = cli.read<Options>("partners") catch error { return cli.report(error) }
  output = run(options) catch error {
    return match error {
      BadInput(bad) => report(bad_input_code, bad.message)
      NoPlan(reason) => report(no_plan_code, explain(reason))
    }
  }

  io.with_stdout(add => add(output)) catch error {
    return report(lost_output_code, "the output is incomplete: {error}")
  }

  0
}

fn run(options: Options) -> Text {
  :plan(file) = options.command
  term = read_file(file, text => term_file.parse(text))
  weeks = planner.make_plan(term, [], Effort { swaps_per_week: options.swaps, seed: options.seed })
  var output = ""
  for week, crews in weeks { output.add(plan_file.write_week(term, week, crews)) }
  output + summary.write(term, weeks)
}

fn read_file<T: Owned>(file: cli.File, parse: fn(Str) -> T fails FileError) -> T {
  text = io.read_text(file.path()) catch error { fail BadInput { message: error.unquoted() } }
  parse(text) catch error {
    place = if error.line is some(line) { "{file.text()}:{line}" } else { "{file.text()}" }
    fail BadInput { message: "{place}: {error.message}" }
  }
}

fn explain(reason: NoPlan) -> Text {
  match reason {
    :impossible(why) => "no plan is possible: {why}"
    :not_found(faults) => {
      shown = faults.first_items(5)
      more = if faults.size > shown.size { "; and {faults.size - shown.size} more" } else { "" }
      "no plan was found. Ease a rule, or try more --swaps. The nearest miss didn't have: "
        + shown.join("; ")
        + more
    }
  }
}

fn report(exit_code: u8, message: Str) -> u8 {
  io.report(exit_code, "partners: {system.unquoted_line(message)}")
}
