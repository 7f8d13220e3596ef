// Runs the real main on a simulated machine. The tests that do so are in commands/, grouped by what
// they show, and this file has what they share.
import server/scenarios { CommandResult }

// The machine starts with the file "term".
pub fn with_term(term: Str, scene: fn()) {
  scenarios.run(main, autostart: false, files: [("term", term)], scene)
}

// The machine starts with the files "term" and "old".
pub fn with_term_and_plan(term: Str, old_plan: Str, scene: fn()) {
  scenarios.run(main, autostart: false, files: [("term", term), ("old", old_plan)], scene)
}

pub fn with_no_files(scene: fn()) { scenarios.run(main, autostart: false, scene) }

pub fn refusal(exit_code: u8, message: Str) -> CommandResult {
  CommandResult { exit_code, stderr: "partners: {message}\n" }
}

pub const class_of_six = "apprentices: Ada, Ben, Cho, Dev, Eve, Finn\n"

// Its rules leave just one plan.
pub const forced_term = """
  weeks: 2
  apprentices: Ada, Ben, Cy
  workshop Forge: 2
  workshop Lathe: 0, 2
  apart: Ada, Ben
  absent Ben: 2
  required Forge, week 1: Ada, Cy
  required Lathe: everyone

  """

pub const forced_plan = """
  Week 1
    Forge: Ada, Cy
    Lathe, crew 2: Ben

  Week 2
    Lathe, crew 2: Ada, Cy
    # Away: Ben

  Summary
    Pairs who work together: 1 of 3
    Classmates each works with: 0 to 1 of 2
    Repeated pairings: 1
      Ada with Cy (2 weeks)

  """
