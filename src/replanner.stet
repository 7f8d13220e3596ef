// Plans the weeks that follow the past, with few moves from the posted timetable. A search proposes
// them, and a plain check has the last word.
import random
import ./draft { Draft }
import ./going_back
import ./moves
import ./obstacles
import ./plan { Week }
import ./planner { Effort, NoPlan }
import ./posted { Posted }
import ./repair
import ./term { Term }

// Returns the whole term, past included. `old_plan` is the hint that a plain replan would get.
pub fn keep(
  term: Term,
  past: [Week],
  posted: Posted,
  effort: Effort,
  old_plan: [Week],
) -> List<Week> {
  require posted.start == past.size, posted.end() <= term.week_count()

  if obstacles.find(term, past) is some(reason) { fail NoPlan.impossible(reason) }
  var rng = random.new(effort.seed)
  seated = Draft.in_own_bays(term, past, moves.as_posted(term, posted), edit rng)
  start = with_unposted_planned(term, posted, past + seated.new_weeks(), effort)
  var working = Draft.in_own_bays(term, past, start[past.size..], edit rng)
  mended = if repair.repair(edit working, effort.swaps_per_week, edit rng).is_empty() {
    past + working.new_weeks()
  } else {
    planner.make_plan(term, past, effort, old_plan)
  }

  proposed = going_back.send_all(term, posted, mended)
  if not plan.is_valid(term, past, proposed) { panic("the search's plan breaks a rule") }
  proposed
}

// Plans the weeks after the posted ones as usual. They're left as they are if that can't be done
// without a change to the posted ones.
fn with_unposted_planned(term: Term, posted: Posted, weeks: [Week], effort: Effort) -> List<Week> {
  planner.make_plan(term, weeks[..posted.end()], effort) catch _ { copy weeks }
}
