// Plans the weeks that follow the past, with few moves from the posted timetable. A search proposes
// them, and a plain check has the last word.
import random
import ./draft { Draft }
import ./going_back
import ./moves
import ./obstacles
import ./plan { Week }
import ./planner { Effort, NoPlan }
import ./posted { Posted }
import ./revise
import ./standing { Standing }
import ./term { Term }

// Returns the whole term, past included. `old_plan` is the hint that a plain replan would get.
pub fn keep(
  term: Term,
  past: [Week],
  posted: Posted,
  effort: Effort,
  old_plan: [Week],
) -> List<Week> {
  require posted.start == past.size, posted.end() <= term.week_count()

  unchanged = past + moves.as_posted(term, posted)
  if plan.is_valid(term, past, unchanged) { return unchanged }
  if posted.weeks.is_empty() { return planner.make_plan(term, past, effort, old_plan) }
  if obstacles.find(term, past) is some(reason) { fail NoPlan.impossible(reason) }

  var rng = random.new(effort.seed)
  seated = past + Draft.in_own_bays(term, past, unchanged[past.size..], edit rng).new_weeks()
  start = with_unposted_planned(term, posted, seated, effort)
  var found = revise.improve(term, posted, start, effort)

  // A plain replan's search pays no heed to moves, so it can mend some terms that this one can't.
  if not plan.is_valid(term, past, found) {
    found = revise.improve(term, posted, planner.make_plan(term, past, effort, old_plan), effort)
  }

  // If the posted weeks have changed, those after them may do better when they're planned again.
  if found[..posted.end()] != start[..posted.end()] {
    found = better_of(term, posted, found, with_unposted_planned(term, posted, found, effort))
  }

  proposed = going_back.send_all(term, posted, found)
  if not plan.is_valid(term, past, proposed) { panic("the search's plan breaks a rule") }
  proposed
}

// Both plans have to keep the rules. The first wins a tie.
fn better_of(
  term: Term,
  posted: Posted,
  take first: List<Week>,
  take second: List<Week>,
) -> List<Week> {
  is_better = Standing.of(term, posted, second).key() < Standing.of(term, posted, first).key()
  if is_better { second } else { first }
}

// Plans the weeks after the posted ones as usual. They're left as they are if that can't be done
// without a change to the posted ones.
fn with_unposted_planned(term: Term, posted: Posted, weeks: [Week], effort: Effort) -> List<Week> {
  planner.make_plan(term, weeks[..posted.end()], effort) catch _ { copy weeks }
}
