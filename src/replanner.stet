// Plans the weeks that follow the past, with few moves from the posted timetable. The revising
// search proposes them (searches.stet), and a plain check has the last word.
import random
import ./draft { Draft }
import ./going_back
import ./ideal { has_every_pair }
import ./moves
import ./obstacles
import ./plan { Week }
import ./planner { NoPlan }
import ./posted { Posted }
import ./ranking
import ./revise
import ./rounds
import ./searches { Effort }
import ./standing { Goal, Standing }
import ./term { Term }

// Returns the whole term, past included. `old_plan` is the hint that a plain replan would get.
pub fn keep(
  term: Term,
  past: [Week],
  posted: Posted,
  effort: Effort,
  old_plan: [Week],
) -> List<Week> {
  require posted.start == past.size, posted.end() <= term.week_count()
  claim if succeeds { plan.is_valid(term, past, result) }
  claim if succeeds { going_back.has_no_needless_move(term, posted, result) }

  // If it's enough to take out those who are away, then nobody moves.
  claim if plan.keeps_rules(term, past, past + moves.as_posted(term, posted)) {
    succeeds and going_back.has_no_move(term, posted, result)
  }

  // It has no plan only if there's none, or if a plain replan has none either.
  claim if fails {
    planner.make_plan(term, past, effort, old_plan) failed _
      or every weeks: List<Week> { not plan.keeps_rules(term, past, weeks) }
  }

  claim if fails NoPlan.impossible(_) {
    every weeks: List<Week> { not plan.keeps_rules(term, past, weeks) }
  }

  unchanged = past + moves.as_posted(term, posted)
  if plan.is_valid(term, past, unchanged) { return unchanged }
  if posted.weeks.is_empty() { return planner.make_plan(term, past, effort, old_plan) }
  if obstacles.find(term, past) is some(reason) { fail NoPlan.impossible(reason) }

  var rng = random.new(effort.seed)
  seated = past + Draft.in_own_bays(term, past, unchanged[past.size..], edit rng).new_weeks()
  start = with_unposted_planned(term, posted, seated, effort)
  var found = revise.improve(term, posted, :fewest_moves, rounds.for_keeping, start, effort)

  // A plain replan's search pays no heed to moves, so it can mend some terms that this one can't.
  if not plan.is_valid(term, past, found) {
    plain = planner.make_plan(term, past, effort, old_plan)
    found = revise.improve(term, posted, :fewest_moves, rounds.for_keeping, plain, effort)
  }

  finished = with_unposted_replanned(term, posted, :fewest_moves, start, found, effort)
  proposed = going_back.send_all(term, posted, finished)
  if not plan.is_valid(term, past, proposed) { panic("the search's plan breaks a rule") }
  proposed
}

// `fewest` is how many moves `keep` needed.
pub data TooManyMoves { limit: Int, fewest: Int }

// Returns the whole term, with as many pairs as it can find for up to `limit` moves.
pub fn within(
  term: Term,
  past: [Week],
  posted: Posted,
  limit: Int,
  effort: Effort,
  old_plan: [Week],
) -> List<Week> {
  require posted.start == past.size, posted.end() <= term.week_count()
  claim if succeeds { plan.is_valid(term, past, result) }
  claim if succeeds { moves.move_count(term, posted, result) <= limit }

  // It's refused only if `keep`'s plan is over the limit, and is otherwise at least as good.
  claim keep(term, past, posted, effort, old_plan) called
  claim every keep(_, _, _, _, _) returned found {
    if moves.move_count(term, posted, found) <= limit {
      succeeds and not spends_better(term, posted, found, result)
    } else {
      fails TooManyMoves(refusal) and refusal.fewest == moves.move_count(term, posted, found)
    }
  }

  kept = keep(term, past, posted, effort, old_plan)
  fewest = moves.count(term, posted, kept)
  if fewest > limit { fail TooManyMoves { limit, fewest } }

  // There may be no moves to spend, or nothing to spend them on.
  if fewest == limit or posted.weeks.is_empty() or has_every_pair(term, past, kept[past.size..]) {
    return kept
  }

  // No round wins back many moves once they're made, so the pairs that take only a few come first.
  goal = Goal.most_pairs(limit)
  nearby = revise.improve(term, posted, goal, rounds.for_easy_pairs, kept, effort)
  var found = with_moves_spent(term, posted, goal, nearby, effort)

  // A plain replan is better at gaining pairs, if the limit lets it. But it moves nearly everyone,
  // so it has to beat all that can be made of the timetable.
  if not has_every_pair(term, past, found[past.size..]) {
    plain = planner.make_plan(term, past, effort, old_plan) catch _ { copy kept }
    if better_of(term, posted, goal, found, plain) != found {
      found = with_moves_spent(term, posted, goal, plain, effort)
    }
  }

  finished = with_unposted_replanned(term, posted, goal, kept, found, effort)
  proposed = better_of(term, posted, goal, kept, finished)
  if not plan.is_valid(term, past, proposed) { panic("the search's plan breaks a rule") }
  proposed
}

// Goes after the pairs that are still missing, and then breaks ties.
fn with_moves_spent(
  term: Term,
  posted: Posted,
  goal: Goal,
  start: [Week],
  effort: Effort,
) -> List<Week> {
  has_all = has_every_pair(term, start[..posted.start], start[posted.start..])
  schedule = if has_all { rounds.for_ties } else { rounds.for_hard_pairs + rounds.for_ties }
  revise.improve(term, posted, goal, schedule, start, effort)
}

// If a search has changed the posted weeks, those after them may do better if they're planned
// again.
fn with_unposted_replanned(
  term: Term,
  posted: Posted,
  goal: Goal,
  start: [Week],
  take found: List<Week>,
  effort: Effort,
) -> List<Week> {
  if found[..posted.end()] == start[..posted.end()] { return found }
  better_of(term, posted, goal, found, with_unposted_planned(term, posted, found, effort))
}

// Both plans have to keep the rules. The first wins a tie.
fn better_of(
  term: Term,
  posted: Posted,
  goal: Goal,
  take first: List<Week>,
  take second: List<Week>,
) -> List<Week> {
  claim result == first or result == second
  claim if goal is :most_pairs(limit) and moves.move_count(term, posted, first) <= limit {
    moves.move_count(term, posted, result) <= limit
      and not spends_better(term, posted, first, result)
  }

  is_better =
    goal.key(Standing.of(term, posted, second)) < goal.key(Standing.of(term, posted, first))
  if is_better { second } else { first }
}

// Plans the weeks after the posted ones as usual. They're left as they are if that can't be done
// without a change to the posted ones.
fn with_unposted_planned(term: Term, posted: Posted, weeks: [Week], effort: Effort) -> List<Week> {
  planner.make_plan(term, weeks[..posted.end()], effort) catch _ { copy weeks }
}

// The order that `--moves` goes by: the most pairs, then the fewest moves, then the lighter
// repeats.
spec fn spends_better(term: Term, posted: Posted, weeks: [Week], other: [Week]) -> Bool {
  gained = ranking.net_pairs(weeks) - ranking.net_pairs(other)
  saved = moves.move_count(term, posted, other) - moves.move_count(term, posted, weeks)
  if gained != 0 { return gained > 0 }
  if saved != 0 { return saved > 0 }
  ranking.repeat_weight(weeks) < ranking.repeat_weight(other)
}
