// A revision that's changed one *trial* at a time, and the best plan that it has been. A trial is
// one or more swaps, which are all kept or all taken back.
import ./draft { Swap }
import ./plan { Week }
import ./revision { Revision }
import ./standing { Goal, Standing }

pub type Walk {
  pub readonly goal: Goal,
  pub readonly revision: Revision,
  pub readonly undos: List<Swap> = [],  // these would take back the trial that's under way
  pub readonly best: List<Week>,
  best_standing: Standing,
  changed_weeks: Set<Size> = Set(),  // those in which the revision may differ from the best plan
}

// `start` is the plan that the revision was made from.
pub fn Walk.new(goal: Goal, take revision: Revision, start: [Week]) -> Walk {
  Walk { goal, best: copy start, best_standing: revision.standing, revision }
}

pub fn Walk.make(edit self, swap: Swap) { @undos.push(@revision.apply(swap)) }

pub fn Walk.keep_trial(edit self) {
  while @undos.pop() is some(undo) { @changed_weeks.add(undo.week) }
  if @goal.key(@revision.standing) >= @goal.key(@best_standing) { return }
  draft = @revision.draft
  for week in @changed_weeks {
    @best[week] = plan.in_workshops(draft.bays, draft.weeks[week].crews)
  }

  (@best_standing, @changed_weeks) = (@revision.standing, Set())
}

pub fn Walk.take_back_trial(edit self) {
  while @undos.pop() is some(undo) { _ = @revision.apply(undo) }
}
