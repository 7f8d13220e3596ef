// Revises a plan by simulated annealing, so that it keeps the rules and comes closer to a goal.
// This is the search for `--keep` and `--moves`, and regroup.stet runs a few of its rounds too.
//
// A swap that costs too much is now and then given a few *follow-ups*, which try to make up for it.
// They're then all kept, or all taken back.
import random { Rng }
import ./draft { Swap }
import ./plan { Week }
import ./posted { Posted }
import ./proposals
import ./repair { Fault }
import ./revision { Revision }
import ./rounds { Prices, Round }
import ./searches { Effort }
import ./standing { Goal, Standing }
import ./term { Term }
import ./walk { Walk }

const stage_count = 100

// This many swaps are tried in one week, or for one broken rule, before going on to the next.
const batch_size = 50

// About this many broken rules in each week can have a whole batch.
const faults_per_week = 2

const further_follow_up_chance = 0.7
const samples_per_follow_up = 16

type Search { round: Round, walk: Walk, prices: Prices, rng: Rng }

// Returns the best plan that it sees, which may be `start`. Both cover the whole term, and may have
// pairs together who should be apart, and stations that are missed.
pub fn improve(
  term: Term,
  posted: Posted,
  goal: Goal,
  schedule: [Round],
  start: [Week],
  effort: Effort,
) -> List<Week> {
  require posted.start < start.size

  var best = copy start, rng = random.new(effort.seed)
  for round in schedule {
    revision = Revision.around(term, posted, best, edit rng)
    walk = Walk(round.narrow(goal, revision.standing.moves), revision, best)
    best = run_round(round, walk, effort, edit rng)
  }

  best
}

// Does the same for a plain plan, which has no timetable to keep to.
pub fn improve_rank(
  term: Term,
  first_week: Size,
  schedule: [Round],
  start: [Week],
  effort: Effort,
) -> List<Week> {
  require first_week < start.size

  var best = copy start, rng = random.new(effort.seed)
  for round in schedule {
    walk = Walk(:best_rank, Revision(term, first_week, best, edit rng), best)
    best = run_round(round, walk, effort, edit rng)
  }

  best
}

// Returns the best plan that the walk has been.
fn run_round(round: Round, take walk: Walk, effort: Effort, edit rng: Rng) -> List<Week> {
  // A try takes about twenty times as long as a sweep's, so a round gets a small share. Up to a
  // year, that comes to about the same number of tries however many weeks there are to plan.
  week_count = walk.best.size - walk.revision.draft.first_week
  var search = Search { round, walk, prices: round.prices(0.0), rng }
  search.cool(effort.swaps_per_week.ceil_div((3 * week_count).clamp(8, 150)))
  rng = search.rng
  search.walk.best
}

fn Search.cool(edit self, tries_per_week: Int) {
  for stage in 0..stage_count {
    @prices = @round.prices(F64(stage) / F64(stage_count - 1))
    var left = tries_per_week.ceil_div(stage_count)
    while left > 0 {
      count = min(left, batch_size)
      for week in @walk.revision.draft.first_week..@walk.best.size { @try_week(week, count) }

      if @walk.revision.standing.broken > 0 { @try_faults(count) }
      left -= count
    }
  }
}

fn Search.try_week(edit self, week: Size, count: Int) {
  seekers = if @round.aim > 0.0 { @walk.revision.with_strangers(week) } else { 0 }
  var left = count
  while left > 0 and @walk.revision.draft.weeks[week].present != 0 {
    astray = @walk.revision.astray[week]
    is_focus_idle = astray == 0 and @round.focus == 1.0
    if is_focus_idle and seekers == 0 { return }
    left -= @try_swap(
      if seekers != 0 and (is_focus_idle or @rng.chance(@round.aim)) {
        proposals.to_a_stranger(@walk.revision, week, seekers, edit @rng)
      } else if astray != 0 and @rng.chance(@round.focus) {
        proposals.for_one_of(@walk.revision, week, astray, edit @rng)
      } else {
        proposals.for_anyone(@walk.revision.draft, week, edit @rng)
      }
    )
  }
}

// If there are very many, they share their tries, or a term that has no plan would take minutes.
fn Search.try_faults(edit self, count: Int) {
  faults = repair.find_faults(@walk.revision.draft)
  week_count = @walk.best.size - @walk.revision.draft.first_week
  share = min(count, (count * week_count * faults_per_week).ceil_div(faults.size))
  for fault in faults {
    var left = share
    while left > 0 and not repair.is_mended(@walk.revision.draft, fault) {
      left -= @try_swap(repair.propose(@walk.revision.draft, fault, edit @rng))
    }
  }
}

// Returns how many swaps it looked at.
fn Search.try_swap(edit self, proposed: Swap?) -> Int {
  first = proposed else return 1
  allowance = -@prices.temperature * (1.0 - @rng.float()).ln()
  var added = @price_of(first), tries = 1
  if added > allowance and not @rng.chance(@round.follow_up_chance()) { return tries }

  @walk.make(first)
  while added > allowance {
    tries += samples_per_follow_up
    (swap, price) = @next_follow_up() else break
    @walk.make(swap)
    added += price
    if not @rng.chance(further_follow_up_chance) { break }
  }

  if added <= allowance { @walk.keep_trial() } else { @walk.take_back_trial() }
  tries
}

fn Search.price_of(self, swap: Swap) -> F64 {
  (effect, count) = (@walk.revision.effect_of(swap), @walk.revision.standing.moves)
  excess = @walk.goal.excess(count + effect.moves) - @walk.goal.excess(count)
  repeats = if @prices.repeat == 0.0 { 0 } else { @walk.revision.repeats_added_by(swap) }
  @prices.of(effect.plus(Standing { broken: excess, repeats }))
}

// Returns the cheapest of some swaps that might make up for the trial so far, and its price.
fn Search.next_follow_up(edit self) -> (Swap, F64)? {
  var fault: Fault? = none
  for undo in reverse @walk.undos {
    fault = fault else proposals.fault_after(@walk.revision, undo)
  }

  var cheapest: (Swap, F64)? = none
  for _ in 0..samples_per_follow_up {
    proposed = if fault is some(broken) {
      repair.propose(@walk.revision.draft, broken, edit @rng)
    } else {
      proposals.near(@walk.revision, @walk.undos[@rng.below(@walk.undos.size)], edit @rng)
    }

    swap = proposed else continue
    if @walk.undos.any(undo => undo.is_same_as(swap)) { continue }
    price = @price_of(swap)
    if cheapest is not some((_, lowest)) or price < lowest { cheapest = (swap, price) }
  }

  cheapest
}
