// The planner's third search, which looks for plans that the annealing can't reach, because every
// way to them breaks a rule. In a full rotation, say, nobody can change workshop in just one week.
// With two crews, someone who's kept from two classmates can't change crew unless both of them do.
//
// It anneals too, but each try is a chain. The first swap may do harm, and each later one mends
// what an earlier one did (links.stet). A chain is only kept if it ends with every rule kept.
import random { Rng }
import ./costs { ranked }
import ./draft { Swap }
import ./ideal { Ideal, has_every_pair }
import ./links
import ./plan { Week }
import ./ranking
import ./revise
import ./revision { Revision }
import ./rounds
import ./searches { Effort }
import ./term { Term }
import ./walk { Walk }

// Each phase cools the best plan so far, and gets `eighths` of the tries. The temperature is about
// how many pairs a chain may lose, and still be kept. A small term has to be hot enough to break up
// its crews, but a large one gains most when it's cooler. The last phase may lose no pairs, and its
// temperature is for the weight of the repeats.
table Phase | hottest: F64 | coldest: F64 | eighths: Int {
  wide      | 3.0          | 0.5          | 2
  close     | 0.6          | 0.3          | 4
  repeats   | 1.6          | 0.3          | 1
}

// Each week gets `--swaps` over some divisor as its tries. A short term can afford more for each
// week, so the divisor grows with every fortnight that there is to plan, from `least` up to `most`.
//
// Most terms have little to gain, and the brief budget adds about a tenth to their time. The
// thorough one adds most of a second, or more for over 32 weeks.
table Budget | per_fortnight: Int | least: Int | most: Int {
  brief      | 32                 | 16         | 200
  thorough   | 1                  | 2          | 16
}

const stage_count = 100

// A chain is given up once it has lost this many pairs more than it may.
const slack = 10.0
const longest_chain = 32

// Making a link and taking it back takes about as long as scoring this many swaps.
const tries_per_link = 8

type Search { phase: Phase, walk: Walk, rng: Rng, tries: Int = 0 }

// Returns false if there's no rule that could have held the annealing back, or no better plan.
// `weeks` are those that follow the past.
pub fn could_help(term: Term, past: [Week], weeks: [Week]) -> Bool {
  has_rules = not plan.outstanding(term, past).is_empty() or term.apart.any(others => others != 0)
  has_rules and not Ideal(term, past).is_reached_by(weeks)
}

// Looks briefly for more pairs, then thoroughly if that's worth it, and then for lighter repeats.
// `start` is the whole term, and keeps the rules.
pub fn improve(
  term: Term,
  first_week: Size,
  start: [Week],
  effort: Effort,
  rng: Rng,
) -> List<Week> {
  require first_week < start.size
  claim ranked.of_plan(result) <= ranked.of_plan(start)

  before = ranking.measure(start)
  var budget = Budget.brief
  var found = run_phases(term, first_week, [:wide, :close], start, budget, effort, rng)
  has_gained = ranking.measure(found).pairs > before.pairs
  is_promising = has_gained or is_loose_rotation(term, start[..first_week], start[first_week..])
  if is_promising and not has_every_pair(term, found[..first_week], found[first_week..]) {
    budget = :thorough
    found = run_phases(term, first_week, [:wide, :close], found, budget, effort, rng)

    // These rounds leave rules broken for a while, which packs large crews better than chains do.
    found = revise.improve_rank(term, first_week, rounds.for_regrouping, found, effort)
  }

  found = run_phases(term, first_week, [:repeats], found, budget, effort, rng)
  if ranking.measure(found).cost() < before.cost() { found } else { copy start }
}

fn Budget.tries_per_week(self, effort: Effort, week_count: Size) -> Int {
  effort.swaps_per_week.ceil_div((@per_fortnight * week_count / 2).clamp(@least, @most))
}

// Returns true if there are spare places, but nine in ten of people's weeks are needed for
// stations.
fn is_loose_rotation(term: Term, past: [Week], weeks: [Week]) -> Bool {
  attendances = term.present[past.size..].sum(present => present.count_ones())
  10 * plan.outstanding(term, past).size >= 9 * attendances
    and weeks.any(crews => any at, crew in crews { crew.members.count_ones() < term.bays[at].size })
}

// Returns the highest-ranked plan that it sees.
fn run_phases(
  term: Term,
  first_week: Size,
  schedule: [Phase],
  start: [Week],
  budget: Budget,
  effort: Effort,
  first_rng: Rng,
) -> List<Week> {
  tries_per_week = budget.tries_per_week(effort, start.size - first_week)
  var best = copy start, rng = copy first_rng
  for phase in schedule {
    (past, weeks) = (best[..first_week], best[first_week..])
    if phase is not :repeats and has_every_pair(term, past, weeks) { continue }
    walk = Walk(:best_rank, Revision(term, first_week, best, edit rng), best)
    var search = Search { phase, walk, rng }
    search.cool(tries_per_week.ceil_div(8) * phase.eighths, weeks.size)
    (best, rng) = (search.walk.best, search.rng)
  }

  best
}

fn Search.cool(edit self, tries_per_week: Int, week_count: Size) {
  for stage in 0..stage_count {
    cooled = (@phase.coldest / @phase.hottest).pow(F64(stage) / F64(stage_count - 1))
    @tries = 0
    while @tries < i128(tries_per_week.ceil_div(stage_count)) * week_count {
      @try_chain(@phase.hottest * cooled)
    }
  }
}

fn Search.try_chain(edit self, temperature: F64) {
  @tries += 1
  var swap = links.first(@walk.revision, edit @rng) else return
  luck = -temperature * (1.0 - @rng.float()).ln()
  (before, effect) = (@walk.revision.standing, @walk.revision.effect_of(swap))
  fewest_pairs = F64(before.pairs) - (if @phase is :repeats { 0.0 } else { luck })

  // If it loses too many pairs and does no other harm, no link could make up for it.
  if F64(before.pairs + effect.pairs) < fewest_pairs
      and effect.broken == 0
      and not links.leaves_one_alone(@walk.revision.draft, swap) {
    return
  }

  while @walk.undos.size < longest_chain and not @is_hopeless(swap, fewest_pairs) {
    @walk.make(swap)
    @tries += tries_per_link
    after = @walk.revision.standing
    if after.broken == 0 and F64(after.pairs) >= fewest_pairs {
      is_heavier = after.pairs == before.pairs and F64(after.repeats - before.repeats) > luck
      if @phase is :repeats and is_heavier { break }
      @walk.keep_trial()
      return
    }

    need = links.need_after(@walk, edit @rng) else break
    @tries += links.sample_count
    swap = links.cheapest(@walk, need, temperature, edit @rng) else break
  }

  @walk.take_back_trial()
}

// Those who are kept apart may have to change crews by the dozen before anything is gained, so
// moving one of them is never hopeless.
fn Search.is_hopeless(self, swap: Swap, fewest_pairs: F64) -> Bool {
  revision = @walk.revision
  F64(revision.standing.pairs + revision.effect_of(swap).pairs) < fewest_pairs - slack
    and revision.draft.apart[swap.person] == 0
}
