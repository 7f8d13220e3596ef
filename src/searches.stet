// A map of the searches, and the effort that each of them is given.
//
// There are four. They only propose plans, and `plan.is_valid` has the last word.
//
// - repair.stet mends a draft's broken rules, and pays no heed to pairs.
// - anneal.stet improves a plan by swaps that each keep the rules. It does most of the work, in the
//   *passes* of passes.stet.
// - regroup.stet improves a plan by *chains* of swaps, which break rules and then mend them. It
//   works in *phases*.
// - revise.stet puts a price on broken rules, moves, pairs and repeats, and trades them off in the
//   *rounds* of rounds.stet. It's the only one that heeds a posted timetable.
//
// They run in this order:
//
// - For `plan` and a plain `replan`, planner.stet runs repair, then anneal, and then regroup if
//   that could help. When regroup is thorough, it runs three of revise's rounds too.
// - For `--keep`, replanner.stet revises the posted crews, and then sends back anyone who can go
//   (going_back.stet). It calls the planner for weeks that aren't posted, and for a fresh start if
//   revising can't mend the rules.
// - For `--moves`, replanner.stet revises `--keep`'s plan, first for the pairs that a few moves
//   gain and then for the rest. It turns to the planner's plan only if that's within the limit and
//   better.
//
// They hold a plan in three ways, and each is built from a draft:
//
// - A Draft (draft.stet) knows which rules a swap would break, in any week. Repair works on one.
// - A Board (board.stet) scores swaps very quickly, but in one week at a time, and it has to keep
//   the rules. Only anneal works on one, along with combinations.stet, scores.stet and sweep.stet.
// - A Revision (revision.stet) is a draft that also counts pairs, repeats and moves. Regroup and
//   revise each change one through a Walk (walk.stet), and share the swaps of proposals.stet and
//   the ways of mending a rule that are in repair.stet.
//
// All but repair judge plans by ranking.stet, and ideal.stet says when there's no more to gain.

// `swaps_per_week` is `--swaps`. Repair and the annealing's broad pass may use that many tries for
// each week, and everything else gets a share of it.
pub data Effort { swaps_per_week: Int, seed: Int }
