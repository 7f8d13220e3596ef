// All that a revision is judged by, and the goals that put its parts in order. If no timetable is
// posted, there are no moves.
import ./moves
import ./plan { Week }
import ./posted { Posted }
import ./ranking
import ./term { Term }

// This also serves for the difference that a swap makes. `pairs` and `repeats` are a Rank's.
pub data Standing { broken: Int = 0, moves: Int = 0, pairs: Int = 0, repeats: Int = 0 }

// Works it out afresh, but for the broken rules, which it leaves at 0.
pub fn Standing.of(term: Term, posted: Posted, weeks: [Week]) -> Standing {
  claim result.broken == 0 and result.moves == moves.move_count(term, posted, weeks)
  claim result.pairs == ranking.net_pairs(weeks) and result.repeats == ranking.repeat_weight(weeks)

  rank = ranking.measure(weeks)
  Standing { moves: moves.count(term, posted, weeks), pairs: rank.pairs, repeats: rank.repeats }
}

pub inline fn Standing.plus(self, change: Standing) -> Standing {
  Standing {
    broken: @broken + change.broken,
    moves: @moves + change.moves,
    pairs: @pairs + change.pairs,
    repeats: @repeats + change.repeats,
  }
}

pub type Goal =
  | best_rank        // what a plain plan wants
  | fewest_moves     // what `--keep` wants
  | most_pairs(Int)  // what `--moves` wants, with its limit

// Returns how many of the moves are over the limit.
pub inline fn Goal.excess(self, move_count: Int) -> Int {
  if self is :most_pairs(limit) { max(move_count - limit, 0) } else { 0 }
}

// Of two plans, the one with the lower key is better. A move over the limit is like a broken rule.
pub inline fn Goal.key(self, standing: Standing) -> (Int, Int, Int, Int) {
  broken = standing.broken + @excess(standing.moves)
  match self {
    :best_rank => (broken, -standing.pairs, standing.repeats, 0)
    :fewest_moves => (broken, standing.moves, -standing.pairs, standing.repeats)
    :most_pairs(_) => (broken, -standing.pairs, standing.moves, standing.repeats)
  }
}
