// All that a plan is judged by, when there's a posted timetable.
import ./moves
import ./plan { Week }
import ./posted { Posted }
import ./ranking
import ./term { Term }

// This also serves for the difference that a swap makes. A crew of one takes four off `pairs`.
pub data Standing { broken: Int = 0, moves: Int = 0, pairs: Int = 0, repeats: Int = 0 }

// Works it out afresh, but for the broken rules, which it leaves at 0.
pub fn Standing.of(term: Term, posted: Posted, weeks: [Week]) -> Standing {
  (pairs, repeats) = ranking.measure(weeks)
  Standing { moves: moves.count(term, posted, weeks), pairs, repeats }
}

pub inline fn Standing.plus(self, change: Standing) -> Standing {
  Standing {
    broken: @broken + change.broken,
    moves: @moves + change.moves,
    pairs: @pairs + change.pairs,
    repeats: @repeats + change.repeats,
  }
}

// Of two plans, the one with the lower key is better.
pub inline fn Standing.key(self) -> (Int, Int, Int, Int) { (@broken, @moves, -@pairs, @repeats) }
