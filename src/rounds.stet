// The rounds of annealing that revise a plan. Each cools the best plan so far from hot to cold, and
// puts its own prices on the parts of a standing.
import ./standing { Goal, Standing }

// The temperature is about how much a swap may add to the total price, and still be made. `focus`
// is the share of tries that are for those who are astray, since only they can save a move.
pub table Round | hottest: F64 | coldest: F64 | focus: F64 | broken: F64 | move: F64 | pair: F64
    | repeat: F64 {
  // These mend the rules with few moves. The first finds it cheap to break one rule in mending
  // another, the second mends what that has left, and the third looks further afield.
  mend_loosely   | 0.4  | 0.1  | 1.0  | 0.8    | 1.0    | 0.01   | 0.0
  mend_strictly  | 0.5  | 0.1  | 1.0  | 1.0e3  | 1.0    | 0.01   | 0.0
  mend_widely    | 1.5  | 0.1  | 1.0  | 3.0    | 1.0    | 0.01   | 0.0

  // These break ties, and price the moves too high to make any more of them.
  kept_pairs     | 1.0  | 0.05 | 1.0  | 1.0e7  | 1.0e4  | 1.0    | 0.0
  kept_repeats   | 2.0  | 0.2  | 1.0  | 1.0e13 | 1.0e10 | 1.0e6  | 1.0

  // These spend moves on pairs. The first is hot enough to break up a crew, the second will spend
  // many moves on one pair, and the third wins back those that were badly spent.
  gain_widely    | 2.0  | 0.08 | 0.25 | 1.0    | 0.3    | 1.0    | 0.0
  gain_freely    | 0.22 | 0.1  | 0.0  | 2.0    | 0.02   | 1.0    | 0.0
  gain_thriftily | 0.3  | 0.05 | 0.25 | 3.0    | 0.45   | 1.0    | 0.0

  // These break ties, and price the pairs too high to lose any.
  gained_moves   | 0.5  | 0.1  | 0.5  | 1.0e7  | 1.0    | 1.0e4  | 0.0
  gained_repeats | 2.0  | 0.2  | 0.5  | 1.0e13 | 1.0e6  | 1.0e10 | 1.0
}

pub fn for_goal(goal: Goal) -> List<Round> {
  match goal {
    :fewest_moves => [:mend_loosely, :mend_strictly, :mend_widely, :kept_pairs, :kept_repeats]
    :most_pairs(_) => [:gain_widely, :gain_freely, :gain_thriftily, :gained_moves, :gained_repeats]
  }
}

pub data Prices { temperature: F64, broken: F64, move: F64, pair: F64, repeat: F64 }

// `progress` runs from 0 to 1. Broken rules get dearer as it cools, so that none is left at the
// end.
pub fn Round.prices(self, progress: F64) -> Prices {
  cooled = (@coldest / @hottest).pow(progress)
  Prices {
    temperature: @hottest * cooled,
    broken: @broken / cooled,
    move: @move,
    pair: @pair,
    repeat: @repeat,
  }
}

pub inline fn Prices.of(self, effect: Standing) -> F64 {
  @broken * F64(effect.broken)
    + @move * F64(effect.moves)
    - @pair * F64(effect.pairs)
    + @repeat * F64(effect.repeats)
}
