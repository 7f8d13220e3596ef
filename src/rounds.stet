// The rounds of annealing that revise a plan. Each cools the best plan so far from hot to cold, and
// puts its own prices on the parts of a standing.
import ./standing { Goal, Standing }

// The temperature is about how much a swap may add to the total price, and still be made. `aim` is
// the share of tries that bring strangers together, and `focus` is the share of the rest that are
// for those who are astray, since only they can save a move. A round with a `reach` makes at most
// that many more moves than it started with, however high the limit is.
pub table Round | hottest: F64 | coldest: F64 | aim: F64 | focus: F64 | broken: F64 | move: F64
    | pair: F64 | repeat: F64 | reach: Int? {
  // These mend the rules with few moves. The first finds it cheap to break one rule in mending
  // another, the second mends what that has left, and the third looks further afield.
  mend_loosely   | 0.4  | 0.1  | 0.0 | 1.0  | 0.8    | 1.0    | 0.01   | 0.0 | none
  mend_strictly  | 0.5  | 0.1  | 0.0 | 1.0  | 1.0e3  | 1.0    | 0.01   | 0.0 | none
  mend_widely    | 1.5  | 0.1  | 0.0 | 1.0  | 3.0    | 1.0    | 0.01   | 0.0 | none

  // These break ties, and price the moves too high to make any more of them.
  kept_pairs     | 1.0  | 0.05 | 0.0 | 1.0  | 1.0e7  | 1.0e4  | 1.0    | 0.0 | none
  kept_repeats   | 2.0  | 0.2  | 0.0 | 1.0  | 1.0e13 | 1.0e10 | 1.0e6  | 1.0 | none

  // These gain the pairs that come easily. The first only keeps moves that gain about a pair each,
  // the next three each look further than the last, and the fifth is hot enough to break up a crew.
  gain_cheaply   | 2.0  | 0.4  | 0.5 | 1.0  | 3.0    | 1.0    | 1.3    | 0.0 | 8
  gain_nearby    | 1.5  | 1.0  | 0.8 | 1.0  | 8.0    | 1.0    | 6.0    | 0.0 | 8
  gain_further   | 3.0  | 1.0  | 0.9 | 1.0  | 6.0    | 1.0    | 10.0   | 0.0 | 12
  gain_furthest  | 3.0  | 1.0  | 0.9 | 1.0  | 6.0    | 1.0    | 10.0   | 0.0 | 24
  gain_widely    | 2.0  | 0.08 | 0.0 | 0.25 | 1.0    | 0.3    | 1.0    | 0.0 | none

  // The first of these will spend many moves on one pair, and the second wins back those that were
  // badly spent.
  gain_freely    | 0.22 | 0.1  | 0.0 | 0.0  | 2.0    | 0.02   | 1.0    | 0.0 | none
  gain_thriftily | 0.3  | 0.05 | 0.0 | 0.25 | 3.0    | 0.45   | 1.0    | 0.0 | none

  // These break ties. The first gives up pairs to look for a cheaper way to gain them, and the
  // others price the pairs too high to lose any.
  regain_cheaply | 3.0  | 0.5  | 0.8 | 1.0  | 4.0    | 1.0    | 10.0   | 0.0 | 4
  gained_moves   | 0.5  | 0.1  | 0.0 | 0.5  | 1.0e7  | 1.0    | 1.0e4  | 0.0 | none
  gained_repeats | 2.0  | 0.2  | 0.0 | 0.5  | 1.0e13 | 1.0e6  | 1.0e10 | 1.0 | none
}

pub const for_keeping: List<Round> = [
  :mend_loosely,
  :mend_strictly,
  :mend_widely,
  :kept_pairs,
  :kept_repeats,
]

pub const for_easy_pairs: List<Round> = [
  :gain_cheaply,
  :gain_nearby,
  :gain_further,
  :gain_furthest,
  :gain_widely,
]

pub const for_hard_pairs: List<Round> = [:gain_freely, :gain_thriftily]
pub const for_regrouping: List<Round> = [:gain_freely, :gain_thriftily, :gain_further]
pub const for_ties: List<Round> = [:regain_cheaply, :gained_moves, :gained_repeats]

// Returns the goal that the round works to, if it starts with so many moves.
pub fn Round.narrow(self, goal: Goal, move_count: Int) -> Goal {
  if goal is :most_pairs(limit) and @reach is some(more) {
    :most_pairs(min(limit, move_count + more))
  } else {
    goal
  }
}

// A round that aims at strangers gets much further with single swaps than with follow-ups.
pub fn Round.follow_up_chance(self) -> F64 {
  if @aim > 0.0 { 0.02 } else { 0.1 }
}

pub data Prices { temperature: F64, broken: F64, move: F64, pair: F64, repeat: F64 }

// `progress` runs from 0 to 1. Broken rules get dearer as it cools, so that none is left at the
// end.
pub fn Round.prices(self, progress: F64) -> Prices {
  cooled = (@coldest / @hottest).pow(progress)
  Prices {
    temperature: @hottest * cooled,
    broken: @broken / cooled,
    move: @move,
    pair: @pair,
    repeat: @repeat,
  }
}

pub inline fn Prices.of(self, effect: Standing) -> F64 {
  @broken * F64(effect.broken)
    + @move * F64(effect.moves)
    - @pair * F64(effect.pairs)
    + @repeat * F64(effect.repeats)
}
