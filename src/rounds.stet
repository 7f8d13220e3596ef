// The rounds of annealing that revise a plan, in order. Each cools the best plan so far from hot to
// cold, and puts its own prices on the parts of a standing.
import ./standing { Standing }

// The temperature is about how much a swap may add to the total price, and still be made.
pub table Round | hottest: F64 | coldest: F64 | broken: F64 | move: F64 | pair: F64 | repeat: F64 {
  // These mend the rules with few moves. The first finds it cheap to break one rule in mending
  // another, the second mends what that has left, and the third looks further afield.
  mend_loosely  | 0.4          | 0.1          | 0.8         | 1.0       | 0.01      | 0.0
  mend_strictly | 0.5          | 0.1          | 1.0e3       | 1.0       | 0.01      | 0.0
  mend_widely   | 1.5          | 0.1          | 3.0         | 1.0       | 0.01      | 0.0

  // These break ties, and price the moves too high to make any more of them.
  tied_pairs    | 1.0          | 0.05         | 1.0e7       | 1.0e4     | 1.0       | 0.001
  tied_repeats  | 2.0          | 0.2          | 1.0e13      | 1.0e10    | 1.0e6     | 1.0
}

pub data Prices { temperature: F64, broken: F64, move: F64, pair: F64, repeat: F64 }

// `progress` runs from 0 to 1. Broken rules get dearer as it cools, so that none is left at the
// end.
pub fn Round.prices(self, progress: F64) -> Prices {
  cooled = (@coldest / @hottest).pow(progress)
  Prices {
    temperature: @hottest * cooled,
    broken: @broken / cooled,
    move: @move,
    pair: @pair,
    repeat: @repeat,
  }
}

pub inline fn Prices.of(self, effect: Standing) -> F64 {
  @broken * F64(effect.broken)
    + @move * F64(effect.moves)
    - @pair * F64(effect.pairs)
    + @repeat * F64(effect.repeats)
}
