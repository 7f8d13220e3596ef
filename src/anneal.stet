// The second half of the search, which lowers a draft's cost by simulated annealing. It starts from
// a draft that keeps the rules, and never keeps a swap that breaks one.
import random { Rng }
import ./combinations
import ./draft { Draft, Swap }
import ./people { Person }
import ./plan { Week }

// The temperature is about how much a swap may add to the cost, and still be made.
const hottest = 4.0
const coldest = 0.25
const stage_count = 100

// This many swaps are tried in one week before going on to the next.
const batch_size = 250

// One try in this many is of a move to a free place, and the rest are of trades.
const transfer_odds = 8

// One try in this many may go on to move a second person. That's slow to score, and seldom needed.
const pair_odds = 8 * transfer_odds

const allowance_count = 1024

// Returns the weeks of the cheapest draft that any stage ended with.
pub fn improve(edit draft: Draft, swaps_per_week: Int, edit rng: Rng) -> List<Week> {
  attendance = draft.weeks.map(seating => people.members(seating.present))
  var best = draft.new_weeks(), cost = 0, lowest_cost = 0
  for stage in 0..stage_count {
    allowances = allowances_at(hottest * (coldest / hottest).pow(F64(stage) / F64(stage_count - 1)))
    var left = swaps_per_week.ceil_div(stage_count)
    while left > 0 {
      tries = min(left, batch_size)
      for week in draft.first_week..draft.weeks.size {
        cost += try_swaps(edit draft, week, attendance[week], tries, allowances, edit rng)
      }

      left -= tries
    }

    if cost < lowest_cost { (best, lowest_cost) = (draft.new_weeks(), cost) }
  }

  best
}

// Each try may add an amount to the cost that's drawn from this table. They fall off exponentially,
// which gives the usual rule for accepting a swap, with no floats in the hot loop.
fn allowances_at(temperature: F64) -> [Int; allowance_count] {
  var allowances = [0; allowance_count]
  for at, edit allowance in allowances {
    chance = (F64(at) + 0.5) / F64(allowance_count)
    allowance = (-temperature * chance.ln()).floor().to_int() else panic("a chance is above 0")
  }

  allowances
}

// The hot loop. Returns how much its swaps added to the cost.
simd fn try_swaps(
  edit draft: Draft,
  week: Size,
  present: [Person],
  tries: Int,
  allowances: [Int; allowance_count],
  edit rng: Rng,
) -> Int {
  if present.is_empty() { return 0 }
  var added = 0, links = List<Swap>(), attempt = 0
  while attempt < tries {
    attempt += 1

    // One random word makes all of a try's choices.
    bits = rng.next()
    kind = (bits / allowance_count) % pair_odds
    person = present[scale(bits, present.size)]
    proposed = if kind % transfer_odds == 0 {
      draft.transfer(week, person, scale(bits <<% 24, draft.bays.size))
    } else {
      draft.trade(week, person, present[scale(bits <<% 24, present.size)])
    }

    swap = proposed else continue
    allowance = allowances[Int(bits % allowance_count)]
    cost = draft.cost_of(swap)
    if cost > allowance {
      if kind == 0 {
        companion = present[rng.below(present.size)]
        added += combinations.try_move_of_two(edit draft, swap, companion, allowance, edit rng)
      }
    } else if draft.rules_broken_by(swap) == 0 {
      draft.apply(swap)
      added += cost
    } else {
      added += combinations.try_chain(edit draft, swap, allowance, edit links, edit rng)
      attempt += links.size  // Otherwise a term that's all long chains would take minutes.
    }
  }

  added
}

// Turns the top bits of a random word into a number below `limit`.
inline fn scale(bits: u64, limit: Size) -> Int { Int(bits.mul_high(u64(limit))) }
