// The second half of the search, which lowers a draft's cost by simulated annealing. It starts from
// a draft that keeps the rules, and never keeps a swap that breaks one.
import random { Rng }
import ./board { Board }
import ./combinations
import ./draft { Draft }
import ./plan { Week }
import ./term { Term }

// The temperature is about how much a swap may add to the cost, and still be made.
const hottest = 4.0
const coldest = 0.25
const stage_count = 100

// This many swaps are tried in one week before going on to the next.
const batch_size = 250

// One try in this many is of a move to a free place, and the rest are of trades.
const transfer_odds = 8

// One try in this many may go on to move a second person. That's slow to score, and seldom needed.
const pair_odds = 8 * transfer_odds

const allowance_count = 1024

// Returns the weeks of the cheapest draft that any stage ended with.
pub fn improve(
  term: Term,
  past: [Week],
  draft: Draft,
  swaps_per_week: Int,
  edit rng: Rng,
) -> List<Week> {
  if past.size == term.week_count() { return [] }
  var board = Board.new(term, past, draft), best = board.new_weeks(), cost = 0, lowest_cost = 0
  for stage in 0..stage_count {
    allowances = allowances_at(hottest * (coldest / hottest).pow(F64(stage) / F64(stage_count - 1)))
    var left = swaps_per_week.ceil_div(stage_count)
    while left > 0 {
      tries = min(left, batch_size)
      for week in past.size..term.week_count() {
        board.open(week)
        cost += try_swaps(edit board, tries, allowances, edit rng)
      }

      left -= tries
    }

    if cost < lowest_cost { (best, lowest_cost) = (board.new_weeks(), cost) }
  }

  best
}

// Each try may add an amount to the cost that's drawn from this table. They fall off exponentially,
// which gives the usual rule for accepting a swap, with no floats in the hot loop.
fn allowances_at(temperature: F64) -> [Int; allowance_count] {
  var allowances = [0; allowance_count]
  for at, edit allowance in allowances {
    chance = (F64(at) + 0.5) / F64(allowance_count)
    allowance = (-temperature * chance.ln()).floor().to_int() else panic("a chance is above 0")
  }

  allowances
}

// The hot loop. Returns how much its swaps added to the cost.
simd fn try_swaps(
  edit board: Board,
  tries: Int,
  allowances: [Int; allowance_count],
  edit rng: Rng,
) -> Int {
  count = board.weeks[board.week].attendance.size
  if count == 0 { return 0 }
  var added = 0, attempt = 0
  while attempt < tries {
    attempt += 1

    // One random word makes all of a try's choices.
    bits = rng.next()
    kind = (bits / allowance_count) % pair_odds
    person = board.weeks[board.week].attendance[scale(bits, count)]
    allowance = allowances[Int(bits % allowance_count)]
    if kind % transfer_odds == 0 {
      to = scale(bits <<% 24, board.bays.size)
      if not board.has_room_for(person, to) { continue }
      cost = board.cost_of_transfer(person, to)
      if cost > allowance {
        if kind == 0 {
          companion = board.weeks[board.week].attendance[rng.below(count)]
          added += combinations.try_move_of_two(
            edit board,
            person,
            to,
            companion,
            allowance,
            edit rng,
          )
        }
      } else if board.allows_transfer(person, to) {
        board.transfer(person, to)
        added += cost
      }
    } else {
      partner = board.weeks[board.week].attendance[scale(bits <<% 24, count)]
      if board.bay_of(person) == board.bay_of(partner) { continue }
      cost = board.cost_of_trade(person, partner)
      if cost > allowance { continue }
      if board.allows_trade(person, partner) {
        board.trade(person, partner)
        added += cost
      } else {
        chain = combinations.try_chain(edit board, person, partner, allowance, edit rng)
        added += chain.added
        attempt += chain.links  // Otherwise a term that's all long chains would take minutes.
      }
    }
  }

  added
}

// Turns the top bits of a random word into a number below `limit`.
inline fn scale(bits: u64, limit: Size) -> Int { Int(bits.mul_high(u64(limit))) }
