// Changes that take several swaps, for when a single one can't get anywhere.
part proofs/combinations

import ./board { Board }
import ./draws { Draws }
import ./people { People, Person, only }
import ./rows { lanes_before }
import ./seating { traded }

// A circuit looks for its legs among this many weeks around its first.
const circuit_reach = 64

// `added` is what a circuit added to the cost, and `legs` is how many trades it lined up.
pub data Circuit { added: Int = 0, legs: Int = 0 }

// Makes a trade that would cost someone a required station, and makes up for it in other weeks.
// Together those trades are a *circuit*, and each is one of its legs.
//
// Say that Ada gives Ben her week in Welding, and gets his in Plumbing. Then she takes Ben's place
// in another week when he has Welding, which costs her some other workshop, and so on until the one
// that she gives up is Plumbing. Each then has the same workshops as before, in a different order.
//
// The first trade is in the open week. It has to be between workshops, and keep pairs apart.
// Nothing changes if the circuit would add more than the allowance to the cost, or would break a
// rule.
pub simd fn try_circuit(
  edit board: Board,
  person: Person,
  partner: Person,
  allowance: Int,
  edit draws: Draws,
) -> Circuit {
  proved require board.is_present(person), board.is_present(partner)
  proved require board.bay_of(person) != board.bay_of(partner)
  claim moves_or_undoes(old board, board, person, result.added)

  gained = workshop_of(board, board.week, partner)
  var lost = workshop_of(board, board.week, person)
  start = max(board.first_week, board.week - circuit_reach / 2)
  count = min(board.weeks.size - start, circuit_reach)
  both = only(person) | only(partner)

  // Weeks count from `start` here, and a set of them is a word.
  var legs = only(board.week - start), unused = lanes_before(count) & ~legs
  var week = draws.below(count)
  while lost != gained {
    invariant are_both_there(board, person, partner, start, legs)

    // The next leg is the first that will do after this week, going round.
    found = unused & board.visits.weeks_with(lost, partner, person, start, count)
    if found == 0 { return Circuit { legs: legs.count_ones() } }
    later = found & (~u64(1) <<% week)
    week = (if later != 0 { later } else { found }).trailing_zeros()
    unused &= ~only(week)
    if (board.weeks[start + week].present & both) != both { continue }
    if causes_clash(board, start + week, person, partner) {
      return Circuit { legs: legs.count_ones() }
    }

    legs |= only(week)
    lost = workshop_of(board, start + week, person)
  }

  // The legs' costs only add up exactly if no classmate is in two of them, so this is an estimate.
  var estimate = 0
  people.each_member(legs, leg => {
    left = crewmates(board, start + leg, person)
    joined = crewmates(board, start + leg, partner)
    estimate += cost_of_moving(board, person, left, joined)
      + cost_of_moving(board, partner, joined, left)
  })

  if estimate > allowance { return Circuit { legs: legs.count_ones() } }
  added = try_all(edit board, person, partner, start, legs, allowance)
  Circuit { added, legs: legs.count_ones() }
}

inline fn workshop_of(board: Board, week: Size, person: Person) -> Size {
  board.bays[board.weeks[week].bay_of[person]].workshop
}

inline fn crewmates(board: Board, week: Size, person: Person) -> People {
  seating = board.weeks[week]
  seating.crews[seating.bay_of[person]] & ~only(person)
}

inline fn causes_clash(board: Board, week: Size, person: Person, partner: Person) -> Bool {
  ((board.apart[person] & crewmates(board, week, partner))
      | (board.apart[partner] & crewmates(board, week, person)))
    != 0
}

// Returns one person's share of the cost of a trade in any week. It counts the whole term's
// meetings, so the open week's are added to those in the layers.
inline fn cost_of_moving(board: Board, person: Person, left: People, joined: People) -> Int {
  met = board.meetings.met[person]
  now = board.crewmates(person)
  var repeats = 0, repeated = met & now
  for layer in reverse board.meetings.repeats {
    repeats = 2 * repeats + surplus(layer[person], joined, left)
    repeated |= layer[person]
  }

  // A meeting that's taken back only cost anything if it was a repeat.
  repeats
    + surplus(met & now, joined, left)
    + (1 + board.weighing.reward) * ((met | now) & joined).count_ones()
    - board.weighing.reward * (repeated & left).count_ones()
}

inline fn surplus(group: People, joined: People, left: People) -> Int {
  (group & joined).count_ones() - (group & left).count_ones()
}

// Makes all of a circuit's trades, or none if together they cost too much or miss a station.
// Returns what that added to the cost.
simd fn try_all(
  edit board: Board,
  person: Person,
  partner: Person,
  start: Size,
  legs: u64,
  allowance: Int,
) -> Int {
  proved require are_both_there(board, person, partner, start, legs)
  proved require has_bit(legs, board.week - start), board.bay_of(person) != board.bay_of(partner)
  claim moves_or_undoes(old board, board, person, result)

  cost = trade_in_each(edit board, person, partner, start, legs)
  prove board.open_crews() == traded((old board).open_crews(), person, partner)
  prove has_bit(board.open_crews()[(old board).bay_of(partner)], person)
  if cost <= allowance and board.visits.are_all_made() { return cost }
  _ = trade_in_each(edit board, person, partner, start, legs)
  proof trading_back((old board).crews(), person, partner, start, legs)
  0
}

// Returns what the trades added to the cost, with the same week open as before.
inline fn trade_in_each(
  edit board: Board,
  person: Person,
  partner: Person,
  start: Size,
  legs: u64,
) -> Int {
  proved require are_both_there(board, person, partner, start, legs)
  claim board.is_same_week(old board) and result == board.cost() - (old board).cost()
  claim board.crews() == traded_in((old board).crews(), person, partner, start, legs)

  home = board.week
  var cost = 0, rest = legs
  while rest != 0 {
    invariant board.is_same_term(old board) and rest & ~legs == 0
    invariant board.crews() == traded_in((old board).crews(), person, partner, start, legs & ~rest)

    leg = rest.trailing_zeros()
    proof one_more_leg((old board).crews(), person, partner, start, legs, rest, leg)
    board.open(start + leg)
    if board.bay_of(person) == board.bay_of(partner) { panic("a leg is between two workshops") }
    cost += board.cost_of_trade(person, partner)
    board.trade(person, partner)
    rest &= ~only(leg)
  }

  board.open(home)
  cost
}

spec fn are_both_there(
  board: Board,
  person: Person,
  partner: Person,
  start: Int,
  legs: u64,
) -> Bool {
  every week, seating in board.weeks {
    if has_bit(legs, week - start) {
      has_bit(seating.present, person) and has_bit(seating.present, partner)
    }
  }
}

// Makes a move to a free place that would leave someone alone, along with a second that mends that.
// Either the one who's left behind goes too, or `companion` joins the mover in an empty bay. This
// is how a crew is closed or opened. Returns what that added to the cost, and changes nothing if it
// would be more than the allowance, or would break a rule.
pub simd fn try_move_of_two(
  edit board: Board,
  person: Person,
  to: Size,
  companion: Person,
  allowance: Int,
  edit draws: Draws,
) -> Int {
  proved require board.is_present(person), board.is_present(companion)
  proved require to < board.bays.size and board.has_room_for(person, to)
  claim moves_or_undoes(old board, board, person, result)

  left = board.crewmates(person)
  joined = board.crew(to)
  fits_both = joined.count_ones() + 2 <= board.bays[to].size
  var second = companion, second_to = to
  if left.count_ones() == 1 {
    second = left.trailing_zeros()
    if not fits_both {
      second_to = draws.below(board.bays.size)
      if second_to == to { return 0 }
    }
  } else if joined != 0 or not fits_both or companion == person {
    return 0
  }

  if not board.has_room_for(second, second_to) or not board.allows_transfer(person, to) { return 0 }
  from = board.bay_of(person)
  prove board.is_present(second) and second != person
  var cost = board.cost_of_transfer(person, to)
  board.transfer(person, to)
  cost += board.cost_of_transfer(second, second_to)
  if cost <= allowance and board.allows_transfer(second, second_to) {
    board.transfer(second, second_to)
    return cost
  }

  board.transfer(person, from)
  proof { (old board).weeks[board.week].transferring_back(person, to) }
  0
}

// The cost that's reported is exact, and if the person hasn't moved, then nobody has.
spec fn moves_or_undoes(before: Board, after: Board, person: Person, added: Int) -> Bool {
  after.is_same_week(before)
    and added == after.cost() - before.cost()
    and (after.bay_of(person) != before.bay_of(person) or after.crews() == before.crews())
}
