// Changes that take several swaps, for when a single one can't get anywhere.
part proofs/combinations

import ./board { Board }
import ./draws { Draws }
import ./people { People, Person, only }
import ./rows { lanes_before }
import ./seating { traded }

// A chain looks for its links among this many weeks around its first.
const chain_reach = 64

// `added` is what a chain added to the cost, and `links` is how many trades it lined up.
pub data Outcome { added: Int = 0, links: Int = 0 }

// Makes a trade that would cost someone a required station, and makes up for it in other weeks.
//
// Say that Ada gives Ben her week in Welding, and gets his in Plumbing. Then she takes Ben's place
// in another week when he has Welding, which costs her some other workshop, and so on until the one
// that she gives up is Plumbing. Each then has the same workshops as before, in a different order.
//
// The first trade is in the open week. It has to be between workshops, and keep pairs apart.
// Nothing changes if the chain would add more than the allowance to the cost, or would break a
// rule.
pub simd fn try_chain(
  edit board: Board,
  person: Person,
  partner: Person,
  allowance: Int,
  edit draws: Draws,
) -> Outcome {
  proved require board.is_present(person), board.is_present(partner)
  proved require board.bay_of(person) != board.bay_of(partner)
  claim moves_or_undoes(old board, board, person, result.added)

  gained = workshop_of(board, board.week, partner)
  var lost = workshop_of(board, board.week, person)
  start = max(board.first_week, board.week - chain_reach / 2)
  count = min(board.weeks.size - start, chain_reach)
  both = only(person) | only(partner)

  // Weeks count from `start` here, and a set of them is a word.
  var links = only(board.week - start), unused = lanes_before(count) & ~links
  var week = draws.below(count)
  while lost != gained {
    invariant are_both_there(board, person, partner, start, links)

    // The next link is the first that will do after this week, going round.
    found = unused & board.visits.weeks_with(lost, partner, person, start, count)
    if found == 0 { return Outcome { links: links.count_ones() } }
    later = found & (~u64(1) <<% week)
    week = (if later != 0 { later } else { found }).trailing_zeros()
    unused &= ~only(week)
    if (board.weeks[start + week].present & both) != both { continue }
    if causes_clash(board, start + week, person, partner) {
      return Outcome { links: links.count_ones() }
    }

    links |= only(week)
    lost = workshop_of(board, start + week, person)
  }

  // The links' costs only add up exactly if no classmate is in two of them, so this is an estimate.
  var estimate = 0
  people.each_member(links, link => {
    left = crewmates(board, start + link, person)
    joined = crewmates(board, start + link, partner)
    estimate += cost_of_moving(board, person, left, joined)
      + cost_of_moving(board, partner, joined, left)
  })

  if estimate > allowance { return Outcome { links: links.count_ones() } }
  added = try_all(edit board, person, partner, start, links, allowance)
  Outcome { added, links: links.count_ones() }
}

inline fn workshop_of(board: Board, week: Size, person: Person) -> Size {
  board.bays[board.weeks[week].bay_of[person]].workshop
}

inline fn crewmates(board: Board, week: Size, person: Person) -> People {
  seating = board.weeks[week]
  seating.crews[seating.bay_of[person]] & ~only(person)
}

inline fn causes_clash(board: Board, week: Size, person: Person, partner: Person) -> Bool {
  ((board.apart[person] & crewmates(board, week, partner))
      | (board.apart[partner] & crewmates(board, week, person)))
    != 0
}

// Returns one person's share of the cost of a trade in any week. It counts the whole term's
// meetings, so the open week's are added to those in the layers.
inline fn cost_of_moving(board: Board, person: Person, left: People, joined: People) -> Int {
  met = board.meetings.met[person]
  now = board.crewmates(person)
  var repeats = 0, repeated = met & now
  for layer in reverse board.meetings.repeats {
    repeats = 2 * repeats + surplus(layer[person], joined, left)
    repeated |= layer[person]
  }

  // A meeting that's taken back only cost anything if it was a repeat.
  repeats
    + surplus(met & now, joined, left)
    + (1 + board.weighing.reward) * ((met | now) & joined).count_ones()
    - board.weighing.reward * (repeated & left).count_ones()
}

inline fn surplus(group: People, joined: People, left: People) -> Int {
  (group & joined).count_ones() - (group & left).count_ones()
}

// Makes all of a chain's trades, or none if together they cost too much or miss a station. Returns
// what that added to the cost.
simd fn try_all(
  edit board: Board,
  person: Person,
  partner: Person,
  start: Size,
  links: u64,
  allowance: Int,
) -> Int {
  proved require are_both_there(board, person, partner, start, links)
  proved require has_bit(links, board.week - start), board.bay_of(person) != board.bay_of(partner)
  claim moves_or_undoes(old board, board, person, result)

  cost = trade_in_each(edit board, person, partner, start, links)
  prove board.open_crews() == traded((old board).open_crews(), person, partner)
  prove has_bit(board.open_crews()[(old board).bay_of(partner)], person)
  if cost <= allowance and board.visits.are_all_made() { return cost }
  _ = trade_in_each(edit board, person, partner, start, links)
  proof trading_back((old board).crews(), person, partner, start, links)
  0
}

// Returns what the trades added to the cost, with the same week open as before.
inline fn trade_in_each(
  edit board: Board,
  person: Person,
  partner: Person,
  start: Size,
  links: u64,
) -> Int {
  proved require are_both_there(board, person, partner, start, links)
  claim board.is_same_week(old board) and result == board.cost() - (old board).cost()
  claim board.crews() == traded_in((old board).crews(), person, partner, start, links)

  home = board.week
  var cost = 0, rest = links
  while rest != 0 {
    invariant board.is_same_term(old board) and rest & ~links == 0
    invariant board.crews() == traded_in((old board).crews(), person, partner, start, links & ~rest)

    link = rest.trailing_zeros()
    proof one_more_link((old board).crews(), person, partner, start, links, rest, link)
    board.open(start + link)
    if board.bay_of(person) == board.bay_of(partner) { panic("a link is between two workshops") }
    cost += board.cost_of_trade(person, partner)
    board.trade(person, partner)
    rest &= ~only(link)
  }

  board.open(home)
  cost
}

spec fn are_both_there(
  board: Board,
  person: Person,
  partner: Person,
  start: Int,
  links: u64,
) -> Bool {
  every week, seating in board.weeks {
    if has_bit(links, week - start) {
      has_bit(seating.present, person) and has_bit(seating.present, partner)
    }
  }
}

// Makes a move to a free place that would leave someone alone, along with a second that mends that.
// Either the one who's left behind goes too, or `companion` joins the mover in an empty bay. This
// is how a crew is closed or opened. Returns what that added to the cost, and changes nothing if it
// would be more than the allowance, or would break a rule.
pub simd fn try_move_of_two(
  edit board: Board,
  person: Person,
  to: Size,
  companion: Person,
  allowance: Int,
  edit draws: Draws,
) -> Int {
  proved require board.is_present(person), board.is_present(companion)
  proved require to < board.bays.size and board.has_room_for(person, to)
  claim moves_or_undoes(old board, board, person, result)

  left = board.crewmates(person)
  joined = board.crew(to)
  fits_both = joined.count_ones() + 2 <= board.bays[to].size
  var second = companion, second_to = to
  if left.count_ones() == 1 {
    second = left.trailing_zeros()
    if not fits_both {
      second_to = draws.below(board.bays.size)
      if second_to == to { return 0 }
    }
  } else if joined != 0 or not fits_both or companion == person {
    return 0
  }

  if not board.has_room_for(second, second_to) or not board.allows_transfer(person, to) { return 0 }
  from = board.bay_of(person)
  prove board.is_present(second) and second != person
  var cost = board.cost_of_transfer(person, to)
  board.transfer(person, to)
  cost += board.cost_of_transfer(second, second_to)
  if cost <= allowance and board.allows_transfer(second, second_to) {
    board.transfer(second, second_to)
    return cost
  }

  board.transfer(person, from)
  proof { (old board).weeks[board.week].transferring_back(person, to) }
  0
}

// The cost that's reported is exact, and if the person hasn't moved, then nobody has.
spec fn moves_or_undoes(before: Board, after: Board, person: Person, added: Int) -> Bool {
  after.is_same_week(before)
    and added == after.cost() - before.cost()
    and (after.bay_of(person) != before.bay_of(person) or after.crews() == before.crews())
}
