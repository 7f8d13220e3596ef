// Goes through 64 tries at once, stopping only at those that might be made.
//
// A try's *lead* in a crew is its person's score there, less their partner's. What it adds to the
// cost is its lead in the crew that the person joins, less its lead in the one that they leave, and
// a correction. Each of those is a row with a byte for every try, and is kept exact as trades are
// made.
part proofs/sweep

import masks
import ./board { Board }
import ./costs { blended }
import ./people { Person, has, only }
import ./plan { Week }
import ./rows {
  Lane, Lanes, Row, add, blend, blend_where, each_lane, item, lane_count, pick, subtract, zeros,
}
import ./scores {
  Scores, change_of_crewmate, holds, max_bays, max_crew, max_score, weighed_pair, weighing_a_pair,
  weights,
}
import ./seating { traded, transferred }
import ./tries { Allowances, Tries, max_allowance }

// What it costs to join a crew of each size, apart from who's in it. They're all raised by the same
// amount, so that none is negative.
const size_costs: Row = each_lane(size => {
  alone = 1 + Int(size == 0) - Int(size == 1)
  if size > max_crew {
    0
  } else {
    u8(blended.reward * (max_crew - size) + blended.alone_cost() * alone)
  }
})

const bit_in_byte: Row = each_lane(person => u8(1) << (person % 8))

// A try may be within its allowance if `lead_joined + handicap <= lead_left + margin`. For a trade,
// both sides are raised by `max_score`, so that neither is negative. For a transfer, the handicap
// is the cost of the size of the crew that's joined, and `make_trades` adds that of the one that's
// left to the margin. A lead may wrap, but neither side's sum does.
pub type Sweep {
  lead_joined: Row = zeros,
  lead_left: Row = zeros,
  handicaps: Row = zeros,
  margins: Row = zeros,
  allowed: Row = zeros,  // the part of the margin that's the try's allowance, or seldom a bit more
  possible: Lanes = 0,   // all but the transfers to full bays
}

// `added` is what the trades that were made added to the cost.
pub data Stop { added: Int, lane: Lane? }

pub fn Sweep.new() -> Sweep { Sweep {} }

// Scores a new block of tries.
pub simd fn Sweep.start<depth>(
  edit self,
  scores: Scores,
  board: Board,
  tries: Tries,
  allowances: Allowances,
) {
  proved require scores.are_right(depth, board), are_on(tries, board)
  claim @follows(scores, tries, board.other_weeks())

  bay_count = board.bays.size
  (from, to) = bays_of(tries, scores.bay_of)
  proof own_bays_are_known(depth, scores, board, tries)
  with_joined = look_up(scores.with_crew, bay_count, to, tries.people)
  partner_with_left = look_up(scores.with_crew, bay_count, from, tries.partners)
  partner_with_own = pick(scores.with_own_crew, tries.partners)
  @lead_joined = lead(tries, with_joined, partner_with_own)
  @lead_left = lead(tries, pick(scores.with_own_crew, tries.people), partner_with_left)

  prove are_leads(@lead_joined, to, scores.with_crew, tries)
  prove are_leads(@lead_left, from, scores.with_crew, tries)

  // Each trader's score with the other's crew counts the other, who won't be there.
  pairs = pair_scores<depth>(scores, board, tries)
  raised = [u8(max_score); lane_count]
  allowed = pick(allowances.largest, tries.luck)
  (sizes, limits) = (pick(scores.crew_sizes, to), pick(scores.bay_sizes, to))
  @handicaps = tries.by_kind(raised, pick(size_costs, sizes))
  @margins = add(allowed, tries.by_kind(add(raised, add(pairs, pairs)), zeros))
  @allowed = allowed
  @possible = ~tries.transfers | masks.bitmask_x64(lane => sizes[lane] < limits[lane])
}

inline fn lead(tries: Tries, person_scores: Row, partner_scores: Row) -> Row {
  claim every lane: Lane {
    if tries.trades[lane] == 0xff { result[lane] == person_scores[lane] -% partner_scores[lane] }
  }

  claim every lane: Lane {
    if tries.trades[lane] == 0 { result[lane] == person_scores[lane] }
  }

  subtract(person_scores, tries.by_kind(partner_scores, zeros))
}

inline fn lead_in(tries: Tries, with_crew: Row) -> Row {
  lead(tries, pick(with_crew, tries.people), pick(with_crew, tries.partners))
}

// Returns source[keys[lane]][places[lane]] for each lane. The keys are less than `count`.
inline fn look_up<n>(source: [Row; n], count: Size, keys: Row, places: Row) -> Row {
  require count <= n, count <= lane_count
  claim every lane: Lane {
    if keys[lane] < count { result[lane] == item(source[keys[lane]], places[lane]) }
  }

  // Four rows at a time, since their keys' low bits need only be tested once.
  odd = masks.bitmask_x64(lane => (keys[lane] & 1) != 0)
  upper = masks.bitmask_x64(lane => (keys[lane] & 2) != 0)
  var found = zeros, rest = each_lane(lane => keys[lane] & ~3)
  prove every lane: Lane {
    keys[lane] == rest[lane] + 2 * Int(has_bit(upper, lane)) + Int(has_bit(odd, lane))
      and rest[lane] == 4 * (keys[lane] / 4)
  }

  for group in 0..count.ceil_div(4) {
    invariant every lane: Lane { holds(rest[lane], 4 * (keys[lane] / 4 - group)) }
    invariant every lane: Lane {
      if keys[lane] < min(4 * group, count) {
        found[lane] == item(source[keys[lane]], places[lane])
      }
    }

    first = blend(odd, pick(source[4 * group + 1], places), pick(source[4 * group], places))
    second = blend(odd, pick(source[4 * group + 3], places), pick(source[4 * group + 2], places))
    found = blend_where(rest, 0, blend(upper, second, first), found)
    rest = subtract(rest, [4; lane_count])
  }

  found
}

// Returns the bay that each try's person would leave, and the one that they'd join.
inline fn bays_of(tries: Tries, bay_of: Row) -> (Row, Row) {
  claim every lane: Lane { result.0[lane] == item(bay_of, tries.people[lane]) }
  claim every lane: Lane {
    if tries.trades[lane] == 0xff { result.1[lane] == item(bay_of, tries.partners[lane]) }
  }

  claim every lane: Lane {
    if tries.trades[lane] == 0 { result.1[lane] == tries.bays[lane] }
  }

  (pick(bay_of, tries.people), tries.by_kind(pick(bay_of, tries.partners), tries.bays))
}

// Returns each person's score with their partner.
inline fn pair_scores<depth>(scores: Scores, board: Board, tries: Tries) -> Row {
  proved require scores.are_loaded(depth, board), are_on(tries, board)
  claim every lane: Lane {
    if is_trade(tries, lane) { result[lane] <= 8 * depth }
  }

  claim every lane: Lane {
    if is_trade(tries, lane) {
      result[lane]
        == blended.pair_score(board.other_weeks(), tries.people[lane], tries.partners[lane])
    }
  } by {
    weighing_a_pair(scores.loaded, board.other_weeks(), tries.people[lane], tries.partners[lane])
  }

  partner_bytes = each_lane(lane => tries.partners[lane] / 8)
  bits = pick(bit_in_byte, tries.partners)
  var total = zeros
  for at in 0..depth {
    invariant every lane: Lane {
      if is_trade(tries, lane) {
        total[lane] == weighed_pair(scores.loaded, at, tries.people[lane], tries.partners[lane])
      }
    }

    found = look_up(scores.layers[at], scores.width, partner_bytes, tries.people)
    proof finding_partners(depth, scores, board, tries, at, found)
    more = add(total, [weights[at]; lane_count])
    total =
      each_lane(lane => if (found[lane] & bits[lane]) != 0 { more[lane] } else { total[lane] })
  }

  total
}

// The hot loop. Goes through the given tries in order, and makes the trades among them that are
// within their allowances and keep the rules. It stops at any try that might lead to something
// else: a transfer, a move of two or a circuit.
pub simd fn Sweep.make_trades<depth>(
  edit self,
  edit scores: Scores,
  edit board: Board,
  tries: Tries,
  allowances: Allowances,
  lanes: Lanes,
) -> Stop {
  require board.meetings.repeats.size == depth - 1
  proved require scores.are_right(depth, board), are_on(tries, board)
  proved require @follows(scores, tries, board.other_weeks())
  claim board.is_same_week(old board) and result.added == board.cost() - (old board).cost()
  claim scores.are_right(depth, board) and @follows(scores, tries, board.other_weeks())

  leaving_costs = pick(size_costs, subtract(scores.crew_sizes, [1; lane_count]))
  var lead_joined = @lead_joined, lead_left = @lead_left
  var with_own_crew = scores.with_own_crew, bay_of = scores.bay_of
  var (from, to) = bays_of(tries, bay_of)
  var ahead = lanes & @possible, added = 0, stop: Lane? = none
  loop {
    spec scored = Scores { ..scores, with_own_crew, bay_of }
    spec swept = Sweep { ..self, lead_joined, lead_left }

    invariant board.is_same_week(old board) and added == board.cost() - (old board).cost()
    invariant scored.are_right(depth, board) and swept.follows(scored, tries, board.other_weeks())
    invariant (from, to) == bays_of(tries, bay_of)

    gains = add(lead_joined, @handicaps)
    limits = add(lead_left, add(@margins, tries.by_kind(zeros, pick(leaving_costs, from))))
    proof no_side_wraps(depth, swept, scored, board, tries, gains, limits)
    moving = ahead & masks.bitmask_x64(lane => from[lane] != to[lane])
    (lane, cost) = @first_to_make(board, tries, allowances, moving, gains, limits) else break
    prove changes_bay(board, tries, lane)
    (person, partner) = (tries.person(lane), tries.partner(lane))
    if has(tries.transfers, lane) or board.trade_misses_station(person, partner) {
      stop = lane
      break
    }

    spec before = board
    (left, joined) = (Lane(board.bay_of(person)), Lane(board.bay_of(partner)))
    board.trade(person, partner)
    added += cost
    ahead &= ~u64(1) <<% lane

    // Only two crews have changed, and so only the scores with those.
    change = change_of_crewmate<depth>(board, person, partner)
    with_left = add(scores.with_crew[left], change)
    with_joined = subtract(scores.with_crew[joined], change)
    proof no_score_wraps(depth, scored, before, board, person, partner, change)
    scores.with_crew[left] = with_left
    scores.with_crew[joined] = with_joined

    // Two people have new bays, and everyone in those bays has a new score with their own crew.
    bay_of = with_bays_swapped(bay_of, person, partner, left, joined)
    with_own_crew = in_two_bays(with_own_crew, bay_of, left, with_left, joined, with_joined)
    proof scores_follow_trade(
      depth,
      scored,
      Scores { ..scores, with_own_crew, bay_of },
      before,
      board,
      person,
      partner,
    )

    // So any try into or out of either bay has a new lead there.
    (from, to) = bays_of(tries, bay_of)
    (in_left, in_joined) = (lead_in(tries, with_left), lead_in(tries, with_joined))
    lead_joined = in_two_bays(lead_joined, to, left, in_left, joined, in_joined)
    lead_left = in_two_bays(lead_left, from, left, in_left, joined, in_joined)
    proof leads_follow_trade(
      swept,
      Sweep { ..self, lead_joined, lead_left },
      scored,
      Scores { ..scores, with_own_crew, bay_of },
      tries,
      left,
      joined,
    )
  }

  (@lead_joined, @lead_left) = (lead_joined, lead_left)
  (scores.with_own_crew, scores.bay_of) = (with_own_crew, bay_of)
  Stop { added, lane: stop }
}

// Returns the first of the given tries that might be a transfer to make, or is a trade that's
// within its allowance and keeps pairs apart. For a trade, it also returns what that adds to the
// cost.
inline fn Sweep.first_to_make(
  self,
  board: Board,
  tries: Tries,
  allowances: Allowances,
  lanes: Lanes,
  gains: Row,
  limits: Row,
) -> (Lane, Int)? {
  proved require are_exact(board, tries, @allowed, gains, limits)
  claim if result is some((lane, _)) { has_bit(lanes, lane) }
  claim if result is some((lane, cost)) and changes_bay(board, tries, lane) {
    has_bit(tries.pairs, lane) or cost == cost_of(board, tries, lane)
  }

  candidates = lanes & (masks.bitmask_x64(lane => gains[lane] <= limits[lane]) | tries.pairs)
  slack = subtract(limits, gains)
  var todo = candidates
  while todo != 0 {
    lane = todo.trailing_zeros()
    prove has_bit(todo, lane) and has_bit(candidates, lane)
    cost = Int(@allowed[lane]) - Int(slack[lane])
    if has(tries.transfers, lane) { return (lane, cost) }
    if cost <= allowances.of(tries.words[lane])
        and not board.trade_clashes(tries.person(lane), tries.partner(lane)) {
      return (lane, cost)
    }

    todo &= todo - 1
  }

  none
}

inline fn with_bays_swapped(
  bay_of: Row,
  person: Person,
  partner: Person,
  left: Lane,
  joined: Lane,
) -> Row {
  proved require bay_of[person] == left, bay_of[partner] == joined
  claim every at: Lane {
    result[at] == if at == person { joined } else if at == partner { left } else { bay_of[at] }
  }

  swapped = each_lane(at => bay_of[at] ^ u8(left ^ joined))
  prove u8(left) ^ u8(left ^ joined) == u8(joined)
    and u8(joined) ^ u8(left ^ joined) == u8(left) by bits
  blend(only(person) | only(partner), swapped, bay_of)
}

// Returns the row with new bytes in the lanes whose bay is one of these two.
inline fn in_two_bays(
  row: Row,
  bays: Row,
  left: Lane,
  in_left: Row,
  joined: Lane,
  in_joined: Row,
) -> Row {
  claim is_updated(result, row, bays, left, in_left, joined, in_joined)

  blend_where(bays, u8(left), in_left, blend_where(bays, u8(joined), in_joined, row))
}

// No sum has wrapped: for every try, the two bytes that are compared differ by just its allowance
// less what it would add to the whole plan's cost.
spec fn are_exact(board: Board, tries: Tries, allowed: Row, gains: Row, limits: Row) -> Bool {
  every lane: Lane {
    if changes_bay(board, tries, lane) {
      limits[lane] - gains[lane] == allowed[lane] - cost_of(board, tries, lane)
    }
  }
}

spec fn cost_of(board: Board, tries: Tries, lane: Lane) -> Int {
  (person, partner) = (tries.people[lane] % lane_count, tries.partners[lane] % lane_count)
  crews = if is_trade(tries, lane) {
    traded(board.open_crews(), person, partner)
  } else {
    transferred(board.open_crews(), person, tries.bays[lane])
  }

  board.cost_with(crews) - board.cost()
}

spec fn changes_bay(board: Board, tries: Tries, lane: Lane) -> Bool {
  (person, partner) = (tries.people[lane] % lane_count, tries.partners[lane] % lane_count)
  board.bay_of(person)
    != if is_trade(tries, lane) { board.bay_of(partner) } else { tries.bays[lane] }
}

spec fn is_trade(tries: Tries, lane: Lane) -> Bool { not has_bit(tries.transfers, lane) }

pub spec fn are_on(tries: Tries, board: Board) -> Bool {
  tries.are_among(board.weeks[board.week].present, board.bays.size)
}

// Each row is what these scores give for these tries, where `weeks` are all but the open one.
pub spec fn Sweep.follows(self, scores: Scores, tries: Tries, weeks: [Week]) -> Bool {
  @has_leads(scores, tries) and @has_margins(scores.crew_sizes, tries, weeks)
}
