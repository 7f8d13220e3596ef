// Goes through 64 tries at once, stopping only at those that might be made.
//
// A try's *lead* in a crew is its person's score there, less their partner's. What it adds to the
// cost is its lead in the crew that the person joins, less its lead in the one that they leave, and
// a correction. Each of those is a row with a byte for every try, and is kept exact as trades are
// made.
import masks
import ./board { Board }
import ./costs { alone_cost, first_meeting_reward }
import ./people { has, only }
import ./rows {
  Lane, Lanes, Row, add, blend, blend_where, each_lane, lane_count, pick, subtract, zeros,
}
import ./scores { Scores, change_of_crewmate, max_crew, max_score, weights }
import ./tries { Allowances, Tries }

// What it costs to join a crew of each size, apart from who's in it. They're all raised by the same
// amount, so that none is negative.
const size_costs: Row = each_lane(size => {
  alone = 1 + Int(size == 0) - Int(size == 1)
  if size > max_crew {
    0
  } else {
    u8(first_meeting_reward * (max_crew - size) + alone_cost * alone)
  }
})

const bit_in_byte: Row = each_lane(person => u8(1) << (person % 8))

// A try may be within its allowance if `lead_joined + handicap <= lead_left + margin`. For a trade,
// both sides are raised by `max_score`, so that neither is negative. For a transfer, the handicap
// is the cost of the size of the crew that's joined, and `make_trades` adds that of the one that's
// left to the margin. A lead may wrap, but neither side's sum does.
pub type Sweep {
  lead_joined: Row = zeros,
  lead_left: Row = zeros,
  handicaps: Row = zeros,
  margins: Row = zeros,
  allowed: Row = zeros,  // the part of the margin that's the try's allowance, or seldom a bit more
  possible: Lanes = 0,   // all but the transfers to full bays
}

// `added` is what the trades that were made added to the cost.
pub data Stop { added: Int, lane: Lane? }

pub fn Sweep.new() -> Sweep { Sweep {} }

// Scores a new block of tries.
pub simd fn Sweep.start<depth>(
  edit self,
  scores: Scores,
  bay_count: Size,
  tries: Tries,
  allowances: Allowances,
) {
  require bay_count <= lane_count

  (from, to) = bays_of(tries, scores.bay_of)
  with_joined = look_up(scores.with_crew, bay_count, to, tries.people)
  partner_with_left = look_up(scores.with_crew, bay_count, from, tries.partners)
  partner_with_own = pick(scores.with_own_crew, tries.partners)
  @lead_joined = lead(tries, with_joined, partner_with_own)
  @lead_left = lead(tries, pick(scores.with_own_crew, tries.people), partner_with_left)

  // Each trader's score with the other's crew counts the other, who won't be there.
  pairs = pair_scores<depth>(scores, tries)
  raised = [u8(max_score); lane_count]
  allowed = pick(allowances.largest, tries.luck)
  (sizes, limits) = (pick(scores.crew_sizes, to), pick(scores.bay_sizes, to))
  @handicaps = tries.by_kind(raised, pick(size_costs, sizes))
  @margins = add(allowed, tries.by_kind(add(raised, add(pairs, pairs)), zeros))
  @allowed = allowed
  @possible = ~tries.transfers | masks.bitmask_x64(lane => sizes[lane] < limits[lane])
}

inline fn lead(tries: Tries, person_scores: Row, partner_scores: Row) -> Row {
  subtract(person_scores, tries.by_kind(partner_scores, zeros))
}

inline fn lead_in(tries: Tries, with_crew: Row) -> Row {
  lead(tries, pick(with_crew, tries.people), pick(with_crew, tries.partners))
}

// Returns source[keys[lane]][places[lane]] for each lane. The keys are less than `count`.
inline fn look_up<n>(source: [Row; n], count: Size, keys: Row, places: Row) -> Row {
  require count <= n

  // Four rows at a time, since their keys' low bits need only be tested once.
  odd = masks.bitmask_x64(lane => (keys[lane] & 1) != 0)
  upper = masks.bitmask_x64(lane => (keys[lane] & 2) != 0)
  var found = zeros, rest = each_lane(lane => keys[lane] & ~3)
  for group in 0..count.ceil_div(4) {
    first = blend(odd, pick(source[4 * group + 1], places), pick(source[4 * group], places))
    second = blend(odd, pick(source[4 * group + 3], places), pick(source[4 * group + 2], places))
    found = blend_where(rest, 0, blend(upper, second, first), found)
    rest = subtract(rest, [4; lane_count])
  }

  found
}

// Returns the bay that each try's person would leave, and the one that they'd join.
inline fn bays_of(tries: Tries, bay_of: Row) -> (Row, Row) {
  (pick(bay_of, tries.people), tries.by_kind(pick(bay_of, tries.partners), tries.bays))
}

// Returns each person's score with their partner.
inline fn pair_scores<depth>(scores: Scores, tries: Tries) -> Row {
  partner_bytes = each_lane(lane => tries.partners[lane] / 8)
  bits = pick(bit_in_byte, tries.partners)
  var total = zeros
  for at in 0..depth {
    found = look_up(scores.layers[at], scores.width, partner_bytes, tries.people)
    more = add(total, [weights[at]; lane_count])
    total =
      each_lane(lane => if (found[lane] & bits[lane]) != 0 { more[lane] } else { total[lane] })
  }

  total
}

// The hot loop. Goes through the given tries in order, and makes the trades among them that are
// within their allowances and keep the rules. It stops at any try that might lead to something
// else: a transfer, a move of two or a chain.
pub simd fn Sweep.make_trades<depth>(
  edit self,
  edit scores: Scores,
  edit board: Board,
  tries: Tries,
  allowances: Allowances,
  lanes: Lanes,
) -> Stop {
  require board.meetings.repeats.size == depth - 1
  proved require tries.are_among(board.weeks[board.week].present, board.bays.size)
  proved require scores.are_loaded(depth, board)
  claim board.is_same_week(old board) and scores.are_loaded(depth, board)

  leaving_costs = pick(size_costs, subtract(scores.crew_sizes, [1; lane_count]))
  var lead_joined = @lead_joined, lead_left = @lead_left
  var with_own_crew = scores.with_own_crew, bay_of = scores.bay_of
  var (from, to) = bays_of(tries, bay_of)
  var ahead = lanes & @possible, added = 0, stop: Lane? = none
  loop {
    invariant board.is_same_week(old board) and scores.are_loaded(depth, board)

    gains = add(lead_joined, @handicaps)
    limits = add(lead_left, add(@margins, tries.by_kind(zeros, pick(leaving_costs, from))))
    var todo = ahead
      & masks.bitmask_x64(lane => from[lane] != to[lane])
      & (masks.bitmask_x64(lane => gains[lane] <= limits[lane]) | tries.pairs)

    // Find the first that really is within its allowance, and keeps pairs apart.
    slack = subtract(limits, gains)
    var cost = 0
    while todo != 0 {
      lane = todo.trailing_zeros()
      cost = Int(@allowed[lane]) - Int(slack[lane])
      if has(tries.transfers, lane) { break }
      if cost <= allowances.of(tries.words[lane])
          and not board.trade_clashes(tries.person(lane), tries.partner(lane)) {
        break
      }

      todo &= todo - 1
    }

    if todo == 0 { break }
    lane = todo.trailing_zeros()
    (person, partner) = (tries.person(lane), tries.partner(lane))
    if has(tries.transfers, lane) or board.trade_misses_station(person, partner) {
      stop = lane
      break
    }

    (left, joined) = (Lane(board.bay_of(person)), Lane(board.bay_of(partner)))
    board.trade(person, partner)
    added += cost
    ahead &= ~u64(1) <<% lane

    // Only two crews have changed, and so only the scores with those.
    change = change_of_crewmate<depth>(board, person, partner)
    with_left = add(scores.with_crew[left], change)
    with_joined = subtract(scores.with_crew[joined], change)
    scores.with_crew[left] = with_left
    scores.with_crew[joined] = with_joined

    // Two people have new bays, and everyone in those bays has a new score with their own crew.
    swapped = each_lane(at => bay_of[at] ^ u8(left ^ joined))
    bay_of = blend(only(person) | only(partner), swapped, bay_of)
    with_own_crew = blend_where(bay_of, u8(left), with_left, with_own_crew)
    with_own_crew = blend_where(bay_of, u8(joined), with_joined, with_own_crew)

    // So any try into or out of either bay has a new lead there.
    (from, to) = bays_of(tries, bay_of)
    (in_left, in_joined) = (lead_in(tries, with_left), lead_in(tries, with_joined))
    lead_joined =
      blend_where(to, u8(left), in_left, blend_where(to, u8(joined), in_joined, lead_joined))
    lead_left =
      blend_where(from, u8(left), in_left, blend_where(from, u8(joined), in_joined, lead_left))
  }

  (@lead_joined, @lead_left) = (lead_joined, lead_left)
  (scores.with_own_crew, scores.bay_of) = (with_own_crew, bay_of)
  Stop { added, lane: stop }
}
