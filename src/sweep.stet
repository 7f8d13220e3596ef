// Goes through 64 tries at once, stopping only at those that might be made.
//
// A try is within its allowance if what it gains in scores is no more than what it gives up, plus
// its margin. Each of those is a row with a byte for every try, and is kept exact as trades are
// made.
import hint
import masks
import ./board { Board, alone_cost, first_meeting_reward }
import ./people { has }
import ./rows { Lane, Lanes, Row, add, blend, blend_where, each_lane, lane_count, pick, zeros }
import ./scores { Scores, change_of_crewmate, max_score, weights }
import ./tries { Allowances, Tries }

// No crew that Scores can hold is larger than this.
const max_crew = max_score / (1 + first_meeting_reward)

// What it costs to join a crew of each size, apart from who's in it. They're all raised by the same
// amount, so that none is negative.
const size_costs: Row = each_lane(size => {
  alone = 1 + Int(size == 0) - Int(size == 1)
  if size > max_crew {
    0
  } else {
    u8(first_meeting_reward * (max_crew - size) + alone_cost * alone)
  }
})

const bit_in_byte: Row = each_lane(person => u8(1) << (person % 8))

pub type Sweep {
  person_gains: Row = zeros,   // the person's score with the crew that they'd join
  partner_gains: Row = zeros,  // likewise, or for a transfer, the cost of that crew's size
  margins: Row = zeros,
  allowed: Row = zeros,  // at least the try's allowance, and seldom more
  possible: Lanes = 0,   // all but the transfers to full bays
}

// `added` is what the trades that were made added to the cost.
pub data Stop { added: Int, lane: Lane? }

pub fn Sweep.new() -> Sweep { Sweep {} }

pub simd fn Sweep.start<depth>(
  edit self,
  scores: Scores,
  bay_count: Size,
  tries: Tries,
  allowances: Allowances,
) {
  require bay_count <= lane_count

  (from, to) = bays_of(tries, scores.bay_of)
  var person_gains = zeros, partner_gains = zeros
  for bay in 0..bay_count {
    with_crew = scores.with_crew[bay]
    person_gains = blend_where(to, u8(bay), pick(with_crew, tries.people), person_gains)
    partner_gains = blend_where(from, u8(bay), pick(with_crew, tries.partners), partner_gains)
  }

  (sizes, limits) = (pick(scores.crew_sizes, to), pick(scores.bay_sizes, to))
  allowed = pick(allowances.largest, tries.luck)
  pairs = pair_scores<depth>(scores, tries)
  @person_gains = person_gains
  @partner_gains = blend(tries.transfers, pick(size_costs, sizes), partner_gains)
  @allowed = allowed
  @possible = ~tries.transfers | masks.bitmask_x64(lane => sizes[lane] < limits[lane])

  // Each trader's gain counts the other, who won't be there.
  @margins = blend(tries.transfers, allowed, add(allowed, add(pairs, pairs)))
}

// Returns the bay that each try's person would leave, and the one that they'd join.
inline fn bays_of(tries: Tries, bay_of: Row) -> (Row, Row) {
  (pick(bay_of, tries.people), blend(tries.transfers, tries.bays, pick(bay_of, tries.partners)))
}

// Returns each person's score with their partner.
inline fn pair_scores<depth>(scores: Scores, tries: Tries) -> Row {
  partner_bytes = each_lane(lane => tries.partners[lane] / 8)
  var found = [zeros; depth]
  for byte in 0..scores.width {
    for at in 0..depth {
      bytes = pick(scores.layers[at][byte], tries.people)
      found[at] = blend_where(partner_bytes, u8(byte), bytes, found[at])
    }
  }

  bits = pick(bit_in_byte, tries.partners)
  var total = zeros
  for at in 0..depth {
    more = add(total, [weights[at]; lane_count])
    total =
      each_lane(lane => if (found[at][lane] & bits[lane]) != 0 { more[lane] } else { total[lane] })
  }

  total
}

// The hot loop. Goes through the given tries in order, and makes the trades among them that are
// within their allowances and keep the rules. It stops at any try that might lead to something
// else: a transfer, a move of two or a chain.
pub simd fn Sweep.make_trades<depth>(
  edit self,
  edit scores: Scores,
  edit board: Board,
  tries: Tries,
  allowances: Allowances,
  lanes: Lanes,
) -> Stop {
  require board.meetings.repeats.size == depth - 1

  hint.no_inline()
  leaving_costs = pick(size_costs, rows.subtract(scores.crew_sizes, [1; lane_count]))
  var person_gains = @person_gains, partner_gains = @partner_gains
  var with_own_crew = scores.with_own_crew, bay_of = scores.bay_of
  var (from, to) = bays_of(tries, bay_of)
  var ahead = lanes & @possible, added = 0, stop: Lane? = none
  loop {
    partner_losses =
      blend(tries.transfers, pick(leaving_costs, from), pick(with_own_crew, tries.partners))
    gains = add(person_gains, partner_gains)
    limits = add(add(pick(with_own_crew, tries.people), @margins), partner_losses)
    var todo = ahead
      & masks.bitmask_x64(lane => from[lane] != to[lane])
      & (masks.bitmask_x64(lane => gains[lane] <= limits[lane]) | tries.pairs)

    slack = rows.subtract(limits, gains)
    var cost = 0
    while todo != 0 {
      lane = todo.trailing_zeros()
      cost = Int(@allowed[lane]) - Int(slack[lane])
      if has(tries.transfers, lane) { break }
      if cost <= allowances.of(tries.words[lane])
          and not board.trade_clashes(tries.person(lane), tries.partner(lane)) {
        break
      }

      todo &= todo - 1
    }

    if todo == 0 { break }
    lane = todo.trailing_zeros()
    (person, partner) = (tries.person(lane), tries.partner(lane))
    if has(tries.transfers, lane) or board.trade_misses_station(person, partner) {
      stop = lane
      break
    }

    (left, joined) = (Lane(board.bay_of(person)), Lane(board.bay_of(partner)))
    board.trade(person, partner)
    added += cost
    ahead &= ~u64(1) <<% lane

    // Only two crews have changed, and so only the scores with those.
    change = change_of_crewmate<depth>(board, person, partner)
    with_left = add(scores.with_crew[left], change)
    with_joined = rows.subtract(scores.with_crew[joined], change)
    scores.with_crew[left] = with_left
    scores.with_crew[joined] = with_joined
    bay_of = blend(board.crew(left), [u8(left); lane_count], bay_of)
    bay_of = blend(board.crew(joined), [u8(joined); lane_count], bay_of)
    with_own_crew = blend(board.crew(left), with_left, with_own_crew)
    with_own_crew = blend(board.crew(joined), with_joined, with_own_crew)
    (from, to) = bays_of(tries, bay_of)
    person_gains = blend_where(to, u8(left), pick(with_left, tries.people), person_gains)
    person_gains = blend_where(to, u8(joined), pick(with_joined, tries.people), person_gains)
    partner_to = blend(tries.transfers, [u8.max_value(); lane_count], from)
    partner_gains =
      blend_where(partner_to, u8(left), pick(with_left, tries.partners), partner_gains)
    partner_gains =
      blend_where(partner_to, u8(joined), pick(with_joined, tries.partners), partner_gains)
  }

  (@person_gains, @partner_gains) = (person_gains, partner_gains)
  (scores.with_own_crew, scores.bay_of) = (with_own_crew, bay_of)
  Stop { added, lane: stop }
}
