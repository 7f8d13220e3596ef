// Why a sweep's bytes stay exact, though they're added with wrapping.
part of sweep

spec fn lead_at(tries: Tries, with_crew: Row, lane: Lane) -> u8 {
  item(with_crew, tries.people[lane])
    -% (if is_trade(tries, lane) { item(with_crew, tries.partners[lane]) } else { 0 })
}

spec fn are_leads(leads: Row, bays: Row, with_crew: [Row; max_bays], tries: Tries) -> Bool {
  every lane: Lane {
    bays[lane] < max_bays and leads[lane] == lead_at(tries, with_crew[bays[lane]], lane)
  }
}

pub spec fn Sweep.has_leads(self, scores: Scores, tries: Tries) -> Bool {
  opaque

  (from, to) = bays_of(tries, scores.bay_of)
  are_leads(@lead_left, from, scores.with_crew, tries)
    and are_leads(@lead_joined, to, scores.with_crew, tries)
}

pub spec fn Sweep.has_margins(self, crew_sizes: Row, tries: Tries, weeks: [Week]) -> Bool {
  every lane: Lane {
    @allowed[lane] <= max_allowance
      and if is_trade(tries, lane) {
        pair = blended.pair_score(weeks, tries.people[lane], tries.partners[lane])
        @handicaps[lane] == max_score and @margins[lane] == @allowed[lane] + max_score + 2 * pair
      } else {
        @handicaps[lane] == item(size_costs, item(crew_sizes, tries.bays[lane]))
          and @margins[lane] == @allowed[lane]
      }
  }
}

spec fn knows_own_bay(scores: Scores, board: Board, person: u8) -> Bool {
  person < lane_count
    and scores.bay_of[person] == board.bay_of(person)
    and scores.bay_of[person] < min(board.bays.size, max_bays)
    and scores.with_own_crew[person] == scores.with_crew[scores.bay_of[person]][person]
}

proof fn own_bay_is_known(depth: Int, scores: Scores, board: Board, person: u8) {
  require scores.are_right(depth, board), board.is_present(person)
  claim knows_own_bay(scores, board, person)

  prove scores.know_crew(board, board.bay_of(person))
}

proof fn own_bays_are_known(depth: Int, scores: Scores, board: Board, tries: Tries) {
  require scores.are_right(depth, board), are_on(tries, board)
  claim every lane: Lane {
    knows_own_bay(scores, board, tries.people[lane])
      and (not is_trade(tries, lane) or knows_own_bay(scores, board, tries.partners[lane]))
  } by {
    own_bay_is_known(depth, scores, board, tries.people[lane])
    if is_trade(tries, lane) { own_bay_is_known(depth, scores, board, tries.partners[lane]) }
  }
}

proof fn finding_partners(
  depth: Int,
  scored: Scores,
  board: Board,
  tries: Tries,
  at: Int,
  found: Row,
) {
  require scored.are_loaded(depth, board), are_on(tries, board), 0 <= at < depth
  require every lane: Lane {
    byte = tries.partners[lane] / 8
    if byte < scored.width {
      found[lane] == item(scored.layers[at][byte], tries.people[lane])
    }
  }

  claim every lane: Lane {
    if is_trade(tries, lane) {
      (found[lane] & item(bit_in_byte, tries.partners[lane]) != 0)
        == has_bit(scores.layer(scored.loaded, at)[tries.people[lane]], tries.partners[lane])
    }
  } by {
    partner = tries.partners[lane]
    word = scores.layer(scored.loaded, at)[tries.people[lane]]
    prove has_bit(board.everyone, partner)
    prove partner < board.everyone.bit_width()
    prove found[lane] == rows.byte_of(word, partner / 8)
  }
}

// This is how much all of `size_costs` are raised by.
spec fn size_offset() -> Int { blended.reward * max_crew + blended.alone_cost() }

proof fn costing_a_size(size: Int) {
  require 0 <= size <= max_crew
  claim size_costs[size] == blended.of_joining(size) + size_offset()
}

// The bytes of one try's two sides, as `make_trades` adds them up.
spec fn are_sides(
  swept: Sweep,
  scores: Scores,
  tries: Tries,
  lane: Lane,
  gain: u8,
  limit: u8,
) -> Bool {
  crew_size = item(scores.crew_sizes, item(scores.bay_of, tries.people[lane]))
  leaving_cost = if is_trade(tries, lane) { 0 } else { item(size_costs, crew_size -% 1) }
  gain == swept.lead_joined[lane] +% swept.handicaps[lane]
    and limit == swept.lead_left[lane] +% (swept.margins[lane] +% leaving_cost)
}

proof fn no_side_wraps(
  depth: Int,
  swept: Sweep,
  scores: Scores,
  board: Board,
  tries: Tries,
  gains: Row,
  limits: Row,
) {
  spec bays = bays_of(tries, scores.bay_of)

  require scores.are_right(depth, board), are_on(tries, board)
  require swept.follows(scores, tries, board.other_weeks())
  require every lane: Lane {
    are_sides(swept, scores, tries, lane, gains[lane], limits[lane])
  }

  claim are_exact(board, tries, swept.allowed, gains, limits)
  claim every lane: Lane {
    changes_bay(board, tries, lane) == (bays.0[lane] != bays.1[lane])
  }

  own_bays_are_known(depth, scores, board, tries)
  prove every lane: Lane {
    if changes_bay(board, tries, lane) {
      limits[lane] - gains[lane] == swept.allowed[lane] - cost_of(board, tries, lane)
    }
  } by {
    if is_trade(tries, lane) {
      a_trade_fits(depth, swept, scores, board, tries, lane, gains[lane], limits[lane])
    } else {
      a_transfer_fits(depth, swept, scores, board, tries, lane, gains[lane], limits[lane])
    }
  }
}

proof fn a_score_fits(depth: Int, scores: Scores, board: Board, bay: Size, person: Person) {
  spec crew = board.open_crews()[bay]

  require scores.are_right(depth, board), bay < board.bays.size

  claim scores.with_crew[bay][person] == blended.score(board.other_weeks(), person, crew)
  claim scores.with_crew[bay][person] <= max_score
  claim scores.crew_sizes[bay] == crew.count_ones() and crew.count_ones() <= max_crew

  prove scores.know_crew(board, bay)
  scores.crews_are_small(board, bay)
}

// Anyone's score with the goer's crew is still small once the comer has taken their place.
proof fn a_new_score_fits(
  depth: Int,
  scores: Scores,
  board: Board,
  goer: Person,
  comer: Person,
  person: Person,
) {
  spec weeks = board.other_weeks()
  spec crew = board.open_crews()[board.bay_of(goer)]
  spec after = blended.score(weeks, person, crew ^ only(goer) ^ only(comer))

  require scores.are_loaded(depth, board), board.is_present(goer), board.is_present(comer)
  require board.bay_of(goer) != board.bay_of(comer)

  claim after
    == blended.score(weeks, person, crew)
      + blended.pair_score(weeks, person, comer)
      - blended.pair_score(weeks, person, goer)
  claim 0 <= after <= max_score

  scores.crews_are_small(board, board.bay_of(goer))
  blended.replacing_a_member(weeks, crew, goer, comer)
  prove seating.exchanged(crew, goer, comer) == crew ^ only(goer) ^ only(comer)
}

proof fn a_trade_fits(
  depth: Int,
  swept: Sweep,
  scores: Scores,
  board: Board,
  tries: Tries,
  lane: Lane,
  gain: u8,
  limit: u8,
) {
  require scores.are_right(depth, board), are_on(tries, board)
  require swept.follows(scores, tries, board.other_weeks()),
    are_sides(swept, scores, tries, lane, gain, limit)
  require is_trade(tries, lane), changes_bay(board, tries, lane)
  claim limit - gain == swept.allowed[lane] - cost_of(board, tries, lane)

  (person, partner) = (tries.people[lane], tries.partners[lane])
  own_bay_is_known(depth, scores, board, person)
  own_bay_is_known(depth, scores, board, partner)
  (from, to) = (board.bay_of(person), board.bay_of(partner))
  (with_left, with_joined) = (scores.with_crew[from], scores.with_crew[to])
  pair = blended.pair_score(board.other_weeks(), person, partner)
  unfold swept.has_leads(scores, tries)
  prove swept.lead_left[lane] == with_left[person] -% with_left[partner]
  prove swept.lead_joined[lane] == with_joined[person] -% with_joined[partner]
  a_score_fits(depth, scores, board, from, person)
  a_score_fits(depth, scores, board, from, partner)
  a_score_fits(depth, scores, board, to, person)
  a_score_fits(depth, scores, board, to, partner)
  a_new_score_fits(depth, scores, board, person, partner, person)
  a_new_score_fits(depth, scores, board, person, partner, partner)
  plan.meetings_are_mutual(board.other_weeks(), person, partner)
  plan.meetings_are_mutual(board.other_weeks(), partner, person)

  // Both sides are what they'd be with no limit on a byte.
  prove gain == with_joined[person] - with_joined[partner] + max_score
    and limit == with_left[person] - with_left[partner] + max_score + 2 * pair + swept.allowed[lane]
  board.costing_a_trade(person, partner)
}

proof fn a_transfer_fits(
  depth: Int,
  swept: Sweep,
  scores: Scores,
  board: Board,
  tries: Tries,
  lane: Lane,
  gain: u8,
  limit: u8,
) {
  require scores.are_right(depth, board), are_on(tries, board)
  require swept.follows(scores, tries, board.other_weeks()),
    are_sides(swept, scores, tries, lane, gain, limit)
  require not is_trade(tries, lane), changes_bay(board, tries, lane)
  claim limit - gain == swept.allowed[lane] - cost_of(board, tries, lane)

  person = tries.people[lane]
  own_bay_is_known(depth, scores, board, person)
  (from, to) = (board.bay_of(person), tries.bays[lane])
  unfold swept.has_leads(scores, tries)
  prove swept.lead_left[lane] == scores.with_crew[from][person]
  a_score_fits(depth, scores, board, from, person)
  a_score_fits(depth, scores, board, to, person)
  costing_a_size(scores.crew_sizes[from] - 1)
  costing_a_size(scores.crew_sizes[to])

  // Both sides are what they'd be with no limit on a byte.
  prove gain == scores.with_crew[to][person] + size_costs[scores.crew_sizes[to]]
    and limit
      == scores.with_crew[from][person]
        + size_costs[scores.crew_sizes[from] - 1]
        + swept.allowed[lane]
  board.costing_a_transfer(person, to)
}

spec fn is_after_trade(before: Board, after: Board, person: Person, partner: Person) -> Bool {
  before.is_present(person)
    and before.is_present(partner)
    and before.bay_of(person) != before.bay_of(partner)
    and after.is_same_week(before)
    and after.other_weeks() == before.other_weeks()
    and after.open_crews() == traded(before.open_crews(), person, partner)
}

spec fn is_row_for(row: Row, board: Board, bay: Int) -> Bool {
  board.open_crews().get(bay) is some(crew) and every person: Person {
    row[person] == blended.score(board.other_weeks(), person, crew)
  }
}

proof fn no_score_wraps(
  depth: Int,
  scores: Scores,
  before: Board,
  after: Board,
  person: Person,
  partner: Person,
  change: Row,
) {
  spec weeks = before.other_weeks()
  spec left = before.bay_of(person)
  spec joined = before.bay_of(partner)

  require scores.are_right(depth, before), is_after_trade(before, after, person, partner)
  require every other: Person {
    holds(
      change[other],
      blended.pair_score(weeks, other, partner) - blended.pair_score(weeks, other, person),
    )
  }

  claim is_row_for(add(scores.with_crew[left], change), after, left)
  claim is_row_for(subtract(scores.with_crew[joined], change), after, joined)
  claim scores.bay_of[person] == left and scores.bay_of[partner] == joined

  own_bay_is_known(depth, scores, before, u8(person))
  own_bay_is_known(depth, scores, before, u8(partner))
  before.weeks[before.week].trading(person, partner)
  prove every other: Person {
    scores.with_crew[left][other] +% change[other]
      == blended.score(weeks, other, after.open_crews()[left])
  } by {
    a_new_score_fits(depth, scores, before, person, partner, other)
  }

  prove every other: Person {
    scores.with_crew[joined][other] -% change[other]
      == blended.score(weeks, other, after.open_crews()[joined])
  } by {
    a_new_score_fits(depth, scores, before, partner, person, other)
  }
}

spec fn is_updated(
  after: Row,
  before: Row,
  bays: Row,
  left: Int,
  in_left: Row,
  joined: Int,
  in_joined: Row,
) -> Bool {
  every lane: Lane {
    after[lane]
      == if bays[lane] == left {
        in_left[lane]
      } else if bays[lane] == joined {
        in_joined[lane]
      } else {
        before[lane]
      }
  }
}

spec fn differ_only_in(was: Scores, now: Scores, left: Int, joined: Int) -> Bool {
  0 <= left < max_bays and 0 <= joined < max_bays and every bay in 0..max_bays {
    bay == left or bay == joined or now.with_crew[bay] == was.with_crew[bay]
  }
}

proof fn scores_follow_trade(
  depth: Int,
  was: Scores,
  now: Scores,
  before: Board,
  after: Board,
  person: Person,
  partner: Person,
) {
  spec left = before.bay_of(person)
  spec joined = before.bay_of(partner)

  require was.are_right(depth, before), is_after_trade(before, after, person, partner)
  require now.are_loaded(depth, after),
    now.crew_sizes == was.crew_sizes,
    differ_only_in(was, now, left, joined)
  require is_row_for(now.with_crew[left], after, left),
    is_row_for(now.with_crew[joined], after, joined)
  require every at: Lane {
    now.bay_of[at]
      == if at == person { joined } else if at == partner { left } else { was.bay_of[at] }
  }

  require is_updated(
    now.with_own_crew,
    was.with_own_crew,
    now.bay_of,
    left,
    now.with_crew[left],
    joined,
    now.with_crew[joined],
  )

  claim now.are_right(depth, after)

  before.weeks[before.week].trading(person, partner)
  prove every bay in 0..after.bays.size { now.know_crew(after, bay) } by {
    (earlier, crew) = (before.open_crews()[bay], after.open_crews()[bay])
    prove was.know_crew(before, bay)
    prove crew == seating.exchanged(earlier, person, partner)
    prove has_bit(earlier, person) == (bay == left) and has_bit(earlier, partner) == (bay == joined)
    prove has_bit(crew, person) == (bay == joined) and has_bit(crew, partner) == (bay == left)

    prove is_row_for(now.with_crew[bay], after, bay)
  }
}

proof fn leads_follow_trade(
  before: Sweep,
  after: Sweep,
  was: Scores,
  now: Scores,
  tries: Tries,
  left: Int,
  joined: Int,
) {
  spec bays = bays_of(tries, now.bay_of)
  spec in_left = lead_in(tries, now.with_crew[left])
  spec in_joined = lead_in(tries, now.with_crew[joined])

  require before.has_leads(was, tries), differ_only_in(was, now, left, joined)
  require every lane: Lane {
    tries.trades[lane] == if is_trade(tries, lane) { 0xff } else { 0 }
  }

  require every at: Lane {
    now.bay_of[at] == was.bay_of[at] or now.bay_of[at] == left or now.bay_of[at] == joined
  }

  require is_updated(after.lead_left, before.lead_left, bays.0, left, in_left, joined, in_joined)
  require is_updated(
    after.lead_joined, before.lead_joined, bays.1, left, in_left, joined, in_joined,
  )

  claim after.has_leads(now, tries)

  unfold after.has_leads(now, tries)
}
