// What each person would cost in each of the open week's crews.
//
// These are the board's ANDs and bit counts, done for the whole class at once. The layers are
// sliced into rows of bytes for that, so that one instruction covers all 64 people. `depth` is how
// many layers there are, and is a constant so that the loops over them are unrolled.
part proofs/scores

import ./board { Board }
import ./costs { blended }
import ./meetings { Layer, Meetings }
import ./people { People, Person, only }
import ./plan { Week, are_counted }
import ./rows { Lane, Row, Sliced, add, blend, byte_of, each_lane, is_slice_of, lane_count, zeros }

pub const max_layers = 5

// What a bit in each layer costs, as in `Board.weigh`.
pub const weights: [u8; max_layers] = [1 + u8(blended.reward), 1, 2, 4, 8]

// No score is higher than this. It leaves room in a byte for two of them and an allowance, or for
// one with an allowance and the cost of a crew's size. The sweep's claims fail if it doesn't.
pub const max_score = 105

// No crew that Scores can hold is larger than this.
pub const max_crew = max_score / (1 + blended.reward)

// With more bays than this, it's about as quick to score each try by itself.
pub const max_bays = 32

pub data Scores {
  layers: [Sliced; max_layers] = [[zeros; 8]; max_layers],  // who has met, and then the repeats
  with_crew: [Row; max_bays] = [zeros; max_bays],           // by bay, and then by person
  with_own_crew: Row = zeros,                               // by person
  bay_of: Row = zeros,                                      // by person
  crew_sizes: Row = zeros,                                  // by bay
  bay_sizes: Row,                                           // by bay
  largest_crew: Size,
  width: Size,                  // how many of a word's bytes are in use
  loaded: ProofOnly<Meetings>,  // what the layers were sliced from
}

pub fn Scores.new(board: Board) -> Scores {
  claim result.suit(board)

  sizes = board.bays.map(bay => min(bay.size, board.everyone.count_ones()))
  Scores {
    bay_sizes: each_lane(bay => if bay < sizes.size { u8(sizes[bay]) } else { 0 }),
    largest_crew: sizes.max() else panic("a term has a bay"),
    width: board.everyone.bit_width().ceil_div(8),
    loaded: proof_only(board.meetings),
  }
}

// Returns false if the board has too many bays, or its scores might not fit in bytes.
pub inline fn Scores.can_hold(self, board: Board) -> Bool {
  claim if result {
    board.weighing == blended and are_small(board.other_weeks(), @largest_crew)
  }

  repeats = board.meetings.repeats.size
  proof few_layers_give_small_scores(board.meetings, board.other_weeks(), @largest_crew)
  board.weighing == blended
    and board.bays.size <= max_bays
    and repeats < max_layers
    and (blended.reward + (1 << repeats)) * @largest_crew <= max_score
}

pub simd fn Scores.load<depth>(edit self, board: Board) {
  require board.meetings.repeats.size == depth - 1, board.bays.size <= max_bays
  proved require @suit(board),
    board.weighing == blended,
    are_small(board.other_weeks(), @largest_crew)
  claim @are_right(depth, board)

  @loaded = proof_only(board.meetings)
  @layers[0] = rows.slice(board.meetings.met)
  for at in 1..depth { @layers[at] = rows.slice(board.meetings.repeats[at - 1]) }

  seating = board.weeks[board.week]
  @bay_of = each_lane(person => u8.wrap(seating.bay_of[person]))
  for bay in 0..seating.crews.size {
    invariant every done in 0..bay { @know_crew(board, done) }

    @score_crew<depth>(board, bay)
  }
}

// Catches up with a change to one crew.
pub inline fn Scores.reload<depth>(edit self, board: Board, bay: Lane) {
  proved require @are_loaded(depth, board)
  claim @are_loaded(depth, board) and @catch_up_from(old self, board, bay)

  @bay_of = blend(board.crew(bay), [u8(bay); lane_count], @bay_of)
  prove every other in 0..board.bays.size {
    if (old self).know_crew(board, other) { @know_crew(board, other) }
  }

  @score_crew<depth>(board, bay)
}

inline fn Scores.score_crew<depth>(edit self, board: Board, bay: Lane) {
  proved require @are_loaded(depth, board)
  proved require every person: Person {
    if board.is_present(person) and board.bay_of(person) == bay { @bay_of[person] == bay }
  }

  claim @are_loaded(depth, board) and @catch_up_from(old self, board, bay)

  crew = board.crew(bay)
  proof @crews_are_small(board, bay)
  total = @scores_with<depth>(crew)
  prove every person: Person {
    total[person] == blended.score(board.other_weeks(), person, crew)
  } by {
    weighing_a_crew(@loaded, board.other_weeks(), person, crew)
  }

  @with_crew[bay] = total
  @with_own_crew = blend(crew, total, @with_own_crew)
  @crew_sizes[bay] = u8(crew.count_ones())
}

inline fn Scores.scores_with<depth>(self, crew: People) -> Row {
  proved require @have_layers(depth), is_done_in(crew, @largest_crew, 0, @width)
  claim every person: Person {
    result[person] == weighed(@loaded, depth, person, crew) % 256
  }

  // Only the bytes that have members are visited. The number of steps is fixed, so that it's
  // predictable, and any that aren't needed add nothing.
  var counts = [zeros; depth], rest = crew
  for step in 0..min(@largest_crew, @width) {
    // Each step takes at least one member and one byte, so either limit gives enough steps.
    invariant is_done_in(rest, @largest_crew - step, step, @width)
    invariant every at in 0..depth { are_overlaps(counts[at], layer(@loaded, at), crew, rest) }

    spec before = rest
    shift = rest.trailing_zeros() & 56
    members = u8.wrap(rest >> shift)
    rest &= ~u64(0xff) <<% shift
    proof taking_a_byte(before, shift, rest, @largest_crew - step, step, @width)
    for at in 0..depth {
      more = with_overlaps(counts[at], @layers[at][shift / 8], members)
      proof counting_a_byte(
        counts[at],
        more,
        @layers[at],
        layer(@loaded, at),
        shift / 8,
        members,
        crew,
        before,
        rest,
      )
      counts[at] = more
    }
  }

  proof nobody_is_left(
    rest,
    @largest_crew - min(@largest_crew, @width),
    min(@largest_crew, @width),
    @width,
  )
  var total = zeros
  for at in 0..depth {
    invariant every person: Person { total[person] == weighed(@loaded, at, person, crew) % 256 }

    more = add(total, each_lane(person => weights[at] *% counts[at][person]))
    proof weighing_a_layer(total, more, counts[at], @loaded, at, crew)
    total = more
  }

  total
}

inline fn with_overlaps(counts: Row, row: Row, members: u8) -> Row {
  claim every person: Person {
    result[person] == counts[person] +% u8((row[person] & members).count_ones())
  }

  each_lane(person => counts[person] +% u8((row[person] & members).count_ones()))
}

// Returns how much more each person would cost with `comer` than with `goer`.
pub inline fn change_of_crewmate<depth>(board: Board, goer: Person, comer: Person) -> Row {
  proved require board.meetings.repeats.size == depth - 1
  claim every person: Person {
    holds(
      result[person],
      blended.pair_score(board.other_weeks(), person, comer)
        - blended.pair_score(board.other_weeks(), person, goer),
    )
  }

  rows.subtract(scores_with_one<depth>(board, comer), scores_with_one<depth>(board, goer))
}

inline fn scores_with_one<depth>(board: Board, other: Person) -> Row {
  proved require board.meetings.repeats.size == depth - 1
  claim every person: Person {
    result[person] == blended.pair_score(board.other_weeks(), person, other)
  } by {
    weighing_a_pair(board.meetings, board.other_weeks(), other, person)
    plan.meetings_are_mutual(board.other_weeks(), other, person)
  }

  var total = zeros
  for at in 0..depth {
    invariant every person: Person {
      total[person] == weighed_pair(board.meetings, at, other, person)
    }

    words = if at == 0 { board.meetings.met } else { board.meetings.repeats[at - 1] }
    total = blend(words[other], add(total, [weights[at]; lane_count]), total)
  }

  total
}

// The byte is the number, which has wrapped if it's negative.
pub spec fn holds(byte: u8, number: Int) -> Bool { byte == number or byte == number + 256 }

// Every byte that a sweep reads is the exact score, bay or size.
pub spec fn Scores.are_right(self, depth: Int, board: Board) -> Bool {
  @are_loaded(depth, board) and every bay in 0..board.bays.size { @know_crew(board, bay) }
}

pub spec fn Scores.are_right_except(self, depth: Int, board: Board, stale: [Int]) -> Bool {
  @are_loaded(depth, board)
    and every bay in 0..board.bays.size { stale.has(bay) or @know_crew(board, bay) }
}

pub spec fn Scores.know_crew(self, board: Board, bay: Int) -> Bool {
  board.open_crews().get(bay) is some(crew) and @know(board.other_weeks(), bay, crew)
}

pub spec fn Scores.know(self, weeks: [Week], bay: Int, crew: People) -> Bool {
  0 <= bay < max_bays
    and @crew_sizes[bay] == crew.count_ones()
    and (every person: Person {
      @with_crew[bay][person] == blended.score(weeks, person, crew)
    })
    and every person: Person {
      if has_bit(crew, person) {
        @bay_of[person] == bay and @with_own_crew[person] == @with_crew[bay][person]
      }
    }
}

// They know this bay's crew, and all those that they knew before.
pub spec fn Scores.catch_up_from(self, before: Scores, board: Board, bay: Int) -> Bool {
  every other in 0..board.bays.size {
    if other == bay or before.know_crew(board, other) { @know_crew(board, other) }
  }
}

// This stays true however the open week's crews change.
pub spec fn Scores.are_loaded(self, depth: Int, board: Board) -> Bool {
  @suit(board)
    and board.weighing == blended
    and board.bays.size <= max_bays
    and @have_layers(depth)
    and are_counted(@loaded, board.other_weeks())
    and are_small(board.other_weeks(), @largest_crew)
}

pub spec fn Scores.suit(self, board: Board) -> Bool {
  board.everyone.bit_width() <= 8 * @width <= 64
    and every bay in board.bays { min(bay.size, board.everyone.count_ones()) <= @largest_crew }
}

pub spec fn Scores.have_layers(self, depth: Int) -> Bool {
  depth <= max_layers
    and @loaded.repeats.size == depth - 1
    and every at in 0..depth { is_slice_of(@layers[at], layer(@loaded, at)) }
}

// No crew of up to this size could give anyone more than the highest score.
pub spec fn are_small(weeks: [Week], largest_crew: Int) -> Bool {
  largest_crew <= max_crew and every person: Person, crew: People {
    if crew.count_ones() <= largest_crew { 0 <= blended.score(weeks, person, crew) <= max_score }
  }
}

pub spec fn layer(counts: Meetings, at: Int) -> Layer { counts.repeats.get(at - 1) else counts.met }
