// What each person would cost in each of the open week's crews.
//
// These are the board's ANDs and bit counts, done for the whole class at once. The layers are
// sliced into rows of bytes for that, so that one instruction covers all 64 people. `depth` is how
// many layers there are, and is a constant so that the loops over them are unrolled.
import ./board { Board }
import ./costs { first_meeting_reward }
import ./people { People, Person }
import ./rows { Lane, Row, Sliced, add, blend, each_lane, lane_count, zeros }

pub const max_layers = 5

// What a bit in each layer costs, as in `Board.weigh`.
pub const weights: [u8; max_layers] = [1 + first_meeting_reward, 1, 2, 4, 8]

// No score is higher than this. It leaves room in a byte for two of them and an allowance, which is
// at most 30, or for one with an allowance and the cost of a crew's size.
pub const max_score = 105

// With more bays than this, it's about as quick to score each try by itself.
const max_bays = 32

pub data Scores {
  layers: [Sliced; max_layers] = [[zeros; 8]; max_layers],  // who has met, and then the repeats
  with_crew: [Row; max_bays] = [zeros; max_bays],           // by bay, and then by person
  with_own_crew: Row = zeros,                               // by person
  bay_of: Row = zeros,                                      // by person
  crew_sizes: Row = zeros,                                  // by bay
  bay_sizes: Row,                                           // by bay
  largest_crew: Size,
  width: Size,  // how many of a word's bytes are in use
}

pub fn Scores.new(board: Board, class_size: Size) -> Scores {
  sizes = board.bays.map(bay => min(bay.size, class_size))
  Scores {
    bay_sizes: each_lane(bay => if bay < sizes.size { u8(sizes[bay]) } else { 0 }),
    largest_crew: sizes.max() else panic("a term has a bay"),
    width: class_size.ceil_div(8),
  }
}

// Returns false if the board has too many bays, or its scores might not fit in bytes.
pub inline fn Scores.can_hold(self, board: Board) -> Bool {
  repeats = board.meetings.repeats.size
  board.bays.size <= max_bays
    and repeats < max_layers
    and (first_meeting_reward + (1 << repeats)) * @largest_crew <= max_score
}

pub simd fn Scores.load<depth>(edit self, board: Board) {
  require board.meetings.repeats.size == depth - 1, board.bays.size <= max_bays

  @layers[0] = rows.slice(board.meetings.met)
  for at in 1..depth { @layers[at] = rows.slice(board.meetings.repeats[at - 1]) }
  seating = board.weeks[board.week]
  for bay, crew in seating.crews { @score_crew<depth>(bay, crew) }
  @bay_of = each_lane(person => u8.wrap(seating.bay_of[person]))
}

// Catches up with a change to one crew.
pub inline fn Scores.reload<depth>(edit self, board: Board, bay: Lane) {
  @score_crew<depth>(bay, board.crew(bay))
  @bay_of = blend(board.crew(bay), [u8(bay); lane_count], @bay_of)
}

inline fn Scores.score_crew<depth>(edit self, bay: Lane, crew: People) {
  // Only the bytes that have members are visited. The number of steps is fixed, so that it's
  // predictable, and any that aren't needed add nothing.
  var counts = [zeros; depth], rest = crew
  for _ in 0..min(@largest_crew, @width) {
    shift = rest.trailing_zeros() & 56
    members = u8.wrap(rest >> shift)
    rest &= ~u64(0xff) <<% shift
    for at in 0..depth {
      for person in 0..lane_count {
        counts[at][person] +%= u8((@layers[at][shift / 8][person] & members).count_ones())
      }
    }
  }

  var total = zeros
  for at in 0..depth {
    total = add(total, each_lane(person => weights[at] *% counts[at][person]))
  }

  @with_crew[bay] = total
  @with_own_crew = blend(crew, total, @with_own_crew)
  @crew_sizes[bay] = u8(crew.count_ones())
}

// Returns how much more each person would cost with `comer` than with `goer`.
pub inline fn change_of_crewmate<depth>(board: Board, goer: Person, comer: Person) -> Row {
  var gained = zeros, lost = zeros
  for at in 0..depth {
    layer = if at == 0 { board.meetings.met } else { board.meetings.repeats[at - 1] }
    weight = [weights[at]; lane_count]
    gained = blend(layer[comer], add(gained, weight), gained)
    lost = blend(layer[goer], add(lost, weight), lost)
  }

  rows.subtract(gained, lost)
}
