// Rows of 64 bytes, each of which fills one vector. A row has a byte for each person, bay or try.
import ./people { has }

pub const lane_count = 64

pub type Row = [u8; lane_count]
pub type Lane = Int where 0 <= it < lane_count

// A set of lanes, with a bit for each.
pub type Lanes = u64

// Sixty-four words, with byte k of each in row k.
pub type Sliced = [Row; 8]

pub const zeros: Row = [0; lane_count]

// Returns the lanes from 0 up to, but not including, `end`.
pub inline fn lanes_before(end: Int) -> Lanes {
  if end >= lane_count { Lanes.max_value() } else { (u64(1) << max(end, 0)) - 1 }
}

pub inline fn each_lane(value: fn(Lane) -> u8) -> Row {
  claim every lane: Lane { result[lane] == value(lane) }

  var row = zeros
  for lane in 0..lane_count { row[lane] = value(lane) }
  row
}

// These two wrap, so a byte can hold a difference that's negative.
pub inline fn add(a: Row, b: Row) -> Row {
  claim every lane: Lane { result[lane] == a[lane] +% b[lane] }

  each_lane(lane => a[lane] +% b[lane])
}

pub inline fn subtract(a: Row, b: Row) -> Row {
  claim every lane: Lane { result[lane] == a[lane] -% b[lane] }

  each_lane(lane => a[lane] -% b[lane])
}

// Looks up 64 places at once. Only the low six bits of each are used.
pub inline fn pick(row: Row, places: Row) -> Row {
  claim every lane: Lane { result[lane] == item(row, places[lane]) }

  each_lane(lane => row[Int(places[lane] % lane_count)])
}

// Returns `chosen` in the given lanes, and `rest` in the others.
pub inline fn blend(lanes: Lanes, chosen: Row, rest: Row) -> Row {
  claim every lane: Lane {
    result[lane] == if has_bit(lanes, lane) { chosen[lane] } else { rest[lane] }
  }

  each_lane(lane => if has(lanes, lane) { chosen[lane] } else { rest[lane] })
}

// Does the same in the lanes whose key is the one that's wanted.
pub inline fn blend_where(keys: Row, wanted: u8, chosen: Row, rest: Row) -> Row {
  claim every lane: Lane {
    result[lane] == if keys[lane] == wanted { chosen[lane] } else { rest[lane] }
  }

  each_lane(lane => if keys[lane] == wanted { chosen[lane] } else { rest[lane] })
}

pub inline fn slice(words: [u64; lane_count]) -> Sliced {
  claim is_slice_of(result, words)

  var bytes = [u8(0); 8 * lane_count], sliced = [zeros; 8]
  for lane in 0..lane_count {
    invariant every at in 0..8 * lane { bytes[at] == byte_of(words[at / 8], at % 8) }

    bytes.store_le64(8 * lane, words[lane])
  }

  for byte in 0..8 { sliced[byte] = each_lane(lane => bytes[8 * lane + byte]) }

  sliced
}

pub spec fn item(row: Row, place: u8) -> u8 {
  claim if place < lane_count { result == row[place] }

  row[place % lane_count]
}

pub spec fn is_slice_of(sliced: Sliced, words: [u64; lane_count]) -> Bool {
  every byte, row in sliced {
    every lane: Lane { row[lane] == byte_of(words[lane], byte) }
  }
}

pub spec fn byte_of(word: u64, byte: Int) -> u8 {
  if 0 <= byte < 8 { u8.wrap(word >> (8 * byte)) } else { 0 }
}
