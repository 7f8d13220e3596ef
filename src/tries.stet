// What a try is. One random word makes all of its choices.
import masks
import ./draws { scale }
import ./people { People, Person }
import ./rows { Lane, Lanes, Row, each_lane, lane_count, pick, zeros }

// A word's lowest bits choose one of this many allowances, and the next few choose its kind.
const allowance_count = 1024

// One try in this many is of a move to a free place, and the rest are of trades.
const transfer_odds = 8

// One try in this many may go on to move a second person. That's slow to score, and seldom needed.
const pair_odds = 8 * transfer_odds

// The top bits choose a person, and those from this far down choose their partner or their bay.
const second_choice_at = 24

pub inline fn is_transfer(word: u64) -> Bool { (word / allowance_count) % transfer_odds == 0 }

pub inline fn may_move_two(word: u64) -> Bool { (word / allowance_count) % pair_odds == 0 }

pub inline fn first_choice(word: u64, limit: Size) -> Size { scale(word, limit) }

pub inline fn second_choice(word: u64, limit: Size) -> Size {
  scale(word <<% second_choice_at, limit)
}

// A sweep adds an allowance to scores in a byte, and has room for this much.
pub const max_allowance = 30

// Each try may add an amount to the cost that's drawn from this table. They fall off exponentially,
// which gives the usual rule for accepting a swap, with no floats in the hot loop.
pub type Allowances {
  amounts: [u8; allowance_count],
  pub readonly largest: Row,  // the first of each 64th of them
}
  claim every amount in @largest { amount <= max_allowance }

pub fn Allowances.new(temperature: F64) -> Allowances {
  var amounts = [u8(0); allowance_count]
  for at, edit amount in amounts {
    chance = (F64(at) + 0.5) / F64(allowance_count)
    amount = u8((-temperature * chance.ln()).floor().to_int() else panic("a chance is above 0"))
  }

  largest = each_lane(at => amounts[at * (allowance_count / lane_count)])
  if largest.any(amount => amount > max_allowance) { panic("the search is too hot for a sweep") }
  Allowances { amounts, largest }
}

pub inline fn Allowances.of(self, word: u64) -> Int { @amounts[Int(word % allowance_count)] }

// Sixty-four tries, side by side.
pub data Tries {
  words: [u64; lane_count] = [0; lane_count],
  people: Row = zeros,
  partners: Row = zeros,  // for trades
  bays: Row = zeros,      // for transfers
  trades: Row = zeros,    // all ones for a trade, and 0 for a transfer
  luck: Row = zeros,      // which 64th of the allowances each draws from
  transfers: Lanes = 0,
  pairs: Lanes = 0,  // the transfers that may move a second person
}

// Works out the choices that `words` make. `roll` starts with those who are present.
pub inline fn Tries.decode(edit self, roll: Row, present: People, bay_count: Size) {
  require present != 0, 1 <= bay_count <= lane_count
  proved require every at in 0..present.count_ones() { has_bit(present, roll[at]) }
  claim @are_among(present, bay_count)

  count = present.count_ones()
  var first = [u16(0); lane_count], second = [u16(0); lane_count], low = [u16(0); lane_count]
  for lane in 0..lane_count {
    first[lane] = u16.wrap(@words[lane] >> 48)
    second[lane] = u16.wrap(@words[lane] >> (48 - second_choice_at))
    low[lane] = u16.wrap(@words[lane])
  }

  kinds = each_lane(lane => u8(low[lane] / allowance_count))
  @luck = each_lane(lane => u8(low[lane] % allowance_count / (allowance_count / lane_count)))
  @transfers = masks.bitmask_x64(lane => kinds[lane] % transfer_odds == 0)
  @trades = each_lane(lane => if kinds[lane] % transfer_odds == 0 { 0 } else { 0xff })
  @pairs = masks.bitmask_x64(lane => kinds[lane] % pair_odds == 0)

  // Sixteen bits nearly always settle a choice. The rest matter only if they could carry into it.
  counts = [u16(count); lane_count]
  var firsts = zeros, seconds = zeros, fractions = [u16(0); lane_count]
  for lane in 0..lane_count {
    invariant every done in 0..lane {
      firsts[done] < count and (has_bit(@transfers, done) or seconds[done] < count)
    }

    invariant every done in 0..lane { seconds[done] < bay_count or not has_bit(@transfers, done) }

    is_for_bay = (low[lane] / allowance_count) % transfer_odds == 0
    limit = if is_for_bay { u16(bay_count) } else { u16(count) }
    firsts[lane] = u8.wrap((u32(first[lane]) * u32(counts[lane])) >> 16)
    seconds[lane] = u8.wrap((u32(second[lane]) * u32(limit)) >> 16)
    fractions[lane] = max(first[lane] *% counts[lane], second[lane] *% limit)
  }

  (@people, @partners, @bays) = (pick(roll, firsts), pick(roll, seconds), seconds)
  unsettled = masks.bitmask_x64(lane => fractions[lane] > 0x1_0000 - lane_count)
  people.each_member(unsettled, lane => {
    invariant @are_among(present, bay_count)

    @people[lane] = roll[first_choice(@words[lane], count)]
    @partners[lane] = roll[second_choice(@words[lane], count)]
    @bays[lane] = u8(second_choice(@words[lane], bay_count))
  })
}

// Returns the first row's bytes for trades, and the second's for transfers.
pub inline fn Tries.by_kind(self, trades: Row, transfers: Row) -> Row {
  claim every lane: Lane {
    if @trades[lane] == 0xff { result[lane] == trades[lane] }
  }

  claim every lane: Lane {
    if @trades[lane] == 0 { result[lane] == transfers[lane] }
  }

  each_lane(lane => ((trades[lane] ^ transfers[lane]) & @trades[lane]) ^ transfers[lane])
}

pub inline fn Tries.person(self, lane: Lane) -> Person { @people[lane] }

pub inline fn Tries.partner(self, lane: Lane) -> Person { @partners[lane] }

// Every try is of people who are there, and of bays that exist.
pub spec fn Tries.are_among(self, present: People, bay_count: Int) -> Bool {
  every lane: Lane {
    has_bit(present, @people[lane])
      and if has_bit(@transfers, lane) {
        @trades[lane] == 0 and @bays[lane] < bay_count
      } else {
        @trades[lane] == 0xff and has_bit(present, @partners[lane]) and not has_bit(@pairs, lane)
      }
  }
}
