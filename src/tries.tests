import random

test "decoding 64 words gives each one's own choices" (seed: u16) {
  var rng = random.new(seed), block = Tries {}
  (count, bay_count) = (rng.between(1, 64), rng.between(1, 64))
  for edit word in block.words {
    // Half of the words are right at the edge between two choices.
    limit = u64(if rng.chance(0.5) { count } else { bay_count })
    edge = u64.max_value() / limit * u64(rng.below(Int(limit))) +% u64(rng.below(128))
    word = match rng.below(4) {
      0 => edge
      1 => (edge >> second_choice_at) + u64(rng.below(2))
      else => rng.next()
    }
  }

  block.decode(each_lane(at => u8(63 - at)), ~rows.lanes_before(64 - count), bay_count)
  allowances = Allowances(4.0)
  for lane, word in block.words {
    expect block.person(lane) == 63 - first_choice(word, count)
    expect people.has(block.transfers, lane) == is_transfer(word)
    expect people.has(block.pairs, lane) == may_move_two(word)
    expect allowances.of(word) <= allowances.largest[block.luck[lane]]
    if is_transfer(word) {
      expect block.bays[lane] == second_choice(word, bay_count)
    } else {
      expect block.partner(lane) == 63 - second_choice(word, count)
    }
  }
}
