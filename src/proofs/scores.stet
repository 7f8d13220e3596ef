// Why bit counts that are taken a byte at a time add up to the scores, and why those are small.
part of scores

// A person's score with a crew, in just the first `depth` layers.
spec fn weighed(counts: Meetings, depth: Int, person: Person, crew: People) -> Int {
  claim result >= 0

  if not 0 < depth <= max_layers { return 0 }
  weighed(counts, depth - 1, person, crew)
    + Int(weights[depth - 1]) * (layer(counts, depth - 1)[person] & crew).count_ones()
}

pub spec fn weighed_pair(counts: Meetings, depth: Int, person: Person, other: Int) -> Int {
  claim 0 <= result <= 8 * max(depth, 0)

  if not 0 < depth <= max_layers { return 0 }
  weighed_pair(counts, depth - 1, person, other)
    + if has_bit(layer(counts, depth - 1)[person], other) { Int(weights[depth - 1]) } else { 0 }
}

proof fn weighing_a_crew(counts: Meetings, weeks: [Week], person: Person, crew: People) {
  require are_counted(counts, weeks), counts.repeats.size < max_layers
  claim weighed(counts, counts.repeats.size + 1, person, crew) == blended.score(weeks, person, crew)

  blended.layers_give_score(counts, weeks, person, crew)
  weighing_the_rest(counts, counts.repeats.size, person, crew)
}

proof fn weighing_the_rest(counts: Meetings, at: Int, person: Person, crew: People) {
  require 0 <= at <= counts.repeats.size < max_layers
  claim weighed(counts, at + 1, person, crew)
      + (1 << at) * meetings.repeats_with(counts.repeats[at..], person, crew)
    == (1 + blended.reward) * (counts.met[person] & crew).count_ones()
      + meetings.repeats_with(counts.repeats, person, crew)

  if at > 0 { weighing_the_rest(counts, at - 1, person, crew) }
}

pub proof fn weighing_a_pair(counts: Meetings, weeks: [Week], person: Person, other: Person) {
  require are_counted(counts, weeks), counts.repeats.size < max_layers
  claim weighed_pair(counts, counts.repeats.size + 1, person, other)
    == blended.pair_score(weeks, person, other)

  weighing_a_crew(counts, weeks, person, only(other))
  a_crew_of_one(counts, counts.repeats.size + 1, person, other)
  blended.scoring_one_more(weeks, person, 0, other)
}

proof fn a_crew_of_one(counts: Meetings, depth: Int, person: Person, other: Person) {
  claim weighed_pair(counts, depth, person, other) == weighed(counts, depth, person, only(other))

  if 0 < depth <= max_layers {
    word = layer(counts, depth - 1)[person]
    a_crew_of_one(counts, depth - 1, person, other)
    prove (word & only(other)).count_ones() == Int(has_bit(word, other))
  }
}

proof fn few_layers_give_small_scores(counts: Meetings, weeks: [Week], largest_crew: Size) {
  require are_counted(counts, weeks)
  claim if counts.repeats.size < max_layers
      and (blended.reward + (1 << counts.repeats.size)) * largest_crew <= max_score {
    are_small(weeks, largest_crew)
  }

  if counts.repeats.size >= max_layers { return }
  most = blended.reward + (1 << counts.repeats.size)
  counts.layers_limit_counts()
  prove every person: Person, crew: People {
    if crew.count_ones() <= largest_crew {
      0 <= blended.score(weeks, person, crew) <= most * largest_crew
    }
  } by {
    blended.bounding_a_score(weeks, person, crew, most)
  }
}

pub proof fn Scores.crews_are_small(self, board: Board, bay: Size) {
  require @suit(board), bay < board.bays.size
  claim is_done_in(board.open_crews()[bay], @largest_crew, 0, @width)

  crew = board.open_crews()[bay]
  people.a_part_is_no_larger(crew, board.everyone)
  prove crew.count_ones() <= board.bays[bay].size
}

// There are no more than `most` of these people, and they're all in the bytes from `first` to
// `end`.
pub spec fn is_done_in(rest: People, most: Int, first: Int, end: Int) -> Bool {
  rest.count_ones() <= max(most, 0) and every person: Person {
    if has_bit(rest, person) { 8 * first <= person < 8 * end }
  }
}

// Each count is of those in the crew who are in that person's word, apart from `rest`.
spec fn are_overlaps(counts: Row, words: Layer, crew: People, rest: People) -> Bool {
  every person: Person {
    counts[person] == (words[person] & crew).count_ones() - (words[person] & rest).count_ones()
  }
}

// `members` are those in one byte of `before`, and `after` has all the others.
spec fn is_split(before: People, byte: Int, members: u8, after: People) -> Bool {
  opaque

  every word: People {
    (word & before).count_ones()
      == (byte_of(word, byte) & members).count_ones() + (word & after).count_ones()
  }
}

proof fn taking_a_byte(before: People, shift: Int, after: People, most: Int, first: Int, end: Int) {
  require shift == before.trailing_zeros() & 56 and after == before & (~u64(0xff) <<% shift)
  require is_done_in(before, most, first, end)
  claim is_done_in(after, most - 1, first + 1, end)
  claim is_split(before, shift / 8, u8.wrap(before >> shift), after)

  prove 0 <= shift <= 56 and shift == 8 * (shift / 8)
  prove before & ~(~u64(0) <<% shift) == 0

  splitting_at_a_byte(before, shift / 8)
  if before == 0 { return }
  lowest = before.trailing_zeros()
  prove has_bit(before, lowest) and shift <= lowest < shift + 8
  prove every person: Person {
    has_bit(after, person) == (has_bit(before, person) and person >= shift + 8)
  }

  people.a_part_is_no_larger(after, before & ~only(lowest))
}

proof fn splitting_at_a_byte(before: People, byte: Int) {
  spec members = u8.wrap(before >> (8 * byte))
  spec after = before & (~u64(0xff) <<% (8 * byte))

  require 0 <= byte < 8 and before & ~(~u64(0) <<% (8 * byte)) == 0

  claim is_split(before, byte, members, after)

  prove every word: People {
    (word & before).count_ones()
      == (byte_of(word, byte) & members).count_ones() + (word & after).count_ones()
  } by {
    splitting_a_word(word & before, byte)
    prove byte_of(word & before, byte) == byte_of(word, byte) & members
    prove word & before & (~u64(0xff) <<% (8 * byte)) == word & after
  }
}

proof fn splitting_a_word(word: People, byte: Int) {
  spec higher = ~u64(0xff) <<% (8 * byte)

  require 0 <= byte < 8 and word & ~(~u64(0) <<% (8 * byte)) == 0

  claim word.count_ones() == byte_of(word, byte).count_ones() + (word & higher).count_ones()

  people.sizes_of_overlap(word, higher)
}

proof fn counting_a_byte(
  counts: Row,
  more: Row,
  sliced: Sliced,
  words: Layer,
  byte: Int,
  members: u8,
  crew: People,
  before: People,
  after: People,
) {
  require 0 <= byte < 8 and is_slice_of(sliced, words), is_split(before, byte, members, after)
  require are_overlaps(counts, words, crew, before)
  require every person: Person {
    more[person] == counts[person] +% u8((sliced[byte][person] & members).count_ones())
  }

  claim are_overlaps(more, words, crew, after)
}

proof fn nobody_is_left(rest: People, most: Int, first: Int, end: Int) {
  require is_done_in(rest, most, first, end), most == 0 or first == end
  claim rest == 0
}

proof fn weighing_a_layer(
  total: Row,
  more: Row,
  overlaps: Row,
  counts: Meetings,
  at: Int,
  crew: People,
) {
  require 0 <= at < max_layers and are_overlaps(overlaps, layer(counts, at), crew, 0)
  require every person: Person { total[person] == weighed(counts, at, person, crew) % 256 }
  require every person: Person {
    more[person] == total[person] +% weights[at] *% overlaps[person]
  }

  claim every person: Person { more[person] == weighed(counts, at + 1, person, crew) % 256 }
}
