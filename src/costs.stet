// What the annealing tries to lower, written plainly for the claims on its scores.
part proofs/costs

import ./meetings { Meetings }
import ./people { People, Person, max_people, only }
import ./plan { Crew, Week, times_together }

// A crew of one counts as this many pairs lost.
pub const pairs_lost_alone = 4

// A pair's first meeting takes `reward` off the cost, and each later one adds the number of times
// that they'd met before, which spreads out the repeats that can't be avoided.
//
// The ranked weighing orders plans just as the coordinator does (ranking.stet), since its reward is
// more than all the repeats that a term could have. The blended one only approximates that, but
// its scores fit in bytes, so it can be searched much faster.
pub table Weighing | reward: Int {
  ranked           | 1 << 30
  blended          | 4
}

pub const ranked = Weighing.ranked
pub const blended = Weighing.blended

// Returns what each crew of one adds to the cost.
pub inline fn Weighing.alone_cost(self) -> Int { pairs_lost_alone * @reward }

pub spec fn Weighing.of_plan(self, weeks: [Week]) -> Int {
  opaque

  @alone_cost() * weeks.sum(week => week.count(crew => crew.members.count_ones() == 1))
    + pairs(max_people).sum(pair => @of_pair(times_together(weeks, pair.0, pair.1)))
}

pub spec fn Weighing.of_pair(self, meetings: Int) -> Int {
  claim result == pairs_among(meetings) - if meetings > 0 { @reward } else { 0 }

  if meetings <= 0 { 0 } else { @of_pair(meetings - 1) + @of_meeting(meetings - 1) }
}

pub spec fn Weighing.of_meeting(self, earlier: Int) -> Int {
  if earlier == 0 { -@reward } else { earlier }
}

// Each pair among the first `count` people, once.
pub spec fn pairs(count: Int) -> [(Int, Int)] {
  opaque

  claim every pair in result { 0 <= pair.1 < pair.0 < count }
  claim result.size == pairs_among(count)

  if count <= 0 { return [] }
  pairs(count - 1) + range_list(0, count - 1).map(other => (count - 1, other))
}

// What one more crew adds to the cost of these weeks.
pub spec fn Weighing.of_crew(self, weeks: [Week], crew: People) -> Int {
  opaque

  @alone_cost() * Int(crew.count_ones() == 1) + @of_pairs_in(weeks, crew, max_people)
}

spec fn Weighing.of_pairs_in(self, weeks: [Week], crew: People, count: Int) -> Int {
  pairs(count).sum(pair => @of_crewmates(weeks, crew, pair.0, pair.1))
}

spec fn Weighing.of_crewmates(self, weeks: [Week], crew: People, a: Int, b: Int) -> Int {
  if has_bit(crew, a) and has_bit(crew, b) { @of_meeting(times_together(weeks, a, b)) } else { 0 }
}

// What a crew of this size costs if none of them have met.
pub spec fn Weighing.of_strangers(self, size: Int) -> Int {
  @alone_cost() * Int(size == 1) - @reward * pairs_among(size)
}

pub spec fn pairs_among(size: Int) -> Int {
  claim result >= 0
  claim if size >= 0 { 2 * result == size * (size - 1) }

  if size <= 0 { 0 } else { pairs_among(size - 1) + size - 1 }
}

pub spec fn are_strangers(weeks: [Week], crew: People) -> Bool {
  every a: Person, b: Person {
    if has_bit(crew, a) and has_bit(crew, b) { times_together(weeks, a, b) == 0 }
  }
}

// A score is what meetings would cost after these weeks, beyond what first meetings would. So it's
// never negative.
pub spec fn Weighing.pair_score(self, weeks: [Week], person: Int, other: Int) -> Int {
  @of_meeting(times_together(weeks, person, other)) + @reward
}

pub spec fn Weighing.score(self, weeks: [Week], person: Int, crew: People) -> Int {
  opaque

  @score_among(weeks, person, crew, max_people)
}

spec fn Weighing.score_among(self, weeks: [Week], person: Int, crew: People, count: Int) -> Int {
  range_list(0, count)
    .sum(other => if has_bit(crew, other) { @pair_score(weeks, person, other) } else { 0 })
}

// What it costs to join a crew of this size, apart from one's score with it.
pub spec fn Weighing.of_joining(self, size: Int) -> Int {
  @alone_cost() * (Int(size == 0) - Int(size == 1)) - @reward * size
}

// What it adds if the person, who's in `left`, trades places with their partner, who's in `joined`.
pub spec fn Weighing.of_trade(
  self,
  weeks: [Week],
  person: Int,
  left: People,
  partner: Int,
  joined: People,
) -> Int {
  @score(weeks, person, joined)
    - @score(weeks, person, left)
    + @score(weeks, partner, left)
    - @score(weeks, partner, joined)
    - 2 * @pair_score(weeks, person, partner)
}

// What it adds if the person, who's in `left`, goes to `joined`.
pub spec fn Weighing.of_transfer(
  self,
  weeks: [Week],
  person: Int,
  left: People,
  joined: People,
) -> Int {
  @score(weeks, person, joined)
    + @of_joining(joined.count_ones())
    - @score(weeks, person, left)
    - @of_joining(left.count_ones() - 1)
}
