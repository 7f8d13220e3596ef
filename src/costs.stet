// What the search tries to lower, written plainly for the claims on its scores.
part proofs/costs

import ./people { People, Person, max_people, only }
import ./plan { Crew, Week, times_together }

// A pair's first meeting takes this off the cost, and each later one adds the number of times that
// they'd met before, which spreads out the repeats that can't be avoided.
pub const first_meeting_reward = 4

// This is added for each crew of one.
pub const alone_cost = 16

pub spec fn of_plan(weeks: [Week]) -> Int {
  opaque

  alone_cost * weeks.sum(week => week.count(crew => crew.members.count_ones() == 1))
    + pairs(max_people).sum(pair => of_pair(times_together(weeks, pair.0, pair.1)))
}

spec fn of_pair(meetings: Int) -> Int {
  if meetings <= 0 { 0 } else { of_pair(meetings - 1) + of_meeting(meetings - 1) }
}

pub spec fn of_meeting(earlier: Int) -> Int {
  if earlier == 0 { -first_meeting_reward } else { earlier }
}

// Each pair among the first `count` people, once.
spec fn pairs(count: Int) -> [(Int, Int)] {
  opaque

  claim every pair in result { 0 <= pair.1 < pair.0 < count }

  if count <= 0 { return [] }
  pairs(count - 1) + range_list(0, count - 1).map(other => (count - 1, other))
}

// What one more crew adds to the cost of these weeks.
pub spec fn of_crew(weeks: [Week], crew: People) -> Int {
  opaque

  alone_cost * Int(crew.count_ones() == 1) + of_pairs_in(weeks, crew, max_people)
}

spec fn of_pairs_in(weeks: [Week], crew: People, count: Int) -> Int {
  pairs(count).sum(pair => of_crewmates(weeks, crew, pair.0, pair.1))
}

spec fn of_crewmates(weeks: [Week], crew: People, a: Int, b: Int) -> Int {
  if has_bit(crew, a) and has_bit(crew, b) { of_meeting(times_together(weeks, a, b)) } else { 0 }
}

// What a crew of this size costs if none of them have met.
pub spec fn of_strangers(size: Int) -> Int {
  alone_cost * Int(size == 1) - first_meeting_reward * pairs_among(size)
}

pub spec fn pairs_among(size: Int) -> Int {
  claim result >= 0
  claim if size >= 0 { 2 * result == size * (size - 1) }

  if size <= 0 { 0 } else { pairs_among(size - 1) + size - 1 }
}

pub spec fn are_strangers(weeks: [Week], crew: People) -> Bool {
  every a: Person, b: Person {
    if has_bit(crew, a) and has_bit(crew, b) { times_together(weeks, a, b) == 0 }
  }
}
