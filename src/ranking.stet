// Which of two plans is better, in the owner's words, and why the search's cost says the same.
import ./costs { pairs, pairs_among, pairs_lost_alone, ranked }
import ./people { max_people }
import ./plan { Week, times_together }

// More pairs come first. Only if those tie do lighter repeats count.
pub spec fn outranks(weeks: [Week], other: [Week]) -> Bool {
  net_pairs(weeks) > net_pairs(other)
    or (net_pairs(weeks) == net_pairs(other) and repeat_weight(weeks) < repeat_weight(other))
}

// Each crew of one counts as four pairs lost.
pub spec fn net_pairs(weeks: [Week]) -> Int {
  pairs(max_people).count(pair => times_together(weeks, pair.0, pair.1) > 0)
    - 4 * weeks.sum(week => week.count(crew => crew.members.count_ones() == 1))
}

// A pair's second meeting weighs 1, their third weighs 2, and so on.
pub spec fn repeat_weight(weeks: [Week]) -> Int {
  pairs(max_people).sum(pair => pairs_among(times_together(weeks, pair.0, pair.1)))
}

// A plan's net pairs, and the weight of its repeats.
pub data Rank { pairs: Int, repeats: Int }

// The better of two plans has the lower cost.
pub fn Rank.cost(self) -> Int { @repeats - ranked.reward * @pairs }

// Works out a plan's rank afresh.
pub fn measure(weeks: [Week]) -> Rank {
  claim result.pairs == net_pairs(weeks) and result.repeats == repeat_weight(weeks)
  claim result.cost() == ranked.of_plan(weeks)

  counts = plan.count_meetings(weeks)
  var met = 0, repeats = 0
  for person in 0..max_people {
    invariant met == pairs(person).count(pair => times_together(weeks, pair.0, pair.1) > 0)
    invariant repeats
      == pairs(person).sum(pair => pairs_among(times_together(weeks, pair.0, pair.1)))

    spec before = (met, repeats)
    for other in 0..person {
      invariant met
        == before.0 + range_list(0, other).count(each => times_together(weeks, person, each) > 0)
      invariant repeats
        == before.1
          + range_list(0, other).sum(each => pairs_among(times_together(weeks, person, each)))

      times = counts.count(person, other)
      met += Int(times > 0)
      repeats += times * (times - 1) / 2
    }
  }

  alone = weeks.sum(week => week.count(crew => crew.members.count_ones() == 1))
  proof splitting_a_cost(weeks)
  Rank { pairs: met - pairs_lost_alone * alone, repeats }
}

spec fn could_be_a_term(weeks: [Week]) -> Bool {
  weeks.size <= 520 and every week in weeks { plan.has_nobody_twice(week) }
}

pub proof fn cost_follows_ranking(weeks: [Week], other: [Week]) {
  require could_be_a_term(weeks), could_be_a_term(other)
  claim (ranked.of_plan(weeks) < ranked.of_plan(other)) == outranks(weeks, other)

  // However many repeats a plan saves, they never make up for a pair or for someone left alone.
  claim if net_pairs(weeks) < net_pairs(other) { ranked.of_plan(weeks) > ranked.of_plan(other) }

  // Each cost is its repeats less a reward for each pair, and the repeats never reach one reward.
  splitting_a_cost(weeks)
  splitting_a_cost(other)
  repeats_weigh_less_than_a_pair(weeks)
  repeats_weigh_less_than_a_pair(other)
}

proof fn splitting_a_cost(weeks: [Week]) {
  claim ranked.of_plan(weeks) == repeat_weight(weeks) - ranked.reward * net_pairs(weeks)
}

proof fn repeats_weigh_less_than_a_pair(weeks: [Week]) {
  require could_be_a_term(weeks)
  claim 0 <= repeat_weight(weeks) < ranked.reward

  prove every pair in pairs(max_people) {
    pairs_among(times_together(weeks, pair.0, pair.1)) <= 520 * 519 / 2
  } by {
    prove every week in weeks { plan.crews_with_both(week, pair.0, pair.1) <= 1 } by {
      prove plan.crews_with_both(week, pair.0, pair.1) <= plan.crews_with(week, pair.0)
    }

    prove times_together(weeks, pair.0, pair.1) <= 520
  }
}
