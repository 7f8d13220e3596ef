// How a plan's cost is made up of its crews' costs.
part of costs

pub proof fn adding_an_empty_week(weeks: [Week]) {
  claim of_plan(weeks + [[]]) == of_plan(weeks)

  unfold of_plan(weeks + [[]])
  unfold of_plan(weeks)
  sum_same(
    pairs(max_people),
    pair => of_pair(times_together(weeks + [[]], pair.0, pair.1)),
    pair => of_pair(times_together(weeks, pair.0, pair.1)),
  )
}

pub proof fn adding_a_crew(weeks: [Week], crews: [Crew], crew: Crew) {
  spec before = weeks + [crews]
  spec after = weeks + [crews + [crew]]
  claim of_plan(after) == of_plan(before) + of_crew(before, crew.members)

  unfold of_plan(after)
  unfold of_plan(before)
  unfold of_crew(before, crew.members)
  sum_same(
    pairs(max_people),
    pair => of_pair(times_together(after, pair.0, pair.1)),
    pair => of_pair(times_together(before, pair.0, pair.1))
      + of_crewmates(before, crew.members, pair.0, pair.1),
  )
}

pub proof fn strangers_cost_least(weeks: [Week], crew: People) {
  claim of_crew(weeks, crew) >= of_strangers(crew.count_ones())
  claim if are_strangers(weeks, crew) { of_crew(weeks, crew) == of_strangers(crew.count_ones()) }

  unfold of_crew(weeks, crew)
  people.size_counts_members(crew)
  first_meetings_cost_least(weeks, crew, max_people)
}

proof fn first_meetings_cost_least(weeks: [Week], crew: People, count: Int) {
  spec least =
    -first_meeting_reward * pairs_among(range_list(0, count).count(person => has_bit(crew, person)))

  require 0 <= count <= max_people

  claim of_pairs_in(weeks, crew, count) >= least
  claim if are_strangers(weeks, crew) { of_pairs_in(weeks, crew, count) == least }

  if count == 0 {
    unfold pairs(count)
  } else {
    last = count - 1
    first_meetings_cost_least(weeks, crew, last)
    one_more_person(weeks, crew, last)
    sum_le(
      range_list(0, last),
      other => -first_meeting_reward * Int(has_bit(crew, last) and has_bit(crew, other)),
      other => of_crewmates(weeks, crew, last, other),
    )

    if are_strangers(weeks, crew) {
      sum_same(
        range_list(0, last),
        other => -first_meeting_reward * Int(has_bit(crew, last) and has_bit(crew, other)),
        other => of_crewmates(weeks, crew, last, other),
      )
    }

    prove range_list(0, last)
        .sum(other => -first_meeting_reward * Int(has_bit(crew, last) and has_bit(crew, other)))
      == if has_bit(crew, last) {
        -first_meeting_reward * range_list(0, last).count(person => has_bit(crew, person))
      } else {
        0
      }
  }
}

proof fn one_more_person(weeks: [Week], crew: People, last: Int) {
  require last >= 0
  claim of_pairs_in(weeks, crew, last + 1)
    == of_pairs_in(weeks, crew, last)
      + range_list(0, last).sum(other => of_crewmates(weeks, crew, last, other))

  unfold pairs(last + 1)
}
