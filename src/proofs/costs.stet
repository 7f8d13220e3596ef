// How a plan's cost is made up of its crews' costs.
part of costs

pub proof fn Weighing.adding_an_empty_week(self, weeks: [Week]) {
  claim @of_plan(weeks + [[]]) == @of_plan(weeks)

  sum_same(
    pairs(max_people),
    pair => @of_pair(times_together(weeks + [[]], pair.0, pair.1)),
    pair => @of_pair(times_together(weeks, pair.0, pair.1)),
  )
}

pub proof fn Weighing.adding_a_crew(self, weeks: [Week], crews: [Crew], crew: Crew) {
  spec before = weeks + [crews]
  spec after = weeks + [crews + [crew]]
  claim @of_plan(after) == @of_plan(before) + @of_crew(before, crew.members)

  sum_same(
    pairs(max_people),
    pair => @of_pair(times_together(after, pair.0, pair.1)),
    pair => @of_pair(times_together(before, pair.0, pair.1))
      + @of_crewmates(before, crew.members, pair.0, pair.1),
  )

  // These make the proof quicker.
  unfold @of_plan(before)
  prove after.sum(week => week.count(each => each.members.count_ones() == 1))
    == before.sum(week => week.count(each => each.members.count_ones() == 1))
      + Int(crew.members.count_ones() == 1)
}

pub proof fn Weighing.strangers_cost_least(self, weeks: [Week], crew: People) {
  claim @of_crew(weeks, crew) >= @of_strangers(crew.count_ones())
  claim if are_strangers(weeks, crew) { @of_crew(weeks, crew) == @of_strangers(crew.count_ones()) }

  people.size_counts_members(crew)
  @first_meetings_cost_least(weeks, crew, max_people)
}

proof fn Weighing.first_meetings_cost_least(self, weeks: [Week], crew: People, count: Int) {
  spec least = -@reward * pairs_among(range_list(0, count).count(person => has_bit(crew, person)))

  require 0 <= count <= max_people

  claim @of_pairs_in(weeks, crew, count) >= least
  claim if are_strangers(weeks, crew) { @of_pairs_in(weeks, crew, count) == least }

  if count > 0 {
    last = count - 1
    @first_meetings_cost_least(weeks, crew, last)
    @one_more_person(weeks, crew, last)
    sum_le(
      range_list(0, last),
      other => -@reward * Int(has_bit(crew, last) and has_bit(crew, other)),
      other => @of_crewmates(weeks, crew, last, other),
    )

    if are_strangers(weeks, crew) {
      sum_same(
        range_list(0, last),
        other => -@reward * Int(has_bit(crew, last) and has_bit(crew, other)),
        other => @of_crewmates(weeks, crew, last, other),
      )
    }

    prove range_list(0, last)
        .sum(other => -@reward * Int(has_bit(crew, last) and has_bit(crew, other)))
      == if has_bit(crew, last) {
        -@reward * range_list(0, last).count(person => has_bit(crew, person))
      } else {
        0
      }
  }
}

proof fn Weighing.one_more_person(self, weeks: [Week], crew: People, last: Int) {
  require last >= 0
  claim @of_pairs_in(weeks, crew, last + 1)
    == @of_pairs_in(weeks, crew, last)
      + range_list(0, last).sum(other => @of_crewmates(weeks, crew, last, other))
}

// Any one week adds just its crews' costs to that of the others.
pub proof fn Weighing.taking_out_a_week(self, weeks: [Week], at: Int) {
  spec others = weeks.without(at)

  require 0 <= at < weeks.size and plan.has_nobody_twice(weeks[at])

  claim @of_plan(weeks) == @of_plan(others) + weeks[at].sum(crew => @of_crew(others, crew.members))

  sum_same(
    pairs(max_people),
    pair => @of_pair(times_together(weeks, pair.0, pair.1)),
    pair => @of_pair(times_together(others + [weeks[at]], pair.0, pair.1)),
  )
  @adding_a_week(others, weeks[at])
}

proof fn Weighing.adding_a_week(self, weeks: [Week], crews: [Crew]) {
  require plan.has_nobody_twice(crews)
  claim @of_plan(weeks + [crews])
    == @of_plan(weeks) + crews.sum(crew => @of_crew(weeks, crew.members))

  if crews.last() is some(last) {
    others = crews[..crews.size - 1]
    prove crews == others + [last]
    @adding_a_week(weeks, others)
    @adding_a_crew(weeks, others, last)
    unfold @of_crew(weeks + [others], last.members)
    unfold @of_crew(weeks, last.members)
    prove every a: Person, b: Person {
      if has_bit(last.members, a) { plan.crews_with_both(others, a, b) == 0 }
    } by {
      prove plan.crews_with(crews, a) == plan.crews_with(others, a) + 1
    }

    sum_same(
      pairs(max_people),
      pair => @of_crewmates(weeks + [others], last.members, pair.0, pair.1),
      pair => @of_crewmates(weeks, last.members, pair.0, pair.1),
    )
  } else {
    @adding_an_empty_week(weeks)
  }
}

pub proof fn Weighing.joining_a_crew(self, weeks: [Week], crew: People, person: Person) {
  require not has_bit(crew, person)
  claim @of_crew(weeks, crew | only(person))
    == @of_crew(weeks, crew) + @score(weeks, person, crew) + @of_joining(crew.count_ones())

  people.size_counts_members(crew)
  people.sizes_with_and_without(crew, person)
  @joining_among(weeks, crew, crew | only(person), person, max_people)
  @scores_are_raised(weeks, person, crew, max_people)
}

spec fn Weighing.of_meeting_crew(
  self,
  weeks: [Week],
  person: Int,
  crew: People,
  count: Int,
) -> Int {
  range_list(0, count).sum(other => if has_bit(crew, other) {
    @of_meeting(times_together(weeks, person, other))
  } else {
    0
  })
}

proof fn Weighing.scores_are_raised(self, weeks: [Week], person: Int, crew: People, count: Int) {
  require count >= 0
  claim @score_among(weeks, person, crew, count)
    == @of_meeting_crew(weeks, person, crew, count)
      + @reward * range_list(0, count).count(other => has_bit(crew, other))

  if count > 0 { @scores_are_raised(weeks, person, crew, count - 1) }
}

proof fn Weighing.joining_among(
  self,
  weeks: [Week],
  crew: People,
  larger: People,
  person: Person,
  count: Int,
) {
  require 0 <= count <= max_people, not has_bit(crew, person)
  require every other: Person {
    has_bit(larger, other) == (other == person or has_bit(crew, other))
  }

  claim @of_pairs_in(weeks, larger, count)
    == @of_pairs_in(weeks, crew, count)
      + if person < count { @of_meeting_crew(weeks, person, crew, count) } else { 0 }

  if count == 0 { return }

  last = count - 1
  @joining_among(weeks, crew, larger, person, last)
  @one_more_person(weeks, crew, last)
  @one_more_person(weeks, larger, last)
  plan.meetings_are_mutual(weeks, person, last)
  before = range_list(0, last).sum(other => @of_crewmates(weeks, crew, last, other))
  after = range_list(0, last).sum(other => @of_crewmates(weeks, larger, last, other))
  if last == person {
    prove before == 0
    prove after == @of_meeting_crew(weeks, person, crew, last)
  } else if last > person {
    sum_differs_at(
      range_list(0, last),
      person,
      other => @of_crewmates(weeks, crew, last, other),
      other => @of_crewmates(weeks, larger, last, other),
    )
  }
}

pub proof fn Weighing.scoring_one_more(
  self,
  weeks: [Week],
  person: Int,
  crew: People,
  comer: Person,
) {
  require not has_bit(crew, comer)
  claim @score(weeks, person, crew | only(comer))
    == @score(weeks, person, crew) + @pair_score(weeks, person, comer)

  sum_differs_at(
    range_list(0, max_people),
    comer,
    other => if has_bit(crew | only(comer), other) { @pair_score(weeks, person, other) } else { 0 },
    other => if has_bit(crew, other) { @pair_score(weeks, person, other) } else { 0 },
  )
}

// One member goes, and someone else comes in their place.
pub proof fn Weighing.replacing_a_member(
  self,
  weeks: [Week],
  crew: People,
  goer: Person,
  comer: Person,
) {
  spec after = crew ^ only(goer) ^ only(comer)

  require has_bit(crew, goer), not has_bit(crew, comer)

  claim @of_crew(weeks, after)
    == @of_crew(weeks, crew)
      + @score(weeks, comer, crew)
      - @score(weeks, goer, crew)
      - @pair_score(weeks, comer, goer)
  claim every other: Person {
    @score(weeks, other, after)
      == @score(weeks, other, crew)
        + @pair_score(weeks, other, comer)
        - @pair_score(weeks, other, goer)
  }

  stayers = crew & ~only(goer)
  prove crew == stayers | only(goer) and after == stayers | only(comer)
  @joining_a_crew(weeks, stayers, goer)
  @joining_a_crew(weeks, stayers, comer)
  plan.meetings_are_mutual(weeks, goer, comer)
  prove every other: Person {
    @score(weeks, other, crew) == @score(weeks, other, stayers) + @pair_score(weeks, other, goer)
      and @score(weeks, other, after)
        == @score(weeks, other, stayers) + @pair_score(weeks, other, comer)
  } by {
    @scoring_one_more(weeks, other, stayers, goer)
    @scoring_one_more(weeks, other, stayers, comer)
  }
}

pub proof fn Weighing.layers_give_score(
  self,
  counts: Meetings,
  weeks: [Week],
  person: Person,
  crew: People,
) {
  require plan.are_counted(counts, weeks)
  claim @score(weeks, person, crew)
    == (1 + @reward) * (counts.met[person] & crew).count_ones()
      + meetings.repeats_with(counts.repeats, person, crew)

  counts.adding_up_a_crew(person, crew)
  sum_same(
    range_list(0, max_people),
    other => if has_bit(crew, other) { @pair_score(weeks, person, other) } else { 0 },
    other => @reward * Int(has_bit(crew, other) and counts.times(person, other) > 0)
      + if has_bit(crew, other) { counts.times(person, other) } else { 0 },
  )
}

pub proof fn Weighing.bounding_a_score(self, weeks: [Week], person: Int, crew: People, most: Int) {
  require every other: Person {
    if has_bit(crew, other) { @pair_score(weeks, person, other) <= most }
  }

  claim 0 <= @score(weeks, person, crew) <= most * crew.count_ones()

  unfold @score(weeks, person, crew)
  people.size_counts_members(crew)
  prove every count in 0..=max_people {
    0
      <= @score_among(weeks, person, crew, count)
      <= most * range_list(0, count).count(other => has_bit(crew, other))
  }
}
