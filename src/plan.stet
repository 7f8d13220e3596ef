// A plan, and the rules that it has to keep. The check looks only at the finished crews, so a slip
// in the search's scoring can't get past it.
import ./meetings { Meetings }
import ./people { People, Person, has, max_people }
import ./term { Bay, Requirement, Term }

pub data Crew { workshop: Size, members: People }

// A newly planned week has one crew for each of the term's bays, in order. A past week may have any
// crews, since the workshops may have changed.
pub type Week = List<Crew>

// Returns the week that has one of these crews in each bay.
pub fn in_workshops(bays: [Bay], crews: [People]) -> Week {
  claim result == as_week(bays, crews)

  List.filled_by(crews.size, bay => Crew { workshop: bays[bay].workshop, members: crews[bay] })
}

pub spec fn as_week(bays: [Bay], crews: [People]) -> [Crew] {
  List.filled_by(crews.size, bay => Crew {
    workshop: bays.get(bay)?.workshop else 0,
    members: crews[bay],
  })
}

// Returns everyone who is in any of the crews.
pub fn attendance(crews: Week) -> People {
  claim every person: Person { has_bit(result, person) == (crews_with(crews, person) > 0) }

  var placed: People = 0
  for crew in crews { placed |= crew.members }
  placed
}

// Returns true if `plan` covers the term, starts with `past`, and keeps every rule from then on.
pub fn is_valid(term: Term, past: [Week], plan: [Week]) -> Bool {
  claim result == keeps_rules(term, past, plan)

  plan.size == term.week_count()
    and past.size <= plan.size
    and plan[..past.size] == past
    and every week in past.size..plan.size {
      places_everyone_once(term.present[week], plan[week])
        and fits_workshops(term, plan[week])
        and keeps_closures(term, week, plan[week])
        and keeps_pairs_apart(term, plan[week])
    }
    and term.requirements.all(requirement => {
      requirement.weeks.end <= past.size or is_met(requirement, plan)
    })
}

pub fn places_everyone_once(present: People, crews: [Crew]) -> Bool {
  claim result == is_one_place_each(present, crews)

  every person in 0..max_people {
    crews.count(crew => has(crew.members, person)) == Int(has(present, person))
  }
}

pub fn fits_workshops(term: Term, crews: [Crew]) -> Bool {
  crews.size == term.bays.size and every at, bay in term.bays {
    crews[at].workshop == bay.workshop and crews[at].members.count_ones() <= bay.size
  }
}

pub fn keeps_closures(term: Term, week: Size, crews: [Crew]) -> Bool {
  claim result == has_no_closed_crew(term, week, crews)

  crews.all(crew => crew.members == 0 or not term.is_closed(crew.workshop, week))
}

pub fn keeps_pairs_apart(term: Term, crews: [Crew]) -> Bool {
  crews.all(crew => is_free_of_clashes(term, crew.members))
}

fn is_free_of_clashes(term: Term, crew: People) -> Bool {
  claim result == has_no_clash(term, crew)

  for person in 0..max_people {
    if has(crew, person) and (crew & term.apart[person]) != 0 { return false }
  }

  true
}

// `weeks` starts at the start of the term, but needn't reach its end.
pub fn is_met(requirement: Requirement, weeks: [Week]) -> Bool {
  claim result == is_done(requirement, weeks)

  any week in requirement.weeks.start..min(requirement.weeks.end, weeks.size) {
    weeks[week].any(crew => {
      crew.workshop == requirement.workshop and has(crew.members, requirement.person)
    })
  }
}

// Returns the requirements that the past didn't meet, and that there's still time for.
pub fn outstanding(term: Term, past: [Week]) -> List<Requirement> {
  claim every each in result {
    term.requirements.has(each) and each.weeks.end > past.size and not is_done(each, past)
  }

  claim every each in term.requirements {
    result.has(each) or each.weeks.end <= past.size or is_done(each, past)
  }

  term.requirements.filter(each => each.weeks.end > past.size and not is_met(each, past))
}

// What the check accepts, and all that it accepts.
pub spec fn keeps_rules(term: Term, past: [Week], plan: [Week]) -> Bool {
  plan.size == term.present.size
    and past.is_prefix_of(plan)
    and every week in past.size..plan.size {
      is_seated(term.bays, term.present[week], plan[week])
        and has_no_closed_crew(term, week, plan[week])
        and every crew in plan[week] { has_no_clash(term, crew.members) }
    }
    and every each in term.requirements { each.weeks.end <= past.size or is_done(each, plan) }
}

pub spec fn is_seated(bays: [Bay], present: People, crews: [Crew]) -> Bool {
  is_one_place_each(present, crews) and fits_bays(bays, crews)
}

pub spec fn fits_bays(bays: [Bay], crews: [Crew]) -> Bool {
  crews.size == bays.size and every at, crew in crews {
    crew.workshop == bays[at].workshop and crew.members.count_ones() <= bays[at].size
  }
}

pub spec fn has_no_closed_crew(term: Term, week: Int, crews: [Crew]) -> Bool {
  every crew in crews {
    if term.is_closed(crew.workshop, week) { crew.members == 0 }
  }
}

spec fn has_no_clash(term: Term, crew: People) -> Bool {
  every a: Person, b: Person {
    not (has_bit(crew, a) and has_bit(crew, b) and has_bit(term.apart[a], b))
  }
}

pub proof fn crews_add_up(present: People, crews: [Crew]) {
  require is_one_place_each(present, crews)
  claim crews.sum(crew => crew.members.count_ones()) == present.count_ones()

  prove every crew in crews {
    crew.members.count_ones()
      == range_list(0, max_people).sum(person => Int(has_bit(crew.members, person)))
  } by {
    people.size_counts_members(crew.members)
  }

  sum_by_rows_or_columns(
    crews,
    range_list(0, max_people),
    (crew, person) => Int(has_bit(crew.members, person)),
    crew => crew.members.count_ones(),
    person => Int(has_bit(present, person)),
  )
}

pub spec fn is_one_place_each(present: People, crews: [Crew]) -> Bool {
  every person: Person { crews_with(crews, person) == Int(has_bit(present, person)) }
}

pub spec fn has_nobody_twice(crews: [Crew]) -> Bool {
  every person: Person { crews_with(crews, person) <= 1 }
}

pub spec fn crews_with(crews: [Crew], person: Int) -> Int {
  crews.count(crew => has_bit(crew.members, person))
}

// The rule for a station, as NOTES.md words it: the apprentice works there in one of its weeks.
pub spec fn is_done(requirement: Requirement, weeks: [Week]) -> Bool {
  any week, crews in weeks {
    requirement.weeks.start <= week < requirement.weeks.end
      and works_in(crews, requirement.person, requirement.workshop)
  }
}

pub spec fn works_in(crews: [Crew], person: Int, workshop: Int) -> Bool {
  any crew in crews { crew.workshop == workshop and has_bit(crew.members, person) }
}

pub fn count_meetings(weeks: [Week]) -> Meetings {
  claim are_counted(result, weeks)

  var meetings = Meetings.new()
  for week in weeks {
    spec before = meetings
    for done, crew in week {
      invariant every a: Person, b: Person {
        meetings.times(a, b) == before.times(a, b) + crews_with_both(week[..done], a, b)
      }

      meetings.record(crew.members)
    }
  }

  meetings
}

pub spec fn are_counted(meetings: Meetings, weeks: [Week]) -> Bool {
  every a: Person, b: Person { meetings.times(a, b) == times_together(weeks, a, b) }
}

pub spec fn times_together(weeks: [Week], a: Int, b: Int) -> Int {
  claim result >= 0

  weeks.sum(week => crews_with_both(week, a, b))
}

// Nobody is their own crewmate.
pub spec fn crews_with_both(crews: [Crew], a: Int, b: Int) -> Int {
  crews.count(crew => a != b and has_bit(crew.members, a) and has_bit(crew.members, b))
}

pub proof fn meetings_are_mutual(weeks: [Week], a: Int, b: Int) {
  claim times_together(weeks, a, b) == times_together(weeks, b, a)
  claim times_together(weeks, a, a) == 0
}
