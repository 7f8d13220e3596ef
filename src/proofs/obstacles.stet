// The counting behind each obstacle: what any plan that keeps the rules must have room for.
part of obstacles

proof fn week_needs_places(term: Term, week: Int, present: People, crews: [Crew]) {
  require plan.is_seated(term.bays, present, crews), plan.has_no_closed_crew(term, week, crews)
  claim present.count_ones() <= open_places(term, week, term.bays)

  plan.crews_add_up(present, crews)
  crews_fit_places(term, week, term.bays, crews)
}

proof fn crews_fit_places(term: Term, week: Int, bays: [Bay], crews: [Crew]) {
  require plan.fits_bays(bays, crews), plan.has_no_closed_crew(term, week, crews)
  claim crews.sum(crew => crew.members.count_ones()) <= open_places(term, week, bays)

  if bays.size > 0 {
    crews_fit_places(term, week, bays[..bays.size - 1], crews[..bays.size - 1])
  }
}

// A station that the past didn't see to has to be done in what's left of its weeks.
proof fn due_stations_are_done(
  term: Term,
  past: [Week],
  planned: [Week],
  due: [Requirement],
  weeks: Weeks,
) {
  require plan.keeps_rules(term, past, planned), past.size <= weeks.start
  require every each in due {
    term.requirements.has(each)
      and not plan.is_done(each, past)
      and weeks.start <= max(each.weeks.start, past.size)
      and past.size < each.weeks.end <= weeks.end
  }

  claim does_within(term, planned, due, weeks)
}

// The workshop of each crew that the person is in, from week `start` up to week `end`.
spec fn route(planned: [Week], person: Int, start: Int, end: Int) -> [Int] {
  require 0 <= start <= end <= planned.size
  decreases end - start

  if end == start { return [] }
  route(planned, person, start, end - 1) + stops(planned[end - 1], person)
}

spec fn stops(crews: [Crew], person: Int) -> [Int] {
  crews.filter(crew => has_bit(crew.members, person)).map(crew => Int(crew.workshop))
}

proof fn route_has_each_visit(planned: [Week], person: Int, workshop: Int, start: Int, end: Int) {
  require 0 <= start <= end <= planned.size, visits_within(planned, person, workshop, start, end)
  decreases end - start
  claim route(planned, person, start, end).has(workshop)

  if not plan.works_in(planned[end - 1], person, workshop) {
    route_has_each_visit(planned, person, workshop, start, end - 1)
  }
}

proof fn route_has_one_stop_a_week(
  term: Term,
  planned: [Week],
  person: Person,
  start: Int,
  end: Int,
) {
  require 0 <= start <= end <= planned.size, is_seated_within(term, planned, start, end)
  decreases end - start
  claim route(planned, person, start, end).size
    == term.present[start..end].count(present => has(present, person))

  if end > start {
    route_has_one_stop_a_week(term, planned, person, start, end - 1)
  }
}

proof fn stations_need_weeks(
  term: Term,
  planned: [Week],
  person: Person,
  needed: [Size],
  weeks: Weeks,
) {
  require weeks.end <= term.present.size, is_seated_within(term, planned, weeks.start, weeks.end)
  require needed.all_distinct(workshop => Int(workshop))
  require every workshop in needed {
    visits_within(planned, person, workshop, weeks.start, weeks.end)
  }

  claim needed.size <= term.present[weeks.start..weeks.end].count(present => has(present, person))

  visited = route(planned, person, weeks.start, weeks.end)
  prove every workshop in needed { visited.has(Int(workshop)) } by {
    route_has_each_visit(planned, person, workshop, weeks.start, weeks.end)
  }

  pigeonhole(needed, workshop => Int(workshop), visited)
  route_has_one_stop_a_week(term, planned, person, weeks.start, weeks.end)
}

spec fn staff(crews: [Crew], workshop: Int) -> People {
  claim every person: Person {
    has_bit(result, person) == plan.works_in(crews, person, workshop)
  }

  last = crews.last() else return 0
  staff(crews[..crews.size - 1], workshop)
    | (if last.workshop == workshop { last.members } else { 0 })
}

proof fn staff_fit_places(bays: [Bay], crews: [Crew], workshop: Int) {
  require plan.fits_bays(bays, crews)
  claim staff(crews, workshop).count_ones() <= places_in(bays, workshop)

  if crews.last() is some(last) {
    staff_fit_places(bays[..bays.size - 1], crews[..bays.size - 1], workshop)
    people.sizes_of_overlap(staff(crews[..bays.size - 1], workshop), last.members)
  }
}

// Each week that it's open, a workshop takes no more than its places off the list of those who are
// waiting.
proof fn visitors_need_places(
  term: Term,
  planned: [Week],
  workshop: Int,
  visitors: People,
  start: Int,
  end: Int,
) {
  require 0 <= start <= end, is_seated_within(term, planned, start, end)
  require every person: Person {
    if has_bit(visitors, person) { visits_within(planned, person, workshop, start, end) }
  }

  decreases end - start
  claim visitors.count_ones()
    <= places_in(term.bays, workshop) * weeks_open(term, workshop, start, end)

  if end == start { return }
  if end > planned.size or term.is_closed(workshop, end - 1) {
    visitors_need_places(term, planned, workshop, visitors, start, end - 1)
  } else {
    here = staff(planned[end - 1], workshop)
    staff_fit_places(term.bays, planned[end - 1], workshop)
    visitors_need_places(term, planned, workshop, visitors & ~here, start, end - 1)
  }
}
