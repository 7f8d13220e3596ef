// Reasons that no plan can exist, which counting shows without any search.
part proofs/obstacles

import ./people { People, Person, has, max_people, only }
import ./plan { Crew, Week }
import ./term { Bay, Requirement, Term, Weeks }

// Returns the first reason that it finds. A term may still be impossible if there's none.
pub fn find(term: Term, past: [Week]) -> Text? {
  claim if result is not none {
    every planned: List<Week> { not plan.keeps_rules(term, past, planned) }
  }

  for week in past.size..term.week_count() {
    places = term.bays.sum(bay => if term.is_closed(bay.workshop, week) {
      0
    } else {
      min(bay.size, max_people)
    })

    present = term.present[week].count_ones()
    if present > places {
      prove every planned: List<Week> { not plan.keeps_rules(term, past, planned) } by {
        week_needs_places(term, week, term.present[week], planned[week])
      }

      closed = term.closed_names(week)
      why = if closed.is_empty() { "" } else { " (closed: {closed.join(", ")})" }
      return "week {week + 1} has {present.with_noun("apprentice")}, but only {places.with_noun("place")}{why}"
    }
  }

  outstanding = plan.outstanding(term, past)
  for asked in Set.of(outstanding.map(each => each.weeks)) {
    weeks = asked.from(past.size)
    due = outstanding.filter(each => {
      weeks.start <= max(each.weeks.start, past.size) and each.weeks.end <= weeks.end
    })

    prove every planned: List<Week> {
      if plan.keeps_rules(term, past, planned) { does_within(term, planned, due, weeks) }
    } by {
      due_stations_are_done(term, past, planned, due, weeks)
    }

    for person in 0..term.apprentices.size {
      if too_few_weeks(term, person, due, weeks) is some(reason) { return reason }
    }

    for workshop in 0..term.workshops.size {
      if too_few_places(term, workshop, due, weeks) is some(reason) { return reason }
    }
  }

  for each in outstanding {
    if no_open_week(term, past, each) is some(reason) { return reason }
  }

  none
}

fn too_few_weeks(term: Term, person: Person, due: [Requirement], weeks: Weeks) -> Text? {
  claim if result is not none {
    every planned: List<Week> { not does_within(term, planned, due, weeks) }
  }

  var needed = List<Size>()
  for each in due {
    if each.person == person { needed.push_unique(each.workshop) }
  }

  if needed.size <= count_present(term, person, weeks) { return none }
  prove every planned: List<Week> { not does_within(term, planned, due, weeks) } by {
    stations_need_weeks(term, planned, person, needed, weeks)
  }

  stations = needed.map(workshop => term.workshops[workshop]).join(", ")
  left = span(due.filter(each => each.person == person)).from(weeks.start)
  need = "{term.apprentices[person]} needs {stations} in {left.label()}"
  "{need}, but is there for {count_present(term, person, left).with_noun("week")}"
}

fn count_present(term: Term, person: Person, weeks: Weeks) -> Size {
  term.present[weeks.start..weeks.end].count(present => has(present, person))
}

fn too_few_places(term: Term, workshop: Size, due: [Requirement], weeks: Weeks) -> Text? {
  claim if result is not none {
    every planned: List<Week> { not does_within(term, planned, due, weeks) }
  }

  var visitors: People = 0
  for each in due {
    invariant every person: Person {
      if has_bit(visitors, person) {
        any asked in due { asked.person == person and asked.workshop == workshop }
      }
    }

    if each.workshop == workshop { visitors |= only(each.person) }
  }

  if visitors == 0 { return none }
  each_week =
    term.bays.sum(bay => if bay.workshop == workshop { min(bay.size, max_people) } else { 0 })
  if visitors.count_ones() <= each_week * count_open(term, workshop, weeks) { return none }
  prove every planned: List<Week> { not does_within(term, planned, due, weeks) } by {
    visitors_need_places(term, planned, workshop, visitors, weeks.start, weeks.end)
  }

  left = span(due.filter(each => each.workshop == workshop)).from(weeks.start)
  open_weeks = count_open(term, workshop, left)
  places = each_week * open_weeks
  supply = "{term.workshops[workshop]} has {places.with_noun("place")} in {left.label()}"
  closed = left.end - left.start - open_weeks
  why = if closed == 0 { "" } else { " (closed for {closed.with_noun("week")})" }
  "{supply}{why}, but is required for {visitors.count_ones().with_noun("apprentice")}"
}

fn count_open(term: Term, workshop: Size, weeks: Weeks) -> Int {
  claim result == weeks_open(term, workshop, weeks.start, weeks.end)

  var open_weeks = 0
  for week in weeks.start..weeks.end { open_weeks += Int(not term.is_closed(workshop, week)) }

  open_weeks
}

// Returns the weeks from the stations' first to their last. A reason gives these, since the weeks
// that were counted to find it may be those of someone else's station.
fn span(stations: [Requirement]) -> Weeks {
  start = stations.map(each => each.weeks.start).min() else panic("a reason has a station")
  end = stations.map(each => each.weeks.end).max() else panic("a reason has a station")
  Weeks { start, end }
}

// `owed` is a station that the past didn't see to.
fn no_open_week(term: Term, past: [Week], owed: Requirement) -> Text? {
  proved require term.requirements.has(owed),
    owed.weeks.end > past.size,
    not plan.is_done(owed, past)
  claim if result is not none {
    every planned: List<Week> { not plan.keeps_rules(term, past, planned) }
  }

  Requirement { person, workshop, weeks } = owed
  left = weeks.from(past.size)
  for week in left.start..left.end {
    if has(term.present[week], person) and not term.is_closed(workshop, week) { return none }
  }

  need = "{term.apprentices[person]} needs {term.workshops[workshop]} in {left.label()}"
  "{need}, but is away whenever it's open"
}

// In those weeks, the plan has a place for everyone, and sees to every station that's due.
spec fn does_within(term: Term, planned: [Week], due: [Requirement], weeks: Weeks) -> Bool {
  is_seated_within(term, planned, weeks.start, weeks.end) and every each in due {
    visits_within(planned, each.person, each.workshop, weeks.start, weeks.end)
  }
}

spec fn is_seated_within(term: Term, planned: [Week], start: Int, end: Int) -> Bool {
  planned.size == term.present.size and every week, crews in planned {
    if start <= week < end {
      plan.is_seated(term.bays, term.present[week], crews)
        and plan.has_no_closed_crew(term, week, crews)
    }
  }
}

spec fn visits_within(planned: [Week], person: Int, workshop: Int, start: Int, end: Int) -> Bool {
  any week, crews in planned {
    start <= week < end and plan.works_in(crews, person, workshop)
  }
}

spec fn places_in(bays: [Bay], workshop: Int) -> Int {
  claim result >= 0

  bays.sum(bay => if bay.workshop == workshop { min(bay.size, max_people) } else { 0 })
}

spec fn weeks_open(term: Term, workshop: Int, start: Int, end: Int) -> Int {
  range_list(start, end).count(week => not term.is_closed(workshop, week))
}

spec fn open_places(term: Term, week: Int, bays: [Bay]) -> Int {
  bays.sum(bay => if term.is_closed(bay.workshop, week) { 0 } else { min(bay.size, max_people) })
}
