// Reasons that no plan can exist, which counting shows without any search.
import ./people { People, Person, has, max_people, only }
import ./plan { Week }
import ./term { Requirement, Term, Weeks }

// Returns the first reason that it finds. A term may still be impossible if there's none.
pub fn find(term: Term, past: [Week]) -> Text? {
  places = term.bays.sum(bay => min(bay.size, max_people))
  for week in past.size..term.week_count() {
    present = term.present[week].count_ones()
    if present > places {
      return "week {week + 1} has {present.with_noun("apprentice")}, but only {places.with_noun("place")}"
    }
  }

  outstanding = plan.outstanding(term, past)
  for asked in Set.of(outstanding.map(each => each.weeks)) {
    weeks = Weeks { start: max(asked.start, past.size), end: asked.end }
    due = outstanding.filter(each => {
      weeks.start <= max(each.weeks.start, past.size) and each.weeks.end <= weeks.end
    })

    for person in 0..term.apprentices.size {
      if too_few_weeks(term, person, due, weeks) is some(reason) { return reason }
    }

    for workshop in 0..term.workshops.size {
      if too_few_places(term, workshop, due, weeks) is some(reason) { return reason }
    }
  }

  none
}

fn too_few_weeks(term: Term, person: Person, due: [Requirement], weeks: Weeks) -> Text? {
  var needed = List<Text>()
  for each in due {
    if each.person == person { needed.push_unique(term.workshops[each.workshop]) }
  }

  available = term.present[weeks.start..weeks.end].count(present => has(present, person))
  if needed.size <= available { return none }
  need = "{term.apprentices[person]} needs {needed.join(", ")} in {weeks.label()}"
  "{need}, but is there for {available.with_noun("week")}"
}

fn too_few_places(term: Term, workshop: Size, due: [Requirement], weeks: Weeks) -> Text? {
  var visitors: People = 0
  for each in due {
    if each.workshop == workshop { visitors |= only(each.person) }
  }

  each_week =
    term.bays.sum(bay => if bay.workshop == workshop { min(bay.size, max_people) } else { 0 })
  places = each_week * (weeks.end - weeks.start)
  if visitors.count_ones() <= places { return none }
  supply = "{term.workshops[workshop]} has {places.with_noun("place")} in {weeks.label()}"
  "{supply}, but is required for {visitors.count_ones().with_noun("apprentice")}"
}
