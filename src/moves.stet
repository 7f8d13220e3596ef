// How a plan differs from the posted timetable. It's all worked out afresh from the finished crews.
import ./people { Person, has, only }
import ./plan { Week }
import ./posted { Place, Posted }
import ./term { Term }

pub fn place_of(term: Term, bay: Size) -> Place {
  workshop = term.bays[bay].workshop
  Place { workshop, number: term.bays[..=bay].count(each => each.workshop == workshop) }
}

// Returns none if the person has no posted crew that week, or if the term no longer has it.
pub fn posted_bay(term: Term, posted: Posted, week: Size, person: Person) -> Size? {
  place = try posted.place(week, person)
  var number = 0
  for at, bay in term.bays {
    if bay.workshop != place.workshop { continue }
    number += 1
    if number == place.number { return at }
  }

  none
}

// Returns the posted weeks, with just those who are present and whose crews the term still has.
pub fn as_posted(term: Term, posted: Posted) -> List<Week> {
  var weeks = List<Week>()
  for week in posted.start..posted.end() {
    var crews = List.filled(term.bays.size, u64(0))
    for person in people.members(term.present[week]) {
      if posted_bay(term, posted, week, person) is some(bay) { crews[bay] |= only(person) }
    }

    weeks.push(plan.in_workshops(term.bays, crews))
  }

  weeks
}

// Returns none if the person is away.
pub fn bay_of(crews: Week, person: Person) -> Size? {
  crews.find_where(crew => has(crew.members, person))
}

pub fn count(term: Term, posted: Posted, weeks: [Week]) -> Int {
  var total = 0
  for person in 0..term.apprentices.size {
    for week in posted.start..posted.end() {
      if is_move(term, posted, weeks, week, person) { total += 1 }
    }
  }

  total
}

fn is_move(term: Term, posted: Posted, weeks: [Week], week: Size, person: Person) -> Bool {
  from = posted.place(week, person) else return false
  bay = bay_of(weeks[week], person) else return false
  place_of(term, bay) != from
}

// Returns the lines that end the summary.
pub fn write(term: Term, posted: Posted, weeks: [Week]) -> Text {
  var text = "  Moves: {count(term, posted, weeks)}\n"
  for person in 0..term.apprentices.size { text.add(write_person(term, posted, weeks, person)) }
  text
}

fn write_person(term: Term, posted: Posted, weeks: [Week], person: Person) -> Text {
  var text = ""
  for week in posted.start..posted.end() { text.add(write_line(term, posted, weeks, week, person)) }
  text
}

fn write_line(term: Term, posted: Posted, weeks: [Week], week: Size, person: Person) -> Text {
  bay = bay_of(weeks[week], person) else return ""
  to = place_of(term, bay)
  who = "    {term.apprentices[person]} in week {week + 1}: "
  from = posted.place(week, person) else return who + "added to " + label(term, to) + "\n"
  if from == to {
    ""
  } else {
    who + "from " + label(term, from) + " to " + label(term, to) + "\n"
  }
}

fn label(term: Term, place: Place) -> Text {
  name = term.workshops[place.workshop]
  has_several = term.bays.count(bay => bay.workshop == place.workshop) > 1
  if has_several or place.number != 1 { "{name}, crew {place.number}" } else { name }
}
