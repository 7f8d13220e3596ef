// How a crew is numbered and labelled wherever it's printed.
import ./term { Term }

// A crew as a timetable names it, counting from 1 in each workshop. The term may no longer have it.
pub data Place { workshop: Size, number: Size }

pub fn of_bay(term: Term, bay: Size) -> Place {
  claim is_at(term, bay, result)

  workshop = term.bays[bay].workshop
  Place { workshop, number: term.bays[..=bay].count(each => each.workshop == workshop) }
}

pub fn Place.label(self, term: Term) -> Text {
  claim result == label_text(term, @workshop, @number)

  name = term.workshops[@workshop]
  has_several = term.bays.count(bay => bay.workshop == @workshop) > 1
  if has_several or @number != 1 { "{name}, crew {@number}" } else { name }
}

pub spec fn is_at(term: Term, at: Int, place: Place) -> Bool {
  term.bays.get(at) is some(bay)
    and bay.workshop == place.workshop
    and crew_number(term, at) == place.number
}

pub spec fn crew_number(term: Term, at: Int) -> Int {
  bay = term.bays.get(at) else return 0
  1 + term.bays[..at].count(other => other.workshop == bay.workshop)
}

// A crew's number is left out only if it's 1, and its workshop doesn't have several.
pub spec fn label_text(term: Term, workshop: Int, number: Int) -> [u8] {
  name = term.workshops.get(workshop) else ""
  crew_count = term.bays.count(bay => bay.workshop == workshop)
  if number == 1 and crew_count <= 1 { name } else { name + ", crew {number}" }
}
