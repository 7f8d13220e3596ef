// Sends people back to their posted crews, so that no move is needless however the search went.
import ./moves
import ./people { Person, max_people, only }
import ./plan { Crew, Week }
import ./posted { Posted }
import ./term { Term }

// One person's going back can make way for another's, so this goes round until nobody can.
pub fn send_all(term: Term, posted: Posted, take proposed: List<Week>) -> List<Week> {
  claim has_no_needless_move(term, posted, result)
  claim if has_no_move(term, posted, old proposed) { result == old proposed }

  var weeks = proposed
  loop {
    var has_changed = false
    for week in posted.start..posted.end() {
      invariant has_changed or every done in posted.start..week {
        every person in 0..term.apprentices.size {
          not could_go_back(term, posted, weeks, done, person)
        }
      }

      if send_in_week(term, posted, edit weeks, week) { has_changed = true }
    }

    if not has_changed { return weeks }
  }
}

// Returns true if anyone went back.
fn send_in_week(term: Term, posted: Posted, edit weeks: List<Week>, week: Size) -> Bool {
  require posted.start <= week
  claim result or weeks == old weeks
  claim result or every person in 0..term.apprentices.size {
    not could_go_back(term, posted, weeks, week, person)
  }

  claim if has_no_move(term, posted, old weeks) { not result }

  var has_changed = false
  for person in 0..term.apprentices.size {
    if send(term, posted, edit weeks, week, person) { has_changed = true }
  }

  has_changed
}

// Returns false, and changes nothing, if the person wasn't moved or their going would break a rule.
fn send(term: Term, posted: Posted, edit weeks: List<Week>, week: Size, person: Person) -> Bool {
  require posted.start <= week
  claim result or (weeks == old weeks and not could_go_back(term, posted, weeks, week, person))
  claim if result { moves.is_moved(term, posted, old weeks, week, person) }

  from = moves.bay_of(weeks[week], person) else return false
  to = moves.posted_bay(term, posted, week, person) else return false
  if from == to { return false }
  if term.is_closed(term.bays[to].workshop, week) { return false }
  crews = moved_to(weeks[week], person, to)
  if not (plan.fits_workshops(term, crews) and plan.keeps_pairs_apart(term, crews)) { return false }

  before = replace(edit weeks[week], crews)
  if has_stations(term, posted.start, weeks, person) { return true }
  weeks[week] = before
  false
}

fn moved_to(crews: Week, person: Person, to: Size) -> Week {
  claim result == with_person_in(crews, person, to)

  List.filled_by(crews.size, bay => Crew {
    workshop: crews[bay].workshop,
    members: if bay == to {
      crews[bay].members | only(person)
    } else {
      crews[bay].members & ~only(person)
    },
  })
}

fn has_stations(term: Term, first_week: Size, weeks: [Week], person: Person) -> Bool {
  claim result or any each in term.requirements {
    each.weeks.end > first_week and not plan.is_done(each, weeks)
  }

  term.requirements.all(each => {
    each.person != person or each.weeks.end <= first_week or plan.is_met(each, weeks)
  })
}

pub spec fn has_no_needless_move(term: Term, posted: Posted, weeks: [Week]) -> Bool {
  every week in posted.start..posted.start + posted.weeks.size {
    every person in 0..term.apprentices.size {
      not could_go_back(term, posted, weeks, week, person)
    }
  }
}

pub spec fn has_no_move(term: Term, posted: Posted, weeks: [Week]) -> Bool {
  every week: Int, person: Person { not moves.is_moved(term, posted, weeks, week, person) }
}

// The person was moved, and the plan would keep every rule with just them back in their posted
// crew.
spec fn could_go_back(term: Term, posted: Posted, weeks: [Week], week: Int, person: Int) -> Bool {
  opaque

  0 <= person < max_people
    and posted.start <= week < weeks.size
    and moves.is_moved(term, posted, weeks, week, person)
    and any bay in 0..term.bays.size {
      moves.is_posted_in(term, posted, week, person, bay)
        and plan.keeps_rules(
          term,
          weeks[..posted.start],
          weeks.with_item_at(week, with_person_in(weeks[week], person, bay)),
        )
    }
}

spec fn with_person_in(crews: [Crew], person: Person, to: Int) -> [Crew] {
  List.filled_by(crews.size, bay => Crew {
    workshop: crews[bay].workshop,
    members: if bay == to {
      crews[bay].members | only(person)
    } else {
      crews[bay].members & ~only(person)
    },
  })
}
