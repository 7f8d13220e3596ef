// Sends people back to their posted crews, so that no move is needless however the search went.
import ./moves
import ./people { Person, only }
import ./plan { Week }
import ./posted { Posted }
import ./term { Term }

// One person's going back can make way for another's, so this goes round until nobody can.
pub fn send_all(term: Term, posted: Posted, take proposed: List<Week>) -> List<Week> {
  var weeks = proposed
  loop {
    var has_changed = false
    for week in posted.start..posted.end() {
      if send_in_week(term, posted, edit weeks, week) { has_changed = true }
    }

    if not has_changed { return weeks }
  }
}

// Returns true if anyone went back.
fn send_in_week(term: Term, posted: Posted, edit weeks: List<Week>, week: Size) -> Bool {
  var has_changed = false
  for person in 0..term.apprentices.size {
    if send(term, posted, edit weeks, week, person) { has_changed = true }
  }

  has_changed
}

// Returns false, and changes nothing, if the person wasn't moved or their going would break a rule.
fn send(term: Term, posted: Posted, edit weeks: List<Week>, week: Size, person: Person) -> Bool {
  from = moves.bay_of(weeks[week], person) else return false
  to = moves.posted_bay(term, posted, week, person) else return false
  if from == to { return false }
  var crews = copy weeks[week]
  crews[from].members &= ~only(person)
  crews[to].members |= only(person)
  if not (plan.fits_workshops(term, crews) and plan.keeps_pairs_apart(term, crews)) { return false }

  before = replace(edit weeks[week], crews)
  if has_stations(term, posted.start, weeks, person) { return true }
  weeks[week] = before
  false
}

fn has_stations(term: Term, first_week: Size, weeks: [Week], person: Person) -> Bool {
  term.requirements.all(each => {
    each.person != person or each.weeks.end <= first_week or plan.is_met(each, weeks)
  })
}
