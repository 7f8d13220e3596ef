// Helpers for tests that try every plan of a small term.
import ./people
import ./plan { Crew, Week }
import ./term { Term }

// A better plan has a higher rank.
pub fn rank(weeks: [Week], size: Size) -> (Int, Int) {
  crews = weeks.flat_map(week => week.map(crew => crew.members))
  var met = -4 * crews.count(crew => crew.count_ones() == 1), repeats = 0
  for a in 0..size {
    for b in 0..a {
      both = people.only(a) | people.only(b)
      meetings = crews.count(crew => crew & both == both)
      met += Int(meetings > 0)
      repeats += meetings * (meetings - 1) / 2
    }
  }

  (met, -repeats)
}

// Returns each way to put that week's people in the bays that are open, without overfilling any.
pub fn every_week(term: Term, number: Size) -> List<Week> {
  var weeks = [term.bays.map(bay => Crew { workshop: bay.workshop, members: 0 })] + List<Week>()
  for person in people.members(term.present[number]) {
    var longer = List<Week>()
    for week in weeks {
      for at, bay in term.bays {
        if week[at].members.count_ones() == bay.size { continue }
        if term.is_closed(bay.workshop, number) { continue }
        var changed = copy week
        changed[at].members |= people.only(person)
        longer.push(changed)
      }
    }

    weeks = longer
  }

  weeks
}
