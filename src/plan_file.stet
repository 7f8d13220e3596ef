// A plan as it's printed.
import ./plan { Week }
import ./term { Term }

// Writes a newly planned week. Empty crews are left out.
pub fn write_week(term: Term, week: Size, crews: Week) -> Text {
  var text = "Week {week + 1}\n"
  for bay, crew in crews {
    if crew.members != 0 {
      text.add("  {bay_label(term, bay)}: {term.names(crew.members)}\n")
    }
  }

  away = term.everyone() & ~term.present[week]
  if away != 0 { text.add("  # Away: {term.names(away)}\n") }
  text + "\n"
}

fn bay_label(term: Term, bay: Size) -> Text {
  workshop = term.bays[bay].workshop
  name = term.workshops[workshop]
  if term.bays.count(each => each.workshop == workshop) == 1 { return name }
  "{name}, crew {term.bays[..=bay].count(each => each.workshop == workshop)}"
}
