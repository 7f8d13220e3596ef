// A plan as it's printed.
import ./past { Past }
import ./plan { Week }
import ./summary
import ./term { Term }

// Returns the past as it was written, then the new weeks, and then the summary.
pub fn write(term: Term, past: Past, weeks: [Week]) -> Text {
  proved require plan.is_valid(term, past.weeks, weeks)
  claim result.starts_with(past.text)

  var rest = if past.text.is_empty() or past.text.ends_with("\n") { "" } else { "\n" }
  for week in past.weeks.size..weeks.size { rest.add(write_week(term, week, weeks[week])) }
  past.text + rest + summary.write(term, weeks)
}

// Empty crews are left out.
fn write_week(term: Term, week: Size, crews: Week) -> Text {
  var text = "Week {week + 1}\n"
  for bay, crew in crews {
    if crew.members != 0 {
      text.add("  {bay_label(term, bay)}: {term.names(crew.members)}\n")
    }
  }

  away = term.everyone() & ~term.present[week]
  if away != 0 { text.add("  # Away: {term.names(away)}\n") }
  text + "\n"
}

fn bay_label(term: Term, bay: Size) -> Text {
  workshop = term.bays[bay].workshop
  name = term.workshops[workshop]
  if term.bays.count(each => each.workshop == workshop) == 1 { return name }
  "{name}, crew {term.bays[..=bay].count(each => each.workshop == workshop)}"
}
