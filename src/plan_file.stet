// A plan as it's printed.
import ./moves
import ./past { Past }
import ./places
import ./plan { Crew, Week }
import ./posted { Posted }
import ./summary
import ./term { Term }

// Returns the past as it was written, then the new weeks, and then the summary. That ends with the
// moves, if there's a posted timetable to count them from.
pub fn write(term: Term, past: Past, weeks: [Week], posted: Posted? = none) -> Text {
  proved require plan.is_valid(term, past.weeks, weeks)
  claim result.starts_with(past.text)
  claim result
    == past.text
      + (if past.text.is_empty() or past.text.ends_with("\n") { "" } else { "\n" })
      + range_list(past.weeks.size, weeks.size).flat_map(week => week_text(term, weeks, week))
      + ending_text(term, weeks, posted)

  var rest = if past.text.is_empty() or past.text.ends_with("\n") { "" } else { "\n" }
  for week in past.weeks.size..weeks.size { rest.add(write_week(term, week, weeks)) }
  past.text + rest + write_ending(term, weeks, posted)
}

fn write_ending(term: Term, weeks: [Week], posted: Posted?) -> Text {
  claim result == ending_text(term, weeks, posted)

  timetable = posted else return summary.write(term, weeks)
  summary.write(term, weeks) + moves.write(term, timetable, weeks)
}

// Empty crews are left out.
fn write_week(term: Term, week: Size, weeks: [Week]) -> Text {
  claim result == week_text(term, weeks, week)

  var text = "Week {week + 1}\n"
  for bay, crew in weeks[week] {
    if crew.members != 0 {
      text.add("  {bay_label(term, bay)}: {term.names(crew.members)}\n")
    }
  }

  text.add(write_closed(term, week))
  away = term.everyone() & ~term.present[week]
  if away != 0 { text.add("  # Away: {term.names(away)}\n") }
  text + "\n"
}

fn write_closed(term: Term, week: Size) -> Text {
  claim result == closed_line(term, week)

  closed = term.closed_names(week)
  if closed.is_empty() { "" } else { "  # Closed: {closed.join(", ")}\n" }
}

fn bay_label(term: Term, bay: Size) -> Text {
  claim result == label_text(term, bay)

  places.of_bay(term, bay).label(term)
}

spec fn ending_text(term: Term, weeks: [Week], posted: Posted?) -> [u8] {
  opaque

  summary.summary_text(term, weeks)
    + (if posted is some(timetable) { moves.moves_text(term, timetable, weeks) } else { "" })
}

// A week is its heading, a line for each crew that has anyone, the workshops that are closed, those
// who are away and a blank line.
spec fn week_text(term: Term, weeks: [Week], week: Int) -> [u8] {
  opaque

  crews = weeks.get(week) else []
  away = term.everyone() & ~(term.present.get(week) else 0)
  "Week {week + 1}\n"
    + range_list(0, crews.size).flat_map(bay => crew_line(term, crews, bay))
    + closed_line(term, week)
    + (if away == 0 { "" } else { "  # Away: " + term.listing(away) + "\n" })
    + "\n"
}

spec fn crew_line(term: Term, crews: [Crew], bay: Int) -> [u8] {
  crew = crews.get(bay) else return ""
  if crew.members == 0 { return "" }
  "  " + label_text(term, bay) + ": " + term.listing(crew.members) + "\n"
}

spec fn closed_line(term: Term, week: Int) -> [u8] {
  closed = term.closed_in(week)
  if closed.is_empty() { "" } else { "  # Closed: " + closed.join(", ") + "\n" }
}

// A workshop's crews are numbered from 1, if it has room for several.
spec fn label_text(term: Term, at: Int) -> [u8] {
  bay = term.bays.get(at) else return ""
  name = term.workshops.get(bay.workshop) else ""
  before = term.bays[..at].count(other => other.workshop == bay.workshop)
  after = term.bays[at + 1..].count(other => other.workshop == bay.workshop)
  if before + after == 0 { name } else { name + ", crew {before + 1}" }
}
