// The weeks that have already happened, read from a plan that was printed earlier. The coordinator
// may have edited them to say what really took place.
import unicode
import ./lines { FileError, Mistake }
import ./people { People }
import ./plan { Crew, Week }
import ./summary
import ./term { Term }

// `text` is the part of the file that the weeks came from, to be printed again just as it was.
pub data Past { text: Text = "", weeks: List<Week> = [] }

// Reads the first `count` weeks, and nothing after them.
pub fn read(term: Term, text: Str, count: Size) -> Past {
  require count <= term.week_count()
  claim if succeeds { result.weeks.size == count and text.starts_with(result.text) }

  var weeks = List<Week>(), line_number = 0, used = 0
  for line in text.split('\n') {
    line_number += 1
    content = lines.content(line.trim_prefix("\u{feff}"))
    if content == summary.heading or (is_week_heading(content) and weeks.size == count) { break }
    add_line(term, edit weeks, content) catch mistake {
      fail FileError { line: line_number, message: mistake.message }
    }

    used += line.size + 1
  }

  if weeks.size < count {
    fail FileError { line: none, message: "it has no week {weeks.size + 1}" }
  }

  for week, crews in weeks { check_attendance(term, week, crews) }
  Past { text: text.first_bytes(used), weeks }
}

// A crew's line has a colon, even if its workshop is called "Week 2".
fn is_week_heading(content: Str) -> Bool { content.starts_with("Week ") and not content.has(':') }

fn add_line(term: Term, edit weeks: List<Week>, content: Str) {
  if content.is_empty() { return }
  next_heading = "Week {weeks.size + 1}"
  if content == next_heading {
    weeks.push([])
  } else if is_week_heading(content) or weeks.is_empty() {
    fail Mistake { message: "expected \"{next_heading}\"" }
  } else {
    add_crew(term, edit weeks[weeks.size - 1], content)
  }
}

// A crew's number is only there for the reader, so a workshop can gain or lose crews in mid-term.
fn add_crew(term: Term, edit crews: Week, content: Str) {
  (label, some(names)) = content.cut(':')
    else fail Mistake { message: `expected a line like "Welding: Ada, Ben"` }

  workshop = lines.read_workshop(term, unicode.trim(label.cut(',').0))
  members = lines.read_people(term, names)
  twice = members & attendance(crews)
  if twice != 0 {
    fail Mistake { message: "already in a crew this week: {term.names(twice)}" }
  }

  crews.push(Crew { workshop, members })
}

// If the two files disagree on who was there, then nobody knows who met, so neither is believed.
fn check_attendance(term: Term, week: Size, crews: Week) {
  placed = attendance(crews)
  unexpected = placed & ~term.present[week]
  if unexpected != 0 {
    message = "week {week + 1} has a crew for {term.names(unexpected)}, whom the term file has away"
    fail FileError { line: none, message }
  }

  missing = term.present[week] & ~placed
  if missing != 0 {
    message =
      "week {week + 1} has no crew for {term.names(missing)}, whom the term file has present"
    fail FileError { line: none, message }
  }
}

fn attendance(crews: Week) -> People {
  var placed: People = 0
  for crew in crews { placed |= crew.members }
  placed
}
