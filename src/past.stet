// The weeks that have already happened, read from a plan that was printed earlier. The coordinator
// may have edited them to say what really took place.
part proofs/past

import unicode
import ./lines { FileError, Mistake }
import ./people { People, Person }
import ./plan { Crew, Week, has_nobody_twice }
import ./summary
import ./term { Term }

// `text` is the part of the file that the weeks came from, to be printed again just as it was.
pub data Past { text: Text = "", weeks: List<Week> = [] }

// Reads the first `count` weeks, and nothing after them.
pub fn read(term: Term, text: Str, count: Size) -> Past {
  require count <= term.week_count()
  claim if succeeds { result.weeks.size == count and text.starts_with(result.text) }
  claim if succeeds { result.is_read_from(term, text, count) }

  // Those who were present are each counted in one crew, and those who were away in none.
  claim if succeeds {
    every week, crews in result.weeks { plan.is_one_place_each(term.present[week], crews) }
  }

  file_lines = text.split_inclusive('\n')
  var weeks = List<Week>(), kept = 0
  while kept < file_lines.size {
    invariant weeks.size == headings_in(file_lines[..kept])
    invariant every at in 0..kept { not ends_past(file_lines, at, count) }
    invariant weeks_in(term, file_lines[..kept]) == some(weeks)
    invariant every crews in weeks { has_nobody_twice(crews) }

    content = content_of(file_lines[kept])
    if content == summary.heading or (is_week_heading(content) and weeks.size == count) { break }
    lines.check_is_one_line(file_lines[kept], kept + 1)
    add_line(term, edit weeks, content) catch mistake {
      fail FileError { line: kept + 1, message: mistake.message }
    }

    kept += 1
  }

  if weeks.size < count {
    fail FileError { line: none, message: "it has no week {weeks.size + 1}" }
  }

  check_labels(file_lines[..kept])
  for week, crews in weeks { check_attendance(term, week, crews) }
  proof first_lines_start_text(text, kept)
  Past { text: file_lines[..kept].join(""), weeks }
}

// Returns every week of the old plan, as a place for a search to start from. Lines that make no
// sense are passed over, since those after the past needn't be right.
pub fn read_outline(term: Term, text: Str) -> List<Week> {
  var weeks = List<Week>()
  for line in text.lines() {
    content = content_of(line)
    if is_week_heading(content) {
      weeks.push([])
    } else if not weeks.is_empty() and crew_on(term, content) is some(crew) {
      weeks[weeks.size - 1].push(crew)
    }
  }

  weeks
}

// The text is all of the file's lines up to the end of its past, and the weeks are just what those
// same lines say.
pub spec fn Past.is_read_from(self, term: Term, file: Str, count: Int) -> Bool {
  file_lines = file.split_inclusive('\n')
  any end in 0..=file_lines.size {
    ends_past(file_lines, end, count)
      and (every at in 0..end { not ends_past(file_lines, at, count) })
      and @text == file_lines[..end].join("")
      and weeks_in(term, file_lines[..end]) == some(@weeks)
  }
}

// The past runs up to the end of the file, its summary, or the heading that follows `count` others.
spec fn ends_past(file_lines: [Str], at: Int, count: Int) -> Bool {
  line = file_lines.get(at) else return true
  content = content_of(line)
  content == "Summary" or (is_week_heading(content) and headings_in(file_lines[..at]) == count)
}

spec fn headings_in(file_lines: [Str]) -> Int {
  file_lines.count(line => is_week_heading(content_of(line)))
}

// Each heading starts a week, and every other line that says anything is a crew of that week.
spec fn weeks_in(term: Term, file_lines: [Str]) -> [[Crew]]? {
  last = file_lines.last() else return some([])
  with_line(term, try weeks_in(term, file_lines[..file_lines.size - 1]), content_of(last))
}

spec fn with_line(term: Term, weeks: [[Crew]], content: Str) -> [[Crew]]? {
  if content.is_empty() { return weeks }
  if is_week_heading(content) { return weeks + [[]] }
  latest = try weeks.last()
  weeks.with_item_at(weeks.size - 1, latest + [try crew_on(term, content)])
}

fn crew_on(term: Term, content: Str) -> Crew? {
  read_crew(term, content) catch _ { return none }
}

pub fn content_of(line: Str) -> Str { lines.content(line.trim_prefix("\u{feff}")) }

// A crew's line has a colon, even if its workshop is called "Week 2".
pub fn is_week_heading(content: Str) -> Bool {
  content.starts_with("Week ") and not content.has(':')
}

fn add_line(term: Term, edit weeks: List<Week>, content: Str) {
  claim if succeeds { with_line(term, old weeks, content) == some(weeks) }
  claim if succeeds and (every crews in old weeks { has_nobody_twice(crews) }) {
    every crews in weeks { has_nobody_twice(crews) }
  }

  if content.is_empty() { return }
  if is_week_heading(content) or weeks.is_empty() {
    check_heading(content, weeks.size)
    weeks.push([])
  } else {
    add_crew(term, edit weeks[weeks.size - 1], read_crew(term, content))
  }
}

pub fn check_heading(content: Str, week: Size) {
  heading = "Week {week + 1}"
  if content != heading { fail Mistake { message: "expected \"{heading}\"" } }
}

// A crew's number needn't be in the term file, so a workshop can gain or lose crews in mid-term.
pub fn read_crew(term: Term, content: Str) -> Crew {
  (label, some(names)) = content.cut(':')
    else fail Mistake { message: `expected a line like "Welding: Ada, Ben"` }

  workshop = lines.read_workshop(term, unicode.trim(label.cut(',').0))
  Crew { workshop, members: lines.read_people(term, names) }
}

pub fn add_crew(term: Term, edit crews: Week, crew: Crew) {
  claim if succeeds { crews == old crews + [crew] }
  claim if succeeds and has_nobody_twice(old crews) { has_nobody_twice(crews) }

  twice = crew.members & attendance(crews)
  if twice != 0 {
    fail Mistake { message: "already in a crew this week: {term.names(twice)}" }
  }

  crews.push(crew)
}

// Two lines with the same label might be one crew or two, so nobody knows who met.
fn check_labels(file_lines: [Str]) {
  var line_of = Map<(Text, Text), Int>()
  for at, line in file_lines {
    content = content_of(line)
    if is_week_heading(content) { line_of.clear() }
    (label, some(_)) = content.cut(':') else continue
    key = label_key(label)
    if line_of.get(key) is some(first) {
      fail FileError { line: at + 1, message: on_two_lines(first) }
    }

    line_of[key] = at + 1
  }
}

pub fn on_two_lines(first: Int) -> Text {
  "this crew is on line {first} too. Put it on one line, or give each crew its own number"
}

// Returns the workshop and the crew, as they're compared. A crew with no number is the first.
fn label_key(label: Str) -> (Text, Text) {
  (workshop, crew) = label.cut(',')
  number = unicode.name_key(crew else "").words().list().join("")
  (unicode.name_key(workshop), if number.is_empty() { "crew1" } else { number })
}

// If the two files disagree on who was there, then nobody knows who met, so neither is believed.
fn check_attendance(term: Term, week: Size, crews: Week) {
  claim if succeeds and has_nobody_twice(crews) {
    plan.is_one_place_each(term.present[week], crews)
  }

  placed = attendance(crews)
  unexpected = placed & ~term.present[week]
  if unexpected != 0 {
    message = "week {week + 1} has a crew for {term.names(unexpected)}, whom the term file has away"
    fail FileError { line: none, message }
  }

  missing = term.present[week] & ~placed
  if missing != 0 {
    message =
      "week {week + 1} has no crew for {term.names(missing)}, whom the term file has present"
    fail FileError { line: none, message }
  }
}

fn attendance(crews: Week) -> People {
  claim every person: Person {
    has_bit(result, person) == (plan.crews_with(crews, person) > 0)
  }

  var placed: People = 0
  for crew in crews { placed |= crew.members }
  placed
}
