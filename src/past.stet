// The weeks that have already happened, read from a plan that was printed earlier. The coordinator
// may have edited them to say what really took place.
part proofs/past

import ./lines { FileError }
import ./old_lines { Line }
import ./plan { Crew, Week, has_nobody_twice }
import ./term { Term }

// `text` is the part of the file that the weeks came from, to be printed again just as it was.
pub data Past { text: Text = "", weeks: List<Week> = [] }

// Reads the first `count` weeks, and nothing after them.
pub fn read(term: Term, text: Str, count: Size) -> Past {
  require count <= term.week_count()
  claim if succeeds { result.weeks.size == count and text.starts_with(result.text) }
  claim if succeeds { result.is_read_from(term, text, count) }

  // Those who were present are each counted in one crew, and those who were away in none.
  claim if succeeds {
    every week, crews in result.weeks { plan.is_one_place_each(term.present[week], crews) }
  }

  file_lines = text.split_inclusive('\n')
  var weeks = List<Week>(), kept = 0
  while kept < file_lines.size {
    invariant weeks.size == headings_in(file_lines[..kept])
    invariant every at in 0..kept { not ends_past(file_lines, at, count) }
    invariant weeks_in(term, file_lines[..kept]) == some(weeks)
    invariant every crews in weeks { has_nobody_twice(crews) }

    line = Line.of(file_lines[kept])
    if line is :summary or (line is :heading(_) and weeks.size == count) { break }
    lines.check_is_one_line(file_lines[kept], kept + 1)
    add_line(term, edit weeks, line) catch mistake {
      fail FileError { line: kept + 1, message: mistake.message }
    }

    kept += 1
  }

  if weeks.size < count {
    fail FileError { line: none, message: "it has no week {weeks.size + 1}" }
  }

  check_labels(file_lines[..kept])
  for week, crews in weeks { check_attendance(term, week, crews) }
  proof first_lines_start_text(text, kept)
  Past { text: file_lines[..kept].join(""), weeks }
}

// The text is all of the file's lines up to the end of its past, and the weeks are just what those
// same lines say.
pub spec fn Past.is_read_from(self, term: Term, file: Str, count: Int) -> Bool {
  file_lines = file.split_inclusive('\n')
  any end in 0..=file_lines.size {
    ends_past(file_lines, end, count)
      and (every at in 0..end { not ends_past(file_lines, at, count) })
      and @text == file_lines[..end].join("")
      and weeks_in(term, file_lines[..end]) == some(@weeks)
  }
}

// The past runs up to the end of the file, its summary, or the heading that follows `count` others.
spec fn ends_past(file_lines: [Str], at: Int, count: Int) -> Bool {
  text = file_lines.get(at) else return true
  line = Line.of(text)
  line is :summary or (line is :heading(_) and headings_in(file_lines[..at]) == count)
}

spec fn headings_in(file_lines: [Str]) -> Int {
  file_lines.count(line => Line.of(line) is :heading(_))
}

// Each heading starts a week, and every other line that says anything is a crew of that week.
spec fn weeks_in(term: Term, file_lines: [Str]) -> [[Crew]]? {
  last = file_lines.last() else return some([])
  with_line(term, try weeks_in(term, file_lines[..file_lines.size - 1]), Line.of(last))
}

spec fn with_line(term: Term, weeks: [[Crew]], line: Line) -> [[Crew]]? {
  if line is :blank { return weeks }
  if line is :heading(_) { return weeks + [[]] }
  latest = try weeks.last()
  weeks.with_item_at(weeks.size - 1, latest + [try line.crew_in(term)])
}

fn add_line(term: Term, edit weeks: List<Week>, line: Line) {
  claim if succeeds { with_line(term, old weeks, line) == some(weeks) }
  claim if succeeds and (every crews in old weeks { has_nobody_twice(crews) }) {
    every crews in weeks { has_nobody_twice(crews) }
  }

  if line is :blank { return }
  if line is :heading(_) or weeks.is_empty() {
    line.check_starts_week(weeks.size)
    weeks.push([])
  } else {
    old_lines.add_crew(term, edit weeks[weeks.size - 1], line.as_crew().read(term))
  }
}

// If a crew may be on two lines, then nobody knows who met.
fn check_labels(file_lines: [Str]) {
  var line_of = Map<(Text, Text), Int>()
  for at, text in file_lines {
    line = Line.of(text)
    if line is :heading(_) { line_of.clear() }
    :crew(written) = line else continue
    key = written.past_key()
    if line_of.get(key) is some(first) {
      fail FileError { line: at + 1, message: old_lines.on_two_lines(first) }
    }

    line_of[key] = at + 1
  }
}

// If the two files disagree on who was there, then nobody knows who met, so neither is believed.
fn check_attendance(term: Term, week: Size, crews: Week) {
  claim if succeeds and has_nobody_twice(crews) {
    plan.is_one_place_each(term.present[week], crews)
  }

  placed = plan.attendance(crews)
  unexpected = placed & ~term.present[week]
  if unexpected != 0 {
    message = "week {week + 1} has a crew for {term.names(unexpected)}, whom the term file has away"
    fail FileError { line: none, message }
  }

  missing = term.present[week] & ~placed
  if missing != 0 {
    message =
      "week {week + 1} has no crew for {term.names(missing)}, whom the term file has present"
    fail FileError { line: none, message }
  }
}
