// The weeks of an old plan that follow its past. People are planning around them, though they may
// break today's rules, and needn't agree with the term file on who is away.
import unicode
import ./copies
import ./lines { FileError, Mistake }
import ./past { Past }
import ./people { Person, max_people }
import ./plan { Week }
import ./summary
import ./term { Term }

// A crew as the timetable names it, counting from 1 in each workshop. The term may no longer have
// it.
pub data Place { workshop: Size, number: Size }

// Each of `weeks` has everyone's place, if they have one. The first of them is week `start`.
pub data Posted { start: Size, weeks: List<[Place?; max_people]> = [] }

pub fn Posted.end(self) -> Size { @start + @weeks.size }

pub fn Posted.place(self, week: Size, person: Person) -> Place? {
  claim result == @place_at(week, person)

  places = try @weeks.get(week - @start)
  places[person]
}

pub spec fn Posted.place_at(self, week: Int, person: Int) -> Place? {
  places = try @weeks.get(week - @start)
  try places.get(person)
}

// `crews` and `line_of` are for the latest week.
type Reader { posted: Posted, crews: Week = [], line_of: Map<Place, Int> = Map() }

// Reads the weeks from the end of the past, up to the summary or the end of the term.
pub fn read(term: Term, text: Str, so_far: Past) -> Posted {
  var reader = Reader { posted: Posted { start: so_far.weeks.size } }
  file_lines = text.split_inclusive('\n')
  for at in so_far.text.split_inclusive('\n').size..file_lines.size {
    content = past.content_of(file_lines[at])
    is_term_over = reader.posted.end() == term.week_count()
    if content == summary.heading or (is_term_over and is_later_heading(term, content)) { break }
    lines.check_is_one_line(file_lines[at], at + 1)
    reader.add_line(term, content, at + 1) catch mistake {
      fail FileError { line: at + 1, message: mistake.message }
    }
  }

  reader.posted
}

// Returns the number of the last week that's past or posted. It goes by the headings alone, so that
// a second copy of a week can be reported before any slip in the first.
pub fn last_week(term: Term, text: Str) -> Size {
  var last: Size = 0
  for line in text.split_inclusive('\n') {
    content = past.content_of(line)
    if content == summary.heading or is_later_heading(term, content) { break }
    if copies.week_on(line) is some(week) { last = max(last, week) }
  }

  last
}

fn is_later_heading(term: Term, content: Str) -> Bool {
  number = content.strip_prefix("Week ") else return false
  week = lines.read_size(number) catch _ { return false }
  week is not some(known) or known > term.week_count()
}

fn Reader.add_line(edit self, term: Term, content: Str, line: Int) {
  if content.is_empty() { return }
  if past.is_week_heading(content) or @posted.weeks.is_empty() {
    past.check_heading(content, @posted.end())
    @posted.weeks.push([none; max_people])
    (@crews, @line_of) = ([], Map())
    return
  }

  crew = past.read_crew(term, content)
  place = Place { workshop: crew.workshop, number: read_number(content.cut(':').0) }
  past.add_crew(term, edit @crews, crew)
  if @line_of.get(place) is some(first) { fail Mistake { message: past.on_two_lines(first) } }
  @line_of[place] = line
  edit places = @posted.weeks[@posted.weeks.size - 1]
  for person in people.members(crew.members) { places[person] = place }
}

// A crew with no number is the first.
fn read_number(label: Str) -> Size {
  written = unicode.trim(label.cut(',').1 else "")
  if written.is_empty() { return 1 }
  key = unicode.name_key(written)
  number = if key.strip_prefix("crew") is some(digits) { lines.read_number(digits) } else { 0 }
  if number == 0 {
    fail Mistake { message: "expected \"crew\" and a number from 1, but found \"{written}\"" }
  }

  number
}
