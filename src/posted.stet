// The weeks of an old plan that follow its past. People are planning around them, though they may
// break today's rules, and needn't agree with the term file on who is away.
import ./lines { FileError, Mistake }
import ./old_lines { Line }
import ./past { Past }
import ./people { Person, max_people }
import ./places { Place }
import ./plan { Week }
import ./term { Term }

// Each of `weeks` has everyone's place, if they have one. The first of them is week `start`.
pub data Posted { start: Size, weeks: List<[Place?; max_people]> = [] }

pub fn Posted.end(self) -> Size { @start + @weeks.size }

pub fn Posted.place(self, week: Size, person: Person) -> Place? {
  claim result == @place_at(week, person)

  places = try @weeks.get(week - @start)
  places[person]
}

pub spec fn Posted.place_at(self, week: Int, person: Int) -> Place? {
  places = try @weeks.get(week - @start)
  try places.get(person)
}

// `crews` and `line_of` are for the latest week.
type Reader { posted: Posted, crews: Week = [], line_of: Map<Place, Int> = Map() }

// Reads the weeks from the end of the past, up to the summary or the end of the term.
pub fn read(term: Term, text: Str, so_far: Past) -> Posted {
  var reader = Reader { posted: Posted { start: so_far.weeks.size } }
  file_lines = text.split_inclusive('\n')
  for at in so_far.text.split_inclusive('\n').size..file_lines.size {
    line = Line.of(file_lines[at])
    is_term_over = reader.posted.end() == term.week_count()
    if line is :summary or (is_term_over and line.is_heading_beyond(term)) { break }
    lines.check_is_one_line(file_lines[at], at + 1)
    reader.add_line(term, line, at + 1) catch mistake {
      fail FileError { line: at + 1, message: mistake.message }
    }
  }

  reader.posted
}

// Returns the number of the last week that's past or posted. It goes by the headings alone, so that
// a second copy of a week can be reported before any slip in the first.
pub fn last_week(term: Term, text: Str) -> Size {
  var last: Size = 0
  for written in text.split_inclusive('\n') {
    line = Line.of(written)
    if line is :summary or line.is_heading_beyond(term) { break }
    if line.week_number() is some(week) { last = max(last, week) }
  }

  last
}

fn Reader.add_line(edit self, term: Term, line: Line, line_number: Int) {
  if line is :blank { return }
  if line is :heading(_) or @posted.weeks.is_empty() {
    line.check_starts_week(@posted.end())
    @posted.weeks.push([none; max_people])
    (@crews, @line_of) = ([], Map())
    return
  }

  written = line.as_crew()
  crew = written.read(term)
  place = Place { workshop: crew.workshop, number: written.posted_number() }
  old_lines.add_crew(term, edit @crews, crew)
  if @line_of.get(place) is some(first) { fail Mistake { message: old_lines.on_two_lines(first) } }
  @line_of[place] = line_number
  edit places = @posted.weeks[@posted.weeks.size - 1]
  for person in people.members(crew.members) { places[person] = place }
}
