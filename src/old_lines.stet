// What each line of an old plan says. Every reader of one takes its lines from here, and the ways
// in which they differ are given at `Heading` and `CrewLine`.
import unicode
import ./lines { Mistake }
import ./plan { Crew, Week, has_nobody_twice }
import ./summary
import ./term { Term }

pub type Line =
  | blank    // or just a comment
  | summary  // the summary's own heading
  | heading(Heading)
  | crew(CrewLine)
  | other

// Any line that starts with "Week " is a heading, unless it has a colon, since a workshop may be
// called "Week 2". What a heading counts for depends on the rest of it:
//
// - Any kind ends the past once that has all of its weeks, and starts a week of the outline.
// - Only an exact one can start a past or posted week, so that a slip there is refused.
// - An exact or respelled one can be a second copy of its week. An unnumbered one can't, since a
//   summary's line may begin with an apprentice who's called "Week 2".
// - Any with a number that's beyond the term, however large, ends the posted weeks if it follows
//   the term's last.
pub type Heading =
  | exact(Size)      // Week 2
  | respelled(Size)  // Week 02
  | too_large        // Week 99999999999999999999
  | unnumbered       // Week 2 again

// These are the parts of "Welding, crew 2: Ada, Ben". `crew` is empty if there's no comma, and a
// crew with no number is the first. It needn't be in the term file, so a workshop can gain or lose
// crews in mid-term.
//
// - In a past week, `crew` only has to tell one crew from another. So it can be any words, and
//   "crew 2" is the same as "Crew2", but not as "crew 02".
// - In a posted week, it says where people were sent. So it has to be "crew" and a number from 1,
//   and all three of those are the same.
pub data CrewLine { workshop: Str, crew: Str, names: Str }

pub fn Line.of(text: Str) -> Line {
  claim (result is :blank) == content_of(text).is_empty()
  claim (result is :summary) == (content_of(text) == "Summary")

  content = content_of(text)
  if content.is_empty() { return :blank }
  if content == summary.heading { return :summary }
  if content.cut(':') is (label, some(names)) {
    (workshop, crew) = label.cut(',')
    return :crew(CrewLine { workshop, crew: crew else "", names })
  }

  number = content.strip_prefix("Week ") else return :other
  :heading(Heading.of(number))
}

fn content_of(text: Str) -> Str { lines.content(text.trim_prefix("\u{feff}")) }

fn Heading.of(number: Str) -> Heading {
  size = lines.read_size(number) catch _ { return :unnumbered }
  week = size else return :too_large
  if number == "{week}" { :exact(week) } else { :respelled(week) }
}

// Refuses any line but the exact heading of the week that follows so many others.
pub fn Line.check_starts_week(self, weeks_before: Size) {
  claim if succeeds { self is :heading(_) }

  if not (self is :heading(:exact(number)) and number == weeks_before + 1) {
    fail Mistake { message: "expected \"Week {weeks_before + 1}\"" }
  }
}

// Returns the number of the week that the line is the heading of, however it's spelled.
pub fn Line.week_number(self) -> Size? {
  if self is :heading(:exact(number) | :respelled(number)) { number } else { none }
}

pub fn Line.is_heading_beyond(self, term: Term) -> Bool {
  self is :heading(:too_large) or (@week_number() is some(number) and number > term.week_count())
}

// Refuses any line but a crew's.
pub fn Line.as_crew(self) -> CrewLine {
  :crew(written) = self else fail Mistake { message: `expected a line like "Welding: Ada, Ben"` }
  written
}

// Returns none if it isn't a crew's line, or if it has a slip.
pub fn Line.crew_in(self, term: Term) -> Crew? {
  @as_crew().read(term) catch _ { return none }
}

pub fn CrewLine.read(self, term: Term) -> Crew {
  workshop = lines.read_workshop(term, unicode.trim(@workshop))
  Crew { workshop, members: lines.read_people(term, @names) }
}

// Returns the workshop and the crew, as they're compared in a past week.
pub fn CrewLine.past_key(self) -> (Text, Text) {
  words = unicode.name_key(@crew).words().list().join("")
  (unicode.name_key(@workshop), if words.is_empty() { "crew1" } else { words })
}

pub fn CrewLine.posted_number(self) -> Size {
  written = unicode.trim(@crew)
  if written.is_empty() { return 1 }
  key = unicode.name_key(written)
  number = if key.strip_prefix("crew") is some(digits) { lines.read_number(digits) } else { 0 }
  if number == 0 {
    fail Mistake { message: "expected \"crew\" and a number from 1, but found \"{written}\"" }
  }

  number
}

// Adds a line's crew to its week, unless that would have someone in two crews.
pub fn add_crew(term: Term, edit crews: Week, crew: Crew) {
  claim if succeeds { crews == old crews + [crew] }
  claim if succeeds and has_nobody_twice(old crews) { has_nobody_twice(crews) }

  twice = crew.members & plan.attendance(crews)
  if twice != 0 {
    fail Mistake { message: "already in a crew this week: {term.names(twice)}" }
  }

  crews.push(crew)
}

// Two lines with the same label might be one crew or two, so both readers refuse them.
pub fn on_two_lines(first: Int) -> Text {
  "this crew is on line {first} too. Put it on one line, or give each crew its own number"
}
