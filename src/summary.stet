// The report that follows the weeks. Everything in it is counted afresh from the finished plan.
import ./meetings { Meetings }
import ./people { Person }
import ./plan { Week, times_together }
import ./term { Term }

pub const heading = "Summary"

pub fn write(term: Term, weeks: [Week]) -> Text {
  claim result == summary_text(term, weeks)

  meetings = plan.count_meetings(weeks)
  size = term.apprentices.size
  var pairs_met = 0, repeats = 0, repeat_lines = "", classmates = List<Int>()
  for person in 0..size {
    spec done = range_list(0, person)

    invariant pairs_met == done.sum(each => partners_among(weeks, each, each + 1, size))
    invariant repeats == done.sum(each => repeats_among(weeks, each, each + 1, size))
    invariant repeat_lines == done.flat_map(each => repeat_line(term, weeks, each))
    invariant classmates == done.map(each => partners_among(weeks, each, 0, size))

    share = share_of(term, meetings, person, proof_only(weeks))
    pairs_met += share.pairs_met
    repeats += share.repeats
    repeat_lines.add(share.line)
    classmates.push(share.classmates)
  }

  "{heading}\n"
    + "  Pairs who work together: {pairs_met} of {size * (size - 1) / 2}\n"
    + "  Classmates each works with: {range(classmates)} of {size - 1}\n"
    + "  Repeated pairings: {repeats}\n"
    + repeat_lines
    + missed(term, weeks)
}

// One person's part in the summary. A pair belongs to whichever of the two is first on the list.
data Share { classmates: Int, pairs_met: Int, repeats: Int, line: Text }

fn share_of(term: Term, meetings: Meetings, person: Person, weeks: ProofOnly<List<Week>>) -> Share {
  proved require every other: Person {
    meetings.times(person, other) == times_together(weeks, person, other)
  }

  claim result.classmates == partners_among(weeks, person, 0, term.apprentices.size)
  claim result.pairs_met == partners_among(weeks, person, person + 1, term.apprentices.size)
  claim result.repeats == repeats_among(weeks, person, person + 1, term.apprentices.size)
  claim result.line == repeat_line(term, weeks, person)

  var classmates = 0
  for other in 0..term.apprentices.size {
    if meetings.count(person, other) > 0 { classmates += 1 }
  }

  var pairs_met = 0, repeats = 0, repeated = List<Text>()
  for other in person + 1..term.apprentices.size {
    invariant pairs_met == partners_among(weeks, person, person + 1, other)
    invariant repeats == repeats_among(weeks, person, person + 1, other)
    invariant repeated == repeated_partners(term, weeks, person, other)

    count = meetings.count(person, other)
    if count > 0 { pairs_met += 1 }
    if count > 1 {
      repeats += count - 1
      repeated.push("{term.apprentices[other]} ({count} weeks)")
    }
  }

  line = if repeated.is_empty() {
    ""
  } else {
    "    {term.apprentices[person]} with {repeated.join(", ")}\n"
  }

  Share { classmates, pairs_met, repeats, line }
}

fn range(numbers: [Int]) -> Text {
  claim result == range_text(numbers)

  (some(low), some(high)) = (numbers.min(), numbers.max()) else panic("a term has an apprentice")
  if low == high { "{low}" } else { "{low} to {high}" }
}

// Only a station whose weeks had all passed before a replan can be missed.
fn missed(term: Term, weeks: [Week]) -> Text {
  claim result == missed_lines(term, weeks)

  var text = ""
  for requirement in term.requirements {
    if not plan.is_met(requirement, weeks) { text.add("  Missed: {term.describe(requirement)}\n") }
  }

  text
}

// What the summary has to say, worked out from the crews alone, with no masks of who has met.
pub spec fn summary_text(term: Term, weeks: [Week]) -> [u8] {
  size = term.apprentices.size
  class = range_list(0, size)
  pairs_met = class.sum(person => partners_among(weeks, person, person + 1, size))
  repeats = class.sum(person => repeats_among(weeks, person, person + 1, size))
  "Summary\n"
    + "  Pairs who work together: {pairs_met} of {size * (size - 1) / 2}\n"
    + "  Classmates each works with: "
    + range_text(class.map(person => partners_among(weeks, person, 0, size)))
    + " of {size - 1}\n"
    + "  Repeated pairings: {repeats}\n"
    + class.flat_map(person => repeat_line(term, weeks, person))
    + missed_lines(term, weeks)
}

spec fn partners_among(weeks: [Week], person: Int, first: Int, end: Int) -> Int {
  range_list(first, end).count(other => times_together(weeks, person, other) > 0)
}

// Every meeting after a pair's first is a repeat.
spec fn repeats_among(weeks: [Week], person: Int, first: Int, end: Int) -> Int {
  range_list(first, end).sum(other => max(times_together(weeks, person, other) - 1, 0))
}

spec fn repeat_line(term: Term, weeks: [Week], person: Int) -> [u8] {
  partners = repeated_partners(term, weeks, person, term.apprentices.size)
  if partners.size == 0 { return "" }
  "    " + term.name_of(person) + " with " + partners.join(", ") + "\n"
}

spec fn repeated_partners(term: Term, weeks: [Week], person: Int, end: Int) -> [[u8]] {
  range_list(person + 1, end)
    .filter(other => times_together(weeks, person, other) > 1)
    .map(other => term.name_of(other) + " ({times_together(weeks, person, other)} weeks)")
}

spec fn range_text(numbers: [Int]) -> [u8] {
  low = numbers.first_where(number => every other in numbers { number <= other }) else 0
  high = numbers.first_where(number => every other in numbers { number >= other }) else 0
  if low == high { "{low}" } else { "{low} to {high}" }
}

spec fn missed_lines(term: Term, weeks: [Week]) -> [u8] {
  term.requirements.flat_map(each => {
    if plan.is_done(each, weeks) { "" } else { "  Missed: " + term.description(each) + "\n" }
  })
}
