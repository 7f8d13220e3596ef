// The report that follows the weeks. Everything in it is counted afresh from the finished plan.
import ./plan { Week }
import ./term { Term }

pub const heading = "Summary"

pub fn write(term: Term, weeks: [Week]) -> Text {
  meetings = plan.count_meetings(weeks)
  size = term.apprentices.size
  var pairs_met = 0, repeats = 0, repeat_lines = ""
  for person in 0..size {
    var repeated = List<Text>()
    for other in person + 1..size {
      count = meetings.count(person, other)
      if count > 0 { pairs_met += 1 }
      if count > 1 {
        repeats += count - 1
        repeated.push("{term.apprentices[other]} ({count} weeks)")
      }
    }

    if not repeated.is_empty() {
      repeat_lines.add("    {term.apprentices[person]} with {repeated.join(", ")}\n")
    }
  }

  classmates = List.filled_by(size, person => meetings.met_by(person).count_ones())
  var text = "{heading}\n"
  text.add("  Pairs who work together: {pairs_met} of {size * (size - 1) / 2}\n")
  text.add("  Classmates each works with: {range(classmates)} of {size - 1}\n")
  text.add("  Repeated pairings: {repeats}\n{repeat_lines}")

  // Only a station whose weeks had all passed before a replan can be missed.
  for requirement in term.requirements {
    if not plan.is_met(requirement, weeks) { text.add("  Missed: {term.describe(requirement)}\n") }
  }

  text
}

fn range(numbers: [Int]) -> Text {
  (some(low), some(high)) = (numbers.min(), numbers.max()) else panic("a term has an apprentice")
  if low == high { "{low}" } else { "{low} to {high}" }
}
