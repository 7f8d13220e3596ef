// Terms for the tests.
import ./term { Term }
import ./term_file

// Returns the text of a term with apprentices P0, P1 and so on, and workshops W0, W1 and so on that
// all have the same crew sizes.
pub fn school_text(weeks: Size, apprentices: Size, workshops: Size, sizes: Str) -> Text {
  var text = "weeks: {weeks}\n"
  for n in 0..apprentices { text.add("apprentices: P{n}\n") }
  for n in 0..workshops { text.add("workshop W{n}: {sizes}\n") }
  text
}

pub fn school(
  weeks: Size,
  apprentices: Size,
  workshops: Size,
  sizes: Str,
  rules: Str = "",
) -> Term {
  term_file.parse(school_text(weeks, apprentices, workshops, sizes) + rules)
}

// Returns the lines that send everyone to every workshop.
pub fn full_rotation(workshops: Size) -> Text {
  List.filled_by(workshops, n => "required W{n}: everyone\n").join("")
}
