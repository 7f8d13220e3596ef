test "a heading's kind depends on all that follows its first word" {
  expect Line.of(each("Week 2", "\u{feff}  Week 2 # rain\r\n")) is :heading(:exact(2))
  expect Line.of(each("Week 02", "Week  2")) is :heading(:respelled(2))
  expect Line.of("Week 99999999999999999999") is :heading(:too_large)
  expect Line.of(each("Week 2 again", "Week two", "Week +2")) is :heading(:unnumbered)
}

test "a line that only looks like a heading isn't one" {
  expect Line.of("Week 2: Ada") is :crew(_)
  expect Line.of("# Week 2") is :blank
  expect Line.of(each("week 2", "Week2", "Week ")) is :other
}

test "a leading zero makes another crew in a past week, but not in a posted one" {
  plain = Line.of("Welding, crew 2: Ada").as_crew()
  squeezed = Line.of("welding ,Crew2: Ada").as_crew()
  padded = Line.of("Welding, crew 02: Ada").as_crew()
  expect plain.past_key() == squeezed.past_key() and plain.past_key() != padded.past_key()
  expect (plain.posted_number(), squeezed.posted_number(), padded.posted_number()) == (2, 2, 2)
}
