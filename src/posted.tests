import ./samples { school }

const three_weeks = """
  Week 1
    W0: P0, P1, P2
  Week 2
    W0: P0
    W1, crew 2: P1
  Week 3
    W1: P2

  """

// The first week is past.
fn posted_in(text: Str, rules: Str = "") -> Posted {
  term = school(3, 3, 2, "2", rules)
  read(term, text, past.read(term, text, 1))
}

fn mistake_in(text: Str) -> Text {
  _ = posted_in(text) catch error { return "{error.line else 0}: {error.message}" }
  "nothing"
}

test "each person has their posted crew, whatever the term file says now" {
  posted = posted_in(three_weeks, each("", "absent P0: 2\nleaves P2: after week 1"))
  expect (posted.start, posted.end()) == (1, 3)
  expect posted.place(1, 0) == Place { workshop: 0, number: 1 }
  expect posted.place(1, 1) == Place { workshop: 1, number: 2 }
  expect posted.place(2, 2) == Place { workshop: 1, number: 1 }
  expect [posted.place(0, 0), posted.place(1, 2), posted.place(3, 2)].all(place => place is none)
}

test "posted weeks end at the summary, the end of the file or the end of the term" {
  ending = each("Summary", "Week 4", "Week 9 # spare", "Week 99999999999999999999")
  expect posted_in("{three_weeks}{ending}\nnonsense\nWeek 2\n") == posted_in(three_weeks.trim_end())
  expect posted_in(three_weeks.replace("Week 3", "Summary")).end() == 2
  expect posted_in("Week 1\nW0: P0, P1, P2") == Posted { start: 1 }
}

test "the first week can be posted" {
  term = school(3, 3, 2, "2")
  text = each("", "\u{feff}", "# Autumn\r\n") + three_weeks
  expect read(term, text, past.read(term, text, 0)).weeks.size == 3
}

test "a slip is refused, with its line" {
  expect mistake_in(three_weeks.replace("Week 2", "Week 3")) == `3: expected "Week 2"`
  expect mistake_in(three_weeks.replace("Week 3", "Week 4")) == `6: expected "Week 3"`
  expect mistake_in(three_weeks + each("Week 3", "Week four")) == `8: expected "Week 4"`
  expect mistake_in(three_weeks + "W0 P0").starts_with("8: expected a line like")
  expect mistake_in(three_weeks + "W9: P0") == `8: "W9" isn't one of the term's workshops`
  expect mistake_in(three_weeks + "W0: P9") == `8: "P9" isn't one of the term's apprentices`
  expect mistake_in(three_weeks + "W0: P2") == "8: already in a crew this week: P2"
  expect mistake_in(three_weeks + "# note\rW0: P0").starts_with("8: this line has an unusual")
}

test "a crew is on one line, however its label is written" {
  label = each("W1", "W1,", "w1, Crew  1 ", "W1,crew1", "W1, crew 01")
  expect mistake_in("{three_weeks}{label}: P0").starts_with("8: this crew is on line 7 too.")
}

test "only a crew's number can follow the comma" {
  expect mistake_in(three_weeks + "W0, crew 0: P0")
    == `8: expected "crew" and a number from 1, but found "crew 0"`
  rest = each("2", "bay 2", "crew", "crew two", "crew -1", "crew +1", "crew 1 2", "crew 1, crew 2")
  expect mistake_in("{three_weeks}W0, {rest}: P0").starts_with("8: expected ")
}

test "a damaged timetable is read or refused, without a panic" (position: u8, new_byte: u8?) {
  var input = copy three_weeks.bytes
  index = Int(position) % input.size
  if new_byte is some(byte) { input[index] = byte } else { input.truncate(index) }
  _ = mistake_in(input.utf8_lossy())
}
