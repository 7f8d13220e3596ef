import sim
import ./plan_file
import ./planner
import ./samples { school }
import ./searches { Effort }
import ./term_file

const two_weeks = "Week 1\n  W0: P0, P1\n  W1: P2\n\nWeek 2\n  W1, crew 2: P0, P1, P2\n\n"

fn mistake_in(text: Str, rules: Str = "") -> Text {
  _ = read(school(3, 3, 2, "2", rules), text, 2) catch error {
    return "{error.line else 0}: {error.message}"
  }

  "nothing"
}

test "a printed plan reads back as itself" (seed: u8) {
  term = term_file.parse("""
    weeks: 3
    apprentices: Zoë Li, Summary, Week 2, O'Neil, Away
    workshop Week 2: 2, 1
    workshop Summary: 2, 2
    absent Away: 2
    """)

  weeks = planner.make_plan(term, [], Effort { swaps_per_week: 100, seed })
  printed = plan_file.write(term, Past {}, weeks)
  count = each(0..4)
  past = read(term, printed, count)
  expect past.weeks == weeks[..count].map(week => week.filter(crew => crew.members != 0))
  expect printed.starts_with(
    past.text + if count == 3 { "Summary\n" } else { "Week {count + 1}\n" }
  )
}

test "comments, spacing and line endings are kept, and later weeks aren't read" {
  edited = "\u{feff}# Autumn\r\nWeek 1 # rain\r\nw1:p2,P0 ,  P1\r\n"
  expect read(school(3, 3, 2, "2"), edited + "Week 2\r\nnonsense", 1)
    == Past { text: edited, weeks: [[Crew { workshop: 1, members: 0b111 }]] }
}

test "the past ends at the next week, the summary or the end of the file" {
  term = school(3, 3, 2, "2")
  first = "# Week 7\nWeek 1\n  W0: P0, P1, P2\n\n  # Summary\n"
  expect read(term, first + each("", "Summary", "  Week 2 # next\n", "Week 9\n"), 1).text == first
  expect read(term, first.trim_end(), 1).text == first.trim_end()
  expect read(term, first, 0) == Past { text: "# Week 7\n" }
  expect read(term, "", 0) == Past {}
}

test "a past that can't be counted exactly is refused" {
  expect mistake_in(two_weeks) == "nothing"
  expect mistake_in("") == "0: it has no week 1"
  expect mistake_in(two_weeks.replace("Week 2", "Summary")) == "0: it has no week 2"
  expect mistake_in(two_weeks.replace("Week 2", "Week 3")) == `5: expected "Week 2"`
  expect mistake_in("W0: P0") == `1: expected "Week 1"`
  expect mistake_in(two_weeks.replace("W0:", "W0")).starts_with("2: expected a line like")
  expect mistake_in(two_weeks.replace("W0", "W9")) == `2: "W9" isn't one of the term's workshops`
  expect mistake_in(two_weeks.replace("P1", "P9")) == `2: "P9" isn't one of the term's apprentices`
  expect mistake_in(two_weeks.replace("W1: P2", "W1: P2, P0"))
    == "3: already in a crew this week: P0"
  expect mistake_in(two_weeks.replace("P1, P2", "P1"))
    == "0: week 2 has no crew for P2, whom the term file has present"
  expect mistake_in(two_weeks, "leaves P1: after week 1")
    == "0: week 2 has a crew for P1, whom the term file has away"
}

test "a damaged plan is read or refused, without a panic" (position: u8, new_byte: u8?) {
  var input = copy two_weeks.bytes
  index = Int(position) % input.size
  if new_byte is some(byte) { input[index] = byte } else { input.truncate(index) }
  _ = mistake_in(input.utf8_lossy())
}

test "any name that a term accepts reads back from its plan as itself" (extra: Text) {
  pieces: List<Text> = [
    "Week 2",
    "Summary",
    "#",
    ":",
    ",",
    " ",
    "\r",
    "\u{a0}",
    "\u{feff}",
    "é",
    extra,
  ]
  name = List.filled_by(1 + Sim.below(3), _ => sim.one_of(pieces)).join("")
  text = sim.one_of([
    "weeks: 1\nworkshop W: 64\napprentices: A, {name}",
    "weeks: 1\napprentices: A\nworkshop {name}: 64",
  ])

  term = term_file.parse(text) catch _ { return }
  weeks = planner.make_plan(term, [], Effort { swaps_per_week: 1, seed: 1 })
  expect read(term, plan_file.write(term, Past {}, weeks), 1).weeks
    == weeks.map(week => week.filter(crew => crew.members != 0))
}

test "a crew that's written on two lines isn't counted as two crews" {
  expect mistake_in(two_weeks.replace("W1: P2", "W0: P2"))
    == "3: this crew is on line 2 too. Put it on one line, or give each crew its own number"
}

test "a past week's heading is exact, but any words can follow a label's comma" {
  heading = each("Week 02", "Week  2", "Week 2 again")
  expect mistake_in(two_weeks.replace("Week 2", heading)) == `5: expected "Week 2"`
  expect mistake_in(two_weeks.replace("W1: P2", each("W0, crew 01: P2", "W0, upstairs: P2")))
    == "nothing"
}

// Ways to write the label of each of four crews.
const spellings: List<List<Text>> = [
  ["W0", "w0", "W0, crew 1", "W0,"],
  ["W0, crew 2", "w0 ,Crew  2 ", "W0, crew2"],
  ["W1", "W1, CREW 1"],
  ["W1, crew 2", "w1,\tcrew 2"],
]

test "two people are counted as meeting just if their lines name the same crew" (_seed: u8) {
  crews = List.filled_by(2 + Sim.below(3), _ => Sim.below(spellings.size))
  var week = ""
  for person, crew in crews { week.add("{sim.one_of(spellings[crew])}: P{person}\n") }
  past = read(school(2, crews.size, 2, "4, 4"), "Week 1\n{week}Week 2\n{week}", 2) catch _ {
    expect Set.of(crews).size < crews.size
    return
  }

  meetings = plan.count_meetings(past.weeks)
  for a, crew in crews {
    for b in 0..a {
      expect meetings.count(a, b) == if crew == crews[b] { 2 } else { 0 }
    }
  }
}

test "no kind of line break lets a comment carry later weeks into the past" {
  line_break = each(samples.line_breaks)
  first = "Week 1\nW0: P0, P1, P2 # rain" + line_break
  past = read(school(2, 3, 1, "3"), first + "Week 2{line_break}W0: P0, P1, P2", 1) catch _ {
    expect not line_break.has('\n')
    return
  }

  expect past.text == first
}
