import sim
import ./samples

const base = "weeks: 4\napprentices: Ada, Ben, Zoë Li\nworkshop Forge: 2, 1\n"

// Returns what's wrong with one more line.
fn mistake_in(line: Str) -> Text {
  _ = parse(base + line) catch error { return "{error.line else 0}: {error.message}" }
  "nothing"
}

test "every kind of line is read, in any order" {
  term = parse("""
    required Lathe, weeks 2-3: everyone except Ben  # a comment
    Apart: ada, ZOË LI
    absent Ben: 1, 3-4

    required forge, week 4: Ben
    workshop Forge: 2, 1
    workshop Lathe: 3
    apprentices: Ada, Ben,
    weeks: 4
    apprentices: Zoë Li
    """)

  expect term.apprentices == ["Ada", "Ben", "Zoë Li"] and term.workshops == ["Forge", "Lathe"]
  expect term.bays.map(bay => (bay.workshop, bay.size)) == [(0, 2), (0, 1), (1, 3)]
  expect term.present == [0b101, 0b111, 0b101, 0b101]
  expect term.apart[..3] == [0b100, 0, 0b001]
  expect term.requirements.map(
    each => (each.person, each.workshop, each.weeks.start, each.weeks.end)
  ) == [(0, 1, 1, 3), (2, 1, 1, 3), (1, 0, 3, 4)]
}

test "a leaver is away from then on, and keeps only the stations that were due before" {
  term = parse(
    base + "required Forge: everyone\nrequired Forge, weeks 1-2: Ben\nleaves Ben: after week 2"
  )

  expect term.present == [0b111, 0b111, 0b101, 0b101]
  expect term.requirements.map(each => (each.person, each.weeks.end)) == [(0, 4), (2, 4), (1, 2)]
}

test "closed lines can be anywhere, in any case, and can overlap" {
  term = parse("Closed LATHE: 1-2, 2,\n{base}closed forge: 4\nworkshop Lathe: 3\nclosed Lathe: 2-3")
  (workshop, week) = (each(0..2), each(0..4))
  expect term.is_closed(workshop, week) == if workshop == 0 { week == 3 } else { week < 3 }
}

test "a closed line has to name one whole workshop, and weeks of the term" {
  expect mistake_in("closed Mill: 1") == `4: "Mill" isn't one of the term's workshops`
  expect mistake_in("closed Forge, crew 2: 1")
    == `4: expected one whole workshop, but found "Forge, crew 2"`
  expect mistake_in("closed Forge: 0") == "4: there's no week 0 in a term of 4 weeks"
  expect mistake_in("closed Forge: 1, 4-5") == "4: there's no week 5 in a term of 4 weeks"
  expect mistake_in("closed Forge: 3-2") == "4: weeks 3-2 run backward"
  expect mistake_in(each("closed Forge:", "closed Forge", "closed: 1"))
    == `4: expected a line like "closed Welding: 3, 5-6"`
}

// Returns the people's names as a coordinator might list them, in any order, case and spacing.
fn any_listing(group: [Int]) -> Text {
  var names = List<Text>()
  for person in group {
    name = sim.one_of(["P{person}", "p{person}", " P{person} "])
    names.insert(Sim.below(names.size + 1), name)
  }

  names.join(sim.one_of([",", ", "])) + sim.one_of(["", ","])
}

test "required lines cover just those whom they should" (_seed: u8) {
  size = sim.one_of([1 + Sim.below(6), 1 + Sim.below(64), 64])
  class = List.filled_by(size, person => Int(person))
  last_weeks = class.map(_ => sim.one_of([3, 3, Sim.below(3)]))
  var rules = "", expected = Set<(Int, Int, Int)>()
  for person, last in last_weeks {
    if last < 3 { rules.add("leaves P{person}: after week {last}\n") }
  }

  for _ in 0..1 + Sim.below(4) {
    (workshop, end) = (Sim.below(2), 1 + Sim.below(3))
    named = Set.of(List.filled_by(1 + Sim.below(2 * size), _ => Sim.below(size))).keys()
    (who, covered) = match Sim.below(3) {
      0 => (any_listing(named), named)
      1 => (sim.one_of(["everyone", "EVERYONE"]), class)
      else => (
        sim.one_of(["everyone except ", "Everyone Except "]) + any_listing(named),
        class.filter(person => not named.has(person)),
      )
    }

    when = if end == 3 { "" } else { ", weeks 1-{end}" }
    rules.add("required W{workshop}{when}: {who}\n")
    for person in covered {
      if last_weeks[person] >= end { expected.add((person, workshop, end)) }
    }
  }

  found = samples.school(3, size, 2, "64", rules).requirements
  expect found.map(each => (Int(each.person), Int(each.workshop), Int(each.weeks.end))).sorted()
    == expected.keys().sorted()
}

test "a file from Windows reads the same" {
  expect parse("\u{feff}" + base.replace("\n", "\r\n")) == parse(base)
}

test "there can be 64 apprentices, but not 65" {
  more = List.filled_by(61, n => "P{n}").join(", ")
  expect parse("{base}apprentices: {more}").present[0] == u64.max_value()
  expect mistake_in("apprentices: {more}, Extra") == "4: a term can have at most 64 apprentices"
}

test "a mistake is reported with its line" {
  expect mistake_in("week: 3").starts_with("4: a line has to start with one of: weeks, ")
  expect mistake_in("weeks: 3") == "4: the number of weeks is given twice"
  expect mistake_in("apprentices: ADA") == "4: ADA is listed twice"
  expect mistake_in("apprentices: Cy,, Di") == "4: a name is missing"
  expect mistake_in("apprentices: Everyone") == `4: an apprentice can't be called "Everyone"`
  expect mistake_in("apprentices: A\u{1b}[2J").starts_with("4: a name can't have")
  expect mistake_in("workshop A, B: 2").starts_with("4: a name can't have")
  expect mistake_in("workshop forge: 2") == "4: forge is listed twice"
  expect mistake_in("workshop Lathe: -2") == `4: expected a number, but found "-2"`
  expect mistake_in("workshop Lathe: 99999999999999999999").ends_with("is too large")
  expect mistake_in("workshop: 2") == `4: expected a line like "workshop Welding: 4, 4"`
  expect mistake_in("apart: Ada") == `4: expected a line like "apart: Ada, Ben"`
  expect mistake_in("apart: Ada, ada") == "4: ada is listed twice"
  expect mistake_in("absent Cy: 1") == `4: "Cy" isn't one of the term's apprentices`
  expect mistake_in("absent Ada: 0") == "4: there's no week 0 in a term of 4 weeks"
  expect mistake_in("absent Ada: 3-5") == "4: there's no week 5 in a term of 4 weeks"
  expect mistake_in("absent Ada: 3-2") == "4: weeks 3-2 run backward"
  expect mistake_in("leaves Ada: 2") == `4: expected a line like "leaves Ada: after week 4"`
  expect mistake_in("leaves Ada: after week 5") == "4: there's no week 5 in a term of 4 weeks"
  expect mistake_in("leaves Ada: after week 1\nleaves Ada: after week 2") == "5: Ada leaves twice"
  expect mistake_in("required Mill: Ada") == `4: "Mill" isn't one of the term's workshops`
  expect mistake_in("required Forge, day 1: Ada").starts_with("4: expected a line like")
}

test "a term needs weeks, apprentices and a workshop" {
  expect parse("") fails FileError { line: none, .. }
  expect parse(base.replace("workshop", "# workshop")) fails FileError { line: none, .. }
  expect parse(base.replace("weeks: 4", "weeks: 0")) fails FileError { line: some(1), .. }
}

test "a damaged file is read or refused, without a panic" (position: u8, new_byte: u8?) {
  rules = "apart: Ada, Ben\nabsent Ben: 1-2\nleaves Ada: after week 3\nclosed Forge: 3-4\n"
  var input = concat([base, rules, "required Forge, weeks 1-2: everyone except Ben\n"])
  index = Int(position) % input.size
  if new_byte is some(byte) { input[index] = byte } else { input.truncate(index) }
  _ = parse(input.utf8_lossy()) catch _ { return }
}

test "a comment doesn't swallow a rule that follows a lone carriage return" {
  expect mistake_in("# They fell out\rapart: Ada, Ben")
    == "4: this line has an unusual line break in it. Lines have to end with LF or CR LF"
}

test "no kind of line break or comment loses a line" {
  line = each(
    "apprentices: Cy",
    "workshop Lathe: 2",
    "apart: Ada, Ben",
    "absent Ada: 2",
    "leaves Ada: after week 2",
    "required Forge: Ben",
    "closed Forge: 2",
  )

  (before, line_break) = (each("", "# A note", "absent Ben: 1 # ill"), each(samples.line_breaks))
  term = parse(base + before + line_break + line + line_break) catch _ {
    expect before != "" and not line_break.has('\n')
    return
  }

  expect term == parse(base + before + "\n" + line)
}
