// Terms and weeks for the tests.
import sim
import ./people { People }
import ./plan { Crew, Week }
import ./term { Term }
import ./term_file

// All that Unicode counts as ending a line.
pub const line_breaks: List<Text> = [
  "\n",
  "\r\n",
  "\r",
  "\u{b}",
  "\u{c}",
  "\u{85}",
  "\u{2028}",
  "\u{2029}",
]

// Returns the text of a term with apprentices P0, P1 and so on, and workshops W0, W1 and so on that
// all have the same crew sizes.
pub fn school_text(weeks: Size, apprentices: Size, workshops: Size, sizes: Str) -> Text {
  var text = "weeks: {weeks}\n"
  for n in 0..apprentices { text.add("apprentices: P{n}\n") }
  for n in 0..workshops { text.add("workshop W{n}: {sizes}\n") }
  text
}

pub fn school(
  weeks: Size,
  apprentices: Size,
  workshops: Size,
  sizes: Str,
  rules: Str = "",
) -> Term {
  term_file.parse(school_text(weeks, apprentices, workshops, sizes) + rules)
}

// Returns the lines that send everyone to every workshop.
pub fn full_rotation(workshops: Size) -> Text {
  List.filled_by(workshops, n => "required W{n}: everyone\n").join("")
}

// Returns a week with one crew in each of the first two workshops.
pub fn two_crews(first: People, second: People) -> Week {
  [Crew { workshop: 0, members: first }, Crew { workshop: 1, members: second }]
}

// Returns a term for eight with every kind of rule, so that many swaps break one. It needs at least
// six weeks.
pub fn strict_term(weeks: Size, more_rules: Str = "") -> Term {
  rules = """
    workshop Forge: 3, 2
    workshop Lathe: 4
    workshop Mill: 1
    apart: P0, P1, P2
    apart: P3, P7
    absent P4: 2-3
    closed Mill: 6
    required Forge: everyone
    required Mill, weeks 2-4: P0, P1
    required Mill, weeks 4-5: P0

    """

  school(weeks, 8, 0, "", rules + more_rules)
}

// A first week for that term, in which half of the class did the Forge.
pub const strict_past: List<Week> = [two_crews(0x0f, 0xf0)]

// Returns a term of any shape: with one person or 64, tiny crews or huge ones, more than 64 weeks
// or bays, and every kind of rule. It has enough places, but may have no plan.
pub fn any_term() -> Term {
  weeks = sim.one_of([1, 2, 3, 5, 8, 12, 20, 70])
  size = sim.one_of([1 + Sim.below(8), 1 + Sim.below(24), 1 + Sim.below(64), 64])
  largest = sim.one_of([1, 2, 3, 4, 4, 8, 20, 100])
  wanted = size + sim.one_of([0, 0, 1, 4, size, 2 * size])
  var rules = "", places = 0, workshops = 0, spare = List.filled(weeks, wanted - size)
  while places < wanted {
    sizes = List.filled_by(1 + Sim.below(3), _ => sim.one_of([largest, Sim.below(largest + 1)]))
    rules.add("workshop W{workshops}: {sizes.map(each => "{each}").join(", ")}\n")
    if sizes.sum() * weeks >= size and workshops < weeks - 1 and Sim.below(3) > 0 {
      rules.add("required W{workshops}: everyone\n")
    }

    for week, edit unused in spare {
      if sizes.sum() <= unused and Sim.below(4) == 0 {
        rules.add("closed W{workshops}: {week + 1}\n")
        unused -= sizes.sum()
      }
    }

    places += sizes.sum()
    workshops += 1
  }

  for _ in 0..Sim.below(1 + size) {
    (person, other) = (Sim.below(size), Sim.below(size))
    first = 1 + Sim.below(weeks)
    last = first + Sim.below(weeks - first + 1)
    rules.add(match Sim.below(4) {
      0 => "absent P{person}: {first}\n"
      1 if last > first => "required W{Sim.below(workshops)}, weeks {first}-{last}: P{person}\n"
      2 if person != other => "apart: P{person}, P{other}\n"
      else => ""
    })
  }

  school(weeks, size, 0, "", rules)
}
