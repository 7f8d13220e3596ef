import sim
import ./plain_anneal
import ./repair
import ./samples { full_rotation, school }
import ./people

fn improved(term: Term, past: List<Week> = [], swaps: Int = 100_000, seed: Int = 1) -> List<Week> {
  var rng = random.new(seed), working = Draft.new(term, past, edit rng)
  expect repair.repair(edit working, swaps, edit rng).is_empty()
  weeks = past + improve(term, past, working, swaps, rng)
  expect plan.is_valid(term, past, weeks)
  weeks
}

// Returns how often each pair met, leaving out those who never did.
fn pair_counts(weeks: [Week]) -> List<Int> {
  var counts = Map<(Int, Int), Int>()
  for week in weeks {
    for crew in week {
      members = people.members(crew.members)
      for at, a in members {
        for b in members[..at] { counts.increment((a, b)) }
      }
    }
  }

  counts.values()
}

test "sixteen in crews of four all meet exactly once in five weeks" {
  expect pair_counts(improved(school(5, 16, 4, "4"), seed: each(1..4))) == List.filled(120, 1)
}

test "repeats that can't be avoided are shared out evenly" {
  expect pair_counts(improved(school(12, 9, 3, "3"))) == List.filled(36, 3)
}

test "new weeks avoid the pairs that met in the past" {
  term = school(4, 9, 3, "3")
  past = copy improved(term, seed: 7)[..2]
  expect pair_counts(improved(term, past)) == List.filled(36, 1)
}

test "an odd one out isn't left to work alone" {
  for week in improved(school(4, 13, 4, "4")) {
    expect week.all(crew => crew.members.count_ones() >= 2)
  }
}

test "a week with nobody there, or one person, is planned too" {
  weeks = improved(school(2, 2, 1, "2", "absent P0: 1-2\nabsent P1: 1"), swaps: 1000)
  expect weeks.map(week => week[0].members) == [0, 0b10]
}

// Here any single swap between workshops loses someone a station. Without circuits, about 150 pairs
// meet.
test "people still mix when every week is needed for a station" {
  term = school(6, 24, 6, "4", full_rotation(6))
  expect pair_counts(improved(term, seed: each(1..4))).size >= 190
}

test "circuits keep to absences, pinned weeks and pairs kept apart" (seed: u8) {
  rules = "absent P0: 2\nabsent P1: 5\napart: P2, P3, P4\nrequired W0, weeks 1-2: P0, P5\n"
  _ = improved(school(5, 10, 4, "3", full_rotation(4) + rules), swaps: 5000, seed: seed)
}

test "with workshops to spare, crews are filled so that more people meet" {
  expect pair_counts(improved(school(3, 18, 12, "3"), seed: each(1..4))) == List.filled(54, 1)
}

test "a hall that holds the whole class is used, though it's listed last" {
  expect pair_counts(improved(school(1, 32, 4, "8", "workshop Hall: 32"))).size == 32 * 31 / 2
}

test "as many meet in a week as the workshops allow, in whatever order they're listed" (seed: u8) {
  sizes = List.filled_by(4 + Sim.below(8), _ => 2 + Sim.below(15))
  ascending = sizes.sorted()
  best_crews = ascending.last_items(1 + Sim.below(4))
  workshops = List.filled_by(sizes.size, at => "workshop W{at}: {sizes[at]}\n").join("")
  weeks = improved(school(1, best_crews.sum(), 0, "", workshops), seed: seed)
  expect pair_counts(weeks).size == best_crews.sum(size => size * (size - 1) / 2)
}

test "a hall is used in just the weeks that it's open" {
  weeks = improved(school(3, 12, 3, "4", "workshop Hall: 12\nclosed Hall: 1, 3"), seed: each(1..4))
  expect weeks.map(week => week[3].members) == [0, 0xfff, 0]
}

test "even a very short search moves people to free places" {
  expect pair_counts(improved(school(1, 4, 2, "3"), swaps: 500)).size == 2
}

// Returns false if there was no plan to improve. The first `kept` weeks of one are its past.
fn matches_plain(term: Term, kept: Size, swaps: Int, seed: Int) -> Bool {
  var rng = random.new(seed), earlier = Draft.new(term, [], edit rng)
  if not repair.repair(edit earlier, 2000, edit rng).is_empty() { return false }
  past = copy earlier.new_weeks()[..kept]
  var working = Draft.new(term, past, edit rng)
  if not repair.repair(edit working, 2000, edit rng).is_empty() { return false }
  expected = plain_anneal.improve(working, past, swaps, rng)
  expect improve(term, past, working, swaps, rng) == expected
  expect plan.is_valid(term, past, past + expected)
  true
}

test "real terms get the plain search's plan" {
  rules = "absent P0: 2\nabsent P1: 2-3\nabsent P9: 3\napart: P2, P3, P4\napart: P5, P23\n"
  term = match each(0..4) {
    0 => school(20, 64, 8, "4, 4", full_rotation(8) + rules)
    1 => school(9, 64, 8, "4, 4", full_rotation(6) + rules)
    2 => school(12, 64, 9, "4, 4", full_rotation(6) + rules + "closed W1: 3, 5-6\nclosed W8: 12")
    else => school(12, 24, 3, "3, 8", full_rotation(2) + rules)
  }

  expect matches_plain(term, each(0, 4), 30_000, seed: 1)
}

// Some terms have no plan, so this draws until it has compared one, with a week or more to plan.
test "generated terms get the plain search's plan" (seed: u16) {
  var has_compared = false
  for _ in 0..30 {
    term = samples.any_term()
    swaps = 1 + Sim.below(60_000 / term.week_count())
    has_compared = matches_plain(term, sim.one_of([0, Sim.below(term.week_count())]), swaps, seed)
    if has_compared { break }
  }

  expect has_compared
}

test "a term that's all in the past gets the plain search's plan" {
  expect matches_plain(school(3, 6, 2, "3", full_rotation(2)), 3, 1000, seed: 1)
}

// These are on both sides of the most layers, the largest crews and the most bays that a sweep
// takes.
test "terms at the limits of a sweep get the plain search's plan" {
  (weeks, size, workshops, sizes) = each(
    (1, 43, 3, "21"),
    (2, 43, 3, "21"),
    (3, 35, 3, "17"),
    (5, 27, 2, "13, 1"),
    (9, 10, 2, "8"),
    (10, 10, 2, "8"),
    (17, 6, 2, "5"),
    (18, 6, 2, "5"),
    (2, 64, 32, "2"),
    (2, 64, 33, "2"),
    (2, 64, 64, "2"),
    (2, 64, 65, "2"),
  )

  expect matches_plain(school(weeks, size, workshops, sizes), 0, 20_000, seed: 1)
}

// Two crews are held together, so each person's score is as high as it can be with one, and 0 with
// the other. The sizes are on both sides of what a sweep takes. Ten others then have four weeks to
// themselves, whose plan shows up any change in the random words that were used before.
test "the highest scores don't overflow a byte" {
  (size, meetings) = each((21, 1), (27, 1), (17, 2), (22, 2), (13, 4), (17, 4), (8, 8), (11, 8))
  (held, weeks) = (meetings + 1, meetings + 5)
  var rules = ""
  for n in 0..10 { rules.add("absent P{2 * size + n}: 1-{held}\n") }
  for n in 0..2 * size {
    rules.add("absent P{n}: {held + 1}-{weeks}\n")
    for week in 1..=held { rules.add("required W{n % 2}, week {week}: P{n}\n") }
  }

  expect matches_plain(school(weeks, 2 * size + 10, 2, "{size}", rules), meetings, 2000, seed: 1)
}
