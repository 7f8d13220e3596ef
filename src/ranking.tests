import sim
import ./every_plan { every_week, rank }
import ./people
import ./planner
import ./samples { full_rotation, school }
import ./searches { Effort }
import ./term { Term }

// Tries every way to finish the plan. Returns none if none of them keeps the rules.
fn best_rank(term: Term, past: [Week], so_far: [Week]) -> (Int, Int)? {
  if so_far.size == term.week_count() {
    if not plan.is_valid(term, past, so_far) { return none }
    return rank(so_far, term.apprentices.size)
  }

  every_week(term, so_far.size)
    .filter(week => plan.keeps_pairs_apart(term, week))
    .filter_map(week => best_rank(term, past, so_far + [week]))
    .max()
}

// The past has the same few weeks over and over, so some pairs have many repeats and some none.
test "a small term gets the best plan that there is" (seed: u8) {
  (size, new_weeks, bays) = sim.one_of([(3, 3, 2), (4, 2, 3), (5, 2, 2), (6, 1, 3), (7, 1, 2)])
  kept = sim.one_of([0, 1, 3, 8, 20])
  first = 1 + Sim.below(size)
  var rules = "workshop W0: {first}\nworkshop W1: {size - first + Sim.below(first + 1)}\n"
  if bays == 3 { rules.add("workshop W2: {1 + Sim.below(size)}\n") }
  if kept > 0 and Sim.below(3) > 0 { rules.add("absent P0: 1-{kept}\n") }
  if Sim.below(3) == 0 { rules.add("apart: P{Sim.below(2)}, P2\n") }
  if Sim.below(3) == 0 {
    rules.add("required W1, weeks {kept + 1}-{kept + new_weeks}: P1\n")
  }

  before = school(kept + new_weeks, size, 0, "", rules)
  usual = List.filled_by(1 + Sim.below(3), _ => sim.one_of(every_week(before, 0)))
  past = List.filled_by(kept, week => usual[week % usual.size])

  // It's tried as it is, and then with a workshop closed for a week.
  closure = "closed W{Sim.below(bays)}: {kept + 1 + Sim.below(new_weeks)}"
  for term in [before, school(kept + new_weeks, size, 0, "", rules + closure)] {
    best = best_rank(term, past, past) else continue
    expect rank(planner.make_plan(term, past, Effort { swaps_per_week: 100_000, seed }), size)
      == best
  }
}

// The term is built around a hidden plan, in which each group goes round the workshops together.
// Its first weeks may be the past.
test "a full rotation gets as many pairs as if its groups had simply stayed together" (seed: u8) {
  workshops = 2 + Sim.below(5)
  sizes = List.filled_by(1 + Sim.below(min(workshops, 4)), _ => 2 + Sim.below(3))
  places = (sizes.max() else panic("there's a group")) + Sim.below(3)
  term = school(workshops, sizes.sum(), workshops, "{places}", full_rotation(workshops))
  hidden = List.filled_by(workshops, week => {
    var crews = List.filled(workshops, u64(0))
    for group, size in sizes {
      for person in sizes[..group].sum()..sizes[..group].sum() + size {
        crews[(group + week) % workshops] |= people.only(person)
      }
    }

    plan.in_workshops(term.bays, crews)
  })

  expect plan.is_valid(term, [], hidden)
  past = hidden[..sim.one_of([0, 0, 1, 2])]
  weeks = planner.make_plan(term, past, Effort { swaps_per_week: 20_000, seed })
  expect rank(weeks, sizes.sum()).0 >= rank(hidden, sizes.sum()).0
}

// The rules are made to suit a hidden week, so there's always a plan. The pairs apart link several
// people together, and a third workshop may be open in place of the first.
test "a small term gets the best plan that there is, whoever is kept apart" (seed: u8) {
  (size, weeks) = sim.one_of([(7, 2), (4, 1), (5, 3), (6, 1), (6, 2), (8, 1), (8, 2)])
  linked = min(size, 4 + Sim.below(3))
  sides =
    List.filled_by(size, person => if person < 4 { person % 2 } else { Int(Sim.below(4) == 0) })
  var rules = ""
  for side in 0..2 {
    rules.add("workshop W{side}: {sides.count(each => each == side) + Sim.below(3)}\n")
  }

  for person in 1..linked {
    others = List.filled_by(person, other => other).filter(other => sides[other] != sides[person])
    rules.add("apart: P{person}, P{sim.one_of(others)}\n")
  }

  if Sim.below(3) == 0 { rules.add("required W{sides[size - 1]}: P{size - 1}\n") }
  if weeks == 2 and Sim.below(3) == 0 {
    rules.add("workshop W2: {size}\nclosed W2: 1\nclosed W0: 2\n")
  }

  term = school(weeks, size, 0, "", rules)
  found = planner.make_plan(term, [], Effort { swaps_per_week: 400_000, seed })
  expect rank(found, size) == best_rank(term, [], [])
}
