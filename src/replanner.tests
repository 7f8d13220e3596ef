import sim
import ./every_plan { every_week, rank }
import ./past
import ./samples { full_rotation, school }
import ./people
import ./proposals

// An old plan, and a term that has changed since.
data Case { term: Term, past: List<Week>, posted: Posted, old_weeks: List<Week> }

data Verdict { moves: Int, pairs: Int, repeats: Int }

// Each workshop has one crew, so someone has moved just if they're in another workshop.
fn Case.judge(self, weeks: [Week]) -> Verdict {
  var moved = 0
  for week in @past.size..@old_weeks.size {
    for before in @old_weeks[week] {
      for after in weeks[week] {
        if before.workshop != after.workshop {
          moved += (before.members & after.members).count_ones()
        }
      }
    }
  }

  (pairs, lightness) = rank(weeks, @term.apprentices.size)
  Verdict { moves: moved, pairs, repeats: -lightness }
}

// Tries every way to finish the plan.
fn Case.verdicts(self, so_far: [Week]) -> List<Verdict> {
  if so_far.size == @term.week_count() {
    return if plan.is_valid(@term, @past, so_far) { [@judge(so_far)] } else { [] }
  }

  every_week(@term, so_far.size).flat_map(week => @verdicts(so_far + [week]))
}

fn case_of(old_term: Term, old_weeks: [Week], term: Term, kept: Size) -> Case {
  var text = ""
  for week, crews in old_weeks {
    text.add("Week {week + 1}\n")
    for crew in crews {
      text.add("W{crew.workshop}: {old_term.names(crew.members)}\n")
    }
  }

  so_far = past.read(term, text, kept)
  Case {
    term,
    past: so_far.weeks,
    posted: posted.read(term, text, so_far),
    old_weeks: copy old_weeks,
  }
}

// Someone may have left or joined, a crew may have changed size, a workshop may be closed, there
// may be new rules, and the old plan may stop short.
fn any_small_case() -> Case {
  (size, new_weeks, bays) = sim.one_of([(3, 3, 2), (4, 2, 3), (5, 2, 2), (6, 1, 3), (7, 1, 2)])
  kept = sim.one_of([0, 1, 3])
  weeks = kept + new_weeks
  sizes = List.filled_by(bays, _ => size.ceil_div(bays) + Sim.below(2))
  var old_rules = "", rules = ""
  has_closure = Sim.below(3) == 0
  extra = if has_closure { size.ceil_div(bays - 1) - size.ceil_div(bays) } else { 0 }
  for bay, room in sizes {
    old_rules.add("workshop W{bay}: {room}\n")
    rules.add("workshop W{bay}: {room + extra + sim.one_of([-1, 0, 0, 1])}\n")
  }

  if has_closure {
    rules.add("closed W{Sim.below(bays)}: {weeks - Sim.below(new_weeks)}\n")
  }

  if Sim.below(3) == 0 { old_rules.add("absent P0: {weeks}\n") }
  if Sim.below(3) == 0 { rules.add("leaves P1: after week {kept}\n") }
  if Sim.below(2) == 0 { rules.add("apart: P{Sim.below(2)}, P2\n") }
  for _ in 0..Sim.below(3) {
    rules.add("required W{Sim.below(bays)}: P{Sim.below(size)}\n")
  }

  old_term = school(weeks, size, 0, "", old_rules)
  old_weeks = List.filled_by(weeks - sim.one_of([0, 0, 1]), week => {
    sim.one_of(every_week(old_term, week))
  })

  case_of(old_term, old_weeks, school(weeks, size, 0, "", rules), kept)
}

test "a small term gets the fewest moves that there are, and the best plan with that many" (
  seed: u8,
) {
  case = any_small_case()
  best = case.verdicts(case.past).min_by(each => (each.moves, -each.pairs, each.repeats))
  weeks = keep(
    case.term,
    case.past,
    case.posted,
    Effort { swaps_per_week: 50_000, seed },
    [],
  ) catch _ {
    expect best is none
    return
  }

  expect case.judge(weeks) == best
}

test "a small term gets the most pairs that its moves allow, or is told the fewest" (seed: u8) {
  (case, limit) = (any_small_case(), Sim.below(7))
  verdicts = case.verdicts(case.past)
  fewest = verdicts.map(each => each.moves).min() else return
  best = verdicts
    .filter(each => each.moves <= limit)
    .min_by(each => (-each.pairs, each.moves, each.repeats))
  effort = Effort { swaps_per_week: 50_000, seed }
  weeks = within(case.term, case.past, case.posted, limit, effort, []) catch TooManyMoves(refusal) {
    expect best is none and refusal == TooManyMoves { limit, fewest }
    return
  }

  expect case.judge(weeks) == best
}

// Every week is needed for a station, so a trade in one week has to be made up for in another.
test "a pair who share every week of a full rotation are parted with two moves a week" {
  effort = Effort { swaps_per_week: 50_000, seed: each(1..4) }
  old_term = school(4, 16, 4, "4", full_rotation(4))
  old_weeks: List<Week> = List.filled_by(4, week => {
    var crews = [u64(0); 4]
    for person in 0..16 { crews[week ^ (person % 4)] |= people.only(person) }
    plan.in_workshops(old_term.bays, crews)
  })

  rules = full_rotation(4) + "apart: P0, P4"
  case = case_of(old_term, old_weeks, school(4, 16, 4, "4", rules), 0)
  expect case.judge(keep(case.term, [], case.posted, effort, [])).moves == 8
}

// The timetable is a plan in which everyone meets, after a few trades at random. So there's a way
// to have every pair with no more moves than it takes to undo those.
test "however high its limit, --moves makes no more moves than are known to be enough" (seed: u8) {
  (weeks, crews, size) = sim.one_of([(4, 3, 3), (5, 4, 4), (7, 4, 3), (9, 5, 4), (9, 6, 3)])
  term = school(weeks, crews * size, crews, "{size}")
  effort = Effort { swaps_per_week: 50_000, seed }
  hidden = planner.make_plan(term, [], Effort { ..effort, seed: Int(seed) + 1000 })
  if not has_every_pair(term, [], hidden) { return }

  var rng = random.new(seed), damaged = Draft.in_own_bays(term, [], hidden, edit rng)
  for _ in 0..1 + Sim.below(3) {
    if proposals.for_anyone(damaged, Sim.below(weeks), edit rng) is some(swap) {
      damaged.apply(swap)
    }
  }

  case = case_of(term, damaged.new_weeks(), term, 0)
  known = case.judge(hidden)
  limit = known.moves + sim.one_of([1000, 0, 10, 40])
  found = case.judge(within(term, [], case.posted, limit, effort, []))
  expect found.pairs == known.pairs and found.moves <= known.moves
}
