import ./plan { Crew }
import ./samples { strict_past, strict_term }

fn sample_term() -> Term { strict_term(6, "closed Mill: 3") }

// Draws a trade or a transfer in any week after the past. Returns none if it can't be made.
pub fn any_swap(draft: Draft, edit rng: Rng) -> Swap? {
  week = rng.between(draft.first_week, draft.weeks.size - 1)
  here = people.members(draft.weeks[week].present)
  person = here[rng.below(here.size)]
  if rng.chance(0.5) {
    draft.trade(week, person, here[rng.below(here.size)])
  } else {
    draft.transfer(week, person, rng.below(draft.bays.size))
  }
}

// The plain version starts from nothing, and looks at one pair at a time.
fn plain_broken(term: Term, weeks: [Week]) -> Int {
  var broken = term.requirements.count(each => not plan.is_met(each, weeks))
  for a in 0..8 {
    for b in 0..a {
      if not has(term.apart[a], b) { continue }
      for week in weeks {
        broken += week.count(crew => has(crew.members, a) and has(crew.members, b))
      }
    }
  }

  broken
}

test "a swap's score is just what making it changes" (seed: u16) {
  (term, past) = (sample_term(), strict_past)
  var rng = random.new(seed), draft = Draft.new(term, past, edit rng)
  for _ in 0..40 {
    swap = any_swap(draft, edit rng) else continue
    week = swap.week
    before = past + draft.new_weeks()
    broken = draft.rules_broken_by(swap)
    draft.apply(swap)
    after = past + draft.new_weeks()
    expect broken == plain_broken(term, after) - plain_broken(term, before)
    expect plan.places_everyone_once(term.present[week], after[week])
    expect plan.fits_workshops(term, after[week]) and plan.keeps_closures(term, week, after[week])
    expect Set.of(draft.stations.missed())
      == Set.of(plan.outstanding(term, after[..1]).filter(each => not plan.is_met(each, after)))
  }
}

test "any old plan gives a draft with everyone in one crew, and none too large" (
  old_crews: List<List<(u8, u8)>>,
) {
  term = sample_term()
  old_plan: List<Week> = old_crews.map(week => {
    week.map(crew => Crew { workshop: crew.0 % 3, members: crew.1 })
  })

  var rng = random.new(1)
  for week, crews in Draft.new(term, [], edit rng, old_plan).new_weeks() {
    expect plan.places_everyone_once(term.present[week], crews) and plan.fits_workshops(term, crews)
    expect plan.keeps_closures(term, week, crews)
  }
}
