import ./draft { any_swap }
import ./past
import ./samples { school }

const rules = """
  workshop Hall: 4
  apart: P0, P1, P2
  absent P4: 2-3
  required Hall: everyone
  required W0, weeks 2-3: P0
  """

// Week 2 has a crew that's too large, one that has gone, someone who's away and someone left out.
// Week 4 isn't posted.
const old_plan = """
  Week 1
    W0: P0, P1, P2
    Hall: P3, P4, P5, P6
  Week 2
    W0, crew 2: P0, P1, P2
    W0, crew 3: P3, P4
    Hall: P5
  Week 3
    W0: P0, P3, P6
    Hall: P1, P2, P5
  """

test "a revision that has made some swaps is just like one that's built afresh" (seed: u16) {
  term = school(4, 7, 1, "3, 2", rules)
  so_far = past.read(term, old_plan, 1)
  timetable = posted.read(term, old_plan, so_far)
  var rng = random.new(seed)
  seated = Draft.in_own_bays(term, so_far.weeks, moves.as_posted(term, timetable), edit rng)
  var revision = Revision.around(term, timetable, so_far.weeks + seated.new_weeks(), edit rng)
  expect revision.standing.moves == 2
  for _ in 0..20 {
    swap = any_swap(revision.draft, edit rng) else continue
    before = revision.draft.new_weeks()
    effect = Standing { ..revision.effect_of(swap), repeats: revision.repeats_added_by(swap) }
    foreseen = revision.standing.plus(effect)
    undo = revision.apply(swap)
    expect revision.standing == foreseen
    if rng.chance(0.25) {
      _ = revision.apply(undo)
      expect revision.draft.new_weeks() == before
    }

    afresh = Revision.around(term, timetable, so_far.weeks + revision.draft.new_weeks(), edit rng)
    expect (revision.standing, revision.astray) == (afresh.standing, afresh.astray)
    expect revision.times == afresh.times
    expect (revision.strangers, revision.met_once) == (afresh.strangers, afresh.met_once)
  }
}
