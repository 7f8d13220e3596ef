// How one week's crews are related to the whole plan that a board stands for.
part of board

proof fn crewmates_are_one_week(
  planned: [Week],
  week: Int,
  bays: [Bay],
  crews: [People],
  crewmates: Layer,
) {
  require 0 <= week < planned.size and planned[week] == as_week(bays, crews)
  require are_crewmates(crewmates, crews)
  claim every a: Person, b: Person {
    plan.times_together(planned, a, b)
      == plan.times_together(planned.without(week), a, b) + Int(has_bit(crewmates[a], b))
  } by {
    prove as_week(bays, crews).map(crew => crew.members) == crews
    prove plan.crews_with_both(planned[week], a, b)
      == crews.count(crew => a != b and has_bit(crew, a) and has_bit(crew, b))
  }
}

proof fn editing_a_week(past: [Week], bays: [Bay], weeks: [Seating], week: Int, edited: Seating) {
  spec after = crews_of(weeks.with_item_at(week, edited))

  require 0 <= week < weeks.size

  claim after == crews_of(weeks).with_item_at(week, edited.crews)
  claim laid_out(past, bays, after).without(week)
    == laid_out(past, bays, crews_of(weeks)).without(week)

  prove every at in 0..weeks.size {
    at == week or laid_out(past, bays, after)[at] == laid_out(past, bays, crews_of(weeks))[at]
  }
}

proof fn sizes_after_transfer(before: Seating, person: Person, to: Size) {
  require has_bit(before.present, person)
  claim every bay, crew in before.crews {
    transferred(before.crews, person, to)[bay].count_ones()
      == crew.count_ones() + Int(bay == to) - Int(bay == before.bay_of[person])
  } by {
    people.sizes_with_and_without(crew, person)
  }
}

proof fn laying_out_a_draft(past: [Week], draft: Draft, weeks: [Seating]) {
  spec planned = laid_out(past, draft.bays, crews_of(weeks))

  require draft.first_week == past.size, past.size <= weeks.size, weeks.size == draft.weeks.size
  require every at in past.size..weeks.size { weeks[at].crews == draft.weeks[at].crews }

  claim planned == past + draft.proposal()
}
