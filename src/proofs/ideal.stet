// Why no plan costs less than the table of weeks says.
part of ideal

spec fn introduces(before: Layer, after: Layer, crew: People, count: Int) -> Bool {
  every a: Person, b: Person {
    if a < count and a != b and has_bit(crew, a) and has_bit(crew, b) {
      has_bit(after[a], b) and not has_bit(before[a], b)
    } else {
      has_bit(after[a], b) == has_bit(before[a], b)
    }
  }
}

// However many of `count` people work in one more bay of this size, they cost `least` or more.
spec fn allows_for_bay(week_costs: WeekCosts, size: Int, count: Int, least: Int) -> Bool {
  every rest, cost in week_costs {
    if 0 <= count - rest <= size and cost != no_way {
      least <= cost + ranked.of_strangers(count - rest)
    }
  }
}

spec fn least_for(week_costs: WeekCosts, weeks: [Week]) -> Int {
  weeks.sum(week => week_costs.get(head_count(week)) else 0)
}

proof fn one_more_bay(before: WeekCosts, after: WeekCosts, bays: [Bay]) {
  spec last = bays.size - 1

  require last >= 0 and are_least(before, bays[..last])
  require every count in 0..=max_people {
    allows_for_bay(before, bays[last].size, count, after[count])
  }

  claim are_least(after, bays)

  prove every crews: List<Crew> {
    if plan.fits_bays(bays, crews) and 0 <= head_count(crews) <= max_people {
      after[head_count(crews)] <= as_strangers(crews)
    }
  } by {
    others = crews[..last]
    costs_are_finite(others)
  }
}

proof fn costs_are_finite(crews: [Crew]) {
  claim as_strangers(crews) <= ranked.alone_cost() * head_count(crews)

  if crews.size > 0 { costs_are_finite(crews[..crews.size - 1]) }
}

proof fn no_week_costs_less(earlier: [Week], crews: [Crew]) {
  claim ranked.of_plan(earlier + [crews]) >= ranked.of_plan(earlier) + as_strangers(crews)

  if crews.last() is some(last) {
    others = crews[..crews.size - 1]
    no_week_costs_less(earlier, others)
    ranked.adding_a_crew(earlier, others, last)
    ranked.strangers_cost_least(earlier + [others], last.members)
  } else {
    ranked.adding_an_empty_week(earlier)
  }
}

// This is about the other plan's first `count` new weeks.
proof fn no_plan_costs_less(ideal: Ideal, weeks: [Week], other: [Week], count: Int) {
  require plan.keeps_rules(ideal.term, ideal.past, ideal.past + weeks)
  require plan.keeps_rules(ideal.term, ideal.past, other), 0 <= count <= weeks.size
  claim ranked.of_plan(other[..ideal.past.size + count])
    >= ranked.of_plan(ideal.past) + least_for(ideal.week_costs, weeks[..count])

  if count > 0 {
    week = ideal.past.size + count - 1
    no_plan_costs_less(ideal, weeks, other, count - 1)
    no_week_costs_less(other[..week], other[week])
    plan.crews_add_up(ideal.term.present[week], other[week])
  }
}

proof fn no_plan_has_more_pairs(term: Term, past: [Week], weeks: [Week], other: [Week]) {
  require plan.keeps_rules(term, past, other)
  require every week in weeks {
    every crew in week { crew.members.count_ones() != 1 }
  }

  require every week in past.size..term.present.size {
    every a: Person, b: Person {
      if a != b and has_bit(term.present[week], a) and has_bit(term.present[week], b) {
        has_bit(term.apart[a], b) or times_together(past + weeks, a, b) > 0
      }
    }
  }

  claim net_pairs(other) <= net_pairs(past + weeks)

  rest = other[past.size..]
  prove other == past + rest
  prove every a: Person, b: Person {
    if times_together(past + weeks, a, b) == 0 { times_together(other, a, b) == 0 }
  } by {
    prove every at in 0..rest.size { plan.crews_with_both(rest[at], a, b) == 0 } by {
      week = past.size + at
      prove plan.is_seated(term.bays, term.present[week], other[week])
      prove plan.crews_with(other[week], a) == Int(has_bit(term.present[week], a))
      prove plan.crews_with(other[week], b) == Int(has_bit(term.present[week], b))
    }

    prove times_together(rest, a, b) == 0
  }

  prove costs.pairs(max_people).count(pair => times_together(other, pair.0, pair.1) > 0)
    <= costs.pairs(max_people).count(pair => times_together(past + weeks, pair.0, pair.1) > 0)
  prove weeks.sum(week => week.count(crew => crew.members.count_ones() == 1)) == 0
}
