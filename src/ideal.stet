// Recognizes a plan that can't be beaten, so that the search can stop.
//
// No meeting costs less than a first one. So nothing is cheaper than weeks that have only first
// meetings, in crews of the best sizes for the number of people there.
part proofs/ideal

import ./costs { ranked }
import ./meetings { Layer }
import ./people { People, Person, has, max_people, only }
import ./plan { Crew, Week, times_together }
import ./ranking { net_pairs }
import ./term { Bay, Term }

// The least that a week can cost, by how many are there.
type WeekCosts = [Int; max_people + 1]

pub type Ideal {
  pub readonly term: ProofOnly<Term>,
  pub readonly past: ProofOnly<List<Week>>,
  met_before: Layer,
  week_costs: WeekCosts,
}
  claim says_who_met(@met_before, @past)
  claim are_least(@week_costs, @term.bays)

// This is the cost of a week that doesn't have enough places.
const no_way = Int.max_value()

pub fn Ideal.new(term: Term, past: [Week]) -> Ideal {
  claim result.term == term and result.past == past

  var week_costs = [no_way; max_people + 1]
  week_costs[0] = 0
  for at, bay in term.bays {
    // The table is right for the bays that it has taken in so far.
    invariant are_least(week_costs, term.bays[..at])

    lowered = with_bay(week_costs, bay.size)
    proof one_more_bay(week_costs, lowered, term.bays[..=at])
    week_costs = lowered
  }

  Ideal {
    term: proof_only(term),
    past: proof_only(past),
    met_before: plan.count_meetings(past).met,
    week_costs,
  }
}

fn with_bay(week_costs: WeekCosts, size: Size) -> WeekCosts {
  claim every count in 0..=max_people { allows_for_bay(week_costs, size, count, result[count]) }

  var lowered = copy week_costs
  for count in 0..max_people + 1 { lowered[count] = least_with_bay(week_costs, size, count) }
  lowered
}

fn least_with_bay(week_costs: WeekCosts, size: Size, count: Size) -> Int {
  require count <= max_people
  claim allows_for_bay(week_costs, size, count, result)

  var least = no_way
  for here in 0..min(size, count) + 1 {
    rest = week_costs[count - here]
    if rest != no_way { least = min(least, rest + crew_cost(here)) }
  }

  least
}

fn crew_cost(size: Size) -> Int {
  claim result == ranked.of_strangers(size)

  if size == 1 { ranked.alone_cost() } else { -ranked.reward * (size * (size - 1) / 2) }
}

// `weeks` are those that follow the past.
pub fn Ideal.is_reached_by(self, weeks: [Week]) -> Bool {
  // The search never stops early at a plan if there's a better one.
  claim if result and plan.keeps_rules(@term, @past, @past + weeks) {
    every other: List<Week> {
      if plan.keeps_rules(@term, @past, other) {
        ranked.of_plan(@past + weeks) <= ranked.of_plan(other)
      }
    }
  }

  var met = copy @met_before
  for at, week in weeks {
    invariant ranked.of_plan(@past + weeks[..at])
      <= ranked.of_plan(@past) + least_for(@week_costs, weeks[..at])

    cost = cost_without_repeats(edit met, week, proof_only(@past + weeks[..at])) else return false
    if cost > @week_costs[week.sum(crew => crew.members.count_ones())] { return false }
  }

  prove every other: List<Week> {
    if plan.keeps_rules(@term, @past, @past + weeks) and plan.keeps_rules(@term, @past, other) {
      ranked.of_plan(@past) + least_for(@week_costs, weeks) <= ranked.of_plan(other)
    }
  } by {
    no_plan_costs_less(self, weeks, other, weeks.size)
  }

  true
}

// Returns true if nobody is alone in the weeks that follow the past, and all who could meet do.
pub fn has_every_pair(term: Term, past: [Week], weeks: [Week]) -> Bool {
  // The search never skips its ranked passes if some plan has more pairs, or fewer people alone.
  claim every other: List<Week> {
    if result and plan.keeps_rules(term, past, other) {
      net_pairs(other) <= net_pairs(past + weeks)
    }
  } by {
    no_plan_has_more_pairs(term, past, weeks, other)
  }

  if weeks.any(week => week.any(crew => crew.members.count_ones() == 1)) { return false }
  met = plan.count_meetings(past + weeks).met
  prove says_who_met(met, past + weeks)
  every week in past.size..term.week_count() { have_all_met(term.present[week], term.apart, met) }
}

fn have_all_met(group: People, apart: Layer, met: Layer) -> Bool {
  claim if result {
    every a: Person, b: Person {
      if a != b and has_bit(group, a) and has_bit(group, b) {
        has_bit(apart[a], b) or has_bit(met[a], b)
      }
    }
  }

  for person in 0..max_people {
    strangers = group & ~(only(person) | apart[person] | met[person])
    if has(group, person) and strangers != 0 { return false }
  }

  true
}

// Notes the week's meetings, and returns its cost if they're all first ones.
fn cost_without_repeats(edit met: Layer, week: Week, earlier: ProofOnly<List<Week>>) -> Int? {
  proved require says_who_met(met, earlier)
  claim if result is some(cost) {
    says_who_met(met, earlier + [week])
      and ranked.of_plan(earlier + [week]) == ranked.of_plan(earlier) + cost
  }

  var total = 0
  proof ranked.adding_an_empty_week(earlier)
  for at, crew in week {
    spec so_far = earlier + [week[..at]]

    invariant says_who_met(met, so_far)
    invariant ranked.of_plan(so_far) == ranked.of_plan(earlier) + total

    if not introduce(edit met, crew.members) { return none }
    prove week[..=at] == week[..at] + [crew]
    prove costs.are_strangers(so_far, crew.members)
    proof ranked.adding_a_crew(earlier, week[..at], crew)
    proof ranked.strangers_cost_least(so_far, crew.members)
    total += crew_cost(crew.members.count_ones())
  }

  total
}

// Notes that the crew have all met. Returns false if any of them had met already.
fn introduce(edit met: Layer, crew: People) -> Bool {
  claim if result { introduces(old met, met, crew, max_people) }

  if crew & (crew -% 1) == 0 { return true }  // It takes two to meet.
  for person in 0..max_people {
    if not has(crew, person) { continue }
    others = crew & ~only(person)
    if (met[person] & others) != 0 { return false }
    met[person] |= others
  }

  true
}

spec fn says_who_met(met: Layer, weeks: [Week]) -> Bool {
  every a: Person, b: Person { has_bit(met[a], b) == (times_together(weeks, a, b) > 0) }
}

// No way to fill the bays costs less than the table says.
spec fn are_least(week_costs: WeekCosts, bays: [Bay]) -> Bool {
  every crews: List<Crew> {
    if plan.fits_bays(bays, crews) and week_costs.get(head_count(crews)) is some(least) {
      least <= as_strangers(crews)
    }
  }
}

spec fn head_count(crews: [Crew]) -> Int { crews.sum(crew => crew.members.count_ones()) }

spec fn as_strangers(crews: [Crew]) -> Int {
  crews.sum(crew => ranked.of_strangers(crew.members.count_ones()))
}
