// Recognizes a plan that can't be beaten, so that the search can stop.
//
// No meeting costs less than a first one. So nothing is cheaper than weeks that have only first
// meetings, in crews of the best sizes for the number of people there.
import ./board { alone_cost, first_meeting_reward }
import ./meetings { Layer }
import ./people { each_member, max_people, only }
import ./plan { Week }
import ./term { Term }

pub type Ideal {
  met_before: Layer,
  week_costs: [Int; max_people + 1],  // the least that a week can cost, by how many are there
}

// This is the cost of a week that doesn't have enough places.
const no_way = Int.max_value()

pub fn Ideal.new(term: Term, past: [Week]) -> Ideal {
  var week_costs = [no_way; max_people + 1]
  week_costs[0] = 0

  // Take in one bay at a time. A week has no use for more bays than people, or for the smallest.
  for size in term.bays.map(bay => bay.size).sorted().last_items(max_people) {
    for count in reverse 1..=max_people {
      for here in 1..=min(size, count) {
        rest = week_costs[count - here]
        if rest != no_way {
          week_costs[count] = min(week_costs[count], rest + crew_cost(here))
        }
      }
    }
  }

  Ideal { met_before: plan.count_meetings(past).met, week_costs }
}

fn crew_cost(size: Int) -> Int {
  if size == 1 { alone_cost } else { -first_meeting_reward * (size * (size - 1) / 2) }
}

// `weeks` are those that follow the past.
pub fn Ideal.is_reached_by(self, weeks: [Week]) -> Bool {
  var met = copy @met_before, has_repeat = false
  for week in weeks {
    var count = 0, cost = 0
    for crew in week {
      count += crew.members.count_ones()
      cost += crew_cost(crew.members.count_ones())
      each_member(crew.members, person => {
        others = crew.members & ~only(person)
        if (met[person] & others) != 0 { has_repeat = true }
        met[person] |= others
      })
    }

    if has_repeat or cost > @week_costs[count] { return false }
  }

  true
}
