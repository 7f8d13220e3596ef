// Plans the weeks that follow the past. Three searches in turn propose them (searches.stet), and a
// plain check has the last word.
import random
import ./anneal
import ./draft { Draft }
import ./obstacles
import ./people { People, Person }
import ./plan { Crew, Week }
import ./regroup
import ./repair { Fault }
import ./searches { Effort }
import ./term { Requirement, Term }

pub type NoPlan =
  | impossible(Text)       // why no plan can exist
  | not_found(List<Text>)  // what was still wrong with the nearest miss

// Returns the whole term, past included. `old_plan` is only a hint, and may break any rule.
pub fn make_plan(term: Term, past: [Week], effort: Effort, old_plan: [Week] = []) -> List<Week> {
  require past.size <= term.week_count()
  claim if succeeds { plan.is_valid(term, past, result) }

  // These say what must never happen in other words than the check's, in case it has a slip.
  claim if succeeds {
    every week in 0..past.size { result[week] == past[week] }
  }

  claim if succeeds {
    every week in past.size..term.week_count() {
      is_harmless(term, term.present[week], result[week])
    }
  }

  // Nobody goes without a station that there was still time for.
  claim if succeeds {
    every each in term.requirements { each.weeks.end <= past.size or plan.is_done(each, result) }
  }

  // The coordinator is never told that no plan is possible when there is one.
  claim if fails NoPlan.impossible(_) {
    every weeks: List<Week> { not plan.keeps_rules(term, past, weeks) }
  }

  if obstacles.find(term, past) is some(reason) { fail NoPlan.impossible(reason) }
  proposed = search(term, past, effort, old_plan)
  if not plan.is_valid(term, past, proposed) { panic("the search's plan breaks a rule") }
  prove every week in past.size..term.week_count() {
    is_harmless(term, term.present[week], proposed[week])
  } by {
    checks_rule_out_harm(term, term.present[week], proposed[week])
  }

  proposed
}

// Repairs, anneals and regroups, and returns the whole term.
fn search(term: Term, past: [Week], effort: Effort, old_plan: [Week]) -> List<Week> {
  var rng = random.new(effort.seed), working = Draft.new(term, past, edit rng)
  var faults = repair.repair(edit working, effort.swaps_per_week, edit rng)

  // The past may leave very few ways to finish the term, but the old plan had found one.
  if not faults.is_empty() and old_plan.size > past.size {
    working = Draft.new(term, past, edit rng, old_plan)
    faults = repair.repair(edit working, effort.swaps_per_week, edit rng)
  }

  if not faults.is_empty() {
    fail NoPlan.not_found(faults.map(fault => describe(term, past.size, fault)))
  }

  annealed = anneal.improve(term, past, working, effort.swaps_per_week, rng)
  if not regroup.could_help(term, past, annealed) { return past + annealed }
  regroup.improve(term, past.size, past + annealed, effort, rng)
}

fn describe(term: Term, first_week: Size, fault: Fault) -> Text {
  match fault {
    :together(clash) => {
      pair = "{term.apprentices[clash.person]} and {term.apprentices[clash.other]}"
      "{pair} apart in week {clash.week + 1}"
    }
    :missed(owed) => term.describe(Requirement { ..owed, weeks: owed.weeks.from(first_week) })
  }
}

// Nobody has nowhere to go, is expected while away or in two places, or works with someone whom
// they should be kept from. No crew has more people than its bay has room for.
spec fn is_harmless(term: Term, present: People, crews: [Crew]) -> Bool {
  crews.size == term.bays.size
    and every at, crew in crews { crew.members.count_ones() <= term.bays[at].size }
    and every person: Person {
      has_bit(present, person) == any crew in crews { has_bit(crew.members, person) }
    }
    and every person: Person { crews.count(crew => has_bit(crew.members, person)) <= 1 }
    and every crew in crews {
      every a: Person, b: Person {
        if has_bit(term.apart[a], b) { not (has_bit(crew.members, a) and has_bit(crew.members, b)) }
      }
    }
}

proof fn checks_rule_out_harm(term: Term, present: People, crews: [Crew]) {
  require plan.places_everyone_once(present, crews)
  require plan.fits_workshops(term, crews), plan.keeps_pairs_apart(term, crews)
  claim is_harmless(term, present, crews)

  prove every person: Person {
    crews.count(crew => has_bit(crew.members, person)) == Int(has_bit(present, person))
  } by {
    count_same(
      crews,
      crew => has_bit(crew.members, person),
      crew => people.has(crew.members, person),
    )
  }
}
