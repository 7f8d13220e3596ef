// Plans the weeks that follow the past. A search proposes them, and a plain check has the last
// word.
import random
import ./anneal
import ./draft { Draft }
import ./obstacles
import ./plan { Week }
import ./repair { Fault }
import ./term { Term }

pub data Effort { swaps_per_week: Int, seed: Int }

pub type NoPlan =
  | impossible(Text)       // why no plan can exist
  | not_found(List<Text>)  // what was still wrong with the nearest miss

// Returns the whole term, past included.
pub fn make_plan(term: Term, past: [Week], effort: Effort) -> List<Week> {
  require past.size <= term.week_count()
  claim if succeeds { plan.is_valid(term, past, result) }

  if obstacles.find(term, past) is some(reason) { fail NoPlan.impossible(reason) }
  proposed = past + search(term, past, effort)
  if not plan.is_valid(term, past, proposed) { panic("the search's plan breaks a rule") }
  proposed
}

fn search(term: Term, past: [Week], effort: Effort) -> List<Week> {
  var rng = random.new(effort.seed), working = Draft.new(term, past, edit rng)
  faults = repair.repair(edit working, effort.swaps_per_week, edit rng)
  if not faults.is_empty() {
    fail NoPlan.not_found(faults.map(fault => describe(term, fault)))
  }

  anneal.improve(edit working, effort.swaps_per_week, edit rng)
}

fn describe(term: Term, fault: Fault) -> Text {
  match fault {
    :together(clash) => {
      pair = "{term.apprentices[clash.person]} and {term.apprentices[clash.other]}"
      "{pair} apart in week {clash.week + 1}"
    }
    :missed(requirement) => term.describe(requirement)
  }
}
