// The planner's first search, which makes a draft keep the rules and pays no heed to pairs. The
// later searches use its ways of finding and mending a fault too.
//
// It takes each broken rule in turn, samples some swaps that would mend it, and makes the best.
// That often just passes the trouble to someone else, who passes it on until it meets some slack.
import random { Rng }
import ./draft { Draft, Swap }
import ./people { Person, has }
import ./term { Requirement }

const samples_per_fault = 32

// How often a swap is made though it breaks more rules than it mends, to get out of a dead end.
// No one rate suits every term, so each is used in turn for a spell of laps, each of which
// goes once through the faults.
const setback_chances = [0.03, 0.3, 0.2, 0.1]
const laps_per_spell = 500

// The best swaps can go round the same few drafts for good. So once every rate has had a spell, a
// swap is now and then made without being scored. Some dead ends take several such swaps close
// together, while a large term only settles if they're rare, so these rates take turns too.
const blind_chances = [0.01, 0.2, 0.002, 0.05]
const laps_per_cycle = laps_per_spell * setback_chances.size

pub data Clash { week: Size, person: Person, other: Person }
pub type Fault = together(Clash) | missed(Requirement)

// Returns nothing if the draft now keeps every rule. If the tries run out first, it returns what
// was wrong with the best draft that it saw.
pub fn repair(edit draft: Draft, tries_per_week: Int, edit rng: Rng) -> List<Fault> {
  week_count = draft.weeks.size - draft.first_week
  var tries_left = i128(tries_per_week) * week_count
  var faults = find_faults(draft), fewest = copy faults, lap = 0
  while not faults.is_empty() and tries_left > 0 {
    setback_chance = setback_chances[lap / laps_per_spell % setback_chances.size]
    cycle = lap / laps_per_cycle
    for fault in faults {
      if cycle > 0 and rng.chance(blind_chances[(cycle - 1) % blind_chances.size]) {
        if propose(draft, fault, edit rng) is some(swap) { draft.apply(swap) }
      } else {
        mend(edit draft, fault, setback_chance, edit rng)
      }
    }

    lap += 1

    // Looking over a week for faults takes about as long as a try.
    tries_left -= faults.size * samples_per_fault + week_count
    faults = find_faults(draft)
    if faults.size < fewest.size { fewest = faults }
  }

  fewest
}

pub fn find_faults(draft: Draft) -> List<Fault> {
  var faults = draft.stations.missed().map(requirement => Fault.missed(requirement))
  for week in draft.first_week..draft.weeks.size {
    people.each_member(draft.weeks[week].present, person => {
      people.each_member(draft.clashes(week, person), other => {
        if person < other { faults.push(:together(Clash { week, person, other })) }
      })
    })
  }

  faults
}

fn mend(edit draft: Draft, fault: Fault, setback_chance: F64, edit rng: Rng) {
  // A swap that was made for an earlier fault may have mended this one too.
  if is_mended(draft, fault) { return }
  var best: Swap? = none, least_broken = Int.max_value()
  for _ in 0..samples_per_fault {
    swap = propose(draft, fault, edit rng) else continue
    broken = draft.rules_broken_by(swap)
    if broken < least_broken { (best, least_broken) = (swap, broken) }
  }

  if best is some(swap) and (least_broken <= 0 or rng.chance(setback_chance)) { draft.apply(swap) }
}

pub fn is_mended(draft: Draft, fault: Fault) -> Bool {
  match fault {
    :together(clash) => not has(draft.clashes(clash.week, clash.person), clash.other)
    :missed(requirement) => not draft.stations.is_missed(requirement)
  }
}

pub fn propose(draft: Draft, fault: Fault, edit rng: Rng) -> Swap? {
  match fault {
    :together(clash) => {
      person = if rng.chance(0.5) { clash.person } else { clash.other }
      send(draft, clash.week, person, rng.below(draft.bays.size), edit rng)
    }
    :missed(requirement) => {
      week = rng.between(max(requirement.weeks.start, draft.first_week), requirement.weeks.end - 1)
      if not has(draft.weeks[week].present, requirement.person) { return none }
      send_to_station(draft, week, requirement, edit rng)
    }
  }
}

// Returns a swap that takes the person to any of the workshop's bays. They're there in that week.
pub fn send_to_station(draft: Draft, week: Size, station: Requirement, edit rng: Rng) -> Swap? {
  // Each workshop's bays are next to each other.
  first = draft.bays.partition_point(bay => bay.workshop < station.workshop)
  end = draft.bays.partition_point(bay => bay.workshop <= station.workshop)
  send(draft, week, station.person, rng.between(first, end - 1), edit rng)
}

// Returns a swap that takes the person to the bay, in place of any of its crew or to a free place.
pub fn send(draft: Draft, week: Size, person: Person, bay: Size, edit rng: Rng) -> Swap? {
  var crew = draft.weeks[week].crews[bay]
  if crew != 0 {
    choices = crew.count_ones() + Int(draft.has_room(week, bay))
    for _ in 0..rng.below(choices) { crew &= crew - 1 }
  }

  if crew == 0 { return draft.transfer(week, person, bay) }
  draft.trade(week, person, crew.trailing_zeros())
}
