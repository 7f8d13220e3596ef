// The swaps that make up a chain in regroup.stet. So that a chain can't undo itself, nobody is
// moved twice in a week, unless they first only made way for someone, and now need to be somewhere
// else.
import random { Rng }
import ./draft { Draft, Swap }
import ./people { Person, has, only }
import ./proposals { one_of }
import ./repair { Clash }
import ./revision { Revision }
import ./term { Requirement }
import ./walk { Walk }

pub const sample_count = 10

// Mending a broken rule is reckoned to cost this many pairs.
const broken_price = 4.0

// What a chain has to see to next. A swap is given as the one that would take it back.
pub type Need =
  | visit(Size, Requirement)  // in this week
  | parting(Clash)            // its other person has to go
  | left_alone(Swap)
  | arrived_alone(Swap)

pub inline fn first(revision: Revision, edit rng: Rng) -> Swap? {
  draft = revision.draft
  week = rng.between(draft.first_week, draft.weeks.size - 1)
  present = draft.weeks[week].present
  if present == 0 { return none }
  person = one_of(present, edit rng)
  if revision.strangers_of(week, person) != 0 and rng.chance(0.3) {
    return proposals.to_a_stranger(revision, week, only(person), edit rng)
  }

  if rng.chance(0.5) {
    return draft.transfer(week, person, rng.below(draft.bays.size))
  }

  draft.trade(week, person, one_of(present, edit rng))
}

pub inline fn leaves_one_alone(draft: Draft, swap: Swap) -> Bool {
  (left, joined) = draft.bystanders(swap)
  swap.partner is none and (left.count_ones() == 1 or joined == 0)
}

// Broken rules come first, and the latest link's before the others'. Returns none if there's
// nothing to mend, or no way to.
pub fn need_after(walk: Walk, edit rng: Rng) -> Need? {
  for undo in reverse walk.undos {
    fault = proposals.fault_after(walk.revision, undo) else continue
    return match fault {
      :missed(station) => Need.visit(try week_for(walk, station, undo.week, edit rng), station)
      :together(clash) => Need.parting(clash)
    }
  }

  for undo in reverse walk.undos {
    drafted = walk.revision.draft.weeks[undo.week]
    if drafted.crews[undo.to].count_ones() == 1 { return :left_alone(undo) }
    if drafted.crews[drafted.bay_of[undo.person]].count_ones() == 1 { return :arrived_alone(undo) }
  }

  none
}

// Returns a week that the person can spare for the station, or failing that, any that they're
// there.
fn week_for(walk: Walk, station: Requirement, lost_in: Size, edit rng: Rng) -> Size? {
  draft = walk.revision.draft
  (start, end) = (max(station.weeks.start, draft.first_week), station.weeks.end)
  var week = rng.between(start, end - 1), fallback: Size? = none
  for _ in start..end {
    week = if week + 1 == end { start } else { week + 1 }
    if week == lost_in or not has(draft.weeks[week].present, station.person) { continue }
    from = draft.workshop_of(week, station.person)
    is_spare = draft.stations.score(week, station.person, from, station.workshop) < 0
    if (is_spare or fallback is none) and not was_sent(walk, week, station.person) {
      if is_spare { return week }
      fallback = week
    }
  }

  fallback
}

// Samples some swaps that would meet the need. Their prices are blurred, or a small term would
// always get the same chain.
pub fn cheapest(walk: Walk, need: Need, temperature: F64, edit rng: Rng) -> Swap? {
  var found: Swap? = none, lowest = F64.infinity()
  for _ in 0..sample_count {
    swap = propose(walk.revision.draft, need, edit rng) else continue
    if moves_again(walk, swap) { continue }
    effect = walk.revision.effect_of(swap)
    price = broken_price * F64(effect.broken) - F64(effect.pairs) + 2.0 * temperature * rng.float()
    if price < lowest { (found, lowest) = (swap, price) }
  }

  found
}

inline fn propose(draft: Draft, need: Need, edit rng: Rng) -> Swap? {
  match need {
    :visit(week, station) => repair.send_to_station(draft, week, station, edit rng)
    :parting(clash) =>
      repair.send(draft, clash.week, clash.other, rng.below(draft.bays.size), edit rng)

    // They go too, often to the same crew.
    :left_alone(undo) => {
      drafted = draft.weeks[undo.week]
      to = if rng.chance(0.25) { drafted.bay_of[undo.person] } else { rng.below(draft.bays.size) }
      draft.transfer(undo.week, drafted.crews[undo.to].trailing_zeros(), to)
    }

    // Someone joins them, often from the same crew.
    :arrived_alone(undo) => {
      drafted = draft.weeks[undo.week]
      left = drafted.crews[undo.to]
      companion =
        one_of(if left != 0 and rng.chance(0.5) { left } else { drafted.present }, edit rng)
      draft.transfer(undo.week, companion, drafted.bay_of[undo.person])
    }
  }
}

inline fn was_sent(walk: Walk, week: Size, person: Person) -> Bool {
  walk.undos.any(undo => undo.week == week and undo.person == person)
}

inline fn moves_again(walk: Walk, swap: Swap) -> Bool {
  was_sent(walk, swap.week, swap.person)
    or (swap.partner is some(partner) and walk.undos.any(undo => {
      undo.week == swap.week and (undo.person == partner or undo.partner == partner)
    }))
}
