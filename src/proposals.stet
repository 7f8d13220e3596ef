// The swaps that are tried on a revision. Most people should stay put, so these look to the few who
// are astray, and to whatever the latest swaps have upset.
import random { Rng }
import ./draft { Draft, Swap }
import ./people { People, Person, has, max_people }
import ./repair { Clash, Fault }
import ./revision { Revision }

// Returns a swap for one of the group, which isn't empty. Half the time it takes them home.
pub fn for_one_of(revision: Revision, week: Size, group: People, edit rng: Rng) -> Swap? {
  draft = revision.draft
  person = one_of(group, edit rng)
  home = revision.homes[week][person]
  if home is some(bay) and has(revision.astray[week], person) and rng.chance(0.5) {
    // It's best to trade with someone who doesn't belong there, if there's anyone.
    visitors = draft.weeks[week].crews[bay] & revision.astray[week]
    if visitors != 0 and (not draft.has_room(week, bay) or rng.chance(0.5)) {
      return draft.trade(week, person, one_of(visitors, edit rng))
    }

    return repair.send(draft, week, person, bay, edit rng)
  }

  anywhere(draft, week, person, edit rng)
}

// Returns a swap that takes one of the group, which isn't empty, to the crew of someone whom they
// never meet.
pub fn to_a_stranger(revision: Revision, week: Size, group: People, edit rng: Rng) -> Swap? {
  (draft, person) = (revision.draft, one_of(group, edit rng))
  strangers = revision.strangers_of(week, person)
  if strangers == 0 { return none }
  repair.send(draft, week, person, draft.weeks[week].bay_of[one_of(strangers, edit rng)], edit rng)
}

// Returns a swap for anyone who's present.
pub fn for_anyone(draft: Draft, week: Size, edit rng: Rng) -> Swap? {
  anywhere(draft, week, one_of(draft.weeks[week].present, edit rng), edit rng)
}

inline fn anywhere(draft: Draft, week: Size, person: Person, edit rng: Rng) -> Swap? {
  if rng.chance(0.25) {
    return draft.transfer(week, person, rng.below(draft.bays.size))
  }

  draft.trade(week, person, one_of(draft.weeks[week].present, edit rng))
}

// Returns a swap that touches one of the two crews that `earlier` did.
pub fn near(revision: Revision, earlier: Swap, edit rng: Rng) -> Swap? {
  (draft, week) = (revision.draft, earlier.week)
  drafted = draft.weeks[week]
  bay = if rng.chance(0.5) { earlier.to } else { drafted.bay_of[earlier.person] }
  crew = drafted.crews[bay]
  if crew == 0 or (draft.has_room(week, bay) and rng.chance(0.25)) {
    return draft.transfer(week, one_of(drafted.present, edit rng), bay)
  }

  astray = crew & revision.astray[week]
  for_one_of(revision, week, if astray != 0 and rng.chance(0.75) { astray } else { crew }, edit rng)
}

// Returns a rule that's broken for someone whom a swap moved. `undo` is what would take it back.
pub fn fault_after(revision: Revision, undo: Swap) -> Fault? {
  if fault_of(revision, undo.week, undo.person, undo.to) is some(fault) { return fault }
  left_by_partner = revision.draft.weeks[undo.week].bay_of[undo.person]
  fault_of(revision, undo.week, try undo.partner, left_by_partner)
}

fn fault_of(revision: Revision, week: Size, person: Person, left: Size) -> Fault? {
  draft = revision.draft
  others = draft.clashes(week, person)
  if others != 0 {
    return :together(Clash { week, person, other: others.trailing_zeros() })
  }

  :missed(try draft.stations.missed_by(person, draft.bays[left].workshop))
}

// A large group is quicker to hit by chance than to count through.
pub inline fn one_of(group: People, edit rng: Rng) -> Person {
  while group.count_ones() >= max_people / 2 {
    person = rng.below(max_people)
    if has(group, person) { return person }
  }

  var rest = group
  for _ in 0..rng.below(group.count_ones()) { rest &= rest - 1 }
  rest.trailing_zeros()
}
