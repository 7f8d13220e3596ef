// Changes that take several swaps, for when a single one can't get anywhere.
import random { Rng }
import ./draft { Draft, Swap }
import ./people { Person, has, only }

// A chain looks for its links among this many weeks around its first.
const chain_reach = 64

// Makes a trade that would cost someone a required station, and makes up for it in other weeks.
//
// Say that Ada gives Ben her week in Welding, and gets his in Plumbing. Then she takes Ben's place
// in another week when he has Welding, which costs her some other workshop, and so on until the one
// that she gives up is Plumbing. Each then has the same workshops as before, in a different order.
//
// Returns what that added to the cost. It changes nothing if that would be more than the allowance,
// or would break a rule. `links` is left with one item for each swap that it scored.
pub simd fn try_chain(
  edit draft: Draft,
  first: Swap,
  allowance: Int,
  edit links: List<Swap>,
  edit rng: Rng,
) -> Int {
  links.clear()
  partner = first.partner else return 0
  gained = draft.workshop_of(first.week, partner)
  var lost = draft.workshop_of(first.week, first.person)
  if lost == gained or draft.causes_clash(first) { return 0 }

  start = max(draft.first_week, first.week - chain_reach / 2)
  end = min(draft.weeks.size, start + chain_reach)

  // The links' costs only add up exactly if no classmate is in two of them, so this is an estimate.
  var estimate = draft.cost_of(first), week = rng.between(start, end - 1), misses = 0
  links.push(first)
  while lost != gained {
    if misses == end - start { return 0 }
    week = if week + 1 == end { start } else { week + 1 }
    misses += 1
    present = draft.weeks[week].present
    if not has(present, first.person) or not has(present, partner) { continue }
    if draft.workshop_of(week, partner) != lost { continue }
    if draft.workshop_of(week, first.person) == lost or links.any(link => link.week == week) {
      continue
    }

    link = draft.trade(week, first.person, partner) else panic("they're in different workshops")
    if draft.causes_clash(link) { return 0 }
    links.push(link)
    estimate += draft.cost_of(link)
    (lost, misses) = (draft.workshop_of(week, first.person), 0)
  }

  if estimate > allowance { return 0 }
  try_all(edit draft, edit links, allowance)
}

// Makes a move to a free place that would leave someone alone, along with a second that mends that.
// Either the one who's left behind goes too, or `companion` joins the mover in an empty bay. This
// is how a crew is closed or opened. Returns what `try_chain` does.
pub simd fn try_move_of_two(
  edit draft: Draft,
  first: Swap,
  companion: Person,
  allowance: Int,
  edit rng: Rng,
) -> Int {
  seating = draft.weeks[first.week]
  left = seating.crews[seating.bay_of[first.person]] & ~only(first.person)
  joined = seating.crews[first.to]
  fits_both = joined.count_ones() + 2 <= draft.bays[first.to].size
  var proposed: Swap? = none
  if left.count_ones() == 1 {
    to = if fits_both { first.to } else { rng.below(draft.bays.size) }
    if fits_both or to != first.to {
      proposed = draft.transfer(first.week, left.trailing_zeros(), to)
    }
  } else if joined == 0 and fits_both and companion != first.person {
    proposed = draft.transfer(first.week, companion, first.to)
  }

  var swaps = [first, proposed else return 0]
  try_all(edit draft, edit swaps, allowance)
}

// Makes all of the swaps, or none if together they cost too much or break a rule. Returns what that
// added to the cost, and leaves in `swaps` the ones that would undo them.
inline fn try_all(edit draft: Draft, edit swaps: [Swap], allowance: Int) -> Int {
  var cost = 0, broken = 0
  for edit swap in swaps {
    cost += draft.cost_of(swap)
    broken += draft.rules_broken_by(swap)
    undo = draft.opposite(swap)
    draft.apply(swap)
    swap = undo
  }

  if cost <= allowance and broken == 0 { return cost }
  for undo in reverse swaps { draft.apply(undo) }
  0
}
