// The annealing search, written plainly. It makes one try at a time, and keeps a number for each
// pair. The real search has to make just the same choices from the same random words.
import random { Rng }
import ./draft { Draft, Swap }
import ./people { People, Person, has, only }
import ./plan { Week }

type Pass = broad | full_crews | pairs | repeats
type Search { draft: Draft, counts: [[Int; 64]; 64], rng: Rng, pass: Pass }

// In all but the broad pass, a new pair is worth more than any number of repeats.
const priceless = 1_000_000_000_000

pub fn improve(draft: Draft, past: [Week], swaps_per_week: Int, rng: Rng) -> List<Week> {
  var best = copy draft
  for pass in Pass.all {
    divisor = if pass is :broad { 1 } else { min(50, 4 * (draft.weeks.size - past.size)) }
    swaps = swaps_per_week.ceil_div(divisor)
    found = cool(if pass is :broad | :full_crews { draft } else { best }, past, pass, swaps, rng)
    if rank(past + found.new_weeks()) > rank(past + best.new_weeks()) { best = found }
    if pass is :broad and has_every_pair(found, past) { break }
  }

  best.new_weeks()
}

// A better plan has a higher rank.
fn rank(weeks: [Week]) -> (Int, Int) {
  counts = count_pairs(weeks)
  var met = -4 * weeks.sum(week => week.count(crew => crew.members.count_ones() == 1)), repeats = 0
  for a in 0..64 {
    for meetings in counts[a][..a] {
      met += Int(meetings > 0)
      repeats += meetings * (meetings - 1) / 2
    }
  }

  (met, -repeats)
}

fn count_pairs(weeks: [Week]) -> [[Int; 64]; 64] {
  var counts = [[0; 64]; 64]
  for crew in weeks.flatten() {
    people.each_member(crew.members, person => {
      people.each_member(crew.members & ~only(person), other => counts[person][other] += 1)
    })
  }

  counts
}

fn has_every_pair(draft: Draft, past: [Week]) -> Bool {
  counts = count_pairs(past + draft.new_weeks())
  draft.weeks[past.size..].all(week => {
    present = people.members(week.present)
    week.crews.all(crew => crew.count_ones() != 1)
      and present.all(a => present.all(b => a == b or counts[a][b] > 0 or has(draft.apart[a], b)))
  })
}

fn cool(draft: Draft, past: [Week], pass: Pass, swaps_per_week: Int, rng: Rng) -> Draft {
  var search = Search { draft, counts: count_pairs(past + draft.new_weeks()), rng, pass }
  var best = copy draft, cost = 0, lowest_cost = 0
  for stage in 0..100 {
    temperature = 4.0 * (0.25 / 4.0).pow(F64(stage) / 99.0)
    var left = swaps_per_week.ceil_div(100)
    while left > 0 {
      for week in past.size..draft.weeks.size {
        cost += search.try_swaps(week, min(left, 250), temperature)
      }

      left -= 250
    }

    if cost < lowest_cost { (best, lowest_cost) = (search.draft, cost) }
  }

  best
}

fn Search.try_swaps(edit self, week: Size, tries: Int, temperature: F64) -> Int {
  present = people.members(@draft.weeks[week].present)
  if present.is_empty() { return 0 }
  var added = 0, attempt = 0
  while attempt < tries {
    attempt += 1
    bits = @rng.next()
    kind = (bits / 1024) % 64
    person = present[scale(bits, present.size)]
    proposed = if kind % 8 == 0 {
      @draft.transfer(week, person, scale(bits <<% 24, @draft.bays.size))
    } else {
      @draft.trade(week, person, present[scale(bits <<% 24, present.size)])
    }

    swap = proposed else continue
    chance = (F64(bits % 1024) + 0.5) / 1024.0
    amount = (-temperature * chance.ln()).floor().to_int() else panic("a chance is above 0")
    from = @draft.weeks[week].bay_of[person]
    is_thinning = swap.partner is none and @draft.bays[swap.to].size <= @draft.bays[from].size
    allowance = match @pass {
      :broad | :repeats => amount
      :full_crews if is_thinning => -priceless / 2
      else => amount / 4 * priceless + amount % 4
    }

    if @cost_of(swap) > allowance {
      if kind == 0 {
        added += @try_move_of_two(swap, present[@rng.below(present.size)], allowance)
      }
    } else if @draft.rules_broken_by(swap) == 0 {
      added += @try_all([swap], allowance)
    } else {
      var legs = List<Swap>()
      if @find_circuit(swap, edit legs) and legs.sum(leg => @cost_of(leg)) <= allowance {
        added += @try_all(legs, allowance)
      }

      attempt += legs.size
    }
  }

  added
}

fn scale(bits: u64, limit: Size) -> Int { Int(bits.mul_high(u64(limit))) }

// Returns true if the legs that it adds are a whole circuit.
fn Search.find_circuit(edit self, first: Swap, edit legs: List<Swap>) -> Bool {
  partner = first.partner else return false
  gained = @draft.workshop_of(first.week, partner)
  var lost = @draft.workshop_of(first.week, first.person)
  if lost == gained or @causes_clash(first) { return false }

  start = max(@draft.first_week, first.week - 32)
  end = min(@draft.weeks.size, start + 64)
  var week = @rng.between(start, end - 1), misses = 0
  legs.push(first)
  while lost != gained {
    if misses == end - start { return false }
    week = if week + 1 == end { start } else { week + 1 }
    misses += 1
    present = @draft.weeks[week].present
    if not has(present, first.person) or not has(present, partner) { continue }
    if @draft.workshop_of(week, partner) != lost { continue }
    if @draft.workshop_of(week, first.person) == lost or legs.any(leg => leg.week == week) {
      continue
    }

    leg = @draft.trade(week, first.person, partner) else panic("they're in different workshops")
    if @causes_clash(leg) { return false }
    legs.push(leg)
    (lost, misses) = (@draft.workshop_of(week, first.person), 0)
  }

  true
}

fn Search.try_move_of_two(edit self, first: Swap, companion: Person, allowance: Int) -> Int {
  (left, joined) = @bystanders(first)
  fits_both = joined.count_ones() + 2 <= @draft.bays[first.to].size
  var proposed: Swap? = none
  if left.count_ones() == 1 {
    to = if fits_both { first.to } else { @rng.below(@draft.bays.size) }
    if fits_both or to != first.to {
      proposed = @draft.transfer(first.week, left.trailing_zeros(), to)
    }
  } else if joined == 0 and fits_both and companion != first.person {
    proposed = @draft.transfer(first.week, companion, first.to)
  }

  @try_all([first, proposed else return 0], allowance)
}

// Makes all of the swaps, or none if together they cost too much or break a rule.
fn Search.try_all(edit self, swaps: [Swap], allowance: Int) -> Int {
  var cost = 0, broken = 0, undos = List<Swap>()
  for swap in swaps {
    cost += @cost_of(swap)
    broken += @draft.rules_broken_by(swap)
    undos.push(Swap { ..swap, to: @draft.weeks[swap.week].bay_of[swap.person] })
    @apply(swap)
  }

  if cost <= allowance and broken == 0 { return cost }
  for undo in reverse undos { @apply(undo) }
  0
}

fn Search.bystanders(self, swap: Swap) -> (People, People) {
  drafted = @draft.weeks[swap.week]
  movers = only(swap.person) | only(swap.partner else swap.person)
  (drafted.crews[drafted.bay_of[swap.person]] & ~movers, drafted.crews[swap.to] & ~movers)
}

fn Search.causes_clash(self, swap: Swap) -> Bool {
  (left, joined) = @bystanders(swap)
  (@draft.apart[swap.person] & joined) != 0
    or (swap.partner is some(partner) and (@draft.apart[partner] & left) != 0)
}

fn Search.cost_of(self, swap: Swap) -> Int {
  (left, joined) = @bystanders(swap)
  cost = @cost_of_moving(swap.person, left, joined)
  if swap.partner is some(partner) { return cost + @cost_of_moving(partner, joined, left) }
  cost + 4 * @reward() * (alone_after_joining(joined) - alone_after_joining(left))
}

fn Search.cost_of_moving(self, person: Person, left: People, joined: People) -> Int {
  var cost = 0
  people.each_member(joined, other => cost += @meeting_cost(@counts[person][other]))
  people.each_member(left, other => cost -= @meeting_cost(@counts[person][other] - 1))
  cost
}

fn Search.meeting_cost(self, earlier: Int) -> Int {
  if earlier == 0 { -@reward() } else { earlier }
}

fn Search.reward(self) -> Int {
  if @pass is :broad { 4 } else { priceless }
}

fn alone_after_joining(others: People) -> Int { Int(others == 0) - Int(others.count_ones() == 1) }

fn Search.apply(edit self, swap: Swap) {
  (left, joined) = @bystanders(swap)
  @count(swap.person, left, -1)
  @count(swap.person, joined, 1)
  if swap.partner is some(partner) {
    @count(partner, joined, -1)
    @count(partner, left, 1)
  }

  @draft.apply(swap)
}

fn Search.count(edit self, person: Person, others: People, change: Int) {
  people.each_member(others, other => {
    @counts[person][other] += change
    @counts[other][person] += change
  })
}
