// A draft that keeps its standing as swaps are made, for regroup.stet and revise.stet. It may be
// held up against a posted timetable.
//
// A board is quicker, but it has to keep the rules, and can only score swaps in one week at a time.
import random { Rng }
import ./board { alone_after_joining }
import ./costs { pairs_lost_alone }
import ./draft { Draft, Swap }
import ./meetings { Layer }
import ./moves
import ./people { People, Person, each_member, max_people, only }
import ./plan { Week }
import ./posted { Posted }
import ./ranking
import ./repair
import ./standing { Standing }
import ./term { Term }

// A person's home is the bay of their posted crew. Those who are astray are present but not at
// home, either because they've been moved or because they have none.
pub type Revision {
  pub readonly draft: Draft,
  pub readonly standing: Standing,
  pub readonly homes: List<[Size?; max_people]>,  // by week
  pub readonly astray: List<People>,              // likewise
  times: List<[Int; max_people]>,                 // how often each pair meets
  strangers: Layer = [0; max_people],             // the pairs who never do
  met_once: Layer = [0; max_people],              // and those who do just once
}

// `weeks` is the whole term. It may break the rules on pairs and stations, but no others. Nobody
// has a home, so no swap is a move.
pub fn Revision.new(term: Term, first_week: Size, weeks: [Week], edit rng: Rng) -> Revision {
  draft = Draft.in_own_bays(term, weeks[..first_week], weeks[first_week..], edit rng)
  (rank, meetings) = (ranking.measure(weeks), plan.count_meetings(weeks))
  broken = repair.find_faults(draft).size
  var revision = Revision {
    standing: Standing { broken, pairs: rank.pairs, repeats: rank.repeats },
    draft,
    homes: List.filled(weeks.size, [none; max_people]),
    astray: List.filled(first_week, u64(0)) + term.present[first_week..],
    times: List.filled(max_people, [0; max_people]),
  }

  for person in 0..max_people {
    for other in 0..max_people {
      if other != person {
        revision.set_times(person, other, meetings.count(person, other))
      }
    }
  }

  revision
}

// Does the same, but gives people their homes, and counts the moves from them.
pub fn Revision.around(term: Term, posted: Posted, weeks: [Week], edit rng: Rng) -> Revision {
  var revision = Revision(term, posted.start, weeks, edit rng)
  revision.standing.moves = moves.count(term, posted, weeks)
  for week in posted.start..weeks.size {
    each_member(term.present[week], person => {
      revision.homes[week][person] = moves.posted_bay(term, posted, week, person)
      revision.note_if_astray(week, person)
    })
  }

  revision
}

// Returns those whom the person never meets, but could in that week.
pub inline fn Revision.strangers_of(self, week: Size, person: Person) -> People {
  @strangers[person] & @draft.weeks[week].present & ~@draft.apart[person]
}

// Returns those who could meet a stranger in that week.
pub fn Revision.with_strangers(self, week: Size) -> People {
  var found: People = 0
  each_member(@draft.weeks[week].present, person => {
    found = with_member_if(@strangers_of(week, person) != 0, found, person)
  })

  found
}

// Returns what the swap would add to the standing, but for the repeats, which it leaves at 0.
pub inline fn Revision.effect_of(self, swap: Swap) -> Standing {
  (left, joined) = @draft.bystanders(swap)
  from = @draft.weeks[swap.week].bay_of[swap.person]
  effect = Standing {
    broken: @draft.rules_broken_by(swap),
    moves: @moves_by(swap.week, swap.person, from, swap.to),
    pairs: @pairs_by(swap.person, left, joined),
  }

  partner = swap.partner else return effect.plus(Standing {
    pairs: pairs_lost_alone * (alone_after_joining(left) - alone_after_joining(joined)),
  })

  effect.plus(Standing {
    moves: @moves_by(swap.week, partner, swap.to, from),
    pairs: @pairs_by(partner, joined, left),
  })
}

// This takes much longer than the rest of a swap's effect, and few tries need it.
pub fn Revision.repeats_added_by(self, swap: Swap) -> Int {
  (left, joined) = @draft.bystanders(swap)
  added = @repeats_by(swap.person, left, joined)
  partner = swap.partner else return added
  added + @repeats_by(partner, joined, left)
}

inline fn Revision.moves_by(self, week: Size, person: Person, from: Size, to: Size) -> Int {
  home = @homes[week][person]
  Int(home == from) - Int(home == to)
}

inline fn Revision.pairs_by(self, person: Person, left: People, joined: People) -> Int {
  (@strangers[person] & joined).count_ones() - (@met_once[person] & left).count_ones()
}

inline fn Revision.repeats_by(self, person: Person, left: People, joined: People) -> Int {
  times = @times[person]
  var repeats = 0
  each_member(left, other => repeats -= times[other] - 1)
  each_member(joined, other => repeats += times[other])
  repeats
}

// Makes the swap, and returns the one that takes it back.
pub fn Revision.apply(edit self, swap: Swap) -> Swap {
  (left, joined) = @draft.bystanders(swap)
  from = @draft.weeks[swap.week].bay_of[swap.person]
  @standing = @standing.plus(@effect_of(swap))
  @draft.apply(swap)
  @count_move(swap.week, swap.person, left, joined)
  if swap.partner is some(partner) { @count_move(swap.week, partner, joined, left) }
  Swap { ..swap, to: from }
}

fn Revision.count_move(edit self, week: Size, person: Person, left: People, joined: People) {
  @count_meetings(person, left, -1)
  @count_meetings(person, joined, 1)
  @note_if_astray(week, person)
}

inline fn Revision.count_meetings(edit self, person: Person, others: People, change: Int) {
  each_member(others, other => {
    times = @times[person][other]
    @standing.repeats += change * min(times, times + change)
    @set_times(person, other, times + change)
    @set_times(other, person, times + change)
  })
}

inline fn Revision.set_times(edit self, person: Person, other: Person, times: Int) {
  @times[person][other] = times
  @strangers[person] = with_member_if(times == 0, @strangers[person], other)
  @met_once[person] = with_member_if(times == 1, @met_once[person], other)
}

inline fn with_member_if(is_member: Bool, group: People, person: Person) -> People {
  (group & ~only(person)) | (u64(Int(is_member)) << person)
}

fn Revision.note_if_astray(edit self, week: Size, person: Person) {
  is_home = @homes[week][person] == @draft.weeks[week].bay_of[person]
  @astray[week] = with_member_if(not is_home, @astray[week], person)
}
