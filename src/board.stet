// A plan that keeps the rules, laid out so that swaps are quick to score and to make.
//
// One week is open at a time, and its meetings are left out of the counts. What a pair costs in
// that week then doesn't depend on its other crews, and neither does who is tied to a workshop. So
// a swap changes just two words, and the counts catch up when another week is opened.
part proofs/board, proofs/swaps

import ./costs { Weighing }
import ./draft { Draft }
import ./meetings { Layer, Meetings }
import ./people { People, Person, max_people, only }
import ./plan { Week, are_counted, as_week }
import ./seating { Seating, are_crewmates, traded, transferred }
import ./term { Bay, Term }
import ./visits { Visits }

// `weeks` covers the whole term, but those before `first_week` are past, and are left empty.
pub type Board {
  pub readonly past: ProofOnly<List<Week>>,
  pub weighing: Weighing = :blended,
  pub readonly everyone: People,
  pub readonly bays: List<Bay>,
  pub readonly closed: List<List<Bool>>,  // the bays that can't be used, by week and then by bay
  pub readonly apart: Layer,
  pub readonly first_week: Size,
  pub readonly weeks: List<Seating>,
  pub readonly week: Size,          // the one that's open
  pub readonly meetings: Meetings,  // in all the others
  pub readonly pinned: People,      // who would miss a station if they changed workshop this week
  has_changed: Bool = false,
  crewmates: List<Layer>,       // as they were when each week was last closed
  pub readonly visits: Visits,  // likewise
}
  claim @past.size == @first_week and @first_week <= @week < @weeks.size
  claim @crewmates.size == @weeks.size and @closed.size == @weeks.size
  claim every at in @first_week..@weeks.size {
    has_room(@bays, @closed[at], @weeks[at].crews) and @weeks[at].present & ~@everyone == 0
  }
  claim every at in @first_week..@weeks.size {
    are_crewmates(@crewmates[at], @weeks[at].crews) or (at == @week and @has_changed)
  }
  // The counts are always exact, for the past and for every week but the open one.
  claim are_counted(@meetings, laid_out(@past, @bays, crews_of(@weeks)).without(@week))

// The draft has to keep every rule. Its last week is left open.
pub fn Board.new(term: Term, past: [Week], take draft: Draft) -> Board {
  require draft.first_week == past.size, past.size < draft.weeks.size
  require draft.closed.size == draft.weeks.size
  claim result.past == past and result.planned() == past + draft.proposal()

  (everyone, last) = (term.everyone(), draft.weeks.size - 1)
  var weeks = List.filled_by(past.size, _ => Seating(0, [], [0; max_people]))
  for week in past.size..draft.weeks.size {
    invariant weeks.size == week
    invariant every at in past.size..week { weeks[at].crews == draft.weeks[at].crews }
    invariant every at in past.size..week {
      has_room(draft.bays, draft.closed[at], weeks[at].crews) and weeks[at].present & ~everyone == 0
    }

    drafted = draft.weeks[week]
    if not fits(draft.bays, draft.closed[week], drafted.crews) or drafted.present & ~everyone != 0 {
      panic("a draft fits its term")
    }

    weeks.push(Seating(drafted.present, drafted.crews, drafted.bay_of))
  }

  var crewmates = List.filled(weeks.size, [People(0); max_people])
  var meetings = plan.count_meetings(past), visits = Visits.new(term, plan.outstanding(term, past))
  spec planned = laid_out(past, draft.bays, crews_of(weeks))
  proof laying_out_a_draft(past, draft, weeks)
  for week in past.size..weeks.size {
    invariant every at in past.size..week { are_crewmates(crewmates[at], weeks[at].crews) }
    invariant are_counted(meetings, planned[..week])

    weeks[week].find_crewmates(edit crewmates[week])
    proof crewmates_are_one_week(
      planned[..=week],
      week,
      draft.bays,
      weeks[week].crews,
      crewmates[week],
    )
    meetings.add_week(crewmates[week])
    visits.recount(week, draft.bays, weeks[week].crews)
  }

  proof crewmates_are_one_week(planned, last, draft.bays, weeks[last].crews, crewmates[last])
  meetings.remove_week(crewmates[last])
  Board {
    past: proof_only(past),
    everyone,
    bays: draft.bays,
    closed: draft.closed,
    apart: term.apart,
    first_week: past.size,
    weeks,
    week: last,
    meetings,
    pinned: visits.pinned(last),
    crewmates,
    visits,
  }
}

fn fits(bays: [Bay], closed: [Bool], crews: [People]) -> Bool {
  claim result == has_room(bays, closed, crews)

  crews.size == bays.size and closed.size == bays.size and every at, crew in crews {
    crew.count_ones() <= bays[at].size and (crew == 0 or not closed[at])
  }
}

// Closes the week that's open, and opens this one.
pub simd fn Board.open(edit self, week: Size) {
  require @first_week <= week < @weeks.size
  claim @week == week and @crews() == (old self).crews() and @is_same_term(old self)

  if @has_changed {
    @weeks[@week].find_crewmates(edit @crewmates[@week])
    @visits.recount(@week, @bays, @weeks[@week].crews)
  }

  spec planned = (old self).planned()
  proof crewmates_are_one_week(planned, @week, @bays, @weeks[@week].crews, @crewmates[@week])
  @meetings.add_week(@crewmates[@week])
  prove are_counted(@meetings, planned)

  proof crewmates_are_one_week(planned, week, @bays, @weeks[week].crews, @crewmates[week])
  @meetings.remove_week(@crewmates[week])
  (@week, @pinned, @has_changed) = (week, @visits.pinned(week), false)
}

pub inline fn Board.attendance(self) -> Size { @weeks[@week].present.count_ones() }

pub inline fn Board.attendee(self, at: Size) -> Person {
  proved require at < @attendance()
  claim @is_present(result)

  @weeks[@week].roll[at]
}

pub inline fn Board.bay_of(self, person: Person) -> Size { @weeks[@week].bay_of[person] }

pub inline fn Board.crew(self, bay: Size) -> People { @weeks[@week].crews[bay] }

pub inline fn Board.crewmates(self, person: Person) -> People {
  @crew(@bay_of(person)) & ~only(person)
}

// Returns true if the bay isn't the person's own, and is open and has a free place.
pub inline fn Board.has_room_for(self, person: Person, bay: Size) -> Bool {
  bay != @bay_of(person) and @crew(bay).count_ones() < @bays[bay].size and not @closed[@week][bay]
}

// Returns how much it would add to the cost if two people in different crews traded places.
pub inline fn Board.cost_of_trade(self, person: Person, partner: Person) -> Int {
  proved require @is_present(person), @is_present(partner)
  claim if @bay_of(person) != @bay_of(partner) {
    result == @cost_with(traded(@open_crews(), person, partner)) - @cost()
  }

  (left, joined) = (@crew(@bay_of(person)), @crew(@bay_of(partner)))
  both = left ^ joined ^ only(person) ^ only(partner)
  proof if @bay_of(person) != @bay_of(partner) { @weighing_a_trade(person, partner) }
  @weigh(
    layer => balance(layer[person], both, left) - balance(layer[partner], both, left),
    proof_only(Move { person, left: both & left, joined: both & ~left }),
    proof_only(Move { person: partner, left: both & ~left, joined: both & left }),
  )
}

// Returns how much it would add to the cost if the person went to a free place.
pub inline fn Board.cost_of_transfer(self, person: Person, to: Size) -> Int {
  proved require @is_present(person), to != @bay_of(person)
  claim result == @cost_with(transferred(@open_crews(), person, to)) - @cost()

  left = @crewmates(person)
  joined = @crew(to)
  proof @weighing_a_transfer(person, to)
  scores = @weigh(
    layer => balance(layer[person], left | joined, left) - left.count_ones(),
    proof_only(Move { person, left, joined }),
    proof_only(Move { person, left: 0, joined: 0 }),
  )

  scores
    - @weighing.reward * (joined.count_ones() - left.count_ones())
    + @weighing.alone_cost() * (alone_after_joining(joined) - alone_after_joining(left))
}

// Returns how many more of the group are in the crew that's joined than in the one that's left,
// plus the size of the one that's left. That takes one bit count, where the plain way takes two.
inline fn balance(group: People, both: People, left: People) -> Int {
  claim result
    == (group & (both & ~left)).count_ones()
      - (group & (both & left)).count_ones()
      + left.count_ones()

  ((group & both) ^ left).count_ones()
}

// Adds up some count in each layer, by what a bit there costs. This takes every meeting to earn the
// reward, and charges it back to pairs who've met before.
inline fn Board.weigh(
  self,
  count: fn(Layer) -> Int,
  first: ProofOnly<Move>,
  second: ProofOnly<Move>,
) -> Int {
  proved require every layer: Layer { count(layer) == first.gain_in(layer) + second.gain_in(layer) }
  claim result == first.score(@weighing, @other_weeks()) + second.score(@weighing, @other_weeks())

  repeats = @meetings.repeats
  var total = (1 + @weighing.reward) * count(@meetings.met)
  spec whole = first.score(@weighing, @other_weeks()) + second.score(@weighing, @other_weeks())
  proof first.adding_up(@weighing, @meetings, @other_weeks())
  proof second.adding_up(@weighing, @meetings, @other_weeks())

  // Most terms need no more than these three, which are quicker outside a loop.
  if repeats.size > 0 { total += count(repeats[0]) }
  prove whole == total + 2 * (first.gain_from(repeats, 1) + second.gain_from(repeats, 1))
  if repeats.size > 1 { total += 2 * count(repeats[1]) }
  prove whole == total + 4 * (first.gain_from(repeats, 2) + second.gain_from(repeats, 2))
  if repeats.size > 2 { total += 4 * count(repeats[2]) }
  var weight = 8
  for at in 3..repeats.size {
    invariant whole
      == total + weight * (first.gain_from(repeats, at) + second.gain_from(repeats, at))

    total += weight * count(repeats[at])
    weight *= 2
  }

  total
}

// Returns how many more people are alone once someone has joined these.
pub inline fn alone_after_joining(others: People) -> Int {
  Int(others == 0) - Int(others.count_ones() == 1)
}

// Returns true if a trade would put a pair together who should be apart.
pub inline fn Board.trade_clashes(self, person: Person, partner: Person) -> Bool {
  ((@apart[person] & @crewmates(partner)) | (@apart[partner] & @crewmates(person))) != 0
}

pub inline fn Board.trade_misses_station(self, person: Person, partner: Person) -> Bool {
  @misses_station(only(person) | only(partner), @bay_of(person), @bay_of(partner))
}

pub inline fn Board.allows_transfer(self, person: Person, to: Size) -> Bool {
  (@apart[person] & @crew(to)) == 0 and not @misses_station(only(person), @bay_of(person), to)
}

inline fn Board.misses_station(self, movers: People, bay: Size, other: Size) -> Bool {
  (@pinned & movers) != 0 and @bays[bay].workshop != @bays[other].workshop
}

pub inline fn Board.trade(edit self, person: Person, partner: Person) {
  proved require @is_present(person), @is_present(partner)
  claim @crews()
    == (old self).crews().with_item_at(@week, traded((old self).open_crews(), person, partner))
  claim @is_same_week(old self) and @other_weeks() == (old self).other_weeks()

  @weeks[@week].trade(person, partner)
  @has_changed = true
  proof editing_a_week(@past, @bays, old @weeks, @week, @weeks[@week])
}

pub inline fn Board.transfer(edit self, person: Person, to: Size) {
  proved require @is_present(person), to < @bays.size and @has_room_for(person, to)
  claim @crews()
    == (old self).crews().with_item_at(@week, transferred((old self).open_crews(), person, to))
  claim @is_same_week(old self) and @other_weeks() == (old self).other_weeks()
  claim every other: Person {
    @bay_of(other) == if other == person { to } else { (old self).bay_of(other) }
  }

  claim every bay, crew in (old self).open_crews() {
    @open_crews()[bay].count_ones()
      == crew.count_ones() + Int(bay == to) - Int(bay == (old self).bay_of(person))
  }

  proof sizes_after_transfer(@weeks[@week], person, to)
  @weeks[@week].transfer(person, to)
  @has_changed = true
  proof editing_a_week(@past, @bays, old @weeks, @week, @weeks[@week])
}

// Returns the weeks that follow the past.
pub fn Board.new_weeks(self) -> List<Week> {
  claim @past + result == @planned()

  @weeks[@first_week..].map(each => plan.in_workshops(@bays, each.crews))
}

// The plan that the board stands for, past included.
pub spec fn Board.planned(self) -> [Week] { laid_out(@past, @bays, @crews()) }

pub spec fn Board.other_weeks(self) -> [Week] { @planned().without(@week) }

pub spec fn Board.cost(self) -> Int { @weighing.of_plan(@planned()) }

// What the whole plan would cost with these crews in the open week.
pub spec fn Board.cost_with(self, crews: [People]) -> Int {
  @weighing.of_plan(laid_out(@past, @bays, @crews().with_item_at(@week, crews)))
}

// These are by week, and then by bay.
pub spec fn Board.crews(self) -> [[People]] { crews_of(@weeks) }

pub spec fn Board.open_crews(self) -> [People] { @weeks[@week].crews }

pub spec fn Board.is_present(self, person: Int) -> Bool { has_bit(@weeks[@week].present, person) }

// The two boards can differ only in who works where.
pub spec fn Board.is_same_term(self, other: Board) -> Bool {
  @past == other.past
    and @weighing == other.weighing
    and @bays == other.bays
    and @closed == other.closed
    and @everyone == other.everyone
    and @weeks.size == other.weeks.size
    and every at, each in @weeks { each.present == other.weeks[at].present }
}

// They have the same week open too.
pub spec fn Board.is_same_week(self, other: Board) -> Bool {
  @is_same_term(other) and @week == other.week
}

spec fn crews_of(weeks: [Seating]) -> [[People]] { weeks.map(each => each.crews) }

spec fn laid_out(past: [Week], bays: [Bay], crews: [[People]]) -> [Week] {
  opaque

  claim result.size == crews.size

  List.filled_by(crews.size, week => if week < past.size {
    past[week]
  } else {
    as_week(bays, crews[week])
  })
}

spec fn has_room(bays: [Bay], closed: [Bool], crews: [People]) -> Bool {
  crews.size == bays.size and closed.size == bays.size and every at, bay in bays {
    crews[at].count_ones() <= if closed[at] { 0 } else { bay.size }
  }
}
