// A plan that keeps the rules, laid out so that swaps are quick to score and to make.
//
// One week is open at a time, and its meetings are left out of the counts. What a pair costs in
// that week then doesn't depend on its other crews, and neither does who is tied to a workshop. So
// a swap changes just two words, and the counts catch up when another week is opened.
import ./costs { alone_cost, first_meeting_reward }
import ./draft { Draft }
import ./meetings { Layer, Meetings }
import ./people { People, Person, has, max_people, only }
import ./plan { Crew, Week }
import ./term { Bay, Term }
import ./visits { Visits }

pub data Seating {
  present: People,
  roll: [u8; max_people],      // the same people, in order
  crews: List<People>,         // by bay
  bay_of: [Size; max_people],  // for those who are present
  crewmates: Layer,            // as they were when the week was last closed
}

// `weeks` covers the whole term, but those before `first_week` are past, and are left empty.
pub type Board {
  pub readonly bays: List<Bay>,
  pub readonly apart: Layer,
  pub readonly first_week: Size,
  pub readonly weeks: List<Seating>,
  pub readonly week: Size,          // the one that's open
  pub readonly meetings: Meetings,  // in all the others
  pub readonly pinned: People = 0,  // who would miss a station if they changed workshop this week
  has_changed: Bool = false,
  pub readonly visits: Visits,  // as they were when each week was last closed
}

// The draft has to keep every rule.
pub fn Board.new(term: Term, past: [Week], take draft: Draft) -> Board {
  require past.size < term.week_count()

  var board = Board {
    bays: term.bays,
    apart: term.apart,
    first_week: past.size,
    weeks: draft.weeks.map(seating => Seating {
      present: seating.present,
      roll: roll(seating.present),
      crews: seating.crews,
      bay_of: seating.bay_of,
      crewmates: [0; max_people],
    }),
    week: past.size,
    meetings: plan.count_meetings(past),
    visits: Visits.new(term, plan.outstanding(term, past)),
  }

  // Closing a week counts it, and the last one stays open.
  for week in past.size..term.week_count() {
    (board.week, board.has_changed) = (week, true)
    board.close()
  }

  board.lift(board.week)
  board
}

// Closes the week that's open, and opens this one.
pub simd fn Board.open(edit self, week: Size) {
  @close()
  @lift(week)
}

inline fn Board.close(edit self) {
  edit seating = @weeks[@week]
  if @has_changed {
    for person in 0..seating.present.bit_width() {
      seating.crewmates[person] = seating.crews[seating.bay_of[person]]
    }

    for person in 0..max_people {
      others = seating.crewmates[person] & ~only(person)
      seating.crewmates[person] = if has(seating.present, person) { others } else { 0 }
    }

    @visits.recount(@week, @bays, seating.crews)
  }

  @meetings.add_week(seating.crewmates)
}

inline fn Board.lift(edit self, week: Size) {
  @meetings.remove_week(@weeks[week].crewmates)
  (@week, @pinned, @has_changed) = (week, @visits.pinned(week), false)
}

pub inline fn Board.attendance(self) -> Size { @weeks[@week].present.count_ones() }

pub inline fn Board.attendee(self, at: Size) -> Person { @weeks[@week].roll[at] }

pub inline fn Board.bay_of(self, person: Person) -> Size { @weeks[@week].bay_of[person] }

pub inline fn Board.crew(self, bay: Size) -> People { @weeks[@week].crews[bay] }

pub inline fn Board.crewmates(self, person: Person) -> People {
  @crew(@bay_of(person)) & ~only(person)
}

// Returns true if the bay isn't the person's own, and has a free place.
pub inline fn Board.has_room_for(self, person: Person, bay: Size) -> Bool {
  bay != @bay_of(person) and @crew(bay).count_ones() < @bays[bay].size
}

// Returns how much it would add to the cost if two people in different crews traded places.
pub inline fn Board.cost_of_trade(self, person: Person, partner: Person) -> Int {
  left = @crew(@bay_of(person))
  both = left ^ @crew(@bay_of(partner)) ^ only(person) ^ only(partner)
  @weigh(layer => balance(layer[person], both, left) - balance(layer[partner], both, left))
}

// Returns how much it would add to the cost if the person went to a free place.
pub inline fn Board.cost_of_transfer(self, person: Person, to: Size) -> Int {
  left = @crewmates(person)
  joined = @crew(to)
  @weigh(layer => balance(layer[person], left | joined, left) - left.count_ones())
    - first_meeting_reward * (joined.count_ones() - left.count_ones())
    + alone_cost * (alone_after_joining(joined) - alone_after_joining(left))
}

// Returns how many more of the group are in the crew that's joined than in the one that's left,
// plus the size of the one that's left. That takes one bit count, where the plain way takes two.
inline fn balance(group: People, both: People, left: People) -> Int {
  ((group & both) ^ left).count_ones()
}

// Adds up some count in each layer, by what a bit there costs. This takes every meeting to earn the
// reward, and charges it back to pairs who've met before.
inline fn Board.weigh(self, count: fn(Layer) -> Int) -> Int {
  repeats = @meetings.repeats
  var total = (1 + first_meeting_reward) * count(@meetings.met)

  // Most terms need no more than these three, which are quicker outside a loop.
  if repeats.size > 0 { total += count(repeats[0]) }
  if repeats.size > 1 { total += 2 * count(repeats[1]) }
  if repeats.size > 2 { total += 4 * count(repeats[2]) }
  var weight = 8
  for at in 3..repeats.size {
    total += weight * count(repeats[at])
    weight *= 2
  }

  total
}

// Returns how many more people are alone once someone has joined these.
inline fn alone_after_joining(others: People) -> Int {
  Int(others == 0) - Int(others.count_ones() == 1)
}

// Returns true if a trade would put a pair together who should be apart.
pub inline fn Board.trade_clashes(self, person: Person, partner: Person) -> Bool {
  ((@apart[person] & @crewmates(partner)) | (@apart[partner] & @crewmates(person))) != 0
}

pub inline fn Board.trade_misses_station(self, person: Person, partner: Person) -> Bool {
  @misses_station(only(person) | only(partner), @bay_of(person), @bay_of(partner))
}

pub inline fn Board.allows_transfer(self, person: Person, to: Size) -> Bool {
  (@apart[person] & @crew(to)) == 0 and not @misses_station(only(person), @bay_of(person), to)
}

inline fn Board.misses_station(self, movers: People, bay: Size, other: Size) -> Bool {
  (@pinned & movers) != 0 and @bays[bay].workshop != @bays[other].workshop
}

pub inline fn Board.trade(edit self, person: Person, partner: Person) {
  edit seating = @weeks[@week]
  (from, to) = (seating.bay_of[person], seating.bay_of[partner])
  seating.crews[from] ^= only(person) ^ only(partner)
  seating.crews[to] ^= only(person) ^ only(partner)
  seating.bay_of[person] = to
  seating.bay_of[partner] = from
  @has_changed = true
}

pub inline fn Board.transfer(edit self, person: Person, to: Size) {
  edit seating = @weeks[@week]
  seating.crews[seating.bay_of[person]] ^= only(person)
  seating.crews[to] ^= only(person)
  seating.bay_of[person] = to
  @has_changed = true
}

// Returns the weeks that follow the past.
pub fn Board.new_weeks(self) -> List<Week> {
  @weeks[@first_week..].map(seating => {
    List.filled_by(@bays.size, bay => Crew {
      workshop: @bays[bay].workshop,
      members: seating.crews[bay],
    })
  })
}

fn roll(present: People) -> [u8; max_people] {
  var listed = [u8(0); max_people]
  for at, person in people.members(present) { listed[at] = u8(person) }
  listed
}
