// A plan that keeps the rules, laid out so that swaps are quick to score and to make.
//
// One week is open at a time, and its meetings are left out of the counts. What a pair costs in
// that week then doesn't depend on its other crews, and neither does who is tied to a workshop. So
// a swap changes just two words, and the counts catch up when another week is opened.
import ./draft { Draft }
import ./meetings { Layer, Meetings }
import ./people { People, Person, has, max_people, only }
import ./plan { Crew, Week }
import ./term { Bay, Term }
import ./visits { Visits }

// The search lowers a cost. A pair's first meeting takes this off it, and each later one adds the
// number of times that they'd met before, which spreads out the repeats that can't be avoided.
pub const first_meeting_reward = 4

// This is added for each crew of one.
pub const alone_cost = 16

pub data Seating {
  present: People,
  attendance: List<Person>,    // the same people, in order
  crews: List<People>,         // by bay
  bay_of: [Size; max_people],  // for those who are present
  crewmates: Layer,            // as they were when the week was last closed
}

// `weeks` covers the whole term, but those before `first_week` are past, and are left empty.
pub type Board {
  pub readonly bays: List<Bay>,
  pub readonly apart: Layer,
  pub readonly first_week: Size,
  pub readonly weeks: List<Seating>,
  pub readonly week: Size,          // the one that's open
  pub readonly meetings: Meetings,  // in all the others
  pub readonly pinned: People = 0,  // who would miss a station if they changed workshop this week
  has_changed: Bool = false,
  visits: Visits,
}

// The draft has to keep every rule.
pub fn Board.new(term: Term, past: [Week], draft: Draft) -> Board {
  require past.size < term.week_count()

  var board = Board {
    bays: term.bays,
    apart: term.apart,
    first_week: past.size,
    weeks: draft.weeks.map(seating => Seating {
      present: seating.present,
      attendance: people.members(seating.present),
      crews: seating.crews,
      bay_of: seating.bay_of,
      crewmates: [0; max_people],
    }),
    week: past.size,
    meetings: plan.count_meetings(past),
    visits: Visits.new(term.bays, term.week_count(), plan.outstanding(term, past)),
  }

  // Closing a week counts it, and the last one stays open.
  for week in past.size..term.week_count() {
    (board.week, board.has_changed) = (week, true)
    board.close()
  }

  board.lift(board.week)
  board
}

// Closes the week that's open, and opens this one.
pub simd fn Board.open(edit self, week: Size) {
  @close()
  @lift(week)
}

inline fn Board.close(edit self) {
  edit seating = @weeks[@week]
  if @has_changed {
    for person in seating.attendance {
      seating.crewmates[person] = seating.crews[seating.bay_of[person]] & ~only(person)
    }

    @visits.recount(@week, seating.crews)
  }

  @meetings.add_week(seating.crewmates)
}

inline fn Board.lift(edit self, week: Size) {
  @meetings.remove_week(@weeks[week].crewmates)
  (@week, @pinned, @has_changed) = (week, @visits.pinned(week), false)
}

pub inline fn Board.bay_of(self, person: Person) -> Size { @weeks[@week].bay_of[person] }

pub inline fn Board.crew(self, bay: Size) -> People { @weeks[@week].crews[bay] }

pub inline fn Board.crewmates(self, person: Person) -> People {
  @crew(@bay_of(person)) & ~only(person)
}

// Returns true if the bay isn't the person's own, and has a free place.
pub inline fn Board.has_room_for(self, person: Person, bay: Size) -> Bool {
  bay != @bay_of(person) and @crew(bay).count_ones() < @bays[bay].size
}

// Returns how much it would add to the cost if two people in different crews traded places.
pub inline fn Board.cost_of_trade(self, person: Person, partner: Person) -> Int {
  left = @crewmates(person)
  joined = @crewmates(partner)
  @cost_of_moving(person, left, joined) + @cost_of_moving(partner, joined, left)
}

// Returns how much it would add to the cost if the person went to a free place.
pub inline fn Board.cost_of_transfer(self, person: Person, to: Size) -> Int {
  left = @crewmates(person)
  joined = @crew(to)
  @cost_of_moving(person, left, joined)
    - first_meeting_reward * (joined.count_ones() - left.count_ones())
    + alone_cost * (alone_after_joining(joined) - alone_after_joining(left))
}

// This takes every meeting to earn the reward, and charges it back to pairs who've met before.
inline fn Board.cost_of_moving(self, person: Person, left: People, joined: People) -> Int {
  var repeats = 0
  for layer in reverse @meetings.repeats {
    repeats =
      2 * repeats + (layer[person] & joined).count_ones() - (layer[person] & left).count_ones()
  }

  met = @meetings.met[person]
  repeats + (1 + first_meeting_reward) * ((met & joined).count_ones() - (met & left).count_ones())
}

// Returns how many more people are alone once someone has joined these.
inline fn alone_after_joining(others: People) -> Int {
  Int(others == 0) - Int(others.count_ones() == 1)
}

pub inline fn Board.allows_trade(self, person: Person, partner: Person) -> Bool {
  @allows_move(person, @bay_of(partner), @crewmates(partner))
    and @allows_move(partner, @bay_of(person), @crewmates(person))
}

pub inline fn Board.allows_transfer(self, person: Person, to: Size) -> Bool {
  @allows_move(person, to, @crew(to))
}

inline fn Board.allows_move(self, person: Person, to: Size, joined: People) -> Bool {
  (@apart[person] & joined) == 0
    and (not has(@pinned, person) or @bays[@bay_of(person)].workshop == @bays[to].workshop)
}

// Swaps that were made since the week was opened aren't counted yet.
pub fn Board.meets_every_station(self) -> Bool { @visits.are_all_made() }

pub inline fn Board.trade(edit self, person: Person, partner: Person) {
  from = @bay_of(person)
  @transfer(person, @bay_of(partner))
  @transfer(partner, from)
}

pub inline fn Board.transfer(edit self, person: Person, to: Size) {
  edit seating = @weeks[@week]
  seating.crews[seating.bay_of[person]] ^= only(person)
  seating.crews[to] ^= only(person)
  seating.bay_of[person] = to
  @has_changed = true
}

// Returns the weeks that follow the past.
pub fn Board.new_weeks(self) -> List<Week> {
  @weeks[@first_week..].map(seating => {
    List.filled_by(@bays.size, bay => Crew {
      workshop: @bays[bay].workshop,
      members: seating.crews[bay],
    })
  })
}
