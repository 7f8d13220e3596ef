// A plan that's being worked on, with all that's needed to tell which rules a swap would break.
// Repair works on one directly, a revision has one inside it, and a board is built from one.
//
// A draft always has everyone who's present in one crew, no crew too large, and nobody in a bay
// that's closed. It may have pairs together who should be apart, and stations that are missed.
import random { Rng }
import ./people { People, Person, has, max_people, only }
import ./plan { Week }
import ./stations { Stations }
import ./term { Bay, Term }

// The person goes to another bay. Their partner, if they have one, comes back from it.
pub data Swap { week: Size, person: Person, to: Size, partner: Person? }

// A trade is the same whichever of the two is named first.
pub fn Swap.is_same_as(self, other: Swap) -> Bool {
  self == other or (@week == other.week and @person == other.partner and @partner == other.person)
}

// One week's crews by bay, and the bay of each person who's present.
pub data DraftWeek { present: People, crews: List<People>, bay_of: [Size; max_people] }

// `weeks` covers the whole term, but those before `first_week` are past, and are left empty.
pub type Draft {
  pub readonly bays: List<Bay>,
  pub readonly closed: List<List<Bool>>,  // by week, and then by bay
  pub readonly first_week: Size,
  pub readonly weeks: List<DraftWeek>,
  pub readonly stations: Stations,
  pub readonly apart: [People; max_people],
}

// Keeps as much of the old plan's crews as fits, and deals everyone else into crews at random. Each
// week after the past needs a place for all who are there.
pub fn Draft.new(term: Term, past: [Week], edit rng: Rng, old_plan: [Week] = []) -> Draft {
  var draft = Draft.empty(term, past)
  largest_first = by_size(term.bays)
  for week in past.size..term.week_count() {
    unseated = draft.keep_crews(week, old_plan.get(week) else [], largest_first)
    draft.deal(week, unseated, largest_first, edit rng)
  }

  draft
}

// Does the same, but keeps each crew in its own bay. `new_weeks` follow the past, and have a crew
// for each bay. They needn't reach the end of the term.
pub fn Draft.in_own_bays(term: Term, past: [Week], new_weeks: [Week], edit rng: Rng) -> Draft {
  var draft = Draft.empty(term, past)
  largest_first = by_size(term.bays)
  for week in past.size..term.week_count() {
    var unseated = term.present[week]
    for bay, crew in new_weeks.get(week - past.size) else [] {
      draft.fill(week, bay, crew.members, edit unseated)
    }

    draft.deal(week, unseated, largest_first, edit rng)
  }

  draft
}

fn Draft.empty(term: Term, past: [Week]) -> Draft {
  var draft = Draft {
    bays: term.bays,
    closed: List.filled_by(term.week_count(), week => term.closed_bays(week)),
    first_week: past.size,
    weeks: term.present.map(present => DraftWeek { present, crews: [], bay_of: [0; max_people] }),
    stations: Stations.new(term.workshops.size, plan.outstanding(term, past)),
    apart: term.apart,
  }

  for edit drafted in draft.weeks[past.size..] {
    drafted.crews = List.filled(term.bays.size, u64(0))
  }

  draft
}

// Returns the bays' positions, largest first.
fn by_size(bays: [Bay]) -> List<Size> {
  List.filled_by(bays.size, bay => Size(bay)).sorted_by(bay => -bays[bay].size)
}

// Gives the largest crews their workshop's largest bays, so they all fit if there's any way that
// they can. Returns those who still need a place.
fn Draft.keep_crews(edit self, week: Size, crews: Week, largest_first: [Size]) -> People {
  present = @weeks[week].present
  var unseated = present
  for crew in crews.sorted_by(each => -(each.members & present).count_ones()) {
    bay = largest_first.first_where(at => {
      @bays[at].workshop == crew.workshop and @weeks[week].crews[at] == 0
    }) else continue

    @fill(week, bay, crew.members, edit unseated)
  }

  unseated
}

// Seats as many of the crew as fit in an empty bay.
fn Draft.fill(edit self, week: Size, bay: Size, crew: People, edit unseated: People) {
  if @closed[week][bay] { return }
  for person in people.members(crew & unseated).first_items(@bays[bay].size) {
    @seat(week, person, bay)
    unseated &= ~only(person)
  }
}

// The largest bays are filled first. The search can split a crew that has too many repeats, but it
// seldom gathers people from full bays into a larger one, since the first to go lose crewmates.
fn Draft.deal(edit self, week: Size, unseated: People, largest_first: [Size], edit rng: Rng) {
  var waiting = people.members(unseated)
  rng.shuffle(edit waiting)
  var at = 0
  for person in waiting {
    while not @has_room(week, largest_first[at]) { at += 1 }
    @seat(week, person, largest_first[at])
  }
}

pub inline fn Draft.has_room(self, week: Size, bay: Size) -> Bool {
  @weeks[week].crews[bay].count_ones() < @bays[bay].size and not @closed[week][bay]
}

pub inline fn Draft.workshop_of(self, week: Size, person: Person) -> Size {
  @bays[@weeks[week].bay_of[person]].workshop
}

// Returns the person's crewmates who should be apart from them.
pub fn Draft.clashes(self, week: Size, person: Person) -> People {
  drafted = @weeks[week]
  drafted.crews[drafted.bay_of[person]] & @apart[person]
}

// Returns the swap in which two people trade places, unless they're in the same crew.
pub inline fn Draft.trade(self, week: Size, person: Person, partner: Person) -> Swap? {
  drafted = @weeks[week]
  to = drafted.bay_of[partner]
  if to == drafted.bay_of[person] { none } else { Swap { week, person, to, partner } }
}

// Returns the swap that takes the person to a free place in another bay, if there's one there.
pub inline fn Draft.transfer(self, week: Size, person: Person, to: Size) -> Swap? {
  if to == @weeks[week].bay_of[person] or not @has_room(week, to) { return none }
  Swap { week, person, to, partner: none }
}

// Returns how many more rules would be broken after the swap, which is negative if it mends some.
pub inline fn Draft.rules_broken_by(self, swap: Swap) -> Int {
  (left, joined) = @bystanders(swap)
  from = @workshop_of(swap.week, swap.person)
  to = @bays[swap.to].workshop
  broken = @clashes_of_moving(swap.person, left, joined)
    + @stations.score(swap.week, swap.person, from, to)
  partner = swap.partner else return broken
  broken + @clashes_of_moving(partner, joined, left) + @stations.score(swap.week, partner, to, from)
}

// Returns who stays put in the crew that the person leaves, and in the one that they join.
pub inline fn Draft.bystanders(self, swap: Swap) -> (People, People) {
  drafted = @weeks[swap.week]
  left = drafted.crews[drafted.bay_of[swap.person]] & ~only(swap.person)
  joined = drafted.crews[swap.to]
  (left, if swap.partner is some(partner) { joined & ~only(partner) } else { joined })
}

inline fn Draft.clashes_of_moving(self, person: Person, left: People, joined: People) -> Int {
  (@apart[person] & joined).count_ones() - (@apart[person] & left).count_ones()
}

pub fn Draft.apply(edit self, swap: Swap) {
  from = @weeks[swap.week].bay_of[swap.person]
  @unseat(swap.week, swap.person)
  if swap.partner is some(partner) {
    @unseat(swap.week, partner)
    @seat(swap.week, partner, from)
  }

  @seat(swap.week, swap.person, swap.to)
}

fn Draft.seat(edit self, week: Size, person: Person, bay: Size) {
  edit drafted = @weeks[week]
  drafted.crews[bay] |= only(person)
  drafted.bay_of[person] = bay
  @stations.add(week, person, @bays[bay].workshop, 1)
}

fn Draft.unseat(edit self, week: Size, person: Person) {
  edit drafted = @weeks[week]
  bay = drafted.bay_of[person]
  drafted.crews[bay] &= ~only(person)
  @stations.add(week, person, @bays[bay].workshop, -1)
}

// Returns the weeks that follow the past.
pub fn Draft.new_weeks(self) -> List<Week> {
  claim result == @proposal()

  @weeks[@first_week..].map(drafted => plan.in_workshops(@bays, drafted.crews))
}

pub spec fn Draft.proposal(self) -> [Week] {
  @weeks[min(@first_week, @weeks.size)..].map(drafted => plan.as_week(@bays, drafted.crews))
}
