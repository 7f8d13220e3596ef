// What the coordinator asks for. Weeks are counted from 0 here, and from 1 in files and messages.
import unicode
import ./people { People, Person, max_people }

pub const max_weeks = 520  // This limit comes from the owner.

// A workshop's room for one crew of up to `size`.
pub data Bay { workshop: Size, size: Size }

// The weeks from `start` up to, but not including, `end`.
pub data Weeks { start: Size, end: Size } where start < end

pub inline fn Weeks.has(self, week: Size) -> Bool { @start <= week < @end }

// Returns those that remain once the weeks before `first` have passed. Some have to.
pub fn Weeks.from(self, first: Size) -> Weeks { Weeks { start: max(@start, first), end: @end } }

pub fn Weeks.label(self) -> Text {
  if @end == @start + 1 { "week {@end}" } else { "weeks {@start + 1}-{@end}" }
}

// The person has to work in the workshop in at least one of the weeks.
pub data Requirement { person: Person, workshop: Size, weeks: Weeks }

// None of the workshop's crews runs in that week.
pub data Closure { workshop: Int, week: Int }

pub data Term {
  apprentices: List<Text> = [],
  workshops: List<Text> = [],
  bays: List<Bay> = [],                           // in order of workshop
  present: List<People> = [],                     // who is in school, for each week of the term
  apart: [People; max_people] = [0; max_people],  // who each person has to be kept from
  requirements: List<Requirement> = [],
  closures: Set<Closure> = Set(),
}

pub fn Term.week_count(self) -> Size { @present.size }

pub fn Term.is_closed(self, workshop: Int, week: Int) -> Bool {
  @closures.has(Closure { workshop, week })
}

// Returns whether each bay is closed in that week.
pub fn Term.closed_bays(self, week: Size) -> List<Bool> {
  @bays.map(bay => @is_closed(bay.workshop, week))
}

pub fn Term.closed_names(self, week: Size) -> List<Text> {
  claim result == @closed_in(week)

  var names = List<Text>()
  for workshop, name in @workshops {
    if @is_closed(workshop, week) { names.push(name) }
  }

  names
}

// Each closed workshop's name once, and no other, in the order of the term's list.
pub spec fn Term.closed_in(self, week: Int) -> [[u8]] {
  range_list(0, @workshops.size)
    .filter(workshop => @is_closed(workshop, week))
    .map(workshop => @workshops.get(workshop) else "")
}

pub fn Term.everyone(self) -> People {
  claim every person: Person { has_bit(result, person) == (person < @apprentices.size) }

  var group: People = 0
  for person in 0..@apprentices.size { group |= people.only(person) }
  group
}

pub fn Term.names(self, group: People) -> Text {
  claim result == @listing(group)

  people.members(group).map(person => @apprentices[person]).join(", ")
}

// Each member's name once, and no other, in the order of the term's list.
pub spec fn Term.listing(self, group: People) -> [u8] {
  people.members_of(group).map(person => @name_of(person)).join(", ")
}

pub spec fn Term.name_of(self, person: Int) -> [u8] { @apprentices.get(person) else "" }

pub fn Term.describe(self, requirement: Requirement) -> Text {
  claim result == @description(requirement)

  Requirement { person, workshop, weeks } = requirement
  "{@apprentices[person]} at {@workshops[workshop]} in {weeks.label()}"
}

pub spec fn Term.description(self, requirement: Requirement) -> [u8] {
  (first, last) = (requirement.weeks.start + 1, requirement.weeks.end)
  @name_of(requirement.person)
    + " at "
    + (@workshops.get(requirement.workshop) else "")
    + (if first == last { " in week {first}" } else { " in weeks {first}-{last}" })
}

pub fn Term.find_apprentice(self, name: Str) -> Person? { try find_name(@apprentices, name) }

pub fn Term.find_workshop(self, name: Str) -> Size? { find_name(@workshops, name) }

// Names match whatever their case, and however their accents were typed.
fn find_name(names: [Text], name: Str) -> Size? {
  key = unicode.name_key(name)
  names.find_where(known => unicode.name_key(known) == key)
}
