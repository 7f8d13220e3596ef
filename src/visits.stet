// Who works in each workshop in each week, and so who has to stay there to get a required station.
//
// This is a board's count, which only catches up when a week is closed, so that a swap costs it
// nothing. A draft has to know at once just which stations a swap misses, so it uses stations.stet.
//
// Requirements that differ only in their person are handled together, in one word, and eight such
// words are handled side by side.
import masks
import ./people { People, Person, only }
import ./term { Bay, Requirement, Term, Weeks }

const group_size = 8

// One word for each station in a group.
type Across = [People; group_size]

// `counts` has each person's number of visits in binary, with bit k of all of them in counts[k].
type Group {
  workshops: [Size; group_size] = [0; group_size],
  required: Across = [0; group_size],
  has_spare: Across = [0; group_size],  // those with two visits or more
  counts: List<Across>,
}

// One week's part in a group. Nobody is wanted at a station that's for other weeks.
type Visit { group: Size, wanted: Across = [0; group_size], visitors: Across = [0; group_size] }

// `staff` is read this many weeks at a time, and has as many to spare at its end.
const stride = 16

pub type Visits {
  week_count: Size,
  staff: List<People>,  // by workshop, and then by week
  groups: List<Group> = [],
  by_week: List<List<Visit>>,
}

// Nobody has made a visit until their week is counted.
pub fn Visits.new(term: Term, requirements: [Requirement]) -> Visits {
  var stations = Map<(Size, Weeks), People>()
  for each in requirements {
    stations.get_or_insert((each.workshop, each.weeks), 0) |= only(each.person)
  }

  var visits = Visits {
    week_count: term.week_count(),
    staff: List.filled(term.workshops.size * term.week_count() + stride, u64(0)),
    by_week: List.filled_by(term.week_count(), _ => List<Visit>()),
  }

  // In order of weeks, so that each week has a part in few groups.
  listed = stations.map((station, required) => (station.0, station.1, required))
  for some_stations in listed.sorted_by(station => station.1.start).chunks(group_size) {
    visits.add_group(some_stations)
  }

  visits
}

fn Visits.add_group(edit self, stations: [(Size, Weeks, People)]) {
  var group = Group { counts: List.filled(u64(@week_count).bit_width(), [u64(0); group_size]) }
  for at, (workshop, weeks, required) in stations {
    (group.workshops[at], group.required[at]) = (workshop, required)
    for edit visits in @by_week[weeks.start..weeks.end] {
      if visits.last()?.group != @groups.size { visits.push(Visit { group: @groups.size }) }
      visits[visits.size - 1].wanted[at] = required
    }
  }

  @groups.push(group)
}

// Returns those for whom this week is their only visit to some station.
pub inline fn Visits.pinned(self, week: Size) -> People {
  var pinned: People = 0
  for visit in @by_week[week] {
    has_spare = @groups[visit.group].has_spare
    for at in 0..group_size { pinned |= visit.visitors[at] & ~has_spare[at] }
  }

  pinned
}

pub inline fn Visits.are_all_made(self) -> Bool {
  var missing: People = 0
  for group in @groups {
    for at in 0..group_size {
      missing |= group.required[at] & ~(group.counts[0][at] | group.has_spare[at])
    }
  }

  missing == 0
}

// Returns a bit for each week from `start` in which the person is in the workshop, and the other
// isn't. It may have up to 15 bits too many, past the `count` that are asked for.
pub inline fn Visits.weeks_with(
  self,
  workshop: Size,
  person: Person,
  other: Person,
  start: Size,
  count: Size,
) -> u64 {
  require count <= 64

  var found: u64 = 0
  for offset in 0..count by stride {
    first = workshop * @week_count + start + offset
    staff = @staff[first..first + stride]
    both = only(person) | only(other)
    found |= u64(masks.bitmask_x16(at => (staff[at] & both) == only(person))) << offset
  }

  found
}

// Counts these crews, in place of whichever were last counted for the week.
pub inline fn Visits.recount(edit self, week: Size, bays: [Bay], crews: [People]) {
  require bays.size == crews.size

  if @groups.is_empty() { return }  // Only stations and their circuits need `staff`.

  // Each workshop's bays are next to each other.
  var workshop = 0, staff: People = 0
  for at, bay in bays {
    staff = crews[at] | (if bay.workshop == workshop { staff } else { 0 })
    workshop = bay.workshop
    @staff[workshop * @week_count + week] = staff
  }

  for edit visit in @by_week[week] {
    edit group = @groups[visit.group]
    var visitors: Across = [0; group_size]
    for at in 0..group_size {
      visitors[at] = @staff[group.workshops[at] * @week_count + week]
    }

    // A carry goes on past a bit that was 1, and a borrow past one that was 0.
    var gone: Across = [0; group_size], ripple: Across = [0; group_size]
    for at in 0..group_size {
      visitors[at] &= visit.wanted[at]
      gone[at] = visit.visitors[at] & ~visitors[at]
      ripple[at] = visit.visitors[at] ^ visitors[at]
    }

    var has_spare: Across = [0; group_size]
    for layer, edit words in group.counts {
      for at in 0..group_size {
        (words[at], ripple[at]) = (words[at] ^ ripple[at], ripple[at] & (words[at] ^ gone[at]))
        if layer > 0 { has_spare[at] |= words[at] }
      }
    }

    (visit.visitors, group.has_spare) = (visitors, has_spare)
  }
}
