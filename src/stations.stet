// A draft's count of the visits that satisfy each required station, as people are moved about.
//
// It's right after every swap in any week, and can say which stations are missed, as mending them
// needs. A board misses none, and only asks who has to stay put, so it has the quicker visits.stet.
import ./people { Person, max_people }
import ./term { Requirement, Weeks }

type Tally { weeks: Weeks, visits: Int = 0 }

// There's a list of tallies for each workshop and person. Most have one item or none.
pub type Stations { tallies: List<List<Tally>> }

pub fn Stations.new(workshop_count: Size, requirements: [Requirement]) -> Stations {
  var tallies = List.filled_by(workshop_count * max_people, _ => List<Tally>())
  for each in requirements {
    tallies[slot(each.workshop, each.person)].push(Tally { weeks: each.weeks })
  }

  Stations { tallies }
}

// Adds 1 to the person's visits, or -1 to take one back.
pub fn Stations.add(edit self, week: Size, person: Person, workshop: Size, visits: Int) {
  for edit tally in @tallies[slot(workshop, person)] {
    if tally.weeks.has(week) { tally.visits += visits }
  }
}

// Returns how many more requirements would be missed if the person changed workshop in that week.
pub inline fn Stations.score(self, week: Size, person: Person, from: Size, to: Size) -> Int {
  if from == to { return 0 }
  @count_with(week, person, from, visits: 1) - @count_with(week, person, to, visits: 0)
}

pub fn Stations.is_missed(self, requirement: Requirement) -> Bool {
  @tallies[slot(requirement.workshop, requirement.person)].has(Tally {
    weeks: requirement.weeks,
    visits: 0,
  })
}

// Returns one of the person's requirements for the workshop that has had no visit, if any has.
pub fn Stations.missed_by(self, person: Person, workshop: Size) -> Requirement? {
  tally = try @tallies[slot(workshop, person)].first_where(each => each.visits == 0)
  Requirement { person, workshop, weeks: tally.weeks }
}

pub fn Stations.missed(self) -> List<Requirement> {
  var found = List<Requirement>()
  for at, tallies in @tallies {
    for tally in tallies {
      if tally.visits > 0 { continue }
      found.push(Requirement {
        person: at % max_people,
        workshop: at / max_people,
        weeks: tally.weeks,
      })
    }
  }

  found
}

// Counts the requirements that cover this week and have had just so many visits.
inline fn Stations.count_with(
  self,
  week: Size,
  person: Person,
  workshop: Size,
  visits: Int,
) -> Int {
  @tallies[slot(workshop, person)].count(tally => tally.visits == visits and tally.weeks.has(week))
}

inline fn slot(workshop: Size, person: Person) -> Int { workshop * max_people + person }
