// A coordinator who makes up a term, writes its file, and checks a printed plan by hand. She uses
// none of the program's code, so this covers what the proofs take on trust: reading the term file.
import sim

// Weeks count from 1 here, as they do in the files.
data Station { name: Text, workshop: Text, first: Int, last: Int }
data Room { label: Text, workshop: Text, size: Int }
data Placement { week: Int, name: Text, room: Room }

pub type Timetable { placements: List<Placement> }

pub type Course {
  pub readonly weeks: Int,
  pub readonly names: List<Text>,
  rooms: List<Room> = [],
  away: Set<(Text, Int)> = Set(),
  closed: Set<(Text, Int)> = Set(),
  apart: Set<(Text, Text)> = Set(),
  stations: List<Station> = [],
  lines: List<Text> = [],
}

const odd_names: List<Text> = ["Zoë Li", "Summary", "Week 2", "O'Neil", "crew 1", "Ann", "Anna"]

// The rules are made to suit a random plan, so there's always one that keeps them.
pub fn any_course() -> Course {
  size = sim.one_of([1 + Sim.below(8), 1 + Sim.below(20), 64])
  var course = Course {
    weeks: 1 + Sim.below(6),
    names: List.filled_by(size, n => odd_names.get(n) else "P{n}"),
  }

  course.write("weeks: {course.weeks}")
  course.write("apprentices: {course.names.join(", ")}")
  places = size + Sim.below(4)
  while course.rooms.sum(room => room.size) < places { course.add_workshop() }
  for _ in 0..sim.one_of([0, 1, 4]) { course.add_closure(1) }
  for _ in 0..Sim.below(size + 1) { course.add_absence() }
  hidden = course.any_plan()
  for _ in 0..Sim.below(hidden.size + 1) { course.add_station(sim.one_of(hidden)) }
  for _ in 0..Sim.below(size + 1) { course.add_apart(hidden) }
  course
}

pub fn Course.file(self) -> Text { @lines.join("\n") }

fn Course.write(edit self, line: Str) { @lines.insert(Sim.below(@lines.size + 1), line) }

fn Course.add_workshop(edit self) {
  workshop: Text = odd_names.get(@rooms.size) else "W{@rooms.size}"
  sizes = List.filled_by(Sim.below(3), _ => Sim.below(6)) + [1 + Sim.below(5)]
  for at, size in sizes {
    label = if sizes.size == 1 { workshop } else { "{workshop}, crew {at + 1}" }
    @rooms.push(Room { label, workshop, size })
  }

  @write("workshop {workshop}: {sizes.map(size => "{size}").join(", ")}")
}

// Closes a workshop for a week or two, from the given week or later, and builds more if need be.
fn Course.add_closure(edit self, from: Int) {
  (workshop, first) = (sim.one_of(@rooms).workshop, from + Sim.below(@weeks - from + 1))
  last = min(first + Sim.below(2), @weeks)
  for week in first..=last {
    @closed.add((workshop, week))
    while @open_rooms(week).sum(room => room.size) < @names.size { @add_workshop() }
  }

  @write("closed {workshop.upper_ascii()}: {first}" + if last > first { "-{last}" } else { "" })
}

fn Course.open_rooms(self, week: Int) -> List<Room> {
  @rooms.filter(room => not @closed.has((room.workshop, week)))
}

fn Course.add_absence(edit self) {
  (name, first) = (sim.one_of(@names), 1 + Sim.below(@weeks))
  last = min(first + Sim.below(2), @weeks)
  for week in first..=last { @away.add((name, week)) }
  @write("absent {name.upper_ascii()}: {first}" + if last > first { "-{last}" } else { "" })
}

fn Course.any_plan(self) -> List<Placement> {
  var plan = List<Placement>()
  for week in 1..=@weeks {
    var free = @open_rooms(week).flat_map(room => List.filled_by(room.size, _ => room))
    for name in @present(week) {
      plan.push(Placement { week, name, room: free.swap_remove(Sim.below(free.size)) })
    }
  }

  plan
}

fn Course.present(self, week: Int) -> List<Text> {
  @names.filter(name => not @away.has((name, week)))
}

fn Course.add_station(edit self, visit: Placement) {
  (first, last) = (1 + Sim.below(visit.week), visit.week + Sim.below(@weeks - visit.week + 1))
  @stations.push_unique(Station { name: visit.name, workshop: visit.room.workshop, first, last })
  when = if first == 1 and last == @weeks { "" } else { ", {weeks_label(first, last)}" }
  @write("required {visit.room.workshop}{when}: {visit.name}")
}

fn weeks_label(first: Int, last: Int) -> Text {
  if first == last { "week {first}" } else { "weeks {first}-{last}" }
}

fn Course.add_apart(edit self, hidden: [Placement]) {
  group = Set.of(List.filled_by(2 + Sim.below(2), _ => sim.one_of(@names))).keys()
  if group.size < 2 or meetings(hidden.filter(each => group.has(each.name))).size > 0 { return }
  for a in group {
    for b in group { @apart.add((a, b)) }
  }

  @write("apart: {group.join(", ")}")
}

pub fn Course.add_leaver(edit self, name: Text, last_week: Int) {
  for week in last_week + 1..=@weeks { @away.add((name, week)) }
  @stations.retain(station => station.name != name or station.last <= last_week)
  @write("leaves {name}: after week {last_week}")
}

// Reads a plan that this course was given.
pub fn Course.timetable(self, printed: Str) -> Timetable {
  blocks = printed.split_text("\n\n").list()
  Timetable {
    placements: List.filled_by(@weeks, at => @check_week(at + 1, blocks[at].lines())).flatten(),
  }
}

// Changes the rules from the given week on. Those who were away are back, closed workshops are
// open, and there are new absences, closures, stations and pairs to keep apart. Together with the
// old rules, they may leave no plan.
pub fn Course.upset(edit self, timetable: Timetable, from: Int) {
  @lines.retain(line => not line.starts_with("absent "))
  @away.retain(absence => absence.1 < from)
  for _ in 0..Sim.below(3) {
    @away.add((sim.one_of(@names), from + Sim.below(@weeks - from + 1)))
  }

  for (name, week) in copy @away { @write("absent {name}: {week}") }

  @lines.retain(line => not line.starts_with("closed "))
  @closed.retain(closure => closure.1 < from)
  for (workshop, week) in copy @closed { @write("closed {workshop}: {week}") }
  for _ in 0..Sim.below(3) { @add_closure(from) }

  hidden = timetable.placements.filter(each => each.week < from)
    + @any_plan().filter(each => each.week >= from)
  for _ in 0..Sim.below(min(4, hidden.size + 1)) { @add_station(sim.one_of(hidden)) }
  for _ in 0..Sim.below(4) { @add_apart(hidden) }
}

// Returns how often each pair shared a crew, both ways round.
fn meetings(plan: [Placement]) -> Map<(Text, Text), Int> {
  var counts = Map<(Text, Text), Int>()
  for _, crew in plan.group_by(each => (each.week, each.room.label)) {
    for a in crew {
      for b in crew {
        if a != b { counts.increment((a.name, b.name)) }
      }
    }
  }

  counts
}

pub fn Course.check(self, printed: Str) {
  blocks = printed.split_text("\n\n").list()
  expect blocks.size == @weeks + 1
  plan = List.filled_by(@weeks, at => @check_week(at + 1, blocks[at].lines())).flatten()
  counts = meetings(plan)
  expect counts.all((pair, _) => not @apart.has(pair))
  expect @stations.all(station => is_done(station, plan))
  expect blocks[@weeks] == @summary(counts)
}

fn is_done(station: Station, plan: [Placement]) -> Bool {
  plan.any(each => {
    each.name == station.name
      and each.room.workshop == station.workshop
      and station.first <= each.week <= station.last
  })
}

fn Course.check_week(self, week: Int, lines: [Str]) -> List<Placement> {
  expect lines[0] == "Week {week}"
  var placed = List<Placement>(), closed = "", away = ""
  for line in lines[1..] {
    (label, some(names)) = line.trim().cut_text(": ") else panic("a crew's line has a colon")
    if label == "# Away" {
      away = names
      continue
    }

    if label == "# Closed" {
      expect away == ""
      closed = names
      continue
    }

    expect closed == ""
    room = @open_rooms(week).first_where(each => each.label == label)
      else panic("no such crew runs that week")
    for name in names.split_text(", ") { placed.push(Placement { week, name, room }) }
    expect placed.count(each => each.room == room) <= room.size
  }

  expect placed.map(each => each.name).sorted() == @present(week).sorted()
  expect away == @names.filter(name => @away.has((name, week))).join(", ")
  workshops = @lines.filter_map(line => line.cut(':').0.strip_prefix("workshop "))
  expect closed == workshops.filter(workshop => @closed.has((workshop, week))).join(", ")
  placed
}

fn Course.summary(self, counts: Map<(Text, Text), Int>) -> Text {
  classmates = @names.map(name => counts.count((pair, _) => pair.0 == name)).sorted()
  (low, high) = (classmates[0], classmates[@names.size - 1])
  range = if low == high { "{low}" } else { "{low} to {high}" }
  var text = "Summary\n"
  text.add(
    "  Pairs who work together: {counts.size / 2} of {@names.size * (@names.size - 1) / 2}\n"
  )
  text.add("  Classmates each works with: {range} of {@names.size - 1}\n")
  text.add("  Repeated pairings: {(counts.values().sum() - counts.size) / 2}\n")
  for at, name in @names {
    repeated = @names[at + 1..].filter_map(other => {
      count = counts.get((name, other)) else 0
      if count > 1 { some("{other} ({count} weeks)") } else { none }
    })

    if not repeated.is_empty() { text.add("    {name} with {repeated.join(", ")}\n") }
  }

  text
}

// Checks a plan that ends with its moves from the timetable. Returns how many there are, and how
// many of those could simply be taken back.
pub fn Course.check_moves(self, printed: Str, before: Timetable) -> (Int, Int) {
  (rest, some(ending)) = printed.cut_text("  Moves: ") else panic("a summary has its moves")
  @check(rest)
  plan = @timetable(rest).placements
  var lines = "", count = 0, needless = 0
  for name in @names {
    for now in plan.filter(each => each.name == name) {
      posted = before.placements.first_where(
        each => each.name == name and each.week == now.week
      ) else {
        lines.add("    {name} in week {now.week}: added to {now.room.label}\n")
        continue
      }

      if posted == now { continue }
      lines.add("    {name} in week {now.week}: from {posted.room.label} to {now.room.label}\n")
      count += 1
      needless += Int(@allows(plan.filter(each => each != now), posted))
    }
  }

  expect ending == "{count}\n{lines}"
  (count, needless)
}

// Returns true if a plan that lacks just this placement would keep the rules with it.
fn Course.allows(self, plan: List<Placement>, added: Placement) -> Bool {
  crew = plan.filter(each => each.week == added.week and each.room == added.room)
  whole = plan + [added]
  crew.size < added.room.size
    and not @closed.has((added.room.workshop, added.week))
    and crew.all(each => not @apart.has((each.name, added.name)))
    and @stations.all(station => station.name != added.name or is_done(station, whole))
}
