// The plain version: a pair's count is the number of crews that had them both.
fn plain_count(crews: [People], a: Person, b: Person) -> Int {
  if a == b { 0 } else { crews.count(crew => has(crew, a) and has(crew, b)) }
}

fn meetings_of(crews: [People]) -> Meetings {
  var meetings = Meetings.new()
  for crew in crews { meetings.record(crew) }
  meetings
}

test "an overlap adds up the counts with a group" (crews: List<u64>, person: Person, group: u64) {
  counts = people.members(group).map(other => plain_count(crews, person, other))
  expect meetings_of(crews).overlap(person, group) == Overlap {
    met: counts.count(n => n > 0),
    met_once: counts.count(n => n == 1),
    repeats: counts.sum(n => max(n - 1, 0)),
  }
}

test "counts follow people in and out of crews" (moves: List<(Bool, u8)>, earlier: List<u8>) {
  var crews = earlier.map(crew => u64(crew)) + [0, 0], meetings = meetings_of(crews)
  for (is_first, number) in moves {
    person: Person = number % 8
    edit crew = crews[earlier.size + Int(is_first)]
    others = crew & ~only(person)
    if has(crew, person) { meetings.leave(person, others) } else { meetings.join(person, others) }
    crew ^= only(person)
  }

  for a in 0..8 {
    for b in 0..8 { expect meetings.count(a, b) == plain_count(crews, a, b) }
  }
}

test "a count climbs through many layers and back, in the top bit" {
  var meetings = Meetings.new()
  for n in 1..=1100 {
    meetings.join(0, only(63))
    expect meetings.count(0, 63) == n and meetings.count(63, 0) == n
  }

  for n in reverse 0..1100 {
    meetings.leave(63, only(0))
    expect meetings.count(0, 63) == n and meetings.count(63, 0) == n
  }

  expect meetings.met_by(0) == 0
}
