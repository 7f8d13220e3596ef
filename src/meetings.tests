// The plain version: a pair's count is the number of crews that had them both.
fn plain_count(crews: [People], a: Person, b: Person) -> Int {
  if a == b { 0 } else { crews.count(crew => has(crew, a) and has(crew, b)) }
}

fn meetings_of(crews: [People]) -> Meetings {
  var meetings = Meetings.new()
  for crew in crews { meetings.record(crew) }
  meetings
}

fn crewmates_in(crew: People) -> Layer {
  var crewmates: Layer = [0; max_people]
  for person in people.members(crew) { crewmates[person] = crew & ~only(person) }
  crewmates
}

test "counts follow people in and out of crews" (moves: List<(Bool, u8)>, earlier: List<u8>) {
  var crews = earlier.map(crew => u64(crew)) + [0, 0], meetings = meetings_of(crews)
  for (is_first, number) in moves {
    edit crew = crews[earlier.size + Int(is_first)]
    meetings.remove_week(crewmates_in(crew))
    crew ^= only(number % 8)
    meetings.add_week(crewmates_in(crew))
  }

  expect meetings == meetings_of(crews)
  for a in 0..8 {
    for b in 0..8 { expect meetings.count(a, b) == plain_count(crews, a, b) }
  }
}

test "a count climbs through many layers and back, in the top bit" {
  var meetings = Meetings.new()
  pair = crewmates_in(only(0) | only(63))
  for n in 1..=1100 {
    meetings.add_week(pair)
    expect meetings.count(0, 63) == n and meetings.count(63, 0) == n
  }

  for n in reverse 0..1100 {
    meetings.remove_week(pair)
    expect meetings.count(0, 63) == n and meetings.count(63, 0) == n
  }

  expect meetings == Meetings.new()
}
