// How often each pair has shared a crew, held as layers of bit masks.
import ./people { People, Person, each_member, has, max_people, only }

// One word for each person, with a bit for each classmate.
type Layer = [People; max_people]

// `met` says who has met whom at all. Any further meetings are counted in binary, with bit k of
// every pair's count in repeats[k]. So one AND and one bit count for each layer add up a person's
// repeats with a whole crew. A layer is added only when some count needs it.
pub type Meetings { met: Layer = [0; max_people], repeats: List<Layer> = [] }

// What one person has in common with a group.
pub data Overlap {
  met: Int,       // how many of them the person has met
  met_once: Int,  // how many of those they've met just once
  repeats: Int,   // how many of their meetings weren't first meetings
}

pub fn Meetings.new() -> Meetings { Meetings {} }

pub fn Meetings.met_by(self, person: Person) -> People { @met[person] }

pub fn Meetings.count(self, person: Person, other: Person) -> Int {
  overlap = @overlap(person, only(other))
  overlap.met + overlap.repeats
}

pub inline fn Meetings.overlap(self, person: Person, group: People) -> Overlap {
  var repeats = 0, repeated: People = 0
  for layer in reverse @repeats {
    repeats = 2 * repeats + (layer[person] & group).count_ones()
    repeated |= layer[person]
  }

  met = @met[person] & group
  Overlap { met: met.count_ones(), met_once: (met & ~repeated).count_ones(), repeats }
}

// Counts one meeting for each pair in the crew.
pub fn Meetings.record(edit self, crew: People) {
  for person in 0..max_people {
    if has(crew, person) { @increment(person, crew & ~only(person)) }
  }
}

// Counts a meeting between the person and each of the others.
pub fn Meetings.join(edit self, person: Person, others: People) {
  require not has(others, person)

  @increment(person, others)
  each_member(others, other => @increment(other, only(person)))
}

// Takes back a meeting between the person and each of the others.
pub fn Meetings.leave(edit self, person: Person, others: People) {
  @decrement(person, others)
  each_member(others, other => @decrement(other, only(person)))
}

// Adds 1 to up to 64 of a person's counts at once, by rippling a word of carries up the layers.
fn Meetings.increment(edit self, person: Person, others: People) {
  var carries = @met[person] & others
  @met[person] |= others
  for edit layer in @repeats {
    (layer[person], carries) = (layer[person] ^ carries, layer[person] & carries)
  }

  if carries != 0 {
    var top: Layer = [0; max_people]
    top[person] = carries
    @repeats.push(top)
  }
}

fn Meetings.decrement(edit self, person: Person, others: People) {
  require (others & ~@met[person]) == 0

  var repeated: People = 0
  for layer in @repeats { repeated |= layer[person] }

  @met[person] &= repeated | ~others
  var borrows = others & repeated
  for edit layer in @repeats {
    (layer[person], borrows) = (layer[person] ^ borrows, ~layer[person] & borrows)
  }
}
