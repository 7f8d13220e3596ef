// How often each pair has shared a crew, held as layers of bit masks.
part proofs/meetings

import ./people { People, Person, has, max_people, only }

// One word for each person, with a bit for each classmate.
pub type Layer = [People; max_people]

// `met` says who has met whom at all. Any further meetings are counted in binary, with bit k of
// every pair's count in repeats[k]. So one AND and one bit count for each layer add up a person's
// repeats with a whole crew. There are only as many layers as some count needs.
pub type Meetings {
  pub readonly met: Layer = [0; max_people],
  pub readonly repeats: List<Layer> = [],
}
  claim every a: Person, b: Person { has_bit(@met[a], b) or binary_value(@repeats, a, b) == 0 }

pub fn Meetings.new() -> Meetings {
  claim every a: Person, b: Person { result.times(a, b) == 0 }

  Meetings {}
}

pub fn Meetings.count(self, person: Person, other: Person) -> Int {
  claim result == @times(person, other)

  var repeats = 0
  for layer in reverse @repeats { repeats = 2 * repeats + Int(has(layer[person], other)) }

  Int(has(@met[person], other)) + repeats
}

// Counts one meeting for each pair in the crew.
pub fn Meetings.record(edit self, crew: People) {
  claim every a: Person, b: Person {
    @times(a, b) == (old self).times(a, b) + Int(a != b and has_bit(crew, a) and has_bit(crew, b))
  }

  for person in 0..max_people {
    invariant every a: Person, b: Person {
      @times(a, b)
        == (old self).times(a, b)
          + Int(a < person and a != b and has_bit(crew, a) and has_bit(crew, b))
    }

    if has(crew, person) { @increment(person, crew & ~only(person)) }
  }
}

// Counts a meeting between each person and each of their crewmates.
pub inline fn Meetings.add_week(edit self, crewmates: Layer) {
  claim every a: Person, b: Person {
    @times(a, b) == (old self).times(a, b) + Int(has_bit(crewmates[a], b))
  }

  var carries: Layer = [0; max_people]
  for person in 0..max_people {
    carries[person] = @met[person] & crewmates[person]
    @met[person] |= crewmates[person]
  }

  prove every a: Person { carries[a] == (old @met)[a] & crewmates[a] }
  prove every a: Person { @met[a] == (old @met)[a] | crewmates[a] }
  spec first_carries = carries
  for at in 0..@repeats.size {
    invariant every a: Person, b: Person {
      binary_value(@repeats, a, b) + worth(carries, at, a, b)
        == binary_value(old @repeats, a, b) + Int(has_bit(first_carries[a], b))
    }

    spec before = @repeats
    carry_through(edit @repeats[at], edit carries)
    proof replacing_a_layer(before, at, @repeats[at])
  }

  proof pushing_a_layer(@repeats, carries)
  if not is_empty(carries) { @repeats.push(carries) }
}

inline fn carry_through(edit layer: Layer, edit carries: Layer) {
  claim every person: Person {
    layer[person] == (old layer)[person] ^ (old carries)[person]
      and carries[person] == (old layer)[person] & (old carries)[person]
  }

  for person in 0..max_people {
    (layer[person], carries[person]) =
      (layer[person] ^ carries[person], layer[person] & carries[person])
  }
}

// Takes back meetings that `add_week` counted.
pub inline fn Meetings.remove_week(edit self, crewmates: Layer) {
  claim every a: Person, b: Person {
    @times(a, b) == max((old self).times(a, b) - Int(has_bit(crewmates[a], b)), 0)
  }

  repeated = union(@repeats)
  var borrows: Layer = [0; max_people]
  for person in 0..max_people {
    borrows[person] = crewmates[person] & repeated[person]
    @met[person] &= repeated[person] | ~crewmates[person]
  }

  spec first_borrows = borrows
  for at in 0..@repeats.size {
    invariant every a: Person, b: Person {
      binary_value(@repeats, a, b) - worth(borrows, at, a, b)
        == binary_value(old @repeats, a, b) - Int(has_bit(first_borrows[a], b))
    }

    spec before = @repeats
    borrow_from(edit @repeats[at], edit borrows)
    proof replacing_a_layer(before, at, @repeats[at])
  }

  // No borrow is left over, since only counts above 0 were lowered.
  prove every a: Person, b: Person {
    binary_value(@repeats, a, b)
      == binary_value(old @repeats, a, b) - Int(has_bit(first_borrows[a], b))
  } by {
    reading_the_layers(@repeats, a, b)
  }

  drop_empty_top(edit @repeats)
}

inline fn borrow_from(edit layer: Layer, edit borrows: Layer) {
  claim every person: Person {
    layer[person] == (old layer)[person] ^ (old borrows)[person]
      and borrows[person] == ~(old layer)[person] & (old borrows)[person]
  }

  for person in 0..max_people {
    (layer[person], borrows[person]) =
      (layer[person] ^ borrows[person], ~layer[person] & borrows[person])
  }
}

inline fn union(layers: [Layer]) -> Layer {
  claim every a: Person, b: Person {
    has_bit(result[a], b) == (binary_value(layers, a, b) > 0)
  } by {
    reading_the_layers(layers, a, b)
  }

  var found: Layer = [0; max_people]
  for at, layer in layers {
    invariant every a: Person, b: Person {
      has_bit(found[a], b) == any done in 0..at { has_bit(layers[done][a], b) }
    }

    for person in 0..max_people { found[person] |= layer[person] }
  }

  found
}

inline fn drop_empty_top(edit layers: List<Layer>) {
  claim every a: Person, b: Person { binary_value(layers, a, b) == binary_value(old layers, a, b) }

  if layers.size > 0 and is_empty(layers[layers.size - 1]) {
    proof pushing_a_layer(layers[..layers.size - 1], layers[layers.size - 1])
    _ = layers.pop()
  }
}

inline fn is_empty(layer: Layer) -> Bool {
  claim result == every word in layer { word == 0 }

  var anyone: People = 0
  for word in layer { anyone |= word }
  anyone == 0
}

// Adds 1 to up to 64 of a person's counts at once, by rippling a word of carries up the layers.
fn Meetings.increment(edit self, person: Person, others: People) {
  claim every a: Person, b: Person {
    @times(a, b) == (old self).times(a, b) + Int(a == person and has_bit(others, b))
  }

  var carries = @met[person] & others
  @met[person] |= others
  spec first_carries = carries
  for at in 0..@repeats.size {
    // The carries that are still to be added make up the difference.
    invariant @repeats.size == (old @repeats).size
    invariant every a: Person, b: Person {
      binary_value(@repeats, a, b)
          + (if a == person and has_bit(carries, b) { place_value(at) } else { 0 })
        == binary_value(old @repeats, a, b) + Int(a == person and has_bit(first_carries, b))
    }

    spec before = @repeats
    word = @repeats[at][person]
    @repeats[at][person] = word ^ carries
    proof replacing_a_layer(before, at, @repeats[at])
    carries &= word
  }

  if carries != 0 {
    var top: Layer = [0; max_people]
    top[person] = carries
    proof pushing_a_layer(@repeats, top)
    @repeats.push(top)
  }
}

// The count that the layers stand for.
pub spec fn Meetings.times(self, person: Person, other: Person) -> Int {
  Int(has_bit(@met[person], other)) + binary_value(@repeats, person, other)
}

spec fn binary_value(layers: [Layer], person: Person, other: Person) -> Int {
  claim result >= 0

  if layers.size == 0 { return 0 }
  Int(has_bit(layers[0][person], other)) + 2 * binary_value(layers[1..], person, other)
}

spec fn place_value(layer: Int) -> Int {
  if layer <= 0 { 1 } else { 2 * place_value(layer - 1) }
}

// What a pair's bit in this layer would add to their count, if it were layer number `at`.
spec fn worth(layer: Layer, at: Int, person: Person, other: Person) -> Int {
  if has_bit(layer[person], other) { place_value(at) } else { 0 }
}

// A person's meetings with a whole crew, as some layers of repeats hold them.
pub spec fn repeats_with(layers: [Layer], person: Person, crew: People) -> Int {
  if layers.size == 0 { return 0 }
  (layers[0][person] & crew).count_ones() + 2 * repeats_with(layers[1..], person, crew)
}
