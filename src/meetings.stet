// How often each pair has shared a crew, held as layers of bit masks.
import ./people { People, Person, has, max_people, only }

// One word for each person, with a bit for each classmate.
pub type Layer = [People; max_people]

// `met` says who has met whom at all. Any further meetings are counted in binary, with bit k of
// every pair's count in repeats[k]. So one AND and one bit count for each layer add up a person's
// repeats with a whole crew. There are only as many layers as some count needs.
pub type Meetings {
  pub readonly met: Layer = [0; max_people],
  pub readonly repeats: List<Layer> = [],
}

pub fn Meetings.new() -> Meetings {
  claim every a: Person, b: Person { result.times(a, b) == 0 }

  Meetings {}
}

pub fn Meetings.count(self, person: Person, other: Person) -> Int {
  claim result == @times(person, other)

  var repeats = 0
  for layer in reverse @repeats { repeats = 2 * repeats + Int(has(layer[person], other)) }

  Int(has(@met[person], other)) + repeats
}

// Counts one meeting for each pair in the crew.
pub fn Meetings.record(edit self, crew: People) {
  claim every a: Person, b: Person {
    @times(a, b) == (old self).times(a, b) + Int(a != b and has_bit(crew, a) and has_bit(crew, b))
  }

  for person in 0..max_people {
    invariant every a: Person, b: Person {
      @times(a, b)
        == (old self).times(a, b)
          + Int(a < person and a != b and has_bit(crew, a) and has_bit(crew, b))
    }

    if has(crew, person) { @increment(person, crew & ~only(person)) }
  }
}

// Counts a meeting between each person and each of their crewmates.
pub inline fn Meetings.add_week(edit self, crewmates: Layer) {
  var carries: Layer = [0; max_people]
  for person in 0..max_people {
    carries[person] = @met[person] & crewmates[person]
    @met[person] |= crewmates[person]
  }

  for edit layer in @repeats {
    for person in 0..max_people {
      (layer[person], carries[person]) =
        (layer[person] ^ carries[person], layer[person] & carries[person])
    }
  }

  if not is_empty(carries) { @repeats.push(carries) }
}

// Takes back meetings that `add_week` counted.
pub inline fn Meetings.remove_week(edit self, crewmates: Layer) {
  var repeated: Layer = [0; max_people]
  for layer in @repeats {
    for person in 0..max_people { repeated[person] |= layer[person] }
  }

  var borrows: Layer = [0; max_people]
  for person in 0..max_people {
    borrows[person] = crewmates[person] & repeated[person]
    @met[person] &= repeated[person] | ~crewmates[person]
  }

  for edit layer in @repeats {
    for person in 0..max_people {
      (layer[person], borrows[person]) =
        (layer[person] ^ borrows[person], ~layer[person] & borrows[person])
    }
  }

  if @repeats.size > 0 and is_empty(@repeats[@repeats.size - 1]) { _ = @repeats.pop() }
}

inline fn is_empty(layer: Layer) -> Bool {
  var anyone: People = 0
  for word in layer { anyone |= word }
  anyone == 0
}

// Adds 1 to up to 64 of a person's counts at once, by rippling a word of carries up the layers.
fn Meetings.increment(edit self, person: Person, others: People) {
  claim every a: Person, b: Person {
    @times(a, b) == (old self).times(a, b) + Int(a == person and has_bit(others, b))
  }

  var carries = @met[person] & others
  @met[person] |= others
  spec first_carries = carries
  for at in 0..@repeats.size {
    // The carries that are still to be added make up the difference.
    invariant @repeats.size == (old @repeats).size
    invariant every a: Person, b: Person {
      binary_value(@repeats, a, b)
          + (if a == person and has_bit(carries, b) { place_value(at) } else { 0 })
        == binary_value(old @repeats, a, b) + Int(a == person and has_bit(first_carries, b))
    }

    spec before = @repeats
    word = @repeats[at][person]
    @repeats[at][person] = word ^ carries
    prove every a: Person, b: Person {
      binary_value(@repeats, a, b)
        == binary_value(before, a, b)
          + (if has_bit(@repeats[at][a], b) { place_value(at) } else { 0 })
          - (if has_bit(before[at][a], b) { place_value(at) } else { 0 })
    } by {
      changing_a_layer(before, at, @repeats[at], a, b)
    }

    carries &= word
  }

  if carries != 0 {
    var top: Layer = [0; max_people]
    top[person] = carries
    prove every a: Person, b: Person {
      binary_value(@repeats + [top], a, b)
        == binary_value(@repeats, a, b)
          + (if has_bit(top[a], b) { place_value(@repeats.size) } else { 0 })
    } by {
      adding_a_layer(@repeats, top, a, b)
    }

    @repeats.push(top)
  }
}

// The count that the layers stand for.
pub spec fn Meetings.times(self, person: Person, other: Person) -> Int {
  Int(has_bit(@met[person], other)) + binary_value(@repeats, person, other)
}

spec fn binary_value(layers: [Layer], person: Person, other: Person) -> Int {
  claim result >= 0

  if layers.size == 0 { return 0 }
  Int(has_bit(layers[0][person], other)) + 2 * binary_value(layers[1..], person, other)
}

spec fn place_value(layer: Int) -> Int {
  if layer <= 0 { 1 } else { 2 * place_value(layer - 1) }
}

proof fn changing_a_layer(layers: [Layer], at: Int, changed: Layer, person: Person, other: Person) {
  require 0 <= at < layers.size
  claim binary_value(layers.with_item_at(at, changed), person, other)
    == binary_value(layers, person, other)
      + (if has_bit(changed[person], other) { place_value(at) } else { 0 })
      - (if has_bit(layers[at][person], other) { place_value(at) } else { 0 })

  if at > 0 {
    changing_a_layer(layers[1..], at - 1, changed, person, other)
  }
}

proof fn adding_a_layer(layers: [Layer], top: Layer, person: Person, other: Person) {
  claim binary_value(layers + [top], person, other)
    == binary_value(layers, person, other)
      + (if has_bit(top[person], other) { place_value(layers.size) } else { 0 })

  if layers.size > 0 { adding_a_layer(layers[1..], top, person, other) }
}
