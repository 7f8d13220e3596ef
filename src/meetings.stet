// How often each pair has shared a crew, held as layers of bit masks.
import ./people { People, Person, each_member, has, max_people, only }

// One word for each person, with a bit for each classmate.
type Layer = [People; max_people]

// `met` says who has met whom at all. Any further meetings are counted in binary, with bit k of
// every pair's count in repeats[k]. So one AND and one bit count for each layer add up a person's
// repeats with a whole crew. A layer is added only when some count needs it.
pub type Meetings { met: Layer = [0; max_people], repeats: List<Layer> = [] }

// What one person has in common with a group.
pub data Overlap {
  met: Int,       // how many of them the person has met
  met_once: Int,  // how many of those they've met just once
  repeats: Int,   // how many of their meetings weren't first meetings
}

pub fn Meetings.new() -> Meetings {
  claim every a: Person, b: Person { result.times(a, b) == 0 }

  Meetings {}
}

pub fn Meetings.met_by(self, person: Person) -> People { @met[person] }

pub fn Meetings.count(self, person: Person, other: Person) -> Int {
  claim result == @times(person, other)

  var repeats = 0
  for layer in reverse @repeats { repeats = 2 * repeats + Int(has(layer[person], other)) }

  Int(has(@met[person], other)) + repeats
}

pub inline fn Meetings.overlap(self, person: Person, group: People) -> Overlap {
  var repeats = 0, repeated: People = 0
  for layer in reverse @repeats {
    repeats = 2 * repeats + (layer[person] & group).count_ones()
    repeated |= layer[person]
  }

  met = @met[person] & group
  Overlap { met: met.count_ones(), met_once: (met & ~repeated).count_ones(), repeats }
}

// Counts one meeting for each pair in the crew.
pub fn Meetings.record(edit self, crew: People) {
  claim every a: Person, b: Person {
    @times(a, b) == (old self).times(a, b) + Int(a != b and has_bit(crew, a) and has_bit(crew, b))
  }

  for person in 0..max_people {
    invariant every a: Person, b: Person {
      @times(a, b)
        == (old self).times(a, b)
          + Int(a < person and a != b and has_bit(crew, a) and has_bit(crew, b))
    }

    if has(crew, person) { @increment(person, crew & ~only(person)) }
  }
}

// Counts a meeting between the person and each of the others.
pub fn Meetings.join(edit self, person: Person, others: People) {
  require not has(others, person)

  @increment(person, others)
  each_member(others, other => @increment(other, only(person)))
}

// Takes back a meeting between the person and each of the others.
pub fn Meetings.leave(edit self, person: Person, others: People) {
  @decrement(person, others)
  each_member(others, other => @decrement(other, only(person)))
}

// Adds 1 to up to 64 of a person's counts at once, by rippling a word of carries up the layers.
fn Meetings.increment(edit self, person: Person, others: People) {
  claim every a: Person, b: Person {
    @times(a, b) == (old self).times(a, b) + Int(a == person and has_bit(others, b))
  }

  var carries = @met[person] & others
  @met[person] |= others
  spec first_carries = carries
  for at in 0..@repeats.size {
    // The carries that are still to be added make up the difference.
    invariant @repeats.size == (old @repeats).size
    invariant every a: Person, b: Person {
      binary_value(@repeats, a, b)
          + (if a == person and has_bit(carries, b) { place_value(at) } else { 0 })
        == binary_value(old @repeats, a, b) + Int(a == person and has_bit(first_carries, b))
    }

    spec before = @repeats
    word = @repeats[at][person]
    @repeats[at][person] = word ^ carries
    prove every a: Person, b: Person {
      binary_value(@repeats, a, b)
        == binary_value(before, a, b)
          + (if has_bit(@repeats[at][a], b) { place_value(at) } else { 0 })
          - (if has_bit(before[at][a], b) { place_value(at) } else { 0 })
    } by {
      changing_a_layer(before, at, @repeats[at], a, b)
    }

    carries &= word
  }

  if carries != 0 {
    var top: Layer = [0; max_people]
    top[person] = carries
    prove every a: Person, b: Person {
      binary_value(@repeats + [top], a, b)
        == binary_value(@repeats, a, b)
          + (if has_bit(top[a], b) { place_value(@repeats.size) } else { 0 })
    } by {
      adding_a_layer(@repeats, top, a, b)
    }

    @repeats.push(top)
  }
}

fn Meetings.decrement(edit self, person: Person, others: People) {
  require (others & ~@met[person]) == 0

  var repeated: People = 0
  for layer in @repeats { repeated |= layer[person] }

  @met[person] &= repeated | ~others
  var borrows = others & repeated
  for edit layer in @repeats {
    (layer[person], borrows) = (layer[person] ^ borrows, ~layer[person] & borrows)
  }
}

// The count that the layers stand for.
pub spec fn Meetings.times(self, person: Person, other: Person) -> Int {
  Int(has_bit(@met[person], other)) + binary_value(@repeats, person, other)
}

spec fn binary_value(layers: [Layer], person: Person, other: Person) -> Int {
  claim result >= 0

  if layers.size == 0 { return 0 }
  Int(has_bit(layers[0][person], other)) + 2 * binary_value(layers[1..], person, other)
}

spec fn place_value(layer: Int) -> Int {
  if layer <= 0 { 1 } else { 2 * place_value(layer - 1) }
}

proof fn changing_a_layer(layers: [Layer], at: Int, changed: Layer, person: Person, other: Person) {
  require 0 <= at < layers.size
  claim binary_value(layers.with_item_at(at, changed), person, other)
    == binary_value(layers, person, other)
      + (if has_bit(changed[person], other) { place_value(at) } else { 0 })
      - (if has_bit(layers[at][person], other) { place_value(at) } else { 0 })

  if at > 0 {
    changing_a_layer(layers[1..], at - 1, changed, person, other)
  }
}

proof fn adding_a_layer(layers: [Layer], top: Layer, person: Person, other: Person) {
  claim binary_value(layers + [top], person, other)
    == binary_value(layers, person, other)
      + (if has_bit(top[person], other) { place_value(layers.size) } else { 0 })

  if layers.size > 0 { adding_a_layer(layers[1..], top, person, other) }
}
