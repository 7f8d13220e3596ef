// How an edit to the layers changes the numbers that they stand for.
part of meetings

proof fn replacing_a_layer(layers: [Layer], at: Int, changed: Layer) {
  require 0 <= at < layers.size
  claim every a: Person, b: Person {
    binary_value(layers.with_item_at(at, changed), a, b)
      == binary_value(layers, a, b) + worth(changed, at, a, b) - worth(layers[at], at, a, b)
  }
}

proof fn pushing_a_layer(layers: [Layer], top: Layer) {
  claim every a: Person, b: Person {
    binary_value(layers + [top], a, b) == binary_value(layers, a, b) + worth(top, layers.size, a, b)
  }
}

proof fn reading_the_layers(layers: [Layer], person: Person, other: Person) {
  claim binary_value(layers, person, other) < place_value(layers.size)
  claim (binary_value(layers, person, other) > 0)
    == any layer in layers { has_bit(layer[person], other) }

  if layers.size > 0 { reading_the_layers(layers[1..], person, other) }
}

// One AND and one bit count for each layer add up a person's meetings with a whole crew.
pub proof fn Meetings.adding_up_a_crew(self, person: Person, crew: People) {
  spec class = range_list(0, max_people)
  claim (@met[person] & crew).count_ones()
    == class.sum(other => Int(has_bit(crew, other) and @times(person, other) > 0))
  claim (@met[person] & crew).count_ones() + repeats_with(@repeats, person, crew)
    == class.sum(other => if has_bit(crew, other) { @times(person, other) } else { 0 })

  counting_an_overlap(@met[person], crew)
  adding_up_layers(@repeats, person, crew)
  sum_same(
    class,
    other => Int(has_bit(crew, other) and @times(person, other) > 0),
    other => Int(has_bit(crew, other) and has_bit(@met[person], other)),
  )
}

proof fn adding_up_layers(layers: [Layer], person: Person, crew: People) {
  claim repeats_with(layers, person, crew)
    == range_list(0, max_people)
      .sum(other => if has_bit(crew, other) { binary_value(layers, person, other) } else { 0 })

  if layers.size > 0 {
    adding_up_layers(layers[1..], person, crew)
    counting_an_overlap(layers[0][person], crew)
  }
}

proof fn counting_an_overlap(word: People, crew: People) {
  claim (word & crew).count_ones()
    == range_list(0, max_people).sum(other => Int(has_bit(crew, other) and has_bit(word, other)))
}

pub proof fn Meetings.layers_limit_counts(self) {
  claim every a: Person, b: Person { @times(a, b) <= 1 << @repeats.size } by {
    reading_the_layers(@repeats, a, b)
    prove every layer in 0..=@repeats.size { place_value(layer) == 1 << layer }
  }
}
