// How an edit to the layers changes the numbers that they stand for.
part of meetings

proof fn replacing_a_layer(layers: [Layer], at: Int, changed: Layer) {
  require 0 <= at < layers.size
  claim every a: Person, b: Person {
    binary_value(layers.with_item_at(at, changed), a, b)
      == binary_value(layers, a, b) + worth(changed, at, a, b) - worth(layers[at], at, a, b)
  } by {
    changing_a_layer(layers, at, changed, a, b)
  }
}

proof fn pushing_a_layer(layers: [Layer], top: Layer) {
  claim every a: Person, b: Person {
    binary_value(layers + [top], a, b) == binary_value(layers, a, b) + worth(top, layers.size, a, b)
  } by {
    adding_a_layer(layers, top, a, b)
  }
}

proof fn changing_a_layer(layers: [Layer], at: Int, changed: Layer, person: Person, other: Person) {
  require 0 <= at < layers.size
  claim binary_value(layers.with_item_at(at, changed), person, other)
    == binary_value(layers, person, other)
      + (if has_bit(changed[person], other) { place_value(at) } else { 0 })
      - (if has_bit(layers[at][person], other) { place_value(at) } else { 0 })

  if at > 0 {
    changing_a_layer(layers[1..], at - 1, changed, person, other)
  }
}

proof fn adding_a_layer(layers: [Layer], top: Layer, person: Person, other: Person) {
  claim binary_value(layers + [top], person, other)
    == binary_value(layers, person, other)
      + (if has_bit(top[person], other) { place_value(layers.size) } else { 0 })

  if layers.size > 0 { adding_a_layer(layers[1..], top, person, other) }
}

proof fn reading_the_layers(layers: [Layer], person: Person, other: Person) {
  claim binary_value(layers, person, other) < place_value(layers.size)
  claim (binary_value(layers, person, other) > 0)
    == any layer in layers { has_bit(layer[person], other) }

  if layers.size > 0 { reading_the_layers(layers[1..], person, other) }
}
