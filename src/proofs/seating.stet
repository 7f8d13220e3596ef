// Why a swap's two XORs keep the crews and the bays in agreement.
part of seating

proof fn own_crews_give_crewmates(seating: Seating, crewmates: Layer) {
  require every a: Person {
    crewmates[a]
      == if has_bit(seating.present, a) { seating.crews[seating.bay_of[a]] & ~only(a) } else { 0 }
  }

  claim are_crewmates(crewmates, seating.crews)

  prove every a: Person, b: Person {
    Int(has_bit(crewmates[a], b))
      == seating.crews.count(crew => a != b and has_bit(crew, a) and has_bit(crew, b))
  }
}

proof fn exchanging_keeps_size(crew: People, person: Person, partner: Person) {
  claim if has_bit(crew, person) != has_bit(crew, partner) {
    (crew ^ only(person) ^ only(partner)).count_ones() == crew.count_ones()
  }

  people.sizes_with_and_without(crew, person)
  people.sizes_with_and_without(crew ^ only(person), partner)
}

proof fn trading_keeps_agreement(seating: Seating, person: Person, partner: Person) {
  require has_bit(seating.present, person), has_bit(seating.present, partner)
  claim every other: Person {
    was = if other == person { partner } else if other == partner { person } else { other }
    is_placed(seating.present, traded(seating.crews, person, partner), other, seating.bay_of[was])
  }
}

proof fn transferring_keeps_agreement(seating: Seating, person: Person, to: Size) {
  require has_bit(seating.present, person)
  claim every other: Person {
    to >= seating.crews.size
      or is_placed(
        seating.present,
        transferred(seating.crews, person, to),
        other,
        if other == person { to } else { seating.bay_of[other] },
      )
  }
}

spec fn flipped(crews: [People], bay: Int, movers: People) -> [People] {
  crew = crews.get(bay) else return crews
  crews.with_item_at(bay, crew ^ movers)
}

proof fn two_xors_trade(seating: Seating, person: Person, partner: Person) {
  spec both = only(person) ^ only(partner)
  spec after =
    flipped(flipped(seating.crews, seating.bay_of[person], both), seating.bay_of[partner], both)

  require has_bit(seating.present, person), has_bit(seating.present, partner)

  claim after == traded(seating.crews, person, partner)

  prove every bay, crew in seating.crews { after[bay] == exchanged(crew, person, partner) } by {
    prove has_bit(crew, person) == (bay == seating.bay_of[person])
    prove has_bit(crew, partner) == (bay == seating.bay_of[partner])
    prove crew ^ both ^ both == crew and crew ^ both == crew ^ only(person) ^ only(partner)
  }
}

proof fn two_xors_transfer(seating: Seating, person: Person, to: Size) {
  spec after =
    flipped(flipped(seating.crews, seating.bay_of[person], only(person)), to, only(person))

  require has_bit(seating.present, person), to < seating.crews.size

  claim after == transferred(seating.crews, person, to)

  prove every bay, crew in seating.crews {
    after[bay] == transferred(seating.crews, person, to)[bay]
  } by {
    prove crew ^ only(person) ^ only(person) == crew
    prove crew | only(person) == if has_bit(crew, person) { crew } else { crew ^ only(person) }
    prove crew & ~only(person) == if has_bit(crew, person) { crew ^ only(person) } else { crew }
  }
}

pub proof fn Seating.crews_are_disjoint(self, bay: Size, other: Size) {
  require bay < @crews.size, other < @crews.size, bay != other
  claim @crews[bay] & @crews[other] == 0

  shared = @crews[bay] & @crews[other]
  if shared != 0 {
    prove has_bit(@crews[bay], shared.trailing_zeros())
      and has_bit(@crews[other], shared.trailing_zeros())
  }
}

pub proof fn Seating.trading(self, person: Person, partner: Person) {
  spec after = traded(@crews, person, partner)
  spec from = @bay_of[person]
  spec to = @bay_of[partner]

  require has_bit(@present, person), has_bit(@present, partner), from != to

  claim after[from] == @crews[from] ^ only(person) ^ only(partner)
  claim after[to] == @crews[to] ^ only(partner) ^ only(person)
  claim every bay, crew in after { bay == from or bay == to or crew == @crews[bay] }
  claim are_disjoint(after)

  trading_keeps_agreement(self, person, partner)
  prove has_bit(@crews[to], partner) and not has_bit(@crews[to], person)
  prove @crews[to] ^ only(partner) ^ only(person)
    == @crews[to] ^ only(person) ^ only(partner) by bits
}

pub proof fn Seating.transferring(self, person: Person, to: Size) {
  spec after = transferred(@crews, person, to)

  require has_bit(@present, person), to < @crews.size

  claim every bay, crew in after { bay == @bay_of[person] or bay == to or crew == @crews[bay] }
  claim are_disjoint(after)

  two_xors_transfer(self, person, to)
  transferring_keeps_agreement(self, person, to)
}

pub proof fn trading_twice(crews: [People], person: Person, partner: Person) {
  claim traded(traded(crews, person, partner), person, partner) == crews

  prove every crew in crews {
    exchanged(exchanged(crew, person, partner), person, partner) == crew
  }
}

pub proof fn Seating.transferring_back(self, person: Person, to: Size) {
  spec back = transferred(transferred(@crews, person, to), person, @bay_of[person])

  require has_bit(@present, person)

  claim back == @crews

  prove every bay, crew in @crews { back[bay] == crew } by {
    prove has_bit(crew, person) == (bay == @bay_of[person])
  }
}
