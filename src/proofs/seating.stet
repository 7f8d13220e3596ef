// Why a swap's two XORs keep the crews and the bays in agreement.
part of seating

proof fn own_crews_give_crewmates(seating: Seating, crewmates: Layer) {
  require every a: Person {
    crewmates[a]
      == if has_bit(seating.present, a) { seating.crews[seating.bay_of[a]] & ~only(a) } else { 0 }
  }

  claim are_crewmates(crewmates, seating.crews)

  prove every a: Person, b: Person {
    Int(has_bit(crewmates[a], b))
      == seating.crews.count(crew => a != b and has_bit(crew, a) and has_bit(crew, b))
  } by {
    prove is_placed(seating.present, seating.crews, a, seating.bay_of[a])
    if has_bit(seating.present, a) {
      count_differs_at(
        seating.crews,
        seating.bay_of[a],
        crew => a != b and has_bit(crew, a) and has_bit(crew, b),
        _ => false,
      )
    }
  }
}

proof fn exchanging_keeps_size(crew: People, person: Person, partner: Person) {
  claim if has_bit(crew, person) != has_bit(crew, partner) {
    (crew ^ only(person) ^ only(partner)).count_ones() == crew.count_ones()
  }

  people.sizes_with_and_without(crew, person)
  people.sizes_with_and_without(crew ^ only(person), partner)
}

proof fn trading_keeps_agreement(seating: Seating, person: Person, partner: Person) {
  require has_bit(seating.present, person), has_bit(seating.present, partner)
  claim every other: Person {
    was = if other == person { partner } else if other == partner { person } else { other }
    is_placed(seating.present, traded(seating.crews, person, partner), other, seating.bay_of[was])
  }
}

proof fn transferring_keeps_agreement(seating: Seating, person: Person, to: Size) {
  require has_bit(seating.present, person)
  claim every other: Person {
    to >= seating.crews.size
      or is_placed(
        seating.present,
        transferred(seating.crews, person, to),
        other,
        if other == person { to } else { seating.bay_of[other] },
      )
  }
}

spec fn flipped(crews: [People], bay: Int, movers: People) -> [People] {
  crew = crews.get(bay) else return crews
  crews.with_item_at(bay, crew ^ movers)
}

proof fn two_xors_trade(seating: Seating, person: Person, partner: Person) {
  spec both = only(person) ^ only(partner)
  spec after =
    flipped(flipped(seating.crews, seating.bay_of[person], both), seating.bay_of[partner], both)

  require has_bit(seating.present, person), has_bit(seating.present, partner)

  claim after == traded(seating.crews, person, partner)

  prove every bay, crew in seating.crews { after[bay] == exchanged(crew, person, partner) } by {
    prove has_bit(crew, person) == (bay == seating.bay_of[person])
    prove has_bit(crew, partner) == (bay == seating.bay_of[partner])
    prove crew ^ both ^ both == crew and crew ^ both == crew ^ only(person) ^ only(partner)
    cases has_bit(crew, person), has_bit(crew, partner)
  }
}

proof fn two_xors_transfer(seating: Seating, person: Person, to: Size) {
  spec after =
    flipped(flipped(seating.crews, seating.bay_of[person], only(person)), to, only(person))

  require has_bit(seating.present, person), to < seating.crews.size

  claim after == transferred(seating.crews, person, to)

  prove every bay, crew in seating.crews {
    after[bay] == transferred(seating.crews, person, to)[bay]
  } by {
    prove has_bit(crew, person) == (bay == seating.bay_of[person])
    prove crew ^ only(person) ^ only(person) == crew
    prove crew | only(person) == if has_bit(crew, person) { crew } else { crew ^ only(person) }
    prove crew & ~only(person) == if has_bit(crew, person) { crew ^ only(person) } else { crew }
    cases has_bit(crew, person), bay == to
  }
}
