// One week's crews on the board, held both by bay and by person.
part proofs/seating

import ./meetings { Layer }
import ./people { People, Person, has, max_people, only }

pub type Seating {
  pub readonly present: People,
  pub readonly roll: [u8; max_people],      // the same people, in order
  pub readonly crews: List<People>,         // by bay
  pub readonly bay_of: [Size; max_people],  // for those who are present
}
  claim agree(@present, @crews, @bay_of)
  claim every at in 0..@present.count_ones() { has_bit(@present, @roll[at]) }

pub fn Seating.new(
  present: People,
  take crews: List<People>,
  bay_of: [Size; max_people],
) -> Seating {
  claim result.present == present and result.crews == crews

  for person in 0..max_people {
    invariant every earlier in 0..person { is_placed(present, crews, earlier, bay_of[earlier]) }

    is_in_own_bay = not has(present, person) or bay_of[person] < crews.size
    is_in_no_other = every bay, crew in crews {
      has(crew, person) == (has(present, person) and bay == bay_of[person])
    }

    if not (is_in_own_bay and is_in_no_other) { panic("a draft has each person in their own bay") }
  }

  Seating { present, roll: roll(present), crews, bay_of }
}

fn roll(present: People) -> [u8; max_people] {
  claim every at in 0..present.count_ones() { has_bit(present, result[at]) }

  var listed = [u8(0); max_people]
  for at, person in people.members(present) { listed[at] = u8(person) }

  proof people.size_counts_members(present)
  listed
}

pub inline fn Seating.find_crewmates(self, edit crewmates: Layer) {
  claim are_crewmates(crewmates, @crews)

  for person in 0..@present.bit_width() { crewmates[person] = @crews[@bay_of[person]] }

  prove every a: Person {
    if has_bit(@present, a) { a < @present.bit_width() }
  }

  for person in 0..max_people {
    others = crewmates[person] & ~only(person)
    crewmates[person] = if has(@present, person) { others } else { 0 }
  }

  proof own_crews_give_crewmates(self, crewmates)
}

pub inline fn Seating.trade(edit self, person: Person, partner: Person) {
  proved require has_bit(@present, person), has_bit(@present, partner)
  claim @crews == traded(old @crews, person, partner)

  (from, to) = (@bay_of[person], @bay_of[partner])
  @crews[from] ^= only(person) ^ only(partner)
  @crews[to] ^= only(person) ^ only(partner)
  @bay_of[person] = to
  @bay_of[partner] = from
  proof two_xors_trade(old self, person, partner)
}

pub inline fn Seating.transfer(edit self, person: Person, to: Size) {
  proved require has_bit(@present, person)
  claim @crews == transferred(old @crews, person, to)
  claim every other: Person {
    @bay_of[other] == if other == person { to } else { (old @bay_of)[other] }
  }

  @crews[@bay_of[person]] ^= only(person)
  @crews[to] ^= only(person)
  @bay_of[person] = to
  proof two_xors_transfer(old self, person, to)
}

// Each person who's present is in their own bay's crew and no other, and the rest are in none.
pub spec fn agree(present: People, crews: [People], bay_of: [Size; max_people]) -> Bool {
  every person: Person { is_placed(present, crews, person, bay_of[person]) }
}

spec fn is_placed(present: People, crews: [People], person: Int, own_bay: Int) -> Bool {
  (own_bay < crews.size or not has_bit(present, person)) and every bay, crew in crews {
    has_bit(crew, person) == (has_bit(present, person) and bay == own_bay)
  }
}

// Nobody is in two of the crews.
pub spec fn are_disjoint(crews: [People]) -> Bool {
  every bay, crew in crews {
    every other in 0..bay {
      every person: Person {
        not (has_bit(crew, person) and has_bit(crews[other], person))
      }
    }
  }
}

pub spec fn are_crewmates(crewmates: Layer, crews: [People]) -> Bool {
  opaque

  every a: Person, b: Person {
    Int(has_bit(crewmates[a], b))
      == crews.count(crew => a != b and has_bit(crew, a) and has_bit(crew, b))
  }
}

pub spec fn traded(crews: [People], person: Person, partner: Person) -> [People] {
  crews.map(crew => exchanged(crew, person, partner))
}

pub spec fn exchanged(crew: People, person: Person, partner: Person) -> People {
  claim result.count_ones() == crew.count_ones() by { exchanging_keeps_size(crew, person, partner) }

  if has_bit(crew, person) == has_bit(crew, partner) {
    crew
  } else {
    crew ^ only(person) ^ only(partner)
  }
}

pub spec fn transferred(crews: [People], person: Person, to: Int) -> [People] {
  List.filled_by(crews.size, bay => if bay == to {
    crews[bay] | only(person)
  } else {
    crews[bay] & ~only(person)
  })
}
