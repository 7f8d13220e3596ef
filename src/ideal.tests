import ./plan { Crew }
import ./samples { school }

fn weeks_of(weeks: [[u64; 3]]) -> List<Week> {
  weeks.map(crews => List.filled_by(3, workshop => Crew { workshop, members: crews[workshop] }))
}

test "an ideal plan has crews of the best sizes" {
  ideal = Ideal(school(1, 6, 3, "4"), [])
  expect ideal.is_reached_by(weeks_of([[0b001111, 0, 0b110000]]))
  expect not ideal.is_reached_by(weeks_of([[0b000111, 0, 0b111000]]))

  // With one away, a crew of four would leave someone alone.
  expect ideal.is_reached_by(weeks_of([[0b00111, 0b11000, 0]]))
  expect not ideal.is_reached_by(weeks_of([[0b01111, 0b10000, 0]]))
}

test "an ideal plan repeats no pair, from its own weeks or the past" {
  term = school(2, 4, 3, "2")
  (first, second) = (weeks_of([[0b0011, 0b1100, 0]]), weeks_of([[0b0101, 0, 0b1010]]))
  expect Ideal(term, []).is_reached_by(first + second)
  expect not Ideal(term, []).is_reached_by(first + first)
  expect Ideal(term, first).is_reached_by(second)
  expect not Ideal(term, first).is_reached_by(first)
}

test "a plan has every pair if all who may meet do, and nobody new is left alone" {
  (first, second) = (weeks_of([[0b0011, 0b1100, 0]]), weeks_of([[0b0101, 0, 0b1010]]))
  expect not has_every_pair(school(2, 4, 3, "2"), first, second)
  expect not has_every_pair(school(2, 4, 3, "2", "apart: P0, P3"), first, second)
  expect has_every_pair(school(2, 4, 3, "2", "apart: P0, P3\napart: P1, P2"), first, second)
  expect has_every_pair(school(2, 4, 3, "2", "absent P2: 2\nabsent P3: 2"), first, weeks_of([
    [0b11, 0, 0],
  ]))

  (together, alone) = (weeks_of([[0b111, 0, 0]]), weeks_of([[0b011, 0b100, 0]]))
  expect has_every_pair(school(2, 3, 3, "3"), alone, together)
  expect not has_every_pair(school(2, 3, 3, "3"), together, alone)
}

test "the best sizes are found among more bays than there can be people" {
  sizes = List.filled_by(70, bay => if bay is 0 | 69 { "3" } else { "2" })
  ideal = Ideal(school(1, 6, 1, sizes.join(", ")), [])
  var threes = List.filled(70, Crew { workshop: 0, members: 0 }), twos = copy threes
  (threes[0].members, threes[69].members) = (0b000111, 0b111000)
  for bay in 0..3 { twos[bay].members = u64(0b11) << (2 * bay) }
  expect ideal.is_reached_by([threes]) and not ideal.is_reached_by([twos])
}
