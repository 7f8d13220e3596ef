fn sample() -> Seating {
  var bay_of = [Size(0); max_people]
  (bay_of[2], bay_of[63]) = (1, 1)
  Seating(0b111 | only(63), [0b011, 0b100 | only(63), 0], bay_of)
}

test "swaps move people between crews, and give them new crewmates" {
  var seating = sample(), crewmates = [People.max_value(); max_people]
  expect seating.roll[..4] == [0, 1, 2, 63]
  seating.trade(0, 63)
  seating.transfer(1, 2)
  expect seating.crews == [only(63), 0b101, 0b010]
  seating.find_crewmates(edit crewmates)
  expect crewmates[..3] == [0b100, 0, 0b001] and crewmates[3..].all(word => word == 0)
}
