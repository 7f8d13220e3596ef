// Why making a circuit's trades again undoes them.
part of combinations

spec fn traded_in(
  weeks: [[People]],
  person: Person,
  partner: Person,
  start: Int,
  legs: u64,
) -> [[People]] {
  List.filled_by(weeks.size, week => {
    if has_bit(legs, week - start) { traded(weeks[week], person, partner) } else { weeks[week] }
  })
}

proof fn one_more_leg(
  weeks: [[People]],
  person: Person,
  partner: Person,
  start: Size,
  legs: u64,
  rest: u64,
  leg: Person,
) {
  spec before = traded_in(weeks, person, partner, start, legs & ~rest)
  spec after = traded_in(weeks, person, partner, start, legs & ~(rest & ~only(leg)))

  require has_bit(rest, leg), has_bit(legs, leg)

  claim if before.get(start + leg) is some(crews) {
    after == before.with_item_at(start + leg, traded(crews, person, partner))
  }

  prove every other: Person {
    has_bit(legs & ~(rest & ~only(leg)), other) == (other == leg or has_bit(legs & ~rest, other))
  }
}

proof fn trading_back(weeks: [[People]], person: Person, partner: Person, start: Int, legs: u64) {
  claim traded_in(traded_in(weeks, person, partner, start, legs), person, partner, start, legs)
    == weeks

  prove every crews in weeks {
    traded(traded(crews, person, partner), person, partner) == crews
  } by {
    seating.trading_twice(crews, person, partner)
  }
}
