// Why making a chain's trades again undoes them.
part of combinations

spec fn traded_in(
  weeks: [[People]],
  person: Person,
  partner: Person,
  start: Int,
  links: u64,
) -> [[People]] {
  List.filled_by(weeks.size, week => {
    if has_bit(links, week - start) { traded(weeks[week], person, partner) } else { weeks[week] }
  })
}

proof fn one_more_link(
  weeks: [[People]],
  person: Person,
  partner: Person,
  start: Size,
  links: u64,
  rest: u64,
  link: Person,
) {
  spec before = traded_in(weeks, person, partner, start, links & ~rest)
  spec after = traded_in(weeks, person, partner, start, links & ~(rest & ~only(link)))

  require has_bit(rest, link), has_bit(links, link)

  claim if before.get(start + link) is some(crews) {
    after == before.with_item_at(start + link, traded(crews, person, partner))
  }

  prove every other: Person {
    has_bit(links & ~(rest & ~only(link)), other)
      == (other == link or has_bit(links & ~rest, other))
  }
}

proof fn trading_back(weeks: [[People]], person: Person, partner: Person, start: Int, links: u64) {
  claim traded_in(traded_in(weeks, person, partner, start, links), person, partner, start, links)
    == weeks

  prove every crews in weeks {
    traded(traded(crews, person, partner), person, partner) == crews
  } by {
    seating.trading_twice(crews, person, partner)
  }
}
