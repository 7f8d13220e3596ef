// Sets of apprentices, each held in one word.

pub const max_people = 64  // This limit comes from the spec.

// An apprentice's position on the term's list.
pub type Person = Int where 0 <= it < max_people

// Person n is bit n.
pub type People = u64

pub inline fn only(person: Person) -> People { u64(1) << person }

pub inline fn has(group: People, person: Person) -> Bool {
  claim result == has_bit(group, person)

  (group >> person) & 1 == 1
}

// Calls visit with each member, in order.
pub inline fn each_member(group: People, visit: fn(Person)) {
  var rest = group
  while rest != 0 {
    visit(rest.trailing_zeros())
    rest &= rest - 1  // This clears the lowest bit that's set.
  }
}

pub fn members(group: People) -> List<Person> {
  claim result == members_of(group)

  var listed = List<Person>()
  for person in 0..max_people {
    if has(group, person) { listed.push(person) }
  }

  listed
}

pub spec fn members_of(group: People) -> [Int] {
  range_list(0, max_people).filter(person => has_bit(group, person))
}

pub proof fn size_counts_members(group: People) {
  claim group.count_ones() == range_list(0, max_people).count(person => has_bit(group, person))
}

pub proof fn sizes_of_overlap(a: People, b: People) {
  claim (a & b).count_ones() <= min(a.count_ones(), b.count_ones())
  claim (a & ~b).count_ones() == a.count_ones() - (a & b).count_ones()
  claim (a | b).count_ones() == a.count_ones() + b.count_ones() - (a & b).count_ones()
}

pub proof fn sizes_with_and_without(group: People, person: Person) {
  spec others = group.count_ones() - Int(has_bit(group, person))
  claim (group & ~only(person)).count_ones() == others
  claim (group | only(person)).count_ones() == others + 1
  claim group ^ only(person)
    == if has_bit(group, person) { group & ~only(person) } else { group | only(person) }
}

pub proof fn a_part_is_no_larger(part: People, whole: People) {
  require every person: Person {
    if has_bit(part, person) { has_bit(whole, person) }
  }

  claim part.count_ones() <= whole.count_ones()

  size_counts_members(part)
  size_counts_members(whole)
}

expect members(0).is_empty()
expect members(only(63) | only(0) | only(5)) == [0, 5, 63]
