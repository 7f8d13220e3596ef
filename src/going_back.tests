import ./past { Past }
import ./samples { school }

// The term has three bays of two. Each week has who is in each of them.
fn sent_back(rules: Str, old_plan: Str, crews: [[u64; 3]]) -> List<List<u64>> {
  term = school(crews.size, 4, 3, "2", rules)
  weeks: List<Week> = crews.map(week => plan.in_workshops(term.bays, week))
  expect plan.is_valid(term, [], weeks)
  settled = send_all(term, posted.read(term, old_plan, Past {}), weeks)
  settled.map(week => week.map(crew => crew.members))
}

const one_week = "Week 1\nW0: P0, P1\nW1: P2\nW2: P3\n"

test "one person's going back makes room for another" {
  expect sent_back("", one_week, [[0b1010, 0b0101, 0]]) == [[0b0011, 0b0100, 0b1000]]
}

test "nobody goes back to a full crew, or to someone whom they're kept from" {
  expect sent_back("apart: P0, P1", one_week, [[0b0010, 0b0101, 0b1000]])
    == [[0b0010, 0b0101, 0b1000]]
  expect sent_back("required W0: P3", one_week, [[0b1010, 0b0101, 0]]) == [[0b1010, 0b0101, 0]]
}

test "one of two visits to a station is enough" {
  old_plan = one_week + one_week.replace("Week 1", "Week 2")
  expect sent_back("required W1: P0", old_plan, [
    [0b0010, 0b0101, 0b1000],
    [0b0010, 0b0101, 0b1000],
  ]) == [[0b0011, 0b0100, 0b1000], [0b0010, 0b0101, 0b1000]]
}

test "nobody goes back to a workshop that's closed" {
  expect sent_back("closed W2: 1", one_week, [[0b0011, 0b1100, 0]]) == [[0b0011, 0b1100, 0]]
}
