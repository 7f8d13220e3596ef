import ./plan
import ./samples { full_rotation, school }
import ./term { Term }

fn faults_left(term: Term, seed: Int, tries: Int) -> List<Fault> {
  var rng = random.new(seed), working = Draft.new(term, [], edit rng)
  faults = repair(edit working, tries, edit rng)
  expect faults.is_empty() == plan.is_valid(term, [], working.new_weeks())
  faults
}

test "everyone gets to every workshop, with no week or place to spare" {
  expect faults_left(school(16, 64, 16, "4", full_rotation(16)), each(0..3), 4_000_000).is_empty()
}

test "groups are split up, when each needs every crew" {
  var rules = ""
  for group in 0..4 {
    rules.add("apart: {List.filled_by(16, n => "P{16 * group + n}").join(", ")}\n")
  }

  term = school(4, 64, 4, "4, 4, 4, 4", rules + full_rotation(4))
  expect faults_left(term, each(0..3), 4_000_000).is_empty()
}

test "an empty workshop is opened for someone who needs it" {
  expect faults_left(school(1, 2, 3, "2", "required W2: P1"), each(0..5), 1000).is_empty()
}

test "it gives up on a ring of five who can't be split in two, and names one pair" {
  ring = List.filled_by(5, n => "apart: P{n}, P{(n + 1) % 5}\n").join("")
  expect faults_left(school(1, 5, 2, "3", ring), 1, 10_000) is [:together(_)]
}

// A plan exists: split them by their numbers modulo 4, and move each crew on a workshop a week.
test "a full rotation is found among many pairs kept apart" {
  var rng = random.new(each(0..8)), rules = full_rotation(4)
  for _ in 0..40 {
    (a, b) = (rng.below(16), rng.below(16))
    if a % 4 != b % 4 { rules.add("apart: P{a}, P{b}\n") }
  }

  expect faults_left(school(4, 16, 4, "4", rules), 1, 2_000_000).is_empty()
}

// W2 is full of people who need it, so P11 has to be in W0, with P4 in W1 and P7 in W0.
test "a week with only a few rules isn't given up on" {
  term = school(
    1,
    12,
    3,
    "4",
    """
      apart: P1, P10
      apart: P4, P11
      apart: P4, P7
      apart: P1, P11
      apart: P5, P7
      required W0: P10
      required W1: P0, P1, P3
      required W2: P2, P5, P6, P8
      """,
  )

  expect faults_left(term, each(0..20), 2_000_000).is_empty()
}

// Each person needs both workshops of a hidden plan, so few others keep the rules.
test "the last two weeks of a rotation are found whenever they exist" {
  seed = each(0..200)
  var rng = random.new(seed)
  (workshops, size) = (rng.between(3, 6), rng.between(2, 4))
  var first = List.filled_by(workshops * size, place => place / size), second = copy first
  rng.shuffle(edit first)
  rng.shuffle(edit second)
  var rules = ""
  for a in 0..first.size {
    rules.add("required W{first[a]}: P{a}\nrequired W{second[a]}: P{a}\n")
    b = rng.below(first.size)
    if first[a] != first[b] and second[a] != second[b] { rules.add("apart: P{a}, P{b}\n") }
  }

  expect faults_left(school(2, first.size, workshops, "{size}", rules), seed, 2_000_000).is_empty()
}
