import random
import ./repair
import ./samples { strict_past, strict_term }

// The plain version starts from nothing, and looks at one pair at a time.
fn plain_cost(reward: Int, weeks: [Week]) -> Int {
  crews = weeks.flat_map(week => week.map(crew => crew.members))
  var cost = 4 * reward * crews.count(crew => crew.count_ones() == 1)
  for a in 0..8 {
    for b in 0..a {
      for earlier in 0..crews.count(crew => people.has(crew, a) and people.has(crew, b)) {
        cost += if earlier == 0 { -reward } else { earlier }
      }
    }
  }

  cost
}

test "a swap's score is just what making it changes" (seed: u16) {
  (term, past) = (strict_term(each(6, 12)), strict_past)
  var rng = random.new(seed), working = Draft.new(term, past, edit rng)
  expect repair.repair(edit working, 100_000, edit rng).is_empty()
  var board = Board.new(term, past, working)
  board.weighing = each(Weighing.all)
  reward = board.weighing.reward
  for _ in 0..40 {
    if rng.chance(0.3) { board.open(rng.between(1, term.week_count() - 1)) }
    here = people.members(term.present[board.week])
    (person, partner) = (here[rng.below(here.size)], here[rng.below(here.size)])
    to = rng.below(term.bays.size)
    var changed = copy board, cost = 0, is_allowed = true
    if rng.chance(0.5) and board.has_room_for(person, to) {
      (cost, is_allowed) = (board.cost_of_transfer(person, to), board.allows_transfer(person, to))
      changed.transfer(person, to)
    } else if board.bay_of(person) != board.bay_of(partner) {
      cost = board.cost_of_trade(person, partner)
      is_allowed =
        not board.trade_clashes(person, partner) and not board.trade_misses_station(person, partner)
      changed.trade(person, partner)
    }

    after = past + changed.new_weeks()
    expect cost == plain_cost(reward, after) - plain_cost(reward, past + board.new_weeks())
    expect is_allowed == plan.is_valid(term, past, after)
    if is_allowed { board = changed }
  }
}
