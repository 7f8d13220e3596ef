// The planner's second search, which lowers a draft's cost by simulated annealing. It starts from
// a draft that keeps the rules, and never keeps a swap that breaks one.
//
// `try_one` says what a try does. For most terms, a sweep goes through the broad pass's tries 64 at
// a time, and the plan comes out just the same.
import random { Rng }
import ./board { Board }
import ./combinations
import ./costs { ranked }
import ./draft { Draft }
import ./draws { Draws }
import ./ideal { Ideal, has_every_pair }
import ./passes { Pass }
import ./people { Person }
import ./plan { Week }
import ./ranking
import ./rows { lane_count, lanes_before }
import ./scores { Scores }
import ./sweep { Sweep }
import ./term { Term }
import ./tries { Allowances, Tries, first_choice, second_choice }

// The temperature is about how much a swap may add to the cost, and still be made.
const hottest = 4.0
const coldest = 0.25
const stage_count = 100

// This many swaps are tried in one week before going on to the next.
const batch_size = 250

type Search {
  pass: Pass,
  board: Board,
  draws: Draws,
  scores: Scores,
  tries: Tries = Tries {},
  sweep: Sweep = Sweep.new(),
  allowances: Allowances = Allowances(hottest),
  cost: Int = 0,
}

// How many tries something counts as, and what it has changed since the scores were last right.
data Outcome { tries: Int = 1, change: Change = :nothing }

type Change = nothing | two_crews(Size, Size) | more

// Returns the weeks of the highest-ranked plan among the draft and those that the passes found.
pub fn improve(
  term: Term,
  past: [Week],
  take draft: Draft,
  swaps_per_week: Int,
  rng: Rng,
) -> List<Week> {
  require draft.first_week == past.size, draft.weeks.size == term.week_count()
  claim ranked.of_plan(past + result) <= ranked.of_plan(past + draft.proposal())
  claim every cool(_, _, _, _, _) returned found {
    ranked.of_plan(past + result) <= ranked.of_plan(found.planned())
  }

  if past.size == term.week_count() { return [] }
  first = Board.new(term, past, draft)
  var best = copy first, lowest_cost = ranking.measure(past + first.new_weeks()).cost()
  ideal = Ideal(term, past)
  for pass in Pass.all {
    start = if pass.is_from_draft { first } else { best }
    found =
      cool(start, pass, ideal, pass.share_of(swaps_per_week, term.week_count() - past.size), rng)
    weeks = found.new_weeks()
    cost = ranking.measure(past + weeks).cost()
    if cost < lowest_cost { (best, lowest_cost) = (found, cost) }

    // If the broad pass gave up no pairs, there are none to win back.
    if pass is :broad and (ideal.is_reached_by(weeks) or has_every_pair(term, past, weeks)) {
      break
    }
  }

  best.new_weeks()
}

// Returns the cheapest board, by the pass's weighing, that any stage began or ended with.
fn cool(start: Board, pass: Pass, ideal: Ideal, swaps_per_week: Int, rng: Rng) -> Board {
  claim result.past == start.past
  claim pass.weighing.of_plan(result.planned()) <= pass.weighing.of_plan(start.planned())

  var best = copy start, lowest_cost = 0
  best.weighing = pass.weighing
  spec first_cost = best.cost()
  var search = Search { pass, scores: Scores.new(best), board: best, draws: Draws(rng) }
  for stage in 0..stage_count {
    invariant search.has_exact_cost(best, first_cost)
    invariant lowest_cost <= 0 and best.cost() == first_cost + lowest_cost

    if ideal.is_reached_by(best.new_weeks()) { break }
    temperature = hottest * (coldest / hottest).pow(F64(stage) / F64(stage_count - 1))
    search.allowances = Allowances(temperature)
    var left = swaps_per_week.ceil_div(stage_count)
    while left > 0 {
      count = min(left, batch_size)
      for week in start.first_week..start.weeks.size {
        if search.board.weeks[week].present != 0 { search.try_swaps(week, count) }
      }

      left -= count
    }

    if search.cost < lowest_cost { (best, lowest_cost) = (search.board, search.cost) }
  }

  best
}

simd fn Search.try_swaps(edit self, week: Size, count: Int) {
  proved require week < @board.weeks.size and @board.weeks[week].present != 0
  proved require @scores.suit(@board)
  claim @scores.suit(@board) and @keeps_count(old self)

  @board.open(week)
  var left = count
  while left > 0 and @scores.can_hold(@board) {
    invariant @is_ready() and @keeps_count(old self)

    left -= match @board.meetings.repeats.size {
      0 => @try_blocks<1>(left)
      1 => @try_blocks<2>(left)
      2 => @try_blocks<3>(left)
      3 => @try_blocks<4>(left)
      else => @try_blocks<5>(left)
    }
  }

  while left > 0 { left -= @try_one().tries }
}

// Makes up to `limit` tries, and returns how many. It stops early if the scores must be reloaded.
simd fn Search.try_blocks<depth>(edit self, limit: Int) -> Int {
  proved require @is_ready(), @board.weighing == :blended
  proved require scores.are_small(@board.other_weeks(), @scores.largest_crew)
  claim @is_ready() and @keeps_count(old self)

  @scores.load<depth>(@board)
  var done = 0
  while done < limit {
    invariant @is_ready() and @keeps_count(old self) and @scores.are_right(depth, @board)

    outcome = @try_block<depth>(limit - done)
    done += outcome.tries
    match outcome.change {
      :nothing => {}
      :two_crews(from, to) => for at, bay in [from, to] {
        invariant @scores.are_right_except(depth, @board, [from, to][at..])

        @scores.reload<depth>(@board, bay)
      }
      :more => break
    }
  }

  done
}

// Makes the tries of the next 64 words, or fewer if one of them changes more than a sweep can.
inline fn Search.try_block<depth>(edit self, limit: Int) -> Outcome {
  proved require @is_ready(), @scores.are_right(depth, @board)
  claim @is_ready() and @keeps_count(old self)
  claim match result.change {
    :nothing => @scores.are_right(depth, @board)
    :two_crews(from, to) => @scores.are_right_except(depth, @board, [from, to])
    :more => true
  }

  seating = @board.weeks[@board.week]
  @tries.words = @draws.upcoming()
  @tries.decode(seating.roll, seating.present, @board.bays.size)
  @sweep.start<depth>(@scores, @board, @tries, @allowances)
  start = @draws.position()
  var next = 0, done = 0
  while next < lane_count and done < limit {
    invariant @is_ready() and @keeps_count(old self) and @scores.are_right(depth, @board)

    end = min(lane_count, next + limit - done)
    lanes = lanes_before(end) & ~lanes_before(next)
    stop = @sweep.make_trades<depth>(edit @scores, edit @board, @tries, @allowances, lanes)
    reached = stop.lane else end
    @cost += stop.added
    @draws.skip_to(start + reached)
    done += reached - next
    if reached == end { break }

    // This may draw more words, whose lanes then aren't tries.
    outcome = @try_at_stop()
    done += outcome.tries
    if outcome.change is not :nothing { return Outcome { ..outcome, tries: done } }
    next = @draws.position() - start
  }

  Outcome { tries: done }
}

// Makes the try that a sweep stopped at. It isn't inline, so that one copy serves every depth.
simd fn Search.try_at_stop(edit self) -> Outcome {
  proved require @board.attendance() > 0
  claim @carries_on(old self) and result.change.covers(old @board, @board)

  @try_one()
}

inline fn Search.try_one(edit self) -> Outcome {
  proved require @board.attendance() > 0
  claim @carries_on(old self) and result.change.covers(old @board, @board)

  word = @draws.next()
  person = @board.attendee(first_choice(word, @board.attendance()))
  amount = @allowances.of(word)
  if tries.is_transfer(word) {
    to = second_choice(word, @board.bays.size)
    is_thinning = @board.bays[to].size <= @board.bays[@board.bay_of(person)].size
    @try_transfer(person, to, @pass.allowance(amount, is_thinning), tries.may_move_two(word))
  } else {
    partner = @board.attendee(second_choice(word, @board.attendance()))
    @try_trade(person, partner, @pass.allowance(amount, is_thinning: false))
  }
}

inline fn Search.try_transfer(
  edit self,
  person: Person,
  to: Size,
  allowance: Int,
  may_move_two: Bool,
) -> Outcome {
  proved require @board.is_present(person)
  claim @carries_on(old self) and result.change.covers(old @board, @board)

  if not @board.has_room_for(person, to) { return Outcome {} }
  from = @board.bay_of(person)
  cost = @board.cost_of_transfer(person, to)
  if cost <= allowance and @board.allows_transfer(person, to) {
    proof @board.weeks[@board.week].transferring(person, to)
    @board.transfer(person, to)
    @cost += cost
    return Outcome { change: :two_crews(from, to) }
  }

  if cost <= allowance or not may_move_two { return Outcome {} }
  companion = @board.attendee(@draws.below(@board.attendance()))
  @cost += combinations.try_move_of_two(edit @board, person, to, companion, allowance, edit @draws)
  Outcome { change: if @board.bay_of(person) == from { :nothing } else { :more } }
}

inline fn Search.try_trade(edit self, person: Person, partner: Person, allowance: Int) -> Outcome {
  proved require @board.is_present(person), @board.is_present(partner)
  claim @carries_on(old self) and result.change.covers(old @board, @board)

  (from, to) = (@board.bay_of(person), @board.bay_of(partner))
  cost = @board.cost_of_trade(person, partner)
  if (from == to) | (cost > allowance) or @board.trade_clashes(person, partner) {
    return Outcome {}
  }

  if not @board.trade_misses_station(person, partner) {
    proof @board.weeks[@board.week].trading(person, partner)
    @board.trade(person, partner)
    @cost += cost
    return Outcome { change: :two_crews(from, to) }
  }

  // Each leg counts as a try. Otherwise a term that's all long circuits would take minutes.
  circuit = combinations.try_circuit(edit @board, person, partner, allowance, edit @draws)
  @cost += circuit.added
  Outcome {
    tries: 1 + circuit.legs,
    change: if @board.bay_of(person) == from { :nothing } else { :more },
  }
}

spec fn Search.is_ready(self) -> Bool { @board.attendance() > 0 and @scores.suit(@board) }

// The running cost is how much more the plan costs now than it did at first.
spec fn Search.has_exact_cost(self, first: Board, first_cost: Int) -> Bool {
  @board.past == first.past
    and @board.weighing == first.weighing
    and @scores.suit(@board)
    and @cost == @board.cost() - first_cost
}

spec fn Search.keeps_count(self, before: Search) -> Bool {
  @board.past == before.board.past
    and @board.weighing == before.board.weighing
    and @cost - before.cost == @board.cost() - before.board.cost()
}

spec fn Search.carries_on(self, before: Search) -> Bool {
  @board.is_same_week(before.board) and @keeps_count(before)
}

spec fn Change.covers(self, before: Board, after: Board) -> Bool {
  match self {
    :nothing => after.crews() == before.crews()
    :two_crews(from, to) => after.other_weeks() == before.other_weeks()
      and every bay, crew in after.open_crews() {
        bay == from or bay == to or before.open_crews().get(bay) == crew
      }
    :more => true
  }
}
