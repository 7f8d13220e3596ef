// The passes that the annealing makes, in order. Each cools a plan from hot to cold.
//
// The broad pass is much the fastest, and does most of the work. But it may give up pairs to save
// repeats. The next two win those back, and the last lightens the repeats without losing a pair.
//
// Repeats thin the crews out, and then a late joiner can't move to a larger bay without first
// losing several pairs. So one pass starts again from the draft, whose largest bays are full, and
// only thins those out if it gains a pair.
import ./costs { Weighing, ranked }

// A pass that doesn't start from the draft starts from the best plan so far.
pub table Pass | weighing: Weighing | is_from_draft: Bool {
  broad        | :blended           | true
  full_crews   | :ranked            | true
  pairs        | :ranked            | false
  repeats      | :ranked            | false
}

// Returns how many swaps the pass tries for each week. A ranked try takes about three times as long
// as a sweep's, so those passes get a fiftieth, or more when there are few weeks to plan.
pub fn Pass.share_of(self, swaps_per_week: Int, week_count: Size) -> Int {
  if self is :broad { swaps_per_week } else { swaps_per_week.ceil_div(min(50, 4 * week_count)) }
}

// Returns how much a try may add to the cost, given the amount that it has drawn. A try is thinning
// if it takes someone to a free place in a bay that's no larger than their own.
pub inline fn Pass.allowance(self, amount: Int, is_thinning: Bool) -> Int {
  match self {
    :broad | :repeats => amount
    :full_crews if is_thinning => -ranked.reward / 2

    // Each 4 is worth a pair, as it is in the broad pass.
    :full_crews | :pairs => amount / 4 * ranked.reward + amount % 4
  }
}
