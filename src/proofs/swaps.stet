// Why a swap's few ANDs and bit counts give the change in the whole plan's cost.
part of board

// Someone stops working with one set of crewmates, and starts working with another.
spec data Move { person: Person, left: People, joined: People }

spec fn Move.score(self, weighing: Weighing, weeks: [Week]) -> Int {
  weighing.score(weeks, @person, @joined) - weighing.score(weeks, @person, @left)
}

spec fn Move.gain_in(self, layer: Layer) -> Int {
  (layer[@person] & @joined).count_ones() - (layer[@person] & @left).count_ones()
}

spec fn Move.gain_from(self, layers: [Layer], at: Int) -> Int {
  decreases layers.size - at
  claim if 0 <= at <= layers.size {
    result
      == meetings.repeats_with(layers[at..], @person, @joined)
        - meetings.repeats_with(layers[at..], @person, @left)
  }

  layer = layers.get(at) else return 0
  @gain_in(layer) + 2 * @gain_from(layers, at + 1)
}

proof fn Move.adding_up(self, weighing: Weighing, counts: Meetings, weeks: [Week]) {
  require are_counted(counts, weeks)
  claim @score(weighing, weeks)
    == (1 + weighing.reward) * @gain_in(counts.met) + @gain_from(counts.repeats, 0)

  weighing.layers_give_score(counts, weeks, @person, @left)
}

proof fn Board.costing_crews(self, crews: [People]) {
  require seating.are_disjoint(crews)
  claim @cost_with(crews)
    == @weighing.of_plan(@other_weeks())
      + crews.sum(crew => @weighing.of_crew(@other_weeks(), crew))

  changed = laid_out(@past, @bays, @crews().with_item_at(@week, crews))
  prove every at in 0..@weeks.size { at == @week or changed[at] == @planned()[at] }
  costing_a_week(@weighing, changed, @week, crews)
}

proof fn costing_a_week(weighing: Weighing, planned: [Week], week: Int, crews: [People]) {
  require 0 <= week < planned.size and planned[week].map(crew => crew.members) == crews
  require seating.are_disjoint(crews)
  claim weighing.of_plan(planned)
    == weighing.of_plan(planned.without(week))
      + crews.sum(crew => weighing.of_crew(planned.without(week), crew))

  prove every person: Person { plan.crews_with(planned[week], person) <= 1 }

  weighing.taking_out_a_week(planned, week)
}

// Only two crews change, and they have the same people between them as before.
proof fn Board.changing_two_crews(self, crews: [People], from: Int, to: Int) {
  spec before = @open_crews()

  require crews.size == before.size, 0 <= from < before.size, 0 <= to < before.size, from != to
  require every bay, crew in crews { bay == from or bay == to or crew == before[bay] }
  require seating.are_disjoint(crews)

  claim @cost_with(crews) - @cost()
    == @weighing.of_crew(@other_weeks(), crews[from])
      - @weighing.of_crew(@other_weeks(), before[from])
      + @weighing.of_crew(@other_weeks(), crews[to])
      - @weighing.of_crew(@other_weeks(), before[to])

  prove @crews().with_item_at(@week, before) == @crews()
  prove crews == before.with_item_at(from, crews[from]).with_item_at(to, crews[to])
  @costing_crews(before)
  @costing_crews(crews)
}

pub proof fn Board.costing_a_trade(self, person: Person, partner: Person) {
  require @is_present(person), @is_present(partner), @bay_of(person) != @bay_of(partner)
  claim @cost_with(traded(@open_crews(), person, partner)) - @cost() == @weighing.of_trade(
    @other_weeks(),
    person,
    @open_crews()[@bay_of(person)],
    partner,
    @open_crews()[@bay_of(partner)],
  )

  (from, to) = (@bay_of(person), @bay_of(partner))
  @weeks[@week].trading(person, partner)
  @changing_two_crews(traded(@open_crews(), person, partner), from, to)
  @weighing.replacing_a_member(@other_weeks(), @open_crews()[from], person, partner)
  @weighing.replacing_a_member(@other_weeks(), @open_crews()[to], partner, person)
  plan.meetings_are_mutual(@other_weeks(), person, partner)
}

pub proof fn Board.costing_a_transfer(self, person: Person, to: Size) {
  require @is_present(person), to < @bays.size, to != @bay_of(person)
  claim @cost_with(transferred(@open_crews(), person, to)) - @cost() == @weighing.of_transfer(
    @other_weeks(),
    person,
    @open_crews()[@bay_of(person)],
    @open_crews()[to],
  )

  left = @open_crews()[@bay_of(person)]
  @weeks[@week].transferring(person, to)
  @changing_two_crews(transferred(@open_crews(), person, to), @bay_of(person), to)
  people.sizes_with_and_without(left, person)
  leaving_out_a_member(@weighing, @other_weeks(), person, left, person)
  @weighing.joining_a_crew(@other_weeks(), left & ~only(person), person)
  @weighing.joining_a_crew(@other_weeks(), @open_crews()[to], person)
}

proof fn leaving_out_a_member(
  weighing: Weighing,
  weeks: [Week],
  person: Person,
  crew: People,
  member: Person,
) {
  require has_bit(crew, member)
  claim crew == (crew & ~only(member)) | only(member) and not has_bit(crew & ~only(member), member)
  claim weighing.score(weeks, person, crew & ~only(member))
    == weighing.score(weeks, person, crew)
      - if person == member { 0 } else { weighing.pair_score(weeks, person, member) }

  weighing.scoring_one_more(weeks, person, crew & ~only(member), member)
}

proof fn Board.weighing_a_trade(self, person: Person, partner: Person) {
  spec left = @open_crews()[@bay_of(person)]
  spec joined = @open_crews()[@bay_of(partner)]
  spec both = left ^ joined ^ only(person) ^ only(partner)

  require @is_present(person), @is_present(partner), @bay_of(person) != @bay_of(partner)

  claim @cost_with(traded(@open_crews(), person, partner)) - @cost()
    == Move { person, left: both & left, joined: both & ~left }.score(@weighing, @other_weeks())
      + Move { person: partner, left: both & ~left, joined: both & left }.score(
        @weighing,
        @other_weeks(),
      )

  @weeks[@week].crews_are_disjoint(@bay_of(person), @bay_of(partner))
  splitting_bystanders(left, person, joined, partner)
  @costing_a_trade(person, partner)
  leaving_out_a_member(@weighing, @other_weeks(), person, left, person)
  leaving_out_a_member(@weighing, @other_weeks(), partner, left, person)
  leaving_out_a_member(@weighing, @other_weeks(), person, joined, partner)
  leaving_out_a_member(@weighing, @other_weeks(), partner, joined, partner)
  plan.meetings_are_mutual(@other_weeks(), person, partner)
}

proof fn splitting_bystanders(left: People, person: Person, joined: People, partner: Person) {
  spec both = left ^ joined ^ only(person) ^ only(partner)

  require left & joined == 0, has_bit(left, person), has_bit(joined, partner)

  claim both & left == left & ~only(person) and both & ~left == joined & ~only(partner)
}

proof fn Board.weighing_a_transfer(self, person: Person, to: Size) {
  spec left = @open_crews()[@bay_of(person)] & ~only(person)
  spec joined = @open_crews()[to]

  require @is_present(person), to < @bays.size, to != @bay_of(person)

  claim (left | joined) & left == left and (left | joined) & ~left == joined
  claim @cost_with(transferred(@open_crews(), person, to)) - @cost()
    == Move { person, left, joined }.score(@weighing, @other_weeks())
      + @weighing.of_joining(joined.count_ones())
      - @weighing.of_joining(left.count_ones())

  @weeks[@week].crews_are_disjoint(@bay_of(person), to)
  @costing_a_transfer(person, to)
  leaving_out_a_member(@weighing, @other_weeks(), person, @open_crews()[@bay_of(person)], person)
  people.sizes_with_and_without(@open_crews()[@bay_of(person)], person)
}
