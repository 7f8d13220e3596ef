import sim

test "the words are the generator's, however they're taken" (seed: u16) {
  var rng = random.new(seed), draws = Draws.new(rng)
  for _ in 0..500 {
    if Sim.below(2) == 0 {
      // Under the largest limit, about one word in 500 is passed over.
      limit = sim.one_of([1, 3, 64, 0xff_8000_0000_0001])
      expect draws.below(limit) == rng.below(limit)
    } else {
      count = Sim.below(lookahead + 1)
      words = draws.upcoming()
      for word in words[..count] { expect word == rng.next() }
      draws.skip_to(draws.position() + count)
    }
  }
}
