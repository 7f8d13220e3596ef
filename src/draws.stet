// A generator's random words, made ahead of time so that the search can look at those to come.
import random { Rng }

pub const lookahead = 64
const capacity = 16 * lookahead

pub type Draws {
  rng: Rng,
  words: [u64; capacity] = [0; capacity],
  at: Size = capacity,
  dropped: Int = -capacity,  // how many words came before words[0]
}

pub fn Draws.new(rng: Rng) -> Draws { Draws { rng } }

// Returns how many words have been used.
pub inline fn Draws.position(self) -> Int { @dropped + @at }

// Moves on to a position that's no further than just after the upcoming words.
pub inline fn Draws.skip_to(edit self, position: Int) { @at = position - @dropped }

// Returns the next words, without using them up.
pub inline fn Draws.upcoming(edit self) -> [u64; lookahead] {
  if @at > capacity - lookahead { @refill() }
  words = @words[@at..@at + lookahead]
  var copied = [u64(0); lookahead]
  for lane in 0..lookahead { copied[lane] = words[lane] }
  copied
}

pub inline fn Draws.next(edit self) -> u64 {
  if @at == capacity { @refill() }
  @at += 1
  @words[@at - 1]
}

// Returns what `Rng.below` would.
pub inline fn Draws.below(edit self, limit: Size) -> Size {
  require limit >= 1

  loop {
    word = @next()

    // A few words are passed over, since they'd make some numbers more likely than others.
    rest = word *% u64(limit)
    if rest >= u64(limit) or rest >= (0 -% u64(limit)) % u64(limit) { return scale(word, limit) }
  }
}

// Turns the top bits of a random word into a number below `limit`.
pub inline fn scale(word: u64, limit: Size) -> Size { Int(word.mul_high(u64(limit))) }

simd fn Draws.refill(edit self) {
  kept = capacity - @at
  for index in 0..kept { @words[index] = @words[@at + index] }
  var rng = @rng
  for edit word in @words[kept..] { word = rng.next() }
  (@rng, @dropped, @at) = (rng, @dropped + @at, 0)
}
