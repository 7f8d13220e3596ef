// A generator's random words, made ahead of time so that the search can look at those to come.
//
// They're just those of `Rng.next`, which is xoshiro256**. But eight copies of it run side by side,
// each on its own run of the words, and then all jump ahead to their next runs.
import random { Rng }

pub const lookahead = 64

const copies = 8
const run_length = 256
const capacity = lookahead + copies * run_length

// Each step is linear, so the state after 2,048 of them is the XOR of some of the 256 states from
// the start of a run. These bits say which: they're x^2048, modulo the generator's polynomial.
const jump: [u64; 4] = [
  0x876c_2301_125a_85c0, 0x15fe_8226_28b1_6f04, 0x3c8c_a36e_c9a7_4fa7, 0x51ed_ef31_819e_01ff,
]

// One number for each copy.
type Across = [u64; copies]

pub type Draws {
  state: [Across; 4],
  words: [u64; capacity] = [0; capacity],
  at: Size = capacity,
  dropped: Int = -capacity,  // how many words came before words[0]
}

pub fn Draws.new(start: Rng) -> Draws {
  var rng = copy start, state = [[u64(0); copies]; 4]
  for at in 0..copies {
    (state[0][at], state[1][at], state[2][at], state[3][at]) = rng.stand_in()
    for _ in 0..run_length { _ = rng.next() }
  }

  Draws { state }
}

// Returns how many words have been used.
pub inline fn Draws.position(self) -> Int { @dropped + @at }

// Moves on to a position that's no further than just after the upcoming words.
pub inline fn Draws.skip_to(edit self, position: Int) { @at = position - @dropped }

// Returns the next words, without using them up.
pub inline fn Draws.upcoming(edit self) -> [u64; lookahead] {
  if @at > capacity - lookahead { @refill() }
  words = @words[@at..@at + lookahead]
  var copied = [u64(0); lookahead]
  for lane in 0..lookahead { copied[lane] = words[lane] }
  copied
}

pub inline fn Draws.next(edit self) -> u64 {
  if @at == capacity { @refill() }
  @at += 1
  @words[@at - 1]
}

// Returns what `Rng.below` would.
pub inline fn Draws.below(edit self, limit: Size) -> Size {
  require limit >= 1
  claim result < limit

  loop {
    word = @next()

    // A few words are passed over, since they'd make some numbers more likely than others.
    rest = word *% u64(limit)
    if rest >= u64(limit) or rest >= (0 -% u64(limit)) % u64(limit) { return scale(word, limit) }
  }
}

// Turns the top bits of a random word into a number below `limit`.
pub inline fn scale(word: u64, limit: Size) -> Size {
  claim result < max(limit, 1)

  Int(word.mul_high(u64(limit)))
}

// Keeps the last `lookahead` words, and makes new ones in place of the rest.
simd fn Draws.refill(edit self) {
  made = copies * run_length
  for at in 0..lookahead { @words[at] = @words[made + at] }
  var state = copy @state, jumped = [[u64(0); copies]; 4]
  for group in 0..run_length / 8 {
    var outputs = [[u64(0); copies]; 8]
    picks = jump[group / 8] >> (group % 8 * 8)
    for step in 0..8 {
      if (picks >> step) & 1 == 1 {
        for part in 0..4 {
          for at in 0..copies { jumped[part][at] ^= state[part][at] }
        }
      }

      outputs[step] = advance(edit state)
    }

    for at in 0..copies {
      for step in 0..8 {
        @words[lookahead + at * run_length + 8 * group + step] = outputs[step][at]
      }
    }
  }

  (@state, @dropped, @at) = (jumped, @dropped + made, @at - made)
}

// Takes one step of each copy, and returns their words.
inline fn advance(edit state: [Across; 4]) -> Across {
  var words = [u64(0); copies]
  for at in 0..copies {
    (a, b, c, d) = (state[0][at], state[1][at], state[2][at], state[3][at])
    words[at] = (b *% 5).rotate_left(7) *% 9
    state[0][at] = a ^ b ^ d
    state[1][at] = a ^ b ^ c
    state[2][at] = a ^ c ^ (b <<% 17)
    state[3][at] = (b ^ d).rotate_left(45)
  }

  words
}
