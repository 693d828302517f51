// The random choices in a deal, which all come from its seed. Two generators with the same seed and
// stream repeat each other's numbers, so each choice has its own stream. Otherwise what the player
// can see would say what was drawn for the truth.
import random { Rng }

// A saved game is dealt again from its seed, so stream 0 has to go on giving the same game.
pub table Draw      | stream: Int {
  truth_and_letters | 0
  ways_up           | 1
  spots             | 2
  crate_shapes      | 3
}

pub fn Draw.generator(self, seed: Int) -> Rng { random.stream(seed, @stream) }

pub proof fn no_two_draws_share_a_stream(one: Draw, other: Draw) {
  claim one == other or one.stream != other.stream
}
