// Each random choice has a generator of its own, so that editing one part of a description doesn't
// change what the other parts give.
import random

// Returns the generator for one purpose, such as "reference". Rewording a purpose changes the
// datasets that people already have.
pub fn generator(seed: Int, purpose: Str) -> random.Rng {
  var rng = random.new(seed)
  for byte in purpose.bytes { rng = random.stream(rng.next(), byte) }
  rng
}

expect generator(1, "ab").next() != generator(1, "ba").next()
expect generator(1, "ab").next() != generator(2, "ab").next()
