// Picks the places for a sample's random substitutions.
import random

// Returns `count` of the free places, from left to right. Every set of that many is equally likely.
pub fn choose(edit rng: random.Rng, is_free: [Bool], count: Size) -> List<Size> {
  proved require count <= is_free.count(free => free)
  claim result.size == count
  claim every at in result { at < is_free.size and is_free[at] }
  claim every j in 0..result.size {
    every i in 0..j { result[i] < result[j] }
  }

  var chosen = List<Size>(), room = is_free.count(free => free)
  for at, free in is_free {
    invariant 0 <= count - chosen.size <= room

    if not free { continue }

    // A place's chance is the number still needed over the number still left, so the last ones are
    // certain if they're all needed.
    if rng.below(room) < count - chosen.size { chosen.push(at) }
    room -= 1
  }

  chosen
}
