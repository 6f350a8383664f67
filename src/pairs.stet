// Reads both ends of each of a sample's fragments.
import random
import ./description { Fragments, Sequencing }
import ./dna { Base }
import ./fragments { Fragment }
import ./reads { Read }
import ./seeds

// Mate 1 and mate 2. Either may be the fragment's left end.
pub data Pair { first: Read, second: Read }

// Returns the pairs in a random order, so that it says nothing about where they came from.
pub fn cut(
  seed: Int,
  sample_name: Str,
  sample: [Base],
  sequencing: Sequencing,
  lengths: Fragments,
) -> List<Pair> {
  require sequencing.length <= lengths.shortest(), 2 * lengths.longest() <= sample.size

  // With two generators, a new error rate leaves the pairs where they were.
  var places = seeds.generator(seed, "fragments {sample_name}")
  var errors = seeds.generator(seed, "errors {sample_name}")
  var placed =
    fragments.place(edit places, sample.size, sequencing.length, lengths, sequencing.depth)
  places.shuffle(edit placed)

  var pairs = List<Pair>()
  for fragment in placed {
    pairs.push(read_ends(edit places, edit errors, sample, fragment, sequencing))
  }

  pairs
}

fn read_ends(
  edit places: random.Rng,
  edit errors: random.Rng,
  sample: [Base],
  fragment: Fragment,
  sequencing: Sequencing,
) -> Pair {
  left = reads.sequence(edit errors, sample, fragment.start, :forward, sequencing)
  right_start = fragment.end - sequencing.length
  right = reads.sequence(edit errors, sample, right_start, :backward, sequencing)
  if places.below(2) == 0 {
    Pair { first: left, second: right }
  } else {
    Pair { first: right, second: left }
  }
}
