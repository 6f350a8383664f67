// Reads both ends of each of a sample's fragments.
import random
import ./description { FragmentLengths, Sequencing }
import ./dna { Base }
import ./fragments { Fragment }
import ./reads { Read, spans }
import ./seeds

// Mate 1 and mate 2. Either may be the fragment's left end.
pub data Pair { first: Read, second: Read }

// Whether the mates are the two ends of a fragment of an allowed length, and match their origins.
spec fn is_true_pair(
  sample: [Base],
  read_length: Int,
  lengths: FragmentLengths,
  pair: Pair,
) -> Bool {
  left = if pair.first.strand is :forward { pair.first } else { pair.second }
  right = if pair.first.strand is :forward { pair.second } else { pair.first }
  left.strand is :forward
    and right.strand is :backward
    and left.start <= right.start
    and (right.start + read_length - left.start - lengths.mean).abs() <= 3 * lengths.sd
    and left.bases.size == read_length
    and right.bases.size == read_length
    and reads.matches_origin(sample, left)
    and reads.matches_origin(sample, right)
}

// Whether either mate has both the base `at` and the next one.
spec fn Pair.is_read_at(self, read_length: Int, at: Int) -> Bool {
  spans(@first.start, read_length, at) or spans(@second.start, read_length, at)
}

// Whether each pair is true, and every two neighboring bases are read together in enough of them.
pub spec fn are_true_pairs(
  sample: [Base],
  sequencing: Sequencing,
  lengths: FragmentLengths,
  pairs: [Pair],
) -> Bool {
  (every pair in pairs { is_true_pair(sample, sequencing.length, lengths, pair) })
    and every at in 0..sample.size - 1 {
      pairs.count(pair => pair.is_read_at(sequencing.length, at)) >= sequencing.depth
    }
}

// Returns the pairs in a random order, so that it says nothing about where they came from.
pub fn cut(
  seed: Int,
  sample_name: Str,
  sample: [Base],
  sequencing: Sequencing,
  lengths: FragmentLengths,
) -> List<Pair> {
  require sequencing.length <= lengths.shortest(), 2 * lengths.longest() <= sample.size
  claim are_true_pairs(sample, sequencing, lengths, result)

  // With two generators, a new error rate leaves the pairs where they were.
  var places = seeds.generator(seed, "fragments {sample_name}")
  var errors = seeds.generator(seed, "errors {sample_name}")
  var placed =
    fragments.place(edit places, sample.size, sequencing.length, lengths, sequencing.depth)
  places.shuffle(edit placed)

  var pairs = List<Pair>()
  for index, fragment in placed {
    invariant every at in 0..sample.size - 1 {
      pairs.count(pair => pair.is_read_at(sequencing.length, at))
        == placed[..index].count(done => done.is_read_at(sequencing.length, at))
    }

    pairs.push(read_ends(edit places, edit errors, sample, fragment, sequencing))
  }

  pairs
}

fn read_ends(
  edit places: random.Rng,
  edit errors: random.Rng,
  sample: [Base],
  fragment: Fragment,
  sequencing: Sequencing,
) -> Pair {
  claim every lengths: FragmentLengths {
    if fragment.fits(sample.size, lengths) and sequencing.length <= lengths.shortest() {
      is_true_pair(sample, sequencing.length, lengths, result)
    }
  }

  left = reads.cut_one(edit errors, sample, fragment.start, :forward, sequencing)
  right_start = fragment.end - sequencing.length
  right = reads.cut_one(edit errors, sample, right_start, :backward, sequencing)
  if places.below(2) == 0 {
    Pair { first: left, second: right }
  } else {
    Pair { first: right, second: left }
  }
}
