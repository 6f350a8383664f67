// Makes all of a sample's reads or pairs, or refuses a sample that's too short for them.
import ./description { FragmentLengths, Sequencing }
import ./dna { Base }
import ./messages
import ./pairs { Pair }
import ./reads { Read }

pub fn all_reads(seed: Int, name: Str, bases: [Base], sequencing: Sequencing) -> List<Read> {
  claim fails == (bases.size < sequencing.length)
  claim if succeeds { reads.are_true_reads(bases, sequencing, result) }
  claim if succeeds {
    result.size * sequencing.length < 3 * sequencing.depth * bases.size
  }

  if bases.size < sequencing.length {
    fail messages.too_short_for_reads(name, bases.size, sequencing.length)
  }

  reads.cut(seed, name, bases, sequencing)
}

pub fn all_pairs(
  seed: Int,
  name: Str,
  bases: [Base],
  sequencing: Sequencing,
  lengths: FragmentLengths,
) -> List<Pair> {
  require sequencing.fragments == lengths
  claim fails == (bases.size < 2 * (lengths.mean + 3 * lengths.sd))
  claim if succeeds { pairs.are_true_pairs(bases, sequencing, lengths, result) }

  if bases.size < 2 * lengths.longest() {
    fail messages.too_short_for_fragments(name, bases.size, lengths.longest())
  }

  pairs.cut(seed, name, bases, sequencing, lengths)
}
