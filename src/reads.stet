// Cuts a sample into reads, and adds errors to them.
import random
import ./description { Sequencing }
import ./dna { Base }
import ./seeds

pub table Strand | sign: Str {
  forward        | "+"
  backward       | "-"
}

// Whether `turned` is how the bases read on this strand.
pub spec fn Strand.turns(self, bases: [Base], turned: [Base]) -> Bool {
  turned.size == bases.size and every i in 0..bases.size {
    turned[i] == if self is :forward { bases[i] } else { bases[bases.size - 1 - i].complement() }
  }
}

// Returns the bases as they're read on this strand. Doing that twice gives them back.
pub fn Strand.orient(self, bases: [Base]) -> List<Base> {
  claim @turns(bases, result)

  match self {
    :forward => copy bases
    :backward => dna.reverse_complement(bases)
  }
}

// `start` is the leftmost base in the sample, whichever the strand. The bases and the errors are in
// the order that the sequencer reports them.
pub data Read { start: Size, strand: Strand, bases: List<Base>, errors: List<ReadError> }

pub data ReadError { offset: Size, original: Base, reported: Base }

pub fn Read.end(self) -> Int { @start + @bases.size }

// The base that a faultless sequencer would have reported at this offset.
spec fn true_base(sample: [Base], read: Read, offset: Int) -> Base {
  require read.start + read.bases.size <= sample.size, 0 <= offset < read.bases.size

  match read.strand {
    :forward => sample[read.start + offset]
    :backward => sample[read.start + read.bases.size - 1 - offset].complement()
  }
}

// Whether the errors list just the places where the read differs from its origin, each once.
pub spec fn matches_origin(sample: [Base], read: Read) -> Bool {
  read.start + read.bases.size <= sample.size
    and (every i in 1..read.errors.size { read.errors[i - 1].offset < read.errors[i].offset })
    and (every error in read.errors {
      error.offset < read.bases.size
        and error.original == true_base(sample, read, error.offset)
        and error.reported == read.bases[error.offset]
        and error.reported != error.original
    })
    and every offset in 0..read.bases.size {
      read.bases[offset] == true_base(sample, read, offset)
        or any error in read.errors { error.offset == offset }
    }
}

// Whether a read that starts there has both the base `at` and the next one.
pub spec fn spans(start: Int, length: Int, at: Int) -> Bool {
  start <= at and at + 1 < start + length
}

// Whether each read matches its origin, and every two neighboring bases are together in enough.
pub spec fn are_true_reads(sample: [Base], sequencing: Sequencing, reads: [Read]) -> Bool {
  (every read in reads {
    read.bases.size == sequencing.length and matches_origin(sample, read)
  })
    and every at in 0..sample.size - 1 {
      reads.count(read => spans(read.start, sequencing.length, at)) >= sequencing.depth
    }
}

// Returns the reads in a random order, so that it says nothing about where they came from.
pub fn cut(seed: Int, sample_name: Str, sample: [Base], sequencing: Sequencing) -> List<Read> {
  require sequencing.length <= sample.size
  claim are_true_reads(sample, sequencing, result)

  // The mean depth is under three times the least.
  claim result.size * sequencing.length < 3 * sequencing.depth * sample.size

  // With two generators, a new error rate leaves the reads where they were.
  var places = seeds.generator(seed, "reads {sample_name}")
  var errors = seeds.generator(seed, "errors {sample_name}")
  var reads = List<Read>()
  for pass in 0..sequencing.depth {
    invariant every at in 0..sample.size - 1 {
      reads.count(read => spans(read.start, sequencing.length, at)) >= pass
    }

    invariant reads.size * sequencing.length <= pass * (3 * sample.size - 1)

    reads.append(tile(edit places, edit errors, sample, sequencing))
  }

  places.shuffle(edit reads)
  reads
}

// Goes over the sample once from end to end, with reads that overlap.
fn tile(
  edit places: random.Rng,
  edit errors: random.Rng,
  sample: [Base],
  sequencing: Sequencing,
) -> List<Read> {
  require sequencing.length <= sample.size
  claim every read in result {
    read.bases.size == sequencing.length and matches_origin(sample, read)
  }

  claim every at in 0..sample.size - 1 {
    result.any(read => spans(read.start, sequencing.length, at))
  }

  claim result.size * sequencing.length < 3 * sample.size

  length = sequencing.length
  last_start = sample.size - length
  var reads = List<Read>(), start = 0
  loop {
    invariant every at in 0..start { reads.any(read => spans(read.start, length, at)) }

    // Each step but the first and the last is at least half a read.
    invariant start > 0 or reads.is_empty()
    invariant reads.size * length
      <= 2 * start + if start == last_start { 2 * length } else { length }

    strand: Strand = if places.below(2) == 0 { :forward } else { :backward }
    reads.push(cut_one(edit errors, sample, start, strand, sequencing))
    if start == last_start { return reads }

    // The first overlap can be of any size, which puts the passes out of step with each other.
    max_overlap = if start == 0 { length - 1 } else { length.ceil_div(4) }
    start = min(start + length - places.between(1, max_overlap), last_start)
  }
}

// It's inline since its loop, which runs for every base, is shorter that way.
pub inline fn cut_one(
  edit rng: random.Rng,
  sample: [Base],
  start: Size,
  strand: Strand,
  sequencing: Sequencing,
) -> Read {
  require start + sequencing.length <= sample.size
  claim result.start == start and result.bases.size == sequencing.length
  claim matches_origin(sample, result)

  origin = strand.orient(sample[start..start + sequencing.length])
  var bases = copy origin, errors = List<ReadError>()
  for offset, original in origin {
    if rng.float() < sequencing.error_rate {
      reported = original.random_other(edit rng)
      bases[offset] = reported
      errors.push(ReadError { offset, original, reported })
    }
  }

  Read { start, strand, bases, errors }
}
