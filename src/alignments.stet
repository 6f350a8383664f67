// Finds where a read truly lies on the reference, which is the answer to expect from an aligner.
import ./description { Sample }
import ./dna { Base }
import ./reads { Read, Strand }
import ./samples
import ./sources { Source, growth, source_of }
import ./variants { Planted, Variant }

// A stretch of a sample whose bases each stand for one of the reference. Inserted bases are in
// none.
data Block { sample_start: Int, reference_start: Int, size: Int, is_inverted: Bool }

// A stretch of a read that's aligned without gaps. `offset` is into the alignment's bases.
pub data Run { offset: Int, reference_start: Int, size: Int }

// `bases` is the whole read, turned if need be to go the same way as the reference.
pub data Alignment { strand: Strand, bases: List<Base>, runs: Runs }

pub type Runs = List<Run> where not it.is_empty()

fn Block.sample_end(self) -> Int { @sample_start + @size }

spec fn Block.has(self, at: Int) -> Bool { @sample_start <= at < @sample_start + @size }

spec fn Block.source(self, at: Int) -> Source {
  offset = if @is_inverted { @sample_start + @size - 1 - at } else { at - @sample_start }
  Source { at: @reference_start + offset, is_inverted: @is_inverted }
}

// Whether the blocks go from left to right, both in the sample and in the reference.
spec fn are_in_order(blocks: [Block]) -> Bool {
  every j in 0..blocks.size {
    every i in 0..j {
      blocks[i].sample_start + blocks[i].size <= blocks[j].sample_start
        and blocks[i].reference_start + blocks[i].size <= blocks[j].reference_start
    }
  }
}

// Whether the blocks give the source of each of the sample's first `end` bases that has one.
spec fn give_sources(blocks: [Block], listed: [Variant], end: Int) -> Bool {
  (every block in blocks {
    every at in block.sample_start..block.sample_start + block.size {
      source_of(listed, at) == block.source(at)
    }
  })
    and every at in 0..end {
      source_of(listed, at) is none or any block in blocks { block.has(at) }
    }
}

// The blocks follow the changes as they're reported, so a gap is where the VCF file has it.
fn blocks_of(reference_size: Int, listed: [Variant]) -> List<Block> {
  proved require reference_size >= 0 and sources.are_well_formed(listed, reference_size)
  claim are_in_order(result) and every block in result { block.size > 0 }
  claim give_sources(result, listed, reference_size + growth(listed))

  var blocks = List<Block>(), sample_start = 0, reference_start = 0
  for index, variant in listed {
    spec done = listed[..index]

    invariant sample_start == reference_start + growth(done)
    invariant 0 <= reference_start <= if index == 0 { 0 } else { listed[index - 1].reported.end }
    invariant are_in_order(blocks)
    invariant every block in blocks {
      block.sample_start + block.size <= sample_start
        and block.reference_start + block.size <= reference_start
    }

    invariant give_sources(blocks, done, sample_start)
    invariant every at in sample_start..reference_size + growth(done) {
      source_of(done, at) == Source { at: at - growth(done), is_inverted: false }
    }

    if variant.change.kind is :substitution { continue }
    splice = variant.reported
    size = splice.start - reference_start
    blocks.push(Block { sample_start, reference_start, size, is_inverted: false })
    sample_start += size
    if variant.change.kind is :inversion {
      blocks.push(Block {
        sample_start,
        reference_start: splice.start,
        size: splice.bases.size,
        is_inverted: true,
      })
    }

    sample_start += splice.bases.size
    reference_start = splice.end
  }

  size = reference_size - reference_start
  blocks.push(Block { sample_start, reference_start, size, is_inverted: false })
  blocks.retain(block => block.size > 0)
  blocks
}

// How a sample lies along the reference.
pub type Layout {
  pub readonly reference_size: Size,
  pub readonly listed: [Variant],
  blocks: List<Block>,
}
  claim are_in_order(@blocks) and every block in @blocks { block.size > 0 }
  claim give_sources(@blocks, @listed, @reference_size + growth(@listed))

pub fn Layout.new(reference_size: Size, listed: [Variant]) -> Layout {
  proved require sources.are_well_formed(listed, reference_size)
  claim result.reference_size == reference_size and result.listed == listed

  Layout { reference_size, listed, blocks: blocks_of(reference_size, listed) }
}

// Where in the sample the alignment's base at `offset` was read from.
spec fn Alignment.origin(self, read: Read, offset: Int) -> Int {
  read.start + if @strand == read.strand { offset } else { read.bases.size - 1 - offset }
}

spec fn Alignment.aligned_count(self) -> Int { @runs.sum(run => run.size) }

// Whether the run puts each of its bases where it came from, and the right way round.
spec fn is_true_run(listed: [Variant], read: Read, alignment: Alignment, run: Run) -> Bool {
  run.size > 0 and 0 <= run.offset <= read.bases.size - run.size and every k in 0..run.size {
    source_of(listed, alignment.origin(read, run.offset + k))
      == Source { at: run.reference_start + k, is_inverted: alignment.strand != read.strand }
  }
}

// The runs are in order too, so that no step of the CIGAR goes backward.
spec fn is_true_alignment(listed: [Variant], read: Read, alignment: Alignment) -> Bool {
  runs = alignment.runs
  alignment.strand.turns(read.bases, alignment.bases)
    and (every run in runs { is_true_run(listed, read, alignment, run) })
    and every i in 1..runs.size {
      runs[i - 1].offset + runs[i - 1].size <= runs[i].offset
        and runs[i - 1].reference_start + runs[i - 1].size <= runs[i].reference_start
    }
}

// How many times the alignments place the sample's base `at`.
spec fn times_aligned(found: [Alignment], read: Read, at: Int) -> Int {
  found.sum(alignment => {
    offset = if alignment.strand == read.strand {
      at - read.start
    } else {
      read.start + read.bases.size - 1 - at
    }

    alignment.runs.count(run => run.offset <= offset < run.offset + run.size)
  })
}

// A read is split into several alignments where it crosses the end of an inversion, and the longest
// comes first. One that lies wholly in an insertion has none.
pub fn Layout.align(self, read: Read) -> List<Alignment> {
  require not read.bases.is_empty()
  claim every alignment in result { is_true_alignment(@listed, read, alignment) }

  // Each of the read's bases is aligned once, unless it was inserted.
  claim if read.start + read.bases.size <= @reference_size + growth(@listed) {
    every at in read.start..read.start + read.bases.size {
      times_aligned(result, read, at) == if source_of(@listed, at) is none { 0 } else { 1 }
    }
  }

  claim every alignment in result { alignment.aligned_count() <= result[0].aligned_count() }

  blocks = @blocks
  first = blocks.partition_point(block => block.sample_end() <= read.start)
  past = blocks.partition_point(block => block.sample_start < read.end())
  prove every j in 0..first { blocks[j].sample_start + blocks[j].size <= read.start }
  prove every j in first..blocks.size { blocks[j].sample_start + blocks[j].size > read.start }
  prove every j in 0..past { blocks[j].sample_start < read.start + read.bases.size }
  prove every j in past..blocks.size { blocks[j].sample_start >= read.start + read.bases.size }
  var found = List<Alignment>()
  for i in first..past {
    invariant every alignment in found { is_true_alignment(@listed, read, alignment) }
    invariant if i > first {
      found.last() is some(last)
        and last.runs.last() == run_in(blocks[i - 1], read)
        and (last.strand != read.strand) == blocks[i - 1].is_inverted
    }

    invariant every at in read.start..read.start + read.bases.size {
      times_aligned(found, read, at)
        == if (any j in first..i { blocks[j].has(at) }) { 1 } else { 0 }
    }

    block = blocks[i]
    run = run_in(block, read)
    if i > first and not block.is_inverted and not blocks[i - 1].is_inverted {
      found[found.size - 1].runs.push(run)
    } else {
      strand: Strand = if block.is_inverted == (read.strand is :backward) {
        :forward
      } else {
        :backward
      }

      found.push(Alignment { strand, bases: strand.orient(read.bases), runs: [run] })
    }
  }

  prove every at in read.start..min(
    read.start + read.bases.size,
    @reference_size + growth(@listed),
  ) {
    times_aligned(found, read, at) == if source_of(@listed, at) is none { 0 } else { 1 }
  }

  spec unsorted = found
  found.sort_by(alignment => -alignment.runs.sum(run => run.size))
  prove every at in read.start..read.start + read.bases.size {
    times_aligned(found, read, at) == times_aligned(unsorted, read, at)
  } by {
    order_is_ignored(found, unsorted, read, at)
  }

  found
}

fn run_in(block: Block, read: Read) -> Run {
  start = max(block.sample_start, read.start)
  end = min(block.sample_end(), read.end())
  (offset, skipped) = if block.is_inverted {
    (read.end() - end, block.sample_end() - end)
  } else {
    (start - read.start, start - block.sample_start)
  }

  Run { offset, reference_start: block.reference_start + skipped, size: end - start }
}

// Counts from 1, as SAM does.
pub fn Alignment.position(self) -> Int { @runs[0].reference_start + 1 }

// The position of the last base that's aligned.
pub fn Alignment.last_position(self) -> Int {
  last = @runs[@runs.size - 1]
  last.reference_start + last.size
}

// Returns how many bases are inserted and how many are deleted just before a run.
fn Alignment.gap_before(self, index: Int) -> (Int, Int) {
  if index == 0 { return (0, 0) }
  before = @runs[index - 1]
  run = @runs[index]
  (
    run.offset - before.offset - before.size,
    run.reference_start - before.reference_start - before.size,
  )
}

// Describes the alignment in SAM's notation, such as 3S40M2D57M.
pub fn Alignment.cigar(self) -> Text {
  var text = cigar_step(@runs[0].offset, "S")
  for i, run in @runs {
    (inserted, deleted) = @gap_before(i)
    text.add("{cigar_step(inserted, "I")}{cigar_step(deleted, "D")}{run.size}M")
  }

  last = @runs[@runs.size - 1]
  text + cigar_step(@bases.size - last.offset - last.size, "S")
}

fn cigar_step(count: Int, letter: Str) -> Text {
  if count == 0 { "" } else { "{count}{letter}" }
}

// Counts the bases that are inserted, deleted or different, whether by a change or by an error.
pub fn Alignment.edit_distance(self, reference: [Base]) -> Int {
  var distance = 0
  for i, run in @runs {
    (inserted, deleted) = @gap_before(i)
    distance += inserted + deleted
    for k in 0..run.size {
      if @bases[run.offset + k] != reference[run.reference_start + k] { distance += 1 }
    }
  }

  distance
}

// Whether the alignment's base at `offset` is one of the read's listed errors.
spec fn Alignment.is_error(self, read: Read, offset: Int) -> Bool {
  any error in read.errors {
    error.offset == if @strand is :forward { offset } else { read.bases.size - 1 - offset }
  }
}

// An aligner that's scored against these answers is never asked for a mismatch that nothing
// explains. This is about the bases themselves, so it doesn't take `source_of` on trust.
pub proof fn mismatches_are_explained(
  reference: [Base],
  sample: Sample,
  planted: Planted,
  read: Read,
  alignment: Alignment,
) {
  require samples.is_as_described(reference, sample, planted)
  require reads.matches_origin(planted.bases, read)
  require is_true_alignment(planted.variants, read, alignment)

  // So every read of the sample meets the condition in `align`'s second claim.
  claim planted.bases.size == reference.size + growth(planted.variants)
  claim every run in alignment.runs {
    every k in 0..run.size {
      at = run.reference_start + k
      0 <= at < reference.size
        and (alignment.bases[run.offset + k] == reference[at]
          or sources.is_substituted(planted.variants, at)
          or alignment.is_error(read, run.offset + k))
    }
  }

  sources.sources_are_true(reference, planted.variants, reference.size)
}

proof fn order_is_ignored(a: [Alignment], b: [Alignment], read: Read, at: Int) {
  require is_permutation(a, b)
  claim times_aligned(a, read, at) == times_aligned(b, read, at)
}
