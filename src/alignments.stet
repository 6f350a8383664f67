// Finds where a read truly lies on the reference, which is the answer to expect from an aligner.
import ./dna { Base }
import ./reads { Read, Strand }
import ./variants { Variant }

// A stretch of a sample whose bases each stand for one of the reference. Inserted bases are in
// none.
pub data Block { sample_start: Int, reference_start: Int, size: Int, is_inverted: Bool }

// A stretch of a read that's aligned without gaps. `offset` is into the alignment's bases.
pub data Run { offset: Int, reference_start: Int, size: Int }

// `bases` is the whole read, turned if need be to go the same way as the reference.
pub data Alignment { strand: Strand, bases: List<Base>, runs: Runs }

pub type Runs = List<Run> where not it.is_empty()

fn Block.sample_end(self) -> Int { @sample_start + @size }

// The blocks follow the changes as they're reported, so a gap is where the VCF file has it.
pub fn blocks_of(reference_size: Int, listed: [Variant]) -> List<Block> {
  var blocks = List<Block>(), sample_start = 0, reference_start = 0
  for variant in listed {
    if variant.change.kind is :substitution { continue }
    splice = variant.reported
    size = splice.start - reference_start
    blocks.push(Block { sample_start, reference_start, size, is_inverted: false })
    sample_start += size
    if variant.change.kind is :inversion {
      blocks.push(Block {
        sample_start,
        reference_start: splice.start,
        size: splice.bases.size,
        is_inverted: true,
      })
    }

    sample_start += splice.bases.size
    reference_start = splice.end
  }

  size = reference_size - reference_start
  blocks.push(Block { sample_start, reference_start, size, is_inverted: false })
  blocks.retain(block => block.size > 0)
  blocks
}

// A read is split into several alignments where it crosses the end of an inversion, and the longest
// comes first. One that lies wholly in an insertion has none.
pub fn align(blocks: [Block], read: Read) -> List<Alignment> {
  first = blocks.partition_point(block => block.sample_end() <= read.start)
  past = blocks.partition_point(block => block.sample_start < read.end())
  var found = List<Alignment>()
  for i in first..past {
    block = blocks[i]
    run = run_in(block, read)
    if i > first and not block.is_inverted and not blocks[i - 1].is_inverted {
      found[found.size - 1].runs.push(run)
    } else {
      strand: Strand = if block.is_inverted == (read.strand is :backward) {
        :forward
      } else {
        :backward
      }

      found.push(Alignment { strand, bases: strand.orient(read.bases), runs: [run] })
    }
  }

  found.sort_by(alignment => -alignment.runs.sum(run => run.size))
  found
}

fn run_in(block: Block, read: Read) -> Run {
  start = max(block.sample_start, read.start)
  end = min(block.sample_end(), read.end())
  (offset, skipped) = if block.is_inverted {
    (read.end() - end, block.sample_end() - end)
  } else {
    (start - read.start, start - block.sample_start)
  }

  Run { offset, reference_start: block.reference_start + skipped, size: end - start }
}

// Counts from 1, as SAM does.
pub fn Alignment.position(self) -> Int { @runs[0].reference_start + 1 }

// Returns how many bases are inserted and how many are deleted just before a run.
fn Alignment.gap_before(self, index: Int) -> (Int, Int) {
  if index == 0 { return (0, 0) }
  before = @runs[index - 1]
  run = @runs[index]
  (
    run.offset - before.offset - before.size,
    run.reference_start - before.reference_start - before.size,
  )
}

// Describes the alignment in SAM's notation, such as 3S40M2D57M.
pub fn Alignment.cigar(self) -> Text {
  var text = cigar_step(@runs[0].offset, "S")
  for i, run in @runs {
    (inserted, deleted) = @gap_before(i)
    text.add("{cigar_step(inserted, "I")}{cigar_step(deleted, "D")}{run.size}M")
  }

  last = @runs[@runs.size - 1]
  text + cigar_step(@bases.size - last.offset - last.size, "S")
}

fn cigar_step(count: Int, letter: Str) -> Text {
  if count == 0 { "" } else { "{count}{letter}" }
}

// Counts the bases that are inserted, deleted or different, whether by a change or by an error.
pub fn Alignment.edit_distance(self, reference: [Base]) -> Int {
  var distance = 0
  for i, run in @runs {
    (inserted, deleted) = @gap_before(i)
    distance += inserted + deleted
    for k in 0..run.size {
      if @bases[run.offset + k] != reference[run.reference_start + k] { distance += 1 }
    }
  }

  distance
}
