// Writes the true alignments as SAM, so that they can be compared with an aligner's.
import ./alignments { Alignment, Layout }
import ./description { FragmentLengths }
import ./dna
import ./genome { Genome }
import ./mates { Pairing, Primary }
import ./pairs { Pair }
import ./reads { Read }
import ./sources
import ./variants { Variant }

const unmapped_flag = 4
const reverse_flag = 16
const supplementary_flag = 2048

// The places are certain, and this is the best quality that the usual aligners give.
const mapping_quality = 60

// The qualities are all the same, so they needn't be turned along with a read.
pub type Writer { reference: read Genome, sample_name: Str, layout: Layout, qualities: Str }

pub fn Writer.new(
  reference: Genome,
  sample_name: Str,
  listed: [Variant],
  qualities: Str,
) -> Writer {
  proved require sources.are_well_formed(listed, reference.bases.size)
  claim result.layout.listed == listed and result.layout.reference_size == reference.bases.size

  Writer { reference, sample_name, layout: Layout(reference.bases.size, listed), qualities }
}

pub fn Writer.header(self) -> Text {
  """
    @HD\tVN:1.6\tSO:unsorted
    @SQ\tSN:{@reference.name}\tLN:{@reference.bases.size}
    @RG\tID:{@sample_name}\tSM:{@sample_name}\n
    """
}

pub fn Writer.records(self, name: Str, read: Read) -> Text {
  @lines(name, read, @layout.align(read), Pairing {})
}

pub fn Writer.pair_records(self, name: Str, pair: Pair, lengths: FragmentLengths) -> Text {
  first = @layout.align(pair.first)
  second = @layout.align(pair.second)
  of_first = mates.pairing(:first, primary(first), primary(second), lengths)
  of_second = mates.pairing(:second, primary(second), primary(first), lengths)
  @lines(name, pair.first, first, of_first) + @lines(name, pair.second, second, of_second)
}

fn primary(found: [Alignment]) -> Primary? {
  longest = try found.first()
  Primary { strand: longest.strand, left: longest.position(), right: longest.last_position() }
}

// Returns a line for each of the read's alignments, or one that says it has none.
fn Writer.lines(self, name: Str, read: Read, found: [Alignment], pairing: Pairing) -> Text {
  if found.is_empty() {
    place: Text = if pairing.mate_position is some(at) { "{@reference.name}\t{at}" } else { "*\t0" }
    rest = @mate_and_read(pairing.mate_position, 0, read.bases)
    return "{name}\t{pairing.flags + unmapped_flag}\t{place}\t0\t*\t{rest}\n"
  }

  var text = ""
  for index, alignment in found {
    flags = pairing.flags
      + (if alignment.strand is :backward { reverse_flag } else { 0 })
      + (if index > 0 { supplementary_flag } else { 0 })
    place = "{@reference.name}\t{alignment.position()}\t{mapping_quality}\t{alignment.cigar()}"
    template_length = if index > 0 { 0 } else { pairing.template_length }
    rest = @mate_and_read(pairing.mate_position, template_length, alignment.bases)
    text.add("{name}\t{flags}\t{place}\t{rest}")
    text.add("\tNM:i:{alignment.edit_distance(@reference.bases)}")
    if found.size > 1 { text.add("\tSA:Z:{@other_parts(found, index)}") }
    text.add("\n")
  }

  text
}

// The columns from RNEXT to QUAL, and the read group.
fn Writer.mate_and_read(
  self,
  mate_position: Int?,
  template_length: Int,
  bases: [dna.Base],
) -> Text {
  mate: Str = if mate_position is some(at) { "=\t{at}\t{template_length}" } else { "*\t0\t0" }
  "{mate}\t{dna.text(bases)}\t{@qualities}\tRG:Z:{@sample_name}"
}

// Each part of a split read lists the others.
fn Writer.other_parts(self, parts: [Alignment], own_index: Int) -> Text {
  var text = ""
  for index, part in parts {
    if index == own_index { continue }
    text.add("{@reference.name},{part.position()},{part.strand.sign},{part.cigar()},")
    text.add("{mapping_quality},{part.edit_distance(@reference.bases)};")
  }

  text
}
