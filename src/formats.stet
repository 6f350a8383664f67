// The text of the files in a dataset.
import ./dna { Base }
import ./genome { Genome }
import ./pairs { Pair }
import ./reads { Read }
import ./variants { Variant }

const fasta_line_width = 60
const best_quality = 40.0

pub fn fasta(name: Str, bases: [Base]) -> Text {
  // After the title, the lines have the bases' letters and nothing else.
  claim result.starts_with(">{name}\n")
  claim unwrapped(result.bytes[name.size + 2..]) == letters(bases)

  var text = ">{name}\n"
  for line in bases.chunks(fasta_line_width) {
    invariant unwrapped(text.bytes[name.size + 2..])
        + letters(_rest.remaining().flat_map(rest => rest))
      == letters(bases)

    spec before = text.bytes[name.size + 2..]
    text.add("{dna.text(line)}\n")
    proof line_is_unwrapped(before, line)
  }

  text
}

spec fn unwrapped(lines: [u8]) -> [u8] { lines.filter(byte => byte != '\n') }

spec fn letters(bases: [Base]) -> [u8] { bases.map(base => base.letter) }

proof fn line_is_unwrapped(before: [u8], line: [Base]) {
  claim unwrapped(before + letters(line) + ['\n']) == unwrapped(before) + letters(line)

  filter_all(letters(line), byte => byte != '\n')
}

// BED counts from 0, and leaves out the end.
pub fn repeats_bed(reference: Genome) -> Text {
  var text = ""
  for stretch in reference.stretches {
    text.add("{reference.name}\t{stretch.start}\t{stretch.end}\trepeat{stretch.repeat + 1}\n")
  }

  text
}

// Every record spells out its bases, even a long one, so that it can be applied as it stands.
pub fn vcf(reference: Genome, sample_name: Str, listed: [Variant]) -> Text {
  var text = """
    ##fileformat=VCFv4.2
    ##source=seqfixture
    ##contig=<ID={reference.name},length={reference.bases.size}>
    ##INFO=<ID=KIND,Number=1,Type=String,Description="substitution, insertion, deletion or inversion">
    ##INFO=<ID=DESCRIBED,Number=1,Type=Integer,Description="The position in the description">
    ##FORMAT=<ID=GT,Number=1,Type=String,Description="Genotype">
    #CHROM\tPOS\tID\tREF\tALT\tQUAL\tFILTER\tINFO\tFORMAT\t{sample_name}\n
    """
  for variant in listed {
    record = variant.record
    before = dna.text(reference.bases[record.start..record.end])
    after = dna.text(record.bases)
    info = "KIND={variant.change.kind.name};DESCRIBED={variant.change.position()}"
    text.add("{reference.name}\t{record.start + 1}\t.\t{before}\t{after}\t.\tPASS\t{info}\tGT\t1\n")
  }

  text
}

pub fn read_name(sample_name: Str, index: Int) -> Text { "{sample_name}.{index + 1}" }

// Every base gets the error rate's Phred score, so the qualities don't give the errors away.
pub fn qualities(read_length: Size, error_rate: F64) -> Text {
  score = (-10.0 * error_rate.log10()).clamp(0.0, best_quality).round()
  letter = u8(33 + (score.to_int() else panic("the rate is from 0 to 1")))
  "{Char(letter)}".repeat(read_length)
}

pub fn fastq_record(name: Str, read: Read, base_qualities: Str) -> Text {
  "@{name}\n{dna.text(read.bases)}\n+\n{base_qualities}\n"
}

pub const origins_header = "read\tstart\tend\tstrand\terrors\n"
pub const pair_origins_header = "read\tstart\tend\tstrand\terrors\tmate\n"

pub fn origin_line(name: Str, read: Read) -> Text { origin_columns(name, read) + "\n" }

pub fn pair_origin_lines(name: Str, pair: Pair) -> Text {
  origin_columns(name, pair.first) + "\t1\n" + origin_columns(name, pair.second) + "\t2\n"
}

// Positions count from 1, and `end` is the last base. An error's position is along the read.
fn origin_columns(name: Str, read: Read) -> Text {
  var text = "{name}\t{read.start + 1}\t{read.end()}\t{read.strand.sign}\t"
  if read.errors.is_empty() { text.push('.') }
  for index, error in read.errors {
    if index > 0 { text.push(',') }
    text.add("{error.offset + 1}:{Char(error.original.letter)}>{Char(error.reported.letter)}")
  }

  text
}
