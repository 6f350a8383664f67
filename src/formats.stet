// The text of the files in a dataset.
import ./dna { Base }
import ./genome { Genome }
import ./variants { Variant }

const fasta_line_width = 60

pub fn fasta(name: Str, bases: [Base]) -> Text {
  var text = ">{name}\n"
  for line in bases.chunks(fasta_line_width) { text.add("{dna.text(line)}\n") }
  text
}

// BED counts from 0, and leaves out the end.
pub fn repeats_bed(reference: Genome) -> Text {
  var text = ""
  for stretch in reference.stretches {
    text.add("{reference.name}\t{stretch.start}\t{stretch.end}\trepeat{stretch.repeat + 1}\n")
  }

  text
}

// Every record spells out its bases, even a long one, so that it can be applied as it stands.
pub fn vcf(reference: Genome, sample_name: Str, listed: [Variant]) -> Text {
  var text = """
    ##fileformat=VCFv4.2
    ##source=seqfixture
    ##contig=<ID={reference.name},length={reference.bases.size}>
    ##INFO=<ID=KIND,Number=1,Type=String,Description="substitution, insertion, deletion or inversion">
    ##INFO=<ID=DESCRIBED,Number=1,Type=Integer,Description="The position in the description">
    ##FORMAT=<ID=GT,Number=1,Type=String,Description="Genotype">
    #CHROM\tPOS\tID\tREF\tALT\tQUAL\tFILTER\tINFO\tFORMAT\t{sample_name}\n
    """
  for variant in listed {
    record = variant.record
    before = dna.text(reference.bases[record.start..record.end])
    after = dna.text(record.bases)
    info = "KIND={variant.change.kind.name};DESCRIBED={variant.change.position()}"
    text.add("{reference.name}\t{record.start + 1}\t.\t{before}\t{after}\t.\tPASS\t{info}\tGT\t1\n")
  }

  text
}
