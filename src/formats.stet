// The text of the files in a dataset.
import ./dna { Base }
import ./genome { Genome }

const fasta_line_width = 60

pub fn fasta(name: Str, bases: [Base]) -> Text {
  var text = ">{name}\n"
  for line in bases.chunks(fasta_line_width) { text.add("{dna.text(line)}\n") }
  text
}

// BED counts from 0, and leaves out the end.
pub fn repeats_bed(reference: Genome) -> Text {
  var text = ""
  for stretch in reference.stretches {
    text.add("{reference.name}\t{stretch.start}\t{stretch.end}\trepeat{stretch.repeat + 1}\n")
  }

  text
}
