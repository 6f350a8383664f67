// seqfixture DESCRIPTION OUT
import cli
import file_trees { TreeWriter }
import io
import system
import unix
import ./description { Description, FragmentLengths, Refusal, Sample }
import ./formats
import ./genome { Genome }
import ./out_folder
import ./pairs { Pair }
import ./reads { Read }
import ./sam
import ./samples
import ./sequencer
import ./size_limit
import ./warnings

// Invents a small genome and samples of it, and writes their reads with the exact answers.
data Options {
  description: cli.File,  // a JSON file that says what to make
  out: cli.File,          // the folder to create: new or empty, and not the working one
}

Options is cli.Cli { description as "DESCRIPTION", out as "OUT" }

const refused: u8 = 1
const unreadable: u8 = 2
const unwritable: u8 = 3

// The only way to change a file is to save a new folder whole, which may not replace an old one.
claim never uses files except [
  io.read,
  io.is_same_file,
  out_folder.refuse_new_permissions,
  out_folder.explain_empty_folder,
  file_trees.save_tree_with,
  TreeWriter.add_file,
]

claim before file_trees.save_tree_with(_, options, _) {
  not options.replace_target and options.durable and not file_trees.save_tree_with called
}

// No sample, as it really came out, is read to a depth that's over the limit. The number is
// spelled out on purpose, so that a slip in size_limit.stet would break these proofs.
claim before reads.cut(_, _, sample, sequencing) { sample.size * sequencing.depth <= 1_000_000_000 }

claim before pairs.cut(_, _, sample, sequencing, _) {
  sample.size * sequencing.depth <= 1_000_000_000
}

// The limit is checked before any bases are made, and before the disk is touched.
claim before genome.invent(_, _) { size_limit.refuse_oversized returned _ }
claim before file_trees.save_tree_with(_, _, _) { size_limit.refuse_oversized returned _ }

// A run that fails prints no warning.
claim before warn(_) { out_folder.save returned _ }

// Returns the samples' warnings.
fn save_dataset(out: Path, wanted: Description) -> List<Text> uses files, unix.Process.user {
  proved require every sample in wanted.samples { size_limit.is_within_limit(wanted, sample) }

  // With no clock, no Random and no file to read, each run of a description gives the same files.
  claim never uses files except [
    out_folder.refuse_new_permissions,
    out_folder.explain_empty_folder,
    file_trees.save_tree_with,
    TreeWriter.add_file,
  ]

  // There's one reference, the described one, and each sample is made from it.
  claim before genome.invent(seed, described) {
    seed == wanted.seed and described == wanted.reference and not genome.invent called
  }

  claim before add_reference(_, written) {
    last genome.invent(_, _) returned invented
      and written.bases == invented.bases
      and written.stretches == invented.stretches
  }

  claim before add_sample(_, described, built_on, sample) {
    described.reads == wanted.reads
      and wanted.samples.has(sample)
      and last genome.invent(_, _) returned invented
      and built_on.bases == invented.bases
  }

  reference = genome.invent(wanted.seed, wanted.reference)
  var found = List<Text>()
  out_folder.save(out, tree => {
    add_reference(edit tree, reference)
    for sample in wanted.samples {
      found.append(add_sample(edit tree, wanted, reference, sample))
    }
  })

  found
}

fn add_reference(edit tree: TreeWriter, reference: Genome) {
  claim before formats.fasta(_, bases) { bases == reference.bases }

  add_file(edit tree, "reference.fa", formats.fasta(reference.name, reference.bases))
  add_file(edit tree, "answers/repeats.bed", formats.repeats_bed(reference))
}

// Returns the sample's warnings.
fn add_sample(
  edit tree: TreeWriter,
  wanted: Description,
  reference: Genome,
  sample: Sample,
) -> List<Text> {
  // The files are made from the sample as it was described, and from true reads of it.
  claim before formats.fasta(_, bases) {
    any samples.build(_, _, _) returned built {
      samples.is_as_described(reference.bases, sample, built) and bases == built.bases
    }
  }

  claim before formats.vcf(listed_on, _, listed) {
    listed_on.bases == reference.bases
      and last samples.build(_, _, _) returned built
      and listed == built.variants
  }

  claim before sam.Writer.new(aligned_to, _, listed, _) {
    aligned_to.bases == reference.bases
      and last samples.build(_, _, _) returned built
      and listed == built.variants
  }

  claim before add_reads(_, _, _, written, _) {
    last samples.build(_, _, _) returned built
      and wanted.reads.fragments is none
      and reads.are_true_reads(built.bases, wanted.reads, written)
  }

  claim before add_pairs(_, _, _, written, _) {
    last samples.build(_, _, _) returned built
      and wanted.reads.fragments is some(described)
      and pairs.are_true_pairs(built.bases, wanted.reads, described, written)
  }

  claim before warnings.for_sample(_, described, checked) {
    described == sample
      and last samples.build(_, _, _) returned built
      and checked.variants == built.variants
  }

  claim samples.build.calls.size <= 1 and sequencer.all_reads.calls.size <= 1
  claim sequencer.all_pairs.calls.size <= 1

  name = sample.name
  planted = samples.build(wanted.seed, reference, sample)
  add_file(edit tree, "answers/{name}.fa", formats.fasta(name, planted.bases))
  add_file(edit tree, "answers/{name}.vcf", formats.vcf(reference, name, planted.variants))

  qualities = formats.qualities(wanted.reads.length, wanted.reads.error_rate)
  sam_file = sam.Writer(reference, name, planted.variants, qualities)
  if wanted.reads.fragments is some(lengths) {
    sequenced = sequencer.all_pairs(wanted.seed, name, planted.bases, wanted.reads, lengths)
    add_paired_files(edit tree, name, sequenced, lengths, qualities, sam_file)
  } else {
    sequenced = sequencer.all_reads(wanted.seed, name, planted.bases, wanted.reads)
    add_unpaired_files(edit tree, name, sequenced, qualities, sam_file)
  }

  warnings.for_sample(reference.bases, sample, planted)
}

fn add_unpaired_files(
  edit tree: TreeWriter,
  name: Str,
  sequenced: [Read],
  qualities: Str,
  sam_file: sam.Writer,
) {
  add_reads(edit tree, "reads/{name}.fastq", "", sequenced, (index, read) => {
    formats.fastq_record(formats.read_name(name, index), read, qualities)
  })

  add_reads(edit tree, "answers/{name}.tsv", formats.origins_header, sequenced, (index, read) => {
    formats.origin_line(formats.read_name(name, index), read)
  })

  add_reads(edit tree, "answers/{name}.sam", sam_file.header(), sequenced, (index, read) => {
    sam_file.records(formats.read_name(name, index), read)
  })
}

fn add_paired_files(
  edit tree: TreeWriter,
  name: Str,
  sequenced: [Pair],
  lengths: FragmentLengths,
  qualities: Str,
  sam_file: sam.Writer,
) {
  add_pairs(edit tree, "reads/{name}_R1.fastq", "", sequenced, (index, pair) => {
    formats.fastq_record(formats.read_name(name, index), pair.first, qualities)
  })

  add_pairs(edit tree, "reads/{name}_R2.fastq", "", sequenced, (index, pair) => {
    formats.fastq_record(formats.read_name(name, index), pair.second, qualities)
  })

  header = formats.pair_origins_header
  add_pairs(edit tree, "answers/{name}.tsv", header, sequenced, (index, pair) => {
    formats.pair_origin_lines(formats.read_name(name, index), pair)
  })

  add_pairs(edit tree, "answers/{name}.sam", sam_file.header(), sequenced, (index, pair) => {
    sam_file.pair_records(formats.read_name(name, index), pair, lengths)
  })
}

// These are the large files, so they're written a read at a time.
fn add_reads(
  edit tree: TreeWriter,
  name: Str,
  header: Str,
  sequenced: [Read],
  record: fn(Int, Read) -> Text,
) {
  tree.add_file(name, add => {
    add(header)
    for index, read in sequenced { add(record(index, read)) }
  })
}

fn add_pairs(
  edit tree: TreeWriter,
  name: Str,
  header: Str,
  sequenced: [Pair],
  record: fn(Int, Pair) -> Text,
) {
  tree.add_file(name, add => {
    add(header)
    for index, pair in sequenced { add(record(index, pair)) }
  })
}

fn add_file(edit tree: TreeWriter, name: Str, text: Str) { tree.add_file(name, add => add(text)) }

fn report(exit_code: u8, message: Str) -> u8 {
  io.report(exit_code, "seqfixture: {system.unquoted_line(message)}")
}

fn warn(message: Str) { io.print_error("seqfixture: warning: {message}") }

fn main() -> u8 {
  options = cli.read<Options>("seqfixture") catch e { return cli.report(e) }
  source = io.read(options.description.path()) catch e { return report(unreadable, "{e}") }
  {
    wanted = description.parse(source)
    size_limit.refuse_oversized(wanted)
    out_folder.refuse_working_folder(options.out.path())
    for warning in save_dataset(options.out.path(), wanted) { warn(warning) }
  } catch e {
    return match e {
      Refusal(refusal) => report(refused, "{options.description.text()}: {refusal.message}")
      else => report(unwritable, "can't create {options.out.text()}: {e}")
    }
  }

  0
}
