// Makes a dataset, and lays out its files. Their text comes from formats.stet and sam.stet.
import file_trees { TreeWriter }
import unix
import ./description { Description, FragmentLengths }
import ./formats
import ./genome { Genome }
import ./out_folder
import ./pairs { Pair }
import ./reads { Read }
import ./sam
import ./samples
import ./sequencer
import ./size_limit
import ./variants { Planted }
import ./warnings

// Makes the dataset, saves it as `out` and returns the samples' warnings.
pub fn make(out: Path, wanted: Description) -> List<Text> uses files, unix.Process.user {
  proved require every sample in wanted.samples { size_limit.is_within_limit(wanted, sample) }

  // With no clock, no Random and no file to read, each run of a description gives the same files.
  claim never uses files except [
    out_folder.refuse_new_permissions,
    out_folder.explain_empty_folder,
    file_trees.save_tree_with,
    TreeWriter.add_file,
  ]

  // There's one reference, the described one, and each sample is made from it.
  claim before genome.invent(seed, described) {
    seed == wanted.seed and described == wanted.reference and not genome.invent called
  }

  claim before add_reference(_, written) {
    last genome.invent(_, _) returned invented
      and written.bases == invented.bases
      and written.stretches == invented.stretches
  }

  claim before samples.build(_, built_on, sample) {
    wanted.samples.has(sample)
      and last genome.invent(_, _) returned invented
      and built_on.bases == invented.bases
  }

  // A sample's files and warnings all come from one build of it, which is as it was described.
  claim before add_fasta_and_vcf(_, listed_on, name, written) {
    last samples.build(_, built_on, sample) returned built
      and listed_on.bases == built_on.bases
      and name == sample.name
      and written == built
      and samples.is_as_described(listed_on.bases, sample, written)
  }

  claim before cut_and_add_reads(_, described, aligned_to, name, sequenced) {
    last add_fasta_and_vcf(_, listed_on, name, sequenced) returned _
      and aligned_to.bases == listed_on.bases
      and described.reads == wanted.reads
  }

  claim before warnings.for_sample(_, sample, checked) {
    last samples.build(_, _, sample) returned built
      and checked == built
      and add_fasta_and_vcf(_, _, sample.name, checked) returned _
  }

  reference = genome.invent(wanted.seed, wanted.reference)
  var all_warnings = List<Text>()
  out_folder.save(out, tree => {
    add_reference(edit tree, reference)
    for sample in wanted.samples {
      planted = samples.build(wanted.seed, reference, sample)
      add_fasta_and_vcf(edit tree, reference, sample.name, planted)
      cut_and_add_reads(edit tree, wanted, reference, sample.name, planted)
      all_warnings.append(warnings.for_sample(reference.bases, sample, planted))
    }
  })

  all_warnings
}

fn add_reference(edit tree: TreeWriter, reference: Genome) {
  claim before formats.fasta(_, bases) { bases == reference.bases }

  add_file(edit tree, "reference.fa", formats.fasta(reference.name, reference.bases))
  add_file(edit tree, "answers/repeats.bed", formats.repeats_bed(reference))
}

fn add_fasta_and_vcf(edit tree: TreeWriter, reference: Genome, name: Str, planted: Planted) {
  claim before formats.fasta(_, bases) { bases == planted.bases }
  claim before formats.vcf(listed_on, _, listed) {
    listed_on.bases == reference.bases and listed == planted.variants
  }

  add_file(edit tree, "answers/{name}.fa", formats.fasta(name, planted.bases))
  add_file(edit tree, "answers/{name}.vcf", formats.vcf(reference, name, planted.variants))
}

fn cut_and_add_reads(
  edit tree: TreeWriter,
  wanted: Description,
  reference: Genome,
  name: Str,
  planted: Planted,
) {
  proved require variants.has_true_answers(reference.bases, planted)
  claim before sam.Writer.new(aligned_to, _, listed, _) {
    aligned_to.bases == reference.bases and listed == planted.variants
  }

  // The files are made from true reads of the sample, which are cut just once.
  claim before add_records<Read>(_, _, _, written, _) {
    wanted.reads.fragments is none and reads.are_true_reads(planted.bases, wanted.reads, written)
  }

  claim before add_records<Pair>(_, _, _, written, _) {
    wanted.reads.fragments is some(described)
      and pairs.are_true_pairs(planted.bases, wanted.reads, described, written)
  }

  claim sequencer.all_reads.calls.size <= 1 and sequencer.all_pairs.calls.size <= 1

  // The mean depth of single reads is under three times the least.
  claim before add_records<Read>(_, _, _, written, _) {
    written.size * wanted.reads.length < 3 * wanted.reads.depth * planted.bases.size
  }

  qualities = formats.qualities(wanted.reads.length, wanted.reads.error_rate)
  sam_file = sam.Writer(reference, name, planted.variants, qualities)
  if wanted.reads.fragments is some(lengths) {
    sequenced = sequencer.all_pairs(wanted.seed, name, planted.bases, wanted.reads, lengths)
    add_paired_files(edit tree, name, sequenced, lengths, qualities, sam_file)
  } else {
    sequenced = sequencer.all_reads(wanted.seed, name, planted.bases, wanted.reads)
    add_unpaired_files(edit tree, name, sequenced, qualities, sam_file)
  }
}

fn add_unpaired_files(
  edit tree: TreeWriter,
  name: Str,
  sequenced: [Read],
  qualities: Str,
  sam_file: sam.Writer,
) {
  add_records(edit tree, "reads/{name}.fastq", "", sequenced, (index, read) => {
    formats.fastq_record(formats.read_name(name, index), read, qualities)
  })

  add_records(edit tree, "answers/{name}.tsv", formats.origins_header, sequenced, (index, read) => {
    formats.origin_line(formats.read_name(name, index), read)
  })

  add_records(edit tree, "answers/{name}.sam", sam_file.header(), sequenced, (index, read) => {
    sam_file.records(formats.read_name(name, index), read)
  })
}

fn add_paired_files(
  edit tree: TreeWriter,
  name: Str,
  sequenced: [Pair],
  lengths: FragmentLengths,
  qualities: Str,
  sam_file: sam.Writer,
) {
  add_records(edit tree, "reads/{name}_R1.fastq", "", sequenced, (index, pair) => {
    formats.fastq_record(formats.read_name(name, index), pair.first, qualities)
  })

  add_records(edit tree, "reads/{name}_R2.fastq", "", sequenced, (index, pair) => {
    formats.fastq_record(formats.read_name(name, index), pair.second, qualities)
  })

  header = formats.pair_origins_header
  add_records(edit tree, "answers/{name}.tsv", header, sequenced, (index, pair) => {
    formats.pair_origin_lines(formats.read_name(name, index), pair)
  })

  add_records(edit tree, "answers/{name}.sam", sam_file.header(), sequenced, (index, pair) => {
    sam_file.pair_records(formats.read_name(name, index), pair, lengths)
  })
}

// These are the large files, so they're written a read or a pair at a time.
fn add_records<T>(
  edit tree: TreeWriter,
  name: Str,
  header: Str,
  sequenced: [T],
  record: fn(Int, T) -> Text,
) {
  tree.add_file(name, add => {
    add(header)
    for index, read in sequenced { add(record(index, read)) }
  })
}

fn add_file(edit tree: TreeWriter, name: Str, text: Str) { tree.add_file(name, add => add(text)) }
