// These helpers run the real main on a simulated machine, and read what it wrote. The tests that
// use them are in end_to_end/, with a file for each topic.
import server/scenarios { CommandResult, read_file, run_command }

pub const small: Str = embed "../test/small.json"
pub const demo: Str = embed "../examples/demo.json"

// Runs a test's commands on a machine that has this description in the file `in`.
pub fn with_description(source: Str, scene: fn()) {
  scenarios.run(main, autostart: false, files: [("in", source.bytes)], scene)
}

pub fn expect_refusal(source: Str, message: Str) {
  with_description(source, () => expect_run_is_refused(message))
}

pub fn expect_run_is_refused(message: Str) {
  expect run_command("in out")
    == CommandResult { exit_code: 1, stderr: "seqfixture: in: {message}\n" }
  expect read_file("out/reference.fa") is none
}

pub fn written(path: Str) -> Text { read_file(path) else panic("{path} is missing") }

pub fn written_bases(fasta_path: Str) -> Text { written(fasta_path).lines()[1..].join("") }

// The tests' checksums are of these files, in this order.
pub const unpaired_files = [
  "reference.fa", "reads/NAME.fastq", "answers/NAME.fa", "answers/NAME.vcf", "answers/NAME.tsv",
  "answers/NAME.sam",
]

pub const paired_read_files = [
  "reads/NAME_R1.fastq", "reads/NAME_R2.fastq", "answers/NAME.tsv", "answers/NAME.sam",
]

pub fn files_of(folder: Str, sample: Str, names: [Str]) -> List<Text> {
  names.map(name => written("{folder}/{name.replace("NAME", sample)}"))
}

pub fn column(line: Str, index: Size) -> Str { line.split('\t').get(index) else panic("no column") }

pub fn number_in(line: Str, index: Size) -> Int {
  column(line, index).to_int() else panic("no number")
}

// Returns the POS of each change of this kind in the sample's VCF file.
pub fn positions_of(kind: Str, sample: Str, folder: Str = "out") -> List<Int> {
  vcf = written("{folder}/answers/{sample}.vcf")
  vcf.lines().filter(line => line.contains("KIND={kind};")).map(line => number_in(line, 1))
}

pub fn over_the_limit(name: Str, length: Int, depth: Int) -> Text {
  "sample {name}: its length of {length} times the depth of {depth} is over the limit of 1000000000"
}
