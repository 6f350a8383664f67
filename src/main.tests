// These tests run the real main on a simulated machine.
import codec
import sha256
import server/scenarios {
  CommandResult, check_all_or_nothing, check_concurrent, read_file, run_command, write_file,
}
import ./helpers { describe, describe_fragments, describe_sample }

const small: Str = embed "../test/small.json"

// Runs a test's commands on a machine that has this description in the file `in`.
fn with_description(source: Str, scene: fn()) {
  scenarios.run(main, autostart: false, files: [("in", source.bytes)], scene)
}

fn expect_refusal(source: Str, message: Str) {
  with_description(source, () => expect_run_is_refused(message))
}

fn expect_run_is_refused(message: Str) {
  expect run_command("in out")
    == CommandResult { exit_code: 1, stderr: "seqfixture: in: {message}\n" }
  expect read_file("out/reference.fa") is none
}

fn written(path: Str) -> Text { read_file(path) else panic("{path} is missing") }

fn written_bases(fasta_path: Str) -> Text { written(fasta_path).lines()[1..].join("") }

// The tests' checksums are of these files, in this order.
const unpaired_files = [
  "reference.fa", "reads/NAME.fastq", "answers/NAME.fa", "answers/NAME.vcf", "answers/NAME.tsv",
  "answers/NAME.sam",
]

const paired_read_files = [
  "reads/NAME_R1.fastq", "reads/NAME_R2.fastq", "answers/NAME.tsv", "answers/NAME.sam",
]

fn files_of(folder: Str, sample: Str, names: [Str]) -> List<Text> {
  names.map(name => written("{folder}/{name.replace("NAME", sample)}"))
}

test "writes the reference and its repeats" with scenarios {
  with_description(small, () => {
    expect run_command("in out") == CommandResult {}
    expect read_file("out/reference.fa") == ">chr1\n{"GATTACA".repeat(8)}GATT\nACAGATTACA\n"
    expect read_file("out/answers/repeats.bed") == "chr1\t0\t70\trepeat1\n"
  })
}

test "writes each sample and its changes" with scenarios {
  with_description(small, () => {
    expect run_command("in out") == CommandResult {}
    expect read_file("out/answers/s.fa")
      == ">s\nGATTACAGATACA{"GATTACA".repeat(6)}GATTA\nCAATCTACA\n"
    vcf = written("out/answers/s.vcf")
    expect vcf.starts_with("##fileformat=VCFv4.2\n")
    expect vcf.lines().filter(line => not line.starts_with("##")) == [
      "#CHROM\tPOS\tID\tREF\tALT\tQUAL\tFILTER\tINFO\tFORMAT\ts",
      "chr1\t9\t.\tAT\tA\t.\tPASS\tKIND=deletion;DESCRIBED=11\tGT\t1",
      "chr1\t64\t.\tGAT\tATC\t.\tPASS\tKIND=inversion;DESCRIBED=64\tGT\t1",
    ]
  })
}

// Their mean depths are 21.8 and 2.86.
test "a sample that's little longer than a read can get over twice the depth" with scenarios {
  (seed, length, depth, count) = each((30, 110, 10, 24), (27, 105, 1, 3))
  source = describe(seed, length, depth: depth, samples: [describe_sample("s")])
  with_description(source, () => {
    expect run_command("in out") == CommandResult {}
    expect read_file("out/reads/s.fastq")?.lines().size == 4 * count
  })
}

test "a sample that's shorter than a read is refused" with scenarios {
  expect_refusal(small.replace("69", "70"), "sample s: it has 69 bases, too few for a read of 70")
}

test "a mistake in a later sample leaves nothing behind" with scenarios {
  (sample, message) = each(
    (`{"name": "S"}`, `"samples": must have different names, even if case is ignored`),
    (
      `{"name": "t", "changes": [{"type": "substitution", "at": 5}, {"type": "substitution", "at": 5}]}`,
      "sample t: the substitution at 5 overlaps the substitution at 5",
    ),
  )
  expect_refusal(small.replace("    ]}\n", "    ]}, {sample}\n"), message)
}

test "a mistake in the reference is refused, and named" with scenarios {
  (fields, message) = each(
    (`"length": 0`, `"reference.length": must be 1 to 2147483647`),
    (`"length": 9, "gc": 0.5`, `"reference": line 1: the name at column 40 isn't allowed here`),
    (`"length": 9, "gc_content": 1.5`, `"reference.gc_content": must be from 0 to 1`),
    (
      `"length": 9, "name": "chr 1"`,
      `"reference.name": must be 1 to 200 letters, digits, dots, dashes or underscores, and begin with a letter or digit`,
    ),
    (
      `"length": 9, "repeats": [{"at": [1]}]`,
      `"reference.repeats[0]": needs either unit or unit_length`,
    ),
    (
      `"length": 9, "repeats": [{"at": [], "unit": "A"}]`,
      `"reference.repeats[0].at": needs at least one position`,
    ),
    (
      `"length": 9, "repeats": [{"at": [1], "unit": "AN"}]`,
      `"reference.repeats[0].unit": must be one or more of the letters A, C, G and T`,
    ),
  )
  expect_refusal("\{\"seed\": 1, \"reference\": \{{fields}}}", message)
}

test "a description that can't be read exits with 2" with scenarios {
  with_description(small, () => {
    expect run_command("x out")
      == CommandResult { exit_code: 2, stderr: "seqfixture: \"x\": no such file or folder\n" }
  })
}

test "a folder that has anything in it is left alone" with scenarios {
  with_description(small, () => {
    write_file("out/reference.fa", "mine")
    expect run_command("in out")
      == CommandResult { exit_code: 3, stderr: "seqfixture: can't create out: it already exists\n" }
    expect read_file("out/reference.fa") == "mine"
  })
}

fn make_empty_out() {
  scenarios.main_host().edit_disk(disk => { disk.folders["out"] = true })
}

test "whatever fails, there's a whole dataset or none" with scenarios {
  with_description(small, () => check_all_or_nothing("in out"))
}

test "whatever fails, an empty folder gets a whole dataset or stays empty" with scenarios {
  with_description(small, () => {
    make_empty_out()
    check_all_or_nothing("in out")
  })
}

test "a file of mine in a stopped run's leftover survives" with scenarios {
  with_description(small, () => {
    write_file(".partial-tree-of-out/notes.txt", "keep me\n")
    if each(false, true) { make_empty_out() }
    expect run_command("in out") == CommandResult {}
    expect read_file("out/answers/s.sam") is not none
    expect read_file(".partial-tree-of-out/notes.txt") == "keep me\n"
  })
}

test "two runs into one folder don't mix their files" with scenarios {
  with_description(small, () => {
    if each(false, true) { make_empty_out() }
    write_file("other", `{"seed": 2, "reference": {"length": 9}}`)
    check_concurrent("in out", "other out", busy: ["in progress"])
  })
}

const demo: Str = embed "../examples/demo.json"

// People keep descriptions in place of datasets, so a change to these lines breaks their tests.
test "the demo gives the same dataset as it always has" with scenarios {
  with_description(demo, () => {
    expect run_command("in out") == CommandResult {}
    vcf = written("out/answers/patient.vcf")
    expect vcf.lines()[7..10].join("\n") == """
      chr1\t120\t.\tT\tG\t.\tPASS\tKIND=substitution;DESCRIBED=120\tGT\t1
      chr1\t300\t.\tGCACA\tG\t.\tPASS\tKIND=deletion;DESCRIBED=319\tGT\t1
      chr1\t540\t.\tC\tCGATTACA\t.\tPASS\tKIND=insertion;DESCRIBED=540\tGT\t1
      """
    expect codec.hex(sha256.sha256(files_of("out", "patient", unpaired_files).join("")))
      == "6bd755ad326aee7665f13013b81d5287720289a92748a98e3dfead34a833090b"
  })
}

test "editing one sample leaves the reference and the other samples as they were" with scenarios {
  with_description(demo, () => {
    write_file("edited", demo.replace(`{"name": "control"}`, `{"name": "a"}, {"name": "b"}`))
    expect run_command("in out") == CommandResult {}
    expect run_command("edited again") == CommandResult {}
    expect files_of("again", "patient", unpaired_files)
      == files_of("out", "patient", unpaired_files)
    expect read_file("again/reads/a.fastq")?.replace("@a", "@b") != read_file("again/reads/b.fastq")
  })
}

const random_two_letters = `{"at": [201], "unit_length": 2, "copies": 10}`

// In a run of one letter, the deletion would slide onto the substitution.
const substitution_and_deletion = [
  `{"type": "substitution", "at": 205}`,
  `{"type": "deletion", "at": 215, "length": 1}`,
]

// People keep descriptions in place of datasets, so a unit that's drawn again has to stay as it is.
test "a random unit of two letters isn't one letter twice" with scenarios {
  patient = describe_sample("patient", substitution_and_deletion)
  source = describe(seed: 5, length: 400, repeats: [random_two_letters], samples: [patient])
  with_description(source, () => {
    expect run_command("in out") == CommandResult {}
    expect written_bases("out/reference.fa")[200..220] == "TG".repeat(10)
  })
}

test "a random unit of four letters isn't two letters twice" with scenarios {
  repeat = `{"at": [201], "unit_length": 4, "copies": 10}`
  changes = [`{"type": "substitution", "at": 205}`, `{"type": "deletion", "at": 235, "length": 2}`]
  patient = describe_sample("patient", changes)
  with_description(describe(seed: 28, length: 400, repeats: [repeat], samples: [patient]), () => {
    expect run_command("in out") == CommandResult {}
    expect written_bases("out/reference.fa")[200..240] == "TGAC".repeat(10)
  })
}

test "at a gc_content of 0 or 1, a unit of two letters is its own reverse complement"
    with scenarios {
  (seed, gc_content) = each((5, 0.0), (6, 1.0))
  patient = describe_sample("patient", [`{"type": "inversion", "at": 201, "length": 2}`])
  expect_refusal(
    describe(seed, length: 400, gc_content, repeats: [random_two_letters], samples: [patient]),
    "sample patient: the inversion at 201-202 changes nothing, since the reference already reads that way",
  )
}

test "a unit that's spelled out is used as given" with scenarios {
  repeat = `{"at": [201], "unit": "GG", "copies": 10}`
  patient = describe_sample("patient", substitution_and_deletion)
  expect_refusal(
    describe(seed: 5, length: 400, repeats: [repeat], samples: [patient]),
    "sample patient: the deletion at 215 (which slides left in a repeat, and so takes up the bases at 200-215) overlaps the substitution at 205",
  )
}

fn over_the_limit(name: Str, length: Int, depth: Int) -> Text {
  "sample {name}: its length of {length} times the depth of {depth} is over the limit of 1000000000"
}

test "a slip in the depth is refused" with scenarios {
  source = describe(seed: 1, length: 2000, depth: 30_000_000, samples: [describe_sample("patient")])
  expect_refusal(source, over_the_limit("patient", 2000, 30_000_000))
}

test "a sample one base over the limit is refused, before one at the limit is made" with scenarios {
  longer = describe_sample("longer", [`{"type": "insertion", "after": 500, "bases": "A"}`])
  source =
    describe(seed: 1, length: 1000, depth: 1_000_000, samples: [describe_sample("control"), longer])
  expect_refusal(source, over_the_limit("longer", 1001, 1_000_000))
}

test "a slip in an insertion's length is refused" with scenarios {
  insertion = `{"type": "insertion", "after": 500, "length": 2000000000}`
  source = describe(seed: 1, length: 1000, samples: [describe_sample("expanded", [insertion])])
  expect_refusal(source, over_the_limit("expanded", 2_000_001_000, 10))
}

const paired: Str = embed "../examples/paired.json"

fn column(line: Str, index: Size) -> Str { line.split('\t').get(index) else panic("no column") }

fn number_in(line: Str, index: Size) -> Int { column(line, index).to_int() else panic("no number") }

test "each sample gets two FASTQ files, whose Nth reads are the ends of a fragment" with scenarios {
  with_description(paired, () => {
    expect run_command("in out") == CommandResult {}
    for sample in ["control", "patient"] {
      expect read_file("out/reads/{sample}.fastq") is none
      files = files_of("out", sample, paired_read_files)
      (firsts, seconds, origins) = (files[0].lines(), files[1].lines(), files[2].lines())
      expect origins[0] == "read\tstart\tend\tstrand\terrors\tmate"
      expect firsts.size == seconds.size and firsts.size == 2 * (origins.size - 1)
      for i in 0..firsts.size / 4 {
        name = "{sample}.{i + 1}"
        mates = origins[2 * i + 1..2 * i + 3]
        expect firsts[4 * i] == "@{name}" and seconds[4 * i] == "@{name}"
        expect mates.map(line => "{column(line, 0)} {column(line, 5)}") == ["{name} 1", "{name} 2"]
        expect 210 <= (number_in(mates[0], 1) - number_in(mates[1], 1)).abs() + 100 <= 390
      }
    }
  })
}

// People keep descriptions in place of datasets, so a change to this line breaks their tests.
test "the paired example gives the same dataset as it always has" with scenarios {
  with_description(paired, () => {
    expect run_command("in out") == CommandResult {}
    expect codec.hex(sha256.sha256(files_of("out", "patient", paired_read_files).join("")))
      == "2ee39f7dc3e0c87624c7dd029be5c0ef3a194b9aae4a96fc8561dd7d3b2851c5"
  })
}

test "pairing changes only the reads, and one sample's pairs don't affect another's"
    with scenarios {
  with_description(demo, () => {
    both_ends = demo.replace(`"depth": 10`, `"depth": 10, "fragments": {"mean": 300, "sd": 30}`)
    write_file("both", both_ends)
    write_file("edited", both_ends.replace(`{"name": "control"}`, `{"name": "a"}, {"name": "b"}`))
    for command in ["in out", "both paired", "edited again"] {
      expect run_command(command) == CommandResult {}
    }

    for name in [
      "reference.fa", "answers/repeats.bed", "answers/patient.fa", "answers/patient.vcf",
    ] {
      expect read_file("paired/{name}") == written("out/{name}")
    }

    expect files_of("again", "patient", paired_read_files)
      == files_of("paired", "patient", paired_read_files)
    expect files_of("again", "a", paired_read_files)[0].replace("@a", "@b")
      != files_of("again", "b", paired_read_files)[0]
  })
}

test "large changes give split reads, unmapped mates and mates on one strand" with scenarios {
  insertion = `{"type": "insertion", "after": 2000, "length": 1000}`
  inversion = `{"type": "inversion", "at": 5001, "length": 800}`
  patient = describe_sample("patient", [insertion, inversion])
  lengths = describe_fragments(mean: 300, sd: 30)
  with_description(describe(seed: 7, length: 8000, fragments: lengths, samples: [patient]), () => {
    expect run_command("in out") == CommandResult {}
    records = written("out/answers/patient.sam")
    flags = records.lines()[3..].map(line => number_in(line, 1))
    expect flags.any(flag => flag >= 2048)

    // The pairs are proper, unmapped, half unmapped, both forward and both reverse.
    for flag in [99, 147, 77, 141, 73, 133, 65, 129, 113, 177] { expect flags.has(flag) }
  })
}

test "a sample may be just twice the longest fragment, after its changes" with scenarios {
  patient = describe_sample("patient")
  grown = describe_sample("grown", [`{"type": "insertion", "after": 300, "length": 1}`])
  up_to_160 = describe_fragments(mean: 130, sd: 10)
  exactly_300 = describe_fragments(mean: 300, sd: 0)
  source = each(
    describe(seed: 7, length: 320, depth: 10, fragments: up_to_160, samples: [patient]),
    describe(seed: 7, length: 599, depth: 1, fragments: exactly_300, samples: [grown]),
  )
  with_description(source, () => { expect run_command("in out") == CommandResult {} })
}

test "fragments that can't be made are refused, and the limit still holds" with scenarios {
  (control, patient) = (describe_sample("control"), describe_sample("patient"))
  trimmed = describe_sample("trimmed", [`{"type": "deletion", "at": 400, "length": 1}`])
  usual = describe_fragments(mean: 300, sd: 30)
  too_short = describe_fragments(mean: 129, sd: 10)
  negative_sd = describe_fragments(mean: 300, sd: -1)
  (source, message) = each(
    (
      describe(seed: 7, length: 2000, fragments: too_short, samples: [patient]),
      "\"reads\": needs fragments that are as long as a read, even at three sd below their mean",
    ),
    (
      describe(seed: 7, length: 780, fragments: usual, samples: [control, trimmed]),
      "sample trimmed: it has 779 bases, less than twice the longest fragment of 390",
    ),
    (
      describe(seed: 7, length: 2000, fragments: negative_sd, samples: [patient]),
      "\"reads.fragments.sd\": must be 0 to 2147483647",
    ),
    (
      describe(seed: 7, length: 1001, depth: 1_000_000, fragments: usual, samples: [patient]),
      over_the_limit("patient", 1001, 1_000_000),
    ),
  )
  expect_refusal(source, message)
}

// Returns the POS of each change of this kind in the sample's VCF file.
fn positions_of(kind: Str, sample: Str, folder: Str = "out") -> List<Int> {
  vcf = written("{folder}/answers/{sample}.vcf")
  vcf.lines().filter(line => line.contains("KIND={kind};")).map(line => number_in(line, 1))
}

test "a sample gets the random substitutions that it asks for, and another gets none"
    with scenarios {
  both = [describe_sample("control"), describe_sample("patient", random_substitutions: 50)]
  with_description(describe(seed: 7, length: 2000, samples: both), () => {
    expect run_command("in out") == CommandResult {}
    expect positions_of("substitution", "patient").size == 50
    expect positions_of("substitution", "control") == []
  })
}

test "random substitutions can take every base" with scenarios {
  patient = describe_sample("patient", random_substitutions: 200)
  with_description(describe(seed: 7, length: 200, samples: [patient]), () => {
    expect run_command("in out") == CommandResult {}
    reference = written_bases("out/reference.fa")
    sample = written_bases("out/answers/patient.fa")
    expect sample.size == 200
    for at in 0..200 { expect sample[at] != reference[at] }
  })
}

const substitution_and_inversion = [
  `{"type": "substitution", "at": 10}`,
  `{"type": "inversion", "at": 101, "length": 30}`,
]

test "random substitutions can take every base that the changes leave" with scenarios {
  patient = describe_sample("patient", substitution_and_inversion, random_substitutions: 169)
  with_description(describe(seed: 7, length: 200, samples: [patient]), () => {
    expect run_command("in out") == CommandResult {}
    expect positions_of("substitution", "patient")
      == List.filled_by(200, i => i + 1).filter(at => at is not 101..=130)
    expect positions_of("inversion", "patient") == [101]
  })
}

test "too many random substitutions are refused, and so are fewer than none" with scenarios {
  (length, described, message): (Int, List<Text>, Str) = each(
    (
      200,
      [describe_sample("control"), describe_sample("crowded", random_substitutions: 201)],
      "sample crowded: random_substitutions is 201, but it has room for 200",
    ),
    (
      200,
      [describe_sample("patient", substitution_and_inversion, random_substitutions: 170)],
      "sample patient: random_substitutions is 170, but it has room for 169",
    ),
    (
      2000,
      [describe_sample("patient", random_substitutions: 2001)],
      "sample patient: random_substitutions is 2001, but it has room for 2000",
    ),
    (
      2000,
      [describe_sample("patient", random_substitutions: -1)],
      "\"samples[0].random_substitutions\": must be 0 to 2147483647",
    ),
  )
  expect_refusal(describe(seed: 7, length, samples: described), message)
}

test "each sample gets its own positions, which other samples and the reads don't move"
    with scenarios {
  family = [
    describe_sample("control", random_substitutions: 0),
    describe_sample("mother", random_substitutions: 40),
    describe_sample("child", random_substitutions: 40),
  ]
  edited = [
    describe_sample("child", random_substitutions: 40),
    describe_sample("father", random_substitutions: 5),
    describe_sample("mother", random_substitutions: 41),
  ]
  lengths = describe_fragments(mean: 300, sd: 30)
  with_description(describe(seed: 7, length: 8000, fragments: lengths, samples: family), () => {
    write_file(
      "edited",
      describe(seed: 7, length: 8000, read_length: 70, depth: 1, samples: edited),
    )
    expect run_command("in out") == CommandResult {}
    expect run_command("edited again") == CommandResult {}
    (mother, child) =
      (positions_of("substitution", "mother"), positions_of("substitution", "child"))
    expect mother.size == 40 and child.size == 40 and mother != child
    expect positions_of("substitution", "control") == []
    expect positions_of("substitution", "child", "again") == child
  })
}

test "asking for no random substitutions is the same as leaving them out" with scenarios {
  with_description(demo, () => {
    write_file("zero", demo.replace(`"patient",`, `"patient", "random_substitutions": 0,`))
    expect run_command("in out") == CommandResult {}
    expect run_command("zero again") == CommandResult {}
    expect files_of("again", "patient", unpaired_files)
      == files_of("out", "patient", unpaired_files)
  })
}

const scattered: Str = embed "../examples/scattered.json"

// People keep descriptions in place of datasets, so a change to the checksum breaks their tests.
test "the scattered example does what README.md says, and always gives the same dataset"
    with scenarios {
  with_description(scattered.replace("50", "1980"), () => {
    expect_run_is_refused("sample patient: random_substitutions is 1980, but it has room for 1979")

    write_file("in", scattered)
    expect run_command("in out") == CommandResult {}
    expect positions_of("substitution", "patient").size == 50
    expect positions_of("deletion", "patient") == [800]
    expect codec.hex(sha256.sha256(files_of("out", "patient", unpaired_files).join("")))
      == "931372f9206aaa7473318bc45bcd5f571b3c9c6cfa600a313e2f3662940a0906"
  })
}

const long_repeat = `{"at": [101], "unit": "CAG", "copies": 200}`
const at_right_end = `{"type": "insertion", "after": 700, "bases": "CAGCAG"}`

fn warning(sample: Str, change: Str, span: Str) -> Text {
  taken = "slides left in a repeat, and so takes up the bases at {span}"
  "seqfixture: warning: sample {sample}: {change} {taken}; no random substitution can fall there\n"
}

test "a repeat that random substitutions miss is warned of, and its left end avoids that"
    with scenarios {
  at_left_end = at_right_end.replace("700", "100")
  right = describe_sample("patient", [at_right_end], random_substitutions: 100)
  left = describe_sample("patient", [at_left_end], random_substitutions: 100)
  with_description(
    describe(seed: 1, length: 1000, repeats: [long_repeat], samples: [right]),
    () => {
      write_file("left", describe(seed: 1, length: 1000, repeats: [long_repeat], samples: [left]))
      expect run_command("in out")
        == CommandResult { stderr: warning("patient", "the insertion after 700", "100-700") }
      expect run_command("left again") == CommandResult {}
      expect positions_of("substitution", "patient").count(at => at is 101..=700) == 0
      expect positions_of("substitution", "patient", "again").count(at => at is 101..=700) == 52
    },
  )
}

test "a slide of 10 bases is warned of, and one of 9 isn't" with scenarios {
  (at, stderr) = each((111, warning("patient", "the deletion at 111", "100-111")), (110, ""))
  repeats = [`{"at": [100], "unit": "C"}`, `{"at": [101], "unit": "A", "copies": 20}`]
  deletion = "\{\"type\": \"deletion\", \"at\": {at}, \"length\": 1}"
  patient = describe_sample("patient", [deletion], random_substitutions: 1)
  source = describe(seed: 1, length: 400, repeats: repeats, samples: [patient])
  with_description(source, () => { expect run_command("in out") == CommandResult { stderr } })
}

test "each sample that asks for random substitutions gets its own warning" with scenarios {
  family = [("mother", 1), ("control", 0), ("child", 5)]
  described = family.map(
    ((name, count)) => describe_sample(name, [at_right_end], random_substitutions: count)
  )
  stderr =
    ["mother", "child"].map(name => warning(name, "the insertion after 700", "100-700")).join("")
  with_description(
    describe(seed: 1, length: 1000, repeats: [long_repeat], samples: described),
    () => { expect run_command("in out") == CommandResult { stderr } },
  )
}

test "a run that fails prints no warning" with scenarios {
  warned = describe_sample("mother", [at_right_end], random_substitutions: 1)
  crowded = describe_sample("patient", [at_right_end], random_substitutions: 400)
  source = describe(seed: 1, length: 1000, repeats: [long_repeat], samples: [warned, crowded])
  with_description(source, () => {
    expect_run_is_refused("sample patient: random_substitutions is 400, but it has room for 399")

    write_file("in", describe(seed: 1, length: 1000, repeats: [long_repeat], samples: [warned]))
    scenarios.main_host().edit_disk(disk => { disk.syncs_before_failure = 0 })
    result = run_command("in out")
    expect result.exit_code == 3 and not result.stderr.contains("warning")
  })
}
