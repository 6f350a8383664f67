// Descriptions that have `fragments`.
import codec
import sha256
import server/scenarios { CommandResult, read_file, run_command, write_file }
import /src/helpers { describe, describe_fragments, describe_sample }
import /src/main {
  column, demo, expect_refusal, files_of, number_in, over_the_limit, paired_read_files,
  with_description, written,
}

const paired: Str = embed "../../examples/paired.json"

test "each sample gets two FASTQ files, whose Nth reads are the ends of a fragment" with scenarios {
  with_description(paired, () => {
    expect run_command("in out") == CommandResult {}
    for sample in ["control", "patient"] {
      expect read_file("out/reads/{sample}.fastq") is none
      files = files_of("out", sample, paired_read_files)
      (firsts, seconds, origins) = (files[0].lines(), files[1].lines(), files[2].lines())
      expect origins[0] == "read\tstart\tend\tstrand\terrors\tmate"
      expect firsts.size == seconds.size and firsts.size == 2 * (origins.size - 1)
      for i in 0..firsts.size / 4 {
        name = "{sample}.{i + 1}"
        mates = origins[2 * i + 1..2 * i + 3]
        expect firsts[4 * i] == "@{name}" and seconds[4 * i] == "@{name}"
        expect mates.map(line => "{column(line, 0)} {column(line, 5)}") == ["{name} 1", "{name} 2"]
        expect 210 <= (number_in(mates[0], 1) - number_in(mates[1], 1)).abs() + 100 <= 390
      }
    }
  })
}

// People keep descriptions in place of datasets, so a change to this line breaks their tests.
test "the paired example gives the same dataset as it always has" with scenarios {
  with_description(paired, () => {
    expect run_command("in out") == CommandResult {}
    expect codec.hex(sha256.sha256(files_of("out", "patient", paired_read_files).join("")))
      == "2ee39f7dc3e0c87624c7dd029be5c0ef3a194b9aae4a96fc8561dd7d3b2851c5"
  })
}

test "pairing changes only the reads, and one sample's pairs don't affect another's"
    with scenarios {
  with_description(demo, () => {
    both_ends = demo.replace(`"depth": 10`, `"depth": 10, "fragments": {"mean": 300, "sd": 30}`)
    write_file("both", both_ends)
    write_file("edited", both_ends.replace(`{"name": "control"}`, `{"name": "a"}, {"name": "b"}`))
    for command in ["in out", "both paired", "edited again"] {
      expect run_command(command) == CommandResult {}
    }

    for name in [
      "reference.fa", "answers/repeats.bed", "answers/patient.fa", "answers/patient.vcf",
    ] {
      expect read_file("paired/{name}") == written("out/{name}")
    }

    expect files_of("again", "patient", paired_read_files)
      == files_of("paired", "patient", paired_read_files)
    expect files_of("again", "a", paired_read_files)[0].replace("@a", "@b")
      != files_of("again", "b", paired_read_files)[0]
  })
}

test "large changes give split reads, unmapped mates and mates on one strand" with scenarios {
  insertion = `{"type": "insertion", "after": 2000, "length": 1000}`
  inversion = `{"type": "inversion", "at": 5001, "length": 800}`
  patient = describe_sample("patient", [insertion, inversion])
  lengths = describe_fragments(mean: 300, sd: 30)
  with_description(describe(seed: 7, length: 8000, fragments: lengths, samples: [patient]), () => {
    expect run_command("in out") == CommandResult {}
    records = written("out/answers/patient.sam")
    flags = records.lines()[3..].map(line => number_in(line, 1))
    expect flags.any(flag => flag >= 2048)

    // The pairs are proper, unmapped, half unmapped, both forward and both reverse.
    for flag in [99, 147, 77, 141, 73, 133, 65, 129, 113, 177] { expect flags.has(flag) }
  })
}

test "a sample may be just twice the longest fragment, after its changes" with scenarios {
  patient = describe_sample("patient")
  grown = describe_sample("grown", [`{"type": "insertion", "after": 300, "length": 1}`])
  up_to_160 = describe_fragments(mean: 130, sd: 10)
  exactly_300 = describe_fragments(mean: 300, sd: 0)
  source = each(
    describe(seed: 7, length: 320, depth: 10, fragments: up_to_160, samples: [patient]),
    describe(seed: 7, length: 599, depth: 1, fragments: exactly_300, samples: [grown]),
  )
  with_description(source, () => { expect run_command("in out") == CommandResult {} })
}

test "fragments that can't be made are refused, and the limit still holds" with scenarios {
  (control, patient) = (describe_sample("control"), describe_sample("patient"))
  trimmed = describe_sample("trimmed", [`{"type": "deletion", "at": 400, "length": 1}`])
  usual = describe_fragments(mean: 300, sd: 30)
  too_short = describe_fragments(mean: 129, sd: 10)
  negative_sd = describe_fragments(mean: 300, sd: -1)
  (source, message) = each(
    (
      describe(seed: 7, length: 2000, fragments: too_short, samples: [patient]),
      "\"reads\": needs fragments that are as long as a read, even at three sd below their mean",
    ),
    (
      describe(seed: 7, length: 780, fragments: usual, samples: [control, trimmed]),
      "sample trimmed: it has 779 bases, less than twice the longest fragment of 390",
    ),
    (
      describe(seed: 7, length: 2000, fragments: negative_sd, samples: [patient]),
      "\"reads.fragments.sd\": must be 0 to 2147483647",
    ),
    (
      describe(seed: 7, length: 1001, depth: 1_000_000, fragments: usual, samples: [patient]),
      over_the_limit("patient", 1001, 1_000_000),
    ),
  )
  expect_refusal(source, message)
}
