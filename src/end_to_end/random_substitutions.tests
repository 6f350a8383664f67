// Samples that ask for random substitutions.
import codec
import sha256
import server/scenarios { CommandResult, run_command, write_file }
import /src/helpers { describe, describe_fragments, describe_sample }
import /src/main {
  demo, expect_refusal, expect_run_is_refused, files_of, positions_of, unpaired_files,
  with_description, written_bases,
}

test "a sample gets the random substitutions that it asks for, and another gets none"
    with scenarios {
  both = [describe_sample("control"), describe_sample("patient", random_substitutions: 50)]
  with_description(describe(seed: 7, length: 2000, samples: both), () => {
    expect run_command("in out") == CommandResult {}
    expect positions_of("substitution", "patient").size == 50
    expect positions_of("substitution", "control") == []
  })
}

test "random substitutions can take every base" with scenarios {
  patient = describe_sample("patient", random_substitutions: 200)
  with_description(describe(seed: 7, length: 200, samples: [patient]), () => {
    expect run_command("in out") == CommandResult {}
    reference = written_bases("out/reference.fa")
    sample = written_bases("out/answers/patient.fa")
    expect sample.size == 200
    for at in 0..200 { expect sample[at] != reference[at] }
  })
}

const substitution_and_inversion = [
  `{"type": "substitution", "at": 10}`,
  `{"type": "inversion", "at": 101, "length": 30}`,
]

test "random substitutions can take every base that the changes leave" with scenarios {
  patient = describe_sample("patient", substitution_and_inversion, random_substitutions: 169)
  with_description(describe(seed: 7, length: 200, samples: [patient]), () => {
    expect run_command("in out") == CommandResult {}
    expect positions_of("substitution", "patient")
      == List.filled_by(200, i => i + 1).filter(at => at is not 101..=130)
    expect positions_of("inversion", "patient") == [101]
  })
}

test "too many random substitutions are refused, and so are fewer than none" with scenarios {
  (length, described, message): (Int, List<Text>, Str) = each(
    (
      200,
      [describe_sample("control"), describe_sample("crowded", random_substitutions: 201)],
      "sample crowded: random_substitutions is 201, but it has room for 200",
    ),
    (
      200,
      [describe_sample("patient", substitution_and_inversion, random_substitutions: 170)],
      "sample patient: random_substitutions is 170, but it has room for 169",
    ),
    (
      2000,
      [describe_sample("patient", random_substitutions: 2001)],
      "sample patient: random_substitutions is 2001, but it has room for 2000",
    ),
    (
      2000,
      [describe_sample("patient", random_substitutions: -1)],
      "\"samples[0].random_substitutions\": must be 0 to 2147483647",
    ),
  )
  expect_refusal(describe(seed: 7, length, samples: described), message)
}

test "each sample gets its own positions, which other samples and the reads don't move"
    with scenarios {
  family = [
    describe_sample("control", random_substitutions: 0),
    describe_sample("mother", random_substitutions: 40),
    describe_sample("child", random_substitutions: 40),
  ]
  edited = [
    describe_sample("child", random_substitutions: 40),
    describe_sample("father", random_substitutions: 5),
    describe_sample("mother", random_substitutions: 41),
  ]
  lengths = describe_fragments(mean: 300, sd: 30)
  with_description(describe(seed: 7, length: 8000, fragments: lengths, samples: family), () => {
    write_file(
      "edited",
      describe(seed: 7, length: 8000, read_length: 70, depth: 1, samples: edited),
    )
    expect run_command("in out") == CommandResult {}
    expect run_command("edited again") == CommandResult {}
    (mother, child) =
      (positions_of("substitution", "mother"), positions_of("substitution", "child"))
    expect mother.size == 40 and child.size == 40 and mother != child
    expect positions_of("substitution", "control") == []
    expect positions_of("substitution", "child", "again") == child
  })
}

test "asking for no random substitutions is the same as leaving them out" with scenarios {
  with_description(demo, () => {
    write_file("zero", demo.replace(`"patient",`, `"patient", "random_substitutions": 0,`))
    expect run_command("in out") == CommandResult {}
    expect run_command("zero again") == CommandResult {}
    expect files_of("again", "patient", unpaired_files)
      == files_of("out", "patient", unpaired_files)
  })
}

const scattered: Str = embed "../../examples/scattered.json"

// People keep descriptions in place of datasets, so a change to the checksum breaks their tests.
test "the scattered example does what README.md says, and always gives the same dataset"
    with scenarios {
  with_description(scattered.replace("50", "1980"), () => {
    expect_run_is_refused("sample patient: random_substitutions is 1980, but it has room for 1979")

    write_file("in", scattered)
    expect run_command("in out") == CommandResult {}
    expect positions_of("substitution", "patient").size == 50
    expect positions_of("deletion", "patient") == [800]
    expect codec.hex(sha256.sha256(files_of("out", "patient", unpaired_files).join("")))
      == "931372f9206aaa7473318bc45bcd5f571b3c9c6cfa600a313e2f3662940a0906"
  })
}
