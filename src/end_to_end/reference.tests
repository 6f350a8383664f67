// The reference and its repeats.
import server/scenarios { CommandResult, read_file, run_command }
import /src/helpers { describe, describe_sample }
import /src/main { expect_refusal, small, with_description, written_bases }

test "writes the reference and its repeats" with scenarios {
  with_description(small, () => {
    expect run_command("in out") == CommandResult {}
    expect read_file("out/reference.fa") == ">chr1\n{"GATTACA".repeat(8)}GATT\nACAGATTACA\n"
    expect read_file("out/answers/repeats.bed") == "chr1\t0\t70\trepeat1\n"
  })
}

const random_two_letters = `{"at": [201], "unit_length": 2, "copies": 10}`

// In a run of one letter, the deletion would slide onto the substitution.
const substitution_and_deletion = [
  `{"type": "substitution", "at": 205}`,
  `{"type": "deletion", "at": 215, "length": 1}`,
]

// People keep descriptions in place of datasets, so a unit that's drawn again has to stay as it is.
test "a random unit of two letters isn't one letter twice" with scenarios {
  patient = describe_sample("patient", substitution_and_deletion)
  source = describe(seed: 5, length: 400, repeats: [random_two_letters], samples: [patient])
  with_description(source, () => {
    expect run_command("in out") == CommandResult {}
    expect written_bases("out/reference.fa")[200..220] == "TG".repeat(10)
  })
}

test "a random unit of four letters isn't two letters twice" with scenarios {
  repeat = `{"at": [201], "unit_length": 4, "copies": 10}`
  changes = [`{"type": "substitution", "at": 205}`, `{"type": "deletion", "at": 235, "length": 2}`]
  patient = describe_sample("patient", changes)
  with_description(describe(seed: 28, length: 400, repeats: [repeat], samples: [patient]), () => {
    expect run_command("in out") == CommandResult {}
    expect written_bases("out/reference.fa")[200..240] == "TGAC".repeat(10)
  })
}

test "at a gc_content of 0 or 1, a unit of two letters is its own reverse complement"
    with scenarios {
  (seed, gc_content) = each((5, 0.0), (6, 1.0))
  patient = describe_sample("patient", [`{"type": "inversion", "at": 201, "length": 2}`])
  expect_refusal(
    describe(seed, length: 400, gc_content, repeats: [random_two_letters], samples: [patient]),
    "sample patient: the inversion at 201-202 changes nothing, since the reference already reads that way",
  )
}

test "a unit that's spelled out is used as given" with scenarios {
  repeat = `{"at": [201], "unit": "GG", "copies": 10}`
  patient = describe_sample("patient", substitution_and_deletion)
  expect_refusal(
    describe(seed: 5, length: 400, repeats: [repeat], samples: [patient]),
    "sample patient: the deletion at 215 (which slides left in a repeat, and so takes up the bases at 200-215) overlaps the substitution at 205",
  )
}

test "repeats that share a base are refused" with scenarios {
  repeats = [`{"at": [11], "unit": "CA", "copies": 5}`, `{"at": [20], "unit": "GAT"}`]
  source = describe(seed: 1, length: 200, repeats: repeats)
  expect_refusal(source, "the repeat at 11-20 overlaps the repeat at 20-22")
}

test "a mistake in the reference is refused, and named" with scenarios {
  (fields, message) = each(
    (`"length": 0`, `"reference.length": must be 1 to 2147483647`),
    (`"length": 9, "gc": 0.5`, `"reference": line 1: the name at column 40 isn't allowed here`),
    (`"length": 9, "gc_content": 1.5`, `"reference.gc_content": must be from 0 to 1`),
    (
      `"length": 9, "name": "chr 1"`,
      `"reference.name": must be 1 to 200 letters, digits, dots, dashes or underscores, and begin with a letter or digit`,
    ),
    (
      `"length": 9, "repeats": [{"at": [1]}]`,
      `"reference.repeats[0]": needs either unit or unit_length`,
    ),
    (
      `"length": 9, "repeats": [{"at": [], "unit": "A"}]`,
      `"reference.repeats[0].at": needs at least one position`,
    ),
    (
      `"length": 9, "repeats": [{"at": [1], "unit": "AN"}]`,
      `"reference.repeats[0].unit": must be one or more of the letters A, C, G and T`,
    ),
  )
  expect_refusal("\{\"seed\": 1, \"reference\": \{{fields}}}", message)
}
