// Samples, their changes and their single reads.
import codec
import sha256
import server/scenarios { CommandResult, read_file, run_command, write_file }
import /src/helpers { describe, describe_sample }
import /src/main {
  demo, expect_refusal, expect_run_is_refused, files_of, small, unpaired_files, with_description,
  written,
}

test "writes each sample and its changes" with scenarios {
  with_description(small, () => {
    expect run_command("in out") == CommandResult {}
    expect read_file("out/answers/s.fa")
      == ">s\nGATTACAGATACA{"GATTACA".repeat(6)}GATTA\nCAATCTACA\n"
    vcf = written("out/answers/s.vcf")
    expect vcf.starts_with("##fileformat=VCFv4.2\n")
    expect vcf.lines().filter(line => not line.starts_with("##")) == [
      "#CHROM\tPOS\tID\tREF\tALT\tQUAL\tFILTER\tINFO\tFORMAT\ts",
      "chr1\t9\t.\tAT\tA\t.\tPASS\tKIND=deletion;DESCRIBED=11\tGT\t1",
      "chr1\t64\t.\tGAT\tATC\t.\tPASS\tKIND=inversion;DESCRIBED=64\tGT\t1",
    ]
  })
}

// People keep descriptions in place of datasets, so a change to these lines breaks their tests.
test "the demo gives the same dataset as it always has" with scenarios {
  with_description(demo, () => {
    expect run_command("in out") == CommandResult {}
    vcf = written("out/answers/patient.vcf")
    expect vcf.lines()[7..10].join("\n") == """
      chr1\t120\t.\tT\tG\t.\tPASS\tKIND=substitution;DESCRIBED=120\tGT\t1
      chr1\t300\t.\tGCACA\tG\t.\tPASS\tKIND=deletion;DESCRIBED=319\tGT\t1
      chr1\t540\t.\tC\tCGATTACA\t.\tPASS\tKIND=insertion;DESCRIBED=540\tGT\t1
      """
    expect codec.hex(sha256.sha256(files_of("out", "patient", unpaired_files).join("")))
      == "6bd755ad326aee7665f13013b81d5287720289a92748a98e3dfead34a833090b"
  })
}

test "editing one sample leaves the reference and the other samples as they were" with scenarios {
  with_description(demo, () => {
    write_file("edited", demo.replace(`{"name": "control"}`, `{"name": "a"}, {"name": "b"}`))
    expect run_command("in out") == CommandResult {}
    expect run_command("edited again") == CommandResult {}
    expect files_of("again", "patient", unpaired_files)
      == files_of("out", "patient", unpaired_files)
    expect read_file("again/reads/a.fastq")?.replace("@a", "@b") != read_file("again/reads/b.fastq")
  })
}

test "a substitution may follow a deletion, but not be on the base that's listed before it"
    with scenarios {
  fixed = `{"at": [1], "unit": "GCAAAAATCG"}`
  deletion = `{"type": "deletion", "at": 9, "length": 1}`
  before = describe_sample("patient", [`{"type": "substitution", "at": 8}`, deletion])
  after = describe_sample("patient", [`{"type": "substitution", "at": 10}`, deletion])
  with_description(describe(seed: 1, length: 200, repeats: [fixed], samples: [before]), () => {
    expect_run_is_refused(
      "sample patient: the substitution at 8 overlaps the deletion at 9 (which is listed with the base beside it, at 8-9)"
    )

    write_file("in", describe(seed: 1, length: 200, repeats: [fixed], samples: [after]))
    expect run_command("in out") == CommandResult {}
  })
}

// Their mean depths are 21.8 and 2.86.
test "a sample that's little longer than a read can get over twice the depth" with scenarios {
  (seed, length, depth, count) = each((30, 110, 10, 24), (27, 105, 1, 3))
  source = describe(seed, length, depth: depth, samples: [describe_sample("s")])
  with_description(source, () => {
    expect run_command("in out") == CommandResult {}
    expect read_file("out/reads/s.fastq")?.lines().size == 4 * count
  })
}

test "a sample that's shorter than a read is refused" with scenarios {
  expect_refusal(small.replace("69", "70"), "sample s: it has 69 bases, too few for a read of 70")
}

test "a deletion can make one sample too short for a read" with scenarios {
  trimmed = describe_sample("trimmed", [`{"type": "deletion", "at": 50, "length": 1}`])
  source = describe(seed: 1, length: 100, samples: [describe_sample("control"), trimmed])
  expect_refusal(source, "sample trimmed: it has 99 bases, too few for a read of 100")
}

test "names that differ only by case are refused" with scenarios {
  both = [describe_sample("patient"), describe_sample("Patient")]
  source = describe(seed: 1, length: 200, samples: both)
  expect_refusal(source, `"samples": must have different names, even if case is ignored`)
}

test "a mistake in a later sample leaves nothing behind" with scenarios {
  (sample, message) = each(
    (`{"name": "S"}`, `"samples": must have different names, even if case is ignored`),
    (
      `{"name": "t", "changes": [{"type": "substitution", "at": 5}, {"type": "substitution", "at": 5}]}`,
      "sample t: the substitution at 5 overlaps the substitution at 5",
    ),
  )
  expect_refusal(small.replace("    ]}\n", "    ]}, {sample}\n"), message)
}
