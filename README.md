# seqfixture

Makes small sequencing datasets whose truth is known. It invents a genome, plants the changes that
you describe, cuts each sample into reads with seeded errors, and writes the answers that a pipeline
should find. The same description always gives the same files.

    stet build
    tmp/main examples/demo.json tmp/demo

The folder must be new or empty, and appears whole or not at all. The exit code is 1 if the
description is refused, 2 for a wrong command line or a description that can't be read, and 3 if the
folder can't be written.

## The description
This is examples/demo.json. Positions count the reference's bases from 1, whatever else changes.

```json
{
  "seed": 2027,
  "reference": {
    "length": 2000,
    "gc_content": 0.42,
    "repeats": [
      {"at": [301], "unit": "CA", "copies": 12},
      {"at": [701, 1601], "unit_length": 150}
    ]
  },
  "reads": {"length": 100, "depth": 10, "error_rate": 0.01},
  "samples": [
    {"name": "control"},
    {"name": "patient", "changes": [
      {"type": "substitution", "at": 120},
      {"type": "deletion", "at": 319, "length": 4},
      {"type": "insertion", "after": 540, "bases": "GATTACA"},
      {"type": "inversion", "at": 1101, "length": 30}
    ]}
  ]
}
```

| Field | Meaning |
|-|-|
| `seed` | Any whole number that fits in 64 signed bits. |
| `reference` | Its `length`, and optionally its `name` (chr1), `gc_content` (0.5) and `repeats`. |
| a repeat | A given `unit`, or a random one of `unit_length`, written `copies` times in a row (1) at each position in `at`. One copy of a given unit is a way to fix some bases. |
| `reads` | Optional: their `length` (100), the `depth` (10), and the `error_rate` per base (0.01). Every base is in at least `depth` reads, and the mean is about 15% more. |
| `samples` | Each has a `name`, and optionally `changes`. |

| A change's `type` | Its fields |
|-|-|
| `substitution` | `at`, and the new `base`. Leave that out to get a random one that differs. |
| `insertion` | `after`, which may be 0, and either `bases` or the `length` of random ones. |
| `deletion` | `at` and `length`. |
| `inversion` | `at` and `length`. The section is reversed and complemented. |

Changes in a sample may not overlap. An insertion or deletion also takes up the base that VCF lists
beside it, and the part of a repeat between there and where you put it.

## The dataset
| File | Contents |
|-|-|
| `reference.fa` | The reference. |
| `reads/NAME.fastq` | The sample's reads, from both strands, in a random order. |
| `answers/NAME.fa` | The sample itself. |
| `answers/NAME.vcf` | Its changes, with insertions and deletions at their leftmost positions. `DESCRIBED` is the position that you gave. |
| `answers/NAME.tsv` | Each read's first and last position **in the sample**, its strand and its errors. `31:C>A` means that the read's 31st letter should have been C, and is A. |
| `answers/NAME.sam` | Each read's true alignment **to the reference**. |
| `answers/repeats.bed` | Where the repeats were written, counting from 0 as BED does. |

A sample's reads are kept in memory. Five million bases at a depth of 30 take about 5 seconds and
350 MB.

## What's proved and what's tested
Proved, for the sequences, changes and reads as they are in memory:
- Applying the listed changes to the reference gives the sample. So does applying them where they
  were described, and each is listed once.
- Each listed insertion or deletion is leftmost: none of the same size further left would make the
  same difference to the reference.
- No two changes in an accepted sample overlap, and the check for that refuses only those that do.
- Every read matches its origin apart from its listed errors, and every listed error is real.
- Every two neighboring bases of a sample are together in at least `depth` reads.

Only tested: reading the description and turning it into changes, which bases pair with which, the
repeats, the error rate, the alignments, the text of every file, that a description repeats exactly,
and that a crash leaves a whole dataset or none. test/audit.py checks the built program's files
against a separate, plain model, on 600 random descriptions. The files haven't been tried with
samtools or bcftools.
