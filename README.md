# seqfixture

Makes small sequencing datasets whose truth is known. It invents a genome, plants the changes that
you describe, cuts each sample into reads with seeded errors, and writes the answers that a pipeline
should find. The same description always gives the same files.

    stet build
    tmp/main examples/demo.json tmp/demo

The folder must be new or empty, and appears whole or not at all. It takes an empty folder's place,
so it can't be the one that you're working in, or a link. The exit code is 1 if the description is
refused, 2 for a wrong command line or a description that can't be read, and 3 if the folder can't
be written.

## The description
This is examples/demo.json. Positions count the reference's bases from 1, whatever else changes.

```json
{
  "seed": 2027,
  "reference": {
    "length": 2000,
    "gc_content": 0.42,
    "repeats": [
      {"at": [301], "unit": "CA", "copies": 12},
      {"at": [701, 1601], "unit_length": 150}
    ]
  },
  "reads": {"length": 100, "depth": 10, "error_rate": 0.01},
  "samples": [
    {"name": "control"},
    {"name": "patient", "changes": [
      {"type": "substitution", "at": 120},
      {"type": "deletion", "at": 319, "length": 4},
      {"type": "insertion", "after": 540, "bases": "GATTACA"},
      {"type": "inversion", "at": 1101, "length": 30}
    ]}
  ]
}
```

| Field | Meaning |
|-|-|
| `seed` | Any whole number that fits in 64 signed bits. |
| `reference` | Its `length`, and optionally its `name` (chr1), `gc_content` (0.5) and `repeats`. |
| a repeat | A given `unit`, or a random one of `unit_length`, written `copies` times in a row (1) at each position in `at`. One copy of a given unit is a way to fix some bases. A random unit is never a shorter one repeated, such as GG or CACA, but a given one is used as it is. |
| `reads` | Optional: their `length` (100), the `depth` (10), and the `error_rate` per base (0.01). Every base is in at least `depth` reads, and the mean is about 15% more in a long sample, but up to 100% more in one that's little longer than a read. |
| `samples` | Each has a `name`, and optionally `changes`. |

| A change's `type` | Its fields |
|-|-|
| `substitution` | `at`, and the new `base`. Leave that out to get a random one that differs. |
| `insertion` | `after`, which may be 0, and either `bases` or the `length` of random ones. |
| `deletion` | `at` and `length`. |
| `inversion` | `at` and `length`. The section is reversed and complemented. |

Changes in a sample may not overlap. An insertion or deletion also takes up the base that VCF lists
beside it, and the part of a repeat between there and where you put it.

Changes are listed as you described them, even if they add up to something simpler. A pipeline may
report the simpler form, such as C to G for an inverted ACT, so compare results by the sequence that
they give.

## The dataset
| File | Contents |
|-|-|
| `reference.fa` | The reference. |
| `reads/NAME.fastq` | The sample's reads, from both strands, in a random order. |
| `answers/NAME.fa` | The sample itself. |
| `answers/NAME.vcf` | Its changes, with insertions and deletions at their leftmost positions. `DESCRIBED` is the position that you gave. |
| `answers/NAME.tsv` | Each read's first and last position **in the sample**, its strand and its errors. `31:C>A` means that the read's 31st letter should have been C, and is A. |
| `answers/NAME.sam` | Each read's true alignment **to the reference**. |
| `answers/repeats.bed` | Where the repeats were written, counting from 0 as BED does. |

## The limit
Each sample's length, after its changes, times `depth` may be at most 1,000,000,000. A description
that's over this limit is refused at once, with the name of the first such sample, and nothing is
written.

The limit catches slips, and doesn't promise that the memory will suffice. A sample's reads are kept
in memory, and five million bases at a depth of 30 take about 5 seconds and 350 MB. At the limit,
reads of 100 take about 2.6 GB of memory and 6 GB of disk, and shorter reads or more errors take
more. A description that's within the limit, but needs more memory than you have, runs until that's
used up.

## What's proved and what's tested
The proofs start from the description once it has been read. They end at the sequences, changes,
reads and alignments in memory, except where a file is named.

**Proved**
- **Samples.** A sample has each change that you described, once, and no other: at that position,
  with the bases or the length that you gave, and with an inversion reversed and complemented. A
  pairs with T, and C with G.
- **Listed changes.** Applying them to the reference gives the sample. Each insertion or deletion is
  leftmost: none of the same size further left would make the same difference to the reference. Each
  has a REF and an ALT, which for an insertion or deletion both have the base before it, or the base
  after it at the very start.
- **Refusals.** A sample is refused if two of its changes take up the same base, if a change runs
  past the end, changes nothing or deletes the whole reference, or if it's shorter than a read.
  Building it and cutting it into reads refuse nothing else.
- **The limit.** If a sample's length times the depth is over the limit, the description is refused
  before any base is made or anything is written. The length that's checked is the one that the
  sample would really have. The check refuses nothing else, except perhaps a sample that deletes
  more bases than the reference has. Its message and exit code are only tested.
- **Reads.** Every read matches its origin apart from its listed errors, and every listed error is
  real. Every two neighboring bases of a sample are together in at least `depth` reads.
- **Alignments.** Each base of a read is aligned once, to the base of the reference that it came
  from, unless it was inserted. Gaps are where the listed changes have them, and the longest part of
  a split read is first. An aligned base differs from the reference only at a listed substitution or
  a listed error. That a read is split only at an inversion's ends is only tested.
- **Repeats.** In an accepted reference, each repeat's unit is written `copies` times at each of its
  positions, and no two repeats overlap. A random unit is never a shorter unit repeated: each is
  checked, and drawn again until it isn't. That the drawing ends, that a unit is otherwise left
  alone, and that no other repeats are refused, are only tested.
- **Files.** The code that writes the reference is given the described one, and each sample is built
  on it. The code that writes a sample's files is given that sample, its changes and its reads.
  After its title, a FASTA file's text is just its sequence's letters and line ends. The program
  changes the disk only by one call to the standard library, which it asks for a whole new folder
  that replaces nothing but an empty one. Nothing that makes a dataset can use the clock, the
  system's random numbers or another file.

**Checked on every run:** the ranges and names in the description, and that each change has the
shape of its kind. The proofs don't rule out a panic, or running out of memory.

**Only tested**
- Reading the JSON, and that every sample's files are written, under the right names.
- The text of the VCF, FASTQ, TSV, SAM and BED files, including CIGARs, flags, and NM and SA tags.
- Which random bases are chosen, `gc_content`, the error rate and the qualities.
- That a description repeats exactly, and that one sample doesn't affect another.
- That a crash leaves a whole dataset or none, and that the working folder, or one with anything in
  it, is left alone.

test/audit.py checks every file that the built program writes against a separate, plain model. It
tries 600 crowded descriptions of one sample, 400 of several samples with bases left to chance, and
one of 200,000 bases. test/limit.sh makes a dataset that's exactly at the limit, if there's 6 GB of
free disk. The files haven't been tried with samtools or bcftools.
