# seqfixture

Makes small sequencing datasets whose truth is known. It invents a genome, plants the changes that
you describe, cuts each sample into reads with seeded errors, and writes the answers that a pipeline
should find. The same description always gives the same files.

    stet build
    tmp/main examples/demo.json tmp/demo

The folder must be new or empty, and appears whole or not at all. It takes an empty folder's place,
so it can't be the one that you're working in, a link, or [one whose permissions would
change](#an-empty-folder). The exit code is 1 if the description is refused, 2 for a wrong command
line or a description that can't be read, and 3 if the folder can't be written.

## The description
This is examples/demo.json. Positions count the reference's bases from 1, whatever else changes.

```json
{
  "seed": 2027,
  "reference": {
    "length": 2000,
    "gc_content": 0.42,
    "repeats": [
      {"at": [301], "unit": "CA", "copies": 12},
      {"at": [701, 1601], "unit_length": 150}
    ]
  },
  "reads": {"length": 100, "depth": 10, "error_rate": 0.01},
  "samples": [
    {"name": "control"},
    {"name": "patient", "changes": [
      {"type": "substitution", "at": 120},
      {"type": "deletion", "at": 319, "length": 4},
      {"type": "insertion", "after": 540, "bases": "GATTACA"},
      {"type": "inversion", "at": 1101, "length": 30}
    ]}
  ]
}
```

| Field | Meaning |
|-|-|
| `seed` | Any whole number that fits in 64 signed bits. |
| `reference` | Its `length`, and optionally its `name` (chr1), `gc_content` (0.5) and `repeats`. |
| a repeat | A given `unit`, or a random one of `unit_length`, written `copies` times in a row (1) at each position in `at`. One copy of a given unit is a way to fix some bases. A random unit is never a shorter one repeated, such as GG or CACA, but a given one is used as it is. |
| `reads` | Optional: their `length` (100), the `depth` (10), and the `error_rate` per base (0.01). Every base is in at least `depth` reads. With single reads, the mean depth is always less than three times `depth`. It's about 15% more than `depth` in a long sample with reads of 100, and only comes near the bound in one that's little longer than a read. With `fragments`, the reads are [paired](#paired-reads). |
| `samples` | Each has a `name`, and optionally `changes` and a number of [`random_substitutions`](#random-substitutions) (0). |

| A change's `type` | Its fields |
|-|-|
| `substitution` | `at`, and the new `base`. Leave that out to get a random one that differs. |
| `insertion` | `after`, which may be 0, and either `bases` or the `length` of random ones. |
| `deletion` | `at` and `length`. |
| `inversion` | `at` and `length`. The section is reversed and complemented. |

Changes in a sample may not overlap. An insertion or deletion also takes up the base that VCF lists
beside it, and the part of a repeat between there and where you put it.

Changes are listed as you described them, even if they add up to something simpler. A pipeline may
report the simpler form, such as C to G for an inverted ACT, so compare results by the sequence that
they give.

## Random substitutions
Give a sample `random_substitutions`, a whole number from 0 to 2,147,483,647, and it gets that many
as well as its `changes`, each at a different position. This is examples/scattered.json.

```json
{
  "seed": 7,
  "reference": {"length": 2000},
  "samples": [
    {"name": "control"},
    {"name": "patient", "random_substitutions": 50, "changes": [
      {"type": "deletion", "at": 801, "length": 20}
    ]}
  ]
}
```

    stet build
    tmp/main examples/scattered.json tmp/scattered

The patient's VCF lists 50 substitutions and the deletion. Each is an ordinary substitution with no
`base`, and all of the sample's files are what they'd be if you had listed it in `changes` yourself.

Every position where you could have listed one is equally likely. That includes repeats and the
reference's first and last bases, and the positions may be neighbors. It leaves out the bases that
the sample's own changes substitute, delete or invert, **and those that an insertion or deletion
also takes up**: the base that VCF lists beside it, and the part of a repeat that it slides over. So
this patient has room for 1,979, and not 1,980. If you ask for more, the description is refused with
the sample's name and its room.

**Describe an insertion or deletion in a repeat at the repeat's left end,** so that it doesn't slide,
and the rest of the repeat stays open to random substitutions. With 200 copies of CAG at 101, an
insertion of `CAGCAG` after 100 is the same change as one after 700, but that one takes up the whole
repeat. If a sample asks for any random substitutions, each of its changes that slides left by 10
bases or more gets a line on standard error, once the dataset is written. The exit code is still 0.

    seqfixture: warning: sample patient: the insertion after 700 slides left in a repeat, and so takes up the bases at 100-700; no random substitution can fall there

The change's line in the VCF file shows the left end. Put a deletion `at` POS + 1, or an insertion
`after` POS with the bases that ALT adds, which may begin at another letter of the unit. If it slides
to the reference's very start, where VCF lists the base after it, use `at` 1 or `after` 0.

The positions depend on the seed and the sample's name, so each sample gets its own. They stay where
they are if you edit `reads`, or edit, add or move another sample. They may all move if you change
their number, the reference or the sample's own changes.

## The dataset
| File | Contents |
|-|-|
| `reference.fa` | The reference. |
| `reads/NAME.fastq` | The sample's reads, from both strands, in a random order. |
| `answers/NAME.fa` | The sample itself. |
| `answers/NAME.vcf` | Its changes, with insertions and deletions at their leftmost positions. `DESCRIBED` is the position that you gave. |
| `answers/NAME.tsv` | Each read's first and last position **in the sample**, its strand and its errors. `31:C>A` means that the read's 31st letter should have been C, and is A. |
| `answers/NAME.sam` | Each read's true alignment **to the reference**. |
| `answers/repeats.bed` | Where the repeats were written, counting from 0 as BED does. |

## An empty folder
An empty OUT ends with just the mode, owner, group and access list that it had. One that you've just
made by plain `mkdir` or `mktemp -d` is accepted, also inside a setgid folder. Those below are
refused with exit code 3, and left as they were. Name a new folder inside one instead, such as
`out/demo`.

| An empty OUT is refused if | For example |
|-|-|
| Its mode has a bit that your umask takes away, or denies you something. | 775 with a umask of 022, or 555 |
| Its setgid, setuid or sticky bit isn't what a new folder beside it would get. | 2750, unless it's in a setgid folder |
| Its group isn't the one that a new folder beside it would get. | After `chgrp` |
| Its access list or default list isn't what a new folder beside it would get. | After `setfacl`, on it or with `-d` on the folder around it |
| Someone else owns it. | After `chown` |
| Its permissions can't be checked. | Its name is over 238 bytes |

The permissions are checked before the first file is written and again after the last. Don't change
them in a run's final moments, while the files are being flushed to the disk, since that isn't seen.
Only Linux's access lists are seen.

## A stopped run
The dataset is built beside OUT in a hidden folder, which for `out` is `.partial-tree-of-out`. A run
that's stopped, as by Ctrl-C, leaves it there, and it can be as large as the dataset.

**The next run that writes the same OUT removes it,** if it's still yours alone and wasn't copied.

**It stays, with no message,** if it has been opened to others, as by `chmod -R g+rX .`, or is a copy,
as by `cp -a`, since someone may be using it. It also stays if you put a file of your own directly in
it, or never write that OUT again. Later runs work around it, unless it's someone else's, or would
pass on a different group, setgid bit or access list than the folder around it. Then they may exit
with 3 until it's gone.

**To remove it yourself,** check that no run is still writing that OUT and that nobody needs what's
in it. Then, in the folder that holds OUT:

    rm -rf .partial-tree-of-out

`ls -d .partial-tree-*` lists them all. If OUT's name is over 238 bytes, digits take its place.

## Paired reads
Give `reads` a `fragments`, and both ends of each fragment are read. This is examples/paired.json.

```json
{
  "seed": 7,
  "reference": {"length": 8000},
  "reads": {"length": 100, "depth": 10, "fragments": {"mean": 300, "sd": 30}},
  "samples": [
    {"name": "control"},
    {"name": "patient", "changes": [
      {"type": "substitution", "at": 1200},
      {"type": "deletion", "at": 3001, "length": 600}
    ]}
  ]
}
```

    stet build
    tmp/main examples/paired.json tmp/paired

`mean` and `sd` are both required whole numbers, and `sd` may be 0. Fragments' lengths in the sample
follow a bell curve, and are within three `sd` of the mean, so here they're 210 to 390. The shortest
may not be shorter than a read, and each sample, after its changes, must be at least twice the
longest.

A fragment's left end is read on the + strand and its right end on the - strand, and either may be
mate 1. Mates may overlap, and each has its own errors. Pairing doesn't change the reference, the
samples' FASTA, the VCF or the BED.

| File | With pairs |
|-|-|
| `reads/NAME_R1.fastq`, `reads/NAME_R2.fastq` | These replace `reads/NAME.fastq`. Their Nth reads are mates, both named `NAME.N`, and the pairs are in a random order. |
| `answers/NAME.tsv` | A line for each read, in the same order with mate 1 first. A last column, `mate`, is 1 or 2. |
| `answers/NAME.sam` | In that order too. Every record describes the other mate's primary record, and an unmapped read is put there. TLEN spans what the two primary records align, and is 0 on a supplementary record or if a mate is unmapped. |

A pair is proper (flag 2) if its primary records are mapped on opposite strands, the forward one's
POS is at most the reverse one's, and TLEN's size is within three `sd` of the mean. So the patient's
pairs across the deletion aren't.

**Depth.** Every two neighboring bases are together in a read of at least `depth` pairs. A
fragment's unread middle counts for nothing, and overlapping mates count once. With reads of 50 or
more, a depth of 10 or more and a sample at least twenty times `mean`, the mean depth is at most 1.5
times `depth`, and it's about 1.25 times in this example.

**Near the ends,** the depth never falls below `depth`, but it's uneven. Only a read that reaches a
sample's end has the last two bases, so at least `depth` fragments start at its first base, and as
many stop at its last. The depth peaks at two to three times `depth`, about a read's length in and
again about a fragment's length in. The first bases are read only on the + strand and the last only
on the - strand, unless a fragment is no longer than a read. Some of the fragments near an end are
duplicates, and with an `sd` of 0 all those that reach it are, so a pipeline that discards them may
see less than `depth` there. Further in, the fragments are scattered, and duplicates are rare unless
the depth is so high that the places run out.

## The limit
Each sample's length, after its changes, times `depth` may be at most 1,000,000,000. A description
that's over this limit is refused at once, with the name of the first such sample, and nothing is
written.

The limit catches slips, and doesn't promise that the memory will suffice. A sample's reads are kept
in memory, and five million bases at a depth of 30 take about 5 seconds and 350 MB. At the limit,
reads of 100 take about 2.6 GB of memory and 6 GB of disk, and shorter reads, more errors or a
huge sample take more. Pairs take about the same, or up to twice as much if the mates overlap. Random
substitutions don't count toward the limit, and each million of them takes about 300 MB. A
description that's within the limit, but needs more memory than you have, runs until that's used up.

## What's proved and what's tested
The proofs start from the description once it has been read. They end at the sequences, changes,
reads and alignments in memory, except where a file is named.

**Proved**
- **Samples.** A sample has each change that you described, once: at that position, with the bases
  or the length that you gave, and with an inversion reversed and complemented. A pairs with T, and
  C with G. Its only other changes are exactly as many random substitutions as you asked for, each
  at a different position and overlapping nothing.
- **Listed changes.** Applying them to the reference gives the sample. Each insertion or deletion is
  leftmost: none of the same size further left would make the same difference to the reference. Each
  has a REF and an ALT, which for an insertion or deletion both have the base before it, or the base
  after it at the very start.
- **Refusals.** Apart from the limit, a sample is refused for these reasons and no others. So where
  its random substitutions fall never causes a refusal.
  - Two of its changes take up the same base.
  - A change runs past the end, changes nothing or deletes the whole reference.
  - It asks for more random substitutions than there are bases that its changes don't take up.
  - It's shorter than a read or, with `fragments`, than twice the longest possible fragment.
- **Warnings.** A sample that asks for random substitutions is given as many warnings as it has
  insertions and deletions that could lie 10 or more bases further left, and any other sample gets
  none. If it asks and gets none, its changes take up no base that's more than 10 from where you put
  them. No warning is printed until the dataset has been saved. What they say, and that each is
  printed, is only tested.
- **The limit.** If a sample's length times the depth is over the limit, the description is refused
  before any base is made or anything is written. The length that's checked is the one that the
  sample would really have. The check refuses nothing else, except perhaps a sample that deletes
  more bases than the reference has.
- **Reads.** Every read matches its origin apart from its listed errors, and every listed error is
  real. Every two neighboring bases of a sample are together in at least `depth` reads, and the mean
  depth of single reads is less than three times `depth`.
- **Pairs.** Mates are the two ends of one fragment, the left on the + strand and the right on the -
  strand, and its length is within three `sd` of the mean. Each matches its origin as a single read
  does. Every two neighboring bases are together in a read of at least `depth` pairs.
- **Alignments.** Each base of a read is aligned once, to the base of the reference that it came
  from, unless it was inserted. Gaps are where the listed changes have them, and the longest part of
  a split read is first. An aligned base differs from the reference only at a listed substitution or
  a listed error. That a read is split only at an inversion's ends is only tested.
- **Repeats.** In an accepted reference, each repeat's unit is written `copies` times at each of its
  positions, and no two repeats overlap. A random unit is never a shorter unit repeated: each is
  checked, and drawn again until it isn't. It's only tested that the drawing ends, that a good unit
  isn't drawn again, and that repeats are refused only if they overlap or run past the end.
- **Files.** The code that writes the reference is given the described one, and each sample is built
  on it. The code that writes a sample's files is given that sample, its changes and its reads,
  which are pairs just when there are `fragments`. After its title, a FASTA file's text is just its
  sequence's letters and line ends. The program changes the disk only by one call to the standard
  library, which it asks for a whole new folder that replaces nothing but an empty one. Nothing that
  makes a dataset can use the clock, the system's random numbers or another file. The check of OUT
  looks at the disk, but can only stop the run.

**Checked on every run:** the ranges and names in the description, that no fragment can be shorter
than a read, and that each change has the shape of its kind. The proofs don't rule out a panic, or
running out of memory.

**Only tested**
- Reading the JSON, and that every sample's files are written, under the right names.
- That a refused sample stops the whole run, and each refusal's message and exit code.
- The text of the VCF, FASTQ, TSV, SAM and BED files, including CIGARs, flags, and NM and SA tags.
- All that a SAM record says about its pair, and which mate goes in which file.
- That reads and pairs are scattered and in a random order, and that single reads come from both
  strands. The usual mean depth is only tested too, and with pairs the proofs put no upper bound on
  it.
- That fragments' lengths follow a bell curve, and that placing them doesn't go on forever.
- That a description without `fragments` gives the files that it always has, and that pairing leaves
  the other files alone.
- That random substitutions are drawn evenly, don't move when you edit `reads` or another sample,
  and give the same files as listing them would. Also, that asking for none changes no file.
- Which random bases are chosen, `gc_content`, the error rate and the qualities.
- That a description gives the same files each time, and that one sample doesn't affect another.
- That a crash leaves a whole dataset or none, and that the working folder, or one with anything in
  it, is left alone.
- That an empty OUT keeps its permissions, and which ones are refused. test/permissions.py tries over
  400 on a real disk, if it's run as root.
- When a stopped run's hidden folder is removed, and when it stays.

test/audit.py checks every file that the built program writes against a separate, plain model. It
tries 600 crowded descriptions of one sample, 400 of several samples with bases left to chance, 800
with pairs, 400 with random substitutions, 1,000 for their warnings, and one of 200,000 bases, both
single and paired. test/limit.sh makes a dataset that's exactly at the limit, if there's 6 GB of free
disk. The files haven't been tried with samtools or bcftools.
