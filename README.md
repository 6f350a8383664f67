# seqfixture

seqfixture makes small sequencing datasets whose truth is known, so that you can test an analysis
pipeline on them. It invents a reference genome, builds samples that carry the changes you describe,
and cuts each sample into reads with seeded errors. Beside the reads, it writes the exact answers
that your pipeline should find. The same description always gives the same files.

## Making a dataset
Build the program and run it from the top of this project.

    stet build
    tmp/main examples/demo.json tmp/demo

The first argument is a description of what to make. The second is the folder to write, which this
page calls OUT. It must be new or empty, so remove tmp/demo before you run the example again.

This is examples/demo.json. It asks for a reference of 2,000 bases with two repeats, a control that
matches it, and a patient with one change of each kind.

```json
{
  "seed": 2027,
  "reference": {
    "length": 2000,
    "gc_content": 0.42,
    "repeats": [
      {"at": [301], "unit": "CA", "copies": 12},
      {"at": [701, 1601], "unit_length": 150}
    ]
  },
  "reads": {"length": 100, "depth": 10, "error_rate": 0.01},
  "samples": [
    {"name": "control"},
    {"name": "patient", "changes": [
      {"type": "substitution", "at": 120},
      {"type": "deletion", "at": 319, "length": 4},
      {"type": "insertion", "after": 540, "bases": "GATTACA"},
      {"type": "inversion", "at": 1101, "length": 30}
    ]}
  ]
}
```

## The files that come out
The run prints nothing, and leaves these files in OUT. NAME stands for each sample's name.

| File | What it holds |
|-|-|
| `reference.fa` | The reference. |
| `reads/NAME.fastq` | The sample's reads, from both strands, in a random order. |
| `answers/NAME.fa` | The sample itself. |
| `answers/NAME.vcf` | The sample's changes. |
| `answers/NAME.tsv` | Each read's first and last position **in the sample**, its strand and its errors. |
| `answers/NAME.sam` | Each read's true alignment **to the reference**. |
| `answers/repeats.bed` | Where the repeats were written, counting from 0 as BED does. |

Give your pipeline the reference and the reads, and compare what it finds with the answers.

The VCF file lists an insertion or deletion at its leftmost equivalent position. It includes the
base before the change, or the base after it at the reference's very start. `DESCRIBED` is the
position that you gave, so the patient's deletion at 319, which is in a repeat, has this line.

    chr1  300  .  GCACA  G  .  PASS  KIND=deletion;DESCRIBED=319  GT  1

In the TSV file, an error such as `31:C>A` means that the read's 31st letter should have been C, and
is A.

## Writing a description
A description is a JSON file with these fields. Positions count the reference's bases from 1,
whatever else changes.

| Field | Meaning | Default |
|-|-|-|
| `seed` | Any whole number that fits in 64 signed bits. | Required |
| `reference.length` | The number of bases. | Required |
| `reference.name` | The chromosome's name. | chr1 |
| `reference.gc_content` | The chance that a random base is G or C. | 0.5 |
| `reference.repeats` | A list of repeats. | None |
| `reads.length` | The length of each read. | 100 |
| `reads.depth` | The least number of reads that each base is in. The [mean](#depth) is usually higher. | 10 |
| `reads.error_rate` | The chance that a base is misread. | 0.01 |
| `reads.fragments` | The fragments' lengths, for [paired reads](#paired-reads). | Single reads |
| `samples` | A list of samples. | None |

**A repeat** has a given `unit`, or a random one of `unit_length`. The unit is written `copies`
times in a row, or once if you leave that out, at each position in `at`. One copy of a given unit is
a way to fix some bases. A random unit is never a shorter one repeated, such as GG or CACA, but a
given one is used as it is.

**A sample** has a `name`. It may also have a list of `changes`, and a number of
[`random_substitutions`](#random-substitutions).

| A change's `type` | Its fields |
|-|-|
| `substitution` | `at`, and the new `base`. Leave that out to get a random one that differs. |
| `insertion` | `after`, which may be 0, and either `bases` or the `length` of random ones. |
| `deletion` | `at` and `length`. |
| `inversion` | `at` and `length`. The section is reversed and complemented. |

Changes in a sample may not overlap, which means that no two may take up the same base. A change
takes up the bases that it substitutes, deletes or inverts. An insertion or deletion also takes up
the base that VCF lists beside it, and the part of a repeat that it slides over to its leftmost
position.

Changes are listed as you described them, even if they add up to something simpler. A pipeline may
report the simpler form, such as C to G for an inverted ACT, so compare results by the sequence that
they give.

## Paired reads
Give `reads` a `fragments`, and both ends of each fragment are read. This is examples/paired.json.

```json
{
  "seed": 7,
  "reference": {"length": 8000},
  "reads": {"length": 100, "depth": 10, "fragments": {"mean": 300, "sd": 30}},
  "samples": [
    {"name": "control"},
    {"name": "patient", "changes": [
      {"type": "substitution", "at": 1200},
      {"type": "deletion", "at": 3001, "length": 600}
    ]}
  ]
}
```

    stet build
    tmp/main examples/paired.json tmp/paired

`mean` and `sd` are both required whole numbers, and `sd` may be 0. Fragments' lengths in the sample
follow a bell curve, and are within three `sd` of the mean, so here they're 210 to 390. The shortest
may not be shorter than a read, and each sample, after its changes, must be at least twice the
longest.

A fragment's left end is read on the + strand and its right end on the - strand, and either may be
mate 1. Mates may overlap, and each has its own errors. Pairing doesn't change the reference, the
samples' FASTA, the VCF or the BED.

| File | With pairs |
|-|-|
| `reads/NAME_R1.fastq`, `reads/NAME_R2.fastq` | These replace `reads/NAME.fastq`. Their Nth reads are mates, both named `NAME.N`, and the pairs are in a random order. |
| `answers/NAME.tsv` | A line for each read, in the same order with mate 1 first. A last column, `mate`, is 1 or 2. |
| `answers/NAME.sam` | In that order too. Every record describes the other mate's primary record, and an unmapped read is put there. TLEN spans what the two primary records align, and is 0 on a supplementary record or if a mate is unmapped. |

A pair is proper (flag 2) if its primary records are mapped on opposite strands, the forward one's
POS is at most the reverse one's, and TLEN's size is within three `sd` of the mean. So the patient's
pairs across the deletion aren't.

## Random substitutions
Give a sample `random_substitutions`, a whole number from 0 to 2,147,483,647, and it gets that many
as well as its `changes`, each at a different position. This is examples/scattered.json.

```json
{
  "seed": 7,
  "reference": {"length": 2000},
  "samples": [
    {"name": "control"},
    {"name": "patient", "random_substitutions": 50, "changes": [
      {"type": "deletion", "at": 801, "length": 20}
    ]}
  ]
}
```

    stet build
    tmp/main examples/scattered.json tmp/scattered

The patient's VCF lists 50 substitutions and the deletion. Each is an ordinary substitution with no
`base`, and all of the sample's files are what they'd be if you had listed it in `changes` yourself.

Every position where you could have listed one is equally likely. That includes repeats and the
reference's first and last bases, and the positions may be neighbors. It leaves out the bases that
the sample's own changes take up. The deletion also takes up the base before it, so this patient has
room for 1,979, and not 1,980. If you ask for more, the description is refused with the sample's
name and its room.

The positions depend on the seed and the sample's name, so each sample gets its own. They stay where
they are if you edit `reads`, or edit, add or move another sample. They may all move if you change
their number, the reference or the sample's own changes.

An insertion or deletion that slides far keeps them out of part of a repeat, so it gets
[a warning](#the-warning-about-a-repeat).

## When a run fails
OUT appears whole or not at all. A run that fails says why, and exits with one of these codes.

| Exit code | Meaning |
|-|-|
| 1 | The description is refused. |
| 2 | The command line is wrong, or the description's file can't be read. |
| 3 | OUT can't be written. |

A description is refused if it's malformed, if its repeats overlap or run past the reference's end,
or if it's over [the limit](#the-limit). It's also refused if one of these is true of a sample.
- Two of its changes take up the same base.
- One of its changes runs past the end, changes nothing or deletes the whole reference.
- It asks for more random substitutions than there are bases that its changes don't take up.
- It's shorter than a read or, with `fragments`, than twice the longest possible fragment.

OUT is refused if it has anything in it. The dataset takes an empty folder's place, so OUT also
can't be the folder that you're working in, a link, or [one whose permissions would
change](#an-empty-folder).

### The limit
Each sample's length, after its changes, times `depth` may be at most 1,000,000,000. A description
that's over this limit is refused at once, with the name of the first such sample, and nothing is
written.

The limit catches slips, and doesn't promise that the memory will suffice. A sample's reads are kept
in memory, and five million bases at a depth of 30 take about 5 seconds and 350 MB. At the limit,
reads of 100 take about 2.6 GB of memory and 6 GB of disk, and shorter reads, more errors or a huge
sample take more. Pairs take about the same, or up to twice as much if the mates overlap. Random
substitutions don't count toward the limit, and each million of them takes about 300 MB. A
description that's within the limit, but needs more memory than you have, runs until that's used up.

## What's proved and what's tested
Stet's compiler proves some rules for every description. The others are only tested, on examples.
The proofs start once the JSON has been read, and mostly stop before the answers are turned into
text. They don't rule out a panic, or running out of memory.

**These rules are proved.**
- **Each sample is the one that you described.** It has each of your changes once, exactly as many
  random substitutions as you asked for, and no other change.
- **Applying the listed changes to the reference gives the sample.** They don't overlap, and each
  insertion or deletion is at its leftmost equivalent position, with the base that VCF puts beside
  it.
- **Every read matches its origin apart from its listed errors,** and every listed error is real.
- **Mates are the two ends of one fragment,** whose length is within three `sd` of the mean. The
  left end is on the + strand and the right end on the - strand.
- **No part of a sample goes unread.** Every two neighboring bases are together in at least `depth`
  reads, or in a read of that many pairs. Single reads' mean depth is less than three times `depth`.
- **An alignment puts each base of a read where it came from,** once, unless the base was inserted.
  An aligned base differs from the reference only at a listed substitution or a listed error.
- **The reference has each repeat where you put it,** and no two overlap. A random unit is checked,
  and drawn again until it isn't a shorter one repeated.
- **A sample over the limit is refused before anything is made.** Once past that check, a sample is
  refused for the [four reasons above](#when-a-run-fails) and no others.
- **The right number of warnings is found for a sample,** and none is printed until the dataset is
  saved.
- **The code that writes the files is given that same reference, sample, changes and reads.** It
  can't use the clock or the system's random numbers. The program changes the disk only by asking
  the standard library for one whole new folder, which may replace nothing but an empty one.

**These are checked on every run.** The description's numbers are in range, its names are valid, no
fragment can be shorter than a read, and each change has the shape of its kind.

**These are only tested.**
- **The text is right.** This covers reading the JSON, writing every file under its name, and the
  text of the FASTQ, VCF, TSV, SAM and BED files. So it includes SAM's CIGARs, flags and tags, all
  that a record says about its pair, and which mate goes in which file.
- **A read's alignment is split only at an inversion's ends.**
- **Chance behaves as described.** This covers `gc_content`, the error rate, the reads' places,
  strands and order, the fragments' bell curve, and that random substitutions are drawn evenly. It
  also covers the usual mean depth, and any upper bound on that of pairs.
- **A description keeps giving the same files.** One sample doesn't affect another, pairing changes
  only the reads, and random substitutions give the files that listing them would.
- **A run ends as this page says.** Drawing units and placing fragments don't go on forever, repeats
  are refused only for the reasons above, and a refusal stops the whole run. The messages, the
  warnings' words and the exit codes are right, and each warning is printed.
- **Your folders are safe.** A crash leaves a whole dataset or none, a refused OUT is left alone, an
  empty one keeps its permissions, and a stopped run's hidden folder goes or stays as described
  below.

One test checks the program's files for thousands of generated descriptions against a separate,
plain model. The files haven't been tried with samtools or bcftools.

## Less common matters
### Depth
**With single reads,** the mean depth is always less than three times `depth`. It's about 15% more
than `depth` in a long sample with reads of 100, and only comes near the bound in one that's little
longer than a read.

**With pairs,** every two neighboring bases are together in a read of at least `depth` pairs. A
fragment's unread middle counts for nothing, and overlapping mates count once. With reads of 50 or
more, a depth of 10 or more and a sample at least twenty times `mean`, the mean depth is at most 1.5
times `depth`. It's about 1.25 times for examples/paired.json.

**Near a paired sample's ends,** the depth never falls below `depth`, but it's uneven. Only a read
that reaches a sample's end has the last two bases, so at least `depth` fragments start at its first
base, and as many stop at its last. The depth peaks at two to three times `depth`, about a read's
length in and again about a fragment's length in. The first bases are read only on the + strand and
the last only on the - strand, unless a fragment is no longer than a read. Some of the fragments
near an end are duplicates, and with an `sd` of 0 all those that reach it are, so a pipeline that
discards them may see less than `depth` there. Further in, the fragments are scattered, and
duplicates are rare unless the depth is so high that the places run out.

### The warning about a repeat
**Describe an insertion or deletion in a repeat at the repeat's left end,** so that it doesn't
slide, and the rest of the repeat stays open to random substitutions. With 200 copies of CAG at 101,
an insertion of `CAGCAG` after 100 is the same change as one after 700, but that one takes up the
whole repeat. If a sample asks for any random substitutions, each of its changes that slides left by
10 bases or more gets a line on standard error, once the dataset is written. The exit code is still
0.

    seqfixture: warning: sample patient: the insertion after 700 slides left in a repeat, and so takes up the bases at 100-700; no random substitution can fall there

The change's line in the VCF file shows the left end. Put a deletion `at` POS + 1, or an insertion
`after` POS with the bases that ALT adds, which may begin at another letter of the unit. If it
slides to the reference's very start, where VCF lists the base after it, use `at` 1 or `after` 0.

### An empty folder
An empty OUT ends with just the mode, owner, group and access list that it had. One that you've just
made by plain `mkdir` or `mktemp -d` is accepted, also inside a setgid folder. Those below are
refused with exit code 3, and left as they were. Name a new folder inside one instead, such as
`out/demo`.

| An empty OUT is refused if | For example |
|-|-|
| Its mode has a bit that your umask takes away, or denies you something. | 775 with a umask of 022, or 555 |
| Its setgid, setuid or sticky bit isn't what a new folder beside it would get. | 2750, unless it's in a setgid folder |
| Its group isn't the one that a new folder beside it would get. | After `chgrp` |
| Its access list or default list isn't what a new folder beside it would get. | After `setfacl`, on it or with `-d` on the folder around it |
| Someone else owns it. | After `chown` |
| Its permissions can't be checked. | Its name is over 238 bytes |

The permissions are checked before the first file is written and again after the last. Don't change
them in a run's final moments, while the files are being flushed to the disk, since that isn't seen.
Only Linux's access lists are seen.

### A stopped run
The dataset is built beside OUT in a hidden folder, which for `out` is `.partial-tree-of-out`. A run
that's stopped, as by Ctrl-C, leaves it there, and it can be as large as the dataset.

**The next run that writes the same OUT removes it,** if it's still yours alone and wasn't copied.

**It stays, with no message,** if it has been opened to others, as by `chmod -R g+rX .`, or is a
copy, as by `cp -a`, since someone may be using it. It also stays if you put a file of your own
directly in it, or never write that OUT again. Later runs work around it, unless it's someone
else's, or would pass on a different group, setgid bit or access list than the folder around it.
Then they may exit with 3 until it's gone.

**To remove it yourself,** check that no run is still writing that OUT and that nobody needs what's
in it. Then, in the folder that holds OUT:

    rm -rf .partial-tree-of-out

`ls -d .partial-tree-*` lists them all. If OUT's name is over 238 bytes, digits take its place.

## Working on the program
NOTES.md has the rules that a change must keep. These two commands check a change.

    stet prove --thorough
    stet test --thorough --scripts

Start reading at src/main.stet, which is the command, and src/dataset.stet, which calls each step
and lays out the files. A module's own tests are beside it, and those in src/end_to_end/ run the
whole command on a simulated machine.

The scripts in test/ run the built program, and each says at its top what it checks. permissions.py
is skipped unless it's run as root, and limit.sh unless there's 6 GB of free disk.

Spec functions, and the model in test/audit.py, may look like copies of the code that they check.
Keep them apart from it, or one slip would change both.
