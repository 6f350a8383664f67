# Notes

## Open questions about the spec
- **Is a "reversed section" also complemented?** Here it is. DNA that turns round is read from its
  other strand, so `AAC` becomes `GTT`, which is what a pipeline calls an inversion.
- **What if the leftmost position of an insertion or deletion lies at or beyond another change?**
  Then it can't both be reported there and give the sample, and two such changes may even cancel
  out. They count as overlapping, and are refused. So a repeat can't have a substitution with a
  deletion to its right, and for changes that are close together the seed can decide: a substitution
  at 100 with a deletion at 102 is refused for one seed in four.
- **Do changes that only touch overlap?** Only if their answers would share a base. VCF lists an
  insertion or deletion along with the base before it, so no other change may alter that base.
- **What if changes add up to something simpler?** They're listed as described, though a pipeline
  would report the simpler one. In `GCAGTC`, deleting the A and turning the next G into A just
  deletes that G, and inverting `ACT` just turns its C into G. They could be refused or merged.
- **Where does a read from inside a repeat's added copies belong?** It's all inserted, so the SAM
  file has it unmapped, though an aligner would find an exact match in the repeat.
- **May a random unit be a repeat itself?** It may, so a `unit_length` of 2 gives a run of one letter
  for one seed in four.
- **Should the working folder be allowed as OUT?** It's refused, since the files could only appear
  there one at a time, against rule 7.
- **Which errors do reads have?** Only wrong letters, as short-read sequencers mostly make. No read
  gains or loses a base.
- **How many chromosomes, and are reads paired?** The spec speaks of one string, so there is one
  chromosome, a sample has one copy of it, and reads are single.

## Rules that must always hold
1. Applying the listed changes to the reference gives each sample exactly, and that is the sample
   that I described.
2. Every read matches its origin apart from its listed errors, and every listed error is real.
3. An insertion or deletion within a repeat is reported at its leftmost equivalent position.
4. Overlapping changes are refused.
5. The same description always gives the same files.
6. No part of a sample goes unread, so no change is hidden by a gap between reads.
7. I get a whole dataset or none, and none of my files is overwritten.
8. A read's true alignment puts each of its bases, once, on the base of the reference that it came
   from, and leaves out only the inserted ones. Its gaps are where the VCF file has them.

## Other rules
- A change that changes nothing is refused: a substitution by the same base, or an inversion of a
  section that's its own reverse complement.
- A sample that's shorter than a read is refused, and so are reads of one base, which can't overlap.
- Repeats that overlap are refused, as are repeats and changes that run past the reference's end.
- An unknown field in the description is refused, so that a misspelling doesn't go unnoticed.
- A name is 1 to 200 letters, digits, dots, dashes or underscores, and begins with a letter or digit.
  Samples' names must differ by more than case.
- Lengths, counts and positions go up to 2,147,483,647, which is the most that SAM holds.
- A substitution is one base. Neighboring ones are allowed, and are listed separately.
- An inversion is listed over its whole described section, even if its outer bases come out the same.
- At the very start of the reference, VCF lists an insertion or deletion with the base after it.
- A change's random bases depend on the seed and its position, so samples can share a change.
- Editing, adding or moving a sample leaves the reference and the other samples as they were. A new
  error rate leaves the reads where they were.
- Each end of a sample has `depth` reads that reach it exactly, which may look like duplicates. About
  a read's length in from each end, the depth peaks at twice that.
- Every base has the same quality, which is the error rate's Phred score, up to 40.
- The SAM file says where a read came from, even if it fits as well elsewhere in a repeat. It's in
  the same order as the reads.
- In it, a read that crosses an inversion's end is split, and its longest part is the primary one.
  Inserted bases at a read's end are soft-clipped, and a read that's all inserted is unmapped.
- The folder that holds OUT has to exist. An empty OUT keeps its permissions, but gets the group
  that a new folder would.
- A run that's killed may leave `.partial-tree-of-OUT` beside OUT, which the next run removes.
