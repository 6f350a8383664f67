# Notes

## Rules that must always hold
1. Applying the listed changes to the reference gives each sample exactly, and that is the sample
   that I described.
2. Every read matches its origin apart from its listed errors, and every listed error is real.
3. An insertion or deletion within a repeat is reported at its leftmost equivalent position.
4. Overlapping changes are refused.
5. A description keeps giving the same files, byte for byte, on every run and in every later version
   of the program.
6. No part of a sample goes unread, so no change is hidden by a gap between reads. Every two
   neighboring bases are together in at least `depth` reads or, with `fragments`, in a read of at
   least `depth` different pairs. A fragment's unread middle counts for nothing, and overlapping
   mates count once.
7. I get a whole dataset or none, and none of my files is overwritten.
8. A read's true alignment puts each of its bases, once, on the base of the reference that it came
   from, and leaves out only the inserted ones. Its gaps are where the VCF file has them.
9. A repeat's random unit is never a shorter unit repeated.
10. A description is refused, and leaves nothing behind, if any sample's length after its changes,
    times the depth, is more than 1,000,000,000.
11. Mates are the two ends of one fragment, whose length is within three `sd` of the mean. The left
    end is read on the + strand and the right end on the - strand.
12. A sample gets exactly as many random substitutions as I asked for, each at a different position,
    and still has each change that I described. Its files are those that I'd get by listing them.
13. No run changes who may read or write a folder that I'd already made. An empty OUT ends with just
    the mode, owner, group and access list that it had, or is refused and left as it was. This
    doesn't cover a change that's made to them in a run's last moments.

## Other rules
These are the ones that neither SPEC.md nor README.md gives.

### The description
- An unknown field is refused, so that a misspelling doesn't go unnoticed.
- A name is 1 to 200 letters, digits, dots, dashes or underscores, and begins with a letter or digit.
  Samples' names must differ by more than case.
- Lengths, counts and positions go up to 2,147,483,647, which is the most that SAM holds.
- Reads of one base are refused, since they can't overlap.
- Fragments that could be shorter than a read are refused even if there are no samples.
- Toward the limit of rule 10, a sample's deletions count for the whole reference at most.

### Which refusal I see first
- The limit is checked before the repeats, the changes and OUT.
- Otherwise a sample is refused when its turn comes. Its changes are checked first, then its room for
  random substitutions, and then whether it's long enough for its reads or fragments.

### The reference and the changes
- There is one chromosome, and a sample has one copy of it.
- A random unit is drawn again only if it's a shorter unit repeated, and that changes no other base
  of the reference.
- Changes may touch if they don't take up the same base. How far one slides depends on the bases
  around it, so for changes that are close together, the seed can decide whether they overlap.
- A substitution is one base. Neighboring ones are listed separately.
- A substitution by the same base counts as changing nothing, and so does an inversion of a section
  that's its own reverse complement.
- An inversion is listed over its whole described section, even if its outer bases come out the same.
- A change's random bases depend on the seed and its position, so samples can share a change. Two
  that draw the same position for a random substitution get the same base there.
- Editing, adding or moving a sample leaves the reference and the other samples as they were.

### The reads
- A read's errors are only wrong letters. No read gains or loses a base.
- A new error rate leaves the reads where they were.
- Every base has the same quality, which is the error rate's Phred score, up to 40.
- With single reads, each end of a sample has `depth` reads that reach it exactly, which may look
  like duplicates. About a read's length in from each end, the depth peaks at about twice that.
- Two pairs are different if they have different names, even if their fragments lie at the same place.
- The bell curve is cut off at three `sd`, so the lengths' own deviation is about 1% less than `sd`.

### The SAM file
- It says where a read came from, even if it fits as well elsewhere in a repeat. It's in the same
  order as the reads.
- A read that crosses an inversion's end is split, and its longest part is the primary one. Inserted
  bases at a read's end are soft-clipped, and a read that's all inserted is unmapped, even if it's
  from a repeat's added copies.
- If a read's mate is unmapped, PNEXT on all its records is its own primary record's POS, since
  that's where the mate is put. An unmapped mate has a MAPQ of 0, no CIGAR, and its bases as read.

### Warnings and OUT
- Warnings are in the order of the samples, and from left to right in each.
- The folder that holds OUT has to exist. An OUT that someone makes during a run is refused.
- An empty OUT doesn't keep its other extended attributes, such as a `user.` comment.
