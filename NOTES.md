# Notes

## Open questions about the spec
**Must an empty OUT be accepted if its name is over 238 bytes?** One that's just been made by `mkdir`
should be. But the hidden folder where the dataset is built then has a name that the program can't
work out, so it can't check rule 16, and refuses. A new OUT may have such a name.

**Does rule 16 cover a `chmod` of OUT in a run's last moments?** The library flushes the files and
replaces OUT after the program's last check, so a change made then is lost. Closing that gap would
mean filling OUT in place, against rule 7, or refusing every empty folder.

## Rules that must always hold
1. Applying the listed changes to the reference gives each sample exactly, and that is the sample
   that I described.
2. Every read matches its origin apart from its listed errors, and every listed error is real.
3. An insertion or deletion within a repeat is reported at its leftmost equivalent position.
4. Overlapping changes are refused.
5. The same description always gives the same files.
6. No part of a sample goes unread, so no change is hidden by a gap between reads.
7. I get a whole dataset or none, and none of my files is overwritten.
8. A read's true alignment puts each of its bases, once, on the base of the reference that it came
   from, and leaves out only the inserted ones. Its gaps are where the VCF file has them.
9. A repeat's random unit is never a shorter unit repeated.
10. A description is refused, and leaves nothing behind, if any sample's length after its changes,
    times the depth, is more than 1,000,000,000.
11. A description that's within that limit, and whose random units obeyed rule 9 at the first draw,
    gives the same files as it always has, byte for byte. So one without `fragments` gives the same
    files as it did before there were pairs.
12. Mates are the two ends of one fragment, whose length is within three `sd` of the mean. The left
    end is read on the + strand and the right end on the - strand, and each obeys rule 2.
13. With `fragments`, every two neighboring bases are together in a read of at least `depth`
    different pairs. A fragment's unread middle counts for nothing, and overlapping mates count once.
14. A sample gets exactly as many random substitutions as I asked for, each at a different position,
    and still has each change that I described. Its files are those that I'd get by listing them.
15. A description that asks for no random substitutions gives the same files as it did before there
    were any, byte for byte.
16. No run changes who may read or write a folder that I'd already made. An empty OUT ends with just
    the mode, owner, group and access list that it had, or is refused and left as it was.

## Other rules
- A reversed section is also complemented, so `AAC` becomes `GTT`.
- An insertion or deletion that slides onto another change counts as overlapping it, and is refused.
  So is one whose neighboring base in the VCF file another change takes up. For changes that are
  close together, the seed can decide. Other changes may touch.
- Changes that add up to something simpler are listed as described, and aren't refused or merged.
- A change that changes nothing is refused: a substitution by the same base, or an inversion of a
  section that's its own reverse complement.
- A sample that's shorter than a read is refused, and so are reads of one base, which can't overlap.
- A sample that's too short for its fragments is refused when its turn comes, after its changes have
  been checked. Fragments that could be shorter than a read are refused even if there are no samples.
- The limit of rule 10 is checked before the repeats, the changes and OUT, so it's the refusal that
  I see first. A sample's deletions count for the whole reference at most.
- Repeats that overlap are refused, as are repeats and changes that run past the reference's end.
- An unknown field in the description is refused, so that a misspelling doesn't go unnoticed.
- A name is 1 to 200 letters, digits, dots, dashes or underscores, and begins with a letter or digit.
  Samples' names must differ by more than case.
- Lengths, counts and positions go up to 2,147,483,647, which is the most that SAM holds.
- A substitution is one base. Neighboring ones are allowed, and are listed separately.
- An inversion is listed over its whole described section, even if its outer bases come out the same.
- At the very start of the reference, VCF lists an insertion or deletion with the base after it.
- A random unit is drawn again only if it's a shorter unit repeated, and that changes no other base
  of the reference.
- A change's random bases depend on the seed and its position, so samples can share a change.
- Random substitutions are drawn evenly from the bases that none of the sample's own changes takes
  up. A sample with too few of those is refused when its turn comes, after its changes have been
  checked and before its length is compared with a read's or a fragment's.
- Their positions may all move if I change their number, the reference, or the sample's name or
  changes. Two samples may draw the same position by chance, and then get the same base there.
- If a sample asks for random substitutions, I'm warned of each of its insertions and deletions that
  slides left by 10 bases or more. The warnings come once the dataset is written, so a run that fails
  has none. They're in the order of the samples, and from left to right in each.
- Editing, adding or moving a sample leaves the reference and the other samples as they were. A new
  error rate leaves the reads where they were.
- Each end of a sample has `depth` reads that reach it exactly, which may look like duplicates. About
  a read's length in from each end, the depth peaks at about twice that. README.md says how pairs
  differ.
- Two pairs are different if they have different names, even if their fragments lie at the same place.
- The bell curve is cut off at three `sd`, so the lengths' own deviation is about 1% less than `sd`.
- A read's errors are only wrong letters. No read gains or loses a base.
- There is one chromosome, and a sample has one copy of it.
- Every base has the same quality, which is the error rate's Phred score, up to 40.
- The SAM file says where a read came from, even if it fits as well elsewhere in a repeat. It's in
  the same order as the reads.
- In it, a read that crosses an inversion's end is split, and its longest part is the primary one.
  Inserted bases at a read's end are soft-clipped, and a read that's all inserted is unmapped, even
  if it's from a repeat's added copies.
- If a read's mate is unmapped, PNEXT on all its records is its own primary record's POS, since
  that's where the mate is put. An unmapped mate has a MAPQ of 0, no CIGAR, and its bases as read.
- The working folder is refused as OUT, since the files could only appear there one at a time.
- The folder that holds OUT has to exist. An OUT that someone makes during a run is refused.
- An empty OUT doesn't keep its other extended attributes, such as a `user.` comment.
- A run that's killed may leave `.partial-tree-of-OUT` beside OUT. The next run into that OUT removes
  it only if it's still private, isn't a copy and has no file of mine directly in it. Otherwise it
  stays until I remove it, as README.md explains.
