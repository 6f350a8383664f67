# Notes

## Open questions about the spec
- **Is a "reversed section" also complemented?** Here it is. DNA that turns round is read from its
  other strand, so `AAC` becomes `GTT`, which is what a pipeline calls an inversion.
- **What if the leftmost position of an insertion or deletion lies at or beyond another change?**
  Then it can't both be reported there and give the sample, and two such changes may even cancel
  out. They count as overlapping, and are refused.
- **Do changes that only touch overlap?** Only if their answers would share a base. VCF lists an
  insertion or deletion along with the base before it, so no other change may alter that base.
- **Which errors do reads have?** Only wrong letters, as short-read sequencers mostly make. No read
  gains or loses a base.
- **How many chromosomes, and are reads paired?** The spec speaks of one string, so there is one
  chromosome, a sample has one copy of it, and reads are single.

## Rules that must always hold
1. Applying the listed changes to the reference gives each sample exactly, and that is the sample
   that I described.
2. Every read matches its origin apart from its listed errors, and every listed error is real.
3. An insertion or deletion within a repeat is reported at its leftmost equivalent position.
4. Overlapping changes are refused.
5. The same description always gives the same files.
6. No part of a sample goes unread, so no change is hidden by a gap between reads.
7. I get a whole dataset or none, and none of my files is overwritten.
