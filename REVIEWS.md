# Reviews

## 2027-01-07, at aa49360
One minor bug. I found no wrong answer in any dataset.

### Bug: an empty OUT doesn't keep its permissions

    umask 022
    mkdir -m 775 out
    tmp/main examples/demo.json out
    stat -c %a out

**Right answer:** 775, since NOTES.md says "An empty OUT keeps its permissions".

**What it did:** it exited with 0 and no message, and `out` was 755. So colleagues who could write
in a folder that was made for them no longer can. Likewise 2770 became 750, 1777 became 755, and a
read-only 555 became 755. With a umask of 077, 755 became 700, which shuts every other reader out.
With 022, the modes 700, 750 and 755 were kept. The files' contents aren't affected.

### For the owner to decide
README.md or NOTES.md names each of these, so they aren't counted as bugs.

1. **An insertion or deletion can keep random substitutions out of a whole repeat.** The ticket says
   that repeats are included. Take seed 1, 1,000 bases with `{"at": [101], "unit": "CAG", "copies":
   200}`, and a sample `p` with 100 random substitutions and an insertion of `CAGCAG`. With `"after":
   100`, 63 of them fall in the repeat. With `"after": 700`, which is the same change, none does, and
   nothing says so. A caller's score would then leave out the hardest part of the genome. Asking for
   500 is refused with "room for 399", where the ticket gives 1,000. This is NOTES.md's open question.
2. **The same two ways of describing that insertion decide a refusal.** With `"after": 700`, a listed
   substitution at 150 is refused as overlapping it, from 550 bases away.
3. **The SAM file can mark a good aligner wrong.** With seed 1, no errors, 1,000 bases, 50 copies of
   CAG at 101 and 60 more inserted after 250, 8 of `p`'s 143 reads are unmapped, though each matches
   the reference exactly. And reads inside either of two identical 300-base repeats have a MAPQ of 60.
4. **A tiny inversion isn't listed as a pipeline would find it.** An inverted ACT at 501 is `ACT` to
   `AGT` in the VCF, and a read across it is three SAM records, such as `6S94M`, `3M97S` and
   `94S3M3S`. It differs from the reference by one base, so comparing records would count a miss.
5. **The limit doesn't bound memory.** Ten million random substitutions in ten million bases at a
   depth of 1 are at 1% of the limit, and took 2.9 GB. A reference of 2,147,483,647 bases with no
   samples isn't limited at all, and took 4.1 GB.

### What I tried
- **Answers.** test/audit.py's model on 4,800 new seeds. The demo with 200 random substitutions gave
  the same files as listing them, and kept them when `reads` and the other samples changed.
- **Chance.** Positions over 6,000 samples were even and unrelated, and so were 120,000 new bases.
  In 72 paired settings at the edge of ordinary use, the mean depth was at most 1.32 times `depth`.
- **Descriptions.** About 70 odd ones: the edges of ranges and of the room, repeated fields, nulls,
  fractions, a byte-order mark, UTF-16, cut or doubled files, odd names, and reading from a pipe.
- **Folders.** Two runs at once, a killed run and the next, OUT filled or made during a run, failing
  writes, links, one dataset inside another, and a file or link of mine at the partial folder's name.
- **Size.** The limit with pairs (23 s), the longest reference with nearly all of it deleted (24 s),
  5,000 samples, 300,000 listed changes, 200,000 repeats, a depth of 100,000, and reads of 100,000.
- **Not tried:** samtools and bcftools, which weren't at hand.
