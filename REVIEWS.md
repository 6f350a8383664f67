# Reviews

## 2027-01-08, at 51c4681
Three minor bugs, and more of yesterday's. I found no wrong answer in any dataset.

### Bug 1: a stopped run's leftover can stay for good
big.json is `{"seed": 1, "reference": {"length": 10000000}, "reads": {"depth": 30}, "samples":
[{"name": "s"}, {"name": "t"}]}`. In a scratch folder, with tmp/main as `seqfixture`:

    timeout -s INT 4 seqfixture big.json out    # Ctrl-C
    chmod -R g+rX .                             # share the folder with colleagues
    seqfixture demo.json out
    du -sh .partial-tree-of-out

**Right answer:** it's gone, since NOTES.md says that "the next run removes" it.

**What it did:** it wrote `out` and exited with 0 and no message, but left the hidden folder, with
over 800 MB in it. A further run left it too. The same happens in a copy of the scratch folder made by
`cp -a`. Without the `chmod` or the copy, it's removed.

### Bug 2: an empty OUT that someone else owns is refused, as already existing

    mkdir -m 777 out
    chown 1234 out
    tmp/main examples/demo.json out

**Right answer:** the dataset, since README.md asks only that the folder be "new or empty", and not a
link or the working one. If the owner matters, README.md and the message should say so.

**What it did:** it exited with 3 and "can't create out: it already exists", though the folder is empty
and anyone may write in it. Nothing is lost. I could only try this as root.

### Bug 3: a short sample's mean depth can be above what README.md allows
The description is `{"seed": 30, "reference": {"length": 110}, "samples": [{"name": "s"}]}`.

**Right answer:** a mean depth of at most 20, since README.md says "up to 100% more" than `depth`.

**What it did:** it wrote 24 reads of 100, which is a mean of 21.8. That happened for 13 of 200 seeds,
and at a `depth` of 1 the mean reached 2.7. The reads and their answers are right, and rule 11 keeps
them as they are, so it may be the sentence that has to change.

### More of yesterday's bug: an empty OUT also loses its access list
Yesterday's bug isn't fixed yet, and it can open a folder as well as close it. I gave an empty `out`
the access list `user::rwx, user:1234:rwx, group::---, mask::rwx, other::---`, with a umask of 022.
After the run it was 750 with no list. So user 1234 is shut out, and the group that was shut out can
read it. NOTES.md says that it "keeps its permissions".

### For the owner to decide
README.md or NOTES.md names each of these, so they aren't counted as bugs.

1. **An inversion can't have a deletion or an insertion at its right end.** With 2,000 bases and an
   inversion at 501-601, a deletion at 602-621 or an insertion after 601 is refused as an overlap, for
   all of 50 seeds. A deletion at 481-500 was accepted for all 50. Real inversions often lose bases at
   both ends, and these changes only touch.
2. **Random substitutions fall near the ends, where a pipeline may filter them out.** With seed 7, 2,000
   bases, fragments of 300 with an `sd` of 30 and a sample `s`, 354 bases are read on one strand only,
   and 9 of 50 random substitutions are among them. With single reads at a depth of 30, discarding
   duplicates leaves a depth of 5 or less over the first 36 bases. No answer file marks these places,
   so a caller that filters by strand or depth could be scored as missing them.

### What I tried
- **Answers.** test/audit.py's model on 1,171 new datasets with reads of 20 to 250, single and paired,
  and changes of up to 400 bases, many touching or about a read long. At the longest reference, I
  checked the FASTA's size, and spot-checked changes at its last bases and reads across a huge deletion.
- **Old datasets (rules 11 and 15).** I built 296f44e, 7008018 and 93e0609, from before random
  substitutions, pairs and the limit. All 800 comparisons with today's files were the same.
- **Chance.** `gc_content`, the error rate, errors' places and letters, strands, order, which mate is
  first, fragments' lengths and duplicates were as described. With pairs, the mean depth was at most
  1.33 times `depth` in 1,200 runs at the edge of README.md's promise.
- **Text.** About 50 odd changes, rates and seeds, a unit of 50 million letters, 20 sets of sample names
  such as `con` or `a` with `a_R1`, and 30 names for OUT, such as 255 bytes or invalid UTF-8.
- **The system.** Three signals at three stages, a run suspended for two minutes, a pipe that waited
  100 seconds, closed streams, a deleted working folder and a setgid parent. By strace, I made each sync
  fail in turn, and took away locks and no-replace renames. Each dataset was whole or absent.
- **Size.** README.md's time and memory for five million bases, also with four samples and overlapping
  mates. Pairs at a depth of 100,000, reads of 20,000 across 100 inversions, and 10,000 deletions in
  one repeat each took 5 seconds or less.
- **Not tried:** samtools and bcftools, which aren't installed, or running as anyone but root.

## 2027-01-07, at aa49360
One minor bug. I found no wrong answer in any dataset.

### Bug: an empty OUT doesn't keep its permissions

    umask 022
    mkdir -m 775 out
    tmp/main examples/demo.json out
    stat -c %a out

**Right answer:** 775, since NOTES.md says "An empty OUT keeps its permissions".

**What it did:** it exited with 0 and no message, and `out` was 755. So colleagues who could write
in a folder that was made for them no longer can. Likewise 2770 became 750, 1777 became 755, and a
read-only 555 became 755. With a umask of 077, 755 became 700, which shuts every other reader out.
With 022, the modes 700, 750 and 755 were kept. The files' contents aren't affected.

### For the owner to decide
README.md or NOTES.md names each of these, so they aren't counted as bugs.

1. **An insertion or deletion can keep random substitutions out of a whole repeat.** The ticket says
   that repeats are included. Take seed 1, 1,000 bases with `{"at": [101], "unit": "CAG", "copies":
   200}`, and a sample `p` with 100 random substitutions and an insertion of `CAGCAG`. With `"after":
   100`, 63 of them fall in the repeat. With `"after": 700`, which is the same change, none does, and
   nothing says so. A caller's score would then leave out the hardest part of the genome. Asking for
   500 is refused with "room for 399", where the ticket gives 1,000. This is NOTES.md's open question.
2. **The same two ways of describing that insertion decide a refusal.** With `"after": 700`, a listed
   substitution at 150 is refused as overlapping it, from 550 bases away.
3. **The SAM file can mark a good aligner wrong.** With seed 1, no errors, 1,000 bases, 50 copies of
   CAG at 101 and 60 more inserted after 250, 8 of `p`'s 143 reads are unmapped, though each matches
   the reference exactly. And reads inside either of two identical 300-base repeats have a MAPQ of 60.
4. **A tiny inversion isn't listed as a pipeline would find it.** An inverted ACT at 501 is `ACT` to
   `AGT` in the VCF, and a read across it is three SAM records, such as `6S94M`, `3M97S` and
   `94S3M3S`. It differs from the reference by one base, so comparing records would count a miss.
5. **The limit doesn't bound memory.** Ten million random substitutions in ten million bases at a
   depth of 1 are at 1% of the limit, and took 2.9 GB. A reference of 2,147,483,647 bases with no
   samples isn't limited at all, and took 4.1 GB.

### What I tried
- **Answers.** test/audit.py's model on 4,800 new seeds. The demo with 200 random substitutions gave
  the same files as listing them, and kept them when `reads` and the other samples changed.
- **Chance.** Positions over 6,000 samples were even and unrelated, and so were 120,000 new bases.
  In 72 paired settings at the edge of ordinary use, the mean depth was at most 1.32 times `depth`.
- **Descriptions.** About 70 odd ones: the edges of ranges and of the room, repeated fields, nulls,
  fractions, a byte-order mark, UTF-16, cut or doubled files, odd names, and reading from a pipe.
- **Folders.** Two runs at once, a killed run and the next, OUT filled or made during a run, failing
  writes, links, one dataset inside another, and a file or link of mine at the partial folder's name.
- **Size.** The limit with pairs (23 s), the longest reference with nearly all of it deleted (24 s),
  5,000 samples, 300,000 listed changes, 200,000 repeats, a depth of 100,000, and reads of 100,000.
- **Not tried:** samtools and bcftools, which weren't at hand.
