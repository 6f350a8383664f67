import ./helpers { bases, change }

// Returns the sample, and then each record as VCF would give it.
fn answers(letters: Str, changes: [Change]) -> Text {
  planted = plant(bases(letters), changes)
  var text = dna.text(planted.bases)
  for variant in planted.variants {
    record = variant.record
    text.add(" {record.start + 1}:{letters[record.start..record.end]}>{dna.text(record.bases)}")
  }

  text
}

test "changes are listed from left to right" {
  changes = [
    change(:inversion, 9, 12, "GTT"),
    change(:deletion, 6, 8),
    change(:substitution, 0, 1, "C"),
  ]
  expect answers("GTCACACAGAAC", changes) == "CTCACAGGTT 1:G>C 2:TCA>T 10:AAC>GTT"
  expect answers("ACGT", []) == "ACGT"
}

test "at the very start, a record has the base after the change" {
  expect answers("AAAG", [change(:deletion, 2, 3)]) == "AAG 1:AA>A"
  expect answers("CACAG", [change(:insertion, 4, 4, "CA")]) == "CACACAG 1:C>CAC"
}

test "an inversion doesn't slide, even if its ends come out the same" {
  expect answers("GACCTG", [change(:inversion, 1, 5, "AGGT")]) == "GAGGTG 2:ACCT>AGGT"
}

test "changes may touch if their records don't share a base" {
  expect answers("ACGT", [change(:substitution, 1, 2, "A"), change(:substitution, 2, 3, "A")])
    == "AAAT 2:C>A 3:G>A"
  expect answers("ACGT", [change(:deletion, 1, 2), change(:substitution, 2, 3, "T")])
    == "ATT 1:AC>A 3:G>T"
}

test "overlapping changes are refused" {
  (a, b) = each(
    (change(:substitution, 1, 2, "A"), change(:substitution, 1, 2, "A")),
    (change(:inversion, 0, 3, "TGC"), change(:substitution, 1, 2, "A")),
    (change(:inversion, 0, 3, "TGC"), change(:insertion, 2, 2, "T")),
    (change(:insertion, 1, 1, "T"), change(:insertion, 1, 1, "A")),
    // The deletion's record has the base before it.
    (change(:substitution, 0, 1, "A"), change(:deletion, 1, 2)),
    // The deletion would have to slide over the substitution.
    (change(:substitution, 4, 5, "G"), change(:deletion, 6, 7)),
    // These two would cancel out, and leave answers that nothing could find.
    (change(:insertion, 2, 2, "A"), change(:deletion, 6, 7)),
  )
  expect answers("GCAAAAAT", [a, b]) fails Overlap { .. }
  expect answers("GCAAAAAT", [b, a]) fails Overlap { .. }
}

test "at the very end, a record has the base before the change" {
  expect answers("ACGT", [change(:deletion, 1, 4)]) == "A 1:ACGT>A"
  expect answers("ACGT", [change(:insertion, 4, 4, "GG")]) == "ACGTGG 4:T>TGG"
}

test "a base is free just if a substitution there would be allowed" {
  (changes, expected): (List<Change>, Str) = each(
    ([], "........"),
    ([change(:substitution, 0, 1, "A"), change(:inversion, 5, 8, "ATT")], "x....xxx"),
    // An insertion or a deletion also takes up the base that's listed beside it.
    ([change(:insertion, 8, 8, "G")], ".......x"),
    ([change(:insertion, 0, 0, "T")], "x......."),
    ([change(:deletion, 0, 1)], "xx......"),
    // These slide left, so only the rest of the repeat is free.
    ([change(:deletion, 4, 5)], ".xxxx..."),
    ([change(:insertion, 6, 6, "A")], ".xxxxx.."),
  )
  reference = bases("GCAAAAAT")
  is_free = free_bases(reference, plant(reference, changes))
  expect is_free == expected.bytes.map(mark => mark == '.')
  for at, free in is_free {
    more = changes + [change(:substitution, at, at + 1, dna.text([reference[at].complement()]))]
    if free {
      expect plant(reference, more) succeeds
    } else {
      expect plant(reference, more) fails Overlap { .. }
    }
  }
}
