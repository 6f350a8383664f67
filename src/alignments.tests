import ./helpers { bases, change }
import ./variants { Change }

const reference = "GTCACACAGAACCTTGCATG"

// Aligns a faultless read of the sample, and returns each strand, position, CIGAR and distance.
fn placed(changes: [Change], start: Size, end: Size, strand: Strand = :forward) -> List<Text> {
  planted = variants.plant(bases(reference), changes)
  read = Read { start, strand, bases: strand.orient(planted.bases[start..end]), errors: [] }
  Layout(reference.size, planted.variants).align(read).map(found => {
    "{found.strand.sign}{found.position()} {found.cigar()} {found.edit_distance(bases(reference))}"
  })
}

test "a substitution is a mismatch" {
  expect placed([change(:substitution, 5, 6, "T")], 2, 10) == ["+3 8M 1"]
  expect placed([change(:substitution, 5, 6, "T")], 2, 10, :backward) == ["-3 8M 1"]
}

test "a gap is at its leftmost position, and moves the reads after it" {
  expect placed([change(:deletion, 6, 8)], 0, 10) == ["+1 2M2D8M 2"]
  expect placed([change(:deletion, 6, 8)], 2, 10) == ["+5 8M 0"]
  expect placed([change(:insertion, 8, 8, "CA")], 0, 12) == ["+1 2M2I8M 2"]
}

test "inserted bases at a read's end are clipped, and a read of nothing else has no place" {
  changes = [change(:insertion, 9, 9, "TTTTTT")]
  expect placed(changes, 5, 11) == ["+6 4M2S 0"]
  expect placed(changes, 13, 19) == ["+10 2S4M 0"]
  expect placed(changes, 9, 15).is_empty()
}

test "a read is split at an inversion's ends" {
  changes = [change(:inversion, 8, 14, "AGGTTC")]
  expect placed(changes, 9, 12) == ["-11 3M 0"]
  expect placed(changes, 9, 12, :backward) == ["+11 3M 0"]
  expect placed(changes, 5, 16) == ["-9 2S6M3S 0", "+6 3M8S 0", "+15 9S2M 0"]
}
