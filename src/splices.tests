import ./helpers { bases }

fn splice(start: Size, end: Size, letters: Str) -> Splice {
  Splice { start, end, bases: bases(letters) }
}

test "splices are placed by the reference's positions" {
  splices = [splice(0, 1, "T"), splice(2, 2, "GGG"), splice(4, 7, "")]
  expect apply(bases("AACCGGTT"), splices) == bases("TAGGGCCT")
  expect apply(bases("ACGT"), []) == bases("ACGT")
}

test "a deletion slides to the start of its repeat" {
  expect leftmost(bases("GTCACACAG"), splice(6, 8, "")) == splice(2, 4, "")
  expect leftmost(bases("AAAAG"), splice(3, 4, "")) == splice(0, 1, "")
  expect leftmost(bases("GTCACACAG"), splice(5, 8, "")) == splice(5, 8, "")
}

test "an insertion slides too, and its bases rotate" {
  expect leftmost(bases("TACACA"), splice(6, 6, "CA")) == splice(1, 1, "AC")
  expect leftmost(bases("GTCAG"), splice(4, 4, "GGCA")) == splice(2, 2, "CAGG")
  expect leftmost(bases("TACACA"), splice(6, 6, "G")) == splice(6, 6, "G")
}
