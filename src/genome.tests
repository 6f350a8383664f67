fn letters(seed: Int, reference: Reference) -> Text { dna.text(invent(seed, reference).bases) }

test "the seed chooses the bases" {
  reference = Reference { length: 50 }
  expect letters(1, reference).size == 50
  expect letters(1, reference) == letters(1, reference)
  expect letters(1, reference) != letters(2, reference)
}

test "the share of G and C follows gc_content" {
  (gc_content, low, high) = each((0.0, 0, 0), (0.3, 2800, 3200), (1.0, 10_000, 10_000))
  bases = invent(1, Reference { length: 10_000, gc_content }).bases
  expect low <= bases.count(base => base is :g | :c) <= high
}

test "a repeat is written at each of its positions, and the rest stays as it was" {
  repeats = [Repeat { at: [61, 21], unit_length: 20 }, Repeat { at: [3], unit: "ca", copies: 4 }]
  plain = letters(1, Reference { length: 80 })
  repeated = letters(1, Reference { length: 80, repeats: copy repeats })
  unit = repeated[20..40]
  expect repeated == "{plain[..2]}CACACACA{plain[10..20]}{unit}{plain[40..60]}{unit}"
}

test "repeats may touch, but not overlap or run past the end" {
  expect letters(1, Reference { length: 6, repeats: [Repeat { at: [1, 4], unit: "ACG" }] })
    == "ACGACG"
  expect invent(1, Reference {
    length: 6,
    repeats: [Repeat { at: [3, 1], unit: "ACG" }],
  }) fails Refusal { message: "the repeat at 1-3 overlaps the repeat at 3-5" }

  expect invent(1, Reference {
    length: 6,
    repeats: [Repeat { at: [5], unit: "ACG" }],
  }) fails Refusal { message: "the repeat at 5-7 runs past the reference's 6 bases" }
}
