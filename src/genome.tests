fn letters(seed: Int, reference: Reference) -> Text { dna.text(invent(seed, reference).bases) }

test "the seed chooses the bases" {
  reference = Reference { length: 50 }
  expect letters(1, reference).size == 50
  expect letters(1, reference) == letters(1, reference)
  expect letters(1, reference) != letters(2, reference)
}

test "the share of G and C follows gc_content" {
  (gc_content, low, high) = each((0.0, 0, 0), (0.3, 2800, 3200), (1.0, 10_000, 10_000))
  bases = invent(1, Reference { length: 10_000, gc_content }).bases
  expect low <= bases.count(base => base is :g | :c) <= high
}

test "a repeat is written at each of its positions, and the rest stays as it was" {
  repeats = [Repeat { at: [61, 21], unit_length: 20 }, Repeat { at: [3], unit: "ca", copies: 4 }]
  plain = letters(1, Reference { length: 80 })
  repeated = letters(1, Reference { length: 80, repeats: copy repeats })
  unit = repeated[20..40]
  expect repeated == "{plain[..2]}CACACACA{plain[10..20]}{unit}{plain[40..60]}{unit}"
}

test "repeats may touch, but not overlap or run past the end" {
  expect letters(1, Reference { length: 6, repeats: [Repeat { at: [1, 4], unit: "ACG" }] })
    == "ACGACG"
  expect invent(1, Reference {
    length: 6,
    repeats: [Repeat { at: [3, 1], unit: "ACG" }],
  }) fails Refusal { message: "the repeat at 1-3 overlaps the repeat at 3-5" }

  expect invent(1, Reference {
    length: 6,
    repeats: [Repeat { at: [5], unit: "ACG" }],
  }) fails Refusal { message: "the repeat at 5-7 runs past the reference's 6 bases" }
}

// A unit is a shorter one repeated just when two copies of it hold a third, out of step with them.
fn is_in_two_copies_again(unit: Str) -> Bool { unit.repeat(2)[1..2 * unit.size - 1].contains(unit) }

fn with_random_unit(seed: Int, gc_content: F64, unit_length: Count) -> Text {
  repeat = Repeat { at: [3], unit_length, copies: 2 }
  letters(seed, Reference { length: 30, gc_content, repeats: [repeat] })
}

test "a random unit is no shorter one repeated, and keeps to gc_content and to its place" {
  (gc_content, allowed) = each((0.0, "AT"), (0.02, "ACGT"), (0.5, "ACGT"), (1.0, "CG"))
  length = each(1..=12)
  for seed in 1..=400 {
    plain = letters(seed, Reference { length: 30, gc_content })
    repeated = with_random_unit(seed, gc_content, length)
    unit = repeated[2..2 + length]
    expect not is_in_two_copies_again(unit)
    expect unit.bytes.all(letter => allowed.bytes.has(letter))
    expect repeated == "{plain[..2]}{unit}{unit}{plain[2 + 2 * length..]}"
  }
}

// People keep descriptions in place of datasets, so a unit that's fit for use may never change.
test "a random unit is its generator's first bases, unless they're a shorter unit repeated" {
  gc_content = each(0.0, 0.5, 1.0)
  length = each(1..=12)
  for seed in 1..=400 {
    var rng = seeds.generator(seed, "repeat 3")
    first = dna.text(dna.random_bases(edit rng, length, gc_content))
    if not is_in_two_copies_again(first) {
      expect with_random_unit(seed, gc_content, length)[2..2 + length] == first
    }
  }
}
