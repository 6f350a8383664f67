// Invents the reference: random bases, with the described repeats written over them.
import ./description { Count, Position, Reference, Refusal, Repeat }
import ./dna { Base }
import ./seeds

pub data Genome { name: Text, gc_content: F64, bases: List<Base>, stretches: List<Stretch> }

// One of the places where a repeat is written. `repeat` is its index in the description.
pub data Stretch { repeat: Size, start: Int, end: Int }

// Whether the stretch is where its repeat was described, is as long, and is inside the reference.
spec fn is_described(reference: Reference, stretch: Stretch) -> Bool {
  repeat = reference.repeats.get(stretch.repeat) else return false
  (any position in repeat.at { position == stretch.start + 1 })
    and stretch.end - stretch.start == unit_size(repeat) * repeat.copies
    and 0 <= stretch.start < stretch.end <= reference.length
}

// Whether the repeat with this index has a stretch at each of the positions.
spec fn are_listed(stretches: [Stretch], index: Int, positions: [Position]) -> Bool {
  every position in positions {
    any stretch in stretches { stretch.repeat == index and stretch.start + 1 == position }
  }
}

spec fn unit_size(repeat: Repeat) -> Int {
  if repeat.unit is some(letters) { letters.size } else { repeat.unit_length else 0 }
}

// Whether the stretches are just those described, from left to right and apart from each other.
spec fn are_laid_out(reference: Reference, stretches: [Stretch]) -> Bool {
  (every stretch in stretches { is_described(reference, stretch) })
    and (every index, repeat in reference.repeats { are_listed(stretches, index, repeat.at) })
    and every j in 0..stretches.size {
      every i in 0..j { stretches[i].end <= stretches[j].start }
    }
}

// Whether the stretch is the unit over and over.
spec fn holds_copies(bases: [Base], stretch: Stretch, unit: [Base]) -> Bool {
  unit.size > 0
    and 0 <= stretch.start <= stretch.end <= bases.size
    and every at in stretch.start..stretch.end {
      bases[at] == unit[(at - stretch.start) % unit.size]
    }
}

// Whether the unit is a shorter one written several times, as GG and CTGCTG are, and CTGCT isn't.
spec fn is_shorter_unit_repeated(unit: [Base]) -> Bool {
  any shorter in 1..unit.size {
    unit.size % shorter == 0 and every at in shorter..unit.size { unit[at] == unit[at - shorter] }
  }
}

pub fn invent(seed: Int, reference: Reference) -> Genome {
  claim if succeeds {
    result.bases.size == reference.length and are_laid_out(reference, result.stretches)
  }

  // No repeat is spoiled by another, and all the places of one have the same unit.
  claim if succeeds {
    every stretch in result.stretches {
      if unit_of(seed, reference.repeats[stretch.repeat], reference.gc_content) returns unit {
        holds_copies(result.bases, stretch, unit)
      }
    }
  }

  // Where the unit is random, the reference has the kind of repeat that was asked for.
  claim if succeeds {
    every stretch in result.stretches {
      if reference.repeats[stretch.repeat].unit_length is some(length) {
        not is_shorter_unit_repeated(result.bases[stretch.start..stretch.start + length])
      }
    }
  }

  stretches = lay_out(reference)
  var rng = seeds.generator(seed, "reference")
  var bases = dna.random_bases(edit rng, reference.length, reference.gc_content)
  units = reference.repeats.map(repeat => unit_of(seed, repeat, reference.gc_content))
  for stretch in stretches {
    unit = units[stretch.repeat]
    for at in stretch.start..stretch.end { bases[at] = unit[(at - stretch.start) % unit.size] }
  }

  Genome { name: reference.name, gc_content: reference.gc_content, bases, stretches }
}

// Returns the stretches from left to right. One that overwrote another would spoil its repeat.
fn lay_out(reference: Reference) -> List<Stretch> {
  claim if succeeds { are_laid_out(reference, result) }

  var stretches = List<Stretch>()
  for index, repeat in reference.repeats {
    invariant every i in 0..index { are_listed(stretches, i, reference.repeats[i].at) }

    for position in repeat.at {
      invariant every stretch in stretches { is_described(reference, stretch) }

      start = position - 1
      stretch = Stretch { repeat: index, start, end: start + unit_length(repeat) * repeat.copies }
      if stretch.end > reference.length {
        fail Refusal {
          message: "{stretch.label()} runs past the reference's {reference.length} bases",
        }
      }

      stretches.push(stretch)
    }
  }

  stretches.sort_by(stretch => stretch.start)
  for i in 1..stretches.size {
    if stretches[i - 1].end > stretches[i].start {
      fail Refusal { message: "{stretches[i - 1].label()} overlaps {stretches[i].label()}" }
    }
  }

  stretches
}

fn Stretch.label(self) -> Text { "the repeat at {@start + 1}-{@end}" }

fn unit_length(repeat: Repeat) -> Int {
  repeat.unit?.size else repeat.unit_length else panic("a repeat has one or the other")
}

fn unit_of(seed: Int, repeat: Repeat, gc_content: F64) -> List<Base> {
  claim result.size == unit_size(repeat)
  claim if repeat.unit is some(letters) { dna.spells(letters, result) }
  claim if repeat.unit is none { not is_shorter_unit_repeated(result) }

  if repeat.unit is some(letters) { return description.to_bases(letters) }
  var rng = seeds.generator(seed, "repeat {repeat.at[0]}")

  // At any gc_content, no letter is likelier than one in two, so at least half the draws will do.
  loop {
    unit = dna.random_bases(edit rng, unit_length(repeat), gc_content)
    if not has_shorter_unit(unit) { return unit }
  }
}

fn has_shorter_unit(unit: [Base]) -> Bool {
  claim result == is_shorter_unit_repeated(unit)

  for shorter in 1..=unit.size / 2 {
    if unit.size % shorter == 0 and unit[shorter..] == unit[..unit.size - shorter] { return true }
  }

  false
}
