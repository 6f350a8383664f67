// Invents the reference: random bases, with the described repeats written over them.
import ./description { Count, Reference, Refusal, Repeat }
import ./dna { Base }
import ./seeds

pub data Genome { name: Text, gc_content: F64, bases: List<Base>, stretches: List<Stretch> }

// One of the places where a repeat is written. `repeat` is its index in the description.
pub data Stretch { repeat: Size, start: Int, end: Int }

pub fn invent(seed: Int, reference: Reference) -> Genome {
  stretches = lay_out(reference)
  var rng = seeds.generator(seed, "reference")
  var bases = dna.random_bases(edit rng, reference.length, reference.gc_content)
  units = reference.repeats.map(repeat => unit_of(seed, repeat, reference.gc_content))
  for stretch in stretches {
    unit = units[stretch.repeat]
    for at in stretch.start..stretch.end { bases[at] = unit[(at - stretch.start) % unit.size] }
  }

  Genome { name: reference.name, gc_content: reference.gc_content, bases, stretches }
}

// Returns the stretches from left to right. One that overwrote another would spoil its repeat.
fn lay_out(reference: Reference) -> List<Stretch> {
  var stretches = List<Stretch>()
  for index, repeat in reference.repeats {
    for position in repeat.at {
      start = position - 1
      stretch = Stretch { repeat: index, start, end: start + unit_length(repeat) * repeat.copies }
      if stretch.end > reference.length {
        fail Refusal {
          message: "{stretch.label()} runs past the reference's {reference.length} bases",
        }
      }

      stretches.push(stretch)
    }
  }

  stretches.sort_by(stretch => stretch.start)
  for i in 1..stretches.size {
    if stretches[i - 1].end > stretches[i].start {
      fail Refusal { message: "{stretches[i - 1].label()} overlaps {stretches[i].label()}" }
    }
  }

  stretches
}

fn Stretch.label(self) -> Text { "the repeat at {@start + 1}-{@end}" }

fn unit_length(repeat: Repeat) -> Int {
  repeat.unit?.size else repeat.unit_length else panic("a repeat has one or the other")
}

fn unit_of(seed: Int, repeat: Repeat, gc_content: F64) -> List<Base> {
  if repeat.unit is some(letters) { return description.to_bases(letters) }
  var rng = seeds.generator(seed, "repeat {repeat.at[0]}")
  dna.random_bases(edit rng, unit_length(repeat), gc_content)
}
