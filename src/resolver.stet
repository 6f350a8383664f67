// Works out the bases that a described change removes and adds, or refuses it.
import ./description { Insertion, Substitution, WantedChange }
import ./dna { Base }
import ./genome { Genome }
import ./messages { Problem }
import ./seeds
import ./splices { Splice }
import ./variants { Change }

pub fn resolve_all(
  seed: Int,
  reference: Genome,
  name: Str,
  listed: [WantedChange],
) -> List<Change> {
  claim succeeds == every wanted in listed { is_possible(reference.bases, wanted) }
  claim if succeeds {
    result.size == listed.size
      and every i, change in result { is_as_wanted(reference.bases, listed[i], change) }
  }

  var changes = List<Change>()
  for wanted in listed {
    changes.push(resolve(seed, reference, wanted) catch problem {
      (start, end) = stretch_of(wanted)
      fail messages.impossible_change(name, kind_of(wanted), start, end, problem)
    })
  }

  changes
}

// Random bases depend on the position and not on the sample, so that samples can share a change.
fn resolve(seed: Int, reference: Genome, wanted: WantedChange) -> Change {
  claim succeeds == is_possible(reference.bases, wanted)
  claim if succeeds { is_as_wanted(reference.bases, wanted, result) }
  claim if succeeds { result.fits(reference.bases.size) }

  (start, end) = stretch_of(wanted)
  if end > reference.bases.size { fail Problem.past_the_end }
  before = reference.bases[start..end]
  after: List<Base> = match wanted {
    :substitution(substitution) => [substituted_base(seed, substitution, before[0])]
    :insertion(insertion) => inserted_bases(seed, insertion, reference.gc_content)
    :deletion(_) => []
    :inversion(_) => dna.reverse_complement(before)
  }

  // An answer that makes no difference is one that no pipeline could find.
  if after == before { fail Problem.changes_nothing }
  change = Change { kind: kind_of(wanted), splice: Splice { start, end, bases: after } }
  if not change.fits(reference.bases.size) { fail Problem.leaves_nothing }
  change
}

fn kind_of(wanted: WantedChange) -> variants.Kind {
  match wanted {
    :substitution(_) => :substitution
    :insertion(_) => :insertion
    :deletion(_) => :deletion
    :inversion(_) => :inversion
  }
}

// Returns the start and the end of the bases that a change replaces, counting from 0.
fn stretch_of(wanted: WantedChange) -> (Size, Size) {
  match wanted {
    :substitution(substitution) => (substitution.at - 1, substitution.at)
    :insertion(insertion) => (insertion.after, insertion.after)
    :deletion(section) | :inversion(section) => (section.at - 1, section.at - 1 + section.length)
  }
}

fn substituted_base(seed: Int, substitution: Substitution, before: Base) -> Base {
  if substitution.base is some(letter) { return description.to_bases(letter)[0] }
  var rng = seeds.generator(seed, "substitution {substitution.at}")
  before.random_other(edit rng)
}

fn inserted_bases(seed: Int, insertion: Insertion, gc_content: F64) -> List<Base> {
  if insertion.bases is some(letters) { return description.to_bases(letters) }
  var rng = seeds.generator(seed, "insertion {insertion.after}")
  dna.random_bases(edit rng, insertion.length else panic("it has one or the other"), gc_content)
}

// Whether a change is the one that the description asks for, where positions count from 1.
pub spec fn is_as_wanted(reference: [Base], wanted: WantedChange, change: Change) -> Bool {
  Splice { start, end, bases } = change.splice
  if end > reference.size { return false }
  match wanted {
    :substitution(substitution) => change.kind is :substitution
      and start + 1 == substitution.at
      and end == substitution.at
      and bases.size == 1
      and bases[0] != reference[start]
      and if substitution.base is some(letter) { dna.spells(letter, bases) }
    :insertion(insertion) => change.kind is :insertion
      and start == insertion.after
      and end == insertion.after
      and (if insertion.bases is some(letters) { dna.spells(letters, bases) })
      and if insertion.length is some(length) { bases.size == length }
    :deletion(section) => change.kind is :deletion
      and start + 1 == section.at
      and end - start == section.length
      and bases.is_empty()
    :inversion(section) => change.kind is :inversion
      and start + 1 == section.at
      and end - start == section.length
      and bases.size == section.length
      and every i in 0..bases.size { bases[i] == reference[end - 1 - i].complement() }
  }
}

// Whether a change is inside the reference, makes a difference to it, and leaves some of it.
pub spec fn is_possible(reference: [Base], wanted: WantedChange) -> Bool {
  match wanted {
    :substitution(substitution) => substitution.at <= reference.size
      and not (substitution.base is some(letter)
        and dna.spells(letter, [reference[substitution.at - 1]]))
    :insertion(insertion) => insertion.after <= reference.size and reference.size > 0
    :deletion(section) =>
      section.at + section.length - 1 <= reference.size and section.length < reference.size
    :inversion(section) => {
      last = section.at + section.length - 1
      last <= reference.size and any i in 0..section.length {
        reference[section.at - 1 + i] != reference[last - 1 - i].complement()
      }
    }
  }
}
