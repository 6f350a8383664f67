// Builds a sample from its description, or explains why that can't be done.
import ./description { Sample, Substitution, WantedChange }
import ./dna { Base }
import ./genome { Genome }
import ./messages
import ./resolver { is_as_wanted, is_possible, resolve_all }
import ./scatter
import ./seeds
import ./size_limit { built_length, deleted_length, inserted_length }
import ./variants { Change, Overlap, Planted }

pub fn build(seed: Int, reference: Genome, sample: Sample) -> Planted {
  claim if succeeds { is_as_described(reference.bases, sample, result) }
  claim if succeeds {
    every wanted in sample.changes { is_possible(reference.bases, wanted) }
  }

  claim if succeeds {
    result.bases.size == built_length(reference.bases.size, sample.changes)
  }

  // If each change is possible by itself, then only an overlap or a lack of room is refused. So a
  // refusal never comes down to where the random substitutions fell.
  claim if resolve_all(seed, reference, sample.name, sample.changes) returns changes {
    fails
      == (variants.has_overlap(reference.bases, changes)
        or sample.random_substitutions > variants.room(reference.bases, changes))
  }

  own = resolve_all(seed, reference, sample.name, sample.changes)
  proof lengths_are_as_wanted(reference.bases, sample.changes, own)
  planted = plant(reference.bases, sample.name, own)
  prove are_scattered([], 0) and has_just(reference.bases, sample.changes + [], planted)
  if sample.random_substitutions == 0 { return planted }

  // What a change takes up is only known once it's planted.
  is_free = variants.free_bases(reference.bases, planted)
  proof variants.room_is_counted(reference.bases, own, is_free)
  drawn = draw_substitutions(seed, sample, is_free)
  added = resolve_all(seed, reference, sample.name, drawn)
  proof variants.free_bases_overlap_nothing(reference.bases, own, added)
  proof lengths_are_as_wanted(reference.bases, drawn, added)
  together = own + added
  scattered = plant(reference.bases, sample.name, together)
  proof all_are_planted(reference.bases, sample.changes + drawn, together, scattered)
  scattered
}

// Returns the sample's random substitutions, as the description might have listed them.
fn draw_substitutions(seed: Int, sample: Sample, is_free: [Bool]) -> List<WantedChange> {
  claim fails == (sample.random_substitutions > is_free.count(free => free))
  claim if succeeds { are_scattered(result, sample.random_substitutions) }
  claim if succeeds {
    every wanted in result {
      wanted is :substitution(drawn) and drawn.at <= is_free.size and is_free[drawn.at - 1]
    }
  }

  count = sample.random_substitutions
  room = is_free.count(free => free)
  if count > room { fail messages.too_little_room(sample.name, count, room) }

  var rng = seeds.generator(seed, "scatter {sample.name}")
  scatter.choose(edit rng, is_free, count).map(at => :substitution(Substitution { at: at + 1 }))
}

fn plant(reference: [Base], name: Str, changes: [Change]) -> Planted {
  variants.plant(reference, changes) catch Overlap(overlap) {
    fail messages.overlapping_changes(name, overlap)
  }
}

// Whether the sample has each of these changes and no other, and the right answers.
spec fn has_just(reference: [Base], changes: [WantedChange], planted: Planted) -> Bool {
  variants.has_true_answers(reference, planted)
    and planted.variants.size == changes.size
    and (every wanted in changes {
      any variant in planted.variants { is_as_wanted(reference, wanted, variant.change) }
    })
    and every variant in planted.variants {
      any wanted in changes { is_as_wanted(reference, wanted, variant.change) }
    }
}

// Whether these are that many substitutions with no base given, each at a different position.
spec fn are_scattered(drawn: [WantedChange], count: Int) -> Bool {
  drawn.size == count and every j in 0..drawn.size {
    drawn[j] is :substitution(later)
      and later.base is none
      and every i in 0..j { drawn[i] is :substitution(earlier) and earlier.at < later.at }
  }
}

// Whether the sample has just the changes that were listed and its number of random substitutions.
pub spec fn is_as_described(reference: [Base], sample: Sample, planted: Planted) -> Bool {
  any drawn: [WantedChange] {
    are_scattered(drawn, sample.random_substitutions)
      and has_just(reference, sample.changes + drawn, planted)
  }
}

proof fn all_are_planted(
  reference: [Base],
  wanted: [WantedChange],
  changes: [Change],
  planted: Planted,
) {
  require changes.size == wanted.size
  require every i, change in changes { is_as_wanted(reference, wanted[i], change) }
  require is_permutation(planted.variants.map(variant => variant.change), changes)
  require variants.has_true_answers(reference, planted)
  claim has_just(reference, wanted, planted)
}

proof fn lengths_are_as_wanted(reference: [Base], wanted: [WantedChange], changes: [Change]) {
  require changes.size == wanted.size
  require every i, change in changes { is_as_wanted(reference, wanted[i], change) }
  claim changes.sum(change => change.splice.bases.size)
      - changes.sum(change => change.splice.end - change.splice.start)
    == wanted.sum(inserted_length) - wanted.sum(deleted_length)

  if not changes.is_empty() {
    lengths_are_as_wanted(reference, wanted[..wanted.size - 1], changes[..changes.size - 1])
  }
}
