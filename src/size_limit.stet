// Refuses a description that asks for too much, before any of it is made.
import ./description { Description, Sample, WantedChange }
import ./messages

// A sample's length times the depth may be this much, and no more.
const max_length_times_depth = 1_000_000_000

// Refuses the first sample that's over the limit. It makes no bases, so it's quick for any size.
pub fn refuse_oversized(wanted: Description) {
  claim if succeeds {
    every sample in wanted.samples { is_within_limit(wanted, sample) }
  }

  claim if fails {
    any sample in wanted.samples {
      not is_within_limit(wanted, sample)
        or sample.changes.sum(deleted_length) > wanted.reference.length
    }
  }

  depth = wanted.reads.depth
  for sample in wanted.samples {
    length = length_after_changes(wanted.reference.length, sample.changes)

    // The product itself might not fit in an Int.
    if length > max_length_times_depth / depth {
      fail messages.over_the_limit(sample.name, length, depth, max_length_times_depth)
    }
  }
}

// The changes haven't been checked yet. Deletions take away the whole reference at most, so that
// an impossible one can't hide a huge insertion, whose bases would be made before it was refused.
fn length_after_changes(reference_length: Size, changes: [WantedChange]) -> Int {
  max(reference_length - changes.sum(deleted_length), 0) + changes.sum(inserted_length)
}

pub fn deleted_length(wanted: WantedChange) -> Size {
  if wanted is :deletion(section) { section.length } else { 0 }
}

pub fn inserted_length(wanted: WantedChange) -> Size {
  :insertion(insertion) = wanted else return 0
  insertion.bases?.size else insertion.length else panic("it has one or the other")
}

// How long a sample comes out, if it can be built at all.
pub spec fn built_length(reference_length: Int, changes: [WantedChange]) -> Int {
  reference_length - changes.sum(deleted_length) + changes.sum(inserted_length)
}

// The limit is spelled out on purpose, so that a slip in the constant would break a proof.
pub spec fn is_within_limit(wanted: Description, sample: Sample) -> Bool {
  built_length(wanted.reference.length, sample.changes) * wanted.reads.depth <= 1_000_000_000
}
