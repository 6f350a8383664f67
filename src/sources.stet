// Says which base of the reference each base of a sample came from. The true alignments are proved
// against this, and it's never built.
import ./splices { applied, are_in_order }
import ./variants { Variant, as_reported }

pub spec data Source { at: Int, is_inverted: Bool }

// How many more bases the sample has than the reference.
pub spec fn growth(listed: [Variant]) -> Int {
  listed.sum(variant => variant.reported.bases.size - variant.reported.end + variant.reported.start)
}

// Where the sample's base `at` came from, or none if it was inserted.
pub spec fn source_of(listed: [Variant], at: Int) -> Source? {
  last = listed.last() else return Source { at, is_inverted: false }
  before = listed[..listed.size - 1]
  offset = at - growth(before) - last.reported.start
  if offset < 0 { return source_of(before, at) }
  if offset >= last.reported.bases.size {
    return Source { at: at - growth(listed), is_inverted: false }
  }

  match last.change.kind {
    :substitution => Source { at: last.reported.start, is_inverted: false }
    :inversion => Source { at: last.reported.end - 1 - offset, is_inverted: true }
    :insertion | :deletion => none
  }
}

// Whether the variants are reported from left to right, stop by `end`, and each has its kind's
// shape.
pub spec fn are_well_formed(listed: [Variant], end: Int) -> Bool {
  are_in_order(as_reported(listed), end) and every variant in listed {
    splice = variant.reported
    variants.has_shape(variant.change.kind, splice.end - splice.start, splice.bases.size)
  }
}
