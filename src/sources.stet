// Says which base of the reference each base of a sample came from. The true alignments are proved
// against this, and it's never built.
import ./dna { Base }
import ./splices { Splice, applied, are_in_order }
import ./variants { Variant, as_reported }

pub spec data Source { at: Int, is_inverted: Bool }

// How many more bases the sample has than the reference.
pub spec fn growth(listed: [Variant]) -> Int {
  listed.sum(variant => variant.reported.bases.size - variant.reported.end + variant.reported.start)
}

// Where the sample's base `at` came from, or none if it was inserted.
pub spec fn source_of(listed: [Variant], at: Int) -> Source? {
  last = listed.last() else return Source { at, is_inverted: false }
  before = listed[..listed.size - 1]
  offset = at - growth(before) - last.reported.start
  if offset < 0 { return source_of(before, at) }
  if offset >= last.reported.bases.size {
    return Source { at: at - growth(listed), is_inverted: false }
  }

  match last.change.kind {
    :substitution => Source { at: last.reported.start, is_inverted: false }
    :inversion => Source { at: last.reported.end - 1 - offset, is_inverted: true }
    :insertion | :deletion => none
  }
}

// Whether the variants are reported from left to right, stop by `end`, and each has its kind's
// shape.
pub spec fn are_well_formed(listed: [Variant], end: Int) -> Bool {
  are_in_order(as_reported(listed), end) and every variant in listed {
    splice = variant.reported
    variants.has_shape(variant.change.kind, splice.end - splice.start, splice.bases.size)
  }
}

pub spec fn are_inversions_turned(reference: [Base], listed: [Variant]) -> Bool {
  every variant in listed {
    Splice { start, end, bases } = variant.reported
    if variant.change.kind is :inversion {
      end <= reference.size
        and bases.size == end - start
        and every i in 0..bases.size { bases[i] == reference[end - 1 - i].complement() }
    }
  }
}

pub spec fn is_substituted(listed: [Variant], at: Int) -> Bool {
  any variant in listed {
    variant.change.kind is :substitution and variant.reported.start == at
  }
}

// Whether a base of the sample is a copy of its source, unless a substitution is listed there.
pub spec fn is_copy(reference: [Base], listed: [Variant], base: Base, source: Source) -> Bool {
  if not 0 <= source.at < reference.size { return false }
  original = reference[source.at]
  is_substituted(listed, source.at)
    or base == if source.is_inverted { original.complement() } else { original }
}

// `source_of` only counts positions. This shows that it agrees with the sample's actual bases.
pub proof fn sources_are_true(reference: [Base], listed: [Variant], end: Int) {
  require 0 <= end <= reference.size
  require are_well_formed(listed, end), are_inversions_turned(reference, listed)

  spec sample = applied(reference, as_reported(listed), end)
  claim sample.size == end + growth(listed)
  claim every at, base in sample {
    if source_of(listed, at) is some(source) { is_copy(reference, listed, base, source) }
  }

  if listed.last() is some(last) {
    sources_are_true(reference, listed[..listed.size - 1], last.reported.start)
  }
}
