// Plants changes in the reference, and works out how the answers list them.
import ./dna { Base }
import ./splices { Splice, applied, are_in_order, spliced }

pub type Kind = substitution | insertion | deletion | inversion

// A change at the place where the description puts it.
pub data Change { kind: Kind, splice: Splice }
  where has_shape(kind, splice.end - splice.start, splice.bases.size)

// Whether a change of this kind can remove and add that many bases.
pub fn has_shape(kind: Kind, removed: Int, added: Int) -> Bool {
  match kind {
    :substitution => removed == 1 and added == 1
    :insertion => removed == 0 and added > 0
    :deletion => removed > 0 and added == 0
    :inversion => removed > 0 and added == removed
  }
}

// Returns the change's `at` or `after` in the description.
pub fn Change.position(self) -> Int {
  if @kind is :insertion { @splice.start } else { @splice.start + 1 }
}

// A change and its answer. `reported` is where it's said to be, and `record` is the same as a line
// of VCF gives it, where neither the old bases nor the new ones may be empty.
pub data Variant { change: Change, reported: Splice, record: Splice }

// The variants go from left to right.
pub data Planted { bases: List<Base>, variants: List<Variant> }

pub data Overlap { first: Variant, second: Variant }

// A variant's span is the part of the reference that no other may share. It covers its record, the
// place where it was described, and the part of a repeat that it slid over between the two.
pub fn Variant.span_start(self) -> Int { @record.start }

pub fn Variant.span_end(self) -> Int { max(@record.end, @change.splice.end) }

// How many bases to the left of where it was described the change is reported.
pub fn Variant.slide(self) -> Int { @change.splice.start - @reported.start }

spec fn do_overlap(a: Variant, b: Variant) -> Bool {
  a.span_start() < b.span_end() and b.span_start() < a.span_end()
}

// Whether a change takes up the reference's base `at`. That's each base that it removes, and for an
// insertion or a deletion, the base that VCF lists beside it and all those between the two. This
// doesn't use the spans above, so it would show a slip in them.
pub spec fn takes_up(reference: [Base], change: Change, at: Int) -> Bool {
  splice = change.splice
  if change.kind is :substitution | :inversion { return splice.start <= at < splice.end }

  at >= 0 and any moved: Splice {
    splices.are_equivalent(reference, moved, splice)
      and (moved.start - 1 <= at < splice.end or (moved.start == 0 and at == moved.end))
  }
}

// Whether an insertion or a deletion would do the same at least that many bases further left.
pub spec fn can_slide(reference: [Base], change: Change, distance: Int) -> Bool {
  change.kind is :insertion | :deletion and any moved: Splice {
    splices.are_equivalent(reference, moved, change.splice)
      and moved.start <= change.splice.start - distance
  }
}

spec fn share_a_base(reference: [Base], a: Change, b: Change) -> Bool {
  any at in 0..reference.size { takes_up(reference, a, at) and takes_up(reference, b, at) }
}

pub spec fn has_overlap(reference: [Base], changes: [Change]) -> Bool {
  any j in 0..changes.size {
    any i in 0..j { share_a_base(reference, changes[i], changes[j]) }
  }
}

pub spec fn is_free_base(reference: [Base], changes: [Change], at: Int) -> Bool {
  every change in changes { not takes_up(reference, change, at) }
}

// How many of the reference's bases none of the changes takes up.
pub spec fn room(reference: [Base], changes: [Change]) -> Int {
  range_list(0, reference.size).count(at => is_free_base(reference, changes, at))
}

// Whether a change is inside the reference, and leaves a base for its record to name.
pub fn Change.fits(self, reference_size: Int) -> Bool {
  @splice.end <= reference_size
    and @splice.end - @splice.start < reference_size + @splice.bases.size
    and reference_size > 0
}

// Whether the record makes the same difference to the reference as the change does.
spec fn is_faithful(reference: [Base], variant: Variant) -> Bool {
  variant.span_end() <= reference.size
    and variant.record.start <= variant.change.splice.start
    and variant.record.start < variant.record.end
    and spliced(reference, variant.record) == spliced(reference, variant.change.splice)
}

// Whether an insertion or a deletion is reported as far left as it can be, and the others where
// they were described.
spec fn is_well_placed(reference: [Base], variant: Variant) -> Bool {
  if variant.change.kind is :substitution | :inversion {
    return variant.reported == variant.change.splice
  }

  splices.are_equivalent(reference, variant.reported, variant.change.splice)
    and every other: Splice {
      if splices.are_equivalent(reference, other, variant.change.splice) {
        variant.reported.start <= other.start
      }
    }
}

// Whether the record is the reported splice as VCF spells it. An insertion or a deletion has the
// base before it on both sides, or the base after it if there's none before.
spec fn is_anchored(reference: [Base], variant: Variant) -> Bool {
  record = variant.record
  reported = variant.reported
  if variant.change.kind is :substitution | :inversion { return record == reported }
  if record.end > reference.size { return false }
  if reported.start == 0 {
    record.start == 0
      and record.end == reported.end + 1
      and record.bases == reported.bases + [reference[reported.end]]
  } else {
    record.start == reported.start - 1
      and record.end == reported.end
      and record.bases == [reference[record.start]] + reported.bases
  }
}

// Whether a record has a REF that's in the reference, and an ALT. VCF allows neither to be empty.
pub spec fn is_valid_record(reference: [Base], record: Splice) -> Bool {
  record.start < record.end <= reference.size and record.bases.size > 0
}

fn Variant.of(reference: [Base], change: Change) -> Variant {
  require change.fits(reference.size)
  claim result.change == change
  claim is_faithful(reference, result)
  claim is_well_placed(reference, result)
  claim is_anchored(reference, result)
  claim is_valid_record(reference, result.record)

  reported = match change.kind {
    :insertion | :deletion => splices.leftmost(reference, change.splice)
    :substitution | :inversion => change.splice
  }

  Variant { change, reported, record: anchored(reference, reported) }
}

// VCF adds the base before an insertion or a deletion to both sides, or the base after it at the
// very start of the reference.
fn anchored(reference: [Base], splice: Splice) -> Splice {
  if splice.start < splice.end and not splice.bases.is_empty() { return splice }
  if splice.start == 0 {
    return Splice { start: 0, end: splice.end + 1, bases: splice.bases + [reference[splice.end]] }
  }

  start = splice.start - 1
  Splice { start, end: splice.end, bases: reference[start..splice.start] + splice.bases }
}

spec fn are_apart(variants: [Variant]) -> Bool {
  every j in 0..variants.size {
    every i in 0..j { variants[i].span_end() <= variants[j].span_start() }
  }
}

// Puts the variants in order from left to right, unless two of them overlap.
fn arrange(edit variants: List<Variant>) {
  proved require every variant in variants { variant.span_start() < variant.span_end() }
  claim is_permutation(variants, old variants)
  claim if succeeds { are_apart(variants) }
  claim fails == any j in 0..variants.size {
    any i in 0..j { do_overlap((old variants)[i], (old variants)[j]) }
  }

  variants.sort_by(variant => variant.span_start())
  for i in 1..variants.size {
    if variants[i - 1].span_end() > variants[i].span_start() {
      fail Overlap { first: variants[i - 1], second: variants[i] }
    }
  }
}

pub spec fn records(variants: [Variant]) -> [Splice] { variants.map(variant => variant.record) }

pub spec fn as_reported(variants: [Variant]) -> [Splice] {
  variants.map(variant => variant.reported)
}

pub spec fn as_described(variants: [Variant]) -> [Splice] {
  variants.map(variant => variant.change.splice)
}

// Whether the variants are the right answers for the sample.
pub spec fn has_true_answers(reference: [Base], planted: Planted) -> Bool {
  variants = planted.variants

  // Each is listed at the right place, and as VCF spells it.
  is_listed_well = every variant in variants {
    is_well_placed(reference, variant)
      and is_anchored(reference, variant)
      and is_valid_record(reference, variant.record)
  }

  // The listed changes give the sample, with or without their anchors, and so do the changes as
  // they were described.
  gives_the_sample = planted.bases == applied(reference, records(variants), reference.size)
    and planted.bases == applied(reference, as_reported(variants), reference.size)
    and planted.bases == applied(reference, as_described(variants), reference.size)

  // No two of them overlap, either as they're listed or as they were described.
  has_no_overlap = are_in_order(records(variants), reference.size)
    and are_in_order(as_described(variants), reference.size)
    and are_apart(variants)

  is_listed_well and gives_the_sample and has_no_overlap
}

pub fn plant(reference: [Base], changes: [Change]) -> Planted {
  require changes.all(change => change.fits(reference.size))

  // Overlapping changes are refused, and no others are.
  claim fails == has_overlap(reference, changes)

  // Each change is listed once.
  claim if succeeds {
    is_permutation(result.variants.map(variant => variant.change), changes)
  }

  claim if succeeds { has_true_answers(reference, result) }

  // The sample's length follows from the sizes of the changes.
  spec removed = changes.sum(change => change.splice.end - change.splice.start)
  spec added = changes.sum(change => change.splice.bases.size)
  claim if succeeds { result.bases.size == reference.size - removed + added }

  var variants = changes.map(change => Variant.of(reference, change))
  prove every j in 0..changes.size {
    every i in 0..j {
      do_overlap(variants[i], variants[j]) == share_a_base(reference, changes[i], changes[j])
    }
  } by {
    spans_show_overlaps(reference, variants[i], variants[j])
  }

  arrange(edit variants)
  proof records_give_the_same(reference, variants, reference.size)
  proof anchors_change_nothing(reference, variants, reference.size)
  proof splices.sizes_add_up(reference, as_described(variants), reference.size)
  Planted { bases: splices.apply(reference, variants.map(variant => variant.record)), variants }
}

// Says of each base of the reference whether it's outside every span, and so can be substituted.
pub fn free_bases(reference: [Base], planted: Planted) -> List<Bool> {
  proved require has_true_answers(reference, planted)
  claim result.size == reference.size
  claim every at, free in result {
    free == every variant in planted.variants { not takes_up(reference, variant.change, at) }
  }

  var is_free = List.filled(reference.size, true)
  for variant in planted.variants {
    for at in variant.span_start()..variant.span_end() { is_free[at] = false }
  }

  is_free
}

pub proof fn room_is_counted(reference: [Base], changes: [Change], is_free: [Bool]) {
  require every at, free in is_free { free == is_free_base(reference, changes, at) }
  claim is_free.count(free => free)
    == range_list(0, is_free.size).count(at => is_free_base(reference, changes, at))

  if not is_free.is_empty() {
    room_is_counted(reference, changes, is_free[..is_free.size - 1])
  }
}

// Substitutions of different free bases can be added to a sample's own changes without an overlap.
pub proof fn free_bases_overlap_nothing(reference: [Base], own: [Change], added: [Change]) {
  require not has_overlap(reference, own)
  require every j, change in added {
    change.kind is :substitution
      and is_free_base(reference, own, change.splice.start)
      and every i in 0..j { added[i].splice.start < change.splice.start }
  }

  claim not has_overlap(reference, own + added)
}

proof fn records_give_the_same(reference: [Base], variants: [Variant], end: Int) {
  require are_apart(variants), 0 <= end <= reference.size
  require every variant in variants {
    is_faithful(reference, variant) and variant.span_end() <= end
  }

  claim applied(reference, records(variants), end)
    == applied(reference, as_described(variants), end)

  if variants.last() is some(last) {
    before = variants[..variants.size - 1]
    records_give_the_same(reference, before, last.record.start)
    splices.rest_is_copied(
      reference,
      as_described(before),
      last.record.start,
      last.change.splice.start,
    )
  }
}

// What `Variant.of` claims, for the lemmas below.
spec fn is_right(reference: [Base], variant: Variant) -> Bool {
  is_faithful(reference, variant)
    and is_well_placed(reference, variant)
    and is_anchored(reference, variant)
}

proof fn span_is_taken_up(reference: [Base], variant: Variant, at: Int) {
  require is_right(reference, variant)
  claim takes_up(reference, variant.change, at) == (variant.span_start() <= at < variant.span_end())
}

proof fn spans_show_overlaps(reference: [Base], a: Variant, b: Variant) {
  require is_right(reference, a), is_right(reference, b)
  claim do_overlap(a, b) == share_a_base(reference, a.change, b.change)

  // If two spans share a base, they share the one where the later of them starts.
  span_is_taken_up(reference, a, max(a.span_start(), b.span_start()))
}

proof fn anchors_change_nothing(reference: [Base], variants: [Variant], end: Int) {
  require are_apart(variants), 0 <= end <= reference.size
  require every variant in variants { is_right(reference, variant) and variant.span_end() <= end }
  claim applied(reference, records(variants), end) == applied(reference, as_reported(variants), end)

  if variants.last() is some(last) {
    before = variants[..variants.size - 1]
    anchors_change_nothing(reference, before, last.record.start)
    splices.rest_is_copied(reference, as_reported(before), last.record.start, last.reported.start)
  }
}
