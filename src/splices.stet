// Every kind of change comes down to a splice, which swaps a stretch of the reference for other
// bases. Positions count from 0 here, and a stretch leaves out its `end`.
import ./dna { Base }

// An insertion has `start == end`, and a deletion has no `bases`.
pub data Splice { start: Size, end: Size, bases: List<Base> } where start <= end

// The reference after one splice.
pub spec fn spliced(reference: [Base], splice: Splice) -> [Base] {
  require splice.end <= reference.size

  reference[..splice.start] + splice.bases + reference[splice.end..]
}

// Whether the two splices remove and add as many bases as each other, and give the same sequence.
pub spec fn are_equivalent(reference: [Base], a: Splice, b: Splice) -> Bool {
  a.end <= reference.size
    and b.end <= reference.size
    and a.end - a.start == b.end - b.start
    and a.bases.size == b.bases.size
    and spliced(reference, a) == spliced(reference, b)
}

// Returns the base at `index` of the spliced sequence, up to the end of the new bases.
fn Splice.base_at(self, reference: [Base], index: Int) -> Base {
  if index < @start { reference[index] } else { @bases[index - @start] }
}

// Slides a splice to the left for as long as it gives the same sequence. That can rotate an
// insertion's bases: adding CA at the end of TACACA is the same as adding AC after the T.
pub fn leftmost(reference: [Base], splice: Splice) -> Splice {
  require splice.end <= reference.size
  claim are_equivalent(reference, result, splice)
  claim every other: Splice {
    if are_equivalent(reference, other, splice) { result.start <= other.start }
  }

  removed = splice.end - splice.start
  added = splice.bases.size
  var start = splice.start
  while start > 0
      and splice.base_at(reference, start + added - 1) == reference[start + removed - 1] {
    // Whatever follows the splice at its new place is the same as in the reference.
    invariant start <= splice.start
      and spliced(reference, splice)[start + added..] == reference[start + removed..]

    start -= 1
  }

  bases = List.filled_by(added, i => splice.base_at(reference, start + i))
  Splice { start, end: start + removed, bases }
}

// Whether the splices go from left to right without overlapping, and stop by `end`.
pub spec fn are_in_order(splices: [Splice], end: Int) -> Bool {
  (every splice in splices { splice.end <= end })
    and every i in 1..splices.size { splices[i - 1].end <= splices[i].start }
}

// What the reference's first `end` bases become after splices that are in order.
pub spec fn applied(reference: [Base], splices: [Splice], end: Int) -> [Base] {
  if not 0 <= end <= reference.size { return [] }
  last = splices.last() else return reference[..end]
  if last.end > end { return [] }

  applied(reference, splices[..splices.size - 1], last.start)
    + last.bases
    + reference[last.end..end]
}

pub fn apply(reference: [Base], splices: [Splice]) -> List<Base> {
  proved require are_in_order(splices, reference.size)
  claim result == applied(reference, splices, reference.size)

  var bases = List<Base>(), done = 0
  for splice in splices {
    bases.extend(reference[done..splice.start])
    bases.extend(splice.bases)
    done = splice.end
  }

  bases.extend(reference[done..])
  bases
}

// Past the last splice, the reference is copied as it is.
pub proof fn rest_is_copied(reference: [Base], splices: [Splice], from: Int, to: Int) {
  require 0 <= from <= to <= reference.size, every splice in splices { splice.end <= from }
  claim applied(reference, splices, to) == applied(reference, splices, from) + reference[from..to]
}

// Splices that are in order remove no base twice, so their sizes just add up.
pub proof fn sizes_add_up(reference: [Base], splices: [Splice], end: Int) {
  require 0 <= end <= reference.size, are_in_order(splices, end)

  spec removed = splices.sum(splice => splice.end - splice.start)
  claim removed <= end
  claim applied(reference, splices, end).size
    == end - removed + splices.sum(splice => splice.bases.size)

  if splices.last() is some(last) {
    sizes_add_up(reference, splices[..splices.size - 1], last.start)
  }
}
