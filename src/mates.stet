// Works out what a read's SAM records say about the pair that it's in.
import ./description { FragmentLengths }
import ./reads { Strand }

const paired_flag = 1
const proper_flag = 2
const mate_unmapped_flag = 8
const mate_reverse_flag = 32

pub table Mate | flag: Int {
  first        | 64
  second       | 128
}

// The leftmost and the rightmost base that a read's primary record aligns, counting from 1.
pub data Primary { strand: Strand, left: Int, right: Int } where left <= right

// The defaults are for a single read. `mate_position` is PNEXT, and is none if neither read is
// mapped. `template_length` is the primary record's TLEN.
pub data Pairing { flags: Int = 0, mate_position: Int? = none, template_length: Int = 0 }

// `own` and `other` are none for a read that's unmapped.
pub fn pairing(mate: Mate, own: Primary?, other: Primary?, lengths: FragmentLengths) -> Pairing {
  var flags = paired_flag + mate.flag

  // An unmapped mate is put where this read is.
  theirs = other else return Pairing { flags: flags + mate_unmapped_flag, mate_position: own?.left }
  if theirs.strand is :backward { flags += mate_reverse_flag }
  ours = own else return Pairing { flags, mate_position: theirs.left }

  size = max(ours.right, theirs.right) - min(ours.left, theirs.left) + 1
  if face_each_other(ours, theirs) and lengths.shortest() <= size <= lengths.longest() {
    flags += proper_flag
  }

  template_length = if comes_first(mate, ours, theirs) { size } else { -size }
  Pairing { flags, mate_position: theirs.left, template_length }
}

fn face_each_other(a: Primary, b: Primary) -> Bool {
  a.strand != b.strand and if a.strand is :forward { a.left <= b.left } else { b.left <= a.left }
}

fn comes_first(mate: Mate, own: Primary, other: Primary) -> Bool {
  if own.left != other.left { return own.left < other.left }
  if own.strand != other.strand { return own.strand is :forward }
  mate is :first
}
