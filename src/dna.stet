// The four letters of DNA, and strings of them.
import random

pub table Base | letter: u8 {
  a            | 'A'
  c            | 'C'
  g            | 'G'
  t            | 'T'
}

// Returns the base that pairs with this one on the other strand.
pub fn Base.complement(self) -> Base {
  claim (self, result) is (:a, :t) | (:t, :a) | (:c, :g) | (:g, :c)

  match self {
    :a => :t
    :c => :g
    :g => :c
    :t => :a
  }
}

// Returns the same stretch of DNA as it's read on the other strand.
pub fn reverse_complement(bases: [Base]) -> List<Base> {
  claim result.size == bases.size
  claim every i in 0..bases.size { result[i] == bases[bases.size - 1 - i].complement() }

  bases.reversed().map(base => base.complement())
}

// Whether each letter, in either case, is that of the base in its place.
pub spec fn spells(letters: [u8], bases: [Base]) -> Bool {
  letters.size == bases.size and every i in 0..bases.size {
    (letters[i], bases[i]) is ('A' | 'a', :a) | ('C' | 'c', :c) | ('G' | 'g', :g) | ('T' | 't', :t)
  }
}

// Reads letters of either case. Returns none if there's any but A, C, G and T.
pub fn parse(letters: Str) -> List<Base>? {
  claim if result is some(parsed) { spells(letters, parsed) }

  var bases = List<Base>()
  for letter in letters.upper_ascii().bytes {
    bases.push(try Base.all.first_where(base => base.letter == letter))
  }

  bases
}

pub fn text(bases: [Base]) -> Text {
  claim spells(result, bases)
  claim result.bytes == bases.map(base => base.letter)

  bases.map(base => base.letter).into_text() else panic("the letters are ASCII")
}

// Each base is G or C with the probability `gc_content`.
pub fn random_bases(edit rng: random.Rng, count: Size, gc_content: F64) -> List<Base> {
  claim result.size == count

  List.filled_by(count, _ => {
    pair: [Base; 2] = if rng.float() < gc_content { [:g, :c] } else { [:a, :t] }
    pair[rng.below(2)]
  })
}

// Returns one of the three other bases, each equally likely.
pub fn Base.random_other(self, edit rng: random.Rng) -> Base {
  claim result != self

  Base.all[(Int(self) + rng.between(1, 3)) % 4]
}
