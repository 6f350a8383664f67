import ./dna { Base }
import ./splices { Splice }
import ./variants { Change, Kind }

pub fn bases(letters: Str) -> List<Base> { dna.parse(letters) else panic("not DNA: {letters}") }

pub fn change(kind: Kind, start: Size, end: Size, letters: Str = "") -> Change {
  Change { kind, splice: Splice { start, end, bases: bases(letters) } }
}
