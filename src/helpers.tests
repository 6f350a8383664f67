import ./dna { Base }

pub fn bases(letters: Str) -> List<Base> { dna.parse(letters) else panic("not DNA: {letters}") }
