// The JSON file that the user writes. Its positions count the reference's bases from 1.
import json { Json }
import ./dna { Base }

// SAM and BAM files can't hold a position above 2^31 - 1.
const max_position = 2_147_483_647

pub type Count = Int where 1 <= it <= max_position
pub type Position = Count
pub type Gap = Int where 0 <= it <= max_position
pub type Fraction = F64 where 0.0 <= it <= 1.0, "must be from 0 to 1"

// The size leaves room for a suffix within the 255 bytes of a file's name or a read's.
pub type Name = Text
  where is_name(it),
    "must be 1 to 200 letters, digits, dots, dashes or underscores, and begin with a letter or digit"

pub type Letter = Text where it.size == 1 and is_dna(it), "must be A, C, G or T"
pub type Letters = Text where is_dna(it), "must be one or more of the letters A, C, G and T"

pub data Description {
  seed: Int,
  reference: Reference,
  reads: Sequencing = Sequencing {},
  samples: Samples = [],
}

// Names become file names, and some disks don't tell upper case from lower.
pub type Samples = List<Sample>
  where Set.of(it.map(sample => sample.name.lower_ascii())).size == it.size,
    "must have different names, even if case is ignored"

pub data Reference {
  name: Name = "chr1",
  length: Count,
  gc_content: Fraction = 0.5,
  repeats: List<Repeat> = [],
}

// A unit, given or random, that's written `copies` times in a row at each of the positions.
pub data Repeat {
  at: Positions,
  unit: Letters? = none,
  unit_length: Count? = none,
  copies: Count = 1,
} where (unit is none) != (unit_length is none), "needs either unit or unit_length"

pub type Positions = List<Position> where not it.is_empty(), "needs at least one position"

// Every base of a sample is in at least `depth` reads, or with `fragments`, that many pairs.
pub data Sequencing {
  length: ReadLength = 100,
  depth: Count = 10,
  error_rate: Fraction = 0.01,
  fragments: FragmentLengths? = none,
}
  where not (fragments is some(lengths) and lengths.shortest() < length),
    "needs fragments that are as long as a read, even at three sd below their mean"

// Reads of one base couldn't overlap.
pub type ReadLength = Int where 2 <= it <= max_position

// The lengths of the fragments whose two ends are read.
pub data FragmentLengths { mean: Count, sd: Deviation }

pub type Deviation = Int where 0 <= it <= max_position

pub fn FragmentLengths.shortest(self) -> Int { @mean - 3 * @sd }

pub fn FragmentLengths.longest(self) -> Int { @mean + 3 * @sd }

// It gets the random substitutions as well as its changes.
pub data Sample { name: Name, changes: List<WantedChange> = [], random_substitutions: Quantity = 0 }

pub type Quantity = Int where 0 <= it <= max_position

pub type WantedChange =
  | substitution(Substitution)
  | insertion(Insertion)
  | deletion(Section)
  | inversion(Section)

// With no `base`, one of the three others is chosen at random.
pub data Substitution { at: Position, base: Letter? = none }

// Given or random bases. With `after` at 0, they go before the reference's first base.
pub data Insertion { after: Gap, bases: Letters? = none, length: Count? = none }
  where (bases is none) != (length is none), "needs either bases or length"

pub data Section { at: Position, length: Count }

pub Description is Json
pub WantedChange is Json { tag = :member("type") }

// A description that's well formed, but asks for something that can't be made.
pub data Refusal { message: Text }

pub fn parse(source: [u8]) -> Description {
  json.decode_strict<Description>(source) catch e { fail Refusal { message: "{e}" } }
}

pub fn to_bases(letters: Letters) -> List<Base> {
  claim dna.spells(letters, result)

  dna.parse(letters) else panic("the type allows only DNA")
}

fn is_dna(text: Str) -> Bool { not text.is_empty() and dna.parse(text) is not none }

fn is_name(text: Str) -> Bool {
  1 <= text.size <= 200
    and (text[0].is_letter() or text[0].is_digit())
    and text.bytes.all(byte => byte.is_letter() or byte.is_digit() or byte is '.' | '-' | '_')
}
