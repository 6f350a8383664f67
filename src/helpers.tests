import ./dna { Base }
import ./splices { Splice }
import ./variants { Change, Kind }

pub fn bases(letters: Str) -> List<Base> { dna.parse(letters) else panic("not DNA: {letters}") }

pub fn change(kind: Kind, start: Size, end: Size, letters: Str = "") -> Change {
  Change { kind, splice: Splice { start, end, bases: bases(letters) } }
}

// Returns a description as a user would write it. A field that isn't given is left out, and nothing
// is checked, so a test can describe what the program refuses.
pub fn describe(
  seed: Int,
  length: Int,
  gc_content: F64? = none,
  repeats: [Str] = [],
  read_length: Int? = none,
  depth: Int? = none,
  fragments: Text? = none,
  samples: [Text] = [],
) -> Text {
  reference = object([
    field("length", length),
    field("gc_content", gc_content),
    list_field("repeats", repeats),
  ])
  reads =
    object([field("length", read_length), field("depth", depth), field("fragments", fragments)])
  object([
    field("seed", seed),
    field("reference", reference),
    field("reads", reads),
    list_field("samples", samples),
  ])
}

pub fn describe_fragments(mean: Int, sd: Int) -> Text {
  object([field("mean", mean), field("sd", sd)])
}

pub fn describe_sample(name: Str, changes: [Str] = [], random_substitutions: Int? = none) -> Text {
  object([
    field("name", "\"{name}\""),
    list_field("changes", changes),
    field("random_substitutions", random_substitutions),
  ])
}

fn object(fields: [Text?]) -> Text { "\{{fields.filter_map(it => it).join(", ")}}" }

fn field<T: Shown>(name: Str, value: T?) -> Text? { "\"{name}\": {try value}" }

fn list_field<T: Shown>(name: Str, items: [T]) -> Text? {
  if items.is_empty() { return none }
  field(name, "[{items.map(item => "{item}").join(", ")}]")
}
