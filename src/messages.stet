// Words the refusals and the warnings that are about one sample.
import ./description { Refusal }
import ./variants { Change, Kind, Overlap, Variant }

// Why a change can't be made, even by itself.
pub table Problem | text: Str {
  past_the_end    | "goes past the end of the reference"
  changes_nothing | "changes nothing, since the reference already reads that way"
  leaves_nothing  | "leaves no bases"
}

pub fn over_the_limit(name: Str, length: Int, depth: Int, limit: Int) -> Refusal {
  refusal(name, "its length of {length} times the depth of {depth} is over the limit of {limit}")
}

pub fn impossible_change(name: Str, kind: Kind, start: Int, end: Int, problem: Problem) -> Refusal {
  refusal(name, "{change_text(kind, start, end)} {problem.text}")
}

pub fn overlapping_changes(name: Str, overlap: Overlap) -> Refusal {
  refusal(name, "{variant_text(overlap.first)} overlaps {variant_text(overlap.second)}")
}

pub fn too_little_room(name: Str, count: Int, room: Int) -> Refusal {
  refusal(name, "random_substitutions is {count}, but it has room for {room}")
}

pub fn too_short_for_reads(name: Str, size: Int, read_length: Int) -> Refusal {
  refusal(name, "it has {size_text(size)}, too few for a read of {read_length}")
}

pub fn too_short_for_fragments(name: Str, size: Int, longest: Int) -> Refusal {
  refusal(name, "it has {size_text(size)}, less than twice the longest fragment of {longest}")
}

pub fn slide_warning(name: Str, variant: Variant) -> Text {
  Change { kind, splice } = variant.change
  change = change_text(kind, splice.start, splice.end)
  "sample {name}: {change} {slide_text(variant)}; no random substitution can fall there"
}

fn refusal(name: Str, reason: Str) -> Refusal { Refusal { message: "sample {name}: {reason}" } }

// An overlap may not show in the description, so this says how much more the answer takes up.
fn variant_text(variant: Variant) -> Text {
  Change { kind, splice } = variant.change
  change = change_text(kind, splice.start, splice.end)
  if variant.slide() > 0 {
    "{change} (which {slide_text(variant)})"
  } else if variant.record != splice {
    "{change} (which is listed with the base beside it, {span_text(variant)})"
  } else {
    change
  }
}

fn change_text(kind: Kind, start: Int, end: Int) -> Text {
  "the {kind.name} {place_text(start, end)}"
}

fn slide_text(variant: Variant) -> Text {
  "slides left in a repeat, and so takes up the bases {span_text(variant)}"
}

fn span_text(variant: Variant) -> Text { place_text(variant.span_start(), variant.span_end()) }

// Words a stretch that counts from 0 as the description does, from 1.
fn place_text(start: Int, end: Int) -> Text {
  match end - start {
    0 => "after {start}"
    1 => "at {end}"
    else => "at {start + 1}-{end}"
  }
}

fn size_text(size: Int) -> Text { size.with_noun("base", "bases") }
