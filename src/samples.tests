import json
import ./description { Refusal }
import ./helpers { bases }

fn sample_of(changes: Str, name: Str = "s", random_substitutions: Int = 0) -> Text {
  reference = Genome { name: "chr1", gc_content: 0.5, bases: bases("GCAAAAATCG"), stretches: [] }
  listed = json.decode_strict<List<WantedChange>>("[{changes}]")
  dna.text(build(7, reference, Sample { name, changes: listed, random_substitutions }).bases)
}

test "each kind of change, with positions that count from 1" {
  expect sample_of(`{"type": "substitution", "at": 1, "base": "T"}`) == "TCAAAAATCG"
  expect sample_of(`{"type": "insertion", "after": 0, "bases": "TT"}`) == "TTGCAAAAATCG"
  expect sample_of(`{"type": "insertion", "after": 10, "bases": "a"}`) == "GCAAAAATCGA"
  expect sample_of(`{"type": "deletion", "at": 8, "length": 3}`) == "GCAAAAA"
  expect sample_of(`{"type": "inversion", "at": 2, "length": 3}`) == "GTTGAAATCG"
}

test "random bases are the same in every sample that has the change" {
  changes = `{"type": "substitution", "at": 1}, {"type": "insertion", "after": 10, "length": 20}`
  sample = sample_of(changes)
  expect sample.size == 30 and sample[0] != 'G' and sample[1..10] == "CAAAAATCG"
  expect sample_of(changes, "other") == sample
}

test "a change that can't be made, or couldn't be found, is refused" {
  (changes, reason) = each(
    (
      `{"type": "substitution", "at": 11}`,
      "the substitution at 11 goes past the end of the reference",
    ),
    (
      `{"type": "insertion", "after": 11, "length": 1}`,
      "the insertion after 11 goes past the end of the reference",
    ),
    (
      `{"type": "deletion", "at": 9, "length": 3}`,
      "the deletion at 9-11 goes past the end of the reference",
    ),
    (`{"type": "deletion", "at": 1, "length": 10}`, "the deletion at 1-10 leaves no bases"),
    (
      `{"type": "substitution", "at": 2, "base": "C"}`,
      "the substitution at 2 changes nothing, since the reference already reads that way",
    ),
    (
      `{"type": "inversion", "at": 7, "length": 2}`,
      "the inversion at 7-8 changes nothing, since the reference already reads that way",
    ),
  )
  expect sample_of(changes) fails Refusal { message: "sample s: {reason}" }
}

test "an overlap is explained, even if the description doesn't show it" {
  (changes, reason) = each(
    (
      `{"type": "substitution", "at": 3}, {"type": "inversion", "at": 1, "length": 4}`,
      "the inversion at 1-4 overlaps the substitution at 3",
    ),
    (
      `{"type": "substitution", "at": 8}, {"type": "deletion", "at": 9, "length": 1}`,
      "the substitution at 8 overlaps the deletion at 9 (which is listed with the base beside it, at 8-9)",
    ),
    (
      `{"type": "substitution", "at": 4}, {"type": "deletion", "at": 7, "length": 1}`,
      "the deletion at 7 (which slides left in a repeat, and so takes up the bases at 2-7) overlaps the substitution at 4",
    ),
  )
  expect sample_of(changes) fails Refusal { message: "sample s: {reason}" }
}

test "random substitutions have room on each base that no change takes up" {
  (changes, room) = each(
    ("", 10),
    (`{"type": "inversion", "at": 1, "length": 9}`, 1),
    (`{"type": "deletion", "at": 2, "length": 9}`, 0),
    (`{"type": "insertion", "after": 9, "bases": "G"}`, 9),
    // It slides left, and takes up the bases at 2-7.
    (`{"type": "deletion", "at": 7, "length": 1}`, 4),
  )
  expect sample_of(changes, "s", room).size == sample_of(changes).size
  too_many = each(room + 1, 2_147_483_647)
  expect sample_of(changes, "s", too_many) fails Refusal {
    message: "sample s: random_substitutions is {too_many}, but it has room for {room}",
  }
}

test "a mistake in the changes is reported before a lack of room" {
  expect sample_of(`{"type": "substitution", "at": 11}`, "s", 11) fails Refusal {
    message: "sample s: the substitution at 11 goes past the end of the reference",
  }
}
