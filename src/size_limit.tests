import ./description { Refusal }

fn wanted_at(depth: Int, samples: Str) -> Description {
  description.parse("""
    \{"seed": 1, "reference": \{"length": 1000}, "reads": \{"depth": {depth}}, "samples": [{samples}]}
    """)
}

fn named(name: Str, changes: Str) -> Text { "\{\"name\": \"{name}\", \"changes\": [{changes}]}" }

test "the limit is on the length after the changes, and exactly that much is allowed" {
  (changes, length, max_depth) = each(
    ("", 1000, 1_000_000),
    (
      `{"type": "substitution", "at": 1}, {"type": "inversion", "at": 5, "length": 9}`,
      1000,
      1_000_000,
    ),
    (`{"type": "insertion", "after": 0, "bases": "ACG"}`, 1003, 997_008),
    (`{"type": "insertion", "after": 9, "length": 999999000}`, 1_000_000_000, 1),
    (`{"type": "deletion", "at": 1, "length": 500}`, 500, 2_000_000),
    (
      `{"type": "deletion", "at": 1, "length": 50}, {"type": "insertion", "after": 90, "length": 300}`,
      1250,
      800_000,
    ),
  )
  expect refuse_oversized(wanted_at(max_depth, named("s", changes))) succeeds
  expect refuse_oversized(wanted_at(max_depth + 1, named("s", changes))) fails Refusal {
    message: "sample s: its length of {length} times the depth of {max_depth + 1} is over the limit of 1000000000",
  }
}

test "the limit is for each sample by itself, and the first that's over it is named" {
  within = "{named("a", "")}, {named("b", "")}"
  over = named("c", `{"type": "insertion", "after": 1, "length": 1}`)
  far_over = named("d", `{"type": "insertion", "after": 1, "length": 5000}`)
  expect refuse_oversized(wanted_at(2_147_483_647, "")) succeeds
  expect refuse_oversized(wanted_at(1_000_000, within)) succeeds
  expect refuse_oversized(wanted_at(1_000_000, "{within}, {over}, {far_over}")) fails Refusal {
    message: "sample c: its length of 1001 times the depth of 1000000 is over the limit of 1000000000",
  }
}

test "neither an overflow nor an impossible deletion gets a sample under the limit" {
  huge = `{"type": "insertion", "after": 1, "length": 2147483647}`
  (depth, changes) = each(
    (2_147_483_647, "{huge}, {huge}, {huge}"),
    (1, huge + `, {"type": "deletion", "at": 5, "length": 2147483647}`),
  )
  expect refuse_oversized(wanted_at(depth, named("s", changes))) fails Refusal { .. }
}
