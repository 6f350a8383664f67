import ./description { Refusal }
import ./helpers { describe, describe_sample }

fn check_limit(depth: Int, samples: [Text]) {
  refuse_oversized(
    description.parse(describe(seed: 1, length: 1000, depth: depth, samples: samples))
  )
}

test "the limit is on the length after the changes, and exactly that much is allowed" {
  (changes, length, max_depth) = each(
    ("", 1000, 1_000_000),
    (
      `{"type": "substitution", "at": 1}, {"type": "inversion", "at": 5, "length": 9}`,
      1000,
      1_000_000,
    ),
    (`{"type": "insertion", "after": 0, "bases": "ACG"}`, 1003, 997_008),
    (`{"type": "insertion", "after": 9, "length": 999999000}`, 1_000_000_000, 1),
    (`{"type": "deletion", "at": 1, "length": 500}`, 500, 2_000_000),
    (
      `{"type": "deletion", "at": 1, "length": 50}, {"type": "insertion", "after": 90, "length": 300}`,
      1250,
      800_000,
    ),
  )
  expect check_limit(max_depth, [describe_sample("s", [changes])]) succeeds
  expect check_limit(max_depth + 1, [describe_sample("s", [changes])]) fails Refusal {
    message: "sample s: its length of {length} times the depth of {max_depth + 1} is over the limit of 1000000000",
  }
}

test "the limit is for each sample by itself, and the first that's over it is named" {
  within = [describe_sample("a"), describe_sample("b")]
  over = describe_sample("c", [`{"type": "insertion", "after": 1, "length": 1}`])
  far_over = describe_sample("d", [`{"type": "insertion", "after": 1, "length": 5000}`])
  expect check_limit(depth: 2_147_483_647, samples: []) succeeds
  expect check_limit(depth: 1_000_000, samples: within) succeeds
  expect check_limit(depth: 1_000_000, samples: within + [over, far_over]) fails Refusal {
    message: "sample c: its length of 1001 times the depth of 1000000 is over the limit of 1000000000",
  }
}

test "neither an overflow nor an impossible deletion gets a sample under the limit" {
  huge = `{"type": "insertion", "after": 1, "length": 2147483647}`
  (depth, changes) = each(
    (2_147_483_647, "{huge}, {huge}, {huge}"),
    (1, huge + `, {"type": "deletion", "at": 5, "length": 2147483647}`),
  )
  expect check_limit(depth, [describe_sample("s", [changes])]) fails Refusal { .. }
}
