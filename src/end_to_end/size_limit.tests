// The limit on a sample's length times the depth.
import server/scenarios
import /src/helpers { describe, describe_sample }
import /src/main { expect_refusal, over_the_limit }

test "a slip in the depth is refused" with scenarios {
  source = describe(seed: 1, length: 2000, depth: 30_000_000, samples: [describe_sample("patient")])
  expect_refusal(source, over_the_limit("patient", 2000, 30_000_000))
}

test "a sample one base over the limit is refused, before one at the limit is made" with scenarios {
  longer = describe_sample("longer", [`{"type": "insertion", "after": 500, "bases": "A"}`])
  source =
    describe(seed: 1, length: 1000, depth: 1_000_000, samples: [describe_sample("control"), longer])
  expect_refusal(source, over_the_limit("longer", 1001, 1_000_000))
}

test "a slip in an insertion's length is refused" with scenarios {
  insertion = `{"type": "insertion", "after": 500, "length": 2000000000}`
  source = describe(seed: 1, length: 1000, samples: [describe_sample("expanded", [insertion])])
  expect_refusal(source, over_the_limit("expanded", 2_000_001_000, 10))
}
